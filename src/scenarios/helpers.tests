// What the scenarios share: starting and stopping a run, and reading or meddling with its files.
import io
import system
import server/scenarios { CommandResult, power_loss, read_file, run_command, start_command, wait }

// Times for a test to draw, in seconds and in tenths of a second.
pub type Seconds = Int where 0 <= it <= 60
pub type Tenths = Int where 0 <= it <= 60

// A command line for three simulated calculators. calculator.tests says what a, b and c can be.
pub fn arguments(a: Str, b: Str, c: Str) -> Text {
  "--tolerance 1 --out run 'total A {a}' 'total B {b}' 'total C {c}'"
}

// Runs `count` cases, whose right answers are 10, 20, 30 and so on.
pub fn run_cases(count: Size, a: Str, b: Str, c: Str) -> CommandResult {
  run_command(arguments(a, b, c), input: "10\n".repeat(count))
}

pub fn resume_with(command: Str, input: Str) -> CommandResult {
  run_command("--resume {command}", input)
}

pub type Stop = signal | kill | power_cut

// Runs or resumes for a time, with the pipe of cases still open.
pub fn run_until(stop: Stop, time: Duration, command: Str, input: Str) {
  process = start_command("--resume {command}")
  process.type_text(input)
  wait(time)
  stop_run(process, stop)
}

pub fn stop_run(process: scenarios.HostProcess, stop: Stop) {
  match stop {
    :signal => process.signal(:term)
    :kill => process.signal(:kill)
    :power_cut => power_loss()
  }

  expect process.wait_for_exit(1s) == if stop is :signal { 143 } else { 137 }
}

pub fn lines_of(path: Str) -> List<Text> {
  (read_file(path) else panic("{path} is missing")).lines().map(line => Text(line))
}

// The report's lines, without the summary.
pub fn incidents() -> List<Text> {
  lines_of("run/report.txt").filter(line => line.starts_with("case "))
}

// The report's lines on offenses and their forgiveness.
pub fn judgments() -> List<Text> {
  incidents().filter(line => not line.contains("has caught up") and not line.contains("flagged"))
}

pub fn lives(name: Str) -> Int { read_file("{name}.lives")?.size else 0 }

pub fn expect_right_figures(count: Size) {
  rows = lines_of("run/results.csv")
  expect rows.size == count + 1
  for number in 1..=count {
    expect rows[number].starts_with("{number},accepted,{number * 10},")
  }
}

// Writes over a file in place, as a shell's > and some editors do.
pub fn overwrite(path: Str, text: Str) {
  scenarios.main_host().run_function(() => {
    file = io.open_to_write(system.any_path(path), durable: false)
    file.resize(0)
    file.add(text)
  })
}

pub table RunFile | path: Str {
  journal         | "run/journal"
  results         | "run/results.partial.csv"
  report          | "run/report.txt"
}

pub type Meddling = cut_to(u8) | change_byte(u8) | add_line | remove

pub fn meddle(file: RunFile, meddling: Meddling) {
  text = read_file(file.path) else panic("the run has started")
  match meddling {
    :cut_to(size) => overwrite(file.path, text.first_bytes(size))
    :change_byte(at) => if at < text.size {
      overwrite(file.path, "{text[..at]}?{text[Int(at) + 1..]}")
    }
    :add_line => overwrite(file.path, "{text}checked so far\n")
    :remove => scenarios.remove_file(file.path)
  }
}
