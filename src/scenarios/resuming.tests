// --resume and --replace: what carries over, and what's refused.
import io
import tasks
import server/scenarios { power_loss, read_file, run_command, write_file }
import /src/main { with_machine }
import ./helpers {
  Meddling, RunFile, Stop, Tenths, arguments, expect_right_figures, incidents, lines_of, lives,
  meddle, overwrite, resume_with, run_until,
}

with scenarios

// Stops a run with two of its four cases decided, and two votes on the others. Returns its command.
fn stop_after_two_cases(stop: Stop) -> Text {
  command = arguments("0", "0", "20000")
  run_until(stop, 50s, command, "10\n10\n7\n7\n")
  command
}

// Every file in the run's folder, and how often each calculator has been started.
fn snapshot() -> (List<(Text, List<u8>?)>, List<Int>) {
  names = scenarios.main_host().run_function(() => io.list_names("run"))
  (
    names.map(name => (name, scenarios.read_file_bytes("run/{name}"))),
    ["A", "B", "C"].map(name => lives(name)),
  )
}

fn expect_refusal(command: Str, input: Str, reason: Str) {
  before = snapshot()
  result = resume_with(command, input)
  expect result.exit_code == 2 and result.stdout == "" and result.stderr.contains(reason)
  expect snapshot() == before
}

test "a resume keeps the decided cases, forgets the rest and waits for the slowest" {
  stop = each(Stop.all)
  with_machine(() => {
    command = stop_after_two_cases(stop)
    earlier = read_file("run/report.txt") else panic("the run has started")
    result = resume_with(
      "--timeout 30s {command.replace("tolerance 1", "tolerance 1.0")}",
      "10\r\n\r\n10\r10",
    )
    expect result.exit_code == 0
    expect result.stdout.starts_with(
      "Finished: 3 cases decided\nTolerance: 1\nAccepted: 3 (0 without"
    )
    expect read_file("run/report.txt") == "{earlier}Resumed at case 3.\n{result.stdout}"
    expect read_file("run/journal") == "1 10\n2 10\n3 10\n"
    expect_right_figures(3)
  })
}

test "offenses carry over a resume, and a replay that offends isn't waited for" {
  with_machine(() => {
    command = arguments("0", "0", "1000 2:drift=50 none 1:crash")
    run_until(each(Stop.all), 15s, command, "10\n10\n")
    result = resume_with(command, "10\n10\n10\n")
    expect result.exit_code == 0 and result.stdout.ends_with("C: 2 offenses\n")
    expect incidents()[1..] == ["case 1: C exited with code 9. Offense 2 of 3, so it's restarted."]
    expect lines_of("run/results.csv")[3] == "3,accepted,30,A B,,30,30,,10"
  })
}

test "a resume doesn't start a calculator that was retired" {
  with_machine(() => {
    command = "--offenses 1 {arguments("0 2:crash", "0", "0")}"
    run_until(each(Stop.all), 15s, command, "10\n10\n")
    expect resume_with(command, "10\n10\n10\n").exit_code == 4 and lives("A") == 1
    expect_right_figures(3)
  })
}

test "resuming a finished run repeats its summary and exit code, and changes nothing" {
  (a, c, exit_code) = each(("0", "0", 0), ("0 2:drift=-1", "0 2:drift=1", 1), ("0", "0 1:crash", 4))
  with_machine(() => {
    command = "--offenses 1 {arguments(a, "0", c)}"
    first = resume_with(command, "10\n10\n")
    before = snapshot()
    expect first.exit_code == exit_code and resume_with(command, "10\r\n10\n\n") == first
    expect snapshot() == before
    expect_refusal(command, "10\n10\n10\n", "case 3")
    expect_refusal(command, "10\n", "case 2")

    for path in ["run/journal", "run/results.csv", "run/report.txt"] {
      text = read_file(path) else panic("the run has finished")
      overwrite(path, "{text}3 10\n")
      expect_refusal(command, "10\n10\n", path)
      overwrite(path, text)
    }
  })
}

test "whatever fails in a new run or a resume, the next resume finishes it, and counts nothing twice" {
  set_time_limit(300s)
  is_new = each(true, false)
  with_machine(() => {
    // The faults include killing a calculator again and again, which would rightly retire it.
    command = "--offenses 1000 {arguments("0", "0", "1500")}"
    if not is_new { run_until(:signal, 2s, command, "10\n7\n") }
    earlier = read_file("run/report.txt") else ""
    _ = simulate(() => resume_with(command, "10\n10\n10\n"))
    result = resume_with(command, "10\n10\n10\n")
    power_loss()

    expect result.exit_code == 0 and result.stdout.contains("Accepted: 3 (")
    expect_right_figures(3)
    expect read_file("run/journal") == "1 10\n2 10\n3 10\n"
    expect read_file("run/report.txt") is some(report)
      and report.starts_with(earlier)
      and report.ends_with(result.stdout)
      and report.count("Finished") == 1
    for name in ["A", "B", "C"] {
      offenses = incidents().count(line => line.contains(": {name} ") and line.contains("Offense"))
      expect result.stdout.contains("{name}: {offenses} offense")
    }

    expect resume_with(command, "10\n10\n10\n") == result
  })
}

type Amounts = List<u8> where it.size <= 4
type Sittings = List<(Amounts, Tenths, Stop)> where it.size <= 4

test "however often it's stopped and its later cases are changed, a run ends as if unbroken" (
  sittings: Sittings,
) {
  with_machine(() => {
    command = arguments("0", "300", "700")
    var cases = List<Text>(), kept_rows = ""
    for (amounts, tenths, stop) in sittings {
      cases.append(amounts.map(amount => Text("{amount}")))
      run_until(stop, 100ms * tenths + 50ms, command, "{cases.join("\n")}\n")

      // The actuary changes every case that has no row.
      rows = read_file("run/results.partial.csv") else ""
      expect rows.starts_with(kept_rows)
      if stop is :signal { kept_rows = rows }
      cases.truncate(max(rows.count("\n") - 1, 0))
    }

    cases.push("5")
    expect resume_with(command, cases.join("\n")).exit_code == 0 and incidents() == []
    expect run_command(command.replace("out run", "out unbroken"), cases.join("\n")).exit_code == 0
    for name in ["journal", "results.csv"] {
      expect read_file("run/{name}") == read_file("unbroken/{name}")
    }

    expect lines_of("run/report.txt").ends_with(lines_of("unbroken/report.txt"))
  })
}

test "a resume is refused if a decided case or the terms have changed" {
  with_machine(() => {
    command = stop_after_two_cases(each(Stop.all))
    expect_refusal(command, "10\n11\n10\n", "case 2 isn't")
    expect_refusal(command, "10 \n11\n", "case 1 isn't")
    expect_refusal(command, "10\n\n", "case 2 was decided, but is missing")
    expect_refusal(command, "", "case 1 was decided, but is missing")
    expect_refusal(command.replace("tolerance 1", "tolerance 1.01"), "10\n10\n", "tolerance is 1")
    expect_refusal("--offenses 4 {command}", "10\n10\n", "--offenses 3")
    expect_refusal(arguments("0", "1", "20000"), "10\n10\n", "B isn't in --replace")
    expect run_command(command, input: "10\n10\n").exit_code == 2
    expect resume_with(command, "10\n10\n").exit_code == 0
    expect_right_figures(2)
  })
}

test "a resume is refused just if what it would keep has been changed" (
  file: RunFile,
  meddling: Meddling,
  has_summary: Bool,
) {
  with_machine(() => {
    command = arguments("0 1:crash", "0", "20000")
    run_until(if has_summary { :signal } else { :kill }, 50s, command, "10\n10\n7\n7\n")
    text = read_file(file.path) else panic("the run has started")
    meddle(file, meddling)

    now = read_file(file.path) else ""
    is_intact = if file is :journal {
      now.starts_with("1 10\n2 10\n")
    } else {
      now == text or (now.starts_with(text) and not has_summary)
    }

    if is_intact {
      expect resume_with(command, "10\n10\n10\n").exit_code == 0
      expect_right_figures(3)
    } else {
      expect_refusal(command, "10\n10\n10\n", "has been edited or removed")
    }
  })
}

test "a resume is refused unless the folder has a run, with its checkpoint, and nothing else" {
  with_machine(() => {
    command = stop_after_two_cases(:signal)
    for name in ["notes.txt", "results.csv"] {
      write_file("run/{name}", "")
      expect_refusal(command, "10\n10\n", name)
      scenarios.remove_file("run/{name}")
    }

    overwrite("run/checkpoint", "2 cases")
    expect_refusal(command, "10\n10\n", "checkpoint")
    scenarios.remove_file("run/checkpoint")
    expect_refusal(command, "10\n10\n", "no checkpoint")
  })
}

test "of two resumes at once, only one goes ahead" {
  with_machine(() => {
    command = stop_after_two_cases(:kill)
    codes = simulate(
      only: [],
      () => tasks.map([3, 4], n => resume_with(command, "10\n".repeat(n)).exit_code),
    )
    expect codes == [0, 2] or codes == [2, 0]
    expect_right_figures(if codes[0] == 0 { 3 } else { 4 })
  })
}

test "a replacement starts afresh, but its predecessor's votes and retirement stay" {
  with_machine(() => {
    input = "10\n".repeat(3)
    broken = "--offenses 1 {arguments("0", "0 2:crash", "0 2:crash")}"
    mended = "--offenses 1 {arguments("0", "1000", "0 2:crash")}"
    stuck = resume_with(broken, input)
    expect stuck.exit_code == 3 and resume_with(broken, input) == stuck
    expect_refusal("--replace A,C {mended}", input, "B isn't in --replace")
    expect_refusal("--replace B,B {mended}", input, "at most once")
    expect_refusal("--replace C --replace B {mended}", input, "only be given once")

    // It's saved at once, so the next resume needn't name it again.
    run_until(each(Stop.all), 500ms, "--replace B {mended}", input)
    result = resume_with(mended, input)
    expect result.exit_code == 4
    expect result.stdout.lines()[5..] == [
      "B: 0 offenses",
      "C: 1 offense, retired",
      "Earlier B, replaced at case 2: 1 offense, retired",
    ]
    expect lines_of("run/results.csv")[1..3]
      == ["1,accepted,10,A B C,,10,10,10,10", "2,accepted,20,A B,,20,20,,10"]
  })
}

test "--replace is refused unless an unfinished run is being resumed" {
  with_machine(() => {
    command = "--replace A {arguments("0", "0", "20000")}"
    expect resume_with(command, "10\n").exit_code == 2
    expect not scenarios.main_host().run_function(() => io.exists("run"))

    _ = stop_after_two_cases(:signal)
    expect run_command(command, input: "10\n10\n").exit_code == 2
    expect resume_with(command, "10\n10\n").exit_code == 0
    expect_refusal(command, "10\n10\n", "an unfinished run")
  })
}
