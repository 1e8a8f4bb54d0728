// These tests run the real main on a simulated machine, with simulated calculators.
import io
import tasks
import server/scenarios { power_loss, read_file, run_command, start_command, wait, write_file }
import ./scenarios/calculator {
  calculator_main, CaseNumber, Mishaps, Pace, behavior, deed, plain_mishaps,
}
import ./scenarios/helpers {
  Meddling, RunFile, Seconds, Stop, Tenths, arguments, expect_right_figures, incidents, judgments,
  lines_of, lives, meddle, overwrite, resume_with, run_until,
}

pub fn with_machine(scene: fn()) {
  scenarios.run(main, autostart: false, other_programs: calculator_main, scene)
}

// Every file in the run's folder, and how often each calculator has been started.
fn snapshot() -> (List<(Text, List<u8>?)>, List<Int>) {
  names = scenarios.main_host().run_function(() => io.list_names("run"))
  (
    names.map(name => (name, scenarios.read_file_bytes("run/{name}"))),
    ["A", "B", "C"].map(name => lives(name)),
  )
}

fn expect_refusal(command: Str, input: Str, reason: Str) {
  before = snapshot()
  result = resume_with(command, input)
  expect result.exit_code == 2 and result.stdout == "" and result.stderr.contains(reason)
  expect snapshot() == before
}

// Stops a run with two of its four cases decided, and two votes on the others. Returns its command.
fn stop_after_two_cases(stop: Stop) -> Text {
  command = arguments("0", "0", "20000")
  run_until(stop, 50s, command, "10\n10\n7\n7\n")
  command
}

test "a resume keeps the decided cases, forgets the rest and waits for the slowest" with scenarios {
  stop = each(Stop.all)
  with_machine(() => {
    command = stop_after_two_cases(stop)
    earlier = read_file("run/report.txt") else panic("the run has started")
    result = resume_with(
      "--timeout 30s {command.replace("tolerance 1", "tolerance 1.0")}",
      "10\r\n\r\n10\r10",
    )
    expect result.exit_code == 0
    expect result.stdout.starts_with(
      "Finished: 3 cases decided\nTolerance: 1\nAccepted: 3 (0 without"
    )
    expect read_file("run/report.txt") == "{earlier}Resumed at case 3.\n{result.stdout}"
    expect read_file("run/journal") == "1 10\n2 10\n3 10\n"
    expect_right_figures(3)
  })
}

test "a resume is refused if a decided case or the terms have changed" with scenarios {
  with_machine(() => {
    command = stop_after_two_cases(each(Stop.all))
    expect_refusal(command, "10\n11\n10\n", "case 2 isn't")
    expect_refusal(command, "10 \n11\n", "case 1 isn't")
    expect_refusal(command, "10\n\n", "case 2 was decided, but is missing")
    expect_refusal(command, "", "case 1 was decided, but is missing")
    expect_refusal(command.replace("tolerance 1", "tolerance 1.01"), "10\n10\n", "tolerance is 1")
    expect_refusal("--offenses 4 {command}", "10\n10\n", "--offenses 3")
    expect_refusal(arguments("0", "1", "20000"), "10\n10\n", "B isn't in --replace")
    expect run_command(command, input: "10\n10\n").exit_code == 2
    expect resume_with(command, "10\n10\n").exit_code == 0
    expect_right_figures(2)
  })
}

test "a resume is refused just if what it would keep has been changed" (
  file: RunFile,
  meddling: Meddling,
  has_summary: Bool,
) with scenarios {
  with_machine(() => {
    command = arguments("0 1:crash", "0", "20000")
    run_until(if has_summary { :signal } else { :kill }, 50s, command, "10\n10\n7\n7\n")
    text = read_file(file.path) else panic("the run has started")
    meddle(file, meddling)

    now = read_file(file.path) else ""
    is_intact = if file is :journal {
      now.starts_with("1 10\n2 10\n")
    } else {
      now == text or (now.starts_with(text) and not has_summary)
    }

    if is_intact {
      expect resume_with(command, "10\n10\n10\n").exit_code == 0
      expect_right_figures(3)
    } else {
      expect_refusal(command, "10\n10\n10\n", "has been edited or removed")
    }
  })
}

test "a resume is refused unless the folder has a run, with its checkpoint, and nothing else"
    with scenarios {
  with_machine(() => {
    command = stop_after_two_cases(:signal)
    for name in ["notes.txt", "results.csv"] {
      write_file("run/{name}", "")
      expect_refusal(command, "10\n10\n", name)
      scenarios.remove_file("run/{name}")
    }

    overwrite("run/checkpoint", "2 cases")
    expect_refusal(command, "10\n10\n", "checkpoint")
    scenarios.remove_file("run/checkpoint")
    expect_refusal(command, "10\n10\n", "no checkpoint")
  })
}

test "of two resumes at once, only one goes ahead" with scenarios {
  with_machine(() => {
    command = stop_after_two_cases(:kill)
    codes = simulate(
      only: [],
      () => tasks.map([3, 4], n => resume_with(command, "10\n".repeat(n)).exit_code),
    )
    expect codes == [0, 2] or codes == [2, 0]
    expect_right_figures(if codes[0] == 0 { 3 } else { 4 })
  })
}

test "offenses carry over a resume, and a replay that offends isn't waited for" with scenarios {
  with_machine(() => {
    command = arguments("0", "0", "1000 2:drift=50 none 1:crash")
    run_until(each(Stop.all), 15s, command, "10\n10\n")
    result = resume_with(command, "10\n10\n10\n")
    expect result.exit_code == 0 and result.stdout.ends_with("C: 2 offenses\n")
    expect incidents()[1..] == ["case 1: C exited with code 9. Offense 2 of 3, so it's restarted."]
    expect lines_of("run/results.csv")[3] == "3,accepted,30,A B,,30,30,,10"
  })
}

test "a resume doesn't start a calculator that was retired" with scenarios {
  with_machine(() => {
    command = "--offenses 1 {arguments("0 2:crash", "0", "0")}"
    run_until(each(Stop.all), 15s, command, "10\n10\n")
    expect resume_with(command, "10\n10\n10\n").exit_code == 4 and lives("A") == 1
    expect_right_figures(3)
  })
}

test "resuming a finished run repeats its summary and exit code, and changes nothing"
    with scenarios {
  (a, c, exit_code) = each(("0", "0", 0), ("0 2:drift=-1", "0 2:drift=1", 1), ("0", "0 1:crash", 4))
  with_machine(() => {
    command = "--offenses 1 {arguments(a, "0", c)}"
    first = resume_with(command, "10\n10\n")
    before = snapshot()
    expect first.exit_code == exit_code and resume_with(command, "10\r\n10\n\n") == first
    expect snapshot() == before
    expect_refusal(command, "10\n10\n10\n", "case 3")
    expect_refusal(command, "10\n", "case 2")

    for path in ["run/journal", "run/results.csv", "run/report.txt"] {
      text = read_file(path) else panic("the run has finished")
      overwrite(path, "{text}3 10\n")
      expect_refusal(command, "10\n10\n", path)
      overwrite(path, text)
    }
  })
}

test "whatever fails in a new run or a resume, the next resume finishes it, and counts nothing twice"
    with scenarios {
  set_time_limit(300s)
  is_new = each(true, false)
  with_machine(() => {
    // The faults include killing a calculator again and again, which would rightly retire it.
    command = "--offenses 1000 {arguments("0", "0", "1500")}"
    if not is_new { run_until(:signal, 2s, command, "10\n7\n") }
    earlier = read_file("run/report.txt") else ""
    _ = simulate(() => resume_with(command, "10\n10\n10\n"))
    result = resume_with(command, "10\n10\n10\n")
    power_loss()

    expect result.exit_code == 0 and result.stdout.contains("Accepted: 3 (")
    expect_right_figures(3)
    expect read_file("run/journal") == "1 10\n2 10\n3 10\n"
    expect read_file("run/report.txt") is some(report)
      and report.starts_with(earlier)
      and report.ends_with(result.stdout)
      and report.count("Finished") == 1
    for name in ["A", "B", "C"] {
      offenses = incidents().count(line => line.contains(": {name} ") and line.contains("Offense"))
      expect result.stdout.contains("{name}: {offenses} offense")
    }

    expect resume_with(command, "10\n10\n10\n") == result
  })
}

test "a replacement starts afresh, but its predecessor's votes and retirement stay" with scenarios {
  with_machine(() => {
    input = "10\n".repeat(3)
    broken = "--offenses 1 {arguments("0", "0 2:crash", "0 2:crash")}"
    mended = "--offenses 1 {arguments("0", "1000", "0 2:crash")}"
    stuck = resume_with(broken, input)
    expect stuck.exit_code == 3 and resume_with(broken, input) == stuck
    expect_refusal("--replace A,C {mended}", input, "B isn't in --replace")
    expect_refusal("--replace B,B {mended}", input, "at most once")
    expect_refusal("--replace C --replace B {mended}", input, "only be given once")

    // It's saved at once, so the next resume needn't name it again.
    run_until(each(Stop.all), 500ms, "--replace B {mended}", input)
    result = resume_with(mended, input)
    expect result.exit_code == 4
    expect result.stdout.lines()[5..] == [
      "B: 0 offenses",
      "C: 1 offense, retired",
      "Earlier B, replaced at case 2: 1 offense, retired",
    ]
    expect lines_of("run/results.csv")[1..3]
      == ["1,accepted,10,A B C,,10,10,10,10", "2,accepted,20,A B,,20,20,,10"]
  })
}

test "--replace is refused unless an unfinished run is being resumed" with scenarios {
  with_machine(() => {
    command = "--replace A {arguments("0", "0", "20000")}"
    expect resume_with(command, "10\n").exit_code == 2
    expect not scenarios.main_host().run_function(() => io.exists("run"))

    _ = stop_after_two_cases(:signal)
    expect run_command(command, input: "10\n10\n").exit_code == 2
    expect resume_with(command, "10\n10\n").exit_code == 0
    expect_refusal(command, "10\n10\n", "an unfinished run")
  })
}

type Amounts = List<u8> where it.size <= 4
type Sittings = List<(Amounts, Tenths, Stop)> where it.size <= 4

test "however often it's stopped and its later cases are changed, a run ends as if unbroken" (
  sittings: Sittings,
) with scenarios {
  with_machine(() => {
    command = arguments("0", "300", "700")
    var cases = List<Text>(), kept_rows = ""
    for (amounts, tenths, stop) in sittings {
      cases.append(amounts.map(amount => Text("{amount}")))
      run_until(stop, 100ms * tenths + 50ms, command, "{cases.join("\n")}\n")

      // The actuary changes every case that has no row.
      rows = read_file("run/results.partial.csv") else ""
      expect rows.starts_with(kept_rows)
      if stop is :signal { kept_rows = rows }
      cases.truncate(max(rows.count("\n") - 1, 0))
    }

    cases.push("5")
    expect resume_with(command, cases.join("\n")).exit_code == 0 and incidents() == []
    expect run_command(command.replace("out run", "out unbroken"), cases.join("\n")).exit_code == 0
    for name in ["journal", "results.csv"] {
      expect read_file("run/{name}") == read_file("unbroken/{name}")
    }

    expect lines_of("run/report.txt").ends_with(lines_of("unbroken/report.txt"))
  })
}

test "--forgive takes only a whole number of at least 1" with scenarios {
  value = each("0", "-1", "1.5", "1e3", "two", "''")
  with_machine(() => {
    result = run_command("--forgive {value} {arguments("0", "0", "0")}", input: "10\n")
    expect result.exit_code == 2 and result.stderr.contains("--forgive")
    expect read_file("run/checkpoint") is none
  })
}

test "the report tells of each forgiveness, and then counts offenses from one again"
    with scenarios {
  with_machine(() => {
    command = "--forgive 2 {arguments("1000", "1000", "0 1:drift=50 3:drift=50 7:drift=50")}"
    result = run_command(command, input: "10\n".repeat(12))
    expect result.exit_code == 0
    expect result.stdout.ends_with("A: 0 offenses\nB: 0 offenses\nC: 3 offenses, 3 forgiven\n")
    expect incidents() == [
      "case 1: C dissented (A: 10, B: 10, C: 60). Offense 1 of 3, so it's restarted.",
      "case 2: C has caught up, and votes again.",
      "case 3: C dissented (A: 30, B: 30, C: 80). Offense 2 of 3, so it's restarted.",
      "case 4: C has caught up, and votes again.",
      "case 5: C is forgiven 2 offenses.",
      "case 7: C dissented (A: 70, B: 70, C: 120). Offense 1 of 3, so it's restarted.",
      "case 8: C has caught up, and votes again.",
      "case 9: C is forgiven 1 offense.",
    ]
  })
}

test "a calculator that always crashes on a case is retired, however well it replays"
    with scenarios {
  pace = each(0, 3000)
  with_machine(() => {
    command = "--forgive 1 {arguments("1000", "1000", "{pace}{" 4:crash".repeat(9)}")}"
    result = run_command(command, input: "10\n".repeat(40))
    expect result.exit_code == 4 and result.stdout.ends_with("C: 3 offenses, retired\n")
    expect lives("C") == 3
  })
}

test "a resume keeps what was forgiven, and starts each streak again under its own --forgive"
    with scenarios {
  (option, forgiven) = each(("", 1), ("--forgive 2", 1), ("--forgive 1", 2))
  with_machine(() => {
    command = "--offenses 2 {arguments("1000", "1000", "0 1:drift=50 4:drift=50")}"
    run_until(each(Stop.all), 20s, "--forgive 2 {command}", "10\n".repeat(5))
    result = resume_with("{option} {command}", "10\n".repeat(6))
    expect result.exit_code == 0 and result.stdout.ends_with("C: 2 offenses, {forgiven} forgiven\n")
    expect resume_with(command, "10\n".repeat(6)) == result
  })
}

test "--forgive may be added on a resume, but brings nobody out of retirement" with scenarios {
  with_machine(() => {
    command = "--offenses 2 {arguments("0 1:crash 1:crash", "1000", "0 1:crash")}"
    run_until(:signal, 20s, command, "10\n")
    result = resume_with("--forgive 2 {command}", "10\n".repeat(4))
    expect result.exit_code == 4 and incidents().last() == "case 3: C is forgiven 1 offense."
    expect result.stdout.lines()[4..]
      == ["A: 2 offenses, retired", "B: 0 offenses", "C: 1 offense, 1 forgiven"]
  })
}

test "a streak that came before an offense earns forgiveness, however far behind the others are"
    with scenarios {
  (pace, mishap) = (each(0, 400, 900), each(plain_mishaps()))
  with_machine(() => {
    calculators = arguments("1000", "1000", "{pace} 1:crash 3:{mishap.name}")
    result = run_command("--offenses 2 --forgive 2 {calculators}", input: "10\n".repeat(8))
    expect result.exit_code == 0 and lives("C") == 3
    expect judgments()[1..3] == [
      "case 2: C is forgiven 1 offense.",
      "case 3: C {deed(mishap)}. Offense 1 of 2, so it's restarted.",
    ]
  })
}

test "a streak that came before an offense earns nothing if it turns out to have a dissent"
    with scenarios {
  with_machine(() => {
    // C's second life is wrong at case 2, and then crashes on case 4, which isn't a number.
    process = start_command("--forgive 3 {arguments("1000", "1000", "0 1:crash 2:drift=50")}")
    process.type_text("10\n10\n10\nten\n")
    wait(2500ms)
    expect judgments()[1..] == [
      "case 2: C dissented (A: 20, B: 20, C: 70). Offense 2 of 3, so it's restarted.",
      "case 4: C exited with code 9. Offense 3 of 3, so it's retired.",
    ]
  })
}

test "an offense that's still waiting on forgiveness when the run stops is dropped" with scenarios {
  with_machine(() => {
    command = "--offenses 2 --forgive 10 {arguments("300", "300", "0 1:crash 20:crash")}"
    run_until(:signal, 1300ms, command, "10\n".repeat(30))
    expect judgments() == ["case 1: C exited with code 9. Offense 1 of 2, so it's restarted."]
    expect lines_of("run/report.txt").last() == "C: 1 offense" and lives("C") == 2

    result = resume_with(command, "10\n".repeat(30))
    expect result.exit_code == 0 and result.stdout.contains("Accepted: 30 (0 without")
    expect result.stdout.ends_with("C: 1 offense, 1 forgiven\n")
  })
}

// Works out a calculator's line of the summary from the report, and checks the report's counts.
fn standing_by_report(name: Str) -> Text {
  var total = 0, forgiven = 0
  for line in judgments().filter(text => text.contains(": {name} ")) {
    count = total - forgiven
    if line.contains("is forgiven") {
      expect 0 < count < 3 and line.contains("is forgiven {count} offense")
      forgiven = total
    } else {
      expect line.contains(if count < 3 { "Offense {count + 1} of 3" } else { "already retired" })
      total += 1
    }
  }

  var parts: List<Text> = ["{name}: {total.with_noun("offense", "offenses")}"]
  if forgiven > 0 { parts.push("{forgiven} forgiven") }
  if total - forgiven >= 3 { parts.push("retired") }
  parts.join(", ")
}

type ShortStreak = Int where 1 <= it <= 3

test "however all three misbehave, and wherever a run is resumed, the summary matches the report" (
  paces: [Pace; 3],
  mishaps: [Mishaps; 3],
  streaks: [ShortStreak; 2],
  has_summary: Bool,
  seconds: Seconds,
) with scenarios {
  with_machine(() => {
    command = arguments(
      behavior(paces[0], mishaps[0], error: 100),
      behavior(paces[1], mishaps[1], error: 200),
      behavior(paces[2], mishaps[2], error: 300),
    )
    process = start_command("--forgive {streaks[0]} {command}")
    process.type_text("10\n".repeat(6))
    wait(1s * seconds + 50ms)
    if has_summary { process.signal(:term) } else { power_loss() }

    // It has already stopped by itself if two were retired.
    expect process.wait_for_exit(1s) == (if has_summary { 143 } else { 137 })
      or process.stdout().count(", retired") >= 2

    result = resume_with("--forgive {streaks[1]} {command}", "10\n".repeat(8))
    for at, name in ["A", "B", "C"] {
      expect result.stdout.lines()[4 + at] == standing_by_report(name)
    }
  })
}

type Crashes = List<CaseNumber> where it.size <= 6

test "a fast calculator's crashes are forgiven as a plain model says" (
  crashes: Crashes,
  needed: ShortStreak,
) with scenarios {
  // Each life gives new answers up to its crash, and the last gets to the end of the six cases.
  var answered = 0, total = 0, forgiven = 0
  for life in 0..=crashes.size {
    end: Int = crashes.get(life) else 7
    if end - 1 - answered >= needed { forgiven = total }
    answered = max(answered, end - 1)
    if end <= 6 { total += 1 }
    if total - forgiven == 3 { break }
  }

  with_machine(() => {
    mishaps = crashes.map(number => "{number}:crash").join(" ")
    command = "--forgive {needed} {arguments("1000", "1000", "0 {mishaps}")}"
    result = run_command(command, input: "10\n".repeat(6))
    expect result.exit_code == if total - forgiven == 3 { 4 } else { 0 }
    expect result.stdout.contains("C: {total} offense")
    expect result.stdout.contains("forgiven") == (forgiven > 0)
    if forgiven > 0 { expect result.stdout.contains(", {forgiven} forgiven") }
  })
}

type Halt = signal | changed_cases | two_retired

test "wherever and however a run stops, it has only the offenses that it would have had by then" (
  crashes: Crashes,
  needed: ShortStreak,
  halt: Halt,
  last_case: CaseNumber,
) with scenarios {
  with_machine(() => {
    write_file("cases", "10\n".repeat(6))
    c = "0 {crashes.map(number => "{number}:crash").join(" ")}"
    options = "--cases cases --forgive {needed}"
    _ = run_command("{options} {arguments("3000", "3000", c)}")
    unbroken = judgments()
    scenarios.main_host().run_function(() => io.rename("run", "unbroken"))
    for name in ["A", "B", "C"] { scenarios.remove_file("{name}.lives") }

    others = if halt is :two_retired { "3000{" {last_case}:crash".repeat(3)}" } else { "3000" }
    process = start_command("{options} {arguments(others, others, c)}")
    wait(3s * last_case - 1s)
    match halt {
      :signal => process.signal(:term)
      :changed_cases => overwrite("cases", "")
      :two_retired => {}
    }

    expect process.wait_for_exit(2m) == if halt is :signal { 143 } else { 3 }
    expect unbroken.starts_with(judgments().filter(line => line.contains(": C ")))
  })
}
