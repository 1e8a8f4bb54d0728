// --forgive: which answers earn it, and the offenses that wait on it.
import io
import server/scenarios { power_loss, read_file, run_command, start_command, wait, write_file }
import /src/main { with_machine }
import ./calculator { CaseNumber, Mishaps, Pace, behavior, deed, plain_mishaps }
import ./helpers {
  Seconds, Stop, arguments, incidents, judgments, lines_of, lives, overwrite, resume_with,
  run_until,
}

with scenarios

type ShortStreak = Int where 1 <= it <= 3
type Crashes = List<CaseNumber> where it.size <= 6

// Works out a calculator's line of the summary from the report, and checks the report's counts.
fn standing_by_report(name: Str) -> Text {
  var total = 0, forgiven = 0
  for line in judgments().filter(text => text.contains(": {name} ")) {
    count = total - forgiven
    if line.contains("is forgiven") {
      expect 0 < count < 3 and line.contains("is forgiven {count} offense")
      forgiven = total
    } else {
      expect line.contains(if count < 3 { "Offense {count + 1} of 3" } else { "already retired" })
      total += 1
    }
  }

  var parts: List<Text> = ["{name}: {total.with_noun("offense", "offenses")}"]
  if forgiven > 0 { parts.push("{forgiven} forgiven") }
  if total - forgiven >= 3 { parts.push("retired") }
  parts.join(", ")
}

test "--forgive takes only a whole number of at least 1" {
  value = each("0", "-1", "1.5", "1e3", "two", "''")
  with_machine(() => {
    result = run_command("--forgive {value} {arguments("0", "0", "0")}", input: "10\n")
    expect result.exit_code == 2 and result.stderr.contains("--forgive")
    expect read_file("run/checkpoint") is none
  })
}

test "the report tells of each forgiveness, and then counts offenses from one again" {
  with_machine(() => {
    command = "--forgive 2 {arguments("1000", "1000", "0 1:drift=50 3:drift=50 7:drift=50")}"
    result = run_command(command, input: "10\n".repeat(12))
    expect result.exit_code == 0
    expect result.stdout.ends_with("A: 0 offenses\nB: 0 offenses\nC: 3 offenses, 3 forgiven\n")
    expect incidents() == [
      "case 1: C dissented (A: 10, B: 10, C: 60). Offense 1 of 3, so it's restarted.",
      "case 2: C has caught up, and votes again.",
      "case 3: C dissented (A: 30, B: 30, C: 80). Offense 2 of 3, so it's restarted.",
      "case 4: C has caught up, and votes again.",
      "case 5: C is forgiven 2 offenses.",
      "case 7: C dissented (A: 70, B: 70, C: 120). Offense 1 of 3, so it's restarted.",
      "case 8: C has caught up, and votes again.",
      "case 9: C is forgiven 1 offense.",
    ]
  })
}

test "a calculator that always crashes on a case is retired, however well it replays" {
  pace = each(0, 3000)
  with_machine(() => {
    command = "--forgive 1 {arguments("1000", "1000", "{pace}{" 4:crash".repeat(9)}")}"
    result = run_command(command, input: "10\n".repeat(40))
    expect result.exit_code == 4 and result.stdout.ends_with("C: 3 offenses, retired\n")
    expect lives("C") == 3
  })
}

test "a fast calculator's crashes are forgiven as a plain model says" (
  crashes: Crashes,
  needed: ShortStreak,
) {
  // Each life gives new answers up to its crash, and the last gets to the end of the six cases.
  var answered = 0, total = 0, forgiven = 0
  for life in 0..=crashes.size {
    end: Int = crashes.get(life) else 7
    if end - 1 - answered >= needed { forgiven = total }
    answered = max(answered, end - 1)
    if end <= 6 { total += 1 }
    if total - forgiven == 3 { break }
  }

  with_machine(() => {
    mishaps = crashes.map(number => "{number}:crash").join(" ")
    command = "--forgive {needed} {arguments("1000", "1000", "0 {mishaps}")}"
    result = run_command(command, input: "10\n".repeat(6))
    expect result.exit_code == if total - forgiven == 3 { 4 } else { 0 }
    expect result.stdout.contains("C: {total} offense")
    expect result.stdout.contains("forgiven") == (forgiven > 0)
    if forgiven > 0 { expect result.stdout.contains(", {forgiven} forgiven") }
  })
}

test "a streak that came before an offense earns forgiveness, however far behind the others are" {
  (pace, mishap) = (each(0, 400, 900), each(plain_mishaps()))
  with_machine(() => {
    calculators = arguments("1000", "1000", "{pace} 1:crash 3:{mishap.name}")
    result = run_command("--offenses 2 --forgive 2 {calculators}", input: "10\n".repeat(8))
    expect result.exit_code == 0 and lives("C") == 3
    expect judgments()[1..3] == [
      "case 2: C is forgiven 1 offense.",
      "case 3: C {deed(mishap)}. Offense 1 of 2, so it's restarted.",
    ]
  })
}

test "a streak that came before an offense earns nothing if it turns out to have a dissent" {
  with_machine(() => {
    // C's second life is wrong at case 2, and then crashes on case 4, which isn't a number.
    process = start_command("--forgive 3 {arguments("1000", "1000", "0 1:crash 2:drift=50")}")
    process.type_text("10\n10\n10\nten\n")
    wait(2500ms)
    expect judgments()[1..] == [
      "case 2: C dissented (A: 20, B: 20, C: 70). Offense 2 of 3, so it's restarted.",
      "case 4: C exited with code 9. Offense 3 of 3, so it's retired.",
    ]
  })
}

test "an offense that's still waiting on forgiveness when the run stops is dropped" {
  with_machine(() => {
    command = "--offenses 2 --forgive 10 {arguments("300", "300", "0 1:crash 20:crash")}"
    run_until(:signal, 1300ms, command, "10\n".repeat(30))
    expect judgments() == ["case 1: C exited with code 9. Offense 1 of 2, so it's restarted."]
    expect lines_of("run/report.txt").last() == "C: 1 offense" and lives("C") == 2

    result = resume_with(command, "10\n".repeat(30))
    expect result.exit_code == 0 and result.stdout.contains("Accepted: 30 (0 without")
    expect result.stdout.ends_with("C: 1 offense, 1 forgiven\n")
  })
}

type Halt = signal | changed_cases | two_retired

test "wherever and however a run stops, it has only the offenses that it would have had by then" (
  crashes: Crashes,
  needed: ShortStreak,
  halt: Halt,
  last_case: CaseNumber,
) {
  with_machine(() => {
    write_file("cases", "10\n".repeat(6))
    c = "0 {crashes.map(number => "{number}:crash").join(" ")}"
    options = "--cases cases --forgive {needed}"
    _ = run_command("{options} {arguments("3000", "3000", c)}")
    unbroken = judgments()
    scenarios.main_host().run_function(() => io.rename("run", "unbroken"))
    for name in ["A", "B", "C"] { scenarios.remove_file("{name}.lives") }

    others = if halt is :two_retired { "3000{" {last_case}:crash".repeat(3)}" } else { "3000" }
    process = start_command("{options} {arguments(others, others, c)}")
    wait(3s * last_case - 1s)
    match halt {
      :signal => process.signal(:term)
      :changed_cases => overwrite("cases", "")
      :two_retired => {}
    }

    expect process.wait_for_exit(2m) == if halt is :signal { 143 } else { 3 }
    expect unbroken.starts_with(judgments().filter(line => line.contains(": C ")))
  })
}

test "a resume keeps what was forgiven, and starts each streak again under its own --forgive" {
  (option, forgiven) = each(("", 1), ("--forgive 2", 1), ("--forgive 1", 2))
  with_machine(() => {
    command = "--offenses 2 {arguments("1000", "1000", "0 1:drift=50 4:drift=50")}"
    run_until(each(Stop.all), 20s, "--forgive 2 {command}", "10\n".repeat(5))
    result = resume_with("{option} {command}", "10\n".repeat(6))
    expect result.exit_code == 0 and result.stdout.ends_with("C: 2 offenses, {forgiven} forgiven\n")
    expect resume_with(command, "10\n".repeat(6)) == result
  })
}

test "--forgive may be added on a resume, but brings nobody out of retirement" {
  with_machine(() => {
    command = "--offenses 2 {arguments("0 1:crash 1:crash", "1000", "0 1:crash")}"
    run_until(:signal, 20s, command, "10\n")
    result = resume_with("--forgive 2 {command}", "10\n".repeat(4))
    expect result.exit_code == 4 and incidents().last() == "case 3: C is forgiven 1 offense."
    expect result.stdout.lines()[4..]
      == ["A: 2 offenses, retired", "B: 0 offenses", "C: 1 offense, 1 forgiven"]
  })
}

test "however all three misbehave, and wherever a run is resumed, the summary matches the report" (
  paces: [Pace; 3],
  mishaps: [Mishaps; 3],
  streaks: [ShortStreak; 2],
  has_summary: Bool,
  seconds: Seconds,
) {
  with_machine(() => {
    command = arguments(
      behavior(paces[0], mishaps[0], error: 100),
      behavior(paces[1], mishaps[1], error: 200),
      behavior(paces[2], mishaps[2], error: 300),
    )
    process = start_command("--forgive {streaks[0]} {command}")
    process.type_text("10\n".repeat(6))
    wait(1s * seconds + 50ms)
    if has_summary { process.signal(:term) } else { power_loss() }

    // It has already stopped by itself if two were retired.
    expect process.wait_for_exit(1s) == (if has_summary { 143 } else { 137 })
      or process.stdout().count(", retired") >= 2

    result = resume_with("--forgive {streaks[1]} {command}", "10\n".repeat(8))
    for at, name in ["A", "B", "C"] {
      expect result.stdout.lines()[4 + at] == standing_by_report(name)
    }
  })
}
