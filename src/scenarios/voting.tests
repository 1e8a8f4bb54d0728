// The vote: which figures are accepted, which cases are flagged, and who dissents.
import server/scenarios { CommandResult, read_file, run_command, write_file }
import /src/main { with_machine }
import ./calculator { Mishaps, Pace, behavior }
import ./helpers { arguments, expect_right_figures, incidents, lines_of, lives, run_cases }

with scenarios

test "three calculators that agree have every case accepted" {
  with_machine(() => {
    write_file("cases", "\u{feff}5\r\n\r\n  \n7")
    result = run_command("--cases cases {arguments("0", "300", "20 2:drift=1")}")
    summary = """
      Finished: 2 cases decided
      Tolerance: 1
      Accepted: 2 (0 without a third vote)
      Flagged: 0
      A: 0 offenses
      B: 0 offenses
      C: 0 offenses

      """
    expect result == CommandResult { stdout: summary } and read_file("run/report.txt") == summary
    expect read_file("run/journal") == "1 5\n2 7\n"
    expect lines_of("run/results.csv") == [
      "case,status,figure,agreed,dissented,A,B,C,input",
      "1,accepted,5,A B C,,5,5,5,5",
      "2,accepted,12,A B C,,12,12,13,7",
    ]
  })
}

test "three answers that are close give the row that the spec asks for" {
  answers = [10, each(7..=13), each(7..=13)]
  names: [Str] = ["A", "B", "C"]
  with_machine(() => {
    result = run_cases(1, "0", "0 1:drift={answers[1] - 10}", "0 1:drift={answers[2] - 10}")

    // With a tolerance of 1, look at the gaps between the answers once they're sorted.
    sorted = answers.sorted()
    (low, middle, high) = (sorted[0], sorted[1], sorted[2])
    is_accepted = high - low <= 1 or (middle - low <= 1) != (high - middle <= 1)
    agreed = [0, 1, 2].filter(at => (answers[at] - middle).abs() <= 1)
    outvoted = [0, 1, 2].filter(at => not agreed.has(at))
    supporters = agreed.map(at => names[at]).join(" ")
    dissenter = outvoted.map(at => names[at]).join(" ")
    verdict = if is_accepted {
      "accepted,{answers[agreed[0]]},{supporters},{dissenter}"
    } else {
      "flagged,,,"
    }

    expect lines_of("run/results.csv")[1..] == ["1,{verdict},10,{answers[1]},{answers[2]},10"]
    expect result.exit_code == if is_accepted { 0 } else { 1 }
    expect result.stdout.count(": 1 offense") == if is_accepted { outvoted.size } else { 0 }
  })
}

test "a borderline case is flagged, and nobody is restarted" {
  with_machine(() => {
    expect run_cases(2, "0 2:drift=-1", "0", "0 2:drift=1").exit_code == 1
    expect lines_of("run/results.csv")[2] == "2,flagged,,,,19,20,21,10"
    expect incidents() == [
      "case 2: flagged, as the middle answer agrees with two that disagree (A: 19, B: 20, C: 21).",
    ]
    expect (lives("A"), lives("B"), lives("C")) == (1, 1, 1)
  })
}

test "a dissenter is restarted and replayed, and then votes again" {
  with_machine(() => {
    expect run_cases(8, "1000", "1000", "0 3:drift=50").exit_code == 0
    expect_right_figures(8)
    expect incidents() == [
      "case 3: C dissented (A: 30, B: 30, C: 80). Offense 1 of 3, so it's restarted.",
      "case 4: C has caught up, and votes again.",
    ]
    expect lines_of("run/results.csv")[8] == "8,accepted,80,A B C,,80,80,80,10"
    expect (lives("A"), lives("B"), lives("C")) == (1, 1, 2)
  })
}

test "the other two don't wait for a replay, unless they disagree" {
  with_machine(() => {
    expect run_cases(6, "0 5:drift=50", "0", "5000 2:drift=50").exit_code == 0
    expect_right_figures(6)
    expect lines_of("run/results.csv")[2..] == [
      "2,accepted,20,A B,C,20,20,70,10",
      "3,accepted,30,A B,,30,30,,10",
      "4,accepted,40,A B,,40,40,,10",
      "5,accepted,50,B C,A,100,50,50,10",
      "6,accepted,60,A B C,,60,60,60,10",
    ]
  })
}

test "however all three misbehave, no figure is wrong and no result is repeated" (
  paces: [Pace; 3],
  mishaps: [Mishaps; 3],
) {
  with_machine(() => {
    result = run_cases(
      6,
      behavior(paces[0], mishaps[0], error: 100),
      behavior(paces[1], mishaps[1], error: 200),
      behavior(paces[2], mishaps[2], error: 300),
    )

    is_finished = result.exit_code != 3
    rows = lines_of(if is_finished { "run/results.csv" } else { "run/results.partial.csv" })
    expect if is_finished { rows.size == 7 } else { result.stdout.count(", retired") >= 2 }
    for number in 1..rows.size {
      expect rows[number].starts_with("{number},accepted,{number * 10},")
        or rows[number].starts_with("{number},flagged,,")
    }

    // One that behaves is never restarted, and two that behave get every case accepted.
    for index, name in ["A", "B", "C"] {
      if mishaps[index].is_empty() { expect lives(name) == 1 }
    }

    is_flagged = rows.any(row => row.contains(",flagged,"))
    if mishaps.count(list => list.is_empty()) >= 2 { expect is_finished and not is_flagged }

    // The exit code tells of the worst thing in the run's files.
    is_retired = incidents().any(line => line.ends_with("so it's retired."))
    if is_finished {
      expect result.exit_code == if is_flagged { 1 } else if is_retired { 4 } else { 0 }
    }
  })
}
