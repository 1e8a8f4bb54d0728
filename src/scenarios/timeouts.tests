// How long the runner waits for an answer, and for case 1.
import server/scenarios { start_command, wait }
import /src/main { with_machine }
import /src/vote { Calculator }
import ./calculator { Mishap, deed }
import ./helpers {
  Seconds, arguments, expect_right_figures, incidents, lines_of, run_cases, run_until,
}

with scenarios

test "a calculator that stalls is restarted, and the cases that waited for it go on without it" {
  with_machine(() => {
    expect run_cases(8, "9000", "0 3:stall", "9000").exit_code == 0
    expect_right_figures(8)
    expect incidents() == [
      "case 3: B gave no answer in 60s. Offense 1 of 3, so it's restarted.",
      "case 7: B has caught up, and votes again.",
    ]
  })
}

test "the timeout is for each answer, and not for the run or a replay" {
  with_machine(() => {
    expect run_cases(5, "50000", "0", "50000 4:drift=50").exit_code == 0
    expect incidents().size == 1
    expect_right_figures(5)
  })
}

test "each life gets one timeout and no more, however busy the others are" {
  with_machine(() => {
    process = start_command(
      arguments("7000", "7000", "0 1:stall 1:stall 1:stall"),
      piped_input: "10\n".repeat(30),
    )
    for offenses in 0..3 {
      wait(59s)
      expect incidents().size == offenses
      wait(1s + 200ms)  // The time that's spent saving the others' rows doesn't count.
      expect incidents().size == offenses + 1
    }

    expect process.wait_for_exit(1m) == 4
    expect_right_figures(30)
  })
}

test "a calculator that offends late in its timeout gets a whole new one when it's restarted" {
  mishap = each(Mishap.all.filter(kind => kind.noticed is :at_once))
  with_machine(() => {
    // The other two disagree, so they wait for it.
    expect run_cases(5, "59000 1:drift=50", "59000 1:{mishap.name}", "59000").exit_code == 0
    expect incidents() == [
      "case 1: B {deed(mishap)}. Offense 1 of 3, so it's restarted.",
      "case 1: B has caught up, and votes again.",
      "case 1: A dissented (A: 60, B: 10, C: 10). Offense 1 of 3, so it's restarted.",
    ]
  })
}

test "a dissenter that's killed late in its wait for another case gets a whole new timeout" {
  with_machine(() => {
    // C's dissent is found after 118s, when it has spent 38s on case 3.
    expect run_cases(5, "59000", "59000", "40000 2:drift=50").exit_code == 0
    expect incidents() == [
      "case 2: C dissented (A: 20, B: 20, C: 70). Offense 1 of 3, so it's restarted.",
      "case 5: C has caught up, and votes again.",
    ]
  })
}

type Minutes = Int where 0 <= it <= 600

test "nobody is blamed for a pause of the whole machine, whenever and however long" (
  seconds: Seconds,
  minutes: Minutes,
) {
  with_machine(() => {
    process = start_command(arguments("0", "2000", "50000"), piped_input: "10\n10\n")
    wait(1s * seconds)
    scenarios.main_host().pause(1m * minutes)
    expect process.wait_for_exit(11h) == 0 and incidents() == []
    expect_right_figures(2)
  })
}

test "a calculator that hangs as it starts holds up the other two for just one timeout" {
  with_machine(() => {
    command = "--timeout 1s --offenses 10 {arguments("0", "0", "0{" 1:stall".repeat(10)}")}"
    process = start_command(command, piped_input: "10\n".repeat(3))
    expect process.wait_for_exit(1500ms) == 0
    expect incidents() == ["case 1: C gave no answer in 1s. Offense 1 of 10, so it's restarted."]
    expect_right_figures(3)
  })
}

test "case 1 waits for an offender until its timeout, and later cases wait once it has caught up" {
  (crashes, first_row) = each((4, "1,accepted,10,A B C,"), (5, "1,accepted,10,A B,"))
  with_machine(() => {
    process =
      start_command("--offenses 10 {arguments("0", "0", "11000{" 1:crash".repeat(crashes)}")}")
    for _ in 0..2 {
      wait(1h)  // That's no part of it, as there's no case yet.
      process.type_text("10\n")
    }

    process.close_input()
    expect process.wait_for_exit(1m) == 0
    rows = lines_of("run/results.csv")
    expect rows[1].starts_with(first_row) and rows[2].starts_with("2,accepted,20,A B C,")
  })
}

type Hundredths = Int where 0 <= it <= 60
type LastCase = Int where 1 <= it <= 3
type MishapWithNoVote = Mishap where it.noticed is not :at_vote

test "however a calculator keeps failing, two that agree wait about one timeout at most" (
  failures: [MishapWithNoVote; 3],
  pace: Hundredths,
  offender: Calculator,
  number: LastCase,
  is_resumed: Bool,
) {
  // It has more lives than it can use, and takes up to 60% of a timeout for each case.
  mishaps = failures.map(failure => " {number}:{failure.name}").join("").repeat(100)
  behaviors = Calculator.all.map(who => if who == offender { "{pace * 10}{mishaps}" } else { "0" })
  command = "--timeout 1s --offenses 1000 {arguments(behaviors[0], behaviors[1], behaviors[2])}"
  with_machine(() => {
    if is_resumed { run_until(:signal, 1s, command, "") }
    process = start_command("--resume {command}")
    for count in 1..=number {
      wait(2s)
      process.type_text("10\n")
      wait(1300ms)
      expect lines_of("run/results.partial.csv").size == count + 1
    }
  })
}
