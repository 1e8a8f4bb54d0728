// Offenses other than dissent, and the restarts and retirements that follow.
import server/scenarios { read_file, run_command, start_command, wait }
import /src/main { with_machine }
import ./calculator { deed, plain_mishaps }
import ./helpers { arguments, expect_right_figures, incidents, lines_of, lives, run_cases }

with scenarios

test "a calculator that crashes or garbles its output is restarted" {
  mishap = each(plain_mishaps())
  with_machine(() => {
    expect run_cases(8, "1000", "0 3:{mishap.name}", "1000").exit_code == 0
    expect_right_figures(8)
    expect incidents() == [
      "case 3: B {deed(mishap)}. Offense 1 of 3, so it's restarted.",
      "case 3: B has caught up, and votes again.",
    ]
  })
}

test "a second answer is an offense and never a vote, even while the input is paused" {
  with_machine(() => {
    process = start_command(arguments("1000", "0 1:repeat", "1000"))
    process.type_text("10\n")
    wait(1m)
    expect incidents() == [
      `case 2: B wrote "1 10", which isn't an answer to this case. Offense 1 of 3, so it's restarted.`,
    ]
    process.close_input()
    expect process.wait_for_exit(1s) == 0
    expect lines_of("run/results.csv")[1..] == ["1,accepted,10,A B C,,10,11,10,10"]
  })
}

test "a repeat offender is retired, even if it only crashes in its replays" {
  with_machine(() => {
    result = run_cases(8, "0 2:drift=50 1:crash 1:crash", "1000", "1000")
    expect result.exit_code == 4 and result.stdout.contains("A: 3 offenses, retired")
    expect_right_figures(8)
    expect incidents().last() == "case 1: A exited with code 9. Offense 3 of 3, so it's retired."
    expect lives("A") == 3
  })
}

test "a calculator gets as many lives as --offenses says" {
  limit = each(1, 2, 5)
  with_machine(() => {
    command = "--offenses {limit} {arguments("0{" 1:crash".repeat(6)}", "1000", "1000")}"
    expect run_command(command, input: "10\n10\n").exit_code == 4
    expect lives("A") == limit and incidents().size == limit
    expect_right_figures(2)
  })
}

test "a calculator that always fails at once is soon retired, as it's restarted early" {
  mishap = each(plain_mishaps())
  with_machine(() => {
    command = "--timeout 2s --offenses 12 {arguments("0", "0", "0{" 1:{mishap.name}".repeat(13)}")}"
    process = start_command(command, piped_input: "10\n10\n")
    expect process.wait_for_exit(2s) == 4 and lives("C") == 12 and incidents().size == 12
  })
}

test "a run exits with 4 if any calculator was retired, even at the last case" {
  (offender, limit) = (each(0..3), each(1, 2))
  mishap = each("1:crash", "2:stall", "3:drift=50")
  behaviors = [0, 1, 2].map(at => if at == offender { "0 {mishap}" } else { "0" })
  with_machine(() => {
    command = "--offenses {limit} {arguments(behaviors[0], behaviors[1], behaviors[2])}"
    expect run_command(command, input: "10\n".repeat(3)).exit_code == if limit == 1 { 4 } else { 0 }
    expect_right_figures(3)
  })
}

test "a run stops unfinished when two are retired, and keeps what was decided" {
  with_machine(() => {
    command = "--offenses 1 {arguments("0 2:crash", "0 3:crash", "1000")}"
    result = run_command(command, input: "10\n".repeat(4))
    expect result.exit_code == 3
    expect result.stdout.starts_with("UNFINISHED, as two calculators were retired: 2 cases decided")
    expect read_file("run/results.csv") is none
    expect lines_of("run/results.partial.csv")[1..]
      == ["1,accepted,10,A B C,,10,10,10,10", "2,accepted,20,B C,,,20,20,10"]
  })
}
