// The end of a run that finishes: what the calculators may then do, and what the runner waits for.
import server/scenarios { power_loss, read_file, start_command }
import /src/main { with_machine }
import ./helpers { arguments, expect_right_figures, incidents, lines_of, lives, run_cases }

with scenarios

test "what a calculator does after its last answer isn't an offense" {
  with_machine(() => {
    expect run_cases(3, "1000", "0 end:noise", "1000").exit_code == 0
    expect incidents() == [] and lives("B") == 1
  })
}

test "a calculator gets time to end by itself, but not forever" {
  with_machine(() => {
    process = start_command(arguments("0 end:noise", "0 end:stall", "0"), piped_input: "10\n")
    expect process.wait_for_exit(70s) == 0
    expect read_file("A.closed") is not none and read_file("B.closed") is none
  })
}

test "a calculator that prints a long summary after its last answer still gets to save its files" {
  with_machine(() => {
    expect run_cases(1, "0 end:summary", "0", "0").exit_code == 0
    expect read_file("A.closed") is not none
  })
}

test "a run doesn't wait for a replay that's of no more use, and its records outlast a power cut" {
  with_machine(() => {
    // C is restarted after 30s, and the others finish 3s later.
    process =
      start_command(arguments("11000", "11000", "30000 1:drift=50"), piped_input: "10\n".repeat(3))
    expect process.wait_for_exit(34s) == 0 and lives("C") == 2
    power_loss()
    expect_right_figures(3)
    expect lines_of("run/report.txt")[1] == "Finished: 3 cases decided"
  })
}

test "a run exits with 0 even if nobody reads its summary any more" {
  with_machine(() => {
    process = start_command(arguments("0", "0", "1000"), piped_input: "10\n".repeat(3))
    process.close_output()
    expect process.wait_for_exit(1m) == 0
    expect process.stderr().starts_with("three-vote: couldn't print the summary")
    expect_right_figures(3)
  })
}
