// A run that's stopped by a signal, a shutdown, a failing disk or a power cut.
import unix { SignalKind }
import server/scenarios { power_loss, read_file, set_disk_fault, start_command, wait }
import /src/checkpoint { Checkpoint }
import /src/main { with_machine }
import /src/offenses { Offenses }
import ./calculator { Mishap }
import ./helpers {
  Stop, arguments, expect_right_figures, incidents, lines_of, lives, resume_with, run_cases,
  stop_run,
}

with scenarios

test "a signal ends a run, and the report says that it's unfinished" {
  (signal, exit_code) = each((SignalKind.term, 143), (:int, 130), (:hup, 129))
  is_read = each(true, false)
  with_machine(() => {
    process = start_command(arguments("0", "0", "4000"), piped_input: "10\n".repeat(5))
    wait(10s)
    if not is_read { process.close_output() }
    process.signal(signal)
    expect process.wait_for_exit(1s) == exit_code
    expect process.stdout().starts_with("UNFINISHED") == is_read
    power_loss()
    expect lines_of("run/report.txt")[0]
      == "UNFINISHED, as the run was interrupted: 2 cases decided"
    expect lines_of("run/results.partial.csv").size == 3 and read_file("run/results.csv") is none
  })
}

test "a signal that comes while the disk is busy still leaves a summary that matches the rows" {
  with_machine(() => {
    process = start_command(arguments("0", "0", "0"))
    process.type_text("10\n")
    wait(1s)
    set_disk_fault(:slow(2s))
    process.type_text("10\n")
    wait(1s)
    process.signal(:term)
    expect process.wait_for_exit(30s) == 143
    expect lines_of("run/report.txt")[0] == "UNFINISHED, as the run was interrupted: 1 case decided"
    expect lines_of("run/results.partial.csv").size == 2
  })
}

type Milliseconds = Int where 0 <= it <= 240
type SuddenMishap = Mishap where it.noticed is :at_once

test "however a shutdown ends any of the calculators, it costs no offense and no vote" (
  last_acts: [(SuddenMishap, u8)?; 3],
  is_first_case: Bool,
  lag: Milliseconds,
  stop: Stop,
) {
  number = if is_first_case { 1 } else { 2 }
  behaviors = last_acts.map(act => match act {
    some((mishap, exit_code)) => Text("1000 {number}:{mishap.name}={exit_code}")
    none => "1000"
  })

  with_machine(() => {
    command = "--offenses {each(1, 3)} {arguments(behaviors[0], behaviors[1], behaviors[2])}"
    process = start_command(command, piped_input: "10\n".repeat(3))
    while lives("A") == 0 { wait(1ms) }
    wait(1s * number + 1ms * lag)
    stop_run(process, stop)

    result = resume_with(command, "10\n".repeat(3))
    expect result.exit_code == 0 and incidents() == []
    expect result.stdout.contains("Accepted: 3 (0 without")
  })
}

test "a case that has been answered is in the journal, even if the power fails mid-run" {
  with_machine(() => {
    process = start_command(arguments("0", "0", "0"))
    for count in 1..=2 {
      process.type_text("10\n")
      wait(1s)
      expect lines_of("run/results.partial.csv").size == count + 1
    }

    power_loss()
    expect read_file("run/journal") == "1 10\n2 10\n"
  })
}

test "a case that can't be journaled stops the run, and gets no result" {
  with_machine(() => {
    process = start_command(arguments("0", "0", "0"))
    process.type_text("10\n")
    wait(1s)
    set_disk_fault(:error, checks_next_run: false)
    process.type_text("10\n")
    expect process.wait_for_exit(1s) == 3 and process.stdout() == ""
    expect lines_of("run/results.partial.csv").size == 2 and read_file("run/results.csv") is none
  })
}

test "whatever fails, results.csv is complete or isn't there" {
  with_machine(() => {
    result = simulate(() => run_cases(3, "0", "0", "0 2:drift=50"))
    power_loss()
    says_finished = (read_file("run/report.txt") else "").contains("Finished")
    if result.exit_code is 0 | 1 | 4 or says_finished or read_file("run/results.csv") is not none {
      expect read_file("run/journal") == "1 10\n2 10\n3 10\n"
      expect lines_of("run/results.csv").map(row => Text(row.cut(',').0)) == ["case", "1", "2", "3"]
    }
  })
}

test "a checkpoint has all but the last ten seconds' work, whether the run is busy or idle" {
  count = each(5, 100)
  with_machine(() => {
    process = start_command(arguments("1000", "1000", "0 2:crash"))
    process.type_text("10\n".repeat(count))
    wait(15s)
    power_loss()
    expect Checkpoint.decode(scenarios.read_file_bytes("run/checkpoint") else []) is some(saved)
      and saved.decided >= 5
      and saved.offenses == [Offenses {}, Offenses {}, Offenses { unforgiven: 1 }]
  })
}

test "whatever fails as a run stops, a summary that reached the report is kept, with its rows" {
  with_machine(() => {
    command = arguments("0", "0", "0")
    process = start_command(command)
    process.type_text("10\n10\n")
    wait(1s)
    simulate(() => {
      process.signal(:term)
      _ = process.wait_for_exit(1h)
    })

    had_summary = (read_file("run/report.txt") else "").contains("UNFINISHED")
    expect resume_with(command, "10\n10\n10\n").exit_code == 0
    expect_right_figures(3)
    if had_summary {
      report = lines_of("run/report.txt")
      expect report[0] == "UNFINISHED, as the run was interrupted: 2 cases decided"
      expect report[7] == "Resumed at case 3." and report.size == 15
    }
  })
}
