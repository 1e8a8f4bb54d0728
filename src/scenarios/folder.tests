// A run's folder: who may use it, and what happens if someone else changes its files.
import file_details
import io
import system
import tasks
import server/scenarios { CommandResult, read_file, start_command, wait, write_file }
import /src/main { with_machine }
import ./helpers {
  Meddling, RunFile, Tenths, arguments, expect_right_figures, meddle, overwrite, run_cases,
}

with scenarios

fn mode_of(path: Str) -> Int? {
  scenarios.main_host().run_function(() => {
    file_details.metadata(system.any_path(path), follow: false)?.mode
  })
}

test "a folder that has anything in it is refused, and left as it was" {
  path = "run/{each("results.csv", "A.log", ".notes")}"
  with_machine(() => {
    write_file(path, "earlier")
    expect run_cases(1, "0", "0", "0").exit_code == 2
    expect read_file(path) == "earlier" and read_file("run/journal") is none
  })
}

test "a run never overwrites an earlier one" {
  with_machine(() => {
    expect run_cases(1, "0", "0", "0").exit_code == 0
    expect run_cases(2, "0", "0", "0").exit_code == 2
    expect read_file("run/journal") == "1 10\n"
    expect_right_figures(1)
  })
}

test "of two runs that start in one folder at once, only one goes ahead" {
  with_machine(() => {
    codes = simulate(only: [], () => tasks.map([2, 3], n => run_cases(n, "0", "0", "0").exit_code))
    expect codes == [0, 2] or codes == [2, 0]
    expect_right_figures(if codes[0] == 0 { 2 } else { 3 })
  })
}

test "a run holds its folder, even if that's emptied" {
  with_machine(() => {
    process = start_command(arguments("0", "0", "0"))
    wait(1m)
    for name in scenarios.main_host().run_function(() => io.list_names("run")) {
      scenarios.remove_file("run/{name}")
    }

    expect run_cases(1, "0", "0", "0") == CommandResult {
      exit_code: 2,
      stderr: "three-vote: another run is still using the folder\n",
    }

    process.signal(:kill)
    wait(1s)
    expect run_cases(1, "0", "0", "0").exit_code == 0
  })
}

test "a run whose folder is moved writes nothing in the one that takes its place" {
  with_machine(() => {
    process = start_command(arguments("0", "0", each("0", "0 1:crash")))
    wait(1m)
    scenarios.main_host().run_function(() => {
      io.rename("run", "moved")
      io.make_folders("run")
    })

    process.type_text("10\n")
    process.close_input()
    expect process.wait_for_exit(1m) == 3
    expect scenarios.main_host().run_function(() => io.list_names("run")) == []
  })
}

test "a run doesn't finish if its results were saved over with an earlier copy" {
  with_machine(() => {
    process = start_command(arguments("0", "0", "1000"), piped_input: "10\n".repeat(5))
    wait(1500ms)
    earlier = read_file("run/results.partial.csv") else panic("the run has started")
    wait(2s)
    overwrite("run/results.partial.csv", earlier)
    expect process.wait_for_exit(1m) == 3 and read_file("run/results.csv") is none
  })
}

test "a journal that's edited during the run is an error, and not a panic" {
  with_machine(() => {
    process = start_command(arguments("0", "0", "1000"), piped_input: "10\n10\n")
    wait(500ms)
    overwrite("run/journal", "1,10\n2,10\n")
    expect process.wait_for_exit(1m) == 3 and read_file("run/results.csv") is none
  })
}

test "a run finishes only if nobody else has changed its files, however and whenever" (
  file: RunFile,
  meddling: Meddling,
  tenths: Tenths,
) {
  with_machine(() => {
    process = start_command(arguments("0 2:drift=50", "0", "1000"), piped_input: "10\n".repeat(7))

    // Until then, whatever is put in the empty journal is written over.
    scenarios.wait_for(1s, () => (read_file("run/journal") else "") != "")
    wait(100ms * tenths)
    text = read_file(file.path) else panic("the run is under way")
    meddle(file, meddling)
    if read_file(file.path) == text {
      expect process.wait_for_exit(1m) == 0
      expect_right_figures(7)
    } else {
      expect process.wait_for_exit(1m) == 3 and read_file("run/results.csv") is none
    }
  })
}

// What a umask takes from the group and from others.
type Umask = Int where 0 <= it <= 0o077

test "every file of a run has the mode that the umask gives, even a log that's made again" (
  umask: Umask,
) {
  with_machine(() => {
    scenarios.main_host().edit_disk(disk => disk.default_umask = umask)
    process = start_command(arguments("0", "1000 2:crash", "1000 2:crash"), piped_input: "10\n10\n")
    wait(500ms)
    scenarios.remove_file("run/C.log")
    expect process.wait_for_exit(1m) == 0

    names = scenarios.main_host().run_function(() => io.list_names("run"))
    expect names
      == ["A.log", "B.log", "C.log", "checkpoint", "journal", "report.txt", "results.csv"]
    for name in names { expect mode_of("run/{name}") == 0o666 & ~umask }
  })
}
