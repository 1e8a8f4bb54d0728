// Reading the cases, from a pipe or from a file that may be wrong or may change.
import exec
import server/scenarios {
  CommandResult, read_file, run_command, set_disk_fault, start_command, wait, write_file,
}
import /src/main { with_machine }
import ./helpers {
  Tenths, arguments, expect_right_figures, incidents, lines_of, overwrite, run_cases,
}

with scenarios

test "no cases make an empty table" {
  with_machine(() => {
    expect run_cases(0, "0", "0", "0").exit_code == 0
    expect_right_figures(0)
  })
}

test "a file whose lines end in CR alone has a case on each line" {
  with_machine(() => {
    write_file("cases", "10\r20\r30\r")
    exit_code = run_command("--cases cases {arguments("0", "0", "0")}").exit_code
    expect read_file("run/journal") == "1 10\n2 20\n3 30\n" and exit_code == 0
    expect lines_of("run/results.csv")[1..] == [
      "1,accepted,10,A B C,,10,10,10,10",
      "2,accepted,30,A B C,,30,30,30,20",
      "3,accepted,60,A B C,,60,60,60,30",
    ]
  })
}

test "results stream out as cases come in, and a pause in the input isn't a stall" {
  with_machine(() => {
    process = start_command(arguments("0", "0", "0 2:stall"))
    process.type_text("10\n1")
    wait(1h)
    expect lines_of("run/results.partial.csv").size == 2 and incidents() == []

    process.type_text("0\n")
    wait(5m)
    expect incidents()[0] == "case 2: C gave no answer in 60s. Offense 1 of 3, so it's restarted."
    process.close_input()
    expect process.wait_for_exit(10s) == 0
    expect_right_figures(2)
  })
}

test "input waits for the slowest calculator, and is read again once that has moved on" {
  with_machine(() => {
    write_file("cases", "10\n".repeat(21_000))
    process = start_command("--offenses 1 --cases cases {arguments("0", "0", "0 2:stall")}")
    wait(59s)
    expect lines_of("run/results.partial.csv").size == 2
    expect 10_000 < lines_of("run/journal").size <= 20_000

    expect process.wait_for_exit(1h) == 4
    expect_right_figures(21_000)
  })
}

test "a missing file or calculator is refused before anything is written" {
  with_machine(() => {
    expect run_command("--cases nowhere {arguments("0", "0", "0")}")
      == CommandResult { exit_code: 2, stderr: "three-vote: \"nowhere\": no such file or folder\n" }
    Exec.only_scripts = true
    expect run_command("--tolerance 1 --out run x y z")
      == CommandResult { exit_code: 2, stderr: "three-vote: can't run x: no such file or folder\n" }
    expect read_file("run/journal") is none
  })
}

test "a folder given as the cases is refused before anything is written" {
  with_machine(() => {
    write_file("cases/january", "10\n")
    expect run_command("--cases cases {arguments("0", "0", "0")}")
      == CommandResult { exit_code: 2, stderr: "three-vote: \"cases\": it's a folder\n" }
    expect read_file("run/journal") is none
  })
}

test "after any mistake in --cases, the corrected command can still use the folder" {
  mistake = each("in", "in/", ".", "in/june", "in/may/", "in/may/1", "in/private", "run")
  with_machine(() => {
    for path in ["in/may", "in/private"] { write_file(path, "10\n") }
    scenarios.main_host().edit_disk(disk => disk.denied = ["in/private"])
    expect run_command("--cases {mistake} {arguments("0", "0", "0")}").exit_code == 2
    expect run_command("--cases in/may {arguments("0", "0", "0")}").exit_code == 0
    expect_right_figures(1)
  })
}

test "a run doesn't finish on a case that was still being written to its file" {
  with_machine(() => {
    write_file("cases", "10\n1")
    process = start_command("--cases cases {arguments("0", "0", "4000")}")
    wait(1s)
    overwrite("cases", "10\n10\n10\n")
    expect process.wait_for_exit(1m) == 3 and read_file("run/results.csv") is none
    expect lines_of("run/report.txt")[0]
      == "UNFINISHED, as the file of cases changed: 2 cases decided"
  })
}

type FileVersion = List<u8> where it.size <= 5

// The cases are padded, so that it takes several reads to get them all.
fn padded_cases(amounts: FileVersion) -> List<Text> {
  amounts.map(amount => "{amount}".pad_start(3000, '0'))
}

test "whenever its cases change, a run never mixes two versions, or finishes on a stale one" (
  first: FileVersion,
  second: FileVersion,
  tenths: Tenths,
) {
  (before, after) = (padded_cases(first), padded_cases(second))
  with_machine(() => {
    write_file("cases", before.join("\n"))
    set_disk_fault(:slow(200ms), optional: true)
    process = start_command("--cases cases {arguments("0", "0", "1000")}")
    wait(100ms * tenths + 50ms)
    rows = read_file("run/results.csv") else read_file("run/results.partial.csv") else ""
    was_decided = rows.count("\n") > before.size
    overwrite("cases", after.join("\n"))

    exit_code = process.wait_for_exit(1m)
    journaled = lines_of("run/journal").map(line => Text(line.cut(' ').1 else ""))
    expect before.starts_with(journaled) or after.starts_with(journaled)
    expect (exit_code == 0) == (read_file("run/results.csv") is not none)
    if exit_code == 0 {
      expect journaled == if was_decided { before } else { after }
    }
  })
}
