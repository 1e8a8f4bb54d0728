// These tests run the real main on a simulated machine.
import server/scenarios { CommandResult, read_file, run_command, write_file }

fn with_machine(scene: fn()) { scenarios.run(main, autostart: false, scene) }

test "cases are numbered and journaled, without blank lines or Windows line endings"
    with scenarios {
  with_machine(() => {
    write_file("cases", "\u{feff}add 5\r\n\r\n  \nadd 7")
    expect run_command("--cases cases --out run").exit_code == 0
    expect read_file("run/journal") == "1 add 5\n2 add 7\n"
  })
}

test "a run never overwrites an earlier one" with scenarios {
  with_machine(() => {
    expect run_command("--out run", input: "add 5\n").exit_code == 0
    expect run_command("--out run", input: "add 7\n").exit_code == 2
    expect read_file("run/journal") == "1 add 5\n"
  })
}

test "a missing file of cases is refused" with scenarios {
  with_machine(() => {
    expect run_command("--cases nowhere --out run")
      == CommandResult { exit_code: 2, stderr: "three-vote: \"nowhere\": no such file or folder\n" }
  })
}
