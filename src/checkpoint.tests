import arrays

fn plan(commands: [Str; 3], tolerance: Str = "0.010") -> Plan {
  Plan {
    commands: arrays.map(commands, text => CommandLine.read(text) else panic("it's valid")),
    tolerance: Tolerance.read(tolerance) else panic("that's a number"),
    timeout: 1m,
    max_offenses: 3,
  }
}

test "a checkpoint reads back as it was, unless any of it is changed or cut off" {
  checkpoint = Checkpoint {
    plan: plan(["cat", `sh -c 'echo "it is" \ é' ''`, "awk '\n#'"]),
    stage: :closed(:no_quorum),
    decided: 2,
    offenses: [0, 3, 3],
  }

  saved = checkpoint.encode()
  expect Checkpoint.decode(saved) == checkpoint
  for at in 0..saved.size {
    expect Checkpoint.decode(saved[..at]) is none
    expect Checkpoint.decode(concat([saved[..at], [saved[at] ^ 1], saved[at + 1..]])) is none
  }
}
