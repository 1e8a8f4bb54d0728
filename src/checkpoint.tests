import codec
import ./figure { Tolerance }
import ./report { vote_on }

fn command(text: Str) -> CommandLine { CommandLine.read(text) else panic("it's valid") }

fn plan(commands: [Str; 3], tolerance: Str = "0.010") -> Plan {
  Plan {
    commands: [command(commands[0]), command(commands[1]), command(commands[2])],
    tolerance: Tolerance.read(tolerance) else panic("that's a number"),
    timeout: 1m,
    max_offenses: 3,
  }
}

fn offenses(unforgiven: [Size; 3], forgiven: [Size; 3] = [0; 3]) -> [Offenses; 3] {
  var all = [Offenses {}; 3]
  for at in 0..3 {
    all[at] = Offenses { unforgiven: unforgiven[at], forgiven: forgiven[at] }
  }

  all
}

test "a checkpoint reads back as it was, unless any of it is changed or cut off" {
  checkpoint = Checkpoint {
    plan: plan(["cat", `sh -c 'echo "it is" \ é' ''`, "awk '\n#'"]),
    stage: :closed(:no_quorum),
    decided: 2,
    offenses: offenses([0, 3, 3]),
  }

  saved = checkpoint.encode()
  expect Checkpoint.decode(saved) == checkpoint
  for at in 0..saved.size {
    expect Checkpoint.decode(saved[..at]) is none
    expect Checkpoint.decode(concat([saved[..at], [saved[at] ^ 1], saved[at + 1..]])) is none
  }
}

test "the summary says how many figures had only two votes" {
  var checkpoint = Checkpoint {
    plan: plan(["a", "b", "c"]),
    decided: 3,
    offenses: offenses([0, 3, 0]),
  }

  for answers in [["10", "", "10"], ["10", "99", "10"], ["10", "11", "12"]] {
    checkpoint.tally.add(vote_on(answers).0)
  }

  expect checkpoint.summary(:finished).lines() == [
    "Finished: 3 cases decided",
    "Tolerance: 0.010",
    "Accepted: 2 (1 without a third vote)",
    "Flagged: 1",
    "A: 0 offenses",
    "B: 3 offenses, retired",
    "C: 0 offenses",
  ]
}

test "replacements are listed oldest first, and then in the order A, B, C" {
  var checkpoint = Checkpoint {
    plan: plan(["a", "b", "c"]),
    decided: 2,
    offenses: offenses([0, 1, 3]),
  }

  for letters in ["C,B", "B,A"] {
    replaced = Replaced.read(letters) else panic("they're valid")
    checkpoint = checkpoint.resumed(plan(["x", "y", "z"], tolerance: "1e-2"), replaced)
  }

  expect checkpoint.summary(:finished).lines()[1] == "Tolerance: 0.010"
  expect checkpoint.summary(:finished).lines()[6..] == [
    "C: 0 offenses",
    "Earlier B, replaced at case 3: 1 offense",
    "Earlier C, replaced at case 3: 3 offenses, retired",
    "Earlier A, replaced at case 3: 0 offenses",
    "Earlier B, replaced at case 3: 0 offenses",
  ]
}

test "forgiven offenses outlast a resume, and stay with a calculator that's replaced" {
  same_plan = plan(["a", "b", "c"])
  stopped = Checkpoint { plan: same_plan, offenses: offenses([2, 0, 3], forgiven: [4, 1, 2]) }
  resumed = stopped.resumed(same_plan, Replaced.read("B,C") else panic("they're valid"))
  expect resumed.summary(:finished).lines()[4..] == [
    "A: 6 offenses, 4 forgiven",
    "B: 0 offenses",
    "C: 0 offenses",
    "Earlier B, replaced at case 1: 1 offense, 1 forgiven",
    "Earlier C, replaced at case 1: 5 offenses, 2 forgiven, retired",
  ]
}

test "a checkpoint that was written before there was --forgive still reads" {
  saved = """
    EZePDol3EhwYuiZQLcxG2XCZfWWK/57BK7vAcoahBHsA91i+h2WKwOnKAgEDgv0l/PobSvW6oBhNgv0l/Pob0vqFAxn5
    AwGEfhRDGzpeeIEbAIeTA2NDY2F0RWZhbHNlRWZhbHNlRDAuMDEDg4Aq6UDd8wEBAEMAAwOC/SX8+htfmWvgBQ==
    """
  checkpoint = Checkpoint.decode(codec.from_base64(saved) else panic("that's base64"))
  expect checkpoint is some(earlier)
    and earlier.summary(:no_quorum).lines()[4..] == [
      "A: 0 offenses",
      "B: 3 offenses, retired",
      "C: 3 offenses, retired",
      "Earlier B, replaced at case 2: 3 offenses, retired",
    ]
}

test "a checkpoint that has forgiven offenses in an array of their own still reads" {
  saved = """
    b2ym+4p3EhwYuiZQLcxG2XCZfWWK/57EtcEru8ByhqEFewD3WL6HZYrEtcDpygYBAgGC/SX8+hsXyMyjGLyC/SX8+hv5
    a6zPGQEFBYV+FEMbOl54gc7XGwCHkwNjSnNoIHNsb3cuc2hKc2ggc2xvdy5zaFJzaCB3cm9uZ19hdC5zaCAxIDVEMC4w
    MQICg4Aq6UDd8wUAAEMCAgGC/SX8+hscnPHDFEMAAAE=
    """
  checkpoint = Checkpoint.decode(codec.from_base64(saved) else panic("that's base64"))
  expect checkpoint is some(earlier)
    and earlier.stage == :closed(:no_quorum)
    and earlier.plan.forgive_after == 2
    and earlier.summary(:no_quorum).lines() == [
      "UNFINISHED, as two calculators were retired: 5 cases decided",
      "Tolerance: 0.01",
      "Accepted: 5 (0 without a third vote)",
      "Flagged: 0",
      "A: 2 offenses, retired",
      "B: 2 offenses, retired",
      "C: 2 offenses, 1 forgiven",
      "Earlier B, replaced at case 6: 3 offenses, 1 forgiven, retired",
    ]
    and (earlier.journal.size, earlier.results.size, earlier.report.size) == (20, 188, 1281)
}
