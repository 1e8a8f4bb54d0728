import system { FakeDisk, FakeStdin }

with Fs, Disk, FileInfo, FileControl = FakeDisk.new()

table Piece | text: Str {
  lf        | "\n"
  cr        | "\r"
  cr_lf     | "\r\n"
  space     | " "
  mark      | "\u{feff}"
  one       | "1"
  word      | "é x"
}

// The rule, for an input that's all there at once.
fn cases_in(input: Str) -> List<Text> {
  lines = input.trim_prefix("\u{feff}").replace("\r\n", "\n").replace("\r", "\n").split('\n')
  lines.filter(line => line.bytes.any(byte => byte != ' ')).map(line => Text(line))
}

// Gives up each wait after `patience`, as the runner does whenever a calculator answers.
fn Intake.read_cases(edit self, patience: Duration) -> List<Text> {
  var cases = List<Text>()
  while not @has_ended {
    tasks.limit_waits(patience, () => @wait())
    @check_reads()
    for text in @take_cases() { cases.push(text.utf8_lossy()) }
  }

  cases
}

test "a file gives the same cases, whichever line endings it has" (pieces: List<Piece>)
    with Stdin = FakeStdin.new("") {
  input = pieces.map(piece => piece.text).join("")
  io.save("cases", input)
  var intake = Intake.open("cases")
  expect intake.read_cases(forever) == cases_in(input)
}

test "a pipe gives the same cases, however it splits them" (pieces: List<Piece>, pauses: List<Bool>)
    with Stdin = FakeStdin.new("") {
  input = pieces.map(piece => piece.text).join("")
  var arrival = 0s
  for at, byte in input.bytes {
    if pauses.get(at) == true { arrival += 1s }
    Stdin.after(arrival, [byte])
  }

  var intake = Intake.open(none)
  expect intake.read_cases(300ms) == cases_in(input)
}

test "a case is taken as soon as its line ends" with Stdin = FakeStdin.new("") {
  ending = each("\n", "\r\n", "\r")
  Stdin.after(0s, "10{ending}20{ending}3")
  Stdin.after(1h, "0")
  var intake = Intake.open(none)
  start = Clock.monotonic()
  intake.wait()
  expect intake.take_cases().map(text => text.utf8_lossy()) == ["10", "20"]
  expect Clock.monotonic() - start < 1s
}

test "a long file isn't loaded into memory, whichever line endings it has"
    with Stdin = FakeStdin.new("") {
  io.save("cases", "{"x".repeat(100)}{each("\n", "\r\n", "\r")}".repeat(10_000))
  var intake = Intake.open("cases")
  while not intake.has_ended {
    intake.wait()
    held = intake.reader.buffered().size + intake.take_cases().sum(text => text.size)
    expect held < 600_000
  }
}
