fn ballot(text: Str) -> Answer? {
  if text == "" { none } else { Answer.new(1, text) }
}

// An empty text stands for a calculator that didn't vote.
fn verdict_on(a: Str, b: Str, c: Str) -> Verdict {
  tolerance = Tolerance.read("1") else panic("that's a number")
  decide(Ballots { a: ballot(a), b: ballot(b), c: ballot(c) }, tolerance)
}

fn accepted(source: Calculator, seconder: Calculator, third: Third) -> Verdict {
  :accepted(Agreement { source, seconder, third })
}

test "when all agree, the first calculator's figure is accepted" {
  expect verdict_on("10", "10", "10") == accepted(:a, :b, :agreed(:c))
  expect verdict_on("11", "10", "10.5") == accepted(:a, :b, :agreed(:c))
}

test "the one that agrees with neither of the others dissents" {
  expect verdict_on("12.01", "10", "11") == accepted(:b, :c, :dissented(:a))
  expect verdict_on("10", "-10", "10") == accepted(:a, :c, :dissented(:b))
  expect verdict_on("10", "11", "NaN") == accepted(:a, :b, :dissented(:c))
}

test "a middle answer that agrees with two that disagree is borderline, whoever gave it" {
  expect verdict_on("11", "10", "12") == :borderline
  expect verdict_on("12", "11", "10") == :borderline
  expect verdict_on("10", "11.01", "11") == :borderline
}

test "two are enough, and the absent one isn't blamed" {
  expect verdict_on("", "10", "11") == accepted(:b, :c, :absent)
}

test "nothing is accepted unless two figures agree" {
  expect verdict_on("10", "20", "30") == :split
  expect verdict_on("10", "", "20") == :split and verdict_on("10", "", "") == :split
  expect verdict_on("error", "error", each("error", "10")) == :split
}
