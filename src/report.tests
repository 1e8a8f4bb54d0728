import ./figure { Tolerance }
import ./offenses { Offenses }
import ./protocol { Answer }

// Any offense retires a calculator.
fn panel_with_one_case() -> Panel {
  tolerance = Tolerance.read("1") else panic("that's a number")
  var panel = Panel.new(
    tolerance,
    max_offenses: 1,
    forgive_after: none,
    decided: 0,
    offenses: [Offenses {}; 3],
  )
  panel.pose(1)
  panel
}

// Holds a vote on one case. An empty answer stands for a calculator that's retired.
pub fn vote_on(answers: [Str]) -> (Ruling, Panel) {
  var panel = panel_with_one_case()
  for index, who in Calculator.all {
    if answers[index] == "" {
      panel.punish(who)
    } else {
      expect panel.hear(who, Answer.new(1, answers[index])) == :voted
    }
  }

  ruling = panel.next_ruling() else panic("everyone has voted")
  (ruling, panel)
}

fn row(answers: [Str]) -> Text { result_row(vote_on(answers).0, "age 40").join(",") }

fn line(answers: [Str]) -> Text? {
  (ruling, panel) = vote_on(answers)
  disagreement(ruling, panel)
}

test "an accepted figure is written as its calculator wrote it" {
  expect row(["1.0e1", "10", "11"]) == "1,accepted,1.0e1,A B C,,1.0e1,10,11,age 40"
  expect row(["99", "10.50", "11"]) == "1,accepted,10.50,B C,A,99,10.50,11,age 40"
  expect row(["10", "", "11"]) == "1,accepted,10,A C,,10,,11,age 40"
}

test "a flagged case has no figure and no dissenter" {
  expect row(["10", "11", "12"]) == "1,flagged,,,,10,11,12,age 40"
  expect row(["10", "20", "30"]) == "1,flagged,,,,10,20,30,age 40"
}

test "each disagreement gets a line with all the answers" {
  expect line(["10", "10", each("10", "")]) is none
  expect line(["10", "NaN", "10"])
    == "case 1: B dissented (A: 10, B: NaN, C: 10). Offense 1 of 1, so it's retired."
  expect line(["10", "11", "12"])
    == "case 1: flagged, as the middle answer agrees with two that disagree (A: 10, B: 11, C: 12)."
  expect line(["10", "", "12"])
    == "case 1: flagged, as no two answers agree (A: 10, B: no vote, C: 12)."
}

test "what a calculator wrote can't forge a line of the report, or flood it" {
  expect line(["10", "no\rcase 2: \u{1b}[2J", "10"]) is some(text)
    and not text.contains("\r")
    and not text.contains("\u{1b}")

  (_, panel) = vote_on(["10", "99", "10"])
  note = offense(2, :b, :out_of_turn(concat(["\r\u{1b}", "x".repeat(4000)])), panel)
  expect note.size < 200 and not note.contains("\r") and not note.contains("\u{1b}")
}

test "a vote from before a retirement can still dissent, but retires nobody twice" {
  var panel = panel_with_one_case()
  for who in Calculator.all {
    _ = panel.hear(who, Answer.new(1, if who is :c { "99" } else { "10" }))
  }

  panel.punish(:c)
  ruling = panel.next_ruling() else panic("everyone has voted")
  expect disagreement(ruling, panel)
    == "case 1: C dissented (A: 10, B: 10, C: 99). It was already retired."
}
