// The vote on a single case.
import ./figure { Tolerance }
import ./protocol { Answer }

pub table Calculator | label: Str {
  a                  | "A"
  b                  | "B"
  c                  | "C"
}

// Each calculator's answer, or none if it didn't vote.
pub data Ballots { a: Answer?, b: Answer?, c: Answer? }

pub fn Ballots.of(self, who: Calculator) -> read Answer? {
  match who {
    :a => @a
    :b => @b
    :c => @c
  }
}

pub type Verdict =
  | accepted(Agreement)
  | borderline  // The middle answer agrees with both others, but those two disagree.
  | split       // No two answers agree.

// The accepted figure is the one that `source` gave.
pub data Agreement { source: Calculator, seconder: Calculator, third: Third }

// What the remaining calculator did.
pub type Third = agreed(Calculator) | dissented(Calculator) | absent

// Whether two different calculators both gave figures, no further apart than the tolerance.
pub spec fn agree(ballots: Ballots, x: Calculator, y: Calculator, tolerance: Tolerance) -> Bool {
  x != y
    and ballots.of(x)?.figure is some(first)
    and ballots.of(y)?.figure is some(second)
    and first.value() - second.value() <= tolerance.value()
    and second.value() - first.value() <= tolerance.value()
}

// Agreement is a fact about the digits that were written. An answer's line is too short to have a
// number of 5,000 bytes.
pub proof fn agreement_is_as_written(
  ballots: Ballots,
  x: Calculator,
  y: Calculator,
  tolerance: Tolerance,
) {
  require x != y

  claim if ballots.of(x) is some(first) and ballots.of(y) is some(second) {
    if agree(ballots, x, y, tolerance) {
      tolerance.spans(first.text, second.text)
    } else {
      not tolerance.spans(first.text, second.text) or max(first.text.size, second.text.size) > 5000
    }
  }
}

pub spec fn is_between(ballots: Ballots, middle: Calculator, tolerance: Tolerance) -> Bool {
  (x, y) = match middle {
    :a => (Calculator.b, Calculator.c)
    :b => (Calculator.a, Calculator.c)
    :c => (Calculator.a, Calculator.b)
  }

  agree(ballots, middle, x, tolerance)
    and agree(ballots, middle, y, tolerance)
    and not agree(ballots, x, y, tolerance)
}

pub fn decide(ballots: Ballots, tolerance: Tolerance) -> Verdict {
  claim if result is :accepted(deal) { agree(ballots, deal.source, deal.seconder, tolerance) }
  claim (result is :borderline) == Calculator.all.any(who => is_between(ballots, who, tolerance))
  claim (result is :split) == every x in Calculator.all {
    every y in Calculator.all { not agree(ballots, x, y, tolerance) }
  }

  // A figure is never accepted in silence over an answer that disagrees with it.
  claim if result is :accepted(deal) {
    every who in Calculator.all {
      if who != deal.source and ballots.of(who) is not none {
        agree(ballots, who, deal.source, tolerance) or deal.third == :dissented(who)
      }
    }
  }

  // The third is only listed as agreeing if it agreed with both, and as absent if it didn't vote.
  claim if result is :accepted(Agreement { source, seconder, third: :agreed(who) }) {
    agree(ballots, who, source, tolerance) and agree(ballots, who, seconder, tolerance)
  }

  claim if result is :accepted(Agreement { source, seconder, third: :absent }) {
    every who in Calculator.all { who == source or who == seconder or ballots.of(who) is none }
  }

  // Nobody is blamed for an answer that it didn't give, or that anyone agreed with.
  claim if result is :accepted(Agreement { third: :dissented(blamed), .. }) {
    ballots.of(blamed) is not none
      and every other in Calculator.all { not agree(ballots, blamed, other, tolerance) }
  }

  ab = answers_agree(ballots.a, ballots.b, tolerance)
  ac = answers_agree(ballots.a, ballots.c, tolerance)
  bc = answers_agree(ballots.b, ballots.c, tolerance)
  match (ab, ac, bc) {
    (true, true, true) => :accepted(Agreement { source: :a, seconder: :b, third: :agreed(:c) })
    (true, false, false) => accept_pair(ballots, :a, :b, outsider: :c)
    (false, true, false) => accept_pair(ballots, :a, :c, outsider: :b)
    (false, false, true) => accept_pair(ballots, :b, :c, outsider: :a)
    (true, true, false) | (true, false, true) | (false, true, true) => :borderline
    (false, false, false) => :split
  }
}

// An answer that isn't a number agrees with nothing, not even with the same text.
fn answers_agree(first: Answer?, second: Answer?, tolerance: Tolerance) -> Bool {
  first?.figure is some(x) and second?.figure is some(y) and tolerance.allows(x, y)
}

fn accept_pair(
  ballots: Ballots,
  source: Calculator,
  seconder: Calculator,
  outsider: Calculator,
) -> Verdict {
  third: Third = if ballots.of(outsider) is none { :absent } else { :dissented(outsider) }
  :accepted(Agreement { source, seconder, third })
}

pub fn Verdict.dissenter(self) -> Calculator? {
  if self is :accepted(Agreement { third: :dissented(who), .. }) { who } else { none }
}
