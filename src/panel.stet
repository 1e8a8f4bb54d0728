// Who has voted on what, and when a case can be decided. It knows nothing about processes or files,
// so that its rules can be proved. Cases are numbered from 1, and are decided in order.
import ./figure { Tolerance }
import ./offenses { OffenseLimit, Offenses }
import ./protocol { Answer }
import ./vote { Ballots, Calculator, Verdict, agree, decide }

type Seat {
  // How many cases the calculator has answered since it was last started.
  answered: Size = 0,
  // Its answers to the next undecided cases. It may be well ahead of the others.
  votes: Deque<Answer> = Deque(),
  // How many of those, from the first, it cast before its last offense.
  votes_before_offense: Size = 0,
  // How many of the votes that it has cast since then are on cases that are now decided.
  streak: Size = 0,
  offenses: Offenses = Offenses {},
  // Whether it's waited for even while it replays, as it is after a resume until it offends.
  is_awaited: Bool = false,
  // Everything that it has ever said.
  said: ProofOnly<List<Answer>> = proof_only([]),
}
  claim every at in 0..@votes.size { @said.has(@votes[at]) }

// Whether this is `before` once the next case is decided, with no blame. It keeps its place and its
// later votes. Its vote adds to its streak, even on a flagged case, unless cast before an offense.
spec fn Seat.has_moved_on_from(self, before: Seat) -> Bool {
  has_voted = before.votes.size > 0
  @answered == before.answered
    and @offenses == before.offenses
    and @is_awaited == before.is_awaited
    and @streak == before.streak + Int(has_voted and before.votes_before_offense == 0)
    and @votes_before_offense == max(before.votes_before_offense - Int(has_voted), 0)
    and @votes.size == max(before.votes.size - 1, 0)
    and every at in 0..@votes.size { @votes[at] == before.votes[at + 1] }
}

// Whether this is `before` with one more offense. It's back at case 1, isn't waited for, and has no
// streak nor any vote that could add to one.
spec fn Seat.is_punished_from(self, before: Seat) -> Bool {
  @offenses.unforgiven == before.offenses.unforgiven + 1
    and @offenses.forgiven == before.offenses.forgiven
    and @answered == 0
    and not @is_awaited
    and @streak == 0
    and @votes_before_offense == @votes.size
}

fn Seat.spend_vote(edit self) {
  claim @has_moved_on_from(old self)

  spec votes = @votes
  if @votes.pop_front() is none { return }
  prove every at in 0..@votes.size { @votes[at] == votes[at + 1] }
  if @votes_before_offense > 0 { @votes_before_offense -= 1 } else { @streak += 1 }
}

pub type StreakLength = Int where it >= 1

pub type Panel {
  pub readonly tolerance: Tolerance,
  pub readonly max_offenses: OffenseLimit,
  // The streak that earns forgiveness, if any does.
  pub readonly forgive_after: StreakLength?,
  pub readonly posed: Size = 0,
  pub readonly decided: Size = 0,
  // Whether case 1 has waited as long as it will for a calculator that has offended.
  pub readonly is_first_case_overdue: Bool = false,
  seats: [Seat; 3] = [Seat {}, Seat {}, Seat {}],
}
  claim every seat in @seats { seat.answered <= @decided + seat.votes.size <= @posed }

  // Each calculator has at most one vote on a case, and none on a case that's decided.
  claim every seat in @seats {
    every at in 0..seat.votes.size { seat.votes[at].case_number == @decided + 1 + at }
  }

  // A retired calculator has no streak, and no votes that could start one.
  claim every seat in @seats {
    if seat.offenses.unforgiven >= @max_offenses {
      seat.streak == 0 and seat.votes_before_offense >= seat.votes.size
    }
  }

  // No case is reopened, no offense is forgotten, and a retirement is for good.
  claim every method {
    @decided >= old @decided
      and @max_offenses == old @max_offenses
      and @tolerance == old @tolerance
      and @forgive_after == old @forgive_after
      and every at in 0..3 {
        spec was = (old @seats)[at].offenses
        spec now = @seats[at].offenses
        now.unforgiven + now.forgiven >= was.unforgiven + was.forgiven
          and now.forgiven >= was.forgiven
          and if was.unforgiven >= @max_offenses or @forgive_after is none {
            now.forgiven == was.forgiven
          }
      }
  }

pub data Ruling { case_number: Size, ballots: Ballots, verdict: Verdict }

// What became of an answer. It's `out_of_turn` if it isn't for the calculator's next case.
pub type Heard = voted | replayed | out_of_turn

// A run that's resumed begins with some cases decided, and some offenses.
pub fn Panel.new(
  tolerance: Tolerance,
  max_offenses: OffenseLimit,
  forgive_after: StreakLength?,
  decided: Size,
  offenses: [Offenses; 3],
) -> Panel {
  claim result.decided == decided and result.posed == decided

  // Each keeps its offenses, starts from case 1 with no votes or streak, and is waited for.
  claim every who in Calculator.all {
    result.offenses(who) == offenses[Int(who)]
      and result.seat(who).streak == 0
      and result.next_case(who) == 1
      and result.seat(who).votes.size == 0
      and result.seat(who).is_awaited
  }

  seats = [
    Seat { offenses: offenses[0], is_awaited: true },
    Seat { offenses: offenses[1], is_awaited: true },
    Seat { offenses: offenses[2], is_awaited: true },
  ]
  Panel { tolerance, max_offenses, forgive_after, posed: decided, decided, seats }
}

fn Panel.seat(self, who: Calculator) -> read Seat { @seats[Int(who)] }

pub fn Panel.offenses(self, who: Calculator) -> Offenses { @seat(who).offenses }

pub fn Panel.is_retired(self, who: Calculator) -> Bool {
  @offenses(who).have_reached(@max_offenses)
}

// The case that the calculator has to answer next, even if that's only a replay.
pub fn Panel.next_case(self, who: Calculator) -> Int { @seat(who).answered + 1 }

// Whether it's still to vote on the next case, perhaps once it has caught up.
fn Panel.may_yet_vote(self, who: Calculator) -> Bool {
  @seat(who).votes.is_empty() and not @is_retired(who)
}

// Whether an offense has left it replaying cases that are decided, or still on an overdue case 1.
fn Panel.is_behind(self, who: Calculator) -> Bool {
  seat = @seat(who)
  not seat.is_awaited
    and (seat.answered < @decided or (seat.answered == 0 and @is_first_case_overdue))
}

// Whether the next case has, or can still get, two votes. If not, no later one can either.
pub fn Panel.has_quorum(self) -> Bool {
  claim result
    == (@seats.count(seat => seat.offenses.unforgiven >= @max_offenses and seat.votes.size == 0)
      < 2)

  Calculator.all.count(who => not @seat(who).votes.is_empty() or not @is_retired(who)) >= 2
}

pub spec fn Panel.two_are_retired(self) -> Bool {
  @seats.count(seat => seat.offenses.unforgiven >= @max_offenses) >= 2
}

// Notes that this many more cases can be sent to the calculators.
pub fn Panel.pose(edit self, count: Size) { @posed += count }

pub fn Panel.mark_first_case_overdue(edit self) { @is_first_case_overdue = true }

// Whether the counts of cases, and the other two calculators, are as they were `before`.
spec fn Panel.changed_only_seat(self, who: Calculator, before: Panel) -> Bool {
  @posed == before.posed and @decided == before.decided and every other in Calculator.all {
    if other != who { identical(@seat(other), before.seat(other)) }
  }
}

pub fn Panel.hear(edit self, who: Calculator, take answer: Answer) -> Heard {
  spec before = old @seat(who)

  // Each answer in turn brings it nearer to catching up.
  spec is_in_turn =
    old answer.case_number == before.answered + 1 <= old @posed and not old @is_retired(who)
  claim if is_in_turn { @seat(who).answered == before.answered + 1 }

  // It's a vote once it has caught up, and never if its case is decided or has its vote already.
  claim (result is :voted) == (is_in_turn and before.answered == @decided + before.votes.size)
  claim if result is :voted {
    @seat(who).votes.last() == old answer
  } else {
    @seat(who).votes == before.votes
  }

  // No vote is ever replaced.
  claim every at in 0..before.votes.size { @seat(who).votes.get(at) == before.votes[at] }

  // No answer adds to a streak before its case is decided, so a replayed one never does.
  claim @seat(who).streak == before.streak
  claim @seat(who).votes_before_offense == before.votes_before_offense

  claim @seat(who).said == before.said + [old answer]
  claim @seat(who).is_awaited == before.is_awaited and @offenses(who) == before.offenses
  claim @changed_only_seat(who, old self)

  edit seat = @seats[Int(who)]
  seat.said = proof_only(seat.said + [answer])
  if seat.offenses.have_reached(@max_offenses) { return :out_of_turn }
  if answer.case_number != seat.answered + 1 or answer.case_number > @posed { return :out_of_turn }

  seat.answered += 1
  if seat.answered <= @decided + seat.votes.size { return :replayed }
  seat.votes.push_back(answer)
  :voted
}

// Counts an offense. The calculator starts again from the first case, unless this retires it. The
// votes that it has cast still stand, but are no part of its next streak.
pub fn Panel.punish(edit self, who: Calculator) {
  claim @seat(who).is_punished_from(old @seat(who)) and @seat(who).votes == old @seat(who).votes
  claim @changed_only_seat(who, old self)

  edit seat = @seats[Int(who)]
  seat.answered = 0
  seat.is_awaited = false
  seat.offenses.unforgiven += 1
  seat.streak = 0
  seat.votes_before_offense = seat.votes.size
}

// Whether the votes that it has already cast will earn it forgiveness, unless one is a dissent.
pub fn Panel.may_have_earned_forgiveness(self, who: Calculator) -> Bool {
  seat = @seat(who)
  @forgive_after is some(needed)
    and seat.offenses.unforgiven > 0
    and needed <= seat.streak + seat.votes.size - seat.votes_before_offense
}

// Forgives the calculator's offenses if its streak is long enough, and returns how many it forgave.
pub fn Panel.forgive_if_earned(edit self, who: Calculator) -> Size {
  spec before = old @seat(who)
  spec is_earned = (old @forgive_after) is some(length) and before.streak >= length
  claim result == if is_earned { before.offenses.unforgiven } else { 0 }

  // They move from one count to the other, and nothing else changes.
  claim @offenses(who).unforgiven == before.offenses.unforgiven - result
  claim @offenses(who).forgiven == before.offenses.forgiven + result
  claim identical(@seat(who), Seat { ..before, offenses: @offenses(who) })
  claim @changed_only_seat(who, old self)

  needed = @forgive_after else return 0
  edit seat = @seats[Int(who)]
  if seat.streak < needed { return 0 }
  seat.offenses.forgiven += seat.offenses.unforgiven
  replace(edit seat.offenses.unforgiven, 0)
}

// Whether the next case can be decided. That's never on one vote. Two that agree go ahead of a
// third that's retired, or replaying after an offense. Two that disagree wait for such a replay.
spec fn Panel.is_ready_to_rule(self) -> Bool {
  two_agree = any x in Calculator.all {
    any y in Calculator.all { agree(@ballots(), x, y, @tolerance) }
  }

  // Once case 1 is overdue, any offender counts as replaying for that case.
  is_overdue = @decided == 0 and @is_first_case_overdue
  @seats.count(seat => seat.votes.size > 0) >= 2 and every seat in @seats {
    seat.votes.size > 0
      or seat.offenses.unforgiven >= @max_offenses
      or (two_agree and not seat.is_awaited and (seat.answered < @decided or is_overdue))
  }
}

// Decides the next case, unless that has to wait for an answer. A dissenter is punished.
pub fn Panel.next_ruling(edit self) -> Ruling? {
  // When: cases are decided in order, each as soon as it's ready.
  claim (result is not none) == old @is_ready_to_rule()
  claim if result is some(ruling) {
    ruling.case_number == @decided == old @decided + 1
  } else {
    identical(self, old self)
  }

  // The ballots: no vote is left out, and each is something that its calculator said of this case.
  claim if result is some(ruling) {
    ruling.ballots == old @ballots() and every who in Calculator.all {
      if ruling.ballots.of(who) is some(answer) {
        answer.case_number == ruling.case_number and (old @seat(who)).said.has(answer)
      }
    }
  }

  // The verdict: `decide` has the rules for who agrees, what's flagged and who dissents.
  claim if result is some(ruling) { ruling.verdict == decide(ruling.ballots, @tolerance) }

  // This one of them is repeated, as the proof that each row is sound is slow without it.
  claim if result is some(Ruling { ballots, verdict: :accepted(deal), .. }) {
    agree(ballots, deal.source, deal.seconder, @tolerance)
  }

  // The calculators: only a dissenter is punished, and it alone loses its later votes.
  claim every who in Calculator.all {
    if result?.verdict is some(:accepted(deal)) and deal.third == :dissented(who) {
      @seat(who).is_punished_from(old @seat(who)) and @seat(who).votes.size == 0
    } else if result is not none {
      @seat(who).has_moved_on_from(old @seat(who))
    }
  }

  if @awaits_answer() or not @has_quorum() { return none }
  ballots = @ballots()
  verdict = decide(ballots, @tolerance)

  // One that's replaying is only waited for if the case can't be accepted without it.
  if verdict is :split and Calculator.all.any(who => @may_yet_vote(who)) { return none }

  @close_case()
  if verdict.dissenter() is some(who) {
    @punish(who)

    // Its later answers came from the same bad state, so they're dropped uncounted.
    @seats[Int(who)].votes.clear()
    @seats[Int(who)].votes_before_offense = 0
  }

  Ruling { case_number: @decided, ballots, verdict }
}

// One that has caught up is waited for even if the other two agree, since its answer may show that
// the case is borderline, or that it needs a restart.
fn Panel.awaits_answer(self) -> Bool {
  Calculator.all.any(who => @may_yet_vote(who) and not @is_behind(who))
}

fn Panel.ballots(self) -> Ballots {
  claim every who in Calculator.all { result.of(who) == @seats[Int(who)].votes.first() }

  Ballots { a: @seat(:a).votes.first(), b: @seat(:b).votes.first(), c: @seat(:c).votes.first() }
}

fn Panel.close_case(edit self) {
  proved require @decided < @posed
  claim @decided == old @decided + 1
  claim every who in Calculator.all { @seat(who).has_moved_on_from(old @seat(who)) }

  for edit seat in @seats { seat.spend_vote() }
  @decided += 1
}
