// Who has voted on what, and when a case can be decided. It knows nothing about processes or files,
// so that its rules can be proved. Cases are numbered from 1, and are decided in order.
import ./figure { Tolerance }
import ./protocol { Answer }
import ./vote { Ballots, Calculator, Verdict, agree, decide, is_between }

type Seat {
  // How many cases the calculator has answered since it was last started.
  answered: Size = 0,
  // Its answers to the next undecided cases. It may be well ahead of the others.
  votes: Deque<Answer> = Deque(),
  // Everything that it has ever said.
  said: ProofOnly<List<Answer>> = proof_only([]),
}
  claim every at in 0..@votes.size { @said.has(@votes[at]) }

fn Seat.spend_vote(edit self) {
  claim @answered == old @answered and @votes.size == max(old @votes.size - 1, 0)
  claim every at in 0..@votes.size { @votes[at] == (old @votes)[at + 1] }

  @votes.pop_front()
}

pub type Panel {
  pub readonly tolerance: Tolerance,
  pub readonly posed: Size = 0,
  pub readonly decided: Size = 0,
  seats: [Seat; 3] = [Seat {}, Seat {}, Seat {}],
}
  claim every seat in @seats { seat.answered <= @decided + seat.votes.size <= @posed }

  // Each calculator has at most one vote on a case, and none on a case that's decided.
  claim every seat in @seats {
    every at in 0..seat.votes.size { seat.votes[at].case_number == @decided + 1 + at }
  }

pub data Ruling { case_number: Size, ballots: Ballots, verdict: Verdict }

// What became of an answer. It's `out_of_turn` if it isn't for the calculator's next case.
pub type Heard = voted | replayed | out_of_turn

pub fn Panel.new(tolerance: Tolerance) -> Panel { Panel { tolerance } }

fn Panel.seat(self, who: Calculator) -> edit Seat { @seats[Int(who)] }

// Notes that this many more cases can be sent to the calculators.
pub fn Panel.pose(edit self, count: Size) { @posed += count }

pub fn Panel.hear(edit self, who: Calculator, take answer: Answer) -> Heard {
  spec before = old @seat(who)
  claim @decided == old @decided
  claim @seat(who).said == before.said + [old answer]
  claim every other in Calculator.all {
    if other != who { identical(@seat(other), old @seat(other)) }
  }

  // No vote is ever replaced, and an answer to a case that's decided or voted on adds none.
  claim every at in 0..before.votes.size { @seat(who).votes.get(at) == before.votes[at] }
  claim if old answer.case_number <= @decided + before.votes.size {
    @seat(who).votes == before.votes
  }

  // Once it has caught up, its answer counts.
  claim (result is :voted)
    == (old answer.case_number == before.answered + 1 == @decided + before.votes.size + 1
      and old answer.case_number <= @posed)
  claim if result is :voted { @seat(who).votes.last() == old answer }

  edit seat = @seat(who)
  seat.said = proof_only(seat.said + [answer])
  if answer.case_number != seat.answered + 1 or answer.case_number > @posed { return :out_of_turn }

  seat.answered += 1
  if seat.answered <= @decided + seat.votes.size { return :replayed }
  seat.votes.push_back(answer)
  :voted
}

// Notes that the calculator has been killed, and will start again from the first case. The votes
// that it has cast still stand.
pub fn Panel.restart(edit self, who: Calculator) { @seat(who).answered = 0 }

// Decides the next case, unless that has to wait for an answer. A dissenter is restarted.
pub fn Panel.next_ruling(edit self) -> Ruling? {
  claim if result is some(ruling) {
    ruling.case_number == @decided == old @decided + 1
  } else {
    identical(self, old self)
  }

  // Each ballot is something that its calculator said, about this very case.
  claim if result is some(ruling) {
    every who in Calculator.all {
      if ruling.ballots.of(who) is some(answer) {
        answer.case_number == ruling.case_number and (old @seat(who)).said.has(answer)
      }
    }
  }

  claim if result is some(Ruling { ballots, verdict: :accepted(deal), .. }) {
    agree(ballots, deal.source, deal.seconder, @tolerance)
  }

  claim if result is some(ruling) {
    (ruling.verdict is :borderline)
      == Calculator.all.any(who => is_between(ruling.ballots, who, @tolerance))
  }

  // One that has caught up is waited for, even if the other two agree.
  if @seats.any(seat => seat.votes.is_empty() and seat.answered == @decided) { return none }

  ballots = Ballots { a: @next_vote(:a), b: @next_vote(:b), c: @next_vote(:c) }
  verdict = decide(ballots, @tolerance)

  // One that's replaying is only waited for if the case can't be accepted without it.
  if verdict is :split and @seats.any(seat => seat.votes.is_empty()) { return none }

  @close_case()
  if verdict.dissenter() is some(who) { @disqualify(who) }
  Ruling { case_number: @decided, ballots, verdict }
}

fn Panel.close_case(edit self) {
  proved require @decided < @posed
  claim @decided == old @decided + 1 and @tolerance == old @tolerance

  for edit seat in @seats { seat.spend_vote() }
  @decided += 1
}

// A dissenter's later answers came from the same bad state, so they're dropped uncounted.
fn Panel.disqualify(edit self, who: Calculator) {
  claim @decided == old @decided and @tolerance == old @tolerance

  edit seat = @seat(who)
  seat.answered = 0
  seat.votes.clear()
}

fn Panel.next_vote(self, who: Calculator) -> Answer? { @seat(who).votes.first() }
