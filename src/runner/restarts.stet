// Killing a calculator, and starting it again.
part of runner

// `start_calculators` starts it again once its processes are gone and its pending offenses have
// been counted. Those wait for a shutdown's lag, and perhaps on forgiveness, and only an early
// restart goes ahead of them. It isn't restarted if it's retired, or has no case left to answer.
fn Runner.kill_offender(edit self, who: Calculator) {
  claim @timeouts.used_by(who) == 0s and not @processes.is_running(who)

  // The others keep running, and the time that they've taken still counts.
  claim every other in Calculator.all {
    if other != who {
      @timeouts.used_by(other) == old @timeouts.used_by(other)
        and @processes.is_running(other) == old @processes.is_running(other)
    }
  }

  @processes.kill(who)
  @killed_since_last_vote.add(who)
  @timeouts.renew(who)
}

fn Runner.start_calculators(edit self) {
  for who in Calculator.all {
    if @processes.is_stopped(who) and @may_start(who) {
      @processes.start(who, @plan.commands[Int(who)], @folder.log(who))
    }
  }
}

fn Runner.may_start(self, who: Calculator) -> Bool {
  not @has_answered_all(who)
    and not @panel.is_retired(who)
    and (@pending.count(who) == 0 or @may_restart_early(who))
}

// The rest of this file is the early restart.
//
// If every restart waited for its offense to be counted, a calculator that always crashes at once
// would be slow to retire. So one that has answered nothing is restarted while its offenses are
// still pending, so long as they can't retire it.
//
// That new life may answer case 1 before they're counted. The panel mustn't hear it yet, since
// counting an offense sends the calculator back to case 1, and its answer to case 2 would then be
// out of turn. So such an early answer is put off, along with all that follows it, and is taken up
// once nothing is pending. Meanwhile the calculator owes no answer, so it can't stall.
fn Runner.may_restart_early(self, who: Calculator) -> Bool {
  @panel.next_case(who) == 1
    and @pending.count(who) < @plan.max_offenses - @panel.offenses(who).unforgiven
}

fn Runner.is_early_answer(self, who: Calculator, answer: Answer) -> Bool {
  @pending.count(who) > 0 and answer.case_number == 1
}

fn Runner.has_early_answer(self, who: Calculator) -> Bool { @processes.is_put_off(who) }

fn Runner.take_up_early_answer(edit self, who: Calculator) {
  if @pending.count(who) == 0 and @processes.take_up(who) is some(line) {
    @handle(who, :line(line))
  }
}
