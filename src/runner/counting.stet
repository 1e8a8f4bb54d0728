// How a crash, a stall or a stray line becomes an offense. `queue_offense` makes it pending, and
// `settle_offenses` later has `Panel.punish` count it. The panel counts a dissent itself, at once.
part of runner

fn Runner.queue_stalls(edit self) {
  for who in Calculator.all {
    if @timeouts.has_stalled(who) { @queue_offense(who, :stalled(@plan.timeout)) }
  }
}

// Kills the calculator at once, and leaves its offense pending.
fn Runner.queue_offense(edit self, who: Calculator, take fault: Fault) {
  // Whatever the offense, the next life starts with a whole timeout.
  claim @timeouts.used_by(who) == 0s and not @processes.is_running(who)
  claim @offense_total(who) == old @offense_total(who) + 1

  // A shutdown may end a calculator in any way, and have it write anything as it goes.
  may_be_shutdown = fault is not :stalled(_) or @processes.has_exited(who)
  @pending.add(who, @panel.next_case(who), fault, may_be_shutdown)
  @settle_offenses(who)
  @kill_offender(who)
}

// Each offense is pending, counted or forgiven.
spec fn Runner.offense_total(self, who: Calculator) -> Int {
  @pending.count(who) + @panel.offenses(who).unforgiven + @panel.offenses(who).forgiven
}

// Counts the pending offenses that need wait no longer. Forgiveness comes first, as it was earned
// before any of them.
fn Runner.settle_offenses(edit self, who: Calculator) {
  claim @offense_total(who) == old @offense_total(who)

  // An offense isn't counted while a shutdown may yet turn out to have caused it.
  claim every at in 0..old @pending.count(who) - @pending.count(who) {
    (old @pending).of(who)[at].counts_from <= @pending.uninterrupted_at
  }

  // Without --forgive, an offense waits for nothing else.
  claim if @plan.forgive_after is none and @pending.of(who).first() is some(next) {
    next.counts_from > @pending.uninterrupted_at
  }

  claim every other in Calculator.all {
    if old @panel.is_retired(other) { @panel.is_retired(other) }
  }

  count = @panel.forgive_if_earned(who)
  if count > 0 {
    @records.add_note(report.forgiveness(@panel.decided, who, count))
  }

  if @panel.may_have_earned_forgiveness(who) { return }
  while @pending.take_due(who) is some(offense) {
    @panel.punish(who)
    @records.add_note(report.offense(offense.case_number, who, offense.fault, @panel))
  }
}

// Gives a shutdown its time to reach the runner. If it does, the pending offenses are dropped, as
// is any that's still waiting on votes that will now never be judged.
fn Runner.settle_last_offenses(edit self) {
  claim if old @panel.two_are_retired() { @panel.two_are_retired() }

  if @pending.is_empty() { return }
  if tasks.sleep(shutdown_lag) is not :woke { return }
  @pending.mark_uninterrupted(Clock.monotonic())
  for who in Calculator.all { @settle_offenses(who) }
}
