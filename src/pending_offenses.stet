// Offenses that have happened, but aren't counted yet. Each waits here until it's known that no
// shutdown caused it, and whether the calculator had earned forgiveness before it.
import ./report { Fault }
import ./vote { Calculator }

// A shutdown signals every process, and may reach a calculator this much sooner than the runner.
pub const shutdown_lag = 250ms

// It's due once the run has been seen not to have been interrupted by `counts_from`.
pub data PendingOffense { case_number: Int, fault: Fault, counts_from: MonotonicTime }

pub type PendingOffenses {
  // Each calculator's, oldest first.
  queues: [Deque<PendingOffense>; 3] = [Deque(), Deque(), Deque()],
  // The last time at which the run was seen not to have been interrupted.
  pub readonly uninterrupted_at: MonotonicTime,
}

pub fn PendingOffenses.new(now: MonotonicTime) -> PendingOffenses {
  PendingOffenses { uninterrupted_at: now }
}

pub fn PendingOffenses.of(self, who: Calculator) -> read Deque<PendingOffense> { @queues[Int(who)] }
pub fn PendingOffenses.count(self, who: Calculator) -> Size { @of(who).size }
pub fn PendingOffenses.is_empty(self) -> Bool { @queues.all(queue => queue.is_empty()) }

pub fn PendingOffenses.mark_uninterrupted(edit self, now: MonotonicTime) { @uninterrupted_at = now }

pub fn PendingOffenses.add(
  edit self,
  who: Calculator,
  case_number: Int,
  take fault: Fault,
  may_be_shutdown: Bool,
) {
  counts_from = if may_be_shutdown { Clock.monotonic() + shutdown_lag } else { @uninterrupted_at }
  @queues[Int(who)].push_back(PendingOffense { case_number, fault, counts_from })
}

// Removes the calculator's oldest offense, if that's due.
pub fn PendingOffenses.take_due(edit self, who: Calculator) -> PendingOffense? {
  if (try @of(who).first()).counts_from > @uninterrupted_at { return none }
  @queues[Int(who)].pop_front()
}

// When another offense will become due.
pub fn PendingOffenses.next_due(self) -> MonotonicTime? {
  var times = @queues.filter_map(queue => queue.first()?.counts_from)
  times.retain(time => time > @uninterrupted_at)
  times.min()
}
