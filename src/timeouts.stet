// How much of its timeout each calculator has used, and how long case 1 has been waiting.
import ./vote { Calculator }

pub type Timeouts {
  pub readonly timeout: Duration,
  // How long each calculator's next answer has been waited for.
  used: [Duration; 3] = [0s; 3],
  // How long case 1 had been waiting, through any number of restarts, at `first_case_timed_at`.
  first_case_waited: Duration = 0s,
  first_case_timed_at: MonotonicTime,
}

pub fn Timeouts.new(timeout: Duration, now: MonotonicTime) -> Timeouts {
  Timeouts { timeout, first_case_timed_at: now }
}

pub spec fn Timeouts.used_by(self, who: Calculator) -> Duration { @used[Int(who)] }

pub fn Timeouts.has_stalled(self, who: Calculator) -> Bool { @used[Int(who)] >= @timeout }

// Gives the calculator a whole new timeout.
pub fn Timeouts.renew(edit self, who: Calculator) { @used[Int(who)] = 0s }

// Charges a wait to the calculators that owed an answer during it.
pub fn Timeouts.charge(edit self, debtors: [Calculator], elapsed: Duration) {
  for who in debtors { @used[Int(who)] += elapsed }
}

// How long the runner may wait before it has to look at the timeouts again.
pub fn Timeouts.wait_limit(self, debtors: [Calculator], is_first_case_waiting: Bool) -> Duration {
  var times_used = debtors.map(who => @used[Int(who)])
  if is_first_case_waiting { times_used.push(@first_case_waited) }
  times_used.max().map(used => min(@timeout - used, @longest_wait())) else forever
}

// A wait that outlasts its limit was paused, perhaps along with the calculators. So a timeout is
// spent in short waits, and none counts for more than its limit.
fn Timeouts.longest_wait(self) -> Duration { max(@timeout / 10, 1ms) }

// Counts the time since the last call, if case 1 was waiting. Unlike a stall, that includes the
// time between lives, which is most of it if they crash at once.
pub fn Timeouts.time_first_case(edit self, now: MonotonicTime, is_waiting: Bool) {
  if is_waiting {
    @first_case_waited += min(now - @first_case_timed_at, @longest_wait())
  }

  @first_case_timed_at = now
}

pub fn Timeouts.is_first_case_overdue(self) -> Bool { @first_case_waited >= @timeout }
