// The event loop, which joins the input, the journal, the processes and the panel.
part runner/counting, runner/restarts

import tasks
import ./checkpoint { Checkpoint, Outcome, Replacement, Stage }
import ./intake { Intake }
import ./journal { Journal }
import ./panel { Panel }
import ./pending_offenses { PendingOffenses, shutdown_lag }
import ./plan { Plan }
import ./processes { Event, Processes }
import ./protocol { Answer }
import ./records { Records }
import ./report { Ending, Fault, Tally }
import ./run_folder { RunFolder }
import ./timeouts { Timeouts }
import ./vote { Calculator }

// No more cases are taken from the intake while this many are undecided. That limits how far a fast
// calculator can run ahead, and so how many of its answers are held in memory.
const max_undecided = 10_000

// How long work may go without a checkpoint. The owner allows ten seconds, and the rest of those
// are left for the disk.
const checkpoint_delay = 2s

pub unique type Runner {
  plan: Plan,
  folder: RunFolder,
  intake: Intake,
  journal: Journal,
  records: Records,
  panel: Panel,
  processes: Processes,
  // How many cases were decided before this runner began.
  kept_rows: Size,
  tally: Tally,
  replacements: List<Replacement>,
  // The report tells of the next vote of each of these, which never comes if it's retired.
  killed_since_last_vote: Set<Calculator> = Set(),
  pending: PendingOffenses,
  timeouts: Timeouts,
  // This is none while the last checkpoint covers all the work.
  checkpoint_due: MonotonicTime? = none,
}
  // However slow a calculator is, only so many cases are ever read and undecided. The panel holds
  // at most one answer from each calculator for each of those.
  claim @intake.cases.size + @panel.posed - @panel.decided < 20_000
  claim @panel.posed - @panel.decided < 15_000  // That leaves room for the intake's next batch.

  claim @panel.tolerance == @plan.tolerance and @panel.max_offenses == @plan.max_offenses
  claim @panel.forgive_after == @plan.forgive_after and @timeouts.timeout == @plan.timeout

  // Every case on disk is put to the vote, and no other is.
  claim @panel.posed == @journal.case_count

// Carries on from a checkpoint. The intake has to be past the cases that are decided.
pub fn Runner.new(from: Checkpoint, take intake: Intake, take folder: RunFolder) -> Runner {
  claim if succeeds { result.has_right_rows() }

  // Nothing is lost or counted again: its first checkpoint would be the one that it began with.
  claim if succeeds { identical(result.checkpoint(from.stage), from) }

  plan = from.plan
  journal = Journal.open(folder.journal(), from.decided, from.journal)
  records = Records.open(folder, from.results, from.report)
  panel =
    Panel.new(plan.tolerance, plan.max_offenses, plan.forgive_after, from.decided, from.offenses)
  Runner {
    plan,
    folder,
    intake,
    journal,
    records,
    panel,
    processes: Processes.new(),
    kept_rows: from.decided,
    tally: from.tally,
    replacements: from.replacements,
    pending: PendingOffenses.new(Clock.monotonic()),
    timeouts: Timeouts.new(plan.timeout, Clock.monotonic()),
  }
}

// Adds lines to the report, and saves a checkpoint that has them.
pub fn Runner.save_notes(edit self, notes: [Text]) {
  proved require @has_right_rows()
  claim if succeeds { @has_right_rows() }

  for note in notes { @records.add_note(note) }
  @save_checkpoint(:running)
}

// Runs until every case is decided, no more can be, or the task is canceled. Only the waits notice
// a cancel, so that it never leaves a case decided but not recorded.
pub fn Runner.run(take self) -> Outcome {
  proved require @has_right_rows()
  claim if succeeds and result.ending is :finished { Records.publish returned _ }

  // The outcome tells of any calculator that had used up its offenses when it was replaced, or
  // when the report was closed.
  claim if succeeds {
    any Runner.close_records(runner, _) returned _ {
      result.lost_calculator
        == (Calculator.all.any(
          who => runner.panel.offenses(who).unforgiven >= runner.plan.max_offenses
        ) or runner.replacements.any(earlier => earlier.was_retired))
    }
  }

  ending = @decide_cases()
  @settle_last_offenses()
  tasks.uncanceled(forever, () => @close_records(ending))
  if ending is :finished { @let_calculators_exit() }
  outcome = @checkpoint(:closed(ending)).outcome(ending)
  (take @processes).kill_all()
  outcome
}

// Whether the run may end in this way.
spec fn Runner.justifies(self, ending: Ending) -> Bool {
  match ending {
    :finished =>
      @intake.has_ended and @intake.cases.is_empty() and @panel.decided == @journal.case_count
    :no_quorum => @panel.two_are_retired() and @panel.decided < @journal.case_count
    :cases_changed | :interrupted => true
  }
}

fn Runner.decide_cases(edit self) -> Ending {
  proved require @has_right_rows()
  claim if succeeds { @justifies(result) and @has_right_rows() }

  while not tasks.is_canceled() {
    now = Clock.monotonic()
    @pending.mark_uninterrupted(now)
    @timeouts.time_first_case(now, @is_first_case_waiting())
    if @timeouts.is_first_case_overdue() { @panel.mark_first_case_overdue() }
    if tasks.uncanceled(forever, () => @step()) is some(ending) { return ending }
    @wait()
  }

  :interrupted
}

fn Runner.is_first_case_waiting(self) -> Bool {
  @panel.decided == 0 and @panel.posed > 0 and not @panel.is_first_case_overdue
}

// Acts on all that the last wait found, and says if that ends the run.
fn Runner.step(edit self) -> Ending? {
  proved require @has_right_rows()
  claim if succeeds { @has_right_rows() }
  claim if succeeds and result is some(ending) { @justifies(ending) and ending is not :interrupted }

  // Cases only reach the journal, and a run only finishes, if their file was then found unchanged.
  claim before Journal.append(_, cases) {
    cases.is_empty() or last Intake.has_changed returned false
  }

  claim if succeeds and result is some(:finished) { last Intake.has_changed returned false }
  claim if succeeds and result is some(:cases_changed) { last Intake.has_changed returned true }

  // Once it has all been read, the cases are at least of one version, and are worth deciding.
  if not @intake.has_ended and @intake.has_changed() { return :cases_changed }
  @intake.check_reads()

  for who in Calculator.all {
    @settle_offenses(who)
    @take_up_early_answer(who)
  }

  while @processes.next() is some((who, event)) { @handle(who, event) }
  @processes.kill_leftovers(wants_answers: true)
  @queue_stalls()
  @record_rulings()
  @journal_new_cases()

  if @panel.decided == @panel.posed {
    if @intake.has_ended {
      return if @intake.has_changed() { :cases_changed } else { :finished }
    }
  } else if not @panel.has_quorum() {
    return :no_quorum
  }

  @start_calculators()
  @processes.feed(@journal, is_complete: @intake.has_ended)
  @save_checkpoint_if_due()
  none
}

// Every decision and offense adds to the records, so they tell if there's anything to save.
fn Runner.save_checkpoint_if_due(edit self) {
  if @checkpoint_due is some(due) {
    if Clock.monotonic() >= due { @save_checkpoint(:running) }
  } else if not @records.is_synced {
    @checkpoint_due = Clock.monotonic() + checkpoint_delay
  }
}

fn Runner.save_checkpoint(edit self, stage: Stage) {
  // A checkpoint counts the cases that are decided, and is only saved once their rows are on disk.
  claim before RunFolder.save(_, saved) {
    saved.decided == old @panel.decided and Records.sync returned _
  }

  @records.sync()
  @folder.save(@checkpoint(stage))
  @checkpoint_due = none
}

fn Runner.checkpoint(self, stage: Stage) -> Checkpoint {
  Checkpoint {
    plan: @plan,
    stage,
    decided: @panel.decided,
    tally: @tally,
    offenses: [@panel.offenses(:a), @panel.offenses(:b), @panel.offenses(:c)],
    replacements: @replacements,
    journal: @journal.part_read_back,
    results: @records.written_rows,
    report: @records.written_notes,
  }
}

// Ends the report with a summary.
fn Runner.close_records(edit self, ending: Ending) {
  proved require @justifies(ending) and @has_right_rows()

  // There's only a results.csv once the input has ended, and every case in the journal has its row.
  claim before Records.publish(records, _) {
    old @intake.has_ended and old @kept_rows + records.rows.size == old @journal.case_count
  }

  claim before Records.publish(_, _) { Journal.check_intact returned _ }
  claim if succeeds and ending is :finished { Records.publish returned _ }

  @save_checkpoint(:closing(ending))
  if ending is :finished {
    @journal.check_intact()
    @records.publish(@folder)
  }

  @records.add_note(@checkpoint(:closing(ending)).summary(ending))
  @save_checkpoint(:closed(ending))
}

fn Runner.has_answered_all(self, who: Calculator) -> Bool {
  @intake.has_ended and @panel.next_case(who) > @panel.posed
}

fn Runner.owes_answer(self, who: Calculator) -> Bool {
  @processes.is_running(who)
    and not @has_early_answer(who)
    and @panel.next_case(who) <= @panel.posed
}

// Only the time that's spent here counts toward a stall, so that a slow disk, which holds up the
// runner, isn't blamed on a calculator.
fn Runner.wait(edit self) {
  // Nor does the time when it has no case to answer, or is between two lives.
  claim every who in Calculator.all {
    if not old (@processes.is_running(who) and @panel.next_case(who) <= @journal.case_count) {
      @timeouts.used_by(who) == old @timeouts.used_by(who)
    }
  }

  // However long the runner is paused here, that takes little from anyone's timeout.
  claim every who in Calculator.all {
    @timeouts.used_by(who) <= old @timeouts.used_by(who) + max(@plan.timeout / 10, 1ms)
  }

  debtors = Calculator.all.filter(who => @owes_answer(who))
  limit = @timeouts.wait_limit(debtors, @is_first_case_waiting())
  start = Clock.monotonic()
  until_due = if @next_due() is some(due) { max(due - start, 0s) } else { forever }
  tasks.limit_waits(min(limit, until_due), () => @wait_for_event())
  @timeouts.charge(debtors, min(Clock.monotonic() - start, limit))
}

// When there will next be a checkpoint to save, or an offense that may count.
fn Runner.next_due(self) -> MonotonicTime? {
  [@checkpoint_due, @pending.next_due()].filter_map(time => time).min()
}

fn Runner.wait_for_event(edit self) {
  // However many cases are undecided, the runner always looks past the last one that it has taken.
  // Otherwise it couldn't tell which answer is a calculator's last, or close that one's input.
  claim if old (@intake.cases.is_empty() and not @intake.has_ended) { Intake.wait called }

  if @intake.has_ended or not @intake.cases.is_empty() {
    @processes.wait()
  } else {
    // The intake goes first, so a replay that always has output ready can't starve it.
    tasks.cancel_when_with(edit @intake, () => @processes.wait(), (edit intake) => intake.wait())
  }
}

fn Runner.journal_new_cases(edit self) {
  // A case is one line, whether a calculator takes CR or LF for a line's end.
  claim before Journal.append(_, cases) {
    every text in cases { not text.has('\r') and not text.has('\n') }
  }

  if @panel.posed - @panel.decided >= max_undecided { return }
  cases = @intake.take_cases()
  @journal.append(cases)
  @panel.pose(cases.size)
}

fn Runner.handle(edit self, who: Calculator, event: Event) {
  // After its last answer, a calculator may print what it likes and end as it likes.
  claim if old (@intake.has_ended and @panel.next_case(who) > @journal.case_count) {
    Processes.kill never called and Panel.punish never called
  }

  if @has_answered_all(who) { return }
  match event {
    :line(line) => @hear(who, line)
    :line_too_long => @queue_offense(who, :line_too_long)
    :ended(status) => @queue_offense(who, :ended(status))
  }
}

fn Runner.hear(edit self, who: Calculator, line: [u8]) {
  @timeouts.renew(who)
  case_number = @panel.next_case(who)
  answer = Answer.parse(line) else return @queue_offense(who, :out_of_turn(line))
  if @is_early_answer(who, answer) { return @processes.put_off(who, line) }
  match @panel.hear(who, answer) {
    :voted => if @killed_since_last_vote.swap_remove(who) {
      @records.add_note(report.return_to_voting(case_number, who))
    }
    :replayed => {}
    :out_of_turn => @queue_offense(who, :out_of_turn(line))
  }
}

// Whether each decided case has one sound row, in order after those that were kept, and there's no
// other.
pub spec fn Runner.has_right_rows(self) -> Bool {
  @kept_rows + @records.rows.size == @panel.decided and every at in 0..@records.rows.size {
    report.is_sound(@records.rows[at], @kept_rows + at + 1, @panel.tolerance)
  }
}

fn Runner.record_rulings(edit self) {
  proved require @has_right_rows()
  claim if succeeds { @has_right_rows() }
  claim before Records.add_row(_, row) {
    last Panel.next_ruling returned some(ruling) and report.shows(row, ruling)
  }

  while @panel.next_ruling() is some(ruling) {
    @tally.add(ruling)
    if report.disagreement(ruling, @panel) is some(note) { @records.add_note(note) }
    row = report.result_row(ruling, @journal.next_case_text())
    proof report.row_is_sound(row, ruling, @panel.tolerance)
    @records.add_row(row)
    if ruling.verdict.dissenter() is some(who) { @kill_offender(who) }
    for who in Calculator.all { @settle_offenses(who) }
  }

  @records.flush()
}

// A calculator may have files of its own to finish once its input ends, so it gets one more timeout
// for that. A replay that's still going is of no more use.
fn Runner.let_calculators_exit(edit self) {
  for who in Calculator.all {
    if not @has_answered_all(who) { @processes.kill(who) }
  }

  tasks.uncanceled(forever, () => @processes.feed(@journal, is_complete: true))
  tasks.limit_waits(@plan.timeout, () => @processes.wait_for_exits())
}
