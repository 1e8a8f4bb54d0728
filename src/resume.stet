// Carries on a run that has stopped, if nothing that it decided on has changed since.
import io
import streams
import system
import ./checkpoint { Checkpoint, Outcome }
import ./intake { Intake }
import ./plan { Plan, Replaced, check_programs }
import ./processes { CommandLine }
import ./protocol
import ./refusal { Refusal }
import ./report
import ./run_folder { RunFolder }
import ./runner { Runner }
import ./vote { Calculator }

// The run that a folder holds. It's finished once results.csv has its name.
data Found { checkpoint: Checkpoint, is_finished: Bool }

pub fn resume(
  plan: Plan,
  replaced: Replaced,
  take intake: Intake,
  take folder: RunFolder,
) -> Outcome {
  // Nothing is written or started until every check has passed, and nothing is refused after that.
  claim never uses files except [files.read, carry_on, add_last_summary]
  claim never uses programs except [CommandLine.check_exists, carry_on]
  claim if fails Refusal(_) { carry_on never called and add_last_summary never called }

  // A finished run is left as it is, unless it lacks its summary.
  claim before carry_on(earlier, _, _, _) {
    last check_resumable returned found and found.checkpoint == earlier and not found.is_finished
  }

  claim before add_last_summary(earlier, _) {
    last check_resumable returned found
      and found.checkpoint == earlier
      and earlier.stage is :closing(:finished)
  }

  // The outcome is passed on as it is.
  claim if succeeds {
    (any Runner.run returned outcome { outcome == result })
      or (any repeat_outcome returned outcome { outcome == result })
  }

  claim after Runner.run returned outcome { succeeds and outcome == result }
  claim after repeat_outcome returned outcome {
    succeeds and outcome == result and outcome.ending is :finished
  }

  found = check_resumable(plan, replaced, edit intake, folder)
  earlier = found.checkpoint
  if not found.is_finished {
    return carry_on(earlier, earlier.resumed(plan, replaced), intake, folder)
  }

  if earlier.stage is :closing(_) { add_last_summary(earlier, folder) }
  repeat_outcome(earlier)
}

// Leaves the intake at the first undecided case.
fn check_resumable(
  plan: Plan,
  replaced: Replaced,
  edit intake: Intake,
  folder: RunFolder,
) -> Found {
  claim if succeeds {
    result.checkpoint.refusal(plan, replaced) is none
      and (replaced.is_empty() or not result.is_finished)
      and any skip_decided_cases(_, _, count) returned _ { count == result.checkpoint.decided }
  }

  found = check_folder(folder) catch io.Error(e) {
    fail if e.reason is :changed | :missing { Refusal.edited(e.path) } else { Refusal.unusable(e) }
  }

  earlier = found.checkpoint
  if found.is_finished and not replaced.is_empty() { fail Refusal.nothing_to_replace }
  if earlier.refusal(plan, replaced) is some(reason) { fail reason }
  if not found.is_finished {
    check_programs(earlier.resumed(plan, replaced).commands_to_start())
  }

  skip_decided_cases(edit intake, folder.journal(), earlier.decided)
  if found.is_finished and not intake.next_cases(at_most: 1).is_empty() {
    fail Refusal.extra_case(earlier.decided + 1)
  }

  found
}

fn check_folder(folder: RunFolder) -> Found {
  checkpoint = folder.load()
  is_finished = match checkpoint.stage {
    :running => false
    :closing(ending) => ending is :finished and io.exists(folder.results())
    :closed(ending) => ending is :finished
  }

  // A run writes nothing after its summary, so any more than that is someone's edit.
  is_closed = checkpoint.stage is :closed(_)
  results = if is_finished { folder.results() } else { folder.partial_results() }
  checkpoint.journal.check_kept(folder.journal(), is_whole: is_finished)
  checkpoint.results.check_kept(results, is_whole: is_finished or is_closed)
  checkpoint.report.check_kept(folder.report(), is_whole: is_closed)
  folder.check_names(is_finished)
  Found { checkpoint, is_finished }
}

// Fails unless the input begins with the journal's first `count` cases.
fn skip_decided_cases(edit intake: Intake, journal: Path, count: Size) {
  if count == 0 { return }  // The run may have stopped before it made a journal.
  file = io.open(journal)
  var lines = streams.LineReader.new(system.no_limit)
  while lines.number < count {
    cases = intake.next_cases(at_most: count - lines.number)
    if cases.is_empty() { fail Refusal.case_missing(lines.number + 1) }
    for text in cases {
      if not file.next_line(edit lines) { fail Refusal.edited(file.name) }
      if lines.line_with_ending() != protocol.case_line(lines.number, text) {
        fail Refusal.case_differs(lines.number)
      }
    }
  }
}

fn carry_on(
  earlier: Checkpoint,
  resumed: Checkpoint,
  take intake: Intake,
  take folder: RunFolder,
) -> Outcome {
  var notes = List<Text>()
  match earlier.stage {
    :running | :closing(:finished) => {}
    // The summary may have been written, but it's about to be cut off.
    :closing(ending) => notes.push(earlier.summary(ending))
    // Otherwise another stop would leave the new lines looking like an edit.
    :closed(_) => folder.save(Checkpoint { ..earlier, stage: :running })
  }

  notes.push(report.resumption(earlier.decided + 1))
  var runner = Runner.new(resumed, intake, folder)
  runner.save_notes(notes)
  runner.run()
}

// For a run that stopped just after results.csv got its name.
fn add_last_summary(earlier: Checkpoint, folder: RunFolder) {
  summary = "{earlier.summary(:finished)}\n"
  file = earlier.report.open_and_trim(folder.report())
  file.add(summary)
  file.sync()

  var closed = Checkpoint { ..earlier, stage: :closed(:finished) }
  closed.report.add(summary)
  folder.save(closed)
}

pub fn repeat_outcome(earlier: Checkpoint) -> Outcome {
  proved require earlier.stage is :closing(:finished) | :closed(:finished)

  earlier.outcome(:finished)
}
