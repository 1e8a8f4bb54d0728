// Carries on a run that has stopped, if nothing that it decided on has changed since.
import io
import streams
import system
import ./checkpoint { Checkpoint, Plan }
import ./intake { Intake }
import ./protocol
import ./refusal { Refusal }
import ./report
import ./run_folder { RunFolder }
import ./runner { Outcome, Runner }
import ./vote { Calculator }

pub fn resume(plan: Plan, take intake: Intake, take folder: RunFolder) -> Outcome {
  // Nothing is written or started until every check has passed, and nothing is refused after that.
  claim never uses files except [files.read, carry_on]
  claim never uses programs except [Checkpoint.check_programs, carry_on]
  claim before carry_on(earlier, _, _, _) {
    last check_resumable returned found and found == earlier
  }

  claim if fails Refusal(_) { carry_on never called }

  earlier = check_resumable(plan, edit intake, folder)
  carry_on(earlier, plan, intake, folder)
}

// Returns the run's checkpoint, and leaves the intake at the first undecided case.
fn check_resumable(plan: Plan, edit intake: Intake, folder: RunFolder) -> Checkpoint {
  earlier = check_folder(folder) catch io.Error(e) {
    fail if e.reason is :changed | :missing { Refusal.edited(e.path) } else { Refusal.unusable(e) }
  }

  if earlier.refusal(plan) is some(reason) { fail reason }
  earlier.resumed(plan).check_programs()
  skip_decided_cases(edit intake, folder.journal(), earlier.decided)
  earlier
}

fn check_folder(folder: RunFolder) -> Checkpoint {
  earlier = folder.load()
  folder.check_names()
  earlier.journal.check_start(folder.journal())

  // A run writes nothing after its summary, so any more than that is someone's edit.
  if earlier.stage is :closed(_) {
    earlier.results.check_file(folder.partial_results())
    earlier.report.check_file(folder.report())
  } else {
    earlier.results.check_start(folder.partial_results())
    earlier.report.check_start(folder.report())
  }

  earlier
}

// Fails unless the input begins with the journal's first `count` cases.
fn skip_decided_cases(edit intake: Intake, journal: Path, count: Size) {
  if count == 0 { return }  // The run may have stopped before it made a journal.
  file = io.open(journal)
  var lines = streams.LineReader.new(system.no_limit)
  while lines.number < count {
    cases = intake.next_cases(at_most: count - lines.number)
    if cases.is_empty() { fail Refusal.case_missing(lines.number + 1) }
    for text in cases {
      if not file.next_line(edit lines) { fail Refusal.edited(file.name) }
      if lines.line_with_ending() != protocol.case_line(lines.number, text) {
        fail Refusal.case_differs(lines.number)
      }
    }
  }
}

fn carry_on(
  earlier: Checkpoint,
  plan: Plan,
  take intake: Intake,
  take folder: RunFolder,
) -> Outcome {
  var notes = List<Text>()
  match earlier.stage {
    :running | :closing(:finished) => {}
    // The summary may have been written, but it's about to be cut off.
    :closing(ending) => notes.push(earlier.summary(ending))
    // Otherwise another stop would leave the new lines looking like an edit.
    :closed(_) => folder.save(Checkpoint { ..earlier, stage: :running })
  }

  notes.push(report.resumption(earlier.decided + 1))
  var runner = Runner.new(earlier.resumed(plan), intake, folder)
  runner.save_notes(notes)
  runner.run()
}
