// three-vote --tolerance AMOUNT --out FOLDER [--cases FILE] [--resume [--replace LETTERS]] A B C
import children
import cli
import exec
import io
import sockets
import tasks
import ./checkpoint { Checkpoint, Outcome }
import ./checksum { Checksum }
import ./figure { Tolerance }
import ./intake { Intake }
import ./journal { Journal }
import ./offenses { OffenseLimit }
import ./panel { StreakLength }
import ./plan { Plan, Replaced, check_programs }
import ./processes { CommandLine, Processes }
import ./records { Records }
import ./refusal { Refusal }
import ./resume
import ./run_folder { RunFolder }
import ./runner { Runner }

// Calculators get their cases in no other way than from the journal.
claim never uses children.Children.send except [Processes.feed]

// Cases reach the journal in just one place.
claim never uses Journal.append except [Runner.journal_new_cases]

// A calculator is only killed for an offense, or as the run ends. What it started is also killed
// once it has exited.
claim never uses children.Children.stop except [
  Runner.kill_offender,
  Runner.let_calculators_exit,
  Processes.kill_leftovers,
]

// A run only cuts its files back to a checkpoint, and adds to them. The calculators' logs are never
// cut.
claim never uses files except [
  files.read,
  io.make_folders,
  io.Folder.open_to_edit,
  io.Folder.lock,
  io.save_new,
  io.save,
  Checksum.open_and_trim,
  io.File.sync,
  io.rename_new,
  io.File.write_at,
  io.File.add,
  FileControl.open_append,
  exec.start,
]

claim never uses Checksum.open_and_trim except [prepare, resume.resume]

// The only file that's ever replaced is the checkpoint.
claim never uses io.save except [RunFolder.save]

claim never uses FileControl.open_append except [Processes.start]

// The results get their final name in just one place.
claim never uses io.rename_new except [Records.publish]
claim never uses Records.publish except [Runner.close_records]

const some_flagged: u8 = 1
const not_started: u8 = 2
const unfinished: u8 = 3
const some_retired: u8 = 4

// How long a run has, after a signal, to close its records and see its calculators gone.
const shutdown_time = 30s

// Feeds the same cases to three calculators, and accepts the answers that agree. A, B and C are the
// calculators' command lines. Each reads lines of "NUMBER CASE", and writes lines of "NUMBER
// FIGURE".
data Options {
  a: CommandLine,
  b: CommandLine,
  c: CommandLine,
  tolerance: Tolerance,        // the largest difference at which two figures agree
  out: cli.File,               // the folder for the run's files, new or empty unless resuming
  cases: cli.File?,            // the cases, one to a line, if they aren't on standard input
  timeout: Timeout = 1m,       // how long to wait for each answer
  offenses: OffenseLimit = 3,  // retire a calculator when it has offended this many times
  forgive: StreakLength?,      // forgive its offenses after this many cases in a row without one
  resume: Bool,                // carry on the run in the --out folder, if there is one
  // with --resume, the calculators that were mended or swapped, as in B,C
  replace: ReplaceOption = [],
}

type Timeout = Duration where it > 0s, "must be more than 0s"

// It's a list, since otherwise a second --replace would silently undo the first.
type ReplaceOption = List<Replaced> where it.size <= 1, "can only be given once, as in B,C"

Options is cli.Cli {
  a as "A"
  b as "B"
  c as "C"
  tolerance as "--tolerance AMOUNT"
  out as "--out FOLDER"
  cases as "--cases FILE"
  replace as "--replace LETTERS"
}

// Until the run has begun, a file that can't be used is a reason not to start.
fn or_refuse<T>(prepare: fn() -> T fails io.Error | Refusal) -> T {
  prepare() catch io.Error(e) { fail Refusal.unusable(e) }
}

fn start_or_resume(options: Options) -> Outcome {
  // Without --resume, files are only opened for writing in a folder that was found empty.
  claim if not options.resume { resume.resume never called }

  // The outcome is passed on as it is.
  claim if succeeds {
    (any Runner.run returned outcome { outcome == result })
      or (any resume.repeat_outcome returned outcome { outcome == result })
  }

  claim after Runner.run returned outcome { succeeds and outcome == result }
  claim after resume.repeat_outcome returned outcome {
    succeeds and outcome == result and outcome.ending is :finished
  }

  (cases, out) = (options.cases?.path(), options.out.path())
  plan = Plan {
    commands: [options.a, options.b, options.c],
    tolerance: options.tolerance,
    timeout: options.timeout,
    max_offenses: options.offenses,
    forgive_after: options.forgive,
  }

  if options.resume and or_refuse(() => run_folder.has_run(out)) {
    intake = or_refuse(() => Intake.open(cases))
    replaced = options.replace.first() else Replaced.nobody()
    return resume.resume(plan, replaced, intake, or_refuse(() => RunFolder.hold(out)))
  }

  if not options.replace.is_empty() { fail Refusal.nothing_to_replace }
  or_refuse(() => prepare(plan, cases, out, is_resume: options.resume)).run()
}

fn prepare(plan: Plan, cases: Path?, out: Path, is_resume: Bool) -> Runner {
  claim before RunFolder.save_first(_, _) { RunFolder.prepare returned _ }
  claim before Runner.new(_, _, _) { RunFolder.save_first returned _ }

  check_programs(plan.commands)
  intake = Intake.open(cases)
  folder = RunFolder.prepare(out, is_resume)

  // This comes first, so that whatever a stop leaves behind can be told for a run's.
  beginning = Checkpoint { plan }
  folder.save_first(beginning)
  Runner.new(beginning, intake, folder)
}

// It's printed even after a signal. If it can't be, the run is none the worse.
fn print_summary(summary: Str) {
  tasks.uncanceled(forever, () => io.write_stdout("{summary}\n")) catch e {
    Log.line("three-vote: couldn't print the summary, which is in report.txt: {e}")
  }
}

// 0 means that there's nothing to chase, and a flagged case outranks a lost calculator.
spec fn finished_with(outcome: Outcome, code: u8) -> Bool {
  outcome.ending is :finished
    and (code == 0) == (outcome.flagged == 0 and not outcome.lost_calculator)
    and (code == 1) == (outcome.flagged > 0)
    and (code == 4) == (outcome.flagged == 0 and outcome.lost_calculator)
}

fn run(options: Options) -> u8 {
  // Only a run that has finished, now or earlier, exits with 0, 1 or 4.
  claim if result is not 2 | 3 {
    (any Runner.run returned outcome { finished_with(outcome, result) })
      or (any resume.repeat_outcome returned outcome { finished_with(outcome, result) })
  }

  // Once a run has an outcome, it exits with 3 just if that's unfinished, whoever was retired.
  claim after Runner.run returned outcome {
    result != 2 and (result == 3) == (outcome.ending is not :finished)
  }

  claim after resume.repeat_outcome returned outcome { finished_with(outcome, result) }

  // Any other way of printing lets lost output end the program, or choose its exit code.
  claim never uses Console except [io.write_stdout]
  claim never uses Stdout except [io.write_stdout]

  outcome = start_or_resume(options) catch e {
    return match e {
      Refusal(reason) => io.report(not_started, "three-vote: {reason}")
      io.Error(reason) => io.report(unfinished, "three-vote: UNFINISHED: {reason}")
    }
  }

  print_summary(outcome.summary)
  if outcome.ending is not :finished {
    unfinished
  } else if outcome.flagged > 0 {
    some_flagged
  } else if outcome.lost_calculator {
    some_retired
  } else {
    0
  }
}

fn main() -> u8 {
  options = cli.read<Options>("three-vote") catch e { return cli.report(e) }
  (exit_code, received) =
    sockets.until_signal([:int, :term, :hup], shutdown_time, () => run(options))
  if received is some(signal) { Signals.exit_with_signal(signal) }
  exit_code
}
