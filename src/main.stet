// three-vote --out FOLDER [--cases FILE]
import cli
import io
import ./intake { Intake }
import ./journal { Journal }
import ./run_folder { RunFolder }

// Feeds the same cases to three calculators, and accepts the answers that agree.
data Options {
  cases: cli.File?,  // the cases, one to a line, if they aren't on standard input
  out: cli.File,     // a new or empty folder for the run's files
}

Options is cli.Cli { cases as "--cases FILE", out as "--out FOLDER" }

fn run(cases: Path?, out: Path) {
  var intake = Intake.open(cases)
  var journal = Journal.create(RunFolder.prepare(out).journal())
  while not intake.has_ended {
    intake.wait()
    journal.append(intake.take_cases())
  }
}

fn main() -> u8 {
  options = cli.read<Options>("three-vote") catch e { return cli.report(e) }
  run(options.cases?.path(), options.out.path()) catch e { return io.report(2, "three-vote: {e}") }
  0
}
