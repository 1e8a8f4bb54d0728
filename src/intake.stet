// Reads the cases, one to a line, from a file or a pipe.
import io
import tasks

// The most cases that are read before the runner takes them.
const max_batch = 10_000

pub unique type Intake {
  reader: io.Reader,
  pub readonly cases: List<List<u8>> = [],
  failure: io.Error? = none,
  pub readonly has_ended: Bool = false,
}
  claim @cases.size <= max_batch

// Reads standard input if there's no path.
pub fn Intake.open(path: Path?) -> Intake { Intake { reader: io.reader_or_stdin(path) } }

// Waits for more cases, or for the end of the input. A cancel loses nothing, and a failure is kept
// for `take_cases`, so this can be one side of a race.
pub fn Intake.wait(edit self) {
  @read_batch() catch e {
    is_interruption = e.reason is :canceled | :busy and tasks.is_canceled()
    if not is_interruption { @failure = e }
  }
}

// Waits for one line, and takes with it the others that have already arrived.
fn Intake.read_batch(edit self) {
  while @cases.size < max_batch {
    line = @reader.read_line() else {
      @has_ended = true
      return
    }

    if not line.trim().is_empty() { @cases.push(line) }
    if not @reader.buffered().has('\n') { return }
  }
}

pub fn Intake.take_cases(edit self) -> List<List<u8>> {
  if @failure is some(e) { fail e }
  replace(edit @cases, [])
}
