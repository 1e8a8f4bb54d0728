// Reads the cases, one to a line, from a file or a pipe.
import io
import tasks

// The most cases that are read before the runner takes them.
const max_batch = 5000

// Either one ends a line. A CR LF that's split between two reads also ends an empty line, which is
// skipped like any blank one.
const line_endings = ascii_set("\r\n")

// What the cases are read from, and its size and time at the start. Standard input has no `file`,
// even if it's redirected from one, once it has been partly read or if it's also open for writing.
type Source { file: io.File? = none, at_start: io.Stat }

fn Source.stat(self) -> io.Stat? {
  if @file is some(file) { file.stat() } else { stat_stdin() }
}

pub unique type Intake {
  reader: io.Reader,
  source: Source?,
  // What has been read of the next line.
  partial_line: List<u8> = [],
  is_at_first_line: Bool = true,
  pub readonly cases: List<List<u8>> = [],
  failure: io.Error? = none,
  // Whether every case has been read and taken.
  pub readonly has_ended: Bool = false,
}
  claim @cases.size <= max_batch
  claim if @has_ended { @cases.is_empty() }
  claim every text in @cases { not text.has('\r') and not text.has('\n') }
  claim not @partial_line.has('\r') and not @partial_line.has('\n')

// Reads standard input if there's no path.
pub fn Intake.open(path: Path?) -> Intake {
  opened = if path is some(name) { io.open(name) } else { io.open_stdin() }
  file = take opened else return Intake.open_stream()
  at_start = file.stat()
  if at_start.kind is :folder { fail file.error(:is_folder) }
  Intake { reader: file.reader(), source: Source { file, at_start } }
}

// `open_stdin` takes a folder for a stream, and a trial read could wait, or use up a pipe's cases.
// If the system won't say what it is, the run goes ahead, and its first read finds any fault.
fn Intake.open_stream() -> Intake {
  found = stat_stdin() catch _ { none }
  if found?.kind is some(:folder) { fail io.Error { path: "standard input", reason: :is_folder } }
  Intake { reader: io.stdin(), source: found.map(at_start => Source { at_start }) }
}

// This name leads to the open file itself, even after that's renamed or removed.
fn stat_stdin() -> io.Stat? { io.stat("/dev/stdin") }

// Whether the cases come from a file that has been written to since it was opened. What was read
// of it may then be cut short, or a mix of two versions.
pub fn Intake.has_changed(self) -> Bool {
  @source is some(source) and source.at_start.kind is :file and source.stat() != source.at_start
}

// Waits for more cases, or for the end of the input. A cancel loses nothing, and a failure is kept
// for `check_reads`, so this can be one side of a race.
pub fn Intake.wait(edit self) {
  @read_batch() catch e {
    is_interruption = e.reason is :canceled | :busy and tasks.is_canceled()
    if not is_interruption { @failure = e }
  }
}

// Waits for one line, and takes with it the others that have already arrived.
fn Intake.read_batch(edit self) {
  while @cases.size < max_batch and not @has_ended {
    line = @read_line() else {
      @has_ended = @cases.is_empty()
      return
    }

    if not line.trim().is_empty() { @cases.push(line) }
    if @reader.buffered().find_in(line_endings) is none { return }
  }
}

// Returns the next line without its ending, or none at the end of the input. It may pass over empty
// lines.
fn Intake.read_line(edit self) -> List<u8>? {
  while @reader.fill(1) > 0 {
    chunk = @reader.buffered()
    if chunk.find_in(line_endings) is some(end) {
      @partial_line.extend(chunk[..end])
      @reader.skip(chunk.skip(end, line_endings))
      return @take_line()
    }

    @partial_line.extend(chunk)
    @reader.skip(chunk.size)
  }

  if @partial_line.is_empty() { none } else { @take_line() }
}

// A byte-order mark is only dropped at the very start of the input.
fn Intake.take_line(edit self) -> List<u8> {
  line = replace(edit @partial_line, [])
  is_first = replace(edit @is_at_first_line, false)
  if is_first and line.strip_prefix("\u{feff}") is some(rest) { copy rest } else { line }
}

// Fails if a read has failed.
pub fn Intake.check_reads(self) {
  if @failure is some(e) { fail e }
}

pub fn Intake.take_cases(edit self) -> List<List<u8>> { replace(edit @cases, []) }

// Waits for cases, and takes the first of them. It only returns an empty list at the end of the
// input.
pub fn Intake.next_cases(edit self, at_most: Size) -> List<List<u8>> {
  require at_most > 0

  // Reading a file never waits, so a signal would go unnoticed.
  if not tasks.yield_now() { fail io.Error { path: "the cases", reason: :canceled } }

  while @cases.is_empty() and not @has_ended { @read_batch() }
  rest = @cases.split_off(min(at_most, @cases.size))
  replace(edit @cases, rest)
}
