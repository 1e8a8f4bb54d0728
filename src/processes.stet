// The calculators' processes: starting them, feeding them the journal, reading them and killing
// them.
import children
import exec
import net
import shlex
import streams
import tasks
import ./exit_watch { ExitWatch }
import ./journal { Journal }
import ./vote { Calculator }

// No figure comes near this. It keeps a calculator that never ends its line from filling memory.
const max_answer_bytes = 4096
const max_queued_bytes = 128 << 10

// The mode of any new file, before the umask takes its share.
const new_file_mode = 0o666

// How often to look for a calculator that has exited, and left other processes running.
const look_interval = 50ms

// A program and its arguments, quoted as in a shell, though no shell runs it.
pub type CommandLine { words: List<Text> } where words.size > 0

pub CommandLine is Shown {
  fn text(self) -> Text { shlex.join(@words) }
}

pub CommandLine is FromText {
  misfit = "must be a program and its arguments, with every quote closed"

  fn read(text: Str) -> CommandLine? {
    words = try shlex.split(text)
    if words.is_empty() { none } else { CommandLine { words } }
  }
}

fn CommandLine.command(self) -> Command { exec.any_program(@words[0], @words[1..]) }

// Fails if the program is missing or can't be run.
pub fn CommandLine.check_exists(self) { exec.check_exists(@command()) }

pub type Event = line(List<u8>) | line_too_long | ended(exec.ExitStatus)

type State =
  | stopped
  | running
  | dying
  | ended(exec.ExitStatus)  // That's reported once all of its lines have been.

// One life of a calculator. A restart replaces all of this, so nothing carries over.
unique type Process {
  state: State,
  watch: ExitWatch? = none,
  fed_bytes: Size = 0,
  can_be_fed: Bool = true,
  unread: List<u8> = [],
  // While a line is put off, nothing that came after it is read or reported.
  line_put_off: List<u8>? = none,
  // Its output can't be read past a line that's too long, so then this is none.
  lines: streams.LineReader? = streams.LineReader.new_fail_fast(max_answer_bytes),
}

// Dropping this kills every calculator.
pub unique type Processes {
  children: children.Children<Calculator>,
  current: [Process; 3],
  next_look: MonotonicTime,
}

pub fn Processes.new() -> Processes {
  Processes {
    children: children.Children<Calculator>.new(max_queued_bytes),
    current: [
      Process { state: :stopped },
      Process { state: :stopped },
      Process { state: :stopped },
    ],
    next_look: Clock.monotonic(),
  }
}

pub fn Processes.is_running(self, who: Calculator) -> Bool { @current[Int(who)].state is :running }

// A process that has been killed isn't stopped until it's really gone, along with its locks.
pub fn Processes.is_stopped(self, who: Calculator) -> Bool { @current[Int(who)].state is :stopped }

fn launch(command_line: CommandLine, log: Path) -> exec.StartResult {
  // If exec opened the log, it would create it for its owner alone.
  file = match FileControl.open_append(:path(log), new_file_mode) {
    :ok(opened) => opened
    :failed(reason) => return :failed(reason)
  }

  errors = match Exec.from_file_at_end(file) {
    :ok(stream) => stream
    :failed(reason) => return :failed(reason)
  }

  options = exec.Start {
    input: :pipe,
    output: :pipe,
    error: :conn(errors.id()),
    // A calculator may be a script, so whatever it has started is killed with it. If it exits by
    // itself, those may still have answers to pass on, so `kill_leftovers` says when they go.
    group: :tree(forever),
  }

  exec.start(command_line.command(), options)
}

// If the program doesn't start, that's reported by an `ended` event.
pub fn Processes.start(edit self, who: Calculator, command_line: CommandLine, log: Path) {
  started = launch(command_line, log)
  if not @children.add(who, started, stop: exec.StopOptions { signal: :kill }) {
    panic("a calculator is only started when it's stopped")
  }

  watch = if @children.child(who) is some(child) { ExitWatch.open(Exec.pid(child)) } else { none }
  @current[Int(who)] = Process { state: :running, watch }
}

// There are no more events from this process, even for lines that it has already written.
pub fn Processes.kill(edit self, who: Calculator) {
  if @current[Int(who)].state is :ended(_) { @current[Int(who)] = Process { state: :stopped } }
  if not @is_running(who) { return }
  @children.stop(who)
  @current[Int(who)] = Process { state: :dying }
}

// Hands back the line that `next` has just returned. The process has no more events until that's
// taken up. runner/restarts.stet says what this is for.
pub fn Processes.put_off(edit self, who: Calculator, line: [u8]) {
  @current[Int(who)].line_put_off = copy line
  @children.pause(who, :output, true)
}

pub fn Processes.is_put_off(self, who: Calculator) -> Bool {
  @current[Int(who)].line_put_off is not none
}

pub fn Processes.take_up(edit self, who: Calculator) -> List<u8>? {
  line = try @current[Int(who)].line_put_off.take()
  @children.pause(who, :output, false)
  line
}

// Sends each calculator as much more of the journal as it has room for. If the journal is complete,
// one that has been sent all of it has its input closed.
pub fn Processes.feed(edit self, journal: Journal, is_complete: Bool) {
  // A calculator is only sent what was just read back from the part that has been synced.
  claim before children.Children<Calculator>.send(_, _, bytes) {
    last Journal.chunk_at returned chunk and chunk == bytes
  }

  for who in Calculator.all {
    edit process = @current[Int(who)]
    if process.state is not :running { continue }
    while process.can_be_fed and process.fed_bytes < journal.size {
      chunk = journal.chunk_at(process.fed_bytes)
      match @children.send(who, chunk) {
        :queued => process.fed_bytes += chunk.size
        :full | :closed => process.can_be_fed = false
      }
    }

    if is_complete and process.fed_bytes == journal.size { @children.close(who) }
  }
}

// Whether the calculator itself has exited, though what it started hasn't.
pub fn Processes.has_exited(self, who: Calculator) -> Bool {
  @current[Int(who)].watch?.exit() is not none
}

// Kills what a calculator has left running, unless it exited with code 0 and more answers may come.
// The rest of its output, and then its exit, are reported as usual.
pub fn Processes.kill_leftovers(edit self, wants_answers: Bool) {
  claim before children.Children<Calculator>.stop(_, _) { last ExitWatch.exit returned some(_) }

  if Clock.monotonic() < @next_look { return }
  @next_look = Clock.monotonic() + look_interval
  for who in Calculator.all {
    if not @is_running(who) { continue }
    exit = @current[Int(who)].watch?.exit() else continue
    if not (wants_answers and exit is :clean and @is_output_open(who)) { @children.stop(who) }
  }
}

// `children` has no event for the end of a stream, but closes it then.
fn Processes.is_output_open(self, who: Calculator) -> Bool {
  @children.child(who) is some(child)
    and Exec.stream(child, :output) is some(output)
    and Net.is_open(output)
}

// Waits until there may be an event, room for more input, or leftovers to kill. A cancel loses
// nothing.
pub fn Processes.wait(edit self) {
  is_watching = @current.any(process => process.state is :running and process.watch is not none)
  limit = if is_watching { max(@next_look - Clock.monotonic(), 0s) } else { forever }
  tasks.limit_waits(limit, () => @children.wait())
}

// Returns the next thing that `wait` found. A last line with no line ending is never returned, as
// it may be a figure that a crash cut short.
pub fn Processes.next(edit self) -> (Calculator, Event)? {
  loop {
    for who in Calculator.all {
      event = @current[Int(who)].next_event() else continue
      return (who, event)
    }

    match try @children.next() {
      :output(who, bytes) => if @is_running(who) { @current[Int(who)].unread.extend(bytes) }
      :writable(who) => @current[Int(who)].can_be_fed = true
      :error(_, _) => panic("a calculator's errors go straight to its log")
      :exited(who, result) => @current[Int(who)].state = if @is_running(who) {
        :ended(own_status(result))
      } else {
        :stopped
      }
    }
  }
}

// How the calculator itself ended, even if its tree was then killed.
fn own_status(result: exec.RunResult) -> exec.ExitStatus {
  match result.stop_result {
    some(:exited(code)) if result.status is :canceled => :exited(code)
    some(:killed(signal)) if result.status is :canceled => :killed(signal)
    else => result.status
  }
}

fn Process.next_event(edit self) -> Event? {
  if @line_put_off is not none { return none }
  if @next_line() is some(event) { return event }
  :ended(status) = @state else return none
  @state = :stopped
  :ended(status)
}

fn Process.next_line(edit self) -> Event? {
  edit lines = @lines else {
    @unread.clear()
    return none
  }

  has_line = lines.next_from_buffer(edit @unread, false) catch _ {
    @lines = none
    return :line_too_long
  }

  if has_line { :line(lines.line()) } else { none }
}

// Waits until they've all ended or the task is canceled, and discards what they write.
pub fn Processes.wait_for_exits(edit self) {
  // A filter such as tee gets a moment to log the answer that it has just passed on.
  @next_look = Clock.monotonic() + look_interval
  while not @children.is_empty() and not tasks.is_canceled() {
    @kill_leftovers(wants_answers: false)
    @wait()
    while @next() is not none {}
  }
}

// Kills them all, and waits until they're gone.
pub fn Processes.kill_all(take self) { @children.stop_all() }
