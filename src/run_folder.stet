// The folder in which one run keeps its files.
import file_trees
import io
import ./checkpoint { Checkpoint }
import ./refusal { Refusal }
import ./vote { Calculator }

// No other run can use the folder until this is dropped.
pub unique type RunFolder { top: Path, lock: io.Lock, locked: io.Stat }

// Creates the folder if it's missing, and fails unless it's empty.
pub fn RunFolder.prepare(top: Path, is_resume: Bool) -> RunFolder {
  io.make_folders(top)
  folder = RunFolder.hold(top)
  if is_resume {
    if not folder.names().is_empty() { fail Refusal.no_checkpoint }
  } else if not io.list_names(top).is_empty() {
    fail io.error(top, :not_empty)
  }

  folder
}

pub fn has_run(top: Path) -> Bool { io.stat(checkpoint_in(top)) is not none }

pub fn RunFolder.hold(top: Path) -> RunFolder {
  opened = io.Folder.open_to_edit(top)
  lock = opened.lock(0s) catch io.Error { reason: :busy, .. } { fail Refusal.folder_in_use }
  locked = opened.stat() else fail io.error(top, :missing)
  RunFolder { top, lock, locked }
}

// The lock moves with the folder, and another run may then make a new one under the old name.
fn RunFolder.check_still_held(self) {
  is_held = io.stat(@top) is some(found) and found.is_same_file(@locked)
  if not is_held { fail io.error(@top, :changed) }
}

// Leaves out the temporary file of a save that was cut short.
fn RunFolder.names(self) -> List<Text> {
  io.list_names(@top).filter(name => not file_trees.is_unfinished(name))
}

// Fails if the folder has anything that a run doesn't put there.
pub fn RunFolder.check_names(self, is_finished: Bool) {
  var own: List<Path> = [@checkpoint(), @journal(), @partial_results(), @report()]
  for who in Calculator.all { own.push(log_in(@top, who)) }
  if is_finished { own.push(@results()) }
  for name in @names() {
    if not own.any(path => path.name()?.text() == name) { fail Refusal.stray_file(name) }
  }
}

pub fn RunFolder.load(self) -> Checkpoint {
  Checkpoint.decode(io.read(@checkpoint())) else fail io.error(@checkpoint(), :changed)
}

// Fails if there's one already, as from a run on another machine that the lock didn't keep out.
pub fn RunFolder.save_first(self, checkpoint: Checkpoint) {
  io.save_new(@checkpoint(), checkpoint.encode())
}

pub fn RunFolder.save(self, checkpoint: Checkpoint) {
  @check_still_held()
  io.save(@checkpoint(), checkpoint.encode())
}

fn RunFolder.checkpoint(self) -> Path { checkpoint_in(@top) }
pub fn RunFolder.journal(self) -> Path { "{@top}/journal" }
pub fn RunFolder.partial_results(self) -> Path { "{@top}/results.partial.csv" }
pub fn RunFolder.results(self) -> Path { "{@top}/results.csv" }
pub fn RunFolder.report(self) -> Path { "{@top}/report.txt" }

pub fn RunFolder.log(self, who: Calculator) -> Path {
  @check_still_held()
  log_in(@top, who)
}

fn checkpoint_in(top: Path) -> Path { "{top}/checkpoint" }
fn log_in(top: Path, who: Calculator) -> Path { "{top}/{who.label}.log" }
