// The folder in which one run keeps its files.
import io
import ./checkpoint { Checkpoint }
import ./refusal { Refusal }
import ./vote { Calculator }

// No other run can use the folder until this is dropped.
pub unique type RunFolder { top: Path, lock: io.Lock, locked: io.Stat }

// Creates the folder if it's missing, and fails unless it's empty.
pub fn RunFolder.prepare(top: Path) -> RunFolder {
  io.make_folders(top)
  folder = RunFolder.hold(top)
  if not io.list_names(top).is_empty() { fail io.error(top, :not_empty) }
  folder
}

fn RunFolder.hold(top: Path) -> RunFolder {
  opened = io.Folder.open_to_edit(top)
  lock = opened.lock(0s) catch io.Error { reason: :busy, .. } { fail Refusal.folder_in_use }
  locked = opened.stat() else fail io.error(top, :missing)
  RunFolder { top, lock, locked }
}

// The lock moves with the folder, and another run may then make a new one under the old name.
fn RunFolder.check_still_held(self) {
  is_held = io.stat(@top) is some(found) and found.is_same_file(@locked)
  if not is_held { fail io.error(@top, :changed) }
}

// Fails if there's one already, as from a run on another machine that the lock didn't keep out.
pub fn RunFolder.save_first(self, checkpoint: Checkpoint) {
  io.save_new(@checkpoint(), checkpoint.encode())
}

pub fn RunFolder.save(self, checkpoint: Checkpoint) {
  @check_still_held()
  io.save(@checkpoint(), checkpoint.encode())
}

fn RunFolder.checkpoint(self) -> Path { "{@top}/checkpoint" }
pub fn RunFolder.journal(self) -> Path { "{@top}/journal" }
pub fn RunFolder.partial_results(self) -> Path { "{@top}/results.partial.csv" }
pub fn RunFolder.results(self) -> Path { "{@top}/results.csv" }
pub fn RunFolder.report(self) -> Path { "{@top}/report.txt" }

pub fn RunFolder.log(self, who: Calculator) -> Path {
  @check_still_held()
  "{@top}/{who.label}.log"
}
