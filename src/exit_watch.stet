// Tells whether a process has exited while others that it started are still running. exec only
// reports a tree's exit once they're all gone, and until then leaves the process as a zombie.
import io

pub type Exit = clean | crash

pub type ExitWatch { status_file: io.File }

// Returns none if the process is already gone, or the system won't say.
pub fn ExitWatch.open(pid: Int) -> ExitWatch? {
  status_file = io.open("/proc/{pid}/stat") catch _ { return none }
  ExitWatch { status_file }
}

// Returns none while it's running, and again once exec can report its exit.
pub fn ExitWatch.exit(self) -> Exit? {
  status = @status_file.read_all() catch _ { return none }
  exit_in(status)
}

// The fields are numbered as in proc(5). The second is a name in brackets, which may have anything
// in it.
fn exit_in(status: [u8]) -> Exit? {
  fields = (try status.cut_last(')').1).words().list()
  (state, threads, exit_status) =
    (try fields.get(3 - 3), try fields.get(20 - 3), try fields.get(52 - 3))

  // A process also shows as a zombie if only its first thread has ended.
  if state != "Z" or threads != "1" { return none }
  if exit_status == "0" { :clean } else { :crash }
}
