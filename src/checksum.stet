// What the runner has written to one of its files, so that it can tell if anyone else has changed
// that file, as by saving it from an editor.
import bytes { Bytes }
import crc
import io
import system

pub type Checksum { pub readonly size: Size = 0, crc: u32 = 0 }
pub Checksum is Bytes

pub fn Checksum.new() -> Checksum { Checksum {} }

pub fn Checksum.add(edit self, bytes: [u8]) {
  @size += bytes.size
  @crc = crc.crc32(@crc, bytes)
}

// Fails unless the file that now has this name holds just the bytes that were added.
pub fn Checksum.check_file(self, path: Path) { @check(path, max_bytes: system.no_limit) }

// Fails unless they're the whole file, or else its start. If that's empty, the file may be missing.
pub fn Checksum.check_kept(self, path: Path, is_whole: Bool) {
  if is_whole { @check_file(path) } else if @size > 0 { @check(path, max_bytes: @size) }
}

fn Checksum.check(self, path: Path, max_bytes: Size) {
  var found = Checksum.new()
  io.open(path).read_with(0, max_bytes, chunk => found.add(chunk))
  if found != self { fail io.error(path, :changed) }
}

// Opens or creates the file, and drops whatever it has after these bytes.
pub fn Checksum.open_and_trim(self, path: Path) -> io.File {
  claim before io.File.resize(_, size) { size == @size }

  file = io.open_to_write(path)
  file.resize(@size)
  file.sync()
  file
}
