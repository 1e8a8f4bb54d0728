// What the runner has written to one of its files, so that it can tell if anyone else has changed
// that file, as by saving it from an editor.
import bytes { Bytes }
import crc
import io

pub type Checksum { pub readonly size: Size = 0, crc: u32 = 0 }
pub Checksum is Bytes

pub fn Checksum.new() -> Checksum { Checksum {} }

pub fn Checksum.add(edit self, bytes: [u8]) {
  @size += bytes.size
  @crc = crc.crc32(@crc, bytes)
}

// Fails unless the file that now has this name holds just the bytes that were added.
pub fn Checksum.check_file(self, path: Path) {
  var found = Checksum.new()
  io.open(path).read_with(chunk => found.add(chunk))
  if found != self { fail io.error(path, :changed) }
}
