// The cases on disk. The file holds exactly the bytes that a calculator is sent, and calculators
// are fed from nowhere else, so a replay can't differ from the first time through.
import io
import streams
import system
import ./checksum { Checksum }
import ./protocol

const chunk_bytes = 64 << 10

pub unique type Journal {
  path: Path,
  file: io.File,
  // These count only what has been synced.
  pub readonly case_count: Size,
  pub readonly size: Size,
  written: Checksum,
  read_back: streams.LineReader = streams.LineReader.new(system.no_limit),
  read_offset: Size,
  // What was written up to the end of the last case that `next_case_text` returned, and of each
  // later one. They aren't worked out from the file, since someone may have changed that.
  pub readonly part_read_back: Checksum,
  later_parts: Deque<Checksum> = Deque(),
}

// Keeps just the file's first `case_count` cases, which count as read back.
pub fn Journal.open(path: Path, case_count: Size, kept: Checksum) -> Journal {
  file = kept.open_and_trim(path)
  Journal {
    path,
    file,
    case_count,
    size: kept.size,
    written: kept,
    read_offset: kept.size,
    part_read_back: kept,
  }
}

// The lines for these cases, if `earlier` cases came before them.
spec fn numbered(cases: [List<u8>], earlier: Int) -> [u8] {
  last = cases.last() else return []
  numbered(cases[..cases.size - 1], earlier)
    + signed_decimal(earlier + cases.size)
    + " "
    + last
    + "\n"
}

// Numbers the cases, and returns once they're safely on disk.
pub fn Journal.append(edit self, cases: [List<u8>]) {
  spec added = numbered(cases, old @case_count)
  claim if succeeds {
    @case_count == old @case_count + cases.size and @size == old @size + added.size
  } else {
    @case_count == old @case_count and @size == old @size
  }

  // Only these lines are written, and only at the end, so a replay gets what the first life got.
  claim never uses files except [io.File.write_at, io.File.sync]
  claim before io.File.write_at(file, at, bytes) {
    file.name == old @file.name and at == old @size and bytes == added
  }

  // They don't count until they've been written, and a sync that came after that has succeeded.
  claim if @size != old @size or @case_count != old @case_count {
    io.File.write_at returned _ and after io.File.write_at returned _ {
      any io.File.sync(file) returned _ { file.name == @file.name }
    }
  }

  if cases.is_empty() { return }
  var lines = List<u8>()
  for index, text in cases {
    lines.append(protocol.case_line(@case_count + index + 1, text))
  }

  @file.write_at(@size, lines)
  @file.sync()
  @case_count += cases.size
  @size += lines.size
  @add_to_checksums(lines)
}

fn Journal.add_to_checksums(edit self, lines: [u8]) {
  var rest = lines
  while rest.find('\n') is some(end) {
    @written.add(rest[..end + 1])
    @later_parts.push_back(@written)
    rest = rest[end + 1..]
  }
}

// Fails if anyone else has changed the file.
pub fn Journal.check_intact(self) { @written.check_file(@path) }

// Returns the bytes from `offset` on, or as many of them as make one chunk.
pub fn Journal.chunk_at(self, offset: Size) -> List<u8> {
  require offset < @size
  claim if succeeds {
    any io.File.read_exact(file, at, size) returned some(bytes) {
      file.name == @file.name and at == offset and at + size <= @size and result == bytes
    }
  }

  @file.read_exact(offset, min(@size - offset, chunk_bytes)) else fail @file.error(:changed)
}

// Returns the first new case's text, then the second's, and so on.
pub fn Journal.next_case_text(edit self) -> Text {
  require not @later_parts.is_empty()

  has_line = @read_back.next(() => @file.next_at(edit @read_offset)) catch streams.LineTooLong(_) {
    panic("a case may be of any length")
  }

  if not has_line { fail @file.error(:changed) }

  line = @read_back.line_with_ending().strip_suffix("\n") else fail @file.error(:changed)
  text = protocol.case_text(line) else fail @file.error(:changed)
  @part_read_back = @later_parts.pop_front() else panic("every case has a checksum")
  text.utf8_lossy()
}
