// The cases on disk. The file holds exactly the bytes that a calculator is sent, and calculators
// are fed from nowhere else, so a replay can't differ from the first time through.
import io
import streams
import system
import ./protocol

const chunk_bytes = 64 << 10

pub unique type Journal {
  file: io.File,
  // These count only what has been synced.
  pub readonly case_count: Size = 0,
  pub readonly size: Size = 0,
  read_back: streams.LineReader = streams.LineReader.new(system.no_limit),
}

// Fails if the file exists.
pub fn Journal.create(path: Path) -> Journal {
  file = io.create_new(path, replacing: none)
  io.sync_parent(path)
  Journal { file }
}

// Numbers the cases, and returns once they're safely on disk.
pub fn Journal.append(edit self, cases: [List<u8>]) {
  claim if @size != old @size or @case_count != old @case_count { io.File.sync returned _ }

  if cases.is_empty() { return }
  var lines = List<u8>()
  for index, text in cases {
    lines.append(protocol.case_line(@case_count + index + 1, text))
  }

  @file.write_at(@size, lines)
  @file.sync()
  @case_count += cases.size
  @size += lines.size
}

// Returns the bytes from `offset` on, or as many of them as make one chunk.
pub fn Journal.chunk_at(self, offset: Size) -> List<u8> {
  require offset < @size

  @file.read_exact(offset, min(@size - offset, chunk_bytes)) else fail @file.error(:changed)
}

// Returns the first case's text, then the second's, and so on.
pub fn Journal.next_case_text(edit self) -> Text {
  require @read_back.number < @case_count

  if not @file.next_line(edit @read_back) { fail @file.error(:changed) }
  protocol.case_text(@read_back.line()).utf8_lossy()
}
