import system { FakeDisk }

with Fs, Disk, FileInfo, FileControl = FakeDisk.new()

pub fn empty_journal() -> Journal { Journal.open("journal", 0, Checksum.new()) }

fn cases(texts: [Str]) -> List<List<u8>> { texts.map(text => copy text.bytes) }

test "every case that's counted survives a power cut, whenever that comes" {
  var journal = empty_journal()
  Disk.power_loss_after = each(0..8)
  for batch in [["a", "b"], ["c", "d"]] {
    journal.append(cases(batch)) catch _ { break }
  }

  Disk.restart(each(0..10))
  counted = "1 a\n2 b\n3 c\n4 d\n"[..journal.size]
  expect journal.case_count == counted.count("\n") and io.read("journal").starts_with(counted)
}

test "a case whose sync failed isn't handed out, though it can be read from the file" {
  var journal = empty_journal()
  journal.append(cases(["a"]))
  Fs.failing_syncs = 1
  expect journal.append(cases(["b"])) fails io.Error { .. }
  expect io.read_text("journal") == "1 a\n2 b\n"
  expect journal.case_count == 1 and journal.chunk_at(0) == "1 a\n".bytes
}

test "a journal that someone has cut short is an error" {
  var journal = empty_journal()
  journal.append(cases(["a"]))
  io.open_to_write("journal").resize(0)
  expect journal.chunk_at(0) fails io.Error { reason: :changed, .. }
  expect journal.next_case_text() fails io.Error { reason: :changed, .. }
}

test "a case reads back as it was given, with its spaces and any byte-order mark" {
  var journal = empty_journal()
  texts: [Str] = ["a", " b  c ", "\u{feff}d"]
  journal.append(cases(texts))
  for text in texts { expect journal.next_case_text() == text }
}

test "the part that has been read back is checked against what was written, and not what was read" {
  var journal = empty_journal(), expected = Checksum.new()
  journal.append(cases(["a", "b"]))
  io.open_to_write("journal").write_at(2, "x")
  expected.add("1 a\n")
  expect journal.next_case_text() == "x" and journal.part_read_back == expected
}

test "a journal that's opened again keeps the cases that were read back, and forgets the rest" {
  var first = empty_journal()
  first.append(cases(["a", "a long one"]))
  expect first.next_case_text() == "a"

  var second = Journal.open("journal", 1, first.part_read_back)
  second.append(cases(["c"]))
  second.check_intact()
  expect second.next_case_text() == "c" and second.chunk_at(0) == "1 a\n2 c\n".bytes
}
