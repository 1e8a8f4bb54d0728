import system { FakeDisk }

with Fs, Disk, FileInfo, FileControl = FakeDisk.new()

fn new_folder() -> RunFolder { RunFolder.prepare("run", is_resume: false) }

fn empty_records(folder: RunFolder) -> Records {
  Records.open(folder, Checksum.new(), Checksum.new())
}

test "rows and notes don't pile up in memory between flushes" {
  (cell, note) = each(("x".repeat(10_000), "short"), ("short", "x".repeat(10_000)))
  var records = empty_records(new_folder())
  var rows = "{report.result_columns.join(",")}\n", notes = ""
  for number in 1..=100 {
    records.add_note(note)
    records.add_row(["{number}", cell])
    notes.add("{note}\n")
    rows.add("{number},{cell}\n")

    written = Fs.files["run/results.partial.csv"].size + Fs.files["run/report.txt"].size
    expect rows.size + notes.size - written < 100_000
  }

  records.flush()
  expect io.read_text("run/results.partial.csv") == rows and io.read_text("run/report.txt") == notes
}

test "records that are opened again go on from the parts that are kept" {
  folder = new_folder()
  var first = empty_records(folder)
  first.add_row(["kept"])
  first.add_note("kept")
  first.sync()
  (rows, notes) = (first.written_rows, first.written_notes)
  first.add_row(["dropped"])
  first.add_note("dropped")
  first.flush()

  var second = Records.open(folder, rows, notes)
  second.add_row(["new"])
  second.publish(folder)
  expect io.read_text("run/results.csv") == "{report.result_columns.join(",")}\nkept\nnew\n"
  expect io.read_text("run/report.txt") == "kept\n"
}
