import system { FakeDisk }

with Fs, Disk, FileInfo, FileControl = FakeDisk.new()

test "rows and notes don't pile up in memory between flushes" {
  (cell, note) = each(("x".repeat(10_000), "short"), ("short", "x".repeat(10_000)))
  var records = Records.create(RunFolder.prepare("run"))
  var rows = "{report.result_columns.join(",")}\n", notes = ""
  for number in 1..=100 {
    records.add_note(note)
    records.add_row(["{number}", cell])
    notes.add("{note}\n")
    rows.add("{number},{cell}\n")

    written = Fs.files["run/results.partial.csv"].size + Fs.files["run/report.txt"].size
    expect rows.size + notes.size - written < 100_000
  }

  records.flush()
  expect io.read_text("run/results.partial.csv") == rows and io.read_text("run/report.txt") == notes
}
