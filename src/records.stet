// Writes the results and the report as the run goes on.
import csv
import io
import ./report
import ./run_folder { RunFolder }

// When a slow calculator answers at last, thousands of cases are decided at once, and each row has
// a whole case in it. So rows are written out as soon as they add up to this.
const max_unwritten_bytes = 64 << 10

pub type Records {
  folder: RunFolder,
  results_file: io.File,
  report_file: io.File,
  unwritten_rows: Text = "",
  unwritten_notes: Text = "",
}

pub fn Records.create(folder: RunFolder) -> Records {
  var records = Records {
    folder,
    results_file: io.create_new(folder.partial_results(), replacing: none),
    report_file: io.create_new(folder.report(), replacing: none),
  }

  records.add_row(report.result_columns)
  records
}

pub fn Records.add_row(edit self, row: [Text]) {
  claim if succeeds { @unwritten_rows.size + @unwritten_notes.size < 100_000 }

  csv.add_exact_row(edit @unwritten_rows, row, ',', line_ending: :lf)
  if @unwritten_rows.size + @unwritten_notes.size >= max_unwritten_bytes { @flush() }
}

pub fn Records.add_note(edit self, note: Str) { @unwritten_notes.add("{note}\n") }

pub fn Records.flush(edit self) {
  if not @unwritten_notes.is_empty() { @report_file.add(replace(edit @unwritten_notes, "")) }
  if not @unwritten_rows.is_empty() { @results_file.add(replace(edit @unwritten_rows, "")) }
}

pub fn Records.sync(edit self) {
  @flush()
  @report_file.sync()
  @results_file.sync()
  io.sync_parent(@folder.report())
}

// Gives the results their final name, which says that every case has its row.
pub fn Records.publish(edit self) {
  @sync()
  io.rename_new(@folder.partial_results(), @folder.results())
}
