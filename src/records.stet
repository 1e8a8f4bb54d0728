// Writes the results and the report as the run goes on.
import csv
import io
import ./checksum { Checksum }
import ./report
import ./run_folder { RunFolder }

// When a slow calculator answers at last, thousands of cases are decided at once, and each row has
// a whole case in it. So rows are written out as soon as they add up to this.
const max_unwritten_bytes = 64 << 10

pub type Records {
  results_file: io.File,
  report_file: io.File,
  pub readonly written_rows: Checksum,
  pub readonly written_notes: Checksum,
  unwritten_rows: Text = "",
  unwritten_notes: Text = "",
  // Whether all that has been written is safely on disk.
  pub readonly is_synced: Bool = true,
  // Every row that has been added to those that were kept.
  pub readonly rows: ProofOnly<List<List<Text>>> = proof_only([]),
}

// Keeps just these parts of the two files.
pub fn Records.open(folder: RunFolder, kept_rows: Checksum, kept_notes: Checksum) -> Records {
  claim if succeeds { result.rows.size == 0 }

  // The results get their header once.
  spec header = csv.format_row(report.result_columns, report.result_columns.size, ',') + "\n"
  claim if succeeds {
    if kept_rows.size == 0 {
      result.unwritten_rows == header
    } else {
      result.unwritten_rows.is_empty()
    }
  }

  var records = Records {
    results_file: kept_rows.open_and_trim(folder.partial_results()),
    report_file: kept_notes.open_and_trim(folder.report()),
    written_rows: kept_rows,
    written_notes: kept_notes,
  }

  if kept_rows.size == 0 {
    csv.add_exact_row(edit records.unwritten_rows, report.result_columns, ',', line_ending: :lf)
  }

  records
}

pub fn Records.add_row(edit self, row: [Text]) {
  claim if succeeds { @unwritten_rows.size + @unwritten_notes.size < 100_000 }

  // The row goes after the earlier ones, as one line of CSV, and is then kept or written.
  spec pending = old @unwritten_rows + csv.format_row(row, row.size, ',') + "\n"
  claim @rows == old @rows + [row]
  claim before Records.flush(records) { records.unwritten_rows == pending }
  claim if succeeds { Records.flush returned _ or @unwritten_rows == pending }

  @rows = proof_only(@rows + [row])
  csv.add_exact_row(edit @unwritten_rows, row, ',', line_ending: :lf)
  if @unwritten_rows.size + @unwritten_notes.size >= max_unwritten_bytes { @flush() }
}

pub fn Records.add_note(edit self, note: Str) { @unwritten_notes.add("{note}\n") }

pub fn Records.flush(edit self) {
  // The rows that were kept are written whole, to the results, and aren't kept to be written again.
  claim @rows == old @rows
  claim if succeeds { @unwritten_rows.is_empty() }
  claim if succeeds and not old @unwritten_rows.is_empty() {
    any io.File.add(file, bytes) returned _ {
      file.name == @results_file.name and bytes == old @unwritten_rows
    }
  }

  if @unwritten_notes.is_empty() and @unwritten_rows.is_empty() { return }
  @is_synced = false
  @written_notes.add(@unwritten_notes)
  @written_rows.add(@unwritten_rows)
  if not @unwritten_notes.is_empty() { @report_file.add(replace(edit @unwritten_notes, "")) }
  if not @unwritten_rows.is_empty() { @results_file.add(replace(edit @unwritten_rows, "")) }
}

pub fn Records.sync(edit self) {
  claim if succeeds {
    Records.flush returned _
      and after Records.flush returned _ {
        (any io.File.sync(file) returned _ { file.name == @results_file.name })
          and any io.File.sync(file) returned _ { file.name == @report_file.name }
      }
  }

  @flush()
  @report_file.sync()
  @results_file.sync()
  @is_synced = true
}

// Gives the results their final name, which says that every case has its row.
pub fn Records.publish(edit self, folder: RunFolder) {
  claim if succeeds { io.rename_new returned _ }
  claim before io.rename_new(_, _, _) {
    Records.flush returned _
      and after Records.flush returned _ {
        any io.File.sync(file) returned _ { file.name == old @results_file.name }
      }
  }

  // The file that's renamed has been read back, and matched its checksum.
  claim before io.rename_new(from, _, _) { Checksum.check_file(path: from) returned _ }

  @sync()
  @written_rows.check_file(folder.partial_results())
  @written_notes.check_file(folder.report())
  io.rename_new(folder.partial_results(), folder.results())
}
