// The folder in which one run keeps its files.
import io
import ./vote { Calculator }

pub type RunFolder { top: Path }

// Creates the folder if it's missing, and fails unless it's empty.
pub fn RunFolder.prepare(top: Path) -> RunFolder {
  io.make_folders(top)
  if not io.list_names(top).is_empty() { fail io.error(top, :not_empty) }
  RunFolder { top }
}

pub fn RunFolder.journal(self) -> Path { "{@top}/journal" }
pub fn RunFolder.partial_results(self) -> Path { "{@top}/results.partial.csv" }
pub fn RunFolder.results(self) -> Path { "{@top}/results.csv" }
pub fn RunFolder.report(self) -> Path { "{@top}/report.txt" }
pub fn RunFolder.log(self, who: Calculator) -> Path { "{@top}/{who.label}.log" }
