// Why a run isn't started or resumed.

pub type Refusal = | folder_in_use

pub Refusal is Shown {
  fn text(self) -> LogLine {
    match self {
      :folder_in_use => "another run is still using the folder"
    }
  }
}
