// The checkpoint as earlier versions saved it, so that their runs can still be resumed.
part of checkpoint

// Here and in a replacement, `offenses` are only those that weren't forgiven.
data CheckpointV1 {
  plan: Plan,
  stage: Stage = :running,
  decided: Size = 0,
  tally: Tally = Tally.new(),
  offenses: [Size; 3] = [0; 3],
  forgiven: [Size; 3] = [0; 3],
  replacements: List<ReplacementV1> = [],
  journal: Checksum = Checksum.new(),
  results: Checksum = Checksum.new(),
  report: Checksum = Checksum.new(),
}

pub CheckpointV1 is Bytes

data ReplacementV1 {
  who: Calculator,
  case_number: Int,
  offenses: Size,
  forgiven: Size = 0,
  was_retired: Bool,
}

fn CheckpointV1.upgraded(self) -> Checkpoint {
  Checkpoint {
    plan: @plan,
    stage: @stage,
    decided: @decided,
    tally: @tally,
    offenses: [@offenses_of(:a), @offenses_of(:b), @offenses_of(:c)],
    replacements: @replacements.map(earlier => earlier.upgraded()),
    journal: @journal,
    results: @results,
    report: @report,
  }
}

fn CheckpointV1.offenses_of(self, who: Calculator) -> Offenses {
  Offenses { unforgiven: @offenses[Int(who)], forgiven: @forgiven[Int(who)] }
}

fn ReplacementV1.upgraded(self) -> Replacement {
  Replacement {
    who: @who,
    case_number: @case_number,
    offenses: Offenses { unforgiven: @offenses, forgiven: @forgiven },
    was_retired: @was_retired,
  }
}
