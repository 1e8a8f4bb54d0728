// How far a run has got. A resume keeps just what the last checkpoint covers, so the rows, the
// report and the counts always go back to the same moment.
part old_checkpoint

import bytes { Bytes }
import crc
import ./checksum { Checksum }
import ./offenses { Offenses }
import ./plan { Plan, Replaced }
import ./processes { CommandLine }
import ./refusal { Refusal }
import ./report { Ending, Tally }
import ./vote { Calculator }

pub type Stage =
  | running
  | closing(Ending)  // No more will be decided, and the summary is about to be written.
  | closed(Ending)   // The report ends with that summary.

// A calculator as it was when it was replaced.
pub data Replacement {
  who: Calculator,
  case_number: Int,  // The first that was undecided.
  offenses: Offenses,
  was_retired: Bool,
}

pub data Checkpoint {
  plan: Plan,
  stage: Stage = :running,
  decided: Size = 0,
  tally: Tally = Tally.new(),
  offenses: [Offenses; 3] = [Offenses {}; 3],
  replacements: List<Replacement> = [],
  // The part of each file that's kept. The journal's has only the decided cases.
  journal: Checksum = Checksum.new(),
  results: Checksum = Checksum.new(),
  report: Checksum = Checksum.new(),
}

pub Checkpoint is Bytes {
  is_saved = true
  version = 2
  fn upgrade(take old: CheckpointV1) -> Checkpoint { old.upgraded() }
}

pub fn Checkpoint.encode(self) -> List<u8> {
  body = bytes.encode(self)
  concat([crc.crc32(0, body).be_bytes(), body])
}

// Returns none if the bytes have been changed since `encode` made them.
pub fn Checkpoint.decode(saved: [u8]) -> Checkpoint? {
  expected = try saved.be32(0)
  body = saved[4..]
  if crc.crc32(0, body) == expected { bytes.try_decode<Checkpoint>(body) } else { none }
}

// The lines that end the report, and are printed.
pub fn Checkpoint.summary(self, ending: Ending) -> Text {
  var lines: List<Text> = [
    "{ending.description}: {@decided.with_noun("case", "cases")} decided",
    "Tolerance: {@plan.tolerance}",
    "Accepted: {@tally.accepted} ({@tally.accepted_on_two_votes} without a third vote)",
    "Flagged: {@tally.flagged}",
  ]
  for who in Calculator.all {
    lines.push("{who.label}: {standing(@offenses[Int(who)], @is_retired(who))}")
  }

  for earlier in @replacements {
    record = standing(earlier.offenses, earlier.was_retired)
    lines.push("Earlier {earlier.who.label}, replaced at case {earlier.case_number}: {record}")
  }

  lines.join("\n")
}

fn standing(offenses: Offenses, is_retired: Bool) -> Text {
  var text: Text = offenses.total().with_noun("offense", "offenses")
  if offenses.forgiven > 0 { text.add(", {offenses.forgiven} forgiven") }
  if is_retired { text.add(", retired") }
  text
}

pub data Outcome { ending: Ending, flagged: Size, lost_calculator: Bool, summary: Text }

pub fn Checkpoint.outcome(self, ending: Ending) -> Outcome {
  claim result.ending == ending and result.flagged == @tally.flagged
  claim result.lost_calculator
    == (Calculator.all.any(who => @offenses[Int(who)].unforgiven >= @plan.max_offenses)
      or @replacements.any(earlier => earlier.was_retired))

  Outcome {
    ending,
    flagged: @tally.flagged,
    lost_calculator: @lost_calculator(),
    summary: @summary(ending),
  }
}

fn Checkpoint.lost_calculator(self) -> Bool {
  Calculator.all.any(who => @is_retired(who)) or @replacements.any(earlier => earlier.was_retired)
}

fn Checkpoint.is_retired(self, who: Calculator) -> Bool {
  @offenses[Int(who)].have_reached(@plan.max_offenses)
}

pub fn Checkpoint.commands_to_start(self) -> List<CommandLine> {
  Calculator.all.filter(who => not @is_retired(who)).map(who => @plan.commands[Int(who)])
}

// Says why the run can't be resumed with this plan, or none if it can.
pub fn Checkpoint.refusal(self, plan: Plan, replaced: Replaced) -> Refusal? {
  claim (result is none)
    == (plan.tolerance.value() == @plan.tolerance.value()
      and plan.max_offenses == @plan.max_offenses
      and every who in Calculator.all {
        replaced.has(who) or plan.commands[Int(who)] == @plan.commands[Int(who)]
      })

  if not plan.tolerance.has_same_value(@plan.tolerance) { return :other_tolerance(@plan.tolerance) }
  if plan.max_offenses != @plan.max_offenses { return :other_offense_limit(@plan.max_offenses) }
  for who in Calculator.all {
    command = @plan.commands[Int(who)]
    if plan.commands[Int(who)] != command and not replaced.has(who) {
      return :other_command(who, command)
    }
  }

  none
}

// Where a resume with this plan begins. The tolerance stays as it was first written.
pub fn Checkpoint.resumed(self, plan: Plan, replaced: Replaced) -> Checkpoint {
  claim result.decided == @decided and result.tally == @tally
  claim result.plan.forgive_after == plan.forgive_after
  claim result.journal == @journal and result.results == @results and result.report == @report
  claim every who in Calculator.all {
    result.offenses[Int(who)] == if replaced.has(who) { Offenses {} } else { @offenses[Int(who)] }
  }

  // Replacing a calculator never hides that one was lost.
  claim if plan.max_offenses == @plan.max_offenses {
    result.lost_calculator() == @lost_calculator()
  }

  var next = Checkpoint {
    ..self,
    plan: Plan { ..plan, tolerance: @plan.tolerance },
    stage: :running,
  }

  for who in Calculator.all {
    if replaced.has(who) { next.replace(who) }
  }

  next
}

fn Checkpoint.replace(edit self, who: Calculator) {
  claim @lost_calculator() == old @lost_calculator()

  @replacements.push(Replacement {
    who,
    case_number: @decided + 1,
    offenses: @offenses[Int(who)],
    was_retired: @is_retired(who),
  })

  @offenses[Int(who)] = Offenses {}
}
