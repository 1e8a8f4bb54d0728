// What the actuary reads: the rows of results.csv, and the lines of report.txt.
import bytes { Bytes }
import exec
import printf
import ./figure { Tolerance }
import ./panel { Panel, Ruling }
import ./vote { Agreement, Ballots, Calculator, agree }

pub const result_columns: List<Text> = [
  "case", "status", "figure", "agreed", "dissented", "A", "B", "C", "input",
]

// Whether the row has the ruling's number, verdict and votes, each in its column.
pub spec fn shows(row: [Text], ruling: Ruling) -> Bool {
  row.size == 9
    and row[0] == signed_decimal(ruling.case_number)
    and row[5] == (ruling.ballots.a?.text else "")
    and row[6] == (ruling.ballots.b?.text else "")
    and row[7] == (ruling.ballots.c?.text else "")
    and if ruling.verdict is :accepted(deal) {
      row[1] == "accepted"
        and row[2] == ruling.ballots.of(deal.source)?.text
        and row[3]
          == deal.source.label
            + " "
            + deal.seconder.label
            + (if deal.third is :agreed(who) { " " + who.label } else { "" })
        and row[4] == if deal.third is :dissented(who) { who.label } else { "" }
    } else {
      row[1] == "flagged" and row[2] == "" and row[3] == "" and row[4] == ""
    }
}

// What the actuary can check from the row alone. Its figure is in one calculator's column, and
// another's is within the tolerance of it. Otherwise it has no figure, and blames nobody.
pub spec fn is_sound(row: [Text], case_number: Int, tolerance: Tolerance) -> Bool {
  row.size == 9
    and row[0] == signed_decimal(case_number)
    and if row[1] == "accepted" {
      any source in 5..8 {
        any other in 5..8 {
          source != other and row[2] == row[source] and tolerance.spans(row[2], row[other])
        }
      }
    } else {
      row[1] == "flagged" and row[2] == "" and row[3] == "" and row[4] == ""
    }
}

pub proof fn row_is_sound(row: [Text], ruling: Ruling, tolerance: Tolerance) {
  require shows(row, ruling)
  require if ruling.verdict is :accepted(deal) {
    agree(ruling.ballots, deal.source, deal.seconder, tolerance)
  }

  claim is_sound(row, ruling.case_number, tolerance)

  if ruling.verdict is :accepted(deal) {
    // The two columns are those of the source and the seconder.
    prove row[2] == row[5 + Int(deal.source)]
      and tolerance.spans(row[2], row[5 + Int(deal.seconder)])
  }
}

pub fn result_row(ruling: Ruling, input: Str) -> List<Text> {
  claim shows(result, ruling) and result[8] == input

  var row: List<Text> = ["{ruling.case_number}"]
  match ruling.verdict {
    :accepted(deal) => {
      dissenter = ruling.verdict.dissenter()?.label else ""
      row.append(["accepted", figure(ruling.ballots, deal), supporters(deal), dissenter])
    }
    :borderline | :split => row.append(["flagged", "", "", ""])
  }

  for who in Calculator.all { row.push(ruling.ballots.of(who)?.text else "") }
  row.push(input)
  row
}

// The figure is passed on exactly as it was written, and is never rounded or averaged.
fn figure(ballots: Ballots, deal: Agreement) -> Text {
  ballots.of(deal.source)?.text else panic("an accepted figure comes from a vote")
}

fn supporters(deal: Agreement) -> Text {
  pair = "{deal.source.label} {deal.seconder.label}"
  if deal.third is :agreed(who) { "{pair} {who.label}" } else { pair }
}

// Returns none if there was no disagreement. `panel` is as it was just after the ruling.
pub fn disagreement(ruling: Ruling, panel: Panel) -> Text? {
  finding = match ruling.verdict {
    :accepted(_) => {
      who = try ruling.verdict.dissenter()
      "{who.label} dissented ({answers(ruling.ballots)}). {penalty(who, panel)}"
    }
    :borderline =>
      "flagged, as the middle answer agrees with two that disagree ({answers(ruling.ballots)})."
    :split => "flagged, as no two answers agree ({answers(ruling.ballots)})."
  }

  "case {ruling.case_number}: {finding}"
}

// An offense other than dissent.
pub type Fault = ended(exec.ExitStatus) | out_of_turn(List<u8>) | line_too_long | stalled(Duration)

// `panel` is as it was just after the calculator was punished.
pub fn offense(case_number: Int, who: Calculator, fault: Fault, panel: Panel) -> Text {
  deed = match fault {
    :ended(:exited(code)) => "exited with code {code}"
    :ended(:killed(signal)) => "was killed by signal {signal}"
    :ended(:not_runnable) => "couldn't be started, as it isn't a program"
    :ended(:failed(reason)) => "couldn't be started: {reason}"
    :ended(:needs_terminal) => "tried to use the terminal"
    :ended(:timed_out | :too_large | :canceled) => "was stopped"
    :out_of_turn(line) => "wrote \"{excerpt(line)}\", which isn't an answer to this case"
    :stalled(timeout) => "gave no answer in {timeout}"
    :line_too_long => "wrote a line that's too long to be an answer"
  }

  "case {case_number}: {who.label} {deed}. {penalty(who, panel)}"
}

fn excerpt(line: [u8]) -> Text {
  text = printf.replace_control_chars(line.utf8_lossy())
  if text.size <= 80 { text } else { "{text.first_bytes(80)}..." }
}

pub fn return_to_voting(case_number: Int, who: Calculator) -> Text {
  "case {case_number}: {who.label} has caught up, and votes again."
}

pub fn forgiveness(case_number: Int, who: Calculator, count: Size) -> Text {
  "case {case_number}: {who.label} is forgiven {count.with_noun("offense", "offenses")}."
}

pub fn resumption(case_number: Int) -> Text { "Resumed at case {case_number}." }

fn answers(ballots: Ballots) -> Text {
  listed = Calculator.all.map(who => "{who.label}: {ballots.of(who)?.text else "no vote"}")
  printf.replace_control_chars(listed.join(", "))
}

fn penalty(who: Calculator, panel: Panel) -> Text {
  count = panel.offenses(who).unforgiven
  if count > panel.max_offenses { return "It was already retired." }
  action = if panel.is_retired(who) { "retired" } else { "restarted" }
  "Offense {count} of {panel.max_offenses}, so it's {action}."
}

pub table Ending | description: Str {
  finished       | "Finished"
  no_quorum      | "UNFINISHED, as two calculators were retired"
  cases_changed  | "UNFINISHED, as the file of cases changed"
  interrupted    | "UNFINISHED, as the run was interrupted"
}

pub type Tally {
  pub readonly accepted: Size = 0,
  pub readonly accepted_on_two_votes: Size = 0,
  pub readonly flagged: Size = 0,
}

pub Tally is Bytes

pub fn Tally.new() -> Tally { Tally {} }

pub fn Tally.add(edit self, ruling: Ruling) {
  claim @flagged == old @flagged + Int(ruling.verdict is not :accepted(_))
  claim @accepted == old @accepted + Int(ruling.verdict is :accepted(_))

  match ruling.verdict {
    :accepted(deal) => {
      @accepted += 1
      if deal.third is :absent { @accepted_on_two_votes += 1 }
    }
    :borderline | :split => @flagged += 1
  }
}
