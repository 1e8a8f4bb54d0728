import ./vote { Agreement }

fn panel_with_cases(count: Size, forgive_after: StreakLength? = none) -> Panel {
  tolerance = Tolerance.read("1") else panic("that's a number")
  var panel =
    Panel.new(tolerance, max_offenses: 2, forgive_after, decided: 0, offenses: [Offenses {}; 3])
  panel.pose(count)
  panel
}

// Has a calculator give its next answers, which are separated by spaces.
fn Panel.say(edit self, who: Calculator, answers: Str) {
  for text in answers.words() {
    expect @hear(who, Answer.new(@next_case(who), text)) is not :out_of_turn
  }
}

// Decides all that it can, and describes each ruling by its ballots, with a ! after a dissenter's.
fn Panel.rulings(edit self) -> List<Text> {
  var described = List<Text>()
  while @next_ruling() is some(ruling) {
    ballots = Calculator.all.map(who => {
      mark = if ruling.verdict.dissenter() == who { "!" } else { "" }
      "{ruling.ballots.of(who)?.text else "-"}{mark}"
    })

    described.push("{ruling.case_number}: {ballots.join(" ")}")
  }

  described
}

test "a case waits for the third answer, even if two agree" {
  var panel = panel_with_cases(2)
  panel.say(:a, "10 20")
  panel.say(:b, "11 20")
  expect panel.rulings() == []
  panel.say(:c, "12")
  expect panel.next_ruling()?.verdict == :borderline
  panel.say(:c, "20")
  expect panel.rulings() == ["2: 20 20 20"]
}

test "the others carry on without a dissenter, which votes again once it has caught up" {
  var panel = panel_with_cases(4)
  panel.say(:c, "10 99 99 99")
  panel.say(:a, "10 20 30 40")
  panel.say(:b, "10 20 30")
  expect panel.rulings() == ["1: 10 10 10", "2: 20 20 99!", "3: 30 30 -"]

  panel.say(:c, "77 77 77")
  panel.say(:b, "40")
  expect panel.rulings() == []
  panel.say(:c, "41")
  expect panel.rulings() == ["4: 40 40 41"]
}

test "votes from before a crash stand, and replay doesn't replace them" {
  var panel = panel_with_cases(3)
  panel.say(:c, "11 21")
  panel.punish(:c)
  panel.say(:c, "77 77 31")
  for who in [Calculator.a, :b] { panel.say(who, "10 20 30") }
  expect panel.rulings() == ["1: 10 10 11", "2: 20 20 21", "3: 30 30 31"]
}

test "two that disagree wait for the one that's replaying to break the tie" {
  var panel = panel_with_cases(2)
  panel.say(:a, "10 20")
  panel.say(:b, "10 25")
  panel.say(:c, "99")
  expect panel.rulings() == ["1: 10 10 99!"]
  panel.say(:c, "10 25")
  expect panel.next_ruling()?.verdict
    == :accepted(Agreement { source: :b, seconder: :c, third: :dissented(:a) })
}

test "an overdue case 1 only waits for an offender if the other two disagree" {
  var panel = panel_with_cases(2)
  second = each("10", "15")
  panel.say(:a, "10")
  panel.say(:b, second)
  if each(true, false) {
    panel.punish(:c)
    expect panel.rulings() == []
    panel.mark_first_case_overdue()
  } else {
    panel.mark_first_case_overdue()
    expect panel.rulings() == []
    panel.punish(:c)
  }

  expect panel.rulings() == if second == "10" { ["1: 10 10 -"] } else { [] }
  panel.say(:c, "10")
  expect panel.rulings() == if second == "10" { [] } else { ["1: 10 15! 10"] }
  for who in [Calculator.a, :c] { panel.say(who, "20") }
  if second == "10" { panel.say(:b, "20") }
  expect panel.rulings() == [if second == "10" { "2: 20 20 20" } else { "2: 20 - 20" }]
}

test "an answer that's repeated, skips a case or is for no case is out of turn" {
  var panel = panel_with_cases(3)
  panel.say(:a, "10")
  expect panel.hear(:a, Answer.new(each(0, 1, 3), "10")) == :out_of_turn
  panel.say(:a, "20 30")
  expect panel.hear(:a, Answer.new(4, "40")) == :out_of_turn
}

test "a repeat offender is retired, and then breaks no ties" {
  var panel = panel_with_cases(4)
  panel.say(:a, "10 20 30 40")
  panel.say(:b, "10 20 35 40")
  panel.say(:c, "99")
  expect panel.rulings() == ["1: 10 10 99!", "2: 20 20 -"] and not panel.is_retired(:c)

  panel.punish(:c)
  expect panel.is_retired(:c) and panel.hear(:c, Answer.new(1, "10")) == :out_of_turn
  expect panel.rulings() == ["3: 30 35 -", "4: 40 40 -"]
  expect panel.offenses(:a).total() == 0 and panel.offenses(:b).total() == 0
}

test "one calculator can't decide anything alone" {
  var panel = panel_with_cases(2)
  panel.say(:a, "10 20")
  panel.say(:b, "10")
  for who in [Calculator.b, :b, :c, :c] { panel.punish(who) }
  expect panel.has_quorum() and panel.rulings() == ["1: 10 10 -"]
  expect not panel.has_quorum()
}

// Two of its three cases were decided before the resume, and C had this many offenses.
fn resumed_panel(unforgiven: Size) -> Panel {
  offenses = [Offenses {}, Offenses {}, Offenses { unforgiven }]
  tolerance = Tolerance.read("1") else panic("that's a number")
  var panel = Panel.new(tolerance, max_offenses: 2, forgive_after: none, decided: 2, offenses)
  panel.pose(1)
  for who in [Calculator.a, :b] { panel.say(who, "77 77 30") }
  panel
}

test "after a resume the next case waits for every replay, whose answers aren't votes" {
  var panel = resumed_panel(each(0, 1))
  expect panel.rulings() == []
  panel.say(:c, "99 99 31")
  expect panel.rulings() == ["3: 30 30 31"]
}

test "after a resume no case waits for a calculator that was retired, or offends in its replay" {
  var panel = resumed_panel(2)
  expect panel.rulings() == ["3: 30 30 -"]

  panel = resumed_panel(0)
  panel.punish(:c)
  expect panel.rulings() == ["3: 30 30 -"]
}

// Has A and B give these answers, and lists the cases at which C is then forgiven.
fn Panel.forgivings_after(edit self, answers: Str) -> List<Int> {
  for who in [Calculator.a, :b] { @say(who, answers) }
  var numbers = List<Int>()
  while @next_ruling() is some(ruling) {
    if @forgive_if_earned(:c) > 0 { numbers.push(ruling.case_number) }
  }

  numbers
}

test "a streak earns forgiveness, even if it has a flagged case" {
  var panel = panel_with_cases(5, forgive_after: 2)
  panel.punish(:c)
  answers = "10 {each("20", "NaN")} 30 40 50"
  panel.say(:c, answers)
  expect panel.forgivings_after(answers) == [2]

  panel.punish(:c)
  expect panel.offenses(:c) == Offenses { unforgiven: 1, forgiven: 1 } and not panel.is_retired(:c)
}

test "a dissent doesn't complete a streak" {
  var panel = panel_with_cases(2, forgive_after: 2)
  panel.punish(:c)
  panel.say(:c, "10 99")
  expect panel.forgivings_after("10 20") == [] and panel.is_retired(:c)
}

test "a streak starts again after a dissent, without the answers that are dropped or replayed" {
  var panel = panel_with_cases(6, forgive_after: 2)
  panel.say(:c, "10 99 30 40 50 60")
  expect panel.forgivings_after("10 20 30 40") == []
  panel.say(:c, "10 20 30 40 50 60")
  expect panel.forgivings_after("50 60") == [6]
}

test "votes from before a crash don't earn its forgiveness" {
  var panel = panel_with_cases(5, forgive_after: 2)
  panel.say(:c, "10 20 30")
  panel.punish(:c)
  panel.say(:c, "10 20 30 40 50")
  expect panel.forgivings_after("10 20 30 40 50") == [5]
}

test "votes from before a retirement don't undo it" {
  var panel = panel_with_cases(3, forgive_after: 1)
  panel.say(:c, "10 20 30")
  for _ in 0..2 { panel.punish(:c) }
  expect panel.forgivings_after("10 20 30") == [] and panel.is_retired(:c)
}

type SmallFigure = Int where 0 <= it <= 3
type Step = answer(Calculator, SmallFigure) | crash(Calculator) | rule

test "whatever has happened, every case is decided once the calculators behave" (
  steps: List<Step>,
) {
  var panel = panel_with_cases(4), numbers = List<Int>()
  for step in steps {
    match step {
      :answer(who, figure) => _ = panel.hear(who, Answer.new(panel.next_case(who), "{figure}"))
      :crash(who) => panel.punish(who)
      :rule => if panel.next_ruling() is some(ruling) { numbers.push(ruling.case_number) }
    }
  }

  for _ in 0..30 {
    for who in Calculator.all { _ = panel.hear(who, Answer.new(panel.next_case(who), "0")) }
    if panel.next_ruling() is some(ruling) { numbers.push(ruling.case_number) }
  }

  expect [1, 2, 3, 4].starts_with(numbers)
  expect numbers.size == 4 or Calculator.all.count(who => panel.is_retired(who)) >= 2
}
