// What the operator asks of a run: its calculators, its terms, and who has been replaced.
import ./figure { Tolerance }
import ./offenses { OffenseLimit }
import ./panel { StreakLength }
import ./processes { CommandLine }
import ./refusal { Refusal }
import ./vote { Calculator }

pub data Plan {
  commands: [CommandLine; 3],
  tolerance: Tolerance,
  timeout: Duration,
  max_offenses: OffenseLimit,
  forgive_after: StreakLength? = none,
}

// A mistyped name would otherwise leave the whole night's run to the other two.
pub fn check_programs(commands: [CommandLine]) {
  for command in commands {
    command.check_exists() catch e { fail Refusal.not_runnable(command, e) }
  }
}

// The calculators that have been mended or swapped since the run stopped.
pub type Replaced { names: List<Calculator> = [] }

pub fn Replaced.nobody() -> Replaced { Replaced {} }
pub fn Replaced.has(self, who: Calculator) -> Bool { @names.has(who) }
pub fn Replaced.is_empty(self) -> Bool { @names.is_empty() }

pub Replaced is Shown {
  fn text(self) -> Text { @names.map(who => who.label).join(",") }
}

pub Replaced is FromText {
  misfit = "must be one to three of A, B and C, each at most once, such as B,C"

  fn read(text: Str) -> Replaced? {
    var names = List<Calculator>()
    for letter in text.split(',') {
      who = try Calculator.all.first_where(each => each.label == letter)
      if names.has(who) { return none }
      names.push(who)
    }

    Replaced { names }
  }
}
