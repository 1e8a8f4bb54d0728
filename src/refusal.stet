// Why a run isn't started or resumed.
import io
import system
import ./processes { CommandLine }
import ./figure { Tolerance }
import ./vote { Calculator }

pub type Refusal =
  | unusable(io.Error)
  | not_runnable(CommandLine, system.FsError)
  | folder_in_use
  | no_checkpoint
  | stray_file(Text)
  | edited(path: Text)
  | other_tolerance(Tolerance)
  | other_offense_limit(Int)
  | other_command(Calculator, CommandLine)
  | case_differs(Int)
  | case_missing(Int)
  | extra_case(Int)
  | nothing_to_replace

pub Refusal is Shown {
  fn text(self) -> LogLine {
    match self {
      :unusable(e) => "{e}"
      :not_runnable(command, reason) => "can't run {command}: {reason}"
      :folder_in_use => "another run is still using the folder"
      :no_checkpoint => "can't resume: the folder has no checkpoint, so it holds no run, or one from an older version"
      :stray_file(name) => "can't resume: the folder has {name}, which isn't part of the run"
      :edited(path) => "can't resume: {path} has been edited or removed"
      :other_tolerance(first) => "can't resume: the run's tolerance is {first}"
      :other_offense_limit(first) => "can't resume: the run has --offenses {first}"
      :other_command(who, first) =>
        "can't resume: {who.label} isn't in --replace, and its command line was {first}"
      :case_differs(number) => "can't resume: case {number} isn't the one that was decided"
      :case_missing(number) => "can't resume: case {number} was decided, but is missing"
      :extra_case(number) => "can't resume: the run has finished, so case {number} can't be added"
      :nothing_to_replace => "--replace needs --resume, and an unfinished run in the folder"
    }
  }
}
