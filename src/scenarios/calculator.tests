// The simulated calculator, and the ways in which it can misbehave.
import io
import tasks

type Exit { code: u8 }

// A calculator with state. A case is a number, and its answer is the total so far. The arguments
// are its own name, its milliseconds for each case, and then mishaps such as "3:crash". A mishap
// happens in one life only, unless it's listed again.
fn running_total() {
  arguments = Env.args().map(argument => Text("{argument}"))
  life_file: Path = "./{arguments[0]}.lives"
  life = io.read_text(life_file).size catch io.Error { reason: :missing, .. } { 0 }
  io.save(life_file, "x".repeat(life + 1))
  pace = Duration.from_ms(arguments[1].to_int() else panic("the pace is a number"))
  (mishap_case, mishap) = (arguments.get(life + 2) else "").cut(':')

  var total = 0
  input = io.stdin()
  input.each_line(line => {
    (number, amount) = line.utf8_lossy().cut(' ')
    _ = tasks.sleep(pace)
    total += amount?.to_int() else fail io.error("case", :invalid)
    match if number == mishap_case { mishap else "" } else { "" } {
      "" => {}
      "crash" => fail io.error("core", :invalid)
      "term" => fail Exit { code: 143 }
      exit if exit.strip_prefix("exit=") is some(code) => fail Exit {
        code: u8(code.to_int() else panic("the code is a number")),
      }
      "stall" => _ = tasks.sleep(24h)
      "skip" => return
      "repeat" => io.write_stdout("{number} {total + 1}\n")
      "chatter" => io.write_stdout("warning: low memory\n")
      "flood" => io.write_stdout("9".repeat(100_000))
      drift => total += drift.to_int() else panic("any other mishap is an error in the total")
    }

    io.write_stdout("{number} {total}\n")
  })

  if mishap_case == "end" {
    if mishap == "summary" { io.write_stdout("{"x".repeat(5000)}\n") }
    _ = tasks.sleep(if mishap == "stall" { 24h } else { 10s })
    io.save("./{arguments[0]}.closed", "")
    io.write_stdout("goodbye\n{"9".repeat(100_000)}")
    fail io.error("core", :invalid)
  }
}

pub fn calculator_main(_name: Str) -> u8 {
  running_total() catch e {
    return if e is Exit(exit) { exit.code } else { 9 }
  }

  0
}

pub table Mishap | deed: Str {
  crash          | "exited with code 9"
  term           | "exited with code 143"
  skip           | `wrote "4 40", which isn't an answer to this case`
  chatter        | `wrote "warning: low memory", which isn't an answer to this case`
  flood          | "wrote a line that's too long to be an answer"
}

pub type CaseNumber = Int where 1 <= it <= 6
pub type Trouble = crash | stall | skip | chatter | drift
pub type Troubles = List<(CaseNumber, Trouble)> where it.size <= 3

pub table Pace | milliseconds: Int {
  instant      | 0
  brisk        | 700
  slow         | 20_000
}

// Each calculator drifts by its own amount, so that two wrong ones never agree.
pub fn behavior(pace: Pace, troubles: Troubles, drift: Int) -> Text {
  mishaps = troubles.map(((number, trouble)) => {
    if trouble is :drift { "{number}:+{drift}" } else { "{number}:{trouble.name}" }
  })

  "{pace.milliseconds} {mishaps.join(" ")}"
}
