// The simulated calculator, and the ways in which it can misbehave.
//
// It has state: a case is a number, and its answer is the total so far. Its arguments are its own
// name, its milliseconds for each case, and then what goes wrong in each of its lives:
//
//   3:crash       a mishap at case 3
//   3:drift=50    a mishap with an amount of its own
//   end:stall     see `linger`
//   none          nothing, as in any life that isn't listed
import io
import tasks

// When the runner can tell that something has gone wrong.
pub type Noticed = at_once | at_next_line | at_timeout | at_vote

// The amount is an exit code, or else the error in a figure.
pub table Mishap | noticed: Noticed | default_amount: Int {
  crash          | :at_once         | 9
  term           | :at_once         | 143  // It exits as a shell does at SIGTERM.
  chatter        | :at_once         | 0    // It writes a line that's no answer.
  flood          | :at_once         | 0    // It writes a line that's too long.
  skip           | :at_next_line    | 0    // It goes on to the next case without answering.
  stall          | :at_timeout      | 0
  drift          | :at_vote         | 50  // Its total is wrong from then on.
  repeat         | :at_vote         | 1   // It gives a wrong answer, and then the right one too.
}

// Those that are an offense in themselves, without a timeout or a vote.
pub fn plain_mishaps() -> List<Mishap> {
  Mishap.all.filter(mishap => mishap.noticed is :at_once | :at_next_line)
}

// How the report tells of one of those. A skip is taken to be at case 3.
pub fn deed(mishap: Mishap) -> Text {
  match mishap {
    :crash | :term => "exited with code {mishap.default_amount}"
    :chatter => `wrote "warning: low memory", which isn't an answer to this case`
    :flood => "wrote a line that's too long to be an answer"
    :skip => `wrote "4 40", which isn't an answer to this case`
    :stall | :drift | :repeat => panic("that depends on the run")
  }
}

type Exit { code: u8 }

pub fn calculator_main(_name: Str) -> u8 {
  running_total() catch e {
    return if e is Exit(exit) { exit.code } else { 9 }
  }

  0
}

fn running_total() {
  arguments = Env.args().map(argument => Text("{argument}"))
  life_file: Path = "./{arguments[0]}.lives"
  life = io.read_text(life_file).size catch io.Error { reason: :missing, .. } { 0 }
  io.save(life_file, "x".repeat(life + 1))
  pace = Duration.from_ms(arguments[1].to_int() else panic("the pace is a number"))
  (when, what) = (arguments.get(life + 2) else "none").cut(':')

  var total = 0
  input = io.stdin()
  input.each_line(line => {
    (number, case_text) = line.utf8_lossy().cut(' ')
    _ = tasks.sleep(pace)
    total += case_text?.to_int() else fail io.error("case", :invalid)
    if number == when and what is some(text) {
      (mishap, amount) = parse_mishap(text)
      match mishap {
        :crash | :term => fail Exit { code: u8(amount) }
        :chatter => io.write_stdout("warning: low memory\n")
        :flood => io.write_stdout("9".repeat(100_000))
        :skip => return
        :stall => _ = tasks.sleep(24h)
        :drift => total += amount
        :repeat => io.write_stdout("{number} {total + amount}\n")
      }
    }

    io.write_stdout("{number} {total}\n")
  })

  if when == "end" and what is some(how) { linger(arguments[0], how) }
}

fn parse_mishap(text: Str) -> (Mishap, Int) {
  (name, written) = text.cut('=')
  mishap = Mishap.from_name(name) else panic("there's no mishap called {name}")
  digits = written else return (mishap, mishap.default_amount)
  (mishap, digits.to_int() else panic("the amount is a number"))
}

// With "noise", it takes ten seconds after its last answer to save a file, and then writes rubbish
// and crashes. With "summary" it first writes a long line, and with "stall" it takes a day.
fn linger(name: Str, how: Str) {
  if how == "summary" { io.write_stdout("{"x".repeat(5000)}\n") }
  _ = tasks.sleep(if how == "stall" { 24h } else { 10s })
  io.save("./{name}.closed", "")
  io.write_stdout("goodbye\n{"9".repeat(100_000)}")
  fail io.error("core", :invalid)
}

// The rest is for tests that draw how each calculator behaves over six cases.
pub type CaseNumber = Int where 1 <= it <= 6
pub type Mishaps = List<(CaseNumber, Mishap)> where it.size <= 3

pub table Pace | milliseconds: Int {
  instant      | 0
  brisk        | 700
  slow         | 20_000
}

// Give each calculator an error of its own, so that two wrong ones never agree.
pub fn behavior(pace: Pace, mishaps: Mishaps, error: Int) -> Text {
  lives = mishaps.map(((number, mishap)) => {
    if mishap.noticed is :at_vote {
      "{number}:{mishap.name}={error}"
    } else {
      "{number}:{mishap.name}"
    }
  })

  "{pace.milliseconds} {lives.join(" ")}"
}
