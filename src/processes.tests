import clock { FakeRandom }
import exec { FakeExec, FakeStreams, Script, Scripts }
import net
import system { Disks, FakeDisk }
import ./journal { empty_journal }

with Fs, Disk, Disks, FileInfo, FileControl = FakeDisk.new(),
  Exec, Scripts = FakeExec.new(),
  Net = FakeStreams.new(),
  Random = FakeRandom.new()

fn Processes.start_script(edit self, script: Script) {
  Exec.register_once("reserves", script)
  @start(:a, CommandLine.read("reserves --basis 'best estimate'") else panic("it's valid"), "a.log")
}

// Feeds calculator A the journal until it's gone, and returns the lines that it wrote.
fn Processes.run_to_end(edit self, journal: Journal) -> List<Text> {
  var lines = List<Text>()
  while not @is_stopped(:a) {
    @feed(journal, is_complete: true)
    @wait()
    while @next() is some((_, event)) {
      if event is :line(line) { lines.push(line.utf8_lossy()) }
    }
  }

  lines
}

test "each life of a calculator is fed the whole journal" {
  var journal = empty_journal(), processes = Processes.new()
  journal.append([copy "x".repeat(300_000).bytes, copy "y".bytes])
  for life in 0..2 {
    processes.start_script(Script { steps: [:read_to_end] })
    _ = processes.run_to_end(journal)
    expect Exec.stdin_of(life) == "1 {"x".repeat(300_000)}\n2 y\n"
  }

  expect Exec.calls[0] == ["reserves", "--basis", "best estimate"]
}

test "a line may come in pieces, but one that's never ended is dropped" {
  var processes = Processes.new()
  processes.start_script(Script { steps: [:stdout("1 12"), :sleep(1s), :stdout("50\n2 12")] })
  expect processes.run_to_end(empty_journal()) == ["1 1250"]
}

test "a line may have 4,096 bytes with its ending, and no more" {
  var processes = Processes.new()
  longest = "9".repeat(4095)
  processes.start_script(Script { steps: [:stdout("{longest}\n{longest}9\n3 30\n")] })
  expect processes.run_to_end(empty_journal()) == [longest]
}

test "what follows a line that's too long is dropped, and doesn't fill memory" {
  var processes = Processes.new()
  processes.start_script(Script {
    steps: [:stdout("9".repeat(5000)), :sleep(1s), :stdout("\n2 20\n"), :sleep(1h)],
  })

  processes.wait()
  expect processes.next() == (:a, :line_too_long)
  processes.wait()
  expect processes.next() is none and processes.current[0].unread.is_empty()
  expect processes.is_running(:a)
}

test "a long journal isn't loaded into memory for a calculator that isn't reading" {
  var journal = empty_journal(), processes = Processes.new()
  journal.append([copy "x".repeat(2_000_000).bytes])
  processes.start_script(Script { steps: [:sleep(1h)] })
  processes.feed(journal, is_complete: true)
  expect 0 < processes.current[0].fed_bytes < 500_000
}

test "nothing more is heard from a process once it's killed" {
  var processes = Processes.new()
  processes.start_script(Script { steps: [:stdout("1 10\n2 20\n"), :sleep(1h)] })
  processes.wait()
  expect processes.next() is some((:a, :line(_)))
  processes.kill(:a)
  expect processes.run_to_end(empty_journal()) == []
  expect Exec.signals.has(:kill)
}

test "nothing that follows a line that's put off is lost, or comes before it" {
  var processes = Processes.new()
  processes.start_script(Script { steps: [:stdout("1 10\n2 20\n"), :sleep(1s), :stdout("3 30\n")] })
  processes.wait()
  some((_, :line(line))) = processes.next() else panic("it has written a line")
  processes.put_off(:a, line)
  tasks.limit_waits(
    each(500ms, 1m),
    () => while not tasks.is_canceled() {
      processes.wait()
      expect processes.next() is none
    },
  )

  expect not processes.is_stopped(:a) and processes.take_up(:a) == line
  expect tasks.limit_waits(1m, () => processes.run_to_end(empty_journal())) == ["2 20", "3 30"]
}

test "a command line needs a program, and closed quotes" {
  expect CommandLine.read(each("", "  ", "reserves 'best")) is none
}
