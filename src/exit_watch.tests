fn status_line(name: Str, state: Str, threads: Int, exit_status: Int) -> Text {
  "71 ({name}) {state}{" 9".repeat(16)} {threads}{" 9".repeat(31)} {exit_status}\n"
}

test "a process has exited once all of its threads have, whatever its name" {
  name = each("bash", "a) Z (b", "\n")
  expect exit_in(status_line(name, "Z", 1, 0)) == :clean
  expect exit_in(status_line(name, "Z", 1, each(256, 9))) == :crash
  expect exit_in(status_line(name, "Z", 2, 0)) is none
  expect exit_in(status_line(name, each("R", "S", "T"), 1, each(0, 19))) is none
  expect exit_in(each("", "71 (bash) Z")) is none
}
