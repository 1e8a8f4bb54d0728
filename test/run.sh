#!/bin/sh
# Tests the built program, $PROGRAM, with real processes and signals.
set -eu
. "$(dirname "$0")/helpers.sh"

is_alive() { kill -0 "$(cat "$1")" 2> /dev/null; }
is_gone() { ! is_alive "$1"; }

# total NAME [MISHAP] answers with a running total. The mishap comes at case 2 of its first life.
cat > total <<'END'
#!/bin/sh
echo $$ > "$1.pid"
sum=0
while read -r number amount; do
  sum=$((sum + amount))
  if [ "$number" = 2 ] && [ $# = 2 ] && mkdir "$1.happened" 2> /dev/null; then
    echo "about to $2" >&2
    case $2 in
      dissent) sum=999 ;;
      crash) printf '2 2'; kill -KILL $$ ;;
      stall)
        trap '' TERM
        sleep 100 & echo $! > "$1.helper"
        setsid sleep 100 & echo $! > "$1.daemon"
        wait ;;
      freeze) kill -STOP $$ ;;
    esac
  fi
  echo "$number $sum"
done
END
chmod +x total

# Starts a run in the background, whose cases are whatever is written to descriptor 3.
start_run() {
  mkfifo "$1.cases"
  "$PROGRAM" --tolerance 0 --timeout 3s --cases "$1.cases" --out "$1" \
    "./total $1-a" "./total $1-b" "./total $1-c ${2:-}" > "$1.out" &
  runner=$!
  exec 3> "$1.cases"
}

# The mishap is reported, and the replay rebuilds the total, so the calculator can vote again.
check_recovery() {
  start_run "$1" "$1"
  printf '10\n10\n' >&3
  eventually has_rows "$1" 2
  until grep -q 'votes again' "$1/report.txt"; do
    [ "$(wc -l < "$1/journal")" -lt 300 ] || fail "$1: it never voted again"
    echo 0 >&3
    sleep 0.1
  done
  echo 10 >&3
  exec 3>&-
  expect_exit 0 wait "$runner"

  expect_line "$1/report.txt" "case 2: C $2. Offense 1 of 3, so it's restarted."
  expect_line "$1/results.csv" "$(wc -l < "$1/journal"),accepted,30,A B C,,30,30,30,10"
  expect_line "$1/C.log" "about to $1"
}

check_recovery dissent 'dissented (A: 20, B: 20, C: 999)'
check_recovery crash 'was killed by signal 9'
check_recovery freeze 'gave no answer in 3s'
check_recovery stall 'gave no answer in 3s'
is_gone stall-c.helper || fail "a stalled calculator's own child outlived it"
is_gone stall-c.daemon || fail "a child that left the calculator's session outlived it"

# No calculator outlives the runner, however that ends.
check_signal() {
  start_run "$1"
  echo 10 >&3
  eventually has_rows "$1" 1
  kill -s "$1" "$runner"
  expect_exit "$2" wait "$runner"
  for name in a b c; do eventually is_gone "$1-$name.pid"; done
  exec 3>&-
  [ ! -e "$1/results.csv" ] || fail "an unfinished run has results.csv"
}

check_signal KILL 137
check_signal TERM 143
expect_line TERM/report.txt 'UNFINISHED, as the run was interrupted: 1 case decided'

# Nobody is blamed for the time that the runner itself is paused.
start_run paused
echo 10 >&3
eventually has_rows paused 1
kill -STOP "$(cat paused-c.pid)"
echo 10 >&3
eventually has_lines paused/journal 2
sleep 0.5
kill -STOP "$runner"
kill -CONT "$(cat paused-c.pid)"
sleep 4
kill -CONT "$runner"
exec 3>&-
expect_exit 0 wait "$runner"
expect_line paused/report.txt 'C: 0 offenses'

# Nor for the time that they're all paused together, as when a container is.
start_run frozen
echo 10 >&3
eventually has_rows frozen 1
kill -STOP $(cat frozen-?.pid)
echo 10 >&3
eventually has_lines frozen/journal 2
sleep 0.2
kill -STOP "$runner"
sleep 4
kill -CONT "$runner"
sleep 0.2
kill -CONT $(cat frozen-?.pid) || fail "a calculator was killed for being paused"
exec 3>&-
expect_exit 0 wait "$runner"
expect_line frozen/results.csv '2,accepted,20,A B C,,20,20,20,10'
for name in A B C; do expect_line frozen/report.txt "$name: 0 offenses"; done

# Odd cases reach the calculators byte for byte, and stay in their own cells of the results.
printf ' a, "b" \n=1+1\n\377\n 1.50\n' > odd.cases
expect_exit 1 "$PROGRAM" --tolerance 0 --cases odd.cases --out odd cat cat 'tee odd.sent' > odd.out
printf '1  a, "b" \n2 =1+1\n3 \377\n4  1.50\n' | cmp - odd.sent
cmp odd/journal odd.sent
expect_line odd/results.csv '1,flagged,,,,"a, ""b""","a, ""b""","a, ""b"""," a, ""b"" "'
expect_line odd/results.csv '2,flagged,,,,=1+1,=1+1,=1+1,=1+1'
expect_line odd/results.csv '3,flagged,,,,�,�,�,�'
expect_line odd/results.csv '4,accepted,1.50,A B C,,1.50,1.50,1.50, 1.50'

# Whoever can read the results can read the logs. A log keeps what each life wrote.
echo 10 > one.case
crasher="sh -c 'echo oops >&2'"
for mask in 022 000 002 027 077; do
  (umask $mask; expect_exit 4 "$PROGRAM" --tolerance 0 --out $mask cat cat "$crasher" < one.case)
  [ "$(stat -c %a $mask/* | uniq)" = "$(printf %o $((0666 & ~0$mask)))" ] || fail "$(ls -l $mask)"
  printf 'oops\noops\noops\n' | cmp - $mask/C.log
done

# A read that fails isn't the end of the input. Here standard input is only open for writing.
expect_exit 3 "$PROGRAM" --tolerance 0 --out unread cat cat cat 0> unread.cases
[ ! -e unread/results.csv ] || fail "a run that couldn't read its cases has results.csv"

expect_exit 2 "$PROGRAM" --tolerance 0 --out typo cat cat ./missing < /dev/null
expect_exit 2 "$PROGRAM" --tolerance -1 --out typo cat cat cat < /dev/null
expect_exit 2 "$PROGRAM" --tolerance 0 --timeout 0s --out typo cat cat cat < /dev/null
[ ! -e typo ] || fail "a refused run made its folder"

# A folder is refused however it's given as the cases, and the corrected command can then be run.
mkdir folder
ln -s folder link
for mistake in '< folder' '< link' '< .' '< again' '--cases folder' '--cases /dev/stdin < folder'; do
  rm -rf again && mkdir again
  for out in typo again; do
    eval 'expect_exit 2 "$PROGRAM" --tolerance 0 --out $out cat cat cat' "$mistake"
  done
  [ ! -e typo ] && [ -z "$(ls -A again)" ] || fail "$mistake: a refused run wrote something"
  expect_exit 0 "$PROGRAM" --tolerance 0 --out again cat cat cat < one.case
done

# Other input isn't refused, and standard input doesn't matter if the cases come from elsewhere.
for input in '< /dev/null' '0<> one.case' '--cases one.case < folder' '--cases one.case <&-'; do
  rm -rf again
  eval 'expect_exit 0 "$PROGRAM" --tolerance 0 --out again cat cat cat' "$input"
done
