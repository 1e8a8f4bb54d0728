#!/bin/sh
# Tests --resume and --replace in the built program, $PROGRAM.
set -eu
. "$(dirname "$0")/helpers.sh"

cat > crashes_at_3.sh <<'END'
while read -r number amount; do
  if [ "$number" = 3 ]; then exit 1; fi
  echo "$number $amount"
done
END

new_run 3 '10\n20\n30\n40\n' --resume cat 'sh crashes_at_3.sh' 'sh crashes_at_3.sh'
expect_summary 2 'UNFINISHED, as two calculators were retired' 'B: 3 offenses, retired' \
  'C: 3 offenses, retired'

expect_refusal 'case 2' '10\n21\n30\n40\n' --tolerance 0.01 --resume --replace B,C cat cat cat

expect_refusal 'tolerance' '10\n20\n30\n40\n' --tolerance 0.02 --resume --replace B,C cat cat cat

run_again 4 '10\r\n\r\n20\r30\n40\n50\n' \
  --tolerance 0.010 --resume --replace B --timeout 5s cat cat 'sh crashes_at_3.sh'
expect_summary 5 'Accepted: 5 (3 without a third vote)' 'C: 3 offenses, retired' \
  'Earlier B, replaced at case 3: 3 offenses, retired'

run_again 4 '10\n20\n30\n40\n50\n' --tolerance 0.01 --resume cat cat 'sh crashes_at_3.sh'
expect_summary 5 'Accepted: 5 (3 without a third vote)' 'C: 3 offenses, retired' \
  'Earlier B, replaced at case 3: 3 offenses, retired'

expect_refusal 'case 6' '10\n20\n30\n40\n50\n60\n' --tolerance 0.01 --resume cat cat 'sh crashes_at_3.sh'

cat > known.sh <<'END'
for figure in 10 NaN 40 80; do
  read -r number amount || exit 0
  echo "$number $figure"
done
END

cat > total.sh <<'END'
total=0
while read -r number amount; do
  sleep "$1"
  case "$amount" in
    unknown) echo "$number NaN" ;;
    *[!0-9]*) exit 1 ;;
    *) total=$((total + amount)); echo "$number $total" ;;
  esac
done
END

new_run 3 '10\nunknown\n3O\n40\n' --offenses 1 'sh known.sh' 'sh total.sh 0' 'sh total.sh 0.2'
expect_summary 2 'UNFINISHED, as two calculators were retired' \
  'Accepted: 1 (0 without a third vote)' 'Flagged: 1' 'B: 1 offense, retired' \
  'C: 1 offense, retired'

run_again 1 '10\nunknown\n30\n40\n' \
  --tolerance 0.01 --resume --offenses 1 --replace C,B 'sh known.sh' 'sh total.sh 0' 'sh total.sh 0.2'
expect_summary 4 'Accepted: 3 (0 without a third vote)' 'Flagged: 1' \
  'Earlier B, replaced at case 3: 1 offense, retired' \
  'Earlier C, replaced at case 3: 1 offense, retired'

# A finished run needs none of its programs, and an unfinished one doesn't need a retired one's.
rm -r run
ln -s "$(command -v sh)" gone
printf '10\n' | expect_exit 3 "$PROGRAM" --tolerance 0 --out run cat false './gone -c :' > summary
rm gone
for replace in '--replace B' ''; do
  printf '10\n' | expect_exit 4 "$PROGRAM" --tolerance 0 --out run --resume $replace cat cat './gone -c :'
done > summary

# The rest use three calculators that note their process ids, and are retired at their first offense.
echo 'echo $$ > "$1.pid"; echo started >&2; exec cat' > echo.sh
set -- --tolerance 0 --offenses 1 --resume 'sh echo.sh a' 'sh echo.sh b' 'sh echo.sh c'
mkfifo pipe

# Starts a run that decides two cases, and then waits for more on descriptor 3.
start_run() {
  rm -r run
  "$PROGRAM" --out run "$@" < pipe > stopped &
  runner=$!
  exec 3> pipe
  printf '10\n20\n' >&3
  eventually has_rows run 2
}

finish_run() {
  exec 3>&-
  printf '10\n20\n30\n' | expect_exit 0 "$PROGRAM" --out run "$@" > summary
  { cat stopped; echo 'Resumed at case 3.'; cat summary; } | diff - run/report.txt
  printf 'started\nstarted\n' | diff - run/A.log
}

start_run "$@"
expect_refusal 'another run' '10\n20\n' "$@"
sleep 10  # Older work than this has to outlast a SIGKILL.
kill -KILL $(cat ?.pid) $runner
expect_exit 137 wait $runner
finish_run "$@"

# A shutdown reaches the calculators first.
start_run "$@"
kill -TERM $(cat ?.pid) $runner
expect_exit 143 wait $runner

# Input that can't be read, or a signal while the cases are compared, changes nothing.
before=$(snapshot)
expect_exit 3 "$PROGRAM" --out run "$@" <&-
expect_exit 3 "$PROGRAM" --out run "$@" 0> write-only
expect_exit 124 timeout 1 "$PROGRAM" --out run "$@" < pipe
[ "$(snapshot)" = "$before" ] || fail "a resume that didn't get its cases changed the folder"
finish_run "$@"

rm -r run
expect_exit 3 "$PROGRAM" --out run "$@" <&-
echo 10 | expect_exit 0 "$PROGRAM" --out run "$@" > summary

# A write fails partway through a row of a long run. A later resume has many cases to compare.
rm -r run
seq 300000 > cases
(trap '' XFSZ; ulimit -f 1000; expect_exit 3 "$PROGRAM" --out run "$@" < cases)
"$PROGRAM" --out run "$@" < pipe > stopped &
runner=$!
exec 3> pipe
head -200001 cases >&3
eventually has_rows run 200001
kill -TERM $runner
expect_exit 143 wait $runner
exec 3>&-
for out in run unbroken; do "$PROGRAM" --out $out "$@" < cases > $out.summary; done
grep -qx 'Resumed at case 200002.' run/report.txt
for file in /journal /results.csv .summary; do cmp run$file unbroken$file; done

# Whoever kills two calculators has a quarter of a second to kill the runner, before that's saved.
rm -r run
killed='sh -c "kill -KILL \$\$"'
start=$(date +%s%3N)
echo 10 | expect_exit 3 "$PROGRAM" --tolerance 0 --offenses 1 --out run cat "$killed" "$killed" > summary
[ $(($(date +%s%3N) - start)) -ge 250 ] || fail "a SIGKILL was saved as an offense at once"
grep -q 'B was killed by signal 9' run/report.txt
