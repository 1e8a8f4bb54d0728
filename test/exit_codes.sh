#!/bin/sh
# Tests the exit code that a scheduler sees from the built program, $PROGRAM, and the summary.
set -eu
. "$(dirname "$0")/helpers.sh"

new_run 4 '10\n20\n30\n' cat cat false
expect_summary 3 'Accepted: 3 (3 without a third vote)' 'C: 3 offenses, retired'

new_run 4 '10\n20\n30\n' --offenses 1 'sh wrong_at.sh 3' cat cat
expect_summary 3 'A: 1 offense, retired'

new_run 0 '10\n20\n30\n' --offenses 2 'sh wrong_at.sh 3' cat cat
expect_summary 3 'A: 1 offense'

new_run 1 '10\nNaN\n' cat false cat
expect_summary 2 'Accepted: 1 (1 without a third vote)' 'Flagged: 1' 'B: 3 offenses, retired'

echo 10 > cases.txt
new_run 3 '' --cases cases.txt cat false false
expect_summary 0 'UNFINISHED, as two calculators were retired' 'B: 3 offenses, retired' \
  'C: 3 offenses, retired'

printf '10\r20\r30\r' > cases.txt
new_run 0 '' --cases cases.txt cat cat cat
expect_summary 3

new_run 0 '\357\273\27710\r\n\r20\n\r\n30\r\r\n40\r50' cat cat cat
expect_summary 5

new_run 2 '10\n' cat cat ./missing
[ ! -s summary ]
grep -q missing errors

# Descriptor 5 is a pipe whose reader has gone.
mkfifo pipe
exec 4<> pipe 5> pipe 4<&-

# check_lost_output CODE CASE A B C: the code is the same wherever the summary and the errors go.
check_lost_output() {
  expected=$1
  echo "$2" > cases.txt
  shift 2
  for output in '> /dev/full' '>&-' '>&5' '1< cases.txt'; do
    for errors in '2> errors' '2> /dev/full' '2>&-' '2>&5'; do
      rm -rf run
      code=0
      (eval 'exec "$PROGRAM" --tolerance 0 --out run "$@" < cases.txt' "$output $errors") || code=$?
      [ "$code" = "$expected" ] || fail "$* $output $errors: expected $expected, but got $code"
      grep -q '^Flagged: ' run/report.txt || fail "$* $output $errors: the report has no summary"
    done

    [ "$(wc -l < errors)" = 1 ] && grep -q "couldn't print the summary" errors ||
      fail "$* $output: expected one line about the summary, but got: $(cat errors)"
  done
}

check_lost_output 0 10 cat cat cat
check_lost_output 1 NaN cat cat cat
check_lost_output 3 10 cat false false
check_lost_output 4 10 cat cat false
