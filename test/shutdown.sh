#!/bin/sh
# A shutdown reaches the calculators just before the built program, $PROGRAM.
set -eu
. "$(dirname "$0")/helpers.sh"

# Its argument is what it does at SIGTERM.
cat > polite.sh <<'END'
echo $$ >> pids
trap "$1" TERM
while read -r number amount; do
  sleep 0.2 > /dev/null &
  wait
  echo "$number $amount"
done
END

# check_shutdown SIGNAL TRAP
check_shutdown() {
  signal=$1 calculator="sh polite.sh '$2'"
  set -- --tolerance 0 --out run --cases cases --offenses 1 "$calculator" "$calculator" "$calculator"
  rm -rf run pids
  "$PROGRAM" "$@" > summary &
  runner=$!
  until has_rows run 1; do
    kill -0 $runner
    sleep 0.05
  done

  kill -s "$signal" $(cat pids)
  sleep 0.05
  kill $runner || true
  wait $runner || true
  grep -q 'as the run was interrupted' summary && [ "$(grep -c ': 0 offenses$' summary)" = 3 ] ||
    fail "$signal, $calculator: $(cat run/report.txt)"

  "$PROGRAM" --resume "$@" > summary || fail "$signal, $calculator: $(cat run/report.txt)"
  grep -qxF 'Accepted: 6 (0 without a third vote)' summary
}

seq 6 > cases
check_shutdown TERM 'exit 0'
check_shutdown TERM 'echo goodbye; exit 1'
check_shutdown TERM 'kill -USR1 $$'
check_shutdown KILL :
