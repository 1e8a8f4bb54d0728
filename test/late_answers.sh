#!/bin/sh
# Runs the built program, $PROGRAM, with calculators whose output outlives them. It runs in an empty
# folder.
set -eu

fail() { echo "$*"; exit 1; }

# check CODE INPUT ARGUMENTS...: the summary to expect is on standard input.
check() {
  wanted=$1 input=$2 code=0
  shift 2
  rm -rf run
  printf "$input" | "$PROGRAM" --tolerance 0.01 --out run "$@" > summary || code=$?
  [ "$code" = "$wanted" ] || fail "$*: expected $wanted, but got $code. $(cat run/report.txt)"
  diff - summary
}

cat > late.sh <<'END'
exec > >(sleep 1; tee -a answers.log)
while read -r number amount; do
  echo "$number $amount"
done
END

check 0 '10\n20\n30\n' cat 'bash late.sh' 'bash late.sh' <<'END'
Finished: 3 cases decided
Tolerance: 0.01
Accepted: 3 (0 without a third vote)
Flagged: 0
A: 0 offenses
B: 0 offenses
C: 0 offenses
END

cat run/journal run/journal | sort > expected
sort answers.log | diff expected -
