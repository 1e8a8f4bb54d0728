#!/bin/sh
# Tests the exit code that a scheduler sees from the built program, $PROGRAM, and the summary.
set -eu

fail() { echo "$*"; exit 1; }

# check CODE INPUT ARGUMENTS... runs it in a new folder. The summary to expect is on standard input.
check() {
  expected=$1 input=$2
  shift 2
  rm -rf run
  code=0
  printf "$input" | "$PROGRAM" --tolerance 0.01 --out run "$@" > summary || code=$?
  [ "$code" = "$expected" ] || fail "$*: expected exit code $expected, but got $code"
  diff - summary
}

check 4 '10\n20\n30\n' cat cat false <<'END'
Finished: 3 cases decided
Tolerance: 0.01
Accepted: 3 (3 without a third vote)
Flagged: 0
A: 0 offenses
B: 0 offenses
C: 3 offenses, retired
END

cat > wrong.sh <<'END'
while read -r number amount; do
  if [ "$number" = 3 ]; then amount=99; fi
  echo "$number $amount"
done
END

check 4 '10\n20\n30\n' --offenses 1 'sh wrong.sh' cat cat <<'END'
Finished: 3 cases decided
Tolerance: 0.01
Accepted: 3 (0 without a third vote)
Flagged: 0
A: 1 offense, retired
B: 0 offenses
C: 0 offenses
END

check 0 '10\n20\n30\n' --offenses 2 'sh wrong.sh' cat cat <<'END'
Finished: 3 cases decided
Tolerance: 0.01
Accepted: 3 (0 without a third vote)
Flagged: 0
A: 1 offense
B: 0 offenses
C: 0 offenses
END

check 1 '10\nNaN\n' cat false cat <<'END'
Finished: 2 cases decided
Tolerance: 0.01
Accepted: 1 (1 without a third vote)
Flagged: 1
A: 0 offenses
B: 3 offenses, retired
C: 0 offenses
END

echo 10 > cases.txt
check 3 '' --cases cases.txt cat false false <<'END'
UNFINISHED, as two calculators were retired: 0 cases decided
Tolerance: 0.01
Accepted: 0 (0 without a third vote)
Flagged: 0
A: 0 offenses
B: 3 offenses, retired
C: 3 offenses, retired
END

printf '10\r20\r30\r' > cases.txt
check 0 '' --cases cases.txt cat cat cat <<'END'
Finished: 3 cases decided
Tolerance: 0.01
Accepted: 3 (0 without a third vote)
Flagged: 0
A: 0 offenses
B: 0 offenses
C: 0 offenses
END

check 0 '\357\273\27710\r\n\r20\n\r\n30\r\r\n40\r50' cat cat cat <<'END'
Finished: 5 cases decided
Tolerance: 0.01
Accepted: 5 (0 without a third vote)
Flagged: 0
A: 0 offenses
B: 0 offenses
C: 0 offenses
END
