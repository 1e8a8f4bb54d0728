#!/bin/sh
# Tests --forgive in the built program, $PROGRAM.
set -eu
. "$(dirname "$0")/helpers.sh"

cat > slow.sh <<'END'
while read -r number amount; do
  sleep 0.4
  echo "$number $amount"
done
END

new_run 0 '10\n20\n30\n40\n50\n60\n' --offenses 2 --forgive 2 'sh slow.sh' 'sh slow.sh' 'sh wrong_at.sh 1 4'
expect_summary 6 'C: 2 offenses, 2 forgiven'

new_run 4 '10\n20\n30\n40\n50\n60\n' --offenses 2 'sh slow.sh' 'sh slow.sh' 'sh wrong_at.sh 1 4'
expect_summary 6 'Accepted: 6 (2 without a third vote)' 'C: 2 offenses, retired'

new_run 4 '10\n20\n30\n40\n' --offenses 2 --forgive 3 'sh slow.sh' 'sh slow.sh' 'sh wrong_at.sh 1 2'
expect_summary 4 'Accepted: 4 (2 without a third vote)' 'C: 2 offenses, retired'

new_run 1 '10\nNaN\n30\n40\n' --offenses 2 --forgive 2 'sh slow.sh' 'sh slow.sh' 'sh wrong_at.sh 1 4'
expect_summary 4 'Accepted: 3 (0 without a third vote)' 'Flagged: 1' 'C: 2 offenses, 1 forgiven'

new_run 0 '10\n20\n30\n40\n50\n60\n70\n' --forgive 5 'sh slow.sh' 'sh slow.sh' 'sh wrong_at.sh 1 2'
expect_summary 7 'C: 2 offenses, 2 forgiven'

new_run 2 '10\n' --forgive 0 cat cat cat
[ ! -s summary ]
grep -q -e --forgive errors

cat > crashes_at_5.sh <<'END'
if [ -e started ]; then exit 1; fi
: > started
while read -r number amount; do
  sleep 0.4
  if [ "$number" = 5 ]; then exit 1; fi
  echo "$number $amount"
done
END

cat > two_lives.sh <<'END'
echo life >> lives
if [ "$(wc -l < lives)" -gt 2 ]; then exit 1; fi
exec sh wrong_at.sh 1 4
END

new_run 3 '10\n20\n30\n40\n50\n' --offenses 2 --forgive 2 'sh slow.sh' 'sh crashes_at_5.sh' 'sh two_lives.sh'
expect_summary 4 'UNFINISHED, as two calculators were retired' 'B: 2 offenses, retired' \
  'C: 3 offenses, 1 forgiven, retired'

run_again 4 '10\n20\n30\n40\n50\n' --tolerance 0.01 --offenses 2 --resume --replace B,C 'sh slow.sh' cat cat
expect_summary 5 'Earlier B, replaced at case 5: 2 offenses, retired' \
  'Earlier C, replaced at case 5: 3 offenses, 1 forgiven, retired'

# C's second offense is still waiting on forgiveness when the other two are retired.
cat > breaks.sh <<'END'
while read -r number amount; do
  sleep 0.4
  if [ "$number" = 3 ]; then exit 1; fi
  echo "$number $amount"
done
END

cat > ahead.sh <<'END'
echo life >> ahead.lives
case $(wc -l < ahead.lives) in
  1) exit 1 ;;
  2) exec head -n 8 ;;
  *) exec cat ;;
esac
END

new_run 3 '10\n20\n30\n40\n50\n60\n70\n80\n90\n100\n' --offenses 2 --forgive 5 'sh breaks.sh' 'sh breaks.sh' 'sh ahead.sh'
expect_summary 2 'UNFINISHED, as two calculators were retired' 'A: 2 offenses, retired' \
  'B: 2 offenses, retired' 'C: 1 offense'

run_again 4 '10\n20\n30\n40\n50\n60\n70\n80\n90\n100\n' --tolerance 0.01 --offenses 2 --forgive 5 --resume --replace A,B cat cat 'sh ahead.sh'
expect_summary 10 'C: 1 offense, 1 forgiven' 'Earlier A, replaced at case 3: 2 offenses, retired' \
  'Earlier B, replaced at case 3: 2 offenses, retired'

# In a long run, C crashes once every 5,000 cases, at first while it's far ahead of A. The others
# reject the cases that C crashes on, so that those wait for C's replay.
cat > flaky.sh <<'END'
echo life >> flaky.lives
exec sed -u "$(($(wc -l < flaky.lives) * 5000))q"
END

cat > rejects.sh <<'END'
exec sed -u '/^[0-9]*[05]001 /s/ .*/ NaN/'
END

code=0
seq 49000 | "$PROGRAM" --tolerance 0 --out long --offenses 2 --forgive 1000 \
  "sh -c 'sleep 1; exec sh rejects.sh'" 'sh rejects.sh' 'sh flaky.sh' > summary || code=$?
[ $code = 1 ] && grep -qx 'C: 9 offenses, 9 forgiven' summary || fail "$code: $(cat summary)"
grep -qx 'case 46000: C is forgiven 1 offense.' long/report.txt
