#!/bin/sh
# Tests what the built program, $PROGRAM, takes for an answer, and how it votes on answers.
set -eu
. "$(dirname "$0")/helpers.sh"

# Its arguments are its answers.
cat > says.sh <<'END'
for figure in "$@"; do
  read -r number amount || exit 0
  echo "$number $figure"
done
END

# Nobody is blamed when the middle answer agrees with two that disagree, or when no two agree.
new_run 1 'a\nb\nc\n' --offenses 1 'sh says.sh 10.00 1 5' 'sh says.sh 10.01 2 5' 'sh says.sh 10.02 3 5'
expect_summary 3 'Accepted: 1 (0 without a third vote)' 'Flagged: 2'

# Figures are compared exactly, however they're spelled.
new_run 0 'a\nb\nc\n' 'sh says.sh 1.00 1250 1.00' 'sh says.sh 1.01 1.25e3 1.00' \
  'sh says.sh 101e-2 +1250.010 1.0100000000000000001'
expect_summary 3 'C: 1 offense'

# slips.sh NAME NUMBER ERROR answers with a running total, which goes wrong at that case in one life.
cat > slips.sh <<'END'
total=0
while read -r number amount; do
  total=$((total + amount))
  if [ "$number" = "$2" ] && mkdir "$1.slipped" 2> /dev/null; then total=$((total + $3)); fi
  echo "$number $total"
done
END

# A and B disagree on case 3, so it waits for C's replay to break the tie.
new_run 0 '10\n20\n30\n' 'sh slips.sh A 3 500' 'sh slips.sh B 0 0' 'sh slips.sh C 2 70'
expect_summary 3 'A: 1 offense' 'C: 1 offense'

# Those answers can't be overwritten, or passed off as another calculator's.
expect_refusal empty '10\n' --tolerance 0.01 cat cat cat
expect_refusal --replace '10\n20\n30\n' --tolerance 0.01 --resume \
  'sh slips.sh A 3 500' cat 'sh slips.sh C 2 70'

cat > chatty.sh <<'END'
cat
echo 'All done.'
exit 7
END

cat > tab.sh <<'END'
while read -r number amount; do
  printf '%s\t%s\n' "$number" "$amount"
done
END

# Anything may follow a calculator's last answer, but a tab may not follow a case's number.
new_run 4 '10\n20\n' --offenses 1 'sh chatty.sh' cat 'sh tab.sh'
expect_summary 2 'Accepted: 2 (2 without a third vote)' 'C: 1 offense, retired'

cat > unended.sh <<'END'
read -r number amount
echo "$number $amount"
read -r number amount
printf '%s %s' "$number" "$amount"
END

# A last line with no line ending isn't an answer.
new_run 4 '10\n20\n' --offenses 1 cat 'sh unended.sh' cat
expect_summary 2 'Accepted: 2 (1 without a third vote)' 'B: 1 offense, retired'
