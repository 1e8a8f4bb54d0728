#!/bin/sh
# Runs many cases, and a very long one, through the built program, $PROGRAM.
set -eu

# cat answers each case with the case itself. C is wrong once, so it has a long journal to replay.
count=500000
seq $count > cases
"$PROGRAM" --tolerance 0 --out many cat cat "sed 's/^250000 .*/250000 0/'" < cases > summary
grep -qx 'C: 1 offense' summary
awk '{ print $1 ",accepted," $1 "," $1 }' cases > expected
tail -n +2 many/results.csv | cut -d, -f1-3,9 | cmp - expected

# With CR line endings, a pipe gives the same journal.
tr '\n' '\r' < cases | "$PROGRAM" --tolerance 0 --out mac cat cat cat > summary
cmp mac/journal many/journal

# C is slow to start, and notes how many cases have been read by then. The rest have to wait.
late="sh -c 'sleep 2; wc -l < slow/journal > backlog; exec cat'"
head -100000 cases | "$PROGRAM" --tolerance 0 --out slow cat cat "$late" > summary
grep -qxF 'Accepted: 100000 (0 without a third vote)' summary
[ "$(cat backlog)" -lt 20000 ]

# A stops at the last case, while C is still far behind. That's no offense.
seq 11000 > cases
"$PROGRAM" --tolerance 0 --out early "sed -u '/^11000 /q'" cat "sh -c 'sleep 2; exec cat'" < cases > summary
grep -qx 'A: 0 offenses' summary

# The file on standard input is written over mid-run. None of its new cases may be mixed in.
seq 100000 199999 > cases
overwriter="sh -c 'seq 5000000 5099999 1<> cases; exec cat'"
code=0
"$PROGRAM" --tolerance 0 --out mixed cat cat "$overwriter" < cases > summary || code=$?
[ $code = 3 ]
grep -q '^UNFINISHED, as the file of cases changed' summary
[ "$(grep -cv ' 1.....$' mixed/journal)" = 0 ]

{ head -c 20000000 /dev/zero | tr '\0' x; printf '\nxyz\n'; } > cases
length="sh -c 'cut -c1-5 | sed \"s/ .*/ 7/\"'"
"$PROGRAM" --tolerance 0 --cases cases --out long "$length" "$length" "$length" > summary
cut -d' ' -f2 long/journal | cmp - cases
tail -n +2 long/results.csv | cut -d, -f9 | cmp - cases
