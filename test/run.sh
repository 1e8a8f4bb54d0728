#!/bin/sh
# Tests the built program, $PROGRAM. It runs in an empty folder.
set -eu

printf '5\n7\n' | "$PROGRAM" --tolerance 0 --out run cat cat cat
printf '1 5\n2 7\n' | diff - run/journal
grep -qx '2,accepted,7,A B C,,7,7,7,7' run/results.csv
