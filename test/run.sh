#!/bin/sh
# Tests the built program, $PROGRAM. It runs in an empty folder.
set -eu

printf 'add 5\nadd 7\n' | "$PROGRAM" --out run
printf '1 add 5\n2 add 7\n' | diff - run/journal
