#!/bin/sh
# Changes the file of cases under the built program, $PROGRAM. It runs in an empty folder.
set -eu

fail() { echo "$*"; exit 1; }

# The shell reads the header. A saves over the file as it starts, when only part has been read.
{ echo amount; seq 100000 299999; } > cases
{ echo new amounts; seq 700000 899999; } > newer
code=0
{
  read -r _
  "$PROGRAM" --tolerance 0 --out run 'sh -c "sleep 0.5; cp newer cases; exec cat"' cat cat
} < cases > summary || code=$?
[ $code = 3 ] && grep -q '^UNFINISHED, as the file of cases changed' summary ||
  fail "$code: $(cat summary)"
