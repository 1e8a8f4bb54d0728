#!/bin/sh
# Changes the file of cases under the built program, $PROGRAM.
set -eu
. "$(dirname "$0")/helpers.sh"

# The shell reads the header. A saves over the file as it starts, when only part has been read.
{ echo amount; seq 100000 299999; } > cases
{ echo new amounts; seq 700000 899999; } > newer
code=0
{
  read -r _
  "$PROGRAM" --tolerance 0 --out run 'sh -c "sleep 0.5; cp newer cases; exec cat"' cat cat
} < cases > summary || code=$?
[ $code = 3 ] && grep -q '^UNFINISHED, as the file of cases changed' summary ||
  fail "$code: $(cat summary)"

run() {
  "$PROGRAM" --tolerance 0 --out run "$@" "sh -c 'sleep 0.1; $change; exec cat'" cat cat
}

# However the file is given, the run finishes just if it's unchanged, and then with the cases from
# `first` on. A file that only gets another name, or loses its own, hasn't changed.
check_changes() {
  first=$1 way=$2
  for change in 'echo 9 >> cases' 'echo 9 > cases' ': > cases' 'echo 9 1<> cases' 'touch cases' \
    true 'mv newer cases' 'mv cases older' 'rm cases'; do
    rm -rf run
    seq 100000 100009 | tee newer > cases
    seq "$first" 100009 | awk '{ print NR, $0 }' > expected
    code=0
    eval "$way" > summary || code=$?
    case $change in
      true | mv* | rm*) [ $code = 0 ] && cmp expected run/journal ;;
      *) [ $code = 3 ] && grep -q '^UNFINISHED, as the file of cases changed' summary ;;
    esac || fail "$way, and then $change: $code, $(cat summary)"
  done
}

check_changes 100000 'run --cases cases'
check_changes 100000 'run < cases'
check_changes 100000 'run --cases /dev/stdin < cases'
check_changes 100000 'run --cases /dev/fd/3 3< cases'
check_changes 100000 'run <> cases'
check_changes 100001 '{ read -r _; run; } < cases'
check_changes 100001 '{ read -r _; run --resume; } <> cases'
check_changes 100009 '{ head -c 63 > /dev/null; run; } < cases'
