# What the scripts here share. Each starts in an empty folder, with the built program in $PROGRAM.

fail() { echo "$*" >&2; exit 1; }

# has_lines FILE COUNT, and has_rows FOLDER COUNT: whether there are at least that many so far.
has_lines() { [ -f "$1" ] && [ "$(wc -l < "$1")" -ge "$2" ]; }
has_rows() { has_lines "$1/results.partial.csv" $(($2 + 1)); }

# eventually COMMAND...: waits for the command to succeed.
eventually() {
  for _ in $(seq 300); do
    if "$@"; then return; fi
    sleep 0.1
  done
  fail "gave up waiting for: $*"
}

# expect_line FILE LINE
expect_line() { grep -qxF -- "$2" "$1" || fail "expected '$2' in $1, but got: $(cat "$1")"; }

# expect_exit CODE COMMAND...
expect_exit() {
  wanted=$1 code=0
  shift
  "$@" || code=$?
  [ "$code" = "$wanted" ] || fail "$*: expected exit code $wanted, but got $code"
}

# run_again CODE INPUT ARGUMENTS...: runs the program on the folder `run`, and expects that exit code.
# INPUT is as for printf. What the program writes is left in the files `summary` and `errors`.
run_again() {
  wanted=$1 input=$2 code=0
  shift 2
  printf "$input" | "$PROGRAM" --out run "$@" > summary 2> errors || code=$?
  [ "$code" = "$wanted" ] ||
    fail "$*: expected exit code $wanted, but got $code. $(cat errors run/report.txt)"
}

# new_run CODE INPUT ARGUMENTS...: the same in a new folder, with a tolerance of 0.01.
new_run() {
  rm -rf run
  run_again "$@" --tolerance 0.01
}

# expect_summary COUNT LINE...: compares the whole of `summary` with that of a run that accepted COUNT
# cases on three votes, with no offenses. Each LINE takes the place of the usual one of its kind. For
# an unfinished run, one of them is the headline up to its colon.
expect_summary() (
  ending=Finished decided="$1 cases" accepted="Accepted: $1 (0 without a third vote)"
  flagged='Flagged: 0' a='A: 0 offenses' b='B: 0 offenses' c='C: 0 offenses' earlier=
  if [ "$1" = 1 ]; then decided='1 case'; fi
  shift
  for line in "$@"; do
    case $line in
      UNFINISHED*) ending=$line ;;
      Accepted:*) accepted=$line ;;
      Flagged:*) flagged=$line ;;
      A:*) a=$line ;;
      B:*) b=$line ;;
      C:*) c=$line ;;
      Earlier*) earlier="$earlier$line\n" ;;
      *) fail "no summary has the line '$line'" ;;
    esac
  done

  {
    printf '%s\n' "$ending: $decided decided" 'Tolerance: 0.01' "$accepted" "$flagged" "$a" "$b" "$c"
    printf "$earlier"
  } | diff - summary
)

# Tells whether anything in the folder `run` has been touched.
snapshot() { stat -c '%n %i %y' run run/*; cksum run/*; }

# expect_refusal REASON INPUT ARGUMENTS...: as run_again, but nothing may be printed or changed.
expect_refusal() {
  reason=$1 before=$(snapshot)
  shift
  run_again 2 "$@"
  [ ! -s summary ] && grep -q -e "$reason" errors || fail "$*: $(cat summary errors)"
  [ "$(snapshot)" = "$before" ] || fail "$*: a refused run changed the folder"
}

# `sh wrong_at.sh NUMBER...` is a calculator. Like cat, it answers each case with the case itself,
# but it answers these ones with 99.
cat > wrong_at.sh <<'END'
while read -r number amount; do
  for bad in "$@"; do
    if [ "$number" = "$bad" ]; then amount=99; fi
  done
  echo "$number $amount"
done
END
