#!/bin/sh
# Runs the built program, $PROGRAM, with calculators whose output outlives them.
set -eu
. "$(dirname "$0")/helpers.sh"

cat > late.sh <<'END'
exec > >(sleep 1; tee -a answers.log)
while read -r number amount; do
  echo "$number $amount"
done
END

new_run 0 '10\n20\n30\n' cat 'bash late.sh' 'bash late.sh'
expect_summary 3

cat run/journal run/journal | sort > expected
sort answers.log | diff expected -

cat > short.sh <<'END'
exec > >(sleep 0.6; head -n 2; sleep 30)
while read -r number amount; do
  echo "$number $amount"
done
END

new_run 4 '10\n20\n30\n' --offenses 1 --timeout 2s cat cat 'bash short.sh'
expect_summary 3 'Accepted: 3 (1 without a third vote)' 'C: 1 offense, retired'

cat > leaves_helper.sh <<'END'
read -r number amount
echo "$number $amount"
sleep 30 &
exit 1
END

new_run 4 '10\n20\n30\n' --offenses 1 cat cat 'sh leaves_helper.sh'
expect_summary 3 'Accepted: 3 (2 without a third vote)' 'C: 1 offense, retired'

# lingering.sh COUNT ENDING HELPER answers two cases itself. Its filter then passes on COUNT more,
# a second apart. It also starts a helper, which holds its output open or doesn't.
cat > lingering.sh <<'END'
read -r _
head -n 2 ../journal
case $3 in
  holding) setsid sleep 100 & echo $! >> pids ;;
  silent) setsid sleep 100 > /dev/null & echo $! >> pids ;;
esac
exec > >(echo $BASHPID >> pids; for _ in $(seq "$1"); do read -r line; sleep 1; echo "$line"; done)
tail -n +3 ../journal
until [ -s pids ]; do sleep 0.01; done
eval "$2"
END

seq 6 > cases
awk '{ print NR, $0 }' cases > journal

# An exit with code 0 loses no answer, and any other waits for none. Nothing waits for a helper
# except an answer that may yet come, and no helper outlives the run.
check_lingering() {
  count=$1 ending=$2 helper=$3 folder=$(mktemp -d ./lingering.XXXXXX)
  cd "$folder"
  case $ending,$count,$helper in
    'exit 0',4,*) votes=6 offense= ;;
    'exit 0',*,holding) votes=$((2 + count)) offense='gave no answer in 3s' ;;
    'exit 0',*) votes=$((2 + count)) offense='exited with code 0' ;;
    'exit 1',*) votes=2 offense='exited with code 1' ;;
    *) votes=2 offense='was killed by signal 15' ;;
  esac

  # The timeout is shorter than the four late answers take together.
  case $offense in gave*) timeout=3s ;; '') timeout=3500ms ;; *) timeout=60s ;; esac
  timeout 20 "$PROGRAM" --tolerance 0 --out run --cases ../cases --offenses 1 --timeout $timeout \
    cat cat "bash ../lingering.sh $count '$ending' $helper" > summary || [ $? = 4 ] ||
    fail "$*: it didn't finish"

  if [ -n "$offense" ]; then
    echo "case $((votes + 1)): C $offense. Offense 1 of 1, so it's retired."
  fi | cat - summary | diff - run/report.txt > differences &&
    [ "$(grep -c ',A B C,' run/results.csv)" = $votes ] || fail "$*: $(cat run/report.txt)"

  for pid in $(cat pids); do
    if kill -0 "$pid" 2> /dev/null; then fail "$*: something that it started outlived the run"; fi
  done
}

checks=
for count in 0 2 4; do
  for ending in 'exit 0' 'exit 1' 'kill $$'; do
    for helper in none holding silent; do
      check_lingering $count "$ending" $helper &
      checks="$checks $!"
    done
  done
done

failures=0
for pid in $checks; do wait "$pid" || failures=$((failures + 1)); done
[ $failures = 0 ] || fail "$failures of the calculators were treated wrongly"

# Nor does the end of a run wait for a helper, once the calculator itself has exited.
rm -rf run
timeout 20 "$PROGRAM" --tolerance 0 --out run --cases cases cat cat 'sh -c "sleep 100 & exec cat"' > summary
