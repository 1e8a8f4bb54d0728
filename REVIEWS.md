# Reviews

## 2027-01-07, at 3ac2394

I found two bugs, and no wrong figure, lost row or duplicate row.

### What I tried
- 309 random runs with real calculators that carry state, and that crash, stall, dissent or write stray lines.
  They had `--forgive`, and were stopped by SIGTERM or SIGKILL, resumed and replaced. Every accepted figure
  was right, and each summary's counts of flags, offenses and forgiven offenses matched the files.
- 900 signals to a whole pipeline, none of which left a run looking finished. Also nohup, a pause of every
  process, four runs at once on one folder, a limit on file size, and files edited or removed mid-run.
- Cases from slow pipes, named pipes, links, a half-read file, the run's own journal and its own summary.
  Also 3 million cases, one case of 200 MB, UTF-16, odd figures, and odd values of `--forgive` and `--timeout`.
- Calculators that close their pipes, flood their output, or leave children behind.

### Bug 1: a shutdown is counted as an offense of a calculator that exits cleanly on SIGTERM
Put this in polite.sh. It stands for any calculator that tidies up on SIGTERM, and then exits.

    trap 'exit 0' TERM
    while read n a; do sleep 0.2 & wait; echo $n $a; done

Then let a shutdown reach the calculators just before the runner, and resume:

    seq 10 > cases
    set -- --tolerance 0.01 --out run --cases cases --offenses 1 'sh polite.sh' 'sh polite.sh' 'sh polite.sh'
    tmp/main "$@" & runner=$!
    sleep 0.5
    kill $(for helper in $(pgrep -P $runner); do pgrep -P $helper; done); sleep 0.05; kill $runner
    wait; tmp/main --resume "$@"

**Right answer:** the run is interrupted with no offenses, and the resume finishes with exit code 0. README.md
says that a stop is nobody's offense, and NOTES.md allows a shutdown a quarter of a second to reach the runner.
A calculator without the `trap` line isn't blamed.

**What it did:** "case 3: A exited with code 0. Offense 1 of 1, so it's retired.", and likewise for the others.
The run and the resume both ended "UNFINISHED, as two calculators were retired", with exit code 3. With the
default `--offenses`, all three got an offense, in 10 tries of 10, even with a gap of 5 ms. One `kill` of all
four processes blamed nobody.

### Bug 2: in a fast run, a far faster calculator never catches up, and is retired despite `--forgive`
Put this in c.sh. It crashes once after each of three cases that are far apart. It answers all 3 million
cases in 0.05 s, where A and B each need 2.5 s.

    echo >> lives
    case $(wc -l < lives) in 1) n=100000;; 2) n=1000000;; 3) n=2000000;; *) exec cat;; esac
    exec head -n $n

Then run:

    seq 3000000 > cases; echo '{print $1,$2; fflush()}' > e.awk
    tmp/main --tolerance 0 --out run --cases cases --forgive 10 'awk -f e.awk' 'awk -f e.awk' 'sh c.sh'

**Right answer:** C catches up and votes after each crash, and the run ends with "C: 3 offenses, 3 forgiven"
and exit code 0. SPEC.md has a replayed calculator vote again, and NOTES.md only excuses one that's no faster
than the others. C is 50 times faster, and needs a few milliseconds for its first replay.

**What it did:** C never voted after case 100,000. The run ended with "Accepted: 3000000 (2900000 without a
third vote)", "C: 3 offenses, retired" and exit code 4, in 4 tries of 4. With only the first crash, C still
never voted again, and the exit code was 0. I only saw this in runs of about 800,000 cases a second. With A
and B slowed to 450,000, it gave the right answer.

### For the owner to decide
README.md or NOTES.md names each of these, and each could hurt a user.

1. **`--forgive` does nothing for a calculator that's as fast as the others** (open question 1). Three took
   2 ms a case, and C crashed once at each of cases 500, 1,500 and 2,500. With `--forgive 10`, it never caught
   up, and was retired. That's the very night that the ticket describes. Even one crash leaves the rest of
   such a run with two votes.
2. **Stopping a run can retire a calculator for good** (open question 2). With `--offenses 2 --forgive 10`,
   a fast C crashed once at case 1 and once at case 15. Left alone, the run exits with 0. After SIGTERM at
   case 3, C is retired, and the resumed run exits with 4. After SIGKILL, the second offense vanishes instead.
3. **Input that's cut short finishes the run, and that can't be undone.** A pipe that ended in the middle of
   `12345` had `12` valued and accepted, and a resume with the whole input was refused. Likewise, a run that
   had stopped at case 1 was resumed without `--cases` and with empty standard input, as a scheduler gives.
   It said "Finished: 0 cases decided", and can't be resumed again.
4. **One bad case can retire sound calculators.** All three crashed on a mistyped case, and within a moment
   two were retired. Correcting the case doesn't bring them back, so `--replace` is needed, and the run can
   never exit with 0.
5. **A case such as `=1+1` is copied into results.csv as it is,** and a spreadsheet may run it.
