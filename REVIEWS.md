# Reviews

## 2027-01-07, at 3ac2394

I found two bugs, and no wrong figure, lost row or duplicate row.

### What I tried
- 309 random runs with real calculators that carry state, and that crash, stall, dissent or write stray lines.
  They had `--forgive`, and were stopped by SIGTERM or SIGKILL, resumed and replaced. Every accepted figure
  was right, and each summary's counts of flags, offenses and forgiven offenses matched the files.
- 900 signals to a whole pipeline, none of which left a run looking finished. Also nohup, a pause of every
  process, four runs at once on one folder, a limit on file size, and files edited or removed mid-run.
- Cases from slow pipes, named pipes, links, a half-read file, the run's own journal and its own summary.
  Also 3 million cases, one case of 200 MB, UTF-16, odd figures, and odd values of `--forgive` and `--timeout`.
- Calculators that close their pipes, flood their output, or leave children behind.

### Bug 1: a shutdown is counted as an offense of a calculator that exits cleanly on SIGTERM
Put this in polite.sh. It stands for any calculator that tidies up on SIGTERM, and then exits.

    trap 'exit 0' TERM
    while read n a; do sleep 0.2 & wait; echo $n $a; done

Then let a shutdown reach the calculators just before the runner, and resume:

    seq 10 > cases
    set -- --tolerance 0.01 --out run --cases cases --offenses 1 'sh polite.sh' 'sh polite.sh' 'sh polite.sh'
    tmp/main "$@" & runner=$!
    sleep 0.5
    kill $(for helper in $(pgrep -P $runner); do pgrep -P $helper; done); sleep 0.05; kill $runner
    wait; tmp/main --resume "$@"

**Right answer:** the run is interrupted with no offenses, and the resume finishes with exit code 0. README.md
says that a stop is nobody's offense, and NOTES.md allows a shutdown a quarter of a second to reach the runner.
A calculator without the `trap` line isn't blamed.

**What it did:** "case 3: A exited with code 0. Offense 1 of 1, so it's retired.", and likewise for the others.
The run and the resume both ended "UNFINISHED, as two calculators were retired", with exit code 3. With the
default `--offenses`, all three got an offense, in 10 tries of 10, even with a gap of 5 ms. One `kill` of all
four processes blamed nobody.

### Bug 2: in a fast run, a far faster calculator never catches up, and is retired despite `--forgive`
Put this in c.sh. It crashes once after each of three cases that are far apart. It answers all 3 million
cases in 0.05 s, where A and B each need 2.5 s.

    echo >> lives
    case $(wc -l < lives) in 1) n=100000;; 2) n=1000000;; 3) n=2000000;; *) exec cat;; esac
    exec head -n $n

Then run:

    seq 3000000 > cases; echo '{print $1,$2; fflush()}' > e.awk
    tmp/main --tolerance 0 --out run --cases cases --forgive 10 'awk -f e.awk' 'awk -f e.awk' 'sh c.sh'

**Right answer:** C catches up and votes after each crash, and the run ends with "C: 3 offenses, 3 forgiven"
and exit code 0. SPEC.md has a replayed calculator vote again, and NOTES.md only excuses one that's no faster
than the others. C is 50 times faster, and needs a few milliseconds for its first replay.

**What it did:** C never voted after case 100,000. The run ended with "Accepted: 3000000 (2900000 without a
third vote)", "C: 3 offenses, retired" and exit code 4, in 4 tries of 4. With only the first crash, C still
never voted again, and the exit code was 0. I only saw this in runs of about 800,000 cases a second. With A
and B slowed to 450,000, it gave the right answer.

### For the owner to decide
README.md or NOTES.md names each of these, and each could hurt a user.

1. **`--forgive` does nothing for a calculator that's as fast as the others** (open question 1). Three took
   2 ms a case, and C crashed once at each of cases 500, 1,500 and 2,500. With `--forgive 10`, it never caught
   up, and was retired. That's the very night that the ticket describes. Even one crash leaves the rest of
   such a run with two votes.
2. **Stopping a run can retire a calculator for good** (open question 2). With `--offenses 2 --forgive 10`,
   a fast C crashed once at case 1 and once at case 15. Left alone, the run exits with 0. After SIGTERM at
   case 3, C is retired, and the resumed run exits with 4. After SIGKILL, the second offense vanishes instead.
3. **Input that's cut short finishes the run, and that can't be undone.** A pipe that ended in the middle of
   `12345` had `12` valued and accepted, and a resume with the whole input was refused. Likewise, a run that
   had stopped at case 1 was resumed without `--cases` and with empty standard input, as a scheduler gives.
   It said "Finished: 0 cases decided", and can't be resumed again.
4. **One bad case can retire sound calculators.** All three crashed on a mistyped case, and within a moment
   two were retired. Correcting the case doesn't bring them back, so `--replace` is needed, and the run can
   never exit with 0.
5. **A case such as `=1+1` is copied into results.csv as it is,** and a spreadsheet may run it.

## 2027-01-07, a second review, at 66d864b

I found three more bugs. The code hasn't changed since the review above, so its bugs and gaps still stand.

### What I tried
These all went as they should:
- Resuming a folder from before `--forgive` (2c41ea7) that had an offense and a replacement, and one that had
  been moved and linked to. Checkpoints with extreme tolerances and limits, and a command line of 100 KB.
- 20,000 cases of quotes, commas, NULs and odd Unicode, read back by a CSV parser. 642 votes near the tolerance
  in five spellings, against exact arithmetic. Answers of 4,096 and 4,097 bytes. 600 MB of cases at `--timeout 300ms`.
- Cases from a terminal and a socket, closed standard streams, and `--out` as a link, as `.` and as `../new/folder`.
  A `chmod`, `ln`, `mv` or `rm` of the cases mid-run, and a copy named results.csv that's put in the folder.
- Shutdowns that also reach the runner's helper processes, and the environment that a calculator gets.
  12,000 restarts, which leaked no memory or descriptors.

### Bug 3: if a header line was read first, a file of cases that changes mid-run gives a finished run of mixed cases
The shell skips the file's header, and the file is then saved over during the run:

    (echo amount; seq 100000 299999) > cases; (echo new amounts; seq 700000 899999) > newer
    (sleep 0.5; cp newer cases) &
    { read header; tmp/main --tolerance 0 --out run 'sh -c "sleep 1; cat"' cat cat; } < cases

**Right answer:** "UNFINISHED, as the file of cases changed", with exit code 3, as it gives without `read header`.
Rule 7 in NOTES.md says that a run whose cases were changed under it is unfinished, and README.md that a run only
finishes after a check of that file. Neither makes an exception for this.

**What it did:** "Finished: 200,001 cases decided", with exit code 0 and no warning, in 3 tries of 3. The first
21,650 rows are from the old file, and the last 178,350 from the new. Between them is an accepted case, `1249`,
that's in neither. With `seq 10 > cases` as the change, it finished with exit code 0 after 16,187 of 200,000 cases.

### Bug 4: a calculator whose answers go through `tee` or a filter loses its last ones, and is blamed for that
Put this in logged.sh. Its first line is the usual way for a bash script to keep a copy of its output.

    exec > >(tee -a answers.log)
    while read n a; do echo $n $a; done

Then run:

    seq 5 > cases
    tmp/main --tolerance 0 --out run --cases cases cat cat 'bash logged.sh'

**Right answer:** three votes on each case, no offenses and exit code 0. It does all that README.md asks of a
calculator, and `bash logged.sh < run/journal | wc -l` gives 5. NOTES.md only has what a calculator started killed
if it's an offender.

**What it did:** "case 1: C exited with code 0" three times, then "C: 3 offenses, retired" and exit code 4, in 10
tries of 10. With that script as all three calculators, 8 runs of 10 ended unfinished, with no case decided.

With `tee` I only saw it in runs of up to 50 cases, but a slower filter shows it in long ones too. I used
`exec cat > >(python3 round.py)`, where round.py rounds each figure and flushes it. As C, it lost about the last
5,900 of 100,000 votes, and got an offense. As B and C, both were retired, and the run ended unfinished at about
case 94,100, even after a resume with `--replace B,C`. `sh -c "cat | python3 round.py"` had no offenses.

### Bug 5: a calculator that stalls or crashes on case 1 holds up the other two until it's retired
Here C hangs as it starts, as it might while it waits for a license:

    seq 5 > cases
    tmp/main --tolerance 0 --out run --cases cases --timeout 1s --offenses 10 cat cat 'sleep 60'

**Right answer:** A and B agree, so they carry on after C's first timeout, and finish in about a second. SPEC.md has
an offender restarted "while the other two carry on", and rule 6 says that it doesn't stop them. That's what
happens if C hangs on case 2, as `sh -c "head -n 1; sleep 60"` does: the run takes 1 s, and C has 1 offense.

**What it did:** it decided nothing for ten timeouts, until C was retired, and took 10 s. With `--timeout 30m`,
that would be five hours of the night, or an hour and a half with the default `--offenses`. A resume at case 1
waits as long, though README.md says that it waits for a calculator "unless it offends". With
`--offenses 1000000`, so that nobody is retired, and `false` as C, no case had been decided when I stopped it
after ten minutes and 360,901 offenses.

### Also for the owner to decide
These follow on from the five above. Neither breaks a written rule.

6. **One short outage can retire a sound calculator,** since restarts come with no pause. C exited whenever a
   license was missing, which it was for a tenth of a second. That used up all three of its offenses.
7. **The example's awk calculator is retired if the cases come from a slow pipe,** where awk is mawk, which waits
   for a whole block of input. README.md tells a calculator to flush its output, but not to act on each line as it comes.
