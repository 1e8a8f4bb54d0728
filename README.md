# Three Calculator Vote

An actuary has three separately written calculators for the same reserves, and wants a night's run
checked by all of them. This program sends each of them the same cases, and compares their answers as
they come. It accepts a figure that two or three agree on. It flags a case for the actuary to look at
if no two agree, or if the middle answer agrees with two that disagree.

A calculator commits an offense if it crashes, stalls, writes a stray line, or dissents from two that
agree. It's killed and restarted while the other two carry on. Since it may keep state between
cases, it's then sent all of them again from the first, which is called a replay. It votes again once it
has caught up. At its third offense it's retired for the rest of the run.

## Running it

Build the program on Linux, and then try it on the three calculators in example/, which need Python 3
and awk. They value annuities, and the last one has a bug.

    stet release -o out/three-vote
    out/three-vote --tolerance 0.01 --cases example/cases.txt --out run \
      'python3 example/formula.py' 'awk -f example/cash_flows.awk' 'python3 example/cached.py'

The run prints a summary, and leaves each case's figure in run/results.csv. Its report says what went
wrong, so `head -1 run/report.txt` prints this:

    case 5: C dissented (A: 7721.734929184818, B: 7721.73, C: 8530.2028). Offense 1 of 3, so it's restarted.

To try it again, first remove the folder `run`.

The calculators are called A, B and C, in that order. Each is a program and its arguments, quoted as
in a shell, though no shell runs it.

| Option | Meaning |
|-|-|
| `--tolerance AMOUNT` | The largest difference at which two figures agree. Required |
| `--out FOLDER` | The folder for the run's files, which has to be new or empty unless you resume. Required |
| `--cases FILE` | The cases, one to a line, which ends at LF, CR LF or CR. The file mustn't change during the run. Without it, they're read from standard input |
| `--timeout TIME` | How long to wait for each answer, including the time to start up. 60s by default |
| `--offenses N` | Retire a calculator at this many offenses. 3 by default |
| `--forgive N` | Forgive a calculator's offenses once it has answered this many cases in a row without one. By default, none is forgiven |
| `--resume` | Carry on the run in the `--out` folder, or start one if that's missing or empty |
| `--replace B,C` | With `--resume`, the calculators that you've mended or swapped |

| Exit code | Meaning |
|-|-|
| 0 | The run finished, no case was flagged and no calculator was retired |
| 1 | It finished, and some cases were flagged, whoever was retired |
| 2 | It couldn't start, or a resume was refused |
| 3 | It couldn't finish, whoever was retired |
| 4 | It finished with nothing flagged, but a calculator was retired |

If the summary can't be printed, a line on standard error says so, and the exit code is the same.

Case 1 waits for a calculator even after it has offended, but only for one timeout in all, over any number
of restarts. Then two that agree carry on without it, as they would on any other case.

## What a calculator does

It reads a line for each case, which is the case's number, a space and the case as you wrote it. It
answers every case in order, even one that only sets an assumption, with a line that has the same
number, a space and one figure, such as `1250.75` or `1.25e3`. A tab in place of that space is an
offense. It should flush its output after each answer.

    5 annuity 1000 10    is read
    5 7721.73            is written

Its answers may go through a filter, as after `exec > >(tee -a answers.log)`. If it exits with code 0, those
that still arrive count, each within the usual timeout. If its output ends, or that timeout passes, with a case
unanswered, that's one offense. Any other exit is a crash, and no more output is waited for, so the answers that
are still in the filter are lost.

## What a run leaves in its folder

| File | What it has |
|-|-|
| results.csv | A row for each case: `accepted` or `flagged`, the figure, who agreed (the first of them gave the figure), who dissented, each vote, and the case. It's results.partial.csv until every case has its row |
| report.txt | A line for each flagged case, offense, forgiveness and return to voting, and then a summary, which is also printed |
| journal | Exactly what each calculator was sent, so `your-calculator < run/journal` repeats its run |
| checkpoint | How far the run has got, for `--resume` |
| A.log, B.log, C.log | What each calculator wrote to standard error |

Don't edit the first four until the run has finished, or it can't.

## Forgiving a calculator

With `--forgive N`, mishaps that are far apart don't retire a sound calculator. Once it has answered N
cases in a row without offending, its count toward `--offenses` goes back to zero, and the report says:

    case 900: C is forgiven 2 offenses.

An answer counts when its case is decided, even if that's flagged. A replayed answer doesn't, nor does a
dissent or an answer that's dropped with it. Any offense starts the row again, and a retirement is for good.
The summary still counts every offense, as in "C: 3 offenses, 1 forgiven".

A calculator that's ahead of the others may give its N answers, and then crash before those cases are
decided. That offense and the restart then wait until it's known whether it had earned forgiveness. If the
run stops first, for any reason, the offense is dropped with the undecided answers, and isn't reported.

## Resuming a run

However a run stopped, add `--resume` to its command, and give it the cases again from the first. The
decided ones have to be the same, but you can correct, remove or add later ones. After a stop that wrote
a summary, every row is kept. After any other, up to ten seconds' work may be done again.

A shutdown often reaches the calculators first. However it ends them, none is blamed if the run is interrupted
within a quarter of a second.

Offenses and retirements carry over. Each calculator that isn't retired is replayed from case 1, and the
first undecided case waits for it, unless it offends. If that's case 1, it waits as in a new run. The
report gains a line such as "Resumed at case 3.", and the new summary and the exit code cover the whole
run. Resuming a finished run just repeats those two.

What was forgiven stays forgiven, but each row of answers starts again from nothing. `--timeout` and
`--forgive` may differ, be added or be left out.

A calculator that's named in `--replace` may have a new command line, and starts with no offenses. If its
predecessor was retired, that still counts toward exit code 4. The summary then ends with a line such as:

    Earlier B, replaced at case 3: 3 offenses, retired

A resume is refused, and changes nothing, if:

- a decided case differs or is missing, or a finished run is given an extra one
- the tolerance or `--offenses` has another value, or a calculator that isn't replaced has another command line
- what would be kept of the run's files has been edited or removed
- another run is using the folder, or it holds anything other than a run with a checkpoint
- `--replace` has an unknown or repeated letter, or there's no unfinished run to resume

## Limits

- The tolerance is an amount, and not a proportion. The same one applies to a rate of 0.03 and to a
  reserve of millions.
- A replay may never catch up, since two that agree don't wait for it. The run then goes on with two
  votes, can still exit with 0, and never forgives that calculator. At hundreds of thousands of cases a
  second, this happens even to one that's far faster than the others. The summary says how many figures
  were accepted without a third vote.
- One bad case, or a short outage, can retire a sound calculator. It's restarted almost at once, and given
  the same cases, so it can use up all of its offenses in a moment.
- A calculator must act on each line as it comes. mawk doesn't, so where that's the system's awk, the
  example's second calculator is retired if the cases come from a slow pipe.
- A spreadsheet may run a cell of results.csv, such as `=1+1`, as a formula. No cell is escaped for that.
- The cases have no end marker, so input that was cut short looks complete, and half a last line is valued
  as a case. That goes for a file that was only partly copied, and for a pipe whose writer died. Check the
  count of cases in the summary.
- The runner reads /proc to tell a crash from an exit with code 0. Where that hides a calculator's exit
  code, as it does for a set-uid program, a crash is waited for like an exit with code 0.

NOTES.md has the rules that must always hold, and the finer ones that this page leaves out.

## What's proved

`stet prove` shows that these hold for every input. The proofs are about calls that return, so they don't
show that a run ends or never panics. They assume that Stet's libraries and the disk do as they say.

- **Figures.** An accepted figure is the very text that one calculator gave for that case, and another's
  figure for that case is within the tolerance of it. Numbers are compared exactly, as they're written,
  so long as the last digit is within 400 places of the point.
- **Blame.** An answer is only a dissent if the other two agree, and neither agrees with it. A flagged
  case has no figure, and blames nobody.
- **Votes.** Cases are decided in order, once each, and never on one vote. A replayed answer never adds or
  replaces a vote. A case waits for every calculator that has caught up and isn't retired, even if two
  already agree. After case 1, two that agree don't wait for an offender's replay, but two that disagree do.
- **Offenses.** A crash, a stall or a stray line that's noticed is counted at most once. A calculator's
  offenses are forgiven only after N answers in a row, and stay in its total. A retired one is never forgiven.
- **Timeouts.** An offender gets a whole new timeout. None of a timeout is used while the calculator has
  no case to answer, and a pause of the runner uses at most a tenth, or 1 ms if that's more.
- **The journal.** A calculator is only sent cases that are safely on disk.
- **Results.** Each decided case is given one row, in order. results.csv only gets its name once the input
  has ended, every case has its row, and the rows have been synced.
- **The exit code.** Only a finished run exits with 0, 1 or 4. Which of those follows from its counts of
  flagged cases and offenses, as in the table above.
- **Resuming.** Once a resume has found a checkpoint, it writes nothing and starts no calculator until its
  checks have passed. The starting point that it works out keeps the checkpoint's counts and offenses, except
  that a replacement has no offenses.
- **Memory.** Fewer than 20,000 cases are ever read and undecided, however slow a calculator is.

## What's only tested

`stet test --scripts` runs the tests. Those in src/scenarios/ use simulated calculators with random
mishaps, disk faults and power cuts, and the scripts in test/ use real processes and signals. Only tests
cover these:

- **Input.** The options are read rightly, and the cases are the input's lines, however those end.
- **Processes.** Each line of output is credited to the right calculator, and each crash or stall is noticed.
  An offender is really killed, restarted and sent the whole journal.
- **Timing.** Each answer starts a new timeout, and case 1 waits for one timeout in all. Forgiveness is
  checked after every case, and an offense waits for it. Stopping a run adds no offense, other than a
  dissent.
- **Files.** A change to the file of cases or to a run's own files is noticed, and a folder that's used or
  in use is refused. Whether results.csv has just the rows that were written is checked on every run.
- **The report.** Its lines are right, and the summary's counts match the report and the rows.
- **Checkpoints.** The right counts are saved, a resume really begins from them, and at most ten seconds'
  work is lost. So after a resume, the proved rules rest on tests for what came before it.

Total memory was only measured by hand. It was 13 MB for 15 million cases, and 187 MB at the worst, with one
calculator held up and 4,000 digits in every answer.
