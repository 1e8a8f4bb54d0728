# Three Calculator Vote

Feeds the same cases to three calculators, accepts the answers that agree, and flags the rest. A
calculator that dissents, crashes or stalls is killed, restarted and replayed from a journal while
the other two carry on. It votes again once it has caught up, and is retired at its third offense.

## Running it

Build it, on Linux, with `stet release -o out/three-vote`. Then try the three calculators in
example/, of which the last has a bug:

    out/three-vote --tolerance 0.01 --cases example/cases.txt --out run \
      'python3 example/formula.py' 'awk -f example/cash_flows.awk' 'python3 example/cached.py'
    head -1 run/report.txt

That last command prints:

    case 5: C dissented (A: 7721.734929184818, B: 7721.73, C: 8530.2028). Offense 1 of 3, so it's restarted.

The calculators are called A, B and C, in that order. Each is a program and its arguments, quoted as
in a shell, though no shell runs it.

| Option | Meaning |
|-|-|
| `--tolerance AMOUNT` | The largest difference at which two figures agree. Required |
| `--out FOLDER` | The folder for the run's files, which has to be new or empty unless you resume. Required |
| `--cases FILE` | The cases, one to a line, which ends at LF, CR LF or CR. The file mustn't change during the run. Without it, they're read from standard input |
| `--timeout TIME` | How long to wait for each answer, including the time to start up. 60s by default |
| `--offenses N` | Retire a calculator at this many offenses. 3 by default |
| `--forgive N` | Forgive a calculator's offenses once it has answered this many cases in a row without one. By default, none is forgiven |
| `--resume` | Carry on the run in the `--out` folder, or start one if that's missing or empty |
| `--replace B,C` | With `--resume`, the calculators that you've mended or swapped |

| Exit code | Meaning |
|-|-|
| 0 | The run finished, no case was flagged and no calculator was retired |
| 1 | It finished, and some cases were flagged, whoever was retired |
| 2 | It couldn't start, or a resume was refused |
| 3 | It couldn't finish, whoever was retired |
| 4 | It finished with nothing flagged, but a calculator was retired |

If the summary can't be printed, a line on standard error says so, and the exit code is the same.

Case 1 waits for a calculator even after it has offended, but only for one timeout in all, over any number
of restarts. Then two that agree carry on without it, as they would on any other case.

The cases have no end marker, so input that was cut short looks complete. That goes for a file that was
only partly copied, and for a pipe whose writer died. Check the count of cases in the summary.

## Forgiving a calculator

With `--forgive N`, mishaps that are far apart don't retire a sound calculator. Once it has answered N
cases in a row without offending, its count toward `--offenses` goes back to zero, and the report says:

    case 900: C is forgiven 2 offenses.

An answer counts when its case is decided, even if that's flagged. A replayed answer doesn't, nor does a
dissent or an answer that's dropped with it. Any offense starts the row again, and a retirement is for good.
The summary still counts every offense, as in "C: 3 offenses, 1 forgiven".

A calculator that's ahead of the others may give its N answers, and then crash before those cases are
decided. That offense and the restart then wait until it's known whether it had earned forgiveness. If the
run stops first, for any reason, the offense is dropped with the undecided answers, and isn't reported.

## Resuming a run

However a run stopped, add `--resume` to its command, and give it the cases again from the first. The
decided ones have to be the same, but you can correct, remove or add later ones. After a stop that wrote
a summary, every row is kept. After any other, up to ten seconds' work may be done again.

A shutdown often reaches the calculators first. However it ends them, none is blamed if the run is interrupted
within a quarter of a second.

Offenses and retirements carry over. Each calculator that isn't retired is replayed from case 1, and the
first undecided case waits for it, unless it offends. If that's case 1, it waits as in a new run. The
report gains a line such as "Resumed at case 3.", and the new summary and the exit code cover the whole
run. Resuming a finished run just repeats those two.

What was forgiven stays forgiven, but each row of answers starts again from nothing. `--timeout` and
`--forgive` may differ, be added or be left out.

A calculator that's named in `--replace` may have a new command line, and starts with no offenses. If its
predecessor was retired, that still counts toward exit code 4. The summary then ends with a line such as:

    Earlier B, replaced at case 3: 3 offenses, retired

A resume is refused, and changes nothing, if:

- a decided case differs or is missing, or a finished run is given an extra one
- the tolerance or `--offenses` has another value, or a calculator that isn't replaced has another command line
- what would be kept of the run's files has been edited or removed
- another run is using the folder, or it holds anything other than a run with a checkpoint
- `--replace` has an unknown or repeated letter, or there's no unfinished run to resume

## What a calculator does

It reads a line for each case, which is the case's number, a space and the case as you wrote it. It
answers every case in order, even one that only sets an assumption, with a line that has the same
number, a space and one figure, such as `1250.75` or `1.25e3`. A tab in place of that space is an
offense. It should flush its output after each answer.

    5 annuity 1000 10    is read
    5 7721.73            is written

Its answers may go through a filter, as after `exec > >(tee -a answers.log)`. If it exits with code 0, those
that still arrive count, each within the usual timeout. If its output ends, or that timeout passes, with a case
unanswered, that's one offense. Any other exit is a crash, and no more output is waited for, so the answers that
are still in the filter are lost. The runner reads /proc to tell these apart. Where that hides a calculator's exit
code, as it does for a set-uid program, a crash is waited for like an exit with code 0.

## What a run leaves in its folder

| File | What it has |
|-|-|
| results.csv | A row for each case: `accepted` or `flagged`, the figure, who agreed (the first of them gave the figure), who dissented, each vote, and the case. It's results.partial.csv until every case has its row |
| report.txt | A line for each flagged case, offense, forgiveness and return to voting, and then a summary, which is also printed |
| journal | Exactly what each calculator was sent, so `your-calculator < run/journal` repeats its run |
| checkpoint | How far the run has got, for `--resume` |
| A.log, B.log, C.log | What each calculator wrote to standard error |

Don't edit the first four until the run has finished, or it can't. NOTES.md has the finer rules.

## What's proved

**The vote** (src/vote.stet, src/panel.stet), for any order of answers and offenses that reaches it:

- An accepted figure is one that a calculator gave for that case, and another calculator's figure
  for that case is within the tolerance of it. A third is only listed as agreeing if it agreed with
  both.
- A case is flagged, with nobody blamed, when the middle answer agrees with two that disagree, or
  when no two agree. An answer only counts as dissent if the other two agree, and neither agrees
  with it.
- A replayed answer never adds or replaces a vote. Cases are decided in order, once each, and never
  on one vote. Deciding a case drops nobody's answers to later ones, except a dissenter's.
- A calculator is only left out of a vote if it's retired, or replaying after an offense. Such a replay
  doesn't hold up two that agree, but two that disagree wait for it. Once it has caught up, its answer
  counts. A retired one casts no more votes.
- Once case 1 is marked as overdue, one that has offended counts as replaying for that case too.

Splitting a calculator's output into lines, and crediting each to that calculator, are only tested. So is
marking case 1 as overdue after one timeout. It isn't proved that a replay ever catches up, however fast the
calculator is.

**Offenses** (src/runner.stet). A crash, a stall or a stray line adds one pending offense. Settling those loses
none and counts none twice, and counts none before the time that was set for it. Without `--forgive`, it counts
the oldest as soon as that time has come. That this time gives a shutdown a quarter of a second, and that a run
that stops drops what's still pending, are only tested.

**Forgiveness** (src/panel.stet, src/runner.stet):

- A vote counts toward a calculator's N answers in a row when its case is decided. A dissent doesn't count,
  nor does a replayed answer. Once an offense is counted, the row starts again, without any earlier vote.
- When a calculator is checked for forgiveness, all of its offenses are forgiven if it has N in a row, and
  none otherwise. Forgiven offenses no longer count toward retirement, but stay in its total.
- A retired calculator is never forgiven. Without `--forgive` nobody is.

That each calculator is checked after every case is only tested. So are reading the option, holding back an
offense until the answers before it have been judged, the report's lines, and that the summary matches them.

**The figures** (src/figure.stet, src/protocol.stet). Two answers agree exactly when the numbers that
their digits spell are no further apart than the tolerance as you wrote it. That's for any number that
fits on an answer's line, and whose last digit is within 400 places of the point.

**The results** (src/report.stet, src/records.stet, src/runner.stet, src/main.stet):

- Each case gets one row as it's decided, in order and under its own number, with each vote in its
  calculator's column. An accepted row's figure is the text that the first of those who agreed gave.
  A flagged row has no figure and no dissenter.
- results.csv only gets its name once the input has ended, every case in the journal has its row,
  and the rows have been synced. A run only exits with 0, 1 or 4 after that, or if its checkpoint says
  that an earlier one got to the end.
- Cases are only journaled, and a run only finishes, after a check that the file of cases hasn't
  changed. The journal and the results are checked too, before results.csv gets its name.
- A run only stops for lack of votes when two calculators are retired and a case is undecided.
- The only file that's ever replaced is the checkpoint. Others are only cut as a run starts or resumes.

These proofs stop where a row is written to the file. That the file then has those rows and nothing else
is checked by a checksum before a run finishes. That the checks of the files notice a change is only tested.
So are the files' names and permissions, the `input` column, report.txt, and refusing a used folder.

**The exit code** (src/main.stet, src/runner.stet). A finished run exits with 1 if its count of flagged
cases isn't zero. Otherwise it exits with 4 if any calculator was retired, even one that was then
replaced, and with 0 if none was. An unfinished one never exits with any of those. That the count matches
the flagged rows is only tested. So is getting the same code when the summary can't be printed, or when
a finished run is resumed.

**Resuming** (src/resume.stet, src/checkpoint.stet, src/runner.stet, src/panel.stet):

- Once a resume has found a checkpoint and locked its folder, it writes nothing and starts no calculator
  until its checks have passed, and is never refused after that.
- The check of the options passes just if the tolerance has the same value, `--offenses` is the same, and
  so is the command line of each calculator that isn't replaced.
- The starting point that's worked out from a checkpoint keeps its counts and offenses, forgiven or not,
  except that a replacement has no offenses. Every calculator starts at case 1, has no votes and no answers
  toward forgiveness, and is waited for.
- While cases are being decided, a checkpoint is only saved after the rows and the report are synced.

That the right counts are saved in the checkpoint, and that the resume really begins from that starting point,
are only tested. So after a resume, the rules above on retirement, forgiveness and the exit code rest on tests
for what came before it.

These are only tested too: that the kept rows and cases are just those that the checkpoint counts, noticing
a changed case or file, the lock, losing at most ten seconds' work, the report's lines, and that a stop is
nobody's offense.

**The cases** (src/intake.stet, src/runner.stet). No case that's journaled has a CR or an LF in it. That
the cases are the input's lines, whatever their endings and however a pipe splits them, is only tested.
So is refusing a folder given as the cases.

**The journal** (src/journal.stet, src/processes.stet). Cases are numbered and added at its end, and
only count once they've been written and then synced. A calculator is only sent bytes that were read
back from the part that counts. That it gets all of them, in order, each time it's started, is only
tested. So is that the file's name survives a power cut.

**Timeouts** (src/runner.stet). Killing an offender gives it a whole new timeout, and leaves the others
alone. None of a calculator's timeout is used up while it isn't running, or has no case to answer. A pause
of the runner uses at most a tenth of it, or 1 ms if that's more. Once the input has ended and a
calculator has answered it all, nothing that it then writes, nor its exit, is an offense. That each
answer starts a new timeout is only tested. So are noticing a stall or a crash, hearing the answers that
come after an exit, and really killing and restarting a process.

**Memory** (src/runner.stet, src/records.stet). However slow a calculator is, fewer than 20,000 cases
are ever read and undecided, and each has at most one vote from each calculator. Once a row has been
added, under 100 KB of results and report are waiting to be written. The limits on an answer's line
and on a calculator's queued input are only tested, and so is reading the input a piece at a time. The
total was measured by hand. It was 13 MB for 15 million cases that end in CR, and for a resume that
compared 15 million. With one calculator held
up, it was 14 MB for 3 million short cases, 7 MB for 5,000 cases of 100 KB, and 187 MB when every
answer had 4,000 digits.

The proofs are about calls that return, so they don't show that a run ends or never panics. They
assume that Stet's libraries and the disk do as they say. The tests use simulated calculators with
random mishaps, a plain model of the vote, disk faults and power cuts, and real processes and signals.
