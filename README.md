# Three Calculator Vote

Feeds the same cases to three calculators, accepts the answers that agree, and flags the rest. A
calculator that dissents, crashes or stalls is killed, restarted and replayed from a journal while
the other two carry on. It votes again once it has caught up, and is retired at its third offense.

## Running it

Build it, on Linux, with `stet release -o out/three-vote`. Then try the three calculators in
example/, of which the last has a bug:

    out/three-vote --tolerance 0.01 --cases example/cases.txt --out run \
      'python3 example/formula.py' 'awk -f example/cash_flows.awk' 'python3 example/cached.py'
    head -1 run/report.txt

That last command prints:

    case 5: C dissented (A: 7721.734929184818, B: 7721.73, C: 8530.2028). Offense 1 of 3, so it's restarted.

The calculators are called A, B and C, in that order. Each is a program and its arguments, quoted as
in a shell, though no shell runs it.

| Option | Meaning |
|-|-|
| `--tolerance AMOUNT` | The largest difference at which two figures agree. Required |
| `--out FOLDER` | A new or empty folder for the run's files. Required |
| `--cases FILE` | The cases, one to a line. Without it, they're read from standard input |
| `--timeout TIME` | How long to wait for each answer, including the time to start up. 60s by default |
| `--offenses N` | Retire a calculator at this many offenses. 3 by default |

The exit code is 0 if every case was accepted, 1 if some were flagged, 2 if the run couldn't start,
and 3 if it couldn't finish.

## What a calculator does

It reads a line for each case, which is the case's number, a space and the case as you wrote it. It
answers every case in order, even one that only sets an assumption, with a line that has the same
number and one figure, such as `1250.75` or `1.25e3`. It should flush its output after each answer.

    5 annuity 1000 10    is read
    5 7721.73            is written

## What a run leaves in its folder

| File | What it has |
|-|-|
| results.csv | A row for each case: `accepted` or `flagged`, the figure, who agreed (the first of them gave the figure), who dissented, each vote, and the case. It's results.partial.csv until every case has its row |
| report.txt | A line for each flagged case, offense and return to voting, and then a summary, which is also printed |
| journal | Exactly what each calculator was sent, so `your-calculator < run/journal` repeats its run |
| A.log, B.log, C.log | What each calculator wrote to standard error |

NOTES.md has the finer rules.

## What's proved

These hold for any order of answers and offenses that reaches the vote (src/panel.stet):

- An accepted figure is one that a calculator gave for that case, and another calculator's figure
  for that case is within the tolerance of it.
- A case is flagged, with nobody blamed, when the middle answer agrees with two that disagree, or
  when no two agree. An answer only counts as dissent if the other two agree, and neither agrees
  with it.
- A replayed answer never adds or replaces a vote. Cases are decided in order, once each.
- A calculator is only left out of a vote if it's replaying or retired, and it then doesn't hold up
  two that agree. Once it has caught up, its answer counts. A retired one casts no more votes.

It's also proved that the journal only counts a case after a sync has succeeded.

Everything around the vote is only tested: reading numbers from text, crediting each line to its
calculator, feeding and replaying the journal, timeouts, killing and restarting, and writing the
results and the report. The tests use simulated calculators with random mishaps, disk faults and
power cuts, and real processes and signals.
