# Notes

## Rules that must always hold
1. Every accepted figure is one that a calculator really gave and another agreed with, for that same case.
2. A calculator is only blamed for an answer if the other two agree with each other, and neither agrees with
   it. When the middle answer is within tolerance of both others but those two disagree, the case is flagged
   and nobody gets blamed.
3. Each case gets exactly one row, in order, whose votes were given for that case after the same earlier
   cases. No replay, stop or resume produces a second vote or a duplicate row.
4. Every calculator, each time it's started, gets the same cases from the first one on, and none before it's
   on disk. The same cases give the same journal, whichever line endings they have and however a pipe splits
   them.
5. One calculator that dissents, crashes or stalls doesn't stop the other two. It gets a whole timeout for its
   first answer after a restart, and votes again once it has caught up. A repeat offender is retired for good.
6. One calculator never holds up two that agree on case 1 for more than about one timeout, however high
   `--offenses` is. That timeout runs from when the case exists, and not from when the other two answer it.
7. Stopping a run never adds an offense, unless it makes a calculator give a wrong figure for a case that
   the other two still answer. That's a dissent, and a dissent counts at once, even during a shutdown.
8. The summary counts each offense in the report exactly once, forgiven or not, but a forgiven one never
   counts toward retirement.
9. An unfinished run never looks finished. A run whose records or file of cases were changed under it never
   finishes, however that file was given.
10. Exit code 0 means that the run finished, no case was flagged and no calculator was retired. What becomes
    of standard output never changes the exit code.
11. A new run never overwrites an earlier one, a refused resume changes nothing, and two runs never write one
    folder at once.
12. Memory doesn't grow with the number of cases, kept or new, however much slower one calculator is, and
    whichever line endings the cases have.

## Other rules

### Cases
- Blank lines are skipped and get no number. A byte-order mark at the very start is dropped.
- A file on standard input is valued from wherever the shell has read to, as after `read header`.
- A folder given as the cases, by `--cases` or as standard input, is refused with exit code 2 before
  anything is written.
- A file of cases has changed if its size or time has, even by `touch`. The run stops at once, unless it has
  read the whole file, and then it first decides what it read. Renaming another file over it does no harm.
  For cases that are still being written, use a pipe.
- No more cases are sent while 10,000 are undecided, so the others can't get far ahead of a slow one.

### Answers
- The accepted figure is that of the first calculator, in the order A, B, C, among those that agreed.
- An answer that isn't a number, such as `NaN` or `error`, is a vote that agrees with nothing. So a case that
  all three reject is flagged. A number whose last digit is over 400 places from the point counts as not a
  number.
- Any line that isn't the answer to the calculator's next case is a stray line, and so is a line of over
  4,096 bytes, counting its ending. A last line with no line ending is never an answer, and CR alone doesn't
  end one.
- Votes cast before a crash or a stall still count, even after retirement, but not toward `--forgive`. When
  a calculator dissents, the answers that it had already given to later cases are dropped uncounted, and it
  may answer those cases again after its replay.
- A replayed answer's figure isn't compared with anything, but a crash, a stall or a stray line during a
  replay is an offense.
- After its last answer of the run, a calculator's output and exit code are ignored. While a pipe of cases is
  still open, no answer is known to be the last, so even an exit with code 0 is an offense once the output
  ends.

### Offenses and restarts
- An offender is killed at once with SIGKILL, along with all that it started, and is gone before it's
  restarted.
- What a calculator has started is killed about 50 ms after its crash, at most. After an exit with code 0 it
  runs on, until the output has ended, an answer is overdue or the run is over.
- Time only counts toward a stall while the runner is waiting, so a slow disk isn't blamed on a calculator.
- A stall doesn't wait for a shutdown, but an exit of any kind or a stray line only counts after a quarter of
  a second. The cases that were waiting for that calculator wait that long, and so does the summary. So does
  its restart, unless it had answered nothing.
- A stall or a stray line waits on forgiveness just as a crash does. The wait ends when the calculator's
  answers have earned forgiveness, or one has dissented.

### How a run ends
- At the end a calculator has one more timeout to exit, and an unfinished replay is killed at once. What a
  calculator has left running isn't waited for.
- A run stops unfinished at the first case that can't get two votes, because two calculators are retired. No
  case is ever skipped, so one that always crashes two calculators ends the run.
- A run also stops at SIGINT, SIGTERM or SIGHUP, and then ends by that signal.
- A run stops with an error and no summary if the cases can't be read or the folder can't be written, and the
  last row of results.partial.csv may then be cut short. So does one whose folder is moved or removed, or
  whose journal, results or report anyone else has changed or removed. To look at one mid-run, copy it.
- The runner waits for a reader of its summary that's slow, or stuck, for as long as that keeps the pipe open.

### A run's files
- A run holds its folder until its calculators are gone. On a network disk, the lock may only keep out
  resumes on the same machine.
- All of a run's files, including the logs, get the permissions that the umask gives a new file.
- Bytes that aren't UTF-8 are replaced in results.csv.
- The report is in the order that things were counted, which isn't always the order of the cases. It doesn't
  say when a calculator has caught up after a resume, unless it has offended since.

### Resuming
- Work is saved two seconds after it's done. A resume drops the rows, report lines and offenses that came
  after the last save. An offense that was saved stays, even if its case is then corrected or removed.
- A resume is refused if the checkpoint has been changed, or if a line was added to the results or the report
  after a summary. After a stop that wrote no summary, such a line is dropped like the run's own unsaved work.
- A copy of the results or an editor's backup in the folder is enough to refuse a resume, which names the
  file. Move that away, and resume again.
- A run is finished once results.csv has its name. If it stopped before its summary, a resume adds that.
- A resume that's given only the decided cases finishes the run, even if two calculators are retired.
- A resume that's interrupted, or can't read its cases, before it has compared all the decided ones changes
  nothing. A failed read exits with 3.
- A resume doesn't need the program of a calculator that it won't start.
- Each resume with `--replace` is a new replacement, even with the same command line. The letters are
  capitals. Command lines are compared word by word, so their quoting may differ.
