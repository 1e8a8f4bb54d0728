# Notes

## Rules that must always hold
1. Every accepted figure is one that a calculator really gave and another agreed with, for that
   same case.
2. When the middle answer is within tolerance of both others but those two disagree, the case is
   flagged and nobody gets blamed.
3. A calculator is only blamed for an answer if the other two agree with each other, and neither
   agrees with it.
4. Replay never produces a second vote or a duplicate result. Each case gets one result, in order.
5. Every calculator, each time it's started, gets the same cases from the first one on, and none
   before it's on disk.
6. One calculator that dissents, crashes or stalls doesn't stop the other two. It votes again once
   it has caught up, and a repeat offender is retired for good.
7. An unfinished run never looks finished, and a new run never overwrites an earlier one. A run whose
   records or file of cases were changed under it never finishes, however that file was given.
8. A restarted calculator gets a whole timeout for its first answer, whatever its offense was.
9. Memory doesn't grow with the number of cases, kept or new, however much slower one calculator is, and
   whichever line endings the cases have.
10. Exit code 0 means that the run finished, no case was flagged and no calculator was retired. What
    becomes of standard output never changes the exit code.
11. The same cases give the same journal, whichever line endings they have and however a pipe splits
    them.
12. However often a run is stopped and resumed, each case ends with exactly one row, in order, whose
    votes were given for that case after the same earlier cases.
13. A refused resume changes nothing, and two runs never write one folder at once.
14. A forgiven offense never counts toward retirement.
15. The summary counts each offense in the report exactly once, forgiven or not.
16. A run that's never given `--forgive` forgives nothing, and no offense waits on forgiveness.
17. Stopping a run never adds an offense, unless it makes a calculator give a wrong figure for a case that
    the other two still answer. That's a dissent, and a dissent counts at once, even during a shutdown.
18. One calculator never holds up two that agree on case 1 for more than about one timeout, however high
    `--offenses` is. That timeout runs from when the case exists, and not from when the other two answer it.

## Other rules
- A retirement gives exit code 4 even if it came at the last case, and every figure had three votes.
  Offenses short of retirement still give 0.
- The tolerance is an amount, and not a proportion. A difference of exactly that much still agrees.
- A flagged case gets no figure, even if its middle answer agrees with both others. The actuary is
  shown every answer.
- When no two answers agree, the case is flagged and nobody is blamed. If only two have voted and the
  third is replaying, the case first waits for the third to break the tie.
- The cases need no end marker. So input that was cut short looks complete, and half a last line is
  valued as a case.
- A line of cases ends at LF, CR LF or CR alone, in any mix, so no case contains a CR. Blank lines are
  skipped and get no number. A byte-order mark at the very start is dropped.
- A run is unfinished if the size or time of its file of cases changes, even by `touch`. It stops at
  once, unless it has read the whole file, and then it first decides what it read. Renaming another
  file over it does no harm. For cases that are still being written, use a pipe.
- A file on standard input is valued from wherever the shell has read to, as after `read header`.
- No more cases are sent while 10,000 are undecided, so the others can't get far ahead of a slow one.
- The accepted figure is that of the first calculator, in the order A, B, C, among those that agreed.
  It's copied as written. No cell of results.csv is escaped for a spreadsheet, which may run one such
  as `=1+1` as a formula. Bytes that aren't UTF-8 are replaced.
- A case waits for every calculator that has caught up, until its timeout, even if two already agree.
- An answer that isn't a number, such as `NaN` or `error`, is a vote that agrees with nothing. So a
  case that all three reject is flagged, and nobody is blamed. A number whose last digit is over 400
  places from the point counts as not a number.
- Any line that isn't the answer to the calculator's next case is an offense, and so is a line of over
  4,096 bytes, counting its ending. A space follows the case's number, and a tab there is an offense. A
  last line with no line ending is never an answer, and CR alone doesn't end one.
- Votes cast before a crash or a stall still count, even after retirement. But when a calculator
  dissents, the answers that it had already given to later cases are dropped uncounted, and it may
  answer those cases again after its replay.
- A replayed answer's figure isn't compared with anything. A crash, a stall or a stray line during a
  replay is an offense, so a calculator that always crashes on some case is soon retired.
- A calculator's offenses add up over the whole run, through every resume, until they're forgiven. That
  includes one at an undecided case that's then corrected or removed.
- An answer counts toward `--forgive` when its case is decided. A vote that was cast before an offense is no
  part of the row after it, so a retired calculator is never forgiven.
- A stall or a stray line waits on forgiveness just as a crash does. The calculator is killed at once, and the
  wait ends when its answers have earned forgiveness or one has dissented.
- Two that agree don't wait for a replay, so one that's no faster than they are may never catch up. The
  summary says how many figures were accepted without a third vote.
- Time only counts toward a stall while the calculator has a case to answer, and the runner is waiting.
  If the runner is paused, however long, that counts for at most a tenth of the timeout.
- An offender is killed with SIGKILL, along with all that it started, and is gone before it's restarted.
- After its last answer of the run, a calculator's output and exit code are ignored. At the end it has
  one more timeout to exit, and an unfinished replay is killed at once. While a pipe of cases is still
  open, no answer is known to be the last, so even an exit with code 0 is an offense once the output ends.
- What a calculator has started is killed about 50 ms after its crash, at most. After an exit with code 0
  it runs on, until the output has ended, an answer is overdue or the run is over. The end of a run doesn't wait
  for it.
- A run stops unfinished at the first case that can't get two votes, because two calculators are
  retired. No case is ever skipped, so one that always crashes two calculators ends the run.
- A run also stops at SIGINT, SIGTERM or SIGHUP, and then ends by that signal. A shutdown may reach the
  calculators first, so an exit of any kind, or a stray line, only counts if the run hasn't been interrupted a
  quarter of a second later. Cases that were waiting for that calculator wait that long, and so does the summary.
  A dissent or a stall counts at once.
- The restart waits for that quarter of a second too, unless the calculator had answered nothing.
- A folder given as the cases, by `--cases` or as standard input, is refused with exit code 2 before
  anything is written.
- If the cases can't be read or the folder can't be written, the run stops with no summary, and the last
  row of results.partial.csv may be cut short.
- The journal, the results and the report are read back before the run finishes. If anyone else has
  changed or removed one, the run ends with an error and no summary. To look at one mid-run, copy it.
- The runner waits for a reader of its summary that's slow, or stuck, for as long as that keeps the pipe
  open.
- All of a run's files, including the logs, get the permissions that the umask gives a new file.
- The report is in the order that things were counted, which isn't always the order of the cases.
- Work is saved two seconds after it's done. A resume drops the rows, report lines and offenses that came
  after the last save.
- A resume also needs the file `checkpoint`, and is refused if that has been changed or removed.
- A resume is refused if the folder has a stray file, even a copy of the results or an editor's backup, and
  names the file. Move that away, and resume again.
- A line that's added to the results or the report after a summary is an edit, so a resume is refused. After
  a stop that wrote no summary it's dropped, like the run's own unsaved work.
- A run is finished once results.csv has its name. If it stopped before its summary, a resume adds that.
- A resume that's given only the decided cases finishes the run, even if two calculators are retired.
- A resume that's interrupted, or can't read its cases, before it has compared all the decided ones changes
  nothing. A failed read exits with 3.
- A resume doesn't need the program of a calculator that it won't start.
- The report doesn't say when a calculator has caught up after a resume, unless it has offended since.
- Each resume with `--replace` is a new replacement, even with the same command line. The letters are
  capitals. Command lines are compared word by word, so their quoting may differ.
- A run holds its folder until its calculators are gone, and stops with an error if that's moved or removed.
  On a network disk, the lock may only keep out resumes on the same machine.
