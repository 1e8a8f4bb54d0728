# Notes

## Open questions about the spec
- **Does a flagged case get a figure?** When the middle answer is within tolerance of two that
  disagree, the spec flags the case and doesn't say whether the middle one is accepted. It isn't:
  the case gets no figure, and the actuary is shown all three answers.
- **Is the tolerance an amount or a proportion?** It's an amount, such as 0.01, and a difference of
  exactly that much still agrees.
- **What if no two answers agree?** The case is flagged and nobody is blamed. If only two have
  voted and the third is replaying, the case first waits for the third to break the tie.
- **Should a run survive the death of the runner itself?** The spec only restarts calculators, so
  an interrupted run isn't resumed. Start it again in a new folder.

## Rules that must always hold
1. Every accepted figure is one that a calculator really gave and another agreed with, for that
   same case.
2. When the middle answer is within tolerance of both others but those two disagree, the case is
   flagged and nobody gets blamed.
3. A calculator is only blamed for an answer if the other two agree with each other, and neither
   agrees with it.
4. Replay never produces a second vote or a duplicate result. Each case gets one result, in order.
5. Every calculator, each time it's started, gets the same cases from the first one on, and none
   before it's on disk.
6. One calculator that dissents, crashes or stalls doesn't stop the other two. It votes again once
   it has caught up, and a repeat offender is retired for good.
7. An unfinished run never looks finished, and a new run never overwrites an earlier one.
