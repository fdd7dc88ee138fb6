# Notes

## Open questions
- The spec doesn't say how to tell a gap from two cracks that lie close together. The program goes
  by direction: cracks within about 27° of each other are side by side. So a crack that really does
  merge at a shallower angle is left open and reported, and has to be traced up to the other one.

## Rules that must always hold
1. Shuffling or reversing the segments never changes the report.
2. Ends that were meant to meet are joined, and no end is moved farther than the snapping distance.
3. Two cracks that run close beside each other stay separate.
4. A chain of near neighbors never collapses into one point.
5. A join that's ambiguous is left open, and the report says where it is.
6. A dead-end crack adds length, and never an island.
7. No paint is counted twice, even where one island lies inside another.
