# Notes

## Rules that must always hold
Rules 2 to 9 hold for the tracing as the `meet` rows have corrected it, and don't limit what a `meet` may
do. An accepted place counts as reported, and so does an end in an `apart` circle, which wasn't meant to
meet anything.

1. Shuffling the rulings, or shuffling or reversing the segments, never changes the report or the worksheet.
2. Ends that were meant to meet are joined, as at a T, a Y or a flake, and no end is moved farther than the
   snapping distance.
3. Two cracks that run close beside each other stay separate, within README.md's limits, also where they
   turn together or one branches.
4. A chain of near neighbors never collapses into one point.
5. A join that's ambiguous is left open, and the report says where it is. Every loose end with another
   crack or end in reach is joined or reported, unless it's a true spur or a lone speck. So is every end
   that nearly closes a loop, however small.
6. A dead-end crack adds length, and never an island.
7. No paint is counted twice, even where one island lies inside another.
8. Closing the gaps changes only the tails of the joined ends. It cuts off no crack, leaves no new loose
   end, and makes no junction or island other than by those joins.
9. Every corner and small island that README.md calls a near miss is listed once, and no other is. Listing
   it changes no measurement or join, and hides no other place.
10. A `meet` redraws nothing outside its circle, beyond rounding.
11. An `accept` changes no measurement or join, and no place is dropped without being counted as accepted.
    Adding a worksheet's rows to the rulings, each marked `accept`, leaves no place open.
12. A loose end in an `apart` circle stays loose, exactly where it was before the snapping, and no join
    bends a crack through it. Just the joins that would move or trim such an end are stopped. Every other
    join is made as it would be without the circle, and no new one is.

## Other rules

### Tracings and the report
- A junction has three or more branches. Two cracks that meet end to end make a bend, which isn't listed.
- Labels only say which segments are one stroke, so renaming a stroke changes no measurement.
- A segment of no length is ignored.
- The edge of the painting isn't a crack. A patch that lies against it is an island only if the edge was
  traced, and then the edge adds to the length.
- Junctions and open places are listed by x and then y, and islands from the largest down. A place goes by
  the first point shown. On a tie, small islands come last, in the order of the Islands section.
- Lengths are printed to 3 decimal places and areas to 6. The scale and the snapping distance are at most
  1,000,000.

### Joins
- A distance that equals the snapping distance is within it.
- Every join is decided on the tracing as it was before any snapping, so one join never makes another
  possible.
- An end's tail gives its direction, and its *course* is its direction over three snapping distances. Past a
  junction, both its own stroke and any branch that goes straight on give it a course.
- The rules on chains and on ends side by side also cover separate groups that pick one meeting point. An
  end that has overshot that point is there already, and needn't be a neighbor.
- In an average, an end that overshoots counts as being where it crossed.
- An end that already touches a crack isn't loose. One that's left open stays as it was traced, so an
  overshoot there counts as a branch.
- On a crack up to twice the snapping distance long, with both ends loose, each tail is a third of it.
- Whatever a joined tail holds is taken for a slip of the hand and erased, even a curl or a closed loop.
- A crack that wobbles out of an end's reach and back, but keeps its course, is one crack and not two.
- An end that's equally near two points of one crack, as inside a V, joins the first by x and then y.
- Two ends that come from opposite directions and pass each other within the snapping distance are one
  crack, and are joined.
- Two ends that stop short of a crack on opposite sides, and are out of each other's reach, are a chain if
  they pick the very same point of it. If their points are more than rounding apart, each is joined.

### Cracks side by side
- Either the tails or the courses can show that two cracks are side by side, so a hook of a pixel or two
  doesn't join them.
- Two cracks *stay close* if they're still within the snapping distance of each other both two and three
  times that distance from the end, along any of their branches. The end is then left open, whatever their
  directions. That doesn't apply to two ends that face each other, or to cracks that are connected within
  four snapping distances of the end, as around a flake.
- An end that runs beside a crack stays off it, even if it crossed that crack a little way back. Nor does it
  join a branch in front of it, if that leads to a crack that it stays close to.
- An end that has gone past the tip or the corner of a parallel crack is side by side with it once that tip
  or corner is out of its reach, however short the overlap.
- A crack that merges at less than about 27° is left open, and has to be traced up to the other one. So is
  one that runs alongside and turns in only for its last stretch, if that's shorter than about 1.3 snapping
  distances.

### Overshoots, spurs and specks
- An end whose stroke goes on through a junction is an overshoot. It's trimmed by up to the snapping
  distance, even if the two cracks stay close. A longer one is reported if its tip is still in reach.
- Where a stroke crosses itself, it goes on by the straightest branch, if just one is straightest and that's
  within about 27°. Otherwise, if it has an even number of branches there, it goes on by the opposite one.
  Where two strokes share an end and then part, it goes on by the one that turns less.
- A spur is a crack whose stroke starts on another. Its end is a dead end, and isn't reported, if all that's
  in reach is connected to its root, and it's heading away from that or has no direction. Any other end
  that's heading away from the cracks in its reach is reported.
- A spur may start on its own label. That's in doubt, and the end is reported, if the stroke has another
  junction within the snapping distance, or stops in at most two places and so could be one line. A stub on
  a closed outline with the same label is therefore listed.
- A crack that lies wholly within the snapping distance of its own end has no direction, and is never
  joined. It's reported if another crack or end is in reach, unless it's a spur. A speck, whose two ends are
  both like that, isn't reported just because they're in reach of each other.

### Loops and flakes
- An end nearly closes a loop if it's nearer to its own crack, or to the one that it's a spur of, than a
  third of the loop's width. It's then no dead end, even on a spur or a speck. That takes in a short,
  straight spur that lies within about 19° of its crack.
- A stroke that goes around a flake up to four snapping distances across, and stops in reach of its own tip,
  gets no course from doing so, and so its ends can meet. If a flake under about three snapping distances
  across has two gaps, its ends are side by side, and both gaps are left open.
- A gap at the wide end of a long, thin flake is left open if the flake's sides stay close.

### Corners
- A stroke stops at a corner if just one of its branches is there. Whether a crack goes straight on is
  judged by the straight pieces that meet at that point, however short they are.
- Cracks that are connected within a corner's reach are one crack, so a loose end that excuses any of them
  excuses them all. One that's connected only farther off is another crack, even if it's one of the
  corner's own strokes. An end that's ruled `apart` excuses nothing.
- An end is joined to a corner's own crack also if the meeting point is just out of the corner's reach, so
  long as the crack gets there with no junction on the way, within twice the snapping distance of the end.
- A corner is listed with the strokes that stop there, sorted by their characters' codes, with capitals taken
  as small letters.

### Rulings
- A ruling is written in small letters. A row whose ruling is blank is ignored whatever its numbers are. If
  the rulings have several faults, just one is reported.
- The rulings may come from standard input, as `--rulings -`, unless the tracing does. That exits with 2.
- An `accept` or an `apart` may overlap any circle, or hold nothing.
- With `--rulings`, the summary also has "Meetings ruled", which counts the `meet` rows, and "Places
  accepted". With an `apart` row it has "Joins stopped". "Joins made" counts only the snapping's other joins.
- A `meet` counts the points on its rim once they're rounded. Cracks that touch it at one point count once,
  and share one line to the center, which has their labels. A crack that only grazes the rim touches it at
  one point.
- A point on the rim is worked out from the segment as it was traced. Outside the circle, that segment still
  goes through every junction that it did.
- For a small island, the points that an `accept` has to hold are the two corners that the report shows.
- A worksheet's rows are in the report's order. A row's center is the middle of the bounding box of the
  points that the report shows, with halves going up. Its radius is the distance to the farthest of them,
  rounded up to a millionth, plus the snapping distance.
- An `apart` leaves the other ends of an open place listed. If there are none, the place counts as accepted.
- Separate joins that pick one meeting point are stopped, and counted, separately. A join that would be left
  open anyway isn't counted as stopped, and still crowds out its neighbors.
