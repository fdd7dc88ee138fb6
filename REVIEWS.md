# Reviews

## 2027-01-07, of commit b1d35ba

### Bug: an end is joined to the parallel crack beside it, with no report
Run this with `--scale 1 --snap 4`:

    stroke,x1,y1,x2,y2
    a,0,-20,0,0
    b,3,-20,3,20
    x,3,2,0,2
    x,0,2,-20,-18
    floor,0,-20,3,-20

`a` and `b` are straight, and run side by side for five snapping distances. `x` branches off `b`, passes
in front of the tip of `a`, and bends there.

**The right answer** keeps `a` off `b`. SPEC.md says that "two cracks running close beside each other must
stay separate", as do rule 3 in NOTES.md and "Shaky and pixel tracings" in README.md. The end at (0, 0)
should be left open as "cracks run side by side", with no join, no island and a junction of 3 branches.
That's what the program gives if `x` is straight, as `x,3,2,-20,2`.

**The program** draws `a` sideways onto `b`, and measures the strip between them as an island. The report
lists no open place, and the worksheet is empty:

    Crack length: 96.992 mm (94.284 mm as traced)
    Junctions: 1 (1 with 4 branches)
    Islands: 1 (57.000000 mm² in all)
    Joins made: 1
    Places left open: 0

The same join is made without `floor`. It's also made if `b` stops at (3, 2) and `x` goes on from there to
(20, 2), but not if that point is only a bend. Of 72,000 random tracings of such a pair with a bent branch,
145 were joined. Of 24,000 with straight branches, none was.

### For the owner to decide
README.md or NOTES.md allows each of these, so none is counted as a bug. All are at `--scale 1 --snap 1`.
A stroke is written as its label and its points, and the frame is `f 0,0 20,0 20,10 0,10 0,0`.

1. **Outlining each island by itself counts the shared cracks twice, with no report.**
   `p 0,0 10,0 10,10 0,10 0,0; q 10.1,0 20,0 20,10 10.1,10 10.1,0` gives 79.8 mm, no junction and no open
   place. If that's one crack, it's 70 mm and two junctions. If the two outlines touch, as with
   `q 10,0 20,0 20,10 10,10 10.3,5 10,0`, the sliver between them is a third island, too large to be listed.
2. **A bend that stops just short of a crack isn't reported.** In the frame, `v 5,0 10,9.9 15,0` misses by
   0.1, and two islands are measured as one of 150.5 mm². Nor is it reported as two strokes with a flat tip,
   which is usual in pixels: `p 5,0 9.9,9.9 10,9.9; q 10,9.9 10.1,9.9 15,0`.
3. **Ruling on an end can leave a corner unmentioned.** In the frame, `p 5,0 10,9.9; q 10,9.9 15,0` is listed
   as a close corner. Add the spur `s 10.3,10 10.3,10.3`, and only the spur's end is listed. With
   `apart,10.3,10.3,0.1`, or an `accept` there, no place is open, though the corner is outside the circle
   and was never shown.
4. **One crossing may count as two junctions, with no report.** `a -10,0 10,0; b 0,0 0,10;
   c 0.001,0 0.001,-10` has two of 3 branches, and not one of 4.
5. **Many long, slanted segments take minutes.** 20,000 parallel diagonals, 10 apart and 200,000 high, took
   two minutes, though none touches another. A painting is unlikely to give that.

### What else was tried, and held
- 40,000 crowded tracings, from millionths of a unit to the limit of the coordinates, with all three rulings.
  None panicked. In the 33,000 whose meets weren't refused, shuffling and reversing changed nothing, accepting
  the worksheet left no place open, and an `apart` over everything gave the figures of `--snap 0`.
- 5,200 tracings at `--snap 0`, with nested islands, overlaps or meets, against a separate model in exact
  fractions. The lengths, branches and areas agreed.
- 120,000 shaky, parallel pairs with no branches, within README.md's limit. None was joined.
- Honeycombs of a million segments with missed ends, in 13 to 17 seconds. They had every junction and island,
  and tracing a smaller one twice changed no figure in the summary.
- Odd CSV in both files: a byte order mark, CRLF, blank rows, quotes, repeated headers, short rows and `nan`.
  Also a link, a folder, a full disk, and the worksheet piped back in. Each was read rightly or refused.

## 2027-01-07, a second look, of commit 34d39a7
The code is as it was for the review above, and that bug is still there. This one looked at cracks that
bend, strokes that cross themselves, and whether a report with no open place is right. A stroke is written
as its label and its points, and every run has `--scale 1`.

### Bug 1: parallel cracks that turn a corner together are joined, with no report
Run this with `--snap 4`:

    stroke,x1,y1,x2,y2
    a,3,-40,3,3
    a,3,3,-5,3
    b,0,-40,0,0
    b,0,0,-3,0
    floor,0,-40,3,-40

`a` and `b` run side by side for ten snapping distances, turn left together, and stop. They're exactly
parallel before and after the turn, and never less than 3 apart. Neither has a shake, and nothing branches
off near the turn.

**The right answer** is no join and no island, with the ends left open as "cracks run side by side".
SPEC.md says that "two cracks running close beside each other must stay separate", as does rule 3 in
NOTES.md. That's what the program gives if `a` stops at (-4, 3) or at (-6, 3).

**The program** joins the two ends, and measures the strip between the cracks as an island. The worksheet
is empty:

    Crack length: 96.469 mm (97.000 mm as traced)
    Junctions: 0
    Islands: 1 (141.041502 mm² in all)
    Joins made: 1
    Places left open: 0

It also happens in two other ways, each with a false island and no open place:
- **One crack goes on.** At `--snap 4`, `a 3,-40 3,4 -3,2.5; b 0,-40 0,0 -40,-10; floor 0,-40 3,-40` is
  exactly parallel too. The end of `a` is drawn sideways onto `b`, which gives a junction and 133.076427 mm².
  Of 20,000 random pairs that turn by 75° to 135°, with one ending near the turn, 481 were joined.
- **The turn is a smooth curve.** At `--snap 1`, take arcs about one center, of radius 1.5 through 80° and
  of radius 1.75 through 110°, in steps of 5°, with straight lead-ins from a floor. Their ends are joined. Of
  6,000 random pairs with a radius of about 1.5 to 2.25, 361 were. Of 6,000 at about 4 to 6, none was.

### Bug 2: a stroke that overshoots itself gets an extra branch, with no report
Run this with `--snap 4`:

    stroke,x1,y1,x2,y2
    a,0,-20,0,20
    a,0,20,20,20
    a,20,20,20,0
    a,20,0,0,0
    a,0,0,-1,1

One stroke goes up, around an island and back to itself, like a P. It overshoots by one diagonal pixel.

**The right answer** trims that pixel, for 100 mm and a junction of 3 branches, or else lists the end as
open. Rule 5 in NOTES.md says that every loose end with a crack in reach "is joined or reported, unless it's
a spur or a lone speck". A spur's stroke starts on another crack, and this one goes through. NOTES.md's rule
on strokes that cross themselves may excuse not trimming it, but not the silence. It's trimmed if the last
point is (-1, 0), or if the last three rows have another label.

**The program** does neither:

    Crack length: 101.414 mm (101.414 mm as traced)
    Junctions: 1 (1 with 4 branches)
    Islands: 1 (400.000000 mm² in all)
    Joins made: 0
    Places left open: 0

This is usual in pixels. Of 5,000 such loops, drawn pixel by pixel at random angles and overshooting by
1 to 3, **2,601 had the wrong branches and no report**. With each loop split into two strokes, none had.

Two strokes that overshoot onto the same pixel go unreported too. `a -20,20 0,0 1,0; b 0,-20 0,0 1,0` should
be a bend, or be left open, and is a junction of 3 branches.

### For the owner to decide
None of these is counted as a bug.

1. **A mended gap hides a close corner, with no ruling involved.** At `--snap 1`, the corner of
   `p 5,0 10,9.9; q 10,9.9 15,0` is listed if the frame is whole. Let the frame's stroke start and stop near
   it, as `f 10.4,10 20,10 20,0 0,0 0,10 10.2,10`. That gap is closed, no place is open, and two islands are
   measured as one of 150.5 mm². README.md allows it: "A crack with a loose end in that reach doesn't count."
2. **Four ends that miss one crossing may give no junction, with no report.** This is the same gap. Two ends
   happen to stop on one pixel, and the other two are joined to each other. It happened in 5 of 2,000 pixel
   crossings at `--snap 4`. Another 73 had two junctions, as in item 4 of the review above.
3. **`--rulings a.csv --rulings b.csv` ignores `a.csv`, with no warning.** Many commands take the last of a
   repeated option, but here a whole file of rulings is left out.
4. **Very many ends at one point are slow.** 1,000 long strokes that all stop within 0.5 of one point took
   about a minute at `--snap 1`, and 5,000 were stopped after 150 seconds. A painting is unlikely to give that.

### What else was tried, and held
- 56,000 bends, Ts, Ys and crossings with missed ends and a known answer. Those that were straight or only
  shaky were all right, but for one that was reported. In whole pixels, the wrong answers that were looked
  at were bug 2, item 2, one crossing counted as two junctions, or ends rounded out of each other's reach.
- 36,000 parallel pairs that curve, wave or turn by less than 75°, where one crack goes on. None was joined
  without a report.
- 600 wavy honeycombs with missed ends. Each had the right junctions and number of islands, or listed an open
  place. A `meet` at every junction always gave the right ones, and marking a worksheet's rows `apart`
  always settled its ends.
- Half a million segments, with up to 1,000 points to a snapping distance, in 7 to 8 seconds. One label for
  every stroke, a snapping distance 300 times too large, and a `meet` that holds most of a painting each
  took under 10 seconds on about 100,000 segments.
- Options before the file, pipes as files, an empty file, a row with too many cells, and lines that end in
  CR alone. Each was read rightly or refused.
