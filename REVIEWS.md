# Reviews

## 2027-01-07, of commit b1d35ba

### Bug: an end is joined to the parallel crack beside it, with no report
Run this with `--scale 1 --snap 4`:

    stroke,x1,y1,x2,y2
    a,0,-20,0,0
    b,3,-20,3,20
    x,3,2,0,2
    x,0,2,-20,-18
    floor,0,-20,3,-20

`a` and `b` are straight, and run side by side for five snapping distances. `x` branches off `b`, passes
in front of the tip of `a`, and bends there.

**The right answer** keeps `a` off `b`. SPEC.md says that "two cracks running close beside each other must
stay separate", as do rule 3 in NOTES.md and "Shaky and pixel tracings" in README.md. The end at (0, 0)
should be left open as "cracks run side by side", with no join, no island and a junction of 3 branches.
That's what the program gives if `x` is straight, as `x,3,2,-20,2`.

**The program** draws `a` sideways onto `b`, and measures the strip between them as an island. The report
lists no open place, and the worksheet is empty:

    Crack length: 96.992 mm (94.284 mm as traced)
    Junctions: 1 (1 with 4 branches)
    Islands: 1 (57.000000 mm² in all)
    Joins made: 1
    Places left open: 0

The same join is made without `floor`. It's also made if `b` stops at (3, 2) and `x` goes on from there to
(20, 2), but not if that point is only a bend. Of 72,000 random tracings of such a pair with a bent branch,
145 were joined. Of 24,000 with straight branches, none was.

### For the owner to decide
README.md or NOTES.md allows each of these, so none is counted as a bug. All are at `--scale 1 --snap 1`.
A stroke is written as its label and its points, and the frame is `f 0,0 20,0 20,10 0,10 0,0`.

1. **Outlining each island by itself counts the shared cracks twice, with no report.**
   `p 0,0 10,0 10,10 0,10 0,0; q 10.1,0 20,0 20,10 10.1,10 10.1,0` gives 79.8 mm, no junction and no open
   place. If that's one crack, it's 70 mm and two junctions. If the two outlines touch, as with
   `q 10,0 20,0 20,10 10,10 10.3,5 10,0`, the sliver between them is a third island, too large to be listed.
2. **A bend that stops just short of a crack isn't reported.** In the frame, `v 5,0 10,9.9 15,0` misses by
   0.1, and two islands are measured as one of 150.5 mm². Nor is it reported as two strokes with a flat tip,
   which is usual in pixels: `p 5,0 9.9,9.9 10,9.9; q 10,9.9 10.1,9.9 15,0`.
3. **Ruling on an end can leave a corner unmentioned.** In the frame, `p 5,0 10,9.9; q 10,9.9 15,0` is listed
   as a close corner. Add the spur `s 10.3,10 10.3,10.3`, and only the spur's end is listed. With
   `apart,10.3,10.3,0.1`, or an `accept` there, no place is open, though the corner is outside the circle
   and was never shown.
4. **One crossing may count as two junctions, with no report.** `a -10,0 10,0; b 0,0 0,10;
   c 0.001,0 0.001,-10` has two of 3 branches, and not one of 4.
5. **Many long, slanted segments take minutes.** 20,000 parallel diagonals, 10 apart and 200,000 high, took
   two minutes, though none touches another. A painting is unlikely to give that.

### What else was tried, and held
- 40,000 crowded tracings, from millionths of a unit to the limit of the coordinates, with all three rulings.
  None panicked. In the 33,000 whose meets weren't refused, shuffling and reversing changed nothing, accepting
  the worksheet left no place open, and an `apart` over everything gave the figures of `--snap 0`.
- 5,200 tracings at `--snap 0`, with nested islands, overlaps or meets, against a separate model in exact
  fractions. The lengths, branches and areas agreed.
- 120,000 shaky, parallel pairs with no branches, within README.md's limit. None was joined.
- Honeycombs of a million segments with missed ends, in 13 to 17 seconds. They had every junction and island,
  and tracing a smaller one twice changed no figure in the summary.
- Odd CSV in both files: a byte order mark, CRLF, blank rows, quotes, repeated headers, short rows and `nan`.
  Also a link, a folder, a full disk, and the worksheet piped back in. Each was read rightly or refused.
