# craquelure

Craquelure is the web of fine cracks in old paint. This command measures a tracing of those cracks, so that
you can compare paintings or follow damage over time. It reports their total length, the branches at each
junction, and the area of every *island*, a patch of paint that cracks surround. It closes small gaps left
by the tracer's hand, keeps neighboring cracks apart, and lists the places where it wasn't sure.

## The usual job
**1. Measure the tracing.** `--scale` is the millimeters of painting to one unit of the tracing. `--snap` is
the *snapping distance*, which is how many units a loose end may move. Make it a little more than the widest
gap that should close. With 0, nothing is snapped.

    stet build
    tmp/main examples/panel.csv --scale 0.5 --snap 1

```
Crack length: 96.180 mm (95.880 mm as traced)
Junctions: 2 (2 with 3 branches)
Islands: 3 (200.000000 mm² in all)
Joins made: 3
Places left open: 2

Junctions
  (20, 0): 3 branches
  (20, 20): 3 branches

Islands
  (20, 0) to (40, 20): 100.000000 mm²
  (0, 0) to (20, 20): 87.500000 mm²
  (5, 5) to (15, 15): 12.500000 mm²

Left open
  cracks run side by side:
    (25, 10): end of twin-1
    (25, 10.4): end of twin-2
  cracks run side by side:
    (35, 10): end of twin-1
    (35, 10.4): end of twin-2
```

Places are in the tracing's units. An island is shown by its bounding box, and its area leaves out any
islands inside it.

**2. Print a worksheet,** which has a circle around each open place.

    tmp/main examples/panel.csv --scale 0.5 --snap 1 --worksheet > rulings.csv

**3. Rule on each place.** Look at the photograph, and fill in the first column. Write `meet` if the cracks
meet there, `apart` if they really stop there, or `accept` if the place is right as measured.
examples/panel-rulings.csv is this worksheet, filled in:

```
ruling,x,y,radius,reason
accept,25,10.2,1.2,cracks run side by side
meet,35,10.2,1.2,cracks run side by side
```

**4. Measure again,** with your rulings.

    tmp/main examples/panel.csv --scale 0.5 --snap 1 --rulings examples/panel-rulings.csv

The report now begins like this:

```
Crack length: 96.197 mm (95.880 mm as traced)
Junctions: 2 (2 with 3 branches)
Islands: 3 (200.000000 mm² in all)
Joins made: 3
Meetings ruled: 1
Places left open: 0
Places accepted: 1
```

The exit code is 0 even if places are left open. It's 1 for a bad tracing or bad rulings, 2 for an unreadable
file or a bad option, 3 if the report couldn't be written, and 141, with no message, if its pipe closes early.
An option that takes a value is refused if it's given twice.

## The tracing
A tracing is a CSV file, or `-` for standard input. Each row is a straight segment, labeled with its stroke:

    stroke,x1,y1,x2,y2
    border,0.3,0,40,0
    border,40,0,40,20

The rows may come in any order. Other columns are ignored, though no two may have the same name. Cracks that
cross or touch are connected there. A stretch that's traced twice counts once only if the two agree to within
rounding, and is otherwise two cracks side by side.

Coordinates run from -1,000,000 to 1,000,000. They, and the points where cracks cross, are rounded to a
millionth of a unit, and a crack that passes within that rounding of such a point goes through it. From there,
what touches what is exact. A join or a `meet` shifts just the straight piece that it cuts or lands on, by
that rounding, so the piece may then touch a crack that was a millionth away.

## How gaps are closed
Only loose ends move. An end's *tail* is its last stretch, as long as the snapping distance, and a join
redraws just that, straight to the meeting point. Anything within that distance is *in reach*.

1. Ends are *neighbors* if they're in reach of each other, or their tails cross. A group meets only if every
   two of its ends are neighbors. Otherwise it's a chain, and is left open.
2. Ends that point the same way, to within about 27°, or that are drawing apart, are side by side, and are
   left open. So is an end that runs along another crack, or one whose crack stays close to the other through
   a turn. An end that's heading away from a crack is left open too, unless it's a spur of that crack.
3. Ends that stop short of a crack, or overshoot it, join it at its junction if one is in reach, and otherwise
   at its nearest point to their average. If two cracks or junctions compete, they're left open.
4. With no crack to join, two ends at an angle meet at the corner that they're heading for, if it's in reach.
   Any others meet at their average.
5. A join is left open if it would move an end farther than the snapping distance, or run into or along
   another crack or join.
6. In a group that's left open, two neighbors with the same label are still joined, if rules 2 and 5 allow it
   and no third end of that stroke competes.

[NOTES.md](NOTES.md) has the finer points.

## Limits
**Parallel cracks stay apart only within these two limits.** Past them, they may be joined without a report,
though most aren't.

- They may turn by up to 135°, on a curve or at a corner, if they're no more than the snapping distance apart
  and run together, unconnected, until four times that distance from the end. That leaves out a sharper turn,
  a zigzag, a crack that crosses both near the end, and a wider pair that only shakes into reach.
- They may shake and branch, if they run side by side for three snapping distances, don't touch as traced, and
  each strays less than a third of that distance from a straight line. Whole pixels stray by up to 0.7, so a
  tracing in pixels, with a shake of 0.4, needs `--snap 4`. Of 8,000 such pairs, 2.6 pixels apart, none met at
  `--snap 2.5` or `3`, and one did at `--snap 2`.

Where two cracks reach a third from opposite sides, about the snapping distance apart, one end may be listed
as side by side.

**Give a spur a label of its own.** A stroke may overshoot itself, and an end that could be either an
overshoot or a spur is left open. If one label is used for everything, a short spur at a junction may be
trimmed.

**Some slips leave no loose end.** Nothing is moved for them, but two kinds of *near miss* are listed as open
places, unless `--snap` is 0.

- A *corner* is a point, other than a loose end, where two or more strokes stop and no crack goes straight on
  to within about 27°. It's listed if, before the snapping, another crack is in reach and isn't connected to
  it within that reach. A loose end in reach excuses its crack if that end is listed itself, or is joined to
  the corner's own crack. A bend within one stroke is never listed, so if it stops just short of a crack, two
  islands may be measured as one.
- An island is listed as small, and still measured, if its area in the tracing's units is at most the square
  of the snapping distance. Three cracks that just miss one crossing make such a sliver. Traced junctions are
  never merged, so one crossing may also show as several junctions, with no report.

**Size.** A million short segments take about 15 seconds and 1.2 GB. Thousands of long, slanted segments that
lie close together are slower, as are thousands of flakes that each have thousands of dead ends to their left.
If the snapping distance spans many cracks, a million segments can take minutes: 90,000 corners took 6 seconds
at 10 times their spacing, and 35 at 100 times. On a million segments, 10,000 meets add 15% to 35% to the time,
or about 70% on a grid with nothing to snap. Aparts add next to nothing, though 10,000 huge ones that just
missed the tracing added about 65%.

## Rulings
A rulings file has the columns `ruling,x,y,radius`, and is read as a tracing is. Each row is a circle in the
tracing's units, and its rim belongs to it. The radius is above 0, once rounded, and at most 3,000,000. Every
row needs as many cells as the header, so keep the `reason` column in a file that you add a worksheet's rows
to. A worksheet lists only the places that are still open after any rulings.

**`meet`** erases everything in the circle, and draws a straight line to its center from each point where
what's left touches the rim. Everything but the length "as traced" then goes by this corrected tracing, even
at `--snap 0`. A `meet` isn't held to the snapping rules, so **it may gather a chain or parallel cracks, move
an end beyond the snapping distance, or erase an island.**

**`accept`** takes a place off the list if that one circle holds every point that the report shows for it.
A listed end stands for any close corner in its reach, even once it's accepted, so **look at everything within
the snapping distance of a place before you accept it.**

**`apart`** stops each join that would move or trim an end whose tip is in the circle, and those ends aren't
listed. If a stopped join has ends outside every `apart`, they're listed as one place, so widen the circle or
accept them. Corners and small islands are still listed.

The rulings are refused, with the line at fault, if the file is malformed, a number is out of range, a ruling
is unknown, two `meet` circles overlap or touch, or a `meet` has fewer than two points on its rim to draw from.

## What's proved, and what's only tested
**No length, count of branches or area is proved.** These rules are, for every tracing and snapping distance.
With rulings, those on ends, joins and islands apply after your meets and before your accepts.

| This is proved | This is only tested |
|-|-|
| Shuffling or reversing the segments changes no measurement, and no segment is lost or made up. | The order of the rulings doesn't matter. |
| No end moves farther than the snapping distance. Loose ends that are drawn to one point are neighbors, unless one had overshot it. They don't point the same way, and aren't drawing apart unless their tails cross. These rules are checked on every run, and the proof is that no join skips the checks. | Each end's tail, direction and crossings are found rightly. Cracks that turn together stay apart, and an end stays off a crack that it runs beside. |
| Each loose end is joined, left open, ruled `apart`, or judged to be a dead end. | A dead end has nothing in reach but its own crack and the one that it's a spur of. |
| An island is listed as small just when its area is at most the square of the snapping distance. Every open end, close corner and small island that was found is among the open places. | The right corners are found. |
| A line runs from each joined tail to its meeting point, with its labels, and no other line is new. A straight piece is kept as it was, unless a joined tail lies on it or an end joins it. | The figures are measured with those lines in place, and they make no other junction or island. The rest of a cut or joined piece is kept. |
| An end that's found in an `apart` circle is neither joined nor listed, and no end outside is taken to be in one. Other joins are made as before, no new one is, and each stopped join is counted. | Every end in the circle is found, and is still loose once the other joins are drawn. |
| An `accept` takes out a place only if it holds all its points. The count of accepted places is those, plus the places whose ends are all ruled `apart`. | A place has the right points, and an `accept` takes out every place that it holds. |
| A worksheet's circle holds the points that it's drawn around. | The circle is no larger than it should be, and reads back as a ruling. |
| The division that rounds a crossing or a meeting point gives the nearest millionth. | A point on a circle's rim is rounded in the same way. |

A program that joined nothing, and listed every end, would keep all of those rules. So it matters that the rest
is tested too:

- Gaps close at Ts, Ys and corners, in shaky grids and in whole pixels. A round flake in one stroke closes if
  it's at least 1.5 snapping distances across, and a smaller one is closed or listed.
- A loop that crosses itself is trimmed, even if it turns by 70° there. One in pixels is trimmed or listed.
- Thousands of crowded tracings are compared with plain models of the joins, dead ends, near misses and
  rulings, and are measured again with other labels. Some comparisons are skipped where two cracks come within
  rounding of each other.
- Islands are compared with a flood fill, and counted by Euler's formula. A dead end adds no island, and no
  paint is counted twice.
- Reading the files, finding where cracks touch, drawing a `meet`, and printing the report and the worksheet
  are only tested. Every test tracing is made up, and none is from a painting.

Overflow, indexes and a few assumptions are checked at run time. A failed check would stop the program with no
report, and the proofs speak only of runs that finish.
