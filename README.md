# craquelure

Measures a tracing of the cracks in a painting: their total length, the branches at each junction,
and the area of every island of paint. It closes small gaps left by the tracer's hand, keeps
neighboring cracks apart, and lists the places where it wasn't sure.

    stet build
    tmp/main examples/panel.csv --scale 0.5 --snap 1

```
Crack length: 96.180 mm (95.880 mm as traced)
Junctions: 2 (2 with 3 branches)
Islands: 3 (200.000000 mm² in all)
Joins made: 3
Places left open: 2

Junctions
  (20, 0): 3 branches
  (20, 20): 3 branches

Islands
  (20, 0) to (40, 20): 100.000000 mm²
  (0, 0) to (20, 20): 87.500000 mm²
  (5, 5) to (15, 15): 12.500000 mm²

Left open
  cracks run side by side:
    (25, 10): end of twin-1
    (25, 10.4): end of twin-2
  cracks run side by side:
    (35, 10): end of twin-1
    (35, 10.4): end of twin-2
```

- `--scale` is the millimeters of painting to one unit of the tracing.
- `--snap` is how far a loose end may move, in units of the tracing. Make it a little more than the
  widest gap that should close. With 0, nothing is snapped.
- `--rulings` names a file of your own decisions about open places and joins, and `--worksheet` prints one
  to fill in. See [Rulings](#rulings).

An option that takes a value is refused if it's given twice.

Places are given in the tracing's units, and an island by the corners of its bounding box. An island's
area leaves out any islands inside it. The exit code is 0 even if places were left open, 1 for a bad
tracing or bad rulings, 2 for a bad option or an unreadable file, and 3 if the report couldn't be written.
If its reader closes the pipe early, it stops quietly with 141.

## The tracing
A tracing is a CSV file, or `-` for standard input, with a header and then one row for each segment:

    stroke,x1,y1,x2,y2
    border,0.3,0,40,0
    border,40,0,40,20

The rows may come in any order, and other columns are ignored, though no two may have the same name.
Cracks that cross or touch are connected there, and a stretch that's traced twice counts once. That
takes both tracings of it to agree to within rounding: if they don't, they're two cracks side by side.

**Rounding.** Coordinates run from -1,000,000 to 1,000,000. They, and the points where cracks cross, are
rounded to a millionth of a unit, and a crack that passes within that rounding of such a point goes
through it. From there, what touches what is worked out exactly, in whole numbers. A join or a `meet`
shifts the straight piece that it cuts or lands on by that rounding, so that piece may then touch a crack
that was a millionth away, though a join never bends it through an end that's ruled `apart`. Nothing else
is shifted.

## The snapping rule
Only loose ends move. An end's *tail* is its last stretch, as long as the snapping distance, and
gives its direction. Its *course* is its direction over three times that distance. Past a junction,
both its own stroke and any branch that goes straight on give it a course. A join redraws the tail
straight to the meeting point, and changes nothing else.

1. Ends are *neighbors* if they're within the snapping distance, or their tails cross. A group meets
   only if every two of its ends are neighbors. Otherwise it's a chain, and is left open. This rule
   and the next also cover separate groups that pick the same meeting point, though an end that has
   overshot that point is there already, and needn't be a neighbor.
2. Ends that point the same way, to within about 27°, or that are drawing apart, are side by side,
   and are left open. So is an end that only runs along another crack, or is heading away from it,
   unless it's a spur that starts on that crack. Either the tails or the courses can show that two
   cracks are side by side, so a hook of a pixel or two doesn't join them. Whatever their directions,
   an end is also side by side with a crack that its own *stays close* to, as described below.
3. Ends that stop short of another crack, or overshoot it, join it: at its junction if one is in
   reach, and otherwise at its nearest point to their average. If two cracks or junctions compete,
   they're left open. In an average, an end that overshoots counts as being where it crossed. A stroke
   may overshoot itself too. Where that can't be told from a spur, the end is left open, so give a spur a
   label of its own.
4. With no crack to join, two ends at an angle meet at the corner that they're heading for, if it's
   in reach. Any others meet at their average.
5. A join is left open if it would move an end farther than the snapping distance, or run into or
   along another crack or another join.
6. In a group that's left open, two neighboring ends with the same stroke label are still joined to
   each other, if rules 2 and 5 allow it and no third end of that stroke competes.

**Cracks that turn or branch.** Two cracks *stay close* if they're still within the snapping distance of
each other both two and three times that distance from the end, along any of their branches. The tracing
can't show whether such cracks meet, so the end is left open. That doesn't apply to two ends that face
each other, or to cracks that are connected within four snapping distances of the end, as around a flake.

So **parallel cracks stay apart through a turn of up to 135°, on a curve or at a corner, if they're no more
than the snapping distance apart, and run together, unconnected, until they're four times that distance
from the end.** Past that limit they may be joined without a report, though most aren't. That takes in a
sharper turn, a zigzag of several corners, a crack that crosses both near the end, and a wider pair that
comes within reach only by a shake.

**Shaky and pixel tracings.** Two parallel cracks stay apart, whatever branches they have, if they run side
by side for three times the snapping distance, don't touch as traced, and each strays less than a third of
that distance from a straight line. Rounding to whole pixels strays by up to 0.7, so for a tracing in
pixels, with a shake of 0.4, that takes `--snap 4`. Below that, a shake can look just like a crack that turns
to meet its neighbor, and may be joined without a report. It's rare: of 8,000 such pairs, 2.6 pixels
apart, none met at `--snap 2.5` or `3`, and one did at `--snap 2`.

## Near misses
Some slips leave no loose end. The tracing can't settle them, so nothing is moved, and they're listed
among the places left open. With `--snap 0`, none is listed.

**A corner is close to another crack.** A *corner* is a point, other than a loose end, where two or more
strokes stop and no crack goes straight on to within about 27°. It's listed, with those strokes, if
another crack is within the snapping distance and isn't connected to it within that distance. All this
is judged before the snapping. A loose end in that reach excuses its crack, but only if the snapping joins
that end to the corner's own crack, or the end is listed as open. An end that's ruled `apart` is neither.
A bend within one stroke is taken as drawn, so one that stops just short of a crack isn't reported, and
two islands may then be measured as one.

**An island is so small that it may be a slip.** Three cracks that just miss one crossing fence off a
sliver, and so does a corner that pokes past a crack. It's measured like any island, and also listed if its
area, in the tracing's units, is at most the square of the snapping distance. Traced junctions are never
merged, so one crossing may show as several junctions, with no report.

## Rulings
Where the photograph shows what's true, say so in a rulings file, and leave the tracing as it is.

    tmp/main examples/panel.csv --scale 0.5 --snap 1 --worksheet > rulings.csv
    (fill in the first column)
    tmp/main examples/panel.csv --scale 0.5 --snap 1 --rulings rulings.csv

It's a CSV file with the columns `ruling,x,y,radius`, read as a tracing is. Each row is a circle in the
tracing's units, and its rim belongs to it. The radius is above 0, once rounded, and at most 3,000,000.
A row with a blank ruling is ignored.

    ruling,x,y,radius,reason
    accept,25,10.2,1.2,cracks run side by side
    meet,35,10.2,1.2,cracks run side by side

**`meet`: the cracks here meet at the center.** Everything in the circle is erased. From each point where
what's left touches the rim, rounded as a crossing is, a straight line is drawn to the center, with that
crack's labels. Snapping, near misses and all the figures then go by this corrected tracing, also at
`--snap 0`. Only the length "as traced" is still the original's, and "Joins made" counts only the snapping.

A `meet` is your correction, so it isn't held to the snapping rule: **it may gather a chain or parallel
cracks, move an end beyond the snapping distance, or erase an island.** The rules above hold for the
corrected tracing, with an accepted place counting as reported.

**`accept`: I've looked, and it's right as measured.** After the snapping, a place isn't listed or counted
as open if one `accept` circle holds every point that the report would show for it. It changes no
measurement. It may overlap any circle, or hold nothing. An end that's listed stands for any close corner
in its reach, even once it's accepted. So **look at everything within the snapping distance of a place
before you accept it.**

**`apart`: the loose ends in this circle are where the cracks really stop.** A join isn't made if it would
move or trim an end whose tip is in the circle. Every other join is made as before, and no new one is. It
goes by the tracing as any `meet` rows have corrected it, and may overlap any circle, or hold nothing.

The ends in the circle aren't listed as open, or on the worksheet. Corners and small islands are listed by
the usual rules, and so are the other ends of an open place. If it has no others, it counts as accepted.
If a stopped join has ends outside every `apart` circle, they're listed as one place, under "its join was
stopped by an apart ruling". To settle that, widen the circle or `accept` the place.

With `--rulings`, the summary also has "Meetings ruled", which counts the `meet` rows, and "Places accepted".
With an `apart` row it has "Joins stopped", which counts each such join once. "Joins made" leaves those out.

The rulings are refused, with exit code 1 and the line at fault, if the file is malformed, a number is out
of range or a ruling is none of those three. So they are if two `meet` circles overlap or touch, or if a
`meet` has fewer than two points on its rim to draw from.

**The worksheet.** `--worksheet` prints, in place of the report, a row for each place that's still open
after any rulings, in the report's order. Its center is the middle of the bounding box of the points that
the report shows. Its radius is the distance to the farthest of them, rounded up to a millionth, plus the
snapping distance. Adding those rows to your rulings, each marked `accept`, leaves no place open. Rows need
as many cells as their header, so keep the `reason` column in a file that you add them to.

## What's proved, and what's tested
The rules in this first list are proved for every tracing and snapping distance. They're about which ends
are joined and which places are listed. **No length, count of branches or area is proved.** Those are only
tested, as are reading the files, finding where cracks touch, and printing the report and the worksheet.
With rulings, the rules on ends, joins and islands apply after your meets, and before your accepts.

- **The order of the segments doesn't matter.** Shuffling or reversing them gives the same measurements,
  and no segment is lost or made up. That the order of the rulings doesn't matter is only tested.
- **No end moves too far.** A join moves an end by at most the snapping distance.
- **No chain collapses, and no two parallel loose ends meet.** Any two loose ends that are drawn to one
  point are neighbors, unless one had overshot that point. They don't point the same way, by their tails or
  their courses, and they aren't drawing apart unless their tails cross. The program checks this rule and
  the one above on every run, and leaves open a join that breaks one. What's proved is that no join can
  skip the checks. Finding each end's tail, course and crossings is only tested.

  Keeping apart two cracks that turn together, and keeping an end off a crack that it runs beside, are only
  tested, and hold within the limits under [The snapping rule](#the-snapping-rule).
- **No loose end is forgotten.** Each is joined, left open, ruled `apart`, or judged to be a dead end.
  That a dead end really has nothing in reach, but its own crack and the one that it's a spur of, is only
  tested.
- **No small island is passed over.** A measured island is listed as small just when its area is at most
  the square of the snapping distance.
- **No place hides another.** Every open end, close corner and small island that was found is among the
  places left open. Finding the corners is only tested.
- **Each join is drawn.** A line runs from each joined tail to its meeting point, with the end's labels.
  That the figures are measured with those lines in place is only tested.
- **The joins leave the rest alone.** A straight piece of crack is kept as it was, with its labels, unless
  a joined tail lies on it or an end joins it. The only new lines run from joined tails to their meeting
  points. What's left of a piece that's cut or joined is only tested, and so is that the new lines make no
  other junction or island.
- **An `apart` stops just its own joins.** An end that's found in its circle is neither joined nor listed.
  Joins with no such end are made as before, no new one is, and each stopped join is counted. No end outside
  the circles is taken to be in one. That every end inside is found is only tested, and so is that it's
  still loose once the other joins are drawn.
- **No place is dropped uncounted.** An `accept` takes a place out only if its circle holds all the place's
  points, and each that it takes out is counted. So is a place whose ends are all ruled `apart`. Picking a
  place's points is only tested, as are adding up the two counts, and that an `accept` takes out every place
  that it holds.
- **A worksheet's circle holds the points that it's drawn around.** That it's no larger than it should be,
  and that it reads back as a ruling, are only tested.
- **Rounding.** The division that rounds a crossing or a meeting point gives the nearest millionth. Rounding
  a point on a circle's rim is only tested.

A program that joined nothing, and reported every end, would keep all of those. So the tests matter:

- **Gaps are closed.** Shakily drawn grids get all their junctions and islands, and 400 cracks in whole
  pixels each join the crack that they stop short of. Gaps at Ts, Ys and the corners of triangles are closed.
  A round flake that's outlined in one stroke is closed if it's 1.5 snapping distances across or more, and a
  smaller one is closed or reported.
- **Overshoots aren't taken for spurs.** A loop that crosses itself is trimmed, even if it turns by 70° as it
  does so. One that's drawn pixel by pixel is trimmed or reported.
- **Parallel cracks stay apart,** whether they're straight and staggered, in whole pixels, or as jagged
  as the limit above allows, with any labels, and with side branches that lead away from the other crack
  or bend in front of its end. So they do wherever they stop near a turn of up to 135°.
  An end also stays off a crack that it runs beside after crossing it.
- **Crowded tracings** are drawn by the thousand, and compared with two plain models. By one, each loose
  end with anything in reach is joined once, reported once, or a dead end by the rules in NOTES.md. By
  the other, the joins change only their tails, cut off no crack and leave no new loose end, and the
  length, junctions and number of islands are just what the joins call for. That last comparison is
  skipped where a piece that a join has shifted passes within rounding of another crack.
- **Near misses.** In those crowds the printed corners and small islands are just those of a plain model,
  each once and in order. So are the corners in honeycombs, and in crowds with aparts. A gap, a spur or an
  `apart` in the crack that a corner stops short of never leaves an island lost with no place open. That
  listing them changes no length, junction, join or count of islands is tested by the models above.
- **Meets.** What a `meet` draws is only tested. In those crowds its lines, and when it's refused for too
  few points, are those of a plain model. Every end, bend and junction outside the circles stays as it was,
  unless two cracks ran within rounding of each other. Overlaps are compared with a check of every pair.
- **Aparts.** In those crowds, the joins and open ends are those of a plain model that looks at every circle.
  Each loose end in turn is ruled apart, and stays loose just where it was. So it does in tracings a few
  millionths across, where rounding shifts the cracks around it.
- **Accepts and the worksheet.** In those crowds, accepting a worksheet leaves no place open, counts them
  all, and changes nothing else in the report. Shuffling changes neither the report nor the worksheet.
- **Labels.** In those crowds, renaming the strokes changes no measurement, and tracing segments again
  under new labels changes no join.
- **Lengths, junctions and areas.** Islands are compared with a flood fill, and counted by Euler's
  formula. That a dead end adds no island, and that no paint is counted twice, are only tested.
- **Reading the file, and writing the report.** Every test tracing is made up, and none is from a painting.

Overflow, indexes and a few assumptions, such as that two joined tails never overlap, are checked at run
time. A failed check would stop the program with no report, and the proofs speak only of runs that finish.

A million short segments take about 15 seconds and 1.2 GB. Thousands of long, slanted segments that lie
close together are slower, since each is compared with the rest. So are thousands of separate flakes
that each have thousands of dead-end cracks to their left. Looking for near misses adds little,
unless the snapping distance spans many cracks: 90,000 corners took 6 seconds at 10 times the distance
between them, 35 seconds at 100 times, and 2 seconds once all were in reach. A million segments can then
take minutes. On a million segments, 10,000 meets add 15% to 35% to the time. On a grid of long strokes
with nothing to snap, which is otherwise quick, they add about 70%. Even 200,000 aparts add next to nothing,
unless thousands of them are huge and just miss the tracing: 10,000 of those added about 65%.
