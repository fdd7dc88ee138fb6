// These tests try the rules in NOTES.md on whole tracings.
import math { tau }
import random
import ./crowds { as_sketch, crowds }
import ./geometry { Point, Segment }
import ./pens { Pen, arc, overshot_loop, staggered_cracks, turning_pair }
import ./searching
import ./sketches { SmallSegment, at, segment, sketch, unit }
import ./tracing { Traced }

fn areas(found: Measurements) -> List<F64> {
  found.islands.map(island => F64(island.twice_area) / 2e12)
}

fn branches(found: Measurements) -> List<Int> {
  found.junctions.map(junction => junction.branches).sorted()
}

test "a square is whole again, however its corners were missed" {
  found = measure(sketch("a 0.3,0 10.4,0; b 10,-0.2 10,9.5; c 10,10 -0.3,10; d 0,9.8 0,0.4"), unit)
  expect found.length == 40_000_000.0 and areas(found) == [100.0] and branches(found).is_empty()
}

test "a loop that runs past its own start is closed there" {
  found = measure(sketch("a -0.5,0 10,0 10,10 0,10 0,-0.5"), unit)
  expect areas(found) == [100.0] and branches(found).is_empty()
}

test "a loop that runs past its start in nearly the same direction is closed" {
  found = measure(sketch("a -0.3,-0.03 9,0.9 9,9 -9,9 -9,0 0.3,0"), unit)
  expect found.islands.size == 1 and found.junctions.is_empty() and found.openings.is_empty()
}

test "two strokes that overshoot onto one pixel make a bend" {
  found = measure(sketch("a -20,20 0,0 1,0; b 0,-20 0,0 1,0"), 4 * unit)
  expect found.junctions.is_empty() and found.openings.is_empty() and found.join_count == 1
}

test "an outline that overshoots its own start, or a pixel that it shares with itself, is reported" {
  strokes = each("a 0,0 20,0 20,20 0,20 0,0 -1,-1", "a 0,-20 0,20 20,20 20,-1 0,-1 0,0 -1,1")
  expect measure(sketch(strokes), 4 * unit).openings.map(opening => opening.reason) == [:too_short]
}

test "an overshoot of a shared pixel is reported, though the stroke has a spur somewhere else" {
  found = measure(sketch("a 0,-20 0,20 20,20 21,21 20,20 20,-1 0,-1 0,0 -1,1"), 4 * unit)
  expect found.openings.map(opening => opening.ends[0].tip) == [at(-1, 1)]
}

test "a small flake is closed, whether its stroke stops short or runs past its start" {
  found = measure(sketch(each("a 0.1,0 2,0 2,2 0,2 0,0.1", "a -0.3,0 2,0 2,2 0,2 0,-0.3")), unit)
  expect areas(found) == [4.0] and found.junctions.is_empty() and found.openings.is_empty()
}

test "a loop that's too small to close is reported" {
  strokes = each(
    "a 0.02,0 0.7,0 0.7,0.7 0,0.7 0,0.02",
    "a -9,0 0.6,0 0.6,0.6 0,0.6 0,0.02",
    "u -9,0 9,0; a 0.5,0 0.5,0.5 0,0.5 0,0.02",
  )
  found = measure(sketch(strokes), unit)
  expect found.openings.any(opening => opening.ends.any(end => end.tip == at(0, 0.02)))
}

test "three ends that overshoot each other make one junction, and no island" {
  tangle = sketch("a -9,0.1 0.4,0.1; b 5.1,9 -0.1,-0.35; c 5,-9 -0.25,0.35")
  expect areas(measure(tangle, 0)).size == 1
  expect areas(measure(tangle, unit)).is_empty() and branches(measure(tangle, unit)) == [3]
}

test "a dead end adds its length, and no island" {
  found = measure(sketch("a 0,0 10,0 10,10 0,10 0,0; b 0,5 4,5; c 7,2 7,4; d 10,5 10.5,5"), unit)
  expect found.length == 46_500_000.0 and areas(found) == [100.0]
}

test "a dashed line is closed gap by gap" {
  found = measure(sketch("a 0,0 1.5,0; b 1.7,0 3.2,0; c 3.4,0 4.9,0"), unit)
  expect found.length == 4_900_000.0 and found.join_count == 2
}

// These are so crowded that every kind of decision comes up.
data Scribble { stroke: Bool, line: SmallSegment }

fn Scribble.traced(self) -> Traced {
  SmallSegment { x1, y1, x2, y2 } = @line
  scale = unit / 2
  Traced { stroke: "{@stroke}", segment: segment(x1 * scale, y1 * scale, x2 * scale, y2 * scale) }
}

test "shuffling and reversing change nothing" (scribbles: List<Scribble>, seed: u64) {
  traced = scribbles.map(scribble => scribble.traced())
  var rng = random.new(seed), mixed = copy traced
  rng.shuffle(edit mixed)
  for edit item in mixed {
    if rng.below(2) == 0 { item.segment = item.segment.reversed() }
  }

  expect measure(Tracing(mixed), unit) == measure(Tracing(traced), unit)
}

test "any tracing can be measured, at any size" (
  traced: List<Traced>,
  distance: u32,
  is_far: Bool,
) {
  found = measure(Tracing(traced), if is_far { geometry.max_steps } else { distance })
  expect found.islands.all(island => island.twice_area > 0)
}

test "a shakily traced grid has all its junctions and islands" (seed: u64) {
  var pen = Pen(seed)
  for across in 0..4 {
    // A row is traced either in one stroke, or in a stroke for each cell.
    is_one_stroke = pen.rng.below(2) == 0
    line = 10.0 * F64(across)
    if is_one_stroke { pen.shaky_line(0, line, 30, line) }
    for start in [0.0, 10.0, 20.0] {
      if not is_one_stroke { pen.shaky_line(start, line, start + 10.0, line) }
      pen.shaky_line(line, start, line, start + 10.0)
    }
  }

  found = measure(Tracing(pen.traced), unit)
  expect found.openings.map(opening => opening.reason) == []
  expect branches(found) == List.filled(8, 3) + List.filled(4, 4)
  expect areas(found).size == 9 and areas(found).all(area => 86.0 < area < 114.0)
}

test "a flake with a small gap is an island, at any width from 1.5 snapping distances" (seed: u64) {
  var pen = Pen(seed)
  pen.flake(pen.between(1.5, 7), pen.between(-0.2, 0.3))
  found = measure(Tracing(pen.traced), unit)
  expect found.islands.size == 1 and found.junctions.is_empty() and found.openings.is_empty()
}

test "an outline that's nearly closed is an island or is reported, however small" (seed: u64) {
  var pen = Pen(seed)
  width = pen.between(0.05, 2)
  pen.flake(width, width * pen.between(0.01, 0.25))

  // It may stand alone, be the curled end of a long crack, or be a spur of one.
  start = width / 2.0
  (has_stem, has_crack) = (each(false, true), each(false, true))
  if has_stem { pen.line("flake", start, 0, start, -9) }
  if has_crack { pen.line("u", start, 0, start + 9.0, 0) }
  found = measure(Tracing(pen.traced), unit)

  // With both, the stroke runs past the other crack, so its curl may be trimmed as an overshoot.
  is_trimmed = has_stem and has_crack and found.join_count == 1 and found.junctions.is_empty()
  expect is_trimmed or not found.islands.is_empty() or not found.openings.is_empty()
}

test "two ends that cross and overshoot make a bend, whether they're one stroke or two" (
  seed: u64,
) {
  var pen = Pen(seed)
  (angle, past) = (pen.between(2, 150).to_radians(), pen.between(0.05, 0.9))
  (x, y) = (angle.cos(), angle.sin())
  pen.line("a", -9, 0, pen.between(0.05, 0.9), 0)
  pen.line(each("a", "b"), 9.0 * x, 9.0 * y, -past * x, -past * y)
  found = measure(Tracing(pen.traced), unit)
  expect found.junctions.is_empty() and found.openings.is_empty()
  expect (found.length - 18e6).abs() < 1000.0
}

test "parallel cracks never touch, wherever they start, break or stop" (seed: u64) {
  var pen = Pen(seed), y = 0.0
  count = 2 + pen.rng.below(4)
  for crack in 0..count {
    y += pen.between(0.01, 1.2)
    (start, gap) = (pen.between(0, 3), pen.between(9, 11))
    pen.line("c{crack}", start, y, gap, y)
    pen.line("c{crack}", gap + pen.between(0.01, 0.9), y, pen.between(18, 21), y)
  }

  traced = Network(Tracing(pen.traced))
  plan = snapping.plan(traced, unit)
  for join in plan.joins {
    expect join.hub.edge is none
    expect Set.of(join.meeting.tails.map(tail => traced.edges[tail.edges[0]].strokes)).size == 1
  }

  found = measure(Tracing(pen.traced), unit)
  expect found.junctions.is_empty() and found.islands.is_empty()
}

test "straight, parallel cracks make no junction or island, however they're staggered" (seed: u64) {
  merged = List.filled_by(20, i => staggered_cracks(seed +% u64(i))).filter(tracing => {
    found = measure(tracing, unit)
    not found.junctions.is_empty() or not found.islands.is_empty()
  })

  expect merged.map(as_sketch) == []
}

test "an end doesn't turn aside into a parallel crack that it overlaps only a little" {
  found = measure(
    sketch(
      each(
        "a -9,0 0,0; b -0.9,0.5 9,0.5; c -0.9,1.2 9,1.2",
        "a -9,0 0,0; b 9,0.5 -0.9,0.5 -0.9,9",
        "a -1.2,0 0,0; b -0.8,0.8 9,0.8",
      )
    ),
    unit,
  )
  expect found.junctions.is_empty() and found.join_count == 0
  expect found.openings.any(opening => opening.reason is :side_by_side and opening.ends.size == 1)
}

// Returns true if closing the gaps made two strokes touch whose labels start with different
// letters.
fn do_strokes_meet(traced: [Traced], distance: Distance) -> Bool {
  network = Network(Tracing(traced))
  closed = Network(closing.apply(network, snapping.plan(network, distance).joins))
  closed.nodes.any(node => {
    strokes = node.edges.flat_map(edge => closed.edges[edge].strokes)
    Set.of(strokes.map(stroke => stroke[0])).size > 1
  })
}

test "a hook of one pixel doesn't join a crack to the one that it runs beside" {
  found = measure(sketch("u 0,0 100,0; a 20,2 21,3 69,3 70,2"), 2 * unit)
  expect found.islands.is_empty() and found.join_count == 0
  expect found.openings.map(opening => opening.reason) == [:side_by_side, :side_by_side]
}

test "hooks of one pixel don't join the ends of two parallel cracks" {
  found = measure(sketch("a 20,1 21,0 69,0 70,1; b 20,2 21,3 69,3 70,2"), 2 * unit)
  expect found.islands.is_empty() and found.join_count == 0
  expect found.openings.map(opening => opening.reason) == [:side_by_side, :side_by_side]
}

test "hooks don't join the ends of a hairpin that's long enough to show its course" {
  found = measure(sketch("a 0,0.3 0.5,0 3.2,0 3.2,1 0.5,1 0,0.7"), unit)
  expect found.openings.map(opening => opening.reason) == [:side_by_side]
}

test "400 pairs of parallel cracks in whole pixels stay apart" {
  distance = each(2, 3, 4, 6) * unit
  for seed in 0..400 {
    var pen = Pen(u64(seed))
    inset = if seed % 2 == 0 { pen.between(-2, 2) } else { pen.between(5, 10) }
    pen.pixel_line("u", 0, 50, 0)
    pen.pixel_line("a", inset, 50.0 - inset, 2.6)
    expect not do_strokes_meet(pen.traced, distance)
  }
}

test "parallel cracks stay apart if they stray less than a third of the snapping distance" (
  seed: u64,
) {
  var pen = Pen(seed)
  pen.jagged_line("u", 0, 14, 0)
  pen.jagged_line("a", pen.between(-2, 3), pen.between(11, 16), pen.between(0.67, 1.7))
  expect not do_strokes_meet(pen.traced, unit)
  expect measure(Tracing(pen.traced), unit).islands.is_empty()
}

test "parallel cracks stay apart whatever branches they have, and however those are labeled" (
  seed: u64,
) {
  for i in 0..20 {
    var pen = Pen(seed +% u64(i))
    pen.branching_line("u", 0, 14, 0, -1)
    pen.branching_line("a", pen.between(-2, 3), pen.between(11, 16), pen.between(0.67, 1.7), 1)
    expect not do_strokes_meet(pen.traced, unit)
  }
}

test "shaky, parallel cracks stay apart where a new stroke starts at a junction" {
  strokes = each(
    "u -9,0 -1.5,-0.3; v -1.5,-0.3 -0.5,0.3 9,0.3; w -1.5,-0.3 -1.5,-9; a -9,1.3 -1.5,1.6 -0.5,1",
    "u -9,0 9,0; a -9,1 -1.1,1.3; b -1.1,1.3 0,0.7; w -1.1,1.3 -1.1,9",
    "u -9,0 -1,-0.2 0,0.3; a -9,1.2 -1.1,1.5; b -1.1,1.5 0,0.9; w -1.1,1.5 -1.1,9",
  )
  found = measure(sketch(strokes), unit)
  expect found.join_count == 0
  expect found.openings.any(opening => opening.reason is :side_by_side)
}

test "parallel cracks stay apart on a tight curve" {
  found = measure(sketch("{arc("a", 1.5, 80)}; {arc("b", 1.75, 110)}; f 1.5,-3 1.75,-3"), unit)
  expect found.join_count == 0 and found.islands.is_empty()
  expect found.openings.map(opening => (opening.reason, opening.ends.size)) == [(:side_by_side, 2)]
}

test "parallel cracks stay apart wherever they stop, on a curve or a turn of up to 135°" (
  seed: u64,
) {
  set_time_limit(120s)
  merged = List.filled_by(100, i => turning_pair(seed +% u64(i))).filter(tracing => {
    found = measure(tracing, unit)
    found.join_count > 0 or not found.islands.is_empty()
  })

  expect merged.map(as_sketch) == []
}

// The branch is another crack, which the end may be meant to meet. So only a join onto `u` is
// wrong.
test "an end stays off a shaky crack beside it, whatever branch of that passes in front" (
  seed: u64,
) {
  set_time_limit(120s)
  for i in 0..100 {
    var pen = Pen(seed +% u64(i))
    (gap, ahead) = (pen.between(0.67, 1.4), pen.between(0, 0.8))
    fork = pen.place(ahead, gap + pen.between(-0.33, 0.33))
    beside = pen.jagged_points(-9, -0.5, gap) + [fork] + pen.jagged_points(1.5, 9, gap)
    pen.polyline("u", beside)
    pen.polyline("a", pen.jagged_points(-9, -0.3, 0) + [pen.place(0, pen.between(-0.33, 0.33))])
    bend = pen.place(pen.between(0.05, 0.9), pen.between(-0.6, 0.3))
    pen.polyline("x", [fork, bend, pen.place(pen.between(-12, 5), -9)])

    network = Network(Tracing(pen.traced))
    for join in snapping.plan(network, unit).joins {
      near = searching.edges_in_reach(network, join.hub.point, geometry.rounding_slack)
      expect not near.any(edge => network.edges[edge].strokes.has("u"))
    }
  }
}

test "a gap at a T, a Y or a triangle's corner is closed" (seed: u64) {
  set_time_limit(120s)
  for i in 0..20 {
    var pen = Pen(seed +% u64(i))
    (angle, miss) = (pen.between(28, 152).to_radians(), pen.between(-0.9, 0.9))
    (x, y) = (angle.cos(), angle.sin())
    pen.line("u", -9, 0, 9.7, 0)  // A point within rounding of the crossing would make it two.
    pen.line("t", 9.0 * x, 9.0 * y, miss * x, miss * y)

    spread = pen.between(25, 70).to_radians()
    for heading in [tau / 2.0, spread, -spread] {
      (dx, dy, short) = (heading.cos(), heading.sin(), pen.between(0, 0.45))
      pen.line("y{heading}", 30.0 + 9.0 * dx, 9.0 * dy, 30.0 + short * dx, short * dy)
    }

    // Each side is long enough to give its end a straight course.
    base = pen.between(3.9, 8)
    apex = (60.0 + base * pen.between(0.2, 0.8), base * pen.between(1, 1.5))
    outline = [(60.0 + pen.between(0.05, 0.8), 0.0), (60.0 + base, 0.0), apex, (60.0, 0.0)]
    pen.polyline("flake", outline.map(((px, py)) => pen.place(px, py)))

    found = measure(Tracing(pen.traced), unit)
    expect found.openings.map(opening => opening.ends[0].strokes) == []
    expect branches(found) == [3, 3] and found.islands.size == 1
  }
}

test "a gap is closed beside a parallel crack, though that's connected to one side of it" {
  found = measure(sketch("a -9,0 -0.2,0; b 0.2,0 2,0; c -19,0.5 2,0.5; u 2,-9 2,9"), unit)
  expect found.join_count == 1 and found.junctions.size == 2
}

test "an end joins a crack, though another joins it just out of reach" {
  expect branches(measure(sketch("u -9,0 9,0; a 0,9 0,0.3; b 1.01,9 1.01,0"), unit)) == [3, 3]
}

// The stroke crosses at a shallow angle and runs on beside the crack, and then hooks back toward
// it. The hook hides that from its tail, so it's the course that has to keep them apart.
test "an end that runs beside a crack stays off it, wherever it last crossed it" (seed: u64) {
  for i in 0..20 {
    var pen = Pen(seed +% u64(i))
    (crossing, hook, rise) = (pen.between(-5, -1.6), pen.between(-1, -0.6), pen.between(0.4, 0.6))
    start = pen.place(crossing - 6.0, -6.0 * min(rise / (hook - crossing), pen.between(0.05, 0.4)))
    tip = pen.place(0, pen.between(0.02, 0.15))
    pen.line("u", -19, 0, 9, 0)
    pen.polyline("a", [start, pen.place(crossing, -0.001), pen.place(hook, rise), tip])
    found = measure(Tracing(pen.traced), unit)
    expect found.join_count == 0 and found.islands.is_empty()
    expect found.openings.any(
      opening => opening.reason is :side_by_side and opening.ends[0].tip == tip
    )
  }
}

// The strokes come from opposite sides, and then turn off like the prongs of a fork. They may touch
// where they turn. The prongs are too far from parallel for their directions to keep them apart.
test "two ends that are drawing apart are left open, wherever their strokes came from" (seed: u64) {
  for i in 0..20 {
    var pen = Pen(seed +% u64(i))
    gap = if pen.rng.chance(0.5) { 0.0 } else { pen.between(0, 0.04) }
    for (stroke, side) in [("a", 1.0), ("b", -1.0)] {
      (length, angle) = (pen.between(1.05, 1.4), pen.between(14, 18).to_radians())
      start = pen.place(pen.between(-5, 0), side * 9.0)
      tip = pen.place(length * angle.cos(), side * (gap + length * angle.sin()))
      pen.polyline(stroke, [start, pen.place(0, side * gap), tip])
    }

    found = measure(Tracing(pen.traced), unit)
    expect found.join_count == 0 and found.islands.is_empty()
    expect found.openings.map(opening => (opening.reason, opening.ends.size))
      == [(:side_by_side, 2)]
  }
}

test "400 cracks in whole pixels still join the crack that they stop short of" {
  for seed in 0..400 {
    var pen = Pen(u64(seed))
    pen.pixel_line("u", -30, 30, 0)
    pen.angle += pen.between(60, 120).to_radians()
    pen.pixel_line("a", 2.5, 30, 0)
    expect branches(measure(Tracing(pen.traced), 5 * unit)) == [3]
  }
}

test "a loop in pixels that overshoots itself is trimmed or reported" (seed: u64) {
  set_time_limit(120s)
  for i in 0..10 {
    var pen = Pen(0)
    points = overshot_loop(seed +% u64(i))
    pen.polyline("a", points)
    (network, tip) = (Network(Tracing(pen.traced)), points[points.size - 1])
    plan = snapping.plan(network, 4 * unit)
    is_loose = network.nodes.any(node => node.point == tip and node.edges.size == 1)
    is_joined = plan.joins.any(join => join.meeting.tails.any(tail => tail.tip == tip))
    is_listed = plan.openings.any(opening => opening.ends.any(end => end.tip == tip))
    if is_loose and tip.is_within(4 * unit, at(0, 0)) { expect is_joined or is_listed }
  }
}

test "a stroke that crosses itself is trimmed as two would be, whichever way it overshoots" (
  seed: u64,
) {
  var pen = Pen(seed)
  (angle, past) = (pen.between(-70, 70).to_radians(), pen.between(0.05, 0.9))
  tip = (-past * angle.cos(), past * angle.sin())
  outline = [
    (0.0, -9.0),
    (0.0, 0.0),
    (pen.between(-2, 2), 9.0),
    (9.0, 9.0),
    (9.0, 0.0),
    (0.0, 0.0),
    tip,
  ]
  pen.polyline("a", outline.map(((x, y)) => pen.place(x, y)))
  found = measure(Tracing(pen.traced), unit)
  expect branches(found) == [3] and found.join_count == 1 and found.openings.is_empty()
}

test "a spur is left alone, though it has the label of the crack that it starts on" {
  crack = each("a -9,0 9,0", "a -9,0 0,0 0,-9", "f -9,-9 -9,9 9,9 9,-9; a -9,0 9,0")
  found = measure(sketch("{crack}; a 0,0 " + each("0.4,0.4", "0.3,0.5", "0.6,0.9")), unit)
  expect found.length == found.traced_length and found.openings.is_empty()
}

test "a crack that runs beside another and then turns squarely into it is joined" {
  found = measure(sketch("u -9,0 9,0; a -9,2 0,2 0,0.5"), unit)
  expect found.junctions.map(junction => junction.point) == [at(0, 0)]
}

test "a crack isn't its own neighbor where it closes a small loop" {
  expect areas(measure(sketch("a -9,0 1.5,0 1.5,1.2 -0.5,1.2 0,0.5"), unit)).size == 1
}

test "a chain of ends is reported whole, and nothing moves" (seed: u64) {
  var pen = Pen(seed), x = 0.0
  count = 3 + pen.rng.below(20)
  for i in 0..count {
    x += pen.between(0.55, 0.99)
    pen.line("s{i}", x, 0, 5.0 * x, if i % 2 == 0 { 90.0 } else { -90.0 })
  }

  found = measure(Tracing(pen.traced), unit)
  expect found.join_count == 0 and found.length == found.traced_length
  expect found.openings.map(opening => (opening.reason, opening.ends.size)) == [(:chain, count)]
}

test "a crack that stops exactly on another's tail is where they all meet" {
  found = measure(sketch("a -9,0 0,0; b 0,-0.4 0,9; c -0.5,0.2 4,-9"), unit)
  expect branches(found) == [3] and found.junctions[0].point == at(0, 0)
}

test "a crack doesn't block its own join when it has a point just past the cut" {
  found = measure(sketch("a -5,0 -1.000001,0 0,0; b 0.5,0 5,0"), unit)
  expect found.join_count == 1 and found.openings.is_empty()
}

test "closing a gap doesn't change a junction or an island that's far away" {
  star = "a -6.895658,-3.793745 8.194908,4.866385; b -5.339298,-3.973123 7.692959,5.814633;"
    + "c -5.316321,-4.881667 5.933641,5.294472"
  alone = measure(sketch(star), unit)
  found = measure(sketch("{star}; x 50,0 60,0; x 60.5,0 70,0"), unit)
  expect found.join_count == 1
  expect found.junctions == alone.junctions and found.islands == alone.islands
}

// Gives the strokes new names, in the opposite order.
fn renamed(tracing: Tracing) -> Tracing {
  names = Set.of(tracing.segments.map(item => item.stroke)).keys()
  Tracing(tracing.segments.map(item => Traced {
    ..item,
    stroke: "{999 - (names.find(item.stroke) else panic("every name was listed"))}",
  }))
}

fn without_labels(found: Measurements) -> Text {
  places = found.openings.map(opening => (opening.reason, opening.ends.map(end => end.tip)))
  "{found.length} {found.junctions} {found.islands} {places}"
}

test "in a crowd, the names of the strokes change no measurement and no open place" (seed: u64) {
  set_time_limit(120s)
  changed = crowds(seed).filter(crowd => {
    without_labels(measure(renamed(crowd), unit)) != without_labels(measure(crowd, unit))
  })

  expect changed.map(as_sketch) == []
}
