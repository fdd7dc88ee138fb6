// Checks that cracks which run side by side stay separate, within the limits in README.md.
import ../closing
import ../crowds { as_sketch }
import ../geometry { Distance }
import ../measure { measure }
import ../network { Network }
import ../pens { Pen, arc, staggered_cracks, turning_pair }
import ../searching
import ../sketches { sketch, unit }
import ../snapping
import ../tracing { Traced, Tracing }

// Returns true if closing the gaps made two strokes touch whose labels start with different
// letters.
fn do_strokes_meet(traced: [Traced], distance: Distance) -> Bool {
  network = Network(Tracing(traced))
  closed = Network(closing.apply(network, snapping.plan(network, distance).joins))
  closed.nodes.any(node => {
    strokes = node.edges.flat_map(edge => closed.edges[edge].strokes)
    Set.of(strokes.map(stroke => stroke[0])).size > 1
  })
}

test "parallel cracks never touch, wherever they start, break or stop" (seed: u64) {
  var pen = Pen(seed), y = 0.0
  count = 2 + pen.rng.below(4)
  for crack in 0..count {
    y += pen.between(0.01, 1.2)
    (start, gap) = (pen.between(0, 3), pen.between(9, 11))
    pen.line("c{crack}", start, y, gap, y)
    pen.line("c{crack}", gap + pen.between(0.01, 0.9), y, pen.between(18, 21), y)
  }

  traced = Network(Tracing(pen.traced))
  plan = snapping.plan(traced, unit)
  for join in plan.joins {
    expect join.hub.edge is none
    expect Set.of(join.meeting.tails.map(tail => traced.edges[tail.edges[0]].strokes)).size == 1
  }

  found = measure(Tracing(pen.traced), unit)
  expect found.junctions.is_empty() and found.islands.is_empty()
}

test "straight, parallel cracks make no junction or island, however they're staggered" (seed: u64) {
  merged = List.filled_by(20, i => staggered_cracks(seed +% u64(i))).filter(tracing => {
    found = measure(tracing, unit)
    not found.junctions.is_empty() or not found.islands.is_empty()
  })

  expect merged.map(as_sketch) == []
}

test "an end doesn't turn aside into a parallel crack that it overlaps only a little" {
  found = measure(
    sketch(
      each(
        "a -9,0 0,0; b -0.9,0.5 9,0.5; c -0.9,1.2 9,1.2",
        "a -9,0 0,0; b 9,0.5 -0.9,0.5 -0.9,9",
        "a -1.2,0 0,0; b -0.8,0.8 9,0.8",
      )
    ),
    unit,
  )
  expect found.junctions.is_empty() and found.join_count == 0
  expect found.openings.any(opening => opening.reason is :side_by_side and opening.ends.size == 1)
}

test "a hook of one pixel doesn't join a crack to the one that it runs beside" {
  found = measure(sketch("u 0,0 100,0; a 20,2 21,3 69,3 70,2"), 2 * unit)
  expect found.islands.is_empty() and found.join_count == 0
  expect found.openings.map(opening => opening.reason) == [:side_by_side, :side_by_side]
}

test "hooks of one pixel don't join the ends of two parallel cracks" {
  found = measure(sketch("a 20,1 21,0 69,0 70,1; b 20,2 21,3 69,3 70,2"), 2 * unit)
  expect found.islands.is_empty() and found.join_count == 0
  expect found.openings.map(opening => opening.reason) == [:side_by_side, :side_by_side]
}

test "hooks don't join the ends of a hairpin that's long enough to show its course" {
  found = measure(sketch("a 0,0.3 0.5,0 3.2,0 3.2,1 0.5,1 0,0.7"), unit)
  expect found.openings.map(opening => opening.reason) == [:side_by_side]
}

test "400 pairs of parallel cracks in whole pixels stay apart" {
  distance = each(2, 3, 4, 6) * unit
  for seed in 0..400 {
    var pen = Pen(u64(seed))
    inset = if seed % 2 == 0 { pen.between(-2, 2) } else { pen.between(5, 10) }
    pen.pixel_line("u", 0, 50, 0)
    pen.pixel_line("a", inset, 50.0 - inset, 2.6)
    expect not do_strokes_meet(pen.traced, distance)
  }
}

test "parallel cracks stay apart if they stray less than a third of the snapping distance" (
  seed: u64,
) {
  var pen = Pen(seed)
  pen.jagged_line("u", 0, 14, 0)
  pen.jagged_line("a", pen.between(-2, 3), pen.between(11, 16), pen.between(0.67, 1.7))
  expect not do_strokes_meet(pen.traced, unit)
  expect measure(Tracing(pen.traced), unit).islands.is_empty()
}

test "parallel cracks stay apart whatever branches they have, and however those are labeled" (
  seed: u64,
) {
  for i in 0..20 {
    var pen = Pen(seed +% u64(i))
    pen.branching_line("u", 0, 14, 0, -1)
    pen.branching_line("a", pen.between(-2, 3), pen.between(11, 16), pen.between(0.67, 1.7), 1)
    expect not do_strokes_meet(pen.traced, unit)
  }
}

test "shaky, parallel cracks stay apart where a new stroke starts at a junction" {
  strokes = each(
    "u -9,0 -1.5,-0.3; v -1.5,-0.3 -0.5,0.3 9,0.3; w -1.5,-0.3 -1.5,-9; a -9,1.3 -1.5,1.6 -0.5,1",
    "u -9,0 9,0; a -9,1 -1.1,1.3; b -1.1,1.3 0,0.7; w -1.1,1.3 -1.1,9",
    "u -9,0 -1,-0.2 0,0.3; a -9,1.2 -1.1,1.5; b -1.1,1.5 0,0.9; w -1.1,1.5 -1.1,9",
  )
  found = measure(sketch(strokes), unit)
  expect found.join_count == 0
  expect found.openings.any(opening => opening.reason is :side_by_side)
}

// The branch is another crack, which the end may be meant to meet. So only a join onto `u` is
// wrong.
test "an end stays off a shaky crack beside it, whatever branch of that passes in front" (
  seed: u64,
) {
  set_time_limit(120s)
  for i in 0..100 {
    var pen = Pen(seed +% u64(i))
    (gap, ahead) = (pen.between(0.67, 1.4), pen.between(0, 0.8))
    fork = pen.place(ahead, gap + pen.between(-0.33, 0.33))
    beside = pen.jagged_points(-9, -0.5, gap) + [fork] + pen.jagged_points(1.5, 9, gap)
    pen.polyline("u", beside)
    pen.polyline("a", pen.jagged_points(-9, -0.3, 0) + [pen.place(0, pen.between(-0.33, 0.33))])
    bend = pen.place(pen.between(0.05, 0.9), pen.between(-0.6, 0.3))
    pen.polyline("x", [fork, bend, pen.place(pen.between(-12, 5), -9)])

    network = Network(Tracing(pen.traced))
    for join in snapping.plan(network, unit).joins {
      near = searching.edges_in_reach(network, join.hub.point, geometry.rounding_slack)
      expect not near.any(edge => network.edges[edge].strokes.has("u"))
    }
  }
}

test "parallel cracks stay apart on a tight curve" {
  found = measure(sketch("{arc("a", 1.5, 80)}; {arc("b", 1.75, 110)}; f 1.5,-3 1.75,-3"), unit)
  expect found.join_count == 0 and found.islands.is_empty()
  expect found.openings.map(opening => (opening.reason, opening.ends.size)) == [(:side_by_side, 2)]
}

test "parallel cracks stay apart wherever they stop, on a curve or a turn of up to 135°" (
  seed: u64,
) {
  set_time_limit(120s)
  merged = List.filled_by(100, i => turning_pair(seed +% u64(i))).filter(tracing => {
    found = measure(tracing, unit)
    found.join_count > 0 or not found.islands.is_empty()
  })

  expect merged.map(as_sketch) == []
}

// The stroke crosses at a shallow angle and runs on beside the crack, and then hooks back toward
// it. The hook hides that from its tail, so it's the course that has to keep them apart.
test "an end that runs beside a crack stays off it, wherever it last crossed it" (seed: u64) {
  for i in 0..20 {
    var pen = Pen(seed +% u64(i))
    (crossing, hook, rise) = (pen.between(-5, -1.6), pen.between(-1, -0.6), pen.between(0.4, 0.6))
    start = pen.place(crossing - 6.0, -6.0 * min(rise / (hook - crossing), pen.between(0.05, 0.4)))
    tip = pen.place(0, pen.between(0.02, 0.15))
    pen.line("u", -19, 0, 9, 0)
    pen.polyline("a", [start, pen.place(crossing, -0.001), pen.place(hook, rise), tip])
    found = measure(Tracing(pen.traced), unit)
    expect found.join_count == 0 and found.islands.is_empty()
    expect found.openings.any(
      opening => opening.reason is :side_by_side and opening.ends[0].tip == tip
    )
  }
}

// The strokes come from opposite sides, and then turn off like the prongs of a fork. They may touch
// where they turn. The prongs are too far from parallel for their directions to keep them apart.
test "two ends that are drawing apart are left open, wherever their strokes came from" (seed: u64) {
  for i in 0..20 {
    var pen = Pen(seed +% u64(i))
    gap = if pen.rng.chance(0.5) { 0.0 } else { pen.between(0, 0.04) }
    for (stroke, side) in [("a", 1.0), ("b", -1.0)] {
      (length, angle) = (pen.between(1.05, 1.4), pen.between(14, 18).to_radians())
      start = pen.place(pen.between(-5, 0), side * 9.0)
      tip = pen.place(length * angle.cos(), side * (gap + length * angle.sin()))
      pen.polyline(stroke, [start, pen.place(0, side * gap), tip])
    }

    found = measure(Tracing(pen.traced), unit)
    expect found.join_count == 0 and found.islands.is_empty()
    expect found.openings.map(opening => (opening.reason, opening.ends.size))
      == [(:side_by_side, 2)]
  }
}
