// Checks that an end which runs past a crack is trimmed or reported, and that a spur is left alone.
import ../measure { areas, branches, measure }
import ../network { Network }
import ../pens { Pen, overshot_loop }
import ../sketches { at, sketch, unit }
import ../snapping
import ../tracing { Tracing }

test "two ends that cross and overshoot make a bend, whether they're one stroke or two" (
  seed: u64,
) {
  var pen = Pen(seed)
  (angle, past) = (pen.between(2, 150).to_radians(), pen.between(0.05, 0.9))
  (x, y) = (angle.cos(), angle.sin())
  pen.line("a", -9, 0, pen.between(0.05, 0.9), 0)
  pen.line(each("a", "b"), 9.0 * x, 9.0 * y, -past * x, -past * y)
  found = measure(Tracing(pen.traced), unit)
  expect found.junctions.is_empty() and found.openings.is_empty()
  expect (found.length - 18e6).abs() < 1000.0
}

test "three ends that overshoot each other make one junction, and no island" {
  tangle = sketch("a -9,0.1 0.4,0.1; b 5.1,9 -0.1,-0.35; c 5,-9 -0.25,0.35")
  expect areas(measure(tangle, 0)).size == 1
  expect areas(measure(tangle, unit)).is_empty() and branches(measure(tangle, unit)) == [3]
}

test "two strokes that overshoot onto one pixel make a bend" {
  found = measure(sketch("a -20,20 0,0 1,0; b 0,-20 0,0 1,0"), 4 * unit)
  expect found.junctions.is_empty() and found.openings.is_empty() and found.join_count == 1
}

test "a loop that runs past its own start is closed there" {
  found = measure(sketch("a -0.5,0 10,0 10,10 0,10 0,-0.5"), unit)
  expect areas(found) == [100.0] and branches(found).is_empty()
}

test "a loop that runs past its start in nearly the same direction is closed" {
  found = measure(sketch("a -0.3,-0.03 9,0.9 9,9 -9,9 -9,0 0.3,0"), unit)
  expect found.islands.size == 1 and found.junctions.is_empty() and found.openings.is_empty()
}

test "a stroke that crosses itself is trimmed as two would be, whichever way it overshoots" (
  seed: u64,
) {
  var pen = Pen(seed)
  (angle, past) = (pen.between(-70, 70).to_radians(), pen.between(0.05, 0.9))
  tip = (-past * angle.cos(), past * angle.sin())
  outline = [
    (0.0, -9.0),
    (0.0, 0.0),
    (pen.between(-2, 2), 9.0),
    (9.0, 9.0),
    (9.0, 0.0),
    (0.0, 0.0),
    tip,
  ]
  pen.polyline("a", outline.map(((x, y)) => pen.place(x, y)))
  found = measure(Tracing(pen.traced), unit)
  expect branches(found) == [3] and found.join_count == 1 and found.openings.is_empty()
}

test "a loop in pixels that overshoots itself is trimmed or reported" (seed: u64) {
  set_time_limit(120s)
  for i in 0..10 {
    var pen = Pen(0)
    points = overshot_loop(seed +% u64(i))
    pen.polyline("a", points)
    (network, tip) = (Network(Tracing(pen.traced)), points[points.size - 1])
    plan = snapping.plan(network, 4 * unit)
    is_loose = network.nodes.any(node => node.point == tip and node.edges.size == 1)
    is_joined = plan.joins.any(join => join.meeting.tails.any(tail => tail.tip == tip))
    is_listed = plan.openings.any(opening => opening.ends.any(end => end.tip == tip))
    if is_loose and tip.is_within(4 * unit, at(0, 0)) { expect is_joined or is_listed }
  }
}

test "an outline that overshoots its own start, or a pixel that it shares with itself, is reported" {
  strokes = each("a 0,0 20,0 20,20 0,20 0,0 -1,-1", "a 0,-20 0,20 20,20 20,-1 0,-1 0,0 -1,1")
  expect measure(sketch(strokes), 4 * unit).openings.map(opening => opening.reason) == [:too_short]
}

test "an overshoot of a shared pixel is reported, though the stroke has a spur somewhere else" {
  found = measure(sketch("a 0,-20 0,20 20,20 21,21 20,20 20,-1 0,-1 0,0 -1,1"), 4 * unit)
  expect found.openings.map(opening => opening.ends[0].tip) == [at(-1, 1)]
}

test "a spur is left alone, though it has the label of the crack that it starts on" {
  crack = each("a -9,0 9,0", "a -9,0 0,0 0,-9", "f -9,-9 -9,9 9,9 9,-9; a -9,0 9,0")
  found = measure(sketch("{crack}; a 0,0 " + each("0.4,0.4", "0.3,0.5", "0.6,0.9")), unit)
  expect found.length == found.traced_length and found.openings.is_empty()
}
