// Checks that ends which were meant to meet are joined. The snapping distance is one unit, unless
// a test gives another.
import math { tau }
import ../measure { areas, branches, measure }
import ../pens { Pen }
import ../sketches { at, sketch, unit }
import ../tracing { Tracing }

test "a square is whole again, however its corners were missed" {
  found = measure(sketch("a 0.3,0 10.4,0; b 10,-0.2 10,9.5; c 10,10 -0.3,10; d 0,9.8 0,0.4"), unit)
  expect found.length == 40_000_000.0 and areas(found) == [100.0] and branches(found).is_empty()
}

test "a dashed line is closed gap by gap" {
  found = measure(sketch("a 0,0 1.5,0; b 1.7,0 3.2,0; c 3.4,0 4.9,0"), unit)
  expect found.length == 4_900_000.0 and found.join_count == 2
}

test "a shakily traced grid has all its junctions and islands" (seed: u64) {
  var pen = Pen(seed)
  for across in 0..4 {
    // A row is traced either in one stroke, or in a stroke for each cell.
    is_one_stroke = pen.rng.below(2) == 0
    line = 10.0 * F64(across)
    if is_one_stroke { pen.shaky_line(0, line, 30, line) }
    for start in [0.0, 10.0, 20.0] {
      if not is_one_stroke { pen.shaky_line(start, line, start + 10.0, line) }
      pen.shaky_line(line, start, line, start + 10.0)
    }
  }

  found = measure(Tracing(pen.traced), unit)
  expect found.openings.map(opening => opening.reason) == []
  expect branches(found) == List.filled(8, 3) + List.filled(4, 4)
  expect areas(found).size == 9 and areas(found).all(area => 86.0 < area < 114.0)
}

test "a gap at a T, a Y or a triangle's corner is closed" (seed: u64) {
  set_time_limit(120s)
  for i in 0..20 {
    var pen = Pen(seed +% u64(i))
    (angle, miss) = (pen.between(28, 152).to_radians(), pen.between(-0.9, 0.9))
    (x, y) = (angle.cos(), angle.sin())
    pen.line("u", -9, 0, 9.7, 0)  // A point within rounding of the crossing would make it two.
    pen.line("t", 9.0 * x, 9.0 * y, miss * x, miss * y)

    spread = pen.between(25, 70).to_radians()
    for heading in [tau / 2.0, spread, -spread] {
      (dx, dy, short) = (heading.cos(), heading.sin(), pen.between(0, 0.45))
      pen.line("y{heading}", 30.0 + 9.0 * dx, 9.0 * dy, 30.0 + short * dx, short * dy)
    }

    // Each side is long enough to give its end a straight course.
    base = pen.between(3.9, 8)
    apex = (60.0 + base * pen.between(0.2, 0.8), base * pen.between(1, 1.5))
    outline = [(60.0 + pen.between(0.05, 0.8), 0.0), (60.0 + base, 0.0), apex, (60.0, 0.0)]
    pen.polyline("flake", outline.map(((px, py)) => pen.place(px, py)))

    found = measure(Tracing(pen.traced), unit)
    expect found.openings.map(opening => opening.ends[0].strokes) == []
    expect branches(found) == [3, 3] and found.islands.size == 1
  }
}

test "400 cracks in whole pixels still join the crack that they stop short of" {
  for seed in 0..400 {
    var pen = Pen(u64(seed))
    pen.pixel_line("u", -30, 30, 0)
    pen.angle += pen.between(60, 120).to_radians()
    pen.pixel_line("a", 2.5, 30, 0)
    expect branches(measure(Tracing(pen.traced), 5 * unit)) == [3]
  }
}

test "an end joins a crack, though another joins it just out of reach" {
  expect branches(measure(sketch("u -9,0 9,0; a 0,9 0,0.3; b 1.01,9 1.01,0"), unit)) == [3, 3]
}

test "a crack that stops exactly on another's tail is where they all meet" {
  found = measure(sketch("a -9,0 0,0; b 0,-0.4 0,9; c -0.5,0.2 4,-9"), unit)
  expect branches(found) == [3] and found.junctions[0].point == at(0, 0)
}

test "a crack doesn't block its own join when it has a point just past the cut" {
  found = measure(sketch("a -5,0 -1.000001,0 0,0; b 0.5,0 5,0"), unit)
  expect found.join_count == 1 and found.openings.is_empty()
}

test "closing a gap doesn't change a junction or an island that's far away" {
  star = "a -6.895658,-3.793745 8.194908,4.866385; b -5.339298,-3.973123 7.692959,5.814633;"
    + "c -5.316321,-4.881667 5.933641,5.294472"
  alone = measure(sketch(star), unit)
  found = measure(sketch("{star}; x 50,0 60,0; x 60.5,0 70,0"), unit)
  expect found.join_count == 1
  expect found.junctions == alone.junctions and found.islands == alone.islands
}

test "a gap is closed beside a parallel crack, though that's connected to one side of it" {
  found = measure(sketch("a -9,0 -0.2,0; b 0.2,0 2,0; c -19,0.5 2,0.5; u 2,-9 2,9"), unit)
  expect found.join_count == 1 and found.junctions.size == 2
}

test "a crack that runs beside another and then turns squarely into it is joined" {
  found = measure(sketch("u -9,0 9,0; a -9,2 0,2 0,0.5"), unit)
  expect found.junctions.map(junction => junction.point) == [at(0, 0)]
}

test "a small flake is closed, whether its stroke stops short or runs past its start" {
  found = measure(sketch(each("a 0.1,0 2,0 2,2 0,2 0,0.1", "a -0.3,0 2,0 2,2 0,2 0,-0.3")), unit)
  expect areas(found) == [4.0] and found.junctions.is_empty() and found.openings.is_empty()
}

test "a flake with a small gap is an island, at any width from 1.5 snapping distances" (seed: u64) {
  var pen = Pen(seed)
  pen.flake(pen.between(1.5, 7), pen.between(-0.2, 0.3))
  found = measure(Tracing(pen.traced), unit)
  expect found.islands.size == 1 and found.junctions.is_empty() and found.openings.is_empty()
}

test "a crack isn't its own neighbor where it closes a small loop" {
  expect areas(measure(sketch("a -9,0 1.5,0 1.5,1.2 -0.5,1.2 0,0.5"), unit)).size == 1
}

test "a loop that's too small to close is reported" {
  strokes = each(
    "a 0.02,0 0.7,0 0.7,0.7 0,0.7 0,0.02",
    "a -9,0 0.6,0 0.6,0.6 0,0.6 0,0.02",
    "u -9,0 9,0; a 0.5,0 0.5,0.5 0,0.5 0,0.02",
  )
  found = measure(sketch(strokes), unit)
  expect found.openings.any(opening => opening.ends.any(end => end.tip == at(0, 0.02)))
}

test "an outline that's nearly closed is an island or is reported, however small" (seed: u64) {
  var pen = Pen(seed)
  width = pen.between(0.05, 2)
  pen.flake(width, width * pen.between(0.01, 0.25))

  // It may stand alone, be the curled end of a long crack, or be a spur of one.
  start = width / 2.0
  (has_stem, has_crack) = (each(false, true), each(false, true))
  if has_stem { pen.line("flake", start, 0, start, -9) }
  if has_crack { pen.line("u", start, 0, start + 9.0, 0) }
  found = measure(Tracing(pen.traced), unit)

  // With both, the stroke runs past the other crack, so its curl may be trimmed as an overshoot.
  is_trimmed = has_stem and has_crack and found.join_count == 1 and found.junctions.is_empty()
  expect is_trimmed or not found.islands.is_empty() or not found.openings.is_empty()
}
