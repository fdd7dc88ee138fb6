import ./sketches { Small, SmallSegment, segment }

expect segment(1, 1, 4, 5).length() == 5.0
expect segment(4, 5, 1, 1).undirected() == segment(1, 1, 4, 5)

test "a crossing is rounded to the nearest grid point, and halves go up" {
  expect segment(0, 0, 4, 4).crossing(segment(0, 4, 4, 0)) == Point { x: 2, y: 2 }
  expect segment(0, 0, 1, 1).crossing(segment(0, 1, 1, 0)) == Point { x: 1, y: 1 }
  expect segment(0, 0, -1, -1).crossing(segment(0, -1, -1, 0)) == Point { x: 0, y: 0 }
}

test "segments that only touch or overlap don't cross" {
  other = each(segment(2, 0, 2, 3), segment(4, 0, 5, 5), segment(1, 0, 9, 0), segment(0, 1, 4, 1))
  expect segment(0, 0, 4, 0).crossing(other) is none
}

test "segments are extended to where they'd cross, if that's on the grid" {
  expect segment(0, 0, 1, 1).extended_crossing(segment(-5, 0, -5, 1)) == Point { x: -5, y: -5 }
  expect segment(0, 0, 1, 1).extended_crossing(segment(0, 1, 1, 2)) is none
  expect segment(0, 0, 1, 0).extended_crossing(segment(0, max_steps, max_steps, max_steps - 1))
    is none
}

test "the longest segments cross without overflow" {
  rising = segment(-max_steps, -max_steps, max_steps, max_steps)
  falling = segment(-max_steps, max_steps, max_steps, -max_steps)
  expect rising.crossing(falling) == Point { x: 0, y: 0 }
}

test "a crossing is the same from either segment, and both pass through it" (
  a: Segment,
  b: Segment,
) {
  expect a.crossing(b) == b.crossing(a)
  expect a.extended_crossing(b) == b.extended_crossing(a)
  if a.crossing(b) is some(point) { expect a.passes_through(point) and b.passes_through(point) }
}

test "a segment passes through the points that its own points round to" (
  small: SmallSegment,
  x: Small,
  y: Small,
) {
  // These samples land on every border between squares, and between each two borders.
  samples = 4 * max((small.x2 - small.x1).abs(), 1) * max((small.y2 - small.y1).abs(), 1)
  var is_reached = false
  for i in 0..=samples {
    sample_x = F64(small.x1) + F64((small.x2 - small.x1) * i) / F64(samples)
    sample_y = F64(small.y1) + F64((small.y2 - small.y1) * i) / F64(samples)
    if (sample_x + 0.5).floor() == F64(x) and (sample_y + 0.5).floor() == F64(y) {
      is_reached = true
    }
  }

  expect small.segment().passes_through(Point { x, y }) == is_reached
}

expect segment(0, 0, 10, 10).nearest_to(Point { x: 0, y: 6 }) == Point { x: 3, y: 3 }
expect segment(0, 0, 10, 10).nearest_to(Point { x: 20, y: 6 }) == Point { x: 10, y: 10 }
expect segment(0, 0, 10, 0).touches(segment(5, 2, 5, 9))
expect not segment(0, 0, 10, 0).touches(segment(5, 3, 5, 9))
expect segment(0, 0, 90, 0).runs_along(segment(50, 1, 200, 0))
expect not segment(0, 0, 90, 0).runs_along(segment(89, 0, 200, 0))
expect not segment(0, 0, 90, 0).runs_along(segment(0, 0, 90, 9))
expect average([Point { x: 0, y: -4 }, Point { x: 3, y: 0 }]) == Point { x: 2, y: -2 }

test "a segment passes through its nearest point to any other" (line: Segment, point: Point) {
  expect line.passes_through(line.nearest_to(point))
}
