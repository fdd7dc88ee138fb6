import ./geometry { Coordinate, max_steps }
import ./sketches { Small, SmallSegment, segment }

fn circle(x: Int, y: Int, radius: Int) -> Circle { Circle { center: Point { x, y }, radius } }

test "a circle holds its rim, and nothing past it" {
  expect circle(1, 1, 5).holds(Point { x: 4, y: 5 })
  expect not circle(1, 1, 5).holds(Point { x: 6, y: 2 })
}

test "a circle goes around the middle of the bounding box, and halves go up" {
  points = [Point { x: -3, y: 0 }, Point { x: 0, y: 0 }, Point { x: 0, y: 5 }]
  expect Circle.around(points, 10) == circle(-1, 3, 14)
}

test "a radius is rounded up, by however little it's past a step" {
  (left, right) = (Point { x: -max_steps, y: 0 }, Point { x: max_steps, y: 0 })
  expect Circle.around([left, right], 0).radius == max_steps
  expect Circle.around([left, Point { ..right, y: 1 }], 0).radius == max_steps + 1
}

test "no smaller circle about that center holds the points" (first: Point, others: List<Point>) {
  points = others + [first]
  found = Circle.around(points, 0)
  expect points.all(point => found.holds(point))
  if found.radius > 0 {
    expect points.any(point => not Circle { ..found, radius: found.radius - 1 }.holds(point))
  }
}

test "a chord runs the way of its segment, and stops where that does" {
  expect circle(0, 0, 5).chord(segment(9, 3, -9, 3)) == segment(4, 3, -4, 3)
  expect circle(0, 0, 5).chord(segment(1, 3, 9, 3)) == segment(1, 3, 4, 3)
  expect circle(0, 0, 5).chord(segment(5, 3, 9, 3)) is none
}

test "a segment that only touches the rim has a chord of one point" {
  line = each(segment(-1, 7, 7, 1), segment(3, 4, 9, 9), segment(9, 9, 3, 4))
  expect circle(0, 0, 5).chord(line) == segment(3, 4, 3, 4)
}

test "the longest segments meet the largest circles, and graze them to the step" {
  (far, radius) = (max_steps, 2 * max_steps)
  expect circle(-far, -far, radius).chord(segment(far, far, -far, -far))
    == segment(414_213_562_373, 414_213_562_373, -far, -far)
  expect circle(0, -far, radius).chord(segment(-far, far, far, far)) == segment(0, far, 0, far)
  expect circle(0, -far, radius - 1).chord(segment(-far, far, far, far)) is none
}

// Solves the quadratic in floats. For numbers so small, a root is whole or is far from it.
fn chord_by_floats(line: SmallSegment, x: Int, y: Int, radius: Int) -> Segment? {
  (run, rise, left, below) = (line.x2 - line.x1, line.y2 - line.y1, line.x1 - x, line.y1 - y)
  (a, b) = (run * run + rise * rise, run * left + rise * below)
  c = left * left + below * below - radius * radius
  if a == 0 {
    return if c <= 0 { line.segment() } else { none }
  }

  if b * b < a * c { return none }

  root = F64(b * b - a * c).sqrt()
  (enter, leave) = (max(F64(-b) - root, 0.0), min(F64(-b) + root, F64(a)))
  if enter > leave { return none }

  moves = [F64(run) * enter, F64(rise) * enter, F64(run) * leave, F64(rise) * leave].map(
    move => (move / F64(a) + 0.5).floor().to_int() else panic("it's finite")
  )
  segment(line.x1 + moves[0], line.y1 + moves[1], line.x1 + moves[2], line.y1 + moves[3])
}

test "a chord is the plain solution, rounded to the nearest step" (line: SmallSegment, y: Small) {
  for x in -6..=6 {
    for radius in 1..=9 {
      expect circle(x, y, radius).chord(line.segment()) == chord_by_floats(line, x, y, radius)
    }
  }
}

test "at any size, a chord lies on its segment and is the same from either end" (
  line: Segment,
  center: Point,
  size: Coordinate,
) {
  round = Circle { center, radius: 3 * size.abs() }
  expect round.chord(line) == round.chord(line.reversed()).map(chord => chord.reversed())
  if round.chord(line) is some(chord) {
    expect line.passes_through(chord.from) and line.passes_through(chord.to)
  }
}
