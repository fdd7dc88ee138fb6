import ./geometry { max_steps }

fn circle(x: Int, y: Int, radius: Int) -> Circle { Circle { center: Point { x, y }, radius } }

test "a circle holds its rim, and nothing past it" {
  expect circle(1, 1, 5).holds(Point { x: 4, y: 5 })
  expect not circle(1, 1, 5).holds(Point { x: 6, y: 2 })
}

test "a circle goes around the middle of the bounding box, and halves go up" {
  points = [Point { x: -3, y: 0 }, Point { x: 0, y: 0 }, Point { x: 0, y: 5 }]
  expect Circle.around(points, 10) == circle(-1, 3, 14)
}

test "a radius is rounded up, by however little it's past a step" {
  (left, right) = (Point { x: -max_steps, y: 0 }, Point { x: max_steps, y: 0 })
  expect Circle.around([left, right], 0).radius == max_steps
  expect Circle.around([left, Point { ..right, y: 1 }], 0).radius == max_steps + 1
}

test "no smaller circle about that center holds the points" (first: Point, others: List<Point>) {
  points = others + [first]
  found = Circle.around(points, 0)
  expect points.all(point => found.holds(point))
  if found.radius > 0 {
    expect points.any(point => not Circle { ..found, radius: found.radius - 1 }.holds(point))
  }
}
