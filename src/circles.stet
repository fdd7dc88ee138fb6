// Circles on the grid. A circle's rim belongs to it, and what it holds is worked out exactly.
import ./geometry { Distance, Point, Segment, average }
import ./spatial { Bounds }

pub data Circle { center: Point, radius: Distance }

pub fn Circle.holds(self, point: Point) -> Bool { point.is_within(@radius, @center) }

// Returns true if the two have any point in common.
pub fn Circle.touches(self, other: Circle) -> Bool {
  reach = i128(@radius) + other.radius
  @center.squared_distance(other.center) <= reach * reach
}

// Returns the distance between two points, rounded up to a whole step.
fn distance_rounded_up(a: Point, b: Point) -> Distance {
  // A float is off by far less than a step, so the search starts at the answer or just below it.
  var distance =
    Segment { from: a, to: b }.length().floor().to_int() else panic("a length is finite")
  while not a.is_within(distance, b) { distance += 1 }
  distance
}

// Returns the circle about the middle of the points' bounding box that holds them all, with
// `margin` to spare.
pub fn Circle.around(points: [Point], margin: Distance) -> Circle {
  var bounds = Bounds.of(Segment.dot(points[0]))
  for point in points { bounds = bounds.with_point(point) }

  center = average([bounds.low, bounds.high])
  var reach = 0
  for point in points { reach = max(reach, distance_rounded_up(point, center)) }
  Circle { center, radius: reach + margin }
}
