// Circles on the grid. A circle's rim belongs to it, and what it holds is worked out exactly.
import big
import ./geometry { Distance, Point, Segment, floor_steps, max_steps }
import ./meeting { is_close }
import ./spatial { Bounds }

pub data Circle { center: Point, radius: Distance }

pub fn Circle.holds(self, point: Point) -> Bool { point.is_within(@radius, @center) }

// Returns true if the two have any point in common.
pub fn Circle.touches(self, other: Circle) -> Bool {
  reach = i128(@radius) + other.radius
  @center.squared_distance(other.center) <= reach * reach
}

// Returns the diagonal of a box that holds every grid point in the circle, for an Index.
pub fn Circle.diagonal(self) -> Segment {
  Point { x, y } = @center
  Segment {
    from: Point { x: max(x - @radius, -max_steps), y: max(y - @radius, -max_steps) },
    to: Point { x: min(x + @radius, max_steps), y: min(y + @radius, max_steps) },
  }
}

// Returns the distance between two points, rounded up to a whole step.
fn distance_rounded_up(a: Point, b: Point) -> Distance {
  claim is_close(a, b, result)

  // A float is off by far less than a step, so the search starts at the answer or just below it.
  var distance = floor_steps(a.distance_to(b))
  while not a.is_within(distance, b) { distance += 1 }
  distance
}

// Returns the circle about the middle of the points' bounding box that holds them all, with
// `margin` to spare.
pub fn Circle.around(points: [Point], margin: Distance) -> Circle {
  claim every point in points { is_close(point, result.center, result.radius) }

  center = Bounds.around(points).middle()
  var reach = 0
  for point in points { reach = max(reach, distance_rounded_up(point, center)) }
  Circle { center, radius: reach + margin }
}

// Returns the square root of `square`, with the sign of `sign`, rounded down.
fn signed_root(square: big.Nat, sign: Int) -> i128 {
  root = square.sqrt()
  is_exact = root.mul(root) == square
  whole = root.to_integer().to_i128() else panic("a product of three coordinates fits")
  if sign >= 0 { whole } else if is_exact { -whole } else { -whole - 1 }
}

fn squared(n: i128) -> big.Nat { big.Integer.from_i128(n).magnitude.pow(2) }

// Returns the part of a segment that's in the circle, running the same way. That's a single point
// if it only touches the rim. Its ends are rounded as crossings are: to the nearest step, and
// halves up.
pub fn Circle.chord(self, segment: Segment) -> Segment? {
  (has_from, has_to) = (@holds(segment.from), @holds(segment.to))
  if has_from and has_to { return segment }

  // The line is nearest to the center at `part / whole` of the way along the segment.
  along = segment.offset()
  (part, whole) = (along.dot(segment.from.offset_to(@center)), along.dot(along))
  if not (has_from or has_to or 0 < part < whole) { return none }

  // It meets the rim at `(part ± √room) / whole` of the way, and misses if `room` is negative.
  room = try big.Integer.from_i128(whole).magnitude
    .mul(squared(@radius))
    .checked_sub(squared(segment.side(@center)))
  (enter_x, leave_x) = rim_offsets(along.x, part, room, whole)
  (enter_y, leave_y) = rim_offsets(along.y, part, room, whole)
  Point { x, y } = segment.from
  Segment {
    from: if has_from { segment.from } else { Point { x: x + enter_x, y: y + enter_y } },
    to: if has_to { segment.to } else { Point { x: x + leave_x, y: y + leave_y } },
  }
}

// Returns `span * (part - √room) / whole` and `span * (part + √room) / whole`, each rounded to the
// nearest whole number. The root is taken last, so that no error comes before the rounding.
fn rim_offsets(span: Int, part: i128, room: big.Nat, whole: i128) -> (Int, Int) {
  (middle, square) = (2 * part * span + whole, room.mul(squared(2 * span)))
  (
    Int((middle + signed_root(square, -span)).floor_div(2 * whole)),
    Int((middle + signed_root(square, span)).floor_div(2 * whole)),
  )
}
