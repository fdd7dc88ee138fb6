// Points and segments on a grid of whole steps, so that every decision about what touches what is
// exact. Floats appear only in lengths and slopes.

// The grid has this many steps to one unit of the tracing.
pub const steps_per_unit = 1_000_000

// This is the largest round limit at which a product of three coordinates fits in an i128.
pub const max_units = 1_000_000
pub const max_steps = max_units * steps_per_unit

pub type Coordinate = Int where -max_steps <= it <= max_steps
pub type Span = Int where -2 * max_steps <= it <= 2 * max_steps

pub data Point { x: Coordinate, y: Coordinate }
pub data Offset { x: Span, y: Span }
pub data Segment { from: Point, to: Point }

pub Point is Ordered
pub Segment is Ordered

pub fn Point.offset_to(self, other: Point) -> Offset { Offset { x: other.x - @x, y: other.y - @y } }

pub fn Offset.dot(self, other: Offset) -> i128 { i128(@x) * other.x + i128(@y) * other.y }

// This is positive if `other` turns left from this offset, taking y to point up.
pub fn Offset.cross(self, other: Offset) -> i128 { i128(@x) * other.y - i128(@y) * other.x }

// Returns a segment of no length.
pub fn Segment.dot(point: Point) -> Segment { Segment { from: point, to: point } }

pub fn Segment.offset(self) -> Offset { @from.offset_to(@to) }

// Returns the length in steps.
pub fn Segment.length(self) -> F64 {
  (x, y) = (F64(@to.x - @from.x), F64(@to.y - @from.y))
  (x * x + y * y).sqrt()
}

pub fn Segment.reversed(self) -> Segment { Segment { from: @to, to: @from } }

// Returns the same segment, running from its smaller point to its larger one.
pub fn Segment.undirected(self) -> Segment {
  if @to < @from { @reversed() } else { self }
}

// This is positive to the left of the segment's line, negative to the right, and zero on it.
pub fn Segment.side(self, point: Point) -> i128 { @offset().cross(@from.offset_to(point)) }

// Rounds to the nearest whole number. Halves go up, which `passes_through` relies on.
fn divide_rounded(numerator: i128, denominator: i128) -> i128 {
  require denominator > 0
  claim -denominator < 2 * (result * denominator - numerator) <= denominator

  (2 * numerator + denominator).floor_div(2 * denominator)
}

// Returns the grid point that's nearest to `part / whole` of the way along.
fn Segment.point_at(self, part: i128, whole: i128) -> Point {
  require 0 <= part <= whole, whole > 0

  Point {
    x: @from.x + Int(divide_rounded(part * (@to.x - @from.x), whole)),
    y: @from.y + Int(divide_rounded(part * (@to.y - @from.y), whole)),
  }
}

// Returns the grid point nearest to where two segments cross. It's none unless each has its ends
// strictly on opposite sides of the other.
pub fn Segment.crossing(self, other: Segment) -> Point? {
  (start, end) = (other.side(@from), other.side(@to))
  if start.sign() * end.sign() >= 0 { return none }
  if @side(other.from).sign() * @side(other.to).sign() >= 0 { return none }
  @point_at(start.abs(), start.abs() + end.abs())
}

// Returns the grid point nearest to where two segments would cross if they went on forever. It's
// none if they're parallel, or if that's off the grid.
pub fn Segment.extended_crossing(self, other: Segment) -> Point? {
  (start, end) = (other.side(@from), other.side(@to))
  if start == end { return none }
  (part, whole) = (start * (start - end).sign(), (start - end).abs())
  x = try Int.of(@from.x + divide_rounded(part * @offset().x, whole))
  y = try Int.of(@from.y + divide_rounded(part * @offset().y, whole))
  Point { x: try Coordinate.of(x), y: try Coordinate.of(y) }
}

fn Segment.box_has(self, point: Point) -> Bool {
  min(@from.x, @to.x) <= point.x <= max(@from.x, @to.x)
    and min(@from.y, @to.y) <= point.y <= max(@from.y, @to.y)
}

// Returns true if some point of the segment rounds to this grid point. Those that do form a square,
// one step wide, and only the lower left of its corners belongs to it.
pub fn Segment.passes_through(self, point: Point) -> Bool {
  along = @offset()
  side = 2 * @side(point)
  @box_has(point) and (side.abs() < along.x.abs() + along.y.abs() or side == along.x - along.y)
}

// A distance in steps. It has room for a few times the largest snapping distance.
pub type Distance = Int where 0 <= it <= 5 * max_steps

// These round a length to whole steps.
pub fn floor_steps(length: F64) -> Int { length.floor().to_int() else panic("a length is finite") }

pub fn ceil_steps(length: F64) -> Int { floor_steps(length.ceil()) }

pub fn Point.distance_to(self, other: Point) -> F64 { Segment { from: self, to: other }.length() }

pub fn Point.squared_distance(self, other: Point) -> i128 {
  @offset_to(other).dot(@offset_to(other))
}

pub fn Point.is_within(self, radius: Distance, other: Point) -> Bool {
  @squared_distance(other) <= i128(radius) * radius
}

// Returns true if the two point the same way, to within a slope of 1 in 2, which is about 27°.
pub fn Offset.is_aligned_with(self, other: Offset) -> Bool { 2 * @cross(other).abs() < @dot(other) }

// Returns the slope of the angle between two offsets that point the same way.
pub fn Offset.slope_to(self, other: Offset) -> F64 { F64(@cross(other).abs()) / F64(@dot(other)) }

// Returns the angle in radians, from -π to π, by which `other` turns left from this offset.
pub fn Offset.angle_to(self, other: Offset) -> F64 { F64(@cross(other)).atan2(F64(@dot(other))) }

// Returns the last grid point of the segment that's inside a circle, in which it starts.
pub fn Segment.last_point_within(self, radius: Distance, center: Point) -> Point {
  require @from.is_within(radius, center), not @to.is_within(radius, center)

  steps = max(@offset().x.abs(), @offset().y.abs())
  var inside = 0, outside = steps
  while outside - inside > 1 {
    middle = (inside + outside) / 2
    if @point_at(middle, steps).is_within(radius, center) {
      inside = middle
    } else {
      outside = middle
    }
  }

  @point_at(inside, steps)
}

// Returns the segment's nearest point to another, rounded to the grid.
pub fn Segment.nearest_to(self, point: Point) -> Point {
  (part, whole) = (@offset().dot(@from.offset_to(point)), @offset().dot(@offset()))
  if part <= 0 { @from } else if part >= whole { @to } else { @point_at(part, whole) }
}

pub fn Segment.is_within(self, radius: Distance, point: Point) -> Bool {
  @nearest_to(point).is_within(radius, point)
}

// A point that was worked out on a segment, and then rounded, is at most this far from it.
pub const rounding_slack = 2

// Returns true if two segments cross, or come so close that rounding might make them meet.
pub fn Segment.touches(self, other: Segment) -> Bool {
  @crossing(other) is not none
    or [other.from, other.to].any(end => @is_within(rounding_slack, end))
    or [@from, @to].any(end => other.is_within(rounding_slack, end))
}

// Returns true if two segments share a stretch, and not just a point and its rounding.
pub fn Segment.runs_along(self, other: Segment) -> Bool {
  shared = [@from, @to].filter(end => other.is_within(rounding_slack, end))
    + [other.from, other.to].filter(end => @is_within(rounding_slack, end))
  shared.any(a => shared.any(b => not a.is_within(3 * rounding_slack, b)))
}

pub fn average(points: [Point]) -> Point {
  require not points.is_empty()

  Point {
    x: Int(divide_rounded(points.sum(point => i128(point.x)), points.size)),
    y: Int(divide_rounded(points.sum(point => i128(point.y)), points.size)),
  }
}
