// Helpers for writing shapes in tests.
import ./geometry { Point, Segment }

// Generated points are this close together, so that they often coincide, line up and round.
pub type Small = Int where -6 <= it <= 6
pub data SmallSegment { x1: Small, y1: Small, x2: Small, y2: Small }

pub fn SmallSegment.segment(self) -> Segment { segment(@x1, @y1, @x2, @y2) }

// The coordinates are in steps.
pub fn segment(x1: Int, y1: Int, x2: Int, y2: Int) -> Segment {
  Segment { from: Point { x: x1, y: y1 }, to: Point { x: x2, y: y2 } }
}
