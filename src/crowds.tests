// Draws crowded tracings for tests. A few strokes stop, cross and branch within a unit or two of
// the origin, so at a snapping distance of 1 most of their ends have something in reach.
import random
import ./circles { Circle }
import ./geometry { Point, Segment }
import ./sketches { unit }
import ./tracing { Traced, Tracing }

// Points lie on a lattice. On a coarse one they often line up, coincide and tie.
type Crowd { rng: random.Rng, lattice: Int, points: List<Point> = [], traced: List<Traced> = [] }

fn Crowd.snapped(self, steps: F64) -> Int {
  @lattice * ((steps / F64(@lattice)).round().to_int() else panic("a coordinate is finite"))
}

fn Crowd.step(edit self, from: Point, angle: F64, longest: F64) -> Point {
  length = longest * @rng.float() * F64(unit)
  Point { x: from.x + @snapped(length * angle.cos()), y: from.y + @snapped(length * angle.sin()) }
}

// Draws a bent line outward from a point, in short pieces and long ones.
fn Crowd.wander(edit self, stroke: Str, start: Point, heading: F64) {
  var from = start, angle = heading
  for _ in 0..=@rng.below(4) {
    to = @step(from, angle, if @rng.chance(0.5) { 1.5 } else { 9.0 })
    @traced.push(Traced { stroke, segment: Segment { from, to } })
    @points.push(to)
    from = to
    angle += (@rng.float() - 0.5) * if @rng.chance(0.7) { 0.8 } else { 5.0 }
  }
}

fn Crowd.add_stroke(edit self, stroke: Str, spread: F64) {
  var start = @step(Point { x: 0, y: 0 }, 6.28 * @rng.float(), spread)
  if @rng.chance(0.2) and @rng.choice(@points) is some(earlier) { start = earlier }
  @points.push(start)

  heading = if @rng.chance(0.4) { F64(@rng.below(4)) * 1.5707963 } else { 6.28 * @rng.float() }
  @wander(stroke, start, heading)
  if @rng.chance(0.25) { @wander(stroke, start, heading + 3.1415927) }
}

fn crowd(edit rng: random.Rng) -> Tracing {
  lattice = [1, 100_000, 250_000, 500_000][rng.below(4)]
  var drawn = Crowd { rng: random.new(rng.next()), lattice }
  labels = if rng.chance(0.3) { 2 } else { 1000 }

  // Half of the crowds gather around a junction, which draws ends from all sides.
  for _ in 0..3 * rng.below(2) { drawn.add_stroke("s{rng.below(labels)}", 0.0) }
  for _ in 0..rng.between(2, 5) { drawn.add_stroke("s{rng.below(labels)}", 2.0) }
  Tracing(drawn.traced)
}

// One crowd seldom holds a rare case, so each run of a test gets many.
pub fn crowds(seed: u64) -> List<Tracing> {
  var rng = random.new(seed)
  List.filled_by(100, _ => crowd(edit rng))
}

// Draws a few circles over a crowd, no two of which touch. On a lattice, cracks often graze their
// rims or stop on them.
pub fn separate_circles(edit rng: random.Rng) -> List<Circle> {
  lattice = [1, 250_000, 500_000][rng.below(3)]
  reach = 3 * unit / lattice
  var drawn = List<Circle>()
  for _ in 0..rng.between(1, 5) {
    (x, y) = (lattice * rng.between(-reach, reach), lattice * rng.between(-reach, reach))
    circle = Circle { center: Point { x, y }, radius: lattice * rng.between(1, reach) }
    if not drawn.any(other => other.touches(circle)) { drawn.push(circle) }
  }

  drawn
}

// Draws a few circles that may overlap. Each has the end of some segment at its center, on its rim
// or just outside, so it often holds only part of a join or an open place.
pub fn circles_near_ends(edit rng: random.Rng, tracing: Tracing) -> List<Circle> {
  List.filled_by(rng.between(1, 6), _ => {
    line = tracing.segments[rng.below(tracing.segments.size)].segment
    end = if rng.chance(0.5) { line.from } else { line.to }
    radius = [1, 250_000, unit][rng.below(3)]
    Circle { center: Point { x: end.x + [0, radius, radius + 1][rng.below(3)], y: end.y }, radius }
  })
}

fn point_text(point: Point) -> Text { "{F64(point.x) / 1e6},{F64(point.y) / 1e6}" }

// Writes a tracing as `sketch` reads it, so that one that fails can be kept in a plain test.
pub fn as_sketch(tracing: Tracing) -> Text {
  tracing.segments
    .map(item => "{item.stroke} {point_text(item.segment.from)} {point_text(item.segment.to)}")
    .join("; ")
}
