// Draws tracings for tests as a hand would, at a random angle: shaky, jagged or in whole pixels.
import math { tau }
import random
import ./geometry { Point, Segment }
import ./sketches { at, unit }
import ./tracing { Traced, Tracing }

// Draws on a sheet that's turned to a random angle. The coordinates are in units.
pub data Pen { rng: random.Rng, angle: F64, traced: List<Traced> = [] }

pub fn Pen.new(seed: u64) -> Pen {
  var rng = random.new(seed)
  angle = rng.float() * 6.28
  Pen { rng, angle }
}

pub fn Pen.between(edit self, low: F64, high: F64) -> F64 { low + (high - low) * @rng.float() }

pub fn Pen.place(self, x: F64, y: F64) -> Point {
  at(x * @angle.cos() - y * @angle.sin(), x * @angle.sin() + y * @angle.cos())
}

pub fn Pen.polyline(edit self, stroke: Str, points: [Point]) {
  for i in 1..points.size {
    @traced.push(Traced { stroke, segment: Segment { from: points[i - 1], to: points[i] } })
  }
}

// Draws a straight line, in any number of pieces.
pub fn Pen.line(edit self, stroke: Str, x1: F64, y1: F64, x2: F64, y2: F64) {
  pieces = 1 + @rng.below(3) * @rng.below(15)
  points = List.filled_by(pieces + 1, i => {
    @place(x1 + (x2 - x1) * F64(i) / F64(pieces), y1 + (y2 - y1) * F64(i) / F64(pieces))
  })

  @polyline(stroke, points)
}

// Each end misses by up to a third of the snapping distance on each axis.
pub fn Pen.shaky_line(edit self, x1: F64, y1: F64, x2: F64, y2: F64) {
  misses = List.filled_by(4, _ => @between(-0.33, 0.33))
  @line("s{@traced.size}", x1 + misses[0], y1 + misses[1], x2 + misses[2], y2 + misses[3])
}

// Outlines a round flake in one stroke, which misses its start by `gap`, or runs past it.
pub fn Pen.flake(edit self, width: F64, gap: F64) {
  (sides, sweep) = (@rng.between(5, 20), tau - 2.0 * gap / width)
  points = List.filled_by(sides + 1, i => {
    angle = sweep * F64(i) / F64(sides)
    @place(width / 2.0 * angle.cos(), width / 2.0 * angle.sin())
  })

  @polyline("flake", points)
}

// Draws a line along y, in whole pixels. Before rounding, each point misses by up to 0.4 each way.
pub fn Pen.pixel_line(edit self, stroke: Str, x1: F64, x2: F64, y: F64) {
  spacing = @between(1, 4)
  var points = List<Point>(), x = x1
  while x < x2 {
    point = @place(x + @between(-0.4, 0.4), y + @between(-0.4, 0.4))
    points.push(at((F64(point.x) / 1e6).round(), (F64(point.y) / 1e6).round()))
    x += spacing
  }

  @polyline(stroke, points)
}

// Returns the pixels that a straight line passes, up to the last but not including it.
pub fn Pen.pixels(self, x1: F64, y1: F64, x2: F64, y2: F64) -> List<Point> {
  (from, to) = (@place(x1, y1), @place(x2, y2))
  run = from.offset_to(to)
  count = max(run.x.abs(), run.y.abs()).ceil_div(unit)
  List.filled_by(count, i => {
    (x, y) = (from.x + run.x * i / count, from.y + run.y * i / count)
    at((F64(x) / 1e6).round(), (F64(y) / 1e6).round())
  })
}

pub fn Pen.jagged_points(edit self, x1: F64, x2: F64, y: F64) -> List<Point> {
  var points = List<Point>(), x = x1
  while x < x2 {
    points.push(@place(x, y + if @rng.chance(0.5) { 0.33 } else { -0.33 }))
    x += @between(0.3, 1.5)
  }

  points
}

// Draws a line along y that strays as badly as README.md allows at a snapping distance of 1.
pub fn Pen.jagged_line(edit self, stroke: Str, x1: F64, x2: F64, y: F64) {
  @polyline(stroke, @jagged_points(x1, x2, y))
}

// Draws such a line with branches, on the side that `side` gives the sign of. At each junction the
// stroke may stop, go on, or turn into the branch. Every label starts with the crack's letter.
pub fn Pen.branching_line(edit self, letter: Str, x1: F64, x2: F64, y: F64, side: F64) {
  points = @jagged_points(x1, x2, y)
  var stroke = "{letter}0"
  for i in 1..points.size {
    @polyline(stroke, points[i - 1..=i])
    if not @rng.chance(0.3) { continue }

    angle = @between(25, 155).to_radians()
    branch = @place(9.0 * angle.cos(), side * 9.0 * angle.sin())
    tip = Point { x: points[i].x + branch.x, y: points[i].y + branch.y }
    @polyline("{letter}{@rng.below(3)}", [points[i], tip])
    stroke = "{letter}{@rng.below(3)}"
  }
}

// Draws a few straight, parallel cracks of any length, which overlap by any amount.
pub fn staggered_cracks(seed: u64) -> Tracing {
  var pen = Pen(seed), y = 0.0
  for crack in 0..pen.rng.between(2, 5) {
    y += pen.between(0.01, 1.1)
    (start, length) =
      (pen.between(-2, 2), pen.between(0.2, if pen.rng.chance(0.5) { 3 } else { 9 }))
    pen.line(
      "c{crack}",
      start,
      y,
      if pen.rng.chance(0.5) { start + length } else { start - length },
      y,
    )
  }

  Tracing(pen.traced)
}

// Draws a straight lead-in, and then an arc about the origin in steps of 5°.
pub fn arc(stroke: Str, radius: F64, degrees: Int) -> Text {
  points = List.filled_by(degrees / 5 + 1, i => {
    angle = F64(5 * i).to_radians()
    "{radius * angle.cos()},{radius * angle.sin()}"
  })

  "{stroke} {radius},-3 {points.join(" ")}"
}

// A straight stretch, and the turn to the left that comes after it.
data Leg { length: F64, turn: F64 = 0 }

// Returns the first `length` of the line that runs `gap` to the left of some legs.
fn Pen.parallel_to(self, legs: [Leg], gap: F64, length: F64) -> List<Point> {
  var x = 0.0, y = gap, heading = 0.0, last_shortcut = 0.0, rest = length
  var points: List<Point> = [@place(x, y)]
  for leg in legs {
    shortcut = gap * (leg.turn / 2.0).tan()
    step = min(leg.length - last_shortcut - shortcut, rest)
    (x, y) = (x + step * heading.cos(), y + step * heading.sin())
    points.push(@place(x, y))
    (heading, last_shortcut, rest) = (heading + leg.turn, shortcut, rest - step)
    if rest <= 0.0 { break }
  }

  points
}

// Draws two cracks that run side by side from a floor, and then round a corner or a curve. One
// stops near the turn, and the other may too. Either may be the inner one, and they may be one
// stroke.
pub fn turning_pair(seed: u64) -> Tracing {
  var pen = Pen(seed)
  (turn, gap) = (pen.between(30, 135).to_radians(), pen.between(0.05, 0.99))
  var legs: List<Leg> = [Leg { length: 9, turn }]
  if pen.rng.chance(0.4) {
    piece = Leg { length: pen.between(1.05, 3) * turn / 20.0, turn: turn / 20.0 }
    legs = [Leg { ..piece, length: 9 }] + List.filled(19, piece)
  }

  legs.push(Leg { length: 30 })
  a = pen.parallel_to(legs, 0, pen.between(8, 13))
  side = if pen.rng.chance(0.5) { 1.0 } else { -1.0 }
  b = pen.parallel_to(legs, side * gap, if pen.rng.chance(0.5) { pen.between(8, 14) } else { 25 })
  other = if pen.rng.chance(0.3) { "a" } else { "b" }
  pen.polyline(other, b)
  pen.polyline("floor", [a[0], b[0]])

  // A branch may lead away just before the turn, and a new stroke then takes the crack on.
  if pen.rng.chance(0.3) {
    fork = pen.place(pen.between(5, 6.5), 0)
    pen.polyline("lead", [a[0], fork, pen.place(-9, -side * 9.0)])
    pen.polyline("a", [fork] + a[1..])
  } else {
    pen.polyline("a", a)
  }

  Tracing(pen.traced)
}

// Draws a P in one stroke, pixel by pixel, which may have no stem. It runs on past its own line.
pub fn overshot_loop(seed: u64) -> List<Point> {
  var pen = Pen(seed)
  (stem, slant) = (if pen.rng.chance(0.3) { 0.0 } else { -20.0 }, pen.between(-0.6, 0.6))
  past = pen.between(2, 4)
  var points = pen.pixels(0, stem, 0, 30)
    + pen.pixels(0, 30, 20, 30)
    + pen.pixels(20, 30, 20, 20.0 * slant)
    + pen.pixels(20, 20.0 * slant, 0, 0)
    + pen.pixels(0, 0, -past, -past * slant)
  points.dedup()
  points
}
