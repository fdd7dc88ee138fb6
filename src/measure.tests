// These tests try the rules in NOTES.md on whole tracings. Those in whole/ do so for the rules on
// gaps, overshoots and parallel cracks.
import random
import ./crowds { as_sketch, crowds }
import ./pens { Pen }
import ./sketches { SmallSegment, segment, sketch, unit }
import ./tracing { Traced }

pub fn areas(found: Measurements) -> List<F64> {
  found.islands.map(island => F64(island.twice_area) / 2e12)
}

pub fn branches(found: Measurements) -> List<Int> {
  found.junctions.map(junction => junction.branches).sorted()
}

test "a dead end adds its length, and no island" {
  found = measure(sketch("a 0,0 10,0 10,10 0,10 0,0; b 0,5 4,5; c 7,2 7,4; d 10,5 10.5,5"), unit)
  expect found.length == 46_500_000.0 and areas(found) == [100.0]
}

test "a chain of ends is reported whole, and nothing moves" (seed: u64) {
  var pen = Pen(seed), x = 0.0
  count = 3 + pen.rng.below(20)
  for i in 0..count {
    x += pen.between(0.55, 0.99)
    pen.line("s{i}", x, 0, 5.0 * x, if i % 2 == 0 { 90.0 } else { -90.0 })
  }

  found = measure(Tracing(pen.traced), unit)
  expect found.join_count == 0 and found.length == found.traced_length
  expect found.openings.map(opening => (opening.reason, opening.ends.size)) == [(:chain, count)]
}

// These are so crowded that every kind of decision comes up.
data Scribble { stroke: Bool, line: SmallSegment }

fn Scribble.traced(self) -> Traced {
  SmallSegment { x1, y1, x2, y2 } = @line
  scale = unit / 2
  Traced { stroke: "{@stroke}", segment: segment(x1 * scale, y1 * scale, x2 * scale, y2 * scale) }
}

test "shuffling and reversing change nothing" (scribbles: List<Scribble>, seed: u64) {
  traced = scribbles.map(scribble => scribble.traced())
  var rng = random.new(seed), mixed = copy traced
  rng.shuffle(edit mixed)
  for edit item in mixed {
    if rng.below(2) == 0 { item.segment = item.segment.reversed() }
  }

  expect measure(Tracing(mixed), unit) == measure(Tracing(traced), unit)
}

test "any tracing can be measured, at any size" (
  traced: List<Traced>,
  distance: u32,
  is_far: Bool,
) {
  found = measure(Tracing(traced), if is_far { geometry.max_steps } else { distance })
  expect found.islands.all(island => island.twice_area > 0)
}

// Gives the strokes new names, in the opposite order.
fn renamed(tracing: Tracing) -> Tracing {
  names = Set.of(tracing.segments.map(item => item.stroke)).keys()
  Tracing(tracing.segments.map(item => Traced {
    ..item,
    stroke: "{999 - (names.find(item.stroke) else panic("every name was listed"))}",
  }))
}

fn without_labels(found: Measurements) -> Text {
  places = found.openings.map(opening => (opening.reason, opening.ends.map(end => end.tip)))
  "{found.length} {found.junctions} {found.islands} {places}"
}

test "in a crowd, the names of the strokes change no measurement and no open place" (seed: u64) {
  set_time_limit(120s)
  changed = crowds(seed).filter(crowd => {
    without_labels(measure(renamed(crowd), unit)) != without_labels(measure(crowd, unit))
  })

  expect changed.map(as_sketch) == []
}
