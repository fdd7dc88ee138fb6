import random
import ./sketches { segment }

fn scattered(edit rng: random.Rng, longest: Int) -> Segment {
  (x, y) = (rng.below(100), rng.below(100))
  segment(x, y, x + rng.below(2 * longest + 1) - longest, y + rng.below(2 * longest + 1) - longest)
}

expect Index([]).near(segment(0, 0, 1, 1)).is_empty()

test "every crossing segment is found, once" (seed: u64, count: u8) {
  var rng = random.new(seed)
  segments = List.filled_by(count, _ => scattered(edit rng, 20))
  query = scattered(edit rng, 60)
  found = Index(segments).near(query)
  for id, other in segments {
    if query.crossing(other) is not none { expect found.count(each_id => each_id == id) == 1 }
  }
}

test "around a point, exactly the points in a square are found" (seed: u64, count: u8, margin: u8) {
  var rng = random.new(seed)
  points = List.filled_by(count, _ => scattered(edit rng, 0))
  query = scattered(edit rng, 0)
  found = Index(points).near(query, margin)
  for id, point in points {
    gap = query.from.offset_to(point.from)
    expect found.has(id) == (max(gap.x.abs(), gap.y.abs()) <= margin)
  }
}

test "a slanted segment doesn't find what's only in its box" {
  index = Index([segment(90, 0, 95, 5), segment(50, 52, 50, 60)])
  expect index.near(segment(0, 0, 100, 100)).is_empty()
  expect index.near(segment(0, 0, 100, 100), margin: 2) == [1]
}
