import graph
import random
import ./sketches { SmallSegment, at, segment, separate_strokes, sketch, unit }

const square = "a 0,0 10,0 10,10 0,10 0,0"

fn areas(strokes: Str) -> List<F64> {
  find(Network(sketch(strokes))).map(island => F64(Int(island.twice_area)) / 2e12)
}

expect areas("a 0,0 10,0 10,10 0,10").is_empty()
expect areas("{square}; b 3,-1 3,11") == [70.0, 30.0]

expect find(Network(sketch("a 1,2 5,3 2,7 1,2")))[0].bounds
  == Bounds { low: at(1, 2), high: at(5, 7) }

test "dead ends make no islands" {
  extra = each("b 0,5 4,5 6,7", "b 5,5 15,5", "b 2,2 4,4; c 2,4 4,2", "b 20,0 20,5")
  expect areas("{square}; {extra}") == [100.0]
}

test "an inner island is taken out of the outer one, whether or not a crack links them" {
  link = each("", "c 0,5 4,5", "c 1,0.5 1,9", "c 0,0 4,4")
  expect areas("{square}; b 4,4 6,4 6,6 4,6 4,4; {link}") == [96.0, 4.0]
}

expect areas("{square}; b 0,5 2,4 2,6 0,5") == [98.0, 2.0]
expect areas("{square}; b 1,1 9,1 9,9 1,9 1,1; c 4,4 6,4 6,6 4,6 4,4") == [60.0, 36.0, 4.0]
expect areas("{square}; b 1,4 3,4 3,6 1,6 1,4; c 5,4 6,4 6,5 5,5 5,4") == [95.0, 4.0, 1.0]

test "an island in another's bay isn't inside it" {
  expect areas("a 0,0 9,0 9,1 1,1 1,8 9,8 9,9 0,9 0,0; b 4,4 6,4 6,6 4,6 4,4") == [25.0, 4.0]
}

test "a hole is found when the nearest thing to its left is a corner" {
  expect areas("{square}; b 2,4 3,8 1,8 2,4; c 5,4 6,4 6,5 5,5 5,4") == [95.0, 4.0, 1.0]
}

test "the largest islands are exact" {
  outer = "a -1e6,-1e6 1e6,-1e6 1e6,1e6 -1e6,1e6 -1e6,-1e6"
  inner = "b 999998,0 999999,0 999999,1 999998,0"
  expect find(Network(sketch("{outer}; {inner}"))).map(island => island.twice_area)
    == [8_000_000_000_000_000_000_000_000 - 1_000_000_000_000, 1_000_000_000_000]
}

// Euler's formula says how many islands there are, without finding any.
test "each independent loop makes one island, and each has an area" (smalls: List<SmallSegment>) {
  network = Network(separate_strokes(smalls.map(small => small.segment())))
  var connected = graph.UnionFind.new(), loops = 0
  for edge in network.edges {
    if not connected.union(edge.from, edge.to) { loops += 1 }
  }

  expect find(network).size == loops
  expect find(network).all(island => island.twice_area > 0)
}

const board = 24

// The model pours paint over a board of cells. Walls lie on the even rows and columns.
fn flooded_areas(walls: Set<(Int, Int)>) -> List<Int> {
  var seen = Set<(Int, Int)>(), sizes = List<Int>()
  for x in -1..=2 * board + 1 by 2 {
    for y in -1..=2 * board + 1 by 2 {
      var queue: List<(Int, Int)> = [(x, y)], size = 0
      while queue.pop() is some((cx, cy)) {
        if min(cx, cy) < -1 or max(cx, cy) > 2 * board + 1 or seen.has((cx, cy)) { continue }
        seen.add((cx, cy))
        size += 1
        for (dx, dy) in [(1, 0), (-1, 0), (0, 1), (0, -1)] {
          if not walls.has((cx + dx, cy + dy)) { queue.push((cx + 2 * dx, cy + 2 * dy)) }
        }
      }

      if size > 0 { sizes.push(size) }
    }
  }

  sizes[1..].sorted().reversed()  // The first patch is the outside.
}

// A shear slants the walls, and changes no area.
fn sheared(x: Int, y: Int, shear: Int) -> Point {
  Point { x: (x + shear * y) * unit, y: (y + shear * (x + shear * y)) * unit }
}

test "areas agree with a flood fill" (seed: u64) {
  var rng = random.new(seed), walls = Set<(Int, Int)>(), segments = List<Segment>()
  shear = rng.below(5) - 2
  for box in 0..rng.below(12) {
    longest = if box < 2 { board } else { 4 }
    (left, low) = (rng.below(board - longest / 2), rng.below(board - longest / 2))
    right = min(left + longest / 2 + rng.below(longest), board)
    high = min(low + longest / 2 + rng.below(longest), board)
    for (x1, y1, x2, y2) in [
      (left, low, right, low),
      (left, high, right, high),
      (left, low, left, high),
      (right, low, right, high),
    ] {
      if rng.below(12) == 0 { continue }
      segments.push(Segment { from: sheared(x1, y1, shear), to: sheared(x2, y2, shear) })
      for x in 2 * x1..=2 * x2 {
        for y in 2 * y1..=2 * y2 { walls.add((x, y)) }
      }
    }
  }

  expect find(Network(separate_strokes(segments))).map(island => island.twice_area)
    == flooded_areas(walls).map(cells => i128(cells) * 2_000_000_000_000)
}
