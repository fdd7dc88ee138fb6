import graph
import random
import ./crowds { as_sketch, crowds, separate_circles }
import ./sketches { SmallSegment, at, drawing, separate_strokes, sketch }
import ./tracing { Tracing, to_steps }

fn meet(x: F64, y: F64, radius: F64) -> Meet {
  Meet { circle: Circle { center: at(x, y), radius: to_steps(radius) }, line: 2 }
}

fn corrected(strokes: Str, meets: [Meet]) -> Network { apply(Network(sketch(strokes)), meets) }

fn is_redrawn(strokes: Str, meets: [Meet], by_hand: Str) -> Bool {
  drawing(corrected(strokes, meets)) == drawing(Network(sketch(by_hand)))
}

test "what's in the circle is erased, and each crack is drawn from the rim with its labels" {
  expect is_redrawn(
    "a -9,3 9,3; b 0,-9 0,-1; twice 0,-9 0,-2; chip 0,0 1,0 0,1 0,0; far 7,7 8,8",
    [meet(0, 0, 5)],
    "a -9,3 -4,3 0,0 4,3 9,3; b 0,-9 0,-5 0,0; twice 0,-9 0,-5 0,0; far 7,7 8,8",
  )
}

test "a crack that stops on the rim is drawn in from outside, and erased from inside" {
  expect is_redrawn(
    "a -9,0 -5,0; b 3,4 9,9; inside 0,-5 0,0; across -3,4 -4,-3; dot 5,0 5,0",
    [meet(0, 0, 5)],
    "a -9,0 -5,0 0,0; b 0,0 3,4 9,9",
  )
}

test "one segment may go through several circles, in any order" {
  (left, right) = (meet(0, 3, 5), meet(11, -3, 5))
  expect is_redrawn(
    "a -9,0 19,0",
    each([left, right], [right, left]),
    "a -9,0 -4,0 0,3 4,0 7,0 11,-3 15,0 19,0",
  )
}

test "a meet needs two different points on its rim" {
  strokes = each(
    "far 7,7 8,8",
    "inside 0,0 1,0 0,1 0,0",
    "a 0,0 9,0",
    "grazing -9,5 9,5",
    "a 0,0 0,5 9,9; b 1,1 0,5 -9,9",
  )
  expect corrected(strokes, [meet(0, 0, 5)]) fails NothingToMeet { line: 2 }
}

test "a crack that grazes the rim is drawn in once, even if a crossing has bent it" {
  height = each(0.1, 0.2, 0.3, 0.4, 0.5, 0.6, 0.7)
  network = corrected("a -5,10 11,-2; b 0,-9 0,0; c 6,{height} 13,1", [meet(0, 0, 5)])
  expect network.junctions().map(junction => junction.branches) == [3, 4]
  expect network.junctions()[0].point == at(3, 4)
}

test "a bend that's less than a step outside the rim still reaches the center" {
  expect is_redrawn(
    "a 9,9 5,0.001 0,0.001; b -9,0 -1,0",
    [meet(0, 0, 5)],
    "a 9,9 5,0.001 0,0; b -9,0 -5,0 0,0",
  )
}

test "rounding a cut doesn't shift a crack off those that meet it outside the circle" {
  strokes = "a 0,0 30,10; b 7,2.333333 7,-5; c 11,3.666667 19,4; d 0,-9 0,-0.5;"
    + "again 13,4.333333 30,10; e 20,9 22,5; f 19,6 23,8"
  network = corrected(strokes, [meet(0, 0, 1.0 + 0.01 * F64(each(0..50)))])
  expect network.junctions() == Network(sketch(strokes)).junctions()
}

test "a stretch that's traced twice, to within rounding, is drawn in once" {
  strokes = "a 0,0 30,10; again 1,0.333333 29,9.666667"
  network = corrected(strokes, [meet(15, 4, 2.0 + 0.01 * F64(each(0..50)))])
  expect network.junctions().is_empty() and network.edges.size == 6
}

// The plain model cuts each traced segment, in floats. It returns the line from each point where
// what's left touches the rim, and what's left.
fn cut_by_hand(line: Segment, circle: Circle) -> (List<Segment>, List<Segment>) {
  (along, start) = (line.offset(), circle.center.offset_to(line.from))
  (a, b) = (along.dot(along), along.dot(start))
  c = start.dot(start) - i128(circle.radius) * circle.radius
  if a == 0 { return ([], []) }
  if b * b < a * c { return ([], [line]) }

  root = F64(b * b - a * c).sqrt()
  (enter, leave) = ((F64(-b) - root) / F64(a), (F64(-b) + root) / F64(a))
  if leave < -1e-12 or enter > 1.0 + 1e-12 { return ([], [line]) }

  var left = List<Segment>()
  for (end, is_outside, t) in [(line.from, c > 0, enter), (line.to, a + 2 * b + c > 0, leave)] {
    (x, y) = (F64(line.from.x) + t * F64(along.x), F64(line.from.y) + t * F64(along.y))
    if is_outside { left.push(Segment { from: end, to: at(x / 1e6, y / 1e6) }) }
  }

  (left.map(piece => Segment { from: piece.to, to: circle.center }), left)
}

// Returns the corrected tracing, or none if a circle has too few points on its rim.
fn corrected_by_hand(tracing: Tracing, circle: Circle) -> Tracing? {
  var drawn = List<Traced>(), rim = Set<Point>()
  for Traced { stroke, segment } in tracing.segments {
    (spokes, left) = cut_by_hand(segment, circle)
    rim.extend(spokes.map(spoke => spoke.from))
    drawn.append((spokes + left).map(line => Traced { stroke, segment: line }))
  }

  if rim.size < 2 { none } else { Tracing(drawn) }
}

fn lines_to(tracing: Tracing, center: Point) -> Set<Traced> {
  Set.of(tracing.segments.filter(item => item.segment.from == center or item.segment.to == center))
}

fn as_meets(circles: [Circle]) -> List<Meet> { circles.map(circle => Meet { circle, line: 2 }) }

fn agrees_with_the_model(tracing: Tracing, circle: Circle) -> Bool {
  by_hand = corrected_by_hand(tracing, circle)
  network = Network(tracing)
  cuts = cuts_by_edge(network, as_meets([circle])) catch _ { return by_hand is none }
  found = Tracing(new_lines(network, cuts))
  expected = by_hand else return false
  lines_to(found, circle.center) == lines_to(expected, circle.center)
}

test "in a crowd, a meet draws just the lines that a plain model does, or is refused as it is" (
  seed: u64,
) {
  set_time_limit(120s)
  var rng = random.new(seed), wrong = List<Text>()
  for crowd in crowds(seed) {
    circle = separate_circles(edit rng)[0]
    if not agrees_with_the_model(crowd, circle) { wrong.push("{as_sketch(crowd)} with {circle}") }
  }

  expect wrong == []
}

// This leaves out the rims, give or take their rounding.
fn is_clear_of(circles: [Circle], point: Point) -> Bool {
  circles.all(circle => not point.is_within(circle.radius + 2, circle.center))
}

// Returns each node outside the circles, with the labels of each of its branches.
fn nodes_outside(network: Network, circles: [Circle]) -> List<(Point, List<List<Text>>)> {
  network.nodes
    .filter(node => is_clear_of(circles, node.point))
    .map(node => (node.point, node.edges.map(edge => network.edges[edge].strokes).sorted()))
}

test "rounding a cut may bring together two cracks that were a millionth apart" {
  network = corrected("a 0,-9 0,0; b -0.000001,-9 0,0", [meet(0, -2.5, 1)])
  expect network.junctions().map(junction => junction.point) == [at(0, -3.5)]
}

fn has_cracks_within_rounding(network: Network) -> Bool {
  segments = network.segments()
  segments.any(a => segments.any(b => a != b and a.runs_along(b)))
}

test "in a crowd, meets change nothing outside their circles, and leave only spokes inside" (
  seed: u64,
) {
  set_time_limit(120s)
  var rng = random.new(seed)
  for crowd in crowds(seed) {
    circles =
      separate_circles(edit rng).filter(circle => corrected_by_hand(crowd, circle) is not none)
    before = Network(crowd)
    after = apply(before, as_meets(circles))
    expect nodes_outside(after, circles) == nodes_outside(before, circles)
      or has_cracks_within_rounding(before)
    for Circle { center, radius } in circles {
      inside = after.nodes.filter(node => node.point.is_within(max(radius - 2, 0), center))
      expect inside.map(node => node.point) == [center]
    }
  }
}

// Returns a number for each node, which is the same for nodes that are connected.
fn pieces(network: Network) -> Map<Point, Size> {
  var linked = graph.UnionFind.new()
  for edge in network.edges { _ = linked.union(edge.from, edge.to) }
  labels = linked.labels(network.nodes.size)
  Map.of_pairs(List.filled_by(labels.size, id => (network.point(id), labels[id])))
}

test "however much is rounded, a meet never cuts a crack in two" (
  smalls: List<SmallSegment>,
  line: SmallSegment,
) {
  circle = Circle { center: line.segment().from, radius: 1 + line.x2.abs() }
  before = Network(separate_strokes(smalls.map(small => small.segment())))
  after = apply(before, as_meets([circle])) catch _ { return }
  (was, is_now) = (pieces(before), pieces(after))
  outside = was.keys().filter(point => not circle.holds(point))
  for a in outside {
    for b in outside {
      if was[a] == was[b] { expect is_now[a] == is_now[b] }
    }
  }
}
