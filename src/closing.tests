// Checks that carrying out a plan does what its joins say, and nothing more. The model only links
// points, and never asks where lines cross. So it disagrees with the real network if a spoke cuts
// through a crack, runs along one, or misses its hub. The snapping distance is one unit.
import graph
import ./crowds { as_sketch, crowds }
import ./ends { Tail }
import ./geometry { Point, Segment }
import ./joins { Join }
import ./measure { measure }
import ./network { Junction, Network }
import ./sketches { sketch, unit }
import ./snapping
import ./tracing { Tracing }

// Returns what should be left of an edge, which is none if a tail covers all of it.
fn remains(traced: Network, edge: Size, made: [Join]) -> Segment? {
  var rest = traced.segment(edge)
  for tail in made.flat_map(join => join.meeting.tails) {
    at = tail.edges.find(edge) else continue
    if at < tail.edges.size - 1 { return none }
    if traced.point(tail.nodes[at]) == rest.from {
      rest.from = tail.cut
    } else {
      rest.to = tail.cut
    }
  }

  rest
}

fn planned_spokes(made: [Join]) -> List<Segment> {
  made.flat_map(join => join.meeting.tails.map(tail => Segment {
    from: tail.cut,
    to: join.hub.point,
  }))
}

fn planned_links(traced: Network, made: [Join]) -> List<Segment> {
  var links = planned_spokes(made)
  for edge in 0..traced.edges.size {
    rest = remains(traced, edge, made) else continue
    hubs = made.filter(join => join.hub.edge == edge).map(join => join.hub.point)
    stops = (hubs + [rest.from, rest.to]).sorted_by(stop => stop.squared_distance(rest.from))
    for i in 1..stops.size { links.push(Segment { from: stops[i - 1], to: stops[i] }) }
  }

  links.filter(link => link.from != link.to).map(link => link.undirected()).sorted()
}

// Tells which points are connected, and counts the loops, each of which is an island.
type Linked { ids: Map<Point, Size>, sets: graph.UnionFind, loops: Int }

fn Linked.new(links: [Segment]) -> Linked {
  var linked = Linked { ids: Map(), sets: graph.UnionFind.new(), loops: 0 }
  for link in links {
    from = linked.ids.get_or_insert(link.from, linked.ids.size)
    to = linked.ids.get_or_insert(link.to, linked.ids.size)
    if not linked.sets.union(from, to) { linked.loops += 1 }
  }

  linked
}

fn Linked.piece(edit self, point: Point) -> Size? { @sets.find(try @ids.get(point)) }

// Returns the points at which this many links meet, with how many do.
fn points_where(links: [Segment], is_wanted: fn(Int) -> Bool) -> List<Junction> {
  var counts = Map<Point, Int>()
  for link in links {
    counts.increment(link.from)
    counts.increment(link.to)
  }

  counts
    .filter_map((point, branches) => if is_wanted(branches) {
      Junction { point, branches }
    } else {
      none
    })
    .sorted_by(junction => junction.point)
}

fn loose_ends(links: [Segment]) -> List<Point> {
  points_where(links, count => count == 1).map(end => end.point)
}

fn is_anything_cut_off(traced: Network, links: [Segment], tails: [Tail]) -> Bool {
  var before = Linked(traced.segments()), after = Linked(links), became = Map<Size?, Size?>()
  for id, node in traced.nodes {
    if tails.any(tail => tail.nodes.has(id)) { continue }
    piece = after.piece(node.point)
    if became.get_or_insert(before.piece(node.point), piece) != piece { return true }
  }

  false
}

// Returns true if what's left of a cut or joined edge passes within rounding of a node that isn't
// on it. README.md lets those two touch. That doesn't excuse a spoke, or an edge that was kept
// whole.
fn is_within_rounding(traced: Network, links: [Segment], made: [Join]) -> Bool {
  exact = planned_spokes(made).map(spoke => spoke.undirected()) + traced.segments()
  links.filter(link => not exact.has(link)).any(link => {
    traced.nodes.any(
      node => link.passes_through(node.point) and not [link.from, link.to].has(node.point)
    )
  })
}

fn is_short(traced: Network, tail: Tail) -> Bool {
  (tail.nodes.map(node => traced.point(node)) + [tail.cut]).all(
    point => point.is_within(unit, tail.tip)
  )
}

// Returns true if a join that isn't meant to touch a crack has more branches than its own ends.
fn has_a_stray_branch(join: Join, links: [Segment], made: [Join]) -> Bool {
  hub = join.hub.point
  own = made.filter(other => other.hub.point == hub).sum(other => other.meeting.tails.size)
  not join.hub.is_on_a_crack() and links.count(link => link.from == hub or link.to == hub) != own
}

fn fault(tracing: Tracing) -> Str? {
  traced = Network(tracing)
  made = snapping.plan(traced, unit).joins
  tails = made.flat_map(join => join.meeting.tails)
  links = planned_links(traced, made)
  unjoined = loose_ends(traced.segments()).filter(tip => not tails.any(tail => tail.tip == tip))
  if not tails.all(tail => is_short(traced, tail)) { return "a tail is too long" }
  if loose_ends(links) != unjoined { return "other loose ends" }
  if is_anything_cut_off(traced, links, tails) { return "a crack was cut off" }
  if made.any(join => has_a_stray_branch(join, links, made)) { return "a stray branch" }
  if is_within_rounding(traced, links, made) { return none }

  found = measure(tracing, unit)
  if found.junctions != points_where(links, count => count >= 3) { return "other junctions" }
  if found.islands.size != Linked(links).loops { return "other islands" }
  if (found.length - links.sum(link => link.length())).abs() > 1.0 { return "another length" }
  if Network(apply(traced, made)).segments().sorted() != links { return "other edges" }
  none
}

test "in a crowd, the joins change only their tails, and make only their own junctions" (
  seed: u64,
) {
  set_time_limit(120s)
  expect crowds(seed).filter_map(crowd => fault(crowd).map(why => "{why}: {as_sketch(crowd)}"))
    == []
}

// The crowds found these. Each was joined, and got a junction, an island or an end that it
// shouldn't.
test "a spoke doesn't run along a crack" {
  strokes = each(
    "a -3,4 -2,4 -1,3; b -4,7.5 -1.5,1.5; c -5.5,-1.5 -2,4 -1,6",
    "a 0,0 6,4; b 0.5,-0.5 0.5,7.5; c 0,-7 0,1; d -1,2 0,0",
  )
  expect fault(sketch(strokes)) is none
}

test "a join doesn't land on a third end, or on a neighboring crack, by chance" {
  expect measure(sketch("a -3.5,2 0,-0.5; a 0,0.5 8.5,2; b 0,0 1,0"), unit).join_count == 0

  found = measure(sketch("a -9,-0.2 -0.3,-0.2; b 0.3,0.2 9,0.2; u -9,0 0,0 9,0"), unit)
  expect found.junctions.is_empty()
  expect found.openings.filter(opening => opening.ends.size == 2).size == 3
}

test "an erased tail leaves no stub of another" {
  strokes = each(
    "a -2.5,-8.5 -2.5,-9.5 1,-8; b -2.5,-9.5 -2,-8.5",
    "a -8.75,0.5 0,-0.25 0,0.25; b -0.75,-0.75 0,0",
  )
  expect fault(sketch(strokes)) is none
}

test "a cut that's one step from a junction doesn't split it, or fence off a sliver" {
  strokes = each(
    "a 0,0.5 1.25,0.25; b 0,0 3.75,1.5; b 1.5,0.25 4.25,-0.25",
    "a 0,-3 0,0 2.75,-3.5; b -1.25,-0.25 -0.5,0.5; b -0.75,0.25 7.75,0.25",
  )
  expect fault(sketch(strokes)) is none
}
