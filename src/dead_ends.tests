// Checks that no loose end is passed over in silence, unless NOTES.md calls it a dead end. The
// model looks at every edge, and shares nothing with the code that finds tails and passing cracks.
// The snapping distance is one unit.
import graph
import ./crowds { as_sketch, crowds }
import ./geometry { Point }
import ./sketches { unit }
import ./snapping
import ./tracing { Tracing }

// A crack from its tip to the first junction or end.
data Run { edges: List<Size>, stop: Size }

fn run_from(network: Network, tip: Size) -> Run {
  var edges = copy network.nodes[tip].edges, stop = network.edges[edges[0]].other_end(tip)
  while network.nodes[stop].edges is [a, b] {
    next = if edges.has(a) { b } else { a }
    edges.push(next)
    stop = network.edges[next].other_end(stop)
  }

  Run { edges, stop }
}

fn branches_of(network: Network, stroke: Text, node: Size) -> List<Size> {
  network.nodes[node].edges.filter(edge => network.edges[edge].strokes.has(stroke))
}

// A stroke goes on through a junction if its branches there pair off. It does so too if it has
// several, and stops in at most two places, since it's then one line that ends at the tip.
fn goes_through(network: Network, stroke: Text, junction: Size) -> Bool {
  var linked = graph.UnionFind.new(), stops = List<Size>()
  for id in 0..network.nodes.size {
    branches = branches_of(network, stroke, id)
    for edge in branches { _ = linked.union(branches[0], edge) }
    if branches is [only] { stops.push(only) }
  }

  (pieces, here) = (linked.labels(network.edges.size), branches_of(network, stroke, junction))
  here.size % 2 == 0
    or (here.size > 1 and stops.count(edge => pieces[edge] == pieces[here[0]]) <= 2)
}

// Returns the edges that are linked to a spur's root, no farther from its tip than the root or the
// snapping distance. There are none if the run isn't a spur.
fn around_root(network: Network, tip: Size, run: Run) -> List<Size> {
  last = run.edges[run.edges.size - 1]
  if network.edges[last].strokes.any(stroke => goes_through(network, stroke, run.stop)) {
    return []
  }

  center = network.point(tip)
  limit = max(center.squared_distance(network.point(run.stop)), i128(unit) * unit)
  var linked = graph.UnionFind.new()
  for node in network.nodes {
    if center.squared_distance(node.point) > limit { continue }
    for edge in node.edges { _ = linked.union(node.edges[0], edge) }
  }

  labels = linked.labels(network.edges.size)
  List
    .filled_by(network.edges.size, edge => Size(edge))
    .filter(edge => labels[edge] == labels[last])
}

fn may_go_unmentioned(network: Network, tip: Size) -> Bool {
  run = run_from(network, tip)
  own = run.edges + around_root(network, tip, run)
  for id, node in network.nodes {
    is_another_end = node.edges.size == 1 and id != tip and id != run.stop
    if is_another_end and node.point.is_within(unit, network.point(tip)) { return false }
  }

  for id, segment in network.segments() {
    if segment.is_within(unit, network.point(tip)) and not own.has(id) { return false }
  }

  true
}

// A speck's other end counts, since the two are reported together.
fn has_anything_in_reach(network: Network, tip: Point) -> Bool {
  network.segments().count(segment => segment.is_within(unit, tip)) > 1
    or network.nodes.count(node => node.edges.size == 1 and node.point.is_within(unit, tip)) > 1
}

fn with_a_lost_end(tracing: Tracing) -> Text? {
  network = Network(tracing)
  plan = snapping.plan(network, unit)
  mentioned = plan.joins.flat_map(join => join.meeting.tails.map(tail => tail.tip))
    + plan.openings.flat_map(opening => opening.ends.map(end => end.tip))
  for id, node in network.nodes {
    times = mentioned.count(tip => tip == node.point)
    is_right = if node.edges.size == 1 and has_anything_in_reach(network, node.point) {
      times == 1 or (times == 0 and may_go_unmentioned(network, id))
    } else {
      times == 0
    }

    if not is_right { return "{node.point} in {as_sketch(tracing)}" }
  }

  none
}

test "in a crowd, each loose end is joined once, reported once, or a dead end" (seed: u64) {
  expect crowds(seed).filter_map(with_a_lost_end) == []
}
