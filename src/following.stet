// Follows a crack through the network, by its stroke or straight on, to see where it comes from.
import ./geometry { Distance, Point, Segment, rounding_slack }
import ./network { Network }

fn share_a_stroke(a: [Text], b: [Text]) -> Bool { a.any(stroke => b.has(stroke)) }

pub fn branches_of(network: Network, stroke: Text, node: Size) -> List<Size> {
  network.nodes[node].edges.filter(edge => network.edges[edge].strokes.has(stroke))
}

// A stroke with an even number of branches at a node goes on through it, so this returns the one
// that lies opposite `edge`. If several of the edge's strokes go on, it takes the least turn.
fn opposite_edge(network: Network, edge: Size, node: Size) -> Size? {
  var opposites = List<(F64, Size)>()
  for stroke in network.edges[edge].strokes {
    others = branches_of(network, stroke, node).filter(other => other != edge)
    if others.size % 2 == 0 { continue }
    arriving = network.leaving(node, edge).reversed().offset()
    turns = others.map(other => (arriving.angle_to(network.leaving(node, other).offset()), other))
    opposites.push(turns.sorted_by(((turn, _)) => turn)[others.size / 2])
  }

  (_, opposite) = try opposites.min_by(((turn, other)) => (turn.abs(), other))
  opposite
}

// Returns the edge by which a crack goes on, once it has come along `edge` to `node`. At a junction
// that's the one from the same stroke. If there are several, it's the straightest of those that go
// straight on, or else the opposite one.
fn next_edge(network: Network, edge: Size, node: Size) -> Size? {
  var choices = network.nodes[node].edges.filter(other => other != edge)
  if choices.size > 1 {
    choices.retain(
      other => share_a_stroke(network.edges[edge].strokes, network.edges[other].strokes)
    )
  }

  if choices.size > 1 {
    arriving = network.leaving(node, edge).reversed().offset()
    choices.retain(other => arriving.is_aligned_with(network.leaving(node, other).offset()))
    turns = choices.map(other => (other, arriving.turn_to(network.leaving(node, other).offset())))
    least = turns.map(((_, turn)) => turn).min()
    choices = turns.filter_map(((other, turn)) => if turn == least { other } else { none })
  }

  if choices is [only] { only } else { opposite_edge(network, edge, node) }
}

// If the walk left its circle, it did so along its last edge.
pub data Walk { nodes: List<Size>, edges: List<Size>, has_left: Bool }

// Follows a crack from a node, along `first`, for as long as it stays within `radius` of `center`.
fn follow(network: Network, start: Size, first: Size, center: Point, radius: Distance) -> Walk {
  var walk = Walk { nodes: [start], edges: [], has_left: false }
  var node = start, edge = first, junctions = Set<Size>()
  loop {
    walk.edges.push(edge)
    node = network.edges[edge].other_end(node)
    walk.has_left = not network.point(node).is_within(radius, center)
    if walk.has_left or node == start or junctions.has(node) { return walk }

    if network.nodes[node].is_junction() { junctions.add(node) }
    walk.nodes.push(node)
    edge = next_edge(network, edge, node) else return walk
  }
}

pub fn walk_back(network: Network, tip: Size, radius: Distance) -> Walk {
  follow(network, tip, network.nodes[tip].edges[0], network.point(tip), radius)
}

// A crack is followed this many times the snapping distance, to see its course.
pub const look_back = 3

// A stretch of a crack, and the farthest that it gets from where it was seen.
pub data Stretch { nodes: List<Size>, edges: List<Size>, farthest: Point }

// Follows a crack far enough from `center` to see its course. The center is on or near `first`,
// which is taken in the direction that leads away from `start`.
pub fn stretch(
  network: Network,
  start: Size,
  first: Size,
  center: Point,
  snap: Distance,
) -> Stretch {
  radius = look_back * snap
  Walk { nodes, edges, has_left } = follow(network, start, first, center, radius)
  passed = [center] + nodes[1..].map(node => network.point(node))
  if not has_left {
    farthest = passed.max_by(point => point.squared_distance(center)) else center
    return Stretch { nodes, edges, farthest }
  }

  last = nodes.size - 1
  exit = Segment { from: passed[last], to: network.leaving(nodes[last], edges[last]).to }
  Stretch { nodes, edges, farthest: exit.last_point_within(radius, center) }
}

// A stroke may stop at a junction, or turn off there, while its crack goes straight on. So this
// looks as far as `stretch` does, but along every branch. It returns the places that the crack
// heads straight for up to its first junction, give or take a shake.
pub fn straight_on(
  network: Network,
  start: Size,
  first: Size,
  center: Point,
  snap: Distance,
) -> List<Point> {
  radius = look_back * snap
  var steps: List<(Size, Size)> = [(start, first)], seen = Set.of([start])
  var lead = List<Point>(), has_forked = false, exits = List<Point>()
  while steps.pop() is some((from, edge)) {
    node = network.edges[edge].other_end(from)
    point = network.point(node)
    if not point.is_within(radius, center) {
      inside = if from == start { center } else { network.point(from) }
      exits.push(Segment { from: inside, to: point }.last_point_within(radius, center))
    } else if not seen.has(node) {
      seen.add(node)
      if not has_forked { lead.push(point) }
      has_forked = has_forked or network.nodes[node].is_junction()
      for next in network.nodes[node].edges {
        if next != edge { steps.push((node, next)) }
      }
    }
  }

  // A crack that strays a third of the snapping distance to each side is twice that from its chord.
  shake = 2 * snap / 3 + rounding_slack
  exits.filter(to => lead.all(point => Segment { from: center, to }.is_within(shake, point)))
}
