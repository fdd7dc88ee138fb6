// Follows a crack through the network, by its stroke or straight on, to see where it comes from.
import ./geometry { Distance, Offset, Point, Segment, rounding_slack }
import ./network { Network }

// A crack that has come to a node, along an edge with these strokes. Its ways on are the other
// edges there that have any of them.
data Arrival { node: Size, heading: Offset, strokes: [Text], ways: List<Size> }

fn Arrival.new(network: Network, edge: Size, node: Size) -> Arrival {
  strokes = network.edges[edge].strokes[..]
  ways = network.nodes[node].edges.filter(other => {
    other != edge and network.edges[other].strokes.any(stroke => strokes.has(stroke))
  })

  Arrival { node, heading: network.leaving(node, edge).reversed().offset(), strokes, ways }
}

fn Arrival.direction(self, network: Network, way: Size) -> Offset {
  network.leaving(@node, way).offset()
}

// Returns the straightest of the ways that go straight on, unless there's a tie. This compares
// slopes, since the angles that `opposite_way` needs round differently, and would tie more often.
fn Arrival.straightest_way(self, network: Network) -> Size? {
  slopes = @ways
    .filter(way => @heading.is_aligned_with(@direction(network, way)))
    .map(way => (@heading.slope_to(@direction(network, way)), way))
  (least, straightest) = try slopes.min_by(((slope, _)) => slope)
  if slopes.count(((slope, _)) => slope == least) == 1 { straightest } else { none }
}

// A stroke with an odd number of ways on goes through the junction, by the middle one from right
// to left. If several strokes do, this takes the one that turns least.
fn Arrival.opposite_way(self, network: Network) -> Size? {
  var opposites = List<(F64, Size)>()
  for stroke in @strokes {
    angles = @ways
      .filter(way => network.edges[way].strokes.has(stroke))
      .map(way => (@heading.angle_to(@direction(network, way)), way))
    if angles.size % 2 == 1 {
      opposites.push(angles.sorted_by(((angle, _)) => angle)[angles.size / 2])
    }
  }

  (_, opposite) = try opposites.min_by(((angle, way)) => (angle.abs(), way))
  opposite
}

// Returns the edge by which a crack goes on, once it has come along `edge` to `node`. At a bend
// that's the other edge, whatever its strokes. At a junction the crack keeps to its own stroke.
fn next_edge(network: Network, edge: Size, node: Size) -> Size? {
  if network.nodes[node].edges is [a, b] {
    return if a == edge { b } else { a }
  }

  arrival = Arrival(network, edge, node)
  if arrival.ways is [only] { return only }
  arrival.straightest_way(network) else arrival.opposite_way(network)
}

// If the walk left its circle, it did so along its last edge.
pub data Walk { nodes: List<Size>, edges: List<Size>, has_left: Bool }

// Follows a crack from a node, along `first`, for as long as it stays within `radius` of `center`.
fn follow(network: Network, start: Size, first: Size, center: Point, radius: Distance) -> Walk {
  var walk = Walk { nodes: [start], edges: [], has_left: false }
  var node = start, edge = first, junctions = Set<Size>()
  loop {
    walk.edges.push(edge)
    node = network.edges[edge].other_end(node)
    walk.has_left = not network.point(node).is_within(radius, center)
    if walk.has_left or node == start or junctions.has(node) { return walk }

    if network.nodes[node].is_junction() { junctions.add(node) }
    walk.nodes.push(node)
    edge = next_edge(network, edge, node) else return walk
  }
}

pub fn walk_back(network: Network, tip: Size, radius: Distance) -> Walk {
  follow(network, tip, network.nodes[tip].edges[0], network.point(tip), radius)
}

// A crack is followed this many times the snapping distance, to see its course.
pub const look_back = 3

// A stretch of a crack, and the farthest that it gets from where it was seen.
pub data Stretch { nodes: List<Size>, edges: List<Size>, farthest: Point }

// Follows a crack far enough from `center` to see its course. The center is on or near `first`,
// which is taken in the direction that leads away from `start`.
pub fn stretch(
  network: Network,
  start: Size,
  first: Size,
  center: Point,
  snap: Distance,
) -> Stretch {
  radius = look_back * snap
  Walk { nodes, edges, has_left } = follow(network, start, first, center, radius)
  passed = [center] + nodes[1..].map(node => network.point(node))
  if not has_left {
    farthest = passed.max_by(point => point.squared_distance(center)) else center
    return Stretch { nodes, edges, farthest }
  }

  last = nodes.size - 1
  exit = Segment { from: passed[last], to: network.leaving(nodes[last], edges[last]).to }
  Stretch { nodes, edges, farthest: exit.last_point_within(radius, center) }
}

// A stroke may stop at a junction, or turn off there, while its crack goes straight on. So this
// looks as far as `stretch` does, but along every branch. It returns the places that the crack
// heads straight for up to its first junction, give or take a shake.
pub fn straight_on(
  network: Network,
  start: Size,
  first: Size,
  center: Point,
  snap: Distance,
) -> List<Point> {
  radius = look_back * snap
  var steps: List<(Size, Size)> = [(start, first)], seen = Set.of([start])
  var lead = List<Point>(), has_forked = false, exits = List<Point>()
  while steps.pop() is some((from, edge)) {
    node = network.edges[edge].other_end(from)
    point = network.point(node)
    if not point.is_within(radius, center) {
      inside = if from == start { center } else { network.point(from) }
      exits.push(Segment { from: inside, to: point }.last_point_within(radius, center))
    } else if not seen.has(node) {
      seen.add(node)
      if not has_forked { lead.push(point) }
      has_forked = has_forked or network.nodes[node].is_junction()
      for next in network.nodes[node].edges {
        if next != edge { steps.push((node, next)) }
      }
    }
  }

  // A crack that strays a third of the snapping distance to each side is twice that from its chord.
  shake = 2 * snap / 3 + rounding_slack
  exits.filter(to => lead.all(point => Segment { from: center, to }.is_within(shake, point)))
}
