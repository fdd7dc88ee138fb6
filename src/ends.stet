// Finds the loose ends of the cracks, and the tail that shows where each was heading.
import ./following { Walk, look_back, walk_back }
import ./geometry { Distance, Offset, Point, Segment, floor_steps }
import ./network { Network }

// The last stretch of a crack, which is all that a join may redraw. It goes back from the tip as
// far as the snapping distance, to the point `cut`.
pub data Tail {
  tip: Point,
  cut: Point,
  origins: List<Point>,   // where the crack may be farther back, which a shaky hand sways less
  aim: Point,             // where it seems meant to stop: its tip, or where it overshot a crack
  nodes: List<Size>,      // from the tip back, up to the cut
  edges: List<Size>,      // the edge behind each of those nodes, so the cut is on the last one
  crossings: List<Size>,  // those of the nodes where other cracks touch the tail
}

// An end has no tail if its crack is too short to show where it was heading.
pub type End {
  pub readonly node: Size,
  pub readonly tip: Point,
  pub readonly strokes: List<Text>,
  pub readonly tail: Tail?,
}
  claim if @tail is some(tail) { tail.tip == @tip }

pub fn End.of(network: Network, tail: Tail) -> End {
  End { node: tail.nodes[0], tip: tail.tip, strokes: network.edges[tail.edges[0]].strokes, tail }
}

pub fn Tail.chord(self) -> Segment { Segment { from: @cut, to: @tip } }

pub fn Tail.heading(self) -> Offset { @chord().offset() }

pub fn Tail.faces(self, other: Tail) -> Bool {
  @heading().is_aligned_with(other.chord().reversed().offset())
}

// Returns true if the crack comes this way, over a longer stretch than the tail.
pub fn Tail.has_course(self, direction: Offset) -> Bool {
  @origins.any(origin => origin.offset_to(@tip).is_aligned_with(direction))
}

pub fn find(network: Network, snap: Distance) -> List<End> {
  // Each node that has just one edge is found.
  claim every id, node in network.nodes {
    node.edges.size != 1 or any end in result { end.node == id and end.tip == node.point }
  }

  var ends = List<End>()
  for id, node in network.nodes {
    if node.is_loose_end() {
      strokes = network.edges[node.edges[0]].strokes
      ends.push(End { node: id, tip: node.point, strokes, tail: tail_of(network, id, snap) })
    }
  }

  ends
}

// Returns how far back a tail goes. That's less on a crack so short that the tails of its two ends
// would overlap.
fn tail_reach(network: Network, tip: Size, snap: Distance) -> Distance {
  walk = walk_back(network, tip, 2 * snap)
  stop = network.nodes[walk.nodes[walk.nodes.size - 1]]
  if walk.has_left or not stop.is_loose_end() { return snap }

  var extent = 0.0
  for node in walk.nodes {
    extent = max(extent, network.point(tip).distance_to(network.point(node)))
  }

  floor_steps(extent / 3.0)
}

// Returns true if a stroke goes around a small flake, and stops in reach of its own tip. Both its
// ends would then get their course from the flake's far side, and so seem to be parallel.
fn comes_round(network: Network, tip: Size, snap: Distance) -> Bool {
  Walk { nodes, edges, .. } = walk_back(network, tip, (look_back + 1) * snap)
  last = edges.size - 1
  network.leaving(nodes[last], edges[last]).to.is_within(snap, network.point(tip))
}

fn tail_of(network: Network, node: Size, snap: Distance) -> Tail? {
  claim if result is some(tail) { tail.tip == network.point(node) }

  if not walk_back(network, node, snap).has_left { return none }

  tip = network.point(node)
  reach = tail_reach(network, node, snap)
  Walk { nodes, edges, .. } = walk_back(network, node, reach)
  last = nodes.size - 1
  cut = network.leaving(nodes[last], edges[last]).last_point_within(reach, tip)
  if cut == tip { return none }

  crossings = nodes.filter(id => network.nodes[id].is_junction())
  aim = if crossings.last() is some(id) { network.point(id) } else { tip }
  var origins = following.straight_on(network, nodes[last], edges[last], tip, snap)
  if not comes_round(network, node, snap) {
    origins.push_unique(following.stretch(network, node, edges[0], tip, snap).farthest)
  }

  Tail { tip, cut, origins, aim, nodes, edges, crossings }
}

// Returns the edges that a tail's own crack comes along, for as long as each leads farther from the
// tip. Where it has turned back, as in a hairpin, it counts as any other crack would.
pub fn Tail.approach(self, network: Network, snap: Distance) -> List<Size> {
  Walk { nodes, edges, .. } = walk_back(network, @nodes[0], look_back * snap)
  for i, edge in edges {
    Segment { from, to } = network.leaving(nodes[i], edge)
    if i >= @edges.size and from.offset_to(to).dot(@tip.offset_to(from)) < 0 { return edges[..i] }
  }

  edges
}
