// Finds the loose ends of the cracks, and which of them are close enough to compete for a join.
import graph
import ./geometry { Distance, Offset, Point, Segment }
import ./network { Network }

// The last stretch of a crack, which is all that a join may redraw. It goes back from the tip as
// far as the snapping distance, to the point `cut`.
pub data Tail {
  tip: Point,
  cut: Point,
  aim: Point,             // where it seems meant to stop: its tip, or where it overshot a crack
  nodes: List<Size>,      // from the tip back, up to the cut
  edges: List<Size>,      // the edge behind each of those nodes, so the cut is on the last one
  crossings: List<Size>,  // those of the nodes where other cracks touch the tail
}

// An end has no tail if its crack is too short to show where it was heading.
pub data End { tip: Point, strokes: List<Text>, tail: Tail? }

pub fn Tail.chord(self) -> Segment { Segment { from: @cut, to: @tip } }

pub fn Tail.heading(self) -> Offset { @chord().offset() }

pub fn find(network: Network, snap: Distance) -> List<End> {
  var ends = List<End>()
  for id, node in network.nodes {
    if node.edges is [edge] {
      strokes = network.edges[edge].strokes
      ends.push(End { tip: node.point, strokes, tail: tail_of(network, id, snap) })
    }
  }

  ends
}

fn share_a_stroke(a: [Text], b: [Text]) -> Bool { a.any(stroke => b.has(stroke)) }

// Returns the edge by which a crack goes on, once it has come along `edge` to `node`. At a junction
// that's the one from the same stroke. If the stroke crosses itself there, it's the one straight
// on.
fn next_edge(network: Network, edge: Size, node: Size) -> Size? {
  var choices = network.nodes[node].edges.filter(other => other != edge)
  if choices.size > 1 {
    choices.retain(
      other => share_a_stroke(network.edges[edge].strokes, network.edges[other].strokes)
    )
  }

  if choices.size > 1 {
    arriving = network.leaving(node, edge).reversed().offset()
    choices.retain(other => arriving.is_aligned_with(network.leaving(node, other).offset()))
  }

  if choices is [only] { only } else { none }
}

// If the walk left its circle, it did so along its last edge.
data Walk { nodes: List<Size>, edges: List<Size>, has_left: Bool }

// Follows a crack back from its tip, for as long as it stays within `radius` of it.
fn walk_back(network: Network, tip: Size, radius: Distance) -> Walk {
  var walk = Walk { nodes: [tip], edges: [], has_left: false }
  var node = tip, edge = network.nodes[tip].edges[0], junctions = Set<Size>()
  loop {
    walk.edges.push(edge)
    node = network.edges[edge].other_end(node)
    walk.has_left = not network.point(node).is_within(radius, network.point(tip))
    if walk.has_left or junctions.has(node) { return walk }

    if network.nodes[node].is_junction() { junctions.add(node) }
    walk.nodes.push(node)
    edge = next_edge(network, edge, node) else return walk
  }
}

// Returns how far back a tail goes. That's less on a crack so short that the tails of its two ends
// would overlap.
fn tail_reach(network: Network, tip: Size, snap: Distance) -> Distance {
  walk = walk_back(network, tip, 2 * snap)
  if walk.has_left or network.nodes[walk.nodes[walk.nodes.size - 1]].edges.size > 1 { return snap }

  var extent = 0.0
  for node in walk.nodes {
    extent = max(extent, Segment { from: network.point(tip), to: network.point(node) }.length())
  }

  (extent / 3.0).to_int() else panic("a length is finite")
}

fn tail_of(network: Network, node: Size, snap: Distance) -> Tail? {
  if not walk_back(network, node, snap).has_left { return none }

  tip = network.point(node)
  reach = tail_reach(network, node, snap)
  Walk { nodes, edges, .. } = walk_back(network, node, reach)
  last = nodes.size - 1
  cut = network.leaving(nodes[last], edges[last]).last_point_within(reach, tip)
  if cut == tip { return none }

  crossings = nodes.filter(id => network.nodes[id].is_junction())
  aim = if crossings.last() is some(id) { network.point(id) } else { tip }
  Tail { tip, cut, aim, nodes, edges, crossings }
}

// The cells that may hold a tip's neighbors, in one direction and nearest first.
const nearby_cells = [
  (1, 0),
  (0, 1),
  (1, 1),
  (1, -1),
  (2, 0),
  (0, 2),
  (2, 1),
  (2, -1),
  (1, 2),
  (1, -2),
  (2, 2),
  (2, -2),
]

// The tips are sorted into cells so small that all those in one cell are neighbors. Two cells are
// compared only if they aren't linked yet, so a snapping distance that's far too large stays quick.
fn link_near_tips(tips: [Point], snap: Distance) -> graph.UnionFind {
  side = max(snap.ceil_div(2), 1)
  var linked = graph.UnionFind.new(), cells = Map<(Int, Int), List<Size>>()
  for id, tip in tips {
    edit cell = cells.get_or_insert((tip.x.floor_div(side), tip.y.floor_div(side)), [])
    cell.push(id)
    _ = linked.union(cell[0], id)
  }

  for (right, up) in nearby_cells {
    for (x, y), here in cells {
      there = cells.get((x + right, y + up)) else continue
      if linked.find(here[0]) == linked.find(there[0]) { continue }
      if here.any(a => there.any(b => tips[a].is_within(snap, tips[b]))) {
        _ = linked.union(here[0], there[0])
      }
    }
  }

  linked
}

// Two ends are neighbors if their tips are within the snapping distance, or their tails cross.
// This returns the groups that are linked by neighbors, however long the chain.
pub fn group(ends: [End], snap: Distance) -> List<List<End>> {
  var linked = link_near_tips(ends.map(end => end.tip), snap), first_to_cross = Map<Size, Size>()
  for id, end in ends {
    tail = end.tail else continue
    for node in tail.crossings { _ = linked.union(id, first_to_cross.get_or_insert(node, id)) }
  }

  var groups = Map<Size, List<End>>()
  for id, end in ends { groups.get_or_insert(linked.find(id), []).push(end) }
  groups.values()
}
