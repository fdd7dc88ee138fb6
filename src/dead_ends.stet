// Decides which loose ends are simply where a crack stops, so that nothing needs saying about them.
import ./ends { End }
import ./following { Walk, look_back, walk_back }
import ./geometry { Distance, Segment, ceil_steps }
import ./network { Network }
import ./searching { edges_in_reach, linked_to }

fn stroke_edges_at(network: Network, stroke: Text, node: Size) -> List<Size> {
  network.nodes[node].edges.filter(edge => network.edges[edge].strokes.has(stroke))
}

// Returns true if the stroke along an edge stops in more than two places, and so isn't one line.
fn is_branched(network: Network, stroke: Text, edge: Size) -> Bool {
  var nodes: List<Size> = [network.edges[edge].from], seen = Set.of(nodes), done = 0, stops = 0
  while done < nodes.size and stops <= 2 {
    node = nodes[done]
    done += 1
    branches = stroke_edges_at(network, stroke, node)
    if branches.size == 1 { stops += 1 }
    for branch in branches {
      next = network.edges[branch].other_end(node)
      if seen.has(next) { continue }
      seen.add(next)
      nodes.push(next)
    }
  }

  stops > 2
}

// A stroke that crosses itself along a shared pixel has a junction at each end of that pixel.
fn forks_again(network: Network, stroke: Text, junction: Size, snap: Distance) -> Bool {
  center = network.point(junction)
  network.index.near(Segment.dot(center), margin: snap).any(edge => {
    [network.edges[edge].from, network.edges[edge].to].any(node => {
      node != junction
        and network.point(node).is_within(snap, center)
        and stroke_edges_at(network, stroke, node).size >= 3
    })
  })
}

// Returns true if an edge's strokes all start at this junction. One that has other branches there
// may have started on itself, but that's in doubt if it's one line, or may be crossing itself.
fn starts_at(network: Network, edge: Size, junction: Size, snap: Distance) -> Bool {
  network.edges[edge].strokes.all(stroke => {
    stroke_edges_at(network, stroke, junction).size == 1
      or (is_branched(network, stroke, edge) and not forks_again(network, stroke, junction, snap))
  })
}

// The stretch from a tip back to its first junction. That's its root, if the stroke starts there.
data Stem { edges: List<Size>, root: Size? }

fn stem_of(network: Network, tip: Size, snap: Distance) -> Stem {
  Walk { nodes, edges, .. } = walk_back(network, tip, look_back * snap)
  at = nodes.find_where(node => network.nodes[node].is_junction())
    else return Stem { edges, root: none }
  is_root = at == edges.size and starts_at(network, edges[at - 1], nodes[at], snap)
  Stem { edges: edges[..at], root: if is_root { nodes[at] } else { none } }
}

// Returns true if all that's in reach of an end is its own crack, and the one that it's a spur of.
pub fn is_alone(network: Network, node: Size, snap: Distance) -> Bool {
  (tip, stem) = (network.point(node), stem_of(network, node, snap))
  var own = Set.of(stem.edges)
  if stem.root is some(root) {
    radius = max(snap, ceil_steps(tip.distance_to(network.point(root))))
    own.extend(linked_to(network, network.nodes[root].edges[..1], [], other => {
      network.point(other).is_within(radius, tip)
    }))
  }

  edges_in_reach(network, tip, snap).all(edge => own.has(edge))
}

// An outline is nearly closed if it's more than this many times as wide as its gap.
const width_to_gap = 3

// Returns true if an end has curled back to its own crack, or to the one that it's a spur of.
pub fn nearly_closes_a_loop(network: Network, node: Size, snap: Distance) -> Bool {
  (tip, stem) = (network.point(node), stem_of(network, node, snap))
  own = Set.of(stem.edges)
  others = edges_in_reach(network, tip, snap).filter(edge => not own.has(edge))
  var squared_width: i128 = 0
  for edge in stem.edges + others {
    line = network.segment(edge)
    squared_gap = line.nearest_to(tip).squared_distance(tip)
    if width_to_gap * width_to_gap * squared_gap < squared_width { return true }
    if own.has(edge) {
      farthest = max(tip.squared_distance(line.from), tip.squared_distance(line.to))
      squared_width = max(squared_width, farthest)
    }
  }

  false
}

// Returns true for the two ends of a crack that's too short to have tails, and touches nothing.
fn is_speck(network: Network, a: End, b: End, snap: Distance) -> Bool {
  a.tail is none and b.tail is none and stem_of(network, a.node, snap).root is none
}

// Returns true if a group of ends has nothing in reach that it could have been meant to meet.
pub fn has_nothing_to_meet(network: Network, group: [End], snap: Distance) -> Bool {
  claim if result {
    every end in group { is_alone(network, end.node, snap) }
  }

  is_one_crack = group.size == 1 or (group is [a, b] and is_speck(network, a, b, snap))
  is_one_crack and group.all(end => is_alone(network, end.node, snap))
}
