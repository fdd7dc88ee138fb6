// Decides which loose ends are simply where a crack stops, so that nothing needs saying about them.
import ./ends { End }
import ./geometry { Distance, Segment }
import ./network { Network }
import ./searching { edges_in_reach, linked_to }

// Returns true if all that's in reach of an end is its own crack, and the one that it's a spur of.
pub fn is_alone(network: Network, node: Size, snap: Distance) -> Bool {
  (tip, stem) = (network.point(node), ends.stem(network, node, snap))
  var own = Set.of(stem.edges)
  if stem.root is some(root) {
    to_root = Segment { from: tip, to: network.point(root) }.length().ceil()
    radius = max(snap, to_root.to_int() else panic("a length is finite"))
    own.extend(linked_to(network, network.nodes[root].edges[..1], [], other => {
      network.point(other).is_within(radius, tip)
    }))
  }

  edges_in_reach(network, tip, snap).all(edge => own.has(edge))
}

// An outline is nearly closed if it's more than this many times as wide as its gap.
const width_to_gap = 3

// Returns true if an end has curled back to its own crack, or to the one that it's a spur of.
pub fn nearly_closes_a_loop(network: Network, node: Size, snap: Distance) -> Bool {
  (tip, stem) = (network.point(node), ends.stem(network, node, snap))
  own = Set.of(stem.edges)
  others = edges_in_reach(network, tip, snap).filter(edge => not own.has(edge))
  var squared_width: i128 = 0
  for edge in stem.edges + others {
    line = network.segment(edge)
    squared_gap = line.nearest_to(tip).squared_distance(tip)
    if width_to_gap * width_to_gap * squared_gap < squared_width { return true }
    if own.has(edge) {
      farthest = max(tip.squared_distance(line.from), tip.squared_distance(line.to))
      squared_width = max(squared_width, farthest)
    }
  }

  false
}

// Returns true for the two ends of a crack that's too short to have tails, and touches nothing.
fn is_speck(network: Network, a: End, b: End, snap: Distance) -> Bool {
  a.tail is none and b.tail is none and ends.stem(network, a.node, snap).root is none
}

// Returns true if a group of ends has nothing in reach that it could have been meant to meet.
pub fn has_nothing_to_meet(network: Network, group: [End], snap: Distance) -> Bool {
  claim if result {
    every end in group { is_alone(network, end.node, snap) }
  }

  is_one_crack = group.size == 1 or (group is [a, b] and is_speck(network, a, b, snap))
  is_one_crack and group.all(end => is_alone(network, end.node, snap))
}
