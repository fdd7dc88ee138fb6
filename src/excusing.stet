// Finds the loose ends that excuse their cracks, so that a corner in reach isn't listed as close to
// those. An end does that for every corner if it's listed as open, since the owner will look there
// anyway. If it's joined, it does so only for the corners of the crack that it meets.
import ./ends { Tail }
import ./geometry { Distance, Segment }
import ./joins { Join }
import ./network { Network, Node }
import ./searching { linked_to }
import ./snapping { Opening }
import ./spatial { Index }

pub fn listed_ends(openings: [Opening]) -> Set<Size> {
  Set.of(openings.flat_map(opening => opening.ends.map(end => end.node)))
}

// The crack that an end is joined to, as far as its first junctions.
data MetCrack { edges: Set<Size>, junctions: Set<Size> }

fn MetCrack.new(network: Network, join: Join, tail: Tail) -> MetCrack {
  // The hub may be just out of a corner's reach, so the crack is followed from there by its bends.
  radius = 2 * join.meeting.snap
  edges = linked_to(network, join.landing(network), tail.edges, node => {
    network.nodes[node].is_bend() and network.point(node).is_within(radius, tail.tip)
  })

  var junctions = Set<Size>()
  for edge in edges {
    for node in [network.edges[edge].from, network.edges[edge].to] {
      if network.nodes[node].is_junction() { junctions.add(node) }
    }
  }

  MetCrack { edges: Set.of(edges), junctions }
}

// Returns true if this is a corner's own crack, or is connected to that within the corner's reach.
fn MetCrack.leads_to(self, network: Network, corner: Size, snap: Distance) -> Bool {
  Node { point, edges } = network.nodes[corner]
  edges.any(edge => @edges.has(edge)) or @junctions.any(junction => {
    if not network.point(junction).is_within(snap, point) { return false }
    linked = linked_to(network, network.nodes[junction].edges, [], node => {
      network.point(node).is_within(snap, point)
    })

    linked.has(edges[0])
  })
}

// Returns, for each corner that has any, the loose ends in its reach that are joined to its crack.
pub fn joined_ends(network: Network, corners: [Size], made: [Join]) -> Map<Size, List<Size>> {
  index = Index(corners.map(corner => Segment.dot(network.point(corner))))
  var joined = Map<Size, List<Size>>()
  for join in made {
    snap = join.meeting.snap
    for tail in join.meeting.tails {
      near = index.near(Segment.dot(tail.tip), margin: snap)
        .map(at => corners[at])
        .filter(corner => network.point(corner).is_within(snap, tail.tip))
      if near.is_empty() { continue }

      met = MetCrack(network, join, tail)
      for corner in near {
        if met.leads_to(network, corner, snap) {
          joined.get_or_insert(corner, []).push(tail.nodes[0])
        }
      }
    }
  }

  joined
}
