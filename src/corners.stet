// Finds where strokes end together, close to a crack that they may have been meant to meet. Such a
// point isn't loose, so it's never moved.
import unicode
import ./geometry { Distance, Point }
import ./network { Network }
import ./passing

// The strokes are those that stop there, in alphabetical order.
pub data Corner { node: Size, point: Point, strokes: List<Text> }

fn goes_straight_on(network: Network, node: Size) -> Bool {
  ways = network.nodes[node].edges.map(edge => network.leaving(node, edge))
  ways.any(a => ways.any(b => a.reversed().offset().is_aligned_with(b.offset())))
}

// A stroke stops at a node if just one of its edges is there.
fn strokes_that_stop(network: Network, node: Size) -> List<Text> {
  var branches = Map<Text, Int>()
  for edge in network.nodes[node].edges {
    for stroke in network.edges[edge].strokes { branches.increment(stroke) }
  }

  branches.filter_map((stroke, count) => if count == 1 { stroke } else { none })
}

fn find(network: Network) -> List<Corner> {
  var corners = List<Corner>()
  for id, node in network.nodes {
    if node.edges.size == 1 or goes_straight_on(network, id) { continue }
    strokes = strokes_that_stop(network, id).sorted_by(stroke => (unicode.lower(stroke), stroke))
    if strokes.size >= 2 {
      corners.push(Corner { node: id, point: node.point, strokes })
    }
  }

  corners
}

fn is_close_to_a_crack(network: Network, corner: Corner, snap: Distance) -> Bool {
  var seen = Set<Size>()
  for edge in passing.edges_in_reach(network, corner.point, snap) {
    if seen.has(edge) { continue }
    crack = passing.linked_within(network, edge, corner.point, snap)
    seen.extend(crack)
    nodes = crack.flat_map(id => [network.edges[id].from, network.edges[id].to])
    is_loose = nodes.any(node => {
      network.nodes[node].edges.size == 1 and network.point(node).is_within(snap, corner.point)
    })

    if not is_loose and not nodes.has(corner.node) { return true }
  }

  false
}

// Returns the corners that have a crack in reach which isn't connected to them there, and has no
// loose end there. They're sorted by their points.
pub fn close_to_a_crack(network: Network, snap: Distance) -> List<Corner> {
  find(network).filter(corner => is_close_to_a_crack(network, corner, snap))
}
