// Finds where strokes end together, close to a crack that they may have been meant to meet. Such a
// point isn't loose, so it's never moved.
import unicode
import ./excusing
import ./geometry { Distance, Point }
import ./huddles
import ./network { Network }
import ./stopping { RuledPlan }

// The strokes are those that stop there, in alphabetical order.
pub data Corner { point: Point, strokes: List<Text> }

fn goes_straight_on(network: Network, node: Size) -> Bool {
  ways = network.nodes[node].edges.map(edge => network.leaving(node, edge))
  ways.any(a => ways.any(b => a.reversed().offset().is_aligned_with(b.offset())))
}

// A stroke stops at a node if just one of its edges is there.
fn strokes_that_stop(network: Network, node: Size) -> List<Text> {
  var branches = Map<Text, Int>()
  for edge in network.nodes[node].edges {
    for stroke in network.edges[edge].strokes { branches.increment(stroke) }
  }

  branches.filter_map((stroke, count) => if count == 1 { stroke } else { none })
}

fn is_corner(network: Network, node: Size) -> Bool {
  not network.nodes[node].is_loose_end()
    and not goes_straight_on(network, node)
    and strokes_that_stop(network, node).size >= 2
}

fn Corner.at(network: Network, node: Size) -> Corner {
  strokes = strokes_that_stop(network, node).sorted_by(stroke => (unicode.lower(stroke), stroke))
  Corner { point: network.point(node), strokes }
}

// Returns the corners that have a crack in reach which isn't connected to them there, and which no
// loose end there excuses. They're sorted by their points.
pub fn close_to_a_crack(network: Network, plan: RuledPlan, snap: Distance) -> List<Corner> {
  var corners = List<Size>()
  for node in 0..network.nodes.size {
    if is_corner(network, node) { corners.push(node) }
  }

  listed = excusing.listed_ends(plan.openings)
  joined_to = excusing.joined_ends(network, corners, plan.joins)

  // Corners can be searched together only if the same ends excuse their cracks.
  var close = Set<Point>()
  for joined, alike in corners.group_by(corner => joined_to.get(corner) else []) {
    points = alike.map(corner => network.point(corner))
    close.extend(
      huddles.near_another_crack(network, points, snap, end => listed.has(end) or joined.has(end))
    )
  }

  corners
    .filter(corner => close.has(network.point(corner)))
    .map(corner => Corner.at(network, corner))
}
