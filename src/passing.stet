// Finds the other cracks that pass near some loose ends, and the points of them to join.
import ./ends { Tail }
import ./following
import ./geometry { Distance, Point }
import ./joins { Hub }
import ./network { Network }
import ./searching { edges_in_reach, flood }

// Edges near the ends that are connected there. Two cracks that only meet farther off are two of
// these, since an end between them could have been meant for either.
pub data Crack { edges: List<Size> }

// A neighborhood is everything within `radius` of any of its centers.
data Neighborhood { centers: List<Point>, radius: Distance }

fn Neighborhood.has(self, point: Point) -> Bool {
  @centers.any(center => center.is_within(@radius, point))
}

// Returns true if the edges at a node belong to one crack. That's so in the neighborhood. It's also
// so at a bend just outside, if the crack keeps its course there, since a shaky crack can wobble
// out of reach and back.
fn Neighborhood.links_at(self, network: Network, node: Size) -> Bool {
  point = network.point(node)
  if @has(point) { return true }
  [back, ahead] = network.nodes[node].edges else return false
  if not @centers.any(center => center.is_within(@radius + @radius / 2, point)) { return false }

  // The course is judged only where the crack leaves reach and comes back, since that's slow.
  is_at_border = [back, ahead].any(
    edge => @centers.any(center => network.segment(edge).is_within(@radius, center))
  )
  if not is_at_border { return true }

  from = following.stretch(network, node, back, point, @radius).farthest
  to = following.stretch(network, node, ahead, point, @radius).farthest
  from.offset_to(point).is_aligned_with(point.offset_to(to))
}

// Returns the cracks within `snap` of any of the tips, apart from those that the tails lead into.
pub fn find(network: Network, tips: [Point], tails: [Tail], snap: Distance) -> List<Crack> {
  around = Neighborhood { centers: tips, radius: snap }
  var seen = Set.of(tails.flat_map(tail => tail.edges))
  for tail in tails {
    last = tail.edges.size - 1
    beyond = network.edges[tail.edges[last]].other_end(tail.nodes[last])
    if not around.links_at(network, beyond) { continue }
    for edge in network.nodes[beyond].edges {
      if not seen.has(edge) {
        _ = flood(network, edge, edit seen, node => around.links_at(network, node))
      }
    }
  }

  var cracks = List<Crack>()
  for tip in tips {
    for edge in edges_in_reach(network, tip, snap) {
      if seen.has(edge) { continue }
      edges = flood(network, edge, edit seen, node => around.links_at(network, node))
      cracks.push(Crack { edges })
    }
  }

  cracks
}

pub fn Crack.nearest_edge(self, network: Network, point: Point) -> Size {
  nearest = @edges.min_by(edge => {
    foot = network.segment(edge).nearest_to(point)
    (foot.squared_distance(point), foot)
  })

  nearest else panic("a crack has an edge")
}

pub fn Crack.nearest_point(self, network: Network, point: Point) -> Point {
  network.segment(@nearest_edge(network, point)).nearest_to(point)
}

pub fn Crack.nearest_hub(self, network: Network, point: Point) -> Hub {
  Hub { point: @nearest_point(network, point), edge: @nearest_edge(network, point) }
}

// Returns the points that ends should join in preference to the nearest one. Those are the crack's
// own junctions, and anywhere that it stops on a tail, since a join further along would leave a
// stub.
pub fn Crack.landmarks(self, network: Network, tails: [Tail]) -> List<Point> {
  var branches = Map<Size, Int>()
  for edge in @edges {
    branches.increment(network.edges[edge].from)
    branches.increment(network.edges[edge].to)
  }

  branches.filter_map((node, count) => {
    stops_on_a_tail = count == 1 and tails.any(tail => tail.crossings.has(node))
    if count >= 3 or stops_on_a_tail { network.point(node) } else { none }
  })
}

pub fn Crack.is_crossed_by(self, network: Network, tail: Tail) -> Bool {
  tail.crossings.any(node => network.nodes[node].edges.any(edge => @edges.has(edge)))
}
