// Finds the other cracks that pass near some loose ends, and how each end lies toward them.
import ./ends { Tail }
import ./geometry { Distance, Point }
import ./joins { Hub }
import ./network { Network }
import ./searching { edges_in_reach, flood }

// Edges near the ends that are connected there. Two cracks that only meet farther off are two of
// these, since an end between them could have been meant for either.
pub data Crack { edges: List<Size> }

// A neighborhood is everything within `radius` of any of its centers.
data Neighborhood { centers: List<Point>, radius: Distance }

fn Neighborhood.has(self, point: Point) -> Bool {
  @centers.any(center => center.is_within(@radius, point))
}

// Returns true if the edges at a node belong to one crack. That's so in the neighborhood. It's also
// so at a bend just outside, if the crack keeps its course there, since a shaky crack can wobble
// out of reach and back.
fn Neighborhood.links_at(self, network: Network, node: Size) -> Bool {
  point = network.point(node)
  if @has(point) { return true }
  [back, ahead] = network.nodes[node].edges else return false
  if not @centers.any(center => center.is_within(@radius + @radius / 2, point)) { return false }

  // The course is judged only where the crack leaves reach and comes back, since that's slow.
  is_at_border = [back, ahead].any(
    edge => @centers.any(center => network.segment(edge).is_within(@radius, center))
  )
  if not is_at_border { return true }

  from = ends.stretch(network, node, back, point, @radius).farthest
  to = ends.stretch(network, node, ahead, point, @radius).farthest
  from.offset_to(point).is_aligned_with(point.offset_to(to))
}

// Returns the cracks within `snap` of any of the tips, apart from those that the tails lead into.
pub fn find(network: Network, tips: [Point], tails: [Tail], snap: Distance) -> List<Crack> {
  around = Neighborhood { centers: tips, radius: snap }
  var seen = Set.of(tails.flat_map(tail => tail.edges))
  for tail in tails {
    last = tail.edges.size - 1
    beyond = network.edges[tail.edges[last]].other_end(tail.nodes[last])
    if not around.links_at(network, beyond) { continue }
    for edge in network.nodes[beyond].edges {
      if not seen.has(edge) {
        _ = flood(network, edge, edit seen, node => around.links_at(network, node))
      }
    }
  }

  var cracks = List<Crack>()
  for tip in tips {
    for edge in edges_in_reach(network, tip, snap) {
      if seen.has(edge) { continue }
      edges = flood(network, edge, edit seen, node => around.links_at(network, node))
      cracks.push(Crack { edges })
    }
  }

  cracks
}

fn Crack.nearest_edge(self, network: Network, point: Point) -> Size {
  nearest = @edges.min_by(edge => {
    foot = network.segment(edge).nearest_to(point)
    (foot.squared_distance(point), foot)
  })

  nearest else panic("a crack has an edge")
}

fn Crack.nearest_point(self, network: Network, point: Point) -> Point {
  network.segment(@nearest_edge(network, point)).nearest_to(point)
}

pub fn Crack.nearest_hub(self, network: Network, point: Point) -> Hub {
  Hub { point: @nearest_point(network, point), edge: @nearest_edge(network, point) }
}

// Returns the points that ends should join in preference to the nearest one. Those are the crack's
// own junctions, and anywhere that it stops on a tail, since a join further along would leave a
// stub.
pub fn Crack.landmarks(self, network: Network, tails: [Tail]) -> List<Point> {
  var branches = Map<Size, Int>()
  for edge in @edges {
    branches.increment(network.edges[edge].from)
    branches.increment(network.edges[edge].to)
  }

  branches.filter_map((node, count) => {
    stops_on_a_tail = count == 1 and tails.any(tail => tail.crossings.has(node))
    if count >= 3 or stops_on_a_tail { network.point(node) } else { none }
  })
}

pub fn Crack.is_crossed_by(self, network: Network, tail: Tail) -> Bool {
  tail.crossings.any(node => network.nodes[node].edges.any(edge => @edges.has(edge)))
}

// Returns true if a branch of the crack, around its nearest point to `near`, runs back the way that
// the tail came. Their directions are compared as soon as the branch is out of reach, and then over
// a longer stretch, where a last pixel's hook counts for little.
pub fn Crack.runs_beside(self, network: Network, tail: Tail, near: Point, snap: Distance) -> Bool {
  foot = @nearest_point(network, near)
  var seen = Set.of(tail.approach(network, snap))
  own = ends.stretch(network, tail.nodes[0], tail.edges[0], tail.tip, snap)
  (own_nodes, own_edges) = (Set.of(own.nodes), Set.of(own.edges))
  nearest = @nearest_edge(network, near)
  for edge in flood(
    network,
    nearest,
    edit seen,
    node => network.point(node).is_within(snap, foot),
  ) {
    for start in [network.edges[edge].from, network.edges[edge].to] {
      end = network.leaving(start, edge).to
      if end.is_within(snap, foot) and end.is_within(snap, tail.tip) { continue }
      if tail.heading().is_aligned_with(end.offset_to(foot)) { return true }
      if end.is_within(snap, foot) { continue }

      // A branch that leads into the tail's own crack is a small loop, and not a neighbor.
      branch = ends.stretch(network, start, edge, foot, snap)
      if branch.edges.any(step => own_edges.has(step)) { continue }

      // Where the two touch, each could go straight on along the other, so only strokes count.
      is_parallel = if branch.nodes.any(node => own_nodes.has(node)) {
        own.farthest.offset_to(tail.tip).is_aligned_with(branch.farthest.offset_to(foot))
      } else {
        origins = ends.straight_on(network, start, edge, foot, snap) + [branch.farthest]
        origins.any(origin => tail.has_course(origin.offset_to(foot)))
      }

      if is_parallel { return true }
    }
  }

  false
}

pub type Bearing = toward | beside | away

pub fn Crack.bearing(self, network: Network, tail: Tail, snap: Distance) -> Bearing {
  if @runs_beside(network, tail, tail.tip, snap) { return :beside }
  if @is_crossed_by(network, tail) { return :toward }

  from_cut = @nearest_point(network, tail.cut).squared_distance(tail.cut)
  from_tip = @nearest_point(network, tail.tip).squared_distance(tail.tip)
  if from_cut < from_tip { :away } else { :toward }
}
