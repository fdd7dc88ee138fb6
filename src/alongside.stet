// Keeps an end off a crack that it runs beside. "Side by side" has three tests, in this order:
//
// 1. Ends are compared with each other, by direction. That's in meeting.stet, beside its claims.
// 2. An end is compared with each passing crack, by direction. That's `bearing`, from which the
//    snapping picks the crack to join, if any.
// 3. Once a join has its hub, `would_merge_cracks` has the last word. It compares the directions
//    again at the hub, and then how close the cracks stay, which still shows when they turn.
import ./ends { Tail }
import ./following { Stretch }
import ./geometry { Distance, Point, Segment }
import ./joins { Join }
import ./network { Network }
import ./passing { Crack }
import ./searching { flood, linked_to }

// A tail, and the point of another crack at which their directions are compared.
data Comparison {
  tail: read Tail,
  own: Stretch,  // the tail's crack, for as far back as gives its course
  own_nodes: Set<Size>,
  own_edges: Set<Size>,
  foot: Point,
  snap: Distance,
}

fn Comparison.new(network: Network, tail: Tail, foot: Point, snap: Distance) -> Comparison {
  own = following.stretch(network, tail.nodes[0], tail.edges[0], tail.tip, snap)
  Comparison { tail, own_nodes: Set.of(own.nodes), own_edges: Set.of(own.edges), own, foot, snap }
}

// Returns true if the branch that leads to `end` runs back the way that the tail came. That's
// judged as soon as it's out of reach of the foot or the tip.
fn Comparison.matches_heading(self, end: Point) -> Bool {
  is_in_reach = end.is_within(@snap, @foot) and end.is_within(@snap, @tail.tip)
  not is_in_reach and @tail.heading().is_aligned_with(end.offset_to(@foot))
}

// Judges the same over a longer stretch, where a last pixel's hook counts for little. The branch
// goes from `start` along `edge`, and counts only if that takes it out of the foot's reach.
fn Comparison.matches_course(self, network: Network, start: Size, edge: Size) -> Bool {
  if network.leaving(start, edge).to.is_within(@snap, @foot) { return false }

  // A branch that leads into the tail's own crack is a small loop, and not a second crack.
  branch = following.stretch(network, start, edge, @foot, @snap)
  if branch.edges.any(step => @own_edges.has(step)) { return false }

  // Where the two touch, each could go straight on along the other, so only strokes count.
  if branch.nodes.any(node => @own_nodes.has(node)) {
    return @own.farthest.offset_to(@tail.tip).is_aligned_with(branch.farthest.offset_to(@foot))
  }

  origins = following.straight_on(network, start, edge, @foot, @snap) + [branch.farthest]
  origins.any(origin => @tail.has_course(origin.offset_to(@foot)))
}

// Returns true if a branch of the crack, around its nearest point to `near`, is parallel to a tail.
fn is_parallel_near(
  network: Network,
  crack: Crack,
  tail: Tail,
  near: Point,
  snap: Distance,
) -> Bool {
  foot = crack.nearest_point(network, near)
  var seen = Set.of(tail.approach(network, snap))
  around_foot = flood(network, crack.nearest_edge(network, near), edit seen, node => {
    network.point(node).is_within(snap, foot)
  })

  comparison = Comparison(network, tail, foot, snap)
  around_foot.any(edge => [network.edges[edge].from, network.edges[edge].to].any(start => {
    comparison.matches_heading(network.leaving(start, edge).to)
      or comparison.matches_course(network, start, edge)
  }))
}

// How an end lies toward a passing crack.
pub type Bearing = toward | beside | away

pub fn bearing(network: Network, crack: Crack, tail: Tail, snap: Distance) -> Bearing {
  if is_parallel_near(network, crack, tail, tail.tip, snap) { return :beside }
  if crack.is_crossed_by(network, tail) { return :toward }

  from_cut = crack.nearest_point(network, tail.cut).squared_distance(tail.cut)
  from_tip = crack.nearest_point(network, tail.tip).squared_distance(tail.tip)
  if from_cut < from_tip { :away } else { :toward }
}

// The cracks are compared at these multiples of the snapping distance from an end. Straight ones
// that meet at more than about 20° are out of each other's reach by the farther one. That
// rules out most joins, so it comes first, to save time.
const checkpoints = [3, 2]

// They're followed out to this multiple, since the outer one swings wide at a corner. If they're
// connected within it, they're the outline of a flake.
const flake_width = 4

// Returns the points where a crack leaves a circle.
fn exits(crack: [Segment], center: Point, radius: Distance) -> List<Point> {
  var found = List<Point>()
  for line in crack {
    for to in [line.from, line.to] {
      if to.is_within(radius, center) { continue }
      from = line.nearest_to(center)
      if from.is_within(radius, center) {
        found.push(Segment { from, to }.last_point_within(radius, center))
      }
    }
  }

  found
}

// Returns true if a tail's crack stays in reach of the one that it's joined to. Both are followed
// along every branch, since a stroke may stop or turn off where its crack goes on.
fn stays_close(network: Network, join: Join, tail: Tail) -> Bool {
  (tip, snap) = (tail.tip, join.meeting.snap)
  radius = flake_width * snap
  behind = linked_to(network, tail.edges, [], node => {
    network.point(node).is_within(radius, tip) and not tail.nodes.has(node)
  })

  ahead = linked_to(network, join.landing(network), behind, node => {
    network.point(node).is_within(radius, tip)
  })

  own = behind.map(edge => network.segment(edge))
  other = ahead.map(edge => network.segment(edge))

  // At a corner, only the inner crack is in reach of the other, and that may be either one.
  checkpoints.all(times => {
    exits(own, tip, times * snap).any(point => other.any(line => line.is_within(snap, point)))
      or exits(other, tip, times * snap).any(point => own.any(line => line.is_within(snap, point)))
  })
}

// A tail's bearing was taken at the crack's nearest point, but the hub may be on another branch.
fn is_parallel_at_hub(network: Network, join: Join, tail: Tail, target: Crack?) -> Bool {
  crack = target else return false
  is_parallel_near(network, crack, tail, join.hub.point, join.meeting.snap)
}

// Returns true if a join would draw an end onto a crack that it runs beside.
pub fn would_merge_cracks(network: Network, join: Join, target: Crack?) -> Bool {
  // Ends that face each other are one crack, whatever runs past the gap.
  if target is none and join.meeting.tails is [a, b] and a.faces(b) { return false }

  // An end that has overshot the hub is on that crack already.
  join.meeting.tails
    .filter(tail => tail.aim != join.hub.point)
    .any(
      tail => is_parallel_at_hub(network, join, tail, target) or stays_close(network, join, tail)
    )
}
