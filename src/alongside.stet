// Finds the joins that would connect two cracks which run together. Their directions can't show
// that once they turn, so this goes by how close they stay.
import ./ends { Tail }
import ./geometry { Distance, Point, Segment }
import ./joins { Join }
import ./network { Network }
import ./passing
import ./searching { linked_to }

// The cracks are compared at these multiples of the snapping distance from an end. Straight ones
// that meet at more than about 20° are out of each other's reach by the farther one.
const checkpoints = [3, 2]

// They're followed out to this multiple, since the outer one swings wide at a corner. If they're
// connected within it, they're the outline of a flake.
const flake_width = 4

// Returns the points where a crack leaves a circle.
fn exits(crack: [Segment], center: Point, radius: Distance) -> List<Point> {
  var found = List<Point>()
  for line in crack {
    for to in [line.from, line.to] {
      if to.is_within(radius, center) { continue }
      from = line.nearest_to(center)
      if from.is_within(radius, center) {
        found.push(Segment { from, to }.last_point_within(radius, center))
      }
    }
  }

  found
}

// Returns true if a tail's crack stays in reach of the one that it's joined to. Both are followed
// along every branch, since a stroke may stop or turn off where its crack goes on.
fn stays_in_reach(network: Network, join: Join, tail: Tail) -> Bool {
  (tip, snap) = (tail.tip, join.meeting.snap)
  radius = flake_width * snap
  behind = linked_to(network, tail.edges, [], node => {
    network.point(node).is_within(radius, tip) and not tail.nodes.has(node)
  })

  ahead = linked_to(network, join.landing(network), behind, node => {
    network.point(node).is_within(radius, tip)
  })

  own = behind.map(edge => network.segment(edge))
  other = ahead.map(edge => network.segment(edge))

  // At a corner, only the inner crack is in reach of the other, and that may be either one.
  checkpoints.all(times => {
    exits(own, tip, times * snap).any(point => other.any(line => line.is_within(snap, point)))
      or exits(other, tip, times * snap).any(point => own.any(line => line.is_within(snap, point)))
  })
}

// Returns true if a join would draw an end onto a crack that it runs beside.
pub fn joins_neighbors(network: Network, join: Join, target: passing.Crack?) -> Bool {
  // Ends that face each other are one crack, whatever runs past the gap.
  if target is none and join.meeting.tails is [a, b] and a.faces(b) { return false }

  // An end that has overshot the hub is on that crack already.
  join.meeting.tails.filter(tail => tail.aim != join.hub.point).any(tail => {
    // The hub may be on another branch than the crack's nearest point, which gave its bearing.
    points_the_same_way =
      target is some(crack) and crack.runs_beside(network, tail, join.hub.point, join.meeting.snap)
    points_the_same_way or stays_in_reach(network, join, tail)
  })
}
