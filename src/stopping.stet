// Carries out the `apart` rulings. They only take from a finished plan, so that stopping one join
// can't change another, or make room for a new one.
import ./circles { Circle }
import ./dead_ends { is_alone }
import ./ends { End }
import ./geometry { Distance, Point, Segment }
import ./joins { Join }
import ./meeting { is_close }
import ./network { Network }
import ./snapping { Opening, is_joined, is_reported }
import ./spatial { Index }

// What's left of the snapping's plan.
pub data RuledPlan {
  joins: List<Join>,
  openings: List<Opening>,
  stopped_count: Size,  // the joins that aren't made
  settled_count: Size,  // the openings that have no end left to list
}

// Returns the tips of the loose ends that are in any of the circles.
pub fn tips_in(network: Network, aparts: [Circle]) -> Set<Point> {
  claim every tip in result {
    any circle in aparts { is_close(tip, circle.center, circle.radius) }
  }

  index = Index(aparts.map(circle => circle.diagonal()))
  var tips = Set<Point>()
  for node in network.nodes {
    if not node.is_loose_end() { continue }
    point = node.point
    if index.find_near(Segment.dot(point), 0, id => aparts[id].holds(point)) is not none {
      tips.add(point)
    }
  }

  tips
}

fn is_stopped(join: Join, apart: Set<Point>) -> Bool {
  join.meeting.tails.any(tail => apart.has(tail.tip))
}

fn is_settled(opening: Opening, apart: Set<Point>) -> Bool {
  opening.ends.all(end => apart.has(end.tip))
}

// Leaves out the ends that the owner has looked at, and any opening that has no others.
fn still_open(openings: [Opening], apart: Set<Point>) -> List<Opening> {
  claim every tip in apart { not is_reported(result, tip) }
  claim every tip: Point {
    if is_reported(openings, tip) { apart.has(tip) or is_reported(result, tip) }
  }

  claim every opening in openings {
    opening.ends.is_empty() or result.has(opening) or any end in opening.ends { apart.has(end.tip) }
  }

  openings.filter(opening => not is_settled(opening, apart)).map(opening => Opening {
    reason: opening.reason,
    ends: opening.ends.filter(end => not apart.has(end.tip)),
  })
}

fn as_openings(network: Network, stopped: [Join]) -> List<Opening> {
  claim every tip: Point {
    if is_joined(stopped, tip) { is_reported(result, tip) }
  }

  stopped.map(join => Opening {
    reason: :ruled_apart,
    ends: join.meeting.tails.map(tail => End.of(network, tail)),
  })
}

// Plans the snapping, and then leaves alone the ends whose tips are in `apart`.
pub fn plan(network: Network, snap: Distance, apart: Set<Point>) -> RuledPlan {
  // No such end is moved or trimmed, or listed as open.
  claim every tip in apart {
    not is_joined(result.joins, tip) and not is_reported(result.openings, tip)
  }

  // Every other join is made as before, no new one is, and each that's stopped is counted.
  claim every join in snapping.plan(network, snap).joins {
    result.joins.has(join) or any tail in join.meeting.tails { apart.has(tail.tip) }
  }

  claim every join in result.joins { snapping.plan(network, snap).joins.has(join) }
  claim result.joins.size + result.stopped_count == snapping.plan(network, snap).joins.size

  // No other loose end is lost on the way, even if its join is stopped.
  claim every id, node in network.nodes {
    node.edges.size != 1
      or apart.has(node.point)
      or is_joined(result.joins, node.point)
      or is_reported(result.openings, node.point)
      or is_alone(network, id, snap)
  }

  // An opening is counted if all its ends are ruled apart, and stays as it was if none is.
  claim result.settled_count == snapping.plan(network, snap).openings
    .count(opening => opening.ends.all(end => apart.has(end.tip)))
  claim every opening in snapping.plan(network, snap).openings {
    opening.ends.is_empty()
      or result.openings.has(opening)
      or any end in opening.ends { apart.has(end.tip) }
  }

  var planned = snapping.plan(network, snap)
  planned_count = planned.joins.size
  stopped = planned.joins.filter(join => is_stopped(join, apart))
  planned.joins.retain(join => not is_stopped(join, apart))
  open = still_open(planned.openings, apart)
  stranded = still_open(as_openings(network, stopped), apart)
  RuledPlan {
    joins: planned.joins,
    openings: open + stranded,
    stopped_count: planned_count - planned.joins.size,
    settled_count: planned.openings.size - open.size,
  }
}
