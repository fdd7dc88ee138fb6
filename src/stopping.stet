// Carries out the `apart` rulings. They only take from a finished plan, so that stopping one join
// can't change another, or make room for a new one.
import ./circles { Circle }
import ./ends { End }
import ./geometry { Distance, Point, Segment }
import ./joins { Join }
import ./network { Network, Node }
import ./snapping { Opening }
import ./spatial { Index }

// What's left of the snapping's plan.
pub data RuledPlan {
  joins: List<Join>,
  openings: List<Opening>,
  stopped_count: Size,  // the joins that aren't made
  settled_count: Size,  // the openings that have no end left to list
}

// Returns the tips of the loose ends that are in any of the circles.
pub fn tips_in(network: Network, aparts: [Circle]) -> Set<Point> {
  index = Index(aparts.map(circle => circle.diagonal()))
  var tips = Set<Point>()
  for Node { point, edges } in network.nodes {
    if edges.size != 1 { continue }
    if index.find_near(Segment.dot(point), 0, id => aparts[id].holds(point)) is not none {
      tips.add(point)
    }
  }

  tips
}

fn is_stopped(join: Join, apart: Set<Point>) -> Bool {
  join.meeting.tails.any(tail => apart.has(tail.tip))
}

// Returns none if the owner has looked at all the ends.
fn still_open(opening: Opening, apart: Set<Point>) -> Opening? {
  rest = opening.ends.filter(end => not apart.has(end.tip))
  if rest.is_empty() { none } else { Opening { reason: opening.reason, ends: rest } }
}

fn as_opening(network: Network, stopped: Join) -> Opening {
  Opening { reason: :ruled_apart, ends: stopped.meeting.tails.map(tail => End.of(network, tail)) }
}

// Plans the snapping, and then leaves alone the ends whose tips are in `apart`.
pub fn plan(network: Network, snap: Distance, apart: Set<Point>) -> RuledPlan {
  var planned = snapping.plan(network, snap)
  stopped = planned.joins.filter(join => is_stopped(join, apart))
  planned.joins.retain(join => not is_stopped(join, apart))
  open = planned.openings.filter_map(opening => still_open(opening, apart))
  stranded = stopped.filter_map(join => still_open(as_opening(network, join), apart))
  RuledPlan {
    joins: planned.joins,
    openings: open + stranded,
    stopped_count: stopped.size,
    settled_count: planned.openings.size - open.size,
  }
}
