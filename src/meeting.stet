// Decides whether a group of ends may meet, going only by the ends themselves. Whether an end is
// side by side with a crack that passes it is decided in alongside.stet.
import ./ends { Tail }
import ./geometry { Distance, Point }

// Why some ends were left open.
pub table Reason | text: Str {
  chain          | "a chain of near neighbors"
  side_by_side   | "cracks run side by side"
  several_cracks | "more than one crack or junction is in reach"
  heading_away   | "an end is near a crack, but heading away from it"
  too_short      | "a crack is too short to show its direction"
  small_loop     | "a crack nearly closes a loop that's too small to judge"
  out_of_reach   | "no meeting point is in reach of every end"
  blocked        | "a join would run into another crack"
  crowded        | "another join is too close"
  ruled_apart    | "its join was stopped by an apart ruling"
}

// Ends that may all be drawn to one point.
pub type Meeting { pub readonly tails: List<Tail>, pub readonly snap: Distance }
  // A chain never meets: every two ends are neighbors themselves, and not just through a third.
  claim every_pair(@tails, (a, b) => is_close(a.tip, b.tip, @snap) or share_a_node(a, b))
  // No two ends that point the same way meet.
  claim every_pair(@tails, (a, b) => not point_the_same_way(a, b))
  // Nor do two that are drawing apart.
  claim every_pair(@tails, (a, b) => not draw_apart(a, b))

// These state the rules in exact arithmetic, and share nothing with the code that applies them.
pub spec fn is_close(a: Point, b: Point, snap: Int) -> Bool {
  (a.x - b.x) * (a.x - b.x) + (a.y - b.y) * (a.y - b.y) <= snap * snap
}

spec fn share_a_node(a: Tail, b: Tail) -> Bool {
  any node in a.crossings { b.crossings.has(node) }
}

spec fn are_within_27_degrees(a_from: Point, a_to: Point, b_from: Point, b_to: Point) -> Bool {
  (ax, ay) = (a_to.x - a_from.x, a_to.y - a_from.y)
  (bx, by) = (b_to.x - b_from.x, b_to.y - b_from.y)
  (along, across) = (ax * bx + ay * by, ax * by - ay * bx)
  -along < 2 * across < along
}

spec fn point_the_same_way(a: Tail, b: Tail) -> Bool {
  are_within_27_degrees(a.cut, a.tip, b.cut, b.tip) or any a_origin in a.origins {
    any b_origin in b.origins { are_within_27_degrees(a_origin, a.tip, b_origin, b.tip) }
  }
}

spec fn squared_gap(a: Point, b: Point) -> Int {
  (a.x - b.x) * (a.x - b.x) + (a.y - b.y) * (a.y - b.y)
}

// Tails that cross have met already, so their tips only overshoot.
spec fn draw_apart(a: Tail, b: Tail) -> Bool {
  squared_gap(a.tip, b.tip) > squared_gap(a.cut, b.cut) and not share_a_node(a, b)
}

// Two ends may be drawn to one point only if they're no chain, and aren't parallel or drawing
// apart.
pub spec fn may_meet_at(point: Point, a: Tail, b: Tail, snap: Int) -> Bool {
  (is_close(a.tip, b.tip, snap) or share_a_node(a, b) or a.aim == point or b.aim == point)
    and not point_the_same_way(a, b)
    and not draw_apart(a, b)
}

spec fn every_pair(tails: [Tail], holds: fn(Tail, Tail) -> Bool) -> Bool {
  every i in 0..tails.size {
    every j in 0..i { holds(tails[j], tails[i]) }
  }
}

fn do_cross(a: Tail, b: Tail) -> Bool {
  claim result == share_a_node(a, b)

  a.crossings.any(node => b.crossings.has(node))
}

fn are_neighbors(a: Tail, b: Tail, snap: Distance) -> Bool {
  claim result == (is_close(a.tip, b.tip, snap) or share_a_node(a, b))

  a.tip.is_within(snap, b.tip) or do_cross(a, b)
}

// Joining two cracks that point the same way, or are drawing apart, would fence off a false island.
fn are_side_by_side(a: Tail, b: Tail) -> Bool {
  claim if point_the_same_way(a, b) or draw_apart(a, b) { result }

  is_parting = a.cut.squared_distance(b.cut) < a.tip.squared_distance(b.tip) and not do_cross(a, b)
  is_parting
    or a.heading().is_aligned_with(b.heading())
    or b.origins.any(origin => a.has_course(origin.offset_to(b.tip)))
}

fn any_pair(tails: [Tail], is_wanted: fn(Tail, Tail) -> Bool) -> Bool {
  for i in 0..tails.size {
    for j in 0..i {
      if is_wanted(tails[j], tails[i]) { return true }
    }
  }

  false
}

pub fn Meeting.new(take tails: List<Tail>, snap: Distance) -> Meeting {
  claim if succeeds { result.tails == tails and result.snap == snap }

  if any_pair(tails, (a, b) => not are_neighbors(a, b, snap)) { fail Reason.chain }
  if any_pair(tails, are_side_by_side) { fail Reason.side_by_side }
  Meeting { tails, snap }
}

// Separate joins may pick the same point, and then all their ends meet there. This returns why they
// mustn't, if so. An end that has overshot the point is there already, so it's no link in a chain.
pub fn objection_to_sharing(tails: [Tail], point: Point, snap: Distance) -> Reason? {
  claim if result is none {
    every a in tails {
      every b in tails { a == b or may_meet_at(point, a, b, snap) }
    }
  }

  if tails.any(a => tails.any(b => a != b and are_side_by_side(a, b))) { return :side_by_side }
  away = tails.filter(tail => tail.aim != point)
  if away.all(a => away.all(b => are_neighbors(a, b, snap))) { none } else { :chain }
}
