// Decides, for each group of loose ends, whether to join them and where. Every decision is made on
// the network as it was traced, so that one join never leads to another.
import ./alongside
import ./dead_ends { has_nothing_to_meet, is_alone, nearly_closes_a_loop }
import ./ends { End, Tail }
import ./geometry { Distance, Point, average }
import ./grouping
import ./joins { Hub, Join }
import ./meeting { Meeting, Reason }
import ./network { Network }
import ./passing { Crack }

// Ends that are near something, but weren't joined to it.
pub data Opening { reason: Reason, ends: List<End> }

pub data Plan { joins: List<Join>, openings: List<Opening> }

spec fn moves(join: Join, tip: Point) -> Bool {
  any tail in join.meeting.tails { tail.tip == tip }
}

spec fn lists(ends: [End], tip: Point) -> Bool {
  any end in ends { end.tip == tip }
}

pub spec fn is_reported(openings: [Opening], tip: Point) -> Bool {
  any opening in openings { lists(opening.ends, tip) }
}

pub spec fn is_joined(made: [Join], tip: Point) -> Bool {
  any join in made { moves(join, tip) }
}

// Returns the passing crack that all the ends are heading for, if there is one.
fn find_target(network: Network, meeting: Meeting) -> Crack? {
  (tails, snap) = (meeting.tails, meeting.snap)
  var target: Crack? = none, is_beside_a_crack = false
  for crack in passing.find(network, tails.map(tail => tail.tip), tails, snap) {
    bearings = tails.map(tail => alongside.bearing(network, crack, tail, snap))
    if bearings.has(:toward) {
      if bearings.has(:beside) { fail Reason.side_by_side }
      if bearings.has(:away) or target is not none { fail Reason.several_cracks }
      target = crack
    } else if bearings.has(:beside) {
      is_beside_a_crack = true
    }
  }

  if is_beside_a_crack and target is none and tails.size == 1 { fail Reason.side_by_side }
  target
}

// Returns the corner that two ends are heading for. To meet at their average would clip it, and so
// make every such crack too short.
fn corner(meeting: Meeting) -> Point? {
  [a, b] = meeting.tails else return none
  if a.faces(b) or not a.crossings.is_empty() { return none }

  point = try a.chord().extended_crossing(b.chord())
  if meeting.tails.all(tail => joins.can_reach(tail, point, meeting.snap)) { point } else { none }
}

fn choose_hub(network: Network, meeting: Meeting, target: Crack?) -> Hub {
  center = average(meeting.tails.map(tail => tail.aim))
  crack = target else return Hub { point: corner(meeting) else center }
  match crack.landmarks(network, meeting.tails) {
    [] => crack.nearest_hub(network, center)
    [point] => Hub { point, is_node: true }
    else => fail Reason.several_cracks
  }
}

// Erasing a tail must not cut off a crack that was traced up to it.
fn cuts_off_a_crack(network: Network, tails: [Tail], target: Crack?) -> Bool {
  for node in tails.flat_map(tail => tail.crossings) {
    // Another tail's last edge is erased only at one end, and would be left as a stub at the other.
    var accounted_for = tails.filter(tail => tail.crossings.has(node)).flat_map(tail => tail.edges)
    if target is some(crack) { accounted_for.extend(crack.edges) }
    if network.nodes[node].edges.any(edge => not accounted_for.has(edge)) { return true }
  }

  false
}

fn join_to(network: Network, take meeting: Meeting, target: Crack?) -> Join {
  claim if succeeds { result.meeting.snap == (old meeting).snap }
  claim if succeeds { result.meeting.tails == (old meeting).tails }

  if cuts_off_a_crack(network, meeting.tails, target) { fail Reason.blocked }
  hub = choose_hub(network, meeting, target)
  join = Join(network, meeting, hub)
  if alongside.would_merge_cracks(network, join, target) { fail Reason.side_by_side }
  join
}

// Fails unless these ends, which can't be joined, are simply where a crack stops.
fn check_dead_ends(network: Network, group: [End], snap: Distance, otherwise: Reason) {
  if not has_nothing_to_meet(network, group, snap) { fail otherwise }
  if group.any(end => nearly_closes_a_loop(network, end.node, snap)) { fail Reason.small_loop }
}

// Returns none if there's nothing to join to, and fails if there is but the join is in doubt.
fn decide(network: Network, group: [End], snap: Distance) -> Join? {
  claim if succeeds and result is some(join) { join.meeting.snap == snap }
  claim if succeeds and result is some(join) {
    every end in group { moves(join, end.tip) }
  }

  claim if succeeds and result is none {
    every end in group { is_alone(network, end.node, snap) }
  }

  tails = group.filter_map(end => end.tail)
  if tails.size < group.size {
    check_dead_ends(network, group, snap, otherwise: :too_short)
    return none
  }

  meeting = Meeting(tails, snap)
  target = find_target(network, meeting)
  if target is none and group.size == 1 {
    check_dead_ends(network, group, snap, otherwise: :heading_away)
    return none
  }

  join_to(network, meeting, target)
}

type Proposal { join: Join, ends: List<End> }
  claim every end in @ends { moves(@join, end.tip) }

spec fn is_proposed(proposals: [Proposal], tip: Point) -> Bool {
  any proposal in proposals { lists(proposal.ends, tip) }
}

// Geometry can't settle this group, but its labels may settle part of it. Where just two ends of
// one stroke are neighbors, that's a break in the stroke, and it's mended whatever else is near.
fn mend_strokes(network: Network, group: [End], snap: Distance) -> List<Proposal> {
  claim every mend in result { mend.join.meeting.snap == snap }

  var mends = List<Proposal>()
  for pair in grouping.group_by_stroke(group, snap) {
    invariant every mend in mends { mend.join.meeting.snap == snap }

    tails = pair.filter_map(end => end.tail)
    if pair.size != 2 or tails.size != 2 { continue }

    // If this fails, the two are reported with the rest of their group.
    join = join_to(network, Meeting(tails, snap), none) catch _ { continue }
    mends.push(Proposal { join, ends: pair })
  }

  mends
}

fn left_over(group: [End], mends: [Proposal]) -> List<End> {
  claim every end in group { is_proposed(mends, end.tip) or result.has(end) }

  mended = Set.of(mends.flat_map(mend => mend.ends.map(end => end.tip)))
  group.filter(end => not mended.has(end.tip))
}

// Leaves open the joins that are fine alone, but not together.
fn settle(
  network: Network,
  proposals: [Proposal],
  take openings: List<Opening>,
  snap: Distance,
) -> Plan {
  claim every tip: Point {
    if is_proposed(proposals, tip) or is_reported(old openings, tip) {
      is_joined(result.joins, tip) or is_reported(result.openings, tip)
    }
  }

  claim every join in result.joins {
    any proposal in proposals { proposal.join == join }
  }

  claim every first in result.joins {
    every second in result.joins { joins.may_share_a_hub(first, second, snap) }
  }

  proposed = proposals.map(proposal => proposal.join)
  refused_hubs = joins.find_refused_hubs(proposed, snap)
  conflicts = joins.find_conflicts(network, proposed)
  var accepted = List<Join>(), at_refused_hubs = Map<Point, Opening>()
  for id, proposal in proposals {
    invariant every join in accepted { proposed.has(join) and not refused_hubs.has(join.hub.point) }
    invariant every tip: Point {
      if is_proposed(proposals[..id], tip) or is_reported(old openings, tip) {
        is_joined(accepted, tip)
          or is_reported(openings, tip)
          or any _, opening in at_refused_hubs { lists(opening.ends, tip) }
      }
    }

    hub = proposal.join.hub.point
    if refused_hubs.get(hub) is some(reason) {
      at_refused_hubs.get_or_insert(hub, Opening { reason, ends: [] }).ends.extend(proposal.ends)
    } else if conflicts.has(id) {
      openings.push(Opening { reason: :crowded, ends: proposal.ends })
    } else {
      accepted.push(proposal.join)
    }
  }

  openings.append(at_refused_hubs.values())
  Plan { joins: accepted, openings: openings.sorted_by(opening => opening.ends[0].tip) }
}

pub fn plan(network: Network, snap: Distance) -> Plan {
  // No loose end is lost on the way.
  claim every id, node in network.nodes {
    node.edges.size != 1
      or is_joined(result.joins, node.point)
      or is_reported(result.openings, node.point)
      or is_alone(network, id, snap)
  }

  claim every join in result.joins { join.meeting.snap == snap }
  claim every first in result.joins {
    every second in result.joins { joins.may_share_a_hub(first, second, snap) }
  }

  var proposals = List<Proposal>(), openings = List<Opening>()
  groups = grouping.group(ends.find(network, snap), snap)
  for at, group in groups {
    invariant every i in 0..at {
      every end in groups[i] {
        is_proposed(proposals, end.tip)
          or is_reported(openings, end.tip)
          or is_alone(network, end.node, snap)
      }
    }

    decision = decide(network, group, snap) catch reason {
      mends = mend_strokes(network, group, snap)
      unmended = left_over(group, mends)
      if not unmended.is_empty() { openings.push(Opening { reason, ends: unmended }) }
      proposals.append(mends)
      continue
    }

    if decision is some(join) { proposals.push(Proposal { join, ends: group }) }
  }

  settle(network, proposals, openings, snap)
}
