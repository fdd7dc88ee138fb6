// Checks joins. A join erases the tails of some ends, and draws a straight spoke from where each
// was cut to one point, the hub. Doing so mustn't disturb anything else.
import ./ends { Tail }
import ./geometry { Distance, Point, Segment, rounding_slack }
import ./meeting { Meeting, Reason, is_close, may_meet_at }
import ./network { Network }
import ./searching { edges_in_reach }
import ./spatial { Index }

// If the ends join a passing crack, the point is either a node of it, or on its edge `edge`.
pub data Hub { point: Point, is_node: Bool = false, edge: Size? = none }

pub fn Hub.is_on_a_crack(self) -> Bool { @is_node or @edge is not none }

pub type Join { pub readonly meeting: Meeting, pub readonly hub: Hub }
  // No end is moved farther than the snapping distance.
  claim every tail in @meeting.tails { is_close(tail.tip, @hub.point, @meeting.snap) }

pub fn spoke(tail: Tail, hub: Hub) -> Segment { Segment { from: tail.cut, to: hub.point } }

pub fn Join.new(network: Network, take meeting: Meeting, hub: Hub) -> Join {
  if not meeting.tails.all(tail => can_reach(tail, hub.point, meeting.snap)) {
    fail Reason.out_of_reach
  }

  if not is_clear(network, meeting.tails, hub) { fail Reason.blocked }
  Join { meeting, hub }
}

// A spoke mustn't double back on its own crack.
pub fn can_reach(tail: Tail, point: Point, snap: Distance) -> Bool {
  tail.tip.is_within(snap, point) and tail.heading().dot(tail.cut.offset_to(point)) >= 0
}

// What's left of the edges that some tails lie on. It's none for an edge that's erased completely.
pub data Erasure { remains: Map<Size, Segment?> = Map() }

pub fn Erasure.remainder(self, network: Network, edge: Size) -> Segment? {
  if @remains.get(edge) is some(remains) { remains } else { network.segment(edge) }
}

pub fn Erasure.erase(edit self, network: Network, tail: Tail) {
  claim every other: Size {
    tail.edges.has(other) or @remains.get(other) == (old @remains).get(other)
  }

  claim every other in tail.edges {
    if @remains.get(other) is some(some(after)) {
      (old self).remainder(network, other) is some(before)
        and (after.from == before.from or after.from == tail.cut)
        and (after.to == before.to or after.to == tail.cut)
    }
  }

  last = tail.edges.size - 1
  for i, edge in tail.edges[..last] {
    invariant every other: Size {
      if tail.edges[..i].has(other) {
        @remains.get(other) is some(none)
      } else {
        @remains.get(other) == (old @remains).get(other)
      }
    }

    @remains[edge] = none
  }

  // The tail of the crack's other end may have been cut from this edge already.
  edge = tail.edges[last]
  var rest = @remainder(network, edge) else panic("tails that overlap are never joined")
  if network.edges[edge].from == tail.nodes[last] {
    rest.from = tail.cut
  } else {
    rest.to = tail.cut
  }

  @remains[edge] = rest
}

// Returns true if a segment is meant to touch a tail's spoke, at one end of it or the other. A hub
// that was worked out for open paint mustn't land on a crack by chance.
fn is_attached(segment: Segment, tail: Tail, hub: Hub) -> Bool {
  tips = [segment.from, segment.to]
  if tips.has(tail.cut) or (tips.has(hub.point) and hub.is_on_a_crack()) { return true }

  // The crack may have a node just past the cut. Its edges are harmless if they miss the spoke.
  line = spoke(tail, hub)
  tips.any(tip => tip.is_within(rounding_slack + 1, tail.cut))
    and segment.crossing(line) is none
    and not segment.passes_through(tail.cut)
    and not tips.any(tip => line.passes_through(tip))
}

// Returns true if each spoke touches the cracks, and the other spokes, only at its own two ends.
fn is_clear(network: Network, tails: [Tail], hub: Hub) -> Bool {
  var erasure = Erasure {}
  for tail in tails {
    if tail.edges.any(edge => erasure.remains.has(edge)) { return false }
    erasure.erase(network, tail)
  }

  for i, tail in tails {
    line = spoke(tail, hub)
    if tails[..i].any(other => line.runs_along(spoke(other, hub))) { return false }
    for edge in network.index.near(line, margin: rounding_slack + 1) {
      rest = erasure.remainder(network, edge) else continue
      if not rest.touches(line) { continue }
      if rest.runs_along(line) { return false }
      if edge != hub.edge and not is_attached(rest, tail, hub) { return false }
    }
  }

  true
}

// Returns the edges that a join brings together, which are those of its tails and those at its hub.
pub fn Join.landing(self, network: Network) -> List<Size> {
  var edges = @meeting.tails.flat_map(tail => tail.edges)
  if @hub.is_on_a_crack() { edges.append(edges_in_reach(network, @hub.point, 0)) }
  if @hub.edge is some(edge) { edges.push(edge) }
  edges
}

// Returns all that a join erases or draws.
fn Join.footprint(self, network: Network) -> List<Segment> {
  var segments = List<Segment>()
  for tail in @meeting.tails {
    points = tail.nodes.map(node => network.point(node)) + [tail.cut]
    for i in 1..points.size {
      segments.push(Segment { from: points[i - 1], to: points[i] })
    }

    segments.push(spoke(tail, @hub))
  }

  segments
}

// Wherever these two joins share a hub, all their ends may meet there. They may be the same join.
pub spec fn may_share_a_hub(first: Join, second: Join, snap: Int) -> Bool {
  first.hub.point != second.hub.point or every a in first.meeting.tails {
    every b in second.meeting.tails { a == b or may_meet_at(first.hub.point, a, b, snap) }
  }
}

// Returns why some joins can't all have this point for their hub, if they can't.
fn objection_to_hub(sharing: [Join], point: Point, snap: Distance) -> Reason? {
  claim if result is none {
    every first in sharing {
      first.hub.point != point or every second in sharing { may_share_a_hub(first, second, snap) }
    }
  }

  tails = sharing.flat_map(join => join.meeting.tails)
  meeting.objection_to_sharing(tails, point, snap)
}

// Returns the hubs that several joins have picked although their ends may not all meet, and why.
pub fn find_refused_hubs(joins: [Join], snap: Distance) -> Map<Point, Reason> {
  claim every first in joins {
    result.has(first.hub.point) or every second in joins { may_share_a_hub(first, second, snap) }
  }

  var refused = Map<Point, Reason>()
  by_hub = joins.group_by(join => join.hub.point)
  for point, sharing in by_hub {
    invariant every first in joins {
      _rest.has(first.hub.point)
        or refused.has(first.hub.point)
        or every second in joins { may_share_a_hub(first, second, snap) }
    }

    prove every join in joins { join.hub.point != point or sharing.has(join) }
    if objection_to_hub(sharing, point, snap) is some(reason) { refused[point] = reason }
  }

  refused
}

// Each join was checked against the network as it was traced. This returns the positions of those
// that would get in each other's way. Two joins may share a hub.
pub fn find_conflicts(network: Network, joins: [Join]) -> Set<Size> {
  var segments = List<Segment>(), owners = List<Size>()
  for id, join in joins {
    segments.append(join.footprint(network))
    owners.grow_to(segments.size, id)
  }

  index = Index(segments)
  var conflicts = Set<Size>()
  for i, segment in segments {
    for j in index.near(segment, margin: rounding_slack + 1) {
      if owners[i] == owners[j] or not segment.touches(segments[j]) { continue }
      hub = joins[owners[i]].hub.point
      is_at_shared_hub = hub == joins[owners[j]].hub.point
        and [segment, segments[j]].all(line => line.is_within(rounding_slack, hub))
        and not segment.runs_along(segments[j])
      if not is_at_shared_hub { conflicts.extend([owners[i], owners[j]]) }
    }
  }

  conflicts
}
