// Closes gaps. A join erases the tails of some ends, and draws a straight spoke from where each was
// cut to one point, the hub. This module checks that doing so disturbs nothing else.
import ./ends { Tail }
import ./geometry { Distance, Point, Segment, rounding_slack }
import ./meeting { Meeting, Reason, is_close, may_meet_at }
import ./network { Network }
import ./spatial { Index }
import ./tracing { Traced, Tracing }

// If the ends join a passing crack, the point is either a node of it, or on its edge `edge`.
pub data Hub { point: Point, is_node: Bool = false, edge: Size? = none }

pub fn Hub.is_on_a_crack(self) -> Bool { @is_node or @edge is not none }

pub type Join { pub readonly meeting: Meeting, pub readonly hub: Hub }
  // No end is moved farther than the snapping distance.
  claim every tail in @meeting.tails { is_close(tail.tip, @hub.point, @meeting.snap) }

fn spoke(tail: Tail, hub: Hub) -> Segment { Segment { from: tail.cut, to: hub.point } }

pub fn Join.new(network: Network, take meeting: Meeting, hub: Hub) -> Join {
  if not meeting.tails.all(tail => can_reach(tail, hub.point, meeting.snap)) {
    fail Reason.out_of_reach
  }

  if not is_clear(network, meeting.tails, hub) { fail Reason.blocked }
  Join { meeting, hub }
}

// A spoke mustn't double back on its own crack.
pub fn can_reach(tail: Tail, point: Point, snap: Distance) -> Bool {
  tail.tip.is_within(snap, point) and tail.heading().dot(tail.cut.offset_to(point)) >= 0
}

// What's left of the edges that some tails lie on. It's none for an edge that's erased completely.
type Erasure { remains: Map<Size, Segment?> = Map() }

fn Erasure.remainder(self, network: Network, edge: Size) -> Segment? {
  if @remains.get(edge) is some(remains) { remains } else { network.segment(edge) }
}

fn Erasure.erase(edit self, network: Network, tail: Tail) {
  claim every other: Size {
    tail.edges.has(other) or @remains.get(other) == (old @remains).get(other)
  }

  claim every other in tail.edges {
    if @remains.get(other) is some(some(after)) {
      (old self).remainder(network, other) is some(before)
        and (after.from == before.from or after.from == tail.cut)
        and (after.to == before.to or after.to == tail.cut)
    }
  }

  last = tail.edges.size - 1
  for i, edge in tail.edges[..last] {
    invariant every other: Size {
      if tail.edges[..i].has(other) {
        @remains.get(other) is some(none)
      } else {
        @remains.get(other) == (old @remains).get(other)
      }
    }

    @remains[edge] = none
  }

  // The tail of the crack's other end may have been cut from this edge already.
  edge = tail.edges[last]
  var rest = @remainder(network, edge) else panic("tails that overlap are never joined")
  if network.edges[edge].from == tail.nodes[last] {
    rest.from = tail.cut
  } else {
    rest.to = tail.cut
  }

  @remains[edge] = rest
}

// Returns true if a segment is meant to touch a tail's spoke, at one end of it or the other. A hub
// that was worked out for open paint mustn't land on a crack by chance.
fn is_attached(segment: Segment, tail: Tail, hub: Hub) -> Bool {
  tips = [segment.from, segment.to]
  if tips.has(tail.cut) or (tips.has(hub.point) and hub.is_on_a_crack()) { return true }

  // The crack may have a node just past the cut. Its edges are harmless if they miss the spoke.
  line = spoke(tail, hub)
  tips.any(tip => tip.is_within(rounding_slack + 1, tail.cut))
    and segment.crossing(line) is none
    and not segment.passes_through(tail.cut)
    and not tips.any(tip => line.passes_through(tip))
}

// Returns true if each spoke touches the cracks, and the other spokes, only at its own two ends.
fn is_clear(network: Network, tails: [Tail], hub: Hub) -> Bool {
  var erasure = Erasure {}
  for tail in tails {
    if tail.edges.any(edge => erasure.remains.has(edge)) { return false }
    erasure.erase(network, tail)
  }

  for i, tail in tails {
    line = spoke(tail, hub)
    if tails[..i].any(other => line.runs_along(spoke(other, hub))) { return false }
    for edge in network.index.near(line, margin: rounding_slack + 1) {
      rest = erasure.remainder(network, edge) else continue
      if not rest.touches(line) { continue }
      if rest.runs_along(line) { return false }
      if edge != hub.edge and not is_attached(rest, tail, hub) { return false }
    }
  }

  true
}

// Returns all that a join erases or draws.
fn Join.footprint(self, network: Network) -> List<Segment> {
  var segments = List<Segment>()
  for tail in @meeting.tails {
    points = tail.nodes.map(node => network.point(node)) + [tail.cut]
    for i in 1..points.size {
      segments.push(Segment { from: points[i - 1], to: points[i] })
    }

    segments.push(spoke(tail, @hub))
  }

  segments
}

// Wherever these two joins share a hub, all their ends may meet there. They may be the same join.
pub spec fn may_share_a_hub(first: Join, second: Join, snap: Int) -> Bool {
  first.hub.point != second.hub.point or every a in first.meeting.tails {
    every b in second.meeting.tails { a == b or may_meet_at(first.hub.point, a, b, snap) }
  }
}

// Returns why some joins can't all have this point for their hub, if they can't.
fn objection_to_hub(sharing: [Join], point: Point, snap: Distance) -> Reason? {
  claim if result is none {
    every first in sharing {
      first.hub.point != point or every second in sharing { may_share_a_hub(first, second, snap) }
    }
  }

  tails = sharing.flat_map(join => join.meeting.tails)
  prove every join in sharing {
    every tail in join.meeting.tails { tails.has(tail) }
  }

  meeting.objection_to_sharing(tails, point, snap)
}

// Returns the hubs that several joins have picked although their ends may not all meet, and why.
pub fn find_refused_hubs(joins: [Join], snap: Distance) -> Map<Point, Reason> {
  claim every first in joins {
    result.has(first.hub.point) or every second in joins { may_share_a_hub(first, second, snap) }
  }

  var refused = Map<Point, Reason>()
  by_hub = joins.group_by(join => join.hub.point)
  for point, sharing in by_hub {
    invariant every first in joins {
      _rest.has(first.hub.point)
        or refused.has(first.hub.point)
        or every second in joins { may_share_a_hub(first, second, snap) }
    }

    prove every join in joins { join.hub.point != point or sharing.has(join) }
    if objection_to_hub(sharing, point, snap) is some(reason) { refused[point] = reason }
  }

  refused
}

// Each join was checked against the network as it was traced. This returns the positions of those
// that would get in each other's way. Two joins may share a hub.
pub fn find_conflicts(network: Network, joins: [Join]) -> Set<Size> {
  var segments = List<Segment>(), owners = List<Size>()
  for id, join in joins {
    segments.append(join.footprint(network))
    owners.grow_to(segments.size, id)
  }

  index = Index(segments)
  var conflicts = Set<Size>()
  for i, segment in segments {
    for j in index.near(segment, margin: rounding_slack + 1) {
      if owners[i] == owners[j] or not segment.touches(segments[j]) { continue }
      hub = joins[owners[i]].hub.point
      is_at_shared_hub = hub == joins[owners[j]].hub.point
        and [segment, segments[j]].all(line => line.is_within(rounding_slack, hub))
        and not segment.runs_along(segments[j])
      if not is_at_shared_hub { conflicts.extend([owners[i], owners[j]]) }
    }
  }

  conflicts
}

// These state what carrying out some joins may change.
spec fn is_in_a_tail(joins: [Join], edge: Size) -> Bool {
  any join in joins {
    any tail in join.meeting.tails { tail.edges.has(edge) }
  }
}

spec fn is_cut_at(joins: [Join], edge: Size, point: Point) -> Bool {
  any join in joins {
    any tail in join.meeting.tails { tail.edges.has(edge) and tail.cut == point }
  }
}

spec fn has_hub_at(joins: [Join], edge: Size, point: Point) -> Bool {
  any join in joins { join.hub.edge == edge and join.hub.point == point }
}

spec fn is_untouched(joins: [Join], edge: Size) -> Bool {
  not is_in_a_tail(joins, edge) and every join in joins { join.hub.edge != edge }
}

spec fn runs_between(line: Segment, a: Point, b: Point) -> Bool {
  (line.from == a and line.to == b) or (line.from == b and line.to == a)
}

spec fn is_spoke(joins: [Join], line: Segment) -> Bool {
  any join in joins {
    any tail in join.meeting.tails { runs_between(line, tail.cut, join.hub.point) }
  }
}

// A piece of an edge stops only where the edge did, where a tail was cut from it, or at a hub on
// it.
spec fn is_stop(joins: [Join], edge: Size, whole: Segment, point: Point) -> Bool {
  point == whole.from
    or point == whole.to
    or is_cut_at(joins, edge, point)
    or has_hub_at(joins, edge, point)
}

spec fn is_piece(joins: [Join], edge: Size, whole: Segment, piece: Segment) -> Bool {
  is_stop(joins, edge, whole, piece.from) and is_stop(joins, edge, whole, piece.to)
}

fn erase_tails(network: Network, joins: [Join]) -> Erasure {
  claim every edge, remains in result.remains {
    is_in_a_tail(joins, edge)
      and if remains is some(rest) { is_piece(joins, edge, network.segment(edge), rest) }
  }

  var erasure = Erasure {}
  for join in joins {
    invariant every edge, remains in erasure.remains {
      is_in_a_tail(joins, edge)
        and if remains is some(rest) { is_piece(joins, edge, network.segment(edge), rest) }
    }

    for tail in join.meeting.tails {
      invariant every edge, remains in erasure.remains {
        is_in_a_tail(joins, edge)
          and if remains is some(rest) { is_piece(joins, edge, network.segment(edge), rest) }
      }

      erasure.erase(network, tail)
    }
  }

  erasure
}

fn hubs_by_edge(joins: [Join]) -> Map<Size, List<Point>> {
  claim every edge, points in result {
    not points.is_empty() and every point in points { has_hub_at(joins, edge, point) }
  }

  var hubs = Map<Size, List<Point>>()
  for join in joins {
    if join.hub.edge is some(edge) { hubs.get_or_insert(edge, []).push(join.hub.point) }
  }

  hubs
}

// An edge is drawn through its hubs, since rounding its cut could make it miss them.
fn split_at(rest: Segment, hubs: [Point]) -> List<Segment> {
  claim every piece in result {
    (piece.from == rest.from or hubs.has(piece.from))
      and (piece.to == rest.to or hubs.has(piece.to))
  }

  var pieces = List<Segment>(), from = rest.from
  for to in hubs.sorted_by(point => point.squared_distance(rest.from)) {
    pieces.push(Segment { from, to })
    from = to
  }

  pieces.push(Segment { from, to: rest.to })
  pieces
}

// A segment of the closed tracing, and the traced edge whose strokes it carries on.
data Line { edge: Size, segment: Segment }

fn spokes(joins: [Join]) -> List<Line> {
  claim every line in result { is_spoke(joins, line.segment) }

  joins.flat_map(join => join.meeting.tails.map(tail => Line {
    edge: tail.edges[0],
    segment: spoke(tail, join.hub),
  }))
}

fn kept_pieces(network: Network, joins: [Join]) -> List<Line> {
  claim every edge in 0..network.edges.size {
    if is_untouched(joins, edge) { result.has(Line { edge, segment: network.segment(edge) }) }
  }

  claim every line in result {
    line.edge < network.edges.size
      and is_piece(joins, line.edge, network.segment(line.edge), line.segment)
  }

  (erasure, hubs) = (erase_tails(network, joins), hubs_by_edge(joins))
  var lines = List<Line>()
  for edge in 0..network.edges.size {
    rest = erasure.remainder(network, edge) else continue
    if hubs.get(edge) is some(points) {
      for segment in split_at(rest, points) { lines.push(Line { edge, segment }) }
    } else {
      lines.push(Line { edge, segment: rest })
    }
  }

  lines
}

fn as_tracing(network: Network, lines: [Line]) -> Tracing {
  claim every line in lines {
    every stroke in network.edges[line.edge].strokes {
      any item in result.segments {
        item.stroke == stroke and runs_between(item.segment, line.segment.from, line.segment.to)
      }
    }
  }

  claim every item in result.segments {
    any line in lines {
      runs_between(item.segment, line.segment.from, line.segment.to)
    }
  }

  traced = lines.flat_map(line => network.edges[line.edge].strokes.map(stroke => Traced {
    stroke,
    segment: line.segment,
  }))

  prove every line in lines {
    every stroke in network.edges[line.edge].strokes {
      any item in traced { item.stroke == stroke and item.segment == line.segment }
    }
  }

  prove every item in traced {
    any line in lines { line.segment == item.segment }
  }

  Tracing(traced)
}

// Returns the tracing with these joins made. They mustn't conflict.
pub fn apply(network: Network, joins: [Join]) -> Tracing {
  // An edge that's in no tail, and that no end joins, is kept as it was.
  claim every edge in 0..network.edges.size {
    if is_untouched(joins, edge) {
      every stroke in network.edges[edge].strokes {
        any item in result.segments {
          item.stroke == stroke
            and runs_between(item.segment, network.segment(edge).from, network.segment(edge).to)
        }
      }
    }
  }

  // Nothing is drawn but the spokes and pieces of the traced edges.
  claim every item in result.segments {
    is_spoke(joins, item.segment) or any edge in 0..network.edges.size {
      is_piece(joins, edge, network.segment(edge), item.segment)
    }
  }

  as_tracing(network, spokes(joins) + kept_pieces(network, joins))
}
