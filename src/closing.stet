// Carries out a plan's joins. It erases their tails, draws their spokes, and keeps everything else.
import ./geometry { Point, Segment }
import ./joins { Erasure, Join, spoke }
import ./network { Network }
import ./tracing { Traced, Tracing }

// These state what carrying out some joins may change.
spec fn is_in_a_tail(joins: [Join], edge: Size) -> Bool {
  any join in joins {
    any tail in join.meeting.tails { tail.edges.has(edge) }
  }
}

spec fn is_cut_at(joins: [Join], edge: Size, point: Point) -> Bool {
  any join in joins {
    any tail in join.meeting.tails { tail.edges.has(edge) and tail.cut == point }
  }
}

spec fn has_hub_at(joins: [Join], edge: Size, point: Point) -> Bool {
  any join in joins { join.hub.edge == edge and join.hub.point == point }
}

spec fn is_untouched(joins: [Join], edge: Size) -> Bool {
  not is_in_a_tail(joins, edge) and every join in joins { join.hub.edge != edge }
}

spec fn runs_between(line: Segment, a: Point, b: Point) -> Bool {
  (line.from == a and line.to == b) or (line.from == b and line.to == a)
}

spec fn is_spoke(joins: [Join], line: Segment) -> Bool {
  any join in joins {
    any tail in join.meeting.tails { runs_between(line, tail.cut, join.hub.point) }
  }
}

// A piece of an edge stops only where the edge did, where a tail was cut from it, or at a hub on
// it.
spec fn is_stop(joins: [Join], edge: Size, whole: Segment, point: Point) -> Bool {
  point == whole.from
    or point == whole.to
    or is_cut_at(joins, edge, point)
    or has_hub_at(joins, edge, point)
}

spec fn is_piece(joins: [Join], edge: Size, whole: Segment, piece: Segment) -> Bool {
  is_stop(joins, edge, whole, piece.from) and is_stop(joins, edge, whole, piece.to)
}

fn erase_tails(network: Network, joins: [Join]) -> Erasure {
  claim every edge, remains in result.remains {
    is_in_a_tail(joins, edge)
      and if remains is some(rest) { is_piece(joins, edge, network.segment(edge), rest) }
  }

  var erasure = Erasure {}
  for join in joins {
    invariant every edge, remains in erasure.remains {
      is_in_a_tail(joins, edge)
        and if remains is some(rest) { is_piece(joins, edge, network.segment(edge), rest) }
    }

    for tail in join.meeting.tails {
      invariant every edge, remains in erasure.remains {
        is_in_a_tail(joins, edge)
          and if remains is some(rest) { is_piece(joins, edge, network.segment(edge), rest) }
      }

      erasure.erase(network, tail)
    }
  }

  erasure
}

fn hubs_by_edge(joins: [Join]) -> Map<Size, List<Point>> {
  claim every edge, points in result {
    not points.is_empty() and every point in points { has_hub_at(joins, edge, point) }
  }

  var hubs = Map<Size, List<Point>>()
  for join in joins {
    if join.hub.edge is some(edge) { hubs.get_or_insert(edge, []).push(join.hub.point) }
  }

  hubs
}

// An edge is drawn through its hubs, since rounding its cut could make it miss them.
fn split_at(rest: Segment, hubs: [Point]) -> List<Segment> {
  claim every piece in result {
    (piece.from == rest.from or hubs.has(piece.from))
      and (piece.to == rest.to or hubs.has(piece.to))
  }

  var pieces = List<Segment>(), from = rest.from
  for to in hubs.sorted_by(point => point.squared_distance(rest.from)) {
    pieces.push(Segment { from, to })
    from = to
  }

  pieces.push(Segment { from, to: rest.to })
  pieces
}

// A segment of the closed tracing, and the traced edge whose strokes it carries on.
data Line { edge: Size, segment: Segment }

fn spokes(joins: [Join]) -> List<Line> {
  claim every line in result { is_spoke(joins, line.segment) }
  claim every join in joins {
    every tail in join.meeting.tails {
      result.has(Line {
        edge: tail.edges[0],
        segment: Segment { from: tail.cut, to: join.hub.point },
      })
    }
  }

  joins.flat_map(join => join.meeting.tails.map(tail => Line {
    edge: tail.edges[0],
    segment: spoke(tail, join.hub),
  }))
}

fn kept_pieces(network: Network, joins: [Join]) -> List<Line> {
  claim every edge in 0..network.edges.size {
    if is_untouched(joins, edge) { result.has(Line { edge, segment: network.segment(edge) }) }
  }

  claim every line in result {
    line.edge < network.edges.size
      and is_piece(joins, line.edge, network.segment(line.edge), line.segment)
  }

  (erasure, hubs) = (erase_tails(network, joins), hubs_by_edge(joins))
  var lines = List<Line>()
  for edge in 0..network.edges.size {
    rest = erasure.remainder(network, edge) else continue
    if hubs.get(edge) is some(points) {
      for segment in split_at(rest, points) { lines.push(Line { edge, segment }) }
    } else {
      lines.push(Line { edge, segment: rest })
    }
  }

  lines
}

fn as_tracing(network: Network, lines: [Line]) -> Tracing {
  claim every line in lines {
    every stroke in network.edges[line.edge].strokes {
      any item in result.segments {
        item.stroke == stroke and runs_between(item.segment, line.segment.from, line.segment.to)
      }
    }
  }

  claim every item in result.segments {
    any line in lines {
      runs_between(item.segment, line.segment.from, line.segment.to)
    }
  }

  traced = lines.flat_map(line => network.edges[line.edge].strokes.map(stroke => Traced {
    stroke,
    segment: line.segment,
  }))

  Tracing(traced)
}

// Returns the tracing with these joins made. They mustn't conflict.
pub fn apply(network: Network, joins: [Join]) -> Tracing {
  // An edge that's in no tail, and that no end joins, is kept as it was.
  claim every edge in 0..network.edges.size {
    if is_untouched(joins, edge) {
      every stroke in network.edges[edge].strokes {
        any item in result.segments {
          item.stroke == stroke
            and runs_between(item.segment, network.segment(edge).from, network.segment(edge).to)
        }
      }
    }
  }

  // Each joined tail is drawn to its hub.
  claim every join in joins {
    every tail in join.meeting.tails {
      every stroke in network.edges[tail.edges[0]].strokes {
        any item in result.segments {
          item.stroke == stroke and runs_between(item.segment, tail.cut, join.hub.point)
        }
      }
    }
  }

  // Nothing is drawn but the spokes and pieces of the traced edges.
  claim every item in result.segments {
    is_spoke(joins, item.segment) or any edge in 0..network.edges.size {
      is_piece(joins, edge, network.segment(edge), item.segment)
    }
  }

  as_tracing(network, spokes(joins) + kept_pieces(network, joins))
}
