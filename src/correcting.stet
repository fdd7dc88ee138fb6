// Carries out the `meet` rulings. Each erases its circle, and draws what's left at the rim to the
// center. It's the network's edges that are cut, and not the traced segments, since rounding the
// cut would shift a whole segment off the cracks that meet it far away.
import ./circles { Circle }
import ./geometry { Point, Segment, rounding_slack }
import ./network { Network }
import ./rulings { Meet }
import ./tracing { Traced }

pub data NothingToMeet { line: Int }

pub NothingToMeet is Shown {
  fn text(self) -> Text {
    "a meet has fewer than two points on its rim to draw from, on line {@line}"
  }
}

// This grows from an edge's start to its end.
fn progress(edge: Segment, point: Point) -> i128 { edge.offset().dot(edge.from.offset_to(point)) }

fn kept_on(edge: Segment, point: Point) -> Point {
  if progress(edge, point) <= 0 { return edge.from }
  if progress(edge, point) >= progress(edge, edge.to) { edge.to } else { point }
}

// Returns the part of an edge that a circle erases. Rounding has bent the edge wherever it's
// crossed, so the rim is found on the segment that was traced. But a node is in the circle or out
// of it for all its edges alike, so that no crack can be cut without reaching the center.
fn erased_part(circle: Circle, edge: Segment, traced: Segment) -> Segment? {
  (has_from, has_to) = (circle.holds(edge.from), circle.holds(edge.to))
  if has_from and has_to { return edge }

  chord =
    circle.chord(if edge.offset().dot(traced.offset()) < 0 { traced.reversed() } else { traced })
  if has_from {
    return Segment { ..edge, to: kept_on(edge, chord?.to else edge.from) }
  }

  if has_to {
    return Segment { ..edge, from: kept_on(edge, chord?.from else edge.to) }
  }

  Segment { from, to } = try chord
  if progress(edge, to) < 0 or progress(edge, from) > progress(edge, edge.to) { return none }
  Segment { from: kept_on(edge, from), to: kept_on(edge, to) }
}

// What one circle takes from one edge, and the points at which it leaves that edge on its rim.
data Cut { erased: Segment, rim: List<Point>, center: Point }

fn cut(network: Network, edge: Size, circle: Circle) -> Cut? {
  whole = network.segment(edge)
  erased = try erased_part(circle, whole, network.edges[edge].traced)
  var rim = List<Point>()
  if not circle.holds(whole.from) { rim.push(erased.from) }
  if not circle.holds(whole.to) { rim.push(erased.to) }
  Cut { erased, rim, center: circle.center }
}

fn cuts_by_edge(network: Network, meets: [Meet]) -> Map<Size, List<Cut>> {
  var cuts = Map<Size, List<Cut>>()
  for Meet { circle, line } in meets {
    var rim = Set<Point>()
    for edge in network.index.near(Segment.dot(circle.center), circle.radius + rounding_slack) {
      made = cut(network, edge, circle) else continue
      rim.extend(made.rim)
      cuts.get_or_insert(edge, []).push(made)
    }

    if rim.size < 2 { fail NothingToMeet { line } }
  }

  cuts
}

// Returns what's left of an edge, and the lines from there to the centers.
fn redrawn(edge: Segment, cuts: [Cut]) -> List<Segment> {
  in_order =
    cuts.sorted_by(made => (progress(edge, made.erased.from), progress(edge, made.erased.to)))
  var lines = List<Segment>(), from = edge.from
  for made in in_order {
    lines.push(Segment { from, to: made.erased.from })
    for point in made.rim { lines.push(Segment { from: point, to: made.center }) }
    from = made.erased.to
  }

  lines.push(Segment { from, to: edge.to })
  lines.filter(line => line.from != line.to)
}

// Returns the lines that take the place of the cut edges, each with its edge's labels.
fn new_lines(network: Network, cuts: Map<Size, List<Cut>>) -> List<Traced> {
  var lines = List<Traced>()
  for edge, made in cuts {
    for segment in redrawn(network.segment(edge), made) {
      for stroke in network.edges[edge].strokes { lines.push(Traced { stroke, segment }) }
    }
  }

  lines
}

// Returns the corrected network. The meets mustn't overlap.
pub fn apply(take network: Network, meets: [Meet]) -> Network {
  cuts = cuts_by_edge(network, meets)
  lines = new_lines(network, cuts)
  network.redrawn(Set.of(cuts.keys()), lines)
}
