// The cracks as a plane graph, in which edges meet only at their nodes.
//
// It's built by snap rounding. Every end and every crossing becomes a node at the nearest grid
// point, and each segment is routed through all the nodes that it passes within rounding of. That
// leaves no crossing without a node. The pieces are routed in turn, until none passes through a
// node, so a network that's built again from its own edges comes out the same.
import math
import ./geometry { Point, Segment }
import ./spatial { Index }
import ./tracing { Traced, Tracing }

// A stretch that was traced several times is one edge, which lists each of those strokes in order.
pub data Edge {
  from: Size,
  to: Size,
  strokes: List<Text>,
  // the segment that it's a piece of, or the first by its points if there are several
  traced: Segment,
}

pub data Node { point: Point, edges: List<Size> }

// The nodes are sorted by their points, and each edge runs from its smaller node to its larger.
// The edges are sorted by their nodes, so that no tie is ever settled by a stroke's name.
pub type Network {
  pub readonly nodes: List<Node>,
  pub readonly edges: List<Edge>,
  pub readonly index: Index,  // of the edges
}

pub fn Edge.other_end(self, node: Size) -> Size {
  if node == @from { @to } else { @from }
}

// No segment is routed through a point in `apart`, unless it ends there.
pub fn Network.new(tracing: Tracing, apart: Set<Point> = Set()) -> Network {
  lines = tracing.segments.filter(traced => traced.segment.from != traced.segment.to)
  points = ends_and_crossings(lines.map(traced => traced.segment))
  connect(points, [], lines, apart)
}

// Returns the network that its own edges would give, with some erased and these lines drawn. It's
// much quicker than building that anew, since it searches only around the lines.
pub fn Network.redrawn(take self, take erased: Set<Size>, drawn: [Traced]) -> Network {
  var lines = drawn.filter(traced => traced.segment.from != traced.segment.to)
  var fresh = ends_and_crossings(lines.map(traced => traced.segment))
  for Traced { segment, .. } in lines {
    for id in @index.near(segment) {
      if not erased.has(id) and segment.crossing(@segment(id)) is some(point) { fresh.push(point) }
    }
  }

  var points = fresh + @nodes.filter_map(node => {
    if node.edges.all(id => erased.has(id)) { none } else { node.point }
  })

  points.sort()
  points.dedup()

  // An edge that passes through a new point has to be routed again.
  for point in fresh {
    for id in @index.near(Segment.dot(point), margin: 1) {
      segment = @segment(id)
      is_an_end = point == segment.from or point == segment.to
      if erased.has(id) or is_an_end or not segment.passes_through(point) { continue }
      erased.add(id)
      for stroke in @edges[id].strokes { lines.push(Traced { stroke, segment }) }
    }
  }

  new_ids = @nodes.map(node => points.partition_point(point => point < node.point))
  var kept = List<Edge>()
  for id, edge in take @edges {
    if not erased.has(id) {
      kept.push(Edge { ..edge, from: new_ids[edge.from], to: new_ids[edge.to] })
    }
  }

  connect(points, kept, lines, Set())
}

// Routes the lines through the points, and adds them to some edges that need no routing.
fn connect(points: [Point], take edges: List<Edge>, lines: [Traced], apart: Set<Point>) -> Network {
  point_index = Index(points.map(point => Segment.dot(point)))
  var edge_ids = Map<(Size, Size), Size>()
  for id, edge in edges { edge_ids[(edge.from, edge.to)] = id }
  for traced in lines {
    stops = route(traced.segment, points, point_index, apart)
    for i in 1..stops.size {
      (from, to) = (min(stops[i - 1], stops[i]), max(stops[i - 1], stops[i]))
      id = edge_ids.get_or_insert((from, to), edges.size)
      if id == edges.size {
        edges.push(Edge { from, to, strokes: [], traced: traced.segment })
      }

      if traced.segment < edges[id].traced { edges[id].traced = traced.segment }

      edit strokes = edges[id].strokes
      at = strokes.partition_point(stroke => stroke < traced.stroke)
      if strokes.get(at) != traced.stroke { strokes.insert(at, traced.stroke) }
    }
  }

  edges.sort_by(edge => (edge.from, edge.to))
  var nodes = points.map(point => Node { point, edges: [] })
  for id, edge in edges {
    nodes[edge.from].edges.push(id)
    nodes[edge.to].edges.push(id)
  }

  segments = edges.map(edge => Segment { from: points[edge.from], to: points[edge.to] })
  Network { nodes, edges, index: Index(segments) }
}

fn ends_and_crossings(take segments: List<Segment>) -> List<Point> {
  segments.sort()
  segments.dedup()
  index = Index(segments)

  var points = Set<Point>()
  for id, segment in segments {
    points.extend([segment.from, segment.to])
    for other in index.near(segment) {
      if other > id and segment.crossing(segments[other]) is some(point) { points.add(point) }
    }
  }

  points.keys().sorted()
}

// Returns the positions of the points that the segment passes through, from its start to its end.
fn stops_on(segment: Segment, points: [Point], index: Index, apart: Set<Point>) -> List<Size> {
  index.near(segment, margin: 1)
    .filter(id => {
      point = points[id]
      is_an_end = point == segment.from or point == segment.to
      is_an_end or (segment.passes_through(point) and not apart.has(point))
    })
    .sorted_by(id => segment.offset().dot(segment.from.offset_to(points[id])))
}

// Returns a segment's stops, and those of each piece that bending it through them makes.
fn route(segment: Segment, points: [Point], index: Index, apart: Set<Point>) -> List<Size> {
  stops = stops_on(segment, points, index, apart)
  if stops.size == 2 { return stops }

  var routed: List<Size> = [stops[0]]
  for i in 1..stops.size {
    piece = Segment { from: points[stops[i - 1]], to: points[stops[i]] }
    routed.extend(route(piece, points, index, apart)[1..])
  }

  routed
}

pub fn Network.point(self, node: Size) -> Point { @nodes[node].point }

pub fn Network.segment(self, edge: Size) -> Segment {
  Segment { from: @point(@edges[edge].from), to: @point(@edges[edge].to) }
}

// Returns an edge as a segment that starts at one of its two nodes.
pub fn Network.leaving(self, node: Size, edge: Size) -> Segment {
  Segment { from: @point(node), to: @point(@edges[edge].other_end(node)) }
}

pub fn Network.segments(self) -> List<Segment> {
  List.filled_by(@edges.size, edge => @segment(edge))
}

// Returns the length of all the cracks, in steps.
pub fn Network.length(self) -> F64 { math.exact_sum(@segments().map(segment => segment.length())) }

pub fn Node.is_loose_end(self) -> Bool { @edges.size == 1 }

pub fn Node.is_bend(self) -> Bool { @edges.size == 2 }

pub fn Node.is_junction(self) -> Bool { @edges.size >= 3 }

pub data Junction { point: Point, branches: Size }

pub fn Network.junctions(self) -> List<Junction> {
  @nodes
    .filter(node => node.is_junction())
    .map(node => Junction { point: node.point, branches: node.edges.size })
}
