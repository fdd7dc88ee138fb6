// Finds where strokes end together, close to a crack that they may have been meant to meet. Such a
// point isn't loose, so it's never moved.
import graph
import unicode
import ./geometry { Distance, Point, Segment, average, rounding_slack }
import ./network { Network, Node }
import ./spatial { Bounds }

// The strokes are those that stop there, in alphabetical order.
pub data Corner { point: Point, strokes: List<Text> }

fn goes_straight_on(network: Network, node: Size) -> Bool {
  ways = network.nodes[node].edges.map(edge => network.leaving(node, edge))
  ways.any(a => ways.any(b => a.reversed().offset().is_aligned_with(b.offset())))
}

// A stroke stops at a node if just one of its edges is there.
fn strokes_that_stop(network: Network, node: Size) -> List<Text> {
  var branches = Map<Text, Int>()
  for edge in network.nodes[node].edges {
    for stroke in network.edges[edge].strokes { branches.increment(stroke) }
  }

  branches.filter_map((stroke, count) => if count == 1 { stroke } else { none })
}

fn is_corner(network: Network, node: Size) -> Bool {
  network.nodes[node].edges.size > 1
    and not goes_straight_on(network, node)
    and strokes_that_stop(network, node).size >= 2
}

// An edge, and a number that it shares with the edges that it's known to be connected to.
data Piece { edge: Size, crack: Size }

// All the cracks with a loose end in reach get this number, since none of them counts.
const loose: Size = 0

// Some corners that lie within `spread` of a center. Whatever is within `inner` of the center is in
// reach of them all, and whatever is past `outer` is in reach of none. For one corner, both are the
// snapping distance.
data Huddle { bounds: Bounds, center: Point, spread: Distance, inner: Distance, outer: Distance }

fn Huddle.new(corners: [Point], snap: Distance) -> Huddle {
  var bounds = Bounds.of(Segment.dot(corners[0]))
  for corner in corners { bounds = bounds.with_point(corner) }

  center = average([bounds.low, bounds.high])
  radius = Segment { from: center, to: bounds.low }.length().ceil().to_int()
    else panic("a length is finite")
  spread = if corners.size == 1 { 0 } else { radius + rounding_slack }
  Huddle { bounds, center, spread, inner: snap - spread, outer: snap + spread }
}

// An edge's nearest point is rounded, and so may be out of reach although one of its nodes isn't.
fn Huddle.reaches(self, line: Segment, radius: Distance) -> Bool {
  [line.from, line.to].any(point => point.is_within(radius, @center))
    or line.is_within(radius, @center)
}

// Returns true if all the corners see an edge and its nodes alike, and it can't be a branch of one.
fn Huddle.agrees_on(self, line: Segment) -> Bool {
  @reaches(line, @inner) and [line.from, line.to].all(point => {
    not point.is_within(@spread, @center)
      and point.is_within(@inner, @center) == point.is_within(@outer, @center)
  })
}

// Leaves out the pieces that no corner reaches, and connects the rest wherever all the corners do.
fn Huddle.connect(self, network: Network, pieces: [Piece]) -> List<Piece> {
  var near = pieces.filter(piece => @reaches(network.segment(piece.edge), @outer))
  var linked = graph.UnionFind.new(), first_at = Map<Size, Size>()
  for piece in near {
    for node in [network.edges[piece.edge].from, network.edges[piece.edge].to] {
      if not network.point(node).is_within(@inner, @center) { continue }
      is_loose = network.nodes[node].edges.size == 1
      _ = linked.union(
        piece.crack,
        if is_loose { loose } else { first_at.get_or_insert(node, piece.crack) },
      )
    }
  }

  // The numbers are kept small, since a UnionFind takes room for all that come before.
  var numbers = Map.of_pairs([(linked.find(loose), loose)])
  for edit piece in near {
    piece.crack = numbers.get_or_insert(linked.find(piece.crack), numbers.size)
  }

  near
}

// Returns those of some nearby corners that are close to a crack. What they all agree on is worked
// out once, and only the rest is passed on to each half of them. So a snapping distance that's far
// too large stays quick.
fn search(network: Network, edit corners: [Point], pieces: [Piece], snap: Distance) -> List<Point> {
  huddle = Huddle(corners, snap)
  near = huddle.connect(network, pieces)
  in_doubt = near.filter(piece => not huddle.agrees_on(network.segment(piece.edge)))

  // A crack with no piece in doubt is in reach of every corner, and connected to none.
  doubted = Set.of(in_doubt.map(piece => piece.crack))
  if near.any(piece => piece.crack != loose and not doubted.has(piece.crack)) {
    return copy corners
  }

  if corners.size == 1 { return [] }

  size = huddle.bounds.low.offset_to(huddle.bounds.high)
  corners.sort_by_int(corner => if size.x >= size.y { corner.x } else { corner.y })
  half = corners.size / 2
  search(network, edit corners[..half], in_doubt, snap)
    + search(network, edit corners[half..], in_doubt, snap)
}

// Returns the corners that have a crack in reach which isn't connected to them there, and has no
// loose end there. They're sorted by their points.
pub fn close_to_a_crack(network: Network, snap: Distance) -> List<Corner> {
  // A cell is so small that its corners' spread is never more than the snapping distance.
  side = max(snap / 2, 1)
  var cells = Map<(Int, Int), List<Point>>()
  for id, Node { point, .. } in network.nodes {
    if not is_corner(network, id) { continue }
    cells.get_or_insert((point.x.floor_div(side), point.y.floor_div(side)), []).push(point)
  }

  var close = Set<Point>()
  for _, cell in cells {
    var corners = copy cell
    huddle = Huddle(corners, snap)
    edges = network.index.near(Segment.dot(huddle.center), margin: huddle.outer + 1)
    pieces = List.filled_by(edges.size, i => Piece { edge: edges[i], crack: loose + 1 + i })

    close.extend(search(network, edit corners, pieces, snap))
  }

  var found = List<Corner>()
  for id, Node { point, .. } in network.nodes {
    if not close.has(point) { continue }
    strokes = strokes_that_stop(network, id).sorted_by(stroke => (unicode.lower(stroke), stroke))
    found.push(Corner { point, strokes })
  }

  found
}
