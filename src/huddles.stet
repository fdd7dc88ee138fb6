// Finds, quickly, which corners have another crack in reach. The rule is in corners.stet, and this
// applies it to many nearby corners at once.
import graph
import ./geometry { Distance, Point, Segment, ceil_steps, rounding_slack }
import ./network { Network }
import ./spatial { Bounds }

// An edge, and a number that it shares with the edges that it's known to be connected to.
data Piece { edge: Size, crack: Size }

// All the cracks that a loose end in reach excuses get this number, since none of them counts.
const excused: Size = 0

// Some corners that lie within `spread` of a center. Whatever is within `inner` of the center is in
// reach of them all, and whatever is past `outer` is in reach of none. For one corner, both are the
// snapping distance.
data Huddle { bounds: Bounds, center: Point, spread: Distance, inner: Distance, outer: Distance }

fn Huddle.new(corners: [Point], snap: Distance) -> Huddle {
  bounds = Bounds.around(corners)
  center = bounds.middle()
  radius = ceil_steps(center.distance_to(bounds.low))
  spread = if corners.size == 1 { 0 } else { radius + rounding_slack }
  Huddle { bounds, center, spread, inner: snap - spread, outer: snap + spread }
}

// An edge's nearest point is rounded, and so may be out of reach although one of its nodes isn't.
fn Huddle.reaches(self, line: Segment, radius: Distance) -> Bool {
  [line.from, line.to].any(point => point.is_within(radius, @center))
    or line.is_within(radius, @center)
}

// Returns true if all the corners see an edge and its nodes alike, and it can't be a branch of one.
fn Huddle.agrees_on(self, line: Segment) -> Bool {
  @reaches(line, @inner) and [line.from, line.to].all(point => {
    not point.is_within(@spread, @center)
      and point.is_within(@inner, @center) == point.is_within(@outer, @center)
  })
}

// Leaves out the pieces that no corner reaches, and connects the rest wherever all the corners do.
fn Huddle.connect(
  self,
  network: Network,
  pieces: [Piece],
  is_excuse: fn(Size) -> Bool,
) -> List<Piece> {
  var near = pieces.filter(piece => @reaches(network.segment(piece.edge), @outer))
  var linked = graph.UnionFind.new(), first_at = Map<Size, Size>()
  for piece in near {
    for node in [network.edges[piece.edge].from, network.edges[piece.edge].to] {
      if not network.point(node).is_within(@inner, @center) { continue }
      _ = linked.union(
        piece.crack,
        if is_excuse(node) { excused } else { first_at.get_or_insert(node, piece.crack) },
      )
    }
  }

  // The numbers are kept small, since a UnionFind takes room for all that come before.
  var numbers = Map.of_pairs([(linked.find(excused), excused)])
  for edit piece in near {
    piece.crack = numbers.get_or_insert(linked.find(piece.crack), numbers.size)
  }

  near
}

// Returns those of some nearby corners that are close to a crack. What they all agree on is worked
// out once, and only the rest is passed on to each half of them. So a snapping distance that's far
// too large stays quick.
fn search(
  network: Network,
  edit corners: [Point],
  pieces: [Piece],
  is_excuse: fn(Size) -> Bool,
  snap: Distance,
) -> List<Point> {
  huddle = Huddle(corners, snap)
  near = huddle.connect(network, pieces, is_excuse)
  in_doubt = near.filter(piece => not huddle.agrees_on(network.segment(piece.edge)))

  // A crack with no piece in doubt is in reach of every corner, and connected to none.
  doubted = Set.of(in_doubt.map(piece => piece.crack))
  if near.any(piece => piece.crack != excused and not doubted.has(piece.crack)) {
    return copy corners
  }

  if corners.size == 1 { return [] }

  size = huddle.bounds.low.offset_to(huddle.bounds.high)
  corners.sort_by_int(corner => if size.x >= size.y { corner.x } else { corner.y })
  half = corners.size / 2
  search(network, edit corners[..half], in_doubt, is_excuse, snap)
    + search(network, edit corners[half..], in_doubt, is_excuse, snap)
}

// Returns the corners that have a crack in reach which isn't connected to them there, and has no
// node there that `is_excuse` accepts.
pub fn near_another_crack(
  network: Network,
  corners: [Point],
  snap: Distance,
  is_excuse: fn(Size) -> Bool,
) -> List<Point> {
  // A cell is so small that its corners' spread is never more than the snapping distance.
  side = max(snap / 2, 1)
  var cells = corners.group_by(point => (point.x.floor_div(side), point.y.floor_div(side)))
  var close = List<Point>()
  for _, edit cell in cells {
    huddle = Huddle(cell, snap)
    edges = network.index.near(Segment.dot(huddle.center), margin: huddle.outer + 1)
    pieces = List.filled_by(edges.size, i => Piece { edge: edges[i], crack: excused + 1 + i })
    close.append(search(network, edit cell, pieces, is_excuse, snap))
  }

  close
}
