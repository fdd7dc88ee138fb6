// Finds where strokes end together, close to a crack that they may have been meant to meet. Such a
// point isn't loose, so it's never moved.
import graph
import unicode
import ./ends { Tail }
import ./geometry { Distance, Point, Segment, ceil_steps, rounding_slack }
import ./joins { Join }
import ./network { Network, Node }
import ./searching { linked_to }
import ./spatial { Bounds, Index }
import ./stopping { RuledPlan }

// The strokes are those that stop there, in alphabetical order.
pub data Corner { point: Point, strokes: List<Text> }

fn goes_straight_on(network: Network, node: Size) -> Bool {
  ways = network.nodes[node].edges.map(edge => network.leaving(node, edge))
  ways.any(a => ways.any(b => a.reversed().offset().is_aligned_with(b.offset())))
}

// A stroke stops at a node if just one of its edges is there.
fn strokes_that_stop(network: Network, node: Size) -> List<Text> {
  var branches = Map<Text, Int>()
  for edge in network.nodes[node].edges {
    for stroke in network.edges[edge].strokes { branches.increment(stroke) }
  }

  branches.filter_map((stroke, count) => if count == 1 { stroke } else { none })
}

fn is_corner(network: Network, node: Size) -> Bool {
  not network.nodes[node].is_loose_end()
    and not goes_straight_on(network, node)
    and strokes_that_stop(network, node).size >= 2
}

// Returns those of some corners, all in reach of an end, whose own crack that end is joined to.
fn met_by(network: Network, join: Join, tail: Tail, corners: [Size]) -> List<Size> {
  snap = join.meeting.snap

  // The hub may be just out of a corner's reach, so the crack is followed from there by its bends.
  met = Set.of(linked_to(network, join.landing(network), tail.edges, node => {
    network.nodes[node].is_bend() and network.point(node).is_within(2 * snap, tail.tip)
  }))

  var forks = Set<Size>()
  for edge in met {
    for node in [network.edges[edge].from, network.edges[edge].to] {
      if network.nodes[node].is_junction() { forks.add(node) }
    }
  }

  corners.filter(corner => {
    Node { point, edges } = network.nodes[corner]
    edges.any(edge => met.has(edge)) or forks.any(fork => {
      network.point(fork).is_within(snap, point)
        and linked_to(network, network.nodes[fork].edges, [], node => {
          network.point(node).is_within(snap, point)
        }).has(edges[0])
    })
  })
}

// Returns, for each corner that has any, the loose ends in its reach that are joined to its crack.
fn ends_joined_to(network: Network, corners: [Size], made: [Join]) -> Map<Size, List<Size>> {
  index = Index(corners.map(corner => Segment.dot(network.point(corner))))
  var joined = Map<Size, List<Size>>()
  for join in made {
    for tail in join.meeting.tails {
      near = index.near(Segment.dot(tail.tip), margin: join.meeting.snap)
        .map(at => corners[at])
        .filter(corner => network.point(corner).is_within(join.meeting.snap, tail.tip))
      if near.is_empty() { continue }
      for corner in met_by(network, join, tail, near) {
        joined.get_or_insert(corner, []).push(tail.nodes[0])
      }
    }
  }

  joined
}

// An edge, and a number that it shares with the edges that it's known to be connected to.
data Piece { edge: Size, crack: Size }

// All the cracks that a loose end in reach excuses get this number, since none of them counts.
const excused: Size = 0

// The loose ends that excuse their cracks, for some corners. They're those that are listed as open,
// and those that are joined to the corners' own crack.
data Excuses { listed: read Set<Size>, joined: [Size] }

fn Excuses.has(self, node: Size) -> Bool { @listed.has(node) or @joined.has(node) }

// Some corners that lie within `spread` of a center. Whatever is within `inner` of the center is in
// reach of them all, and whatever is past `outer` is in reach of none. For one corner, both are the
// snapping distance.
data Huddle { bounds: Bounds, center: Point, spread: Distance, inner: Distance, outer: Distance }

fn Huddle.new(corners: [Point], snap: Distance) -> Huddle {
  bounds = Bounds.around(corners)
  center = bounds.middle()
  radius = ceil_steps(center.distance_to(bounds.low))
  spread = if corners.size == 1 { 0 } else { radius + rounding_slack }
  Huddle { bounds, center, spread, inner: snap - spread, outer: snap + spread }
}

// An edge's nearest point is rounded, and so may be out of reach although one of its nodes isn't.
fn Huddle.reaches(self, line: Segment, radius: Distance) -> Bool {
  [line.from, line.to].any(point => point.is_within(radius, @center))
    or line.is_within(radius, @center)
}

// Returns true if all the corners see an edge and its nodes alike, and it can't be a branch of one.
fn Huddle.agrees_on(self, line: Segment) -> Bool {
  @reaches(line, @inner) and [line.from, line.to].all(point => {
    not point.is_within(@spread, @center)
      and point.is_within(@inner, @center) == point.is_within(@outer, @center)
  })
}

// Leaves out the pieces that no corner reaches, and connects the rest wherever all the corners do.
fn Huddle.connect(self, network: Network, pieces: [Piece], excuses: Excuses) -> List<Piece> {
  var near = pieces.filter(piece => @reaches(network.segment(piece.edge), @outer))
  var linked = graph.UnionFind.new(), first_at = Map<Size, Size>()
  for piece in near {
    for node in [network.edges[piece.edge].from, network.edges[piece.edge].to] {
      if not network.point(node).is_within(@inner, @center) { continue }
      _ = linked.union(
        piece.crack,
        if excuses.has(node) { excused } else { first_at.get_or_insert(node, piece.crack) },
      )
    }
  }

  // The numbers are kept small, since a UnionFind takes room for all that come before.
  var numbers = Map.of_pairs([(linked.find(excused), excused)])
  for edit piece in near {
    piece.crack = numbers.get_or_insert(linked.find(piece.crack), numbers.size)
  }

  near
}

// Returns those of some nearby corners that are close to a crack. What they all agree on is worked
// out once, and only the rest is passed on to each half of them. So a snapping distance that's far
// too large stays quick.
fn search(
  network: Network,
  edit corners: [Point],
  pieces: [Piece],
  excuses: Excuses,
  snap: Distance,
) -> List<Point> {
  huddle = Huddle(corners, snap)
  near = huddle.connect(network, pieces, excuses)
  in_doubt = near.filter(piece => not huddle.agrees_on(network.segment(piece.edge)))

  // A crack with no piece in doubt is in reach of every corner, and connected to none.
  doubted = Set.of(in_doubt.map(piece => piece.crack))
  if near.any(piece => piece.crack != excused and not doubted.has(piece.crack)) {
    return copy corners
  }

  if corners.size == 1 { return [] }

  size = huddle.bounds.low.offset_to(huddle.bounds.high)
  corners.sort_by_int(corner => if size.x >= size.y { corner.x } else { corner.y })
  half = corners.size / 2
  search(network, edit corners[..half], in_doubt, excuses, snap)
    + search(network, edit corners[half..], in_doubt, excuses, snap)
}

// Returns the corners that have a crack in reach which isn't connected to them there, and which no
// loose end there excuses. They're sorted by their points.
pub fn close_to_a_crack(network: Network, plan: RuledPlan, snap: Distance) -> List<Corner> {
  var all = List<Size>()
  for id in 0..network.nodes.size {
    if is_corner(network, id) { all.push(id) }
  }

  listed = Set.of(plan.openings.flat_map(opening => opening.ends.map(end => end.node)))
  joined_to = ends_joined_to(network, all, plan.joins)

  // A cell is so small that its corners' spread is never more than the snapping distance. They're
  // searched together only if the same ends excuse them.
  side = max(snap / 2, 1)
  var cells = Map<(Int, Int, List<Size>), List<Point>>()
  for id in all {
    point = network.point(id)
    cell = (point.x.floor_div(side), point.y.floor_div(side), joined_to.get(id) else [])
    cells.get_or_insert(cell, []).push(point)
  }

  var close = Set<Point>()
  for (_, _, joined), cell in cells {
    var corners = copy cell
    huddle = Huddle(corners, snap)
    edges = network.index.near(Segment.dot(huddle.center), margin: huddle.outer + 1)
    pieces = List.filled_by(edges.size, i => Piece { edge: edges[i], crack: excused + 1 + i })

    close.extend(search(network, edit corners, pieces, Excuses { listed, joined }, snap))
  }

  var found = List<Corner>()
  for id, Node { point, .. } in network.nodes {
    if not close.has(point) { continue }
    strokes = strokes_that_stop(network, id).sorted_by(stroke => (unicode.lower(stroke), stroke))
    found.push(Corner { point, strokes })
  }

  found
}
