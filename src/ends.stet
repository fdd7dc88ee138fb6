// Finds the loose ends of the cracks, and which of them are close enough to compete for a join.
import graph
import ./geometry { Distance, Offset, Point, Segment, rounding_slack }
import ./network { Network }

// The last stretch of a crack, which is all that a join may redraw. It goes back from the tip as
// far as the snapping distance, to the point `cut`.
pub data Tail {
  tip: Point,
  cut: Point,
  origins: List<Point>,   // where the crack may be farther back, which a shaky hand sways less
  aim: Point,             // where it seems meant to stop: its tip, or where it overshot a crack
  nodes: List<Size>,      // from the tip back, up to the cut
  edges: List<Size>,      // the edge behind each of those nodes, so the cut is on the last one
  crossings: List<Size>,  // those of the nodes where other cracks touch the tail
}

// An end has no tail if its crack is too short to show where it was heading.
pub type End {
  pub readonly node: Size,
  pub readonly tip: Point,
  pub readonly strokes: List<Text>,
  pub readonly tail: Tail?,
}
  claim if @tail is some(tail) { tail.tip == @tip }

pub fn End.of(network: Network, tail: Tail) -> End {
  End { node: tail.nodes[0], tip: tail.tip, strokes: network.edges[tail.edges[0]].strokes, tail }
}

pub fn Tail.chord(self) -> Segment { Segment { from: @cut, to: @tip } }

pub fn Tail.heading(self) -> Offset { @chord().offset() }

pub fn Tail.faces(self, other: Tail) -> Bool {
  @heading().is_aligned_with(other.chord().reversed().offset())
}

// Returns true if the crack comes this way, over a longer stretch than the tail.
pub fn Tail.has_course(self, direction: Offset) -> Bool {
  @origins.any(origin => origin.offset_to(@tip).is_aligned_with(direction))
}

pub fn find(network: Network, snap: Distance) -> List<End> {
  // Each node that has just one edge is found.
  claim every id, node in network.nodes {
    node.edges.size != 1 or any end in result { end.node == id and end.tip == node.point }
  }

  var ends = List<End>()
  for id, node in network.nodes {
    if node.edges is [edge] {
      strokes = network.edges[edge].strokes
      ends.push(End { node: id, tip: node.point, strokes, tail: tail_of(network, id, snap) })
    }
  }

  ends
}

fn share_a_stroke(a: [Text], b: [Text]) -> Bool { a.any(stroke => b.has(stroke)) }

fn branches_of(network: Network, stroke: Text, node: Size) -> List<Size> {
  network.nodes[node].edges.filter(edge => network.edges[edge].strokes.has(stroke))
}

// A stroke with an even number of branches at a node goes on through it, so this returns the one
// that lies opposite `edge`. If several of the edge's strokes go on, it takes the least turn.
fn opposite_edge(network: Network, edge: Size, node: Size) -> Size? {
  var opposites = List<(F64, Size)>()
  for stroke in network.edges[edge].strokes {
    others = branches_of(network, stroke, node).filter(other => other != edge)
    if others.size % 2 == 0 { continue }
    arriving = network.leaving(node, edge).reversed().offset()
    turns = others.map(other => (arriving.angle_to(network.leaving(node, other).offset()), other))
    opposites.push(turns.sorted_by(((turn, _)) => turn)[others.size / 2])
  }

  (_, opposite) = try opposites.min_by(((turn, other)) => (turn.abs(), other))
  opposite
}

// Returns the edge by which a crack goes on, once it has come along `edge` to `node`. At a junction
// that's the one from the same stroke. If there are several, it's the straightest of those that go
// straight on, or else the opposite one.
fn next_edge(network: Network, edge: Size, node: Size) -> Size? {
  var choices = network.nodes[node].edges.filter(other => other != edge)
  if choices.size > 1 {
    choices.retain(
      other => share_a_stroke(network.edges[edge].strokes, network.edges[other].strokes)
    )
  }

  if choices.size > 1 {
    arriving = network.leaving(node, edge).reversed().offset()
    choices.retain(other => arriving.is_aligned_with(network.leaving(node, other).offset()))
    turns = choices.map(other => (other, arriving.turn_to(network.leaving(node, other).offset())))
    least = turns.map(((_, turn)) => turn).min()
    choices = turns.filter_map(((other, turn)) => if turn == least { other } else { none })
  }

  if choices is [only] { only } else { opposite_edge(network, edge, node) }
}

// If the walk left its circle, it did so along its last edge.
data Walk { nodes: List<Size>, edges: List<Size>, has_left: Bool }

// Follows a crack from a node, along `first`, for as long as it stays within `radius` of `center`.
fn follow(network: Network, start: Size, first: Size, center: Point, radius: Distance) -> Walk {
  var walk = Walk { nodes: [start], edges: [], has_left: false }
  var node = start, edge = first, junctions = Set<Size>()
  loop {
    walk.edges.push(edge)
    node = network.edges[edge].other_end(node)
    walk.has_left = not network.point(node).is_within(radius, center)
    if walk.has_left or node == start or junctions.has(node) { return walk }

    if network.nodes[node].is_junction() { junctions.add(node) }
    walk.nodes.push(node)
    edge = next_edge(network, edge, node) else return walk
  }
}

fn walk_back(network: Network, tip: Size, radius: Distance) -> Walk {
  follow(network, tip, network.nodes[tip].edges[0], network.point(tip), radius)
}

// A crack is followed this many times the snapping distance, to see its course.
const look_back = 3

// A stretch of a crack, and the farthest that it gets from where it was seen.
pub data Stretch { nodes: List<Size>, edges: List<Size>, farthest: Point }

// Follows a crack far enough from `center` to see its course. The center is on or near `first`,
// which is taken in the direction that leads away from `start`.
pub fn stretch(
  network: Network,
  start: Size,
  first: Size,
  center: Point,
  snap: Distance,
) -> Stretch {
  radius = look_back * snap
  Walk { nodes, edges, has_left } = follow(network, start, first, center, radius)
  passed = [center] + nodes[1..].map(node => network.point(node))
  if not has_left {
    farthest = passed.max_by(point => point.squared_distance(center)) else center
    return Stretch { nodes, edges, farthest }
  }

  last = nodes.size - 1
  exit = Segment { from: passed[last], to: network.leaving(nodes[last], edges[last]).to }
  Stretch { nodes, edges, farthest: exit.last_point_within(radius, center) }
}

// A stroke may stop at a junction, or turn off there, while its crack goes straight on. So this
// looks as far as `stretch` does, but along every branch. It returns the places that the crack
// heads straight for up to its first junction, give or take a shake.
pub fn straight_on(
  network: Network,
  start: Size,
  first: Size,
  center: Point,
  snap: Distance,
) -> List<Point> {
  radius = look_back * snap
  var steps: List<(Size, Size)> = [(start, first)], seen = Set.of([start])
  var lead = List<Point>(), has_forked = false, exits = List<Point>()
  while steps.pop() is some((from, edge)) {
    node = network.edges[edge].other_end(from)
    point = network.point(node)
    if not point.is_within(radius, center) {
      inside = if from == start { center } else { network.point(from) }
      exits.push(Segment { from: inside, to: point }.last_point_within(radius, center))
    } else if not seen.has(node) {
      seen.add(node)
      if not has_forked { lead.push(point) }
      has_forked = has_forked or network.nodes[node].is_junction()
      for next in network.nodes[node].edges {
        if next != edge { steps.push((node, next)) }
      }
    }
  }

  // A crack that strays a third of the snapping distance to each side is twice that from its chord.
  shake = 2 * snap / 3 + rounding_slack
  exits.filter(to => lead.all(point => Segment { from: center, to }.is_within(shake, point)))
}

// Returns how far back a tail goes. That's less on a crack so short that the tails of its two ends
// would overlap.
fn tail_reach(network: Network, tip: Size, snap: Distance) -> Distance {
  walk = walk_back(network, tip, 2 * snap)
  if walk.has_left or network.nodes[walk.nodes[walk.nodes.size - 1]].edges.size > 1 { return snap }

  var extent = 0.0
  for node in walk.nodes {
    extent = max(extent, Segment { from: network.point(tip), to: network.point(node) }.length())
  }

  (extent / 3.0).to_int() else panic("a length is finite")
}

// Returns true if a stroke goes around a small flake, and stops in reach of its own tip. Both its
// ends would then get their course from the flake's far side, and so seem to be parallel.
fn comes_round(network: Network, tip: Size, snap: Distance) -> Bool {
  Walk { nodes, edges, .. } = walk_back(network, tip, (look_back + 1) * snap)
  last = edges.size - 1
  network.leaving(nodes[last], edges[last]).to.is_within(snap, network.point(tip))
}

fn tail_of(network: Network, node: Size, snap: Distance) -> Tail? {
  claim if result is some(tail) { tail.tip == network.point(node) }

  if not walk_back(network, node, snap).has_left { return none }

  tip = network.point(node)
  reach = tail_reach(network, node, snap)
  Walk { nodes, edges, .. } = walk_back(network, node, reach)
  last = nodes.size - 1
  cut = network.leaving(nodes[last], edges[last]).last_point_within(reach, tip)
  if cut == tip { return none }

  crossings = nodes.filter(id => network.nodes[id].is_junction())
  aim = if crossings.last() is some(id) { network.point(id) } else { tip }
  var origins = straight_on(network, nodes[last], edges[last], tip, snap)
  if not comes_round(network, node, snap) {
    origins.push_unique(stretch(network, node, edges[0], tip, snap).farthest)
  }

  Tail { tip, cut, origins, aim, nodes, edges, crossings }
}

// Returns true if the stroke along an edge stops in more than two places, and so isn't one line.
fn is_branched(network: Network, stroke: Text, edge: Size) -> Bool {
  var nodes: List<Size> = [network.edges[edge].from], seen = Set.of(nodes), done = 0, stops = 0
  while done < nodes.size and stops <= 2 {
    node = nodes[done]
    done += 1
    branches = branches_of(network, stroke, node)
    if branches.size == 1 { stops += 1 }
    for branch in branches {
      next = network.edges[branch].other_end(node)
      if seen.has(next) { continue }
      seen.add(next)
      nodes.push(next)
    }
  }

  stops > 2
}

// A stroke that crosses itself along a shared pixel has a junction at each end of that pixel.
fn forks_again(network: Network, stroke: Text, junction: Size, snap: Distance) -> Bool {
  center = network.point(junction)
  network.index.near(Segment.dot(center), margin: snap).any(edge => {
    [network.edges[edge].from, network.edges[edge].to].any(node => {
      node != junction
        and network.point(node).is_within(snap, center)
        and branches_of(network, stroke, node).size >= 3
    })
  })
}

// Returns true if an edge's strokes all start at this junction. One that has other branches there
// may have started on itself, but that's in doubt if it's one line, or may be crossing itself.
fn starts_at(network: Network, edge: Size, junction: Size, snap: Distance) -> Bool {
  network.edges[edge].strokes.all(stroke => {
    branches_of(network, stroke, junction).size == 1
      or (is_branched(network, stroke, edge) and not forks_again(network, stroke, junction, snap))
  })
}

// The stretch from a tip back to its first junction. That's its root, if the stroke starts there.
pub data Stem { edges: List<Size>, root: Size? }

pub fn stem(network: Network, tip: Size, snap: Distance) -> Stem {
  Walk { nodes, edges, .. } = walk_back(network, tip, look_back * snap)
  at = nodes.find_where(node => network.nodes[node].is_junction())
    else return Stem { edges, root: none }
  is_root = at == edges.size and starts_at(network, edges[at - 1], nodes[at], snap)
  Stem { edges: edges[..at], root: if is_root { nodes[at] } else { none } }
}

// Returns the edges that a tail's own crack comes along, for as long as each leads farther from the
// tip. Where it has turned back, as in a hairpin, it counts as any other crack would.
pub fn Tail.approach(self, network: Network, snap: Distance) -> List<Size> {
  Walk { nodes, edges, .. } = walk_back(network, @nodes[0], look_back * snap)
  for i, edge in edges {
    Segment { from, to } = network.leaving(nodes[i], edge)
    if i >= @edges.size and from.offset_to(to).dot(@tip.offset_to(from)) < 0 { return edges[..i] }
  }

  edges
}

// The cells that may hold a tip's neighbors, in one direction and nearest first.
const nearby_cells = [
  (1, 0),
  (0, 1),
  (1, 1),
  (1, -1),
  (2, 0),
  (0, 2),
  (2, 1),
  (2, -1),
  (1, 2),
  (1, -2),
  (2, 2),
  (2, -2),
]

// The tips are sorted into cells so small that all those in one cell are neighbors. Two cells are
// compared only if they aren't linked yet, so a snapping distance that's far too large stays quick.
fn link_near_tips(tips: [Point], snap: Distance) -> graph.UnionFind {
  side = max(snap.ceil_div(2), 1)
  var linked = graph.UnionFind.new(), cells = Map<(Int, Int), List<Size>>()
  for id, tip in tips {
    edit cell = cells.get_or_insert((tip.x.floor_div(side), tip.y.floor_div(side)), [])
    cell.push(id)
    _ = linked.union(cell[0], id)
  }

  for (right, up) in nearby_cells {
    for (x, y), here in cells {
      there = cells.get((x + right, y + up)) else continue
      if linked.find(here[0]) == linked.find(there[0]) { continue }
      if here.any(a => there.any(b => tips[a].is_within(snap, tips[b]))) {
        _ = linked.union(here[0], there[0])
      }
    }
  }

  linked
}

// Two ends are neighbors if their tips are within the snapping distance, or their tails cross.
// This returns the groups that are linked by neighbors, however long the chain.
pub fn group(ends: [End], snap: Distance) -> List<List<End>> {
  claim every end in ends {
    any members in result { members.has(end) }
  }

  var linked = link_near_tips(ends.map(end => end.tip), snap), first_to_cross = Map<Size, Size>()
  for id, end in ends {
    tail = end.tail else continue
    for node in tail.crossings { _ = linked.union(id, first_to_cross.get_or_insert(node, id)) }
  }

  var groups = Map<Size, List<End>>()
  for id, end in ends {
    invariant every i in 0..id {
      any _, members in groups { members.has(ends[i]) }
    }

    groups.get_or_insert(linked.find(id), []).push(end)
  }

  groups.values()
}

// Returns the groups that are linked by neighbors of one stroke. An end that was traced twice
// belongs to each of its strokes.
pub fn group_by_stroke(ends: [End], snap: Distance) -> List<List<End>> {
  var by_stroke = Map<Text, List<End>>(), ids = Map<Size, Size>()
  for id, end in ends {
    ids[end.node] = id
    for stroke in end.strokes { by_stroke.get_or_insert(stroke, []).push(end) }
  }

  var linked = graph.UnionFind.new()
  for _, same_stroke in by_stroke {
    for members in group(same_stroke, snap) {
      for end in members { _ = linked.union(ids[members[0].node], ids[end.node]) }
    }
  }

  labels = linked.labels(ends.size)
  ends.group_by(end => labels[ids[end.node]]).values()
}
