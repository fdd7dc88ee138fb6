// Checks the places that a report lists. The models go by the printed text and look at every edge.
// They share nothing with the code that finds and sorts those places.
import graph
import math { pi }
import random
import ./crowds { as_sketch, circles_near_ends, crowds, separate_circles }
import ./geometry { Distance, Segment }
import ./network { Network, Node }
import ./rulings
import ./sketches { SmallSegment, at, segment, separate_strokes, sketch, unit }
import ./snapping
import ./stopping { RuledPlan }
import ./tracing { Traced, Tracing }

fn report_on(tracing: Tracing, snap: Distance, aparts: [Circle] = []) -> Text {
  text(measure.measure(tracing, snap, Rulings([], [], aparts)), 1.0)
}

// Returns the line that comes after each use of a heading.
fn lines_under(heading: Str, report: Str) -> List<Text> {
  lines = report.lines()
  var found = List<Text>()
  for i, line in lines {
    if line == "  {heading}:" { found.push(lines[i + 1].trim()) }
  }

  found
}

const close_corner = "a corner is close to another crack"

fn corners_in(strokes: Str) -> List<Text> {
  lines_under(close_corner, report_on(sketch(strokes), unit))
}

// Returns the strokes that stop at a node, or none if it isn't a corner.
fn strokes_of_corner(network: Network, id: Size) -> List<Text>? {
  edges = network.nodes[id].edges
  ways = edges.map(edge => network.leaving(id, edge).offset())
  is_straight = ways.any(a => ways.any(b => 2 * a.cross(b).abs() < -a.dot(b)))
  labels = edges.flat_map(edge => network.edges[edge].strokes)
  stopping = labels.filter(label => labels.count(other => other == label) == 1)
  if edges.size == 1 or is_straight or stopping.size < 2 { none } else { stopping.sorted() }
}

// Gives one number to the edges that are linked by the nodes that `is_link` accepts.
fn numbered_by(network: Network, is_link: fn(Node) -> Bool) -> List<Size> {
  var linked = graph.UnionFind.new()
  for node in network.nodes {
    if not is_link(node) { continue }
    for edge in node.edges { _ = linked.union(node.edges[0], edge) }
  }

  linked.labels(network.edges.size)
}

// Returns the edges of the crack that an end is joined to, up to the first junction each way.
fn joined_to(network: Network, plan: RuledPlan, tip: Point, snap: Distance) -> List<Size> {
  join =
    plan.joins.first_where(join => join.meeting.tails.any(tail => tail.tip == tip)) else return []
  runs = numbered_by(network, node => node.edges.size == 2 and node.point.is_within(2 * snap, tip))
  own = join.meeting.tails.filter(tail => tail.tip == tip).flat_map(tail => tail.edges)
  others = List.filled_by(network.edges.size, edge => Size(edge)).filter(edge => not own.has(edge))
  met = others.filter(edge => {
    [network.segment(edge).from, network.segment(edge).to].has(join.hub.point)
      or join.hub.edge == edge
      or join.meeting.tails.any(tail => tail.edges.has(edge))
  })

  others.filter(edge => met.any(other => runs[other] == runs[edge]))
}

fn is_near_another_crack(network: Network, plan: RuledPlan, id: Size, snap: Distance) -> Bool {
  center = network.point(id)
  cracks = numbered_by(network, node => node.point.is_within(snap, center))
  own = cracks[network.nodes[id].edges[0]]
  var excused = Set.of([own])
  for Node { point, edges } in network.nodes {
    if edges.size != 1 or not point.is_within(snap, center) { continue }
    is_listed = plan.openings.any(opening => opening.ends.any(end => end.tip == point))
    if is_listed or joined_to(network, plan, point, snap).any(edge => cracks[edge] == own) {
      excused.add(cracks[edges[0]])
    }
  }

  for edge, segment in network.segments() {
    is_in_reach = [segment.from, segment.nearest_to(center), segment.to].any(
      point => point.is_within(snap, center)
    )
    if is_in_reach and not excused.has(cracks[edge]) { return true }
  }

  false
}

fn corners_by_the_rule(tracing: Tracing, snap: Distance, aparts: [Circle] = []) -> List<Text> {
  network = Network(tracing)
  plan = stopping.plan(network, snap, stopping.tips_in(network, aparts))
  var lines = List<Text>()
  for id, node in network.nodes {
    strokes = strokes_of_corner(network, id) else continue
    if snap > 0 and is_near_another_crack(network, plan, id, snap) {
      lines.push("{place_text(node.point)}: end of {strokes.join(" and ")}")
    }
  }

  lines
}

fn snap_for(seed: u64) -> Distance { [0, unit / 2, unit, unit, 3 * unit, 8 * unit][Int(seed % 6)] }

// With a label for each segment, every sharp bend is a corner.
fn crowds_with_corners(seed: u64) -> List<Tracing> {
  drawn = crowds(seed)
  drawn[..20]
    + drawn[20..40].map(crowd => separate_strokes(crowd.segments.map(item => item.segment)))
}

test "in a crowd, each corner that's close to another crack is listed once, and no other" (
  seed: u64,
) {
  set_time_limit(120s)
  snap = snap_for(seed)
  wrong = crowds_with_corners(seed).filter(crowd => {
    lines_under(close_corner, report_on(crowd, snap)) != corners_by_the_rule(crowd, snap)
  })

  expect wrong.map(as_sketch) == []
}

test "in a crowd with ends ruled apart, each close corner is listed once, and no other" (
  seed: u64,
) {
  set_time_limit(120s)
  var rng = random.new(seed)
  wrong = crowds_with_corners(seed).filter(crowd => {
    aparts = circles_near_ends(edit rng, crowd)
    lines_under(close_corner, report_on(crowd, unit, aparts))
      != corners_by_the_rule(crowd, unit, aparts)
  })

  expect wrong.map(as_sketch) == []
}

// A honeycomb that's traced from junction to junction, with some walls missing. Many of its corners
// have much the same cracks in reach, and few of those are loose.
fn honeycomb(edit rng: random.Rng, step: Int) -> Tracing {
  var walls = List<Segment>(), missing = [0.0, 0.03, 0.2][rng.below(3)]
  for row in 0..6 {
    for column in 0..10 {
      up = (row + column) % 2
      (x, y) = (2 * column * step, (3 * row + up) * step)
      if column < 9 {
        walls.push(segment(x, y, x + 2 * step, (3 * row + 1 - up) * step))
      }

      if up == 1 and row < 5 { walls.push(segment(x, y, x, y + 2 * step)) }
    }
  }

  walls.retain(_ => not rng.chance(missing))
  separate_strokes(walls)
}

test "in a honeycomb, just the close corners are listed, at any snapping distance and any size" (
  seed: u64,
) {
  set_time_limit(120s)
  var rng = random.new(seed)
  step = each(1, 3, unit)
  (tracing, snap) = (honeycomb(edit rng, step), rng.below(30 * step))
  expect lines_under(close_corner, report_on(tracing, snap)) == corners_by_the_rule(tracing, snap)
}

test "strokes that stop short of a crack never lose an island without a word" (seed: u64) {
  var rng = random.new(seed)
  (x, y) = (9.0 + 2.0 * rng.float(), 0.01 + 0.98 * rng.float())
  (left, right) = (1.0 + 6.0 * rng.float(), 13.0 + 6.0 * rng.float())
  miss = each(0.0, 0.000001, 0.01)
  strokes = "f 0,0 20,0 20,10 0,10 0,0; a {left},10 {x},{y}; b {right},10 {x + miss},{y}"
  report = report_on(sketch(strokes), unit)
  expect report.contains("Islands: 3 ") or not report.contains("Places left open: 0\n")
}

test "no island is lost without a word where strokes stop short of a gap, a spur or an apart" (
  seed: u64,
) {
  var rng = random.new(seed)
  (x, gap, y) = (9.0 + 2.0 * rng.float(), 0.01 + 0.3 * rng.float(), 0.01 + 0.9 * rng.float())
  frame = each(
    "f {x + gap},0 20,0 20,10 0,10 0,0 {x},0",
    "f {x - gap},0 20,0 20,10 0,10 0,0; g 0,0 {x - 2.0 * gap},0",
    "f 0,0 20,0 20,10 0,10 0,0; s {x},0 {x},{-gap}",
  )
  aparts: List<Circle> = each([], [Circle { center: at(10, 0), radius: 3 * unit }])
  report = report_on(sketch("{frame}; a 5,10 10,{y}; b 15,10 10,{y}"), unit, aparts)
  expect report.contains("Islands: 3 ") or not report.contains("Places left open: 0\n")
}

const vee = "a -5,9 0,0; b 5,9 0,0"

test "a crack that's exactly the snapping distance from a corner is close to it" {
  expect corners_in("{vee}; u -9,-1 9,-1") == ["(0, 0): end of a and b"]
  expect corners_in("{vee}; u -9,-1.000001 9,-1.000001") == []
}

test "a crack that's connected to a corner counts only if that's out of reach" {
  expect corners_in("a -5,9 0,0; b 0,0 9,0; u 1,0 -9,-5") == []
  expect corners_in("a -5,9 0,0; b 0,0 9,0; u 1.000001,0 -9,-5") == ["(0, 0): end of a and b"]
}

test "two nodes in reach stay connected, though the point between them rounds to just outside" {
  lines = [
    segment(2, 3, 2, 7),
    segment(2, 7, 6, 13),
    segment(6, 13, 8, 12),
    segment(8, 12, 40, 12),
    segment(2, 3, 40, -9),
  ]
  expect not report_on(separate_strokes(lines), 11).contains("(0.000002, 0.000003): end of")
}

test "a loose end in reach excuses its own crack, and no other" {
  expect corners_in("{vee}; u -9,-0.5 0.8,-0.6") == []
  expect corners_in("{vee}; u -9,-0.5 0.800001,-0.6") == ["(0, 0): end of a and b"]
  expect corners_in("{vee}; u -9,-0.5 9,-0.5; g 0,9 0,0.9") == ["(0, 0): end of a and b"]
  expect corners_in("{vee}; u -9,-0.5 9,-0.5; g 0,-9 0,-0.4") == []
}

test "an end that's joined to a corner's own crack excuses it, however finely that was traced" {
  own = each("b 0,0 9,0", "b 0,0 0.5,0 1.05,0 1.1,0 9,0")
  strokes = "a -9,9 0,0; {own}; " + each("g 0.5,-9 0.5,-0.2", "g 7.3,-4 0.7,0.4")
  expect report_on(sketch(strokes), unit).contains("Joins made: 1\nPlaces left open: 0\n")
}

test "a corner names only the strokes that stop there, in alphabetical order" {
  strokes = "u -9,-0.5 9,-0.5; v -9,4 0,0 9,4; Z -5,9 0,0; b 5,9 0,0; a 0,9 0,0"
  expect corners_in("{strokes}; w 9,0 0,0") == []
  expect corners_in(strokes) == ["(0, 0): end of a and b and Z"]
}

const small_island = "an island is so small that it may be a slip"

// The first point in a line such as "(1, 2) to (3, 4): 4.000000 mm²".
fn first_point_of(line: Str) -> Point {
  (x, some(y)) = line.trim().trim_prefix("(").cut(')').0.cut(',') else panic("it has a point")
  at(x.to_float() else panic("x is a number"), y.trim().to_float() else panic("y is a number"))
}

fn small_islands_by_the_rule(found: Measurements, snap: Distance) -> List<Text> {
  found.islands
    .filter(island => F64(island.twice_area) / 2.0 <= F64(snap) * F64(snap))
    .map(island => island_line(island, 1.0))
    .sorted_by(line => first_point_of(line))
}

test "in a crowd, each small island is listed once, and no other" (seed: u64) {
  set_time_limit(120s)
  snap = snap_for(seed)
  wrong = crowds(seed).filter(crowd => {
    found = measure.measure(crowd, snap)
    lines_under(small_island, text(found, 1.0)) != small_islands_by_the_rule(found, snap)
  })

  expect wrong.map(as_sketch) == []
}

test "cracks that miss one crossing never make an island without a word" (seed: u64) {
  var rng = random.new(seed), strokes = List<Text>()
  (count, turn, miss) = (rng.between(3, 5), rng.float(), each(0.000002, 0.01, 0.3))
  for i in 0..count {
    angle = turn + pi * F64(i) / F64(count)
    (x, y, off) = (9.0 * angle.cos(), 9.0 * angle.sin(), miss * rng.float())
    strokes.push("s{i} {off - x},{-y} {off + x},{y}")
  }

  report = report_on(sketch(strokes.join(";")), unit)
  expect report.lines()[2].words().get(1) == "{lines_under(small_island, report).size}"
}

test "an island goes by its area as measured, once its gap is closed and its holes are left out" {
  closed = report_on(sketch("a 0.1,0 1.3,0 0,1.3 0,0.1"), unit)
  expect lines_under(small_island, closed) == ["(0, 0) to (1.3, 1.3): 0.845000 mm²"]

  ring = "a 0,0 4,0 4,4 0,4 0,0; b 0.05,0.05 3.95,0.05 3.95,3.95 0.05,3.95 0.05,0.05"
  expect lines_under(small_island, report_on(sketch(ring), unit))
    == ["(0, 0) to (4, 4): 0.790000 mm²"]
}

test "where places start at one point, islands come last, and the larger first" {
  strokes = "a 0,0 9,1; b 0,0 9,3; c 0,0 0.2,1 0,1 0,0; d 0,0 1,0.6 0.6,1 0,0; u -0.5,-9 -0.5,9"
  expect report_on(sketch(strokes), unit).ends_with("""
    Left open
      {close_corner}:
        (0, 0): end of a and b
      {small_island}:
        (0, 0) to (1, 1): 0.320000 mm²
      {small_island}:
        (0, 0) to (0.2, 1): 0.100000 mm²

    """)
}

// Returns true if the places are counted and in order, and include each end that was left open.
fn has_its_places_in_order(tracing: Tracing, snap: Distance) -> Bool {
  report = report_on(tracing, snap)
  lines = (report.cut_text("\nLeft open\n").1 else "").lines()
  var starts = List<(Point, Bool)>()
  for i, line in lines {
    if line.ends_with(":") {
      starts.push((first_point_of(lines[i + 1]), line.contains(small_island)))
    }
  }

  open_ends = snapping.plan(Network(tracing), snap).openings.flat_map(opening => opening.ends)
  starts.is_sorted()
    and report.contains("Places left open: {starts.size}\n")
    and open_ends.all(
      end => lines.count(line => line.contains("{place_text(end.tip)}: end of")) == 1
    )
}

test "in a crowd, every kind of place is counted and sorted, and none hides another" (seed: u64) {
  set_time_limit(120s)
  wrong =
    crowds_with_corners(seed).filter(crowd => not has_its_places_in_order(crowd, snap_for(seed)))
  expect wrong.map(as_sketch) == []
}

// Returns the report and the worksheet, by way of the rows of a rulings file.
fn ruled(tracing: Tracing, rows: [Text], snap: Distance) -> (Text, Text) {
  given = rulings.parse("ruling,x,y,radius,reason\n{rows.join("\n")}")
  found = measure.measure(tracing, snap, given)
  (text(found, 1.0, given), worksheet(found, snap, given))
}

fn row(ruling: Str, circle: Circle) -> Text {
  "{ruling},{F64(circle.center.x) / 1e6},{F64(circle.center.y) / 1e6},{F64(circle.radius) / 1e6},"
}

// Draws some meets that the tracing allows, and some accepts. Half the time it adds aparts.
fn some_rulings(edit rng: random.Rng, tracing: Tracing) -> List<Text> {
  var rows = separate_circles(edit rng).map(circle => row("accept", circle))
  if rng.chance(0.5) {
    rows.append(circles_near_ends(edit rng, tracing).map(circle => row("apart", circle)))
  }

  for circle in separate_circles(edit rng) {
    _ = ruled(tracing, [row("meet", circle)], 0) catch _ { continue }
    rows.push(row("meet", circle))
  }

  rows
}

fn count_of(label: Str, report: Str) -> Int {
  count = report.cut_text("\n{label}: ").1 else panic("the summary has this line")
  count.cut('\n').0.to_int() else panic("it's a count")
}

fn without_places(report: Str) -> List<Text> {
  report.cut_text("\nLeft open\n").0
    .lines()
    .filter(line => not line.starts_with("Places "))
    .map(line => "{line}")
}

fn is_settled_by_its_worksheet(tracing: Tracing, rows: [Text], snap: Distance) -> Bool {
  (before, sheet) = ruled(tracing, rows, snap)
  accepts = sheet.lines()[1..].map(line => "accept{line}")
  (after, next_sheet) = ruled(tracing, rows + accepts, snap)
  (unaccepted, _) = ruled(tracing, rows.filter(line => not line.starts_with("accept")), snap)
  has_aparts = rows.any(line => line.starts_with("apart"))
  ruled_apart = if has_aparts { count_of("Places accepted", unaccepted) } else { 0 }
  all_places = count_of("Places left open", unaccepted) + ruled_apart

  accepts.size == count_of("Places left open", before)
    and accepts.size + count_of("Places accepted", before) == all_places
    and count_of("Places left open", after) == 0
    and count_of("Places accepted", after) == all_places
    and not after.contains("\nLeft open\n")
    and next_sheet.lines().size == 1
    and [before, after].all(report => without_places(report) == without_places(unaccepted))
}

test "in a crowd, accepting a worksheet settles and counts every place, and changes no figure" (
  seed: u64,
) {
  set_time_limit(120s)
  var rng = random.new(seed)
  wrong = crowds_with_corners(seed)[12..28].filter(crowd => {
    not is_settled_by_its_worksheet(crowd, some_rulings(edit rng, crowd), snap_for(seed))
  })

  expect wrong.map(as_sketch) == []
}

test "at the finest steps, accepting a worksheet settles and counts every place" (
  smalls: List<SmallSegment>,
) {
  tracing = separate_strokes(smalls.map(small => small.segment()))
  expect is_settled_by_its_worksheet(tracing, [], each(0, 1, 3))
}

test "the largest circle that a worksheet can have is still a ruling" {
  sliver = sketch("a -1000000,-1000000 1000000,1000000 999999,1000000 -1000000,-1000000")
  snap = 1_000_000 * unit
  expect ruled(sliver, [], snap).1.contains("\n,0,0,2414213.562374,")
  expect is_settled_by_its_worksheet(sliver, [], snap)
}

test "in a crowd, the order of the rulings and the segments changes no report or worksheet" (
  seed: u64,
) {
  set_time_limit(120s)
  var rng = random.new(seed)
  for crowd in crowds(seed)[..20] {
    rows = some_rulings(edit rng, crowd)
    var mixed_rows = copy rows
    var mixed = crowd.segments.map(item => {
      if rng.chance(0.5) { Traced { ..item, segment: item.segment.reversed() } } else { item }
    })

    rng.shuffle(edit mixed_rows)
    rng.shuffle(edit mixed)
    expect ruled(Tracing(mixed), mixed_rows, unit) == ruled(crowd, rows, unit)
  }
}

test "near misses go by the corrected tracing, so a meet can make one as well as settle one" {
  tracing = sketch("a -9,9 -0.3,0.4; b 9,9 0.3,0.4; u -9,-0.7 9,-0.7")
  (report, _) = ruled(tracing, ["meet,0,0,0.5,"], unit)
  expect lines_under(close_corner, report) == ["(0, 0): end of a and b"]
}
