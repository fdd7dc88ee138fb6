import ./crowds { as_sketch, crowds }
import ./sketches { at, sketch, unit }
import ./tracing { Traced, Tracing }

// The snapping distance is 1 in all of these.
fn plan_for(strokes: Str) -> Plan { plan(Network(sketch(strokes)), unit) }

// Returns the hub of each join, and expects that nothing was left open.
fn hubs(strokes: Str) -> List<Point> {
  expect plan_for(strokes).openings.map(opening => opening.reason).is_empty()
  plan_for(strokes).joins.map(join => join.hub.point)
}

// Returns the reason for each opening, and expects that nothing was joined.
fn reasons(strokes: Str) -> List<Reason> {
  expect plan_for(strokes).joins.is_empty()
  plan_for(strokes).openings.map(opening => opening.reason)
}

const upright = "u 0,-9 0,9"

test "ends meet at their average" {
  expect hubs("a -5,0 -0.2,0; b 5,0.2 0.4,0.2") == [at(0.1, 0.1)]
  expect hubs("a -5,0 -0.4,0; b 5,5 0.2,0.2; c 5,-5 0.2,-0.2") == [at(0, 0)]
}

test "two ends at an angle meet at the corner that they're heading for, if it's in reach" {
  expect hubs(each("a -5,0 -0.3,0", "a -5,0 0,0", "a -5,0 0.4,0") + "; b 0,5 0,0.5") == [at(0, 0)]
  expect hubs("a -5,0 -1.2,0; b -5,3 -1.2,0.72") == [at(-1.2, 0.36)]
}

test "ends that overshoot a corner meet where they cross" {
  expect hubs("a -5,0 0.9,0; b 0,5 0,-0.9") == [at(0, 0)]
}

test "an end that's short of a crack, or past it, joins it" {
  expect hubs("{upright}; " + each("a -5,2 -1,2", "a -5,2 1,2", "a -4,-2 0.5,2.5")) == [at(0, 2)]
}

test "an end that's farther off is a dead end" {
  expect hubs("{upright}; " + each("a -5,2 -1.000001,2", "a -5,2 1.000001,2")).is_empty()
}

test "ends on both sides of a crack join it at one point" {
  expect hubs("{upright}; a -5,0.1 -0.3,0.1; " + each("b 5,0.3 0.3,0.3", "b 5,0.3 -0.2,0.3"))
    == [at(0, 0.2)]
}

test "ends prefer a junction that's in reach" {
  expect hubs("{upright}; a 0,0 5,0; b -5,0.4 -0.3,0.4") == [at(0, 0)]
  expect hubs("{upright}; a 0,0 5,0; b -5,1.4 -0.3,1.4") == [at(0, 1.4)]
  expect hubs("{upright}; a 5,0 -0.7,0; b -5,5.5 -0.1,0.9") == [at(0, 0), at(0, 0)]
}

test "a gap is closed while another crack runs past it" {
  expect hubs("a -5,-3 -3,0 -0.2,0; b 0.2,0 3,0 5,-3; c -9,0.1 9,0.1") == [at(0, 0)]
}

test "a speck or a short spur is left alone" {
  expect hubs(each("a 0,0 0.5,0", "{upright}; a 0,0 0.5,0", "{upright}; a 0,0 0.8,0.9")).is_empty()
}

test "neighboring cracks aren't joined" {
  expect reasons("a 0,0 9,0; b 0,0.2 9,0.2") == [:side_by_side, :side_by_side]
  expect reasons("a 0,0 9,0; b 3,0.2 6,0.2") == [:side_by_side, :side_by_side]
  expect reasons("{upright}; a -5,0 0,0; b -9,0.3 -0.2,0.3") == [:side_by_side, :side_by_side]
}

test "each kind of doubt leaves the ends open" {
  expect reasons("a -5,0 -0.8,0; b 0,5 0,0; c 5,0 0.8,0") == [:chain]
  expect reasons("{upright}; v 0.4,-5 0.4,5; a -5,0 -0.3,0").has(:several_cracks)
  expect reasons("{upright}; a 0,0.4 5,4; b 0,-0.4 5,-4; c -5,0 -0.3,0") == [:several_cracks]
  expect reasons("a -5,0 -0.3,0; b -0.1,0 0.1,0; c 0.3,0 5,0") == [:too_short]
  expect reasons("{upright}; a -5,-5 -1.2,0; b -5,5 -0.9,0.3") == [:out_of_reach]
  expect reasons("a -5,-3 -3,0 -0.2,0; b 0.2,0.4 3,0.4 5,3; c -9,0.2 9,0.2") == [:blocked]
  expect reasons("a -5,0 0,0; b 0.9,0 5,0; c -0.8,0.9 -0.8,5") == [:crowded, :crowded]
}

test "labels tell which halves of two broken, neighboring cracks belong together" {
  lower = "a -5,-3 -3,0 -0.2,0; a 0.2,0 3,0 5,-3"
  expect hubs("{lower}; b -5,3 -3,0.1 -0.2,0.1; b 0.2,0.1 3,0.1 5,3") == [at(0, 0), at(0, 0.1)]
  expect reasons("{lower}; a -5,3 -3,0.1 -0.2,0.1; a 0.2,0.1 3,0.1 5,3") == [:side_by_side]
}

test "the ends that a mend leaves over are reported" {
  found = plan_for("a -5,-3 -3,0 -0.2,0; a 0.2,0 5,0; b -5,3 -3,0.1 0,0.1")
  expect found.joins.map(join => join.hub.point) == [at(0, 0)]
  expect found.openings.map(opening => opening.ends.map(end => end.tip)) == [[at(0, 0.1)]]
}

test "an end belongs to each of its strokes, where it was traced twice" {
  broken = "a -5,-3 -3,0 -0.2,0; a 0.2,0 5,0"
  expect reasons("{broken}; a -5,3 -3,0.1 0,0.1; z -3,0.1 0,0.1") == [:side_by_side]

  found = plan_for("{broken}; z 0.2,0 5,0; b -5,3 -3,0.1 0,0.1")
  expect found.joins.map(join => join.hub.point) == [at(0, 0)]
}

test "the two ends of a hairpin stay apart, though they're one stroke" {
  expect reasons("a 0,0 9,0 9,0.2 0,0.2") == [:side_by_side]
}

test "ends that aren't neighbors don't meet by way of one junction" {
  stem = each("j 0,0 0,-9", "j 0,-0.01 0,-9")
  strokes = "u -9,0 9,0; {stem}; a -0.9,0.2 -9,9; c 0.9,0.2 9,9"
  expect reasons(strokes) == [:chain]
  tips = plan_for(strokes).openings[0].ends.map(end => end.tip)
  expect tips.has(at(-0.9, 0.2)) and tips.has(at(0.9, 0.2))
}

test "ends that aren't neighbors don't meet by way of one point of a crack" {
  expect reasons("{upright}; a -9,0 -0.9,0; b 9,0 0.9,0") == [:chain]
}

test "parallel cracks don't meet by way of one junction" {
  expect reasons("{upright}; j 0,0 9,0; a -9,0.6 -0.3,0.6; b -9,-0.6 -0.3,-0.6") == [:side_by_side]
}

// Returns the tracing if two ends are drawn to one point although they're out of each other's reach
// or point the same way. It goes by the joins' hubs, and not by which join an end is in.
fn with_a_bad_meeting(tracing: Tracing) -> Text? {
  network = Network(tracing)
  drawn = plan(network, unit).joins
    .flat_map(join => join.meeting.tails.map(tail => (tail, join.hub.point)))
  for i, (a, hub) in drawn {
    for (b, _) in drawn[..i].filter(((_, other)) => other == hub) {
      are_neighbors = a.tip.is_within(unit, b.tip) or a.nodes.any(node => b.nodes.has(node))
      was_there = (a.nodes + b.nodes).any(node => network.point(node) == hub)
      (u, v) = (a.heading(), b.heading())
      turn = F64(u.cross(v)).atan2(F64(u.dot(v))).abs()
      if not (are_neighbors or was_there) or turn < F64(26.5).to_radians() {
        return as_sketch(tracing)
      }
    }
  }

  none
}

test "in a crowd, no chain and no parallel ends are drawn to one point" (seed: u64) {
  expect crowds(seed).filter_map(with_a_bad_meeting) == []
}

test "an end that has crossed a crack too far back to trim is reported, if it's still in reach" {
  overshoot = each("a -6,-4 1.2,0.8", "a -4,-4 0.9,0.9", "a -4,-4 -0.5,-0.5 0.1,0.1 0.9,0.9")
  expect reasons("u -9,0 9,0; {overshoot}") == [:heading_away]
}

test "an end that has turned away from a crack is reported, as is a short crack across one" {
  expect reasons("u -9,0 9,0; a -5,5 -0.8,0.1 0,0.9") == [:heading_away]
  expect reasons("u -9,0 9,0; a 0,-0.8 0,0.7") == [:heading_away, :heading_away]
  expect reasons("u -9,0 9,0; a 0,-0.3 0,0.3") == [:too_short]
}

test "a slanted spur is a dead end, however finely it and its crack were traced" {
  crack = each("u -9,0 9,0", "u -9,0 0.1,0 0.2,0 0.9,0 1.5,0 9,0")
  expect hubs("{crack}; " + each("a 0,0 1.5,0.9", "a 0,0 0.1,0.06 0.5,0.3 1.5,0.9")).is_empty()
}

test "two short spurs in reach of each other are reported" {
  expect reasons("u -9,0 9,0; a 0,0 0,0.5; b 0.3,0 0.3,0.5") == [:too_short]
}

test "bent tails meet where they really cross, and not where their directions do" {
  expect hubs("a -5,0 0,0 0.5,0.3; b 0,5 0,-0.5") == [at(0, 0)]
}

test "two ends are left open if one heads toward a crack, and the other away from it" {
  expect reasons("u -9,0 9,0; a -5,5 -0.8,0.1 0,0.9; b 3,5 0.3,0.6") == [:several_cracks]
}

test "ends are left open if their tails overlap, or their spokes would" {
  expect reasons("a 0,-1 0,0 2,0; b -0.5,0 0.5,0") == [:blocked]
  expect reasons("a -1,0 -3,-0.5; b -1,-1 1,-1 2,-11; c 0,0 0,-5") == [:blocked]
}

test "a tiny hook is reported if only one of its ends has a direction" {
  expect reasons("a 0,0 0,0.5 1,0") == [:too_short]
}

test "a place that's refused late, for its shared hub, is still listed in order" {
  found = plan_for("{upright}; a -9,0 -0.9,0; b 9,0 0.9,0; c 20,0 29,0; d 20,0.2 29,0.2")
  expect found.openings.map(opening => opening.ends[0].tip) == [at(-0.9, 0), at(20, 0), at(29, 0)]
}

fn joined_tips(tracing: Tracing) -> List<(Point, Point)> {
  plan(Network(tracing), unit).joins
    .flat_map(join => join.meeting.tails.map(tail => (tail.tip, join.hub.point)))
    .sorted()
}

fn retraced(tracing: Tracing) -> Tracing {
  var segments = copy tracing.segments
  for i, item in tracing.segments {
    if i % 2 == 0 {
      segments.push(Traced { stroke: "again {i}", segment: item.segment })
    }
  }

  Tracing(segments)
}

test "in a crowd, tracing some segments again under new labels changes no join" (seed: u64) {
  set_time_limit(120s)
  changed = crowds(seed).filter(crowd => joined_tips(retraced(crowd)) != joined_tips(crowd))
  expect changed.map(as_sketch) == []
}

test "an end that's equally near two points of a crack joins the same one, whatever the labels" {
  crack = each("b -3,3.9 0.9,0; c 0.9,0 -3,-3.9", "c -3,3.9 0.9,0; b 0.9,0 -3,-3.9")
  expect hubs("a -5,0 0,0; {crack}") == [at(0.45, -0.45)]
}
