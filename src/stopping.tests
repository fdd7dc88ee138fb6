import random
import ./closing
import ./crowds { as_sketch, circles_near_ends, crowds }
import ./measure { measure }
import ./meeting { Reason }
import ./network { Node }
import ./rulings { Rulings }
import ./sketches { at, segment, separate_strokes, sketch, unit }
import ./tracing { Tracing }

// The snapping distance is 1 in all of these.
fn plan_for(strokes: Str, apart: [Point]) -> RuledPlan {
  plan(Network(sketch(strokes)), unit, Set.of(apart))
}

fn RuledPlan.joined_tips(self) -> List<Point> {
  @joins.flat_map(join => join.meeting.tails.map(tail => tail.tip))
}

fn RuledPlan.listed(self) -> List<(Reason, List<Point>)> {
  @openings.map(opening => (opening.reason, opening.ends.map(end => end.tip)))
}

test "a circle holds the loose ends on its rim, and no bend or junction" {
  network = Network(sketch("u 0,-9 0,9; a 0,0 1,0 3,4"))
  expect tips_in(network, [Circle { center: at(0, 0), radius: 5 * unit }]) == Set.of([at(3, 4)])
  expect tips_in(network, [Circle { center: at(0, 0), radius: 5 * unit - 1 }]).is_empty()
}

test "one end stops a whole join, and its other ends are reported" {
  found = plan_for("a -5,0 -0.4,0; b 5,5 0.2,0.2; c 5,-5 0.2,-0.2", [at(-0.4, 0)])
  expect found.joins.is_empty() and found.stopped_count == 1
  expect found.listed() == [(:ruled_apart, [at(0.2, -0.2), at(0.2, 0.2)])]
  expect found.openings[0].ends.map(end => end.strokes) == [["c"], ["b"]]
}

test "two joins that share a hub are stopped separately" {
  strokes = "u 0,-9 0,9; a 5,0 -0.7,0; b -5,5.5 -0.1,0.9"
  (a, b) = (at(-0.7, 0), at(-0.1, 0.9))
  expect plan_for(strokes, [a]).joined_tips() == [b]
  expect plan_for(strokes, [b]).joined_tips() == [a]
  expect plan_for(strokes, [a, b]).stopped_count == 2
}

test "an end that's ruled apart still keeps its neighbors from joining" {
  (strokes, tip) = each(
    ("a -5,0 -0.8,0; b 0,5 0,0; c 5,0 0.8,0", at(0.8, 0)),
    ("a -5,0 0,0; b 0.9,0 5,0; c -0.8,0.9 -0.8,5", at(-0.8, 0.9)),
    ("u 0,-9 0,9; a -9,0 -0.9,0; b 9,0 0.9,0", at(0.9, 0)),
  )
  found = plan_for(strokes, [tip])
  expect found.joins.is_empty() and found.stopped_count == 0
}

test "a broken stroke is still mended beside an end that's ruled apart" {
  found = plan_for("a -5,-3 -3,0 -0.2,0; a 0.2,0 5,0; b -5,3 -3,0.1 0,0.1", [at(0, 0.1)])
  expect found.joined_tips() == [at(-0.2, 0), at(0.2, 0)]
}

test "an open place loses just the ends that are ruled apart, and is counted once it has none" {
  chain = "a -5,0 -0.8,0; b 0,5 0,0; c 5,0 0.8,0"
  (a, b, c) = (at(-0.8, 0), at(0, 0), at(0.8, 0))
  (partly, wholly) = (plan_for(chain, [b]), plan_for(chain, [a, b, c]))
  expect partly.listed() == [(:chain, [a, c])] and partly.settled_count == 0
  expect wholly.listed() == [] and wholly.settled_count == 1
}

fn is_held(tip: Point, aparts: [Circle]) -> Bool {
  aparts.any(circle => {
    (tip.x - circle.center.x).pow(2) + (tip.y - circle.center.y).pow(2) <= circle.radius.pow(2)
  })
}

// Compares a plan with the one that the snapping makes by itself, looking at every circle.
fn follows_the_rule(tracing: Tracing, aparts: [Circle]) -> Bool {
  network = Network(tracing)
  before = snapping.plan(network, unit)
  var made = List<Join>(), listed = List<(Reason, List<Point>)>(), settled = 0
  for opening in before.openings {
    unseen = opening.ends.map(end => end.tip).filter(tip => not is_held(tip, aparts))
    if unseen.is_empty() { settled += 1 } else { listed.push((opening.reason, unseen)) }
  }

  for join in before.joins {
    tips = join.meeting.tails.map(tail => tail.tip)
    unseen = tips.filter(tip => not is_held(tip, aparts))
    if unseen == tips {
      made.push(join)
    } else if not unseen.is_empty() {
      listed.push((:ruled_apart, unseen.sorted()))
    }
  }

  found = plan(network, unit, tips_in(network, aparts))
  found.joins == made
    and found.stopped_count == before.joins.size - made.size
    and found.listed() == listed
    and found.settled_count == settled
}

test "in a crowd, an apart stops just the joins of its ends, and hides just those ends" (
  seed: u64,
) {
  set_time_limit(120s)
  var rng = random.new(seed)
  for crowd in crowds(seed)[..50] {
    expect follows_the_rule(crowd, circles_near_ends(edit rng, crowd))
  }
}

// Returns the loose ends that don't stay so, when each in turn is ruled apart.
fn caught_ends(tracing: Tracing, snap: Distance) -> List<Text> {
  traced = Network(tracing)
  var caught = List<Text>()
  for Node { point, edges } in traced.nodes {
    if edges.size != 1 { continue }
    apart = Set.of([point])
    closed = Network(closing.apply(traced, plan(traced, snap, apart).joins), apart)
    if not closed.nodes.any(node => node.point == point and node.edges.size == 1) {
      caught.push("{point} at snap {snap} in {as_sketch(tracing)}")
    }
  }

  caught
}

test "in a crowd, an end that's ruled apart stays loose, just where it was" (seed: u64) {
  set_time_limit(120s)
  expect crowds(seed)[..20].flat_map(crowd => caught_ends(crowd, unit)) == []
}

test "an end that's ruled apart stays loose at the finest steps, where rounding shifts the cracks" (
  seed: u64,
) {
  set_time_limit(120s)
  var rng = random.new(seed)
  for _ in 0..20 {
    width = [12, 40, 100][rng.below(3)]
    lines = List.filled_by(rng.between(2, 8), _ => {
      segment(rng.below(width), rng.below(width), rng.below(width), rng.below(width))
    })

    expect caught_ends(separate_strokes(lines), rng.between(1, width / 4)) == []
  }
}

// The test at the finest steps found the first of these.
test "a crack that another join shifts by rounding doesn't catch an end that's ruled apart" {
  lines = [
    segment(3, 9, 4, 1),
    segment(0, 2, 11, 3),
    segment(6, 10, 10, 3),
    segment(6, 0, 8, 0),
    segment(0, 7, 3, 7),
    segment(1, 10, 8, 9),
    segment(1, 2, 3, 6),
  ]
  expect caught_ends(separate_strokes(lines), 3) == []

  tracing = sketch("f 0,0 30,10 0,10 0,0; a 10,10 10,3.333334; b 12,10 12,4.500005")
  found = measure(tracing, unit, Rulings([], [], [Circle { center: at(10, 3), radius: unit }]))
  expect (found.join_count, found.stopped_count, found.islands.size) == (1, 1, 2)
}
