import ./closing { apply }
import ./ends
import ./sketches { at, sketch, unit }

// Joins the ends that have these tips, with a snapping distance of 1.
fn join(network: Network, tips: [Point], hub: Hub) -> Join {
  found = ends.find(network, unit).filter(end => tips.has(end.tip))
  Join(network, Meeting(found.filter_map(end => end.tail), unit), hub)
}

test "a join redraws the tails and nothing else" {
  network = Network(sketch("a -5,0 -0.5,0 0,0; b 0.4,0.2 5,0.2"))
  joined = join(network, [at(0, 0), at(0.4, 0.2)], Hub { point: at(0.2, 0.1) })
  expect apply(network, [joined]).segments
    == sketch("a -5,0 -1,0 0.2,0.1; b 0.2,0.1 1.4,0.2 5,0.2").segments
}

test "both ends of one segment can be joined, and so can its middle" {
  network = Network(sketch("a 0,0 9,0; b 5,0.5 5,5"))
  joins: List<Join> = [
    join(network, [at(0, 0)], Hub { point: at(-0.5, 0) }),
    join(network, [at(9, 0)], Hub { point: at(8.5, 0) }),
    join(network, [at(5, 0.5)], Hub { point: at(5, 0), edge: 0 }),
  ]
  expect find_conflicts(network, joins).is_empty()
  expect apply(network, joins).segments
    == sketch("a -0.5,0 1,0 5,0 8,0 8.5,0; b 5,0 5,1.5 5,5").segments
}

test "a hub has to be within the snapping distance" {
  network = Network(sketch("a -5,0 0,0"))
  expect join(network, [at(0, 0)], Hub { point: at(1, 0) }).hub.point == at(1, 0)
  expect join(network, [at(0, 0)], Hub { point: at(1.000001, 0) }) fails :out_of_reach
}

test "a spoke can't double back" {
  network = Network(sketch("a -1.5,0 0,0"))
  expect join(network, [at(0, 0)], Hub { point: at(-0.7, 0.3) }) fails :out_of_reach
}

test "a spoke can't cross or graze another crack" {
  network = Network(sketch("a -5,0 0,0; " + each("b 0.2,-5 0.2,5", "b 0.2,0 0.2,5")))
  expect join(network, [at(0, 0)], Hub { point: at(0.5, 0) }) fails :blocked
}

test "a join onto a tail conflicts with a join that redraws that tail" {
  network = Network(sketch("a -5,0 0,0; b -0.8,0.9 -0.8,5"))
  joins: List<Join> = [
    join(network, [at(0, 0)], Hub { point: at(0.5, 0.5) }),
    join(network, [at(-0.8, 0.9)], Hub { point: at(-0.8, 0), edge: 0 }),
    join(network, [at(-5, 0)], Hub { point: at(-5.5, 0) }),
  ]
  expect find_conflicts(network, joins) == Set.of([Size(0), 1])
}

test "a spoke can't graze a crack that stops one step past the cut" {
  network = Network(sketch("a -5,0 0,0; b -0.999999,0 -0.999999,5"))
  expect join(network, [at(0, 0)], Hub { point: at(0.5, 0) }) fails :blocked
}
