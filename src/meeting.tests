import ./ends
import ./network { Network }
import ./sketches { at, sketch, unit }

// Tries to bring together all the ends near the origin, with a snapping distance of 1.
fn meet(strokes: Str) -> Meeting {
  found = ends.find(Network(sketch(strokes)), unit)
  near = found.filter(end => end.tip.is_within(2 * unit, at(0, 0)))
  Meeting(near.filter_map(end => end.tail), unit)
}

test "two ends may meet head on, at a corner, overlapping or crossed" {
  other = each("b 5,0 1,0", "b 0.3,5 0.3,0.3", "b 5,0.2 -0.6,0.2", "b -0.9,5 -0.9,-0.9")
  expect meet("a -5,0 0,0; {other}").tails.size == 2
}

expect meet("a -5,0 -0.4,0; b 5,5 0.2,0.2; c 5,-5 0.2,-0.2").tails.size == 3

test "ends that are linked only through a third are a chain" {
  expect meet("a -5,0 -0.8,0; b 0,5 0,0; c 5,0 0.8,0") fails :chain
}

test "ends that point the same way are side by side, even if they're staggered or converge" {
  other = each("b -5,0.2 0,0.2", "b -5,0.2 0.9,0.2", "b -5,2.5 0,0.1")
  expect meet("a -5,0 0,0; {other}") fails :side_by_side
}

test "ends that converge more steeply may meet" {
  expect meet("a -5,0 0,0; b -5,2.6 0,0.1").tails.size == 2
}

test "the prongs of a fork don't meet" {
  expect meet("a -5,0 -1.2,0 0,0.45; b -1.2,0 0,-0.45") fails :side_by_side
}
