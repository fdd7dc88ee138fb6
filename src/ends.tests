import ./sketches { at, sketch, unit }

// The snapping distance is 1 in all of these.
pub fn ends_of(strokes: Str) -> List<End> { find(Network(sketch(strokes)), unit) }

fn tail_at(x: F64, y: F64, strokes: Str) -> Tail? {
  end = ends_of(strokes).first_where(end => end.tip == at(x, y)) else panic("there's no such end")
  end.tail
}

expect ends_of("a 0,0 5,0; b 5,0 5,5; c 2,0 2,3").map(end => end.tip)
  == [at(0, 0), at(2, 3), at(5, 5)]

test "a tail goes back by the snapping distance, however finely it was traced" {
  expect tail_at(5, 0, each("a 0,0 5,0", "a 0,0 3.9,0 4.3,0 4.9,0 5,0"))?.cut == at(4, 0)
}

test "a tail follows its stroke across another crack, or across itself" {
  strokes = each("a 0,0 5,0; b 4.5,-3 4.5,3", "a 4.5,-3 4.5,3 0,0 5,0")
  tail = tail_at(5, 0, strokes) else panic("it has a tail")
  expect tail.cut == at(4, 0) and tail.crossings.size == 1
}

test "a tail doesn't choose between two ways on that are just as straight" {
  expect tail_at(0, 0, "a 0,0 0.5,0 5,1; a 0.5,0 5,-1") is none
}

test "a speck or a short spur has no tail" {
  strokes = each("a 0,0 0,0.5", "a 0,0 0,0.5; b -3,0 3,0", "a 0,0 0,0.5; a -3,0 3,0")
  expect tail_at(0, 0.5, strokes) is none
}

test "a tail that runs into a tiny loop stops" {
  expect tail_at(0, 0, "a 0,0 0.2,0 0.6,0 0.6,0.2 0.1,0.01 0.2,0") is none
}

test "the two tails of a short crack don't overlap" {
  expect tail_at(0, 0, "a 0,0 1.5,0")?.cut == at(0.5, 0)
}
