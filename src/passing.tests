import ./ends
import ./geometry { steps_per_unit }
import ./sketches { at, sketch }

// Returns how the end at the origin lies toward each crack within 1 of it.
fn bearings(strokes: Str) -> List<Bearing> {
  network = Network(sketch(strokes))
  end = ends.find(network, steps_per_unit).first_where(end => end.tip == at(0, 0))
  tail = end?.tail else panic("there's an end at the origin")
  find(network, [tail.tip], [tail], steps_per_unit)
    .map(crack => crack.bearing(network, tail, steps_per_unit))
}

const rightward = "a -5,0 -1.1,0 -0.5,0 0,0"

expect bearings(rightward).is_empty()
expect bearings("{rightward}; b 1.000001,-5 1.000001,5").is_empty()

test "an end heads toward a crack that it stops short of, or has crossed" {
  crack = each("b 1,-5 1,5", "b -0.9,-5 -0.9,5", "b 0.5,-5 0.5,-0.1 0.6,0.1 0.5,5", "b -4,-3 5,3")
  expect bearings("{rightward}; {crack}") == [:toward]
}

test "an end heads toward a corner, even if the crack goes straight on from there" {
  expect bearings("{rightward}; b 0.5,5 0.5,0 5,0") == [:toward]
}

test "an end is beside a crack that's parallel, or nearly so, or zigzags along" {
  crack = each(
    "b -9,0.3 9,0.3",
    "b -9,2.1 9,-1.5",
    "b -9,0.3 -0.4,0.3 -0.2,0.5 0.1,0.2 0.3,0.5 0.5,0.3 9,0.3",
    "b -9,0.3 0.5,0.3 0.5,-5",
  )
  expect bearings("{rightward}; {crack}") == [:beside]
}

test "a short spur heads away from the crack that it started on" {
  expect bearings("a -1.1,-0.9 0,0; b -9,-0.9 9,-0.9") == [:away]
}

test "two cracks that only meet out of reach are two cracks" {
  expect bearings("{rightward}; b -3,4.2 1.2,0 -3,-4.2") == [:toward, :toward]
  expect bearings("{rightward}; b -3,3.9 0.9,0 -3,-3.9") == [:toward]
}

test "a crack that curls back to itself is near its own end" {
  expect bearings("a 0.5,-5 0.5,5 -5,5 -5,0 0,0") == [:toward]
}

test "a crack that wobbles out of reach and back is one crack" {
  crack = "b 0.4,-5 0.4,-0.9 0.6,-0.85 0.4,-0.7 0.4,5"
  expect bearings("{rightward}; {crack}") == [:toward]
}

test "an end's own crack isn't another, where it wobbles back into reach" {
  expect bearings("a -5,0 -0.9,0.2 -1.05,0 0,0").is_empty()
}

test "an end is beside a crack if just its tail is, after a steep approach" {
  expect bearings("a -3,4 -1.1,0 0,0; b -9,-0.3 9,-0.3") == [:beside]
}

test "an end is beside its own crack in a hairpin, however finely that was traced" {
  expect bearings("a 9,0.5 0.3,0.5 -0.3,0.5 -2.5,0.5 -2.5,0 0,0") == [:beside]
}
