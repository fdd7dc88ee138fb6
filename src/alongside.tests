import ./passing
import ./sketches { at, sketch, unit }

// Returns how the end at the origin lies toward each crack within 1 of it.
pub fn bearings(strokes: Str) -> List<Bearing> {
  network = Network(sketch(strokes))
  end = ends.find(network, unit).first_where(end => end.tip == at(0, 0))
  tail = end?.tail else panic("there's an end at the origin")
  passing.find(network, [tail.tip], [tail], unit).map(crack => bearing(network, crack, tail, unit))
}

pub const rightward = "a -5,0 -1.1,0 -0.5,0 0,0"

test "an end heads toward a crack that it stops short of, or has crossed" {
  crack = each("b 1,-5 1,5", "b -0.9,-5 -0.9,5", "b 0.5,-5 0.5,-0.1 0.6,0.1 0.5,5", "b -4,-3 5,3")
  expect bearings("{rightward}; {crack}") == [:toward]
}

test "an end heads toward a corner, even if the crack goes straight on from there" {
  expect bearings("{rightward}; b 0.5,5 0.5,0 5,0") == [:toward]
}

test "a short spur heads away from the crack that it started on" {
  expect bearings("a -1.1,-0.9 0,0; b -9,-0.9 9,-0.9") == [:away]
}

test "an end is beside a crack that's parallel, or nearly so, or zigzags along" {
  crack = each(
    "b -9,0.3 9,0.3",
    "b -9,2.1 9,-1.5",
    "b -9,0.3 -0.4,0.3 -0.2,0.5 0.1,0.2 0.3,0.5 0.5,0.3 9,0.3",
    "b -9,0.3 0.5,0.3 0.5,-5",
  )
  expect bearings("{rightward}; {crack}") == [:beside]
}

test "an end is beside a crack if just its tail is, after a steep approach" {
  expect bearings("a -3,4 -1.1,0 0,0; b -9,-0.3 9,-0.3") == [:beside]
}

test "an end is beside its own crack in a hairpin, however finely that was traced" {
  expect bearings("a 9,0.5 0.3,0.5 -0.3,0.5 -2.5,0.5 -2.5,0 0,0") == [:beside]
}
