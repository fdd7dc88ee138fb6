import ./sketches { at, sketch }
import ./tracing { to_steps }

fn meet(x: F64, y: F64, radius: F64) -> Meet {
  Meet { circle: Circle { center: at(x, y), radius: to_steps(radius) }, line: 2 }
}

fn corrected(strokes: Str, meets: [Meet]) -> Network {
  Network(apply(Network(sketch(strokes)), meets))
}

fn drawing(network: Network) -> List<(Segment, List<Text>)> {
  List.filled_by(network.edges.size, id => (network.segment(id), network.edges[id].strokes))
}

fn is_redrawn(strokes: Str, meets: [Meet], by_hand: Str) -> Bool {
  drawing(corrected(strokes, meets)) == drawing(Network(sketch(by_hand)))
}

test "what's in the circle is erased, and each crack is drawn from the rim with its labels" {
  expect is_redrawn(
    "a -9,3 9,3; b 0,-9 0,-1; twice 0,-9 0,-2; chip 0,0 1,0 0,1 0,0; far 7,7 8,8",
    [meet(0, 0, 5)],
    "a -9,3 -4,3 0,0 4,3 9,3; b 0,-9 0,-5 0,0; twice 0,-9 0,-5 0,0; far 7,7 8,8",
  )
}

test "a crack that stops on the rim is drawn in from outside, and erased from inside" {
  expect is_redrawn(
    "a -9,0 -5,0; b 3,4 9,9; inside 0,-5 0,0; across -3,4 -4,-3; dot 5,0 5,0",
    [meet(0, 0, 5)],
    "a -9,0 -5,0 0,0; b 0,0 3,4 9,9",
  )
}

test "one segment may go through several circles, in any order" {
  (left, right) = (meet(0, 3, 5), meet(11, -3, 5))
  expect is_redrawn(
    "a -9,0 19,0",
    each([left, right], [right, left]),
    "a -9,0 -4,0 0,3 4,0 7,0 11,-3 15,0 19,0",
  )
}

test "a meet needs two different points on its rim" {
  strokes = each(
    "far 7,7 8,8",
    "inside 0,0 1,0 0,1 0,0",
    "a 0,0 9,0",
    "grazing -9,5 9,5",
    "a 0,0 0,5 9,9; b 1,1 0,5 -9,9",
  )
  expect corrected(strokes, [meet(0, 0, 5)]) fails NothingToMeet { line: 2 }
}

test "a crack that grazes the rim is drawn in once, even if a crossing has bent it" {
  height = each(0.1, 0.2, 0.3, 0.4, 0.5, 0.6, 0.7)
  network = corrected("a -5,10 11,-2; b 0,-9 0,0; c 6,{height} 13,1", [meet(0, 0, 5)])
  expect network.junctions().map(junction => junction.branches) == [3, 4]
  expect network.junctions()[0].point == at(3, 4)
}

test "a bend that's less than a step outside the rim still reaches the center" {
  expect is_redrawn(
    "a 9,9 5,0.001 0,0.001; b -9,0 -1,0",
    [meet(0, 0, 5)],
    "a 9,9 5,0.001 0,0; b -9,0 -5,0 0,0",
  )
}

test "rounding a cut doesn't shift a crack off those that meet it outside the circle" {
  strokes = "a 0,0 30,10; b 7,2.333333 7,-5; c 11,3.666667 19,4; d 0,-9 0,-0.5;"
    + "again 13,4.333333 30,10; e 20,9 22,5; f 19,6 23,8"
  network = corrected(strokes, [meet(0, 0, 1.0 + 0.01 * F64(each(0..50)))])
  expect network.junctions() == Network(sketch(strokes)).junctions()
}

test "a stretch that's traced twice, to within rounding, is drawn in once" {
  strokes = "a 0,0 30,10; again 1,0.333333 29,9.666667"
  network = corrected(strokes, [meet(15, 4, 2.0 + 0.01 * F64(each(0..50)))])
  expect network.junctions().is_empty() and network.edges.size == 6
}
