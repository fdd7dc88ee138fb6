import ./sketches { SmallSegment, at, drawing, separate_strokes, sketch }

fn junctions_of(strokes: Str) -> List<Junction> { Network(sketch(strokes)).junctions() }

expect junctions_of("a 0,0 4,4; b 0,4 4,0") == [Junction { point: at(2, 2), branches: 4 }]
expect junctions_of("a 0,0 4,0; b 1,0 1,4") == [Junction { point: at(1, 0), branches: 3 }]
expect junctions_of("a 0,0 4,0 4,4; b 4,4 0,4").is_empty()

test "three cracks through a point that's off the grid make one junction" {
  expect junctions_of("a 0,0 1,1; b 0,1 1,-1; c 1,0 -1,1")
    == [Junction { point: at(0.333333, 0.333333), branches: 6 }]
}

test "an end that's on a slanted crack, to six places, touches it" {
  expect junctions_of("a 0,0 3,1; b 1,0.333333 1,-5").map(junction => junction.branches) == [3]
}

test "a stretch that's traced twice counts once" {
  network = Network(sketch("a 0,0 3,0; a 3,0 0,0; b 2,0 5,0"))
  expect network.length() == 5_000_000.0
  expect network.edges.map(edge => edge.strokes.join("+")) == ["a", "a+b", "b"]
}

test "a segment of no length is ignored" { expect Network(sketch("a 1,1 1,1")).nodes.is_empty() }

test "cracks that are one step apart stay apart" {
  expect Network(sketch("a 0,0 9,0; b 1,0.000001 8,0.000001")).edges.size == 2
}

test "edges meet only at their nodes, however much is rounded" (smalls: List<SmallSegment>) {
  network = Network(separate_strokes(smalls.map(small => small.segment())))
  segments = network.segments()
  for line in segments {
    expect segments.count(other => other == line) == 1
    expect segments.all(other => line.crossing(other) is none)
    expect not network.nodes.any(node => {
      line.side(node.point) == 0 and line.from < node.point < line.to
    })
  }
}

// The network is built again after any join, and that mustn't disturb the rest of it.
test "a network's own edges give the same network" (smalls: List<SmallSegment>) {
  network = Network(separate_strokes(smalls.map(small => small.segment())))
  expect Network(separate_strokes(network.segments())).segments().sorted()
    == network.segments().sorted()
}

test "redrawing part of a network gives what building it anew would" (
  old_lines: List<SmallSegment>,
  new_lines: List<SmallSegment>,
  erased_bits: u8,
) {
  network = Network(separate_strokes(old_lines.map(small => small.segment())))
  drawn = separate_strokes(new_lines.map(small => small.segment())).segments
  var erased = Set<Size>(), all_lines = copy drawn
  for id, (segment, strokes) in drawing(network) {
    if (erased_bits >> (id % 8)) & 1 == 1 {
      erased.add(id)
    } else {
      all_lines.append(strokes.map(stroke => Traced { stroke, segment }))
    }
  }

  (redrawn, anew) = (network.redrawn(erased, drawn), Network(Tracing(all_lines)))
  expect redrawn.nodes == anew.nodes and drawing(redrawn) == drawing(anew)
}
