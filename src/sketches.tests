// Helpers for writing shapes in tests.
import ./geometry { Point, Segment, steps_per_unit }
import ./network { Network }
import ./tracing { Traced, Tracing, to_steps }

// One unit of a sketch, in steps. Most tests take it for the snapping distance.
pub const unit = steps_per_unit

// Generated points are this close together, so that they often coincide, line up and round.
pub type Small = Int where -6 <= it <= 6
pub data SmallSegment { x1: Small, y1: Small, x2: Small, y2: Small }

pub fn SmallSegment.segment(self) -> Segment { segment(@x1, @y1, @x2, @y2) }

// The coordinates are in steps.
pub fn segment(x1: Int, y1: Int, x2: Int, y2: Int) -> Segment {
  Segment { from: Point { x: x1, y: y1 }, to: Point { x: x2, y: y2 } }
}

// The coordinates are in units.
pub fn at(x: F64, y: F64) -> Point { Point { x: to_steps(x), y: to_steps(y) } }

fn read_point(text: Str) -> Point {
  (x, some(y)) = text.cut(',') else panic("a point is written x,y")
  at(x.to_float() else panic("x is a number"), y.to_float() else panic("y is a number"))
}

// Reads strokes such as "a 0,0 5,0 5,5; b 1,1 2,2". Each has a label, and then its points in units.
pub fn sketch(strokes: Str) -> Tracing {
  var traced = List<Traced>()
  for stroke in strokes.split(';') {
    words = stroke.words().list()
    for i in 2..words.size {
      line = Segment { from: read_point(words[i - 1]), to: read_point(words[i]) }
      traced.push(Traced { stroke: words[0], segment: line })
    }
  }

  Tracing(traced)
}

pub const header = "stroke,x1,y1,x2,y2\n"

// Writes a sketch as the rows of a tracing file, in the order and the direction that it's drawn.
pub fn as_rows(strokes: Str) -> Text {
  var rows = ""
  for stroke in strokes.split(';') {
    words = stroke.words().list()
    for i in 2..words.size { rows.add("{words[0]},{words[i - 1]},{words[i]}\n") }
  }

  rows
}

pub fn as_csv(strokes: Str) -> Text { header + as_rows(strokes) }

// Makes each segment a stroke of its own.
pub fn separate_strokes(segments: [Segment]) -> Tracing {
  Tracing(List.filled_by(segments.size, i => Traced { stroke: "s{i}", segment: segments[i] }))
}

// Returns each edge with its labels, so that two networks can be compared.
pub fn drawing(network: Network) -> List<(Segment, List<Text>)> {
  List.filled_by(network.edges.size, id => (network.segment(id), network.edges[id].strokes))
}
