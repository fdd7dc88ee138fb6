// Reads a tracing, and puts it in a standard form that forgets the order and the direction of its
// segments. Everything else sees only that form.
import csv
import ./geometry { Point, Segment, max_units, steps_per_unit }

pub data Traced { stroke: Text, segment: Segment }

pub Traced is Ordered

pub type Tracing { pub readonly segments: List<Traced> }

fn Traced.undirected(self) -> Traced { Traced { stroke: @stroke, segment: @segment.undirected() } }

pub fn Tracing.new(traced: [Traced]) -> Tracing {
  // No segment is lost, and none is made up.
  claim every given in traced {
    any item in result.segments { is_same_line(item, given) }
  }

  claim every item in result.segments {
    any given in traced { is_same_line(item, given) }
  }

  Tracing { segments: traced.map(item => item.undirected()).sorted() }
}

// Returns true if the two are one segment of one stroke, in either direction.
pub spec fn is_same_line(a: Traced, b: Traced) -> Bool {
  (p, q) = (a.segment, b.segment)
  a.stroke == b.stroke
    and ((p.from == q.from and p.to == q.to) or (p.from == q.to and p.to == q.from))
}

// Reversing any of the segments, and then shuffling them all, gives the very same tracing.
pub proof fn order_is_forgotten(original: [Traced], reversed: [Traced], shuffled: [Traced]) {
  require reversed.size == original.size
  require every i in 0..original.size { is_same_line(original[i], reversed[i]) }
  require is_permutation(shuffled, reversed)
  claim identical(Tracing(shuffled), Tracing(original))

  spec (a, b) = (shuffled.map(item => item.undirected()), original.map(item => item.undirected()))
  prove every i in 0..original.size {
    identical(original[i].undirected(), reversed[i].undirected())
  }

  prove identical(reversed.map(item => item.undirected()), b)
  permutation_map(shuffled, reversed, item => item.undirected())
  prove is_permutation(a, b)
  prove is_permutation(Tracing(shuffled).segments, a)
  prove is_permutation(Tracing(original).segments, b)
  prove is_permutation(Tracing(shuffled).segments, Tracing(original).segments)
  permutation_sorted(Tracing(shuffled).segments, Tracing(original).segments, (x, y) => x < y)
}

pub type Units = F64
  where -F64(max_units) <= it <= F64(max_units), "must be from -1000000 to 1000000"

type Label = Text where not it.is_empty(), "can't be blank"

data Row { stroke: Label, x1: Units, y1: Units, x2: Units, y2: Units }

Row is csv.Csv

// A float is precise enough to give the exact step for any number that has six decimal places.
pub fn to_steps(units: F64) -> Int {
  (units * F64(steps_per_unit)).round().to_int() else panic("the range was checked on reading")
}

fn Row.traced(self) -> Traced {
  from = Point { x: to_steps(@x1), y: to_steps(@y1) }
  to = Point { x: to_steps(@x2), y: to_steps(@y2) }
  Traced { stroke: @stroke, segment: Segment { from, to } }
}

pub fn parse(text: Str) -> Tracing {
  rows = csv.decode<Row>(text, ',', csv.RecordOptions { trim_cells: true })
  Tracing(rows.map(row => row.traced()))
}
