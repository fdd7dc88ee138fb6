// Reads a tracing, and puts it in a standard form that forgets the order and the direction of its
// segments. Everything else sees only that form.
import csv
import ./geometry { Coordinate, Point, Segment, max_units, steps_per_unit }

pub data Traced { stroke: Text, segment: Segment }

pub Traced is Ordered

pub type Tracing { pub readonly segments: List<Traced> }

fn Traced.undirected(self) -> Traced { Traced { stroke: @stroke, segment: @segment.undirected() } }

pub fn Tracing.new(traced: [Traced]) -> Tracing {
  Tracing { segments: traced.map(item => item.undirected()).sorted() }
}

type Units = F64 where -F64(max_units) <= it <= F64(max_units), "must be from -1000000 to 1000000"
type Label = Text where not it.is_empty(), "can't be blank"

data Row { stroke: Label, x1: Units, y1: Units, x2: Units, y2: Units }

Row is csv.Csv

// A float is precise enough to give the exact step for any number that has six decimal places.
pub fn to_steps(units: F64) -> Coordinate {
  (units * F64(steps_per_unit)).round().to_int() else panic("the range was checked on reading")
}

fn Row.traced(self) -> Traced {
  from = Point { x: to_steps(@x1), y: to_steps(@y1) }
  to = Point { x: to_steps(@x2), y: to_steps(@y2) }
  Traced { stroke: @stroke, segment: Segment { from, to } }
}

pub fn parse(text: Str) -> Tracing {
  rows = csv.decode<Row>(text, ',', csv.RecordOptions { trim_cells: true })
  Tracing(rows.map(row => row.traced()))
}
