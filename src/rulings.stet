// Reads the owner's rulings, each of which is a circle on the tracing.
import csv
import ./circles { Circle }
import ./geometry { Point, Segment, max_units }
import ./spatial { Index }
import ./tracing { Units, to_steps }

// The cracks in this circle meet at its center. The line is its row's, in the rulings file.
pub data Meet { circle: Circle, line: Int }

// No two of the meets overlap or touch.
pub type Rulings {
  pub readonly is_given: Bool,  // false if there was no rulings file, not even an empty one
  pub readonly meets: List<Meet>,
  pub readonly accepts: List<Circle>,
  pub readonly aparts: List<Circle>,
}

pub const no_rulings = Rulings { is_given: false, meets: [], accepts: [], aparts: [] }

// Each holds the lines that are at fault.
pub type Problem = not_utf8(Int) | missing_column(Text, Int) | unknown(Int) | overlap(Int, Int)

pub Problem is Shown {
  fn text(self) -> Text {
    match self {
      :not_utf8(line) => "this isn't UTF-8 text, on line {line}"
      :missing_column(name, line) => "{name}: there's no column with this name, on line {line}"
      :unknown(line) => "ruling: must be meet, accept, apart or blank, on line {line}"
      :overlap(first, second) =>
        "two meet circles overlap or touch, on line {first} and line {second}"
    }
  }
}

pub fn Rulings.new(
  take meets: List<Meet>,
  take accepts: List<Circle>,
  take aparts: List<Circle>,
) -> Rulings {
  centers = Index(meets.map(meet => Segment.dot(meet.circle.center)))
  for id, Meet { circle, line } in meets {
    // Of two circles that touch, the larger has the other's center within twice its radius.
    for other in centers.near(Segment.dot(circle.center), margin: 2 * circle.radius) {
      if other != id and circle.touches(meets[other].circle) {
        fail Problem.overlap(min(line, meets[other].line), max(line, meets[other].line))
      }
    }
  }

  Rulings { is_given: true, meets, accepts, aparts }
}

type Radius = F64
  where 0 < it <= F64(3 * max_units) and to_steps(it) > 0,
    "must be above 0, once rounded, and at most 3000000"

data Row { x: Units, y: Units, radius: Radius }

Row is csv.Csv

fn Row.circle(self) -> Circle {
  Circle { center: Point { x: to_steps(@x), y: to_steps(@y) }, radius: to_steps(@radius) }
}

fn to_text(bytes: [u8]) -> Str {
  bytes.utf8() else {
    before = bytes.split('\n').list().find_where(line => line.utf8() is none)
      else panic("no character spans two lines")
    fail Problem.not_utf8(before + 1)
  }
}

const padding = ascii_set(" \t")

// The rows are read one by one, since their lines are kept, and an ignored row's numbers aren't
// read.
pub fn parse(bytes: [u8]) -> Rulings {
  var rows = csv.named_reader(to_text(bytes), ',')
  rows.rename_columns(name => name.trim_chars(padding))
  for name in ["ruling", "x", "y", "radius"] {
    if not rows.names.has(name) { fail Problem.missing_column(name, rows.line) }
  }

  var meets = List<Meet>(), accepts = List<Circle>(), aparts = List<Circle>()
  while rows.next() {
    ruling = (rows.get("ruling") else panic("the header was checked")).trim_chars(padding)
    if ruling.is_empty() { continue }
    if ruling is not "meet" | "accept" | "apart" { fail Problem.unknown(rows.line) }

    circle = rows.decode<Row>(csv.RecordOptions { trim_cells: true }).circle()
    if ruling == "meet" {
      meets.push(Meet { circle, line: rows.line })
    } else if ruling == "accept" {
      accepts.push(circle)
    } else {
      aparts.push(circle)
    }
  }

  Rulings(meets, accepts, aparts)
}
