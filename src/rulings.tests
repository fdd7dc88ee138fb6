import ./sketches { Small, at }

const header = "ruling,x,y,radius\n"

fn problem(bytes: [u8]) -> Text {
  _ = parse(bytes) catch e { return "{e}" }
  "accepted"
}

test "columns are found by name, and others are ignored" {
  text =
    "\u{feff}radius,note, y ,x,ruling\r\n1.5,\"two\nlines\",2e-3, -1 , accept \r\n\r\n2,,0,5,meet"
  rulings = parse(text)
  expect rulings.accepts == [Circle { center: at(-1, 0.002), radius: 1_500_000 }]
  expect rulings.meets == [Meet { circle: Circle { center: at(5, 0), radius: 2_000_000 }, line: 5 }]
}

test "a row with a blank ruling is ignored, whatever its numbers are" {
  rulings = parse(header + each("", ",1,1,1", " ,1,1,1", ",,,", ",here,1e9,-1"))
  expect rulings.meets.is_empty() and rulings.accepts.is_empty()
}

test "a radius runs from one step to 3,000,000" {
  rulings = parse(header + "accept,0,0,0.0000006\naccept,-1000000,1000000,3000000")
  expect rulings.accepts.map(circle => circle.radius) == [1, 3_000_000_000_000]

  radius = each("0", "0.0000004", "-1", "3000000.000001", "1e300", "nan")
  expect problem(header + "{each("meet", "accept", "apart")},0,0,{radius}")
    == "radius: must be above 0, once rounded, and at most 3000000, on line 2"
}

test "a bad row is refused, with its line" {
  expect problem(header + ",0,0,1\naccept,1000000.1,0,1")
    == "x: must be from -1000000 to 1000000, on line 3"
  expect problem(header + "meet,0,zero,1") == "y: must be a number, on line 2"
  expect problem(header + "{each("join", "Meet", "Apart")},0,0,1")
    == "ruling: must be meet, accept, apart or blank, on line 2"
  expect problem(header + each("meet,0,0", ",0,0,1,why"))
    == "a row has a different number of cells than the header, on line 2"
  expect problem(concat([header, "meet,0,0,1\n", [u8(0xff)], ",0,0,1\n"]))
    == "this isn't UTF-8 text, on line 3"
}

test "a file without the header is refused, even if it has no rows" {
  expect problem("") == "ruling: there's no column with this name, on line 1"
  expect problem("\nruling,x,y\n") == "radius: there's no column with this name, on line 2"
  expect problem("ruling,x,y,radius,x\n").ends_with("on line 1")
}

test "two meets may come as close as they like, short of touching" {
  expect problem(header + "meet,0,0,1\naccept,0,0,9\nmeet,3,4,3.999999") == "accepted"
  expect problem(header + "meet,0,0,1\naccept,0,0,9\nmeet,{each("3,4,4", "0,0,1", "1,0,3000000")}")
    == "two meet circles overlap or touch, on line 2 and line 4"
}

test "an apart may overlap any circle" {
  rulings = parse(header + "apart,0,0,1\nmeet,0,0,1\naccept,0,0,1\n apart ,0,0,1")
  circle = Circle { center: at(0, 0), radius: 1_000_000 }
  expect rulings.aparts == [circle, circle] and rulings.accepts == [circle]
}

type SmallRadius = Int where 1 <= it <= 12

test "meets are refused if any two overlap, and those two are named" (
  drawn: List<(Small, Small, SmallRadius)>,
) {
  meets = List.filled_by(drawn.size, line => {
    (x, y, radius) = drawn[line]
    Meet { circle: Circle { center: Point { x: 6 * x, y: 8 * y }, radius }, line }
  })

  var overlaps = List<Problem>()
  for second, (x2, y2, r2) in drawn {
    for first, (x1, y1, r1) in drawn[..second] {
      if (6 * (x1 - x2)).pow(2) + (8 * (y1 - y2)).pow(2) <= (r1 + r2).pow(2) {
        overlaps.push(:overlap(first, second))
      }
    }
  }

  _ = Rulings(meets, [], []) catch e {
    expect overlaps.has(e)
    return
  }

  expect overlaps == []
}
