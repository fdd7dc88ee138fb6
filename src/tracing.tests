import ./sketches { header, segment }

fn problem(text: Str) -> Text {
  _ = parse(text) catch e { return "{e}" }
  "accepted"
}

test "columns are found by name, and others are ignored" {
  text = "y2,x2,note,y1,x1,stroke\r\n4, 3 ,faint,2e-3,-1.5,\"sky, left\"\r\n\r\n"
  expect parse(text).segments
    == [Traced { stroke: "sky, left", segment: segment(-1_500_000, 2000, 3_000_000, 4_000_000) }]
}

test "coordinates are rounded to six places" {
  expect parse(header + "a,0.0000004,0.0000006,999999.999999,-1000000").segments[0].segment
    == segment(0, 1, 999_999_999_999, -1_000_000_000_000)
}

test "order and direction are forgotten" {
  expect parse(header + "a,0,0,1,1\nb,5,5,2,2").segments
    == parse(header + "b,2,2,5,5\na,1,1,0,0").segments
}

expect parse(header).segments.is_empty()

test "a bad row is refused, with its line" {
  expect problem(header + "a,0,0,1,1\na,0,0,1000000.1,1")
    == "x2: must be from -1000000 to 1000000, on line 3"
  expect problem(header + "a,0,nan,1,1") == "y1: must be from -1000000 to 1000000, on line 2"
  expect problem(header + "a,0,zero,1,1") == "y1: must be a number, on line 2"
  expect problem(header + ",0,0,1,1") == "stroke: can't be blank, on line 2"
  expect problem(header + each("a,0,0,1", "a,0,0,1,1,5"))
    == "a row has a different number of cells than the header, on line 2"
}

test "a file without the header is refused" {
  expect problem("stroke,x1,y1,x2\na,0,0,1") == "y2: there's no column with this name, on line 1"
  expect problem("") == "stroke: there's no column with this name, on line 1"
  expect problem("a,1,2,3,4\n")
    == "stroke: there's no column with this name (no field matches 'a' or '1' or '2' or some more), on line 1"
}
