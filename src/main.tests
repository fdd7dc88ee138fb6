// These tests run the real main on a simulated machine.
import server/scenarios { CommandResult, run_command, write_file }
import ./sketches { as_csv, as_rows, header }

const rulings_header = "ruling,x,y,radius\n"

const panel: Str = embed "../examples/panel.csv"
const panel_report: Str = embed "../examples/panel.txt"

const frame = "f 0,0 20,0 20,10 0,10 0,0"

// A crack that stops just short of cutting the frame in two.
const short_divider = "{frame}; a 10,0 10,9.5"

// Two ends that stop short of one point, from opposite sides, and are out of each other's reach.
const chain = "{frame}; u 0,5 20,5; a 10,0 10,4.3; b 10,10 10,5.7"

// From left to right, these are a chain, a close corner, a small island and an end that heads away.
const four_places = "u -9,0 9,0; a 0,9 0,0.7; b 0,-9 0,-0.7;"
  + "v 11,0 29,0; c 15,9 20,0.4; d 25,9 20,0.4;"
  + "p 31,0 49,0; q 40,-9 40,9; r 31,-8.7 49,9.3;"
  + "w 51,0 69,0; e 56,-4 60.9,0.9"

// The corner of `c` and `d` is close to `u`, which ends in its reach.
const end_by_a_corner = "f -9,0 -9,9 9,9 9,0; u -9,0 0.6,0; c -5,9 0,0.4; d 5,9 0,0.4"

fn with_tool(scene: fn()) { scenarios.run(main, autostart: false, scene) }

// Runs the command on a sketch, at a scale of 1.
fn run_on(strokes: Str, options: Str = "--snap 1") -> CommandResult {
  run_command("- --scale 1 {options}", input: as_csv(strokes))
}

// Runs it with a rulings file that has these rows.
fn run_ruled(strokes: Str, rows: Str, options: Str = "--snap 1") -> CommandResult {
  write_file("r.csv", rulings_header + rows)
  run_on(strokes, "--rulings r.csv {options}")
}

test "the example in the README" with scenarios {
  with_tool(() => {
    expect run_command("- --scale 0.5 --snap 1", input: panel)
      == CommandResult { stdout: panel_report }
  })
}

test "a file and standard input give the same report" with scenarios {
  input = as_csv("a 0,0 4,0; b 1.5,-1 1.5,1; c 3,0 3,1 1.5,1")
  expected = """
    Crack length: 4.250 mm (4.250 mm as traced)
    Junctions: 2 (1 with 3 branches, 1 with 4 branches)
    Islands: 1 (0.375000 mm² in all)
    Joins made: 0
    Places left open: 0

    Junctions
      (1.5, 0): 4 branches
      (3, 0): 3 branches

    Islands
      (1.5, 0) to (3, 1): 0.375000 mm²

    """
  with_tool(() => {
    write_file("in.csv", input)
    expect run_command("in.csv --scale 0.5 --snap 0") == CommandResult { stdout: expected }
    expect run_command("- --scale 0.5 --snap 0", input: input) == CommandResult { stdout: expected }
  })
}

test "the report says what was joined, and where ends were left open" with scenarios {
  strokes = "a 0,0 10,0 10,10 0,10 0,0.4; b 3,3 7,3; c 3,3.2 7,3.2"
  expected = """
    Crack length: 96.000 mm (95.200 mm as traced)
    Junctions: 0
    Islands: 1 (400.000000 mm² in all)
    Joins made: 1
    Places left open: 2

    Islands
      (0, 0) to (10, 10): 400.000000 mm²

    Left open
      cracks run side by side:
        (3, 3): end of b
        (3, 3.2): end of c
      cracks run side by side:
        (7, 3): end of b
        (7, 3.2): end of c

    """
  with_tool(() => {
    expect run_command("- --scale 2 --snap 1", input: as_csv(strokes))
      == CommandResult { stdout: expected }
  })
}

test "every open place is listed with all its ends, by x and then y" with scenarios {
  strokes = "a 45,0 40.8,0; b 40,5 40,0; c 35,0 39.2,0; u -9,20 9,20; v -4,16 0.9,20.9; w -9,0 9,0;"
    + "x 0.9,0.2 7,0.2"
  expected = """
    Left open
      cracks run side by side:
        (0.9, 0.2): end of x
      an end is near a crack, but heading away from it:
        (0.9, 20.9): end of v
      cracks run side by side:
        (7, 0.2): end of x
      a chain of near neighbors:
        (39.2, 0): end of c
        (40, 0): end of b
        (40.8, 0): end of a

    """
  with_tool(() => {
    report = run_on(strokes).stdout
    expect report.contains("Places left open: 4\n") and report.ends_with(expected)
  })
}

test "two strokes that end together, just short of a crack, are reported" with scenarios {
  strokes = "{frame}; a 5,10 10,0.4; b 15,10 10,0.4"
  expected = """
    Crack length: 81.648 mm (81.648 mm as traced)
    Junctions: 2 (2 with 3 branches)
    Islands: 2 (200.000000 mm² in all)
    Joins made: 0
    Places left open: 1

    Junctions
      (5, 10): 3 branches
      (15, 10): 3 branches

    Islands
      (0, 0) to (20, 10): 152.000000 mm²
      (5, 0.4) to (15, 10): 48.000000 mm²

    Left open
      a corner is close to another crack:
        (10, 0.4): end of a and b

    """
  with_tool(() => { expect run_on(strokes) == CommandResult { stdout: expected } })
}

test "two corners that nearly touch are a place each" with scenarios {
  strokes = "b -9,9 0,0.5; a 9,9 0,0.5; e -9,-9 0,-0.5; d 9,-9 0,-0.5; c 0,-9 0,-0.5"
  expected = """
    Crack length: 58.018 mm (58.018 mm as traced)
    Junctions: 1 (1 with 3 branches)
    Islands: 0
    Joins made: 0
    Places left open: 2

    Junctions
      (0, -0.5): 3 branches

    Left open
      a corner is close to another crack:
        (0, -0.5): end of c and d and e
      a corner is close to another crack:
        (0, 0.5): end of a and b

    """
  with_tool(() => { expect run_on(strokes) == CommandResult { stdout: expected } })
}

test "a bend in one stroke, a straight seam, a far crack and a loose end make no place"
    with scenarios {
  strokes = "u -9,0 60,0; v -5,9 0,0.4 5,9; a 10,9 14,0.6 20,0.6; b 20,0.6 26,0.6 30,9;"
    + "c 35,9 40,1.01; d 45,9 40,1.01; e -9,29 0,20; f 9,29 0,20; g 0,11 0,19.5"
  expected = """
    Crack length: 172.810 mm (172.310 mm as traced)
    Junctions: 1 (1 with 3 branches)
    Islands: 0
    Joins made: 1
    Places left open: 0

    Junctions
      (0, 20): 3 branches

    """
  with_tool(() => { expect run_on(strokes) == CommandResult { stdout: expected } })
}

test "the sliver between three cracks through one point is reported" with scenarios {
  strokes = "a -9,0 9,0; b 0,-9 0,9; c -9,-8.7 9,9.3"
  expected = """
    Crack length: 61.456 mm (61.456 mm as traced)
    Junctions: 3 (3 with 4 branches)
    Islands: 1 (0.045000 mm² in all)
    Joins made: 0
    Places left open: 1

    Junctions
      (-0.3, 0): 4 branches
      (0, 0): 4 branches
      (0, 0.3): 4 branches

    Islands
      (-0.3, 0) to (0, 0.3): 0.045000 mm²

    Left open
      an island is so small that it may be a slip:
        (-0.3, 0) to (0, 0.3): 0.045000 mm²

    """
  with_tool(() => { expect run_on(strokes) == CommandResult { stdout: expected } })
}

test "small islands go by the units of the tracing, and are sorted with the other places"
    with scenarios {
  strokes = "u 0,0 20,0; a 6,9.5 10,-0.5; b 14,9.5 10,-0.5; p 0,20 1,20 1,21 0,21 0,20;"
    + "q 20,20 21,20 21,21.01 20,21.01 20,20; s 5,30 15,30; t 5,30.4 15,30.4"
  expected = """
    Crack length: 695.607 mm (695.607 mm as traced)
    Junctions: 2 (2 with 4 branches)
    Islands: 3 (211.000000 mm² in all)
    Joins made: 0
    Places left open: 4

    Junctions
      (9.8, 0): 4 branches
      (10.2, 0): 4 branches

    Islands
      (20, 20) to (21, 21.01): 101.000000 mm²
      (0, 20) to (1, 21): 100.000000 mm²
      (9.8, -0.5) to (10.2, 0): 10.000000 mm²

    Left open
      an island is so small that it may be a slip:
        (0, 20) to (1, 21): 100.000000 mm²
      cracks run side by side:
        (5, 30): end of s
        (5, 30.4): end of t
      an island is so small that it may be a slip:
        (9.8, -0.5) to (10.2, 0): 10.000000 mm²
      cracks run side by side:
        (15, 30): end of s
        (15, 30.4): end of t

    """
  with_tool(() => {
    expect run_command("- --scale 10 --snap 1", input: as_csv(strokes))
      == CommandResult { stdout: expected }
  })
}

test "with no snapping distance, no corner and no island is reported" with scenarios {
  strokes = "a -9,0 9,0; b 0,-9 0,9; c -9,-8.7 9,9.3; u 20,0 40,0; d 25,10 30,0.4; e 35,10 30,0.4"
  expected = """
    Crack length: 103.104 mm (103.104 mm as traced)
    Junctions: 3 (3 with 4 branches)
    Islands: 1 (0.045000 mm² in all)
    Joins made: 0
    Places left open: 0

    Junctions
      (-0.3, 0): 4 branches
      (0, 0): 4 branches
      (0, 0.3): 4 branches

    Islands
      (-0.3, 0) to (0, 0.3): 0.045000 mm²

    """
  with_tool(() => {
    expect run_on(strokes, "--snap 0") == CommandResult { stdout: expected }
  })
}

test "an end stays off a crack that it crossed, and now runs beside" with scenarios {
  strokes = "u -9,0 9,0; a -8,-3 -0.8,0.6 0,0.1"
  expected = """
    Crack length: 26.993 mm (26.993 mm as traced)
    Junctions: 1 (1 with 4 branches)
    Islands: 0
    Joins made: 0
    Places left open: 1

    Junctions
      (-2, 0): 4 branches

    Left open
      cracks run side by side:
        (0, 0.1): end of a

    """
  with_tool(() => { expect run_on(strokes) == CommandResult { stdout: expected } })
}

test "two ends that are drawing apart stay open" with scenarios {
  strokes = "a 0,-9 0,0 1.6,0.5; b 0,9 0,0 1.3,-0.3"
  expected = """
    Crack length: 21.010 mm (21.010 mm as traced)
    Junctions: 1 (1 with 4 branches)
    Islands: 0
    Joins made: 0
    Places left open: 1

    Junctions
      (0, 0): 4 branches

    Left open
      cracks run side by side:
        (1.3, -0.3): end of b
        (1.6, 0.5): end of a

    """
  with_tool(() => { expect run_on(strokes) == CommandResult { stdout: expected } })
}

test "a label can't break the report's lines or control the terminal" with scenarios {
  input = header + "\"x\ny\u{1b}[2J\",0,0,9,0\nb,-9,0.2,19,0.2\n"
  with_tool(() => {
    report = run_command("- --scale 1 --snap 1", input: input).stdout
    expect report.contains("(0, 0): end of x")
    expect not report.contains("x\n") and not report.contains("\u{1b}")
  })
}

test "an empty tracing measures nothing" with scenarios {
  with_tool(() => {
    expect run_command("- --scale 1 --snap 1", input: header).stdout.lines() == [
      "Crack length: 0.000 mm (0.000 mm as traced)",
      "Junctions: 0",
      "Islands: 0",
      "Joins made: 0",
      "Places left open: 0",
    ]
  })
}

test "a bad tracing exits with 1, and prints no report" with scenarios {
  with_tool(() => {
    expect run_command("- --scale 1 --snap 1", input: header + "a,0,0,1,1\na,0,x,1,1\n")
      == CommandResult { exit_code: 1, stderr: "craquelure: y1: must be a number, on line 3\n" }

    write_file("photo", [u8(0xff), 0xd8])
    expect run_command("photo --scale 1 --snap 1")
      == CommandResult { exit_code: 1, stderr: "craquelure: the tracing isn't UTF-8 text\n" }
  })
}

test "a missing file exits with 2" with scenarios {
  with_tool(() => {
    expect run_command("x --scale 1 --snap 1")
      == CommandResult { exit_code: 2, stderr: "craquelure: \"x\": no such file or folder\n" }
  })
}

test "a missing or impossible scale exits with 2" with scenarios {
  option = each("", "--scale 0", "--scale -1", "--scale nan", "--scale 1e7", "--scale big")
  with_tool(() => {
    outcome = run_command("- --snap 1 {option}", input: header)
    expect outcome.exit_code == 2 and outcome.stdout == "" and outcome.stderr.contains("--scale")
  })
}

test "a missing or impossible snapping distance exits with 2" with scenarios {
  option = each("", "--snap -1", "--snap nan", "--snap 1000001")
  with_tool(() => {
    outcome = run_command("- --scale 1 {option}", input: header)
    expect outcome.exit_code == 2 and outcome.stdout == "" and outcome.stderr.contains("--snap")
  })
}

test "the worksheet has a circle and a reason for each open place" with scenarios {
  expected = """
    ruling,x,y,radius,reason
    ,0,0,1.7,a chain of near neighbors
    ,20,0.4,1,a corner is close to another crack
    ,39.85,0.15,1.212133,an island is so small that it may be a slip
    ,60.9,0.9,1,\"an end is near a crack, but heading away from it\"

    """
  with_tool(() => {
    expect run_on(four_places, "--snap 1 --worksheet") == CommandResult { stdout: expected }
  })
}

test "with no place open, the worksheet is just its header" with scenarios {
  with_tool(() => {
    expect run_command("- --scale 1 --snap 0 --worksheet", input: panel)
      == CommandResult { stdout: "ruling,x,y,radius,reason\n" }
  })
}

test "a meet gathers a chain into one junction" with scenarios {
  rows = "meet,10,5,1.7\n"
  expected = """
    Crack length: 90.000 mm (88.600 mm as traced)
    Junctions: 5 (4 with 3 branches, 1 with 4 branches)
    Islands: 4 (200.000000 mm² in all)
    Joins made: 0
    Meetings ruled: 1
    Places left open: 0
    Places accepted: 0

    Junctions
      (0, 5): 3 branches
      (10, 0): 3 branches
      (10, 5): 4 branches
      (10, 10): 3 branches
      (20, 5): 3 branches

    Islands
      (0, 0) to (10, 5): 50.000000 mm²
      (0, 5) to (10, 10): 50.000000 mm²
      (10, 0) to (20, 5): 50.000000 mm²
      (10, 5) to (20, 10): 50.000000 mm²

    """
  with_tool(() => {
    expect run_ruled(chain, rows) == CommandResult { stdout: expected }
  })
}

test "meets gather a sliver and a corner, and only the snapping counts as joins" with scenarios {
  strokes = "a -9,0 9,0; b 0,-9 0,9; c -9,-8 8,9; v 20,0 40,0; d 24,11 30,3; e 36,11 30,3;"
    + "g 38,9 38,0.5"
  rulings = """
    x,y,radius,note,ruling
    30,0,3,\"seen in raking light, twice\",meet
    1,1,9,not looked at yet,
    0,0,5,one crossing,meet

    """
  expected = """
    Crack length: 56.071 mm (54.271 mm as traced)
    Junctions: 4 (3 with 3 branches, 1 with 6 branches)
    Islands: 0
    Joins made: 1
    Meetings ruled: 2
    Places left open: 0
    Places accepted: 0

    Junctions
      (0, 0): 6 branches
      (30, 0): 3 branches
      (30, 3): 3 branches
      (38, 0): 3 branches

    """
  with_tool(() => {
    write_file("r.csv", rulings)
    expect run_command("- --scale 0.5 --snap 1 --rulings r.csv", input: as_csv(strokes))
      == CommandResult { stdout: expected }
  })
}

test "a place is accepted if one circle holds all of it, and is counted once" with scenarios {
  input = panel + as_rows("chip 30,15 31,15 30,16 30,15")
  rows = """
    accept,25,10.2,0.2
    accept,35,10,0.3
    accept,35,10.4,0.3
    accept,30.5,15.5,1
    accept,25,10,2
    accept,100,100,1

    """
  expected = """
    Crack length: 97.887 mm (97.587 mm as traced)
    Junctions: 2 (2 with 3 branches)
    Islands: 4 (200.000000 mm² in all)
    Joins made: 3
    Meetings ruled: 0
    Places left open: 1
    Places accepted: 2

    Junctions
      (20, 0): 3 branches
      (20, 20): 3 branches

    Islands
      (20, 0) to (40, 20): 99.875000 mm²
      (0, 0) to (20, 20): 87.500000 mm²
      (5, 5) to (15, 15): 12.500000 mm²
      (30, 15) to (31, 16): 0.125000 mm²

    Left open
      cracks run side by side:
        (35, 10): end of twin-1
        (35, 10.4): end of twin-2

    """
  with_tool(() => {
    write_file("r.csv", rulings_header + rows)
    expect run_command("- --scale 0.5 --snap 1 --rulings r.csv", input: input)
      == CommandResult { stdout: expected }
  })
}

test "meets are drawn with no snapping distance too" with scenarios {
  strokes = "a 0,3 16,3; b 0,-3 16,-3; c 25,0 40,0; u 50,0 70,0; d 60,9 60,3; s 19,1 21,1"
  rows = "meet,20,0,5\nmeet,60,2,2\n"
  expected = """
    Crack length: 91.000 mm (75.000 mm as traced)
    Junctions: 2 (2 with 3 branches)
    Islands: 0
    Joins made: 0
    Meetings ruled: 2
    Places left open: 0
    Places accepted: 0

    Junctions
      (20, 0): 3 branches
      (60, 0): 3 branches

    """
  with_tool(() => {
    expect run_ruled(strokes, rows, "--snap 0") == CommandResult { stdout: expected }
  })
}

test "the worksheet leaves out the places that the rulings have settled" with scenarios {
  rows = "meet,0,0,1.7\naccept,39.85,0.15,1.212133\naccept,0,0,3\n"
  expected = """
    ruling,x,y,radius,reason
    ,20,0.4,1,a corner is close to another crack
    ,60.9,0.9,1,\"an end is near a crack, but heading away from it\"

    """
  with_tool(() => {
    expect run_ruled(four_places, rows, "--snap 1 --worksheet")
      == CommandResult { stdout: expected }
  })
}

test "bad rulings exit with 1 and give their lines, and nothing is printed" with scenarios {
  (rows, message) = each(
    (
      "meet,10,5,2\naccept,10,5,2\nmeet,13,5,1\n",
      "two meet circles overlap or touch, on line 2 and line 4",
    ),
    (
      "meet,10,5,0.5\nmeet,10,2,0.5\nmeet,10,5.7,0.1\n",
      "a meet has fewer than two points on its rim to draw from, on line 4",
    ),
    ("join,10,5,2\n", "ruling: must be meet, accept, apart or blank, on line 2"),
    ("accept,10,five,2\n", "y: must be a number, on line 2"),
    ("accept,10,5\n", "a row has a different number of cells than the header, on line 2"),
  )
  output = each("", "--worksheet")
  with_tool(() => {
    expect run_ruled(chain, rows, "--snap 1 {output}")
      == CommandResult { exit_code: 1, stderr: "craquelure: bad rulings: {message}\n" }
  })
}

test "a missing rulings file exits with 2" with scenarios {
  with_tool(() => {
    expect run_on(chain, "--snap 1 --rulings r.csv") == CommandResult {
      exit_code: 2,
      stderr: "craquelure: can't read the rulings: \"r.csv\": no such file or folder\n",
    }
  })
}

test "a worksheet that isn't filled in only adds two lines to the summary" with scenarios {
  with_tool(() => {
    write_file("t.csv", panel)
    sheet = run_command("t.csv --scale 0.5 --snap 1 --worksheet").stdout
    counts = "Meetings ruled: 0\nPlaces left open: 2\nPlaces accepted: 0\n"
    expect run_command("t.csv --scale 0.5 --snap 1 --rulings -", input: sheet)
      == CommandResult { stdout: panel_report.replace("Places left open: 2\n", counts) }
  })
}

test "the tracing and the rulings can't both come from standard input" with scenarios {
  with_tool(() => {
    outcome = run_on(chain, "--snap 1 --rulings -")
    expect outcome.exit_code == 2 and outcome.stdout == "" and outcome.stderr.contains("--rulings")
  })
}

test "an apart keeps a crack from cutting an island in two" with scenarios {
  rows = "apart,10,9.5,0.2\n"
  expected = """
    Crack length: 69.500 mm (69.500 mm as traced)
    Junctions: 1 (1 with 3 branches)
    Islands: 1 (200.000000 mm² in all)
    Joins made: 0
    Joins stopped: 1
    Meetings ruled: 0
    Places left open: 0
    Places accepted: 0

    Junctions
      (10, 0): 3 branches

    Islands
      (0, 0) to (20, 10): 200.000000 mm²

    """
  with_tool(() => {
    expect run_ruled(short_divider, rows) == CommandResult { stdout: expected }
  })
}

test "an apart goes by an end's tip, and its rim counts" with scenarios {
  strokes = "{frame}; a 5,0 5,9.5; b 10,0 10,9.5; c 16,0 16,9.5"
  rows = "apart,5.3,9.1,0.5\napart,10,10,0.4\napart,16,9,0.4\n"
  expected = """
    Crack length: 89.500 mm (88.500 mm as traced)
    Junctions: 5 (5 with 3 branches)
    Islands: 3 (200.000000 mm² in all)
    Joins made: 2
    Joins stopped: 1
    Meetings ruled: 0
    Places left open: 0
    Places accepted: 0

    Junctions
      (5, 0): 3 branches
      (10, 0): 3 branches
      (10, 10): 3 branches
      (16, 0): 3 branches
      (16, 10): 3 branches

    Islands
      (0, 0) to (10, 10): 100.000000 mm²
      (10, 0) to (16, 10): 60.000000 mm²
      (16, 0) to (20, 10): 40.000000 mm²

    """
  with_tool(() => {
    expect run_ruled(strokes, rows) == CommandResult { stdout: expected }
  })
}

test "an overshoot in two apart circles isn't trimmed, and counts once" with scenarios {
  strokes = "{frame}; a 8,-0.4 8,10.6"
  rows = "apart,8,10.6,1\napart,8,11,2\n"
  expected = """
    Crack length: 70.600 mm (71.000 mm as traced)
    Junctions: 2 (1 with 3 branches, 1 with 4 branches)
    Islands: 2 (200.000000 mm² in all)
    Joins made: 1
    Joins stopped: 1
    Meetings ruled: 0
    Places left open: 0
    Places accepted: 0

    Junctions
      (8, 0): 3 branches
      (8, 10): 4 branches

    Islands
      (8, 0) to (20, 10): 120.000000 mm²
      (0, 0) to (8, 10): 80.000000 mm²

    """
  with_tool(() => {
    expect run_ruled(strokes, rows) == CommandResult { stdout: expected }
  })
}

test "a join with both its ends ruled apart counts once" with scenarios {
  strokes = "k 5.3,0 10,0 10,10 0,10 0,0 4.7,0"
  rows = "apart,4.7,0,0.1\napart,5.3,0,0.1\n"
  expected = """
    Crack length: 39.400 mm (39.400 mm as traced)
    Junctions: 0
    Islands: 0
    Joins made: 0
    Joins stopped: 1
    Meetings ruled: 0
    Places left open: 0
    Places accepted: 0

    """
  with_tool(() => {
    expect run_ruled(strokes, rows) == CommandResult { stdout: expected }
  })
}

test "an apart goes by the tracing as the meets have corrected it" with scenarios {
  strokes = "{chain}; c 5,0 5,4.5; p 13,2 18,2; q 13,2.4 18,2.4"
  rows = "apart,10,5,1\nmeet,10,5,1.7\naccept,13,2.2,1.2\napart,5,4.5,1\n"
  expected = """
    Crack length: 104.500 mm (103.100 mm as traced)
    Junctions: 6 (5 with 3 branches, 1 with 4 branches)
    Islands: 4 (200.000000 mm² in all)
    Joins made: 0
    Joins stopped: 1
    Meetings ruled: 1
    Places left open: 1
    Places accepted: 1

    Junctions
      (0, 5): 3 branches
      (5, 0): 3 branches
      (10, 0): 3 branches
      (10, 5): 4 branches
      (10, 10): 3 branches
      (20, 5): 3 branches

    Islands
      (0, 0) to (10, 5): 50.000000 mm²
      (0, 5) to (10, 10): 50.000000 mm²
      (10, 0) to (20, 5): 50.000000 mm²
      (10, 5) to (20, 10): 50.000000 mm²

    Left open
      cracks run side by side:
        (18, 2): end of p
        (18, 2.4): end of q

    """
  with_tool(() => {
    expect run_ruled(strokes, rows) == CommandResult { stdout: expected }
  })
}

test "corners and small islands stay on the worksheet, though an apart holds them" with scenarios {
  strokes = "v 11,0 29,0; c 15,9 20,0.4; d 25,9 20,0.4; g 27,9 27,0.5; p 31,0 49,0; q 40,-9 40,9;"
    + "r 31,-8.7 49,9.3"
  rows = "apart,20,0.4,1\napart,27,0.5,1\napart,39.85,0.15,2\n"
  expected = """
    ruling,x,y,radius,reason
    ,20,0.4,1,a corner is close to another crack
    ,39.85,0.15,1.212133,an island is so small that it may be a slip

    """
  with_tool(() => {
    expect run_ruled(strokes, rows, "--snap 1 --worksheet") == CommandResult { stdout: expected }
  })
}

test "the stopped joins are counted even if there are none" with scenarios {
  rows = "apart,10,9.5,0.2\n"
  expected = """
    Crack length: 69.500 mm (69.500 mm as traced)
    Junctions: 1 (1 with 3 branches)
    Islands: 1 (200.000000 mm² in all)
    Joins made: 0
    Joins stopped: 0
    Meetings ruled: 0
    Places left open: 0
    Places accepted: 0

    Junctions
      (10, 0): 3 branches

    Islands
      (0, 0) to (20, 10): 200.000000 mm²

    """
  with_tool(() => {
    expect run_ruled(short_divider, rows, "--snap 0") == CommandResult { stdout: expected }
  })
}

test "an apart with a bad radius is refused" with scenarios {
  rows = "apart,10,9.5,0.2\napart,10,9.5,0\n"
  message = "radius: must be above 0, once rounded, and at most 3000000, on line 3"
  with_tool(() => {
    expect run_ruled(short_divider, rows)
      == CommandResult { exit_code: 1, stderr: "craquelure: bad rulings: {message}\n" }
  })
}

test "the other end of a stopped join is listed, until it's accepted" with scenarios {
  strokes = "a -5,0 -0.3,0; b 0.3,0 5,0"
  rows = "apart,-0.3,0,0.1\n"
  expected = """
    Crack length: 9.400 mm (9.400 mm as traced)
    Junctions: 0
    Islands: 0
    Joins made: 0
    Joins stopped: 1
    Meetings ruled: 0
    Places left open: 1
    Places accepted: 0

    Left open
      its join was stopped by an apart ruling:
        (0.3, 0): end of b

    """
  with_tool(() => {
    expect run_ruled(strokes, rows) == CommandResult { stdout: expected }
    expect run_ruled(strokes, rows, "--snap 1 --worksheet").stdout
      == "ruling,x,y,radius,reason\n,0.3,0,1,its join was stopped by an apart ruling\n"
    expect run_ruled(strokes, "{rows}accept,0.3,0,0.1\n").stdout
      .ends_with("Places left open: 0\nPlaces accepted: 1\n")
  })
}

test "a place whose ends are all ruled apart counts as accepted, once" with scenarios {
  strokes = "p 0,0 9,0; q 0,0.4 9,0.4"
  rows = "apart,0,0,0.1\napart,0,0.4,0.1\napart,9,0,0.1\n" + each("", "accept,0,0,1\n")
  expected = """
    Joins stopped: 0
    Meetings ruled: 0
    Places left open: 1
    Places accepted: 1

    Left open
      cracks run side by side:
        (9, 0.4): end of q

    """
  with_tool(() => { expect run_ruled(strokes, rows).stdout.ends_with(expected) })
}

test "parallel cracks that turn a corner together stay open" with scenarios {
  strokes = "a 3,-40 3,3 -5,3; b 0,-40 0,0 -3,0; floor 0,-40 3,-40"
  expected = """
    Crack length: 97.000 mm (97.000 mm as traced)
    Junctions: 0
    Islands: 0
    Joins made: 0
    Places left open: 1

    Left open
      cracks run side by side:
        (-5, 3): end of a
        (-3, 0): end of b

    """
  with_tool(() => {
    expect run_on(strokes, "--snap 4") == CommandResult { stdout: expected }
  })
}

test "so they do where one of them goes on" with scenarios {
  strokes = "a 3,-40 3,4 -3,2.5; b 0,-40 0,0 -40,-10; floor 0,-40 3,-40"
  expected = """
    Crack length: 134.416 mm (134.416 mm as traced)
    Junctions: 0
    Islands: 0
    Joins made: 0
    Places left open: 1

    Left open
      cracks run side by side:
        (-3, 2.5): end of a

    """
  with_tool(() => {
    expect run_on(strokes, "--snap 4") == CommandResult { stdout: expected }
  })
}

test "an end stays off the crack beside it, though a bent branch passes in front" with scenarios {
  strokes = "a 0,-20 0,0; b 3,-20 3,20; x 3,2 0,2 -20,-18; floor 0,-20 3,-20"
  expected = """
    Crack length: 94.284 mm (94.284 mm as traced)
    Junctions: 1 (1 with 3 branches)
    Islands: 0
    Joins made: 0
    Places left open: 1

    Junctions
      (3, 2): 3 branches

    Left open
      cracks run side by side:
        (0, 0): end of a

    """
  with_tool(() => {
    expect run_on(strokes, "--snap 4") == CommandResult { stdout: expected }
  })
}

test "a gap that's closed in another crack doesn't hide a close corner" with scenarios {
  strokes = "f 10.4,10 20,10 20,0 0,0 0,10 10.2,10; p 5,0 10,9.9; q 10,9.9 15,0"
  expected = """
    Crack length: 82.182 mm (81.982 mm as traced)
    Junctions: 2 (2 with 3 branches)
    Islands: 2 (200.000000 mm² in all)
    Joins made: 1
    Places left open: 1

    Junctions
      (5, 0): 3 branches
      (15, 0): 3 branches

    Islands
      (0, 0) to (20, 10): 150.500000 mm²
      (5, 0) to (15, 9.9): 49.500000 mm²

    Left open
      a corner is close to another crack:
        (10, 9.9): end of p and q

    """
  with_tool(() => { expect run_on(strokes) == CommandResult { stdout: expected } })
}

test "nor does an end that's ruled apart" with scenarios {
  expected = """
    Crack length: 65.496 mm (65.496 mm as traced)
    Junctions: 2 (2 with 3 branches)
    Islands: 1 (43.000000 mm² in all)
    Joins made: 0
    Joins stopped: 0
    Meetings ruled: 0
    Places left open: 1
    Places accepted: 1

    Junctions
      (-5, 9): 3 branches
      (5, 9): 3 branches

    Islands
      (-5, 0.4) to (5, 9): 43.000000 mm²

    Left open
      a corner is close to another crack:
        (0, 0.4): end of c and d

    """
  with_tool(() => {
    expect run_ruled(end_by_a_corner, "apart,0.6,0,0.1\n") == CommandResult { stdout: expected }
  })
}

test "an end that's listed stands for the corner in its reach" with scenarios {
  expected = """
    Crack length: 65.496 mm (65.496 mm as traced)
    Junctions: 2 (2 with 3 branches)
    Islands: 1 (43.000000 mm² in all)
    Joins made: 0
    Places left open: 1

    Junctions
      (-5, 9): 3 branches
      (5, 9): 3 branches

    Islands
      (-5, 0.4) to (5, 9): 43.000000 mm²

    Left open
      an end is near a crack, but heading away from it:
        (0.6, 0): end of u

    """
  with_tool(() => {
    expect run_on(end_by_a_corner) == CommandResult { stdout: expected }
    expect run_ruled(end_by_a_corner, "accept,0.6,0,0.1\n").stdout
      .contains("Places left open: 0\nPlaces accepted: 1\n")
  })
}

test "a stroke that overshoots itself by a diagonal pixel is trimmed" with scenarios {
  strokes = "a 0,-20 0,20 20,20 20,0 0,0 -1,1"
  expected = """
    Crack length: 100.000 mm (101.414 mm as traced)
    Junctions: 1 (1 with 3 branches)
    Islands: 1 (400.000000 mm² in all)
    Joins made: 1
    Places left open: 0

    Junctions
      (0, 0): 3 branches

    Islands
      (0, 0) to (20, 20): 400.000000 mm²

    """
  with_tool(() => {
    expect run_on(strokes, "--snap 4") == CommandResult { stdout: expected }
  })
}

test "an option that takes a value is refused if it's given twice" with scenarios {
  (name, again) = each(
    ("--rulings", "--rulings b.csv"),
    ("--rulings", "--rulings=a.csv"),
    ("--scale", "--scale 2"),
    ("--snap", "--snap 1"),
  )
  with_tool(() => {
    write_file("t.csv", as_csv(short_divider))
    write_file("a.csv", rulings_header + "apart,10,9.5,0.2\n")
    write_file("b.csv", rulings_header + "accept,0,0,1\n")
    outcome = run_command("t.csv --scale 1 --snap 1 --rulings a.csv {again}")
    expect outcome.exit_code == 2 and outcome.stdout == "" and outcome.stderr.contains(name)
  })
}

test "a flag may be given twice" with scenarios {
  with_tool(() => {
    expect run_command("- --scale 1 --snap 1 --worksheet --worksheet", input: header)
      == CommandResult { stdout: "ruling,x,y,radius,reason\n" }
  })
}
