// Runs the command with `apart` rulings.
import server/scenarios { CommandResult, run_command, write_file }
import ../main { chain, frame, rulings_header, run_ruled, short_divider, with_tool }
import ../sketches { as_csv }

test "an apart keeps a crack from cutting an island in two" with scenarios {
  rows = "apart,10,9.5,0.2\n"
  expected = """
    Crack length: 69.500 mm (69.500 mm as traced)
    Junctions: 1 (1 with 3 branches)
    Islands: 1 (200.000000 mm² in all)
    Joins made: 0
    Joins stopped: 1
    Meetings ruled: 0
    Places left open: 0
    Places accepted: 0

    Junctions
      (10, 0): 3 branches

    Islands
      (0, 0) to (20, 10): 200.000000 mm²

    """
  with_tool(() => {
    expect run_ruled(short_divider, rows) == CommandResult { stdout: expected }
  })
}

test "an apart goes by an end's tip, and its rim counts" with scenarios {
  strokes = "{frame}; a 5,0 5,9.5; b 10,0 10,9.5; c 16,0 16,9.5"
  rows = "apart,5.3,9.1,0.5\napart,10,10,0.4\napart,16,9,0.4\n"
  expected = """
    Crack length: 89.500 mm (88.500 mm as traced)
    Junctions: 5 (5 with 3 branches)
    Islands: 3 (200.000000 mm² in all)
    Joins made: 2
    Joins stopped: 1
    Meetings ruled: 0
    Places left open: 0
    Places accepted: 0

    Junctions
      (5, 0): 3 branches
      (10, 0): 3 branches
      (10, 10): 3 branches
      (16, 0): 3 branches
      (16, 10): 3 branches

    Islands
      (0, 0) to (10, 10): 100.000000 mm²
      (10, 0) to (16, 10): 60.000000 mm²
      (16, 0) to (20, 10): 40.000000 mm²

    """
  with_tool(() => {
    expect run_ruled(strokes, rows) == CommandResult { stdout: expected }
  })
}

test "an apart goes by the tracing as the meets have corrected it" with scenarios {
  strokes = "{chain}; c 5,0 5,4.5; p 13,2 18,2; q 13,2.4 18,2.4"
  rows = "apart,10,5,1\nmeet,10,5,1.7\naccept,13,2.2,1.2\napart,5,4.5,1\n"
  expected = """
    Crack length: 104.500 mm (103.100 mm as traced)
    Junctions: 6 (5 with 3 branches, 1 with 4 branches)
    Islands: 4 (200.000000 mm² in all)
    Joins made: 0
    Joins stopped: 1
    Meetings ruled: 1
    Places left open: 1
    Places accepted: 1

    Junctions
      (0, 5): 3 branches
      (5, 0): 3 branches
      (10, 0): 3 branches
      (10, 5): 4 branches
      (10, 10): 3 branches
      (20, 5): 3 branches

    Islands
      (0, 0) to (10, 5): 50.000000 mm²
      (0, 5) to (10, 10): 50.000000 mm²
      (10, 0) to (20, 5): 50.000000 mm²
      (10, 5) to (20, 10): 50.000000 mm²

    Left open
      cracks run side by side:
        (18, 2): end of p
        (18, 2.4): end of q

    """
  with_tool(() => {
    expect run_ruled(strokes, rows) == CommandResult { stdout: expected }
  })
}

test "an overshoot in two apart circles isn't trimmed, and counts once" with scenarios {
  strokes = "{frame}; a 8,-0.4 8,10.6"
  rows = "apart,8,10.6,1\napart,8,11,2\n"
  expected = """
    Crack length: 70.600 mm (71.000 mm as traced)
    Junctions: 2 (1 with 3 branches, 1 with 4 branches)
    Islands: 2 (200.000000 mm² in all)
    Joins made: 1
    Joins stopped: 1
    Meetings ruled: 0
    Places left open: 0
    Places accepted: 0

    Junctions
      (8, 0): 3 branches
      (8, 10): 4 branches

    Islands
      (8, 0) to (20, 10): 120.000000 mm²
      (0, 0) to (8, 10): 80.000000 mm²

    """
  with_tool(() => {
    expect run_ruled(strokes, rows) == CommandResult { stdout: expected }
  })
}

test "a join with both its ends ruled apart counts once" with scenarios {
  strokes = "k 5.3,0 10,0 10,10 0,10 0,0 4.7,0"
  rows = "apart,4.7,0,0.1\napart,5.3,0,0.1\n"
  expected = """
    Crack length: 39.400 mm (39.400 mm as traced)
    Junctions: 0
    Islands: 0
    Joins made: 0
    Joins stopped: 1
    Meetings ruled: 0
    Places left open: 0
    Places accepted: 0

    """
  with_tool(() => {
    expect run_ruled(strokes, rows) == CommandResult { stdout: expected }
  })
}

test "the stopped joins are counted even if there are none" with scenarios {
  rows = "apart,10,9.5,0.2\n"
  expected = """
    Crack length: 69.500 mm (69.500 mm as traced)
    Junctions: 1 (1 with 3 branches)
    Islands: 1 (200.000000 mm² in all)
    Joins made: 0
    Joins stopped: 0
    Meetings ruled: 0
    Places left open: 0
    Places accepted: 0

    Junctions
      (10, 0): 3 branches

    Islands
      (0, 0) to (20, 10): 200.000000 mm²

    """
  with_tool(() => {
    expect run_ruled(short_divider, rows, "--snap 0") == CommandResult { stdout: expected }
  })
}

test "the other end of a stopped join is listed, until it's accepted" with scenarios {
  strokes = "a -5,0 -0.3,0; b 0.3,0 5,0"
  rows = "apart,-0.3,0,0.1\n"
  expected = """
    Crack length: 9.400 mm (9.400 mm as traced)
    Junctions: 0
    Islands: 0
    Joins made: 0
    Joins stopped: 1
    Meetings ruled: 0
    Places left open: 1
    Places accepted: 0

    Left open
      its join was stopped by an apart ruling:
        (0.3, 0): end of b

    """
  with_tool(() => {
    expect run_ruled(strokes, rows) == CommandResult { stdout: expected }
    expect run_ruled(strokes, rows, "--snap 1 --worksheet").stdout
      == "ruling,x,y,radius,reason\n,0.3,0,1,its join was stopped by an apart ruling\n"
    expect run_ruled(strokes, "{rows}accept,0.3,0,0.1\n").stdout
      .ends_with("Places left open: 0\nPlaces accepted: 1\n")
  })
}

test "an apart may come from standard input" with scenarios {
  strokes = "a -9,0 -0.3,0; b 0.3,0 9,0"
  rulings = rulings_header + "apart,-0.3,0,0.1\n"
  expected = """
    Crack length: 17.400 mm (17.400 mm as traced)
    Junctions: 0
    Islands: 0
    Joins made: 0
    Joins stopped: 1
    Meetings ruled: 0
    Places left open: 1
    Places accepted: 0

    Left open
      its join was stopped by an apart ruling:
        (0.3, 0): end of b

    """
  with_tool(() => {
    write_file("t.csv", as_csv(strokes))
    expect run_command("t.csv --scale 1 --snap 1 --rulings -", input: rulings)
      == CommandResult { stdout: expected }
  })
}

test "a place whose ends are all ruled apart counts as accepted, once" with scenarios {
  strokes = "p 0,0 9,0; q 0,0.4 9,0.4"
  rows = "apart,0,0,0.1\napart,0,0.4,0.1\napart,9,0,0.1\n" + each("", "accept,0,0,1\n")
  expected = """
    Joins stopped: 0
    Meetings ruled: 0
    Places left open: 1
    Places accepted: 1

    Left open
      cracks run side by side:
        (9, 0.4): end of q

    """
  with_tool(() => { expect run_ruled(strokes, rows).stdout.ends_with(expected) })
}

test "corners and small islands stay on the worksheet, though an apart holds them" with scenarios {
  strokes = "v 11,0 29,0; c 15,9 20,0.4; d 25,9 20,0.4; g 27,9 27,0.5; p 31,0 49,0; q 40,-9 40,9;"
    + "r 31,-8.7 49,9.3"
  rows = "apart,20,0.4,1\napart,27,0.5,1\napart,39.85,0.15,2\n"
  expected = """
    ruling,x,y,radius,reason
    ,20,0.4,1,a corner is close to another crack
    ,39.85,0.15,1.212133,an island is so small that it may be a slip

    """
  with_tool(() => {
    expect run_ruled(strokes, rows, "--snap 1 --worksheet") == CommandResult { stdout: expected }
  })
}
