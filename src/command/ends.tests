// Runs the command on loose ends, which it joins or leaves open.
import server/scenarios { CommandResult, run_command }
import ../main { run_on, with_tool }
import ../sketches { as_csv }

test "the report says what was joined, and where ends were left open" with scenarios {
  strokes = "a 0,0 10,0 10,10 0,10 0,0.4; b 3,3 7,3; c 3,3.2 7,3.2"
  expected = """
    Crack length: 96.000 mm (95.200 mm as traced)
    Junctions: 0
    Islands: 1 (400.000000 mm² in all)
    Joins made: 1
    Places left open: 2

    Islands
      (0, 0) to (10, 10): 400.000000 mm²

    Left open
      cracks run side by side:
        (3, 3): end of b
        (3, 3.2): end of c
      cracks run side by side:
        (7, 3): end of b
        (7, 3.2): end of c

    """
  with_tool(() => {
    expect run_command("- --scale 2 --snap 1", input: as_csv(strokes))
      == CommandResult { stdout: expected }
  })
}

test "every open place is listed with all its ends, by x and then y" with scenarios {
  strokes = "a 45,0 40.8,0; b 40,5 40,0; c 35,0 39.2,0; u -9,20 9,20; v -4,16 0.9,20.9; w -9,0 9,0;"
    + "x 0.9,0.2 7,0.2"
  expected = """
    Left open
      cracks run side by side:
        (0.9, 0.2): end of x
      an end is near a crack, but heading away from it:
        (0.9, 20.9): end of v
      cracks run side by side:
        (7, 0.2): end of x
      a chain of near neighbors:
        (39.2, 0): end of c
        (40, 0): end of b
        (40.8, 0): end of a

    """
  with_tool(() => {
    report = run_on(strokes).stdout
    expect report.contains("Places left open: 4\n") and report.ends_with(expected)
  })
}

test "a stroke that overshoots itself by a diagonal pixel is trimmed" with scenarios {
  strokes = "a 0,-20 0,20 20,20 20,0 0,0 -1,1"
  expected = """
    Crack length: 100.000 mm (101.414 mm as traced)
    Junctions: 1 (1 with 3 branches)
    Islands: 1 (400.000000 mm² in all)
    Joins made: 1
    Places left open: 0

    Junctions
      (0, 0): 3 branches

    Islands
      (0, 0) to (20, 20): 400.000000 mm²

    """
  with_tool(() => {
    expect run_on(strokes, "--snap 4") == CommandResult { stdout: expected }
  })
}

test "two ends that are drawing apart stay open" with scenarios {
  strokes = "a 0,-9 0,0 1.6,0.5; b 0,9 0,0 1.3,-0.3"
  expected = """
    Crack length: 21.010 mm (21.010 mm as traced)
    Junctions: 1 (1 with 4 branches)
    Islands: 0
    Joins made: 0
    Places left open: 1

    Junctions
      (0, 0): 4 branches

    Left open
      cracks run side by side:
        (1.3, -0.3): end of b
        (1.6, 0.5): end of a

    """
  with_tool(() => { expect run_on(strokes) == CommandResult { stdout: expected } })
}

test "an end stays off a crack that it crossed, and now runs beside" with scenarios {
  strokes = "u -9,0 9,0; a -8,-3 -0.8,0.6 0,0.1"
  expected = """
    Crack length: 26.993 mm (26.993 mm as traced)
    Junctions: 1 (1 with 4 branches)
    Islands: 0
    Joins made: 0
    Places left open: 1

    Junctions
      (-2, 0): 4 branches

    Left open
      cracks run side by side:
        (0, 0.1): end of a

    """
  with_tool(() => { expect run_on(strokes) == CommandResult { stdout: expected } })
}

test "parallel cracks that turn a corner together stay open" with scenarios {
  strokes = "a 3,-40 3,3 -5,3; b 0,-40 0,0 -3,0; floor 0,-40 3,-40"
  expected = """
    Crack length: 97.000 mm (97.000 mm as traced)
    Junctions: 0
    Islands: 0
    Joins made: 0
    Places left open: 1

    Left open
      cracks run side by side:
        (-5, 3): end of a
        (-3, 0): end of b

    """
  with_tool(() => {
    expect run_on(strokes, "--snap 4") == CommandResult { stdout: expected }
  })
}

test "parallel cracks stay open at a corner where one of them goes on" with scenarios {
  strokes = "a 3,-40 3,4 -3,2.5; b 0,-40 0,0 -40,-10; floor 0,-40 3,-40"
  expected = """
    Crack length: 134.416 mm (134.416 mm as traced)
    Junctions: 0
    Islands: 0
    Joins made: 0
    Places left open: 1

    Left open
      cracks run side by side:
        (-3, 2.5): end of a

    """
  with_tool(() => {
    expect run_on(strokes, "--snap 4") == CommandResult { stdout: expected }
  })
}

test "an end stays off the crack beside it, though a bent branch passes in front" with scenarios {
  strokes = "a 0,-20 0,0; b 3,-20 3,20; x 3,2 0,2 -20,-18; floor 0,-20 3,-20"
  expected = """
    Crack length: 94.284 mm (94.284 mm as traced)
    Junctions: 1 (1 with 3 branches)
    Islands: 0
    Joins made: 0
    Places left open: 1

    Junctions
      (3, 2): 3 branches

    Left open
      cracks run side by side:
        (0, 0): end of a

    """
  with_tool(() => {
    expect run_on(strokes, "--snap 4") == CommandResult { stdout: expected }
  })
}
