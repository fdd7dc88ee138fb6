// Runs the command on loose ends, which it joins or leaves open.
import server/scenarios { CommandResult, run_command }
import ../main { run_on, with_tool }
import ../sketches { as_csv }

test "the report says what was joined, and where ends were left open" with scenarios {
  strokes = "a 0,0 10,0 10,10 0,10 0,0.4; b 3,3 7,3; c 3,3.2 7,3.2"
  expected = """
    Crack length: 96.000 mm (95.200 mm as traced)
    Junctions: 0
    Islands: 1 (400.000000 mm² in all)
    Joins made: 1
    Places left open: 2

    Islands
      (0, 0) to (10, 10): 400.000000 mm²

    Left open
      cracks run side by side:
        (3, 3): end of b
        (3, 3.2): end of c
      cracks run side by side:
        (7, 3): end of b
        (7, 3.2): end of c

    """
  with_tool(() => {
    expect run_command("- --scale 2 --snap 1", input: as_csv(strokes))
      == CommandResult { stdout: expected }
  })
}

test "every open place is listed with all its ends, by x and then y" with scenarios {
  strokes = "a 45,0 40.8,0; b 40,5 40,0; c 35,0 39.2,0; u -9,20 9,20; v -4,16 0.9,20.9; w -9,0 9,0;"
    + "x 0.9,0.2 7,0.2"
  expected = """
    Left open
      cracks run side by side:
        (0.9, 0.2): end of x
      an end is near a crack, but heading away from it:
        (0.9, 20.9): end of v
      cracks run side by side:
        (7, 0.2): end of x
      a chain of near neighbors:
        (39.2, 0): end of c
        (40, 0): end of b
        (40.8, 0): end of a

    """
  with_tool(() => {
    report = run_on(strokes).stdout
    expect report.contains("Places left open: 4\n") and report.ends_with(expected)
  })
}

test "an end between two junctions, and a tiny loop, are each left open with their reason"
    with scenarios {
  strokes = "u 0,-9 0,9; a 0,0.4 4,3.4; b 0,-0.4 4,-3.4; c -5,0 -0.3,0;"
    + "f 20.02,0 20.7,0 20.7,0.7 20,0.7 20,0.02"
  expected = """
    Crack length: 35.460 mm (35.460 mm as traced)
    Junctions: 2 (2 with 3 branches)
    Islands: 0
    Joins made: 0
    Places left open: 2

    Junctions
      (0, -0.4): 3 branches
      (0, 0.4): 3 branches

    Left open
      more than one crack or junction is in reach:
        (-0.3, 0): end of c
      a crack nearly closes a loop that's too small to judge:
        (20, 0.02): end of f
        (20.02, 0): end of f

    """
  with_tool(() => { expect run_on(strokes) == CommandResult { stdout: expected } })
}

test "a join that's out of reach, blocked or crowded is left open with that reason" with scenarios {
  strokes = "u 0,-9 0,9; a -5,-5 -1.2,0; b -5,5 -0.9,0.3; c 25,-3 27,0 29.8,0;"
    + "d 30.2,0.4 33,0.4 35,3; v 21,0.2 39,0.2; e 55,0 60,0; f 60.9,0 65,0; g 59.2,0.9 59.2,5"
  expected = """
    Crack length: 74.203 mm (74.203 mm as traced)
    Junctions: 0
    Islands: 0
    Joins made: 0
    Places left open: 4

    Left open
      no meeting point is in reach of every end:
        (-1.2, 0): end of a
        (-0.9, 0.3): end of b
      a join would run into another crack:
        (29.8, 0): end of c
        (30.2, 0.4): end of d
      another join is too close:
        (59.2, 0.9): end of g
      another join is too close:
        (60, 0): end of e
        (60.9, 0): end of f

    """
  with_tool(() => { expect run_on(strokes) == CommandResult { stdout: expected } })
}

test "a broken stroke is mended, and the end beside it is left open" with scenarios {
  strokes = "a -5,-3 -3,0 -0.2,0; a 0.2,0 5,0; b -5,3 -3,0.1 0,0.1"
  expected = """
    Crack length: 18.128 mm (17.728 mm as traced)
    Junctions: 0
    Islands: 0
    Joins made: 1
    Places left open: 1

    Left open
      cracks run side by side:
        (0, 0.1): end of b

    """
  with_tool(() => { expect run_on(strokes) == CommandResult { stdout: expected } })
}

test "a stroke that overshoots itself by a diagonal pixel is trimmed" with scenarios {
  strokes = "a 0,-20 0,20 20,20 20,0 0,0 -1,1"
  expected = """
    Crack length: 100.000 mm (101.414 mm as traced)
    Junctions: 1 (1 with 3 branches)
    Islands: 1 (400.000000 mm² in all)
    Joins made: 1
    Places left open: 0

    Junctions
      (0, 0): 3 branches

    Islands
      (0, 0) to (20, 20): 400.000000 mm²

    """
  with_tool(() => {
    expect run_on(strokes, "--snap 4") == CommandResult { stdout: expected }
  })
}

test "two strokes that overshoot onto one pixel are trimmed by one join" with scenarios {
  strokes = "a -20,20 0,0 1,0; b 0,-20 0,0 1,0"
  expected = """
    Crack length: 48.284 mm (49.284 mm as traced)
    Junctions: 0
    Islands: 0
    Joins made: 1
    Places left open: 0

    """
  with_tool(() => {
    expect run_on(strokes, "--snap 4") == CommandResult { stdout: expected }
  })
}

test "a stub on a closed outline is listed only if it has the outline's label" with scenarios {
  strokes = "a 0,0 20,0 20,20 0,20 0,0 -1,-1; b 50,0 70,0 70,20 50,20 50,0; s 50,0 49,-1"
  expected = """
    Crack length: 162.828 mm (162.828 mm as traced)
    Junctions: 2 (2 with 3 branches)
    Islands: 2 (800.000000 mm² in all)
    Joins made: 0
    Places left open: 1

    Junctions
      (0, 0): 3 branches
      (50, 0): 3 branches

    Islands
      (0, 0) to (20, 20): 400.000000 mm²
      (50, 0) to (70, 20): 400.000000 mm²

    Left open
      a crack is too short to show its direction:
        (-1, -1): end of a

    """
  with_tool(() => {
    expect run_on(strokes, "--snap 4") == CommandResult { stdout: expected }
  })
}

test "two ends that are drawing apart stay open" with scenarios {
  strokes = "a 0,-9 0,0 1.6,0.5; b 0,9 0,0 1.3,-0.3"
  expected = """
    Crack length: 21.010 mm (21.010 mm as traced)
    Junctions: 1 (1 with 4 branches)
    Islands: 0
    Joins made: 0
    Places left open: 1

    Junctions
      (0, 0): 4 branches

    Left open
      cracks run side by side:
        (1.3, -0.3): end of b
        (1.6, 0.5): end of a

    """
  with_tool(() => { expect run_on(strokes) == CommandResult { stdout: expected } })
}

test "an end stays off a crack that it crossed, and now runs beside" with scenarios {
  strokes = "u -9,0 9,0; a -8,-3 -0.8,0.6 0,0.1"
  expected = """
    Crack length: 26.993 mm (26.993 mm as traced)
    Junctions: 1 (1 with 4 branches)
    Islands: 0
    Joins made: 0
    Places left open: 1

    Junctions
      (-2, 0): 4 branches

    Left open
      cracks run side by side:
        (0, 0.1): end of a

    """
  with_tool(() => { expect run_on(strokes) == CommandResult { stdout: expected } })
}

test "parallel cracks that turn a corner together stay open" with scenarios {
  strokes = "a 3,-40 3,3 -5,3; b 0,-40 0,0 -3,0; floor 0,-40 3,-40"
  expected = """
    Crack length: 97.000 mm (97.000 mm as traced)
    Junctions: 0
    Islands: 0
    Joins made: 0
    Places left open: 1

    Left open
      cracks run side by side:
        (-5, 3): end of a
        (-3, 0): end of b

    """
  with_tool(() => {
    expect run_on(strokes, "--snap 4") == CommandResult { stdout: expected }
  })
}

test "parallel cracks stay open at a corner where one of them goes on" with scenarios {
  strokes = "a 3,-40 3,4 -3,2.5; b 0,-40 0,0 -40,-10; floor 0,-40 3,-40"
  expected = """
    Crack length: 134.416 mm (134.416 mm as traced)
    Junctions: 0
    Islands: 0
    Joins made: 0
    Places left open: 1

    Left open
      cracks run side by side:
        (-3, 2.5): end of a

    """
  with_tool(() => {
    expect run_on(strokes, "--snap 4") == CommandResult { stdout: expected }
  })
}

test "an end stays off the crack beside it, though a bent branch passes in front" with scenarios {
  strokes = "a 0,-20 0,0; b 3,-20 3,20; x 3,2 0,2 -20,-18; floor 0,-20 3,-20"
  expected = """
    Crack length: 94.284 mm (94.284 mm as traced)
    Junctions: 1 (1 with 3 branches)
    Islands: 0
    Joins made: 0
    Places left open: 1

    Junctions
      (3, 2): 3 branches

    Left open
      cracks run side by side:
        (0, 0): end of a

    """
  with_tool(() => {
    expect run_on(strokes, "--snap 4") == CommandResult { stdout: expected }
  })
}
