// Runs the command on close corners and small islands.
import server/scenarios { CommandResult, run_command }
import ../main { frame, run_on, run_ruled, with_tool }
import ../sketches { as_csv }

// The corner of `c` and `d` is close to `u`, which ends in its reach.
const end_by_a_corner = "f -9,0 -9,9 9,9 9,0; u -9,0 0.6,0; c -5,9 0,0.4; d 5,9 0,0.4"

test "two strokes that end together, just short of a crack, are reported" with scenarios {
  strokes = "{frame}; a 5,10 10,0.4; b 15,10 10,0.4"
  expected = """
    Crack length: 81.648 mm (81.648 mm as traced)
    Junctions: 2 (2 with 3 branches)
    Islands: 2 (200.000000 mm² in all)
    Joins made: 0
    Places left open: 1

    Junctions
      (5, 10): 3 branches
      (15, 10): 3 branches

    Islands
      (0, 0) to (20, 10): 152.000000 mm²
      (5, 0.4) to (15, 10): 48.000000 mm²

    Left open
      a corner is close to another crack:
        (10, 0.4): end of a and b

    """
  with_tool(() => { expect run_on(strokes) == CommandResult { stdout: expected } })
}

test "two corners that nearly touch are a place each" with scenarios {
  strokes = "b -9,9 0,0.5; a 9,9 0,0.5; e -9,-9 0,-0.5; d 9,-9 0,-0.5; c 0,-9 0,-0.5"
  expected = """
    Crack length: 58.018 mm (58.018 mm as traced)
    Junctions: 1 (1 with 3 branches)
    Islands: 0
    Joins made: 0
    Places left open: 2

    Junctions
      (0, -0.5): 3 branches

    Left open
      a corner is close to another crack:
        (0, -0.5): end of c and d and e
      a corner is close to another crack:
        (0, 0.5): end of a and b

    """
  with_tool(() => { expect run_on(strokes) == CommandResult { stdout: expected } })
}

test "a bend in one stroke, a straight seam, a far crack and a loose end make no place"
    with scenarios {
  strokes = "u -9,0 60,0; v -5,9 0,0.4 5,9; a 10,9 14,0.6 20,0.6; b 20,0.6 26,0.6 30,9;"
    + "c 35,9 40,1.01; d 45,9 40,1.01; e -9,29 0,20; f 9,29 0,20; g 0,11 0,19.5"
  expected = """
    Crack length: 172.810 mm (172.310 mm as traced)
    Junctions: 1 (1 with 3 branches)
    Islands: 0
    Joins made: 1
    Places left open: 0

    Junctions
      (0, 20): 3 branches

    """
  with_tool(() => { expect run_on(strokes) == CommandResult { stdout: expected } })
}

test "a gap that's closed in another crack doesn't hide a close corner" with scenarios {
  strokes = "f 10.4,10 20,10 20,0 0,0 0,10 10.2,10; p 5,0 10,9.9; q 10,9.9 15,0"
  expected = """
    Crack length: 82.182 mm (81.982 mm as traced)
    Junctions: 2 (2 with 3 branches)
    Islands: 2 (200.000000 mm² in all)
    Joins made: 1
    Places left open: 1

    Junctions
      (5, 0): 3 branches
      (15, 0): 3 branches

    Islands
      (0, 0) to (20, 10): 150.500000 mm²
      (5, 0) to (15, 9.9): 49.500000 mm²

    Left open
      a corner is close to another crack:
        (10, 9.9): end of p and q

    """
  with_tool(() => { expect run_on(strokes) == CommandResult { stdout: expected } })
}

test "an end that's listed stands for the corner in its reach" with scenarios {
  expected = """
    Crack length: 65.496 mm (65.496 mm as traced)
    Junctions: 2 (2 with 3 branches)
    Islands: 1 (43.000000 mm² in all)
    Joins made: 0
    Places left open: 1

    Junctions
      (-5, 9): 3 branches
      (5, 9): 3 branches

    Islands
      (-5, 0.4) to (5, 9): 43.000000 mm²

    Left open
      an end is near a crack, but heading away from it:
        (0.6, 0): end of u

    """
  with_tool(() => {
    expect run_on(end_by_a_corner) == CommandResult { stdout: expected }
    expect run_ruled(end_by_a_corner, "accept,0.6,0,0.1\n").stdout
      .contains("Places left open: 0\nPlaces accepted: 1\n")
  })
}

test "an end that's ruled apart doesn't hide a close corner" with scenarios {
  expected = """
    Crack length: 65.496 mm (65.496 mm as traced)
    Junctions: 2 (2 with 3 branches)
    Islands: 1 (43.000000 mm² in all)
    Joins made: 0
    Joins stopped: 0
    Meetings ruled: 0
    Places left open: 1
    Places accepted: 1

    Junctions
      (-5, 9): 3 branches
      (5, 9): 3 branches

    Islands
      (-5, 0.4) to (5, 9): 43.000000 mm²

    Left open
      a corner is close to another crack:
        (0, 0.4): end of c and d

    """
  with_tool(() => {
    expect run_ruled(end_by_a_corner, "apart,0.6,0,0.1\n") == CommandResult { stdout: expected }
  })
}

test "the sliver between three cracks through one point is reported" with scenarios {
  strokes = "a -9,0 9,0; b 0,-9 0,9; c -9,-8.7 9,9.3"
  expected = """
    Crack length: 61.456 mm (61.456 mm as traced)
    Junctions: 3 (3 with 4 branches)
    Islands: 1 (0.045000 mm² in all)
    Joins made: 0
    Places left open: 1

    Junctions
      (-0.3, 0): 4 branches
      (0, 0): 4 branches
      (0, 0.3): 4 branches

    Islands
      (-0.3, 0) to (0, 0.3): 0.045000 mm²

    Left open
      an island is so small that it may be a slip:
        (-0.3, 0) to (0, 0.3): 0.045000 mm²

    """
  with_tool(() => { expect run_on(strokes) == CommandResult { stdout: expected } })
}

test "small islands go by the units of the tracing, and are sorted with the other places"
    with scenarios {
  strokes = "u 0,0 20,0; a 6,9.5 10,-0.5; b 14,9.5 10,-0.5; p 0,20 1,20 1,21 0,21 0,20;"
    + "q 20,20 21,20 21,21.01 20,21.01 20,20; s 5,30 15,30; t 5,30.4 15,30.4"
  expected = """
    Crack length: 695.607 mm (695.607 mm as traced)
    Junctions: 2 (2 with 4 branches)
    Islands: 3 (211.000000 mm² in all)
    Joins made: 0
    Places left open: 4

    Junctions
      (9.8, 0): 4 branches
      (10.2, 0): 4 branches

    Islands
      (20, 20) to (21, 21.01): 101.000000 mm²
      (0, 20) to (1, 21): 100.000000 mm²
      (9.8, -0.5) to (10.2, 0): 10.000000 mm²

    Left open
      an island is so small that it may be a slip:
        (0, 20) to (1, 21): 100.000000 mm²
      cracks run side by side:
        (5, 30): end of s
        (5, 30.4): end of t
      an island is so small that it may be a slip:
        (9.8, -0.5) to (10.2, 0): 10.000000 mm²
      cracks run side by side:
        (15, 30): end of s
        (15, 30.4): end of t

    """
  with_tool(() => {
    expect run_command("- --scale 10 --snap 1", input: as_csv(strokes))
      == CommandResult { stdout: expected }
  })
}

test "with no snapping distance, no corner and no island is reported" with scenarios {
  strokes = "a -9,0 9,0; b 0,-9 0,9; c -9,-8.7 9,9.3; u 20,0 40,0; d 25,10 30,0.4; e 35,10 30,0.4"
  expected = """
    Crack length: 103.104 mm (103.104 mm as traced)
    Junctions: 3 (3 with 4 branches)
    Islands: 1 (0.045000 mm² in all)
    Joins made: 0
    Places left open: 0

    Junctions
      (-0.3, 0): 4 branches
      (0, 0): 4 branches
      (0, 0.3): 4 branches

    Islands
      (-0.3, 0) to (0, 0.3): 0.045000 mm²

    """
  with_tool(() => {
    expect run_on(strokes, "--snap 0") == CommandResult { stdout: expected }
  })
}
