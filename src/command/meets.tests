// Runs the command with `meet` rulings.
import server/scenarios { CommandResult, run_command, write_file }
import ../main { chain, run_ruled, with_tool }
import ../sketches { as_csv }

test "a meet gathers a chain into one junction" with scenarios {
  rows = "meet,10,5,1.7\n"
  expected = """
    Crack length: 90.000 mm (88.600 mm as traced)
    Junctions: 5 (4 with 3 branches, 1 with 4 branches)
    Islands: 4 (200.000000 mm² in all)
    Joins made: 0
    Meetings ruled: 1
    Places left open: 0
    Places accepted: 0

    Junctions
      (0, 5): 3 branches
      (10, 0): 3 branches
      (10, 5): 4 branches
      (10, 10): 3 branches
      (20, 5): 3 branches

    Islands
      (0, 0) to (10, 5): 50.000000 mm²
      (0, 5) to (10, 10): 50.000000 mm²
      (10, 0) to (20, 5): 50.000000 mm²
      (10, 5) to (20, 10): 50.000000 mm²

    """
  with_tool(() => {
    expect run_ruled(chain, rows) == CommandResult { stdout: expected }
  })
}

test "meets gather a sliver and a corner, and only the snapping counts as joins" with scenarios {
  strokes = "a -9,0 9,0; b 0,-9 0,9; c -9,-8 8,9; v 20,0 40,0; d 24,11 30,3; e 36,11 30,3;"
    + "g 38,9 38,0.5"
  rulings = """
    x,y,radius,note,ruling
    30,0,3,\"seen in raking light, twice\",meet
    1,1,9,not looked at yet,
    0,0,5,one crossing,meet

    """
  expected = """
    Crack length: 56.071 mm (54.271 mm as traced)
    Junctions: 4 (3 with 3 branches, 1 with 6 branches)
    Islands: 0
    Joins made: 1
    Meetings ruled: 2
    Places left open: 0
    Places accepted: 0

    Junctions
      (0, 0): 6 branches
      (30, 0): 3 branches
      (30, 3): 3 branches
      (38, 0): 3 branches

    """
  with_tool(() => {
    write_file("r.csv", rulings)
    expect run_command("- --scale 0.5 --snap 1 --rulings r.csv", input: as_csv(strokes))
      == CommandResult { stdout: expected }
  })
}

test "meets are drawn with no snapping distance too" with scenarios {
  strokes = "a 0,3 16,3; b 0,-3 16,-3; c 25,0 40,0; u 50,0 70,0; d 60,9 60,3; s 19,1 21,1"
  rows = "meet,20,0,5\nmeet,60,2,2\n"
  expected = """
    Crack length: 91.000 mm (75.000 mm as traced)
    Junctions: 2 (2 with 3 branches)
    Islands: 0
    Joins made: 0
    Meetings ruled: 2
    Places left open: 0
    Places accepted: 0

    Junctions
      (20, 0): 3 branches
      (60, 0): 3 branches

    """
  with_tool(() => {
    expect run_ruled(strokes, rows, "--snap 0") == CommandResult { stdout: expected }
  })
}
