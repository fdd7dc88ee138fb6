// Runs the command to print a worksheet, and with `accept` rulings.
import server/scenarios { CommandResult, run_command, write_file }
import ../main { panel, panel_report, rulings_header, run_on, run_ruled, with_tool }
import ../sketches { as_rows }

// From left to right, these are a chain, a close corner, a small island and an end that heads away.
const four_places = "u -9,0 9,0; a 0,9 0,0.7; b 0,-9 0,-0.7;"
  + "v 11,0 29,0; c 15,9 20,0.4; d 25,9 20,0.4;"
  + "p 31,0 49,0; q 40,-9 40,9; r 31,-8.7 49,9.3;"
  + "w 51,0 69,0; e 56,-4 60.9,0.9"

test "the worksheet has a circle and a reason for each open place" with scenarios {
  expected = """
    ruling,x,y,radius,reason
    ,0,0,1.7,a chain of near neighbors
    ,20,0.4,1,a corner is close to another crack
    ,39.85,0.15,1.212133,an island is so small that it may be a slip
    ,60.9,0.9,1,\"an end is near a crack, but heading away from it\"

    """
  with_tool(() => {
    expect run_on(four_places, "--snap 1 --worksheet") == CommandResult { stdout: expected }
  })
}

test "with no place open, the worksheet is just its header" with scenarios {
  with_tool(() => {
    expect run_command("- --scale 1 --snap 0 --worksheet", input: panel)
      == CommandResult { stdout: "ruling,x,y,radius,reason\n" }
  })
}

test "the worksheet leaves out the places that the rulings have settled" with scenarios {
  rows = "meet,0,0,1.7\naccept,39.85,0.15,1.212133\naccept,0,0,3\n"
  expected = """
    ruling,x,y,radius,reason
    ,20,0.4,1,a corner is close to another crack
    ,60.9,0.9,1,\"an end is near a crack, but heading away from it\"

    """
  with_tool(() => {
    expect run_ruled(four_places, rows, "--snap 1 --worksheet")
      == CommandResult { stdout: expected }
  })
}

test "a worksheet that isn't filled in only adds two lines to the summary" with scenarios {
  with_tool(() => {
    write_file("t.csv", panel)
    sheet = run_command("t.csv --scale 0.5 --snap 1 --worksheet").stdout
    counts = "Meetings ruled: 0\nPlaces left open: 2\nPlaces accepted: 0\n"
    expect run_command("t.csv --scale 0.5 --snap 1 --rulings -", input: sheet)
      == CommandResult { stdout: panel_report.replace("Places left open: 2\n", counts) }
  })
}

test "a place is accepted if one circle holds all of it, and is counted once" with scenarios {
  input = panel + as_rows("chip 30,15 31,15 30,16 30,15")
  rows = """
    accept,25,10.2,0.2
    accept,35,10,0.3
    accept,35,10.4,0.3
    accept,30.5,15.5,1
    accept,25,10,2
    accept,100,100,1

    """
  expected = """
    Crack length: 97.887 mm (97.587 mm as traced)
    Junctions: 2 (2 with 3 branches)
    Islands: 4 (200.000000 mm² in all)
    Joins made: 3
    Meetings ruled: 0
    Places left open: 1
    Places accepted: 2

    Junctions
      (20, 0): 3 branches
      (20, 20): 3 branches

    Islands
      (20, 0) to (40, 20): 99.875000 mm²
      (0, 0) to (20, 20): 87.500000 mm²
      (5, 5) to (15, 15): 12.500000 mm²
      (30, 15) to (31, 16): 0.125000 mm²

    Left open
      cracks run side by side:
        (35, 10): end of twin-1
        (35, 10.4): end of twin-2

    """
  with_tool(() => {
    write_file("r.csv", rulings_header + rows)
    expect run_command("- --scale 0.5 --snap 1 --rulings r.csv", input: input)
      == CommandResult { stdout: expected }
  })
}
