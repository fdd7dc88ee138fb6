// These tests run the real main on a simulated machine, to check its options, files and exit codes.
// Those in command/ use the same helpers to check what it reports.
import server/scenarios { CommandResult, run_command, write_file }
import ./sketches { as_csv, header }

pub const rulings_header = "ruling,x,y,radius\n"

pub const panel: Str = embed "../examples/panel.csv"
pub const panel_report: Str = embed "../examples/panel.txt"
const panel_rulings: Str = embed "../examples/panel-rulings.csv"
const panel_ruled_report: Str = embed "../examples/panel-ruled.txt"

pub const frame = "f 0,0 20,0 20,10 0,10 0,0"

// A crack that stops just short of cutting the frame in two.
pub const short_divider = "{frame}; a 10,0 10,9.5"

// Two ends that stop short of one point, from opposite sides, and are out of each other's reach.
pub const chain = "{frame}; u 0,5 20,5; a 10,0 10,4.3; b 10,10 10,5.7"

pub fn with_tool(scene: fn()) { scenarios.run(main, autostart: false, scene) }

// Runs the command on a sketch, at a scale of 1.
pub fn run_on(strokes: Str, options: Str = "--snap 1") -> CommandResult {
  run_command("- --scale 1 {options}", input: as_csv(strokes))
}

// Runs it with a rulings file that has these rows.
pub fn run_ruled(strokes: Str, rows: Str, options: Str = "--snap 1") -> CommandResult {
  write_file("r.csv", rulings_header + rows)
  run_on(strokes, "--rulings r.csv {options}")
}

test "the usual job runs as the README shows it" with scenarios {
  command = "- --scale 0.5 --snap 1"
  with_tool(() => {
    expect run_command(command, input: panel) == CommandResult { stdout: panel_report }

    blank = panel_rulings.replace("accept,", ",").replace("meet,", ",")
    expect run_command("{command} --worksheet", input: panel) == CommandResult { stdout: blank }

    write_file("r.csv", panel_rulings)
    expect run_command("{command} --rulings r.csv", input: panel)
      == CommandResult { stdout: panel_ruled_report }
  })
}

test "a file and standard input give the same report" with scenarios {
  input = as_csv("a 0,0 4,0; b 1.5,-1 1.5,1; c 3,0 3,1 1.5,1")
  expected = """
    Crack length: 4.250 mm (4.250 mm as traced)
    Junctions: 2 (1 with 3 branches, 1 with 4 branches)
    Islands: 1 (0.375000 mm² in all)
    Joins made: 0
    Places left open: 0

    Junctions
      (1.5, 0): 4 branches
      (3, 0): 3 branches

    Islands
      (1.5, 0) to (3, 1): 0.375000 mm²

    """
  with_tool(() => {
    write_file("in.csv", input)
    expect run_command("in.csv --scale 0.5 --snap 0") == CommandResult { stdout: expected }
    expect run_command("- --scale 0.5 --snap 0", input: input) == CommandResult { stdout: expected }
  })
}

test "islands that lie one inside another are each counted once" with scenarios {
  strokes =
    "a 0,0 20,0 20,20 0,20 0,0; b 4,4 16,4 16,16 4,16 4,4; c 8,8 12,8 12,11 8,8;" + "d 0,10 2,10"
  expected = """
    Crack length: 71.000 mm (71.000 mm as traced)
    Junctions: 1 (1 with 3 branches)
    Islands: 3 (100.000000 mm² in all)
    Joins made: 0
    Places left open: 0

    Junctions
      (0, 10): 3 branches

    Islands
      (0, 0) to (20, 20): 64.000000 mm²
      (4, 4) to (16, 16): 34.500000 mm²
      (8, 8) to (12, 11): 1.500000 mm²

    """
  with_tool(() => {
    expect run_command("- --scale 0.5 --snap 1", input: as_csv(strokes))
      == CommandResult { stdout: expected }
  })
}

test "an empty tracing measures nothing" with scenarios {
  with_tool(() => {
    expect run_command("- --scale 1 --snap 1", input: header).stdout.lines() == [
      "Crack length: 0.000 mm (0.000 mm as traced)",
      "Junctions: 0",
      "Islands: 0",
      "Joins made: 0",
      "Places left open: 0",
    ]
  })
}

test "a label can't break the report's lines or control the terminal" with scenarios {
  input = header + "\"x\ny\u{1b}[2J\",0,0,9,0\nb,-9,0.2,19,0.2\n"
  with_tool(() => {
    report = run_command("- --scale 1 --snap 1", input: input).stdout
    expect report.contains("(0, 0): end of x")
    expect not report.contains("x\n") and not report.contains("\u{1b}")
  })
}

test "a bad tracing exits with 1, and prints no report" with scenarios {
  with_tool(() => {
    expect run_command("- --scale 1 --snap 1", input: header + "a,0,0,1,1\na,0,x,1,1\n")
      == CommandResult { exit_code: 1, stderr: "craquelure: y1: must be a number, on line 3\n" }

    write_file("photo", [u8(0xff), 0xd8])
    expect run_command("photo --scale 1 --snap 1")
      == CommandResult { exit_code: 1, stderr: "craquelure: the tracing isn't UTF-8 text\n" }
  })
}

test "a coordinate that's out of range exits with 1, and gives its line" with scenarios {
  with_tool(() => {
    outcome = run_on("a 0,0 1,1 1000000.1,1")
    expect outcome.exit_code == 1 and outcome.stdout == "" and outcome.stderr.contains("line 3")
  })
}

test "bad rulings exit with 1 and give their lines, and nothing is printed" with scenarios {
  (rows, message) = each(
    (
      "meet,10,5,2\naccept,10,5,2\nmeet,13,5,1\n",
      "two meet circles overlap or touch, on line 2 and line 4",
    ),
    (
      "meet,10,5,0.5\nmeet,10,2,0.5\nmeet,10,5.7,0.1\n",
      "a meet has fewer than two points on its rim to draw from, on line 4",
    ),
    ("join,10,5,2\n", "ruling: must be meet, accept, apart or blank, on line 2"),
    ("accept,10,five,2\n", "y: must be a number, on line 2"),
    ("accept,10,5\n", "a row has a different number of cells than the header, on line 2"),
  )
  output = each("", "--worksheet")
  with_tool(() => {
    expect run_ruled(chain, rows, "--snap 1 {output}")
      == CommandResult { exit_code: 1, stderr: "craquelure: bad rulings: {message}\n" }
  })
}

test "an apart with a bad radius is refused" with scenarios {
  rows = "apart,10,9.5,0.2\napart,10,9.5,0\n"
  message = "radius: must be above 0, once rounded, and at most 3000000, on line 3"
  with_tool(() => {
    expect run_ruled(short_divider, rows)
      == CommandResult { exit_code: 1, stderr: "craquelure: bad rulings: {message}\n" }
  })
}

test "a missing file exits with 2" with scenarios {
  with_tool(() => {
    expect run_command("x --scale 1 --snap 1")
      == CommandResult { exit_code: 2, stderr: "craquelure: \"x\": no such file or folder\n" }
  })
}

test "a missing rulings file exits with 2" with scenarios {
  with_tool(() => {
    expect run_on(chain, "--snap 1 --rulings r.csv") == CommandResult {
      exit_code: 2,
      stderr: "craquelure: can't read the rulings: \"r.csv\": no such file or folder\n",
    }
  })
}

test "a missing or impossible scale exits with 2" with scenarios {
  option = each("", "--scale 0", "--scale -1", "--scale nan", "--scale 1e7", "--scale big")
  with_tool(() => {
    outcome = run_command("- --snap 1 {option}", input: header)
    expect outcome.exit_code == 2 and outcome.stdout == "" and outcome.stderr.contains("--scale")
  })
}

test "a missing or impossible snapping distance exits with 2" with scenarios {
  option = each("", "--snap -1", "--snap nan", "--snap 1000001")
  with_tool(() => {
    outcome = run_command("- --scale 1 {option}", input: header)
    expect outcome.exit_code == 2 and outcome.stdout == "" and outcome.stderr.contains("--snap")
  })
}

test "the tracing and the rulings can't both come from standard input" with scenarios {
  with_tool(() => {
    outcome = run_on(chain, "--snap 1 --rulings -")
    expect outcome.exit_code == 2 and outcome.stdout == "" and outcome.stderr.contains("--rulings")
  })
}

test "an option that takes a value is refused if it's given twice" with scenarios {
  (name, again) = each(
    ("--rulings", "--rulings b.csv"),
    ("--rulings", "--rulings=a.csv"),
    ("--scale", "--scale 2"),
    ("--snap", "--snap 1"),
  )
  with_tool(() => {
    write_file("t.csv", as_csv(short_divider))
    write_file("a.csv", rulings_header + "apart,10,9.5,0.2\n")
    write_file("b.csv", rulings_header + "accept,0,0,1\n")
    outcome = run_command("t.csv --scale 1 --snap 1 --rulings a.csv {again}")
    expect outcome.exit_code == 2 and outcome.stdout == "" and outcome.stderr.contains(name)
  })
}

test "a flag may be given twice" with scenarios {
  with_tool(() => {
    expect run_command("- --scale 1 --snap 1 --worksheet --worksheet", input: header)
      == CommandResult { stdout: "ruling,x,y,radius,reason\n" }
  })
}
