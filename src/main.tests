// These tests run the real main on a simulated machine.
import server/scenarios { CommandResult, run_command, write_file }

const header = "stroke,x1,y1,x2,y2\n"

fn with_tool(scene: fn()) { scenarios.run(main, autostart: false, scene) }

test "a file and standard input give the same report" with scenarios {
  input = header + "a,0,0,4,0\nb,1.5,-1,1.5,1\nc,3,0,3,1\nc,3,1,1.5,1\n"
  expected = """
    Crack length: 4.250 mm
    Junctions: 2 (1 with 3 branches, 1 with 4 branches)
    Islands: 1 (0.375000 mm² in all)

    Junctions
      (1.5, 0): 4 branches
      (3, 0): 3 branches

    Islands
      (1.5, 0) to (3, 1): 0.375000 mm²

    """
  with_tool(() => {
    write_file("in.csv", input)
    expect run_command("in.csv --scale 0.5") == CommandResult { stdout: expected }
    expect run_command("- --scale 0.5", input: input) == CommandResult { stdout: expected }
  })
}

test "a bad tracing exits with 1, and prints no report" with scenarios {
  with_tool(() => {
    expect run_command("- --scale 1", input: header + "a,0,0,1,1\na,0,x,1,1\n")
      == CommandResult { exit_code: 1, stderr: "craquelure: y1: must be a number, on line 3\n" }

    write_file("photo", [u8(0xff), 0xd8])
    expect run_command("photo --scale 1")
      == CommandResult { exit_code: 1, stderr: "craquelure: the tracing isn't UTF-8 text\n" }
  })
}

test "a missing file exits with 2" with scenarios {
  with_tool(() => {
    expect run_command("x --scale 1")
      == CommandResult { exit_code: 2, stderr: "craquelure: \"x\": no such file or folder\n" }
  })
}

test "a missing or impossible scale exits with 2" with scenarios {
  option = each("", "--scale 0", "--scale -1", "--scale nan", "--scale 1e7", "--scale big")
  with_tool(() => {
    outcome = run_command("- {option}", input: header)
    expect outcome.exit_code == 2 and outcome.stdout == "" and outcome.stderr.contains("--scale")
  })
}
