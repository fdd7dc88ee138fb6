import cli
import io
import system
import ./geometry
import ./measure
import ./report
import ./rulings { Rulings, no_rulings }
import ./tracing

type Snap = F64 where 0 <= it <= F64(geometry.max_units), "must be from 0 to 1000000"

// Measures the cracks, junctions and paint islands in a tracing of craquelure.
data Options {
  file: cli.FileOrDash,  // a CSV file with the header stroke,x1,y1,x2,y2, or - for standard input
  scale: report.Scale,   // millimeters of painting to one unit of the tracing
  snap: Snap,            // how far a loose end may move to close a gap, in units of the tracing
  // a CSV file with the header ruling,x,y,radius that settles open places
  rulings: cli.FileOrDash?,
  worksheet: Bool,  // in place of the report, print a rulings file to fill in
}

Options is cli.Cli {
  file as "FILE", scale as "--scale MM", snap as "--snap UNITS", rulings as "--rulings FILE"
}

const bad_input: u8 = 1
const unreadable: u8 = 2
const output_lost: u8 = 3

fn complain(exit_code: u8, message: Str) -> u8 {
  io.report(exit_code, "craquelure: {system.unquoted_line(message)}")
}

fn read_rulings(file: cli.FileOrDash?) -> Rulings {
  given = file else return no_rulings
  rulings.parse(io.reader_or_stdin(given.path()).read_all())
}

fn main() -> u8 {
  options = cli.read<Options>("craquelure", reject_repeats: true) catch e { return cli.report(e) }
  if options.file.path() is none and options.rulings is some(file) and file.path() is none {
    return cli.report(cli.invalid("craquelure", "FILE and --rulings can't both be standard input"))
  }

  bytes = io.reader_or_stdin(options.file.path()).read_all() catch e {
    return complain(unreadable, "{e}")
  }

  ruled = read_rulings(options.rulings) catch e {
    if e is io.Error(_) { return complain(unreadable, "can't read the rulings: {e}") }
    return complain(bad_input, "bad rulings: {e}")
  }

  text = bytes.utf8() else return complain(bad_input, "the tracing isn't UTF-8 text")
  traced = tracing.parse(text) catch e { return complain(bad_input, "{e}") }
  snap = tracing.to_steps(options.snap)
  found = measure.measure(traced, snap, ruled) catch e {
    return complain(bad_input, "bad rulings: {e}")
  }

  output = if options.worksheet {
    report.worksheet(found, snap, ruled)
  } else {
    report.text(found, options.scale, ruled)
  }

  io.with_stdout(add => add(output)) catch e {
    return complain(output_lost, "the report is incomplete: {e.text()}")
  }

  0
}
