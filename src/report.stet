// Writes the measurements as text. Lengths and areas are in millimeters. Places are in the
// tracing's own units, so that they can be found in it.
import csv
import printf
import ./accepting
import ./circles { Circle }
import ./geometry { Distance, Point, steps_per_unit }
import ./islands { Island }
import ./measure { Measurements, Place }
import ./network { Junction }
import ./rulings { Rulings, no_rulings }

// Millimeters of painting to one unit of the tracing.
pub type Scale = F64 where 0 < it <= 1_000_000, "must be above 0, and at most 1000000"

type Units = Decimal(6)

fn units_text(steps: Int) -> Text { Units.units(steps).text().without_trailing_zeros() }

fn place_text(point: Point) -> Text { "({units_text(point.x)}, {units_text(point.y)})" }

fn length_text(steps: F64, scale: Scale) -> Text {
  "{(steps / F64(steps_per_unit) * scale).to_fixed(3)} mm"
}

fn area_text(twice_area: i128, scale: Scale) -> Text {
  square_units = F64(twice_area) / (2.0 * F64(steps_per_unit * steps_per_unit))
  "{(square_units * scale * scale).to_fixed(6)} mm²"
}

fn island_summary(islands: [Island], scale: Scale) -> Text {
  if islands.is_empty() { return "0" }
  "{islands.size} ({area_text(islands.sum(island => island.twice_area), scale)} in all)"
}

// Returns a text such as "3 (2 with 3 branches, 1 with 4 branches)".
fn junction_summary(junctions: [Junction]) -> Text {
  if junctions.is_empty() { return "0" }
  var counts = Map<Int, Int>()
  for branches in junctions.map(junction => junction.branches).sorted() {
    counts.increment(branches)
  }

  kinds = counts.map((branches, count) => "{count} with {branches} branches")
  "{junctions.size} ({kinds.join(", ")})"
}

// Returns nothing if there are no lines.
fn section(title: Str, lines: [Text]) -> Text {
  if lines.is_empty() { "" } else { "\n{title}\n  {lines.join("\n  ")}\n" }
}

fn junction_line(junction: Junction) -> Text {
  "{place_text(junction.point)}: {junction.branches} branches"
}

fn island_line(island: Island, scale: Scale) -> Text {
  (low, high) = (place_text(island.bounds.low), place_text(island.bounds.high))
  "{low} to {high}: {area_text(island.twice_area, scale)}"
}

fn end_line(point: Point, strokes: [Text]) -> Text {
  "{place_text(point)}: end of {printf.replace_control_chars(strokes.join(" and "))}"
}

fn under(heading: Str, details: [Text]) -> List<Text> {
  var lines: List<Text> = ["{heading}:"]
  lines.append(details.map(detail => "  {detail}"))
  lines
}

fn reason_text(place: Place) -> Text {
  match place {
    :open_ends(opening) => opening.reason.text
    :close_corner(_) => "a corner is close to another crack"
    :small_island(_) => "an island is so small that it may be a slip"
  }
}

fn place_lines(place: Place, scale: Scale) -> List<Text> {
  details: List<Text> = match place {
    :open_ends(opening) => opening.ends.map(end => end_line(end.tip, end.strokes))
    :close_corner(corner) => [end_line(corner.point, corner.strokes)]
    :small_island(island) => [island_line(island, scale)]
  }

  under(reason_text(place), details)
}

pub fn text(found: Measurements, scale: Scale, rulings: Rulings = no_rulings) -> Text {
  places = accepting.apply(found, rulings.accepts)
  var summary = """
    Crack length: {length_text(found.length, scale)} ({length_text(found.traced_length, scale)} as traced)
    Junctions: {junction_summary(found.junctions)}
    Islands: {island_summary(found.islands, scale)}
    Joins made: {found.join_count}

    """
  if not rulings.aparts.is_empty() { summary.add("Joins stopped: {found.stopped_count}\n") }
  if rulings.is_given { summary.add("Meetings ruled: {rulings.meets.size}\n") }
  summary.add("Places left open: {places.open.size}\n")
  if rulings.is_given { summary.add("Places accepted: {places.accepted_count}\n") }

  summary
    + section("Junctions", found.junctions.map(junction_line))
    + section("Islands", found.islands.map(island => island_line(island, scale)))
    + section("Left open", places.open.flat_map(place => place_lines(place, scale)))
}

// Returns a rulings file to fill in, with a circle around each open place.
pub fn worksheet(found: Measurements, snap: Distance, rulings: Rulings) -> Text {
  var sheet = csv.Writer.for_programs(',', line_ending: :lf)
  sheet.write_row(["ruling", "x", "y", "radius", "reason"])
  for place in accepting.apply(found, rulings.accepts).open {
    Circle { center, radius } = Circle.around(place.points(), snap)
    (x, y) = (units_text(center.x), units_text(center.y))
    sheet.write_row(["", x, y, units_text(radius), reason_text(place)])
  }

  sheet.take_text()
}
