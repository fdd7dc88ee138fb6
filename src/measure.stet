// Measures a tracing. Everything here is in steps of the grid, and the report applies the scale.
import ./closing
import ./corners { Corner }
import ./correcting
import ./geometry { Distance, Point }
import ./islands { Island }
import ./joins { Join }
import ./meeting { is_close }
import ./network { Junction, Network }
import ./rulings { Meet }
import ./snapping { Opening }
import ./tracing { Tracing }

pub data Measurements {
  length: F64,
  traced_length: F64,  // before any meet was drawn, or any gap closed
  junctions: List<Junction>,
  islands: List<Island>,
  join_count: Size,
  openings: List<Opening>,
  close_corners: List<Corner>,  // before any gap was closed
  small_islands: List<Island>,  // those of the islands that may be slips
}

// Somewhere that the tracer should look at again.
pub type Place = open_ends(Opening) | close_corner(Corner) | small_island(Island)

fn Place.first_point(self) -> Point {
  match self {
    :open_ends(opening) => opening.ends[0].tip
    :close_corner(corner) => corner.point
    :small_island(island) => island.bounds.low
  }
}

// Returns the points that the report shows for a place.
pub fn Place.points(self) -> List<Point> {
  match self {
    :open_ends(opening) => opening.ends.map(end => end.tip)
    :close_corner(corner) => [corner.point]
    :small_island(island) => [island.bounds.low, island.bounds.high]
  }
}

// Returns the places left open, by x and then y. On a tie, islands come last, the larger first.
pub fn Measurements.places(self) -> List<Place> {
  // No place hides another.
  claim result.size == @openings.size + @close_corners.size + @small_islands.size
  claim every opening in @openings { result.has(:open_ends(opening)) }
  claim every corner in @close_corners { result.has(:close_corner(corner)) }
  claim every island in @small_islands { result.has(:small_island(island)) }

  places = @openings.map(opening => Place.open_ends(opening))
    + @close_corners.map(corner => Place.close_corner(corner))
    + @small_islands.map(island => Place.small_island(island))
  places.sorted_by(place => place.first_point())
}

// An island is listed if, and only if, it's no larger than a square of the snapping distance.
spec fn lists_its_small_islands(found: Measurements, snap: Int) -> Bool {
  (every island in found.small_islands { found.islands.has(island) })
    and every island in found.islands {
      found.small_islands.has(island) == (island.twice_area <= 2 * snap * snap)
    }
}

// This takes the network so that its memory is freed before the next one is built.
fn closed(take network: Network, made: [Join]) -> Tracing { closing.apply(network, made) }

fn measure_network(take traced: Network, snap: Distance) -> Measurements uses nothing {
  // No end is moved too far, and no ends that are a chain, parallel or drawing apart are drawn to
  // one point, whether by one join or by several.
  claim before closing.apply(_, made) {
    every join in made {
      every tail in join.meeting.tails { is_close(tail.tip, join.hub.point, snap) }
    }
  }

  claim before closing.apply(_, made) {
    every first in made {
      every second in made { joins.may_share_a_hub(first, second, snap) }
    }
  }

  // What's reported, and what's carried out, is the plan for this network.
  claim result.openings == snapping.plan(old traced, snap).openings
  claim before closing.apply(_, made) { made == snapping.plan(old traced, snap).joins }
  claim snapping.plan(old traced, snap).joins.is_empty() or closing.apply called

  claim lists_its_small_islands(result, snap)

  plan = snapping.plan(traced, snap)
  traced_length = traced.length()
  close_corners = corners.close_to_a_crack(traced, snap)
  network = if plan.joins.is_empty() { traced } else { Network(closed(traced, plan.joins)) }
  measured = islands.find(network)
  small_islands = measured.filter(island => island.twice_area <= 2 * i128(snap) * snap)
  Measurements {
    length: network.length(),
    traced_length,
    junctions: network.junctions(),
    islands: measured,
    join_count: plan.joins.size,
    openings: plan.openings,
    close_corners,
    small_islands,
  }
}

pub fn measure(tracing: Tracing, snap: Distance) -> Measurements uses nothing {
  // What's reported, and what's carried out, is the plan for this tracing.
  claim result.openings == snapping.plan(Network(tracing), snap).openings
  claim before closing.apply(_, made) { made == snapping.plan(Network(tracing), snap).joins }
  claim snapping.plan(Network(tracing), snap).joins.is_empty() or closing.apply called

  claim identical(result, measure_network(Network(tracing), snap))
  claim lists_its_small_islands(result, snap)

  measure_network(Network(tracing), snap)
}

// Measures a tracing as if it had been drawn the way that these rulings correct it.
pub fn with_meets(tracing: Tracing, meets: [Meet], snap: Distance) -> Measurements uses nothing {
  // The claims on measuring a network hold for the corrected one, or for the traced one if that's
  // all.
  claim if meets.is_empty() { succeeds and identical(result, measure(tracing, snap)) }
  claim if succeeds and not meets.is_empty() {
    identical(result, Measurements {
      ..measure_network(correcting.apply(Network(tracing), meets), snap),
      traced_length: Network(tracing).length(),
    })
  }

  // These are the figures that are reported, with or without a meet.
  claim if succeeds { lists_its_small_islands(result, snap) }

  if meets.is_empty() { return measure(tracing, snap) }

  traced = Network(tracing)
  traced_length = traced.length()
  Measurements { ..measure_network(correcting.apply(traced, meets), snap), traced_length }
}
