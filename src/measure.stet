// Measures a tracing. Everything here is in steps of the grid, and the report applies the scale.
import ./circles { Circle }
import ./closing
import ./corners { Corner }
import ./correcting
import ./geometry { Distance, Point }
import ./islands { Island }
import ./joins { Join }
import ./meeting { is_close }
import ./network { Junction, Network }
import ./rulings { Rulings, no_rulings }
import ./snapping { Opening }
import ./stopping { RuledPlan }
import ./tracing { Tracing }

pub data Measurements {
  length: F64,
  traced_length: F64,  // before any meet was drawn, or any gap closed
  junctions: List<Junction>,
  islands: List<Island>,
  join_count: Size,
  stopped_count: Size,  // the joins that an apart stopped
  settled_count: Size,  // the openings whose ends were all ruled apart
  openings: List<Opening>,
  close_corners: List<Corner>,  // before any gap was closed
  small_islands: List<Island>,  // those of the islands that may be slips
}

// Somewhere that the tracer should look at again.
pub type Place = open_ends(Opening) | close_corner(Corner) | small_island(Island)

fn Place.first_point(self) -> Point {
  match self {
    :open_ends(opening) => opening.ends[0].tip
    :close_corner(corner) => corner.point
    :small_island(island) => island.bounds.low
  }
}

// Returns the points that the report shows for a place.
pub fn Place.points(self) -> List<Point> {
  match self {
    :open_ends(opening) => opening.ends.map(end => end.tip)
    :close_corner(corner) => [corner.point]
    :small_island(island) => [island.bounds.low, island.bounds.high]
  }
}

// Returns the places left open, by x and then y. On a tie, islands come last, the larger first.
pub fn Measurements.places(self) -> List<Place> {
  // No place hides another.
  claim result.size == @openings.size + @close_corners.size + @small_islands.size
  claim every opening in @openings { result.has(:open_ends(opening)) }
  claim every corner in @close_corners { result.has(:close_corner(corner)) }
  claim every island in @small_islands { result.has(:small_island(island)) }

  places = @openings.map(opening => Place.open_ends(opening))
    + @close_corners.map(corner => Place.close_corner(corner))
    + @small_islands.map(island => Place.small_island(island))
  places.sorted_by(place => place.first_point())
}

// An island is listed if, and only if, it's no larger than a square of the snapping distance.
spec fn lists_its_small_islands(found: Measurements, snap: Int) -> Bool {
  (every island in found.small_islands { found.islands.has(island) })
    and every island in found.islands {
      found.small_islands.has(island) == (island.twice_area <= 2 * snap * snap)
    }
}

// This takes the network so that its memory is freed before the next one is built.
fn closed(take network: Network, made: [Join]) -> Tracing { closing.apply(network, made) }

spec fn plan_for(network: Network, snap: Distance, aparts: [Circle]) -> RuledPlan {
  stopping.plan(network, snap, stopping.tips_in(network, aparts))
}

// Closes a network's gaps and measures it. The length as traced is only passed on.
fn measure_network(
  take traced: Network,
  traced_length: F64,
  snap: Distance,
  aparts: [Circle],
) -> Measurements uses nothing {
  // No end is moved too far, and no ends that are a chain, parallel or drawing apart are drawn to
  // one point, whether by one join or by several.
  claim before closing.apply(_, made) {
    every join in made {
      every tail in join.meeting.tails { is_close(tail.tip, join.hub.point, snap) }
    }
  }

  claim before closing.apply(_, made) {
    every first in made {
      every second in made { joins.may_share_a_hub(first, second, snap) }
    }
  }

  // What's reported, and what's carried out, is the plan for this network.
  claim result.openings == plan_for(old traced, snap, aparts).openings
  claim result.join_count == plan_for(old traced, snap, aparts).joins.size
  claim result.stopped_count == plan_for(old traced, snap, aparts).stopped_count
  claim result.settled_count == plan_for(old traced, snap, aparts).settled_count
  claim before closing.apply(_, made) { made == plan_for(old traced, snap, aparts).joins }
  claim plan_for(old traced, snap, aparts).joins.is_empty() or closing.apply called

  claim lists_its_small_islands(result, snap)

  apart = stopping.tips_in(traced, aparts)
  plan = stopping.plan(traced, snap, apart)
  close_corners = corners.close_to_a_crack(traced, plan, snap)

  // A join shifts a crack by rounding, and that mustn't catch an end that's ruled apart.
  network = if plan.joins.is_empty() { traced } else { Network(closed(traced, plan.joins), apart) }
  measured = islands.find(network)
  small_islands = measured.filter(island => island.twice_area <= 2 * i128(snap) * snap)
  Measurements {
    length: network.length(),
    traced_length,
    junctions: network.junctions(),
    islands: measured,
    join_count: plan.joins.size,
    stopped_count: plan.stopped_count,
    settled_count: plan.settled_count,
    openings: plan.openings,
    close_corners,
    small_islands,
  }
}

// Measures a tracing as if it had been drawn the way that the meets correct it.
pub fn measure(tracing: Tracing, snap: Distance, rulings: Rulings = no_rulings) -> Measurements
    uses nothing {
  // The claims on measuring a network hold for the corrected one, or for the traced one if there's
  // no meet. Only a meet can be refused.
  claim succeeds or not rulings.meets.is_empty()
  claim if succeeds {
    traced = Network(tracing)
    network = if rulings.meets.is_empty() {
      traced
    } else {
      correcting.apply(traced, rulings.meets)
    }

    identical(result, measure_network(network, traced.length(), snap, rulings.aparts))
  }

  claim if succeeds { identical(result.traced_length, Network(tracing).length()) }
  claim if succeeds { lists_its_small_islands(result, snap) }

  traced = Network(tracing)
  traced_length = traced.length()
  network = if rulings.meets.is_empty() { traced } else { correcting.apply(traced, rulings.meets) }
  measure_network(network, traced_length, snap, rulings.aparts)
}
