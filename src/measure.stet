// Measures a tracing. Everything here is in steps of the grid, and the report applies the scale.
import ./geometry { Distance }
import ./islands { Island }
import ./joins
import ./network { Junction, Network }
import ./snapping { Opening }
import ./tracing { Tracing }

pub data Measurements {
  length: F64,
  traced_length: F64,  // before any gaps were closed
  junctions: List<Junction>,
  islands: List<Island>,
  join_count: Size,
  openings: List<Opening>,
}

pub fn measure(tracing: Tracing, snap: Distance) -> Measurements uses nothing {
  traced = Network(tracing)
  plan = snapping.plan(traced, snap)
  traced_length = traced.length()
  network = if plan.joins.is_empty() { traced } else { Network(joins.apply(traced, plan.joins)) }
  Measurements {
    length: network.length(),
    traced_length,
    junctions: network.junctions(),
    islands: islands.find(network),
    join_count: plan.joins.size,
    openings: plan.openings,
  }
}
