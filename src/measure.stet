// Measures a tracing. Everything here is in steps of the grid, and the report applies the scale.
import ./closing
import ./geometry { Distance }
import ./islands { Island }
import ./joins
import ./meeting { is_close }
import ./network { Junction, Network }
import ./snapping { Opening }
import ./tracing { Tracing }

pub data Measurements {
  length: F64,
  traced_length: F64,  // before any gaps were closed
  junctions: List<Junction>,
  islands: List<Island>,
  join_count: Size,
  openings: List<Opening>,
}

pub fn measure(tracing: Tracing, snap: Distance) -> Measurements uses nothing {
  // No end is moved too far, and no chain and no parallel ends are drawn to one point, whether by
  // one join or by several.
  claim before closing.apply(_, made) {
    every join in made {
      every tail in join.meeting.tails { is_close(tail.tip, join.hub.point, snap) }
    }
  }

  claim before closing.apply(_, made) {
    every first in made {
      every second in made { joins.may_share_a_hub(first, second, snap) }
    }
  }

  // What's reported, and what's carried out, is the plan for this tracing.
  claim result.openings == snapping.plan(Network(tracing), snap).openings
  claim before closing.apply(_, made) { made == snapping.plan(Network(tracing), snap).joins }
  claim snapping.plan(Network(tracing), snap).joins.is_empty() or closing.apply called

  traced = Network(tracing)
  plan = snapping.plan(traced, snap)
  traced_length = traced.length()
  network = if plan.joins.is_empty() { traced } else { Network(closing.apply(traced, plan.joins)) }
  Measurements {
    length: network.length(),
    traced_length,
    junctions: network.junctions(),
    islands: islands.find(network),
    join_count: plan.joins.size,
    openings: plan.openings,
  }
}
