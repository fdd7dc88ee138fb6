// Measures a tracing. Everything here is in steps of the grid, and the report applies the scale.
import ./islands { Island }
import ./network { Junction, Network }
import ./tracing { Tracing }

pub data Measurements { length: F64, junctions: List<Junction>, islands: List<Island> }

pub fn measure(tracing: Tracing) -> Measurements {
  network = Network(tracing)
  Measurements {
    length: network.length(),
    junctions: network.junctions(),
    islands: islands.find(network),
  }
}
