// Measures a tracing. Everything here is in steps of the grid, and the report applies the scale.
import ./network { Junction, Network }
import ./tracing { Tracing }

pub data Measurements { length: F64, junctions: List<Junction> }

pub fn measure(tracing: Tracing) -> Measurements {
  network = Network(tracing)
  Measurements { length: network.length(), junctions: network.junctions() }
}
