// Short ways for tests to write directions and cones.
import ./sky { Arc, Cone, Direction }

pub fn at(ra: F64, dec: F64) -> Direction { Direction { ra, dec } }

pub fn arc(from: Direction, to: Direction) -> Arc { Arc { from, to } }

pub fn cone(ra: F64, dec: F64, half_angle: F64) -> Cone {
  Cone { name: "Sun", axis: at(ra, dec), half_angle }
}
