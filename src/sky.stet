// Directions in the sky, and the cones that the camera has to stay out of. Angles are in degrees.
import json { Json }
import vectors

pub type RightAscension = F64 where 0.0 <= it <= 360.0, "must be from 0 to 360"
pub type Declination = F64 where -90.0 <= it <= 90.0, "must be from -90 to 90"
pub type HalfAngle = F64 where 0.0 < it < 180.0, "must be above 0 and below 180"

pub type Name = Text
  where not it.is_blank() and not it.chars.any(char => char.is_unsafe_to_print()),
    "must be printable and not blank"

pub data Direction { ra: RightAscension, dec: Declination }

pub Direction is Json

// The shorter way along the great circle through two directions.
pub data Arc { from: Direction, to: Direction }

pub data Cone { name: Name, axis: Direction, half_angle: HalfAngle }

pub Cone is Json

pub type Vector = vectors.Vec3<F64>

pub fn Direction.vector(self) -> Vector {
  (ra, dec) = (@ra.to_radians(), @dec.to_radians())
  vectors.vec3(dec.cos() * ra.cos(), dec.cos() * ra.sin(), dec.sin())
}

// Unlike the arccosine of a dot product, this stays accurate near 0 and 180 degrees.
pub fn angle_between(a: Vector, b: Vector) -> F64 {
  a.cross(b).length().atan2(a.dot(b)).to_degrees()
}

pub fn Direction.angle_to(self, other: Direction) -> F64 {
  angle_between(@vector(), other.vector())
}

// Right ascensions of 0 and 360 are the same, and at a pole they all are.
pub fn Direction.is_same_as(self, other: Direction) -> Bool {
  @dec == other.dec and (@dec.abs() == 90.0 or @ra.floor_mod(360.0) == other.ra.floor_mod(360.0))
}

// Returns how far a direction is from the cone's edge, which is negative if it's inside.
pub fn Cone.gap_to(self, direction: Direction) -> F64 { direction.angle_to(@axis) - @half_angle }
