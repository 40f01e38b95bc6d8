// Circles on the sky, and the great circles that touch them.
import ./sky { Cone, Direction, Vector }

// How far a cone's circle is from its edge. That's well clear of rounding a waypoint.
pub const standoff = 0.001

// Bearings round a circle go from north to east. One with no radius is a point.
pub data Circle { center: Vector, north: Vector, east: Vector, radius: F64 }

pub fn Circle.new(middle: Direction, radius: F64) -> Circle {
  center = middle.vector()
  east = Direction { ra: (middle.ra + 90.0).floor_mod(360.0), dec: 0.0 }.vector()
  Circle { center, north: center.cross(east), east, radius }
}

pub fn Circle.around(cone: Cone) -> Circle { Circle(cone.axis, cone.half_angle + standoff) }

pub fn Circle.point(self, bearing: F64, distance: F64) -> Vector {
  outward = @north * bearing.to_radians().cos() + @east * bearing.to_radians().sin()
  @center * distance.to_radians().cos() + outward * distance.to_radians().sin()
}

// Returns a bearing from -180 to 180.
pub fn Circle.bearing_of(self, point: Vector) -> F64 {
  @east.dot(point).atan2(@north.dot(point)).to_degrees()
}

// Returns the way that the tangent at a bearing runs.
pub fn Circle.heading(self, bearing: F64) -> Vector {
  @east * bearing.to_radians().cos() - @north * bearing.to_radians().sin()
}

// Returns the bearings whose tangents touch another circle too, from 0 to 360.
pub fn Circle.shared_tangents(self, other: Circle) -> List<F64> {
  // The sine of the angle from the other center to a tangent is a sine wave in the bearing.
  peak = @bearing_of(other.center)
  height = @center.cross(other.center).length() * @radius.to_radians().cos()
  middle = @center.dot(other.center) * @radius.to_radians().sin()

  var bearings = List<F64>()
  for side in [-1.0, 1.0] {
    cosine = (middle + side * other.radius.to_radians().sin()) / height
    if cosine.abs() <= 1.0 {
      apart = cosine.acos().to_degrees()
      bearings.extend([(peak - apart).floor_mod(360.0), (peak + apart).floor_mod(360.0)])
    }
  }

  bearings
}
