// How far the camera can turn from one direction along a great circle, before a cone stops it.
import ./sky { Cone, Vector }

// Rays stop this far from a cone. That's well clear of rounding a waypoint, and a little inside the
// circles that circle.stet draws, so a ray that only touches one of those goes on.
const padding = 0.0009

// The longest arc that's allowed, less the room to round both of its ends.
pub const longest_reach = 179.8997

// A padded cone, with the cosine of its half-angle.
pub data Obstacle { axis: Vector, cosine: F64 }

pub fn Obstacle.new(cone: Cone) -> Obstacle {
  half_angle = min(cone.half_angle + padding, 180.0)
  Obstacle { axis: cone.axis.vector(), cosine: half_angle.to_radians().cos() }
}

pub fn Obstacle.covers(self, point: Vector) -> Bool { point.dot(@axis) > @cosine }

// `heading` is a unit vector at right angles to `origin`. The cosine of the reach rules out most
// crossings before their angles are worked out.
pub type Ray {
  pub readonly origin: Vector,
  pub readonly heading: Vector,
  pub readonly reach: F64,
  reach_cosine: F64,
}

pub fn Ray.new(origin: Vector, heading: Vector, reach: F64) -> Ray {
  Ray { origin, heading, reach, reach_cosine: reach.to_radians().cos() }
}

// From an origin that's in a cone's padding, only rays that lead away from it have any reach.
pub fn Ray.cast(origin: Vector, heading: Vector, obstacles: [Obstacle]) -> Ray {
  var reach = longest_reach
  for obstacle in obstacles {
    // The dot product with the axis is a sine wave, which rises to `height` at the angle `peak`.
    (here, ahead) = (origin.dot(obstacle.axis), heading.dot(obstacle.axis))
    height = (here * here + ahead * ahead).sqrt()
    if height <= obstacle.cosine { continue }
    if height <= -obstacle.cosine { return Ray(origin, heading, 0.0) }

    peak = 180.0 - ahead.atan2(-here).to_degrees()
    reach = min(reach, max(peak - (obstacle.cosine / height).acos().to_degrees(), 0.0))
  }

  Ray(origin, heading, reach)
}

pub fn Ray.point(self, angle: F64) -> Vector {
  @origin * angle.to_radians().cos() + @heading * angle.to_radians().sin()
}

// Lines that were drawn to meet may miss by this much, in radians.
const line_tolerance = 1e-8

// Returns how far along the ray a point is, if it's on it.
pub fn Ray.angle_to(self, point: Vector) -> F64? {
  require point.length().is_near(1.0, line_tolerance)

  is_in_line = point.dot(@origin.cross(@heading)).abs() <= line_tolerance
  if is_in_line and @reaches(point) { @angle_along(point) } else { none }
}

// Returns how far along each ray the two of them cross.
pub fn Ray.crossing(self, other: Ray) -> (F64, F64)? {
  pole = @origin.cross(@heading)
  (height, slope) = (other.origin.dot(pole), other.heading.dot(pole))
  scale = (1.0 / (height * height + slope * slope).sqrt()).copysign(height)
  point = (other.heading * height - other.origin * slope) * scale
  if not (@reaches(point) and other.reaches(point)) { return none }
  (@angle_along(point), other.angle_along(point))
}

fn Ray.reaches(self, point: Vector) -> Bool {
  point.dot(@heading) >= -line_tolerance and point.dot(@origin) >= @reach_cosine
}

fn Ray.angle_along(self, point: Vector) -> F64 {
  point.dot(@heading).abs().atan2(point.dot(@origin)).to_degrees()
}

// Returns how far the camera can follow the ray, if it then has to turn straight to `goal` and may
// only turn through `total` in all. That second arc isn't checked.
pub fn Ray.farthest_within(self, total: F64, goal: Vector) -> F64? {
  (sine, cosine) = (total.to_radians().sin(), total.to_radians().cos())
  spare = goal.dot(@origin) - cosine
  if not (0.0 <= total < 360.0 and spare >= 0.0) {
    return if total > 180.0 { @reach } else { none }
  }

  min(spare.atan2(sine - goal.dot(@heading)).to_degrees(), @reach)
}
