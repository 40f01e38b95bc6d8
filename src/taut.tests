// The true shortest turn among any cones, for tests to compare routes with.
//
// A string that's pulled taut is made of tangents and of stretches along the cones' edges. So this
// tries every way of joining the points where tangents touch. It uses no waypoint, and no C code.
import random
import ./clearance
import ./samples { arc, at, cone, direction_of, moved }
import ./sky { Cone, Direction }

// The string lies on the edges, so rounding may put it this far inside one.
const rounding = 1e-9

// `edge` is the position of the cone that the point lies on.
data Point { direction: Direction, edge: Int? }

// A cone's edge, or a stop, which has no radius.
data Ring { center: Direction, radius: F64, edge: Int? }

// Returns infinity if the cones leave no way.
pub fn least_angle(cones: [Cone], from: Direction, to: Direction) -> F64 {
  var points: List<Point> = [
    Point { direction: from, edge: none },
    Point { direction: to, edge: none },
  ]
  points.append(edge_points(cones, from, to).filter(point => is_allowed(point.direction, cones)))

  // Dijkstra's method.
  var least = List.filled(points.size, F64.infinity()), open = List.filled_by(points.size, i => i)
  least[0] = 0.0
  while open.find_min_by(i => least[i]) is some(nearest) {
    here = open.swap_remove(nearest)
    if here == 1 { break }
    for i in open {
      least[i] = min(least[i], least[here] + step(points[here], points[i], cones))
    }
  }

  least[1]
}

fn edge_points(cones: [Cone], from: Direction, to: Direction) -> List<Point> {
  var rings = [from, to].map(center => Ring { center, radius: 0.0, edge: none })
  var points = List<Point>()
  for edge, obstacle in cones {
    ring = Ring { center: obstacle.axis, radius: obstacle.half_angle, edge }
    for other in rings { points.append(tangent_points(ring, other)) }
    rings.push(ring)

    // A step takes the shorter way round an edge, so these let the string go the longer way.
    for bearing in [0.0, 120.0, 240.0] {
      points.push(Point { direction: moved(ring.center, bearing, ring.radius), edge })
    }
  }

  points
}

// Returns where the great circles that touch both rings do so. A great circle touches a ring if the
// dot product of its pole with the ring's center is the sine of the radius, or minus that.
fn tangent_points(first: Ring, second: Ring) -> List<Point> {
  (a, b) = (first.center.vector(), second.center.vector())
  across = a.cross(b).normalize() else return []
  toward = across.cross(a)

  var points = List<Point>()
  for side in [-1.0, 1.0] {
    x = first.radius.to_radians().sin()
    y = (side * second.radius.to_radians().sin() - x * a.dot(b)) / toward.dot(b)
    if x.hypot(y) > 1.0 + rounding { continue }

    z = max(1.0 - x.hypot(y).powi(2), 0.0).sqrt()
    for pole in [a * x + toward * y + across * z, a * x + toward * y - across * z] {
      for ring in [first, second] {
        touch = pole.cross(ring.center.vector()).cross(pole)
        if ring.edge is not none {
          points.push(Point { direction: direction_of(touch), edge: ring.edge })
        }
      }
    }
  }

  points
}

fn is_allowed(direction: Direction, cones: [Cone]) -> Bool {
  cones.all(obstacle => direction.angle_to(obstacle.axis) - obstacle.half_angle > -rounding)
}

// Returns the angle from one point to another, directly or else along an edge that they share.
fn step(from: Point, to: Point, cones: [Cone]) -> F64 {
  (path, angle) = (arc(from.direction, to.direction), from.direction.angle_to(to.direction))
  if angle < 179.999_999_9
      and cones.all(obstacle => clearance.between(path, obstacle) > -rounding) {
    angle
  } else if from.edge is some(edge) and to.edge == edge {
    along_edge(cones[edge], from.direction, to.direction, cones)
  } else {
    F64.infinity()
  }
}

fn along_edge(followed: Cone, from: Direction, to: Direction, cones: [Cone]) -> F64 {
  (axis, radius) = (followed.axis.vector(), followed.half_angle.to_radians())
  ahead = axis.cross(from.vector()).normalize() else panic("an edge is away from its axis")
  outward = ahead.cross(axis)
  sweep = to.vector().dot(ahead).atan2(to.vector().dot(outward))

  // Both ends are allowed, so another cone can only be in the way where it's nearest to the edge.
  for other in cones {
    bearing = other.axis.vector().dot(ahead).atan2(other.axis.vector().dot(outward))
    nearest = axis * radius.cos() + (outward * bearing.cos() + ahead * bearing.sin()) * radius.sin()
    if 0.0 < bearing / sweep < 1.0 and not is_allowed(direction_of(nearest), cones) {
      return F64.infinity()
    }
  }

  (sweep.abs() * radius.sin()).to_degrees()
}

// Returns the true least angle round a cone at the north pole, between two stops that are `apart`
// in right ascension. It runs along a tangent, the cone's edge and another tangent.
pub fn round_the_pole(half_angle: F64, from: Direction, to: Direction, apart: F64) -> F64 {
  radius = half_angle.to_radians()
  var tangents = 0.0, wrapped = apart.to_radians()
  for stop in [from, to] {
    distance = (90.0 - stop.dec).to_radians()
    tangents += (distance.cos() / radius.cos()).clamp(-1.0, 1.0).acos()
    wrapped -= (radius.tan() / distance.tan()).clamp(-1.0, 1.0).acos()
  }

  if wrapped <= 0.0 { from.angle_to(to) } else { (tangents + wrapped * radius.sin()).to_degrees() }
}

test "round a cone at the pole, the string is a tangent, the edge and another tangent" (seed: u64) {
  var rng = random.new(seed)
  (half_angle, apart) = (1.0 + 84.0 * rng.float(), 179.0 * rng.float())
  from = at(0.0, 89.99 - half_angle - 90.0 * rng.float().powi(3))
  to = at(apart, 89.99 - half_angle - 90.0 * rng.float().powi(3))
  least = least_angle([cone(0.0, 90.0, half_angle)], from, to)
  expect least.is_near(round_the_pole(half_angle, from, to, apart), 1e-6)
}

test "the string spans the notch between two cones" {
  // It follows each edge for the same angle, and between them runs along their common tangent.
  (radius, half_apart) = (30.0.to_radians(), 20.0.to_radians())
  tangent = 2.0 * (half_apart.sin() / radius.cos()).asin()
  wrapped = (half_apart.tan() * radius.tan()).acos() * radius.sin()
  least =
    least_angle([cone(70.0, 0.0, 30.0), cone(110.0, 0.0, 30.0)], at(40.0, 0.0), at(140.0, 0.0))
  expect least.is_near((tangent + 2.0 * wrapped).to_degrees(), 1e-6)
}

test "the string goes the long way round a ring that's blocked, and can't if it's blocked twice" {
  var walls: List<Cone> = [cone(0.0, 90.0, 45.0), cone(0.0, -90.0, 134.0), cone(45.0, 45.0, 2.0)]
  (from, to) = (at(0.0, 45.0), at(90.0, 45.0))
  expect least_angle(walls, from, to).is_near(270.0 * 45.0.to_radians().sin(), 1e-6)

  walls.push(cone(200.0, 45.0, 2.0))
  expect not least_angle(walls, from, to).is_finite()
}
