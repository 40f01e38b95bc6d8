// Directions, cones and missions for tests, and a plain way to measure clearance.
import random
import ./mission { Mission, Target }
import ./motion { Motion }
import ./planner { Turn }
import ./sky { Arc, Cone, Direction, Vector }

pub fn at(ra: F64, dec: F64) -> Direction { Direction { ra, dec } }

pub fn arc(from: Direction, to: Direction) -> Arc { Arc { from, to } }

pub fn cone(ra: F64, dec: F64, half_angle: F64) -> Cone {
  Cone { name: "Sun", axis: at(ra, dec), half_angle }
}

pub fn target(name: Str, ra: F64, dec: F64) -> Target { Target { name, direction: at(ra, dec) } }

// The Sun is in the way of the direct arc between these two stops.
pub const sun = cone(90.0, 0.0, 30.0)
pub const west = at(40.0, 0.0)
pub const east = at(140.0, 0.0)

// The Sun, the Moon and the Earth of examples/mission.json, and the stops of its detour.
pub const example_cones = [
  cone(288.4, -22.4, 45.0),
  cone(250.0, -26.0, 15.0),
  cone(100.0, -35.0, 68.0),
]

pub const spica = at(201.2983, -11.1613)
pub const fomalhaut = at(344.4127, -29.6222)

// Returns six cones round the equator, which cut the sky in two if they're wider than 30 degrees.
pub fn equator_belt(half_angle: F64) -> List<Cone> {
  List.filled_by(6, i => cone(60.0 * F64(i), 0.0, half_angle))
}

const north_pole = at(0.0, 90.0)
const steady = Motion { rate: 2.0, acceleration: none }

// An arc of d degrees takes the square root of d, in seconds.
pub const sluggish = Motion { rate: 100.0, acceleration: 4.0 }

// The targets are named T1, T2 and so on.
pub fn mission_of(
  cones: [Cone],
  start: Direction,
  targets: [Direction],
  safe: Direction = north_pole,
  motion: Motion = steady,
) -> Mission {
  Mission {
    degrees_per_second: motion.rate,
    degrees_per_second_squared: motion.acceleration,
    cones: copy cones,
    safe,
    start,
    targets: List.filled_by(targets.size, i => Target { name: "T{i + 1}", direction: targets[i] }),
  }
}

// Plans a mission that has one target.
pub fn only_turn(
  cones: [Cone],
  from: Direction,
  to: Direction,
  safe: Direction = north_pole,
  motion: Motion = steady,
) -> Turn {
  planner.plan(mission_of(cones, from, [to], safe, motion))[0]
}

pub fn opposite_of(direction: Direction) -> Direction {
  at((direction.ra + 180.0).floor_mod(360.0), -direction.dec)
}

pub fn direction_of(vector: Vector) -> Direction {
  ra = vector.y.atan2(vector.x).to_degrees().floor_mod(360.0)
  at(ra, vector.z.atan2(vector.x.hypot(vector.y)).to_degrees())
}

// Returns the direction that's `angle` away from another. Bearings go from north to east.
pub fn moved(from: Direction, bearing: F64, angle: F64) -> Direction {
  (start, eastward) = (from.vector(), at((from.ra + 90.0).floor_mod(360.0), 0.0).vector())
  heading =
    start.cross(eastward) * bearing.to_radians().cos() + eastward * bearing.to_radians().sin()
  direction_of(start * angle.to_radians().cos() + heading * angle.to_radians().sin())
}

// Returns a direction that's evenly spread over the sky.
pub fn random_direction(edit rng: random.Rng) -> Direction {
  at(360.0 * rng.float(), (2.0 * rng.float() - 1.0).asin().to_degrees())
}

pub fn random_cone(edit rng: random.Rng, widest: F64) -> Cone {
  Cone { name: "Sun", axis: random_direction(edit rng), half_angle: widest * (1.0 - rng.float()) }
}

// Returns a number that's as likely to have any order of magnitude.
pub fn any_scale(edit rng: random.Rng, low: F64, high: F64) -> F64 {
  low * (high / low).pow(rng.float())
}

// Returns a stop that's at least `room` from every cone, and often not much more from one.
pub fn stop_beside(edit rng: random.Rng, cones: [Cone], room: F64) -> Direction {
  loop {
    near = cones[rng.below(cones.size)]
    stop = moved(near.axis, 360.0 * rng.float(), near.half_angle + any_scale(edit rng, room, 90.0))
    if cones.all(other => stop.angle_to(other.axis) - other.half_angle >= room) { return stop }
  }
}

// Returns the least clearance at points along the arc that are at most half a degree apart. It
// uses the navigator's formulas, and none of the program's geometry.
pub fn sampled_clearance(arc: Arc, cone: Cone) -> F64 {
  sampled_distance(radians(arc.from), radians(arc.to), radians(cone.axis)) - cone.half_angle
}

data Place { longitude: F64, latitude: F64 }

fn radians(direction: Direction) -> Place {
  Place { longitude: direction.ra.to_radians(), latitude: direction.dec.to_radians() }
}

fn sampled_distance(a: Place, b: Place, axis: Place) -> F64 {
  if distance(a, b) <= 0.5 { return min(distance(a, axis), distance(b, axis)) }
  middle = midpoint(a, b)
  min(sampled_distance(a, middle, axis), sampled_distance(middle, b, axis))
}

// Vincenty's formula, in degrees.
fn distance(a: Place, b: Place) -> F64 {
  apart = b.longitude - a.longitude
  (sin_a, cos_a) = (a.latitude.sin(), a.latitude.cos())
  (sin_b, cos_b) = (b.latitude.sin(), b.latitude.cos())
  sine = (cos_b * apart.sin()).hypot(cos_a * sin_b - sin_a * cos_b * apart.cos())
  sine.atan2(sin_a * sin_b + cos_a * cos_b * apart.cos()).to_degrees()
}

fn midpoint(a: Place, b: Place) -> Place {
  apart = b.longitude - a.longitude
  (x, y) = (a.latitude.cos() + b.latitude.cos() * apart.cos(), b.latitude.cos() * apart.sin())
  Place {
    longitude: a.longitude + y.atan2(x),
    latitude: (a.latitude.sin() + b.latitude.sin()).atan2(x.hypot(y)),
  }
}
