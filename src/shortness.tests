// Compares planned turns with the true shortest ones.
import random
import ./planner
import ./samples {
  any_scale, at, cone, direction_of, mission_of, moved, random_cone, random_direction, stop_beside,
}
import ./sky { Cone, Direction }
import ./taut

// The safe direction is forbidden, so the old detour can't hide a search that failed.
fn expect_short(cones: [Cone], from: Direction, to: Direction) {
  least = taut.least_angle(cones, from, to)
  mission = mission_of(cones, from, [to], safe: cones[0].axis)
  if least.is_finite() {
    angle = planner.plan(mission)[0].route.angle()
    expect least - 1e-6 <= angle <= least * 1.005 + standoff_cost(cones, [from, to])
  } else {
    expect planner.plan(mission) fails :no_route("start", "T1")
  }
}

// Routes keep 0.001 degrees from the edges, which adds pi times that for each half turn round a
// cone. Half a percent covers that, unless a cone is tiny or a stop is about as near to an edge.
fn standoff_cost(cones: [Cone], stops: [Direction]) -> F64 {
  has_tiny_cone = cones.any(near => near.half_angle < 1.0)
  has_close_stop =
    cones.any(near => stops.any(stop => stop.angle_to(near.axis) - near.half_angle < 0.01))

  // Another cone can force the route all the way round a tiny one.
  if has_tiny_cone and cones.size > 1 { return 0.007 }
  if has_tiny_cone or has_close_stop { 0.004 } else { 0.0 }
}

// Returns a cone whose edge crosses the first one's.
fn overlapping(edit rng: random.Rng, first: Cone, half_angle: F64) -> Cone {
  (nested, sum) = ((first.half_angle - half_angle).abs(), first.half_angle + half_angle)
  apart = nested + (min(sum, 360.0 - sum) - nested) * (0.001 + 0.998 * rng.float())
  Cone { name: "Earth", axis: moved(first.axis, 360.0 * rng.float(), apart), half_angle }
}

fn cone_anywhere(edit rng: random.Rng, half_angle: F64) -> Cone {
  Cone { name: "Sun", axis: random_direction(edit rng), half_angle }
}

test "a turn round the Sun and the Earth, where they overlap, is short" (seed: u64) {
  var rng = random.new(seed)
  (sun_angle, earth_angle) = (20.0 + 40.0 * rng.float(), 60.0 + 50.0 * rng.float())
  sun = cone_anywhere(edit rng, sun_angle)
  cones = [sun, overlapping(edit rng, sun, earth_angle)]
  expect_short(cones, stop_beside(edit rng, cones, 0.01), stop_beside(edit rng, cones, 0.01))
}

test "a turn among as many as five cones is short" (seed: u64) {
  var rng = random.new(seed)
  cones = List.filled_by(1 + rng.below(5), _ => random_cone(edit rng, 60.0))
  expect_short(cones, stop_beside(edit rng, cones, 0.01), stop_beside(edit rng, cones, 0.01))
}

// The C module keeps half of this from an edge.
const closest = 2e-7

test "a turn to a stop at a cone's edge doesn't pass it and double back" {
  sun = cone(359.2786474130417, -47.2943712995511, 56.82929392916316)
  from = at(327.9197678481919, 2.54023561225618)
  to = at(319.24407484741465, -2.2012881258149917)
  expect_short([sun], from, to)
  expect_short([sun], to, from)
}

test "a turn between stops at the very edge of a cone is found, and is short" (seed: u64) {
  var rng = random.new(seed)
  half_angle = if rng.below(4) == 0 {
    any_scale(edit rng, 1e-6, 1.0)
  } else {
    1.0 + 178.0 * rng.float()
  }

  sun = cone_anywhere(edit rng, half_angle)
  (bearing, apart) = (360.0 * rng.float(), any_scale(edit rng, 0.01, 180.0))
  from = moved(sun.axis, bearing, half_angle + any_scale(edit rng, closest, 0.1))
  to = moved(sun.axis, bearing + apart, half_angle + any_scale(edit rng, closest, 0.1))
  expect_short([sun], from, to)
}

// Returns a stop just outside both cones, at one of the two places where their edges cross. It's
// none if they cross too shallowly for the distances that were drawn. It's at least `room` from the
// second cone.
fn stop_in_notch(
  edit rng: random.Rng,
  first: Cone,
  second: Cone,
  room: F64 = closest,
) -> Direction? {
  (a, b) = (first.axis.vector(), second.axis.vector())
  across = try a.cross(b).normalize()
  toward = across.cross(a)
  x = (first.half_angle + any_scale(edit rng, closest, 0.1)).to_radians().cos()
  along_b = (second.half_angle + any_scale(edit rng, room, 0.1)).to_radians().cos()
  y = (along_b - x * a.dot(b)) / toward.dot(b)
  if x.hypot(y) > 1.0 { return none }

  z = (1.0 - x.hypot(y).powi(2)).sqrt()
  direction_of(a * x + toward * y + across * if rng.below(2) == 0 { z } else { -z })
}

test "a turn out of the notch where two cones meet is found, and is short" (seed: u64) {
  var rng = random.new(seed)
  (sun_angle, earth_angle) = (1.0 + 69.0 * rng.float(), 1.0 + 109.0 * rng.float())
  sun = cone_anywhere(edit rng, sun_angle)
  earth = overlapping(edit rng, sun, earth_angle)
  from = stop_in_notch(edit rng, sun, earth) else return
  expect_short([sun, earth], from, stop_beside(edit rng, [sun, earth], closest))
  if stop_in_notch(edit rng, sun, earth) is some(to) { expect_short([sun, earth], from, to) }
}

test "a stop deep in a notch has a route" {
  sun = cone(239.1204201049312, 22.189233873685602, 31.731524626758144)
  earth = cone(192.42798927024387, 44.83357657590875, 49.28297603810001)
  from = at(215.74468798831114, 0.08799496409839636)
  expect_short([sun, earth], from, at(294.2651904948172, 53.307056490357176))
}

test "a turn out of a notch doesn't go round the far side of both cones" {
  sun = cone(193.43470777059179, 39.13781933181285, 29.69781164033075)
  earth = cone(159.0971283748696, 3.4764038116402585, 57.11523168237405)
  from = at(215.75203451298617, 16.700618484724295)
  expect_short([sun, earth], from, at(216.34617586405278, 8.7028437556751))
}

test "a turn out of the thin notch between cones that barely overlap is found, and is short" (
  seed: u64,
) {
  var rng = random.new(seed)
  (sun_angle, earth_angle) = (1.0 + 59.0 * rng.float(), 1.0 + 109.0 * rng.float())
  sun = cone_anywhere(edit rng, sun_angle)

  // Beside a cone that's wider than a hemisphere, the notch curves, and has to hold waypoints.
  least_overlap = if earth_angle <= 90.0 { 1e-6 } else { 0.001 }
  apart = sun_angle + earth_angle - any_scale(edit rng, least_overlap, 0.1)
  earth = Cone {
    name: "Earth",
    axis: moved(sun.axis, 360.0 * rng.float(), apart),
    half_angle: earth_angle,
  }

  from = stop_in_notch(edit rng, sun, earth) else return
  expect_short([sun, earth], from, stop_beside(edit rng, [sun, earth], 0.01))
}

test "a stop in a curved notch that's too thin for waypoints is refused" {
  sun = cone(277.6018164393508, -7.258013999075618, 47.00919349807272)
  earth = cone(120.28400032757165, 1.4342173601184411, 109.64653972081928)
  from = at(230.2347800652288, -14.769056932780611)
  mission = mission_of([sun, earth], from, [at(234.56395781406997, -34.68888993341225)])
  expect planner.plan(mission) fails :no_route("start", "T1")
}

// Returns a cone that's wider than a hemisphere, and one that leaves only a crescent of the rest.
fn crescent(edit rng: random.Rng, width: F64, overlap: F64) -> (Cone, Cone) {
  earth_angle = 91.0 + 79.0 * rng.float()
  sun = cone_anywhere(edit rng, 180.0 - earth_angle - (width - overlap) / 2.0)
  axis = moved(sun.axis, 360.0 * rng.float(), sun.half_angle + earth_angle - overlap)
  (sun, Cone { name: "Earth", axis, half_angle: earth_angle })
}

test "a stop in a crescent's tip has a short way out, if it's 0.002 degrees from either edge" (
  seed: u64,
) {
  var rng = random.new(seed)
  (width, overlap) = (any_scale(edit rng, 0.1, 10.0), any_scale(edit rng, 1e-6, 1.0))
  (sun, earth) = crescent(edit rng, width, overlap)
  (first, second) = if rng.below(2) == 0 { (sun, earth) } else { (earth, sun) }
  from = stop_in_notch(edit rng, first, second, room: 0.002) else return
  expect_short([sun, earth], from, stop_beside(edit rng, [sun, earth], 0.01))
}

test "a stop deep in a crescent's tip is refused, though the cones overlap by over 0.001 degrees" {
  sun = cone(333.0973360332126, -14.06870983048545, 18.873589188689213)
  earth = cone(152.6308223814943, 13.047429341841944, 160.0099769785911)
  from = at(342.76493351799496, -30.71784741784066)
  mission = mission_of([sun, earth], from, [at(317.34140745652235, -26.354494081699627)])
  expect planner.plan(mission) fails :no_route("start", "T1")
}

test "a turn out of a notch where three cones meet is short, whichever is nearest" {
  (stop, nearest) = (at(100.0, 20.0), each(0..3))
  cones = List.filled_by(3, i => Cone {
    name: "Sun",
    axis: moved(stop, [95.0, 170.0, 265.0][i], 30.0),
    half_angle: 30.0 - if i == nearest { closest } else { 2.0 * closest },
  })

  expect_short(cones, stop, moved(stop, each(-30.0, 30.0, 180.0), 70.0))
}

test "a turn past a small cone on a large one's edge is short" (seed: u64) {
  var rng = random.new(seed)
  (earth_angle, moon_angle) = (20.0 + 90.0 * rng.float(), any_scale(edit rng, 0.001, 5.0))
  earth = cone_anywhere(edit rng, earth_angle)
  moon = overlapping(edit rng, earth, moon_angle)
  from = stop_in_notch(edit rng, earth, moon) else return
  to = stop_in_notch(edit rng, earth, moon) else stop_beside(edit rng, [earth, moon], closest)
  expect_short([earth, moon], from, to)
}

test "a turn between stops at the very edges of as many as five cones is short" (seed: u64) {
  var rng = random.new(seed)
  cones = List.filled_by(1 + rng.below(5), _ => random_cone(edit rng, 60.0))
  expect_short(cones, stop_beside(edit rng, cones, closest), stop_beside(edit rng, cones, closest))
}

test "a turn to the opposite side of the sky is short" (seed: u64) {
  var rng = random.new(seed)
  cones = List.filled_by(1 + rng.below(3), _ => random_cone(edit rng, 60.0))
  from = stop_beside(edit rng, cones, 0.01)
  to = moved(from, 360.0 * rng.float(), 180.0 - any_scale(edit rng, 1e-9, 1.0))
  if cones.all(other => to.angle_to(other.axis) - other.half_angle >= closest) {
    expect_short(cones, from, to)
  }
}
