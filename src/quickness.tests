// Compares planned turns with the routes of one or two waypoints that a blind search finds. That
// search knows nothing of tangents or lanes, and has its own formula for an arc's time.
import random
import ./clearance
import ./mission { Mission }
import ./planner
import ./route { Route }
import ./samples {
  any_scale, direction_of, mission_of, moved, random_cone, random_direction, stop_beside,
}
import ./sky { Cone, Direction }

// The 2% is only promised against routes that keep this far from every edge.
const room = 0.01

fn flying_time(route: Route, mission: Mission) -> F64 {
  (v, a) = (mission.degrees_per_second, mission.degrees_per_second_squared else panic("it's given"))
  var total = 0.0
  for arc in route.arcs() {
    d = arc.from.angle_to(arc.to)
    total += if d >= v * v / a { d / v + v / a } else { 2.0 * (d / a).sqrt() }
  }

  total
}

// Returns how far a route is from being allowed, and then its time.
fn score(via: [Direction], mission: Mission, longest: F64) -> (F64, F64) {
  route = Route(mission.start, via, mission.targets[0].direction)
  var fault = max(route.angle() - longest, 0.0)
  for arc in route.arcs() {
    fault += max(arc.from.angle_to(arc.to) - 179.9, 0.0)
    for cone in mission.cones { fault += max(room - clearance.between(arc, cone), 0.0) }
  }

  (fault, flying_time(route, mission))
}

fn jogged(edit rng: random.Rng, point: Direction, farthest: F64) -> Direction {
  moved(point, 360.0 * rng.float(), any_scale(edit rng, 0.05, farthest))
}

// Jogs the waypoints at random, and keeps each change that helps. Returns the time, which is
// infinite if the route never became allowed.
fn climb(edit rng: random.Rng, take via: List<Direction>, mission: Mission, longest: F64) -> F64 {
  var best = score(via, mission, longest)
  for _ in 0..400 {
    var next = copy via
    i = rng.below(via.size)
    next[i] = jogged(edit rng, via[i], 40.0)
    next_score = score(next, mission, longest)
    if next_score < best { (via, best) = (next, next_score) }
  }

  if best.0 == 0.0 { best.1 } else { F64.infinity() }
}

// `known` has the waypoints of a route to start the blind search from, besides its random ones.
fn expect_quick(edit rng: random.Rng, steady: Mission, known: [Direction]) {
  mission = Mission { ..steady, degrees_per_second_squared: any_scale(edit rng, 0.001, 10.0) }
  turn = planner.plan(mission)[0] catch refusal {
    expect refusal is :no_route(_, _)
    expect not climb(edit rng, copy known, mission, F64.infinity()).is_finite()
    return
  }

  (seconds, longest) =
    (flying_time(turn.route, mission), turn.old_route?.angle() else F64.infinity())
  expect turn.route.angle() <= longest
  expect seconds <= flying_time(planner.plan(steady)[0].route, mission) + 1e-9
  if turn.old_route is some(old_route) { expect seconds <= flying_time(old_route, mission) + 1e-9 }
  if turn.route.is_direct() { return }

  expect seconds <= 1.02 * climb(edit rng, copy known, mission, longest)
  for _ in 0..2 {
    first = jogged(edit rng, mission.start, 180.0)
    second = jogged(edit rng, mission.targets[0].direction, 180.0)
    starts: List<List<Direction>> = [[first], [second], [first, second]]
    for via in starts {
      expect seconds <= 1.02 * climb(edit rng, copy via, mission, longest)
    }
  }
}

test "a turn among as many as five cones is quick" (seed: u64) {
  var rng = random.new(seed)
  cones =
    List.filled_by(1 + rng.below(5), i => random_cone(edit rng, if i == 0 { 110.0 } else { 40.0 }))
  (from, to) = (stop_beside(edit rng, cones, room), stop_beside(edit rng, cones, room))
  safe = random_direction(edit rng)
  expect_quick(edit rng, mission_of(cones, from, [to], safe), [safe])
}

// Returns up to five cones that all but touch a route, often from both sides of one place.
fn cones_hugging(edit rng: random.Rng, route: Route) -> List<Cone> {
  var cones = List<Cone>()
  arcs = route.arcs()
  for _ in 0..6 {
    arc = arcs[rng.below(arcs.size)]
    pole = arc.from.vector().cross(arc.to.vector()).normalize() else continue
    place = arc.from.vector().mix(arc.to.vector(), rng.float()).normalize() else continue
    for side in [-1.0, 1.0] {
      half_angle = any_scale(edit rng, 1.0, 89.0)
      apart = (half_angle + any_scale(edit rng, 1.01 * room, 0.3)).to_radians()
      axis = direction_of(place * apart.cos() + pole * (side * apart.sin()))
      cone = Cone { name: "Sun", axis, half_angle }
      if cones.size < 5 and arcs.all(other => clearance.between(other, cone) >= room) {
        cones.push(cone)
      }
    }
  }

  cones
}

// With one waypoint, the drawn route is the old turn, which leaves little angle to spare.
test "a turn is as quick as a route that was drawn first, and then hemmed in" (seed: u64) {
  var rng = random.new(seed)
  var points: List<Direction> = [random_direction(edit rng)]
  for i in 0..each(2, 3) {
    angle = if rng.below(3) == 0 { any_scale(edit rng, 0.1, 20.0) } else { 179.8 * rng.float() }
    points.push(moved(points[i], 360.0 * rng.float(), angle))
  }

  cones = cones_hugging(edit rng, Route { points })
  steady = mission_of(cones, points[0], points.last_items(1), safe: points[1])
  expect_quick(edit rng, steady, points[1..points.size - 1])
}

test "a turn past small cones is quick, even if the old turn is hardly longer" (seed: u64) {
  var rng = random.new(seed)
  (from, bearing) = (random_direction(edit rng), 360.0 * rng.float())
  angle = any_scale(edit rng, 5.0, 180.0)
  to = moved(from, bearing, angle)
  var cones = List.filled_by(1 + rng.below(5), _ => {
    half_angle = angle * any_scale(edit rng, 0.001, 0.1)
    on_the_way = moved(from, bearing, angle * rng.float())
    Cone { name: "Star", axis: moved(on_the_way, 360.0 * rng.float(), half_angle), half_angle }
  })

  cones.retain(cone => min(cone.gap_to(from), cone.gap_to(to)) >= room)
  safe = moved(moved(from, bearing, angle / 2.0), 360.0 * rng.float(), angle * 0.3 * rng.float())
  expect_quick(edit rng, mission_of(cones, from, [to], safe), [safe])
}

// Returns how far round a circle one of its tangents gets, on the way out to `distance` from its
// center.
fn bearing_gained(radius: F64, distance: F64) -> F64 {
  (radius.to_radians().tan() / distance.to_radians().tan()).acos().to_degrees()
}

// The drawn route's middle arc is as long as the band allows. The others go a share of the way
// that they could, and with a share of 0 they just hop across the band.
test "a turn along a narrow band is as quick as a route that was drawn there" (seed: u64) {
  var rng = random.new(seed)
  (axis, bearing) = (random_direction(edit rng), 360.0 * rng.float())
  inner = 90.0 - any_scale(edit rng, 2.0, 89.0)
  outer = inner + any_scale(edit rng, 0.05, (90.0 - inner) / 4.0)
  half_arc = bearing_gained(inner, outer)
  via = [-1.0, 1.0].map(side => moved(axis, bearing + side * half_arc, outer))
  (least_share, most_share) = each((-0.02, 0.02), (0.0, 0.5), (0.5, 1.0))
  stops = [-1.0, 1.0].map(side => {
    distance = inner + (outer - inner) * rng.float()
    share = least_share + (most_share - least_share) * rng.float()
    onward = share * (half_arc + bearing_gained(inner, distance))
    moved(axis, bearing + side * (half_arc + onward), distance)
  })

  cones = [
    Cone { name: "Sun", axis, half_angle: inner - 1.01 * room },
    Cone { name: "Back", axis: moved(axis, 0.0, 180.0), half_angle: 180.0 - outer - 1.01 * room },
  ]
  expect_quick(edit rng, mission_of(cones, stops[0], stops[1..], safe: axis), via)
}
