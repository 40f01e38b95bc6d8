import random
import ./samples {
  at, cone, example_cones, fomalhaut, moved, only_turn, opposite_of, random_direction, sluggish,
  spica,
}

test "Spica to Fomalhaut takes one waypoint, and under 359 s" {
  motion = Motion { rate: 0.5, acceleration: 0.01 }
  steady =
    only_turn(example_cones, spica, fomalhaut, motion: Motion { ..motion, acceleration: none })
  expect motion.route_seconds(steady.route).to_fixed(2) == "514.32"
  expect steady.old_route is some(old_route)
    and motion.route_seconds(old_route).to_fixed(2) == "541.57"

  route = only_turn(example_cones, spica, fomalhaut, motion: motion).route
  expect route.points.size == 3 and motion.route_seconds(route) < 359.0
}

test "a small cone is passed by a long arc and a short one, as far as the old angle allows" {
  (safe, seconds) = each((at(0.0, 90.0), 11.14), (at(50.0, 4.0), 11.8), (at(50.0, 1.5), 13.9))
  turn = only_turn([cone(50.0, 0.0, 1.0)], at(0.0, 0.0), at(100.0, 0.0), safe, sluggish)
  expect sluggish.route_seconds(turn.route) < seconds
  expect turn.old_route is some(old_route) and turn.route.angle() <= old_route.angle()
}

test "opposite stops get the longest arc, though every route ties with the old one" (seed: u64) {
  var rng = random.new(seed)
  (from, safe) = (random_direction(edit rng), random_direction(edit rng))
  to = opposite_of(from)
  route = only_turn([], from, to, safe, sluggish).route
  if route == Route(from, [safe], to) {
    // That's only allowed if rounding makes it measure less than the quick routes.
    hops = List.filled_by(1000, _ => moved(from, 360.0 * rng.float(), 0.1 + 0.01 * rng.float()))
    if hops.all(hop => route.angle() < Route(from, [hop], to).angle()) { return }
  }

  expect sluggish.route_seconds(route) <= 1.002 * (179.9.sqrt() + 0.1.sqrt())
}

test "an arc of nearly 180 degrees is aimed through a narrow gap" {
  (from, to, bearing) = (at(10.00005, 0.0), at(190.00005, 0.0), each(0.0, 37.0))
  gap = moved(from, bearing, 90.0)
  walls = [-90.0, 90.0].map(side => {
    Cone { name: "Sun", axis: moved(from, bearing + side * 80.011 / 90.0, 90.0), half_angle: 80.0 }
  })

  cones = walls + [Cone { name: "Earth", axis: moved(gap, 0.0, 180.0), half_angle: 80.0 }]
  route = only_turn(cones, from, to, cones[0].axis, sluggish).route
  expect sluggish.route_seconds(route) <= 1.002 * (179.9.sqrt() + 0.1.sqrt())
}

test "a cone that no lane is rolled round still blocks one" {
  (from, to) = (at(0.0, 0.0), at(100.0, 0.0))
  crowd = List.filled_by(most_circles, i => cone(50.0, -0.1 * F64(i), 5.0))
  waypoint = only_turn(crowd, from, to, safe: from, motion: sluggish).route.points[1]
  cones = crowd + [cone(waypoint.ra, waypoint.dec, 0.5)]
  route = only_turn(cones, from, to, safe: from, motion: sluggish).route
  expect route.points.size == 3 and route.is_clear(cones)
}

test "where rounding makes the old turn measure shortest, it's kept" {
  (from, safe, to) = (at(245.0, -1.0), at(33.3, 12.0), at(65.0, 1.0))
  route = only_turn([], from, to, safe, sluggish).route
  expect route == Route(from, [safe], to) and route.angle() < 180.0
}

test "in a nearly straight band, two hops across it beat one waypoint halfway" {
  cones = [cone(32.39, -16.96, 86.14), cone(213.54, 15.01, 91.37)]
  (from, to) = (at(296.71, -30.0), at(207.69, -76.63))
  motion = Motion { rate: 0.5, acceleration: 0.006 }
  known = Route(from, [at(296.33, -29.93), at(207.99, -76.313)], to)
  expect cones.all(near => known.least_gap(near) >= 0.01)

  route = only_turn(cones, from, to, cones[0].axis, motion).route
  expect motion.route_seconds(route) <= 1.02 * motion.route_seconds(known)
}
