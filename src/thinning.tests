import random
import ./routing
import ./samples { at, cone, random_cone, random_direction }

const sluggish = Motion { rate: 2.0, acceleration: 0.01 }

test "a waypoint that isn't needed is dropped" {
  (from, to) = (at(0.0, 0.0), at(40.0, 0.0))
  expect thin(Route(from, [at(10.0, 0.0), at(20.0, 5.0)], to), [], sluggish) == Route(from, [], to)
}

test "two waypoints become one, unless that's slower or blocked" {
  sun = cone(90.0, 40.0, 28.0)
  route = Route(at(50.0, 30.0), [at(50.0, 82.0), at(130.0, 82.0)], at(130.0, 30.0))
  expect thin(route, [sun], sluggish).points.map(point => point.dec) == [30.0, 90.0, 30.0]
  expect thin(route, [sun], Motion { rate: 2.0, acceleration: 10.0 }) == route
  expect thin(route, [sun, cone(0.0, 90.0, 1.0)], sluggish) == route
}

test "a thinned route is clear, and no slower" (seed: u64) {
  var rng = random.new(seed)
  (from, to) = (random_direction(edit rng), random_direction(edit rng))
  var cones = List.filled_by(12, _ => random_cone(edit rng, 45.0))
  cones.retain(obstacle => obstacle.gap_to(from) > 0.01 and obstacle.gap_to(to) > 0.01)

  route = routing.propose(cones, from, to) else return
  thinned = thin(route, cones, sluggish)
  expect thinned.is_clear(cones)
  expect sluggish.route_seconds(thinned) <= sluggish.route_seconds(route)
}
