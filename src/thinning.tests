import random
import ./routing
import ./samples { at, cone, random_cone, random_direction }

// Every arc is too short to reach the top rate, so a stop costs a lot of time.
const slow_to_stop = Motion { rate: 2.0, acceleration: 0.01 }

test "a waypoint that isn't needed is dropped" {
  (from, to) = (at(0.0, 0.0), at(40.0, 0.0))
  expect thin(Route(from, [at(10.0, 0.0), at(20.0, 5.0)], to), [], slow_to_stop)
    == Route(from, [], to)
}

test "two waypoints become one, unless that's slower or blocked" {
  sun = cone(90.0, 40.0, 28.0)
  route = Route(at(50.0, 30.0), [at(50.0, 82.0), at(130.0, 82.0)], at(130.0, 30.0))
  expect thin(route, [sun], slow_to_stop).points.map(point => point.dec) == [30.0, 90.0, 30.0]
  expect thin(route, [sun], Motion { rate: 2.0, acceleration: 10.0 }) == route
  expect thin(route, [sun, cone(0.0, 90.0, 1.0)], slow_to_stop) == route
}

test "a thinned route is clear, and no slower" (seed: u64) {
  var rng = random.new(seed)
  (from, to) = (random_direction(edit rng), random_direction(edit rng))
  var cones = List.filled_by(12, _ => random_cone(edit rng, 45.0))
  cones.retain(obstacle => obstacle.gap_to(from) > 0.01 and obstacle.gap_to(to) > 0.01)

  route = routing.propose(cones, from, to) else return
  thinned = thin(route, cones, slow_to_stop)
  expect thinned.is_clear(cones)
  expect slow_to_stop.route_seconds(thinned) <= slow_to_stop.route_seconds(route)
}
