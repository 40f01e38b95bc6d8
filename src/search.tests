import random
import ./clearance
import ./samples { arc, at, cone, random_cone, random_direction, sun }

fn shortest_via(cones: [Cone], points: [Direction], from: Direction, to: Direction) -> Route? {
  shortest(cones, points.map(point => Waypoint(point)), from, to)
}

test "a clear arc needs no waypoint, even one that's on it" {
  (from, to) = (at(0.0, 0.0), at(50.0, 0.0))
  expect shortest_via([sun], [at(20.0, 0.0)], from, to) == Route(from, [], to)
}

test "two waypoints are used if they're shorter than one" {
  (from, to) = (at(40.0, 0.0), at(140.0, 0.0))
  (pole, first, second) = (at(0.0, 90.0), at(70.0, 32.0), at(110.0, 32.0))
  expect shortest_via([sun], [pole, second, first], from, to) == Route(from, [first, second], to)
  expect shortest_via([sun], [pole, first], from, to) == Route(from, [pole], to)
  expect shortest_via([sun], [first], from, to) is none
}

// Returns the least angle from the first point to the last, by Floyd and Warshall's method.
fn plain_least_angle(cones: [Cone], points: [Direction]) -> F64 {
  var least = points.map(from => points.map(to => {
    if clearance.is_clear(arc(from, to), cones) { from.angle_to(to) } else { F64.infinity() }
  }))

  for via in 0..points.size {
    for from in 0..points.size {
      for to in 0..points.size {
        least[from][to] = min(least[from][to], least[from][via] + least[via][to])
      }
    }
  }

  least[0][points.size - 1]
}

test "the route is as short as any through the same waypoints" (seed: u64) {
  var rng = random.new(seed)
  cones = List.filled_by(12, _ => random_cone(edit rng, 40.0))
  var points = List<Direction>()
  while points.size < 16 {
    point = random_direction(edit rng)
    if clearance.is_clear(arc(point, point), cones) { points.push(point) }
  }

  least = plain_least_angle(cones, points)
  match shortest_via(cones, points[1..15], points[0], points[15]) {
    some(route) => expect route.is_clear(cones) and route.angle().is_near(least, 1e-9)
    none => expect not least.is_finite()
  }
}
