import random
import ./samples { at, cone, random_cone, random_direction }

test "a cone that's only in the way of the first detour is avoided too" {
  (from, to) = (at(40.0, 0.0), at(140.0, 0.0))
  cones = [cone(90.0, -5.0, 30.0), cone(90.0, 40.0, 30.0)]
  route = propose(cones, from, to) else panic("there's a way to the south")
  expect route.is_clear(cones) and route.points.all(point => point.dec <= 0.0)
}

test "cones that are far from a turn don't change its route" {
  (from, to, sun) = (at(40.0, 0.0), at(140.0, 0.0), cone(90.0, -5.0, 30.0))
  stars = List.filled_by(100, i => cone(200.0 + F64(i), 0.0, 1.0))
  expect propose(stars + [sun], from, to) == propose([sun], from, to)
}

test "leaving cones out loses no route that a search among them all finds" (seed: u64) {
  var rng = random.new(seed)
  (from, to) = (random_direction(edit rng), random_direction(edit rng))
  var cones = List.filled_by(16, _ => random_cone(edit rng, 45.0))
  cones.retain(obstacle => obstacle.gap_to(from) > 0.01 and obstacle.gap_to(to) > 0.01)

  whole = search.shortest(cones, waypoints.around(cones, [from, to]), from, to)
  match propose(cones, from, to) {
    some(route) => {
      expect route.is_clear(cones)
      expect route.angle() <= 1.005 * (whole?.angle() else F64.infinity())
    }
    none => expect whole is none
  }
}
