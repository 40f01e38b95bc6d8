import random
import ./clearance
import ./samples { arc, at, cone, direction_of, moved, random_cone, random_direction }
import ./sky { Direction, angle_between }

fn ray_from(origin: Direction, bearing: F64, cones: [Cone]) -> Ray {
  heading = moved(origin, bearing, 90.0).vector()
  Ray.cast(origin.vector(), heading, cones.map(each_cone => Obstacle(each_cone)))
}

test "a ray is clear, and ends just short of a cone or at the longest reach" (seed: u64) {
  var rng = random.new(seed)
  origin = random_direction(edit rng)
  var cones = List.filled_by(5, _ => random_cone(edit rng, 150.0))
  cones.retain(obstacle => obstacle.gap_to(origin) > padding)

  ray = ray_from(origin, 360.0 * rng.float(), cones)
  end = direction_of(ray.point(ray.reach))
  expect clearance.is_clear(arc(origin, end), cones)
  expect ray.reach == longest_reach
    or cones.any(obstacle => obstacle.gap_to(end).is_near(padding, 1e-6))
}

test "a ray can lead out of a cone's padding, but not further in" {
  sun = cone(30.0, 0.0, 29.9999)
  expect ray_from(at(0.0, 0.0), 270.0, [sun]).reach == longest_reach
  expect ray_from(at(0.0, 0.0), each(90.0, 1.0), [sun]).reach == 0.0
}

test "rays cross only where both of them reach" {
  eastward = ray_from(at(0.0, 0.0), 90.0, [cone(100.0, 0.0, 10.0)])
  (along, down) = eastward.crossing(ray_from(at(50.0, 20.0), 180.0, [])) else panic("they cross")
  expect along.is_near(50.0, 1e-9) and down.is_near(20.0, 1e-9)
  expect eastward.crossing(ray_from(at(each(120.0, 350.0), 20.0), 180.0, [])) is none
  expect eastward.crossing(ray_from(at(50.0, 20.0), 180.0, [cone(50.0, 10.0, 1.0)])) is none
}

test "a point is on a ray only if it's in line, and within reach" {
  eastward = ray_from(at(0.0, 0.0), 90.0, [cone(100.0, 0.0, 10.0)])
  expect eastward.angle_to(at(50.0, 0.0).vector()) is some(angle) and angle.is_near(50.0, 1e-9)
  expect eastward.angle_to(each(at(50.0, 0.0001), at(120.0, 0.0), at(359.0, 0.0)).vector()) is none
}

test "the farthest point within a total angle uses all of it, or is the ray's end" (seed: u64) {
  var rng = random.new(seed)
  (origin, goal) = (random_direction(edit rng), random_direction(edit rng))
  (ray, total) = (ray_from(origin, 360.0 * rng.float(), []), 500.0 * rng.float() - 100.0)
  match ray.farthest_within(total, goal.vector()) {
    some(angle) => {
      used = angle + angle_between(ray.point(angle), goal.vector())
      expect used.is_near(total, 1e-6) or (used < total and angle == ray.reach)
    }
    none => expect total < origin.angle_to(goal)
  }

  expect ray.farthest_within(F64.infinity(), goal.vector()) == ray.reach
}
