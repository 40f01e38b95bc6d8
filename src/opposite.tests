import random
import ./samples { at, cone, moved, opposite_of, random_cone, random_direction }

test "a bearing is open exactly if the half circle that way stands off every cone" (seed: u64) {
  var rng = random.new(seed)
  from = random_direction(edit rng)
  to = opposite_of(from)
  var cones = List.filled_by(rng.below(8), _ => random_cone(edit rng, 50.0))
  cones.retain(near => min(near.gap_to(from), near.gap_to(to)) > standoff)

  gaps = open_bearings(Circle(from, 0.0), cones)
  for _ in 0..20 {
    bearing = 360.0 * rng.float()
    half_circle = Route(from, [moved(from, bearing, 90.0)], to)
    is_open = gaps.any(((low, high)) => (bearing - low).floor_mod(360.0) <= high - low)
    expect is_open == cones.all(near => half_circle.least_gap(near) >= standoff)
  }
}

test "a wide cone hides a small one on the other side of due south" {
  (wide, small) = each((10.0, 350.0), (350.0, 10.0))
  gaps = open_bearings(Circle(at(0.0, 90.0), 0.0), [cone(wide, 0.0, 40.0), cone(small, 0.0, 1.0)])
  expect gaps.map(((low, high)) => (high - low).round()) == [280.0]
}
