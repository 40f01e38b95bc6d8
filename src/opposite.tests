import random
import ./routing
import ./samples { at, moved, random_cone, random_direction }

test "a bearing is open exactly if the half circle that way stands off every cone" (seed: u64) {
  var rng = random.new(seed)
  from = random_direction(edit rng)
  to = at((from.ra + 180.0).floor_mod(360.0), -from.dec)
  var cones = List.filled_by(rng.below(8), _ => random_cone(edit rng, 50.0))
  cones.retain(cone => min(cone.gap_to(from), cone.gap_to(to)) > standoff)

  gaps = open_bearings(Circle(from, 0.0), cones)
  for _ in 0..20 {
    bearing = 360.0 * rng.float()
    arcs = Route(from, [moved(from, bearing, 90.0)], to).arcs()
    is_open = gaps.any(((low, high)) => (bearing - low).floor_mod(360.0) <= high - low)
    expect is_open == cones.all(cone => routing.least_gap(arcs, cone) >= standoff)
  }
}
