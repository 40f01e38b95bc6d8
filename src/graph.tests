import random
import ./circle { standoff }
import ./samples { any_scale, arc, moved, random_cone, random_direction, stop_beside }
import ./search

test "a waypoint is in sight exactly if the old module passes the arc among all cones" (seed: u64) {
  var rng = random.new(seed)
  cones = List.filled_by(1 + rng.below(12), _ => {
    widest = any_scale(edit rng, 1.0, 179.0)
    random_cone(edit rng, widest)
  })

  from = random_direction(edit rng)
  for _ in 0..20 {
    to = moved(from, 360.0 * rng.float(), 180.0 * rng.float())
    points = [Waypoint(from), Waypoint(to)]
    is_seen = Graph(cones, points).in_sight(0, [1]).has(1)
    expect OldModule.check_arcs(cones, [arc(from, to)]) == [is_seen]
  }
}

// Compares the search with one that tries every arc between the same waypoints.
fn expect_no_loss(cones: [Cone], from: sky.Direction, to: sky.Direction) {
  points = waypoints.around(cones, [from, to])
  crowd = cones + List.filled(few_cones, cones[0])  // With fewer, no arc would be left out.
  angle = search.shortest(crowd, points, from, to)?.angle() else F64.infinity()
  whole = search.shortest(cones, points.map(point => Waypoint(point.direction)), from, to)

  // Among tiny cones, a route may save a part of the standoff by using another cone's corner.
  expect angle <= 1.001 * (whole?.angle() else F64.infinity()) + standoff
}

test "leaving out the arcs that head into a corner's cone loses no short route" (seed: u64) {
  var rng = random.new(seed)
  (middle, size) = (random_direction(edit rng), any_scale(edit rng, 0.001, 30.0))
  cones = List.filled_by(8, _ => Cone {
    name: "Star",
    axis: moved(middle, 360.0 * rng.float(), 3.0 * size * rng.float()),
    half_angle: size * (1.0 - rng.float()),
  })

  (from, to) = (stop_beside(edit rng, cones, 1e-6), stop_beside(edit rng, cones, 1e-6))
  expect_no_loss(cones, from, to)
}

test "a route can cross from one polygon to another, where they overlap in a gap" (seed: u64) {
  var rng = random.new(seed)
  (middle, bearing) = (random_direction(edit rng), 360.0 * rng.float())
  gap = any_scale(edit rng, 0.01, 0.2)
  var cones = List<Cone>()
  var stops = List<sky.Direction>()
  for side in [0.0, 180.0] {
    half_angle = 20.0 + 20.0 * rng.float()
    axis = moved(middle, bearing + side, half_angle + gap / 2.0)
    cones.push(Cone { name: "Sun", axis, half_angle })
    stops.push(moved(middle, bearing + side + 60.0, 1.2 * half_angle))
  }

  expect_no_loss(cones, stops[0], stops[1])
}
