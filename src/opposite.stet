// Between opposite stops, every route with one waypoint is 180 degrees, and only rounding says
// which is longer or slower. Rounding favors whole regions of the sky, so this tries waypoints all
// over the part that the cones leave open.
import ./circle { Circle, standoff }
import ./motion { Motion }
import ./old_module
import ./ray { longest_reach }
import ./rounding { rounded }
import ./route { Route }
import ./sky { Cone }

const tries = 2000
const golden_share = 0.618_034  // Steps of this share of a gap spread evenly over it.
const shortest_hop = 180.0 - longest_reach

// Returns a clear route that doesn't lose to the old one, if that joins opposite stops.
pub fn break_tie(old_route: Route, cones: [Cone], motion: Motion) -> Route? {
  claim if result is some(route) {
    route.has_ends_of(old_route)
      and route.angle() <= old_route.angle()
      and motion.route_seconds(route) <= motion.route_seconds(old_route)
  }

  (from, to) = (old_route.start(), old_route.end())
  if not from.angle_to(to).is_near(180.0, 1e-9) { return none }

  start = Circle(from, 0.0)
  gaps = open_bearings(start, cones)
  if gaps.is_empty() { return none }

  for i in 0..tries {
    // The waypoints begin halfway, and move out towards the stops, where they cost the least time.
    hop = 90.0 * (shortest_hop / 90.0).pow(F64(i) / F64(tries))
    (low, high) = gaps[i % gaps.size]
    bearing = low + (high - low) * (0.5 + golden_share * F64(i)).floor_mod(1.0)
    for distance in [hop, 180.0 - hop] {
      route = Route(from, [rounded(start.point(bearing, distance))], to)
      if route.angle() <= old_route.angle()
          and motion.route_seconds(route) <= motion.route_seconds(old_route)
          and old_module.passes(route, cones) {
        return route
      }
    }
  }

  none
}

// Returns the ranges of bearings that lead to the opposite side of the sky without meeting a cone.
fn open_bearings(start: Circle, cones: [Cone]) -> List<(F64, F64)> {
  shadows = cones.map(cone => shadow(start, cone)).sorted_by(((low, _)) => low)
  last = shadows.map(((_, high)) => high).max() else return [(0.0, 360.0)]

  // The shadows at each end of the list may reach round to the other.
  var gaps = List<(F64, F64)>(), shaded_to = last - 360.0
  for (low, high) in shadows {
    open_to = min(low, shadows[0].0 + 360.0)
    if shaded_to < open_to { gaps.push((shaded_to, open_to)) }
    shaded_to = max(shaded_to, high)
  }

  gaps
}

// Returns the range of bearings that lead to a cone. From within the standoff, that's half of them.
fn shadow(start: Circle, cone: Cone) -> (F64, F64) {
  axis = cone.axis.vector()
  sine = (cone.half_angle + standoff).to_radians().sin() / start.center.cross(axis).length()
  half_width = if sine < 1.0 { sine.asin().to_degrees() } else { 90.0 }
  (start.bearing_of(axis) - half_width, start.bearing_of(axis) + half_width)
}
