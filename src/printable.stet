// Turns a sketch into a route that can be printed. A sketch is often right at a limit, so this
// tries one way after another to round its waypoints, until the route is still allowed.
import ./lane { Sketch }
import ./old_module
import ./rounding { fine_places, rounded, roundings, usual_places }
import ./route { Route }
import ./sky { Cone, Direction }

// Each try takes the next sketch, and draws its waypoints in along the lane by this much more.
const step = 0.00003
const tries = 200
const most_blocked = 32  // Tries that fail the old module's check cost far more than the others.

pub fn route_from(
  sketches: [Sketch],
  from: Direction,
  to: Direction,
  cones: [Cone],
  longest: F64,
) -> Route? {
  claim if result is some(route) { route.joins(from, to) }

  if sketches.is_empty() { return none }

  for places in [usual_places, fine_places] {
    var blocked = 0
    for i in 0..tries {
      if blocked >= most_blocked { break }

      sketch = sketches[i % sketches.size]
      var choices: List<List<Direction>> = [[]]
      for stretch in [sketch.behind, sketch.ahead].filter_map(half => half) {
        exact = rounded(stretch.point(stretch.reach - step * F64(i)), fine_places)
        choices = choices.flat_map(via => roundings(exact, places).map(next => via + [next]))
      }

      for via in choices {
        route = Route(from, via, to)
        if route.angle() > longest { continue }
        if old_module.passes(route, cones) { return route }
        blocked += 1
      }
    }
  }

  none
}
