// Proposes a route for one turn.
//
// The search's work grows with the square of the number of cones, and most cones are nowhere near a
// given turn. So this begins with no obstacles, and adds cones until a route misses all the rest.
// More cones could only make that route longer, and can't open a way where there was none.
import ./old_module
import ./polygon { Fit }
import ./route { Route }
import ./search
import ./sky { Cone, Direction }
import ./waypoints

pub fn propose(cones: [Cone], from: Direction, to: Direction, fit: Fit = :loose) -> Route? {
  claim if result is some(route) { route.joins(from, to) }

  var route = Route(from, [], to), obstacles = List<Cone>(), others = copy cones
  while not old_module.passes(route, cones) {
    obstacles.append(take_likeliest(edit others, route, quota_after(obstacles.size)))
    route = try search.shortest(obstacles, waypoints.around(obstacles, [from, to], fit), from, to)
    if others.is_empty() { break }
  }

  route
}

// A turn that needs this many obstacles is probably in a maze, and will need many more.
const maze_size = 50

// The quota grows with the obstacles. That keeps the searches few, even where every cone matters.
fn quota_after(obstacles: Size) -> Int {
  if obstacles < maze_size { 1 + obstacles / 4 } else { 2 * obstacles }
}

// Removes and returns the cones that the next route is likeliest to meet. Those are the nearest to
// this route, including all that it enters, and the widest, which may wall its target off.
fn take_likeliest(edit cones: List<Cone>, route: Route, quota: Int) -> List<Cone> {
  entered = cones.count(cone => route.least_gap(cone) <= 0.0)
  cones.sort_by(cone => -route.least_gap(cone))
  nearest = cones.split_off(max(cones.size - max(entered, quota), 0))

  cones.sort_by(cone => cone.half_angle)
  nearest + cones.split_off(max(cones.size - quota, 0))
}
