// Proposes a route for one turn.
//
// The search's work grows with the square of the number of cones, and most cones are nowhere near a
// given turn. So this begins with no obstacles, and adds cones until a route misses all the rest.
// More cones could only make that route longer, and can't open a way where there was none.
import math { pi }
import ./old_module
import ./polygon { Fit }
import ./route { Route }
import ./search
import ./sky { Cone, Direction, Vector, angle_between }
import ./waypoints

pub fn propose(cones: [Cone], from: Direction, to: Direction, fit: Fit = :loose) -> Route? {
  claim if result is some(route) { route.joins(from, to) }

  var route = Route(from, [], to), obstacles = List<Cone>(), others = copy cones
  while not old_module.passes(route, cones) {
    obstacles.append(take_likeliest(edit others, route, quota_after(obstacles.size)))
    route = try search.shortest(obstacles, waypoints.around(obstacles, [from, to], fit), from, to)
    if others.is_empty() { break }
  }

  route
}

// Whether a loose route is longer than its rival, but by so little that a snug one might not be.
pub fn is_near_miss(loose: Route, rival: Route, cones: [Cone]) -> Bool {
  (from, to) = (rival.start().vector(), rival.end().vector())
  longest = rival.angle()
  longest <= loose.angle() <= 1.005 * longest + 0.007
    and not cones.any(cone => least_angle_round(cone, from, to) > longest + 1e-6)
}

// Returns the true shortest angle past one cone: along a tangent, its edge and another tangent.
fn least_angle_round(cone: Cone, from: Vector, to: Vector) -> F64 {
  (axis, radius) = (cone.axis.vector(), cone.half_angle.to_radians())
  var tangents = 0.0, wrapped = angle_between(axis.cross(from), axis.cross(to)).to_radians()
  for stop in [from, to] {
    distance = angle_between(stop, axis).to_radians()

    // There's no tangent.
    if not (radius < distance < pi - radius) { return angle_between(from, to) }

    tangents += (distance.cos() / radius.cos()).acos()
    wrapped -= (radius.tan() / distance.tan()).acos()
  }

  if wrapped > 0.0 {
    (tangents + wrapped * radius.sin()).to_degrees()
  } else {
    angle_between(from, to)
  }
}

// A turn that needs this many obstacles is probably in a maze, and will need many more.
const maze_size = 50

// The quota grows with the obstacles. That keeps the searches few, even where every cone matters.
fn quota_after(obstacles: Size) -> Int {
  if obstacles < maze_size { 1 + obstacles / 4 } else { 2 * obstacles }
}

// Removes and returns the cones that the next route is likeliest to meet. Those are the nearest to
// this route, including all that it enters, and the widest, which may wall its target off.
fn take_likeliest(edit cones: List<Cone>, route: Route, quota: Int) -> List<Cone> {
  entered = cones.count(cone => route.least_gap(cone) <= 0.0)
  cones.sort_by(cone => -route.least_gap(cone))
  nearest = cones.split_off(max(cones.size - max(entered, quota), 0))

  cones.sort_by(cone => cone.half_angle)
  nearest + cones.split_off(max(cones.size - quota, 0))
}
