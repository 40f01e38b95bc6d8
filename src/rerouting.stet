// Proposes another route for a turn that enters the margin, by making every cone that much wider.
// The old turn is still the limit, even if it enters the margin itself.
import math { pi }
import ./choice { Choice }
import ./margin { Margin, enters_margin, widened }
import ./motion { Motion }
import ./opposite
import ./route { Route }
import ./routing
import ./sky { Cone, Vector, angle_between }

// Makes up to three attempts, each only if those before it gave nothing:
// 1. The usual search, with loose polygons.
// 2. Between opposite stops, a route that ties with the old turn.
// 3. If the first search only just lost to the old turn, a slower one with snug polygons.
//
// The caller has to check that the answer keeps the margin.
pub fn propose(
  route: Route,
  old_route: Route?,
  cones: [Cone],
  margin: Margin,
  motion: Motion,
) -> Route? {
  proved require old_route?.has_ends_of(route) else true

  claim if result is some(new) {
    new.has_ends_of(route) and Choice { old_route, cones, motion }.allows(new)
  }

  if is_hopeless(route, old_route, cones, margin) { return none }

  wider = try widened(cones, margin)
  choice = Choice { old_route, cones: wider, motion }
  loose = routing.propose(wider, route.start(), route.end(), :loose)
  usual_attempt(choice, loose, cones, margin)
    else tie_attempt(choice)
    else snug_attempt(choice, loose)
}

// No route keeps the margin if a stop is inside it, and every other route is longer than a direct
// old turn.
fn is_hopeless(route: Route, old_route: Route?, cones: [Cone], margin: Margin) -> Bool {
  [route.start(), route.end()].any(stop => enters_margin(Route(stop, [], stop), cones, margin))
    or (old_route?.is_direct() else false)
}

// The best route only enters the margin of the real cones if it comes from the old turn.
fn usual_attempt(choice: Choice, loose: Route?, real_cones: [Cone], margin: Margin) -> Route? {
  best = try choice.best(loose)
  if enters_margin(best, real_cones, margin) { none } else { best }
}

fn tie_attempt(choice: Choice) -> Route? {
  opposite.break_tie(try choice.old_route, choice.cones, choice.motion)
}

fn snug_attempt(choice: Choice, loose: Route?) -> Route? {
  old_route = try choice.old_route
  if not is_near_miss(try loose, old_route, choice.cones) { return none }

  choice.best(routing.propose(choice.cones, old_route.start(), old_route.end(), :snug))
}

// A loose route may exceed the true shortest by these two, as README.md says and shortness.tests
// checks. Its corners jut out, which adds up to half a percent. It also keeps the standoff of 0.001
// degrees from each edge, which adds about 2 pi times that if it goes all the way round a cone.
const loose_factor = 1.005
const loose_degrees = 0.007

// `least_angle_round` is accurate to this many degrees.
const formula_error = 1e-6

// Whether a loose route is longer than the old one, but by so little that a snug one might not be.
// There's no such hope if any one cone makes every route longer.
fn is_near_miss(loose: Route, old_route: Route, cones: [Cone]) -> Bool {
  (from, to) = (old_route.start().vector(), old_route.end().vector())
  longest = old_route.angle()
  longest <= loose.angle() <= loose_factor * longest + loose_degrees
    and not cones.any(cone => least_angle_round(cone, from, to) > longest + formula_error)
}

// Returns the true shortest angle past one cone: along a tangent, its edge and another tangent.
fn least_angle_round(cone: Cone, from: Vector, to: Vector) -> F64 {
  (axis, radius) = (cone.axis.vector(), cone.half_angle.to_radians())
  var tangents = 0.0, wrapped = angle_between(axis.cross(from), axis.cross(to)).to_radians()
  for stop in [from, to] {
    distance = angle_between(stop, axis).to_radians()

    // There's no tangent.
    if not (radius < distance < pi - radius) { return angle_between(from, to) }

    tangents += (distance.cos() / radius.cos()).acos()
    wrapped -= (radius.tan() / distance.tan()).acos()
  }

  if wrapped > 0.0 {
    (tangents + wrapped * radius.sin()).to_degrees()
  } else {
    angle_between(from, to)
  }
}
