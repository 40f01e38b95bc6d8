// Chooses a turn's route from the one that was searched for, the old module's, and quicker ones
// with fewer waypoints. Whichever it is, it doesn't lose to the old module's.
import ./dogleg
import ./motion { Motion, shorter_is_quicker }
import ./route { Route }
import ./sky { Cone }
import ./thinning

// New routes have to stay out of `cones`. `old_route` is none if the old module is blocked.
pub data Choice { old_route: Route?, cones: [Cone], motion: Motion }

// Whether a route is neither longer nor slower than the old one.
pub spec fn Choice.allows(self, route: Route) -> Bool {
  if @old_route is some(old_route) {
    route.angle() <= old_route.angle()
      and @motion.route_seconds(route) <= @motion.route_seconds(old_route)
  }
}

// Returns none if the search found nothing and the old module is blocked too.
pub fn Choice.best(self, found: Route?) -> Route? {
  claim (result is none) == (found is none and @old_route is none)
  claim if result is some(route) {
    @allows(route)
      and ((found is some(new) and route.has_ends_of(new))
        or (@old_route is some(old_route) and route.has_ends_of(old_route)))
  }

  @quickest(try @shorter(found))
}

// The old turn can win, if the safe direction is nearer to a cone's edge than the waypoints are.
pub fn Choice.shorter(self, found: Route?) -> Route? {
  new = found else return @old_route
  old_route = @old_route else return new
  if new.angle() < old_route.angle() { new } else { old_route }
}

// Without an acceleration, the shortest route is the quickest. With one, each waypoint costs a
// stop.
fn Choice.quickest(self, shortest: Route) -> Route {
  proved require if @old_route is some(old_route) { shortest.angle() <= old_route.angle() }

  claim @motion.route_seconds(result) <= @motion.route_seconds(shortest)
  claim @allows(result)
  claim if @motion.acceleration is none { identical(result, shortest) }

  longest = @old_route?.angle() else F64.infinity()
  var best = quicker(shortest, @old_route, longest, @motion)
  proof shorter_is_quicker(shortest.angle(), longest, @motion.rate)
  if @motion.acceleration is none { return best }

  best = quicker(best, thinning.thin(shortest, @cones, @motion), longest, @motion)
  quicker(best, dogleg.propose(best, @cones, @motion, longest), longest, @motion)
}

fn quicker(best: Route, proposed: Route?, longest: F64, motion: Motion) -> Route {
  route = proposed else return best
  is_quicker = motion.route_seconds(route) < motion.route_seconds(best)
  if is_quicker and route.angle() <= longest { route } else { best }
}
