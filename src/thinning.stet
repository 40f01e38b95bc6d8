// Takes waypoints out of a route, where stopping at them costs more time than they save.
import ./motion { Motion }
import ./old_module
import ./rounding { rounded }
import ./route { Route }
import ./sky { Cone, Direction }

pub fn thin(route: Route, cones: [Cone], motion: Motion) -> Route {
  claim result.has_ends_of(route)

  var points = copy route.points
  loop {
    size_before = points.size
    thin_once(edit points, cones, motion)
    if points.size == size_before { break }
  }

  Route(route.start(), points[1..points.size - 1], route.end())
}

// A merged waypoint is left alone until the next pass, so that the corners grow evenly.
fn thin_once(edit points: List<Direction>, cones: [Cone], motion: Motion) {
  var i = 1
  while i + 1 < points.size {
    if is_shortcut([], points[i - 1..i + 2], cones, motion) {
      points.remove(i)
    } else if i + 2 < points.size
        and corner(points[i - 1], points[i], points[i + 1], points[i + 2]) is some(merged)
        and is_shortcut([merged], points[i - 1..i + 3], cones, motion) {
      points[i] = merged
      points.remove(i + 1)
    }

    i += 1
  }
}

// Whether `via` is a clear and quicker way from one end of a stretch to the other.
fn is_shortcut(via: [Direction], stretch: [Direction], cones: [Cone], motion: Motion) -> Bool {
  current = Route { points: copy stretch }
  shortcut = Route(current.start(), via, current.end())
  motion.route_seconds(shortcut) < motion.route_seconds(current)
    and old_module.passes(shortcut, cones)
}

// Returns where the arcs into `first` and out of `second` would meet.
fn corner(before: Direction, first: Direction, second: Direction, after: Direction) -> Direction? {
  (way_in, way_out) = (before.vector().cross(first.vector()), second.vector().cross(after.vector()))
  meeting = try way_in.cross(way_out).normalize()
  is_ahead = first.vector().cross(meeting).dot(way_in) >= 0.0
  rounded(if is_ahead { meeting } else { -meeting })
}
