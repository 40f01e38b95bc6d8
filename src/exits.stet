// Places waypoints that lead away from a stop that's near an edge. Such a stop can be inside the
// polygons, where the cones hide most of their corners from it, or in a notch, all of them.
import ./circle { standoff }
import ./rounding { rounded }
import ./sky { Cone, Direction, Vector }

const near_edge = 0.01
const longest_exit = 5.0

// Returns no waypoints if the stop isn't near an edge. Some may be inside a cone.
pub fn from_stop(stop: Direction, cones: [Cone]) -> List<Direction> {
  near = cones.filter(cone => cone.gap_to(stop) < near_edge).sorted_by(cone => cone.gap_to(stop))
  origin = stop.vector()
  outwards = near.filter_map(cone => origin.cross(origin.cross(cone.axis.vector())).normalize())
  straight_out = outwards.first() else return []
  var points = exit_along(straight_out, origin, near[..1])

  // A notch opens midway between the two edges that face each other most squarely.
  left = most_opposed(outwards, straight_out)
  if near.size > 1 and (left + most_opposed(outwards, left)).normalize() is some(midway) {
    points.append(exit_along(midway, origin, near))
  }

  points
}

// Returns points at doubling distances, up to the first that stands off from all the cones.
fn exit_along(heading: Vector, origin: Vector, cones: [Cone]) -> List<Direction> {
  var points = List<Direction>(), distance = standoff
  while distance <= longest_exit {
    point = rounded(origin * distance.to_radians().cos() + heading * distance.to_radians().sin())
    points.push(point)
    if cones.all(cone => cone.gap_to(point) >= standoff) { break }
    distance *= 2.0
  }

  points
}

fn most_opposed(headings: [Vector], other: Vector) -> Vector {
  headings.min_by(heading => heading.dot(other)) else panic("there is a near cone")
}
