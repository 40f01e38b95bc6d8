// Gathers the waypoints that a turn's search may use: the ways out from its stops, and the corners
// of the cones' polygons.
import ./circle { Circle }
import ./clearance
import ./exits
import ./polygon { Fit, reach }
import ./ray { longest_reach }
import ./rounding { rounded }
import ./sky { Cone, Direction, Vector, angle_between }

// These give a turn between opposite directions a way round, even if there's no cone.
const compass_points = [
  Direction { ra: 0.0, dec: 0.0 },
  Direction { ra: 90.0, dec: 0.0 },
  Direction { ra: 0.0, dec: 90.0 },
]

// `cone` is the position of the cone that a route would bend round here.
pub data Waypoint { direction: Direction, vector: Vector, cone: Size? }

pub fn Waypoint.new(direction: Direction, cone: Size? = none) -> Waypoint {
  Waypoint { direction, vector: direction.vector(), cone }
}

// Returns waypoints that are outside all the cones.
pub fn around(cones: [Cone], stops: [Direction], fit: Fit = :loose) -> List<Waypoint> {
  var points = (stops.flat_map(stop => exits.from_stop(stop, cones)) + compass_points)
    .filter(point => is_outside(point, cones))
    .map(point => Waypoint(point))

  stop_vectors = stops.map(stop => stop.vector())
  for i, cone in cones {
    neighbors = cones.filter(other => are_neighbors(cone, other))
    circle = Circle.around(cone)
    bent_round: Size? = if circle.radius < 90.0 { i } else { none }  // A wider one curves away.
    for corner in polygon.around(circle, neighbors, stop_vectors, fit) {
      if is_outside(corner, neighbors) { points.push(Waypoint(corner, bent_round)) }
    }
  }

  // Splitting a long arc at its middle adds no angle, which a snug route can't spare.
  if fit is :snug {
    halfway = midpoints(stop_vectors, stop_vectors + points.map(point => point.vector))
    points.append(halfway.filter(point => is_outside(point, cones)).map(point => Waypoint(point)))
  }

  points
}

// Returns the middle of each arc from a stop to a point that's too long to be flown in one piece.
fn midpoints(stops: [Vector], points: [Vector]) -> List<Direction> {
  stops.flat_map(stop => {
    points
      .filter(point => angle_between(stop, point) > longest_reach)
      .filter_map(point => (stop + point).normalize())
      .map(middle => rounded(middle))
  })
}

// Whether one cone may touch another's polygon. Their declinations rule out most pairs cheaply.
fn are_neighbors(cone: Cone, other: Cone) -> Bool {
  (cone.axis.dec - other.axis.dec).abs() - other.half_angle < reach(cone)
    and other.gap_to(cone.axis) < reach(cone)
}

fn is_outside(point: Direction, cones: [Cone]) -> Bool {
  not cones.any(cone => clearance.is_inside(point, cone))
}
