// Places waypoints around the cones' edges.
//
// Each cone gets a polygon whose sides just miss it, and the corners are the waypoints. A corner
// juts out from the cone, so where something else is close, it's replaced by two smaller ones.
// That keeps narrow gaps open, and lets a turn between nearby stops hug the edge.
import ./circle { Circle, standoff }
import ./clearance
import ./old_module { OldModule }
import ./ray { longest_reach }
import ./rounding { rounded }
import ./sky { Arc, Cone, Direction, Vector, angle_between }

const coarse_corners = 36
const snug_jut = 0.0039
const most_splits = 4  // After this many, a corner juts out by less than the standoff.

// No corner of a cone's polygon is this far from its axis.
pub fn reach(cone: Cone) -> F64 { 1.004 * cone.half_angle + 2.0 * standoff }

// These give a turn between opposite directions a way round, even if there's no cone.
const compass_points = [
  Direction { ra: 0.0, dec: 0.0 },
  Direction { ra: 90.0, dec: 0.0 },
  Direction { ra: 0.0, dec: 90.0 },
]

// `cone` is the position of the cone that a route would bend round here.
pub data Waypoint { direction: Direction, vector: Vector, cone: Size? }

pub fn Waypoint.new(direction: Direction, cone: Size? = none) -> Waypoint {
  Waypoint { direction, vector: direction.vector(), cone }
}

// Loose polygons give routes with few waypoints, which are within half a percent of the shortest.
// Snug ones stay within 0.005 degrees of their cones, for a turn that can't spare that much.
pub type Fit = loose | snug

// Returns waypoints that are outside all the cones.
pub fn around(cones: [Cone], stops: [Direction], fit: Fit = :loose) -> List<Waypoint> {
  var points = (stops.flat_map(stop => exits(cones, stop)) + compass_points)
    .filter(point => is_outside(point, cones))
    .map(point => Waypoint(point))

  stop_vectors = stops.map(stop => stop.vector())
  for i, cone in cones {
    neighbors = cones.filter(other => are_neighbors(cone, other))
    circle = Circle.around(cone)
    bent_round: Size? = if circle.radius < 90.0 { i } else { none }  // A wider one curves away.
    for corner in polygon(circle, neighbors, stop_vectors, fit) {
      if is_outside(corner, neighbors) { points.push(Waypoint(corner, bent_round)) }
    }
  }

  if fit is :snug {
    halfway = midpoints(stop_vectors, stop_vectors + points.map(point => point.vector))
    points.append(halfway.filter(point => is_outside(point, cones)).map(point => Waypoint(point)))
  }

  points
}

// Returns the middle of each arc from a stop to a point that's too long to be flown in one piece.
fn midpoints(stops: [Vector], points: [Vector]) -> List<Direction> {
  stops.flat_map(stop => {
    points
      .filter(point => angle_between(stop, point) > longest_reach)
      .filter_map(point => (stop + point).normalize())
      .map(middle => rounded(middle))
  })
}

// Whether one cone may touch another's polygon. Their declinations rule out most pairs cheaply.
fn are_neighbors(cone: Cone, other: Cone) -> Bool {
  (cone.axis.dec - other.axis.dec).abs() - other.half_angle < reach(cone)
    and other.gap_to(cone.axis) < reach(cone)
}

fn is_outside(point: Direction, cones: [Cone]) -> Bool {
  not cones.any(cone => clearance.is_inside(point, cone))
}

fn corner_count(circle: Circle, fit: Fit) -> Int {
  var count = coarse_corners
  while fit is :snug and Corner(circle, 0.0, 360.0 / F64(count)).jut(circle) > snug_jut {
    count *= 2
  }

  count
}

fn polygon(circle: Circle, cones: [Cone], stops: [Vector], fit: Fit = :loose) -> List<Direction> {
  count = corner_count(circle, fit)
  var points = List<Direction>(), span = 360.0 / F64(count)
  var bearings = List.filled_by(count, i => span * F64(i))
  for splits in 0..=most_splits {
    corners = bearings.map(bearing => Corner(circle, bearing, span))
    is_in_clear = OldModule.check_arcs(cones, corners.map(corner => corner.way_in()))
    is_out_clear = OldModule.check_arcs(cones, corners.map(corner => corner.way_out()))

    var finer = List<F64>()
    for i, corner in corners {
      has_room =
        is_in_clear[i] and is_out_clear[i] and not stops.any(stop => corner.overhangs(stop, circle))
      if has_room or splits == most_splits {
        points.push(rounded(corner.tip))
      } else if not cones.any(cone => corner.is_buried_in(cone)) {
        finer.extend([bearings[i] - span / 4.0, bearings[i] + span / 4.0])
      }
    }

    if finer.is_empty() { break }
    bearings = finer
    span /= 2.0
  }

  points
}

const near_edge = 0.01
const longest_exit = 5.0

// Returns waypoints that lead away from a stop that's near an edge. Such a stop can be inside the
// polygons, where the cones hide most of their corners from it, or in a notch, all of them.
fn exits(cones: [Cone], stop: Direction) -> List<Direction> {
  near = cones.filter(cone => cone.gap_to(stop) < near_edge).sorted_by(cone => cone.gap_to(stop))
  origin = stop.vector()
  outwards = near.filter_map(cone => origin.cross(origin.cross(cone.axis.vector())).normalize())
  straight_out = outwards.first() else return []
  var points = exit_along(straight_out, origin, near[..1])

  // A notch opens midway between the two edges that face each other most squarely.
  left = most_opposed(outwards, straight_out)
  if near.size > 1 and (left + most_opposed(outwards, left)).normalize() is some(midway) {
    points.append(exit_along(midway, origin, near))
  }

  points
}

// Returns points at doubling distances, up to the first that stands off from all the cones.
fn exit_along(heading: Vector, origin: Vector, cones: [Cone]) -> List<Direction> {
  var points = List<Direction>(), distance = standoff
  while distance <= longest_exit {
    point = rounded(origin * distance.to_radians().cos() + heading * distance.to_radians().sin())
    points.push(point)
    if cones.all(cone => cone.gap_to(point) >= standoff) { break }
    distance *= 2.0
  }

  points
}

fn most_opposed(headings: [Vector], other: Vector) -> Vector {
  headings.min_by(heading => heading.dot(other)) else panic("there is a near cone")
}

// Two sides of a polygon touch its circle at `before` and `after`, and meet at `tip`.
data Corner { before: Vector, tip: Vector, after: Vector }

fn Corner.new(circle: Circle, bearing: F64, span: F64) -> Corner {
  (radius, half_span) = (circle.radius.to_radians(), (span / 2.0).to_radians())
  meeting = radius.sin().atan2(radius.cos() * half_span.cos()).to_degrees()

  // The edge of a cone that's wider than a hemisphere curves the other way, so its tangents meet
  // inside it, and arcs between points on the circle itself are clear.
  Corner {
    before: circle.point(bearing - span / 2.0, circle.radius),
    tip: circle.point(bearing, max(meeting, circle.radius)),
    after: circle.point(bearing + span / 2.0, circle.radius),
  }
}

fn Corner.jut(self, circle: Circle) -> F64 { angle_between(@tip, circle.center) - circle.radius }

fn Corner.way_in(self) -> Arc { Arc { from: rounded(@before), to: rounded(@tip) } }

fn Corner.way_out(self) -> Arc { Arc { from: rounded(@tip), to: rounded(@after) } }

// Whether this corner is so deep in a cone that all the finer ones would be inside it too.
fn Corner.is_buried_in(self, cone: Cone) -> Bool {
  size = angle_between(@before, @tip) + standoff
  angle_between(@tip, cone.axis.vector()) + size < cone.half_angle
}

// Whether a stop is beside this corner, and nearer to the cone than its tip is.
fn Corner.overhangs(self, stop: Vector, circle: Circle) -> Bool {
  stop.dot(circle.center) > @tip.dot(circle.center)
    and angle_between(stop, @tip) <= angle_between(@before, @tip) + standoff
}
