// Draws a polygon round a cone, whose sides just miss it, and whose corners become waypoints.
//
// A corner juts out from the cone, so where something else is close, it's replaced by two smaller
// ones. That keeps narrow gaps open, and lets a turn between nearby stops hug the edge.
import ./circle { Circle, standoff }
import ./old_module { OldModule }
import ./rounding { rounded }
import ./sky { Arc, Cone, Direction, Vector, angle_between }

// Loose polygons give routes with few waypoints, which are within half a percent of the shortest.
// Snug ones stay within 0.005 degrees of their cones, for a turn that can't spare that much.
pub type Fit = loose | snug

const coarse_corners = 36
const most_splits = 4  // After this many, a corner juts out by less than the standoff.

// A snug corner juts out from its circle by at most this much. With the standoff of 0.001 and up to
// 0.0001 for rounding, that makes 0.005 degrees, or half of the thinnest gap that has to be found.
const snug_jut = 0.0039

// No corner of a cone's polygon is this far from its axis. With 36 corners, each is at most
// 1 / cos(5 degrees) = 1.0038 times as far out as the circle. That circle is one standoff wider
// than the cone, and the second standoff covers rounding.
pub fn reach(cone: Cone) -> F64 { 1.004 * cone.half_angle + 2.0 * standoff }

// Returns the corners, which are finer beside the other cones and the stops. Some may be inside
// one of those cones.
pub fn around(
  circle: Circle,
  cones: [Cone],
  stops: [Vector],
  fit: Fit = :loose,
) -> List<Direction> {
  count = corner_count(circle, fit)
  var points = List<Direction>(), span = 360.0 / F64(count)
  var bearings = List.filled_by(count, i => span * F64(i))
  for splits in 0..=most_splits {
    corners = bearings.map(bearing => Corner(circle, bearing, span))
    is_in_clear = OldModule.check_arcs(cones, corners.map(corner => corner.way_in()))
    is_out_clear = OldModule.check_arcs(cones, corners.map(corner => corner.way_out()))

    var finer = List<F64>()
    for i, corner in corners {
      has_room =
        is_in_clear[i] and is_out_clear[i] and not stops.any(stop => corner.overhangs(stop, circle))
      if has_room or splits == most_splits {
        points.push(rounded(corner.tip))
      } else if not cones.any(cone => corner.is_buried_in(cone)) {
        finer.extend([bearings[i] - span / 4.0, bearings[i] + span / 4.0])
      }
    }

    if finer.is_empty() { break }
    bearings = finer
    span /= 2.0
  }

  points
}

fn corner_count(circle: Circle, fit: Fit) -> Int {
  var count = coarse_corners
  while fit is :snug and Corner(circle, 0.0, 360.0 / F64(count)).jut(circle) > snug_jut {
    count *= 2
  }

  count
}

// Two sides of a polygon touch its circle at `before` and `after`, and meet at `tip`.
data Corner { before: Vector, tip: Vector, after: Vector }

fn Corner.new(circle: Circle, bearing: F64, span: F64) -> Corner {
  (radius, half_span) = (circle.radius.to_radians(), (span / 2.0).to_radians())
  meeting = radius.sin().atan2(radius.cos() * half_span.cos()).to_degrees()

  // The edge of a cone that's wider than a hemisphere curves the other way, so its tangents meet
  // inside it, and arcs between points on the circle itself are clear.
  Corner {
    before: circle.point(bearing - span / 2.0, circle.radius),
    tip: circle.point(bearing, max(meeting, circle.radius)),
    after: circle.point(bearing + span / 2.0, circle.radius),
  }
}

fn Corner.jut(self, circle: Circle) -> F64 { angle_between(@tip, circle.center) - circle.radius }

fn Corner.way_in(self) -> Arc { Arc { from: rounded(@before), to: rounded(@tip) } }

fn Corner.way_out(self) -> Arc { Arc { from: rounded(@tip), to: rounded(@after) } }

// Whether this corner is so deep in a cone that all the finer ones would be inside it too.
fn Corner.is_buried_in(self, cone: Cone) -> Bool {
  size = angle_between(@before, @tip) + standoff
  angle_between(@tip, cone.axis.vector()) + size < cone.half_angle
}

// Whether a stop is beside this corner, and nearer to the cone than its tip is.
fn Corner.overhangs(self, stop: Vector, circle: Circle) -> Bool {
  stop.dot(circle.center) > @tip.dot(circle.center)
    and angle_between(stop, @tip) <= angle_between(@before, @tip) + standoff
}
