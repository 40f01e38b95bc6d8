// Proposes a quick route that has one or two waypoints.
//
// Time grows more slowly than an arc's angle, so the quickest route often has one long arc and one
// or two very short ones, with waypoints that are nowhere near a cone. But something has to hold
// its main arc in place, or moving that would save time. Either the arc touches a cone, or it ends
// at a stop, or at a dead end: where a ray from a stop grazes one cone and runs into another. So
// this rolls a lane round each of those, and lane.stet finds the best route along it.
import ./circle { Circle }
import ./lane { Problem, Sketch, Stop }
import ./motion { Motion }
import ./printable
import ./ray { Obstacle, Ray }
import ./rounding { fine_places, rounded }
import ./route { Route }
import ./sky { Cone, Direction, Vector, angle_between }

// Lanes are rolled round this many of the nearest cones, though every cone can block one.
const most_circles = 12

// These two trade the search's speed against the 2% by which a route may miss the quickest.
const even_bearings = 16
const halvings = 3

// A lane within this factor of the best time, or of the allowed angle, is worth adjusting.
const promising = 1.05

// Returns a route that should beat `rival`, and turns through no more than `longest`.
pub fn propose(rival: Route, cones: [Cone], motion: Motion, longest: F64) -> Route? {
  claim if result is some(route) { route.has_ends_of(rival) }

  if rival.is_direct() { return none }  // Nothing is quicker than a direct arc.

  // No arc can graze a cone that's as wide as a hemisphere.
  (from, to) = (rival.start(), rival.end())
  nearest_first =
    cones.filter(cone => cone.half_angle < 90.0).sorted_by(cone => rival.least_gap(cone))
  edges = nearest_first.first_items(most_circles).map(cone => Circle.around(cone))

  obstacles = cones.map(cone => Obstacle(cone))
  ends: List<Circle> = [Circle(from, 0.0), Circle(to, 0.0)]
  stops = ends.map(end => Stop {
    point: end.center,
    rays: bearings(end, edges)
      .map(bearing => Ray.cast(end.center, end.heading(bearing), obstacles)),
  })

  var search = Search {
    problem: Problem { from: stops[0], to: stops[1], obstacles, motion, longest },
    least_seconds: motion.route_seconds(rival),
  }

  var landmarks = edges + ends
  for end in ends { search.roll(end, 1.0, bearings(end, landmarks)) }

  corners =
    stops.flat_map(stop => dead_ends(stop, edges)).filter(end => search.may_stop_at(end.center))
  landmarks.extend(corners)
  for stop in [from, to] {
    hops = hops_to_edges(stop, cones, obstacles)
    landmarks.append(hops.filter(hop => search.may_stop_at(hop.center)))
  }

  for circle in edges + corners {
    samples = bearings(circle, landmarks)
    search.roll(circle, 1.0, samples)
    if circle.radius > 0.0 { search.roll(circle, -1.0, samples) }
  }

  quickest_first = search.finalists.sorted_by(sketch => sketch.seconds)
  printable.route_from(quickest_first, from, to, cones, longest)
}

// Returns evenly spread bearings, and those at which a tangent begins or ceases to pass a landmark.
// So however narrow a gap is, one of the tangents goes through it.
fn bearings(circle: Circle, landmarks: [Circle]) -> List<F64> {
  var all = List.filled_by(even_bearings, i => 360.0 * F64(i) / F64(even_bearings))
  for landmark in landmarks { all.append(circle.shared_tangents(landmark)) }
  all.sort_by(bearing => bearing)
  all.dedup_by(bearing => (bearing * 1e7).round())
  all
}

// Returns the ends of a stop's rays that graze an edge on the way.
fn dead_ends(stop: Stop, edges: [Circle]) -> List<Circle> {
  stop.rays.filter(ray => edges.any(edge => grazes(ray, edge))).map(end_of)
}

// Returns where a stop's rays end if they head straight for the nearest cones. A lane that meets an
// edge at a shallow angle is only quick if it ends near one of these, which even bearings can miss.
fn hops_to_edges(stop: Direction, cones: [Cone], obstacles: [Obstacle]) -> List<Circle> {
  origin = stop.vector()
  nearest_first = cones.sorted_by(cone => cone.gap_to(stop))
  nearest_first.first_items(most_circles)
    .filter_map(cone => origin.cross(cone.axis.vector()).cross(origin).normalize())
    .map(heading => end_of(Ray.cast(origin, heading, obstacles)))
}

fn end_of(ray: Ray) -> Circle {
  Circle(rounded(ray.point(ray.reach - 1e-5), fine_places), 0.0)
}

fn grazes(ray: Ray, edge: Circle) -> Bool {
  pole = ray.origin.cross(ray.heading)
  height = edge.center.dot(pole)
  height.abs().is_near(edge.radius.to_radians().sin(), 1e-8)
    and (edge.center - pole * height).normalize() is some(touch)
    and ray.angle_to(touch) is not none
}

// The best sketch may not survive rounding, so those within this factor of it are kept too.
const nearly = 1.001

data Search { problem: Problem, least_seconds: F64, finalists: List<Sketch> = [] }

// Whether a route with a waypoint here could beat the best so far.
fn Search.may_stop_at(self, point: Vector) -> Bool {
  (motion, from, to) = (@problem.motion, @problem.from.point, @problem.to.point)
  motion.seconds_for(angle_between(from, point)) + motion.seconds_for(angle_between(point, to))
    < @least_seconds
}

// Tries the tangent at each bearing, and then closes in on those that beat their neighbors. `sense`
// is 1 or -1, for the way round the circle.
fn Search.roll(edit self, circle: Circle, sense: F64, bearings: [F64]) {
  var sketches = List<Sketch>()
  for bearing in bearings { sketches.push(@try_lane(circle, sense, bearing)) }

  for i, sketch in sketches {
    (before, after) = ((i - 1).floor_mod(bearings.size), (i + 1) % bearings.size)
    if not @is_promising(sketch)
        or beats(sketches[before], sketch)
        or beats(sketches[after], sketch) {
      continue
    }

    var middle = bearings[i], leader = sketch
    var below = (middle - bearings[before]).floor_mod(360.0)
    var above = (bearings[after] - middle).floor_mod(360.0)
    for _ in 0..halvings {
      below /= 2.0
      above /= 2.0
      lower = @try_lane(circle, sense, middle - below)
      higher = @try_lane(circle, sense, middle + above)
      if beats(lower, leader) and not beats(higher, lower) {
        (middle, above, leader) = (middle - below, below, lower)
      } else if beats(higher, leader) {
        (middle, below, leader) = (middle + above, above, higher)
      }
    }
  }
}

fn beats(first: Sketch, second: Sketch) -> Bool {
  (first.seconds, first.least_angle) < (second.seconds, second.least_angle)
}

fn Search.is_promising(self, sketch: Sketch) -> Bool {
  if sketch.seconds.is_finite() {
    sketch.seconds < promising * @least_seconds
  } else {
    sketch.least_angle < promising * @problem.longest
  }
}

fn Search.try_lane(edit self, circle: Circle, sense: F64, bearing: F64) -> Sketch {
  pivot = circle.point(bearing, circle.radius)
  is_covered = circle.radius > 0.0 and @problem.obstacles.any(obstacle => obstacle.covers(pivot))
  if is_covered { return Sketch {} }

  sketch = @problem.sketch(pivot, circle.heading(bearing) * sense, promising * @least_seconds)
  if sketch.seconds < nearly * @least_seconds { @finalists.push(sketch) }
  if sketch.seconds < @least_seconds {
    @least_seconds = sketch.seconds
    @finalists.retain(other => other.seconds < nearly * sketch.seconds)
  }

  sketch
}
