// Proposes a quick route that has one or two waypoints.
//
// Time grows more slowly than an arc's angle, so the quickest route often has one long arc and one
// or two very short ones, with waypoints that are nowhere near a cone. But something has to hold
// its main arc in place, or moving that would save time. Either the arc touches a cone, or it ends
// at a stop, or at a dead end: where a ray from a stop grazes one cone and runs into another. So
// this rolls a lane round each of those, and lane.stet finds the best route along it.
//
// In a nearly straight band, the quickest route may hop from a stop to the edge beside it, and take
// one long arc from there. Evenly spread lanes can step over that, so lanes are also aimed at the
// ends of those hops.
import ./circle { Circle }
import ./lane { Problem, Sketch, Stop }
import ./motion { Motion }
import ./printable
import ./ray { Obstacle, Ray }
import ./rounding { fine_places, rounded }
import ./route { Route }
import ./sky { Cone, Direction, Vector, angle_between }

// Lanes are rolled round this many of the nearest cones, though every cone can block one.
const most_circles = 12

// These two trade the search's speed against the 2% by which a route may miss the quickest.
const even_bearings = 16
const halvings = 3

// A lane within this factor of the best time, or of the allowed angle, is worth adjusting.
const promising = 1.05

// Returns a route that should beat `rival`, and turns through no more than `longest`.
pub fn propose(rival: Route, cones: [Cone], motion: Motion, longest: F64) -> Route? {
  claim if result is some(route) { route.has_ends_of(rival) }

  if rival.is_direct() { return none }  // Nothing is quicker than a direct arc.

  (from, to) = (rival.start(), rival.end())
  stops: List<Circle> = [Circle(from, 0.0), Circle(to, 0.0)]
  edges = nearest_edges(rival, cones)
  problem = problem_of(stops, edges, cones, motion, longest)
  var search = Search { problem, least_seconds: motion.route_seconds(rival) }

  // The stops have to come first, since their best time decides which dead ends and hops are kept.
  search.roll_round(stops, landmarks: edges + stops)

  dead_ends =
    search.worth_stopping_at(dead_ends_of(problem.from, edges) + dead_ends_of(problem.to, edges))
  hops = search.worth_stopping_at(
    hops_to_edges(from, cones, problem.obstacles) + hops_to_edges(to, cones, problem.obstacles)
  )
  search.roll_round(edges + dead_ends, landmarks: edges + stops + dead_ends + hops)

  quickest_first = search.finalists.sorted_by(sketch => sketch.seconds)
  printable.route_from(quickest_first, from, to, cones, longest)
}

// No arc can graze a cone that's as wide as a hemisphere, so those are left out.
fn nearest_edges(route: Route, cones: [Cone]) -> List<Circle> {
  nearest_first =
    cones.filter(cone => cone.half_angle < 90.0).sorted_by(cone => route.least_gap(cone))
  nearest_first.first_items(most_circles).map(cone => Circle.around(cone))
}

fn problem_of(
  stops: [Circle],
  edges: [Circle],
  cones: [Cone],
  motion: Motion,
  longest: F64,
) -> Problem {
  obstacles = cones.map(cone => Obstacle(cone))
  (from, to) = (with_rays(stops[0], edges, obstacles), with_rays(stops[1], edges, obstacles))
  Problem { from, to, obstacles, motion, longest }
}

// Casts rays all round a stop, including those that graze each edge.
fn with_rays(stop: Circle, edges: [Circle], obstacles: [Obstacle]) -> Stop {
  rays =
    bearings(stop, edges).map(bearing => Ray.cast(stop.center, stop.heading(bearing), obstacles))
  Stop { point: stop.center, rays }
}

// Returns evenly spread bearings, and those at which a tangent begins or ceases to pass a landmark.
// So however narrow a gap is, one of the tangents goes through it.
fn bearings(circle: Circle, landmarks: [Circle]) -> List<F64> {
  var all = List.filled_by(even_bearings, i => 360.0 * F64(i) / F64(even_bearings))
  for landmark in landmarks { all.append(circle.shared_tangents(landmark)) }
  all.sort_by(bearing => bearing)
  all.dedup_by(bearing => (bearing * 1e7).round())
  all
}

// Returns the ends of a stop's rays that graze an edge on the way.
fn dead_ends_of(stop: Stop, edges: [Circle]) -> List<Circle> {
  stop.rays.filter(ray => edges.any(edge => grazes(ray, edge))).map(end_of)
}

// Returns where a stop's rays end if they head straight for the nearest cones.
fn hops_to_edges(stop: Direction, cones: [Cone], obstacles: [Obstacle]) -> List<Circle> {
  origin = stop.vector()
  nearest_first = cones.sorted_by(cone => cone.gap_to(stop))
  nearest_first.first_items(most_circles)
    .filter_map(cone => origin.cross(cone.axis.vector()).cross(origin).normalize())
    .map(heading => end_of(Ray.cast(origin, heading, obstacles)))
}

// A ray's very end is on the edge of an obstacle, so rounding could put it inside, or beyond the
// ray's reach. This many degrees is far more than that rounding, and far less than the standoff.
const short_of_end = 1e-5

fn end_of(ray: Ray) -> Circle {
  Circle(rounded(ray.point(ray.reach - short_of_end), fine_places), 0.0)
}

fn grazes(ray: Ray, edge: Circle) -> Bool {
  pole = ray.origin.cross(ray.heading)
  height = edge.center.dot(pole)
  height.abs().is_near(edge.radius.to_radians().sin(), 1e-8)
    and (edge.center - pole * height).normalize() is some(touch)
    and ray.angle_to(touch) is not none
}

// The best sketch may not survive rounding, so those within this factor of it are kept too.
const nearly = 1.001

data Search { problem: read Problem, least_seconds: F64, finalists: List<Sketch> = [] }

// Returns the points at which a waypoint could be part of a route that beats the best so far.
fn Search.worth_stopping_at(self, points: [Circle]) -> List<Circle> {
  (motion, from, to) = (@problem.motion, @problem.from.point, @problem.to.point)
  points.filter(point => {
    (there, onward) = (angle_between(from, point.center), angle_between(point.center, to))
    motion.seconds_for(there) + motion.seconds_for(onward) < @least_seconds
  })
}

// Rolls a lane round each circle, and makes sure to aim it at every landmark, in whatever order
// those are given. Round a point, one way covers every lane.
fn Search.roll_round(edit self, circles: [Circle], landmarks: [Circle]) {
  for circle in circles {
    samples = bearings(circle, landmarks)
    @roll(circle, 1.0, samples)
    if circle.radius > 0.0 { @roll(circle, -1.0, samples) }
  }
}

// Tries the tangent at each bearing, and then closes in on those that beat their neighbors. `sense`
// is 1 or -1, for the way round the circle.
fn Search.roll(edit self, circle: Circle, sense: F64, bearings: [F64]) {
  var sketches = List<Sketch>()
  for bearing in bearings { sketches.push(@try_lane(circle, sense, bearing)) }

  for i, sketch in sketches {
    (before, after) = ((i - 1).floor_mod(bearings.size), (i + 1) % bearings.size)
    if not @is_promising(sketch)
        or beats(sketches[before], sketch)
        or beats(sketches[after], sketch) {
      continue
    }

    var middle = bearings[i], leader = sketch
    var below = (middle - bearings[before]).floor_mod(360.0)
    var above = (bearings[after] - middle).floor_mod(360.0)
    for _ in 0..halvings {
      below /= 2.0
      above /= 2.0
      lower = @try_lane(circle, sense, middle - below)
      higher = @try_lane(circle, sense, middle + above)
      if beats(lower, leader) and not beats(higher, lower) {
        (middle, above, leader) = (middle - below, below, lower)
      } else if beats(higher, leader) {
        (middle, below, leader) = (middle + above, above, higher)
      }
    }
  }
}

fn beats(first: Sketch, second: Sketch) -> Bool {
  (first.seconds, first.least_angle) < (second.seconds, second.least_angle)
}

fn Search.is_promising(self, sketch: Sketch) -> Bool {
  if sketch.seconds.is_finite() {
    sketch.seconds < promising * @least_seconds
  } else {
    sketch.least_angle < promising * @problem.longest
  }
}

fn Search.try_lane(edit self, circle: Circle, sense: F64, bearing: F64) -> Sketch {
  pivot = circle.point(bearing, circle.radius)
  is_covered = circle.radius > 0.0 and @problem.obstacles.any(obstacle => obstacle.covers(pivot))
  if is_covered { return Sketch {} }

  sketch = @problem.sketch(pivot, circle.heading(bearing) * sense, promising * @least_seconds)
  if sketch.seconds < nearly * @least_seconds { @finalists.push(sketch) }
  if sketch.seconds < @least_seconds {
    @least_seconds = sketch.seconds
    @finalists.retain(other => other.seconds < nearly * sketch.seconds)
  }

  sketch
}
