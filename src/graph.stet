// Says which waypoints are joined. The old module's check has the last word on each arc, but among
// many cones nearly all arcs are useless or plainly blocked, and it's far cheaper to see that here.
import ./old_module { OldModule }
import ./polygon
import ./sky { Arc, Cone, Vector, angle_between }
import ./waypoints { Waypoint }

// A cone's core is the part that's well inside its edge. That edge is `radius` from the axis, and
// its polygon is within `reach`, both in radians.
data Bounds { axis: Vector, core_sine: F64, radius: F64, reach: F64 }

fn Bounds.new(cone: Cone) -> Bounds {
  radius = cone.half_angle.to_radians()
  reach = polygon.reach(cone).to_radians()
  Bounds { axis: cone.axis.vector(), core_sine: radius.sin() - 1e-6, radius, reach }
}

// Whether two cones are apart, but so near that their polygons may overlap.
fn Bounds.shares_gap_with(self, other: Bounds) -> Bool {
  (@axis - other.axis).length() < @reach + other.reach
    and @radius + other.radius
      < angle_between(@axis, other.axis).to_radians()
      < @reach + other.reach
}

// Whether the great circle through two points cuts the core, between them or not.
fn Bounds.is_in_line(self, from: Vector, to: Vector) -> Bool {
  pole = from.cross(to - from)
  pole.dot(@axis).abs() < @core_sine * pole.length()
}

// A waypoint goes by its position in `points`.
pub type Graph {
  cones: [Cone],
  bounds: List<Bounds>,
  points: [Waypoint],
  corners: List<List<Size>>,  // each cone's waypoints
  others: List<Size>,
}

pub fn Graph.new(cones: [Cone], points: [Waypoint]) -> Graph {
  var corners = List.filled(cones.size, List<Size>()), others = List<Size>()
  for i, point in points {
    if point.cone is some(cone) { corners[cone].push(i) } else { others.push(i) }
  }

  Graph { cones, bounds: cones.map(cone => Bounds(cone)), points, corners, others }
}

// Among this many cones, every arc is tried. That's quick enough, and sometimes finds a better way
// through gaps that are thinner than the corners jut out.
const few_cones = 30

// Returns the waypoints that could follow this one in a shortest route, if nothing's in the way.
// Such a route only uses a corner to bend round its cone. So between two corners, it heads neither
// into their cones nor out of them, unless their polygons overlap in a gap.
pub fn Graph.candidates(self, from: Size) -> List<Size> {
  bent_round = if @cones.size > few_cones { @points[from].cone } else { none }
  own_cone = bent_round else return List.filled_by(@points.size, i => i)
  (here, own) = (@points[from].vector, @bounds[own_cone])

  // The great circles that miss this corner's cone make a thin fan, and few polygons are in it.
  inward = own.axis - here * here.dot(own.axis)
  scale = inward.length()
  fan = (scale * scale - own.core_sine * own.core_sine).sqrt()

  var found = copy @others
  for cone, other in @bounds {
    if other.axis.dot(inward).abs() > fan + scale * other.reach { continue }

    is_cramped = own.shares_gap_with(other)
    for i in @corners[cone] {
      there = @points[i].vector
      if is_cramped or not (other.is_in_line(here, there) or own.is_in_line(here, there)) {
        found.push(i)
      }
    }
  }

  found
}

// Returns the candidates to which the old module passes the arc.
pub fn Graph.in_sight(self, from: Size, take candidates: List<Size>) -> List<Size> {
  here = @points[from]
  candidates.retain(i => not @crosses_core(here.vector, @points[i].vector))
  farthest = candidates.map(i => angle_between(here.vector, @points[i].vector)).max() else return []

  arcs = candidates.map(i => Arc { from: here.direction, to: @points[i].direction })
  var seen = List<Size>()
  for position, is_clear in OldModule.check_arcs(@cones_within(farthest, here.vector), arcs) {
    if is_clear { seen.push(candidates[position]) }
  }

  seen
}

fn Graph.crosses_core(self, from: Vector, to: Vector) -> Bool {
  pole = from.cross(to - from).normalize() else return false
  (ahead, behind) = (pole.cross(from), to.cross(pole))
  @bounds.any(cone => {
    pole.dot(cone.axis).abs() < cone.core_sine
      and ahead.dot(cone.axis) > 0.0
      and behind.dot(cone.axis) > 0.0
  })
}

// Returns all the cones that come within an angle of a point. It measures by chords, which are
// shorter than arcs, so it may return others too.
fn Graph.cones_within(self, angle: F64, point: Vector) -> List<Cone> {
  var near = List<Cone>()
  for i, cone in @bounds {
    if (cone.axis - point).length() <= angle.to_radians() + cone.reach { near.push(@cones[i]) }
  }

  near
}
