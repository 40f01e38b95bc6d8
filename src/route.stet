// The directions that the camera passes through in one turn, which are joined by arcs.
import ./clearance
import ./sky { Arc, Cone, Direction }

pub type Degrees = F64 where it >= 0.0

pub data Route { points: List<Direction> } where points.size >= 2

pub fn Route.new(from: Direction, via: [Direction], to: Direction) -> Route {
  claim result.joins(from, to)

  var points: List<Direction> = [from]
  points.extend(via)
  points.push(to)
  Route { points }
}

pub fn Route.start(self) -> Direction { @points[0] }

pub fn Route.end(self) -> Direction { @points[@points.size - 1] }

// Whether it's one arc, with no waypoint.
pub fn Route.is_direct(self) -> Bool { @points.size == 2 }

// These two read the points for themselves, so that the claims that use them check `start` and
// `end` too.
pub spec fn Route.joins(self, from: Direction, to: Direction) -> Bool {
  identical(@points[0], from) and identical(@points[@points.size - 1], to)
}

pub spec fn Route.has_ends_of(self, other: Route) -> Bool {
  @joins(other.points[0], other.points[other.points.size - 1])
}

pub spec fn Route.avoids(self, cones: [Cone]) -> Bool {
  every i in 1..@points.size {
    clearance.is_clear(Arc { from: @points[i - 1], to: @points[i] }, cones)
  }
}

// This is the independent check. For the C module's, see `old_module.passes`.
pub fn Route.is_clear(self, cones: [Cone]) -> Bool {
  claim result == @avoids(cones)

  for i in 1..@points.size {
    if not clearance.is_clear(Arc { from: @points[i - 1], to: @points[i] }, cones) { return false }
  }

  true
}

pub fn Route.arcs(self) -> List<Arc> {
  List.filled_by(@points.size - 1, i => Arc { from: @points[i], to: @points[i + 1] })
}

// Returns the total angle that the camera turns through.
pub fn Route.angle(self) -> Degrees {
  var total = 0.0
  for arc in @arcs() { total += arc.from.angle_to(arc.to) }
  total
}

// Returns how far the route stays from the cone's edge, which is negative if it enters the cone.
pub fn Route.least_gap(self, cone: Cone) -> F64 {
  var least = F64.infinity()
  for i in 1..@points.size {
    least = min(least, clearance.between(Arc { from: @points[i - 1], to: @points[i] }, cone))
  }

  least
}
