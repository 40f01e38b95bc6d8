// Finds the quickest route whose main arc follows a given great circle, called a lane, through a
// given point, called the pivot. The route may take one more arc to join the lane, and one to
// leave.
import ./motion { Motion }
import ./ray { Obstacle, Ray, longest_reach }
import ./sky { Vector, angle_between }

// One end of the turn, and the rays along which it may be joined to a lane.
pub data Stop { point: Vector, rays: List<Ray> }

// `longest` is the greatest total angle that's allowed.
pub data Problem { from: Stop, to: Stop, obstacles: List<Obstacle>, motion: Motion, longest: F64 }

// The best route along a lane, before its waypoints are rounded. If there's none, its time is
// infinite. `least_angle` covers routes that were too long too, and so shows a near miss.
pub data Sketch {
  seconds: F64 = F64.infinity(),
  least_angle: F64 = F64.infinity(),
  behind: Ray? = none,  // from the pivot back to where the lane is joined, unless that's the start
  ahead: Ray? = none,   // from the pivot on to where it's left, unless that's the target
}

// An arc of `across` degrees between a stop and the lane, which it meets `along` from the pivot.
data Ramp { along: F64, across: F64, seconds: F64 }

fn Ramp.angle(self) -> F64 { @along + @across }

fn Ramp.stretch_of(self, half: Ray) -> Ray? {
  if @across == 0.0 { none } else { Ray(half.origin, half.heading, @along) }
}

// A sketch may pass a limit by this much. Between opposite stops, whole families of routes are
// exactly as long as the old one, and only rounding tells them apart.
const limit_tolerance = 1e-12

fn Problem.allows(self, angle: F64) -> Bool { angle <= @longest + limit_tolerance }

// Ways to share out the angle that a route has to spare between its two ramps.
const shares = [0.03, 0.1, 0.2, 0.35, 0.5, 0.65, 0.8, 0.9, 0.97]

// Routes that would take `too_slow` or more may be left out.
pub fn Problem.sketch(self, pivot: Vector, heading: Vector, too_slow: F64) -> Sketch {
  var best = Sketch {}
  (least_behind, least_ahead) = (angle_between(@from.point, pivot), angle_between(pivot, @to.point))
  if not @may_beat(least_behind + least_ahead, too_slow) { return best }

  behind = Ray.cast(pivot, -heading, @obstacles)
  var entries = @ramps(behind, @from)
  entries.retain(entry => @least_seconds(entry, least_ahead) < too_slow)
  if entries.is_empty() { return best }

  ahead = Ray.cast(pivot, heading, @obstacles)
  var exits = @ramps(ahead, @to)
  exits.retain(exit => @least_seconds(exit, least_behind) < too_slow)

  var ignoring_limits = F64.infinity()
  for entry in entries {
    for exit in exits {
      ignoring_limits = min(ignoring_limits, @seconds(entry, exit))
      @consider(edit best, behind, entry, ahead, exit)
    }
  }

  if best.seconds == ignoring_limits { return best }

  // A quicker route was too long, so the best that's allowed may be right at a limit.
  spare = @longest - least_behind - least_ahead
  if spare.is_finite() {
    entries.append(shares.filter_map(share => {
      @farthest_ramp(behind, @from, least_behind + share * spare, longest_reach)
    }))
  }

  for entry in entries {
    if @farthest_with(entry, ahead, @to) is some(exit) {
      @consider(edit best, behind, entry, ahead, exit)
    }
  }

  for exit in exits {
    if @farthest_with(exit, behind, @from) is some(entry) {
      @consider(edit best, behind, entry, ahead, exit)
    }
  }

  best
}

// Whether a route of at least this angle could be allowed, and take less than this time.
fn Problem.may_beat(self, angle: F64, seconds: F64) -> Bool {
  @allows(angle) and @motion.seconds_for(angle) < seconds
}

// No route by this ramp is quicker, if the other stop is `beyond` degrees from the pivot.
fn Problem.least_seconds(self, ramp: Ramp, beyond: F64) -> F64 {
  ramp.seconds + @motion.seconds_for(ramp.along + beyond)
}

fn Problem.seconds(self, entry: Ramp, exit: Ramp) -> F64 {
  entry.seconds + @motion.seconds_for(entry.along + exit.along) + exit.seconds
}

fn Problem.consider(self, edit best: Sketch, behind: Ray, entry: Ramp, ahead: Ray, exit: Ramp) {
  if entry.along + exit.along > longest_reach + limit_tolerance { return }

  (seconds, angle) = (@seconds(entry, exit), entry.angle() + exit.angle())
  best.least_angle = min(best.least_angle, angle)
  if seconds < best.seconds and @allows(angle) {
    best.seconds = seconds
    best.behind = entry.stretch_of(behind)
    best.ahead = exit.stretch_of(ahead)
  }
}

// A stop that's on the lane needs no arc. Another meets it along a ray, or where the lane ends.
fn Problem.ramps(self, half: Ray, stop: Stop) -> List<Ramp> {
  if half.angle_to(stop.point) is some(along) { return [@ramp(along, 0.0)] }

  var ramps = List<Ramp>()
  for ray in stop.rays {
    if half.crossing(ray) is some((along, across)) { ramps.push(@ramp(along, across)) }
  }

  if @ramp_at(half, stop, half.reach) is some(last) { ramps.push(last) }
  ramps
}

fn Problem.ramp(self, along: F64, across: F64) -> Ramp {
  Ramp { along, across, seconds: @motion.seconds_for(across) }
}

// Returns the ramp that uses up the angle that the other one leaves.
fn Problem.farthest_with(self, other: Ramp, half: Ray, stop: Stop) -> Ramp? {
  @farthest_ramp(half, stop, @longest - other.angle(), longest_reach - other.along)
}

fn Problem.farthest_ramp(self, half: Ray, stop: Stop, most_angle: F64, most_along: F64) -> Ramp? {
  // That formula rounds more than a sum does, so it aims a little short.
  along = try half.farthest_within(most_angle - 1e-9, stop.point)
  @ramp_at(half, stop, min(along, most_along))
}

// Where a lane ends at a cone, a ray to that point may be stopped this much short of it.
const touching = 1e-6

fn Problem.ramp_at(self, half: Ray, stop: Stop, along: F64) -> Ramp? {
  point = half.point(along)
  heading = try stop.point.cross(point).cross(stop.point).normalize()
  across = angle_between(stop.point, point)
  is_clear = across <= Ray.cast(stop.point, heading, @obstacles).reach + touching
  if is_clear { @ramp(along, across) } else { none }
}
