// How long the camera takes to turn.
import ./route { Degrees, Route }
import ./sky { Arc }

// Degrees per second, and per second squared. The lower limits keep every time finite.
pub type Rate = F64 where it >= 1e-6 and it.is_finite(), "must be finite and at least 0.000001"
pub type Acceleration = Rate

pub type Seconds = F64 where it >= 0.0

// With an acceleration, the camera is at rest at both ends of every arc, and `rate` is its top
// rate. Without one, it always turns at that rate.
pub data Motion { rate: Rate, acceleration: Acceleration? }

// Returns the time for one arc of this many degrees.
pub fn Motion.seconds_for(self, angle: F64) -> F64 {
  acceleration = @acceleration else return angle / @rate
  speeding_up = @rate / acceleration
  if angle >= @rate * speeding_up {
    angle / @rate + speeding_up
  } else {
    2.0 * (angle / acceleration).sqrt()
  }
}

pub fn Motion.arc_seconds(self, arc: Arc) -> Seconds {
  // Rounding leaves a trace of an angle between two spellings of one direction, and its square root
  // would be enough to miss a deadline.
  if arc.from.is_same_as(arc.to) { 0.0 } else { @seconds_for(arc.from.angle_to(arc.to)) }
}

pub fn Motion.route_seconds(self, route: Route) -> Seconds {
  claim if @acceleration is none { result == route.angle() / @rate }

  if @acceleration is none { return route.angle() / @rate }

  var total = 0.0
  for arc in route.arcs() { total += @arc_seconds(arc) }
  total
}

pub proof fn shorter_is_quicker(less: Degrees, more: Degrees, rate: Rate) {
  claim if less <= more { less / rate <= more / rate }
}
