// A time that counts from the mission's start.
import ./motion { Motion, Seconds }
import ./sky { Arc }

// The time is the sum of three parts, which are kept apart so that rounding can't build up. In one
// float, fifty short observations late in a mission could drift past a deadline's tolerance.
pub type Instant {
  pub readonly motion: Motion,
  steady_degrees: F64 = 0.0,  // turned with no acceleration
  bulk: F64 = 0.0,            // seconds, to which only whole ones are added
  fractions: F64 = 0.0,       // the seconds that were left over
}

pub fn Instant.new(motion: Motion, seconds: Seconds) -> Instant {
  Instant { motion, bulk: seconds }
}

pub fn Instant.seconds(self) -> Seconds { @steady_degrees / @motion.rate + @fractions + @bulk }

pub fn Instant.after(self, seconds: Seconds) -> Instant {
  whole = seconds.floor()
  Instant { ..self, bulk: @bulk + whole, fractions: @fractions + (seconds - whole) }
}

pub fn Instant.after_arc(self, arc: Arc) -> Instant {
  if @motion.acceleration is not none { return @after(@motion.arc_seconds(arc)) }
  Instant { ..self, steady_degrees: @steady_degrees + arc.from.angle_to(arc.to) }
}
