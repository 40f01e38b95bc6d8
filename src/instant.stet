// A time that counts from the mission's start.
import ./motion { Motion, Seconds }
import ./route { Degrees }
import ./sky { Arc }

// The time is the sum of three parts, which are kept apart so that rounding can't build up. In one
// float, fifty short observations late in a mission could drift past a deadline's tolerance.
pub type Instant {
  pub readonly motion: Motion,
  steady_degrees: Degrees = 0.0,  // turned with no acceleration
  bulk: Seconds = 0.0,            // seconds, to which only whole ones are added
  fractions: Seconds = 0.0,       // the seconds that were left over
}

pub fn Instant.new(motion: Motion, seconds: Seconds) -> Instant {
  claim result.seconds() == seconds

  Instant { motion, bulk: seconds }
}

pub fn Instant.seconds(self) -> Seconds { @steady_degrees / @motion.rate + @fractions + @bulk }

pub fn Instant.after(self, seconds: Seconds) -> Instant {
  claim result.seconds() >= @seconds()

  whole: Seconds = seconds.floor()
  fraction: Seconds = seconds - whole
  later = Instant { ..self, bulk: @bulk + whole, fractions: @fractions + fraction }
  proof grows_with_its_parts(self, later)
  later
}

pub fn Instant.after_arc(self, arc: Arc) -> Instant {
  claim result.seconds() >= @seconds()

  if @motion.acceleration is not none { return @after(@motion.arc_seconds(arc)) }
  @after_steady_turn(arc.from.angle_to(arc.to))
}

pub fn Instant.after_steady_turn(self, angle: Degrees) -> Instant {
  claim result.seconds() >= @seconds()

  later = Instant { ..self, steady_degrees: @steady_degrees + angle }
  proof grows_with_its_parts(self, later)
  later
}

proof fn grows_with_its_parts(first: Instant, second: Instant) {
  require identical(first.motion, second.motion), first.steady_degrees <= second.steady_degrees
  require first.fractions <= second.fractions, first.bulk <= second.bulk

  claim first.seconds() <= second.seconds()

  less = first.steady_degrees / first.motion.rate
  more = second.steady_degrees / first.motion.rate
  sum_grows(less, more, first.fractions, second.fractions)
  sum_grows(less + first.fractions, more + second.fractions, first.bulk, second.bulk)
}

proof fn sum_grows(a: F64, larger_a: F64, b: F64, larger_b: F64) {
  require 0.0 <= a <= larger_a, 0.0 <= b <= larger_b

  claim 0.0 <= a + b <= larger_a + larger_b

  prove a + b <= larger_a + b
}
