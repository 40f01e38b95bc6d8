// The independent check that an arc stays out of the cones. It starts from the degrees that are
// printed, and shares neither code nor method with the C module, so keep the two apart.
import ./sky { Arc, Cone, Direction, angle_between }

// Both limits are well beyond rounding error, and a little looser than the C module's. So if this
// check refuses an arc that the C module passed, one of them has a real fault.
const least_clearance = 1e-9
const longest_arc = 179.900_000_001

// A direction on the cone's edge counts as inside it.
pub fn is_inside(direction: Direction, cone: Cone) -> Bool {
  not (direction.angle_to(cone.axis) - cone.half_angle > least_clearance)
}

// Returns how far the arc stays from the cone's edge, which is negative if it enters the cone.
pub fn between(arc: Arc, cone: Cone) -> F64 {
  (start, end, axis) = (arc.from.vector(), arc.to.vector(), cone.axis.vector())
  var nearest = min(angle_between(start, axis), angle_between(end, axis))

  // After turning by t, the camera points along start cos t + heading sin t. The dot product of
  // that with the axis is a sine wave in t, which peaks where the camera is nearest to the axis.
  chord = end - start
  if (chord - start * start.dot(chord)).normalize() is some(heading) {
    peak = heading.dot(axis).atan2(start.dot(axis))
    if 0.0 < peak.to_degrees() < angle_between(start, end) {
      nearest = min(nearest, angle_between(start * peak.cos() + heading * peak.sin(), axis))
    }
  }

  nearest - cone.half_angle
}

// An arc between opposite directions could go any way round, so it's never clear.
pub fn is_clear(arc: Arc, cones: [Cone]) -> Bool {
  claim if result {
    every cone in cones {
      between(arc, cone) > 0.0 and not is_inside(arc.from, cone) and not is_inside(arc.to, cone)
    }
  }

  // No arc is longer than 179.9 degrees, but for rounding.
  claim if result { arc.from.angle_to(arc.to) <= 179.900_000_001 }

  // An arc that keeps those rules by the C module's margin is never refused.
  claim result or not (arc.from.angle_to(arc.to) <= 179.9) or any cone in cones {
    not (between(arc, cone) >= 1e-7) or is_inside(arc.from, cone) or is_inside(arc.to, cone)
  }

  arc.from.angle_to(arc.to) <= longest_arc and cones.all(cone => {
    not is_inside(arc.from, cone)
      and not is_inside(arc.to, cone)
      and between(arc, cone) > least_clearance
  })
}
