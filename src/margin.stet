// The room that routes should leave around the cones, for overshoot.
import ./clearance
import ./route { Route }
import ./sky { Arc, Cone, HalfAngle }

pub type Margin = F64 where 0.0 <= it <= 10.0, "must be from 0 to 10"

// A route may fall short of the margin by this much, and still keep it.
const tolerance = 1e-6

pub spec fn keeps_margin(route: Route, cones: [Cone], margin: Margin) -> Bool {
  every i in 1..route.points.size {
    arc = Arc { from: route.points[i - 1], to: route.points[i] }
    every cone in cones { clearance.between(arc, cone) >= margin - 0.000_001 }
  }
}

pub fn enters_margin(route: Route, cones: [Cone], margin: Margin) -> Bool {
  claim if margin > 0.0 or route.avoids(cones) { result == not keeps_margin(route, cones, margin) }

  if margin == 0.0 { return false }

  for i in 1..route.points.size {
    arc = Arc { from: route.points[i - 1], to: route.points[i] }
    if not cones.all(cone => clearance.between(arc, cone) >= margin - tolerance) { return true }
  }

  false
}

// The C module keeps this far from a cone by itself.
const old_module_gap = 1e-7

// Returns cones among which the C module passes just the arcs that keep the margin, so a stop
// that's right on the margin is outside them. It's none if one of them would cover the whole sky.
pub fn widened(cones: [Cone], margin: Margin) -> List<Cone>? {
  var wider = List<Cone>()
  for cone in cones {
    half_angle = try HalfAngle.of(cone.half_angle + margin - tolerance - old_module_gap)
    wider.push(Cone { ..cone, half_angle })
  }

  wider
}
