// The room that routes should leave around the cones, for overshoot.
import ./clearance
import ./route { Route }
import ./sky { Arc, Cone }

pub type Margin = F64 where 0.0 <= it <= 10.0, "must be from 0 to 10"

// A route may fall short of the margin by this much, and still keep it.
const tolerance = 1e-6

pub spec fn keeps_margin(route: Route, cones: [Cone], margin: Margin) -> Bool {
  every i in 1..route.points.size {
    arc = Arc { from: route.points[i - 1], to: route.points[i] }
    every cone in cones { clearance.between(arc, cone) >= margin - 0.000_001 }
  }
}

pub fn enters_margin(route: Route, cones: [Cone], margin: Margin) -> Bool {
  claim if margin > 0.0 or route.avoids(cones) { result == not keeps_margin(route, cones, margin) }

  if margin == 0.0 { return false }

  for i in 1..route.points.size {
    arc = Arc { from: route.points[i - 1], to: route.points[i] }
    if not cones.all(cone => clearance.between(arc, cone) >= margin - tolerance) { return true }
  }

  false
}
