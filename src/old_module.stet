// The team's old C module, which is in legacy/. old_module.c answers this port by calling it.
import ./route { Route }
import ./sky { Arc, Cone, Direction }

// What the old module does for a turn. A detour goes through the safe direction.
pub type OldTurn = direct | detour | blocked

pub port OldModule {
  // Says for each arc whether it stays out of all the cones.
  check_arcs(cones: [Cone], arcs: [Arc]) readonly -> List<Bool>
    guarded claim result.size == arcs.size

  turn(cones: [Cone], safe: Direction, from: Direction, to: Direction) readonly -> OldTurn
}

// Whether the C module passes every arc of a route. The searches go by this. `Route.is_clear` is
// the independent check of what they propose, so keep the two apart.
pub fn passes(route: Route, cones: [Cone]) -> Bool {
  OldModule.check_arcs(cones, route.arcs()).all(is_arc_clear => is_arc_clear)
}
