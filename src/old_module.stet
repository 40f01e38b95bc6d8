// The team's old C module, which is in legacy/. old_module.c answers this port by calling it.
import ./sky { Arc, Cone, Direction }

// What the old module does for a turn. A detour goes through the safe direction.
pub type OldTurn = direct | detour | blocked

pub port OldModule {
  // Says for each arc whether it stays out of all the cones.
  check_arcs(cones: [Cone], arcs: [Arc]) readonly -> List<Bool>
    guarded claim result.size == arcs.size

  turn(cones: [Cone], safe: Direction, from: Direction, to: Direction) readonly -> OldTurn
}
