// Decides each turn of a mission. Other code only proposes routes, and none is accepted until it
// has passed the independent check here.
import ./choice { Choice }
import ./clearance
import ./margin { enters_margin, keeps_margin }
import ./mission { Mission, Target }
import ./motion { Motion }
import ./old_module { OldModule, OldTurn }
import ./rerouting
import ./route { Route }
import ./routing
import ./sky { Cone, Direction, Name }

// `old_route` is none if the old module is blocked.
pub data Turn { from: Name, to: Name, route: Route, old_route: Route? }

// A stop that's inside a cone.
pub data Intrusion { stop: Name, cone: Name }

pub type Refusal =
  | inside_cones(List<Intrusion>)
  | no_route(from: Name, to: Name)
  | checks_disagree(from: Name, to: Name)  // The C module passed an arc that isn't clear.

pub spec fn Turn.joins(self, from: Target, to: Target) -> Bool {
  @from == from.name and @to == to.name and @route.joins(from.direction, to.direction)
}

// There's one turn for each target, in order, and it leads there from the stop before.
pub spec fn visits_in_order(turns: [Turn], mission: Mission) -> Bool {
  turns.size == mission.targets.size
    and every i, target in mission.targets { turns[i].joins(mission.stop_before(i), target) }
}

pub spec fn has_stop_in_cone(mission: Mission) -> Bool {
  any cone in mission.cones {
    clearance.is_inside(mission.start, cone)
      or any target in mission.targets { clearance.is_inside(target.direction, cone) }
  }
}

// Pairs each stop with each cone that it's inside, in the order that they were given.
pub spec fn intrusions_of(stops: [Target], cones: [Cone]) -> [Intrusion] {
  stops.flat_map(stop => intrusions_by(stop, cones))
}

spec fn intrusions_by(stop: Target, cones: [Cone]) -> [Intrusion] {
  cones
    .filter(cone => clearance.is_inside(stop.direction, cone))
    .map(cone => Intrusion { stop: stop.name, cone: cone.name })
}

pub spec fn Turn.is_no_longer_than_old(self) -> Bool {
  if @old_route is some(old_route) { @route.angle() <= old_route.angle() }
}

pub spec fn Turn.is_no_slower_than_old(self, motion: Motion) -> Bool {
  if @old_route is some(old_route) {
    motion.route_seconds(@route) <= motion.route_seconds(old_route)
  }
}

// The turn is `plain`, unless that doesn't keep the margin and this does.
spec fn Turn.differs_only_for_margin(self, plain: Turn, mission: Mission) -> Bool {
  identical(self, plain)
    or (keeps_margin(@route, mission.cones, mission.margin_degrees)
      and not keeps_margin(plain.route, mission.cones, mission.margin_degrees))
}

// Each turn comes from the one that was planned for its target with no margin.
spec fn are_planned_turns(turns: [Turn], mission: Mission) -> Bool {
  plan_turn.calls.size == turns.size and every i, turn in turns {
    plan_turn.calls[i].result is some(plain) and turn.differs_only_for_margin(plain, mission)
  }
}

// The old module was asked about this turn, with the mission's own cones and safe direction.
spec fn asks_about(
  call: CallOf<OldModule.turn>,
  mission: Mission,
  from: Target,
  to: Target,
) -> Bool {
  identical(call.args.cones[..], mission.cones[..])
    and identical(call.args.safe, mission.safe)
    and identical(call.args.from, from.direction)
    and identical(call.args.to, to.direction)
}

// The calls so far were about the mission's turns, in order.
spec fn has_asked_in_order(mission: Mission) -> Bool {
  every i, call in OldModule.turn.calls {
    i < mission.targets.size
      and asks_about(call, mission, mission.stop_before(i), mission.targets[i])
  }
}

// A turn's old route is the one that the old module gave in this call.
spec fn Turn.records(self, call: CallOf<OldModule.turn>) -> Bool {
  call.result is some(answer)
    and is_route_of(@old_route, answer, call.args.from, call.args.safe, call.args.to)
}

spec fn names_turn(from: Name, to: Name, mission: Mission, index: Int) -> Bool {
  0 <= index < mission.targets.size
    and from == mission.stop_before(index).name
    and to == mission.targets[index].name
}

pub fn plan(mission: Mission) -> List<Turn> {
  claim if succeeds { visits_in_order(result, mission) }
  claim if succeeds {
    every turn in result { turn.route.avoids(mission.cones) }
  }

  claim if succeeds {
    every turn in result { turn.is_no_longer_than_old() }
  }

  claim if succeeds {
    every turn in result { turn.is_no_slower_than_old(mission.motion()) }
  }

  claim (fails Refusal.inside_cones(_)) == has_stop_in_cone(mission)
  claim if fails Refusal.inside_cones(named) {
    named == intrusions_of(mission.stops(), mission.cones)
  }

  // The old module is asked once about each turn, in order, and its answer is what's compared.
  claim has_asked_in_order(mission)
  claim if succeeds {
    OldModule.turn.calls.size == result.size
      and every i, turn in result { turn.records(OldModule.turn.calls[i]) }
  }

  // "No clear route" names the last turn that it was asked about, for which it had no way either.
  claim if fails Refusal.no_route(from, to) {
    last OldModule.turn returned :blocked
      and names_turn(from, to, mission, OldModule.turn.calls.size - 1)
  }

  claim if fails Refusal.checks_disagree(from, to) {
    Route.is_clear returned false and names_turn(from, to, mission, OldModule.turn.calls.size - 1)
  }

  // A margin only changes a turn to keep it, and every refusal comes from planning without it.
  claim if succeeds { are_planned_turns(result, mission) }
  claim fails == (has_stop_in_cone(mission) or plan_turn failed _)

  stops = mission.stops()
  intrusions = find_intrusions(stops, mission.cones)
  if not intrusions.is_empty() { fail Refusal.inside_cones(intrusions) }

  var turns = List<Turn>()
  for i in 1..stops.size {
    invariant OldModule.turn.calls.size == turns.size and turns.size == i - 1
    invariant are_planned_turns(turns, mission)  // Each is rerouted by itself.

    turns.push(with_margin(plan_turn(mission, stops[i - 1], stops[i]), mission))
  }

  turns
}

fn find_intrusions(stops: [Target], cones: [Cone]) -> List<Intrusion> {
  claim result == intrusions_of(stops, cones)
  claim result.is_empty() == every stop in stops {
    every cone in cones { not clearance.is_inside(stop.direction, cone) }
  }

  var intrusions = List<Intrusion>()
  for i, stop in stops {
    invariant intrusions == intrusions_of(stops[..i], cones)

    for j, cone in cones {
      invariant intrusions == intrusions_of(stops[..i], cones) + intrusions_by(stop, cones[..j])

      if clearance.is_inside(stop.direction, cone) {
        intrusions.push(Intrusion { stop: stop.name, cone: cone.name })
      }
    }
  }

  intrusions
}

// Plans a turn as if there were no margin.
fn plan_turn(mission: Mission, from: Target, to: Target) -> Turn {
  claim if succeeds { result.joins(from, to) }
  claim if succeeds {
    result.route.avoids(mission.cones) and result.is_no_longer_than_old()
  }

  // It's no slower than the old turn, nor than the route that it would take with no acceleration.
  claim if succeeds { result.is_no_slower_than_old(mission.motion()) }
  claim if succeeds {
    any Choice.shorter returned some(shortest) {
      mission.motion().route_seconds(result.route) <= mission.motion().route_seconds(shortest)
    }
  }

  claim if succeeds and result.old_route is some(old_route) { old_route.has_ends_of(result.route) }
  claim never fails Refusal.inside_cones(_)

  // The old module is asked about this very turn, and its answer is the one that's compared.
  claim OldModule.turn.calls.size == 1 and asks_about(OldModule.turn.calls[0], mission, from, to)
  claim if succeeds {
    every call in OldModule.turn.calls { result.records(call) }
  }

  claim if fails Refusal.no_route(start, end) {
    start == from.name and end == to.name and last OldModule.turn returned :blocked
  }

  claim if fails Refusal.checks_disagree(start, end) {
    start == from.name and end == to.name and Route.is_clear returned false
  }

  old_turn = OldModule.turn(mission.cones, mission.safe, from.direction, to.direction)
  choice = Choice {
    old_route: route_of(old_turn, from.direction, mission.safe, to.direction),
    cones: mission.cones,
    motion: mission.motion(),
  }

  found = routing.propose(mission.cones, from.direction, to.direction)
  route = choice.best(found) else fail Refusal.no_route(from.name, to.name)

  is_old_faulty = choice.old_route is some(old_route) and not old_route.is_clear(mission.cones)
  if is_old_faulty or not route.is_clear(mission.cones) {
    fail Refusal.checks_disagree(from.name, to.name)
  }

  Turn { from: from.name, to: to.name, route, old_route: choice.old_route }
}

// Reroutes a turn that enters the margin, if it can.
fn with_margin(take turn: Turn, mission: Mission) -> Turn {
  proved require turn.route.avoids(mission.cones)
  proved require turn.is_no_longer_than_old() and turn.is_no_slower_than_old(mission.motion())
  proved require if turn.old_route is some(old_route) { old_route.has_ends_of(turn.route) }

  claim identical(result, Turn { ..turn, route: result.route })
  claim result.route.has_ends_of(turn.route) and result.route.avoids(mission.cones)
  claim result.is_no_longer_than_old() and result.is_no_slower_than_old(mission.motion())
  claim result.differs_only_for_margin(turn, mission)

  (cones, margin) = (mission.cones[..], mission.margin_degrees)
  if not enters_margin(turn.route, cones, margin) { return turn }

  route =
    rerouting.propose(turn.route, turn.old_route, cones, margin, mission.motion()) else return turn
  if enters_margin(route, cones, margin) or not route.is_clear(cones) { return turn }

  Turn { ..turn, route }
}

spec fn is_route_of(
  route: Route?,
  answer: OldTurn,
  from: Direction,
  safe: Direction,
  to: Direction,
) -> Bool {
  match answer {
    :direct => route is some(taken) and identical(taken.points[..], [from, to][..])
    :detour => route is some(taken) and identical(taken.points[..], [from, safe, to][..])
    :blocked => route is none
  }
}

fn route_of(old_turn: OldTurn, from: Direction, safe: Direction, to: Direction) -> Route? {
  match old_turn {
    :direct => Route(from, [], to)
    :detour => Route(from, [safe], to)
    :blocked => none
  }
}
