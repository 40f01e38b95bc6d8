// Decides each turn of a mission. Other code only proposes routes, and none is accepted until it
// has passed the independent check here.
import ./clearance
import ./mission { Mission, Target }
import ./old_module { OldModule, OldTurn }
import ./route { Route }
import ./search
import ./sky { Cone, Direction, Name }
import ./waypoints

// `old_route` is none if the old module is blocked.
pub data Turn { from: Name, to: Name, route: Route, old_route: Route? }

// A stop that's inside a cone.
pub data Intrusion { stop: Name, cone: Name }

pub type Refusal =
  | inside_cones(List<Intrusion>)
  | no_route(from: Name, to: Name)
  | checks_disagree(from: Name, to: Name)  // The C module passed an arc that isn't clear.

// There's one turn for each target, in order, and it leads there from the stop before.
pub spec fn visits_in_order(turns: [Turn], mission: Mission) -> Bool {
  turns.size == mission.targets.size and every i, target in mission.targets {
    previous = if i == 0 { mission.start } else { mission.targets[i - 1].direction }
    turns[i].to == target.name and turns[i].route.joins(previous, target.direction)
  }
}

pub spec fn has_stop_in_cone(mission: Mission) -> Bool {
  any cone in mission.cones {
    clearance.is_inside(mission.start, cone)
      or any target in mission.targets { clearance.is_inside(target.direction, cone) }
  }
}

pub spec fn Turn.is_no_longer_than_old(self) -> Bool {
  if @old_route is some(old_route) { @route.angle() <= old_route.angle() }
}

pub fn plan(mission: Mission) -> List<Turn> {
  claim if succeeds { visits_in_order(result, mission) }
  claim if succeeds {
    every turn in result { turn.route.avoids(mission.cones) }
  }

  claim if succeeds {
    every turn in result { turn.is_no_longer_than_old() }
  }

  claim (fails Refusal.inside_cones(_)) == has_stop_in_cone(mission)

  stops = mission.stops()
  intrusions = find_intrusions(stops, mission.cones)
  if not intrusions.is_empty() { fail Refusal.inside_cones(intrusions) }

  points = waypoints.around(mission.cones, stops.map(stop => stop.direction))
  var turns = List<Turn>()
  for i in 1..stops.size {
    turns.push(plan_turn(mission, points, stops[i - 1], stops[i]))
  }

  turns
}

fn find_intrusions(stops: [Target], cones: [Cone]) -> List<Intrusion> {
  claim result.is_empty() == every stop in stops {
    every cone in cones { not clearance.is_inside(stop.direction, cone) }
  }

  var intrusions = List<Intrusion>()
  for stop in stops {
    for cone in cones {
      if clearance.is_inside(stop.direction, cone) {
        intrusions.push(Intrusion { stop: stop.name, cone: cone.name })
      }
    }
  }

  intrusions
}

fn plan_turn(mission: Mission, points: [Direction], from: Target, to: Target) -> Turn {
  claim if succeeds {
    result.to == to.name and result.route.joins(from.direction, to.direction)
  }

  claim if succeeds {
    result.route.avoids(mission.cones) and result.is_no_longer_than_old()
  }

  claim never fails Refusal.inside_cones(_)

  // The old module is asked about this very turn, and its answer is the one that's compared.
  claim any OldModule.turn(cones, safe, start, end) returned answer {
    identical(cones, mission.cones[..])
      and identical(safe, mission.safe)
      and identical(start, from.direction)
      and identical(end, to.direction)
      and (if succeeds { is_route_of(result.old_route, answer, start, safe, end) })
      and (if fails Refusal.no_route(_, _) { answer is :blocked })
  }

  old_turn = OldModule.turn(mission.cones, mission.safe, from.direction, to.direction)
  old_route = route_of(old_turn, from.direction, mission.safe, to.direction)
  found = search.shortest(mission.cones, points, from.direction, to.direction)
  route = shorter(found, old_route) else fail Refusal.no_route(from.name, to.name)

  is_old_faulty = old_route is some(proposed) and not proposed.is_clear(mission.cones)
  if is_old_faulty or not route.is_clear(mission.cones) {
    fail Refusal.checks_disagree(from.name, to.name)
  }

  Turn { from: from.name, to: to.name, route, old_route }
}

// The old turn can win, if the safe direction is nearer to a cone's edge than the waypoints are.
fn shorter(found: Route?, old_route: Route?) -> Route? {
  new = found else return old_route
  rival = old_route else return new
  if new.angle() < rival.angle() { new } else { rival }
}

spec fn is_route_of(
  route: Route?,
  answer: OldTurn,
  from: Direction,
  safe: Direction,
  to: Direction,
) -> Bool {
  match answer {
    :direct => route is some(taken) and identical(taken.points[..], [from, to][..])
    :detour => route is some(taken) and identical(taken.points[..], [from, safe, to][..])
    :blocked => route is none
  }
}

fn route_of(old_turn: OldTurn, from: Direction, safe: Direction, to: Direction) -> Route? {
  match old_turn {
    :direct => Route(from, [], to)
    :detour => Route(from, [safe], to)
    :blocked => none
  }
}
