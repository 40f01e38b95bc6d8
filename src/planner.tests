import random
import ./samples {
  arc, at, cone, east, equator_belt, mission_of, moved, only_turn, opposite_of, random_cone,
  random_direction, sampled_clearance, sun, west,
}
import ./taut

test "targets are visited in the given order, even if it isn't the shortest or it repeats" {
  (near, far) = (at(30.0, 0.0), at(0.0, 0.0))
  turns = plan(mission_of([sun], west, [far, near, near, far]))
  expect turns.map(turn => "{turn.from}>{turn.to}").join(" ") == "start>T1 T1>T2 T2>T3 T3>T4"
  expect turns.map(turn => turn.route)
    == [Route(west, [], far), Route(far, [], near), Route(near, [], near), Route(near, [], far)]
}

test "each turn is compared with the old module's, through the mission's safe direction" {
  (safe, near, hidden) = (at(90.0, -80.0), at(30.0, 0.0), at(70.0, 30.0))
  turns = plan(mission_of([sun], west, [near, east, hidden], safe))
  expect turns[0].old_route == Route(west, [], near)
  expect turns[1].old_route == Route(near, [safe], east)
  expect turns[2].old_route is none
}

test "a mission with no targets has no turns" {
  expect plan(mission_of([sun], west, [])).is_empty()
}

test "every stop that's inside a cone is named" {
  moon = Cone { ..cone(45.0, 0.0, 20.0), name: "Moon" }
  expect plan(mission_of([sun, moon], west, [east, at(62.0, 0.0)])) fails :inside_cones([
    Intrusion { stop: "start", cone: "Moon" },
    Intrusion { stop: "T2", cone: "Sun" },
    Intrusion { stop: "T2", cone: "Moon" },
  ])
}

test "a target that's walled off has no route" {
  belt = equator_belt(31.0)
  expect plan(mission_of(belt, at(0.0, 50.0), [at(90.0, 50.0), at(0.0, -50.0)])) fails :no_route(
    "T1",
    "T2",
  )
}

test "a turn that the C module wrongly passes is refused" {
  OldModule.turn.answer_next(each(:direct, :detour))
  expect plan(mission_of([sun, cone(140.0, 45.0, 5.0)], west, [east])) fails :checks_disagree(
    "start",
    "T1",
  )
}

test "an overlong arc that the C module wrongly passes is refused" {
  OldModule.turn.answer_next(:direct)
  expect plan(mission_of([], at(0.0, 0.0), [at(179.95, 0.0)])) fails :checks_disagree("start", "T1")
}

test "a searched route that the C module wrongly passes is refused" {
  OldModule.check_arcs.answer_next([true])
  expect plan(mission_of([sun], west, [east])) fails :checks_disagree("start", "T1")
}

test "the old detour is kept if the waypoints do no better" {
  (from, safe, to) = (at(0.0, 0.0), at(60.0, 0.00051), at(120.0, 0.0))
  turn = only_turn([cone(60.0, 0.0, 0.0005)], from, to, safe)
  expect turn.route == Route(from, [safe], to)
}

test "the old detour is kept if the search finds nothing" {
  // The only way is a slit that's too thin for waypoints. The safe direction is in line with it.
  slit = at(55.0, 20.0)
  belt = [
    Cone { ..sun, axis: moved(slit, 97.0, 45.0), half_angle: 44.99999 },
    Cone { ..sun, axis: moved(slit, 277.0, 45.0), half_angle: 44.99999 },
    Cone { ..sun, axis: moved(slit, 0.0, 180.0), half_angle: 100.0 },
  ]
  (from, safe, to) = (moved(slit, 7.0, 40.0), moved(slit, 187.0, 20.0), moved(slit, 172.0, 60.0))
  expect routing.propose(belt, from, to) is none
  expect only_turn(belt, from, to, safe).route == Route(from, [safe], to)
}

test "a turn is found when the safe direction is forbidden" {
  turn = only_turn([sun, cone(0.0, 90.0, 70.0)], west, east)
  expect turn.old_route is none and turn.route.points.all(point => point.dec <= 0.0)
}

test "opposite directions are joined through a waypoint" {
  from = at(each(0.0, 90.0, 33.0), each(0.0, 90.0, 20.0))
  route = only_turn([], from, opposite_of(from)).route
  expect route.points.size > 2 and route.angle().is_near(180.0, 1e-9)
}

test "a gap of a hundredth of a degree is found" {
  offset = each(0.0, 1.0, 2.5, 17.3)
  belt = [
    cone(offset, 0.0, 44.99),
    cone(offset + 90.0, 0.0, 45.0),
    cone(offset + 225.0, 0.0, 100.0),
  ]
  expect only_turn(belt, at(offset + 20.0, 50.0), at(offset + 75.0, -50.0)).route.angle() < 120.0
}

test "a thin ring between a cone and a very wide one is followed" {
  walls = [cone(0.0, 90.0, 45.0), cone(0.0, -90.0, 134.99)]
  route = only_turn(walls, at(0.0, 44.995), at(90.0, 44.995)).route
  expect route.angle().is_near(90.0 * 45.0.to_radians().sin(), 0.01)
}

test "a turn round one cone is within half a percent of the shortest possible" (seed: u64) {
  var rng = random.new(seed)
  half_angle = 1.0 + 84.0 * rng.float()
  (ra, apart) = (180.0 * rng.float(), 179.0 * rng.float())

  // The cube puts many of the stops close to the edge.
  from = at(ra, 89.99 - half_angle - 90.0 * rng.float().powi(3))
  to = at(ra + apart, 89.99 - half_angle - 90.0 * rng.float().powi(3))
  least = taut.round_the_pole(half_angle, from, to, apart)
  angle = only_turn([cone(0.0, 90.0, half_angle)], from, to).route.angle()
  expect least - 1e-9 <= angle <= least * 1.005
}

// Returns a random route whose arcs all stay a hundredth of a degree from the cones.
fn wander(cones: [Cone], edit rng: random.Rng) -> List<Direction> {
  var points = List<Direction>()
  for _ in 0..200 {
    next = random_direction(edit rng)
    step = arc(points.last() else next, next)
    if step.from.angle_to(next) < 179.0
        and cones.all(each_cone => clearance.between(step, each_cone) > 0.01) {
      points.push(next)
    }
  }

  points
}

test "in a crowded sky, targets that can be reached are, and no arc enters a cone" (seed: u64) {
  var rng = random.new(seed)
  cones = List.filled_by(8, _ => random_cone(edit rng, 60.0))
  points = wander(cones, edit rng)
  if points.is_empty() { return }

  targets = List.filled_by(3, _ => points[rng.below(points.size)])
  turns = plan(mission_of(cones, points[0], targets))
  expect turns.map(turn => turn.route.end()) == targets
  for turn in turns {
    expect turn.route.angle() <= (turn.old_route?.angle() else F64.infinity())
    for step in turn.route.arcs() {
      expect cones.all(obstacle => sampled_clearance(step, obstacle) > 0.0)
    }
  }
}

test "an odd mission is planned or refused, and the two checks never disagree" (
  cones: (Cone, Cone),
  stops: (Direction, Direction),
  safe: Direction,
) {
  mission = mission_of([cones.0, cones.1], stops.0, [stops.1], safe)
  turns = plan(mission) catch refusal {
    expect refusal is not :checks_disagree(_, _)
    return
  }

  for step in turns[0].route.arcs() {
    expect mission.cones.all(obstacle => sampled_clearance(step, obstacle) > 0.0)
  }
}

test "with an acceleration, a detour makes fewer stops" {
  mission = Mission { ..mission_of([sun], west, [east]), degrees_per_second_squared: 0.01 }
  expect only_turn([sun], west, east).route.points.size > 5
  expect plan(mission)[0].route.points.size == 3
}

test "an old detour that's as quick as can be is kept, though a shorter route was found" {
  (from, safe, to) = (at(0.0, 0.0), at(45.0, 35.2644), at(90.0, 0.0))
  var mission = mission_of([cone(45.0, 0.0, 30.0)], from, [to], safe)
  shortest = plan(mission)[0].route
  mission.degrees_per_second_squared = 0.1
  turn = plan(mission)[0]
  expect turn.route == turn.old_route and shortest.angle() < turn.route.angle()
}

test "an odd mission is planned with any acceleration, exactly if it is with none" (
  cones: (Cone, Cone),
  stops: (Direction, Direction, Direction),
  motion: Motion,
) {
  steady = mission_of([cones.0, cones.1], stops.0, [stops.1], safe: stops.2)
  mission = mission_of([cones.0, cones.1], stops.0, [stops.1], safe: stops.2, motion: motion)

  _ = plan(steady) catch refusal {
    _ = plan(mission) catch again {
      expect again == refusal
      return
    }

    panic("only the steady mission was refused")
  }

  for step in plan(mission)[0].route.arcs() {
    expect mission.cones.all(obstacle => sampled_clearance(step, obstacle) > 0.0)
  }
}
