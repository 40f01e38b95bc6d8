import ./samples { at, cone, mission_of }

const sun = cone(90.0, 0.0, 30.0)
const west = at(40.0, 0.0)
const east = at(140.0, 0.0)

test "targets are visited in the given order, even if it isn't the shortest or it repeats" {
  (near, far) = (at(30.0, 0.0), at(0.0, 0.0))
  turns = plan(mission_of([sun], west, [far, near, near, far]))
  expect turns.map(turn => "{turn.from}>{turn.to}").join(" ") == "start>T1 T1>T2 T2>T3 T3>T4"
  expect turns.map(turn => turn.route)
    == [Route(west, [], far), Route(far, [], near), Route(near, [], near), Route(near, [], far)]
}

test "a mission with no targets has no turns" {
  expect plan(mission_of([sun], west, [])).is_empty()
}

test "every stop that's inside a cone is named" {
  moon = Cone { ..cone(45.0, 0.0, 20.0), name: "Moon" }
  expect plan(mission_of([sun, moon], west, [east, at(62.0, 0.0)])) fails :inside_cones([
    Intrusion { stop: "start", cone: "Moon" },
    Intrusion { stop: "T2", cone: "Sun" },
    Intrusion { stop: "T2", cone: "Moon" },
  ])
}

test "a target that's walled off has no route" {
  belt = List.filled_by(6, i => cone(60.0 * F64(i), 0.0, 31.0))
  expect plan(mission_of(belt, at(0.0, 50.0), [at(90.0, 50.0), at(0.0, -50.0)])) fails :no_route(
    "T1",
    "T2",
  )
}

test "a turn that the C module wrongly passes is refused" {
  OldModule.turn.answer_next(each(:direct, :detour))
  expect plan(mission_of([sun, cone(140.0, 45.0, 5.0)], west, [east])) fails :checks_disagree(
    "start",
    "T1",
  )
}
