import ./samples { at, mission_of }

// At 2 degrees a second, the turns take 10 s, 0 s and 20 s.
const tour = mission_of([], at(0.0, 0.0), [at(20.0, 0.0), at(20.0, 0.0), at(60.0, 0.0)])

// Writes each slot's rows, and then its observation in brackets.
fn outline(mission: Mission) -> Text {
  slots = schedule(mission, planner.plan(mission)).map(slot => {
    rows = slot.rows.map(row => row.seconds().to_fixed(0)).join(" ")
    "{rows} [{slot.begin.seconds().to_fixed(0)} {slot.end.seconds().to_fixed(0)}]"
  })

  slots.join(" ")
}

test "the camera settles at each target, even if it didn't move, but not at the start" {
  expect outline(Mission { ..tour, settle_seconds: 5.0 })
    == "0 10 [15 15] 15 15 [20 20] 20 40 [45 45]"
}

test "the next turn begins when an observation ends" {
  var mission = copy tour
  mission.targets[0].observe_seconds = 7.0
  expect outline(mission) == "0 10 [10 17] 17 17 [17 17] 17 37 [37 37]"
}

test "an observation waits for settling or for its window, whichever is later" {
  var mission = Mission { ..tour, settle_seconds: 5.0 }
  mission.targets[0].not_before = 12.0
  mission.targets[1].not_before = 100.0
  mission.targets[1].observe_seconds = 1.0
  expect outline(mission) == "0 10 [15 15] 15 15 [100 101] 101 121 [126 126]"
}

test "a deadline is missed only by more than a millionth of a second" {
  (length, is_late) = each((100.0, false), (100.000001, false), (100.0000011, true))
  var mission = mission_of([], at(0.0, 0.0), [at(0.0, 0.0)])
  mission.targets[0].observe_seconds = length
  mission.targets[0].finish_by = 100.0
  slots = schedule(mission, planner.plan(mission))
  expect (first_missed_deadline(mission.targets, slots) is not none) == is_late
}

test "a plain plan's turn leaves at exactly the earlier turns' angle over the rate" (
  routes: List<Route>,
) {
  mission = mission_of([], at(0.0, 0.0), routes.map(route => route.end()))
  turns = routes.map(route => Turn { from: "A", to: "B", route, old_route: none })
  var turned = 0.0
  for i, slot in schedule(mission, turns) {
    expect slot.rows[0].seconds() == turned / mission.degrees_per_second
    turned += routes[i].angle()
  }
}
