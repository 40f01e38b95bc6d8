// What the command answers for a mission with no timetable and no margin.
import server/scenarios
import ./main { expect_refusal }
import ./samples { at, equator_belt, mission_of, sun, west }

test "targets inside a cone are refused, and no part of the plan is printed" with scenarios {
  mission = mission_of([sun], west, [at(10.0, 0.0), at(90.0, 0.0), at(120.0, 0.0)])
  expect_refusal(mission, "T2 is inside the Sun cone; T3 is inside the Sun cone")
}

test "a target that can't be reached is refused" with scenarios {
  mission = mission_of(equator_belt(31.0), at(0.0, 50.0), [at(0.0, -50.0)])
  expect_refusal(mission, "found no clear route from start to T1")
}
