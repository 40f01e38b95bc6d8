// What the command answers for a mission with no timetable and no margin.
import server/scenarios
import ./main { expect_plan, expect_refusal }
import ./samples { at, cone, equator_belt, mission_of, sun, target, west }
import ./sky { Cone }

test "a turn that the old module can't make is planned, and left out of the saving" with scenarios {
  var mission =
    mission_of([sun, Cone { ..cone(0.0, 90.0, 65.0), name: "Earth" }], at(10.0, 0.0), [])
  mission.targets = [target("Vega", 40.0, 0.0), target("Deneb", 140.0, 0.0)]
  stdout = """
    Turn 1: start to Vega
      time (s)  RA (deg)  Dec (deg)
          0.00   10.0000     0.0000  start
         15.00   40.0000     0.0000  Vega
    New turn:  30.00 deg in 15.00 s
    Old turn:  30.00 deg in 15.00 s, direct
    Clearance: 20.0000 deg from the edge of Sun

    Turn 2: Vega to Deneb
      time (s)  RA (deg)  Dec (deg)
         15.00   40.0000     0.0000  Vega
         35.78   73.8390   -25.7385  (via)
         38.29   78.7877   -28.1125  (via)
         40.79   84.2529   -29.5925  (via)
         43.30   90.0000   -30.0957  (via)
         45.80   95.7471   -29.5925  (via)
         48.31  101.2123   -28.1125  (via)
         50.81  106.1610   -25.7385  (via)
         71.59  140.0000     0.0000  Deneb
    New turn:  113.19 deg in 56.59 s
    Old turn:  blocked
    Clearance: 0.0010 deg from the edge of Sun

    New total: 143.19 deg in 71.59 s
    Old total: 30.00 deg in 15.00 s, without 1 blocked turn
    Saved:     0.00 deg in 0.00 s, without 1 blocked turn

    """
  expect_plan(mission, stdout)
}

test "a target at a cone's very edge keeps its digits, and its clearance isn't 0" with scenarios {
  var mission = mission_of([cone(100.0, 0.0, 45.0)], at(0.0, 0.0), [])
  mission.degrees_per_second = 1.0
  mission.targets = [target("Vega", 54.99995, 0.0)]
  stdout = """
    Turn 1: start to Vega
      time (s)  RA (deg)  Dec (deg)
          0.00    0.0000     0.0000  start
         55.00  54.99995     0.0000  Vega
    New turn:  55.00 deg in 55.00 s
    Old turn:  55.00 deg in 55.00 s, direct
    Clearance: under 0.0001 deg from the edge of Sun

    New total: 55.00 deg in 55.00 s
    Old total: 55.00 deg in 55.00 s
    Saved:     0.00 deg in 0.00 s

    """
  expect_plan(mission, stdout)
}

test "targets inside a cone are refused, and no part of the plan is printed" with scenarios {
  mission = mission_of([sun], west, [at(10.0, 0.0), at(90.0, 0.0), at(120.0, 0.0)])
  expect_refusal(mission, "T2 is inside the Sun cone; T3 is inside the Sun cone")
}

test "a refusal names the start too, and every cone that a stop is inside" with scenarios {
  var mission = mission_of([sun, Cone { ..cone(45.0, 0.0, 20.0), name: "Moon" }], west, [])
  mission.degrees_per_second = 1.0
  mission.targets = [target("Vega", 140.0, 0.0), target("Venus", 62.0, 0.0)]
  expect_refusal(
    mission,
    "start is inside the Moon cone; Venus is inside the Sun cone; Venus is inside the Moon cone",
  )
}

test "a target that can't be reached is refused" with scenarios {
  mission = mission_of(equator_belt(31.0), at(0.0, 50.0), [at(0.0, -50.0)])
  expect_refusal(mission, "found no clear route from start to T1")
}

test "a later turn with no route is refused by its own two stops" with scenarios {
  var mission = mission_of(equator_belt(31.0), at(0.0, 50.0), [])
  mission.degrees_per_second = 1.0
  mission.targets = [target("Vega", 90.0, 50.0), target("Canopus", 0.0, -50.0)]
  expect_refusal(mission, "found no clear route from Vega to Canopus")
}
