// What the command answers for a mission with an acceleration, observations or deadlines.
import json
import server/scenarios
import ./main { expect_plan, expect_refusal, result_of, short_hop }
import ./mission { Mission, Target }
import ./samples { at, cone, equator_belt, mission_of, opposite_of, target }
import ./sky { Cone, Direction }

// The camera starts at a right ascension of 0 and turns a degree a second, with the Sun behind it.
fn mission_to(targets: [Target]) -> Mission {
  Mission {
    ..mission_of([cone(270.0, 0.0, 45.0)], at(0.0, 0.0), []),
    degrees_per_second: 1.0,
    targets: copy targets,
  }
}

test "short and long arcs are timed from rest to rest" with scenarios {
  var mission =
    mission_to([target("Short", 8.0, 0.0), target("Even", 58.0, 0.0), target("Long", 148.0, 0.0)])
  mission.degrees_per_second_squared = 0.02
  stdout = """
    Turn 1: start to Short
      time (s)  RA (deg)  Dec (deg)
          0.00    0.0000     0.0000  start
         40.00    8.0000     0.0000  Short
    New turn:  8.00 deg in 40.00 s
    Old turn:  8.00 deg in 40.00 s, direct
    Clearance: 45.0000 deg from the edge of Sun
    Observe:   from 40.00 s to 40.00 s

    Turn 2: Short to Even
      time (s)  RA (deg)  Dec (deg)
         40.00    8.0000     0.0000  Short
        140.00   58.0000     0.0000  Even
    New turn:  50.00 deg in 100.00 s
    Old turn:  50.00 deg in 100.00 s, direct
    Clearance: 53.0000 deg from the edge of Sun
    Observe:   from 140.00 s to 140.00 s

    Turn 3: Even to Long
      time (s)  RA (deg)  Dec (deg)
        140.00   58.0000     0.0000  Even
        280.00  148.0000     0.0000  Long
    New turn:  90.00 deg in 140.00 s
    Old turn:  90.00 deg in 140.00 s, direct
    Clearance: 77.0000 deg from the edge of Sun
    Observe:   from 280.00 s to 280.00 s

    New total: 148.00 deg in 280.00 s
    Old total: 148.00 deg in 280.00 s
    Saved:     0.00 deg in 0.00 s
    Finished:  280.00 s

    """
  expect_plan(mission, stdout)
}

test "a timetable with no targets finishes at once" with scenarios {
  mission = Mission { ..mission_to([]), settle_seconds: 0.0 }
  stdout = """
    New total: 0.00 deg in 0.00 s
    Old total: 0.00 deg in 0.00 s
    Saved:     0.00 deg in 0.00 s
    Finished:  0.00 s

    """
  expect_plan(mission, stdout)
}

test "an observation may end a hair after its deadline" with scenarios {
  var mission = mission_to([
    Target { ..target("A", 30.0, 0.0), observe_seconds: 0.1 },
    Target { ..target("B", 30.0, 20.0), observe_seconds: 0.2, finish_by: 100.2999995 },
  ])
  mission.degrees_per_second = 0.5
  mission.cones = []
  stdout = """
    Turn 1: start to A
      time (s)  RA (deg)  Dec (deg)
          0.00    0.0000     0.0000  start
         60.00   30.0000     0.0000  A
    New turn:  30.00 deg in 60.00 s
    Old turn:  30.00 deg in 60.00 s, direct
    Clearance: there are no cones
    Observe:   from 60.00 s to 60.10 s

    Turn 2: A to B
      time (s)  RA (deg)  Dec (deg)
         60.10   30.0000     0.0000  A
        100.10   30.0000    20.0000  B
    New turn:  20.00 deg in 40.00 s
    Old turn:  20.00 deg in 40.00 s, direct
    Clearance: there are no cones
    Observe:   from 100.10 s to 100.30 s

    New total: 50.00 deg in 100.00 s
    Old total: 50.00 deg in 100.00 s
    Saved:     0.00 deg in 0.00 s
    Finished:  100.30 s

    """
  expect_plan(mission, stdout)
}

test "a deadline of 0 is a deadline" with scenarios {
  var mission = copy short_hop
  mission.targets[0].finish_by = each(0.0, -0.0)
  expect_refusal(mission, "T1 would finish at 15.00 s, after its deadline of 0.00 s")
}

test "only the first missed deadline is named" with scenarios {
  var mission = mission_to([
    Target { ..target("Altair", 8.0, 0.0), observe_seconds: 30.0, finish_by: 80.0 },
    Target { ..target("Vega", 58.0, 0.0), observe_seconds: 60.0, finish_by: 240.0 },
    Target { ..target("Deneb", 60.0, 0.0), finish_by: 1.0 },
  ])
  mission.degrees_per_second_squared = 0.02
  mission.settle_seconds = 10.0
  expect_refusal(mission, "Vega would finish at 250.00 s, after its deadline of 240.00 s")
}

test "a target inside a cone is refused ahead of an earlier missed deadline" with scenarios {
  var mission = mission_to([target("Vega", 58.0, 0.0), target("Venus", 280.0, 5.0)])
  mission.targets[0].finish_by = 10.0
  expect_refusal(mission, "Venus is inside the Sun cone")
}

test "a turn with no route is refused ahead of an earlier missed deadline" with scenarios {
  var mission = mission_of(equator_belt(31.0), at(0.0, 50.0), [at(90.0, 50.0), at(0.0, -50.0)])
  mission.targets[0].finish_by = 0.0
  expect_refusal(mission, "found no clear route from T1 to T2")
}

// The camera has to stay between two cones that are back to back. Deneb's deadline can't be met.
fn mission_in_band(
  inner: Cone,
  back: F64,
  from: Direction,
  to: Direction,
  finish_by: F64,
) -> Mission {
  Mission {
    degrees_per_second: 0.5,
    degrees_per_second_squared: 0.005,
    cones: [inner, Cone { name: "Back", axis: opposite_of(inner.axis), half_angle: back }],
    safe: inner.axis,
    start: from,
    targets: [
      Target { name: "Vega", direction: to, finish_by },
      Target {
        name: "Deneb",
        direction: to,
        not_before: 1000.0,
        observe_seconds: 10.0,
        finish_by: 1005.0,
      },
    ],
  }
}

test "a deadline that two waypoints can meet in a narrow band isn't refused" with scenarios {
  (from, to) = (at(133.0, 29.4), at(266.0, 27.6))
  mission = each(
    mission_in_band(cone(0.0, 90.0, 60.0), 117.0, from, to, 533.4),
    Mission {
      ..mission_in_band(cone(0.0, 90.0, 58.0), 115.0, from, to, 533.4),
      margin_degrees: 2.0,
    },
    mission_in_band(cone(339.0, 14.0, 40.0), 134.0, at(12.2, 42.1), at(300.9, -1.9), 499.0),
  )
  expect_refusal(mission, "Deneb would finish at 1010.00 s, after its deadline of 1005.00 s")
}

test "a deadline that no route can meet in a narrow band is refused" with scenarios {
  mission = mission_in_band(cone(0.0, 90.0, 60.0), 117.0, at(133.0, 29.4), at(266.0, 27.6), 330.0)
  refusal = result_of(json.encode(mission))
  expect refusal.exit_code == 1 and refusal.stdout == ""
  expect refusal.stderr.starts_with("sunturn: refused: Vega would finish at ")
}
