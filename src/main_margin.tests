// What the command answers for a mission with a margin.
import json
import server/scenarios
import ./main { expect_plan, expect_refusal, result_of }
import ./mission { Mission, Target }
import ./samples { at, cone, east, mission_of, sun, target, west }
import ./sky { Cone }

// The Sun's edge crosses the equator at a right ascension of 55.
fn mission_with_margin(margin_degrees: F64, targets: [Target]) -> Mission {
  Mission {
    ..mission_of([cone(100.0, 0.0, 45.0)], at(0.0, 0.0), []),
    degrees_per_second: 1.0,
    margin_degrees,
    targets: copy targets,
  }
}

test "a margin of 0 marks nothing" with scenarios {
  mission = mission_with_margin(0.0, [target("Vega", 54.999, 0.0)])
  stdout = """
    Turn 1: start to Vega
      time (s)  RA (deg)  Dec (deg)
          0.00    0.0000     0.0000  start
         55.00   54.9990     0.0000  Vega
    New turn:  55.00 deg in 55.00 s
    Old turn:  55.00 deg in 55.00 s, direct
    Clearance: 0.0010 deg from the edge of Sun

    New total: 55.00 deg in 55.00 s
    Old total: 55.00 deg in 55.00 s
    Saved:     0.00 deg in 0.00 s

    """
  expect_plan(mission, stdout)
}

test "a turn that ends right on the margin isn't marked" with scenarios {
  mission = mission_with_margin(2.0, [target("Vega", 30.0, 0.0), target("Deneb", 53.0, 0.0)])
  stdout = """
    Turn 1: start to Vega
      time (s)  RA (deg)  Dec (deg)
          0.00    0.0000     0.0000  start
         30.00   30.0000     0.0000  Vega
    New turn:  30.00 deg in 30.00 s
    Old turn:  30.00 deg in 30.00 s, direct
    Clearance: 25.0000 deg from the edge of Sun

    Turn 2: Vega to Deneb
      time (s)  RA (deg)  Dec (deg)
         30.00   30.0000     0.0000  Vega
         53.00   53.0000     0.0000  Deneb
    New turn:  23.00 deg in 23.00 s
    Old turn:  23.00 deg in 23.00 s, direct
    Clearance: 2.0000 deg from the edge of Sun

    New total: 53.00 deg in 53.00 s
    Old total: 53.00 deg in 53.00 s
    Saved:     0.00 deg in 0.00 s

    """
  expect_plan(mission, stdout)
}

test "the turns to and from a target inside the margin are marked" with scenarios {
  mission = mission_with_margin(2.0, [
    target("Vega", 54.0, 0.0),
    target("Deneb", 20.0, 0.0),
    target("Altair", 20.0, 30.0),
  ])
  stdout = """
    Turn 1: start to Vega
      time (s)  RA (deg)  Dec (deg)
          0.00    0.0000     0.0000  start
         54.00   54.0000     0.0000  Vega
    New turn:  54.00 deg in 54.00 s
    Old turn:  54.00 deg in 54.00 s, direct
    Clearance: 1.0000 deg from the edge of Sun, inside the margin

    Turn 2: Vega to Deneb
      time (s)  RA (deg)  Dec (deg)
         54.00   54.0000     0.0000  Vega
         88.00   20.0000     0.0000  Deneb
    New turn:  34.00 deg in 34.00 s
    Old turn:  34.00 deg in 34.00 s, direct
    Clearance: 1.0000 deg from the edge of Sun, inside the margin

    Turn 3: Deneb to Altair
      time (s)  RA (deg)  Dec (deg)
         88.00   20.0000     0.0000  Deneb
        118.00   20.0000    30.0000  Altair
    New turn:  30.00 deg in 30.00 s
    Old turn:  30.00 deg in 30.00 s, direct
    Clearance: 35.0000 deg from the edge of Sun

    New total: 118.00 deg in 118.00 s
    Old total: 118.00 deg in 118.00 s
    Saved:     0.00 deg in 0.00 s

    """
  expect_plan(mission, stdout)
}

test "a timetable's turn from a start inside the margin is marked" with scenarios {
  var mission = mission_with_margin(3.0, [target("Vega", 0.0, 40.0), target("Deneb", 0.0, 56.0)])
  mission.degrees_per_second_squared = 0.04
  mission.settle_seconds = 5.0
  mission.cones.push(Cone { ..cone(0.0, -16.5, 15.0), name: "Moon" })
  mission.targets[0].observe_seconds = 30.0
  mission.targets[1].observe_seconds = 20.0
  mission.targets[1].not_before = 300.0
  mission.targets[1].finish_by = 320.0
  stdout = """
    Turn 1: start to Vega
      time (s)  RA (deg)  Dec (deg)
          0.00    0.0000     0.0000  start
         65.00    0.0000    40.0000  Vega
    New turn:  40.00 deg in 65.00 s
    Old turn:  40.00 deg in 65.00 s, direct
    Clearance: 1.5000 deg from the edge of Moon, inside the margin
    Observe:   from 70.00 s to 100.00 s

    Turn 2: Vega to Deneb
      time (s)  RA (deg)  Dec (deg)
        100.00    0.0000    40.0000  Vega
        140.00    0.0000    56.0000  Deneb
    New turn:  16.00 deg in 40.00 s
    Old turn:  16.00 deg in 40.00 s, direct
    Clearance: 41.5000 deg from the edge of Moon
    Observe:   from 300.00 s to 320.00 s

    New total: 56.00 deg in 105.00 s
    Old total: 56.00 deg in 105.00 s
    Saved:     0.00 deg in 0.00 s
    Finished:  320.00 s

    """
  expect_plan(mission, stdout)
}

test "a margin may cover all the sky that's left" with scenarios {
  var mission = mission_with_margin(10.0, [target("Vega", 3.0, 0.0), target("Vega", 3.0, 0.0)])
  mission.cones = [Cone { ..cone(180.0, 0.0, 175.0), name: "Shade" }]
  stdout = """
    Turn 1: start to Vega
      time (s)  RA (deg)  Dec (deg)
          0.00    0.0000     0.0000  start
          3.00    3.0000     0.0000  Vega
    New turn:  3.00 deg in 3.00 s
    Old turn:  3.00 deg in 3.00 s, direct
    Clearance: 2.0000 deg from the edge of Shade, inside the margin

    Turn 2: Vega to Vega
      time (s)  RA (deg)  Dec (deg)
          3.00    3.0000     0.0000  Vega
          3.00    3.0000     0.0000  Vega
    New turn:  0.00 deg in 0.00 s
    Old turn:  0.00 deg in 0.00 s, direct
    Clearance: 2.0000 deg from the edge of Shade, inside the margin

    New total: 3.00 deg in 3.00 s
    Old total: 3.00 deg in 3.00 s
    Saved:     0.00 deg in 0.00 s

    """
  expect_plan(mission, stdout)
}

test "a direct arc that grazes a cone stays, and is marked" with scenarios {
  var mission = mission_with_margin(2.0, [target("Vega", 140.0, 0.0)])
  mission.cones = [cone(90.0, 30.01, 30.0)]
  mission.safe = at(0.0, -90.0)
  mission.start = west
  mission.degrees_per_second = 0.5
  stdout = """
    Turn 1: start to Vega
      time (s)  RA (deg)  Dec (deg)
          0.00   40.0000     0.0000  start
        200.00  140.0000     0.0000  Vega
    New turn:  100.00 deg in 200.00 s
    Old turn:  100.00 deg in 200.00 s, direct
    Clearance: 0.0100 deg from the edge of Sun, inside the margin

    New total: 100.00 deg in 200.00 s
    Old total: 100.00 deg in 200.00 s
    Saved:     0.00 deg in 0.00 s

    """
  expect_plan(mission, stdout)
}

test "a direct arc of nearly 180 degrees stays, and is marked" with scenarios {
  var mission = mission_with_margin(5.0, [target("Vega", 179.8, 0.0)])
  mission.cones = [Cone { ..cone(90.0, 16.0, 15.0), name: "Moon" }]
  mission.safe = at(0.0, -90.0)
  mission.degrees_per_second = 0.5
  stdout = """
    Turn 1: start to Vega
      time (s)  RA (deg)  Dec (deg)
          0.00    0.0000     0.0000  start
        359.60  179.8000     0.0000  Vega
    New turn:  179.80 deg in 359.60 s
    Old turn:  179.80 deg in 359.60 s, direct
    Clearance: 1.0000 deg from the edge of Moon, inside the margin

    New total: 179.80 deg in 359.60 s
    Old total: 179.80 deg in 359.60 s
    Saved:     0.00 deg in 0.00 s

    """
  expect_plan(mission, stdout)
}

test "a turn between opposite stops is rerouted through a corridor" with scenarios {
  cones = [
    Cone { ..cone(91.1, 19.93, 45.0), name: "A" },
    Cone { ..cone(348.9, -19.93, 45.0), name: "B" },
    Cone { ..cone(220.0, 0.0, 80.0), name: "C" },
  ]
  mission = Mission {
    ..mission_of(cones, at(0.0, 90.0), [], safe: at(41.0, 0.0)),
    degrees_per_second: 0.5,
    margin_degrees: 2.0,
    targets: [target("T", 0.0, -90.0)],
  }

  stdout = """
    Turn 1: start to T
      time (s)  RA (deg)  Dec (deg)
          0.00    0.0000    90.0000  start
        180.00   40.0000     0.0000  (via)
        360.00    0.0000   -90.0000  T
    New turn:  180.00 deg in 360.00 s
    Old turn:  180.00 deg in 360.00 s, through the safe direction
    Clearance: 2.0236 deg from the edge of A

    New total: 180.00 deg in 360.00 s
    Old total: 180.00 deg in 360.00 s
    Saved:     0.00 deg in 0.00 s

    """
  expect_plan(mission, stdout)
}

test "with a margin, only a target inside the real cone is refused" with scenarios {
  mission = mission_with_margin(2.0, [target("Vega", 54.0, 0.0), target("Deneb", 56.0, 0.0)])
  expect_refusal(mission, "Deneb is inside the Sun cone")
}

test "the margin isn't given up to meet a deadline" with scenarios {
  var mission = mission_of([sun], west, [east])
  mission.targets[0].finish_by = 57.0
  expect result_of(json.encode(mission)).exit_code == 0

  mission.margin_degrees = 2.0
  expect_refusal(mission, "T1 would finish at 57.50 s, after its deadline of 57.00 s")
}
