// These tests run the real main, with the real C module, on a simulated machine.
import json
import server/scenarios { CommandResult, run_command }
import ./mission { Target }
import ./samples { at, cone, east, equator_belt, mission_of, opposite_of, sun, west }
import ./sky { Cone, Direction }

const short_hop = mission_of([sun], west, [at(10.0, 0.0)])

fn with_tool(scene: fn()) {
  scenarios.run(main, autostart: false, files: [("hop.json", json.encode(short_hop))], scene)
}

test "a mission is read from a file or from standard input" with scenarios {
  stdout = """
    Turn 1: start to T1
      time (s)  RA (deg)  Dec (deg)
          0.00   40.0000     0.0000  start
         15.00   10.0000     0.0000  T1
    New turn:  30.00 deg in 15.00 s
    Old turn:  30.00 deg in 15.00 s, direct
    Clearance: 20.0000 deg from the edge of Sun

    New total: 30.00 deg in 15.00 s
    Old total: 30.00 deg in 15.00 s
    Saved:     0.00 deg in 0.00 s

    """
  with_tool(() => {
    expect run_command("hop.json") == CommandResult { stdout }
    expect run_command("", input: json.encode(short_hop)) == CommandResult { stdout }
  })
}

test "targets inside a cone are refused, and no part of the plan is printed" with scenarios {
  mission = mission_of([sun], west, [at(10.0, 0.0), at(90.0, 0.0), at(120.0, 0.0)])
  with_tool(() => {
    expect run_command("", input: json.encode(mission)) == CommandResult {
      exit_code: 1,
      stderr: "sunturn: refused: T2 is inside the Sun cone; T3 is inside the Sun cone\n",
    }
  })
}

test "a target that can't be reached is refused" with scenarios {
  mission = mission_of(equator_belt(31.0), at(0.0, 50.0), [at(0.0, -50.0)])
  with_tool(() => {
    expect run_command("", input: json.encode(mission)) == CommandResult {
      exit_code: 1,
      stderr: "sunturn: refused: found no clear route from start to T1\n",
    }
  })
}

test "bad input is explained" with scenarios {
  with_tool(() => {
    expect run_command("x")
      == CommandResult { exit_code: 2, stderr: "sunturn: \"x\": no such file or folder\n" }
    expect run_command("", input: json.encode(short_hop).replace("30", "200")) == CommandResult {
      exit_code: 2,
      stderr: "sunturn: \"cones[0].half_angle\": must be above 0 and below 180\n",
    }
  })
}

test "a fault in the C module has an exit code of its own" {
  failure = explain(:checks_disagree("start", "T1"))
  expect failure.outcome.exit_code == 4
  expect failure.message
    == "the C module passed an arc from start to T1 that failed the independent check"
}

fn expect_result(input: Str, expected: CommandResult) {
  with_tool(() => { expect run_command("", input: input) == expected })
}

test "short and long arcs are timed from rest to rest" with scenarios {
  input = """
    \{
      "degrees_per_second": 1,
      "degrees_per_second_squared": 0.02,
      "cones": [
        \{"name": "Sun", "axis": \{"ra": 270, "dec": 0}, "half_angle": 45}
      ],
      "safe": \{"ra": 0, "dec": 90},
      "start": \{"ra": 0, "dec": 0},
      "targets": [
        \{"name": "Short", "direction": \{"ra": 8, "dec": 0}},
        \{"name": "Even", "direction": \{"ra": 58, "dec": 0}},
        \{"name": "Long", "direction": \{"ra": 148, "dec": 0}}
      ]
    }
    """
  stdout = """
    Turn 1: start to Short
      time (s)  RA (deg)  Dec (deg)
          0.00    0.0000     0.0000  start
         40.00    8.0000     0.0000  Short
    New turn:  8.00 deg in 40.00 s
    Old turn:  8.00 deg in 40.00 s, direct
    Clearance: 45.0000 deg from the edge of Sun
    Observe:   from 40.00 s to 40.00 s

    Turn 2: Short to Even
      time (s)  RA (deg)  Dec (deg)
         40.00    8.0000     0.0000  Short
        140.00   58.0000     0.0000  Even
    New turn:  50.00 deg in 100.00 s
    Old turn:  50.00 deg in 100.00 s, direct
    Clearance: 53.0000 deg from the edge of Sun
    Observe:   from 140.00 s to 140.00 s

    Turn 3: Even to Long
      time (s)  RA (deg)  Dec (deg)
        140.00   58.0000     0.0000  Even
        280.00  148.0000     0.0000  Long
    New turn:  90.00 deg in 140.00 s
    Old turn:  90.00 deg in 140.00 s, direct
    Clearance: 77.0000 deg from the edge of Sun
    Observe:   from 280.00 s to 280.00 s

    New total: 148.00 deg in 280.00 s
    Old total: 148.00 deg in 280.00 s
    Saved:     0.00 deg in 0.00 s
    Finished:  280.00 s

    """
  expect_result(input, CommandResult { stdout })
}

test "a timetable has settling, waiting and observations" with scenarios {
  input = """
    \{
      "degrees_per_second": 0.5,
      "degrees_per_second_squared": 0.01,
      "settle_seconds": 15,
      "cones": [
        \{"name": "Sun", "axis": \{"ra": 288.4, "dec": -22.4}, "half_angle": 45},
        \{"name": "Moon", "axis": \{"ra": 250.0, "dec": -26.0}, "half_angle": 15},
        \{"name": "Earth", "axis": \{"ra": 100.0, "dec": -35.0}, "half_angle": 68}
      ],
      "safe": \{"ra": 0, "dec": 90},
      "start": \{"ra": 213.9153, "dec": 19.1824},
      "targets": [
        \{"name": "Spica", "direction": \{"ra": 201.2983, "dec": -11.1613},
          "observe_seconds": 60, "not_before": 100},
        \{"name": "Regulus", "direction": \{"ra": 152.093, "dec": 11.9672},
          "observe_seconds": 120, "not_before": 600, "finish_by": 900},
        \{"name": "Regulus", "direction": \{"ra": 152.093, "dec": 11.9672},
          "observe_seconds": 30.5}
      ]
    }
    """
  stdout = """
    Turn 1: start to Spica
      time (s)  RA (deg)  Dec (deg)
          0.00  213.9153    19.1824  start
        115.59  201.2983   -11.1613  Spica
    New turn:  32.79 deg in 115.59 s
    Old turn:  32.79 deg in 115.59 s, direct
    Clearance: 24.6608 deg from the edge of Earth
    Observe:   from 130.59 s to 190.59 s

    Turn 2: Spica to Regulus
      time (s)  RA (deg)  Dec (deg)
        190.59  201.2983   -11.1613  Spica
        348.71  152.0930    11.9672  Regulus
    New turn:  54.06 deg in 158.12 s
    Old turn:  54.06 deg in 158.12 s, direct
    Clearance: 0.0744 deg from the edge of Earth
    Observe:   from 600.00 s to 720.00 s

    Turn 3: Regulus to Regulus
      time (s)  RA (deg)  Dec (deg)
        720.00  152.0930    11.9672  Regulus
        720.00  152.0930    11.9672  Regulus
    New turn:  0.00 deg in 0.00 s
    Old turn:  0.00 deg in 0.00 s, direct
    Clearance: 0.0744 deg from the edge of Earth
    Observe:   from 735.00 s to 765.50 s

    New total: 86.85 deg in 273.71 s
    Old total: 86.85 deg in 273.71 s
    Saved:     0.00 deg in 0.00 s
    Finished:  765.50 s

    """
  expect_result(input, CommandResult { stdout })
}

test "an observation may end a hair after its deadline" with scenarios {
  input = """
    \{
      "degrees_per_second": 0.5,
      "cones": [],
      "safe": \{"ra": 0, "dec": 90},
      "start": \{"ra": 0, "dec": 0},
      "targets": [
        \{"name": "A", "direction": \{"ra": 30, "dec": 0}, "observe_seconds": 0.1},
        \{"name": "B", "direction": \{"ra": 30, "dec": 20},
          "observe_seconds": 0.2, "finish_by": 100.2999995}
      ]
    }
    """
  stdout = """
    Turn 1: start to A
      time (s)  RA (deg)  Dec (deg)
          0.00    0.0000     0.0000  start
         60.00   30.0000     0.0000  A
    New turn:  30.00 deg in 60.00 s
    Old turn:  30.00 deg in 60.00 s, direct
    Clearance: there are no cones
    Observe:   from 60.00 s to 60.10 s

    Turn 2: A to B
      time (s)  RA (deg)  Dec (deg)
         60.10   30.0000     0.0000  A
        100.10   30.0000    20.0000  B
    New turn:  20.00 deg in 40.00 s
    Old turn:  20.00 deg in 40.00 s, direct
    Clearance: there are no cones
    Observe:   from 100.10 s to 100.30 s

    New total: 50.00 deg in 100.00 s
    Old total: 50.00 deg in 100.00 s
    Saved:     0.00 deg in 0.00 s
    Finished:  100.30 s

    """
  expect_result(input, CommandResult { stdout })
}

test "a timetable with no targets finishes at once" with scenarios {
  input = """
    \{
      "degrees_per_second": 1,
      "settle_seconds": 0,
      "cones": [
        \{"name": "Sun", "axis": \{"ra": 270, "dec": 0}, "half_angle": 45}
      ],
      "safe": \{"ra": 0, "dec": 90},
      "start": \{"ra": 0, "dec": 0},
      "targets": []
    }
    """
  stdout = """
    New total: 0.00 deg in 0.00 s
    Old total: 0.00 deg in 0.00 s
    Saved:     0.00 deg in 0.00 s
    Finished:  0.00 s

    """
  expect_result(input, CommandResult { stdout })
}

test "an acceleration of 0 is bad input" with scenarios {
  input = """
    \{
      "degrees_per_second": 1,
      "degrees_per_second_squared": 0,
      "cones": [
        \{"name": "Sun", "axis": \{"ra": 270, "dec": 0}, "half_angle": 45}
      ],
      "safe": \{"ra": 0, "dec": 90},
      "start": \{"ra": 0, "dec": 0},
      "targets": [
        \{"name": "A", "direction": \{"ra": 8, "dec": 0}}
      ]
    }
    """
  stderr = "sunturn: \"degrees_per_second_squared\": must be finite and at least 0.000001\n"
  expect_result(input, CommandResult { exit_code: 2, stderr })
}

test "a negative time is bad input" with scenarios {
  input = """
    \{
      "degrees_per_second": 1,
      "cones": [
        \{"name": "Sun", "axis": \{"ra": 270, "dec": 0}, "half_angle": 45}
      ],
      "safe": \{"ra": 0, "dec": 90},
      "start": \{"ra": 0, "dec": 0},
      "targets": [
        \{"name": "A", "direction": \{"ra": 8, "dec": 0}, "observe_seconds": -1}
      ]
    }
    """
  stderr = "sunturn: \"targets[0].observe_seconds\": must be from 0 to 1,000,000,000\n"
  expect_result(input, CommandResult { exit_code: 2, stderr })
}

test "only the first missed deadline is named" with scenarios {
  input = """
    \{
      "degrees_per_second": 1,
      "degrees_per_second_squared": 0.02,
      "settle_seconds": 10,
      "cones": [
        \{"name": "Sun", "axis": \{"ra": 270, "dec": 0}, "half_angle": 45}
      ],
      "safe": \{"ra": 0, "dec": 90},
      "start": \{"ra": 0, "dec": 0},
      "targets": [
        \{"name": "Altair", "direction": \{"ra": 8, "dec": 0},
          "observe_seconds": 30, "finish_by": 80},
        \{"name": "Vega", "direction": \{"ra": 58, "dec": 0},
          "observe_seconds": 60, "finish_by": 240},
        \{"name": "Deneb", "direction": \{"ra": 60, "dec": 0}, "finish_by": 1}
      ]
    }
    """
  stderr = "sunturn: refused: Vega would finish at 250.00 s, after its deadline of 240.00 s\n"
  expect_result(input, CommandResult { exit_code: 1, stderr })
}

test "a target inside a cone is refused ahead of an earlier missed deadline" with scenarios {
  input = """
    \{
      "degrees_per_second": 1,
      "cones": [
        \{"name": "Sun", "axis": \{"ra": 270, "dec": 0}, "half_angle": 45}
      ],
      "safe": \{"ra": 0, "dec": 90},
      "start": \{"ra": 0, "dec": 0},
      "targets": [
        \{"name": "Vega", "direction": \{"ra": 58, "dec": 0}, "finish_by": 10},
        \{"name": "Venus", "direction": \{"ra": 280, "dec": 5}}
      ]
    }
    """
  stderr = "sunturn: refused: Venus is inside the Sun cone\n"
  expect_result(input, CommandResult { exit_code: 1, stderr })
}

test "a turn with no route is refused ahead of an earlier missed deadline" with scenarios {
  var mission = mission_of(equator_belt(31.0), at(0.0, 50.0), [at(90.0, 50.0), at(0.0, -50.0)])
  mission.targets[0].finish_by = 0.0
  stderr = "sunturn: refused: found no clear route from T1 to T2\n"
  expect_result(json.encode(mission), CommandResult { exit_code: 1, stderr })
}

test "a deadline of 0 is a deadline" with scenarios {
  var mission = copy short_hop
  mission.targets[0].finish_by = each(0.0, -0.0)
  stderr = "sunturn: refused: T1 would finish at 15.00 s, after its deadline of 0.00 s\n"
  expect_result(json.encode(mission), CommandResult { exit_code: 1, stderr })
}

// The Sun's edge crosses the equator at a right ascension of 55.
fn mission_with_margin(margin_degrees: F64, targets: [(Str, Direction)]) -> Mission {
  Mission {
    ..mission_of([cone(100.0, 0.0, 45.0)], at(0.0, 0.0), []),
    degrees_per_second: 1.0,
    margin_degrees,
    targets: targets.map(((name, direction)) => Target { name, direction }),
  }
}

test "a turn that ends right on the margin isn't marked" with scenarios {
  mission = mission_with_margin(2.0, [("Vega", at(30.0, 0.0)), ("Deneb", at(53.0, 0.0))])
  stdout = """
    Turn 1: start to Vega
      time (s)  RA (deg)  Dec (deg)
          0.00    0.0000     0.0000  start
         30.00   30.0000     0.0000  Vega
    New turn:  30.00 deg in 30.00 s
    Old turn:  30.00 deg in 30.00 s, direct
    Clearance: 25.0000 deg from the edge of Sun

    Turn 2: Vega to Deneb
      time (s)  RA (deg)  Dec (deg)
         30.00   30.0000     0.0000  Vega
         53.00   53.0000     0.0000  Deneb
    New turn:  23.00 deg in 23.00 s
    Old turn:  23.00 deg in 23.00 s, direct
    Clearance: 2.0000 deg from the edge of Sun

    New total: 53.00 deg in 53.00 s
    Old total: 53.00 deg in 53.00 s
    Saved:     0.00 deg in 0.00 s

    """
  expect_result(json.encode(mission), CommandResult { stdout })
}

test "the turns to and from a target inside the margin are marked" with scenarios {
  mission = mission_with_margin(2.0, [
    ("Vega", at(54.0, 0.0)),
    ("Deneb", at(20.0, 0.0)),
    ("Altair", at(20.0, 30.0)),
  ])
  stdout = """
    Turn 1: start to Vega
      time (s)  RA (deg)  Dec (deg)
          0.00    0.0000     0.0000  start
         54.00   54.0000     0.0000  Vega
    New turn:  54.00 deg in 54.00 s
    Old turn:  54.00 deg in 54.00 s, direct
    Clearance: 1.0000 deg from the edge of Sun, inside the margin

    Turn 2: Vega to Deneb
      time (s)  RA (deg)  Dec (deg)
         54.00   54.0000     0.0000  Vega
         88.00   20.0000     0.0000  Deneb
    New turn:  34.00 deg in 34.00 s
    Old turn:  34.00 deg in 34.00 s, direct
    Clearance: 1.0000 deg from the edge of Sun, inside the margin

    Turn 3: Deneb to Altair
      time (s)  RA (deg)  Dec (deg)
         88.00   20.0000     0.0000  Deneb
        118.00   20.0000    30.0000  Altair
    New turn:  30.00 deg in 30.00 s
    Old turn:  30.00 deg in 30.00 s, direct
    Clearance: 35.0000 deg from the edge of Sun

    New total: 118.00 deg in 118.00 s
    Old total: 118.00 deg in 118.00 s
    Saved:     0.00 deg in 0.00 s

    """
  expect_result(json.encode(mission), CommandResult { stdout })
}

test "a timetable's turn from a start inside the margin is marked" with scenarios {
  var mission = mission_with_margin(3.0, [("Vega", at(0.0, 40.0)), ("Deneb", at(0.0, 56.0))])
  mission.degrees_per_second_squared = 0.04
  mission.settle_seconds = 5.0
  mission.cones.push(Cone { ..cone(0.0, -16.5, 15.0), name: "Moon" })
  mission.targets[0].observe_seconds = 30.0
  mission.targets[1].observe_seconds = 20.0
  mission.targets[1].not_before = 300.0
  mission.targets[1].finish_by = 320.0
  stdout = """
    Turn 1: start to Vega
      time (s)  RA (deg)  Dec (deg)
          0.00    0.0000     0.0000  start
         65.00    0.0000    40.0000  Vega
    New turn:  40.00 deg in 65.00 s
    Old turn:  40.00 deg in 65.00 s, direct
    Clearance: 1.5000 deg from the edge of Moon, inside the margin
    Observe:   from 70.00 s to 100.00 s

    Turn 2: Vega to Deneb
      time (s)  RA (deg)  Dec (deg)
        100.00    0.0000    40.0000  Vega
        140.00    0.0000    56.0000  Deneb
    New turn:  16.00 deg in 40.00 s
    Old turn:  16.00 deg in 40.00 s, direct
    Clearance: 41.5000 deg from the edge of Moon
    Observe:   from 300.00 s to 320.00 s

    New total: 56.00 deg in 105.00 s
    Old total: 56.00 deg in 105.00 s
    Saved:     0.00 deg in 0.00 s
    Finished:  320.00 s

    """
  expect_result(json.encode(mission), CommandResult { stdout })
}

test "a margin of 0 marks nothing" with scenarios {
  mission = mission_with_margin(0.0, [("Vega", at(54.999, 0.0))])
  stdout = """
    Turn 1: start to Vega
      time (s)  RA (deg)  Dec (deg)
          0.00    0.0000     0.0000  start
         55.00   54.9990     0.0000  Vega
    New turn:  55.00 deg in 55.00 s
    Old turn:  55.00 deg in 55.00 s, direct
    Clearance: 0.0010 deg from the edge of Sun

    New total: 55.00 deg in 55.00 s
    Old total: 55.00 deg in 55.00 s
    Saved:     0.00 deg in 0.00 s

    """
  expect_result(json.encode(mission), CommandResult { stdout })
}

test "a margin may cover all the sky that's left" with scenarios {
  var mission = mission_with_margin(10.0, [("Vega", at(3.0, 0.0)), ("Vega", at(3.0, 0.0))])
  mission.cones = [Cone { ..cone(180.0, 0.0, 175.0), name: "Shade" }]
  stdout = """
    Turn 1: start to Vega
      time (s)  RA (deg)  Dec (deg)
          0.00    0.0000     0.0000  start
          3.00    3.0000     0.0000  Vega
    New turn:  3.00 deg in 3.00 s
    Old turn:  3.00 deg in 3.00 s, direct
    Clearance: 2.0000 deg from the edge of Shade, inside the margin

    Turn 2: Vega to Vega
      time (s)  RA (deg)  Dec (deg)
          3.00    3.0000     0.0000  Vega
          3.00    3.0000     0.0000  Vega
    New turn:  0.00 deg in 0.00 s
    Old turn:  0.00 deg in 0.00 s, direct
    Clearance: 2.0000 deg from the edge of Shade, inside the margin

    New total: 3.00 deg in 3.00 s
    Old total: 3.00 deg in 3.00 s
    Saved:     0.00 deg in 0.00 s

    """
  expect_result(json.encode(mission), CommandResult { stdout })
}

test "with a margin, only a target inside the real cone is refused" with scenarios {
  mission = mission_with_margin(2.0, [("Vega", at(54.0, 0.0)), ("Deneb", at(56.0, 0.0))])
  stderr = "sunturn: refused: Deneb is inside the Sun cone\n"
  expect_result(json.encode(mission), CommandResult { exit_code: 1, stderr })
}

test "a margin that's out of range is bad input" with scenarios {
  valid = json.encode(mission_with_margin(7.5, [("Vega", at(30.0, 0.0))]))
  stderr = "sunturn: \"margin_degrees\": must be from 0 to 10\n"
  expect_result(valid.replace("7.5", each("-0.5", "10.5")), CommandResult { exit_code: 2, stderr })
}

test "the margin isn't given up to meet a deadline" with scenarios {
  var mission = mission_of([sun], west, [east])
  mission.targets[0].finish_by = 57.0
  careful = Mission { ..mission, margin_degrees: 2.0 }
  stderr = "sunturn: refused: T1 would finish at 57.50 s, after its deadline of 57.00 s\n"
  with_tool(() => {
    expect run_command("", input: json.encode(mission)).exit_code == 0
    expect run_command("", input: json.encode(careful)) == CommandResult { exit_code: 1, stderr }
  })
}

// The camera has to stay between two cones that are back to back. Deneb's deadline can't be met.
fn mission_in_band(
  inner: Cone,
  back: F64,
  from: Direction,
  to: Direction,
  finish_by: F64,
) -> Mission {
  Mission {
    degrees_per_second: 0.5,
    degrees_per_second_squared: 0.005,
    cones: [inner, Cone { name: "Back", axis: opposite_of(inner.axis), half_angle: back }],
    safe: inner.axis,
    start: from,
    targets: [
      Target { name: "Vega", direction: to, finish_by },
      Target {
        name: "Deneb",
        direction: to,
        not_before: 1000.0,
        observe_seconds: 10.0,
        finish_by: 1005.0,
      },
    ],
  }
}

test "a deadline that two waypoints can meet in a narrow band isn't refused" with scenarios {
  (from, to) = (at(133.0, 29.4), at(266.0, 27.6))
  mission = each(
    mission_in_band(cone(0.0, 90.0, 60.0), 117.0, from, to, 533.4),
    Mission {
      ..mission_in_band(cone(0.0, 90.0, 58.0), 115.0, from, to, 533.4),
      margin_degrees: 2.0,
    },
    mission_in_band(cone(339.0, 14.0, 40.0), 134.0, at(12.2, 42.1), at(300.9, -1.9), 499.0),
  )
  stderr = "sunturn: refused: Deneb would finish at 1010.00 s, after its deadline of 1005.00 s\n"
  expect_result(json.encode(mission), CommandResult { exit_code: 1, stderr })
}

test "a deadline that no route can meet in a narrow band is refused" with scenarios {
  mission = mission_in_band(cone(0.0, 90.0, 60.0), 117.0, at(133.0, 29.4), at(266.0, 27.6), 330.0)
  with_tool(() => {
    refusal = run_command("", input: json.encode(mission))
    expect refusal.exit_code == 1 and refusal.stdout == ""
    expect refusal.stderr.starts_with("sunturn: refused: Vega would finish at ")
  })
}

test "a direct arc that grazes a cone stays, and is marked" with scenarios {
  var mission = mission_with_margin(2.0, [("Vega", at(140.0, 0.0))])
  mission.cones = [cone(90.0, 30.01, 30.0)]
  mission.safe = at(0.0, -90.0)
  mission.start = at(40.0, 0.0)
  mission.degrees_per_second = 0.5
  stdout = """
    Turn 1: start to Vega
      time (s)  RA (deg)  Dec (deg)
          0.00   40.0000     0.0000  start
        200.00  140.0000     0.0000  Vega
    New turn:  100.00 deg in 200.00 s
    Old turn:  100.00 deg in 200.00 s, direct
    Clearance: 0.0100 deg from the edge of Sun, inside the margin

    New total: 100.00 deg in 200.00 s
    Old total: 100.00 deg in 200.00 s
    Saved:     0.00 deg in 0.00 s

    """
  expect_result(json.encode(mission), CommandResult { stdout })
}

test "a direct arc of nearly 180 degrees stays, and is marked" with scenarios {
  var mission = mission_with_margin(5.0, [("Vega", at(179.8, 0.0))])
  mission.cones = [Cone { ..cone(90.0, 16.0, 15.0), name: "Moon" }]
  mission.safe = at(0.0, -90.0)
  mission.degrees_per_second = 0.5
  stdout = """
    Turn 1: start to Vega
      time (s)  RA (deg)  Dec (deg)
          0.00    0.0000     0.0000  start
        359.60  179.8000     0.0000  Vega
    New turn:  179.80 deg in 359.60 s
    Old turn:  179.80 deg in 359.60 s, direct
    Clearance: 1.0000 deg from the edge of Moon, inside the margin

    New total: 179.80 deg in 359.60 s
    Old total: 179.80 deg in 359.60 s
    Saved:     0.00 deg in 0.00 s

    """
  expect_result(json.encode(mission), CommandResult { stdout })
}
