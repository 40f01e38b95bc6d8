// These tests run the real main, with the real C module, on a simulated machine. This file is about
// reading a mission, mostly from JSON as a user writes it. main_routes.tests, main_timetable.tests
// and main_margin.tests are about the answers, and build their missions.
import json
import server/scenarios { CommandResult, run_command, write_file }
import ./samples { at, mission_of, sun, west }

pub const short_hop = mission_of([sun], west, [at(10.0, 0.0)])

fn with_tool(scene: fn()) {
  scenarios.run(main, autostart: false, files: [("hop.json", json.encode(short_hop))], scene)
}

// Runs the command with this as its standard input.
pub fn result_of(input: Str) -> CommandResult {
  var outcome = CommandResult {}
  with_tool(() => { outcome = run_command("", input: input) })
  outcome
}

pub fn expect_plan(mission: Mission, stdout: Str) {
  expect result_of(json.encode(mission)) == CommandResult { stdout }
}

pub fn expect_refusal(mission: Mission, reason: Str) {
  stderr = "sunturn: refused: {reason}\n"
  expect result_of(json.encode(mission)) == CommandResult { exit_code: 1, stderr }
}

fn expect_bad_input(input: Str, complaint: Str) {
  expect result_of(input) == CommandResult { exit_code: 2, stderr: "sunturn: {complaint}\n" }
}

test "a mission is read from a file or from standard input" with scenarios {
  stdout = """
    Turn 1: start to T1
      time (s)  RA (deg)  Dec (deg)
          0.00   40.0000     0.0000  start
         15.00   10.0000     0.0000  T1
    New turn:  30.00 deg in 15.00 s
    Old turn:  30.00 deg in 15.00 s, direct
    Clearance: 20.0000 deg from the edge of Sun

    New total: 30.00 deg in 15.00 s
    Old total: 30.00 deg in 15.00 s
    Saved:     0.00 deg in 0.00 s

    """
  with_tool(() => {
    expect run_command("hop.json") == CommandResult { stdout }
    expect run_command("", input: json.encode(short_hop)) == CommandResult { stdout }
  })
}

test "a detour is printed with its waypoints" with scenarios {
  input = """
    \{
      "degrees_per_second": 0.5,
      "cones": [
        \{"name": "Sun", "axis": \{"ra": 288.4, "dec": -22.4}, "half_angle": 45},
        \{"name": "Moon", "axis": \{"ra": 250.0, "dec": -26.0}, "half_angle": 15},
        \{"name": "Earth", "axis": \{"ra": 100.0, "dec": -35.0}, "half_angle": 68}
      ],
      "safe": \{"ra": 0, "dec": 90},
      "start": \{"ra": 213.9153, "dec": 19.1824},
      "targets": [
        \{"name": "Spica", "direction": \{"ra": 201.2983, "dec": -11.1613}},
        \{"name": "Fomalhaut", "direction": \{"ra": 344.4127, "dec": -29.6222}}
      ]
    }
    """
  stdout = """
    Turn 1: start to Spica
      time (s)  RA (deg)  Dec (deg)
          0.00  213.9153    19.1824  start
         65.59  201.2983   -11.1613  Spica
    New turn:  32.79 deg in 65.59 s
    Old turn:  32.79 deg in 65.59 s, direct
    Clearance: 24.6608 deg from the edge of Earth

    Turn 2: Spica to Fomalhaut
      time (s)  RA (deg)  Dec (deg)
         65.59  201.2983   -11.1613  Spica
        222.77  288.4000   -67.5102  (via)
        236.93  306.0512   -66.0636  (via)
        251.09  319.6827   -62.1834  (via)
        265.25  328.6330   -56.7403  (via)
        279.41  334.0175   -50.4172  (via)
        323.84  344.4127   -29.6222  Fomalhaut
    New turn:  129.13 deg in 258.25 s
    Old turn:  220.78 deg in 441.57 s, through the safe direction
    Clearance: 0.0010 deg from the edge of Sun

    New total: 161.92 deg in 323.84 s
    Old total: 253.58 deg in 507.15 s
    Saved:     91.66 deg in 183.31 s

    """
  with_tool(() => {
    write_file("mission.json", input)
    expect run_command("mission.json") == CommandResult { stdout }
  })
}

test "a timetable has settling, waiting and observations" with scenarios {
  input = """
    \{
      "degrees_per_second": 0.5,
      "degrees_per_second_squared": 0.01,
      "settle_seconds": 15,
      "cones": [
        \{"name": "Sun", "axis": \{"ra": 288.4, "dec": -22.4}, "half_angle": 45},
        \{"name": "Moon", "axis": \{"ra": 250.0, "dec": -26.0}, "half_angle": 15},
        \{"name": "Earth", "axis": \{"ra": 100.0, "dec": -35.0}, "half_angle": 68}
      ],
      "safe": \{"ra": 0, "dec": 90},
      "start": \{"ra": 213.9153, "dec": 19.1824},
      "targets": [
        \{"name": "Spica", "direction": \{"ra": 201.2983, "dec": -11.1613},
          "observe_seconds": 60, "not_before": 100},
        \{"name": "Regulus", "direction": \{"ra": 152.093, "dec": 11.9672},
          "observe_seconds": 120, "not_before": 600, "finish_by": 900},
        \{"name": "Regulus", "direction": \{"ra": 152.093, "dec": 11.9672},
          "observe_seconds": 30.5}
      ]
    }
    """
  stdout = """
    Turn 1: start to Spica
      time (s)  RA (deg)  Dec (deg)
          0.00  213.9153    19.1824  start
        115.59  201.2983   -11.1613  Spica
    New turn:  32.79 deg in 115.59 s
    Old turn:  32.79 deg in 115.59 s, direct
    Clearance: 24.6608 deg from the edge of Earth
    Observe:   from 130.59 s to 190.59 s

    Turn 2: Spica to Regulus
      time (s)  RA (deg)  Dec (deg)
        190.59  201.2983   -11.1613  Spica
        348.71  152.0930    11.9672  Regulus
    New turn:  54.06 deg in 158.12 s
    Old turn:  54.06 deg in 158.12 s, direct
    Clearance: 0.0744 deg from the edge of Earth
    Observe:   from 600.00 s to 720.00 s

    Turn 3: Regulus to Regulus
      time (s)  RA (deg)  Dec (deg)
        720.00  152.0930    11.9672  Regulus
        720.00  152.0930    11.9672  Regulus
    New turn:  0.00 deg in 0.00 s
    Old turn:  0.00 deg in 0.00 s, direct
    Clearance: 0.0744 deg from the edge of Earth
    Observe:   from 735.00 s to 765.50 s

    New total: 86.85 deg in 273.71 s
    Old total: 86.85 deg in 273.71 s
    Saved:     0.00 deg in 0.00 s
    Finished:  765.50 s

    """
  expect result_of(input) == CommandResult { stdout }
}

test "a timetable's detour is rerouted for the margin" with scenarios {
  input = """
    \{
      "degrees_per_second": 0.5,
      "degrees_per_second_squared": 0.01,
      "settle_seconds": 15,
      "margin_degrees": 2,
      "cones": [
        \{"name": "Sun", "axis": \{"ra": 288.4, "dec": -22.4}, "half_angle": 45},
        \{"name": "Moon", "axis": \{"ra": 250.0, "dec": -26.0}, "half_angle": 15},
        \{"name": "Earth", "axis": \{"ra": 100.0, "dec": -35.0}, "half_angle": 68}
      ],
      "safe": \{"ra": 0, "dec": 90},
      "start": \{"ra": 213.9153, "dec": 19.1824},
      "targets": [
        \{"name": "Spica", "direction": \{"ra": 201.2983, "dec": -11.1613},
          "observe_seconds": 60},
        \{"name": "Fomalhaut", "direction": \{"ra": 344.4127, "dec": -29.6222},
          "observe_seconds": 120, "not_before": 600, "finish_by": 900}
      ]
    }
    """
  stdout = """
    Turn 1: start to Spica
      time (s)  RA (deg)  Dec (deg)
          0.00  213.9153    19.1824  start
        115.59  201.2983   -11.1613  Spica
    New turn:  32.79 deg in 115.59 s
    Old turn:  32.79 deg in 115.59 s, direct
    Clearance: 24.6608 deg from the edge of Earth
    Observe:   from 130.59 s to 190.59 s

    Turn 2: Spica to Fomalhaut
      time (s)  RA (deg)  Dec (deg)
        190.59  201.2983   -11.1613  Spica
        430.25  327.6443   -63.6899  (via)
        551.66  344.4127   -29.6222  Fomalhaut
    New turn:  130.54 deg in 361.08 s
    Old turn:  220.78 deg in 541.57 s, through the safe direction
    Clearance: 2.0010 deg from the edge of Sun
    Observe:   from 600.00 s to 720.00 s

    New total: 163.33 deg in 476.66 s
    Old total: 253.58 deg in 657.15 s
    Saved:     90.24 deg in 180.49 s
    Finished:  720.00 s

    """
  expect result_of(input) == CommandResult { stdout }
}

test "bad input is explained" with scenarios {
  with_tool(() => {
    expect run_command("x")
      == CommandResult { exit_code: 2, stderr: "sunturn: \"x\": no such file or folder\n" }
    expect run_command("", input: json.encode(short_hop).replace("30", "200")) == CommandResult {
      exit_code: 2,
      stderr: "sunturn: \"cones[0].half_angle\": must be above 0 and below 180\n",
    }
  })
}

test "an acceleration of 0 is bad input" with scenarios {
  input = """
    \{
      "degrees_per_second": 1,
      "degrees_per_second_squared": 0,
      "cones": [
        \{"name": "Sun", "axis": \{"ra": 270, "dec": 0}, "half_angle": 45}
      ],
      "safe": \{"ra": 0, "dec": 90},
      "start": \{"ra": 0, "dec": 0},
      "targets": [
        \{"name": "A", "direction": \{"ra": 8, "dec": 0}}
      ]
    }
    """
  expect_bad_input(input, `"degrees_per_second_squared": must be finite and at least 0.000001`)
}

test "a negative time is bad input" with scenarios {
  input = """
    \{
      "degrees_per_second": 1,
      "cones": [
        \{"name": "Sun", "axis": \{"ra": 270, "dec": 0}, "half_angle": 45}
      ],
      "safe": \{"ra": 0, "dec": 90},
      "start": \{"ra": 0, "dec": 0},
      "targets": [
        \{"name": "A", "direction": \{"ra": 8, "dec": 0}, "observe_seconds": -1}
      ]
    }
    """
  expect_bad_input(input, `"targets[0].observe_seconds": must be from 0 to 1,000,000,000`)
}

test "a margin that's out of range is bad input" with scenarios {
  input = """
    \{
      "degrees_per_second": 1,
      "margin_degrees": {each("-0.5", "10.5")},
      "cones": [
        \{"name": "Sun", "axis": \{"ra": 100, "dec": 0}, "half_angle": 45}
      ],
      "safe": \{"ra": 0, "dec": 90},
      "start": \{"ra": 0, "dec": 0},
      "targets": [
        \{"name": "Vega", "direction": \{"ra": 30, "dec": 0}}
      ]
    }
    """
  expect_bad_input(input, `"margin_degrees": must be from 0 to 10`)
}

test "a misspelled field is bad input, and the right spelling is given" with scenarios {
  input = """
    \{
      "degrees_per_second": 1,
      "margin": 2,
      "cones": [
        \{"name": "Sun", "axis": \{"ra": 90, "dec": 0}, "half_angle": 30}
      ],
      "safe": \{"ra": 0, "dec": 90},
      "start": \{"ra": 40, "dec": 0},
      "targets": [
        \{"name": "Vega", "direction": \{"ra": 10, "dec": 0}}
      ]
    }
    """
  refusal = result_of(input)
  expect refusal.exit_code == 2 and refusal.stdout == ""
  expect refusal.stderr.contains("margin_degrees")
}

test "a fault in the C module has an exit code of its own" {
  failure = explain(:checks_disagree("start", "T1"))
  expect failure.outcome.exit_code == 4
  expect failure.message
    == "the C module passed an arc from start to T1 that failed the independent check"
}
