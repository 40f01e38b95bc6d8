// These tests run the real main, with the real C module, on a simulated machine. This file is about
// reading a mission, mostly from JSON as a user writes it. main_routes.tests, main_timetable.tests
// and main_margin.tests are about the answers, and build their missions.
import json
import server/scenarios { CommandResult, run_command }
import ./samples { at, mission_of, sun, west }

pub const short_hop = mission_of([sun], west, [at(10.0, 0.0)])

fn with_tool(scene: fn()) {
  scenarios.run(main, autostart: false, files: [("hop.json", json.encode(short_hop))], scene)
}

// Runs the command with this as its standard input.
pub fn result_of(input: Str) -> CommandResult {
  var outcome = CommandResult {}
  with_tool(() => { outcome = run_command("", input: input) })
  outcome
}

pub fn expect_plan(mission: Mission, stdout: Str) {
  expect result_of(json.encode(mission)) == CommandResult { stdout }
}

pub fn expect_refusal(mission: Mission, reason: Str) {
  stderr = "sunturn: refused: {reason}\n"
  expect result_of(json.encode(mission)) == CommandResult { exit_code: 1, stderr }
}

fn expect_bad_input(input: Str, complaint: Str) {
  expect result_of(input) == CommandResult { exit_code: 2, stderr: "sunturn: {complaint}\n" }
}

test "a mission is read from a file or from standard input" with scenarios {
  stdout = """
    Turn 1: start to T1
      time (s)  RA (deg)  Dec (deg)
          0.00   40.0000     0.0000  start
         15.00   10.0000     0.0000  T1
    New turn:  30.00 deg in 15.00 s
    Old turn:  30.00 deg in 15.00 s, direct
    Clearance: 20.0000 deg from the edge of Sun

    New total: 30.00 deg in 15.00 s
    Old total: 30.00 deg in 15.00 s
    Saved:     0.00 deg in 0.00 s

    """
  with_tool(() => {
    expect run_command("hop.json") == CommandResult { stdout }
    expect run_command("", input: json.encode(short_hop)) == CommandResult { stdout }
  })
}

test "a timetable has settling, waiting and observations" with scenarios {
  input = """
    \{
      "degrees_per_second": 0.5,
      "degrees_per_second_squared": 0.01,
      "settle_seconds": 15,
      "cones": [
        \{"name": "Sun", "axis": \{"ra": 288.4, "dec": -22.4}, "half_angle": 45},
        \{"name": "Moon", "axis": \{"ra": 250.0, "dec": -26.0}, "half_angle": 15},
        \{"name": "Earth", "axis": \{"ra": 100.0, "dec": -35.0}, "half_angle": 68}
      ],
      "safe": \{"ra": 0, "dec": 90},
      "start": \{"ra": 213.9153, "dec": 19.1824},
      "targets": [
        \{"name": "Spica", "direction": \{"ra": 201.2983, "dec": -11.1613},
          "observe_seconds": 60, "not_before": 100},
        \{"name": "Regulus", "direction": \{"ra": 152.093, "dec": 11.9672},
          "observe_seconds": 120, "not_before": 600, "finish_by": 900},
        \{"name": "Regulus", "direction": \{"ra": 152.093, "dec": 11.9672},
          "observe_seconds": 30.5}
      ]
    }
    """
  stdout = """
    Turn 1: start to Spica
      time (s)  RA (deg)  Dec (deg)
          0.00  213.9153    19.1824  start
        115.59  201.2983   -11.1613  Spica
    New turn:  32.79 deg in 115.59 s
    Old turn:  32.79 deg in 115.59 s, direct
    Clearance: 24.6608 deg from the edge of Earth
    Observe:   from 130.59 s to 190.59 s

    Turn 2: Spica to Regulus
      time (s)  RA (deg)  Dec (deg)
        190.59  201.2983   -11.1613  Spica
        348.71  152.0930    11.9672  Regulus
    New turn:  54.06 deg in 158.12 s
    Old turn:  54.06 deg in 158.12 s, direct
    Clearance: 0.0744 deg from the edge of Earth
    Observe:   from 600.00 s to 720.00 s

    Turn 3: Regulus to Regulus
      time (s)  RA (deg)  Dec (deg)
        720.00  152.0930    11.9672  Regulus
        720.00  152.0930    11.9672  Regulus
    New turn:  0.00 deg in 0.00 s
    Old turn:  0.00 deg in 0.00 s, direct
    Clearance: 0.0744 deg from the edge of Earth
    Observe:   from 735.00 s to 765.50 s

    New total: 86.85 deg in 273.71 s
    Old total: 86.85 deg in 273.71 s
    Saved:     0.00 deg in 0.00 s
    Finished:  765.50 s

    """
  expect result_of(input) == CommandResult { stdout }
}

test "bad input is explained" with scenarios {
  with_tool(() => {
    expect run_command("x")
      == CommandResult { exit_code: 2, stderr: "sunturn: \"x\": no such file or folder\n" }
    expect run_command("", input: json.encode(short_hop).replace("30", "200")) == CommandResult {
      exit_code: 2,
      stderr: "sunturn: \"cones[0].half_angle\": must be above 0 and below 180\n",
    }
  })
}

test "an acceleration of 0 is bad input" with scenarios {
  input = """
    \{
      "degrees_per_second": 1,
      "degrees_per_second_squared": 0,
      "cones": [
        \{"name": "Sun", "axis": \{"ra": 270, "dec": 0}, "half_angle": 45}
      ],
      "safe": \{"ra": 0, "dec": 90},
      "start": \{"ra": 0, "dec": 0},
      "targets": [
        \{"name": "A", "direction": \{"ra": 8, "dec": 0}}
      ]
    }
    """
  expect_bad_input(input, `"degrees_per_second_squared": must be finite and at least 0.000001`)
}

test "a negative time is bad input" with scenarios {
  input = """
    \{
      "degrees_per_second": 1,
      "cones": [
        \{"name": "Sun", "axis": \{"ra": 270, "dec": 0}, "half_angle": 45}
      ],
      "safe": \{"ra": 0, "dec": 90},
      "start": \{"ra": 0, "dec": 0},
      "targets": [
        \{"name": "A", "direction": \{"ra": 8, "dec": 0}, "observe_seconds": -1}
      ]
    }
    """
  expect_bad_input(input, `"targets[0].observe_seconds": must be from 0 to 1,000,000,000`)
}

test "a margin that's out of range is bad input" with scenarios {
  input = """
    \{
      "degrees_per_second": 1,
      "margin_degrees": {each("-0.5", "10.5")},
      "cones": [
        \{"name": "Sun", "axis": \{"ra": 100, "dec": 0}, "half_angle": 45}
      ],
      "safe": \{"ra": 0, "dec": 90},
      "start": \{"ra": 0, "dec": 0},
      "targets": [
        \{"name": "Vega", "direction": \{"ra": 30, "dec": 0}}
      ]
    }
    """
  expect_bad_input(input, `"margin_degrees": must be from 0 to 10`)
}

test "a fault in the C module has an exit code of its own" {
  failure = explain(:checks_disagree("start", "T1"))
  expect failure.outcome.exit_code == 4
  expect failure.message
    == "the C module passed an arc from start to T1 that failed the independent check"
}
