// These tests run the real main, with the real C module, on a simulated machine.
import json
import server/scenarios { CommandResult, run_command }
import ./samples { at, cone, mission_of }

const sun = cone(90.0, 0.0, 30.0)
const short_hop = mission_of([sun], at(40.0, 0.0), [at(10.0, 0.0)])

fn with_tool(scene: fn()) {
  scenarios.run(main, autostart: false, files: [("hop.json", json.encode(short_hop))], scene)
}

test "a mission is read from a file or from standard input" with scenarios {
  stdout = """
    Turn 1: start to T1
      time (s)  RA (deg)  Dec (deg)
          0.00   40.0000     0.0000  start
         15.00   10.0000     0.0000  T1
    New turn:  30.00 deg in 15.00 s
    Old turn:  30.00 deg in 15.00 s, direct
    Clearance: 20.0000 deg from the edge of Sun

    New total: 30.00 deg in 15.00 s
    Old total: 30.00 deg in 15.00 s
    Saved:     0.00 deg in 0.00 s

    """
  with_tool(() => {
    expect run_command("hop.json") == CommandResult { stdout }
    expect run_command("", input: json.encode(short_hop)) == CommandResult { stdout }
  })
}

test "targets inside a cone are refused, and no part of the plan is printed" with scenarios {
  mission = mission_of([sun], at(40.0, 0.0), [at(10.0, 0.0), at(90.0, 0.0), at(120.0, 0.0)])
  with_tool(() => {
    expect run_command("", input: json.encode(mission)) == CommandResult {
      exit_code: 1,
      stderr: "sunturn: refused: T2 is inside the Sun cone; T3 is inside the Sun cone\n",
    }
  })
}

test "a target that can't be reached is refused" with scenarios {
  belt = List.filled_by(6, i => cone(60.0 * F64(i), 0.0, 31.0))
  mission = mission_of(belt, at(0.0, 50.0), [at(0.0, -50.0)])
  with_tool(() => {
    expect run_command("", input: json.encode(mission)) == CommandResult {
      exit_code: 1,
      stderr: "sunturn: refused: found no clear route from start to T1\n",
    }
  })
}

test "bad input is explained" with scenarios {
  with_tool(() => {
    expect run_command("x")
      == CommandResult { exit_code: 2, stderr: "sunturn: \"x\": no such file or folder\n" }
    expect run_command("", input: json.encode(short_hop).replace("30", "200")) == CommandResult {
      exit_code: 2,
      stderr: "sunturn: \"cones[0].half_angle\": must be above 0 and below 180\n",
    }
  })
}

test "a fault in the C module has an exit code of its own" {
  failure = explain(:checks_disagree("start", "T1"))
  expect failure.outcome.exit_code == 4
  expect failure.message
    == "the C module passed an arc from start to T1 that failed the independent check"
}
