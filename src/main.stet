// sunturn [MISSION]
//
// Reads a mission from the named file or standard input, and prints its plan.
import cli
import io
import system
import ./mission { Mission }
import ./planner { Refusal }
import ./report
import ./timetable { MissedDeadline }

// Finds short turns for a satellite's camera around forbidden cones.
data Options {
  mission: cli.File?,  // a JSON file, or standard input if there's none
}

Options is cli.Cli { mission as "MISSION" }

table Outcome   | exit_code: u8 {
  refused       | 1
  bad_input     | 2
  lost_output   | 3
  checks_differ | 4
}

type Failure { outcome: Outcome, message: Text }

fn read_mission(file: cli.File?) -> Mission {
  Mission.parse(io.reader_or_stdin(file?.path()).read_all()) catch e {
    fail Failure { outcome: :bad_input, message: "{e}" }
  }
}

fn explain(refusal: Refusal) -> Failure {
  match refusal {
    :inside_cones(intrusions) => {
      reasons = intrusions.map(intrusion => "{intrusion.stop} is inside the {intrusion.cone} cone")
      Failure { outcome: :refused, message: "refused: {reasons.join("; ")}" }
    }
    :no_route(from, to) => Failure {
      outcome: :refused,
      message: "refused: found no clear route from {from} to {to}",
    }
    :checks_disagree(from, to) => Failure {
      outcome: :checks_differ,
      message: "the C module passed an arc from {from} to {to} that failed the independent check",
    }
  }
}

fn explain_deadline(missed: MissedDeadline) -> Failure {
  // The sum turns -0 into 0.
  (end, deadline) = (missed.end.to_fixed(2), (missed.deadline + 0.0).to_fixed(2))
  reason = "{missed.target} would finish at {end} s, after its deadline of {deadline} s"
  Failure { outcome: :refused, message: "refused: {reason}" }
}

fn print_plan(mission: Mission) {
  // All that's ever printed is the report of a plan that was accepted for this mission.
  claim before io.write_stdout(output) {
    any planner.plan(planned) returned turns {
      identical(planned, mission)
        and output == report.text(mission, turns, timetable.schedule(mission, turns)).bytes
    }
  }

  // No plan is printed if it misses a deadline.
  claim before io.write_stdout(_) {
    every planner.plan returned turns {
      every i, slot in timetable.schedule(mission, turns) { slot.is_on_time(mission.targets[i]) }
    }
  }

  claim never uses Stdout except [io.write_stdout]

  // It's printed once, and a refusal or a failed write is never taken for success.
  claim io.write_stdout.calls.size <= 1
  claim if succeeds { io.write_stdout returned _ }

  turns = planner.plan(mission) catch refusal { fail explain(refusal) }
  slots = timetable.schedule(mission, turns)
  if timetable.first_missed_deadline(mission.targets, slots) is some(missed) {
    fail explain_deadline(missed)
  }

  io.write_stdout(report.text(mission, turns, slots)) catch e {
    fail Failure { outcome: :lost_output, message: "the output is incomplete: {e}" }
  }
}

fn main() -> u8 {
  // The mission is planned just as it was read, and nothing else is printed but --help.
  claim before print_plan(planned) {
    any read_mission returned given { identical(planned, given) }
  }

  claim print_plan.calls.size <= 1
  claim never uses Stdout except [print_plan, cli.read, cli.report]
  claim if print_plan failed _ { result != 0 }

  // Apart from --help, exit code 0 means that a plan was printed.
  claim if result == 0 { print_plan returned _ or cli.read failed _ }

  options = cli.read<Options>("sunturn") catch e { return cli.report(e) }
  print_plan(read_mission(options.mission)) catch failure {
    return io.report(failure.outcome.exit_code, "sunturn: {system.unquoted_line(failure.message)}")
  }

  0
}
