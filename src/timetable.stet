// Says when each part of a plan happens.
import ./instant { Instant }
import ./mission { Mission, Target }
import ./planner { Turn }
import ./route { Route }
import ./sky { Arc, Name }

const deadline_tolerance = 1e-6

// The times for one target. `rows` has one for each point of the route that leads there, and the
// observation lasts from `begin` to `end`.
pub data Slot { rows: List<Instant>, begin: Instant, end: Instant }

// An observation that would end too late.
pub data MissedDeadline { target: Name, end: F64, deadline: F64 }

pub fn schedule(mission: Mission, turns: [Turn]) -> List<Slot> {
  require turns.size == mission.targets.size

  var slots = List<Slot>(), now = Instant(mission.motion(), 0.0)
  for i, target in mission.targets {
    slot = visit(mission, target, turns[i].route, now)
    now = slot.end
    slots.push(slot)
  }

  slots
}

pub fn first_missed_deadline(targets: [Target], slots: [Slot]) -> MissedDeadline? {
  require slots.size == targets.size

  for i, target in targets {
    end = slots[i].end.seconds()
    if target.finish_by is some(deadline) and end > deadline + deadline_tolerance {
      return MissedDeadline { target: target.name, end, deadline }
    }
  }

  none
}

fn visit(mission: Mission, target: Target, route: Route, departure: Instant) -> Slot {
  rows = fly(route, departure)
  settled = rows[rows.size - 1].after(mission.settle_seconds else 0.0)
  opening = Instant(mission.motion(), target.not_before else 0.0)
  begin = if opening.seconds() > settled.seconds() { opening } else { settled }
  Slot { rows, begin, end: begin.after(target.observe_seconds else 0.0) }
}

fn fly(route: Route, departure: Instant) -> List<Instant> {
  var rows: List<Instant> = [departure]
  for i in 1..route.points.size {
    rows.push(rows[i - 1].after_arc(Arc { from: route.points[i - 1], to: route.points[i] }))
  }

  rows
}
