// Says when each part of a plan happens.
import ./instant { Instant }
import ./mission { Mission, Target }
import ./motion { Motion }
import ./planner { Turn }
import ./route { Route }
import ./sky { Arc, Name }

const deadline_tolerance = 1e-6

// The times for one target. `rows` has one for each point of the route that leads there, and the
// observation lasts from `begin` to `end`.
pub data Slot { rows: List<Instant>, begin: Instant, end: Instant }

// An observation that would end too late.
pub data MissedDeadline { target: Name, end: F64, deadline: F64 }

// Each row follows the one before by its arc's full time.
spec fn times_route(rows: [Instant], route: Route, motion: Motion) -> Bool {
  rows.size == route.points.size
    and (every row in rows { identical(row.motion, motion) })
    and every i in 1..rows.size {
      arc = Arc { from: route.points[i - 1], to: route.points[i] }
      identical(rows[i], rows[i - 1].after_arc(arc))
    }
}

// The camera flies the route, and observes in full as soon as it has settled and the window is
// open.
spec fn Slot.visits(self, mission: Mission, target: Target, route: Route) -> Bool {
  times_route(@rows, route, mission.motion())
    and @begin.seconds() == max(
      @rows[@rows.size - 1].after(mission.settle_seconds else 0.0).seconds(),
      target.not_before else 0.0,
    )
    and identical(@end, @begin.after(target.observe_seconds else 0.0))
}

// A turn begins when the last observation ends, or at 0 if it's the first.
spec fn departure_of(index: Int, slots: [Slot], mission: Mission) -> Instant {
  slots.get(index - 1)?.end else Instant(mission.motion(), 0.0)
}

spec fn Slot.is_in_order(self) -> Bool {
  @rows.last() is some(arrival) and arrival.seconds() <= @begin.seconds() <= @end.seconds()
}

pub spec fn Slot.is_on_time(self, target: Target) -> Bool {
  if target.finish_by is some(deadline) { @end.seconds() <= deadline + 0.000_001 }
}

pub fn schedule(mission: Mission, turns: [Turn]) -> List<Slot> {
  require turns.size == mission.targets.size

  claim result.size == turns.size
  claim every i, slot in result { slot.visits(mission, mission.targets[i], turns[i].route) }

  // The camera never observes while it's moving.
  claim every slot in result { slot.is_in_order() }
  claim if mission.asks_for_timetable() {
    every i, slot in result { identical(slot.rows[0], departure_of(i, result, mission)) }
  }

  is_timetable = mission.asks_for_timetable()
  var slots = List<Slot>(), now = Instant(mission.motion(), 0.0)
  for i, target in mission.targets {
    invariant slots.size == i and identical(now.motion, mission.motion())
    invariant if is_timetable { identical(now, departure_of(i, slots, mission)) }

    slot = visit(mission, target, turns[i].route, now)

    // A plain plan adds up whole turns, and not arcs. Only the rounding differs, but at a very low
    // rate that shows in the last digit.
    now = if is_timetable { slot.end } else { now.after_steady_turn(turns[i].route.angle()) }
    slots.push(slot)
  }

  slots
}

pub fn first_missed_deadline(targets: [Target], slots: [Slot]) -> MissedDeadline? {
  require slots.size == targets.size

  claim (result is none) == every i, target in targets { slots[i].is_on_time(target) }
  claim if result is some(missed) {
    any i, target in targets {
      (every earlier in 0..i { slots[earlier].is_on_time(targets[earlier]) })
        and not slots[i].is_on_time(target)
        and missed.target == target.name
        and missed.end == slots[i].end.seconds()
        and missed.deadline == target.finish_by
    }
  }

  for i, target in targets {
    end = slots[i].end.seconds()
    if target.finish_by is some(deadline) and end > deadline + deadline_tolerance {
      return MissedDeadline { target: target.name, end, deadline }
    }
  }

  none
}

fn visit(mission: Mission, target: Target, route: Route, departure: Instant) -> Slot {
  proved require identical(departure.motion, mission.motion())

  claim result.visits(mission, target, route) and result.is_in_order()
  claim identical(result.rows[0], departure) and identical(result.end.motion, mission.motion())

  rows = fly(route, departure)
  settled = rows[rows.size - 1].after(mission.settle_seconds else 0.0)
  opening = Instant(mission.motion(), target.not_before else 0.0)
  begin = if opening.seconds() > settled.seconds() { opening } else { settled }
  Slot { rows, begin, end: begin.after(target.observe_seconds else 0.0) }
}

fn fly(route: Route, departure: Instant) -> List<Instant> {
  claim times_route(result, route, departure.motion) and identical(result[0], departure)

  var rows: List<Instant> = [departure]
  for i in 1..route.points.size {
    rows.push(rows[i - 1].after_arc(Arc { from: route.points[i - 1], to: route.points[i] }))
  }

  rows
}
