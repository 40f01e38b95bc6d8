// Says when each part of a plan happens.
import ./instant { Instant }
import ./mission { Mission }
import ./planner { Turn }
import ./route { Route }
import ./sky { Arc }

// The times for one target. `rows` has one for each point of the route that leads there.
pub data Slot { rows: List<Instant> }

pub fn schedule(mission: Mission, turns: [Turn]) -> List<Slot> {
  var slots = List<Slot>(), now = Instant(mission.motion(), 0.0)
  for turn in turns {
    rows = fly(turn.route, now)
    now = rows[rows.size - 1]
    slots.push(Slot { rows })
  }

  slots
}

fn fly(route: Route, departure: Instant) -> List<Instant> {
  var rows: List<Instant> = [departure]
  for i in 1..route.points.size {
    rows.push(rows[i - 1].after_arc(Arc { from: route.points[i - 1], to: route.points[i] }))
  }

  rows
}
