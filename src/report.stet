// Writes a plan as text for the team to read.
import unicode
import ./clearance
import ./mission { Mission, Rate }
import ./planner { Turn }
import ./route { Route }
import ./sky { Cone }

pub fn text(mission: Mission, turns: [Turn]) -> Text {
  var output = "", turned = 0.0
  for index, turn in turns {
    output.add("Turn {index + 1}: {turn.from} to {turn.to}\n")
    output.add(pointings(turn, turned, mission.degrees_per_second))
    output.add(comparison(turn, mission.degrees_per_second))
    output.add("Clearance: {least_clearance(turn.route, mission.cones)}\n\n")
    turned += turn.route.angle()
  }

  output + totals(turns, mission.degrees_per_second)
}

// Times count from the start of the mission, so this needs the angle of the earlier turns.
fn pointings(turn: Turn, turned_before: F64, rate: Rate) -> Text {
  var rows: List<List<Text>> = [["", "time (s)", "RA (deg)", "Dec (deg)"]], turned = turned_before
  points = turn.route.points
  for i, point in points {
    if i > 0 { turned += points[i - 1].angle_to(point) }
    label: Str = if i == 0 { turn.from } else if i == points.size - 1 { turn.to } else { "(via)" }
    rows.push(["", (turned / rate).to_fixed(2), exact(point.ra), exact(point.dec), label])
  }

  unicode.format_table(rows, [:left, :right, :right, :right])
}

// Writes all of a coordinate's digits, since rounding could move a checked arc into a cone.
fn exact(degrees: F64) -> Text {
  short = degrees.to_fixed(4)
  if short.to_float() == degrees { short } else { degrees.without_exponent() }
}

fn comparison(turn: Turn, rate: Rate) -> Text {
  old_turn = match turn.old_route {
    some(route) if route.points.size == 2 => "{effort(route.angle(), rate)}, direct"
    some(route) => "{effort(route.angle(), rate)}, through the safe direction"
    none => "blocked"
  }

  "New turn:  {effort(turn.route.angle(), rate)}\nOld turn:  {old_turn}\n"
}

fn effort(angle: F64, rate: Rate) -> Text {
  "{angle.to_fixed(2)} deg in {(angle / rate).to_fixed(2)} s"
}

fn least_clearance(route: Route, cones: [Cone]) -> Text {
  gaps =
    route.arcs().flat_map(arc => cones.map(cone => (clearance.between(arc, cone), cone.name[..])))
  (gap, name) = gaps.min_by(((angle, _)) => angle) else return "there are no cones"
  amount = if gap < 0.0001 { "under 0.0001" } else { gap.to_fixed(4) }
  "{amount} deg from the edge of {name}"
}

// The saving only counts the turns that the old module can make too.
fn totals(turns: [Turn], rate: Rate) -> Text {
  var new_angle = 0.0, old_angle = 0.0, saved = 0.0
  for turn in turns {
    new_angle += turn.route.angle()
    if turn.old_route is some(route) {
      old_angle += route.angle()
      saved += route.angle() - turn.route.angle()
    }
  }

  blocked = turns.count(turn => turn.old_route is none)
  left_out = if blocked == 0 {
    ""
  } else {
    ", without {blocked.with_noun("blocked turn", "blocked turns")}"
  }

  """
    New total: {effort(new_angle, rate)}
    Old total: {effort(old_angle, rate)}{left_out}
    Saved:     {effort(saved, rate)}{left_out}

    """
}
