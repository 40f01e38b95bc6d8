// Writes a plan as text for the team to read.
import unicode
import ./clearance
import ./mission { Mission, Rate }
import ./planner { Turn }
import ./route { Route }
import ./sky { Cone }

// Below its heading, a table has a row for each point of the turn's route, which reads back as that
// very point. The first and last rows are labeled with the turn's stops.
spec fn lists(rows: [List<Text>], turn: Turn) -> Bool {
  points = turn.route.points
  rows.size == points.size + 1 and every i, point in points {
    rows[i + 1] is [_, _, ra, dec, label]
      and ra.to_float() == point.ra
      and dec.to_float() == point.dec
      and (if i == 0 { label == turn.from })
      and (if i == points.size - 1 { label == turn.to })
  }
}

pub fn text(mission: Mission, turns: [Turn]) -> Text {
  // One table is laid out for each turn, in order, and each of them is in the text.
  claim before unicode.format_table(rows, _) {
    turns.get(unicode.format_table.calls.size) is some(turn) and lists(rows, turn)
  }

  claim unicode.format_table.calls.size == turns.size
  claim every unicode.format_table returned laid_out { result.contains(laid_out) }

  var output = "", turned = 0.0
  for index, turn in turns {
    invariant unicode.format_table.calls.size == index
    invariant every unicode.format_table returned laid_out { output.contains(laid_out) }

    heading = "Turn {index + 1}: {turn.from} to {turn.to}\n"
    directions = pointings(turn, turned, mission.degrees_per_second)
    summary = comparison(turn, mission.degrees_per_second)
      + "Clearance: {least_clearance(turn.route, mission.cones)}\n\n"
    section = "{heading}{directions}{summary}"
    proof contains_middle(heading.bytes, directions.bytes, summary.bytes)
    output.add(section)
    turned += turn.route.angle()
  }

  ending = totals(turns, mission.degrees_per_second)
  output + ending
}

proof fn contains_middle(head: [u8], middle: [u8], tail: [u8]) {
  claim (head + middle + tail).contains(middle)
}

// Times count from the start of the mission, so this needs the angle of the earlier turns.
fn pointings(turn: Turn, turned_before: F64, rate: Rate) -> Text {
  claim before unicode.format_table(cells, _) { lists(cells, turn) }
  claim unicode.format_table.calls.size == 1
  claim every unicode.format_table returned laid_out { result == laid_out }

  var rows: List<List<Text>> = [["", "time (s)", "RA (deg)", "Dec (deg)"]], turned = turned_before
  points = turn.route.points
  for i, point in points {
    if i > 0 { turned += points[i - 1].angle_to(point) }
    label: Str = if i == 0 { turn.from } else if i == points.size - 1 { turn.to } else { "(via)" }
    rows.push(["", (turned / rate).to_fixed(2), exact(point.ra), exact(point.dec), label])
  }

  unicode.format_table(rows, [:left, :right, :right, :right])
}

// Writes all of a coordinate's digits, since rounding could move a checked arc into a cone.
fn exact(degrees: F64) -> Text {
  claim result.to_float() == degrees

  short = degrees.to_fixed(4)
  if short.to_float() == degrees { return short }

  long = degrees.without_exponent()
  if long.to_float() != degrees { panic("a coordinate's digits don't read back as it") }
  long
}

fn comparison(turn: Turn, rate: Rate) -> Text {
  old_turn = match turn.old_route {
    some(route) if route.points.size == 2 => "{effort(route.angle(), rate)}, direct"
    some(route) => "{effort(route.angle(), rate)}, through the safe direction"
    none => "blocked"
  }

  "New turn:  {effort(turn.route.angle(), rate)}\nOld turn:  {old_turn}\n"
}

fn effort(angle: F64, rate: Rate) -> Text {
  "{angle.to_fixed(2)} deg in {(angle / rate).to_fixed(2)} s"
}

fn least_clearance(route: Route, cones: [Cone]) -> Text {
  gaps =
    route.arcs().flat_map(arc => cones.map(cone => (clearance.between(arc, cone), cone.name[..])))
  (gap, name) = gaps.min_by(((angle, _)) => angle) else return "there are no cones"
  amount = if gap < 0.0001 { "under 0.0001" } else { gap.to_fixed(4) }
  "{amount} deg from the edge of {name}"
}

// The saving only counts the turns that the old module can make too.
fn totals(turns: [Turn], rate: Rate) -> Text {
  var new_angle = 0.0, old_angle = 0.0, saved = 0.0
  for turn in turns {
    new_angle += turn.route.angle()
    if turn.old_route is some(route) {
      old_angle += route.angle()
      saved += route.angle() - turn.route.angle()
    }
  }

  blocked = turns.count(turn => turn.old_route is none)
  left_out = if blocked == 0 {
    ""
  } else {
    ", without {blocked.with_noun("blocked turn", "blocked turns")}"
  }

  """
    New total: {effort(new_angle, rate)}
    Old total: {effort(old_angle, rate)}{left_out}
    Saved:     {effort(saved, rate)}{left_out}

    """
}
