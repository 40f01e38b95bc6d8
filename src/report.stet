// Writes a plan as text for the team to read.
import unicode
import ./clearance
import ./instant { Instant }
import ./margin { enters_margin, keeps_margin }
import ./mission { Mission }
import ./motion { Motion }
import ./planner { Turn }
import ./route { Route }
import ./sky { Cone }
import ./timetable { Slot }

// Below its heading, a table has a row for each point of the turn's route, which reads back as that
// very point, and has its time. The first and last rows are labeled with the turn's stops.
spec fn lists(rows: [List<Text>], turn: Turn, times: [Instant]) -> Bool {
  points = turn.route.points
  rows.size == points.size + 1 and every i, point in points {
    rows[i + 1] is [_, time, ra, dec, label]
      and times.get(i) is some(instant)
      and time == instant.seconds().to_fixed(2)
      and ra.to_float() == point.ra
      and dec.to_float() == point.dec
      and (if i == 0 { label == turn.from })
      and (if i == points.size - 1 { label == turn.to })
  }
}

pub fn text(mission: Mission, turns: [Turn], slots: [Slot]) -> Text {
  // One table is laid out for each turn, in order, and each of them is in the text.
  claim before unicode.format_table(rows, _) {
    turns.get(unicode.format_table.calls.size) is some(turn)
      and slots.get(unicode.format_table.calls.size) is some(slot)
      and lists(rows, turn, slot.rows)
  }

  claim unicode.format_table.calls.size == turns.size
  claim every unicode.format_table returned laid_out { result.contains(laid_out) }

  // One Clearance line is written for each turn, from its own route.
  claim clearance_line.calls.size == turns.size
  claim before clearance_line(route, given) {
    turns.get(clearance_line.calls.size) is some(turn)
      and identical(route, turn.route)
      and identical(given, mission)
  }

  is_timetable = mission.asks_for_timetable()
  var output = ""
  for index, turn in turns {
    invariant unicode.format_table.calls.size == index and clearance_line.calls.size == index
    invariant every unicode.format_table returned laid_out { output.contains(laid_out) }

    heading = "Turn {index + 1}: {turn.from} to {turn.to}\n"
    directions = pointings(turn, slots[index].rows)
    summary = comparison(turn, mission.motion())
      + clearance_line(turn.route, mission)
      + if is_timetable { "{observation(slots[index])}\n" } else { "\n" }
    section = "{heading}{directions}{summary}"
    proof contains_middle(heading.bytes, directions.bytes, summary.bytes)
    output.add(section)
  }

  ending = totals(turns, mission.motion()) + if is_timetable { finish(slots) } else { "" }
  output + ending
}

proof fn contains_middle(head: [u8], middle: [u8], tail: [u8]) {
  claim (head + middle + tail).contains(middle)
}

fn pointings(turn: Turn, times: [Instant]) -> Text {
  claim before unicode.format_table(cells, _) { lists(cells, turn, times) }
  claim unicode.format_table.calls.size == 1
  claim every unicode.format_table returned laid_out { result == laid_out }

  var rows: List<List<Text>> = [["", "time (s)", "RA (deg)", "Dec (deg)"]]
  points = turn.route.points
  for i, point in points {
    label: Str = if i == 0 { turn.from } else if i == points.size - 1 { turn.to } else { "(via)" }
    rows.push(["", times[i].seconds().to_fixed(2), exact(point.ra), exact(point.dec), label])
  }

  unicode.format_table(rows, [:left, :right, :right, :right])
}

// Writes all of a coordinate's digits, since rounding could move a checked arc into a cone.
fn exact(degrees: F64) -> Text {
  claim result.to_float() == degrees

  short = degrees.to_fixed(4)
  if short.to_float() == degrees { return short }

  long = degrees.without_exponent()
  if long.to_float() != degrees { panic("a coordinate's digits don't read back as it") }
  long
}

fn comparison(turn: Turn, motion: Motion) -> Text {
  old_turn = match turn.old_route {
    some(route) if route.is_direct() => "{Effort.of(route, motion).text(motion)}, direct"
    some(route) => "{Effort.of(route, motion).text(motion)}, through the safe direction"
    none => "blocked"
  }

  "New turn:  {Effort.of(turn.route, motion).text(motion)}\nOld turn:  {old_turn}\n"
}

// An amount of turning.
data Effort { angle: F64 = 0.0, seconds: F64 = 0.0 }

fn Effort.of(route: Route, motion: Motion) -> Effort {
  Effort { angle: route.angle(), seconds: motion.route_seconds(route) }
}

fn Effort.add(edit self, other: Effort) {
  @angle += other.angle
  @seconds += other.seconds
}

fn Effort.minus(self, other: Effort) -> Effort {
  Effort { angle: @angle - other.angle, seconds: @seconds - other.seconds }
}

fn Effort.text(self, motion: Motion) -> Text {
  // At a steady rate, a total is divided once, as the rows' times are.
  seconds = if motion.acceleration is none { @angle / motion.rate } else { @seconds }
  "{@angle.to_fixed(2)} deg in {seconds.to_fixed(2)} s"
}

fn clearance_line(route: Route, mission: Mission) -> Text {
  claim if route.avoids(mission.cones) {
    result
      == if keeps_margin(route, mission.cones, mission.margin_degrees) {
        "Clearance: {least_clearance(route, mission.cones)}\n"
      } else {
        "Clearance: {least_clearance(route, mission.cones)}, inside the margin\n"
      }
  }

  is_marked = enters_margin(route, mission.cones, mission.margin_degrees)
  mark = if is_marked { ", inside the margin" } else { "" }
  "Clearance: {least_clearance(route, mission.cones)}{mark}\n"
}

fn least_clearance(route: Route, cones: [Cone]) -> Text {
  gaps =
    route.arcs().flat_map(arc => cones.map(cone => (clearance.between(arc, cone), cone.name[..])))
  (gap, name) = gaps.min_by(((angle, _)) => angle) else return "there are no cones"
  amount = if gap < 0.0001 { "under 0.0001" } else { gap.to_fixed(4) }
  "{amount} deg from the edge of {name}"
}

fn observation(slot: Slot) -> Text {
  "Observe:   from {slot.begin.seconds().to_fixed(2)} s to {slot.end.seconds().to_fixed(2)} s\n"
}

fn finish(slots: [Slot]) -> Text {
  "Finished:  {(slots.last()?.end.seconds() else 0.0).to_fixed(2)} s\n"
}

// The saving only counts the turns that the old module can make too.
fn totals(turns: [Turn], motion: Motion) -> Text {
  var new_total = Effort {}, old_total = Effort {}, saved = Effort {}
  for turn in turns {
    new_turn = Effort.of(turn.route, motion)
    new_total.add(new_turn)
    if turn.old_route is some(route) {
      old_turn = Effort.of(route, motion)
      old_total.add(old_turn)
      saved.add(old_turn.minus(new_turn))
    }
  }

  blocked = turns.count(turn => turn.old_route is none)
  left_out = if blocked == 0 {
    ""
  } else {
    ", without {blocked.with_noun("blocked turn", "blocked turns")}"
  }

  """
    New total: {new_total.text(motion)}
    Old total: {old_total.text(motion)}{left_out}
    Saved:     {saved.text(motion)}{left_out}

    """
}
