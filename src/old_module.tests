// These tests call the real C code, in its sandbox.
import ./samples { arc, at, cone, east, sun, west }

fn is_clear(cones: [Cone], from: Direction, to: Direction) -> Bool {
  OldModule.check_arcs(cones, [arc(from, to)])[0]
}

test "an arc is blocked between two ends that are clear" {
  arcs = [
    arc(at(40.0, 0.0), at(140.0, 0.0)),
    arc(at(140.0, 0.0), at(40.0, 0.0)),
    arc(at(0.0, 0.0), at(59.0, 0.0)),
    arc(at(200.0, 0.0), at(340.0, 0.0)),
  ]
  expect OldModule.check_arcs([sun], arcs) == [false, false, true, true]
  expect OldModule.check_arcs([sun], []).is_empty()
}

test "an arc that touches a cone's edge is blocked" {
  expect not is_clear([cone(90.0, 30.0, 30.0)], at(40.0, 0.0), at(140.0, 0.0))
  expect is_clear([cone(90.0, 30.0, 29.999999)], at(40.0, 0.0), at(140.0, 0.0))
  expect not is_clear([sun], at(60.0, 0.0), at(60.0, 0.0))
}

test "a cone may be tiny, or wider than a hemisphere" {
  expect not is_clear([cone(0.0, 0.0, 1e-9)], at(350.0, 0.0), at(10.0, 0.0))
  expect is_clear([cone(0.0, 1e-6, 1e-9)], at(350.0, 0.0), at(10.0, 0.0))
  expect is_clear([cone(0.0, -90.0, 120.0)], at(0.0, 31.0), at(100.0, 31.0))
  expect not is_clear([cone(0.0, -90.0, 120.0)], at(0.0, 31.0), at(100.0, 29.0))
}

test "no arc joins opposite directions" {
  expect not is_clear([], at(0.0, 0.0), at(180.0, 0.0))
  expect is_clear([], at(0.0, 0.0), at(179.8, 0.0))
}

test "a route is passed only if each of its arcs is" {
  over_the_pole = Route(west, [at(0.0, 90.0)], east)
  expect passes(over_the_pole, [sun])
  expect not passes(over_the_pole, [cone(each(40.0, 140.0), 45.0, 1.0)])
}

test "a turn is direct, or goes through the safe direction, or is blocked" {
  (safe, from, to) = (at(0.0, 90.0), at(40.0, 0.0), at(140.0, 0.0))
  expect OldModule.turn([sun], safe, from, at(10.0, 0.0)) == :direct
  expect OldModule.turn([sun], safe, from, to) == :detour
  expect OldModule.turn([sun, cone(each(40.0, 140.0), 45.0, 5.0)], safe, from, to) == :blocked
}
