import ./samples { at, cone }

test "a route may fall short of the margin by a millionth of a degree, and no more" {
  (ra, enters) = each((53.0, false), (53.000_000_99, false), (53.000_001_01, true))
  route = Route(at(0.0, 0.0), [], at(ra, 0.0))
  expect enters_margin(route, [cone(100.0, 0.0, 45.0)], 2.0) == enters
}

test "the middle of any arc can enter the margin of any cone" {
  route = Route(at(0.0, 0.0), [at(60.0, 0.0), at(120.0, 0.0)], at(180.0, 0.0))
  cones = [cone(270.0, 0.0, 10.0), cone(each(30.0, 90.0, 150.0), 11.0, 10.0)]
  expect enters_margin(route, cones, 1.001) and not enters_margin(route, cones, 1.0)
}
