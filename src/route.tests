import ./samples { at, cone, east, sun, west }

test "a route has two ends, and is direct if it has nothing between them" {
  (direct, over_the_pole) = (Route(west, [], east), Route(west, [at(0.0, 90.0)], east))
  expect over_the_pole.start() == west and over_the_pole.end() == east
  expect direct.is_direct() and not over_the_pole.is_direct()
}

test "a route's angle is that of all its arcs" {
  expect Route(at(40.0, 0.0), [], at(140.0, 0.0)).angle().is_near(100.0, 1e-12)
  expect Route(at(40.0, 0.0), [at(0.0, 90.0)], at(140.0, -5.0)).angle().is_near(185.0, 1e-12)
}

test "a route is clear only if each of its arcs is" {
  over_the_pole = Route(west, [at(0.0, 90.0)], east)
  expect over_the_pole.is_clear([sun])
  expect not over_the_pole.is_clear([cone(each(40.0, 140.0), 45.0, 1.0)])
}

test "a route's gap to a cone is that of its nearest arc" {
  over_the_pole = Route(west, [at(0.0, 90.0)], east)
  expect over_the_pole.least_gap(sun).is_near(20.0, 1e-12)
  expect over_the_pole.least_gap(cone(each(40.0, 140.0), 45.0, 1.0)).is_near(-1.0, 1e-12)
}
