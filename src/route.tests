import ./samples { at, cone }

test "a route's angle is that of all its arcs" {
  expect Route(at(40.0, 0.0), [], at(140.0, 0.0)).angle().is_near(100.0, 1e-12)
  expect Route(at(40.0, 0.0), [at(0.0, 90.0)], at(140.0, -5.0)).angle().is_near(185.0, 1e-12)
}

test "a route is clear only if each of its arcs is" {
  over_the_pole = Route(at(40.0, 0.0), [at(0.0, 90.0)], at(140.0, 0.0))
  expect over_the_pole.is_clear([cone(90.0, 0.0, 30.0)])
  expect not over_the_pole.is_clear([cone(each(40.0, 140.0), 45.0, 1.0)])
}
