import ./samples { arc, at }

const gentle = Motion { rate: 1.0, acceleration: 0.02 }

test "an arc reaches the top rate only if it's long enough" {
  (angle, seconds) = each((0.0, 0.0), (8.0, 40.0), (32.0, 80.0), (50.0, 100.0), (90.0, 140.0))
  expect gentle.seconds_for(angle).is_near(seconds, 1e-12)
}

test "a waypoint costs a stop, but only with an acceleration" {
  route = Route(at(0.0, 0.0), [at(8.0, 0.0)], at(98.0, 0.0))
  expect gentle.route_seconds(route).is_near(180.0, 1e-12)
  expect Motion { rate: 2.0, acceleration: none }.route_seconds(route).is_near(49.0, 1e-12)
}

test "two spellings of one direction are no time apart" {
  still = each(arc(at(0.0, 10.0), at(360.0, 10.0)), arc(at(20.0, -90.0), at(200.0, -90.0)))
  expect gentle.arc_seconds(still) == 0.0
}

test "the most extreme rates and accelerations give finite times" {
  rate = each(1e-6, 1.0, F64.max_value())
  motion = Motion { rate, acceleration: each(1e-6, 1.0, F64.max_value()) }
  expect motion.seconds_for(0.0) == 0.0
  expect 180.0 / rate <= motion.seconds_for(180.0) < 2e8
}
