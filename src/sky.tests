import ./samples { at }

test "angles between directions" {
  expect at(350.0, 0.0).angle_to(at(20.0, 0.0)).is_near(30.0, 1e-12)
  expect at(0.0, 60.0).angle_to(at(180.0, 60.0)).is_near(60.0, 1e-12)
  expect at(10.0, 20.0).angle_to(at(190.0, -20.0)).is_near(180.0, 1e-12)
  expect at(0.0, 90.0).angle_to(at(123.0, 90.0)).is_near(0.0, 1e-12)
  expect at(0.0, 0.0).angle_to(at(0.0, 1e-8)).is_near(1e-8, 1e-20)
}
