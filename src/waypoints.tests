import ./samples { arc, at, cone, sampled_clearance }

test "no waypoint is inside a cone" (first: Cone, second: Cone) {
  for point in around([first, second], []).map(waypoint => waypoint.direction) {
    expect sampled_clearance(arc(point, point), first) > 0.0
    expect sampled_clearance(arc(point, point), second) > 0.0
  }
}

test "a stop beside a cone's edge has a waypoint near it" {
  stop = at(4.0, 44.99)
  expect around([cone(0.0, 90.0, 45.0)], [stop]).any(point => point.direction.angle_to(stop) < 1.0)
}
