import ./clearance
import ./samples { arc, cone, sampled_clearance }

fn lone_polygon(obstacle: Cone) -> List<Direction> {
  around(Circle.around(obstacle), [obstacle], [])
}

test "a lone cone's polygon is clear of it, and close to it" {
  obstacle =
    cone(each(0.0, 123.4, 360.0), each(-90.0, 0.0, 45.0), each(1e-6, 4.0, 45.0, 89.9, 90.0, 150.0))
  corners = lone_polygon(obstacle)
  expect corners.size == 36
  for i, corner in corners {
    expect 0.0009 < sampled_clearance(arc(corner, corners[(i + 1) % 36]), obstacle) < 0.0025
    expect corner.angle_to(obstacle.axis) - obstacle.half_angle < 0.12
    expect corner.angle_to(obstacle.axis) < reach(obstacle)
  }
}

test "a snug polygon is within 0.005 degrees of its cone" {
  obstacle = cone(123.4, 45.0, each(1e-6, 1.0, 4.0, 45.0, 89.9, 150.0))
  corners = around(Circle.around(obstacle), [obstacle], [], :snug)
  expect corners.all(corner => 0.0009 < obstacle.gap_to(corner) < 0.005)
}

test "a polygon passes through a narrow gap beside another cone" {
  (polar, neighbor) = (cone(0.0, 90.0, 45.0), cone(each(0.0, 1.0, 3.3, 5.0), 0.0, 44.99))
  corners = around(Circle.around(polar), [polar, neighbor], []).sorted_by(corner => corner.ra)
  for i, corner in corners {
    expect clearance.is_clear(arc(corner, corners[(i + 1) % corners.size]), [polar, neighbor])
  }
}
