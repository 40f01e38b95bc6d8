import ./samples { at }
import ./sky { angle_between }

test "circles that are apart share four tangents, and each touches them both" {
  first = Circle(at(10.0, each(20.0, 90.0)), each(0.0, 15.0))
  second = Circle(at(80.0, -5.0), each(0.001, 30.0))
  bearings = first.shared_tangents(second)
  expect bearings.size == 4
  for bearing in bearings {
    pole = first.point(bearing, first.radius).cross(first.heading(bearing))
    expect (90.0 - angle_between(pole, second.center)).abs().is_near(second.radius, 1e-9)
  }
}

test "circles that overlap share two tangents, and nested ones share none" {
  outer = Circle(at(0.0, 0.0), 30.0)
  expect outer.shared_tangents(Circle(at(40.0, 0.0), 30.0)).size == 2
  expect outer.shared_tangents(Circle(at(each(0.0, 5.0), 0.0), 10.0)).is_empty()
}
