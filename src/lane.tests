import ./samples { at, cone, direction_of, moved, sluggish }
import ./sky { Cone, Direction }

// The lane is the equator, through a right ascension of 50. Rays go north, east, south and west.
fn along_equator(from: Direction, to: Direction, cones: [Cone], longest: F64 = 1000.0) -> Sketch {
  obstacles = cones.map(each_cone => Obstacle(each_cone))
  stops = [from, to].map(stop => {
    headings = List.filled_by(4, i => moved(stop, 90.0 * F64(i), 90.0).vector())
    rays = headings.map(heading => Ray.cast(stop.vector(), heading, obstacles))
    Stop { point: stop.vector(), rays }
  })

  problem = Problem { from: stops[0], to: stops[1], obstacles, motion: sluggish, longest }
  problem.sketch(at(50.0, 0.0).vector(), at(140.0, 0.0).vector(), F64.infinity())
}

fn end_of(stretch: Ray?) -> Vector? { stretch.map(ray => ray.point(ray.reach)) }

fn ra_of(stretch: Ray?) -> F64? { direction_of(try end_of(stretch)).ra.round_to(2) }

test "a lane is joined and left along the stops' rays" {
  sketch = along_equator(at(10.0, 4.0), at(110.0, -9.0), [])
  expect ra_of(sketch.behind) == 10.0 and ra_of(sketch.ahead) == 110.0
  expect sketch.seconds.is_near(2.0 + 10.0 + 3.0, 1e-9)
}

test "a stop on the lane needs no waypoint, and the lane is left where a cone ends it" {
  sketch = along_equator(at(10.0, 0.0), at(110.0, -9.0), [cone(110.0, 20.0, 20.6)])
  expect sketch.behind is none and ra_of(sketch.ahead) == 104.96
}

test "a route that would be too long cuts its corners just enough" {
  (from, to) = (at(10.0, each(0.0, 4.0)), at(110.0, -9.0))
  sketch = along_equator(from, to, [], longest: 103.0)
  (first, second) =
    (end_of(sketch.behind) else from.vector(), end_of(sketch.ahead) else to.vector())
  angle = angle_between(from.vector(), first)
    + angle_between(first, second)
    + angle_between(second, to.vector())
  expect 102.999 < angle <= 103.0
  expect not along_equator(from, to, [], longest: 99.0).seconds.is_finite()
}

test "a lane between opposite stops takes a short arc at one end" {
  sketch = along_equator(at(0.0, 0.0), at(180.0, 0.0), [])
  expect (sketch.behind is none) != (sketch.ahead is none)
  expect sketch.seconds.is_near(longest_reach.sqrt() + (180.0 - longest_reach).sqrt(), 1e-6)
}
