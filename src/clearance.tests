import random
import ./old_module { OldModule }
import ./samples { arc, at, cone, moved, random_cone, random_direction, sampled_clearance }

test "clearance is measured at the arc's nearest point" {
  along_equator = arc(at(40.0, 0.0), at(140.0, 0.0))
  expect between(along_equator, cone(90.0, 35.0, 30.0)).is_near(5.0, 1e-12)
  expect between(along_equator, cone(90.0, 0.0, 30.0)).is_near(-30.0, 1e-12)
  expect between(along_equator, cone(180.0, 0.0, 30.0)).is_near(10.0, 1e-12)
  expect between(along_equator, cone(0.0, 90.0, 30.0)).is_near(60.0, 1e-12)
  expect between(along_equator, cone(270.0, 0.0, 120.0)).is_near(10.0, 1e-12)
}

test "an arc that enters or touches any one cone is refused" {
  along_equator = arc(at(40.0, 0.0), at(140.0, 0.0))
  far = cone(270.0, 0.0, 10.0)
  expect is_clear(along_equator, [far, cone(90.0, 30.0, 29.999999)])
  expect not is_clear(along_equator, [far, cone(90.0, 30.0, 30.0)])
  expect not is_clear(along_equator, [cone(each(40.0, 77.7, 140.0), 0.0, 1e-9), far])
}

test "an arc between opposite directions is refused" {
  expect not is_clear(arc(at(10.0, 20.0), at(190.0, -20.0)), [])
}

test "an arc may be 179.9 degrees long, and no longer" {
  expect is_clear(arc(at(0.0, 0.0), at(179.9, 0.0)), [])
  expect not is_clear(arc(at(0.0, 0.0), at(each(179.900_000_01, 179.95), 0.0)), [])
}

test "a cone's edge is inside it" {
  expect is_inside(at(each(90.0, 61.0, 60.0, 120.0), 0.0), cone(90.0, 0.0, 30.0))
  expect not is_inside(at(59.999999, 0.0), cone(90.0, 0.0, 30.0))
}

// Compares the check with sampling, and with the C module.
fn expect_agreement(path: Arc, obstacle: Cone) {
  passes_in_c = OldModule.check_arcs([obstacle], [path])[0]
  expect is_clear(path, [obstacle]) or not passes_in_c
  if path.from.angle_to(path.to) > 179.899 {
    expect not passes_in_c or path.from.angle_to(path.to) < 179.901
    return
  }

  measured = between(path, obstacle)
  expect -1e-9 <= sampled_clearance(path, obstacle) - measured <= 0.25 + 1e-9
  expect passes_in_c or measured < 2e-7
}

test "the checks agree at the poles and other odd places" (path: Arc, obstacle: Cone) {
  expect_agreement(path, obstacle)
}

test "the checks agree on a grid, where edges are often touched exactly" {
  var grid = List<Direction>()
  for ra in [0.0, 45.0, 90.0, 180.0, 360.0] {
    for dec in [-90.0, 0.0, 45.0, 90.0] { grid.push(at(ra, dec)) }
  }

  obstacle = cone(each(0.0, 45.0), each(0.0, 45.0, 90.0), each(45.0, 90.0, 135.0))
  for from in grid {
    for to in grid { expect_agreement(arc(from, to), obstacle) }
  }
}

test "the checks agree on random arcs, and on cones that just graze or miss them" (seed: u64) {
  var rng = random.new(seed)
  for _ in 0..5 {
    path = arc(random_direction(edit rng), random_direction(edit rng))
    obstacle = random_cone(edit rng, 179.0)
    expect_agreement(path, obstacle)

    touching = obstacle.half_angle + between(path, obstacle)
    for half_angle in [touching - 1e-6, touching, touching + 1e-6] {
      expect_agreement(path, Cone { ..obstacle, half_angle })
    }
  }
}

test "the checks agree on the longest arc, wherever it lies" (seed: u64) {
  var rng = random.new(seed)
  (from, bearing) = (random_direction(edit rng), 360.0 * rng.float())
  for excess in [-1e-8, -1e-12, 0.0, 1e-12, 1e-11, 1e-8] {
    path = arc(from, moved(from, bearing, 179.9 + excess))
    (passes, passes_in_c) = (is_clear(path, []), OldModule.check_arcs([], [path])[0])
    expect passes == (excess < 1e-9)
    if excess.abs() > 1e-9 { expect passes_in_c == passes }
  }
}
