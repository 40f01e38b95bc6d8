// Compares planned turns with the true shortest ones.
import random
import ./planner
import ./samples { at, cone, mission_of, moved, random_cone, random_direction }
import ./sky { Cone, Direction }
import ./taut

// The safe direction is forbidden, so the old detour can't hide a search that failed.
fn expect_short(cones: [Cone], from: Direction, to: Direction) {
  least = taut.least_angle(cones, from, to)
  var mission = mission_of(cones, from, [to])
  mission.safe = cones[0].axis
  if least.is_finite() {
    expect least - 1e-6 <= planner.plan(mission)[0].route.angle() <= least * 1.005
  } else {
    expect planner.plan(mission) fails :no_route("start", "T1")
  }
}

// Returns a number that's as likely to have any order of magnitude.
fn any_scale(edit rng: random.Rng, low: F64, high: F64) -> F64 {
  low * (high / low).pow(rng.float())
}

// Returns a stop that's at least `margin` from every cone, and often not much more from one.
fn stop_beside(edit rng: random.Rng, cones: [Cone], margin: F64) -> Direction {
  loop {
    near = cones[rng.below(cones.size)]
    stop =
      moved(near.axis, 360.0 * rng.float(), near.half_angle + any_scale(edit rng, margin, 90.0))
    if cones.all(other => stop.angle_to(other.axis) - other.half_angle >= margin) { return stop }
  }
}

// Returns a cone whose edge crosses the first one's.
fn overlapping(edit rng: random.Rng, first: Cone, half_angle: F64) -> Cone {
  (nested, sum) = ((first.half_angle - half_angle).abs(), first.half_angle + half_angle)
  apart = nested + (min(sum, 360.0 - sum) - nested) * (0.001 + 0.998 * rng.float())
  Cone { name: "Earth", axis: moved(first.axis, 360.0 * rng.float(), apart), half_angle }
}

fn cone_anywhere(edit rng: random.Rng, half_angle: F64) -> Cone {
  Cone { name: "Sun", axis: random_direction(edit rng), half_angle }
}

test "a turn round the Sun and the Earth, where they overlap, is short" (seed: u64) {
  var rng = random.new(seed)
  (sun_angle, earth_angle) = (20.0 + 40.0 * rng.float(), 60.0 + 50.0 * rng.float())
  sun = cone_anywhere(edit rng, sun_angle)
  cones = [sun, overlapping(edit rng, sun, earth_angle)]
  expect_short(cones, stop_beside(edit rng, cones, 0.01), stop_beside(edit rng, cones, 0.01))
}

test "a turn among as many as five cones is short" (seed: u64) {
  var rng = random.new(seed)
  cones = List.filled_by(1 + rng.below(5), _ => random_cone(edit rng, 60.0))
  expect_short(cones, stop_beside(edit rng, cones, 0.01), stop_beside(edit rng, cones, 0.01))
}
