// Compares the plans that have a margin with those that have none, or have wider cones.
import random
import ./clearance
import ./mission { Mission }
import ./motion { Acceleration }
import ./old_module { OldModule }
import ./planner { plan }
import ./samples {
  any_scale, at, cone, direction_of, east, equator_belt, example_cones, fomalhaut, mission_of,
  moved, opposite_of, random_cone, random_direction, sampled_clearance, spica, stop_beside, sun,
  west,
}
import ./sky { Direction }
import ./taut

const accelerations: List<Acceleration?> = [none, 0.01]

// The margin is 2 degrees. A test that calls this runs both with and without an acceleration.
fn margin_mission(cones: [Cone], from: Direction, to: Direction) -> Mission {
  Mission {
    ..mission_of(cones, from, [to]),
    margin_degrees: 2.0,
    degrees_per_second_squared: each(accelerations),
  }
}

fn without_margin(mission: Mission) -> Mission { Mission { ..mission, margin_degrees: 0.0 } }

fn least_gap(route: Route, cones: [Cone]) -> F64 {
  gaps = route.arcs().flat_map(arc => cones.map(near => clearance.between(arc, near)))
  gaps.min() else F64.infinity()
}

fn wider_by(degrees: F64, cones: [Cone]) -> List<Cone> {
  cones.map(real => Cone { ..real, half_angle: real.half_angle + degrees })
}

test "Spica to Fomalhaut clears the Sun by 2 degrees, in under 130.6" {
  mission = margin_mission(example_cones, spica, fomalhaut)
  route = plan(Mission { ..mission, degrees_per_second: 0.5 })[0].route
  expect least_gap(route, example_cones) >= 2.0 and route.angle() < 130.6
}

test "a turn is rerouted to a target that only just keeps the margin" {
  to = at(each(122.0, 121.999_999_5, 121.999_999_01), 0.0)
  expect least_gap(plan(margin_mission([sun], west, to))[0].route, [sun]) >= 1.999_999
}

test "a detour to or from a stop inside the margin is unchanged" {
  near = at(each(121.0, 121.999_998_9), 0.0)
  (from, to) = each((west, near), (near, west))
  mission = margin_mission([sun], from, to)
  expect plan(mission) == plan(without_margin(mission))
}

test "a turn goes round a gap that the margin closes" {
  cones = [cone(90.0, 21.0, 20.0), cone(90.0, -21.0, 20.0)]
  mission = margin_mission(cones, west, at(140.0, 10.0))
  expect least_gap(plan(without_margin(mission))[0].route, cones[1..]) < 2.0
  expect least_gap(plan(mission)[0].route, cones) >= 2.0
}

test "a turn is unchanged if the margin closes every gap" {
  mission = margin_mission(equator_belt(29.0), at(0.0, 50.0), at(0.0, -50.0))
  expect plan(mission) == plan(without_margin(mission))
}

test "a direct arc through the margin is kept, since any detour is longer than the old turn" {
  expect plan(margin_mission([cone(90.0, 31.0, 30.0)], west, east))[0].route
    == Route(west, [], east)
}

// This old detour is 115.2 degrees, and passes 0.06 from the Sun. Keeping 2 degrees away takes
// 114.9, with several waypoints, and keeping 3 away takes 115.9.
const tight_safe = at(90.0, 33.5)

test "a turn is unchanged if keeping the margin is longer than the old detour" {
  mission = Mission { ..margin_mission([sun], west, east), safe: tight_safe, margin_degrees: 3.0 }
  expect plan(mission) == plan(without_margin(mission))
}

test "a route that's just shorter than the old detour is taken, unless it's slower" {
  mission = Mission { ..margin_mission([sun], west, east), safe: tight_safe }
  if mission.degrees_per_second_squared is none {
    expect least_gap(plan(mission)[0].route, [sun]) >= 2.0
  } else {
    expect plan(mission) == plan(without_margin(mission))
  }
}

test "between opposite stops, the margin isn't lost to an old detour that only ties" {
  from = at(F64(each(0..40)), 7.0)
  cones = [
    cone(from.ra + 90.0, 59.0, 30.0),
    cone(from.ra + 270.0, 59.0, 30.5),
    cone(from.ra + 90.0, 0.0, 35.0),
  ]
  var mission = margin_mission(cones, from, opposite_of(from))

  // At this rate every arc reaches full speed, so the times tie too.
  mission.degrees_per_second = 0.01
  turn = plan(mission)[0]
  expect turn.old_route is some(old_route) and least_gap(old_route, cones) < 2.0
  expect least_gap(turn.route, cones) >= 1.999_999
}

test "a rerouting that the C module wrongly passes is dropped, and the mission isn't refused" {
  mission = margin_mission([sun], west, east)
  plain = plan(without_margin(mission))
  for answer in OldModule.check_arcs.calls.filter_map(call => call.result) {
    OldModule.check_arcs.answer_next(answer)
  }

  OldModule.check_arcs.answer_next([true])
  expect plan(mission) == plain
}

test "a turn is rerouted as well as among wider cones, unless it needn't or mustn't be" (
  seed: u64,
) {
  var rng = random.new(seed)
  margin_degrees = any_scale(edit rng, 0.01, 10.0)
  cones = List.filled_by(1 + rng.below(5), _ => random_cone(edit rng, 50.0))
  wider = wider_by(margin_degrees, cones)
  (from, to) = (stop_beside(edit rng, wider, 0.01), stop_beside(edit rng, wider, 0.01))
  safe = stop_beside(edit rng, cones, 0.01)
  mission = Mission { ..margin_mission(cones, from, to), margin_degrees, safe }

  if not taut.least_angle(cones, from, to).is_finite() { return }  // It's walled off already.

  (turn, plain) = (plan(mission)[0], plan(without_margin(mission))[0])
  expect turn.old_route == plain.old_route
  is_kept = least_gap(turn.route, wider) >= -1e-6
  if not is_kept or least_gap(plain.route, wider) >= -1e-6 { expect turn == plain }

  least = taut.least_angle(wider, from, to)
  if not least.is_finite() { return }

  model = plan(Mission { ..without_margin(mission), cones: wider })[0].route
  motion = mission.motion()
  (seconds, model_seconds) = (motion.route_seconds(turn.route), motion.route_seconds(model))
  if turn.old_route is some(old_route) {
    expect turn.route.angle() <= old_route.angle() and seconds <= motion.route_seconds(old_route)
    if model.angle() > old_route.angle() or model_seconds > motion.route_seconds(old_route) {
      return
    }
  }

  expect is_kept
  if motion.acceleration is none {
    expect turn.route.angle() <= 1.005 * least + 0.007
  } else {
    expect seconds <= 1.02 * model_seconds
  }
}

test "an odd mission is planned with any margin, exactly if it is with none" (
  cones: (Cone, Cone),
  stops: (Direction, Direction, Direction),
  motion: Motion,
  margin_degrees: Margin,
) {
  mission = Mission {
    ..mission_of([cones.0, cones.1], stops.0, [stops.1], safe: stops.2, motion: motion),
    margin_degrees,
  }

  plain = plan(without_margin(mission)) catch refusal {
    _ = plan(mission) catch again {
      expect again == refusal
      return
    }

    panic("only the mission with no margin was refused")
  }

  turns = plan(mission)
  expect turns == plain or turns[0].route.arcs().all(arc => {
    mission.cones.all(near => sampled_clearance(arc, near) >= margin_degrees - 1e-6)
  })
}

// The old turn enters the margin, and the one through `known` keeps it and is no longer.
fn expect_rerouted(cones: [Cone], margin_degrees: Margin, old_turn: [Direction], known: Direction) {
  (from, safe, to) = (old_turn[0], old_turn[1], old_turn[2])
  turn = plan(Mission {
    ..mission_of(cones, from, [to]),
    degrees_per_second: 0.5,
    margin_degrees,
    safe,
  })[0]

  (old_route, known_route) = (Route(from, [safe], to), Route(from, [known], to))
  expect turn.old_route == old_route and least_gap(old_route, cones) < margin_degrees
  expect known_route.angle() <= old_route.angle() and least_gap(known_route, cones) > margin_degrees
  expect least_gap(turn.route, cones) >= margin_degrees - 1e-6
}

test "a turn between nearly opposite stops keeps the margin" {
  cones = [cone(168.0, 85.0, 45.0), cone(115.0, -1.0, 15.0), cone(2.0, 37.0, 68.0)]
  old_turn = [at(155.0, 33.0), at(118.0, -28.0), at(334.96, -33.07)]
  expect_rerouted(cones, 5.0, old_turn, at(196.0, -49.0))
}

test "a turn between opposite stops finds a corridor that keeps the margin" {
  cones = [cone(91.1, 19.93, 45.0), cone(348.9, -19.93, 45.0), cone(220.0, 0.0, 80.0)]
  expect_rerouted(cones, 2.0, [at(0.0, 90.0), at(41.0, 0.0), at(0.0, -90.0)], at(40.0, 0.0))
}

test "a turn between opposite stops keeps the margin in open sky" {
  cones = [cone(260.0, -50.0, 30.0), cone(30.0, 0.0, 78.95)]
  old_turn = [at(300.029, -4.5383), at(232.383, -22.5571), at(120.029, 4.5383)]
  expect_rerouted(cones, 10.0, old_turn, at(257.9, 25.4))
}

// The margin is the widest that the taut string can keep with 0.01 degrees to spare. So the turn is
// all but ruled out, by a stop, a gap or the old turn.
test "a turn keeps any margin that the true shortest route could" (seed: u64) {
  var rng = random.new(seed)
  (from, bearing) = (random_direction(edit rng), 360.0 * rng.float())
  apart = 180.0 - each(any_scale(edit rng, 0.001, 1.0), 170.0 * rng.float())
  to = moved(from, bearing, apart)
  cones = List.filled_by(1 + rng.below(3), _ => {
    half_angle = apart * any_scale(edit rng, 0.002, 0.15)
    on_the_way = moved(from, bearing, apart * (0.31 + 0.38 * rng.float()))
    Cone {
      name: "Moon",
      axis: moved(on_the_way, 360.0 * rng.float(), half_angle * rng.float()),
      half_angle,
    }
  })

  detours = List
    .filled_by(20, _ => Route(from, [stop_beside(edit rng, cones, 0.01)], to))
    .filter(route => route.is_clear(cones))
  old_route = detours.min_by(route => route.angle()) else return

  var margin_degrees = 0.0, step = 5.0
  for _ in 0..12 {
    least = taut.least_angle(wider_by(margin_degrees + step + 0.01, cones), from, to)
    if least <= old_route.angle() { margin_degrees += step }
    step /= 2.0
  }

  turn =
    plan(Mission { ..mission_of(cones, from, [to]), margin_degrees, safe: old_route.points[1] })[0]
  expect least_gap(turn.route, cones) >= margin_degrees - 1e-6
}

// Returns three cones that leave only a narrow way to the opposite side of the sky.
fn corridor(edit rng: random.Rng, from: Direction, bearing: F64) -> List<Cone> {
  walls = [-90.0, 90.0].map(side => {
    place = moved(from, bearing, 50.0 + 80.0 * rng.float()).vector()
    apart = (45.0 + any_scale(edit rng, 0.01, 1.0)).to_radians()
    axis = place * apart.cos() + moved(from, bearing + side, 90.0).vector() * apart.sin()
    Cone { name: "Sun", axis: direction_of(axis), half_angle: 45.0 }
  })

  walls + [Cone { name: "Earth", axis: moved(from, bearing + 180.0, 90.0), half_angle: 89.0 }]
}

// Every waypoint on the drawn half circle ties with the old turn, but for rounding. If five in 100
// don't lose to it, then the old turn doesn't measure least.
test "between opposite stops, a turn does as well as the routes that tie with the old one" (
  seed: u64,
) {
  var rng = random.new(seed)
  (from, bearing) = (random_direction(edit rng), 360.0 * rng.float())
  to = opposite_of(from)
  margin_degrees = each(0.0, 5.0)
  walls = corridor(edit rng, from, bearing)
  cones = wider_by(-margin_degrees, walls.first_items(each(1, 3)))
  safe = moved(from, bearing + 8.0 * (rng.float() - 0.5), 1.0 + 178.0 * rng.float())
  mission = Mission { ..margin_mission(cones, from, to), margin_degrees, safe }

  (turn, motion) = (plan(mission)[0], mission.motion())
  old_route = turn.old_route else return
  times = List
    .filled_by(100, _ => Route(from, [moved(from, bearing, any_scale(edit rng, 0.11, 90.0))], to))
    .filter(tied => tied.angle() <= old_route.angle())
    .map(tied => motion.route_seconds(tied))
    .filter(seconds => seconds <= motion.route_seconds(old_route))
    .sorted_by(seconds => seconds)
  if times.size < 5 { return }

  expect least_gap(turn.route, cones) >= margin_degrees - 1e-6
  expect motion.route_seconds(turn.route) <= 1.02 * times[4]
}

test "the least angle round one cone is the taut string's" (seed: u64) {
  var rng = random.new(seed)
  obstacle = random_cone(edit rng, 120.0)
  (from, to) = (stop_beside(edit rng, [obstacle], 1e-6), stop_beside(edit rng, [obstacle], 1e-6))
  expect least_angle_round(obstacle, from.vector(), to.vector())
    .is_near(taut.least_angle([obstacle], from, to), 1e-6)
}
