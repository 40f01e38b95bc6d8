import ./samples { at, cone, mission_of }
import ./sky { Direction }

test exact {
  40.0      => "40.0000"
  -5.25     => "-5.2500"
  83.633083 => "83.633083"
  1e-7      => "0.0000001"
}

test "a printed direction reads back as the same one" (direction: Direction) {
  expect exact(direction.ra).to_float() == direction.ra
  expect exact(direction.dec).to_float() == direction.dec
}

test "a table reads back as its route once it's laid out" (route: Route) {
  turn = Turn { from: "start", to: "T1", route, old_route: none }
  var mission = mission_of([], route.points[0], route.points.last_items(1))
  mission.degrees_per_second = 1e-6
  lines = pointings(turn, timetable.schedule(mission, [turn])[0].rows).lines()
  expect lines.size == route.points.size + 1
  for i, point in route.points {
    cells = lines[i + 1].words().list()
    expect cells[1].to_float() == point.ra and cells[2].to_float() == point.dec
  }
}

test "the nearest cone is named" {
  route = Route(at(40.0, 0.0), [at(0.0, 90.0)], at(140.0, 0.0))
  moon = Cone { ..cone(140.0, -10.0, 8.0), name: "Moon" }
  expect least_clearance(route, [cone(90.0, 0.0, 30.0), moon]) == "2.0000 deg from the edge of Moon"
  expect least_clearance(route, [cone(90.0, 0.0, 49.99999)])
    == "under 0.0001 deg from the edge of Sun"
  expect least_clearance(route, []) == "there are no cones"
}

test "times run on from turn to turn, and a blocked old turn isn't compared" {
  (a, b, c) = (at(0.0, 0.0), at(40.0, 0.0), at(40.0, 30.0))
  turns = [
    Turn {
      from: "start",
      to: "T1",
      route: Route(a, [], b),
      old_route: Route(a, [at(0.0, 90.0)], b),
    },
    Turn { from: "T1", to: "T2", route: Route(b, [at(40.0, 10.0)], c), old_route: none },
  ]
  mission = mission_of([cone(90.0, 0.0, 30.0)], a, [b, c])
  expect text(mission, turns, timetable.schedule(mission, turns)) == """
    Turn 1: start to T1
      time (s)  RA (deg)  Dec (deg)
          0.00    0.0000     0.0000  start
         20.00   40.0000     0.0000  T1
    New turn:  40.00 deg in 20.00 s
    Old turn:  180.00 deg in 90.00 s, through the safe direction
    Clearance: 20.0000 deg from the edge of Sun

    Turn 2: T1 to T2
      time (s)  RA (deg)  Dec (deg)
         20.00   40.0000     0.0000  T1
         25.00   40.0000    10.0000  (via)
         35.00   40.0000    30.0000  T2
    New turn:  30.00 deg in 15.00 s
    Old turn:  blocked
    Clearance: 20.0000 deg from the edge of Sun

    New total: 70.00 deg in 35.00 s
    Old total: 180.00 deg in 90.00 s, without 1 blocked turn
    Saved:     140.00 deg in 70.00 s, without 1 blocked turn

    """
}

test "with an acceleration, the new turn and the old one stop at each waypoint" {
  (a, b) = (at(0.0, 0.0), at(40.0, 0.0))
  (route, old_route) = (Route(a, [at(8.0, 0.0)], b), Route(a, [at(0.0, 90.0)], b))
  turns = [Turn { from: "start", to: "T1", route, old_route }]
  mission = Mission {
    ..mission_of([], a, [b]),
    degrees_per_second: 1.0,
    degrees_per_second_squared: 0.02,
  }

  expect text(mission, turns, timetable.schedule(mission, turns)) == """
    Turn 1: start to T1
      time (s)  RA (deg)  Dec (deg)
          0.00    0.0000     0.0000  start
         40.00    8.0000     0.0000  (via)
        120.00   40.0000     0.0000  T1
    New turn:  40.00 deg in 120.00 s
    Old turn:  180.00 deg in 280.00 s, through the safe direction
    Clearance: there are no cones
    Observe:   from 120.00 s to 120.00 s

    New total: 40.00 deg in 120.00 s
    Old total: 180.00 deg in 280.00 s
    Saved:     140.00 deg in 160.00 s
    Finished:  120.00 s

    """
}
