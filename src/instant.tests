import ./samples { arc, at }

const steady = Motion { rate: 2.0, acceleration: none }

test "waits and arcs add up" {
  (acceleration, seconds) = each((steady.acceleration, 16.75), (some(0.02), 52.75))
  start = Instant(Motion { ..steady, acceleration }, 10.25)
  end = start.after_arc(arc(at(0.0, 0.0), at(8.0, 0.0))).after(2.5)
  expect end.seconds().is_near(seconds, 1e-12)
}

test "many short waits late in a mission don't drift" {
  var now = Instant(steady, 0.0).after(999_000_000.0)
  for _ in 0..10_000 { now = now.after(0.1) }
  expect now.seconds() == 999_001_000.0
}
