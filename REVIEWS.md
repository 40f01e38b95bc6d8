# Reviews

## 2027-01-08, at fc16776 (after the margin)
Three bugs were found: one of speed, and two that lose the margin between exactly opposite stops.
No plan entered a cone, had a wrong mark or lost to a valid old turn, and nothing panicked.

### What was tried
- 68,000 turns with margins, checked by separate geometry, and against the same turns with no margin
  and with wider cones. They had stops on the margin, at poles and opposite each other, and cones
  that touch, repeat, nest or are wider than a hemisphere.
- 41,000 detours, with and without an acceleration or a margin, against a separate blind search.
  Eight were marked or slow where it did better, all between exactly opposite stops.
- 400 belts whose margins leave gaps of 0.01 degrees, narrow corridors between opposite stops,
  deadlines that only the margin misses, extreme rates, and up to 1,000 cones.
- Odd values of `margin_degrees`, odd names, a link, a folder, JSON that's cut short, doubled or
  nested, and a plan given as a mission.

### Bugs, worst first
**1. With a margin, 20 targets among 1,000 small cones take minutes.** This prints the mission:

```python
import json, random
from math import asin, cos, degrees, radians, sin
g = random.Random(0)
def place(): return {"ra": g.uniform(0, 360), "dec": degrees(asin(g.uniform(-1, 1)))}
def is_far(p, q):
    a, b, apart = map(radians, (p["dec"], q["dec"], p["ra"] - q["ra"]))
    return sin(a) * sin(b) + cos(a) * cos(b) * cos(apart) < cos(radians(4.1))
axes, stops = [place() for _ in range(1000)], []
while len(stops) < 21:
    p = place()
    if all(is_far(p, axis) for axis in axes): stops.append(p)
print(json.dumps({"degrees_per_second": 0.5, "margin_degrees": 3, "safe": {"ra": 0, "dec": 90},
    "cones": [{"name": "S", "axis": axis, "half_angle": 1} for axis in axes],
    "start": stops[0], "targets": [{"name": "T", "direction": p} for p in stops[1:]]}))
```

It should take seconds. It takes 0.25 s with no margin, and the worst that README.md reports for
such a maze is 14 s a turn. The program took 163 s, or 208 s on a busy machine, and 11 of the 20
turns came out marked all the same. The first turn alone took 48 s. With a margin of 2, the mission
took 30 s.

**2. A turn between opposite stops is marked, though a corridor keeps the margin.**

```json
{"degrees_per_second": 0.5, "margin_degrees": 2,
 "cones": [{"name": "A", "axis": {"ra": 91.1, "dec": 19.93}, "half_angle": 45},
           {"name": "B", "axis": {"ra": 348.9, "dec": -19.93}, "half_angle": 45},
           {"name": "C", "axis": {"ra": 220, "dec": 0}, "half_angle": 80}],
 "safe": {"ra": 41, "dec": 0}, "start": {"ra": 0, "dec": 90},
 "targets": [{"name": "T", "direction": {"ra": 0, "dec": -90}}]}
```

It should be rerouted. The route through (40, 0) clears every cone by 2.0236 degrees, as the program
itself prints if that's the safe direction. By `Route.angle`, it and the old turn are both exactly
180, so NOTES.md's exception for rounding doesn't apply, and no gap is under 0.01 degrees. The
program keeps the old turn: `Clearance: 1.1553 deg from the edge of A, inside the margin`. Seven of
15 corridors this wide did the same. With an acceleration of 10, it's rerouted.

**3. A turn between opposite stops is marked in open sky, where the old turn doesn't measure least.**

```json
{"degrees_per_second": 0.5, "margin_degrees": 10,
 "cones": [{"name": "A", "axis": {"ra": 260, "dec": -50}, "half_angle": 30},
           {"name": "B", "axis": {"ra": 30, "dec": 0}, "half_angle": 78.95}],
 "safe": {"ra": 232.383, "dec": -22.5571}, "start": {"ra": 300.029, "dec": -4.5383},
 "targets": [{"name": "T", "direction": {"ra": 120.029, "dec": 4.5383}}]}
```

It should be rerouted, as through (257.9, 25.4). NOTES.md only excuses a mark where the old turn
"happens to measure least". Here, 85 of 300 random waypoints that keep the margin measure no longer
than it, by `Route.angle`. The program keeps the old turn:
`Clearance: 0.7155 deg from the edge of A, inside the margin`.

### For the owner to decide
These follow the ticket, README.md or NOTES.md, but could hurt a user. Each was seen. In the first
three, the Sun's half-angle is 30, and the turn is from (40, 0) to (140, 0).

1. **Should a direct arc that grazes a cone be rerouted?** With a margin of 2, the Sun at
   (90, 30.0001) and `safe` at (0, -90), the camera passes 0.0001 degrees from the edge, and the turn
   is marked. With the Sun at (90, 29.9999), it's rerouted to clear by 2.08, for just 0.06 degrees
   more. The ticket says to reroute, but SPEC.md forbids a turn longer than a valid old one. This is
   common: the drawn missions had 2,435 such arcs with both stops outside the margin, against 8,915
   rerouted turns.
2. **Should an old detour that breaks the margin still be the limit?** With a margin of 3, the Sun at
   (90, 0) and `safe` at (90, 33.5), keeping the margin takes 115.96 degrees and the old turn 115.17.
   So the turn is marked, and passes 0.001 degrees from the Sun.
3. **Should a marked turn keep as much of the margin as it can?** With a margin of 2 and the Sun at
   (90, 0), add a Moon of 10 degrees at (151.9, 0), whose edge is 1.9 from the target. The turn now
   skims the Sun at 0.001 degrees, and nothing says that the Moon is the reason.
4. **Is it still fine that rounding can keep a slow old turn between opposite stops?** You settled
   this, but it can cost far more than 2%. One drawn turn took 1,143.60 s where 868.30 would do.

The settled refusals, for a stop in a very thin notch or within 0.0000001 degrees of an edge, are as
NOTES.md says. Two small things could puzzle a reader: a deadline that's missed by 0.001 s reads
"would finish at 20.00 s, after its deadline of 20.00 s", and a cone named `Sun, inside the margin`
makes a line look marked.

## 2027-01-08, at cb050a9 (a second look at the same code)
Two more bugs were found: one takes a slow route and can refuse a mission for it, and one loses the
margin. No plan that was checked entered a cone or had a wrong mark, and nothing panicked.

### What was tried
- 35,000 turns against a separate model of the true shortest route, and 17,500 with a margin. They
  had up to 30 cones, small pockets, narrow bands, tiny cones beside large ones, near-hemispheres and
  nearly opposite stops. None was wrongly refused, and none with no margin or acceleration was too long.
- 22,000 detours with an acceleration against a separate blind search, which found bug 1. Nudging 40
  skies of ordinary cones towards a worse answer never got past 0.7%.
- 4,000 turns between nearly opposite stops whose old turn enters the margin, which found bug 2.
- 4,000 timetables against exact sums, with repeated stops, extreme rates, and deadlines that are
  just met or just missed. All agreed, unless two stops were as close as RA 1e-300 and RA 360. With
  an acceleration, rounding gives that turn a trace of time, which isn't counted as a bug.
- Speed with 200,000 targets, 100,000 small cones, 10,000 targets in a narrow band, a Milky Way of
  300 cones, the Sun at 720 hourly positions, and 1,000 repeated cones. The slowest took 17 s.
- Running it through a link, with closed streams, with slow piped input and without main.foreign.
  Files with a BOM, CRLF or UTF-16, and names in other scripts or of 100,000 characters.

### Bugs, worst first
**1. With an acceleration, a turn along a narrow band of sky is 16% slower than it need be, and a
deadline that can be met is refused.** Here the camera has to stay 60 to 63 degrees from the Sun.

```json
{"degrees_per_second": 0.5, "degrees_per_second_squared": 0.005,
 "cones": [{"name": "Sun", "axis": {"ra": 0, "dec": 90}, "half_angle": 60},
           {"name": "Back", "axis": {"ra": 0, "dec": -90}, "half_angle": 117}],
 "safe": {"ra": 0, "dec": 90}, "start": {"ra": 133, "dec": 29.4},
 "targets": [{"name": "T", "direction": {"ra": 266, "dec": 27.6}, "finish_by": 580}]}
```

It should print a plan of at most 533.31 s. README.md and NOTES.md promise to be within 2% of any
allowed route that has two waypoints and keeps 0.01 degrees from the edges. The route through
(157.3, 27.02) and (213.1, 27.02) takes 522.85 s and clears by 0.0135 degrees, as the program itself
prints if those are given as targets. The old turn is blocked, so it sets no limit. The program
exits with 1: `refused: T would finish at 608.93 s, after its deadline of 580.00 s`. With no
deadline, it prints that slower route, which has three waypoints, with no warning.

The same happens with half-angles of 58 and 115 and a margin of 2. Of 12,155 drawn detours in bands
about 0.5 to 10 degrees wide, 195 missed the 2%, by up to 18.5%. Nudging one such sky reached 22%.

**2. A turn between nearly opposite stops is marked, though a route that's shorter than the old turn
keeps the margin.**

```json
{"degrees_per_second": 0.5, "margin_degrees": 5,
 "cones": [{"name": "Sun", "axis": {"ra": 168, "dec": 85}, "half_angle": 45},
           {"name": "Moon", "axis": {"ra": 115, "dec": -1}, "half_angle": 15},
           {"name": "Earth", "axis": {"ra": 2, "dec": 37}, "half_angle": 68}],
 "safe": {"ra": 118, "dec": -28}, "start": {"ra": 155, "dec": 33},
 "targets": [{"name": "T", "direction": {"ra": 334.96, "dec": -33.07}}]}
```

It should be rerouted. The route through (196, -49) is 179.92 degrees against the old turn's 179.96,
and clears every cone by 6.4717, as the program prints if that's the safe direction. So none of
README.md's three reasons for a mark applies. Unlike the first review's bugs 2 and 3, the stops
aren't exactly opposite, and it's no tie. The program keeps the old turn:
`Clearance: 1.6841 deg from the edge of Moon, inside the margin`. With an acceleration of 0.01, it's
rerouted. At least 17 of the 4,000 such turns, all 179.9 to 179.995 degrees apart, did the same.

### For the owner to decide
The first review's questions still stand, and this one adds none. One small thing could mislead a
script: without main.foreign, the exit code is 2, which README.md gives for a mission that can't be
read. The message does say what's missing.
