#!/usr/bin/env python3
"""Plans large and awkward missions with the built program, and checks its text from scratch."""
import json
import math
import os
import random
import re
import subprocess
from collections import namedtuple
from fractions import Fraction

RATE = 0.5
LONGEST_ARC = 179.9 + 1e-9
OLD_MARGIN = 1e-7
THINNEST_GAP = 0.01
TIME_LIMIT = 30  # Seconds for one mission. The slowest takes about five.
ROW = re.compile(r"^ +([\d.]+) +([\d.]+) +(-?[\d.]+)  (.+)$", re.MULTILINE)


def vector(direction):
    ra, dec = math.radians(direction["ra"]), math.radians(direction["dec"])
    return (math.cos(dec) * math.cos(ra), math.cos(dec) * math.sin(ra), math.sin(dec))


def angle(a, b):
    return math.degrees(2 * math.atan2(math.dist(a, b), math.dist(a, [-x for x in b])))


def stays_out(a, b, axis, half_angle):
    """Halves the arc until each piece is too short to reach the cone from its two ends."""
    gaps = angle(a, axis) - half_angle, angle(b, axis) - half_angle
    if min(gaps) <= 0:
        return False
    if sum(gaps) > angle(a, b):
        return True

    # The arc is its chord, stretched by at most this much. That's quicker along a long, flat edge.
    total = [x + y for x, y in zip(a, b)]
    stretch = 2 / math.hypot(*total)
    nearest = math.cos(math.radians(half_angle + min(gaps)))
    if max(nearest, nearest * stretch) < math.cos(math.radians(half_angle)) - 1e-14:
        return True

    middle = [x / math.hypot(*total) for x in total]
    return stays_out(a, middle, axis, half_angle) and stays_out(middle, b, axis, half_angle)


def within_reach(a, b, cones):
    """No arc is shorter than its chord."""
    reach = angle(a, b) + 1
    return [(axis, half_angle) for axis, half_angle in cones
            if math.degrees(math.dist(a, axis)) < half_angle + reach]


def is_clear(points, cones):
    return all(angle(a, b) <= LONGEST_ARC
               and all(stays_out(a, b, *cone) for cone in within_reach(a, b, cones))
               for a, b in zip(points, points[1:]))


def length(points):
    return sum(angle(a, b) for a, b in zip(points, points[1:]))


def duration(directions, mission):
    """Two spellings of one direction are no angle apart."""
    v, a = mission["degrees_per_second"], mission.get("degrees_per_second_squared", math.inf)
    points = [vector(at(0 if abs(d["dec"]) == 90 else d["ra"] % 360, d["dec"])) for d in directions]
    return sum(d / v + v / a if d >= v * v / a else 2 * math.sqrt(d / a)
               for d in map(angle, points, points[1:]))


def anywhere(rng):
    return {"ra": rng.uniform(0, 360), "dec": math.degrees(math.asin(rng.uniform(-1, 1)))}


def random_mission(cone_count, widest, target_count):
    rng = random.Random(1)
    cones = [
        {"name": f"C{i}", "axis": anywhere(rng), "half_angle": rng.uniform(widest / 3, widest)}
        for i in range(cone_count)
    ]

    def allowed():
        while True:
            choice = anywhere(rng)
            if all(angle(vector(choice), vector(c["axis"])) > c["half_angle"] for c in cones):
                return choice

    targets = [{"name": f"T{i}", "direction": allowed()} for i in range(target_count)]
    return {"degrees_per_second": RATE, "cones": cones, "safe": allowed(), "start": allowed(),
            "targets": targets}


def at(ra, dec):
    return {"ra": ra, "dec": dec}


def moved(direction, bearing, distance):
    """Bearings go from north to east."""
    north = vector(at(direction["ra"], direction["dec"] + 90))
    east = vector(at(direction["ra"] + 90, 0))
    bearing, distance = math.radians(bearing), math.radians(distance)
    heading = [n * math.cos(bearing) + e * math.sin(bearing) for n, e in zip(north, east)]
    x, y, z = (here * math.cos(distance) + ahead * math.sin(distance)
               for here, ahead in zip(vector(direction), heading))
    return at(math.degrees(math.atan2(y, x)) % 360, math.degrees(math.atan2(z, math.hypot(x, y))))


def gap(direction, cone):
    return angle(vector(direction), vector(cone["axis"])) - cone["half_angle"]


def notches(first, second, height):
    """Yields the places `height` outside both cones, by halving bearings round the first."""
    def place(bearing):
        return moved(first["axis"], bearing, first["half_angle"] + height)

    def is_open(bearing):
        return gap(place(bearing), second) > height

    for low, high in zip(range(360), range(1, 361)):
        if is_open(low) != is_open(high):
            for _ in range(50):
                middle = (low + high) / 2
                low, high = (middle, high) if is_open(middle) == is_open(low) else (low, middle)
            yield place(low)


def awkward_mission(*shapes):
    """Stops are at edges, in notches, at the poles, and opposite the last stop."""
    rng = random.Random(1)
    cones = [{"name": f"C{i}", "axis": at(ra, dec), "half_angle": half_angle}
             for i, (ra, dec, half_angle) in enumerate(shapes)]
    places = [at(ra, dec) for ra in (0, 1e-20, 123.456789, 360)
              for dec in (-90, -0.0, 89.9999999, 90)]
    for height in (2e-7, 1e-5, 0.0009, 0.02):
        for i, cone in enumerate(cones):
            bearing = rng.uniform(0, 360)
            places += [moved(cone["axis"], bearing + apart, cone["half_angle"] + height)
                       for apart in (0, 0.1, 10, 180)]
            places += [place for other in cones[:i] for place in notches(cone, other, height)]

    stops = []
    for place in places + rng.sample(places, len(places)):
        opposite = moved(place, rng.uniform(0, 360), rng.choice([179.89, 179.95, 180]))
        stops += [place, opposite, place]

    start, *rest = [stop for stop in stops if all(gap(stop, cone) > 1.5e-7 for cone in cones)]
    safe = max(rest, key=lambda stop: min((gap(stop, cone) for cone in cones), default=0))
    targets = [{"name": f"T{i}", "direction": stop} for i, stop in enumerate(rest)]
    return {"degrees_per_second": RATE, "cones": cones, "safe": safe, "start": start,
            "targets": targets}


def starry_mission(shapes, start, target, seed):
    """Fills the sky up to 1,000 cones with bright stars, which keep off the two stops."""
    rng = random.Random(seed)
    cones = [{"name": f"C{i}", "axis": axis, "half_angle": half_angle}
             for i, (axis, half_angle) in enumerate(shapes)]
    while len(cones) < 1000:
        star = {"name": "Star", "axis": anywhere(rng), "half_angle": 1}
        if gap(start, star) > 0.1 and gap(target, star) > 0.1:
            cones.append(star)

    return {"degrees_per_second": RATE, "cones": cones, "safe": start, "start": start,
            "targets": [{"name": "T", "direction": target}]}


def maze_mission(seed):
    """Has 20 targets among 1,000 stars, which a margin of 2 or 3 degrees joins into a maze."""
    rng = random.Random(seed)
    cones = [{"name": "Star", "axis": anywhere(rng), "half_angle": 1} for _ in range(1000)]
    stops = []
    while len(stops) < 21:
        stop = anywhere(rng)
        if all(gap(stop, cone) > 3.1 for cone in cones):
            stops.append(stop)

    return {"degrees_per_second": RATE, "cones": cones, "safe": at(0, 90), "start": stops[0],
            "targets": [{"name": "T", "direction": stop} for stop in stops[1:]]}


def belt(pole, count):
    """Returns overlapping cones that cut the sky in two."""
    return [(moved(pole, 360 * i / count, 90), 186 / count) for i in range(count)]


def timed(mission, acceleration):
    """Adds settling and observations, of which some have to wait for their windows."""
    rng = random.Random(1)
    mission["settle_seconds"] = 12.3
    if acceleration:
        mission["degrees_per_second_squared"] = acceleration

    for i, target in enumerate(mission["targets"]):
        target["observe_seconds"] = rng.uniform(0, 100)
        if rng.random() < 0.3:
            target["not_before"] = rng.uniform(0, 1000 * i)

    return mission


def with_margin(mission, margin, narrowed_by=0):
    """Narrowing the cones by the margin leaves its edges where theirs were."""
    cones = [{**cone, "half_angle": cone["half_angle"] - narrowed_by} for cone in mission["cones"]]
    return {**mission, "cones": cones, "margin_degrees": margin}


def detour_mission(target_count):
    """Each target is behind one of three wide cones."""
    rng = random.Random(1)
    cones = [{"name": f"C{i}", "axis": at(60 + 120 * i, 0), "half_angle": 50} for i in range(3)]
    targets = [{"name": f"T{i}", "direction": at(120 * (i % 3) + rng.uniform(0, 9),
                                                 rng.uniform(-25, 25))}
               for i in range(1, target_count + 1)]
    return {"degrees_per_second": RATE, "cones": cones, "safe": at(0, 90), "start": at(0, 0),
            "targets": targets}


def run(mission, time_limit=TIME_LIMIT):
    return subprocess.run([os.environ["PROGRAM"]], input=json.dumps(mission), text=True,
                          capture_output=True, timeout=time_limit)


def figure(label, text):
    found = re.search(rf"^{label}: +([\d.]+) deg", text, re.MULTILINE)
    return found and float(found[1])


def check_times(label, text, expected):
    line = re.search(rf"^{label}:.*", text, re.MULTILINE)[0]
    printed = re.findall(r" (\S+) s\b", line)
    assert all(abs(float(a) - b) < 0.0051 for a, b in zip(printed, expected, strict=True)), text


# A turn's text, the directions that its rows give, and what this script measures from those.
Turn = namedtuple("Turn", "text rows directions points angle seconds")


def read_turn(text, mission):
    rows = ROW.findall(text)
    directions = [at(float(ra), float(dec)) for _, ra, dec, _ in rows]
    points = [vector(direction) for direction in directions]
    return Turn(text, rows, directions, points, length(points), duration(directions, mission))


def stops_of(mission):
    return [{"name": "start", "direction": mission["start"]}, *mission["targets"]]


def cones_of(mission, wider_by=0):
    return [(vector(cone["axis"]), cone["half_angle"] + wider_by) for cone in mission["cones"]]


def is_timed(mission):
    return "settle_seconds" in mission


def check_layout(turns, totals, mission):
    """There's a turn for each target, and no line is missing or left over."""
    assert len(turns) == len(mission["targets"])
    for turn in turns:
        other_lines = len(turn.text.splitlines()) - len(turn.rows)
        assert other_lines == (6 if is_timed(mission) else 5), turn.text

    assert len(totals.splitlines()) == (4 if is_timed(mission) else 3), totals


def check_rows(turns, mission):
    """Each turn leads from the stop before to its target, and names them."""
    stops = stops_of(mission)
    for number, (turn, start, end) in enumerate(zip(turns, stops, stops[1:]), 1):
        assert turn.text.startswith(f"Turn {number}: {start['name']} to {end['name']}\n"), turn.text
        assert turn.directions[0] == start["direction"], turn.text
        assert turn.directions[-1] == end["direction"], turn.text
        labels = [start["name"], *["(via)"] * (len(turn.rows) - 2), end["name"]]
        assert [row[3] for row in turn.rows] == labels, turn.text


def check_clearance(turns, mission):
    cones = cones_of(mission)
    for turn in turns:
        assert is_clear(turn.points, cones), turn.text


def check_marks(turns, mission):
    """A turn is marked exactly if it enters the margin."""
    margin = mission.get("margin_degrees", 0)
    wider_cones = cones_of(mission, wider_by=margin - 1e-6) if margin else []
    for turn in turns:
        is_marked = bool(re.search(r"^Clearance: .*, inside the margin$", turn.text, re.MULTILINE))
        assert is_marked != is_clear(turn.points, wider_cones), turn.text


def check_effort(label, text, degrees, seconds):
    assert abs(figure(label, text) - degrees) < 0.0051, text
    check_times(label, text, [seconds])


def check_new_turns(turns, totals):
    """The New lines give the angles and times of the printed routes."""
    for turn in turns:
        check_effort("New turn", turn.text, turn.angle, turn.seconds)

    check_effort("New total", totals,
                 sum(turn.angle for turn in turns), sum(turn.seconds for turn in turns))


def check_timetable(turns, totals, mission):
    """Follows the clock through every row and observation, in exact fractions."""
    now = Fraction(0)
    for turn, target in zip(turns, mission["targets"]):
        for i, row in enumerate(turn.rows):
            so_far = duration(turn.directions[:i + 1], mission)
            assert abs(float(row[0]) - now - so_far) < 0.0051, turn.text

        now += Fraction(turn.seconds)
        if is_timed(mission):
            settled = now + Fraction(mission["settle_seconds"])
            begin = max(settled, Fraction(target.get("not_before", 0)))
            now = begin + Fraction(target["observe_seconds"])
            check_times("Observe", turn.text, [begin, now])

    if is_timed(mission):
        check_times("Finished", totals, [now])


def old_route(turn, safe, cones):
    """Returns the directions of the old module's turn, or None if it's blocked."""
    start, end = turn.directions[0], turn.directions[-1]
    ways = [[start, end], [start, safe, end]]
    return next((way for way in ways if is_clear([vector(stop) for stop in way], cones)), None)


def check_old_turns(turns, totals, mission):
    """No turn loses to the old module's, and the saving is the sum of the differences."""
    cones = cones_of(mission, wider_by=OLD_MARGIN)
    degrees_saved, seconds_saved = 0, 0
    for turn in turns:
        route = old_route(turn, mission["safe"], cones)
        if route is None:
            assert "Old turn:  blocked" in turn.text, turn.text
            continue

        degrees, seconds = length([vector(stop) for stop in route]), duration(route, mission)
        assert turn.angle <= degrees + 1e-9 and turn.seconds <= seconds + 1e-9, turn.text
        check_effort("Old turn", turn.text, degrees, seconds)
        degrees_saved += degrees - turn.angle
        seconds_saved += seconds - turn.seconds

    check_effort("Saved", totals, degrees_saved, seconds_saved)


def check(mission, time_limit=TIME_LIMIT):
    """Plans a mission, checks all that's printed, and returns the turns."""
    result = run(mission, time_limit)
    assert result.returncode == 0, result.stderr
    *texts, totals = result.stdout.split("\n\n")
    turns = [read_turn(text, mission) for text in texts]

    check_layout(turns, totals, mission)
    check_rows(turns, mission)
    check_clearance(turns, mission)
    check_marks(turns, mission)
    check_new_turns(turns, totals)
    check_timetable(turns, totals, mission)
    check_old_turns(turns, totals, mission)
    return turns


def check_refusal(mission):
    """Widens the cones over some of the stops, and expects every one of those to be named."""
    for cone in mission["cones"]:
        cone["half_angle"] += 30

    reasons = [f"{stop['name']} is inside the {cone['name']} cone"
               for stop in stops_of(mission) for cone in mission["cones"]
               if gap(stop["direction"], cone) <= 0]
    result = run(mission)
    assert (result.returncode, result.stdout) == (1, "")
    assert result.stderr == f"sunturn: refused: {'; '.join(reasons)}\n"


def check_no_route(mission):
    result = run(mission)
    assert (result.returncode, result.stdout) == (1, "")
    assert result.stderr == "sunturn: refused: found no clear route from start to T\n"


def check_among_stars(seed):
    """However far a turn has to stray from the direct arc, its answer comes in time."""
    rng = random.Random(seed)
    start, bearing = anywhere(rng), rng.uniform(0, 360)
    earth = moved(start, bearing, rng.uniform(70, 85))
    behind = moved(start, bearing, rng.uniform(155, 175))
    check(starry_mission([(earth, 68)], start, behind, seed))
    check(timed(starry_mission([(earth, 68)], start, behind, seed), 0.01), time_limit=5)
    check(starry_mission([], start, moved(start, bearing, 180), seed))

    wall = belt(moved(start, rng.uniform(0, 360), 5), rng.randint(4, 12))
    beyond = moved(start, bearing, rng.uniform(150, 180))
    check(starry_mission(wall[1:], start, beyond, seed))
    check_no_route(starry_mission(wall, start, beyond, seed))


def side(a, b, c):
    """Whether c is to the left of the arc from a to b."""
    return sum(c[i] * (a[i - 2] * b[i - 1] - a[i - 1] * b[i - 2]) for i in range(3)) > 0


def crosses(a, b, c, d):
    return side(a, b, c) == side(b, a, d) == side(c, d, b) == side(d, c, a)


def is_walled_off(a, b, touching):
    """Whether some loop of touching cones crosses the arc from a to b an odd number of times."""
    is_odd = {}
    for first in touching:
        waiting = [] if first in is_odd else [(first, False)]
        while waiting:
            axis, parity = waiting.pop()
            if axis not in is_odd:
                is_odd[axis] = parity
                waiting += [(near, parity != crosses(a, b, axis, near)) for near in touching[axis]]
            elif is_odd[axis] != parity:
                return True

    return False


def check_maze(seed, margin, time_limit):
    """The plan comes in time, and only gives up the margin to a wall or to a direct old turn."""
    mission = with_margin(maze_mission(seed), margin)
    turns = check(mission, time_limit)
    axes = [vector(cone["axis"]) for cone in mission["cones"]]
    chord = 2 * math.sin(math.radians(1 + margin + THINNEST_GAP / 2))
    touching = {axis: [near for near in axes if 0 < math.dist(axis, near) < chord] for axis in axes}
    stops = [stop["direction"] for stop in stops_of(mission)]
    for turn, a, b in zip(turns, stops, stops[1:]):
        if turn.text.endswith("inside the margin") and ", direct\n" not in turn.text:
            assert is_walled_off(vector(a), vector(b), touching), turn.text


# Cones for awkward missions, each as its right ascension, declination and half-angle.
SUN, MOON, EARTH = (288.4, -22.4, 45), (250, -26, 15), (200, -35, 68)
SPECK_AT_THE_POLE = (0, 90, 1e-6)
NEARLY_A_HEMISPHERE = (0, 0, 89.5)
NEARLY_THE_WHOLE_SKY = (30, -85, 170)
EDGES_AT_THE_POLES = (0, 45, 44.999999), (200, -30, 59.9995)
CURVED_NOTCHES = (100, 20, 45), (90, -70, 110)  # The second is wider than a hemisphere.


def test_many_targets_among_wide_cones():
    check(random_mission(cone_count=5, widest=50, target_count=1000))
    check(timed(random_mission(cone_count=5, widest=50, target_count=300), acceleration=None))
    check(with_margin(random_mission(cone_count=5, widest=50, target_count=1000), 10))


def test_many_small_cones():
    def crowded():
        return random_mission(cone_count=100, widest=8, target_count=20)

    check(crowded())
    check(timed(crowded(), acceleration=0.01))
    check(with_margin(timed(crowded(), acceleration=0.01), 1))


def test_poles_and_opposite_stops_in_an_empty_sky():
    check(awkward_mission())
    check(timed(awkward_mission(), acceleration=1e-6))


def test_stops_beside_a_tiny_cone():
    check(awkward_mission(SPECK_AT_THE_POLE))
    check(timed(awkward_mission(SPECK_AT_THE_POLE), acceleration=0.01))


def test_stops_along_an_edge_that_is_nearly_straight():
    check(awkward_mission(NEARLY_A_HEMISPHERE))


def test_a_small_patch_of_open_sky():
    check(awkward_mission(NEARLY_THE_WHOLE_SKY))
    check(with_margin(awkward_mission(NEARLY_THE_WHOLE_SKY), 10))  # This covers all of it.


def test_poles_that_all_but_touch_a_cone():
    check(awkward_mission(*EDGES_AT_THE_POLES))


def test_notches_between_overlapping_cones():
    check(awkward_mission(SUN, MOON, EARTH))
    check(timed(awkward_mission(SUN, MOON, EARTH), acceleration=0.001))


def test_notches_that_curve():
    check(awkward_mission(*CURVED_NOTCHES))
    check(timed(awkward_mission(*CURVED_NOTCHES), acceleration=1))
    check(with_margin(awkward_mission(*CURVED_NOTCHES), 0.01))


def test_stops_at_the_edges_and_notches_of_the_margin():
    check(with_margin(awkward_mission(SUN, EARTH), 2, narrowed_by=2))
    check(with_margin(timed(awkward_mission(*CURVED_NOTCHES), acceleration=1), 5, narrowed_by=5))


def test_every_turn_is_a_detour():
    check(timed(detour_mission(10_000), acceleration=0.01), time_limit=20)
    check(with_margin(timed(detour_mission(1000), acceleration=0.01), 1))


def test_thousands_of_stops_inside_cones_are_all_named():
    check_refusal(random_mission(cone_count=5, widest=50, target_count=10_000))


def test_a_wall_among_stars_is_refused_in_time():
    check_no_route(starry_mission(belt(at(0, 90), 6), at(0, 50), at(0, -60), seed=2))


def test_long_turns_among_stars_come_in_time():
    for seed in range(2):
        check_among_stars(seed)


def test_mazes_come_in_time_and_keep_their_margin():
    for seed in (0, 1, 10):  # Of the first 60 mazes, 10 is the slowest.
        check_maze(seed, margin=2, time_limit=10)
        check_maze(seed, margin=3, time_limit=30)


for test in [function for name, function in globals().items() if name.startswith("test_")]:
    test()
