#!/usr/bin/env python3
"""Plans large missions with the built program, and checks the printed text from scratch."""
import json
import math
import os
import random
import re
import subprocess

RATE = 0.5
ROW = re.compile(r"^ +([\d.]+) +([\d.]+) +(-?[\d.]+)  (.+)$", re.MULTILINE)


def vector(direction):
    ra, dec = math.radians(direction["ra"]), math.radians(direction["dec"])
    return (math.cos(dec) * math.cos(ra), math.cos(dec) * math.sin(ra), math.sin(dec))


def angle(a, b):
    return math.degrees(2 * math.atan2(math.dist(a, b), math.dist(a, [-x for x in b])))


def stays_out(a, b, axis, half_angle):
    """Halves the arc until each piece is too short to reach the cone from its two ends."""
    gaps = angle(a, axis) - half_angle, angle(b, axis) - half_angle
    if min(gaps) <= 0:
        return False
    if sum(gaps) > angle(a, b):
        return True

    total = [x + y for x, y in zip(a, b)]
    middle = [x / math.hypot(*total) for x in total]
    return stays_out(a, middle, axis, half_angle) and stays_out(middle, b, axis, half_angle)


def is_clear(points, cones):
    return all(stays_out(a, b, *cone) for a, b in zip(points, points[1:]) for cone in cones)


def length(points):
    return sum(angle(a, b) for a, b in zip(points, points[1:]))


def random_mission(cone_count, widest, target_count):
    rng = random.Random(1)

    def anywhere():
        return {"ra": rng.uniform(0, 360), "dec": math.degrees(math.asin(rng.uniform(-1, 1)))}

    cones = [
        {"name": f"C{i}", "axis": anywhere(), "half_angle": rng.uniform(widest / 3, widest)}
        for i in range(cone_count)
    ]

    def allowed():
        while True:
            choice = anywhere()
            if all(angle(vector(choice), vector(c["axis"])) > c["half_angle"] for c in cones):
                return choice

    targets = [{"name": f"T{i}", "direction": allowed()} for i in range(target_count)]
    return {"degrees_per_second": RATE, "cones": cones, "safe": allowed(), "start": allowed(),
            "targets": targets}


def figure(label, text):
    found = re.search(rf"^{label}: +([\d.]+) deg", text, re.MULTILINE)
    return found and float(found[1])


def check(mission):
    printed = subprocess.run([os.environ["PROGRAM"]], input=json.dumps(mission), text=True,
                             stdout=subprocess.PIPE, check=True).stdout
    *turns, totals = printed.split("\n\n")
    assert len(turns) == len(mission["targets"])

    cones = [(vector(cone["axis"]), cone["half_angle"]) for cone in mission["cones"]]
    previous, turned, saved = mission["start"], 0, 0
    for turn, target in zip(turns, mission["targets"]):
        rows = ROW.findall(turn)
        directions = [{"ra": float(ra), "dec": float(dec)} for _, ra, dec, _ in rows]
        assert (directions[0], directions[-1]) == (previous, target["direction"]), turn
        assert rows[-1][3] == target["name"], turn

        points = [vector(direction) for direction in directions]
        assert is_clear(points, cones), turn
        assert abs(figure("New turn", turn) - length(points)) < 0.0051, turn
        for i, row in enumerate(rows):
            assert abs(float(row[0]) - (turned + length(points[:i + 1])) / RATE) < 0.0051, turn

        old_ways = [[points[0], points[-1]], [points[0], vector(mission["safe"]), points[-1]]]
        old = next((way for way in old_ways if is_clear(way, cones)), None)
        if old is None:
            assert "Old turn:  blocked" in turn, turn
        else:
            assert length(points) <= length(old) + 1e-9, turn
            assert abs(figure("Old turn", turn) - length(old)) < 0.0051, turn
            saved += length(old) - length(points)

        previous, turned = target["direction"], turned + length(points)

    assert abs(figure("New total", totals) - turned) < 0.0051, totals
    assert abs(figure("Saved", totals) - saved) < 0.0051, totals


check(random_mission(cone_count=5, widest=50, target_count=1000))
check(random_mission(cone_count=100, widest=8, target_count=20))
