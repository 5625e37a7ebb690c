#!/usr/bin/env python3
"""Compares the built program's report and positions with a slow model of the machine.

The model moves the part as the real table would, and shares no code with the program.
"""
import math
import os
import re
import subprocess

MOVES = 70_000  # more than the program formats at once
TRAVEL = [(-250, 250), (-200, 200), (-400, 0), (-110, 75), (-400, 400)]
TILT_PIVOT, TURN_PIVOT = (3, -2, -300), (3.5, -1, -340)
TOOLS = {"short": 80, "long": 140.25}
SPOTS = {"middle": (0, 0, 40), "near": (30, -20, 50), "edge": (150, 60, 40)}


def spiral():
    """Yields a tool, a tip and a direction for each move down a dome, with one jump."""
    for n in range(MOVES):
        lean = math.radians(1 + 89 * n / MOVES)
        around = n / 1000 + (1 if n >= 50_000 else 0)
        direction = (
            math.sin(lean) * math.cos(around), math.sin(lean) * math.sin(around), math.cos(lean))
        yield "short" if n < 30_000 else "long", tuple(60 * d for d in direction), direction


def rotated(point, axis, degrees, pivot=(0, 0, 0)):
    first, second = (axis + 1) % 3, (axis + 2) % 3
    u, v = point[first] - pivot[first], point[second] - pivot[second]
    sine, cosine = math.sin(math.radians(degrees)), math.cos(math.radians(degrees))
    moved = list(point)
    moved[first] = pivot[first] + u * cosine - v * sine
    moved[second] = pivot[second] + u * sine + v * cosine
    return moved


def pose(tilt_axis, spot, sign, move):
    tool, tip, (i, j, k) = move
    tilt = round(sign * math.degrees(math.acos(k)), 4)
    x, y = (-j, i) if tilt_axis == 0 else (i, j)
    turn = round(math.degrees(math.atan2(sign * y, sign * x)), 4)
    assert rotated(rotated((i, j, k), 2, -turn), tilt_axis, -tilt)[2] > 1 - 1e-11

    clamped = [t + s + p for t, s, p in zip(tip, spot, TURN_PIVOT)]
    nose = rotated(rotated(clamped, 2, -turn, TURN_PIVOT), tilt_axis, -tilt, TILT_PIVOT)
    nose[2] += TOOLS[tool]
    return [round(slide, 4) for slide in nose] + [tilt, turn]


def first_offence(poses):
    # C's travel is over a whole turn, so it can face every way.
    for number, axes in enumerate(poses, 1):
        if any(not low <= at <= high for at, (low, high) in zip(axes[:4], TRAVEL)):
            return number
    return None


def rooms(poses):
    return [min(min(axes[n] - low, high - axes[n]) for axes in poses)
            for n, (low, high) in enumerate(TRAVEL[:3])]


def is_near(a, b):
    """The two sides may round a tie differently."""
    return abs(a - b) < 0.00011


def write_job(letter):
    with open("job", "w") as job:
        for axis, limits in zip("XYZ" + letter + "C", TRAVEL):
            print("travel", axis, *limits, file=job)
        print("pivot", letter, *TILT_PIVOT, file=job)
        print("pivot C", *TURN_PIVOT, file=job)
        for name, length in TOOLS.items():
            print("tool", name, length, file=job)
        for name, offset in SPOTS.items():
            print("spot", name, *offset, file=job)


def write_path(moves):
    """Returns each move's line number."""
    text, lines, held = [], [], None
    for tool, tip, direction in moves:
        if tool != held:
            text.append(f"tool {tool}")
            held = tool
        text.append(" ".join(map(repr, tip + direction)))
        lines.append(len(text))
    with open("path", "w") as path:
        path.write("\n".join(text))
    return lines


def check(tilt_axis, moves, lines):
    write_job("AB"[tilt_axis])
    report = subprocess.check_output([os.environ["PROGRAM"], "job", "path", "-o", "csv"], text=True)

    fitting = []
    for name, spot in SPOTS.items():
        for way, sign in [("positive", 1), ("negative", -1)]:
            poses = [pose(tilt_axis, spot, sign, move) for move in moves]
            *printed, verdict = re.search(f"^{name} +{way}(.*)", report, re.M)[1].split(maxsplit=3)
            assert all(map(is_near, map(float, printed), rooms(poses))), (name, way)
            number = first_offence(poses)
            if number is None:
                assert verdict in ("fits", "recommended"), verdict
                fitting.append((min(rooms(poses)), name, way, poses))
            else:
                assert verdict.startswith(f"rejected at move {number} (line {lines[number - 1]}):")

    assert len(fitting) >= 2
    _, name, way, poses = max(fitting)
    assert report.startswith(f"Clamp the part at {name}, and use {way} tilt.")

    with open("csv") as csv:
        rows = [[float(cell) for cell in row.split(",")] for row in csv.readlines()[1:]]
    assert [row[:2] for row in rows] == [[n + 1, line] for n, line in enumerate(lines)]
    written = [row[2:] for row in rows]
    for got, wanted in zip(written, poses):
        assert all(map(is_near, got[:4], wanted)), (got, wanted)
        assert is_near(math.remainder(got[4] - wanted[4], 360), 0), (got, wanted)
        assert all(low <= at <= high for at, (low, high) in zip(got, TRAVEL)), got

    swings = [n + 1 for n in range(1, MOVES)
              if any(abs(written[n][axis] - written[n - 1][axis]) > 30 for axis in (3, 4))]
    assert 50_001 in swings
    assert [int(number) for number in re.findall(r"^  move (\d+)", report, re.M)] == swings


def main():
    moves = list(spiral())
    lines = write_path(moves)
    for tilt_axis in (0, 1):
        check(tilt_axis, moves, lines)


main()
