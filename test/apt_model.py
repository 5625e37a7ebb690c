#!/usr/bin/env python3
"""Makes up APT paths, writes out each one's moves as a plain path, and compares the two answers.

The moves are worked out from README.md's rules, with no code from the program. Conversions and
holes are done in decimals, as they would be by hand.
"""
import math
import os
import random
import re
import subprocess
import sys
from decimal import Decimal

PATHS = int(sys.argv[1]) if len(sys.argv) > 1 else 200
MM = {"mm": Decimal(1), "inch": Decimal("25.4")}
DIRECTIONS = [(0, 0, 1), (0, -3, 4), (1, 0, 0), (2, 3, 6), (-1, 1, 1), (5, -2, 9)]
SKIPPED = ["RAPID", "FEDRAT/MMPM,900", "PPRINT GOTO/9,9,9 $", "paint/COLOR,$\n3", "$$ A note $", ""]


def dot(a, b):
    return sum(p * q for p, q in zip(a, b))


def cross(a, b):
    return [a[n - 2] * b[n - 1] - a[n - 1] * b[n - 2] for n in range(3)]


def unit(v):
    return [p / math.hypot(*v) for p in v]


def split(point, center, axis):
    """Returns a point's height along an axis, and the way out to it from there."""
    offset = [float(p) - float(c) for p, c in zip(point, center)]
    height = dot(offset, axis)
    return height, [p - height * a for p, a in zip(offset, axis)]


def placed(center, axis, height, outward, angle, distance):
    u = unit(outward)
    point = [float(c) + height * a + distance * (p * math.cos(angle) + q * math.sin(angle))
             for c, a, p, q in zip(center, axis, u, cross(axis, u))]

    # A step can be exactly half way between two counts. It's written as that decimal, or else the
    # last bits of this arithmetic would decide which way its position rounds.
    return [round(p, 9) if abs(round(p, 9) - p) < 1e-12 else p for p in point]


class Path:
    """Writes both files at once. `lines` has the APT line of each plain one."""

    def __init__(self, rng, job_unit):
        self.rng, self.job_unit, self.unit = rng, job_unit, job_unit
        self.apt, self.plain, self.lines = "", [], []
        self.tip, self.direction = None, (0, 0, 1)

    def record(self, word, *values):
        """Spells a record in any of the ways that mean the same, and returns its line."""
        while self.rng.random() < 0.2:
            self.apt += self.rng.choice(SKIPPED) + "\n"
        line = self.apt.count("\n") + 1
        parts = [word]
        for n, value in enumerate(values):
            parts += ["," if n else "/", str(value)]
        text = "".join(self.rng.choice([""] * 12 + [" ", "\t", "$\n", " $ $$ more\r\n "]) + part
                       for part in parts[1:])
        text = self.rng.choice([str.upper, str.lower])(word + text)
        self.apt += text + self.rng.choice(["\n", "\r\n", " $$ done $\n"])
        return line

    def in_job(self, length):
        return length * MM[self.unit] / MM[self.job_unit]

    def written(self, length):
        """Takes a length in the job's unit, and rounds it as CAM would in the path's."""
        return round(Decimal(length) * MM[self.job_unit] / MM[self.unit], 5)

    def any_length(self, low, high):
        return round(Decimal(self.rng.uniform(low, high)) / MM[self.unit], self.rng.choice([1, 4]))

    def any_point(self):
        return [self.any_length(-70, 70) for _ in range(3)]

    def add(self, line, tips):
        for self.tip in tips:
            self.plain.append(" ".join(str(number) for number in [*self.tip, *self.direction]))
            self.lines.append(line)

    def goto(self, may_turn=True, point=None):
        point = point or self.any_point()
        if may_turn and self.rng.random() < 0.4:
            self.direction = self.rng.choice(DIRECTIONS)
            line = self.record("GOTO", *point, *self.direction)
        else:
            line = self.record("GOTO", *point, *self.rng.choice([(), self.direction]))
        return line, [self.in_job(p) for p in point]

    def move(self):
        line, tip = self.goto()
        self.add(line, [tip])

    def tool(self):
        name = self.rng.choice([1, 2])
        spelling = self.rng.choice([("LOADTL", name), ("LOAD", "TOOL", name, "ADJUST", 7)])
        self.lines.append(self.record(*spelling))
        self.plain.append(f"tool {name}")

    def units(self):
        self.unit = self.rng.choice(list(MM))
        self.record("UNITS", {"mm": "MM", "inch": "INCHES"}[self.unit])

    def holes(self):
        depth, clear = self.any_length(0, 40), self.any_length(0, 10)
        pairs = self.rng.sample([("DEPTH", depth), ("CLEAR", clear)], 2)
        pairs.insert(self.rng.randrange(3), (self.rng.choice(["MMPM", "DWELL", "STEP"]), 3))
        self.record("CYCLE", self.rng.choice(["DRILL", "DEEP", "TAP", "BORE", "REAM"]),
                    *sum(pairs, ()))
        for _ in range(self.rng.randrange(4)):
            line, top = self.goto()
            size = Decimal(dot(self.direction, self.direction)).sqrt()
            self.add(line, [[t + self.in_job(up) * d / size for t, d in zip(top, self.direction)]
                            for up in (clear, -depth, clear)])
        self.record("CYCLE", "OFF")

    def arc(self):
        given_center = self.any_point()
        given_axis = [self.rng.choice([-1, 1]) * p for p in self.rng.choice(DIRECTIONS)]
        center, axis = [self.in_job(p) for p in given_center], unit(given_axis)
        height, outward = split(self.tip, center, axis)
        radius, path_unit = math.hypot(*outward), float(self.in_job(Decimal(1)))
        if radius < 0.1 * path_unit:
            return
        angle, wider = self.rng.choice([(0, 0), (self.rng.uniform(0.001, 6.28), 0.008 * path_unit)])
        rise = float(self.in_job(self.any_length(-9, 9)))
        aim = placed(center, axis, height + rise, outward, angle, radius + wider)
        self.record("CIRCLE", *given_center, *given_axis, self.written(radius), 0.01, 12)
        line, end = self.goto(False, [self.written(p) for p in aim])

        end_height, end_outward = split(end, center, axis)
        sweep = math.atan2(dot(cross(outward, end_outward), axis), dot(outward, end_outward))
        is_full = math.dist(outward, end_outward) <= 0.0005 * path_unit
        sweep = math.tau if is_full else sweep % math.tau
        count = max(1, round(math.degrees(sweep)))
        self.add(line, [
            placed(center, axis, height + (end_height - height) * n / count, outward,
                   sweep * n / count, radius + (math.hypot(*end_outward) - radius) * n / count)
            for n in range(1, count)] + [end])


def write_job(rng, job_unit):
    def mm(length):
        return round(length / MM[job_unit], 3)

    letter, reach = rng.choice("AB"), rng.choice([70, 150, 600])
    with open("job", "w") as job:
        for axis in "XYZ":
            print("travel", axis, mm(-reach), mm(reach + 50), file=job)
        print(f"travel {letter} -120 {rng.choice([60, 120])}\ntravel C -360 360", file=job)
        print(f"pivot {letter} 0 0 {mm(-30)}\npivot C 0 0.05 {mm(-80)}", file=job)
        print(f"tool 1 {mm(95)}\ntool 2 {mm(120)}\nunits {job_unit}\nignore PAINT", file=job)
        print(f"spot center 0 0 {mm(20)}\nspot vise {mm(60)} 0 {mm(35)}", file=job)


def answer(*arguments):
    open("csv", "w").close()
    run = subprocess.run([os.environ["PROGRAM"], *arguments, "--out", "csv"], capture_output=True)
    assert run.returncode in (0, 1), run.stderr
    with open("csv") as csv:
        return run.returncode, run.stdout.decode(), csv.read()


def check(seed):
    """Returns the exit code."""
    rng = random.Random(seed)
    path = Path(rng, rng.choice(list(MM)))
    write_job(rng, path.job_unit)
    path.tool()
    path.move()
    for _ in range(rng.randrange(12)):
        rng.choice([path.move, path.tool, path.units, path.holes, path.arc])()
    path.record("FINI")
    for name, text in [("apt", path.apt), ("plain", "\n".join(path.plain))]:
        with open(name, "w", newline="") as file:
            file.write(text)

    def renumbered(pattern, text):
        return re.sub(pattern, lambda found: f"{found[1]}{path.lines[int(found[2]) - 1]}", text)

    options = rng.choice([[], [], ["--spot", "vise"], ["--tilt", "negative"]])
    code, report, csv = answer("job", "plain", *options)
    wanted = code, renumbered(r"(\(line )(\d+)", report), renumbered(r"(\n\d+,)(\d+)", csv)
    assert answer("--apt", "job", "apt", *options) == wanted, seed
    return code


codes = [check(seed) for seed in range(PATHS)]
assert min(codes.count(0), codes.count(1)) >= PATHS / 10
