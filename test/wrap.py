#!/usr/bin/env python3
"""Winds C a million degrees each way, and compares --wrap with fixing the column afterward."""
import math
import os
import re
import subprocess
from decimal import Decimal

MOVES = 100_000

JOB = """\
travel X -250 250
travel Y -200 200
travel Z -400 0
travel B -120 120
travel C endless
pivot B 0 0 -330
pivot C 0 0.05 -380
tool 1 95
spot center 0 0 60
"""


def write_spiral(sign):
    """It jumps a quarter turn at every thousandth move."""
    with open("path", "w") as path:
        for n in range(MOVES):
            around = math.radians(sign * (11.4583 * n + 90 * (n // 1000)))
            print(20, 10, 30, math.cos(around), math.sin(around), 1, file=path)


def run(*options):
    return subprocess.check_output([os.environ["PROGRAM"], "job", "path", *options], text=True)


def wrapped(degrees):
    return f"{(Decimal(degrees) % 360 + 360) % 360:.4f}"


def check(tilt):
    report = run("--tilt", tilt, "--out", "csv")
    with open("csv") as file:
        csv = file.read()
    assert abs(float(csv.rsplit(",", 1)[1])) > 1_000_000
    assert "in one move: 99\n" in report

    csv = re.sub(r",([-.\d]+)\n", lambda c: f",{wrapped(c[1])}\n", csv)
    report = re.sub(r"C (\S+) to (\S+)", lambda c: f"C {wrapped(c[1])} to {wrapped(c[2])}", report)
    assert run("--tilt", tilt, "--wrap") == report
    assert run("--tilt", tilt, "--wrap", "--out", "csv") == report
    with open("csv") as file:
        assert file.read() == csv

    # A pipe is written by other code than a file is.
    assert run("--tilt", tilt, "--wrap", "--out", "/dev/stdout") == csv + report


def main():
    with open("job", "w") as job:
        job.write(JOB)
    for sign in (1, -1):
        write_spiral(sign)
        for tilt in ("positive", "negative"):
            check(tilt)


main()
