#!/usr/bin/env python3
"""Compares each verdict of a large job with the one that its setup gets alone.

The job is too large for every setup to be checked in full, but a lone setup always is.
"""
import math
import os
import subprocess

MOVES, MOVES_PER_LAP = 200_000, 3000

MACHINE = """\
travel X -200 200
travel Y -170 170
travel Z -400 -30
travel B -110 110
travel C -400 400
pivot B 0.02 0 -330
pivot C 0.05 0.01 -380
tool short 80
tool long 95.5
"""


def write_job():
    with open("job", "w") as job:
        job.write(MACHINE)
        for n in range(25):
            print(f"spot s{n}", n % 5 * 45 - 20, n // 5 * 45 - 30, 40 + n, file=job)


def write_path():
    """The spiral widens, so that the spots meet their limits on different laps."""
    with open("path", "w") as path:
        for n in range(MOVES):
            if n % 70_000 == 0:
                print("tool", "long" if n == 70_000 else "short", file=path)
            around, tilt = math.tau * n / MOVES_PER_LAP, 0.05 + n / MOVES
            radius = 90 * n / MOVES * (1 + 0.2 * math.cos(5 * around))
            path.write("%.4f %.4f %.4f %.7f %.7f %.7f\n" % (
                radius * math.cos(around), radius * math.sin(around), 40 * math.cos(tilt),
                math.sin(tilt) * math.cos(around), math.sin(tilt) * math.sin(around),
                math.cos(tilt)))


def verdicts(*options):
    """Returns the words of each row of the report's table."""
    run = subprocess.run([os.environ["PROGRAM"], "job", "path", *options], capture_output=True)
    report = run.stdout.decode()
    assert run.returncode == int(report.startswith("No setup fits.")), run.stderr
    rows = report.replace("recommended", "fits").split("\n\n")[1].splitlines()[1:]
    return [row.split() for row in rows]


def main():
    write_job()
    write_path()
    together = verdicts()
    assert len(together) == 50
    assert sum(row[5] == "fits" for row in together) >= 10
    assert len({row[8] for row in together if row[5] == "rejected"}) >= 10
    for row in together:
        assert verdicts("--spot", row[0], "--tilt", row[1]) == [row], row


main()
