#!/usr/bin/env python3
"""Times $PROGRAM on a finishing path of 20 million moves at 256 spots, with and without --out and
--wrap.

It writes 2.4 GB in the working folder, and reuses the path if that's already there.
"""
import math
import os
import subprocess
import time

TOOLS, MOVES_PER_TOOL, MOVES_PER_LAP = 8, 2_500_000, 5000

MACHINE = """\
travel X -250 250
travel Y -230 230
travel Z -400 0
travel A -110 110
travel C endless
pivot A 0 0.02 -330
pivot C 0.01 0.05 -380
"""


def write_job():
    with open("plate.job", "w") as job:
        job.write(MACHINE)
        for tool in range(TOOLS):
            print(f"tool T{tool + 1}", 80 + 7.5 * tool, file=job)
        for row in range(16):
            for column in range(16):
                print(f"spot r{row}c{column}", column * 20 - 150, row * 20 - 150, 40, file=job)


def spiral(tool):
    """Yields the lines of one tool's pass, which winds down a dome with five lobes."""
    yield f"tool T{tool + 1}\n"
    for n in range(MOVES_PER_TOOL):
        done, around = n / MOVES_PER_TOOL, math.tau * n / MOVES_PER_LAP
        down = math.radians(2 + (60 + 2 * tool) * done)
        radius = (50 + 2 * tool) * (1 + 0.12 * math.cos(5 * around + 3 * done) * done)
        tilt = down + math.radians(4) * math.sin(3 * around) * done
        heading = around + 0.15 * math.sin(2 * around + 5 * done)
        yield "%.4f %.4f %.4f %.7f %.7f %.7f\n" % (
            1.2 * radius * math.sin(down) * math.cos(around),
            radius * math.sin(down) * math.sin(around),
            45 * math.cos(down) + 2 * math.sin(4 * around),
            math.sin(tilt) * math.cos(heading),
            math.sin(tilt) * math.sin(heading),
            math.cos(tilt))


def write_path():
    with open("finish.part", "w") as path:
        for tool in range(TOOLS):
            path.writelines(spiral(tool))
    os.rename("finish.part", "finish.path")


def run(*options):
    """Prints the time and the peak memory, and returns the report."""
    start = time.monotonic()
    command = [os.environ["PROGRAM"], "plate.job", "finish.path", *options]
    child = subprocess.Popen(command, stdout=subprocess.PIPE, text=True)
    report = child.stdout.read()
    _, status, usage = os.wait4(child.pid, 0)
    assert status == 0
    print(f"{time.monotonic() - start:.2f} s, {usage.ru_maxrss // 1024} MB", *options)
    return report


def main():
    write_job()
    if not os.path.exists("finish.path"):
        write_path()
    os.sync()

    report = run()
    assert report.startswith("Clamp the part at r7c8, and use positive tilt.")
    assert report.count("rejected at") == 236
    assert "in one move: 7\n" in report

    assert run("--out", "finish.csv") == report
    with open("finish.csv") as csv:
        assert sum(1 for _ in csv) == 1 + TOOLS * MOVES_PER_TOOL
    os.remove("finish.csv")

    assert run("--out", "finish.csv", "--wrap").split("Swings")[0] == report.split("Swings")[0]
    with open("finish.csv") as csv:
        next(csv)
        assert sum(0 <= float(row.rsplit(",", 1)[1]) < 360 for row in csv) == TOOLS * MOVES_PER_TOOL
    os.remove("finish.csv")


main()
