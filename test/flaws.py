#!/usr/bin/env python3
# Gives full-sized blocks the flaws that real scans have.
import math, random
from tool import fossil, run

practice = fossil("invent", "--seed", "3")


def practice_plus(extra):
    return "\n".join(
        "".join(
            " ".join(str(int(reading) + round(extra(x, y, z))) for x, reading in enumerate(row.split())) + "\n"
            for y, row in enumerate(rows.splitlines())
        )
        for z, rows in enumerate(practice.split("\n\n"))
    )


def share(amount):
    return min(1, max(0, amount))


def expect_stop(answer, advice):
    assert answer.returncode == 1 and answer.stdout == "" and advice in answer.stderr, answer.stdout + answer.stderr


# A pin through one corner, whose edge fades over one cell.
for lift, options in [(2000, []), (0, ["--air", "none"])]:
    pinned = practice_plus(lambda x, y, z: lift + 2000 * share(3.5 - math.hypot(x - 10 - z / 7, y - 80 + z / 13)))
    for radius in "012":
        expect_stop(run("survey", "-", "--smooth", radius, *options, block=pinned), "give a threshold")

# A hollow over the skull, 6 cells deep, whose edge fades over 3.
hollowed = practice_plus(lambda x, y, z: -100 * share((7.5 - math.dist((x, y, z), (84, 38, 0))) / 3))
for options in [[], ["-t", "140"], ["--smooth", "1"]]:
    expect_stop(run("survey", "-", *options, block=hollowed), "--air=50.")
assert "top 6 cells" in " ".join(fossil("survey", "-", "--air=50", block=hollowed).split())

# Barren stone, which smoothing leaves with just three values.
random.seed(1)
rows = [" ".join("%.2f" % random.gauss(2.65, 0.02) for x in range(100)) + "\n" for row in range(10_000)]
barren = "\n".join("".join(rows[at:at + 100]) for at in range(0, 10_000, 100))
expect_stop(run("survey", "-", "--smooth", "2", block=barren), "give a threshold")
