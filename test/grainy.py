#!/usr/bin/env python3
# Follows the grainy scan in README.md, and compares its maps with those of the clean block.
import random
from tool import fossil


def spots(block, *options):
    faces = ["top", "bottom", "front", "back", "left", "right"]
    maps = [fossil("depth", block, "-t", "135", "--face", face, "--format", "csv", *options) for face in faces]
    return [float("inf" if spot == "-" else spot) for spot in "".join(maps).replace(",", " ").split()]


fossil("invent", "-o", "clean.txt")
random.seed(1)
with open("grainy.txt", "w") as grainy:
    for row in open("clean.txt"):
        print(*(round(int(reading) + random.gauss(0, 23)) for reading in row.split()), file=grainy)

assert "Kept: 2,066 fragments" in fossil("survey", "grainy.txt", "-t", "135")
assert "Kept: 7 fragments" in fossil("survey", "grainy.txt", "-t", "135", "--smooth", "1")

truth = spots("clean.txt")
over_bone = sum(rock != float("inf") for rock in truth)
for radius, margin, percent in [("1", "0", 32), ("1", "2", 2), ("2", "2", 9)]:
    shown = spots("grainy.txt", "--smooth", radius, "--margin", margin)
    too_deep = sum(depth > rock for depth, rock in zip(shown, truth))
    assert round(100 * too_deep / over_bone) == percent, (radius, margin, too_deep, over_bone)
