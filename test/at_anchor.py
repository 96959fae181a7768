#!/usr/bin/env python3
"""Charts a day at anchor under a site's dot, at ten readings a second.

A shallower head leaves those readings no room for a figure, so each of them tries every place. A
deep figure is nearer than the head's, so each is a shoal too, which the letter has to keep off.
"""
import os
import random
import subprocess

import made_up

COUNT = 864_000
north, east = made_up.degree_lengths(-16.8)
noise = random.Random(1)


def position(x, y):
    return f"{-16.8 + y / north:.7f},{146.2 + x / east:.7f}"


around = [(0, 0, 12), (400, 0, 12), (0, 300, 12), (400, 300, 12), (200, 150, 2), (243, 150, 12)]
swinging = [(noise.uniform(222, 223), noise.uniform(149, 151), noise.uniform(2.6, 5)) for _ in range(COUNT - 1)]
with open("tides.csv", "w") as out:
    out.write("time,height\n")
    out.writelines(f"{made_up.time(60 * hour)},0\n" for hour in range(26))
with open("sites.csv", "w") as out:
    out.write(f"name,latitude,longitude\nMooring,{position(223, 150)}\n")
with open("readings.csv", "w") as out:
    out.write("time,latitude,longitude,depth\n")
    for i, (x, y, depth) in enumerate(around + swinging + [(223, 150, 2.5)]):
        out.write(f"{made_up.time(i / 600)},{position(x, y)},{depth:.2f}\n")

command = [os.environ["PROGRAM"], *"readings.csv --tides tides.csv --sites sites.csv -o chart.svg".split()]
report = subprocess.run(command, capture_output=True, text=True, check=True, timeout=45).stderr
assert f"shallow water at {COUNT:,} readings, the shallowest 2.5 m on line {COUNT + 7}:" in report, report
