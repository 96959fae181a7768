#!/usr/bin/env python3
"""Charts a day at anchor under a site's dot, at ten readings a second.

A shallower head leaves those readings no room for a figure, so each of them tries every place. A
deep figure is nearer than the head's, so each is a shoal too, which the letter has to keep off.
"""
import random

import made_up
import program

COUNT = 864_000
CENTRE = -16.8, 146.2
noise = random.Random(1)

around = [(0, 0, 12), (400, 0, 12), (0, 300, 12), (400, 300, 12), (200, 150, 2), (243, 150, 12)]
swinging = [(noise.uniform(222, 223), noise.uniform(149, 151), noise.uniform(2.6, 5)) for _ in range(COUNT - 1)]
readings, tides = made_up.at_anchor(CENTRE, around + swinging + [(223, 150, 2.5)])
mooring = made_up.sites([made_up.position(CENTRE, 223, 150)])
_, report = program.chart(readings, tides, mooring, "-o chart.svg", timeout=45)
assert f"shallow water at {COUNT:,} readings, the shallowest 2.5 m on line {COUNT + 7}:" in report, report
