#!/usr/bin/env python3
"""Charts clusters of sites with $PROGRAM. A diver has to be able to follow each letter to its dot."""
import itertools
import math
import random
import re
from xml.etree import ElementTree

import made_up
import program

SVG = "{http://www.w3.org/2000/svg}"
DOT_RADIUS = 1.3
noise = random.Random(1)

CENTRE = 0, 0
TIDES = made_up.tide_table([(0, 0), (120, 0)])
SLOPE = [
    made_up.reading(60, made_up.position(CENTRE, x, y), 2 + x / 15 + y / 40)
    for x, y in itertools.product(range(0, 401, 10), repeat=2)
]


def is_under(place, rect):
    x, y, width, height = (float(rect.get(name)) for name in ("x", "y", "width", "height"))
    return x < place[0] < x + width and y < place[1] < y + height


def unclear_letters(svg):
    """Returns those whose line runs into another dot or letter, a figure or a contour's label."""
    part = {element.get("id"): element for element in ElementTree.fromstring(svg).iter()}
    dots = [(float(dot.get("cx")), float(dot.get("cy"))) for dot in part["sites"].iter(SVG + "circle")]
    rects = [rect for name in ("sites", "figures", "labels") for rect in part[name].iter(SVG + "rect")]
    unclear = set()
    for line, badge, letter in zip(*(part["sites"].iter(SVG + name) for name in ("path", "rect", "text"))):
        x0, y0, x1, y1 = map(float, re.findall(r"[\d.]+", line.get("d")))
        for place in ((x0 + (x1 - x0) * i / 100, y0 + (y1 - y0) * i / 100) for i in range(101)):
            # Where two dots overlap, the line starts in both, and has to lead away from the other.
            enters_dot = any(math.dist(place, dot) < min(DOT_RADIUS, math.dist((x0, y0), dot)) for dot in dots)
            if enters_dot or any(is_under(place, rect) for rect in rects if rect is not badge):
                unclear.add(letter.text)
    return unclear


def cluster(count, spread):
    """Returns the places of that many sites, to a centimetre, in a square that many metres wide."""
    corner = noise.uniform(0, 400 - spread)
    return [tuple(round(corner + noise.uniform(0, spread), 2) for _ in "xy") for _ in range(count)]


def warned_letters(places):
    sites = made_up.sites(made_up.position(CENTRE, x, y) for x, y in places)
    svg, report = program.chart(SLOPE, TIDES, sites)
    warning = re.search(r"^Warning: .* dot .*: ([A-Z, ]+)$", report, re.MULTILINE)
    warned = set(warning[1].split(", ")) if warning else set()
    unwarned = unclear_letters(svg) - warned
    assert not unwarned, f"of the sites at {places}, {sorted(unwarned)} can't be followed, with no warning"
    return warned


# D has no room here. It's 1 m from A, so its line has to lead away from A, and on that side are a
# figure, B's dot and two letters.
HEMMED_IN = [(78.1, 92.49), (86.14, 79.22), (88.84, 69.99), (78.44, 91.6)]
assert warned_letters(HEMMED_IN) == {"D"}

# A warning is no excuse where there's room, as there is in all the other clusters of these sizes.
drawn = [cluster(count, spread) for count, spread in [(2, 1), (2, 15), (4, 30), (8, 100), (15, 400)] * 12]
roomy = [places for places in drawn if places != HEMMED_IN]
assert len(roomy) == 59
for places in roomy:
    assert not warned_letters(places), f"the sites at {places} have room, but got a warning"

crowds = [cluster(count, spread) for count, spread in [(6, 40), (8, 20), (12, 30), (20, 60)] * 6]
warnings = [warned_letters(places) for places in crowds]
assert any(warnings), "no cluster was crowded enough to try the warning"
