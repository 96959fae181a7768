#!/usr/bin/env python3
"""Charts the example survey with $PROGRAM, and checks the rules on the SVG itself."""
import collections
import csv
import datetime
import itertools
import math
import os
import pathlib
import re
import subprocess
import sys
from xml.etree import ElementTree

EXAMPLE = pathlib.Path(__file__).resolve().parent.parent / "example"
SVG = "{http://www.w3.org/2000/svg}"
METRE = 10**8


def rows(path):
    return list(csv.DictReader(open(path)))


def seconds(row):
    return datetime.datetime.fromisoformat(row["time"]).timestamp()


def corrected(readings):
    """Returns x, y and depth in metres for each reading inside the tide table."""
    tides = [(seconds(row), float(row["height"])) for row in rows(EXAMPLE / "tides.csv")]
    kept = []
    for row in readings:
        for (start, first), (end, second) in zip(tides, tides[1:]):
            if start <= seconds(row) <= end:
                tide = first + (second - first) * (seconds(row) - start) / (end - start)
                kept.append((float(row["longitude"]), float(row["latitude"]), float(row["depth"]) - tide))
                break
    longitude, latitude = (sorted(row[i] for row in kept)[len(kept) // 2] for i in (0, 1))
    return [((x - longitude) * 106_618, (y - latitude) * 110_667, depth) for x, y, depth in kept]


def exact(number):
    whole, _, fraction = number.partition(".")
    return int(whole + fraction.ljust(8, "0"))


def turn(a, b, c):
    return (b[0] - a[0]) * (c[1] - a[1]) - (b[1] - a[1]) * (c[0] - a[0])


def check_contours(lines, soundings, max_gap):
    cells = collections.defaultdict(list)
    for line in lines:
        for a, b in zip(line, line[1:]):
            spans = [sorted((a[i] // (5 * METRE), b[i] // (5 * METRE))) for i in (0, 1)]
            for cell in itertools.product(*(range(low, high + 1) for low, high in spans)):
                cells[cell].append((a, b))

            # No point of a triangle is further from its corners than its longest side over root 3.
            x, y = (a[0] + b[0]) / 2 / METRE, (a[1] + b[1]) / 2 / METRE
            reach = max_gap / math.sqrt(3) + 0.05
            assert any(math.hypot(x - sx, y - sy) <= reach for sx, sy, _ in soundings), "in a gap"
            assert math.dist(a, b) <= max_gap * METRE, "a step is longer than the limit"

    for steps in cells.values():
        for (a, b), (c, d) in itertools.combinations(steps, 2):
            crosses = turn(a, b, c) * turn(a, b, d) < 0 and turn(c, d, a) * turn(c, d, b) < 0
            assert not crosses, f"contours cross near {a}"


def box(rect):
    x, y, width, height = (float(rect.get(name, 0)) for name in ("x", "y", "width", "height"))
    return x, y, x + width, y + height


def check_figures(figures, placed):
    for depth, (left, top, right, bottom) in figures:
        under = [d for x, y, d in placed if left + 0.05 < x < right - 0.05 and top + 0.05 < y < bottom - 0.05]
        assert all(depth <= d + 1e-9 for d in under), f"the figure {depth} hides shallower water"
        near = [d for x, y, d in placed if left - 6 < x < right + 6 and top - 6 < y < bottom + 6]
        assert any(0 <= d - depth + 1e-9 < 0.102 for d in near), f"no reading gave the figure {depth}"

    # Figures are 7 mm apart, and one that's on a site's dot is moved off it.
    for x, y, d in placed:
        assert any(
            depth <= d + 1e-9 and left - 16 < x < right + 16 and top - 13 < y < bottom + 13
            for depth, (left, top, right, bottom) in figures
        ), f"a reading of {d} lost to deeper ones"


def check(readings, width, height, max_gap, interval):
    options = f"--slate {width}x{height} --max-gap {max_gap} --interval {interval}".split()
    files = ["readings.csv", "--tides", EXAMPLE / "tides.csv", "--sites", EXAMPLE / "sites.csv"]
    run = subprocess.run([os.environ["PROGRAM"], *files, *options], capture_output=True, text=True, check=True)
    soundings = corrected(readings)
    assert len(soundings) < len(readings) and f"Z): {len(readings) - len(soundings)}\n" in run.stderr

    root = ElementTree.fromstring(run.stdout)
    part = {element.get("id"): element for element in root.iter()}
    assert (root.get("width"), root.get("height")) == (f"{width}mm", f"{height}mm")
    assert set(re.findall(r'(?:fill|stroke)="([^"(]+)', run.stdout)) == {"black", "white", "none", "url"}
    assert "opacity" not in run.stdout
    for left, top, right, bottom in map(box, root.iter(SVG + "rect")):
        assert 0 <= left <= right <= width and 0 <= top <= bottom <= height

    lines = [
        [tuple(map(exact, spot.split())) for spot in path.get("d")[1:].split("L")]
        for path in part["contours"]
    ]
    assert len(lines) >= 18 / interval
    check_contours(lines, soundings, max_gap)

    across, _, _, down, x0, y0 = map(float, part["water"].get("transform")[7:-1].split())
    placed = [(x0 + across * x, y0 + down * y, depth) for x, y, depth in soundings]
    assert all(5 < x < width - 5 and 5 < y < height - 5 for x, y, _ in placed)
    depths = [float(text.text) for text in part["figures"].iter(SVG + "text")]
    check_figures(list(zip(depths, map(box, part["figures"].iter(SVG + "rect")))), placed)

    boxes = [box(rect) for name in ("figures", "labels", "sites") for rect in part[name].iter(SVG + "rect")]
    for a, b in itertools.combinations(boxes, 2):
        assert a[2] <= b[0] or b[2] <= a[0] or a[3] <= b[1] or b[3] <= a[1], "two labels overlap"


with open("readings.csv", "w") as out:
    subprocess.run([sys.executable, EXAMPLE / "make_survey.py"], stdout=out, check=True)
check(rows("readings.csv"), 200, 150, max_gap=35, interval=2)
check(rows("readings.csv"), 100, 150, max_gap=15, interval=0.5)
