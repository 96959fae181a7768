#!/usr/bin/env python3
"""Charts several surveys with $PROGRAM, and checks the rules on each SVG itself."""
import collections
import dataclasses
import itertools
import math
import pathlib
import random
import re
import subprocess
import sys
from xml.etree import ElementTree

import made_up
import program
from plain_chart import Survey, fits, position, sides, turn

EXAMPLE = pathlib.Path(__file__).resolve().parent.parent / "example"
SVG = "{http://www.w3.org/2000/svg}"
METRE = 10**8
CENTIMETRE = 10**6


@dataclasses.dataclass
class Options:
    slate: tuple[int, int]
    max_gap: float
    interval: float
    level: str = "0"
    variation: float | None = None
    is_short: bool = False

    def command_line(self):
        words = f"--slate {self.slate[0]}x{self.slate[1]} --max-gap {self.max_gap} --interval {self.interval}"
        words += f" --level {self.level}" if self.level != "0" else ""
        words += f" --variation {self.variation}" if self.variation is not None else ""
        return words + (" --short-legend" if self.is_short else "")

    def step(self):
        """The interval in millimetres."""
        return round(1000 * self.interval)

    def shallows(self):
        return math.ceil(5000 / self.step()) * self.step()

    def datum(self):
        return "Metres below datum" if self.level == "0" else f"Metres at a {self.level} m tide"


class Chart:
    """What the program drew and reported for a survey, beside the plain version of that survey."""

    def __init__(self, tables, options):
        self.readings, tides, self.sites = tables
        self.options = options
        self.svg, self.report = program.chart(*tables, options.command_line())

        self.root = ElementTree.fromstring(self.svg)
        self.part = {element.get("id"): element for element in self.root.iter()}
        self.transform = [float(number) for number in self.part["water"].get("transform")[7:-1].split()]
        self.figures, self.labels = numbers(self.part["figures"]), numbers(self.part["labels"])
        self.dots = [(float(dot.get("cx")), float(dot.get("cy"))) for dot in self.part["sites"].iter(SVG + "circle")]
        self.legend = [text.text for text in self.part["legend"].iter(SVG + "text")]

        self.survey = Survey(self.readings, tides, options.level)
        self.triangles = [triangle for triangle in self.survey.triangles if fits(triangle, options.max_gap)]
        self.soundings = [(x / 100, y / 100, depth / 1000) for (x, y), depth in self.survey.soundings]
        self.placed = [(*self.on_slate(x, y), depth) for x, y, depth in self.soundings]

    def on_slate(self, x, y):
        """Turns metres on the map into millimetres on the slate."""
        across, _, _, down, x0, y0 = self.transform
        return x0 + across * x, y0 + down * y


def exact(number):
    whole, _, fraction = number.partition(".")
    return int(whole + fraction.ljust(8, "0"))


def path_lines(path):
    return [
        [tuple(map(exact, spot.split())) for spot in line.rstrip("Z").split("L")]
        for line in path.get("d").split("M")[1:]
    ]


def check_gaps_and_crossings(lines, soundings, max_gap):
    cells = collections.defaultdict(list)
    for line in lines:
        for a, b in zip(line, line[1:]):
            spans = [sorted((a[i] // (5 * METRE), b[i] // (5 * METRE))) for i in (0, 1)]
            for cell in itertools.product(*(range(low, high + 1) for low, high in spans)):
                cells[cell].append((a, b))

            # No point of a triangle is further from its corners than its longest side over root 3.
            x, y = (a[0] + b[0]) / 2 / METRE, (a[1] + b[1]) / 2 / METRE
            reach = max_gap / math.sqrt(3) + 0.05
            assert any(math.hypot(x - sx, y - sy) <= reach for sx, sy, _ in soundings), "in a gap"
            assert math.dist(a, b) <= max_gap * METRE, "a step is longer than the limit"

    for steps in cells.values():
        for (a, b), (c, d) in itertools.combinations(steps, 2):
            crosses = turn(a, b, c) * turn(a, b, d) < 0 and turn(c, d, a) * turn(c, d, b) < 0
            assert not crosses, f"contours cross near {a}"


def contour_levels(lines, survey, triangles, interval):
    """Pairs off the steps with the plain version's, to a hundred-thousandth of a side."""
    wanted = collections.defaultdict(list)
    for triangle in triangles:
        depths = [survey.depths[corner] for corner in triangle]
        slack = max(math.dist(a, b) for a, b in sides(triangle)) / 100_000
        for level in range(min(depths) // interval * interval, max(depths), interval):
            if ends := survey.cut(triangle, level):
                wanted[ends[0][0] // 100].append((level, ends, slack))

    def level_of(step):
        start, end = ((x / CENTIMETRE, y / CENTIMETRE) for x, y in step)
        for column in (wanted[start[0] // 100 + i] for i in (0, -1, 1)):
            for i, (level, ends, slack) in enumerate(column):
                if math.dist(start, ends[0]) < slack and math.dist(end, ends[1]) < slack:
                    return column.pop(i)[0]
        raise AssertionError(f"no contour belongs at {start}")

    levels = [{level_of(step) for step in zip(line, line[1:])} for line in lines]
    assert all(len(found) == 1 for found in levels), "a contour changes its depth"
    assert not any(wanted.values()), "a piece of a contour is missing"
    return [found.pop() for found in levels]


def touches(step, area):
    (a, b), (left, top, right, bottom) = step, area
    if max(a[0], b[0]) < left or min(a[0], b[0]) > right or max(a[1], b[1]) < top or min(a[1], b[1]) > bottom:
        return False
    turns = [turn(a, b, corner) for corner in itertools.product((left, right), (top, bottom))]
    return min(turns) <= 0 <= max(turns)


def check_labels(labels, contours):
    """Each label is centred on a contour of its depth, and touches no other."""
    steps = [(level, step) for level, line in contours for step in zip(line, line[1:])]
    for depth, area in labels:
        x, y = centre(area)
        for reach in (area, (x - 0.6, y - 0.6, x + 0.6, y + 0.6)):
            found = {level for level, step in steps if touches(step, reach)}
            assert found == {round(1000 * depth)}, f"the label {depth} is on the contours {found}"


def winding(point, outlines):
    """Counts the times that the outlines go around a point. SVG fills it unless that's 0."""
    spot = (point[0] * CENTIMETRE, point[1] * CENTIMETRE)
    return sum(
        (1 if a[1] < b[1] else -1)
        for line in outlines
        for a, b in zip(line, line[1:] + line[:1])
        if (a[1] <= spot[1]) != (b[1] <= spot[1]) and (turn(a, b, spot) > 0) == (a[1] < b[1])
    )


def check_stipple(part, survey, triangles, shallows):
    # Nothing else in the water is filled, and the denser dots are drawn last.
    assert part["water"].get("fill") == "none"
    filled = [(path.get("id"), path.get("fill")) for path in part["water"].iter(SVG + "path") if path.get("fill")]
    assert filled == [("surveyed", "url(#sparse)"), ("shallows", "url(#dense)")]
    assert float(part["dense"].get("width")) < float(part["sparse"].get("width"))

    surveyed, shallow = path_lines(part["surveyed"]), path_lines(part["shallows"])
    assert path_lines(part["limit"]) == surveyed
    every_side = {side for triangle in triangles for side in sides(triangle)}
    drawn = [[(x / CENTIMETRE, y / CENTIMETRE) for x, y in line] for line in surveyed]
    assert sorted(side for line in drawn for side in zip(line, line[1:])) == sorted(
        (a, b) for a, b in every_side if (b, a) not in every_side
    ), "the limit of the survey is in the wrong place"

    # Try a point in each gap, and in a sample of the surveyed triangles.
    noise = random.Random(1)
    gaps = set(survey.triangles) - set(triangles)
    assert gaps, "this survey has no gap to try"
    for triangle in sorted(gaps) + noise.sample(triangles, min(len(triangles), 600)):
        weights = [noise.uniform(0.05, 1) for _ in triangle]
        point = [sum(w * corner[i] for w, corner in zip(weights, triangle)) / sum(weights) for i in (0, 1)]
        is_surveyed = triangle not in gaps
        is_shallow = is_surveyed and survey.depth_at(point, triangle) <= shallows
        assert winding(point, surveyed) == is_surveyed, f"the sparse dots are wrong at {point}"
        assert winding(point, shallow) == is_shallow, f"the dense dots are wrong at {point}"


def centre(area):
    return (area[0] + area[2]) / 2, (area[1] + area[3]) / 2


def numbers(group):
    """Returns each number in a group, and the box behind it, which has room for it in Helvetica."""
    found = []
    for text, rect in zip(group.iter(SVG + "text"), group.iter(SVG + "rect"), strict=True):
        x, baseline, size = (float(text.get(name)) for name in ("x", "y", "font-size"))
        half = size * sum({".": 0.278, "-": 0.333}.get(char, 0.556) for char in text.text) / 2
        left, top, right, bottom = box(rect)
        assert left <= x - half and x + half <= right and top <= baseline - 0.72 * size and baseline <= bottom
        found.append((float(text.text), box(rect)))
    assert group.get("text-anchor") == "middle"
    return found


def box(rect):
    x, y, width, height = (float(rect.get(name, 0)) for name in ("x", "y", "width", "height"))
    return x, y, x + width, y + height


def check_figures(figures, placed):
    for depth, (left, top, right, bottom) in figures:
        under = [d for x, y, d in placed if left + 0.05 < x < right - 0.05 and top + 0.05 < y < bottom - 0.05]
        assert all(depth <= d + 1e-9 for d in under), f"the figure {depth} hides shallower water"
        near = [d for x, y, d in placed if left - 6 < x < right + 6 and top - 6 < y < bottom + 6]
        assert any(0 <= d - depth + 1e-9 < 0.1 for d in near), f"no reading gave the figure {depth}"

    # Figures are 7 mm apart, and one that's on a site's dot is moved off it.
    for x, y, d in placed:
        assert any(
            depth <= d + 1e-9 and left - 16 < x < right + 16 and top - 13 < y < bottom + 13
            for depth, (left, top, right, bottom) in figures
        ), f"a reading of {d} lost to deeper ones"


def offset(start, end):
    """Returns the metres east and north from one site to another, as a navigator would find them."""
    (from_latitude, from_longitude), (to_latitude, to_longitude) = position(start), position(end)
    north, east = made_up.degree_lengths((from_latitude + to_latitude) / 2)
    return ((to_longitude - from_longitude + 180) % 360 - 180) * east, (to_latitude - from_latitude) * north


def check_dots(chart):
    """Each site's dot is at its place, and a line leads from there to its own letter."""
    places = [chart.on_slate(x / 100, y / 100) for x, y in map(chart.survey.point, chart.sites)]
    shapes = (chart.part["sites"].iter(SVG + name) for name in ("path", "rect", "text"))
    for i, (place, dot, leader, badge, letter) in enumerate(zip(places, chart.dots, *shapes, strict=True)):
        assert math.dist(dot, place) < 0.003, f"site {i} is at {dot}, and not at {place}"
        start, end = ((x / METRE, y / METRE) for x, y in path_lines(leader)[0])
        assert start == dot and math.dist(end, centre(box(badge))) < 0.002
        assert letter.text == chr(ord("A") + i) and abs(float(letter.get("x")) - end[0]) < 0.002


def check_hidden(chart):
    """The report warns of just the shoals that are under a dot or a letter, or in no triangle."""
    corners = {corner for triangle in chart.triangles for corner in triangle}
    badges = [box(rect) for rect in chart.part["sites"].iter(SVG + "rect")]
    hidden = []
    for (point, depth), line, (x, y, _) in zip(chart.survey.soundings, chart.survey.lines, chart.placed, strict=True):
        said, _ = min(chart.figures, key=lambda figure: (math.dist(centre(figure[1]), (x, y)), -figure[0]))
        is_under_dot = any(math.dist(dot, (x, y)) <= 1.3 for dot in chart.dots)
        is_under_letter = any(left <= x <= right and top <= y <= bottom for left, top, right, bottom in badges)
        if round(1000 * said) > depth + 2000 and (is_under_dot or is_under_letter or point not in corners):
            hidden.append((depth, line))
    warned = re.findall(r"hides shallow water at (\S+) readings?, the shallowest (\S+) m on line (\d+):", chart.report)
    wanted = [(f"{len(hidden):,}", f"{depth / 1000:.10g}", str(line)) for depth, line in sorted(hidden)[:1]]
    assert warned == wanted, f"the report warns of {warned}, but the slate hides {wanted}"


def scale_bar(part):
    """Returns the metres for a millimetre, as a diver would read them off the bar."""
    left, _, right, _ = box(part["scale"][0])
    elements = list(part["legend"])
    half, zero, (length,) = elements[elements.index(part["scale"]) + 1 :][:3]
    assert box(half)[0] == left and abs(box(half)[2] - (left + right) / 2) < 0.002
    assert (zero.text, float(zero.get("x"))) == ("0", left) and abs(float(length.get("x")) - right) < 0.002
    number, unit = length.text.split()
    return float(number) * {"m": 1, "km": 1000}[unit] / (right - left)


def check_legs(lines, chart):
    """The slate agrees with the sea, and swimming a bearing for its distance arrives at the site."""
    sites, dots, scale, variation = chart.sites, chart.dots, scale_bar(chart.part), chart.options.variation or 0
    legs = [found.groups() for line in lines if (found := re.fullmatch(r"(.)-(.) +(\d+)° +(\d+)° +(\d+) m", line))]
    pairs = [(ord(start) - ord("A"), ord(end) - ord("A")) for start, end, *_ in legs]
    assert pairs in (list(itertools.combinations(range(len(sites)), 2)), list(itertools.pairwise(range(len(sites)))))
    for (i, j), (*_, out, back, metres) in zip(pairs, legs):
        east, north = offset(sites[i], sites[j])
        length = math.hypot(east, north)
        measured = (dots[j][0] - dots[i][0]) * scale, (dots[i][1] - dots[j][1]) * scale
        assert math.dist(measured, (east, north)) < 0.03 + length / 2000, "the scale bar or north is wrong"
        assert abs(int(metres) - length) < 0.51
        true = math.degrees(math.atan2(east, north))
        for bearing, wanted in ((out, true), (back, true + 180)):
            assert abs((int(bearing) + variation - wanted + 180) % 360 - 180) < 0.52, f"{bearing} misses the site"
    return len(legs)


def check_slate(chart):
    """It's the size that was asked for, in black and white, and nothing on it overlaps or falls off."""
    width, height = chart.options.slate
    assert (chart.root.get("width"), chart.root.get("height")) == (f"{width}mm", f"{height}mm")
    assert set(re.findall(r'(?:fill|stroke)="([^"(]+)', chart.svg)) == {"black", "white", "none", "url"}
    assert "opacity" not in chart.svg
    for left, top, right, bottom in map(box, chart.root.iter(SVG + "rect")):
        assert 0 <= left <= right <= width and 0 <= top <= bottom <= height
    assert all(5 < x < width - 5 and 5 < y < height - 5 for x, y, _ in chart.placed)

    boxes = [box(rect) for name in ("figures", "labels", "sites") for rect in chart.part[name].iter(SVG + "rect")]
    for a, b in itertools.combinations(boxes, 2):
        assert a[2] <= b[0] or b[2] <= a[0] or a[3] <= b[1] or b[3] <= a[1], "two labels overlap"


def check_tides(chart):
    """The report counts the readings that are left out or rest on a guess, and the slate notes a guess."""
    left_out, guesses = len(chart.readings) - len(chart.soundings), chart.survey.guesses
    assert left_out > 0 and f"Z): {left_out}\n" in chart.report
    warned = re.findall(r"the tide is a guess for (\d+) reading", chart.report)
    assert warned == ([str(guesses)] if guesses else [])
    above_note = [above for above, line in itertools.pairwise(chart.legend) if line == "Tide partly guessed"]
    assert above_note == ([chart.options.datum()] if guesses else [])


def check_contours(chart):
    lines = [line for path in chart.part["contours"] for line in path_lines(path)]
    assert len(lines) >= 18 / chart.options.interval
    check_gaps_and_crossings(lines, chart.soundings, chart.options.max_gap)
    step = chart.options.step()
    levels = contour_levels(lines, chart.survey, chart.triangles, step)
    widths = [float(path.get("stroke-width")) for path in chart.part["contours"]]
    assert [width > min(widths) for width in widths] == [level % (5 * step) == 0 for level in levels]
    drawn = [[chart.on_slate(x / METRE, y / METRE) for x, y in line] for line in lines]
    check_labels(chart.labels, list(zip(levels, drawn)))


def check_scale(chart):
    across, skew, slant, down, _, _ = chart.transform
    assert across == -down > 0 == skew == slant
    assert math.isclose(scale_bar(chart.part) * across, 1, rel_tol=1e-4), "the scale bar isn't true"
    assert f"Scale: 1:{round(1000 / across):,}," in chart.report


def check_sites(chart):
    """Each site has its dot and its name, and the report has every leg."""
    check_dots(chart)
    check_legs(chart.legend, chart)
    assert check_legs(chart.report.splitlines(), chart) == math.comb(len(chart.sites), 2)
    for i, site in enumerate(chart.sites):
        assert chart.legend[chart.legend.index(site["name"]) - 1] == chr(ord("A") + i)


def check_legend(chart):
    options, text = chart.options, " ".join(chart.legend)
    variation = options.variation
    north = "True bearings" if variation is None else f"Magnetic, variation {abs(variation)}°{'EW'[variation < 0]}"
    assert north in text and options.datum() in text, text
    key = [
        f"Contours every {options.interval} m",
        f"{options.shallows() / 1000:g} m or less",
        f"(gaps over {options.max_gap} m)",
    ]
    assert all((line in text) != options.is_short for line in key), text


def checked(tables, options, may_lack_labels=False):
    chart = Chart(tables, options)
    check_slate(chart)
    check_scale(chart)
    check_tides(chart)
    check_contours(chart)
    assert may_lack_labels or chart.labels, "no contour has a label"
    check_stipple(chart.part, chart.survey, chart.triangles, options.shallows())
    check_figures(chart.figures, chart.placed)
    check_sites(chart)
    check_hidden(chart)
    check_legend(chart)
    return chart


def depths(found):
    return [depth for depth, _ in found]


with open("example.csv", "w") as out:
    subprocess.run([sys.executable, EXAMPLE / "make_survey.py"], stdout=out, check=True)
example = [program.load(path) for path in ("example.csv", EXAMPLE / "tides.csv", EXAMPLE / "sites.csv")]
checked(example, Options((200, 150), max_gap=35, interval=2))
checked(example, Options((100, 150), max_gap=15, interval=0.5), may_lack_labels=True)

report = checked(example, Options((150, 100), max_gap=30, interval=2, is_short=True)).report
assert "Scale: 1:4,800," in report and "only has room for the leg from each site to the next" in report

flat = checked(made_up.drying_flat(), Options((300, 250), max_gap=25, interval=2, variation=-12.5))
assert min(depths(flat.figures)) < 0 < max(depths(flat.figures)) and min(depths(flat.labels)) <= 0
flat = checked(made_up.drying_flat(), Options((210, 297), max_gap=18.5, interval=3, level="-9.25", variation=7))
assert min(depths(flat.figures)) < -10 and max(depths(flat.figures)) > 10
bank = checked(made_up.deep_bank(), Options((360, 260), max_gap=800, interval=100, level="1.5", variation=12))
assert min(depths(bank.figures)) < 100 and max(depths(bank.figures)) > 1000
checked(made_up.three_days(), Options((300, 250), max_gap=25, interval=2))
checked(made_up.three_days(), Options((120, 180), max_gap=25, interval=2, level="1.5", variation=-12.5, is_short=True))
