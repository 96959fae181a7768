"""A slow, plain version of what a chart should show, written from README.md and NOTES.md."""
import datetime
import math
from fractions import Fraction


def seconds(row):
    return int(datetime.datetime.fromisoformat(row["time"]).timestamp())


def tide_at(time, tides):
    """Returns the height in metres, or None outside the table."""
    if time in dict(tides):
        return dict(tides)[time]
    for (start, first), (end, second) in zip(tides, tides[1:]):
        if start < time < end and end - start <= 18 * 3600:
            share = Fraction(time - start, end - start)
            if end - start > 3 * 3600:
                twelfths = enumerate([1, 2, 3, 3, 2, 1])
                share = sum(Fraction(n, 12) * min(max(6 * share - sixth, 0), 1) for sixth, n in twelfths)
            return first + (second - first) * share
    return None


def is_guess(time, tides):
    """Whether a time that's inside the table is in a long step that isn't between high and low."""
    turns = {tides[0][0], tides[-1][0]}
    for (start, first), (middle, height), (end, last) in zip(tides, tides[1:], tides[2:]):
        if min(middle - start, end - middle) > 3 * 3600 and not min(first, last) <= height <= max(first, last):
            turns.add(middle)
    return any(
        start < time < end and end - start > 3 * 3600 and not {start, end} <= turns
        for (start, _), (end, _) in zip(tides, tides[1:])
    )


def position(row):
    return float(row["latitude"]), float(row["longitude"])


def in_space(latitude, longitude):
    """Returns metres from the Earth's axis and from the equator's plane, and the longitude."""
    major, minor = 6_378_137, 6_356_752.314_245
    reduced = math.atan(minor / major * math.tan(math.radians(latitude)))
    return major * math.cos(reduced), minor * math.sin(reduced), math.radians(longitude)


class Survey:
    """Points are x and y in whole centimetres, and depths are whole millimetres."""

    def __init__(self, readings, tide_rows, level):
        tides = sorted((seconds(row), Fraction(row["height"])) for row in tide_rows)
        heights = [tide_at(seconds(row), tides) for row in readings]
        kept = [(row, height) for row, height in zip(readings, heights) if height is not None]
        self.lines = [line for line, height in enumerate(heights, 2) if height is not None]
        self.guesses = sum(is_guess(seconds(row), tides) for row, _ in kept)
        latitudes, longitudes = zip(*(position(row) for row, _ in kept))
        west_to_east = sorted(longitudes, key=lambda longitude: (longitude - longitudes[0] + 180) % 360)
        self.centre = sorted(latitudes)[len(kept) // 2], west_to_east[len(kept) // 2]
        self.soundings = [
            (self.point(row), math.floor(1000 * (Fraction(row["depth"]) - height + Fraction(level))))
            for row, height in kept
        ]
        self.depths = dict(sorted(self.soundings, reverse=True))  # The shallowest comes last.
        self.triangles = triangulate(sorted(self.depths))

    def point(self, row):
        (out, up, around), (out0, up0, around0) = in_space(*position(row)), in_space(*self.centre)
        tilt, apart = math.radians(self.centre[0]), around - around0
        north = (up - up0) * math.cos(tilt) - (out * math.cos(apart) - out0) * math.sin(tilt)
        return round(100 * out * math.sin(apart)), round(100 * north)

    def cut(self, triangle, level):
        """Returns the two ends of a contour in a triangle, with the shallows on its left."""
        ends = {}
        for a, b in sides(triangle):
            first, second = self.depths[a], self.depths[b]
            if (first <= level) != (second <= level):
                share = (level - first) / (second - first)
                ends[first <= level] = (a[0] + (b[0] - a[0]) * share, a[1] + (b[1] - a[1]) * share)
        return (ends[True], ends[False]) if ends else None

    def depth_at(self, point, triangle):
        a, b, c = triangle
        weights = turn(b, c, point), turn(c, a, point), turn(a, b, point)
        return sum(w * self.depths[corner] for w, corner in zip(weights, triangle)) / sum(weights)


def turn(a, b, c):
    return (b[0] - a[0]) * (c[1] - a[1]) - (b[1] - a[1]) * (c[0] - a[0])


def sides(triangle):
    return zip(triangle, triangle[1:] + triangle[:1])


def fits(triangle, max_gap):
    return all(math.dist(a, b) <= 100 * max_gap for a, b in sides(triangle))


def triangulate(points):
    """Delaunay by gift wrapping: a side's third corner is the one that sees it at the widest angle."""
    start = points[0], min(points[1:], key=lambda p: math.dist(p, points[0]))
    triangles, done, waiting = [], set(), [start, start[::-1]]
    while waiting:
        a, b = (ax, ay), (bx, by) = waiting.pop()
        if (a, b) in done:
            continue
        cotangents = [
            (((ax - x) * (bx - x) + (ay - y) * (by - y)) / left, (x, y))
            for x, y in points
            if (left := (bx - ax) * (y - ay) - (by - ay) * (x - ax)) > 0
        ]
        if cotangents:
            c = min(cotangents)[1]
            triangles.append((a, b, c))
            done.update(sides((a, b, c)))
            waiting += [(c, b), (a, c)]
    return triangles
