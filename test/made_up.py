"""Makes rows of readings, tides and sites, and whole surveys that are unlike the example."""
import datetime
import functools
import math
import random

START = datetime.datetime.fromisoformat("2027-01-05T06:00:00-05:00")


@functools.cache
def degree_lengths(latitude):
    """A navigator's metres for a degree of latitude and of longitude."""
    angle = math.radians(latitude)
    return (
        111_132.92 - 559.82 * math.cos(2 * angle) + 1.175 * math.cos(4 * angle),
        111_412.84 * math.cos(angle) - 93.5 * math.cos(3 * angle),
    )


def time(minutes):
    return (START + datetime.timedelta(minutes=minutes)).isoformat()


def position(centre, x, y):
    """Returns the columns for a place that's x metres east and y metres north of the centre."""
    north, east = degree_lengths(centre[0])
    longitude = (centre[1] + x / east + 180) % 360 - 180
    return {"latitude": f"{centre[0] + y / north:.7f}", "longitude": f"{longitude:.7f}"}


def reading(minutes, place, depth):
    return {"time": time(minutes), **place, "depth": f"{depth:.2f}"}


def tide_table(heights):
    return [{"time": time(minutes), "height": height} for minutes, height in heights]


def sites(places):
    return [{"name": f"Site {i}", **place} for i, place in enumerate(places)]


def at_anchor(centre, soundings):
    """Returns ten readings a second, and a tide that stays at 0. A sounding is x, y and a depth."""
    readings = (reading(i / 600, position(centre, x, y), depth) for i, (x, y, depth) in enumerate(soundings))
    return readings, tide_table((60 * hour, 0) for hour in range(len(soundings) // 36_000 + 2))


def survey(centre, reach, measured, tides):
    """Returns rows of readings, tides and sites. `measured` takes x and y from -1 to 1."""
    noise = random.Random(1)

    def place(x, y):
        return position(centre, reach * x, reach * y)

    def sounded(x, y, minutes, extra=0):
        return reading(minutes, place(x, y), measured(x, y) + extra)

    # The tide moves steadily as the boat works north, and it misses a round patch and a channel.
    places = [(noise.uniform(-1, 1), noise.uniform(-1, 1)) for _ in range(900)]
    places = [(x, y) for x, y in places if math.hypot(x + 0.3, y - 0.2) > 0.25 and abs(x - 0.6) > 0.12]
    end = max(minutes for minutes, _ in tides)
    readings = [sounded(x, y, round((y + 1) / 2 * (end + 20)) - 10) for x, y in places]

    # Some places are sounded twice, deeper or shallower.
    readings += [sounded(x, y, end // 2, noise.uniform(0, 0.5)) for x, y in places[:8]]
    planned = [(-0.8, -0.7), (0.85, -0.2), (-0.3, 0.2), places[20]]
    return readings, tide_table(tides), sites(place(x, y) for x, y in planned)


def drying_flat():
    """A flat that dries, beside a steep wall. The table has only high and low waters, unsorted."""
    tides = [(745, "3.1"), (0, "3.4"), (370, "0.6")]
    return survey((56.4, -5.5), 120, lambda x, y: 0.2 + 22 / (1 + math.exp(-6 * x - math.sin(3 * y))), tides)


def deep_bank():
    """A bank 8 km wide that lies across 180°, with figures of three, four and five digits."""
    tides = [(0, "-0.3"), (60, "0.1"), (240, "1.2"), (480, "-0.2")]
    return survey((-16.8, 179.99), 4000, lambda x, y: 30 + 600 * (x * x + y * y), tides)


def three_days():
    """A slope whose tide table lacks a few hours of the first day, and all of the second."""
    tides = [(0, "0.5"), (60, "1.0"), (420, "2.2"), (480, "1.8"), (660, "0.7"), (840, "0.4")]
    tides += [(2520, "2.9"), (2890, "0.3"), (3265, "2.7"), (3640, "0.5")]
    return survey((12.1, -68.3), 120, lambda x, y: 16 + 12 * x + 2 * math.sin(4 * y), tides)
