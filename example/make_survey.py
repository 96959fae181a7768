"""Prints the readings of a made-up survey, as CSV: make_survey.py [COUNT]

The boat wanders back and forth over a reef slope with three coral heads. It keeps off the reef
crest, misses one patch altogether, and stays out a little past the end of example/tides.csv.
"""
import datetime
import math
import random
import sys

START = datetime.datetime.fromisoformat("2027-01-05T08:30:00+10:00")
SECONDS = 13_000
TRACKS = 22


def depth(x, y):
    """The depth below the datum, x metres east and y metres north of the reef's corner."""
    offshore = 0.75 * (380 - y) + 0.42 * x + 26 * math.sin(x / 52) - 70
    slope = 1 + 22 / (1 + math.exp((150 - offshore) / 58))
    grooves = 0.7 * math.sin((x + 0.5 * y) / 13) * math.exp(-(((offshore - 70) / 55) ** 2))
    heads = [(268, 140, 30, 15.5), (105, 95, 24, 10), (330, 262, 22, 7)]
    return slope + grooves - sum(
        height * math.exp(-((x - hx) ** 2 + (y - hy) ** 2) / radius**2)
        for hx, hy, radius, height in heads
    )


def boat(progress):
    phase = progress * TRACKS * math.pi
    x = 200 - (175 + 18 * math.sin(progress * 11)) * math.asin(0.98 * math.cos(phase)) / 1.37
    tracks_done = (phase + 0.5 * math.sin(2 * phase)) / math.pi
    return x, 20 + 350 * tracks_done / TRACKS + 3.5 * math.sin(x / 23 + progress * 40)


def main(count):
    noise = random.Random(1)
    print("time,latitude,longitude,depth")
    for i in range(count):
        x, y = boat(i / count)
        if depth(x, y) < 2.2 or math.hypot((x - 178) / 1.3, y - 205) < 30:
            continue
        seconds = SECONDS * i / count
        tide = 1.5 - math.cos(math.pi * (seconds + 9000) / 22_320)
        time = (START + datetime.timedelta(seconds=seconds)).isoformat(timespec="seconds")
        latitude = -16.765 + (y + noise.gauss(0, 0.3)) / 110_667
        longitude = 146.262 + (x + noise.gauss(0, 0.3)) / 106_618
        print(f"{time},{latitude:.7f},{longitude:.7f},{depth(x, y) + tide + noise.gauss(0, 0.05):.2f}")


main(int(sys.argv[1]) if len(sys.argv) > 1 else 2500)
