#!/usr/bin/env python3
"""Cleans random logs with $PROGRAM, and compares each with a slow, plain version of README.md's rules."""
import collections
import math
import os
import pathlib
import random
import subprocess
from fractions import Fraction

import made_up
from plain_chart import in_space, position, seconds, tide_at

COLUMNS = ["time", "latitude", "longitude", "depth"]
REASONS = ["no fix", "no bottom", "stray fix", "deep spike", "shallow spike"]
TIDES = [{"time": made_up.time(minutes), "height": height} for minutes, height in [(0, "0"), (5, "2.5"), (16, "1")]]

Echo = collections.namedtuple("Echo", "line time place depth")


def make_log(noise):
    """A slow boat that crosses its own track, with a bad receiver and a bad sounder."""
    centre = noise.choice([(-16.765, 146.262), (56.4, -5.5), (-16.8, 180), (0, 90), (89, 0)])
    north, east = made_up.degree_lengths(centre[0])
    rows, time, x, y = [], -20, 0, 0
    for _ in range(300):
        time += noise.choice([0, 1, 1, 2, 2, 3, 5, 5, 10, 11, -3])
        x, y = 0.98 * x + noise.uniform(-9, 9), 0.98 * y + noise.uniform(-9, 9)
        jump = noise.choice([45, 55, 70, 4000]) if noise.random() < 0.08 else 0
        row = {
            "time": made_up.time(time / 60),
            "latitude": f"{centre[0] + y / north:.7f}",
            "longitude": f"{(centre[1] + (x + jump) / east + 180) % 360 - 180:.7f}",
            "depth": f"{noise.uniform(1, 30) if noise.random() < 0.3 else 15:.0f}",
        }
        if noise.random() < 0.04:
            row["latitude"], row["longitude"] = noise.choice([("0", "-0.0"), ("", "1"), ("1", "181"), ("nan", "1")])
        if noise.random() < 0.04:
            row["depth"] = noise.choice(["0", "", "-1", "9999", "none"])
        rows.append(row)
    return dict(enumerate(rows, 2))


def number(cell):
    try:
        return float(cell)
    except ValueError:
        return math.nan


def with_neighbours(echoes):
    return [
        (before, echo, after)
        for before, echo, after in zip(echoes, echoes[1:], echoes[2:])
        if abs(echo.time - before.time) <= 10 and abs(echo.time - after.time) <= 10
    ]


def apart(a, b):
    return math.dist(a.place, b.place)


def clean(log, draft, max_depth, spike, keep):
    """Returns the reason for each line that's dropped, and the report's lines on them."""
    tides = [(seconds(row), Fraction(row["height"])) for row in TIDES]
    gone, echoes = {}, []
    for line, row in log.items():
        tide = tide_at(seconds(row), tides)
        latitude, longitude = number(row["latitude"]), number(row["longitude"])
        if tide is None:
            gone[line] = "outside tide table"
        elif not (abs(latitude) <= 90 and abs(longitude) <= 180) or latitude == longitude == 0:
            gone[line] = "no fix"
        elif not 0 < number(row["depth"]) <= max_depth:
            gone[line] = "no bottom"
        else:
            out, up, around = in_space(*position(row))
            depth = math.floor(1000 * (Fraction(row["depth"]) + Fraction(draft) - tide))
            echoes.append(Echo(line, seconds(row), (out * math.cos(around), out * math.sin(around), up), depth))

    for before, echo, after in with_neighbours(echoes):
        if min(apart(echo, before), apart(echo, after)) > 50 >= apart(before, after) and echo.line not in keep:
            gone[echo.line] = "stray fix"

    echoes = [echo for echo in echoes if echo.line not in gone]
    for before, echo, after in with_neighbours(echoes):
        if echo.line in keep:
            continue
        if all(echo.depth > other.depth + 1000 * spike for other in (before, after)):
            gone[echo.line] = "deep spike"
        if all(echo.depth < other.depth - 1000 * spike for other in (before, after)) and not any(
            other is not echo and apart(echo, other) <= 5 and other.depth <= echo.depth + 1000 for other in echoes
        ):
            gone[echo.line] = "shallow spike"

    counts = {reason: list(gone.values()).count(reason) for reason in REASONS}
    report = f"Dropped: {sum(counts.values())} ({', '.join(f'{reason} {n}' for reason, n in counts.items())})\n"
    report += f"Kept unchecked, for lack of neighbours: {len(echoes) - len(with_neighbours(echoes))}\n"
    if spikes := [(echo.depth / 1000, echo.line) for echo in echoes if gone.get(echo.line) == "shallow spike"]:
        report += "Shallowest spike dropped: {:g} m, on line {}\n".format(*min(spikes))
    return gone, report


def csv_text(rows):
    return "".join(",".join(map(str, row)) + "\n" for row in rows)


def chart(rows, options):
    pathlib.Path("readings.csv").write_text(csv_text([COLUMNS] + [row.values() for row in rows]))
    command = [os.environ["PROGRAM"], "readings.csv", "--tides", "tides.csv", *options.split()]
    return subprocess.run(command, capture_output=True, text=True, check=True)


def check(noise):
    log = make_log(noise)
    draft, max_depth, spike = noise.choice(["0", "0.4"]), noise.choice([25, 200]), noise.choice([0.5, 2, 5])
    suspects = [line for line, reason in clean(log, draft, max_depth, spike, [])[0].items() if reason in REASONS[2:]]
    keep = noise.sample(suspects, 3)
    gone, report = clean(log, draft, max_depth, spike, keep)

    options = f"--max-depth {max_depth} --spike {spike} --keep {','.join(map(str, keep))} --dropped dropped.csv"
    cleaned = chart(log.values(), f"--draft {draft} --clean {options}")
    assert pathlib.Path("dropped.csv").read_text() == csv_text([("line", "reason")] + sorted(gone.items()))
    assert cleaned.stderr.startswith(f"Readings: {len(log)}\n")
    assert f"Z): {list(gone.values()).count('outside tide table')}\n{report}Corrected" in cleaned.stderr
    assert (">Lone shoals removed<" in cleaned.stdout) == ("shallow spike" in gone.values())

    by_hand = chart([row for line, row in log.items() if line not in gone], f"--draft {draft}")
    assert cleaned.stdout.split('<g id="legend"')[0] == by_hand.stdout.split('<g id="legend"')[0]
    assert cleaned.stderr.split("Corrected")[1] == by_hand.stderr.split("Corrected")[1]
    return gone.values()


pathlib.Path("tides.csv").write_text(csv_text([["time", "height"]] + [row.values() for row in TIDES]))
seen = {reason for seed in range(60) for reason in check(random.Random(seed))}
assert seen == {"outside tide table", *REASONS}
