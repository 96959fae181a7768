#!/usr/bin/env python3
"""Cleans random logs with $PROGRAM, and compares each with a slow, plain version of README.md's rules."""
import collections
import math
import pathlib
import random
from fractions import Fraction

import made_up
import program
from plain_chart import in_space, position, seconds, tide_at

REASONS = ["no fix", "no bottom", "stray fix", "deep spike", "shallow spike"]
TIDES = made_up.tide_table([(0, "0"), (5, "2.5"), (16, "1")])

Echo = collections.namedtuple("Echo", "line time place depth")


def make_log(noise):
    """A slow boat that crosses its own track, with a bad receiver and a bad sounder."""
    centre = noise.choice([(-16.765, 146.262), (56.4, -5.5), (-16.8, 180), (0, 90), (89, 0)])
    rows, time, x, y = [], -20, 0, 0
    for _ in range(300):
        time += noise.choice([0, 1, 1, 2, 2, 3, 5, 5, 10, 11, -3])
        x, y = 0.98 * x + noise.uniform(-9, 9), 0.98 * y + noise.uniform(-9, 9)
        jump = noise.choice([45, 55, 70, 4000]) if noise.random() < 0.08 else 0
        depth = round(noise.uniform(1, 30)) if noise.random() < 0.3 else 15
        row = made_up.reading(time / 60, made_up.position(centre, x + jump, y), depth)
        if noise.random() < 0.04:
            row["latitude"], row["longitude"] = noise.choice([("0", "-0.0"), ("", "1"), ("1", "181"), ("nan", "1")])
        if noise.random() < 0.04:
            row["depth"] = noise.choice(["0", "", "-1", "9999", "none"])
        rows.append(row)
    return dict(enumerate(rows, 2))


def number(cell):
    try:
        return float(cell)
    except ValueError:
        return math.nan


def with_neighbours(echoes):
    return [
        (before, echo, after)
        for before, echo, after in zip(echoes, echoes[1:], echoes[2:])
        if abs(echo.time - before.time) <= 10 and abs(echo.time - after.time) <= 10
    ]


def apart(a, b):
    return math.dist(a.place, b.place)


def clean(log, draft, max_depth, spike, keep):
    """Returns the reason for each line that's dropped, and the report's lines on them."""
    tides = [(seconds(row), Fraction(row["height"])) for row in TIDES]
    gone, echoes = {}, []
    for line, row in log.items():
        tide = tide_at(seconds(row), tides)
        latitude, longitude = number(row["latitude"]), number(row["longitude"])
        if tide is None:
            gone[line] = "outside tide table"
        elif not (abs(latitude) <= 90 and abs(longitude) <= 180) or latitude == longitude == 0:
            gone[line] = "no fix"
        elif not 0 < number(row["depth"]) <= max_depth:
            gone[line] = "no bottom"
        else:
            out, up, around = in_space(*position(row))
            depth = math.floor(1000 * (Fraction(row["depth"]) + Fraction(draft) - tide))
            echoes.append(Echo(line, seconds(row), (out * math.cos(around), out * math.sin(around), up), depth))

    for before, echo, after in with_neighbours(echoes):
        if min(apart(echo, before), apart(echo, after)) > 50 >= apart(before, after) and echo.line not in keep:
            gone[echo.line] = "stray fix"

    echoes = [echo for echo in echoes if echo.line not in gone]
    for before, echo, after in with_neighbours(echoes):
        if echo.line in keep:
            continue
        if all(echo.depth > other.depth + 1000 * spike for other in (before, after)):
            gone[echo.line] = "deep spike"
        if all(echo.depth < other.depth - 1000 * spike for other in (before, after)) and not any(
            other is not echo and apart(echo, other) <= 5 and other.depth <= echo.depth + 1000 for other in echoes
        ):
            gone[echo.line] = "shallow spike"

    counts = {reason: list(gone.values()).count(reason) for reason in REASONS}
    report = f"Dropped: {sum(counts.values())} ({', '.join(f'{reason} {n}' for reason, n in counts.items())})\n"
    report += f"Kept unchecked, for lack of neighbours: {len(echoes) - len(with_neighbours(echoes))}\n"
    if spikes := [(echo.depth / 1000, echo.line) for echo in echoes if gone.get(echo.line) == "shallow spike"]:
        report += "Shallowest spike dropped: {:g} m, on line {}\n".format(*min(spikes))
    return gone, report


def check(noise):
    log = make_log(noise)
    draft, max_depth, spike = noise.choice(["0", "0.4"]), noise.choice([25, 200]), noise.choice([0.5, 2, 5])
    suspects = [line for line, reason in clean(log, draft, max_depth, spike, [])[0].items() if reason in REASONS[2:]]
    keep = noise.sample(suspects, 3)
    gone, on_cleaning = clean(log, draft, max_depth, spike, keep)

    options = f"--max-depth {max_depth} --spike {spike} --keep {','.join(map(str, keep))} --dropped dropped.csv"
    svg, report = program.chart(log.values(), TIDES, options=f"--draft {draft} --clean {options}")
    listed = "line,reason\n" + "".join(f"{line},{reason}\n" for line, reason in sorted(gone.items()))
    assert pathlib.Path("dropped.csv").read_text() == listed
    assert report.startswith(f"Readings: {len(log)}\n")
    assert f"Z): {list(gone.values()).count('outside tide table')}\n{on_cleaning}Corrected" in report
    assert (">Lone shoals removed<" in svg) == ("shallow spike" in gone.values())

    kept = [row for line, row in log.items() if line not in gone]
    svg_by_hand, report_by_hand = program.chart(kept, TIDES, options=f"--draft {draft}")
    assert svg.split('<g id="legend"')[0] == svg_by_hand.split('<g id="legend"')[0]
    assert report.split("Corrected")[1] == report_by_hand.split("Corrected")[1]
    return gone.values()


seen = {reason for seed in range(60) for reason in check(random.Random(seed))}
assert seen == {"outside tide table", *REASONS}
