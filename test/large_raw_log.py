#!/usr/bin/env python3
"""Cleans a log of a day at anchor, at ten readings a second: large_raw_log.py [COUNT]

Every other reading is a spike. The boat lies at three places just over 5 m apart, each deeper than
the last, so a search that tried the nearby readings in order of time or of depth would take minutes.
"""
import os
import subprocess
import sys

import made_up

count = int(sys.argv[1]) if len(sys.argv) > 1 else 864_000
north, _ = made_up.degree_lengths(-16.765)
with open("tides.csv", "w") as out:
    out.write("time,height\n")
    out.writelines(f"{made_up.time(60 * hour)},0\n" for hour in range(count // 36_000 + 2))
with open("readings.csv", "w") as out:
    out.write("time,latitude,longitude,depth\n")
    for i in range(count):
        place = 3 * i // count
        depth = 1 if i == 101 else 4 + 2 * place if i % 2 else 20
        out.write(f"{made_up.time(i / 600)},{-16.765 + 5.05 * place / north:.7f},146.262,{depth}\n")

command = [os.environ["PROGRAM"], *"readings.csv --tides tides.csv --clean -o chart.svg".split()]
report = subprocess.run(command, capture_output=True, text=True, check=True, timeout=45).stderr
assert f"stray fix 0, deep spike {count // 2 - 1}, shallow spike 1)" in report, report
assert "Shallowest spike dropped: 1 m, on line 103" in report, report
