#!/usr/bin/env python3
"""Cleans a log of a day at anchor, at ten readings a second: many_spikes.py [COUNT]

Every other reading is a spike. The boat lies at three places just over 5 m apart, each deeper than
the last, so a search that tried the nearby readings in order of time or of depth would take minutes.
"""
import sys

import made_up
import program

count = int(sys.argv[1]) if len(sys.argv) > 1 else 864_000


def sounding(i):
    place = 3 * i // count
    return 0, 5.05 * place, 1 if i == 101 else 4 + 2 * place if i % 2 else 20


readings, tides = made_up.at_anchor((-16.765, 146.262), [sounding(i) for i in range(count)])
_, report = program.chart(readings, tides, options="--clean -o chart.svg", timeout=45)
assert f"stray fix 0, deep spike {count // 2 - 1}, shallow spike 1)" in report, report
assert "Shallowest spike dropped: 1 m, on line 103" in report, report
