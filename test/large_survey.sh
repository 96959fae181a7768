#!/bin/sh
# Charts half a million readings, which is about fourteen hours of an echo sounder at ten a second.
set -eu

example=$(dirname "$0")/../example
python3 "$example/make_survey.py" 500000 > readings.csv
"$PROGRAM" readings.csv --tides "$example/tides.csv" --sites "$example/sites.csv" -o chart.svg 2> report
grep -qx "Readings: $(($(wc -l < readings.csv) - 1))" report
tail -n 1 chart.svg | grep -qx '</svg>'
