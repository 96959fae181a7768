#!/bin/sh
# Tests the output and exit codes of the built program, $PROGRAM. It runs in an empty folder.
set -eu

# Runs a command, saves what it prints in the files out and err, and checks its exit code.
expect_exit() {
  expected_code=$1
  shift
  code=0
  "$@" > out 2> err || code=$?
  if [ "$code" != "$expected_code" ]; then
    echo "$*: expected exit code $expected_code, but got $code: $(cat err)"
    exit 1
  fi
}

expect_text() {
  grep -qF -- "$2" "$1" || { echo "expected '$2' in $1, but got: $(cat "$1")"; exit 1; }
}

printf 'time,height\n2027-01-05T08:00:00Z,1\n2027-01-05T10:00:00Z,2\n' > tides.csv
printf 'time,latitude,longitude,depth\n2027-01-05T09:00:00Z,-16.8,146.2,6\n' > readings.csv
expect_exit 0 "$PROGRAM" readings.csv --tides tides.csv
expect_text err 'Corrected: 1, from 4.5 to 4.5 m deep'

expect_exit 2 "$PROGRAM" missing.csv --tides tides.csv
expect_text err 'no such file or folder'

expect_exit 0 "$PROGRAM" --help
expect_text out usage
expect_text out --short-legend

# The list of dropped lines can't share the chart's file, under any name.
clean() { "$PROGRAM" readings.csv --tides tides.csv --clean "$@"; }
expect_exit 2 clean --dropped /dev/stdout
expect_exit 2 clean --dropped out
ln -s chart.svg link
expect_exit 2 clean -o chart.svg --dropped link
expect_text err 'would overwrite the chart'
expect_exit 0 clean -o chart.svg --dropped /dev/stdout
expect_text out 'line,reason'
expect_exit 2 clean -o chart.svg --dropped link
expect_text chart.svg '</svg>'
