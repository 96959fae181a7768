"""Runs the built program, $PROGRAM, on tables that a script has made. A row is a dict by column."""
import csv
import os
import subprocess


def load(path):
    with open(path, newline="") as file:
        return list(csv.DictReader(file))


def save(path, rows):
    rows = iter(rows)
    first = next(rows)
    with open(path, "w", newline="") as file:
        writer = csv.DictWriter(file, first.keys())
        writer.writeheader()
        writer.writerow(first)
        writer.writerows(rows)


def chart(readings, tides, sites=None, options="", timeout=None):
    """Returns the SVG that's printed and the report. The run has to succeed."""
    save("readings.csv", readings)
    save("tides.csv", tides)
    command = [os.environ["PROGRAM"], "readings.csv", "--tides", "tides.csv", *options.split()]
    if sites:
        save("sites.csv", sites)
        command += ["--sites", "sites.csv"]
    run = subprocess.run(command, capture_output=True, text=True, timeout=timeout)
    assert run.returncode == 0, f"it exited with {run.returncode}: {run.stderr}"
    return run.stdout, run.stderr
