#!/usr/bin/env python3
"""Runs the built program on a large factory's day, with and without a bad lot and a bad slot."""
import os
import subprocess
import sys

sys.dont_write_bytecode = True
from simulated_floor import write_floor


def suspects(report, title):
    """The first three cells of each row under this title."""
    section = next(part for part in report.split("\n\n") if part.startswith(title))
    rows = section.split("\nVerdicts")[0].splitlines()[2:]
    return [row.split()[:3] for row in rows]


for drives, healthy in [(300_000, False), (100_000, True)]:
    outcomes = write_floor(drives, seed=1, healthy=healthy)
    command = [os.environ["PROGRAM"], "--stages", "servo,final", "--lots", "lots.csv", "log.csv"]
    report = subprocess.run(command, check=True, stdout=subprocess.PIPE, text=True).stdout

    counts = ", ".join(f"{count:,} {outcome}" for outcome, count in outcomes.items())
    assert f"\n{drives:,} drives: {counts}\n" in report, report
    assert suspects(report, "SUSPECT SLOTS") == ([] if healthy else [["F1", "3", "final"]]), report
    assert suspects(report, "SUSPECT LOTS") == ([] if healthy else [["heads", "H2", "final"]]), report
