#!/usr/bin/env python3
"""Runs the built program on a large factory's day, with and without a bad lot and a bad slot."""
from program import rows_under, run_report
from simulated_floor import write_floor


def suspects(report, title):
    """The first three cells of each row under this title."""
    return [row.split()[:3] for row in rows_under(report, title)]


for drives, healthy in [(300_000, False), (100_000, True)]:
    outcomes = write_floor(drives, seed=1, healthy=healthy)
    report = run_report("--stages", "servo,final", "--lots", "lots.csv", "log.csv")

    counts = ", ".join(f"{count:,} {outcome}" for outcome, count in outcomes.items())
    assert f"\n{drives:,} drives: {counts}\n" in report, report
    assert suspects(report, "SUSPECT SLOTS") == ([] if healthy else [["F1", "3", "final"]]), report
    assert suspects(report, "SUSPECT LOTS") == ([] if healthy else [["heads", "H2", "final"]]), report
