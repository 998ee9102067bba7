#!/usr/bin/env python3
"""Runs the built program on floors where failures rise in the last tenth of the drives.

That makes hundreds of lots suspects. However the drives are built, the report has to come within a
minute, and cost no more than a few reports that name nothing.
"""
import os
import random

from program import LOG_HEADER, run_report

MAX_SLOWDOWN = 10


def write_floor(drives, rise, testers, lot_sizes, parts):
    rng = random.Random(1)
    with open("rise.csv", "w") as log, open("rise_lots.csv", "w") as lots:
        log.write(LOG_HEADER)
        lots.write("serial,component,lot\n")
        for drive in range(drives):
            result = "fail" if rng.random() < (0.02 if drive < rise else 0.15) else "pass"
            place = f"F{drive % testers},{drive // testers % 150}"
            log.write(f"2027-01-06 08:00:00,D{drive},final,{place},{result},\n")
            for component, size in lot_sizes.items():
                row = f"D{drive},{component},L{drive // size}"
                lots.writelines(f"{row}-{part}\n" for part in range(parts))


def timed_report(*options):
    """Returns the words of each line of the report, and the processor's time in seconds."""
    start = os.times().children_user
    report = run_report("--stages", "final", "--lots", "rise_lots.csv", "rise.csv", *options)
    return [line.split() for line in report.splitlines()], os.times().children_user - start


for drives, testers, components, parts in [(40_000, 1, 20, 2), (100_000, 5, 2, 8), (300_000, 30, 10, 3)]:
    rise = drives * 9 // 10
    lot_sizes = {f"c{number}": 300 + 150 * number for number in range(components)}
    write_floor(drives, rise, testers, lot_sizes, parts)
    _, usual_seconds = timed_report("--min-drives", str(drives))
    rows, seconds = timed_report()
    assert seconds <= MAX_SLOWDOWN * usual_seconds, f"{seconds:.1f} seconds, against {usual_seconds:.1f}"

    suspects = [row[:2] for row in rows if row[2:4] == ["final", "suspect"]]
    assert len(suspects) > drives // 300, len(suspects)
    for component, lot in suspects:
        assert (int(lot[1:-2]) + 1) * lot_sizes[component] > rise, (component, lot)

    # A component's lots always go together, so each suspect is explained by another.
    assert [row[3:5] for row in rows if row[:1] == ["Caution:"]] == suspects
