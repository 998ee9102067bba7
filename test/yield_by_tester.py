#!/usr/bin/env python3
"""Runs the built program with --by-tester on a million drives, where F0 rejects a third of its own."""
import collections
import fractions

from program import LOG_HEADER, rows_under, run_report

DRIVES, TESTERS = 1_000_000, 100

passed, tested = collections.Counter(), collections.Counter()
with open("testers.csv", "w") as log:
    log.write(LOG_HEADER)
    for drive in range(DRIVES):
        tester, turn = drive % TESTERS, drive // TESTERS
        station, slot = f"F{tester}", turn % 149
        is_good = turn % (3 if tester == 0 else 50 + tester) != 0
        log.write(f"2027-01-06 06:00:00,D{drive},final,{station},{slot},{'pass' if is_good else 'fail'},\n")
        if not is_good:
            log.write(f"2027-01-06 09:00:00,D{drive},final,F{tester + 1},{slot},pass,\n")
        passed[station] += is_good
        tested[station] += 1

rows = rows_under(run_report("--stages", "final", "testers.csv", "--by-tester"), "YIELD BY TESTER")
found = [[word for word in row.split() if not word.endswith("%")] for row in rows]
ranked = sorted(tested, key=lambda station: (fractions.Fraction(passed[station], tested[station]), station))
all_passed = sum(passed.values())
assert ranked[0] == "F0" and found == [
    [
        "final",
        station,
        f"{passed[station]:,}/{tested[station]:,}",
        f"{all_passed - passed[station]:,}/{DRIVES - tested[station]:,}",
    ]
    for station in ranked
], rows
