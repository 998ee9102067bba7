#!/usr/bin/env python3
"""Runs the built program on 300,000 drives of 30 parts each, where failures rise in the last 30,000.

That makes over a thousand lots suspects, and the report is needed within a minute.
"""
import os
import random
import subprocess

DRIVES, RISE = 300_000, 270_000
LOT_SIZES = {f"c{number}": 300 + 150 * number for number in range(10)}

rng = random.Random(1)
with open("rise.csv", "w") as log, open("rise_lots.csv", "w") as lots:
    log.write("time,serial,stage,station,slot,result,failure_code\n")
    lots.write("serial,component,lot\n")
    for drive in range(DRIVES):
        result = "fail" if rng.random() < (0.02 if drive < RISE else 0.15) else "pass"
        log.write(f"2027-01-06 08:00:00,D{drive},final,F{drive % 30},{drive // 30 % 150},{result},\n")
        for component, size in LOT_SIZES.items():
            row = f"D{drive},{component},L{drive // size}"
            lots.write(f"{row}-0\n{row}-1\n{row}-2\n")

command = [os.environ["PROGRAM"], "--stages", "final", "--lots", "rise_lots.csv", "rise.csv"]
report = subprocess.run(command, check=True, stdout=subprocess.PIPE, text=True, timeout=60).stdout

rows = [line.split() for line in report.splitlines()]
suspects = [row[:2] for row in rows if row[2:4] == ["final", "suspect"]]
assert len(suspects) > 1000, report
for component, lot in suspects:
    assert (int(lot[1:-2]) + 1) * LOT_SIZES[component] > RISE, (component, lot)

# A component's three lots always go together, so each suspect is explained by another.
assert [row[3:5] for row in rows if row[:1] == ["Caution:"]] == suspects, report
