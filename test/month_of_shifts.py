#!/usr/bin/env python3
"""Runs the built program on a million drives, with a month of shifts and with the most rows."""
import collections
import datetime

from program import LOG_HEADER, rows_under, run_report

DRIVES = 1_000_000
times = [str(datetime.datetime(2027, 1, 1) + datetime.timedelta(hours=hour)) for hour in range(1200)]

# For each column of the trend, how many drives count at each hour, and which way.
servo, final, line = (collections.Counter() for _ in range(3))
with open("month.csv", "w") as log:
    log.write(LOG_HEADER)
    for drive in range(DRIVES):
        hour, slot, is_good = drive * 1100 // DRIVES, drive % 97, drive % 23 != 0
        log.write(f"{times[hour]},D{drive},servo,S1,{slot},{'pass' if is_good else 'fail'},\n")
        if not is_good:
            log.write(f"{times[hour + 9]},D{drive},servo,S2,{slot},pass,\n")
        log.write(f"{times[hour + 40]},D{drive},final,F1,{slot},pass,\n")
        servo[hour, is_good] += 1
        final[hour + 40, True] += 1
        line[hour + 40 if is_good else hour, is_good] += 1


def fraction(column, hours):
    passed, failed = (sum(column[hour, way] for hour in hours) for way in (True, False))
    return f"{passed:,}/{passed + failed:,}"


for start, end, length in [(48, 48 + 31 * 24, 8), (100, 1100, 1)]:
    period = ["--from", times[start], "--to", times[end], "--every", str(length)]
    report = run_report("--stages", "servo,final", "month.csv", *period)

    rows = rows_under(report, "FIRST-ATTEMPT TREND")
    found = [[row[:19]] + [word for word in row.split() if "/" in word] for row in rows]
    assert found == [
        [times[hour]] + [fraction(column, range(hour, hour + length)) for column in (servo, final, line)]
        for hour in range(start, end, length)
    ], report
