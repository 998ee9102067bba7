"""Writes log.csv and lots.csv for a made-up test floor.

    python3 simulated_floor.py DRIVES SEED [healthy]

Unless it's healthy, heads lot H2 fails the final test, and slot 3 of tester F1 rejects good drives.
Either way, tester F2 is harsh, and gets most of media lot M1.
"""
import datetime
import random
import sys

START = datetime.datetime(2027, 1, 6, 6)
CODES = {"servo": ["SERVO-SEEK", "SERVO-SEEK", "NO-SPIN"], "final": ["MEDIA-DEFECT", "READ-ERROR"]}


def write_floor(drives, seed, healthy=False):
    """Returns how many drives passed, were scrapped and are in progress."""
    rng = random.Random(seed)
    testers, slots, lot_count = max(2, drives // 10_000), min(100, drives // 100), max(3, drives // 2000)
    outcomes = {"passed": 0, "scrapped": 0, "in progress": 0}

    def run_drive(serial, time, heads, media):
        def record(*cells):
            nonlocal time
            time += datetime.timedelta(minutes=rng.randrange(60, 180))
            print(time, serial, *cells, sep=",", file=log)

        for stage, codes in CODES.items():
            defect = rng.choice(codes) if rng.random() < 0.02 else ""
            if not healthy and stage == "final" and heads == 2 and rng.random() < 0.15:
                defect = "HEAD-AMPLITUDE"
            for attempt in range(4):
                if rng.random() < 0.03:
                    return "in progress"
                tester = 2 if media == 1 and rng.random() < 0.7 else rng.randint(1, testers)
                station, slot = f"{stage[0].upper()}{tester}", rng.randint(1, slots)
                code = defect
                if not code and station == "F2" and rng.random() < 0.01:
                    code = "READ-ERROR"
                if not healthy and (station, slot) == ("F1", 3) and rng.random() < 0.5:
                    code = "LINK-TIMEOUT"
                record(stage, station, slot, "fail" if code else "pass", code)
                if not code:
                    break
                if attempt == 3 or (attempt == 1 and rng.random() < 0.5):
                    record("", "", "", "scrap", "")
                    return "scrapped"
                if attempt == 1:
                    record(stage, "", "", "rework", "")
                    defect = ""
        return "passed"

    with open("log.csv", "w") as log, open("lots.csv", "w") as lots:
        print("time,serial,stage,station,slot,result,failure_code", file=log)
        print("serial,component,lot", file=lots)
        for number in range(drives):
            serial = f"TH{number:07}"
            heads, media = rng.randint(1, lot_count), rng.randint(1, lot_count)
            print(f"{serial},heads,H{heads}\n{serial},media,M{media}", file=lots)
            built = START + datetime.timedelta(seconds=number * 43_200 // drives)
            outcomes[run_drive(serial, built, heads, media)] += 1
    return outcomes


if __name__ == "__main__":
    write_floor(int(sys.argv[1]), int(sys.argv[2]), healthy="healthy" in sys.argv[3:])
