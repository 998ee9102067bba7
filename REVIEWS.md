# Reviews
Bugs 1, 3, 4 and 5 below have since been fixed, and the report now says which slots and lots it leaves out.
Bugs 2 and 6 are open. NOTES.md asks about what's left of bug 4.

## 2027-01-07, of d2fc1c8
Tried through the built program, with no fault found:
- The spec's 24 examples and the ticket's 8 cases.
- The yield table, the trend and `--by-tester`, against a separate model on 3,000 drawn floors, with
  `--from`, `--to`, `--since`, ties, swaps, reworks, scrap, and shuffled or repeated rows.
- Extreme options, odd times, Thai and control characters in names, each kind of line ending, empty and
  non-UTF-8 files, a link, a pipe, and one file given twice. Nothing panicked.
- A million drives with `--by-tester` and a long trend (4 seconds), and one drive with 60,000 rows.

Simulated floors, healthy and with planted faults, found three bugs. Each is run as
`tmp/main --stages final --lots lots.csv log.csv`. Drives are numbered `i` from 0, `/` rounds down, first
attempts are at 08:00, and retests are at 10:00 that day.

### Bug 1: a good lot loses its caution when a third lot is a suspect too
**Input.** 1,000 drives, in tester `F{i%2}`, slot `i/2%10`. A drive fails if `i < 100 and i%5 < 2`, or if
`i%50 == 49`. Each reject fails again in the other tester's slot 0. The lots are heads H2 if `i < 100`,
else H1; media M2 if `i < 200`, else M1; and pcb P2 if `i < 500`, else P1. So only H2 is bad.

**Right answer.** M2 gets a caution about H2. README.md says that one "follows if another suspect in the
same drives may explain it", and H2 explains M2 wholly: M2's other drives fail 2/100, like the rest of the
floor. Without the pcb rows, the program does print that caution.

**What it did.** M2 has no caution, and the only one points at M2, so the good media lot looks guilty:

    heads      H2   final  suspect  42/100  42.0%  18/900   2.0%       2.0
    media      M2   final  suspect  44/200  22.0%  16/800   2.0%       4.0
    pcb        P2   final  suspect  50/500  10.0%  10/500   2.0%      10.0
    Caution: at final, pcb P2 may only look bad because it shares drives with media M2.

This is common when lots are used one after another. It happened on 99 of 100 simulated floors of 10,000
drives, with four components and one bad heads lot. Of the 325 good lots named, 185 lacked a caution that
they got when only the heads were given beside them.

### Bug 2: retesting one slot's rejects gets it named, on a healthy floor
**Input.** 10,000 drives, in tester `F{i%2}`, slot `i/2%4`, with no lots. All eight slots are alike: 3% of
drives are bad and always fail, and any attempt rejects a good drive 5% of the time. All the rejects of F0
slot 0 are retested in the other tester, and so are 5 others, drawn at random.

**Right answer.** README.md says that "on a healthy floor, up to about one report in twenty still names a
slot". That's about 15 of 300 floors, at most.

**What it did.** It named a slot on 58 of 300 floors, and on 68 of another 300. With every reject retested,
it was 7 and 12. So an engineer who checks a hunch about a slot has it wrongly confirmed one time in five.

For a case with no dice, take one tester whose eight slots each reject 40 of 500 drives. Retest slot 0's 40
in slot 7, where 24 pass, and 5 of slot 1's, where 1 passes. Slot 0 is named, at 4.8% against 1.6%, though
24/40 against 1/5 is well within luck. NOTES.md gives the estimate behind the 1.6%, but not this cost.

### Bug 3: a floor-wide rise in failures takes eight minutes to report
**Input.** 300,000 drives, in tester `F{i%30}`, slot `i/30%150`, with no retests yet. 2% fail at random, and
15% of the last 30,000. Each has 10 components, `c` from 0, with three parts each, `k` from 0, of lot
`L{i/(300+150*c)}-{k}`.

**Right answer.** A report in seconds, on the morning when it's most wanted. The same floor without the rise
takes 3 seconds.

**What it did.** It took 480 seconds, twice, and named 1,218 lots. With a third as many lots, it took 100
seconds. README.md warns that each suspect adds time, but its worst figure is 150 seconds for a million
drives and 1,000 testers.

### For the owner to decide
Each of these was tried. Most are gaps that README.md or NOTES.md names, but each could hurt a user.

A good lot is named, with no caution:
- **A dead slot that only runs retests.** F0 wrongly rejects 33 of H2's 200 drives. They fail again in that
  slot, and then all pass unchanged in F1. Every drive has passed, and H2 is a suspect, despite rule 5.
- **A stage's only tester, or both of its testers, go bad as a new lot arrives.** The lot is named.
- **The bad lot is under the minimum.** All 25 drives with heads H2 fail. Their media lot is named, at
  29/200, and H2 isn't shown.

A fault isn't named:
- **A slot rejects 40 of 40, with no retests yet.** The report says that 40 first attempts are left out, but
  not where, so nobody learns which rejects to retest. A lot that ran only there has no row in `--all-lots`.
- **A bad lot's 50 rejects, all in one tester, are reworked before their retests.** It's held back for good.
- **A period is shorter than a retest.** It names no slot, so a daily report may never name one.

A yield or a lot is wrong, with exit code 0 and nothing under "Records to check":
- **Ditto marks in an extra column.** If two rows have a lone `"` as their note, that's one quoted cell, and
  the rows after the first, up to and including the second, are lost. With A's pass and B's failure marked so,
  and then B's pass, first-attempt yield is 2/2. That's valid CSV, but a warning would help.
- **A tester's clock is a year behind.** Its retest becomes the first attempt.
- **Stages are passed out of order.** A drive that's reworked to servo, passes final, and then passes servo
  counts as passed, though `--stages` says "in order".
- **A file is cut short in its last cell.** Lot `M2` is read as lot `M`.

NOTES.md's open question stands too: `--by-tester` gives F2 no row for retesting F1's reject, though the
ticket's words would.

## 2027-01-07, of 632e0e8
A second review of the same code. Tried through the built program, with no fault found:
- The causes, the suspect slots, each lot's counts and verdict, and the held-back lines, against a separate
  model with exact fractions. It ran on 1,500 drawn floors, with swaps, reworks, `--from` and other minimums.
- A bad row's line number after blank lines and a two-line cell, a full disk, a folder, and each kind of file
  given as the other.
- One lots file of 900,000 rows, given 30 times. The report is the same, in 16 seconds against 0.2.

That model has the program's own rules, so it can't show where they name the wrong culprit. Floors with one
planted fault found three more bugs. They're run and numbered as above, with the same times unless given.

### Bug 4: a slot that breaks after a healthy day gets a good lot named
**Input.** 7,000 drives, in tester `F{i%2}`, slot `i/2%10`. The first 6,000 have heads H1, and the rest have
H2 and run the next day. In both lots, a drive is bad if `i/20%50 == 10`, which is 2%, and fails again in the
other tester's slot 9. The drives from 6,400 on run at 16:00. By then F0 slot 0 has broken, and it rejects
all 30 that it gets. None of those has been retested.

**Right answer.** H2 isn't a suspect. NOTES.md's rule 5 says that a lot isn't blamed for a bad slot's rejects,
and outside that slot the two lots fail exactly alike.

**What it did.** It named H2 with no caution, and left no slot out:

    heads      H2   final  suspect  50/1,000   5.0%  120/6,000   2.0%      20.0

It still does once 5 of the 30 are retested in F1, and all 5 pass. But delete the retests of the 7 bad drives
that the slot caught before it broke, and the slot is left out and H2 is cleared. README.md's "until at least
`--min-retests` of them were retested" can be read to allow this, but no retest of the pile has failed. On 100
simulated one-tester floors, the newest lot was named every time, and never without those earlier retests.

### Bug 5: one failed drive of a good lot clears a bad lot
**Input.** 3,000 drives, in tester `F{i%3}`, slot `n%7`, where `n` is `i/3`. The heads are H2 if the tester is
F2 or `n < 500`, else H1. An H2 drive fails if `n%5 == 0`, and an H1 drive if `n%50 == 0`. Each reject fails
again in the next tester's slot 0. Then add one H1 drive, which fails in F2 slot 0, and again in F0.

**Right answer.** H2 is a suspect, as it is if that drive passes or isn't there. In each of F0 and F1, it fails
100/500 against 10/500, and another tester confirmed every failure. One drive can't outweigh that.

**What it did.** It named no lot, and printed no held-back line, so bad heads stay in use. `--all-lots` gives:

    heads      H2   final  not suspect  400/2,000  20.0%   21/1,001   2.1%    1020.0

On 100 simulated floors of ten testers, seven ran only a lot that fails 10%, against 2%. It was named every
time. With one stray drive of the good lot in each of those seven, it was missed 13 times. A test in
src/lots.tests asks for "not suspect" where a lot fails no more than *Expected*, on a floor of 33 drives.

### Bug 6: a lot that fails intermittently gets healthy slots named, and isn't shown at all
**Input.** 8,000 drives, in tester `F{i%4}`, slot `i/4%10`, where `r` is `i/40`. The heads are H2 if the tester
is F0 and `r < 100`, else H1. An H2 drive fails if `r%5 < 2`, and an H1 drive if `r%50 == 0`. Each reject is
retested in the next tester's slot 0, and passes only if it has H2 and `r >= 40`. So H2 fails 40% of its
attempts wherever they run, and every slot treats H1 alike.

**Right answer.** H2 is a suspect. SPEC.md has retests separate bad lots from bad slots, and within F0, in the
same slots, 160/1,000 of H2's drives failed in two testers, against 20/1,000 of H1's.

**What it did.** It named all ten of F0's slots, and no lot. H2 has no row, even with `--all-lots`. Each slot
meets README.md's rule for a suspect, but the report sends the engineer to mend a sound tester. If H2 runs in
all four testers, it's named and no slot is. On 100 simulated floors where H2 fails 30% of its attempts, slots
were named every time, and 36 reports never mentioned H2.

### For the owner to decide
Each of these was tried, and is new since the last review.

A good lot is named, with no caution:
- **A whole tester goes bad partway through a lot.** In bug 4's floor, let F0 reject 100 of its last 300
  drives, evenly over its slots, in place of the broken slot. H2 is named and isn't held back, since its 10
  ordinary rejects from that morning bear F0 out. That's the rule as given, and the harm that it's meant to stop.
- **The bad lot is held back, and its companion isn't.** Media M2 is named at 82/400, though its drives without
  the bad heads fail 2%, like the rest. The heads only get a held-back line, and cause no caution.
- **The `swapped_in` header is written `Swapped In`.** It's ignored as an extra column, so the replacement lot
  is named, at 80/80, for the failures that it mended.

A fault is called "not suspect":
- **Only some of a slot's rejects are retested.** It rejects 250 of 500, and the other slots 4%, none retested.
  With 30 of its rejects retested, and all 30 passing, it isn't named, though the report gives the minimum as
  5. With 40, it is.
- **A worse lot hides a bad one.** With equal lots at 2%, 16% and 40%, only the last is named.
- **The lots file lists only the parts now in each drive.** If the rejects' heads were swapped, a lot that
  failed 100/500 shows 0/400. Nothing is listed under "Records to check".

Drives are lost without a warning:
- **A spreadsheet rewrites long serial numbers as `2.70106E+11`.** Then 1,000 drives, tested in 1,000 slots in
  17 minutes with 100 failures, are one drive with a yield of 100%. Nothing is listed under "Records to check".
