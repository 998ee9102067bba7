# Notes

## Rules that must always hold
README.md explains the terms, and its limits say when the evidence can still point at the wrong culprit.

1. Every drive counts once, as passed, scrapped or still in progress, unless an option leaves it out.
2. A drive isn't called passed if it was scrapped, or still has a stage to pass, or hasn't passed the last
   stage since its latest swap.
3. A retest never counts as a first attempt, wherever the period starts, so a successful one never
   improves first-attempt yield.
4. No lot or slot is named as a suspect without the minimum sample and a comparison group.
5. A slot isn't blamed unless most of its retested rejects passed in another slot with no rework.
6. A lot isn't blamed for the testers that it ran on, or for a bad slot's rejects. A failed retest in a
   slot that's left out never confirms a lot's reject.
7. A lot is a suspect exactly if it passes the minimums, the test for luck and the check of testers as
   usually counted, and also on one of the two recounts. So where a stage has several testers, no lot is a
   suspect on the strength of one tester's rejects that aren't borne out.
8. Every slot that's left out is shown, as a suspect or as needing retests. At each stage, every lot with
   a first attempt in the period gets a verdict or a "Not judged" line, never both.
9. The order of the rows, or a row that was exported twice, never changes the report.
10. A report with `--to` never changes when valid log rows or swaps from that time on are added.
11. Back-to-back periods' first-attempt counts, passed and failed, add up to those of the period that
    spans them, at each stage and for the line.
12. `--by-tester` only adds its section, in every row of which *First attempt* and *Other testers* add up
    to the stage's counts.

## Other rules
These are the ones that neither SPEC.md nor README.md gives.

### Reading the files
- Names are compared exactly, apart from spaces around them, so slot `07` isn't slot `7`. Headers and
  results may be in either case.
- A second header inside a file is a bad row, so exports can't be joined with `cat`. So is a header that
  has one of the program's columns twice, a pass with a code, or a date with no time of day.

### A drive's history
- If a pass and a failure at one stage have the same time, the failure is the first attempt, and the pass
  doesn't count. If two testers log the first attempt with the same time and result, it counts for the
  one that's first by name. A rework or a swap at the time of an attempt is taken to follow it.
- After a rework, a drive has to pass the stage that it goes back to, and all later ones, again.
- Scrap is final. A later pass doesn't count toward final yield, and the drive is listed under "Records
  to check". An attempt after scrap can still be a first attempt or a deciding retest, and a failure
  then undoes that stage's pass.
- A drive that's only in the lots file is in progress, whatever `--since` or `--from` says.

### Periods
- The count of drives that started before `--since` leaves out those that `--to` ignores. The count of
  those that finished before `--from` leaves out both.
- For "Records to check", even a second scrap row in the period brings a drive in, and a swap doesn't. Its
  problem may be from before the period.
- A trend row's start drops any fraction of a second, but its counts go by the exact time.

### Slots
- A slot whose pile all passed elsewhere, but that can't be named, still gets a "Needs retests" line.
- In any comparison group for slots, rejects that weren't retested elsewhere are taken to be good as
  often as the retested ones were, or all to be good if fewer than `--min-retests` were retested.
- A slot that's no worse than the rest of a harsh tester isn't named, unless the rejects of the rest
  usually pass elsewhere too.
- A pile is tested for luck as a share of all of the slot's first attempts in the period, against every
  reject in the rest of its tester, with no minimum.

### Lots
- Judging a lot without a tester drops only that tester's first attempts. The retests that it ran for
  others still count, and the same slots are left out.
- In a recount, a tester has failures counted against a lot if that recount gives it any. So with every
  reject counted, a lot is judged again without a tester whose rejects all passed elsewhere.
- A held-back line only gives a tester that holds the lot back as usually counted. Of several, it gives the
  one with the most failures counted against the lot, and then the first by name. A lot that fails both
  recounts gets the line about retests, even if it's the check of testers that it fails there.

### Printing
- The same failure code at two stages is two causes. A failure with no code is ranked as "(no code)".
- Suspect slots are ranked by how many rejects passed elsewhere, and then by stage, station and slot.
  Lots go by verdict and by failures above those expected, as an exact fraction, and then by stage,
  component and lot.
- "Held back" lines follow the cautions, in the line's order of stages, and then by component and lot.
- A report never shows 0.0% unless it's none, or 100.0% unless it's all.
