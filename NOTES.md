# Notes

## Open questions
- **Should a slot's pile be tested on its recent first attempts, and not the whole period's?** Today's test
  takes them all, so a long healthy history hides a pile. On a floor that fails 5%, a slot that breaks and
  rejects its last 25 drives is left out if it ran 150 in all. If it ran 550, it isn't, and the new lot is
  named, despite rule 5. The ticket asks for today's test, so that stays. A later `--from` shows the pile.

## Rules that must always hold
1. Every drive counts once, as passed, scrapped or still in progress, unless an option leaves it out.
2. A drive isn't called passed if it was scrapped, or still has a stage to pass, or hasn't passed the last
   stage since its latest swap.
3. A successful retest never improves first-attempt yield.
4. No lot or slot is named as a suspect without the minimum sample and a comparison group.
5. A lot isn't blamed for the testers that it ran on, or for a bad slot's rejects.
6. A slot isn't blamed unless most of its retested rejects passed in another slot with no rework.
7. The order of the rows, or a row that was exported twice, never changes the report.
8. Where a stage has several testers, no lot is a suspect on the strength of one tester's rejects that
   aren't borne out.
9. A lot is a suspect exactly if it passes the minimums, the test for luck and the check of testers as
   usually counted, and also either on only its rejects that failed elsewhere or with every lot's rejects
   all counted.
10. A failed retest never confirms a lot's reject if its slot is left out of the lots' comparison, as
    a suspect or to await retests.
11. Back-to-back periods' first-attempt counts, passed and failed, add up to those of the period that
    spans them, at each stage and for the line.
12. A report with `--to` never changes when valid log rows or swaps from that time on are added.
13. A retest never counts as a first attempt, wherever the period starts.
14. `--by-tester` only adds its section. The rest of the report is the same with or without it.
15. In every row of a stage's yield by tester, *First attempt* and *Other testers* add up to the same
    counts.
16. Every slot that's left out is shown, as a suspect or as needing retests.
17. At each stage, every lot with a first attempt in the period gets a verdict or a "Not judged" line,
    never both.

## Other rules
- Names are compared exactly, apart from spaces around them, so slot `07` isn't slot `7`. Headers and
  results may be in either case.
- A second header inside a file is a bad row, so exports can't be joined with `cat`. A header that has
  one of the program's columns twice is a bad row too.
- A failure with no code is ranked as "(no code)". A pass with a code is a bad row.
- If a pass and a failure at one stage have the same time, the failure is the first attempt, and the pass
  doesn't count. A rework or a swap at the time of an attempt is taken to follow it.
- After a rework, a drive has to pass the stage that it goes back to, and all later ones, again. Its
  first attempts stay as they were.
- Scrap is final. A later pass doesn't count toward final yield, and the drive is listed under "Records
  to check". An attempt after scrap can still be a first attempt or a deciding retest, and a failure
  then undoes that stage's pass.
- A scrapped drive counts as scrapped at each stage that tested it and that it holds no pass for, so
  the stages' scrap counts needn't add up to the line's.
- A drive that's only in the lots file is in progress, whatever `--since` or `--from` says, but `--to`
  ignores it. One that skipped a stage is in progress too.
- A date alone is midnight, Thai time, in `--from`, `--to` and `--since`. In a file it's a bad row.
- With `--from`, only a drive's standings just before the period and at its end decide whether it's left
  out. So one that was reworked in the period and passed again is left out, and a stage's row can count
  a drive that the heading doesn't.
- For "Records to check", any log row in the period brings a drive in, even a second scrap row, and a
  swap doesn't. Its problem may be from before the period.
- The count of drives that started before `--since` leaves out those that `--to` ignores. The count of
  those that finished before `--from` leaves out both.
- Whether a stage has several testers goes by attempts before the period too, but not by the drives that
  `--since` leaves out.
- A trend row's start drops any fraction of a second, but its counts go by the exact time.
- If two testers log a drive's first attempt at a stage with the same time and result, it counts once,
  for the tester that's first by name.
- Causes count first attempts only. The same code at two stages is two causes, and a slot or a lot gets
  a verdict for each stage.
- A slot is judged on the period's first attempts only. So one that only runs retests in the period is
  never named or left out, and its failed retests count against lots.
- A reject that passes in its own slot is no evidence against the slot, and still counts against its lots.
- A reject that can no longer get a deciding retest still counts as awaiting one. So a slot can get a
  "Needs retests" line with none left to run, as it can if they all passed but it can't be named.
- In any comparison group for slots, rejects that weren't retested elsewhere are taken to be good as
  often as the retested ones were, or all to be good if fewer than `--min-retests` were retested.
- A slot that's no worse than the rest of a harsh tester isn't named, unless the rejects of the rest
  usually pass elsewhere too.
- A slot's pile is its rejects that are waiting or passed elsewhere. As a share of all its first attempts
  in the period, it's tested for luck against every reject in the rest of its tester, with no minimum.
- A lot's comparison group is the drives that have a recorded lot of the same component, and none of
  this lot.
- The first attempts in a slot that's left out of the lots' comparison don't count toward bearing out
  its tester.
- A slot is left out of the lots' comparison only at the stages where it's a suspect or awaits retests.
- Suspect slots are ranked by how many rejects passed elsewhere, and then by stage, station and slot.
  Lots go by verdict and by failures above those expected, as an exact fraction, and then by stage,
  component and lot.
- Judging a lot without a tester drops only that tester's first attempts. The retests that it ran for
  others still count, and the same slots are left out.
- In a recount, a tester has failures counted against a lot if that recount gives it any. So with every
  reject counted, a lot is judged again without a tester whose rejects all passed elsewhere.
- If several testers each hold a lot back, the report gives the one with the most failures counted
  against the lot, and then the first by name.
- A held-back line only gives a tester that holds the lot back as usually counted. A lot that fails both
  recounts gets the line about retests, even if it's the check of testers that it fails there.
- "Held back" lines follow the cautions, in the line's order of stages, and then by component and lot.
- A report never shows 0.0% unless it's none, or 100.0% unless it's all.
