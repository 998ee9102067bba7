# Notes

## Open questions
SPEC.md is a brief, so these were decided here. The owner may want them otherwise.

- **What do the factory's exports look like?** The spec gives no format. The program reads CSV with
  columns of its own, and is told the line's stages on the command line.
- **What is the minimum sample?** It's 30 drives for a lot, 5 rejects retested elsewhere for a slot,
  and 30 drives for either's comparison group. Options change both numbers.
- **Do drives in progress count against final yield?** No. It's passed / (passed + scrapped), and the
  drives in progress are shown beside it. It reads high while many rejects wait for a decision.
- **What does a rework undo?** Its row names the stage that the drive goes back to. The drive has to
  pass that stage and all later ones again. Its first attempts stay as they were.
- **Should a slot be judged on the retests that it runs?** It's judged on first attempts only, since
  drives that have failed before aren't a fair sample. So a slot that only runs retests is never named.

## Rules that must always hold
1. Every drive counts once, as passed, scrapped or still in progress.
2. A drive isn't called passed if it was scrapped, or still has a stage to pass.
3. A successful retest never improves first-attempt yield.
4. No lot or slot is named as a suspect without the minimum sample and a comparison group.
5. A lot isn't blamed for the testers that it ran on, or for a bad slot's rejects.
6. A slot isn't blamed unless most of its retested rejects passed in another slot with no rework.
7. The order of the rows, or a row that was exported twice, never changes the report.
