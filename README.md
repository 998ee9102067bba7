# Drive test yield report

Prints the morning report for a hard drive test line: first-attempt and final yield at each stage,
failure causes in rank order, and the slots and component lots that look bad. It uses retests to tell
the two apart. A drive that passes unchanged in another slot points to the slot, and one that fails
there too points to what's in the drive.

    stet build
    tmp/main --stages servo,final --lots sample/lots.csv sample/log.csv

That prints [sample/report.txt](sample/report.txt), which finds the one bad slot and the one bad lot
in a made-up day of 400 drives.

| Option | Meaning |
|-|-|
| `LOG...` | One or more logs. They may overlap, and rows may be in any order |
| `--stages A,B` | The stages that every drive has to pass, in order. Required |
| `--lots FILE` | The lots in each drive. May be repeated |
| `--from TIME` | Count from this time on, keeping the earlier history |
| `--to TIME` | The floor as it stood at this time |
| `--every HOURS` | Add a first-attempt trend, with a row for each shift or day. Needs `--from` and `--to` |
| `--since TIME` | Only the drives that started then or later, as in `--since "2027-01-06 12:00"` |
| `--min-drives N` | The fewest drives in a suspect lot, and in any comparison group (30) |
| `--min-retests N` | The fewest retests elsewhere that can name a slot, or speak for other rejects (5) |
| `--all-lots` | Show every lot's comparison, and not only the suspects' |
| `--by-tester` | Add each tester's first-attempt yield, beside that of the stage's other testers |

It exits with 0 after a report, 1 for a bad row (which it names, printing no report), 2 for a wrong
option or a file that it can't read, and 3 if it couldn't write the report.

## Reporting on yesterday, or on any period
Give the earlier logs too, and the day's start and end. `--every 8` adds a row for each of its shifts.

    tmp/main --stages servo,final --lots sample/lots.csv sample/log.csv \
      --from "2027-01-06 06:00" --to "2027-01-07 06:00" --every 8

A period includes its start and not its end, and either may be omitted. In these options and `--since`,
a date alone means midnight, Thai time. `--since` is no way to report on a day: it only keeps the drives
that started then, so if the tests take longer than a day, only the failures have finished.

**`--to`** ignores log rows and swaps from that time on, and drives with no earlier log row, even those
only in the lots file. Bad rows are still refused. `--since` then chooses among the drives that remain.

**`--from`** keeps the earlier history, so that a retest is still a retest, but only counts this:
- **First attempt,** at a stage, counts those made in the period. On the whole line, a drive counts at
  its earliest failed first attempt, or else, once it has passed every stage first time, at the latest
  of those passes.
- **The heading and the other yield columns** give standings at the period's end. They leave out a drive
  that stood passed both just before the period and at its end, or scrapped at both. A stage's row goes
  by the standing at that stage.
- **Yield by tester** counts the same first attempts as its stage does.
- **Causes, slots and lots** go by the period's first attempts, with their retests. Whether a stage has
  several testers goes by earlier attempts too.
- **Records to check** covers the heading's drives, and any with a log row in the period.

**A period that's shorter than a retest can't name slots,** since a reject and its retest both have to
be in it. If a retest takes 40 hours, look for bad slots over several days.

**`--every`** splits the period into at most 1,000 rows of that many whole hours, from its start. The
last may be shorter. Each row has its start in Thai time, and the *First attempt* figures that it would
get as a period.

## Input
Both files are UTF-8 CSV with a header. Columns may be in any order, and extra ones are ignored.

    time,serial,stage,station,slot,result,failure_code
    2027-01-06 06:00:00,TH001,servo,S1,4,pass,
    2027-01-06 08:00:00,TH001,final,F1,3,fail,HEAD-AMPLITUDE
    2027-01-06 10:00:00,TH001,servo,,,rework,
    2027-01-06 12:00:00,TH001,servo,S2,1,pass,
    2027-01-06 15:00:00,TH001,,,,scrap,

- `result` is `pass`, `fail`, `rework` or `scrap`. A station is one tester.
- A rework names the stage that the drive goes back to. Any swap of parts undoes a pass at the last
  stage that's no later than the swap. Undoing earlier stages takes a rework row.
- A time with no offset is Thai time. Seconds are optional, with an offset or without. Years are Western,
  and Buddhist Era ones are refused. So is any time before 2002, Thai time, since a clock may have been
  reset. Other wrong times are still believed, so a tester with a wrong clock can make a retest look like
  a first attempt.
- **Give each drive's whole history.** If a log begins after a drive's failure, its retest looks like
  a first attempt. To report on one day, pass the earlier logs too, and use `--from` and `--to`.

The lots have a row for each part. `swapped_in` is optional, and is the time at which a rework
replaced all of the drive's parts of that component.

    serial,component,lot,swapped_in
    TH001,heads,H2,
    TH001,media,M1,
    TH001,heads,H3,2027-01-06 10:00:00

## Reading the report
- **First-attempt yield** goes by each drive's earliest attempt at a stage. For the whole line, it's
  the drives that passed every stage first time, out of those and the ones that failed a first attempt.
- **Final yield** is passed / (passed + scrapped).
- **A suspect slot** has rejects that mostly passed in the next slot that tried them, with no rework
  between. Its *false rejects*, as a share of its first attempts, are also above the rate in the stage's
  *other slots*.
- **A suspect lot** fails first attempts more often than the other lots of that component, tester by
  tester. Rejects that passed elsewhere don't count as failures, and what ran in a suspect slot is left
  out.
- **A caution** follows if any other suspect at the stage shares a counted failure with the lot, and
  explains it. That means that the lot is no longer beyond luck once each tester's drives are split into
  those that hold the other suspect and those that don't. Of several, it names one with no caution itself,
  if there is one, then the one with the most shared failures, and then the first by component and lot.
- ***Expected*** is how many of a lot's drives would have failed at the other lots' rate in each tester.
  It ranks the lots, and decides no verdict. A tester with few drives of other lots can distort it: if the
  only one failed, all of this lot's drives there are expected to. So a suspect may fail less than that.
- **A slot with far more rejects than the rest of its tester is left out too.** Only its rejects that are
  waiting or passed elsewhere make it stand out. It returns once they don't, unless it's a suspect. Failed
  retests don't vouch for the rest, since a slot may catch bad drives and then break. A long healthy
  history can still hide those rejects, and get a good lot named, so try a shorter period with `--from`.
- **A failed retest in a slot that's left out says nothing about a lot,** whether the slot is a suspect
  or its many rejects await retests. Lots are judged as if it hadn't been logged, so the next retest
  decides. A pass there still counts. The causes, the slots, and which slots are left out go by every
  retest.
- A suspect has to be beyond luck, by Fisher's exact test at 5%, shared among all the slots or all the
  lots. So on a healthy floor, up to about one report in twenty still names a slot, and likewise a lot.

### What's left out
These lines follow the "Left out" line under the lots, with or without `--all-lots`. They aren't verdicts,
and change no counts.

    Needs retests: at final, tester F1 slot 9 rejected 10 of 10.
    Not judged: at final, heads H2 only ran in slots that are left out.

- **Needs retests** is a slot that's left out but isn't a suspect, with all of its rejects and first
  attempts in the period. Retest its waiting rejects elsewhere, to get it named or to bring it back.
- **Not judged** is a lot whose first attempts at that stage, in the period, were all in slots that are left
  out, suspect ones included. It has no verdict there, and no row in `--all-lots`.
- Each kind goes in the line's order of stages, and then by its names, so slot `10` comes before slot `9`.

### Yield by tester
A whole tester that goes bad may get only one of its slots named, or none. `--by-tester` shows it, in one
more section after the yield and any trend. The sample gives this:

    YIELD BY TESTER
    Stage  Station   First attempt   Other testers
    servo  S1       140/144  97.2%  244/249  98.0%
    servo  S2       244/249  98.0%  140/144  97.2%
    final  F1       119/143  83.2%  212/232  91.4%
    final  F2       212/232  91.4%  119/143  83.2%

- **A drive counts for the tester that ran its first attempt at the stage.** A retest doesn't count, even
  in a tester that hadn't seen the drive, so a tester that only ran retests has no row.
- *Other testers* adds up the stage's other rows. With *First attempt*, that makes the stage's figure under
  YIELD.
- Within a stage, the lowest yield comes first, by the exact fraction, and then the first station by name.
- These are figures and not verdicts. There's no minimum sample, and what ran in suspect slots counts too.

### Held-back lots
A tester that goes bad as a new lot arrives makes that lot look bad. So a would-be suspect is judged
again without each tester, one at a time, that has failures counted against it and whose rejects of it
aren't *borne out*, with the same minimums and threshold for luck. They're borne out if, of those whose
deciding retest ran in another tester, more than half failed it. There also have to be `--min-retests`
of those, unless they're all of that tester's rejects of the lot. If any of those judgments doesn't find
a suspect, the lot is "not suspect", keeps its figures, and neither gets nor causes a caution:

    Held back: at final, heads H2 isn't a suspect without tester F1.

- **Retests in another tester settle a held-back lot.** If enough of F1's rejects fail there too, F1
  no longer holds the lot back. If they pass, they stop counting against the lot, and F1 needs a look.
  Send them straight there, since a reject's *deciding retest* is its first in another slot, with no
  rework, swap or pass before it.
- **A stage with one tester has no such check.** Where one tester ran every attempt of the drives that
  `--to` and `--since` keep, retests included, a lot can still be named for that tester's fault.
- **Testers that go bad together can still get a lot named,** since only one is left out at a time, and
  they can bear out each other's rejects.

Rejects count against a lot until they pass elsewhere, so the newest lot looks worse than lots whose
false rejects were already cleared. A would-be suspect that no tester holds back is therefore
*recounted* in two ways: on only its rejects that failed elsewhere, and with every lot's rejects all
counted. Unless it passes the minimums, the test for luck and the check of testers on one of those, it's
held back too:

    Held back: at final, heads H2 isn't a suspect while its rejects await retests.

**A mildly bad lot may wait for its retests too,** so retest a held-back lot's rejects soon. Rejects
that can no longer get a deciding retest, because they were reworked first or passed in their own slot,
still count as waiting. They can keep a lot held back, with no retests left to run.

## What's proved, and what's tested
The proofs begin at the drives' histories, and end at the counts and verdicts. They hold for any histories
and any period. They don't rule out a panic, or a run that never finishes.

**No proof says that a suspect is really at fault, or that a real fault gets named.** The proofs cover the
counts that the statistics are given, and not what the statistics make of them.

### Proved: passed, scrapped and in progress
With `--from`, these rules leave out the drives that stood passed both just before the period and at its
end, or scrapped at both.
- Every drive counts once on the line, and once at each stage that tested it.
- A drive counts as passed exactly if it was never scrapped, and has a pass at every stage that no failure,
  rework or swap has undone. So it has passed the last stage since its latest swap. It needn't have passed
  the stages in order.
- A drive counts as scrapped exactly if it has a scrap row. It then also counts as scrapped at each stage
  that tested it and where it has no pass that still stands.

### Proved: first attempts and periods
- At a stage, a drive counts in the period of its earliest attempt there. It's a first-attempt pass exactly
  if it passed there before any failure there. So a retest never counts, wherever the period starts.
- On the line, a drive counts in the period of its earliest failed first attempt. If it passed every stage
  first time, it counts in the period of the latest of those passes.
- Adding a retest changes no first-attempt count, unless it's a failure at the same time as the first
  attempt.
- The first-attempt counts of back-to-back periods add up to those of the period that spans them. Each
  row of a trend has the counts of its own period.
- A drive only counts for the tester that ran its first attempt at the stage. A tester has one row if any
  drive counts for it, and otherwise none.
- The testers' counts add up to the stage's. So do *First attempt* and *Other testers*, in every row.
- `--to` keeps just the records from before it, of the drives that had a log row by then. Appending log
  rows or swaps from that time on doesn't change what it keeps.

### Proved: slots and lots
- Both are judged on the period's first attempts, one for each drive at each stage.
- A reject counts as having passed or failed elsewhere exactly if its deciding retest had that result.
- Every slot that ran a first attempt gets a verdict.
- A slot is only a suspect if at least `--min-retests` of its rejects were retested elsewhere, more than
  half of those passed, and the stage's other slots ran at least `--min-drives` first attempts.
- A slot is left out exactly if it's a suspect, or the statistics say that its rejects stand out in its
  tester. It's then listed as a suspect or as needing retests, and never both.
- Lots are judged without the slots that are left out at that stage. Neither a first attempt nor a failed
  retest in one of them counts. Every lot with a first attempt in any other slot gets a verdict.
- At each stage, every lot with a first attempt gets a verdict or is listed as not judged, and never both.
- A lot's *Failed* counts the drives that held it at their first attempt. *Other lots* counts those that
  held only other lots of that component. Both go by the testers that ran both groups, and neither counts
  a reject that passed elsewhere as a failure.
- A lot is only a suspect if it has a failure, and both groups have at least `--min-drives` drives. At a
  stage with several testers, that's still so without any one tester whose failures aren't borne out.
- A lot is a suspect exactly if it has those minimums, the statistics say that it stands out, and neither
  a tester nor the recounts hold it back, as [Held-back lots](#held-back-lots) describes.

### Only tested
- **Getting to the histories:** reading the files, refusing bad rows and times, gathering rows by serial
  number, and that the order or repetition of rows doesn't matter.
- **Applying the options:** `--since`, reading the minimums, where a period and its shifts start and end,
  and that the whole report goes by what `--to` keeps. So it's only tested that later rows never change
  such a report, and that `--by-tester` changes no other section.
- **Ties:** which of two attempts comes first if they have the same time and result, and so which tester
  and slot get the drive.
- **The statistics:** the test for luck, *Expected*, and how many of the other slots' rejects are taken to
  be good. So it's only tested that a lot isn't blamed for a harsh tester, and that a bad slot is ever
  named. Fisher's test is checked by brute force, and one test plants faults in a day of 300,000 drives.
- **The rest of the verdicts:** whether a slot's rejects stand out in its tester, and so that failed retests
  don't vouch for it. Also which of the other three verdicts a slot or a lot gets if it isn't a suspect,
  the cautions, and a held-back line's reason.
- **Printing:** the percentages, the slots' figures, the lines for what's left out, the ranking of causes,
  "Records to check", the layout, the order of rows, and the exit codes.

[REVIEWS.md](REVIEWS.md) has cases where a healthy floor names a slot far more often than one report in
twenty, and where a lot that fails intermittently gets healthy slots named.

Tests also draw floors with bad slots, testers and lots, reworks, swaps and tied times. They shuffle the
rows, and compare the testers, slots, lots, cautions, held-back lines and what's left out with a plain
model, with and without a period. Other models check a period's yield table, and the ranking of lots.

### Checked at run time
That the options are valid, and that no count of failures or share is above its whole.

### Speed
A million drives took 5 seconds and 750 MB, with or without a month of shifts, a trend of 1,000 rows or
`--by-tester`. A floor-wide rise that made 1,218 lots suspects, among 300,000 drives of 30 parts each,
took 4 seconds and 1.2 GB. Each suspect adds time, which grows with the drives of the suspects that share
its failures, and with the square of a stage's testers. With no retests at all, a million drives took 9
seconds with 150 suspects and 100 testers, and 55 seconds with 20 suspects and 1,000 testers. It hasn't
seen data from a real factory.
