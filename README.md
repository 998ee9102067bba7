# Drive test yield report

This command prints the morning report for a hard drive test line. It reads the testers' logs, and the
lots of components that went into each drive. It tells you the yield at each stage, why drives fail, and
which test slots and component lots look bad.

A bad slot and a bad lot both make drives fail, so it uses retests to tell them apart. A drive that passes
unchanged in another slot points to the slot that failed it. A drive that fails there too points to what's
in the drive.

Start with the example below. The later sections explain [how it decides](#how-it-names-slots-and-lots),
[what's proved and what's only tested](#whats-proved-and-whats-only-tested), and [its limits](#limits).
[The fine print](#the-fine-print) comes last.

## Getting the morning report
Run these two commands in this folder. The first builds the program, and the second reports on a made-up
day of 400 drives, each of which has to pass the stages `servo` and `final`.

    stet build
    tmp/main --stages servo,final --lots sample/lots.csv sample/log.csv

You need four terms to read the report.
- A **tester**, or station, is one test machine. It has many **slots**, and each holds one drive.
- A drive's **first attempt** at a stage is its earliest one there. Any later one is a retest.
- A **reject** is a drive that failed its first attempt at a stage. It may well be a good drive.
- A reject's **deciding retest** is its first one in another slot, with no rework, swap of parts or pass
  before it. The reject has then *passed elsewhere* or *failed elsewhere*. Until then, it's *waiting*.

The second command prints this:

    DRIVE TEST YIELD REPORT
    400 drives: 358 passed, 23 scrapped, 19 in progress

    YIELD
    Stage       Drives   First attempt  Passed  Scrapped  In progress  Final
    servo          393  384/393  97.7%     386         7            0  98.2%
    final          375  331/375  88.3%     358        16            1  95.7%
    Whole line     400  329/382  86.1%     358        23           19  94.0%
    Final yield leaves out the drives in progress.

    FAILURE CAUSES AT FIRST ATTEMPT
    Code            Stage  Drives  Share  Passed elsewhere  Failed elsewhere  Scrapped
    HEAD-AMPLITUDE  final      21  39.6%                 0                20        11
    LINK-TIMEOUT    final      14  26.4%                11                 1         0
    SERVO-SEEK      servo       9  17.0%                 0                 8         7
    MEDIA-DEFECT    final       5   9.4%                 0                 4         3
    READ-ERROR      final       4   7.5%                 1                 3         2

    SUSPECT SLOTS: their rejects usually pass somewhere else
    Station  Slot  Stage      Rejected  Passed elsewhere  False rejects  Other slots
    F1       3     final  14/33  42.4%      11/12  91.7%          33.3%         0.6%
    Verdicts: 1 suspect, 2 not suspect, 13 below the minimum sample, 0 without a comparison group.
    Minimum: 5 rejects retested elsewhere, and 30 drives in the stage's other slots.

    SUSPECT LOTS: compared with other lots in the same testers
    Component  Lot  Stage  Verdict         Failed    Other lots  Expected
    heads      H2   final  suspect  22/116  19.0%  7/226   3.1%       3.6
    Verdicts: 1 suspect, 11 not suspect, 0 below the minimum sample, 0 without a comparison group.
    Minimum: 30 drives of the lot, and as many of other lots, in testers that ran both.
    Left out: 33 first attempts in suspect slots, or in slots whose many rejects need retests.

    RECORDS TO CHECK
    Problem       For example                      Drives
    Never tested  TH0000006, TH0000067, TH0000071       7

**The yield.** *First attempt* is the share of drives that passed first time. For the whole line, it's the
drives that passed every stage first time, out of those and the ones that failed a first attempt. *Final*
is the drives that passed in the end, out of those that passed or were scrapped.

**The slot.** Slot 3 of tester F1 rejected 14 of its 33 drives. Twelve were retested in another slot, and 11
of those passed. So it wrongly rejects a third of its drives, where the stage's other slots wrongly reject
0.6%. Stop loading that slot and have it checked. Retest its remaining rejects in another slot before you
rework or scrap them, since they're probably good.

**The lot.** Outside that slot, 116 drives had heads from lot H2, and 22 failed at final. At the rate of
the other lots in the same testers, 3.6 would have. Put the rest of H2 on hold, and have the heads of its
failed drives examined.

A suspect is a reason to look, and not proof of a fault, so read [the limits](#limits) before you scrap
parts or blame a supplier. "Records to check" lists drives whose records may have a gap or a mistake. They're
still counted.

### Using your own files
You give it a log and, if you want lots judged, a lots file. Both are UTF-8 CSV with a header. The columns
may be in any order, and extra ones are ignored. The log has a row for each attempt, rework or scrap.

    time,serial,stage,station,slot,result,failure_code
    2027-01-06 06:00:00,TH001,servo,S1,4,pass,
    2027-01-06 08:00:00,TH001,final,F1,3,fail,HEAD-AMPLITUDE
    2027-01-06 10:00:00,TH001,servo,,,rework,
    2027-01-06 12:00:00,TH001,servo,S2,1,pass,
    2027-01-06 15:00:00,TH001,,,,scrap,

The `result` is `pass`, `fail`, `rework` or `scrap`, and a rework names the stage that the drive goes back
to. A time with no offset is Thai time.

The lots file has a row for each part that a drive has ever held. The column `swapped_in` is optional. It
gives the time at which a rework replaced all of the drive's parts of that component.

    serial,component,lot,swapped_in
    TH001,heads,H2,
    TH001,media,M1,
    TH001,heads,H3,2027-01-06 10:00:00

### Reporting on yesterday
Give the program the earlier logs too, so that it can tell a retest from a first attempt. Then say when the
day starts and ends. With `--every 8`, the report also has a row for each shift of eight hours.

    tmp/main --stages servo,final --lots sample/lots.csv sample/log.csv \
      --from "2027-01-06 06:00" --to "2027-01-07 06:00" --every 8

### Options
| Option | Meaning |
|-|-|
| `LOG...` | Give one or more logs. They may overlap, and their rows may be in any order. |
| `--stages A,B` | Name the stages that every drive has to pass, in order. This is required. |
| `--lots FILE` | Read the lots in each drive. You may repeat this. |
| `--from TIME` | Count from this time on, while keeping the earlier history. |
| `--to TIME` | Report on the floor as it stood at this time. |
| `--every HOURS` | Add a first-attempt trend, with a row for each shift or day. This needs `--from` and `--to`. |
| `--since TIME` | Keep only the drives that started at this time or later. |
| `--min-drives N` | Set the fewest drives in a suspect lot, and in any comparison group. The default is 30. |
| `--min-retests N` | Set the fewest deciding retests that can name a slot, or speak for other rejects. The default is 5. |
| `--all-lots` | Show every lot's comparison, and not only the suspects'. |
| `--by-tester` | Add each tester's first-attempt yield, beside that of the stage's other testers. |

The program exits with 0 after a report. If a row is bad, it names the row, prints no report and exits
with 1. It exits with 2 for a wrong option or a file that it can't read, and with 3 if it couldn't write
the report.

## How it names slots and lots
Each slot and each lot is judged separately at each stage. To be a suspect, it needs the minimum sample and
a comparison group, and its failures have to be more than luck would explain.

**A slot is a suspect** if most of its retested rejects passed elsewhere, and it has more of those *false
rejects*, as a share of its first attempts, than the stage's other slots do.

**A lot is a suspect** if it fails first attempts more often than the other lots of that component, tester
by tester. A reject that passed elsewhere doesn't count against its lots, but one that's waiting does.

### Slots that are left out
A slot has a **pile** if it has far more rejects than the rest of its tester, counting only those of its
own that are waiting or passed elsewhere. A slot that broke overnight looks like that, before there are
enough retests to name it. So that no lot takes the blame, lots are judged without the suspect slots and
those that have a pile. The report says what that leaves out:

    Needs retests: at final, tester F1 slot 9 rejected 10 of 10.
    Not judged: at final, heads H2 only ran in slots that are left out.

The first line is about a slot that has a pile but isn't a suspect. Retest its waiting rejects elsewhere. If
they pass, it can be named, and if they fail, it comes back into the comparison. The second line is about a
lot that has no verdict at that stage, and needs to be run in other slots.

### Held-back lots
A tester that goes bad as a new lot arrives makes that lot look bad. A tester's rejects of a lot are
**borne out** once enough of them have had their deciding retest in another tester, and most of those failed
again. A lot is held back, and isn't named, if it's only a suspect with a tester whose rejects aren't borne
out. This is the *check of testers*.

    Held back: at final, heads H2 isn't a suspect without tester F1.

To settle it, send F1's rejects of that lot straight to another tester. If enough fail there too, F1 no
longer holds the lot back. If they pass, they stop counting against the lot, and F1 needs a look.

The newest lot also looks worse than older ones, whose false rejects have already been cleared by retests.
If that could be all that's wrong with it, it's held back too. Retest its rejects soon, since it may still
be bad.

    Held back: at final, heads H2 isn't a suspect while its rejects await retests.

### Cautions
A bad lot makes the other lots in the same drives look bad. If another suspect explains a lot's failures,
the lot is still named, but gets a caution. Look at the other lot first.

    Caution: at final, media M2 may only look bad because it shares drives with heads H2.

## What's proved, and what's only tested
A rule that's *proved* has been checked by Stet's prover for every possible history and period. A rule
that's *only tested* has been tried on examples and on generated floors. The proofs begin at the drives'
histories, and end at the counts and verdicts. They don't rule out a crash, or a run that never finishes.

**No proof says that a suspect is really at fault, or that a real fault gets named.** The proofs cover the
counts that the statistics are given, and not what the statistics make of them.

### Proved: passed, scrapped and in progress
With `--from`, these rules leave out the drives that stood passed both just before the period and at its
end, or scrapped at both.
- Every drive counts once on the line, and once at each stage that tested it.
- A drive counts as passed exactly if it was never scrapped, and has a pass at every stage that no failure,
  rework or swap has undone. So it has passed the last stage since its latest swap.
- A drive counts as scrapped exactly if it has a scrap row. It then also counts as scrapped at each stage
  that tested it and where it has no pass that still stands.

### Proved: first attempts and periods
- At a stage, a drive counts in the period of its earliest attempt there. It's a first-attempt pass exactly
  if it passed there before any failure there. So a retest never counts, wherever the period starts.
- On the line, a drive counts in the period of its earliest failed first attempt. If it passed every stage
  first time, it counts in the period of the latest of those passes.
- Adding a retest changes no first-attempt count, unless it's a failure at the same time as the first
  attempt.
- The first-attempt counts of back-to-back periods add up to those of the period that spans them. Each
  row of a trend has the counts of its own period.
- A drive only counts for the tester that ran its first attempt at the stage. A tester has one row if any
  drive counts for it, and otherwise none.
- The testers' counts add up to the stage's. So do *First attempt* and *Other testers*, in every row.
- `--to` keeps just the records from before it, of the drives that had a log row by then. Appending log
  rows or swaps from that time on doesn't change what it keeps.

### Proved: slots and lots
- Both are judged on the period's first attempts, one for each drive at each stage.
- A reject counts as having passed or failed elsewhere exactly if its deciding retest had that result.
- Every slot that ran a first attempt gets a verdict.
- A slot is only a suspect if at least `--min-retests` of its rejects were retested elsewhere, more than
  half of those passed, and the stage's other slots ran at least `--min-drives` first attempts.
- A slot is left out exactly if it's a suspect, or the statistics say that it has a pile. It's then listed
  as a suspect or as needing retests, and never both.
- Lots are judged without the slots that are left out at that stage. Neither a first attempt nor a failed
  retest in one of them counts. Every lot with a first attempt in any other slot gets a verdict.
- At each stage, every lot with a first attempt gets a verdict or is listed as not judged, and never both.
- A lot's *Failed* counts the drives that held it at their first attempt. *Other lots* counts those that
  held only other lots of that component. Both go by the testers that ran both groups, and neither counts
  a reject that passed elsewhere as a failure.
- A lot is only a suspect if it has a failure, and both groups have at least `--min-drives` drives. At a
  stage with several testers, that's still so without any one tester whose rejects aren't borne out.
- A lot is a suspect exactly if it has those minimums, the statistics say that it stands out, and it isn't
  held back in either of the ways that [the fine print](#holding-a-lot-back) gives.

### Only tested
- **Reading the files is only tested.** That includes refusing bad rows and times, gathering rows by serial
  number, and that the order or repetition of rows doesn't matter.
- **So is applying the options:** `--since`, the minimums, where a period and its shifts start and end, and
  that the whole report goes by what `--to` keeps. So it's only tested that later rows never change such a
  report, and that `--by-tester` changes no other section.
- **So are ties.** If two attempts have the same time and result, only tests check which comes first, and so
  which tester and slot get the drive.
- **So are the statistics:** the test for luck, the test for a pile, *Expected*, and how many of the other
  slots' rejects are taken to be good. So it's only tested that a lot isn't blamed for a harsh tester, and
  that a bad slot is ever named.
- **So is the rest of a verdict:** which of the other three verdicts a slot or a lot gets if it isn't a
  suspect, the cautions, and the reason in a held-back line.
- **So is printing:** the percentages, the slots' figures, the lines for what's left out, the causes,
  "Records to check", the layout, the order of rows, and the exit codes.

The tests draw floors with bad slots, testers and lots, reworks, swaps and tied times. They shuffle the rows,
and compare the report with slow, plain models of the rules. The test for luck is checked by brute force, and
one test plants faults in a day of 300,000 drives. On every run, the program also checks that its options
are valid, and that no count of failures or share is above its whole.

## Limits
The program hasn't seen data from a real factory. Check its first reports against what you know of the floor.

### A good slot can be named
- **Luck names a slot in up to about one report in twenty** on a healthy floor, and likewise a lot. Inspect
  a suspect, or see whether it's named again on new drives, before you do anything costly.
- **Retesting only one slot's rejects can get it named,** far more often than that. On simulated healthy
  floors, it happened in about one report in five. Retest the other slots' rejects too.
- **A lot that fails intermittently in one tester gets that tester's slots named,** since its rejects often
  pass elsewhere. The lot itself may not be named. If many slots of one tester are named, see whether their
  rejects share a lot, and run that lot in the other testers too.

### A bad slot or tester can be missed
- **Retesting only some of a slot's rejects can leave it unnamed,** even with more than `--min-retests` of
  them, since only those that have passed count against it. Retest all of the rejects of a slot that gets a
  "Needs retests" line.
- **A period that's shorter than a retest can't name slots,** since a reject and its retest both have to be
  in it. If a retest takes 40 hours, look for bad slots over several days.
- **A whole tester that goes bad may get only one of its slots named, or none.** Use `--by-tester` to see it.

### A good lot can be named
- **A long healthy history can hide a pile,** because the test takes all of a slot's first attempts in the
  period. On a floor that fails 5%, a slot that rejects its last 25 drives is left out if it ran 150 in all,
  and not if it ran 550. Its rejects then count against the newest lot. A later `--from` shows the pile.
- **A tester can go bad partway through a lot.** Its earlier, true rejects then bear out its later, false
  ones. Look at `--by-tester`, and retest the lot's waiting rejects in another tester.
- **A bad slot that only runs retests is never named or left out,** so its failures confirm the rejects that
  it's given. Spread retests over several slots, and run some first attempts in each of them.
- **A bad lot that's held back, or is under the minimum, causes no caution.** A good lot in the same drives
  can then be named with no warning. Settle any held-back lot with retests first. Look in `--all-lots` for a
  small lot that fails often, and lower `--min-drives` to have it judged.
- **A stage with one tester has no check of testers,** so a lot can be named for that tester's fault. Testers
  that go bad together can get one named too, since they bear out each other's rejects. If a lot is named
  just as it arrives, run some drives of an older lot in the same testers.

### A bad lot can be missed
- **A worse lot can hide a bad one,** because it's among the other lots. Of equal lots that fail 2%, 16% and
  40%, only the last is named. Read `--all-lots`, or report again on a copy of the lots file without the
  worse lot's rows.
- **A reject that's reworked first, or passes in its own slot, counts as waiting for good.** Such rejects can
  keep a lot held back, or a slot under "Needs retests", with no retests left to run. Retest rejects in
  another tester before you rework them.

### Some mistakes in the files get no warning
- **A header written as `Swapped In` is ignored,** like any extra column. A replacement lot is then blamed
  for the failures that it mended. Write it as `swapped_in`.
- **A lots file may list only the parts now fitted.** A bad lot whose parts were swapped out then looks good.
  Export the original parts too, and give each replacement its `swapped_in` time.
- **Ditto marks lose rows.** CSV reads everything from one lone `"` to the next as a single cell, even in an
  extra column. Remove the marks, or the column that holds them.
- **A spreadsheet may rewrite long serial numbers as `2.70106E+11`,** which merges many drives into one. Keep
  that column as text, and compare the report's count of drives with the number that you built.
- **A file that's cut short is read as far as it goes,** unless its last row is then a bad one. Lot `M2` may
  even become lot `M`. Let each export finish, and check its count of rows.
- **A log that begins after a drive's failure makes its retest look like a first attempt.** Give each drive's
  whole history, and choose the period with `--from` and `--to`.
- **A tester's wrong clock is believed,** unless it's before 2002 or in the Buddhist Era. That can also make a
  retest look like a first attempt, so keep the testers' clocks in step.
- **A drive that passed its stages out of order still counts as passed.** If the order matters, have the line
  enforce it.

### Very large floors can be slow
A million drives took 5 seconds and 750 MB, with or without a trend or `--by-tester`. A floor-wide rise that
made 1,218 lots suspects, among 300,000 drives of 30 parts each, took 4 seconds and 1.2 GB. Each suspect adds
time, which grows with the drives of the suspects that share its failures, and with the square of a stage's
testers. With no retests at all, a million drives took 9 seconds with 150 suspects and 100 testers, and 55
seconds with 20 suspects and 1,000 testers. If that's too slow, report on a shorter period.

## The fine print
[NOTES.md](NOTES.md) has the rules that must always hold, and the details that aren't here.

### Times and swaps
Seconds are optional in a time, with an offset or without. Years are Western, and Buddhist Era ones are
refused. So is any time before 2002, Thai time, since a clock may have been reset. In an option, a date alone
means midnight, Thai time.

Any swap of parts undoes a pass at the last stage that's no later than the swap. It takes a rework row to
undo the earlier stages.

### Periods
A period includes its start and not its end, and you may omit either.

`--to` ignores log rows and swaps from that time on. It also ignores drives with no earlier log row, even
those that are only in the lots file. Bad rows are still refused.

`--since` then chooses among the drives that remain. It's no way to report on a day, because it only keeps
the drives that started then. If the tests take longer than a day, only the failures will have finished.

`--from` keeps the earlier history, so that a retest is still a retest, and counts as follows.
- *First attempt*, at a stage or for a tester, counts those made in the period. On the whole line, a drive
  counts at its earliest failed first attempt, or else at the latest of its first passes, once it has one at
  every stage.
- The heading and the other yield columns give standings at the period's end. They leave out a drive that
  stood passed both just before the period and at its end, or scrapped at both. A stage's row goes by the
  standing at that stage.
- Causes, slots and lots go by the period's first attempts, with their retests.
- "Records to check" covers the heading's drives, and any with a log row in the period.

`--every` splits the period into at most 1,000 rows of that many whole hours, from its start. The last may
be shorter. Each row has its start in Thai time, and the *First attempt* figures that it would get as a
period.

### Yield by tester
`--by-tester` adds one section, after the yield and any trend. The sample gives this:

    YIELD BY TESTER
    Stage  Station   First attempt   Other testers
    servo  S1       140/144  97.2%  244/249  98.0%
    servo  S2       244/249  98.0%  140/144  97.2%
    final  F1       119/143  83.2%  212/232  91.4%
    final  F2       212/232  91.4%  119/143  83.2%

A drive counts for the tester that ran its first attempt at the stage, so a tester that only ran retests has
no row. *Other testers* adds up the stage's other rows. Within a stage, the lowest yield comes first, by the
exact fraction, and then the first station by name. These are figures and not verdicts, so there's no
minimum sample, and what ran in suspect slots counts too.

### Luck and Expected
The test for luck is Fisher's exact test at 5%, which is shared among all the slots, or all the lots.

*Expected* is how many of a lot's drives would have failed at the other lots' rate in each tester. It ranks
the lots, and decides no verdict. A tester with few drives of other lots can distort it: if the only one
failed, all of this lot's drives there are expected to. So a suspect may fail less than that.

### Leaving a slot out
A slot that isn't a suspect comes back as soon as it has no pile. Rejects that failed elsewhere don't vouch
for the rest, since a slot may catch bad drives and then break.

A failed retest in a slot that's left out says nothing about a lot. Lots are judged as if it hadn't been
logged, so the next retest decides. A pass there still counts. The causes, the slots' verdicts, and which
slots are left out go by every retest.

The "Needs retests" and "Not judged" lines follow the "Left out" line under the lots, and change no counts.
A slot's line gives all of its rejects and first attempts in the period. A lot that isn't judged has no row,
even with `--all-lots`. Each kind of line goes in the order of the stages, and then by its names, so slot
`10` comes before slot `9`.

### Holding a lot back
A tester's rejects of a lot are borne out if, of those whose deciding retest ran in another tester, more than
half failed it. There also have to be `--min-retests` of those, unless they're all of that tester's rejects
of the lot.

The check of testers judges a would-be suspect again without each tester, one at a time, that has failures
counted against it and whose rejects of it aren't borne out. The minimums and the threshold for luck stay the
same, and the lot has to be a suspect every time. There's no such check where one tester ran every attempt at
the stage. That goes by all of the drives that `--to` and `--since` keep, including their retests and their
attempts before `--from`.

A lot that passes that check is then *recounted* in two ways: on only its rejects that failed elsewhere, and
with every lot's rejects all counted. It has to pass the minimums, the test for luck and the check of testers
on one of those, or it's held back while its rejects await retests.

A held-back lot's verdict is "not suspect". It keeps its figures, and neither gets nor causes a caution.

### Choosing a caution
A suspect gets a caution if another suspect at the stage shares a counted failure with it, and explains it.
That means that the lot is no longer beyond luck, once each tester's drives are split into those that hold
the other suspect and those that don't. Of several such suspects, the caution names one that has no caution
itself, if there is one. It then prefers the most shared failures, and then the first by component and lot.

## Working on the program
`stet test` runs the tests. Before a change lands, `stet prove --thorough` and
`stet test --thorough --scripts` both have to pass.

src/main.stet reads the options, src/floor.stet reads the files, and src/scopes.stet chooses the drives.
src/yields.stet counts them, src/suspects.stet takes them through to the verdicts, and src/report.stet lays
out the result. Each claim stands in the function that it's about, with the longer proofs in src/proofs/, and
the terms of the claims about lots in src/specs/.

A module's own tests are beside it. Tests of the whole report are in src/tests/, in a file for each subject,
and what they share is in src/tests/helpers/. The scripts in test/ run the built program, mostly on very
large floors.
