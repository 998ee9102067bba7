// What --from, --to and --since keep and leave out.
import random
import server/scenarios { CommandResult, run_command, write_file }
import /src/main { with_tool }
import /src/scopes { Scope }
import /src/times
import ./helpers/busy_floors {
  at_minute, draw_staggered_floor, export, happens, in_full, shuffled_with_repeats,
}
import ./helpers/logs {
  Run, h1_in, h2_held_back_by, h2_in, h2_named, lines_about_f1, log_with_bad_slot, lots_found,
  run_on_three_days, slot_1_needs_retests, two_days,
}
import ./helpers/reports { Export, header }

test "--since leaves out whole drives, so their retests don't become first attempts"
    with scenarios {
  with_tool(() => {
    write_file("new", "{header}2027-01-05 08:00:00,E,servo,S1,2,fail,SRV-SEEK")
    lines = run_command("--stages servo,final --since 2027-01-05T08:00 monday tuesday new").stdout
    expect lines.contains("\n1 drive: 0 passed, 0 scrapped, 1 in progress\n")
    expect lines.contains("\nLeft out: 4 drives that started before 2027-01-05T08:00.\n")
    expect run_command("--stages servo,final --since yesterday monday").exit_code == 2
  })
}

test "--since goes by a drive's reworks and scrap too, and keeps one that's only built"
    with scenarios {
  with_tool(() => {
    write_file("lots", "serial,component,lot\nBUILT,heads,H1\n")
    write_file(
      "log",
      header + """
        2027-01-04 23:59:00,EARLY1,servo,,,rework,
        2027-01-05 08:00:00,EARLY1,servo,S1,1,pass,
        2027-01-04 23:59:00,EARLY2,,,,scrap,
        2027-01-05 00:00:00,ON-TIME1,servo,,,rework,
        2027-01-05 00:00:00,ON-TIME2,,,,scrap,
        """,
    )
    expect run_command("--stages servo --since 2027-01-05T00:00 --lots lots log").stdout
      .contains("\n3 drives: 0 passed, 1 scrapped, 2 in progress\nLeft out: 2 drives ")
  })
}

test "--since doesn't go by a drive's swaps" with scenarios {
  with_tool(() => {
    write_file("lots", "serial,component,lot,swapped_in\nA,heads,H2,2027-01-01 08:00\n")
    expect run_command("--stages servo,final --since 2027-01-04T00:00 --lots lots monday").stdout
      .contains("\nLeft out: 0 drives ")
  })
}

test "--since chooses among the drives that --to keeps" with scenarios {
  with_tool(() => {
    expect run_on_three_days("--to 2027-01-05T14:00 --since 2027-01-06").stdout.contains("""
      0 drives: 0 passed, 0 scrapped, 0 in progress
      Period: to 2027-01-05T14:00.
      Left out: 4 drives that started before 2027-01-06.
      """)
  })
}

test "--to reports the floor as it stood then" with scenarios {
  expected = """
    DRIVE TEST YIELD REPORT
    7 drives: 3 passed, 1 scrapped, 3 in progress
    Period: to 2027-01-06.

    YIELD
    Stage       Drives  First attempt  Passed  Scrapped  In progress   Final
    servo            7     5/7  71.4%       5         1            1   83.3%
    final            3     3/3 100.0%       3         0            0  100.0%
    Whole line       7     3/5  60.0%       3         1            3   75.0%
    Final yield leaves out the drives in progress.

    FAILURE CAUSES AT FIRST ATTEMPT
    Code  Stage  Drives   Share  Passed elsewhere  Failed elsewhere  Scrapped
    SEEK  servo       2  100.0%                 0                 0         1

    SUSPECT SLOTS: their rejects usually pass somewhere else
    None.
    Verdicts: 0 suspect, 0 not suspect, 2 below the minimum sample, 0 without a comparison group.
    Minimum: 5 rejects retested elsewhere, and 30 drives in the stage's other slots.

    SUSPECT LOTS: compared with other lots in the same testers
    None.
    Verdicts: 0 suspect, 0 not suspect, 2 below the minimum sample, 0 without a comparison group.
    Minimum: 30 drives of the lot, and as many of other lots, in testers that ran both.

    RECORDS TO CHECK
    None.

    """
  with_tool(() => {
    expect run_on_three_days("--to 2027-01-06") == CommandResult { stdout: expected }
  })
}

test "a bad row is refused even if it's after --to" with scenarios {
  with_tool(() => {
    write_file("late", "{header}2027-01-09 08:00,A,paint,P1,1,pass,")
    expect run_on_three_days("--to 2027-01-06 late").exit_code == 1
  })
}

// Each row of the log begins with its time, and each of the lots ends with its swap's, if any.
fn Export.rows_where(self, keeps: fn(Moment) -> Bool) -> Export {
  Export {
    log: @log.filter(row => times.parse(row.cut(',').0) is some(time) and keeps(time)),
    lots: @lots.filter(
      row => times.parse(row.cut_last(',').1 else "") is some(time) and keeps(time)
    ),
  }
}

test "a report with --to is the same whatever is logged or swapped from then on" (seed: u32) {
  var rng = random.new(seed)
  start = rng.below(40)
  end = at_minute(start + 1 + rng.below(20))
  scope = Scope {
    start: if happens(edit rng, 70) { at_minute(start) } else { none },
    end,
    since: if happens(edit rng, 30) { at_minute(rng.below(30)) } else { none },
    shift_length: 3m,
  }

  rows = export(draw_staggered_floor(seed))
  earlier = rows.rows_where(time => time < end.moment)
  built = rows.lots.filter(row => row.ends_with(","))

  // Another floor's rows make any kind of history for these drives, and add some new drives.
  later = export(draw_staggered_floor(seed +% 1)).rows_where(time => time >= end.moment)
  added = Export {
    log: shuffled_with_repeats(edit rng, rows.log + later.log),
    lots: shuffled_with_repeats(edit rng, rows.lots + later.lots),
  }

  expect added.report(in_full, scope)
    == Export { log: earlier.log, lots: built + earlier.lots }.report(in_full, scope)
}

test "a report on yesterday leaves out the drives that had finished before it" with scenarios {
  expected = """
    DRIVE TEST YIELD REPORT
    7 drives: 3 passed, 1 scrapped, 3 in progress
    Period: from 2027-01-06 06:00 to 2027-01-07 06:00.
    Left out: 3 drives that finished before 2027-01-06 06:00.

    YIELD
    Stage       Drives  First attempt  Passed  Scrapped  In progress   Final
    servo            4     2/3  66.7%       3         1            0   75.0%
    final            5     2/3  66.7%       3         0            2  100.0%
    Whole line       7     1/3  33.3%       3         1            3   75.0%
    Final yield leaves out the drives in progress.

    FAILURE CAUSES AT FIRST ATTEMPT
    Code  Stage  Drives  Share  Passed elsewhere  Failed elsewhere  Scrapped
    SEEK  servo       1  50.0%                 1                 0         0
    HEAD  final       1  50.0%                 0                 1         0

    SUSPECT SLOTS: their rejects usually pass somewhere else
    None.
    Verdicts: 0 suspect, 0 not suspect, 2 below the minimum sample, 0 without a comparison group.
    Minimum: 5 rejects retested elsewhere, and 30 drives in the stage's other slots.

    SUSPECT LOTS: compared with other lots in the same testers
    None.
    Verdicts: 0 suspect, 0 not suspect, 2 below the minimum sample, 0 without a comparison group.
    Minimum: 30 drives of the lot, and as many of other lots, in testers that ran both.

    RECORDS TO CHECK
    Problem                      For example  Drives
    Tested after being scrapped  J                 1

    """
  with_tool(() => {
    expect run_on_three_days("--from '2027-01-06 06:00' --to '2027-01-07 06:00'")
      == CommandResult { stdout: expected }
  })
}

test "--from counts the drives left out even if there are none, and keeps one that's only built"
    with scenarios {
  with_tool(() => {
    expect run_on_three_days("--from 2027-01-01").stdout.contains("""
      12 drives: 6 passed, 3 scrapped, 3 in progress
      Period: from 2027-01-01.
      Left out: 0 drives that finished before 2027-01-01.
      """)
  })
}

test "--from has to be before --to, however they're written" with scenarios {
  with_tool(() => {
    for end in ["2027-01-05", "2027-01-06", "2027-01-05T17:00:00Z", "2027-01-06T01:00:00+09:00"] {
      ended = run_on_three_days("--from 2027-01-06 --to {end}")
      expect ended.exit_code == 2 and ended.stderr.contains("--from has to be before --to")
    }

    expect run_on_three_days("--from 2027-01-06 --to 2027-01-05T17:00:01Z").stdout
      .contains("\nPeriod: from 2027-01-06 to 2027-01-05T17:00:01Z.\n")
  })
}

test "a period that ends as it starts is refused, even with an offset and no seconds"
    with scenarios {
  with_tool(() => {
    write_file("log", "{header}2027-01-06 08:00,A,final,F1,1,pass,\n")
    ended = run_command("--stages final log --from 2027-01-06 --to 2027-01-05T17:00Z")
    expect ended.exit_code == 2 and ended.stdout == ""
    expect ended.stderr.contains("--from has to be before --to")
  })
}

test "causes, slots and lots go by the period's first attempts, with their retests" with scenarios {
  with_tool(() => {
    mended = Run { ..h1_in("F1"), drives: 12, slot: 1, passes: 12 }
    runs = two_days(Run { ..h2_in("F1"), failures: 12 }) + [mended]
    expect lots_found(runs, "--from 2027-01-06").contains("H2   final  suspect")
    expect run_command("--stages final log --from 2027-01-06").stdout.contains("\nF1       1  ")

    // The mended slot's retests are in this period, but its first attempts aren't.
    later = run_command("--stages final --lots lots log --from 2027-01-06T12:00").stdout
    expect later.contains("\nPeriod: from 2027-01-06T12:00.\n")
    expect later.contains("\nLINK  final      12  100.0%                 0                12  ")
    expect later.contains("somewhere else\nNone.\n")
    expect later.contains("0 below the minimum sample, 1 without a comparison group.\nMinimum: 30")
  })
}

test "a slot that was mended before the period isn't named, and a bad lot in it is" with scenarios {
  with_tool(() => {
    mended = Run { ..h1_in("F1"), day: 5, drives: 12, slot: 1, passes: 12 }
    runs = two_days(Run { ..h2_in("F1"), failures: 12 }) + [mended]
    expect lots_found(runs, "--from 2027-01-06") == h2_named("12/80  15.0%  0/80   0.0%")
    expect run_command("--stages final log --from 2027-01-06").stdout.contains("else\nNone.\n")
    expect run_command("--stages final log").stdout.contains("\nF1       1  ")
  })
}

test "a period that ends before its retests can't name a slot" with scenarios {
  with_tool(() => {
    write_file("log", log_with_bad_slot())
    command = "--stages final log --min-retests 4 --from 2027-01-06T08:00"
    expect lines_about_f1("{command} --to 2027-01-06T09:00") == slot_1_needs_retests
    expect run_command("{command} --to 2027-01-06T09:01").stdout.contains("F1")
  })
}

test "a tester that only ran before the period still makes a stage one of several" with scenarios {
  with_tool(() => {
    runs: List<Run> = [h1_in("F1"), Run { ..h2_in("F1"), waiting: 20 }]
    expect lots_found(runs + [Run { ..h1_in("F2"), day: 5 }], "--from 2027-01-06")
      == h2_held_back_by("F1")
    expect lots_found(runs + [Run { ..h1_in("F2"), day: 8 }], "--from 2027-01-06 --to 2027-01-08")
      == h2_named("20/40  50.0%  0/40   0.0%")
  })
}

test "the records to check are the heading's drives, and those with a log row in the period"
    with scenarios {
  with_tool(() => {
    write_file(
      "log",
      header + """
        2027-01-04 08:00,AGAIN,,,,scrap,
        2027-01-05 08:00,AGAIN,,,,scrap,
        2027-01-07 08:00,AGAIN,,,,scrap,
        2027-01-04 08:00,LATER,,,,scrap,
        2027-01-06 00:00,LATER,,,,scrap,
        2027-01-04 08:00,REWORKED,,,,scrap,
        2027-01-05 00:00,REWORKED,servo,,,rework,
        2027-01-04 08:00,SWAPPED,,,,scrap,
        2027-01-04 08:00,WAITING,servo,,,rework,
        """,
    )
    write_file("lots", "serial,component,lot,swapped_in\nSWAPPED,heads,H2,2027-01-05 08:00")
    expect run_command("--stages servo --lots lots log --from 2027-01-05 --to 2027-01-06").stdout
      .contains("\nNever tested                  AGAIN, REWORKED, WAITING       3\n")
  })
}
