// When the report names a slot, and how it lists the suspects.
import server/scenarios { CommandResult, run_command, write_file }
import /src/main { with_tool }
import /src/report { Request }
import /src/verdicts { Minimums }
import ./helpers/histories { at_final, batch }
import ./helpers/logs {
  Run, h1_in, lines_about_f1, log_with_bad_slot, slot_1_needs_retests, write_runs,
}
import ./helpers/reports { findings_in, header, names_in, report_on, stages }

test "the options set the minimums for naming a slot" with scenarios {
  row = "\nF1       1     final  4/4 100.0%        4/4 100.0%         100.0%         0.0%\n"
  with_tool(() => {
    write_file("log", log_with_bad_slot())
    expect run_command("--stages final log --min-retests 4").stdout.contains(row)
    expect lines_about_f1("--stages final log") == slot_1_needs_retests
    expect lines_about_f1("--stages final log --min-retests 4 --min-drives 41")
      == slot_1_needs_retests
    expect run_command("--stages final log --min-retests 0").exit_code == 2
    expect run_command("--stages final log --min-drives 0").exit_code == 2
  })
}

test "one failed retest in the other slots doesn't get an ordinary slot named" with scenarios {
  with_tool(() => {
    in_slot =
      List.filled_by(5, at => Run { ..h1_in("F1"), drives: 20, slot: at + 1, retested_in: "F1" })
    write_runs(
      [Run { ..in_slot[0], passes: 5 }, Run { ..in_slot[1], failures: 1, waiting: 4 }]
        + in_slot[2..].map(run => Run { ..run, waiting: 5 })
    )
    expect run_command("--stages final --lots lots log").stdout.contains(
      "somewhere else\nNone.\nVerdicts: 0 suspect, 1 not suspect, 4 below the minimum sample,"
    )
  })
}

test "the other slots' rate takes their waiting rejects to be good until enough were retested" {
  all = batch(20, :passed_elsewhere)
    + batch(10, :unconfirmed, slot: "2")
    + batch(4, :failed_elsewhere, slot: "2")
    + batch(86, :passed, slot: "2")
  (retests, rate) = each((5, " 10.0%"), (4, " 0.0%"))
  expect report_on(all, Request { stages, minimums: Minimums { drives: 30, retests } })
    .contains("{rate}\nVerdicts: 1 suspect,")
}

test "suspect slots are ranked by false rejects, and then by stage, station and slot" {
  healthy = batch(500, :passed, "T3")
  all = at_final(batch(6, :passed_elsewhere, "T1", "1") + healthy)
    + batch(6, :passed_elsewhere, "T2", "1")
    + batch(6, :passed_elsewhere, "T1", "3")
    + batch(6, :passed_elsewhere, "T1", "2")
    + at_final(batch(7, :passed_elsewhere, "T2", "9"))
    + healthy
  expect findings_in(report_on(each(all, all.reversed())), "SUSPECT SLOTS").map(names_in)
    == ["T2 9 final", "T1 2 servo", "T1 3 servo", "T2 1 servo", "T1 1 final"]
}

test "several slots can be named at once, and those that tie go by their names" with scenarios {
  expected = """
    DRIVE TEST YIELD REPORT
    112 drives: 112 passed, 0 scrapped, 0 in progress

    YIELD
    Stage       Drives   First attempt  Passed  Scrapped  In progress   Final
    final          112  100/112  89.3%     112         0            0  100.0%
    Whole line     112  100/112  89.3%     112         0            0  100.0%
    Final yield leaves out the drives in progress.

    FAILURE CAUSES AT FIRST ATTEMPT
    Code  Stage  Drives   Share  Passed elsewhere  Failed elsewhere  Scrapped
    LINK  final      12  100.0%                12                 0         0

    SUSPECT SLOTS: their rejects usually pass somewhere else
    Station  Slot  Stage    Rejected  Passed elsewhere  False rejects  Other slots
    F2       1     final  4/4 100.0%        4/4 100.0%         100.0%         7.4%
    F1       10    final  3/3 100.0%        3/3 100.0%         100.0%         8.3%
    F1       9     final  3/3 100.0%        3/3 100.0%         100.0%         8.3%
    Verdicts: 3 suspect, 0 not suspect, 3 below the minimum sample, 0 without a comparison group.
    Minimum: 3 rejects retested elsewhere, and 30 drives in the stage's other slots.

    SUSPECT LOTS: compared with other lots in the same testers
    None.
    Verdicts: 0 suspect, 0 not suspect, 0 below the minimum sample, 1 without a comparison group.
    Minimum: 30 drives of the lot, and as many of other lots, in testers that ran both.
    Left out: 10 first attempts in suspect slots, or in slots whose many rejects need retests.

    RECORDS TO CHECK
    None.

    """
  var log = "{header}", lots = "serial,component,lot\n"
  for (station, slot, rejects) in [("F1", 9, 3), ("F1", 10, 3), ("F2", 1, 4), ("F2", 2, 2)] {
    for i in 0..rejects {
      serial = "R{station}-{slot}-{i}"
      log.add("2027-01-06 08:00:00,{serial},final,{station},{slot},fail,LINK\n")
      log.add("2027-01-06 10:00:00,{serial},final,{station},0,pass,\n")
      lots.add("{serial},heads,H1\n")
    }
  }

  for i in 0..100 {
    log.add("2027-01-06 08:00:00,G{i},final,F{1 + i % 2},0,pass,\n")
    lots.add("G{i},heads,H1\n")
  }

  with_tool(() => {
    write_file("log", log)
    write_file("lots", lots)
    expect run_command("--stages final --lots lots log --min-retests 3")
      == CommandResult { stdout: expected }
  })
}
