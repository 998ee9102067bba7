// When the report names a slot, and how it lists the suspects.
import server/scenarios { run_command, write_file }
import /src/main { with_tool }
import /src/report { Request }
import /src/verdicts { Minimums }
import ./helpers/histories { at_final, batch }
import ./helpers/logs {
  Run, h1_in, lines_about_f1, log_with_bad_slot, slot_1_needs_retests, write_runs,
}
import ./helpers/reports { findings_in, names_in, report_on, stages }

test "the options set the minimums for naming a slot" with scenarios {
  row = "\nF1       1     final  4/4 100.0%        4/4 100.0%         100.0%         0.0%\n"
  with_tool(() => {
    write_file("log", log_with_bad_slot())
    expect run_command("--stages final log --min-retests 4").stdout.contains(row)
    expect lines_about_f1("--stages final log") == slot_1_needs_retests
    expect lines_about_f1("--stages final log --min-retests 4 --min-drives 41")
      == slot_1_needs_retests
    expect run_command("--stages final log --min-retests 0").exit_code == 2
    expect run_command("--stages final log --min-drives 0").exit_code == 2
  })
}

test "one failed retest in the other slots doesn't get an ordinary slot named" with scenarios {
  with_tool(() => {
    in_slot =
      List.filled_by(5, at => Run { ..h1_in("F1"), drives: 20, slot: at + 1, retested_in: "F1" })
    write_runs(
      [Run { ..in_slot[0], passes: 5 }, Run { ..in_slot[1], failures: 1, waiting: 4 }]
        + in_slot[2..].map(run => Run { ..run, waiting: 5 })
    )
    expect run_command("--stages final --lots lots log").stdout.contains(
      "somewhere else\nNone.\nVerdicts: 0 suspect, 1 not suspect, 4 below the minimum sample,"
    )
  })
}

test "the other slots' rate takes their waiting rejects to be good until enough were retested" {
  all = batch(20, :passed_elsewhere)
    + batch(10, :unconfirmed, slot: "2")
    + batch(4, :failed_elsewhere, slot: "2")
    + batch(86, :passed, slot: "2")
  (retests, rate) = each((5, " 10.0%"), (4, " 0.0%"))
  expect report_on(all, Request { stages, minimums: Minimums { drives: 30, retests } })
    .contains("{rate}\nVerdicts: 1 suspect,")
}

test "suspect slots are ranked by false rejects, and then by stage, station and slot" {
  healthy = batch(500, :passed, "T3")
  all = at_final(batch(6, :passed_elsewhere, "T1", "1") + healthy)
    + batch(6, :passed_elsewhere, "T2", "1")
    + batch(6, :passed_elsewhere, "T1", "3")
    + batch(6, :passed_elsewhere, "T1", "2")
    + at_final(batch(7, :passed_elsewhere, "T2", "9"))
    + healthy
  expect findings_in(report_on(each(all, all.reversed())), "SUSPECT SLOTS").map(names_in)
    == ["T2 9 final", "T1 2 servo", "T1 3 servo", "T2 1 servo", "T1 1 final"]
}
