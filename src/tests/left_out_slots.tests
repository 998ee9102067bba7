// Suspect slots, and those that have a pile, are left out of the lots' comparison.
import server/scenarios { run_command, write_file }
import /src/main { with_tool }
import ./helpers/histories {
  batch, built_with, failing, in_tester, in_two_testers, passing, tested,
}
import ./helpers/logs {
  Numbered, Run, h1_in, h2_held_back_by, h2_in, h2_named, heads, lot_section, lots_found, two_days,
  write_numbered, write_runs,
}
import ./helpers/reports { header, report_on }

test "a lot isn't blamed for a suspect slot's waiting rejects, even if it's its tester's only slot" {
  in_bad_slot = batch(20, :passed_elsewhere) + batch(20, :unconfirmed)
  all = built_with("H1", in_bad_slot + batch(40, :passed, "T2"))
    + built_with("H2", batch(40, :passed) + batch(40, :passed, "T2"))
  report = report_on(all)
  expect report.contains("\nT1       1     servo  40/80 ")
  expect report.contains("in the same testers\nNone.\nVerdicts: 0 suspect, 2 not suspect,")
  expect report.contains("\nLeft out: 80 first attempts in suspect slots,")
}

test "one failed retest doesn't bring a slot's pile back into the lots' comparison" with scenarios {
  with_tool(() => {
    pile = Run { ..h2_in("F1"), drives: 20, slot: 11, retested_in: "F1", failures: 1, waiting: 19 }
    runs: List<Run> = [h1_in("F1"), h2_in("F1"), pile]
    expect lots_found(runs) == "None.\nVerdicts: 0 suspect, 2 not suspect"
    expect lots_found(runs, "--min-retests 1") == "None.\nVerdicts: 0 suspect, 2 not suspect"
    expect lot_section()
      .ends_with("\nNeeds retests: at final, tester F1 slot 11 rejected 20 of 20.")
  })
}

test "a slot that breaks after catching bad drives doesn't get a good lot named" with scenarios {
  expected = """
    Component  Lot  Stage  Verdict             Failed     Other lots  Expected
    heads      H2   final  not suspect  21/350   6.0%  35/700   5.0%      17.5
    heads      H1   final  not suspect  35/700   5.0%  21/350   6.0%      42.0
    Verdicts: 0 suspect, 2 not suspect, 0 below the minimum sample, 0 without a comparison group.
    Minimum: 30 drives of the lot, and as many of other lots, in testers that ran both.
    Left out: 150 first attempts in suspect slots, or in slots whose many rejects need retests.
    Needs retests: at final, tester F0 slot 0 rejected 32 of 150.
    """
  with_tool(() => {
    write_numbered(1200, i => {
      is_in_broken_slot = i >= 1000 and i % 8 == 0
      Numbered {
        lots: [heads(i >= 800)],
        place: "F{i % 2},{i / 2 % 4}",
        is_reject: is_in_broken_slot or i / 8 % 20 == 2,
        fails_again_in: if is_in_broken_slot { none } else { "F{1 - i % 2},3" },
      }
    })

    expect lot_section("--stages final --all-lots") == expected
  })
}

type Few = Int where 0 <= it <= 10

test "a broken slot gets no lot named, however many bad drives it has caught" (
  bad_drives: Few,
  retested: Few,
  has_second_tester: Bool,
) {
  // Until slot 0 of T1 breaks, every slot treats both lots alike.
  var all = built_with(
    "H2",
    batch(retested, :passed_elsewhere, slot: "0") + batch(100 - retested, :unconfirmed, slot: "0"),
  )

  for number in 0..(if has_second_tester { 8 } else { 4 }) {
    (station, slot) = ("T{1 + number / 4}", "{number % 4}")
    caught = tested([
      in_tester(station, failing(1, slot: slot)),
      in_tester(if has_second_tester { "T{2 - number / 4}" } else { "T1" }, failing(2, slot: "9")),
    ])

    healthy = List.filled(bad_drives, caught) + batch(100, :passed, station, slot)
    all += built_with("H1", healthy) + built_with("H2", healthy)
  }

  expect report_on(all).contains("in the same testers\nNone.\nVerdicts: 0 suspect, 2 not suspect,")
}

test "a slot returns once all of its pile has failed elsewhere, and not after five" with scenarios {
  expected = """
    Component  Lot  Stage  Verdict        Failed   Other lots  Expected
    heads      H2   final  suspect  20/20 100.0%  0/60   0.0%       0.0
    Verdicts: 1 suspect, 1 not suspect, 0 below the minimum sample, 0 without a comparison group.
    Minimum: 20 drives of the lot, and as many of other lots, in testers that ran both.
    Left out: 20 first attempts in suspect slots, or in slots whose many rejects need retests.
    Needs retests: at final, tester F1 slot 0 rejected 20 of 20.
    """
  with_tool(() => {
    write_numbered(160, i => Numbered {
      lots: [heads(i % 8 < 2)],
      place: "F{i % 2},{i / 2 % 4}",
      is_reject: i % 8 < 2,
      fails_again_in: if i % 2 == 0 or i < 40 { "F{1 - i % 2},3" } else { none },
    })

    expect lot_section("--stages final --min-drives 20") == expected
  })
}

test "a suspect slot can't bear out a bad tester" with scenarios {
  expected = """
    Code  Stage  Drives   Share  Passed elsewhere  Failed elsewhere  Scrapped
    LINK  final      28  100.0%                 8                20         0

    SUSPECT SLOTS: their rejects usually pass somewhere else
    Station  Slot  Stage    Rejected  Passed elsewhere  False rejects  Other slots
    F2       11    final  8/8 100.0%        8/8 100.0%         100.0%         0.0%
    Verdicts: 1 suspect, 0 not suspect, 20 below the minimum sample, 0 without a comparison group.
    Minimum: 5 rejects retested elsewhere, and 30 drives in the stage's other slots.

    ALL LOTS: compared with other lots in the same testers
    Component  Lot  Stage  Verdict            Failed    Other lots  Expected
    heads      H2   final  not suspect  16/80  20.0%   0/80   0.0%       0.0
    heads      H1   final  not suspect   0/80   0.0%  16/80  20.0%      16.0
    Held back: at final, heads H2 isn't a suspect without tester F1.
    Verdicts: 0 suspect, 2 not suspect, 0 below the minimum sample, 0 without a comparison group.
    Minimum: 30 drives of the lot, and as many of other lots, in testers that ran both.
    Left out: 8 first attempts in suspect slots, or in slots whose many rejects need retests.
    """
  with_tool(() => {
    bad_slot = Run { ..h1_in("F2"), drives: 8, slot: 11, retested_in: "F1", passes: 8 }
    gone_bad = Run { ..h2_in("F1"), retest_slot: 11, failures: 20, late_passes: 4 }
    write_runs(two_days(gone_bad) + [bad_slot])
    expect run_command("--stages final --lots lots log --all-lots").stdout.contains(expected)
    expect lots_found(two_days(Run { ..gone_bad, late_passes: 20 }) + [bad_slot])
      == "None.\nVerdicts: 0 suspect, 2 not suspect"
  })
}

test "nor can a slot that's left out to await retests" with scenarios {
  with_tool(() => {
    pile = Run { ..h1_in("F2"), drives: 8, slot: 11, waiting: 8 }
    gone_bad = Run { ..h2_in("F1"), retest_slot: 11, failures: 10 }
    expect lots_found(two_days(gone_bad)) == h2_named("10/80  12.5%  0/80   0.0%")
    expect lots_found(two_days(gone_bad) + [pile]) == h2_held_back_by("F1")
    expect lot_section().ends_with("\nNeeds retests: at final, tester F2 slot 11 rejected 8 of 8.")

    // The causes still go by every retest.
    expect run_command("--stages final log").stdout
      .contains("\nLINK  final      18  100.0%                 0                10         0\n")
  })
}

test "a failed retest doesn't bear out a tester if it ran in a suspect slot" {
  moved = List.filled(20, tested([failing(1), in_tester("T2", failing(2, slot: "9"))]))
  all = built_with("H1", moved + batch(20, :passed) + batch(40, :passed, "T2"))
    + built_with("H2", batch(40, :passed) + batch(40, :passed, "T2"))
    + batch(20, :passed_elsewhere, "T2", slot: "9")
  report = report_on(all)
  expect report.contains("\nT2       9     servo  20/20 ")
  expect report.contains("\nHeld back: at servo, heads H1 isn't a suspect without tester T1.\n")
}

test "nor does it if that slot is only left out to await retests" {
  moved = List.filled(20, tested([failing(1), in_tester("T2", failing(2, slot: "9"))]))
  all = built_with("H1", moved + batch(20, :passed) + batch(40, :passed, "T2"))
    + built_with("H2", in_two_testers(40, :passed))
    + batch(20, :unconfirmed, "T2", slot: "9")
  report = report_on(all)
  expect report.contains("\nLeft out: 20 first attempts ")
  expect report.contains("\nHeld back: at servo, heads H1 isn't a suspect without tester T1.\n")
}

test "the retests of a suspect slot's rejects don't count toward bearing out its tester" {
  confirmed = List.filled(10, tested([failing(1), in_tester("T2", failing(2))]))
  from_bad_slot = List.filled(20, tested([failing(1, slot: "9"), in_tester("T2", passing(2))]))
  good = built_with("H2", batch(99, :passed))
  all = built_with("H1", confirmed + batch(30, :passed) + from_bad_slot) + good
  report = report_on(all)
  expect report.contains("\nheads      H1   servo  suspect  10/40 ")
}

// Four slots reject nearly all that they get, and only the rejects of F0 slot 8 have been retested.
fn write_broken_slots() {
  var log = header + """
    2027-01-06 02:00,EARLY,servo,S1,7,pass,
    2027-01-06 04:00,EARLY,final,F1,9,pass,

    """
  var lots = "serial,component,lot\nEARLY,heads,H4\nEARLY,media,M1\n"
  for i in 0..130 {
    (heads_lot, media_lot) = match i {
      80..=99 => ("H2", "M1")
      100..=109 => ("H1", "M2")
      120..=127 => ("H3", "M1")
      else => ("H1", "M1")
    }

    lots.add("D{i},heads,{heads_lot}\nD{i},media,{media_lot}\n")
    if heads_lot == "H3" {
      log.add("2027-01-06 07:00,D{i},servo,S1,7,fail,Y\n")
      continue
    }

    at_final = match i {
      80..=89 => "F1,9,fail,X"
      90..=98 => "F1,10,fail,X"
      99 => "F1,10,pass,"
      100..=109 => "F0,8,fail,X"
      else => "F{i % 2},{i / 2 % 4},pass,"
    }

    log.add("2027-01-06 07:00,D{i},servo,S1,{i % 4},pass,\n")
    log.add("2027-01-06 08:00,D{i},final,{at_final}\n")
    if media_lot == "M2" { log.add("2027-01-06 10:00,D{i},final,F1,0,pass,\n") }
  }

  write_file("log", log)
  write_file("lots", lots)
}

test "the report says which slots need retests, and which lots weren't judged" with scenarios {
  expected = """
    Verdicts: 0 suspect, 0 not suspect, 2 below the minimum sample, 4 without a comparison group.
    Minimum: 30 drives of the lot, and as many of other lots, in testers that ran both.
    Left out: 38 first attempts in suspect slots, or in slots whose many rejects need retests.
    Needs retests: at servo, tester S1 slot 7 rejected 8 of 8.
    Needs retests: at final, tester F1 slot 10 rejected 9 of 10.
    Needs retests: at final, tester F1 slot 9 rejected 10 of 10.
    Not judged: at servo, heads H3 only ran in slots that are left out.
    Not judged: at final, heads H2 only ran in slots that are left out.
    Not judged: at final, media M2 only ran in slots that are left out.
    """
  listing = each("", "--all-lots")
  with_tool(() => {
    write_broken_slots()
    expect lot_section("--stages servo,final --from 2027-01-06T06:00 {listing}").ends_with(expected)
  })
}
