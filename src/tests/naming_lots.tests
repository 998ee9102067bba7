// When the report names a lot, and how it ranks the lots.
import random
import server/scenarios { CommandResult, run_command, write_file }
import /src/drives { Drive }
import /src/main { with_tool }
import /src/report { Request }
import /src/verdicts { Minimums }
import ./helpers/histories { at_final, batch, built_with, failing, in_tester, rework }
import ./helpers/logs {
  Numbered, heads, lines_about_f1, lot_section, write_bad_lot_and_bad_slot, write_numbered,
}
import ./helpers/reports { findings_in, header, names_in, report_on, stages, usual }

test "retests tell a bad lot from a bad slot" with scenarios {
  expected = """
    SUSPECT SLOTS: their rejects usually pass somewhere else
    Station  Slot  Stage      Rejected  Passed elsewhere  False rejects  Other slots
    F1       9     final  30/30 100.0%        6/6 100.0%          20.0%         0.0%
    Verdicts: 1 suspect, 4 not suspect, 0 below the minimum sample, 0 without a comparison group.
    Minimum: 5 rejects retested elsewhere, and 30 drives in the stage's other slots.

    ALL LOTS: compared with other lots in the same testers
    Component  Lot  Stage  Verdict             Failed     Other lots  Expected
    heads      H1   final  suspect      20/200  10.0%   0/370   0.0%       0.0
    heads      H2   final  not suspect   0/170   0.0%  20/400   5.0%       8.5
    heads      H3   final  not suspect   0/200   0.0%  20/370   5.4%      10.8
    Verdicts: 1 suspect, 2 not suspect, 0 below the minimum sample, 0 without a comparison group.
    Minimum: 30 drives of the lot, and as many of other lots, in testers that ran both.
    Left out: 30 first attempts in suspect slots, or in slots whose many rejects need retests.

    RECORDS TO CHECK
    None.

    """
  with_tool(() => {
    write_bad_lot_and_bad_slot()
    expect run_command("--stages final --lots lots log --all-lots").stdout.ends_with(expected)

    short = run_command("--stages final --lots lots log").stdout
    expect short.contains("H1") and not short.contains("H2")

    // With too few retests to name the slot, its rejects still don't fall on H2.
    command = "--stages final --lots lots log --min-retests 7"
    early = run_command(command).stdout
    expect early.contains("H1") and not early.contains("H2")
    expect lines_about_f1(command) == "Needs retests: at final, tester F1 slot 9 rejected 30 of 30."
  })
}

test "a lot that fails more only because it ran on a harsh tester isn't named" with scenarios {
  expected = """
    DRIVE TEST YIELD REPORT
    200 drives: 175 passed, 0 scrapped, 25 in progress

    YIELD
    Stage       Drives   First attempt  Passed  Scrapped  In progress   Final
    final          200  175/200  87.5%     175         0           25  100.0%
    Whole line     200  175/200  87.5%     175         0           25  100.0%
    Final yield leaves out the drives in progress.

    FAILURE CAUSES AT FIRST ATTEMPT
    Code  Stage  Drives   Share  Passed elsewhere  Failed elsewhere  Scrapped
    X     final      25  100.0%                 0                25         0

    SUSPECT SLOTS: their rejects usually pass somewhere else
    None.
    Verdicts: 0 suspect, 5 not suspect, 5 below the minimum sample, 0 without a comparison group.
    Minimum: 5 rejects retested elsewhere, and 30 drives in the stage's other slots.

    ALL LOTS: compared with other lots in the same testers
    Component  Lot  Stage  Verdict             Failed     Other lots  Expected
    heads      H1   final  not suspect   5/100   5.0%  20/100  20.0%       5.0
    heads      H2   final  not suspect  20/100  20.0%   5/100   5.0%      20.0
    Verdicts: 0 suspect, 2 not suspect, 0 below the minimum sample, 0 without a comparison group.
    Minimum: 30 drives of the lot, and as many of other lots, in testers that ran both.

    RECORDS TO CHECK
    None.

    """
  with_tool(() => {
    // F1 rejects a quarter of either lot, and gets most of H2.
    write_numbered(200, i => Numbered {
      lots: [heads(i < 80 or 100 <= i < 120)],
      place: "F{1 + i / 100},{i % 5}",
      is_reject: i < 100 and i % 4 == 0,
      fails_again_in: "F1,{(i + 1) % 5}",
    })

    expect run_command("--stages final --lots lots log --all-lots")
      == CommandResult { stdout: expected }
  })
}

test "the heads that failed are named, and not their replacements or the media" with scenarios {
  expected = """
    DRIVE TEST YIELD REPORT
    90 drives: 90 passed, 0 scrapped, 0 in progress

    YIELD
    Stage       Drives  First attempt  Passed  Scrapped  In progress   Final
    final           90   78/90  86.7%      90         0            0  100.0%
    Whole line      90   78/90  86.7%      90         0            0  100.0%
    Final yield leaves out the drives in progress.

    FAILURE CAUSES AT FIRST ATTEMPT
    Code  Stage  Drives   Share  Passed elsewhere  Failed elsewhere  Scrapped
    HEAD  final      12  100.0%                 0                12         0

    SUSPECT SLOTS: their rejects usually pass somewhere else
    None.
    Verdicts: 0 suspect, 0 not suspect, 6 below the minimum sample, 0 without a comparison group.
    Minimum: 5 rejects retested elsewhere, and 30 drives in the stage's other slots.

    ALL LOTS: compared with other lots in the same testers
    Component  Lot  Stage  Verdict            Failed    Other lots  Expected
    heads      H1   final  suspect      12/30  40.0%   0/60   0.0%       0.0
    media      M1   final  not suspect   8/60  13.3%   4/30  13.3%       8.0
    media      M2   final  not suspect   8/60  13.3%   4/30  13.3%       8.0
    heads      H2   final  not suspect   0/60   0.0%  12/30  40.0%      24.0
    Verdicts: 1 suspect, 3 not suspect, 0 below the minimum sample, 0 without a comparison group.
    Minimum: 30 drives of the lot, and as many of other lots, in testers that ran both.

    RECORDS TO CHECK
    None.

    """
  var log = "{header}", lots = "serial,component,lot,swapped_in\n"
  for i in 0..90 {
    lots.add("D{i},{heads(i >= 30)},\n")
    if i % 3 != 0 { lots.add("D{i},media,M1,\n") }
    if i % 3 != 2 { lots.add("D{i},media,M2,\n") }
    if i >= 12 {
      log.add("2027-01-06 08:00:00,D{i},final,F1,{i % 6},pass,\n")
      continue
    }

    log.add("2027-01-06 08:00:00,D{i},final,F1,{i % 6},fail,HEAD\n")
    log.add("2027-01-06 09:00:00,D{i},final,F1,{(i + 1) % 6},fail,HEAD\n")
    log.add("2027-01-06 10:00:00,D{i},final,,,rework,\n")
    lots.add("D{i},heads,H2,2027-01-06 10:00:00\n")
    log.add("2027-01-06 11:00:00,D{i},final,F1,{i % 6},pass,\n")
  }

  with_tool(() => {
    write_file("log", log)
    write_file("lots", lots)
    expect run_command("--stages final --lots lots log --all-lots")
      == CommandResult { stdout: expected }
  })
}

test "one failed drive of a good lot doesn't clear a bad lot" with scenarios {
  expected = """
    Component  Lot  Stage  Verdict         Failed    Other lots  Expected
    heads      H2   final  suspect  40/200  20.0%  3/101   3.0%     102.0
    Verdicts: 1 suspect, 1 not suspect, 0 below the minimum sample, 0 without a comparison group.
    Minimum: 30 drives of the lot, and as many of other lots, in testers that ran both.
    """
  with_tool(() => {
    write_numbered(301, i => {
      if i == 300 {
        return Numbered {
          lots: ["heads,H1"],
          place: "F2,0",
          is_reject: true,
          fails_again_in: "F0,0",
        }
      }

      is_h2 = i < 150 or i % 3 == 2
      Numbered {
        lots: [heads(is_h2)],
        place: "F{i % 3},{i / 3 % 7}",
        is_reject: i / 3 % (if is_h2 { 5 } else { 50 }) == 0,
        fails_again_in: "F{(i + 1) % 3},0",
      }
    })

    expect lot_section() == expected
  })
}

test "a failed retest still counts if the drive is sent to rework in the same minute" {
  reworked = Drive { attempts: [failing(1), in_tester("T2", failing(2))], reworks: [rework(2)] }
  in_slot_1 = List.filled(20, reworked) + batch(15, :passed)
  all = built_with("H1", in_slot_1 + batch(160, :passed, slot: "2"))
    + built_with("H2", batch(200, :passed, slot: "2"))
  expect report_on(all).contains("\nheads      H1   servo  suspect  20/195 ")
  expect report_on(all + built_with("H1", batch(5, :passed_elsewhere)))
    .contains("usually pass somewhere else\nNone.\n")
}

test "lots are ranked by verdict and by excess failures, and then by stage, component and lot" {
  all = at_final(built_with("A1", batch(30, :passed)) + built_with("A2", batch(30, :passed)))
    + built_with("A4", batch(30, :passed), "media")
    + built_with("A3", batch(30, :passed), "media")
    + built_with("H0", batch(3, :unconfirmed), "motor")
    + built_with("H4", batch(30, :passed), "board")
    + built_with("H5", batch(29, :passed) + batch(1, :unconfirmed), "board")
    + built_with("H2", batch(30, :passed))
    + built_with("H1", batch(30, :passed))
  report = report_on(each(all, all.reversed()), Request { ..usual, lists_all_lots: true })
  expect findings_in(report, "ALL LOTS").map(names_in) == [
    "board H5 servo", "heads H1 servo", "heads H2 servo", "media A3 servo", "media A4 servo",
    "heads A1 final", "heads A2 final", "board H4 servo", "motor H0 servo",
  ]
}

test "lots that are equally far from Expected go by their names" with scenarios {
  expected = """
    Component  Lot  Stage  Verdict                       Failed   Other lots  Expected
    heads      H3   final  below the minimum sample  1/4  25.0%   1/8  12.5%       0.5
    media      M2   final  below the minimum sample  1/5  20.0%   1/7  14.3%       0.7
    heads      H1   final  below the minimum sample  1/6  16.7%   1/6  16.7%       1.0
    heads      H2   final  below the minimum sample  0/2   0.0%  2/10  20.0%       0.4
    media      M1   final  below the minimum sample  1/7  14.3%   1/5  20.0%       1.4
    """
  heads_lots = [1, 1, 3, 3, 1, 1, 2, 2, 1, 1, 3, 3]
  media_lots = [1, 2, 1, 1, 2, 2, 1, 2, 1, 2, 1, 1]
  with_tool(() => {
    write_numbered(12, i => Numbered {
      lots: ["heads,H{heads_lots[i]}", "media,M{media_lots[i]}"],
      place: "F1,{i}",
      is_reject: i % 6 == 4,
    })

    expect lot_section("--stages final --all-lots").starts_with(expected)
  })
}

// A drive with one of three lots of each of three components.
data Built { tester: Int, lots: List<Int>, has_failed: Bool }

// No tester has over 12 drives, so every rate is a whole number of these parts.
const parts_in_one = 27_720

fn excess_in_parts(all: [Built], component: Size, lot: Int) -> Int {
  var excess = 0
  for _, tester in all.group_by(drive => drive.tester) {
    others = tester.filter(drive => drive.lots[component] != lot)
    if others.is_empty() { continue }
    rate = parts_in_one * others.count(drive => drive.has_failed) / others.size
    for drive in tester.filter(drive => drive.lots[component] == lot) {
      excess += parts_in_one * Int(drive.has_failed) - rate
    }
  }

  excess
}

// Few floors have a tie that floats would break, so this always tries a thousand.
test "lots go by their exact distance from Expected, in any number of testers" {
  var rng = random.new(u32(each(0..1000))), all = List<Drive>(), ranked = Set<(Int, Text)>()
  size = 2 + rng.below(11)
  drawn = List.filled_by(size * (1 + rng.below(3)), at => Built {
    tester: at / size,
    lots: List.filled_by(3, _ => rng.below(3)),
    has_failed: rng.below(3) == 0,
  })

  for drive in drawn {
    var built = batch(1, if drive.has_failed { :unconfirmed } else { :passed }, "T{drive.tester}")
    for component, lot in drive.lots {
      built = built_with("L{lot}", built, "c{component}")
      ranked.add((-excess_in_parts(drawn, component, lot), "c{component} L{lot} servo"))
    }

    all += built
  }

  // No lot has the minimum sample, so they all get the same verdict.
  minimums = Minimums { drives: 99, retests: 5 }
  report = report_on(all, Request { stages, minimums, lists_all_lots: true })
  expect findings_in(report, "ALL LOTS").map(names_in) == ranked.keys().sorted().map(row => row.1)
}
