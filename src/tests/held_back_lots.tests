// The check of testers and the recounts, which hold a would-be suspect back. bad_testers.tests
// tries the same rules on generated floors.
import server/scenarios { CommandResult, run_command }
import /src/main { with_tool }
import ./helpers/histories {
  batch, built_with, failing, in_tester, in_two_testers, passing, tested, with_parts,
}
import ./helpers/logs {
  Run, h1_in, h2_held_back_by, h2_in, h2_named, lots_found, two_days, write_runs,
}
import ./helpers/reports { lot_notes }

test "a good lot isn't blamed when a whole tester goes bad" with scenarios {
  expected = """
    DRIVE TEST YIELD REPORT
    160 drives: 152 passed, 0 scrapped, 8 in progress

    YIELD
    Stage       Drives   First attempt  Passed  Scrapped  In progress   Final
    final          160  140/160  87.5%     152         0            8  100.0%
    Whole line     160  140/160  87.5%     152         0            8  100.0%
    Final yield leaves out the drives in progress.

    FAILURE CAUSES AT FIRST ATTEMPT
    Code  Stage  Drives   Share  Passed elsewhere  Failed elsewhere  Scrapped
    LINK  final      20  100.0%                12                 0         0

    SUSPECT SLOTS: their rejects usually pass somewhere else
    None.
    Verdicts: 0 suspect, 0 not suspect, 20 below the minimum sample, 0 without a comparison group.
    Minimum: 5 rejects retested elsewhere, and 30 drives in the stage's other slots.

    SUSPECT LOTS: compared with other lots in the same testers
    None.
    Held back: at final, heads H2 isn't a suspect without tester F1.
    Verdicts: 0 suspect, 2 not suspect, 0 below the minimum sample, 0 without a comparison group.
    Minimum: 30 drives of the lot, and as many of other lots, in testers that ran both.

    RECORDS TO CHECK
    None.

    """
  with_tool(() => {
    gone_bad = Run { ..h2_in("F1"), passes: 12, waiting: 8 }
    write_runs([h1_in("F1"), h1_in("F2"), gone_bad, h2_in("F2")])
    expect run_command("--stages final --lots lots log") == CommandResult { stdout: expected }
  })
}

test "rejects are borne out if more than half fail in another tester, and not at half"
    with scenarios {
  same_figures = """
    Component  Lot  Stage  Verdict            Failed    Other lots  Expected
    heads      H2   final  not suspect  14/80  17.5%   0/80   0.0%       0.0
    heads      H1   final  not suspect   0/80   0.0%  14/80  17.5%      14.0
    Held back: at final, heads H2 isn't a suspect without tester F1.
    Verdicts: 0 suspect, 2 not suspect
    """
  with_tool(() => {
    half = Run { ..h2_in("F1"), passes: 6, failures: 6, waiting: 8 }
    expect lots_found(two_days(half), "--all-lots") == same_figures
    expect lots_found(two_days(Run { ..half, passes: 5, failures: 7 }))
      == h2_named("15/80  18.8%  0/80   0.0%")
  })
}

test "one failed retest doesn't bear out a pile of rejects" with scenarios {
  with_tool(() => {
    expect lots_found(two_days(Run { ..h2_in("F1"), failures: 1, waiting: 30 }))
      == h2_held_back_by("F1")

    four = two_days(Run { ..h2_in("F1"), passes: 1, failures: 3, waiting: 27 })
    expect lots_found(four) == h2_held_back_by("F1")
    expect lots_found(four, "--min-retests 4") == h2_named("30/80  37.5%  0/80   0.0%")
  })
}

test "a tester with nothing to retest doesn't hold back a bad lot" with scenarios {
  with_tool(() => {
    runs = two_days(Run { ..h2_in("F1"), failures: 10 }).map(run => Run { ..run, drives: 20 })
    expect lots_found(runs) == h2_named("10/40  25.0%  0/40   0.0%")
  })
}

test "a tester can't bear out its own rejects" with scenarios {
  with_tool(() => {
    expect lots_found(two_days(Run { ..h2_in("F1"), retested_in: "F1", failures: 12, waiting: 8 }))
      == h2_held_back_by("F1")
  })
}

test "a lot that stands out whichever tester is left out is named, with no retests" with scenarios {
  with_tool(() => {
    runs = two_days(Run { ..h2_in("F1"), waiting: 20 }, Run { ..h2_in("F2"), waiting: 10 })
    expect lots_found(runs) == h2_named("30/80  37.5%  0/80   0.0%")
  })
}

test "a lot that ran in one tester is held back, unless the stage used no other" with scenarios {
  with_tool(() => {
    runs: List<Run> = [h1_in("F1"), Run { ..h2_in("F1"), waiting: 20 }]
    expect lots_found(runs) == h2_named("20/40  50.0%  0/40   0.0%")
    expect lots_found(runs + [h1_in("F2")]) == h2_held_back_by("F1")

    // A tester that only ran drives which aren't reported doesn't count.
    earlier = Run { ..h1_in("F2"), day: 5 }
    expect lots_found(runs + [earlier], "--since 2027-01-06T00:00")
      == h2_named("20/40  50.0%  0/40   0.0%")
  })
}

test "the tester given has the most failures, and then comes first by name" with scenarios {
  with_tool(() => {
    in_f1 = Run { ..h2_in("F1"), waiting: 4 }
    in_f2 = Run { ..h2_in("F2"), waiting: 5 }
    expect lots_found(two_days(in_f1, in_f2)) == h2_held_back_by("F2")
    expect lots_found([Run { ..in_f2, waiting: 4 }] + [h1_in("F2"), h1_in("F1"), in_f1])
      == h2_held_back_by("F1")

    // Rejects that passed elsewhere aren't failures.
    expect lots_found(two_days(Run { ..in_f1, passes: 6 }, in_f2)) == h2_held_back_by("F2")
  })
}

// The same run in F1 and in F2, each of which retests the other's rejects.
fn in_both(run: Run) -> List<Run> {
  [Run { ..run, tester: "F1", retested_in: "F2" }, Run { ..run, tester: "F2", retested_in: "F1" }]
}

test "the newest lot is held back if it only stands out because its retests are still to come"
    with scenarios {
  held_back = """
    Held back: at final, heads H2 isn't a suspect while its rejects await retests.
    Verdicts: 0 suspect, 2 not suspect
    """
  same_figures = """
    Component  Lot  Stage  Verdict            Failed    Other lots  Expected
    heads      H2   final  not suspect  20/80  25.0%   0/80   0.0%       0.0
    heads      H1   final  not suspect   0/80   0.0%  20/80  25.0%      20.0
    """
  with_tool(() => {
    // Both testers reject a quarter of either lot, and all of H1's rejects were good.
    h1 = in_both(Run { ..h1_in("F1"), passes: 10 })
    h2 = in_both(Run { ..h2_in("F1"), waiting: 10 })
    expect lots_found(h1 + h2) == "None.\n{held_back}"
    expect lots_found(h1 + h2, "--all-lots") == "{same_figures}\n{held_back}"

    // The retests settle it, one way or the other.
    expect lots_found(h1 + h2.map(run => Run { ..run, waiting: 0, passes: 10 }))
      == "None.\nVerdicts: 0 suspect, 2 not suspect"
    expect lots_found(h1 + h2.map(run => Run { ..run, waiting: 2, failures: 8 }))
      == h2_named("20/80  25.0%  0/80   0.0%")

    // A lot with far more rejects needs no retests.
    expect lots_found(h1 + h2.map(run => Run { ..run, waiting: 30 }))
      == h2_named("60/80  75.0%  0/80   0.0%")
  })
}

test "held-back lots come in the line's order of stages, and then by component and lot" {
  good = List.filled(99, tested([passing(1), passing(2, 1)]))
  late = List.filled(30, tested([passing(1), failing(2, 1)]))
  all = built_with("A1", late)
    + built_with("A2", batch(30, :unconfirmed), "media")
    + built_with("H2", batch(40, :unconfirmed))
    + built_with("H1", batch(30, :unconfirmed))
    + with_parts("H9", "M9", good)
    + [tested([in_tester("T2", passing(1)), in_tester("T2", passing(2, 1))])]
  expect lot_notes(all) == [
    "Held back: at servo, heads H1 isn't a suspect without tester T1.",
    "Held back: at servo, heads H2 isn't a suspect without tester T1.",
    "Held back: at servo, media A2 isn't a suspect without tester T1.",
    "Held back: at final, heads A1 isn't a suspect without tester T1.",
  ]
}

test "a lot that awaits retests is ordered among the held-back lots, and has no part in a caution" {
  // Heads H2 and motor X2 always go together. Media M2 only ran in T1, and awaits retests too.
  newest = built_with("M2", batch(40, :unconfirmed), "media") + batch(40, :unconfirmed, "T2")
  older = with_parts("H1", "M1", in_two_testers(40, :passed_elsewhere))
  all = built_with("H2", built_with("X2", newest, "motor")) + built_with("X1", older, "motor")
  held_back: List<Text> = [
    "Held back: at servo, heads H2 isn't a suspect while its rejects await retests.",
    "Held back: at servo, media M2 isn't a suspect without tester T1.",
    "Held back: at servo, motor X2 isn't a suspect while its rejects await retests.",
  ]
  expect lot_notes(all) == held_back

  // Here X2 has more rejects than X1, and is named. H2 is all that could explain it.
  expect lot_notes(all + built_with("X1", in_two_testers(40, :passed), "motor")) == held_back[..2]
}
