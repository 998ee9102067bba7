// Which suspect lots get a caution in the report, and which lot it names.
import server/scenarios { run_command, write_file }
import /src/main { with_tool }
import ./helpers/histories { batch, built_with, with_parts }
import ./helpers/logs { Numbered, lot_section, write_bad_lot_and_bad_slot, write_numbered }
import ./helpers/reports { lot_notes }

test "a suspect that another may explain gets a caution" with scenarios {
  media = List.filled_by(600, drive => "D{drive},media,M{drive / 400 + 1}\n")
  with_tool(() => {
    write_bad_lot_and_bad_slot()
    write_file("media", "serial,component,lot\n{media.join("")}")
    lines = run_command("--stages final --lots lots --lots media log").stdout
    expect lines.lines().filter(line => line.starts_with("Caution"))
      == ["Caution: at final, media M1 may only look bad because it shares drives with heads H1."]
  })
}

// Each of these components' second lots is in the drives below the number that's given for it.
fn nested_lots(number: Int, ends: [(Str, Int)]) -> List<Text> {
  ends.map(((prefix, end)) => "{prefix}{1 + Int(number < end)}")
}

test "every good lot's caution points at the bad lot" with scenarios {
  expected = """
    Component  Lot  Stage  Verdict         Failed     Other lots  Expected
    heads      H2   final  suspect  42/100  42.0%  18/900   2.0%       2.0
    media      M2   final  suspect  44/200  22.0%  16/800   2.0%       4.0
    pcb        P2   final  suspect  50/500  10.0%  10/500   2.0%      10.0
    Caution: at final, media M2 may only look bad because it shares drives with heads H2.
    Caution: at final, pcb P2 may only look bad because it shares drives with heads H2.
    Verdicts: 3 suspect, 3 not suspect, 0 below the minimum sample, 0 without a comparison group.
    Minimum: 30 drives of the lot, and as many of other lots, in testers that ran both.
    """
  with_tool(() => {
    write_numbered(1000, i => Numbered {
      lots: nested_lots(i, [("heads,H", 100), ("media,M", 200), ("pcb,P", 500)]),
      place: "F{i % 2},{i / 2 % 10}",
      is_reject: (i < 100 and i % 5 < 2) or i % 50 == 49,
      fails_again_in: "F{1 - i % 2},0",
    })

    expect lot_section() == expected
  })
}

test "among lots that all have cautions, one goes by shared failures and then by name"
    with scenarios {
  expected = """
    Component  Lot  Stage  Verdict         Failed    Other lots  Expected
    arm        A2   final  suspect   31/50  62.0%  7/350   2.0%       1.0
    heads      H2   final  suspect   31/50  62.0%  7/350   2.0%       1.0
    media      M2   final  suspect  32/100  32.0%  6/300   2.0%       2.0
    pcb        P2   final  suspect  34/200  17.0%  4/200   2.0%       4.0
    Caution: at final, arm A2 may only look bad because it shares drives with heads H2.
    Caution: at final, heads H2 may only look bad because it shares drives with arm A2.
    Caution: at final, media M2 may only look bad because it shares drives with arm A2.
    Caution: at final, pcb P2 may only look bad because it shares drives with media M2.
    Verdicts: 4 suspect, 4 not suspect, 0 below the minimum sample, 0 without a comparison group.
    Minimum: 30 drives of the lot, and as many of other lots, in testers that ran both.
    """
  with_tool(() => {
    write_numbered(400, i => Numbered {
      lots: nested_lots(i, [("heads,H", 50), ("arm,A", 50), ("media,M", 100), ("pcb,P", 200)]),
      place: "F{i % 2},{i / 2 % 7}",
      is_reject: (i < 50 and i % 5 < 3) or i % 50 == 49,
      fails_again_in: "F{1 - i % 2},0",
    })

    expect lot_section() == expected
  })
}

test "a held-back lot neither gets nor causes a caution, and comes after those of others" {
  // Heads H1 and media M1 fail in both testers. Motor X1 is in their drives, but only in T1.
  bad = with_parts("H1", "M1", built_with("X1", batch(40, :unconfirmed), "motor"))
    + with_parts("H1", "M1", batch(40, :unconfirmed, "T2"))
  good = built_with("X2", batch(40, :passed) + batch(40, :passed, "T2"), "motor")
  held_back = "Held back: at servo, motor X1 isn't a suspect without tester T1."
  expect lot_notes(bad + with_parts("H2", "M2", good)) == [
    "Caution: at servo, heads H1 may only look bad because it shares drives with media M1.",
    "Caution: at servo, media M1 may only look bad because it shares drives with heads H1.",
    held_back,
  ]

  // Here X1 is all that could explain H1.
  expect lot_notes(bad + built_with("H2", good)) == [held_back]
}
