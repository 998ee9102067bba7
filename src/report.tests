// How names and figures are printed. The rules behind them are tested in tests/, by subject.
import server/scenarios { CommandResult, run_command, write_file }
import ./main { with_tool }
import ./tests/helpers/histories { batch, built_with, with_parts }
import ./tests/helpers/reports { Export, header, lot_notes, report_on }
import ./tests/helpers/steps { any_sample }

test "a name can't add a line to a held-back note" {
  all = built_with("H\n1", batch(30, :unconfirmed, "T\n1"))
    + built_with("H2", batch(30, :passed, "T\n1") + batch(1, :passed, "T2"))
  expect lot_notes(all).map(line => line.ends_with("1.")) == [true]
}

test "a name can't add a line to a caution" {
  all = with_parts("H\n1", "M\n1", batch(30, :unconfirmed))
    + with_parts("H2", "M2", batch(30, :passed))
  expect lot_notes(all).map(line => line.ends_with("1.")) == [true, true]
}

test "what's left out gets a line each, whatever its name, with commas in its counts" {
  all = built_with("H\n1", batch(1000, :unconfirmed, "T\n1", "9\n9")) + batch(30, :passed, "T\n1")
  lines = report_on(all).lines()
  expect lines.any(line => line.starts_with("Needs retests") and line.ends_with(" 1,000 of 1,000."))
  expect lines.any(line => line.starts_with("Not judged") and line.ends_with(" left out."))
}

test "a failure with no code is ranked under a name" {
  files = Export { log: ["2027-01-06 08:00,a,servo,T1,1,fail,"] }
  expect files.report(any_sample).contains("\n(no code)  servo  ")
}

test "the records to check give each problem's first three drives by name" with scenarios {
  log = header + """
    2027-01-06 06:00:00,A,servo,S1,1,pass,
    2027-01-06 07:00:00,A,final,F1,1,pass,
    2027-01-06 07:00:00,B,final,F1,2,pass,
    2027-01-06 06:00:00,C,servo,,,rework,
    2027-01-06 06:30:00,C,servo,S1,2,pass,
    2027-01-06 07:00:00,C,final,F1,3,pass,
    2027-01-06 06:00:00,D,servo,S1,3,fail,
    2027-01-06 06:30:00,D,,,,scrap,
    2027-01-06 06:00:00,E,,,,scrap,
    """
  lots = """
    serial,component,lot,swapped_in
    A,heads,H1,
    B,heads,H1,
    C,heads,H1,
    N2,heads,H1,
    N10,heads,H1,
    N3,heads,H1,
    """
  expected = """
    DRIVE TEST YIELD REPORT
    8 drives: 2 passed, 2 scrapped, 4 in progress

    YIELD
    Stage       Drives  First attempt  Passed  Scrapped  In progress   Final
    servo            3     2/3  66.7%       2         1            0   66.7%
    final            3     3/3 100.0%       3         0            0  100.0%
    Whole line       8     2/3  66.7%       2         2            4   50.0%
    Final yield leaves out the drives in progress.

    FAILURE CAUSES AT FIRST ATTEMPT
    Code       Stage  Drives   Share  Passed elsewhere  Failed elsewhere  Scrapped
    (no code)  servo       1  100.0%                 0                 0         1

    SUSPECT SLOTS: their rejects usually pass somewhere else
    None.
    Verdicts: 0 suspect, 0 not suspect, 6 below the minimum sample, 0 without a comparison group.
    Minimum: 5 rejects retested elsewhere, and 30 drives in the stage's other slots.

    SUSPECT LOTS: compared with other lots in the same testers
    None.
    Verdicts: 0 suspect, 0 not suspect, 2 below the minimum sample, 0 without a comparison group.
    Minimum: 30 drives of the lot, and as many of other lots, in testers that ran both.

    RECORDS TO CHECK
    Problem                       For example  Drives
    Never tested                  E, N10, N2        4
    Earlier attempts are missing  B, C              2
    No lots recorded              D, E              2

    """
  with_tool(() => {
    write_file("log", log)
    write_file("lots", lots)
    expect run_command("--stages servo,final --lots lots log") == CommandResult { stdout: expected }
  })
}

test "one failure among thousands doesn't round away" with scenarios {
  expected = """
    DRIVE TEST YIELD REPORT
    2,001 drives: 2,000 passed, 0 scrapped, 1 in progress

    YIELD
    Stage       Drives       First attempt  Passed  Scrapped  In progress   Final
    f            2,001  2,000/2,001 >99.9%   2,000         0            1  100.0%
    Whole line   2,001  2,000/2,001 >99.9%   2,000         0            1  100.0%
    Final yield leaves out the drives in progress.

    FAILURE CAUSES AT FIRST ATTEMPT
    Code  Stage  Drives   Share  Passed elsewhere  Failed elsewhere  Scrapped
    X     f           1  100.0%                 0                 0         0

    SUSPECT SLOTS: their rejects usually pass somewhere else
    None.
    Verdicts: 0 suspect, 0 not suspect, 1 below the minimum sample, 0 without a comparison group.
    Minimum: 5 rejects retested elsewhere, and 30 drives in the stage's other slots.

    SUSPECT LOTS: compared with other lots in the same testers
    None.
    Verdicts: 0 suspect, 0 not suspect, 0 below the minimum sample, 0 without a comparison group.
    Minimum: 30 drives of the lot, and as many of other lots, in testers that ran both.

    RECORDS TO CHECK
    Problem           For example  Drives
    No lots recorded  0, 1, 10      2,001

    """
  var log = "{header}2027-01-06 06:00,0,f,F,1,fail,X\n"
  for drive in 1..=2000 { log.add("2027-01-06 06:00,{drive},f,F,1,pass,\n") }
  with_tool(() => {
    write_file("log", log)
    expect run_command("--stages f log") == CommandResult { stdout: expected }
  })
}
