// These tests run the real main on a simulated machine, for its files, its errors and its exit
// codes. The rules of the report are tested in tests/, by subject.
import server/scenarios { CommandResult, run_command, start_command, write_file }
import ./tests/helpers/reports { header }

const monday = header + """
  2027-01-04 08:00:00,A,servo,S1,1,pass,
  2027-01-04 08:00:00,B,servo,S1,2,fail,SRV-SEEK
  2027-01-04 08:00:00,C,servo,S1,3,pass,
  2027-01-04 08:00:00,D,servo,S1,4,pass,
  2027-01-04 15:00:00,A,final,F1,1,pass,
  2027-01-04 15:00:00,C,final,F1,2,fail,HEAD-AMP
  """

const tuesday = header + """
  2027-01-05 08:00:00,B,servo,S1,1,pass,
  2027-01-05 08:00:00,C,final,F1,1,fail,HEAD-AMP
  2027-01-05 09:00:00,C,,,,scrap,
  2027-01-05 15:00:00,B,final,F1,1,pass,
  """

// The tests in tests/ run the command this way too, but only this file can see `main`.
pub fn with_tool(scene: fn()) {
  scenarios.run(main, autostart: false, files: [("monday", monday), ("tuesday", tuesday)], scene)
}

test "a drive's history may span several logs, in any order and overlapping" with scenarios {
  expected = """
    DRIVE TEST YIELD REPORT
    4 drives: 2 passed, 1 scrapped, 1 in progress

    YIELD
    Stage       Drives  First attempt  Passed  Scrapped  In progress   Final
    servo            4     3/4  75.0%       4         0            0  100.0%
    final            3     2/3  66.7%       2         1            0   66.7%
    Whole line       4     1/3  33.3%       2         1            1   66.7%
    Final yield leaves out the drives in progress.

    FAILURE CAUSES AT FIRST ATTEMPT
    Code      Stage  Drives  Share  Passed elsewhere  Failed elsewhere  Scrapped
    SRV-SEEK  servo       1  50.0%                 1                 0         0
    HEAD-AMP  final       1  50.0%                 0                 1         1

    SUSPECT SLOTS: their rejects usually pass somewhere else
    None.
    Verdicts: 0 suspect, 0 not suspect, 6 below the minimum sample, 0 without a comparison group.
    Minimum: 5 rejects retested elsewhere, and 30 drives in the stage's other slots.

    SUSPECT LOTS: compared with other lots in the same testers
    None.
    Verdicts: 0 suspect, 0 not suspect, 0 below the minimum sample, 0 without a comparison group.
    Minimum: 30 drives of the lot, and as many of other lots, in testers that ran both.

    RECORDS TO CHECK
    Problem           For example  Drives
    No lots recorded  A, B, C           4

    """
  logs = each("monday tuesday", "tuesday monday tuesday")
  with_tool(() => {
    expect run_command("--stages servo,final {logs}") == CommandResult { stdout: expected }
  })
}

test "each file may have its own columns, spelling and line endings" with scenarios {
  night = "\u{feff}Serial,Operator,Time,Stage,Station,Slot,Result,Failure_Code\r\n"
    + " A ,\"night, line 2\",2027-01-06 06:00,final,F1,7,FAIL,LINK\r\n"
    + "B,,2027-01-06 06:00,final,F1,8,Fail,HEAD\r\n"
    + "B,,2027-01-06 07:00,final,F1,8,PASS,\r\n"
    + ",,,,,,,\r\n"
  day = header + """
    2027-01-06 08:00:00,C,final,F1,7,pass,
    2027-01-06T00:00:00Z,B,final,F1,8,pass,
    2027-01-06 07:00:00,A,final,F1,07,pass,
    """
  expected = """
    DRIVE TEST YIELD REPORT
    3 drives: 3 passed, 0 scrapped, 0 in progress

    YIELD
    Stage       Drives  First attempt  Passed  Scrapped  In progress   Final
    final            3     1/3  33.3%       3         0            0  100.0%
    Whole line       3     1/3  33.3%       3         0            0  100.0%
    Final yield leaves out the drives in progress.

    FAILURE CAUSES AT FIRST ATTEMPT
    Code  Stage  Drives  Share  Passed elsewhere  Failed elsewhere  Scrapped
    HEAD  final       1  50.0%                 0                 0         0
    LINK  final       1  50.0%                 1                 0         0

    SUSPECT SLOTS: their rejects usually pass somewhere else
    None.
    Verdicts: 0 suspect, 0 not suspect, 2 below the minimum sample, 0 without a comparison group.
    Minimum: 5 rejects retested elsewhere, and 30 drives in the stage's other slots.

    SUSPECT LOTS: compared with other lots in the same testers
    None.
    Verdicts: 0 suspect, 0 not suspect, 2 below the minimum sample, 0 without a comparison group.
    Minimum: 30 drives of the lot, and as many of other lots, in testers that ran both.

    RECORDS TO CHECK
    None.

    """
  with_tool(() => {
    write_file("night", night)
    write_file("day", day)
    write_file("heads", "serial,component,lot\nA,heads,H1\nB,heads,H1\nC,heads,H1\n")
    write_file("media", "lot,serial,component\nM1,A,media\nM1,B,media\nM1,C,media\nM1,C,media\n")
    expect run_command("--stages final --lots heads --lots media day night")
      == CommandResult { stdout: expected }
  })
}

test "two logs that were joined into one file are refused" with scenarios {
  with_tool(() => {
    write_file(
      "joined",
      "{header}2027-01-05 08:00,A,final,F1,1,fail,X\n{header}2027-01-06 08:00,A,final,F1,2,pass,\n",
    )
    expect run_command("--stages final joined") == CommandResult {
      exit_code: 1,
      stderr: "drive-yield: joined, line 3: the header is repeated, so give each export as its own file\n",
    }
  })
}

test "spaces around the names in --stages are ignored" {
  expect stage_names(" servo ,\u{a0}final") == ["servo", "final"]
}

test "a log with no rows gives a report with no drives" with scenarios {
  with_tool(() => {
    write_file("empty", header)
    expect run_command("--stages servo empty").stdout.contains("\n0 drives: 0 passed,")
  })
}

test "a bad row stops the report, and is named" with scenarios {
  with_tool(() => {
    expect run_command("--stages servo monday") == CommandResult {
      exit_code: 1,
      stderr: "drive-yield: monday, line 6: stage is \"final\", but has to be one of --stages (servo)\n",
    }
  })
}

test "a missing file or a wrong option exits with 2" with scenarios {
  with_tool(() => {
    expect run_command("--stages servo x")
      == CommandResult { exit_code: 2, stderr: "drive-yield: x: no such file or folder\n" }
    expect run_command("--stages servo,final").exit_code == 2
    expect run_command("monday").exit_code == 2
    expect run_command("--stages servo,final,servo monday").stderr.contains("empty or repeated")
    expect run_command("--stages servo,,final monday").stderr.contains("empty or repeated")
    expect run_command("--help").stdout.contains("usage")
  })
}

test "a reader that goes away ends the tool with 141" with scenarios {
  with_tool(() => {
    process = start_command("--stages servo,final monday")
    process.close_output()
    expect process.wait_for_exit(1m) == 141
  })
}

const sample_log: [u8] = embed "../sample/log.csv"
const sample_lots: [u8] = embed "../sample/lots.csv"
const sample_report: [u8] = embed "../sample/report.txt"
const readme: [u8] = embed "../README.md"

test "the README's sample gives the report that's kept beside it" with scenarios {
  with_tool(() => {
    write_file("log", sample_log)
    write_file("lots", sample_lots)
    expect run_command("--stages servo,final --lots lots log").stdout.bytes == sample_report
  })
}

test "the README shows that report as it's printed" {
  expect readme.replace("\n    ", "\n").contains(sample_report)
}
