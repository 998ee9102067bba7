// These tests run the real main on a simulated machine.
import time
import server/scenarios { CommandResult, run_command, start_command, write_file }
import ./tests/helpers/logs { run_on_three_days }
import ./tests/helpers/reports { header }

const monday = header + """
  2027-01-04 08:00:00,A,servo,S1,1,pass,
  2027-01-04 08:00:00,B,servo,S1,2,fail,SRV-SEEK
  2027-01-04 08:00:00,C,servo,S1,3,pass,
  2027-01-04 08:00:00,D,servo,S1,4,pass,
  2027-01-04 15:00:00,A,final,F1,1,pass,
  2027-01-04 15:00:00,C,final,F1,2,fail,HEAD-AMP
  """

const tuesday = header + """
  2027-01-05 08:00:00,B,servo,S1,1,pass,
  2027-01-05 08:00:00,C,final,F1,1,fail,HEAD-AMP
  2027-01-05 09:00:00,C,,,,scrap,
  2027-01-05 15:00:00,B,final,F1,1,pass,
  """

// The tests in tests/ run the command this way too, but only this file can see `main`.
pub fn with_tool(scene: fn()) {
  scenarios.run(main, autostart: false, files: [("monday", monday), ("tuesday", tuesday)], scene)
}

test "a drive's history may span several logs, in any order and overlapping" with scenarios {
  expected = """
    DRIVE TEST YIELD REPORT
    4 drives: 2 passed, 1 scrapped, 1 in progress

    YIELD
    Stage       Drives  First attempt  Passed  Scrapped  In progress   Final
    servo            4     3/4  75.0%       4         0            0  100.0%
    final            3     2/3  66.7%       2         1            0   66.7%
    Whole line       4     1/3  33.3%       2         1            1   66.7%
    Final yield leaves out the drives in progress.

    FAILURE CAUSES AT FIRST ATTEMPT
    Code      Stage  Drives  Share  Passed elsewhere  Failed elsewhere  Scrapped
    SRV-SEEK  servo       1  50.0%                 1                 0         0
    HEAD-AMP  final       1  50.0%                 0                 1         1

    SUSPECT SLOTS: their rejects usually pass somewhere else
    None.
    Verdicts: 0 suspect, 0 not suspect, 6 below the minimum sample, 0 without a comparison group.
    Minimum: 5 rejects retested elsewhere, and 30 drives in the stage's other slots.

    SUSPECT LOTS: compared with other lots in the same testers
    None.
    Verdicts: 0 suspect, 0 not suspect, 0 below the minimum sample, 0 without a comparison group.
    Minimum: 30 drives of the lot, and as many of other lots, in testers that ran both.

    RECORDS TO CHECK
    Problem           For example  Drives
    No lots recorded  A, B, C           4

    """
  logs = each("monday tuesday", "tuesday monday tuesday")
  with_tool(() => {
    expect run_command("--stages servo,final {logs}") == CommandResult { stdout: expected }
  })
}

test "a drive whose heads were swapped has to pass the last stage again" with scenarios {
  expected = """
    5 drives: 3 passed, 0 scrapped, 2 in progress

    YIELD
    Stage       Drives  First attempt  Passed  Scrapped  In progress   Final
    servo            5     5/5 100.0%       5         0            0  100.0%
    final            5     5/5 100.0%       3         0            2  100.0%
    Whole line       5     5/5 100.0%       3         0            2  100.0%
    """
  var log = "{header}2027-01-06 13:00,D3,final,F1,2,pass,\n"
  var lots = "serial,component,lot,swapped_in\n"
  for drive in 0..5 {
    log.add("2027-01-06 06:00,D{drive},servo,S1,1,pass,\n")
    log.add("2027-01-06 08:00,D{drive},final,F1,1,pass,\n")
    lots.add("D{drive},heads,H1,\n")
  }

  for drive, time in ["11:00", "08:00", "07:00", "11:00"] {
    lots.add("D{drive},heads,H2,2027-01-06 {time}\n")
  }

  with_tool(() => {
    write_file("log", log)
    write_file("lots", lots)
    expect run_command("--stages servo,final --lots lots log").stdout.contains(expected)
  })
}

test "a drive that's built but not yet tested is in progress" with scenarios {
  with_tool(() => {
    write_file("lots", "serial,component,lot\nA,heads,H1\nE,heads,H1\nE,media,M1\n")
    expect run_command("--stages servo,final --lots lots monday tuesday").stdout
      .contains("\n5 drives: 2 passed, 1 scrapped, 2 in progress\n")
  })
}

test "a date alone is midnight, Thai time, in an option, and a bad row in a file" with scenarios {
  with_tool(() => {
    write_file(
      "log",
      header + """
        2027-01-04 23:59:59,EARLY,servo,S1,1,pass,
        2027-01-05 00:00:00,ON-TIME,servo,S1,1,fail,
        """,
    )
    expect run_command("--stages servo --since 2027-01-05 log").stdout
      .contains("0 scrapped, 1 in progress\nLeft out: 1 drive that started before 2027-01-05.\n")
    expect run_command("--stages servo --since 2002-01-01 log").exit_code == 0
    expect run_command("--stages servo --since 2001-12-31 log").stderr.contains("have been reset")

    write_file("dated", "{header}2027-01-05,A,servo,S1,1,pass,")
    expect run_command("--stages servo dated").exit_code == 1
  })
}

test "a time that's refused exits with 2, and its option is named" with scenarios {
  option = each("--from", "--to", "--since")
  with_tool(() => {
    for refused in ["yesterday", "2027-02-30", "2570-01-06", "2001-12-31", "2027-01-06T25:00"] {
      ended = run_on_three_days("{option} {refused}")
      expect ended.exit_code == 2 and ended.stdout == "" and ended.stderr.contains(option)
    }
  })
}

test "seconds are optional with an offset, in files and in options" with scenarios {
  log = header + """
    2027-01-06T08:00+07:00,A,final,F1,1,fail,X
    2027-01-06T02:00Z,A,final,F2,1,pass,
    2027-01-06 09:59+09:00,B,final,F1,2,pass,
    2027-01-05T23:59-05:00,C,final,F1,3,pass,
    2027-01-06T05:00Z,D,final,F1,4,pass,
    """
  expected = """
    DRIVE TEST YIELD REPORT
    2 drives: 1 passed, 0 scrapped, 1 in progress
    Period: from 2027-01-06T01:00Z to 2027-01-06 12:00+07:00.
    Left out: 1 drive that finished before 2027-01-06T01:00Z.

    YIELD
    Stage       Drives  First attempt  Passed  Scrapped  In progress   Final
    final            2     1/2  50.0%       1         0            1  100.0%
    """
  with_tool(() => {
    write_file("log", log)
    write_file("lots", "serial,component,lot,swapped_in\nA,heads,H1,\nA,heads,H2,2027-01-06T03:00Z")
    period = "--from 2027-01-06T01:00Z --to '2027-01-06 12:00+07:00'"
    expect run_command("--stages final --lots lots log {period}").stdout.starts_with(expected)
  })
}

test "spaces around the names in --stages are ignored" {
  expect stage_names(" servo ,\u{a0}final") == ["servo", "final"]
}

test "a log with no rows gives a report with no drives" with scenarios {
  with_tool(() => {
    write_file("empty", header)
    expect run_command("--stages servo empty").stdout.contains("\n0 drives: 0 passed,")
  })
}

test "a bad row stops the report, and is named" with scenarios {
  with_tool(() => {
    expect run_command("--stages servo monday") == CommandResult {
      exit_code: 1,
      stderr: "drive-yield: monday, line 6: stage is \"final\", but has to be one of --stages (servo)\n",
    }
  })
}

test "a time from a clock that was reset stops the report" with scenarios {
  with_tool(() => {
    write_file(
      "log",
      header + """
        2027-01-06 06:00:00,A,final,F1,1,fail,READ
        1970-01-01 07:05:00,A,final,F2,1,pass,
        """,
    )
    expect run_command("--stages final log") == CommandResult {
      exit_code: 1,
      stderr: "drive-yield: log, line 3: time is \"1970-01-01 07:05:00\", but has to be in 2002 or later, "
        + "Thai time (a clock may have been reset)\n",
    }
  })
}

test "an option that's too early is refused in the same words as a row" with scenarios {
  with_tool(() => {
    expect run_command("--stages servo,final monday --from 1970-01-01").stderr
      .contains("has to be {times.expected("1970-01-01 00:00")}")
  })
}

type Minutes = Int where 0 <= it <= 100_000_000

test "each time that's read is refused exactly if it's before 2002, Thai time" (
  distance: Minutes,
  is_early: Bool,
  has_offset: Bool,
) with scenarios {
  cutoff = time.parse("2002-01-01T00:00:00+07:00") else panic("it's a valid time")
  moment = if is_early { cutoff - 1s - 1m * distance } else { cutoff + 1m * distance }
  text = if has_offset { "{moment}" } else { "{"{moment + 7h}".first_bytes(19)}" }
  with_tool(() => {
    write_file("attempt", "{header}{text},A,final,F1,1,pass,")
    write_file("rework", "{header}{text},A,final,,,rework,")
    write_file("scrap", "{header}{text},A,,,,scrap,")
    write_file("lots", "serial,component,lot,swapped_in\nA,heads,H1,{text}")
    for (args, refusal) in [
      ("attempt", 1),
      ("rework", 1),
      ("scrap", 1),
      ("--lots lots", 1),
      ("--since {text}", 2),
      ("--from {text}", 2),
      ("--to {text}", 2),
    ] {
      ended = run_command("--stages servo,final monday {args}")
      expect ended.exit_code == if is_early { refusal } else { 0 }
      expect ended.stderr.contains("a clock may have been reset") == is_early
    }
  })
}

test "a missing file or a wrong option exits with 2" with scenarios {
  with_tool(() => {
    expect run_command("--stages servo x")
      == CommandResult { exit_code: 2, stderr: "drive-yield: x: no such file or folder\n" }
    expect run_command("--stages servo,final").exit_code == 2
    expect run_command("monday").exit_code == 2
    expect run_command("--stages servo,final,servo monday").stderr.contains("empty or repeated")
    expect run_command("--stages servo,,final monday").stderr.contains("empty or repeated")
    expect run_command("--help").stdout.contains("usage")
  })
}

test "a reader that goes away ends the tool with 141" with scenarios {
  with_tool(() => {
    process = start_command("--stages servo,final monday")
    process.close_output()
    expect process.wait_for_exit(1m) == 141
  })
}

const sample_log: [u8] = embed "../sample/log.csv"
const sample_lots: [u8] = embed "../sample/lots.csv"
const sample_report: [u8] = embed "../sample/report.txt"

test "the README's sample gives the report that's kept beside it" with scenarios {
  with_tool(() => {
    write_file("log", sample_log)
    write_file("lots", sample_lots)
    expect run_command("--stages servo,final --lots lots log").stdout.bytes == sample_report
  })
}
