// These tests run the real main on a simulated machine.
import time
import server/scenarios { CommandResult, run_command, start_command, write_file }
import ./tests/helpers/logs { run_on_three_days }
import ./tests/helpers/reports { header, section_of }

const monday = header + """
  2027-01-04 08:00:00,A,servo,S1,1,pass,
  2027-01-04 08:00:00,B,servo,S1,2,fail,SRV-SEEK
  2027-01-04 08:00:00,C,servo,S1,3,pass,
  2027-01-04 08:00:00,D,servo,S1,4,pass,
  2027-01-04 15:00:00,A,final,F1,1,pass,
  2027-01-04 15:00:00,C,final,F1,2,fail,HEAD-AMP
  """

const tuesday = header + """
  2027-01-05 08:00:00,B,servo,S1,1,pass,
  2027-01-05 08:00:00,C,final,F1,1,fail,HEAD-AMP
  2027-01-05 09:00:00,C,,,,scrap,
  2027-01-05 15:00:00,B,final,F1,1,pass,
  """

// The tests in tests/ run the command this way too, but only this file can see `main`.
pub fn with_tool(scene: fn()) {
  scenarios.run(main, autostart: false, files: [("monday", monday), ("tuesday", tuesday)], scene)
}

test "a drive's history may span several logs, in any order and overlapping" with scenarios {
  expected = """
    DRIVE TEST YIELD REPORT
    4 drives: 2 passed, 1 scrapped, 1 in progress

    YIELD
    Stage       Drives  First attempt  Passed  Scrapped  In progress   Final
    servo            4     3/4  75.0%       4         0            0  100.0%
    final            3     2/3  66.7%       2         1            0   66.7%
    Whole line       4     1/3  33.3%       2         1            1   66.7%
    Final yield leaves out the drives in progress.

    FAILURE CAUSES AT FIRST ATTEMPT
    Code      Stage  Drives  Share  Passed elsewhere  Failed elsewhere  Scrapped
    SRV-SEEK  servo       1  50.0%                 1                 0         0
    HEAD-AMP  final       1  50.0%                 0                 1         1

    SUSPECT SLOTS: their rejects usually pass somewhere else
    None.
    Verdicts: 0 suspect, 0 not suspect, 6 below the minimum sample, 0 without a comparison group.
    Minimum: 5 rejects retested elsewhere, and 30 drives in the stage's other slots.

    SUSPECT LOTS: compared with other lots in the same testers
    None.
    Verdicts: 0 suspect, 0 not suspect, 0 below the minimum sample, 0 without a comparison group.
    Minimum: 30 drives of the lot, and as many of other lots, in testers that ran both.

    RECORDS TO CHECK
    Problem           For example  Drives
    No lots recorded  A, B, C           4

    """
  logs = each("monday tuesday", "tuesday monday tuesday")
  with_tool(() => {
    expect run_command("--stages servo,final {logs}") == CommandResult { stdout: expected }
  })
}

test "a drive whose heads were swapped has to pass the last stage again" with scenarios {
  expected = """
    5 drives: 3 passed, 0 scrapped, 2 in progress

    YIELD
    Stage       Drives  First attempt  Passed  Scrapped  In progress   Final
    servo            5     5/5 100.0%       5         0            0  100.0%
    final            5     5/5 100.0%       3         0            2  100.0%
    Whole line       5     5/5 100.0%       3         0            2  100.0%
    """
  var log = "{header}2027-01-06 13:00,D3,final,F1,2,pass,\n"
  var lots = "serial,component,lot,swapped_in\n"
  for drive in 0..5 {
    log.add("2027-01-06 06:00,D{drive},servo,S1,1,pass,\n")
    log.add("2027-01-06 08:00,D{drive},final,F1,1,pass,\n")
    lots.add("D{drive},heads,H1,\n")
  }

  for drive, time in ["11:00", "08:00", "07:00", "11:00"] {
    lots.add("D{drive},heads,H2,2027-01-06 {time}\n")
  }

  with_tool(() => {
    write_file("log", log)
    write_file("lots", lots)
    expect run_command("--stages servo,final --lots lots log").stdout.contains(expected)
  })
}

test "a drive that's built but not yet tested is in progress" with scenarios {
  with_tool(() => {
    write_file("lots", "serial,component,lot\nA,heads,H1\nE,heads,H1\nE,media,M1\n")
    expect run_command("--stages servo,final --lots lots monday tuesday").stdout
      .contains("\n5 drives: 2 passed, 1 scrapped, 2 in progress\n")
  })
}

test "a date alone is midnight, Thai time, in an option, and a bad row in a file" with scenarios {
  with_tool(() => {
    write_file(
      "log",
      header + """
        2027-01-04 23:59:59,EARLY,servo,S1,1,pass,
        2027-01-05 00:00:00,ON-TIME,servo,S1,1,fail,
        """,
    )
    expect run_command("--stages servo --since 2027-01-05 log").stdout
      .contains("0 scrapped, 1 in progress\nLeft out: 1 drive that started before 2027-01-05.\n")
    expect run_command("--stages servo --since 2002-01-01 log").exit_code == 0
    expect run_command("--stages servo --since 2001-12-31 log").stderr.contains("have been reset")

    write_file("dated", "{header}2027-01-05,A,servo,S1,1,pass,")
    expect run_command("--stages servo dated").exit_code == 1
  })
}

test "a time that's refused exits with 2, and its option is named" with scenarios {
  option = each("--from", "--to", "--since")
  with_tool(() => {
    for refused in ["yesterday", "2027-02-30", "2570-01-06", "2001-12-31", "2027-01-06T25:00"] {
      ended = run_on_three_days("{option} {refused}")
      expect ended.exit_code == 2 and ended.stdout == "" and ended.stderr.contains(option)
    }
  })
}

test "seconds are optional with an offset, in files and in options" with scenarios {
  log = header + """
    2027-01-06T08:00+07:00,A,final,F1,1,fail,X
    2027-01-06T02:00Z,A,final,F2,1,pass,
    2027-01-06 09:59+09:00,B,final,F1,2,pass,
    2027-01-05T23:59-05:00,C,final,F1,3,pass,
    2027-01-06T05:00Z,D,final,F1,4,pass,
    """
  expected = """
    DRIVE TEST YIELD REPORT
    2 drives: 1 passed, 0 scrapped, 1 in progress
    Period: from 2027-01-06T01:00Z to 2027-01-06 12:00+07:00.
    Left out: 1 drive that finished before 2027-01-06T01:00Z.

    YIELD
    Stage       Drives  First attempt  Passed  Scrapped  In progress   Final
    final            2     1/2  50.0%       1         0            1  100.0%
    """
  with_tool(() => {
    write_file("log", log)
    write_file("lots", "serial,component,lot,swapped_in\nA,heads,H1,\nA,heads,H2,2027-01-06T03:00Z")
    period = "--from 2027-01-06T01:00Z --to '2027-01-06 12:00+07:00'"
    expect run_command("--stages final --lots lots log {period}").stdout.starts_with(expected)
  })
}

test "--every adds a row for each shift, and the last may be shorter" with scenarios {
  expected = """
    DRIVE TEST YIELD REPORT
    7 drives: 3 passed, 1 scrapped, 3 in progress
    Period: from 2027-01-05T13:00:00Z to 2027-01-07 06:00.
    Left out: 2 drives that started before 2027-01-05 12:00.
    Left out: 1 drive that finished before 2027-01-05T13:00:00Z.

    YIELD
    Stage       Drives  First attempt  Passed  Scrapped  In progress   Final
    servo            4     2/3  66.7%       3         1            0   75.0%
    final            5     3/5  60.0%       3         0            2  100.0%
    Whole line       7     2/5  40.0%       3         1            3   75.0%
    Final yield leaves out the drives in progress.

    FIRST-ATTEMPT TREND
    From                      servo       final  Whole line
    2027-01-05 20:00:00  0/0      -  2/3  66.7%  2/3  66.7%
    2027-01-06 06:00:00  1/2  50.0%  0/0      -  0/1   0.0%
    2027-01-06 16:00:00  0/0      -  0/1   0.0%  0/1   0.0%
    2027-01-07 02:00:00  1/1 100.0%  1/1 100.0%  0/0      -

    FAILURE CAUSES AT FIRST ATTEMPT
    Code  Stage  Drives  Share  Passed elsewhere  Failed elsewhere  Scrapped
    SEEK  servo       1  33.3%                 1                 0         0
    HEAD  final       1  33.3%                 0                 1         0
    LINK  final       1  33.3%                 1                 0         0

    SUSPECT SLOTS: their rejects usually pass somewhere else
    None.
    Verdicts: 0 suspect, 0 not suspect, 2 below the minimum sample, 0 without a comparison group.
    Minimum: 5 rejects retested elsewhere, and 30 drives in the stage's other slots.

    SUSPECT LOTS: compared with other lots in the same testers
    None.
    Verdicts: 0 suspect, 0 not suspect, 2 below the minimum sample, 0 without a comparison group.
    Minimum: 30 drives of the lot, and as many of other lots, in testers that ran both.

    RECORDS TO CHECK
    Problem                      For example  Drives
    Tested after being scrapped  J                 1

    """
  period = "--from 2027-01-05T13:00:00Z --to '2027-01-07 06:00'"
  with_tool(() => {
    expect run_on_three_days("{period} --every 10 --since '2027-01-05 12:00'")
      == CommandResult { stdout: expected }
  })
}

test "a trend has from one row to a thousand, even if they're empty" with scenarios {
  with_tool(() => {
    for hours in [24, 25, Int.max_value()] {
      day = run_on_three_days("--from 2027-01-05 --to 2027-01-06 --every {hours}").stdout
      expect section_of(day, "FIRST-ATTEMPT TREND")[1..]
        == ["2027-01-05 00:00:00  5/7  71.4%  3/3 100.0%  3/5  60.0%"]
    }

    longest = run_on_three_days("--from 2027-01-01 --to 2027-02-11T16:00 --every 1").stdout
    rows = section_of(longest, "FIRST-ATTEMPT TREND")[1..]
    expect rows.size == 1000
      and rows[999] == "2027-02-11 15:00:00  0/0      -  0/0      -  0/0      -"
  })
}

test "--every is refused below 1, without both ends, or for over a thousand rows" with scenarios {
  with_tool(() => {
    for options in [
      "--from 2027-01-05 --to 2027-01-06 --every 0",
      "--from 2027-01-05 --to 2027-01-06 --every -8",
      "--from 2027-01-05 --to 2027-01-06 --every 1.5",
      "--from 2027-01-05 --every 8",
      "--to 2027-01-06 --every 8",
      "--since 2027-01-05 --to 2027-01-06 --every 8",
      "--from 2027-01-01 --to 2027-02-11T16:00:01 --every 1",
    ] {
      ended = run_on_three_days(options)
      expect ended.exit_code == 2 and ended.stdout == "" and ended.stderr.contains("--every")
    }
  })
}

// With --by-tester, the report has to gain these lines just before the causes, and nothing else.
fn expect_testers(log_rows: Str, options: Str, lines: Str) {
  with_tool(() => {
    write_file("log", header + log_rows)
    plain = run_command("log {options}").stdout
    (above, some(below)) = plain.cut_text("\nFAILURE CAUSES") else panic("there are causes")
    expect run_command("log {options} --by-tester")
      == CommandResult { stdout: "{above}\nYIELD BY TESTER\n{lines}\n\nFAILURE CAUSES{below}" }
  })
}

test "--by-tester adds each tester's first-attempt yield, and the other testers'" with scenarios {
  log = """
    2027-01-06 06:00:00,A,servo,S1,1,pass,
    2027-01-06 06:01:00,B,servo,S1,1,pass,
    2027-01-06 06:02:00,C,servo,S1,1,pass,
    2027-01-06 06:03:00,D,servo,S1,1,pass,
    2027-01-06 06:04:00,E,servo,S1,1,pass,
    2027-01-06 07:00:00,A,final,F1,1,pass,
    2027-01-06 07:01:00,B,final,F1,1,pass,
    2027-01-06 07:02:00,C,final,F1,1,fail,LINK
    2027-01-06 07:03:00,D,final,F2,1,pass,
    2027-01-06 07:04:00,E,final,F2,1,fail,LINK
    """
  expected = """
    Stage  Station  First attempt  Other testers
    servo  S1          5/5 100.0%     0/0      -
    final  F2          1/2  50.0%     2/3  66.7%
    final  F1          2/3  66.7%     1/2  50.0%
    """
  expect_testers(log, "--stages servo,final", expected)
}

test "a tester gets a row for each of its stages, and a drive counts once in it" with scenarios {
  log = """
    2027-01-06 06:00:00,A,servo,T1,1,pass,
    2027-01-06 06:01:00,B,servo,T1,1,fail,SEEK
    2027-01-06 06:20:00,B,servo,T1,2,pass,
    2027-01-06 06:02:00,C,servo,T2,1,pass,
    2027-01-06 06:03:00,D,servo,T2,1,pass,
    2027-01-06 07:00:00,A,final,T1,1,fail,LINK
    2027-01-06 07:10:00,A,servo,,,rework,
    2027-01-06 07:20:00,A,servo,T1,1,pass,
    2027-01-06 08:00:00,A,final,T1,1,pass,
    2027-01-06 07:01:00,B,final,T1,1,pass,
    2027-01-06 07:01:00,B,final,T1,1,pass,
    2027-01-06 07:02:00,C,final,T3,1,pass,
    2027-01-06 07:02:00,C,final,T3,1,fail,LINK
    2027-01-06 07:03:00,D,final,T3,1,pass,
    2027-01-06 07:30:00,D,final,T3,2,fail,LINK
    """
  expected = """
    Stage  Station  First attempt  Other testers
    servo  T1          1/2  50.0%     2/2 100.0%
    servo  T2          2/2 100.0%     1/2  50.0%
    final  T1          1/2  50.0%     1/2  50.0%
    final  T3          1/2  50.0%     1/2  50.0%
    """
  expect_testers(log, "--stages servo,final", expected)
}

test "the testers follow the trend, and only count the period's first attempts" with scenarios {
  log = """
    2027-01-06 01:00:00,A,servo,S1,1,pass,
    2027-01-06 01:10:00,B,servo,S1,1,pass,
    2027-01-06 01:20:00,C,servo,S1,1,pass,
    2027-01-06 05:00:00,A,final,F3,1,fail,LINK
    2027-01-06 06:30:00,A,final,F3,2,pass,
    2027-01-06 06:00:00,B,final,F1,1,pass,
    2027-01-06 14:20:00,C,final,F2,1,fail,LINK
    2027-01-06 06:10:00,D,servo,S2,1,pass,
    2027-01-06 16:00:00,D,final,F2,1,pass,
    2027-01-06 06:20:00,E,servo,S2,1,pass,
    2027-01-06 22:00:00,E,final,F1,1,fail,LINK
    """
  expected = """
    Stage  Station  First attempt  Other testers
    servo  S2          2/2 100.0%     0/0      -
    final  F2          1/2  50.0%     1/1 100.0%
    final  F1          1/1 100.0%     1/2  50.0%
    """
  expect_testers(
    log,
    "--stages servo,final --from '2027-01-06 06:00' --to '2027-01-06 22:00' --every 8",
    expected,
  )
}

test "the testers don't count the drives that --since leaves out" with scenarios {
  log = """
    2027-01-06 05:50:00,A,servo,S1,1,pass,
    2027-01-06 07:00:00,A,final,F1,1,fail,LINK
    2027-01-06 06:00:00,B,servo,S2,1,pass,
    2027-01-06 07:01:00,B,final,F1,1,pass,
    2027-01-06 06:05:00,C,servo,S2,1,fail,SEEK
    2027-01-06 06:30:00,C,,,,scrap,
    """
  expected = """
    Stage  Station  First attempt  Other testers
    servo  S2          1/2  50.0%     0/0      -
    final  F1          1/1 100.0%     0/0      -
    """
  expect_testers(log, "--stages servo,final --since '2027-01-06 06:00'", expected)
}

test "with no first attempt in the period, there are no testers to list" with scenarios {
  log = "2027-01-06 06:00:00,A,servo,S1,1,pass,\n2027-01-06 07:00:00,A,final,F1,1,pass,"
  expect_testers(log, "--stages servo,final --from 2027-01-07", "None.")
}

test "what ran in a suspect slot counts for its tester" with scenarios {
  var log = ""
  for drive in 0..5 {
    log.add("2027-01-06 06:00:00,R{drive},final,F1,1,fail,LINK\n")
    log.add("2027-01-06 07:40:00,R{drive},final,F1,2,pass,\n")
  }

  for drive in 0..15 {
    log.add("2027-01-06 06:10:00,A{drive},final,F1,2,pass,\n")
    log.add("2027-01-06 06:10:00,B{drive},final,F2,1,pass,\n")
  }

  expected = """
    Stage  Station  First attempt  Other testers
    final  F1        15/20  75.0%   15/15 100.0%
    final  F2        15/15 100.0%   15/20  75.0%
    """
  expect_testers(log, "--stages final", expected)
  with_tool(() => {
    write_file("log", header + log)
    expect run_command("log --stages final --by-tester").stdout.contains("\nF1       1     final ")
  })
}

test "a tester's yield doesn't gain from passing another tester's rejects" with scenarios {
  log = """
    2027-01-06 06:00:00,A,final,F1,1,fail,LINK
    2027-01-06 06:00:00,B,final,F1,2,fail,LINK
    2027-01-06 06:00:00,C,final,F1,3,pass,
    2027-01-06 06:00:00,D,final,F2,1,fail,LINK
    2027-01-06 07:00:00,A,final,F2,1,pass,
    2027-01-06 07:00:00,B,final,F3,1,pass,
    """
  expected = """
    Stage  Station  First attempt  Other testers
    final  F2          0/1   0.0%     1/3  33.3%
    final  F1          1/3  33.3%     0/1   0.0%
    """
  expect_testers(log, "--stages final", expected)
  expect_testers(log, "--stages final --from '2027-01-06 07:00'", "None.")
}

test "spaces around the names in --stages are ignored" {
  expect stage_names(" servo ,\u{a0}final") == ["servo", "final"]
}

test "a log with no rows gives a report with no drives" with scenarios {
  with_tool(() => {
    write_file("empty", header)
    expect run_command("--stages servo empty").stdout.contains("\n0 drives: 0 passed,")
  })
}

test "a bad row stops the report, and is named" with scenarios {
  with_tool(() => {
    expect run_command("--stages servo monday") == CommandResult {
      exit_code: 1,
      stderr: "drive-yield: monday, line 6: stage is \"final\", but has to be one of --stages (servo)\n",
    }
  })
}

test "a time from a clock that was reset stops the report" with scenarios {
  with_tool(() => {
    write_file(
      "log",
      header + """
        2027-01-06 06:00:00,A,final,F1,1,fail,READ
        1970-01-01 07:05:00,A,final,F2,1,pass,
        """,
    )
    expect run_command("--stages final log") == CommandResult {
      exit_code: 1,
      stderr: "drive-yield: log, line 3: time is \"1970-01-01 07:05:00\", but has to be in 2002 or later, "
        + "Thai time (a clock may have been reset)\n",
    }
  })
}

test "an option that's too early is refused in the same words as a row" with scenarios {
  with_tool(() => {
    expect run_command("--stages servo,final monday --from 1970-01-01").stderr
      .contains("has to be {times.expected("1970-01-01 00:00")}")
  })
}

type Minutes = Int where 0 <= it <= 100_000_000

test "each time that's read is refused exactly if it's before 2002, Thai time" (
  distance: Minutes,
  is_early: Bool,
  has_offset: Bool,
) with scenarios {
  cutoff = time.parse("2002-01-01T00:00:00+07:00") else panic("it's a valid time")
  moment = if is_early { cutoff - 1s - 1m * distance } else { cutoff + 1m * distance }
  text = if has_offset { "{moment}" } else { "{"{moment + 7h}".first_bytes(19)}" }
  with_tool(() => {
    write_file("attempt", "{header}{text},A,final,F1,1,pass,")
    write_file("rework", "{header}{text},A,final,,,rework,")
    write_file("scrap", "{header}{text},A,,,,scrap,")
    write_file("lots", "serial,component,lot,swapped_in\nA,heads,H1,{text}")
    for (args, refusal) in [
      ("attempt", 1),
      ("rework", 1),
      ("scrap", 1),
      ("--lots lots", 1),
      ("--since {text}", 2),
      ("--from {text}", 2),
      ("--to {text}", 2),
    ] {
      ended = run_command("--stages servo,final monday {args}")
      expect ended.exit_code == if is_early { refusal } else { 0 }
      expect ended.stderr.contains("a clock may have been reset") == is_early
    }
  })
}

test "a missing file or a wrong option exits with 2" with scenarios {
  with_tool(() => {
    expect run_command("--stages servo x")
      == CommandResult { exit_code: 2, stderr: "drive-yield: x: no such file or folder\n" }
    expect run_command("--stages servo,final").exit_code == 2
    expect run_command("monday").exit_code == 2
    expect run_command("--stages servo,final,servo monday").stderr.contains("empty or repeated")
    expect run_command("--stages servo,,final monday").stderr.contains("empty or repeated")
    expect run_command("--help").stdout.contains("usage")
  })
}

test "a reader that goes away ends the tool with 141" with scenarios {
  with_tool(() => {
    process = start_command("--stages servo,final monday")
    process.close_output()
    expect process.wait_for_exit(1m) == 141
  })
}

const sample_log: [u8] = embed "../sample/log.csv"
const sample_lots: [u8] = embed "../sample/lots.csv"
const sample_report: [u8] = embed "../sample/report.txt"

test "the README's sample gives the report that's kept beside it" with scenarios {
  with_tool(() => {
    write_file("log", sample_log)
    write_file("lots", sample_lots)
    expect run_command("--stages servo,final --lots lots log").stdout.bytes == sample_report
  })
}
