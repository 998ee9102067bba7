// The times that files and options may have. times.stet has the table of formats.
import time
import server/scenarios { CommandResult, run_command, write_file }
import /src/main { with_tool }
import /src/times
import ./helpers/logs { run_on_three_days }
import ./helpers/reports { header }

test "a date alone is midnight, Thai time, in an option, and a bad row in a file" with scenarios {
  with_tool(() => {
    write_file(
      "log",
      header + """
        2027-01-04 23:59:59,EARLY,servo,S1,1,pass,
        2027-01-05 00:00:00,ON-TIME,servo,S1,1,fail,
        """,
    )
    expect run_command("--stages servo --since 2027-01-05 log").stdout
      .contains("0 scrapped, 1 in progress\nLeft out: 1 drive that started before 2027-01-05.\n")
    expect run_command("--stages servo --since 2002-01-01 log").exit_code == 0
    expect run_command("--stages servo --since 2001-12-31 log").stderr.contains("have been reset")

    write_file("dated", "{header}2027-01-05,A,servo,S1,1,pass,")
    expect run_command("--stages servo dated").exit_code == 1
  })
}

test "seconds are optional with an offset, in files and in options" with scenarios {
  log = header + """
    2027-01-06T08:00+07:00,A,final,F1,1,fail,X
    2027-01-06T02:00Z,A,final,F2,1,pass,
    2027-01-06 09:59+09:00,B,final,F1,2,pass,
    2027-01-05T23:59-05:00,C,final,F1,3,pass,
    2027-01-06T05:00Z,D,final,F1,4,pass,
    """
  expected = """
    DRIVE TEST YIELD REPORT
    2 drives: 1 passed, 0 scrapped, 1 in progress
    Period: from 2027-01-06T01:00Z to 2027-01-06 12:00+07:00.
    Left out: 1 drive that finished before 2027-01-06T01:00Z.

    YIELD
    Stage       Drives  First attempt  Passed  Scrapped  In progress   Final
    final            2     1/2  50.0%       1         0            1  100.0%
    """
  with_tool(() => {
    write_file("log", log)
    write_file("lots", "serial,component,lot,swapped_in\nA,heads,H1,\nA,heads,H2,2027-01-06T03:00Z")
    period = "--from 2027-01-06T01:00Z --to '2027-01-06 12:00+07:00'"
    expect run_command("--stages final --lots lots log {period}").stdout.starts_with(expected)
  })
}

test "a time that's refused exits with 2, and its option is named" with scenarios {
  option = each("--from", "--to", "--since")
  with_tool(() => {
    for refused in ["yesterday", "2027-02-30", "2570-01-06", "2001-12-31", "2027-01-06T25:00"] {
      ended = run_on_three_days("{option} {refused}")
      expect ended.exit_code == 2 and ended.stdout == "" and ended.stderr.contains(option)
    }
  })
}

test "a time from a clock that was reset stops the report" with scenarios {
  with_tool(() => {
    write_file(
      "log",
      header + """
        2027-01-06 06:00:00,A,final,F1,1,fail,READ
        1970-01-01 07:05:00,A,final,F2,1,pass,
        """,
    )
    expect run_command("--stages final log") == CommandResult {
      exit_code: 1,
      stderr: "drive-yield: log, line 3: time is \"1970-01-01 07:05:00\", but has to be in 2002 or later, "
        + "Thai time (a clock may have been reset)\n",
    }
  })
}

test "an option that's too early is refused in the same words as a row" with scenarios {
  with_tool(() => {
    expect run_command("--stages servo,final monday --from 1970-01-01").stderr
      .contains("has to be {times.expected("1970-01-01 00:00")}")
  })
}

type Minutes = Int where 0 <= it <= 100_000_000

test "each time that's read is refused exactly if it's before 2002, Thai time" (
  distance: Minutes,
  is_early: Bool,
  has_offset: Bool,
) with scenarios {
  cutoff = time.parse("2002-01-01T00:00:00+07:00") else panic("it's a valid time")
  moment = if is_early { cutoff - 1s - 1m * distance } else { cutoff + 1m * distance }
  text = if has_offset { "{moment}" } else { "{"{moment + 7h}".first_bytes(19)}" }
  with_tool(() => {
    write_file("attempt", "{header}{text},A,final,F1,1,pass,")
    write_file("rework", "{header}{text},A,final,,,rework,")
    write_file("scrap", "{header}{text},A,,,,scrap,")
    write_file("lots", "serial,component,lot,swapped_in\nA,heads,H1,{text}")
    for (args, refusal) in [
      ("attempt", 1),
      ("rework", 1),
      ("scrap", 1),
      ("--lots lots", 1),
      ("--since {text}", 2),
      ("--from {text}", 2),
      ("--to {text}", 2),
    ] {
      ended = run_command("--stages servo,final monday {args}")
      expect ended.exit_code == if is_early { refusal } else { 0 }
      expect ended.stderr.contains("a clock may have been reset") == is_early
    }
  })
}
