// The first-attempt trend that --every adds.
import random
import server/scenarios { CommandResult }
import /src/main { with_tool }
import /src/scopes { GivenTime, Scope }
import ./helpers/busy_floors { at_minute, draw_staggered_floor, export, happens, in_full }
import ./helpers/logs { run_on_three_days }
import ./helpers/reports { fractions_in, section_of }

test "--every adds a row for each shift, and the last may be shorter" with scenarios {
  expected = """
    DRIVE TEST YIELD REPORT
    7 drives: 3 passed, 1 scrapped, 3 in progress
    Period: from 2027-01-05T13:00:00Z to 2027-01-07 06:00.
    Left out: 2 drives that started before 2027-01-05 12:00.
    Left out: 1 drive that finished before 2027-01-05T13:00:00Z.

    YIELD
    Stage       Drives  First attempt  Passed  Scrapped  In progress   Final
    servo            4     2/3  66.7%       3         1            0   75.0%
    final            5     3/5  60.0%       3         0            2  100.0%
    Whole line       7     2/5  40.0%       3         1            3   75.0%
    Final yield leaves out the drives in progress.

    FIRST-ATTEMPT TREND
    From                      servo       final  Whole line
    2027-01-05 20:00:00  0/0      -  2/3  66.7%  2/3  66.7%
    2027-01-06 06:00:00  1/2  50.0%  0/0      -  0/1   0.0%
    2027-01-06 16:00:00  0/0      -  0/1   0.0%  0/1   0.0%
    2027-01-07 02:00:00  1/1 100.0%  1/1 100.0%  0/0      -

    FAILURE CAUSES AT FIRST ATTEMPT
    Code  Stage  Drives  Share  Passed elsewhere  Failed elsewhere  Scrapped
    SEEK  servo       1  33.3%                 1                 0         0
    HEAD  final       1  33.3%                 0                 1         0
    LINK  final       1  33.3%                 1                 0         0

    SUSPECT SLOTS: their rejects usually pass somewhere else
    None.
    Verdicts: 0 suspect, 0 not suspect, 2 below the minimum sample, 0 without a comparison group.
    Minimum: 5 rejects retested elsewhere, and 30 drives in the stage's other slots.

    SUSPECT LOTS: compared with other lots in the same testers
    None.
    Verdicts: 0 suspect, 0 not suspect, 2 below the minimum sample, 0 without a comparison group.
    Minimum: 30 drives of the lot, and as many of other lots, in testers that ran both.

    RECORDS TO CHECK
    Problem                      For example  Drives
    Tested after being scrapped  J                 1

    """
  period = "--from 2027-01-05T13:00:00Z --to '2027-01-07 06:00'"
  with_tool(() => {
    expect run_on_three_days("{period} --every 10 --since '2027-01-05 12:00'")
      == CommandResult { stdout: expected }
  })
}

test "a trend has from one row to a thousand, even if they're empty" with scenarios {
  with_tool(() => {
    for hours in [24, 25, Int.max_value()] {
      day = run_on_three_days("--from 2027-01-05 --to 2027-01-06 --every {hours}").stdout
      expect section_of(day, "FIRST-ATTEMPT TREND")[1..]
        == ["2027-01-05 00:00:00  5/7  71.4%  3/3 100.0%  3/5  60.0%"]
    }

    longest = run_on_three_days("--from 2027-01-01 --to 2027-02-11T16:00 --every 1").stdout
    rows = section_of(longest, "FIRST-ATTEMPT TREND")[1..]
    expect rows.size == 1000
      and rows[999] == "2027-02-11 15:00:00  0/0      -  0/0      -  0/0      -"
  })
}

test "--every is refused below 1, without both ends, or for over a thousand rows" with scenarios {
  with_tool(() => {
    for options in [
      "--from 2027-01-05 --to 2027-01-06 --every 0",
      "--from 2027-01-05 --to 2027-01-06 --every -8",
      "--from 2027-01-05 --to 2027-01-06 --every 1.5",
      "--from 2027-01-05 --every 8",
      "--to 2027-01-06 --every 8",
      "--since 2027-01-05 --to 2027-01-06 --every 8",
      "--from 2027-01-01 --to 2027-02-11T16:00:01 --every 1",
    ] {
      ended = run_on_three_days(options)
      expect ended.exit_code == 2 and ended.stdout == "" and ended.stderr.contains("--every")
    }
  })
}

test "each shift's row is its own report's first attempts, and they add up to the period's" (
  seed: u32,
) {
  var rng = random.new(seed)
  start = rng.below(30)
  end = start + 1 + rng.below(24)
  length = 4 + rng.below(8)
  since: GivenTime? = if happens(edit rng, 30) { at_minute(rng.below(30)) } else { none }
  rows = export(draw_staggered_floor(seed))
  whole = rows.report(in_full, Scope {
    start: at_minute(start),
    end: at_minute(end),
    since,
    shift_length: 1m * length,
  })

  var totals = List.filled(6, 0), shift_start = start
  for row in section_of(whole, "FIRST-ATTEMPT TREND")[1..] {
    shift_end = min(shift_start + length, end)
    alone = rows.report(in_full, Scope {
      start: at_minute(shift_start),
      end: at_minute(shift_end),
      since,
    })

    counts = fractions_in(section_of(alone, "YIELD"))
    expect fractions_in([row]) == counts
    for at, count in counts { totals[at] += count }
    shift_start = shift_end
  }

  expect shift_start == end and totals == fractions_in(section_of(whole, "YIELD"))
}
