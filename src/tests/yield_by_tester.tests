// The section that --by-tester adds.
import random
import server/scenarios { CommandResult, run_command, write_file }
import /src/drives { Attempt }
import /src/main { with_tool }
import /src/report { Request }
import /src/scopes { Scope }
import ./helpers/busy_floors {
  at_minute, draw_place, draw_staggered_floor, export, happens, in_full,
}
import ./helpers/reports { fractions_in, header, section_of, stages }

// With --by-tester, the report has to gain these lines just before the causes, and nothing else.
fn expect_testers(log_rows: Str, options: Str, lines: Str) {
  with_tool(() => {
    write_file("log", header + log_rows)
    plain = run_command("log {options}").stdout
    (above, some(below)) = plain.cut_text("\nFAILURE CAUSES") else panic("there are causes")
    expect run_command("log {options} --by-tester")
      == CommandResult { stdout: "{above}\nYIELD BY TESTER\n{lines}\n\nFAILURE CAUSES{below}" }
  })
}

test "--by-tester adds each tester's first-attempt yield, and the other testers'" with scenarios {
  log = """
    2027-01-06 06:00:00,A,servo,S1,1,pass,
    2027-01-06 06:01:00,B,servo,S1,1,pass,
    2027-01-06 06:02:00,C,servo,S1,1,pass,
    2027-01-06 06:03:00,D,servo,S1,1,pass,
    2027-01-06 06:04:00,E,servo,S1,1,pass,
    2027-01-06 07:00:00,A,final,F1,1,pass,
    2027-01-06 07:01:00,B,final,F1,1,pass,
    2027-01-06 07:02:00,C,final,F1,1,fail,LINK
    2027-01-06 07:03:00,D,final,F2,1,pass,
    2027-01-06 07:04:00,E,final,F2,1,fail,LINK
    """
  expected = """
    Stage  Station  First attempt  Other testers
    servo  S1          5/5 100.0%     0/0      -
    final  F2          1/2  50.0%     2/3  66.7%
    final  F1          2/3  66.7%     1/2  50.0%
    """
  expect_testers(log, "--stages servo,final", expected)
}

test "a tester gets a row for each of its stages, and a drive counts once in it" with scenarios {
  log = """
    2027-01-06 06:00:00,A,servo,T1,1,pass,
    2027-01-06 06:01:00,B,servo,T1,1,fail,SEEK
    2027-01-06 06:20:00,B,servo,T1,2,pass,
    2027-01-06 06:02:00,C,servo,T2,1,pass,
    2027-01-06 06:03:00,D,servo,T2,1,pass,
    2027-01-06 07:00:00,A,final,T1,1,fail,LINK
    2027-01-06 07:10:00,A,servo,,,rework,
    2027-01-06 07:20:00,A,servo,T1,1,pass,
    2027-01-06 08:00:00,A,final,T1,1,pass,
    2027-01-06 07:01:00,B,final,T1,1,pass,
    2027-01-06 07:01:00,B,final,T1,1,pass,
    2027-01-06 07:02:00,C,final,T3,1,pass,
    2027-01-06 07:02:00,C,final,T3,1,fail,LINK
    2027-01-06 07:03:00,D,final,T3,1,pass,
    2027-01-06 07:30:00,D,final,T3,2,fail,LINK
    """
  expected = """
    Stage  Station  First attempt  Other testers
    servo  T1          1/2  50.0%     2/2 100.0%
    servo  T2          2/2 100.0%     1/2  50.0%
    final  T1          1/2  50.0%     1/2  50.0%
    final  T3          1/2  50.0%     1/2  50.0%
    """
  expect_testers(log, "--stages servo,final", expected)
}

test "the testers follow the trend, and only count the period's first attempts" with scenarios {
  log = """
    2027-01-06 01:00:00,A,servo,S1,1,pass,
    2027-01-06 01:10:00,B,servo,S1,1,pass,
    2027-01-06 01:20:00,C,servo,S1,1,pass,
    2027-01-06 05:00:00,A,final,F3,1,fail,LINK
    2027-01-06 06:30:00,A,final,F3,2,pass,
    2027-01-06 06:00:00,B,final,F1,1,pass,
    2027-01-06 14:20:00,C,final,F2,1,fail,LINK
    2027-01-06 06:10:00,D,servo,S2,1,pass,
    2027-01-06 16:00:00,D,final,F2,1,pass,
    2027-01-06 06:20:00,E,servo,S2,1,pass,
    2027-01-06 22:00:00,E,final,F1,1,fail,LINK
    """
  expected = """
    Stage  Station  First attempt  Other testers
    servo  S2          2/2 100.0%     0/0      -
    final  F2          1/2  50.0%     1/1 100.0%
    final  F1          1/1 100.0%     1/2  50.0%
    """
  expect_testers(
    log,
    "--stages servo,final --from '2027-01-06 06:00' --to '2027-01-06 22:00' --every 8",
    expected,
  )
}

test "the testers don't count the drives that --since leaves out" with scenarios {
  log = """
    2027-01-06 05:50:00,A,servo,S1,1,pass,
    2027-01-06 07:00:00,A,final,F1,1,fail,LINK
    2027-01-06 06:00:00,B,servo,S2,1,pass,
    2027-01-06 07:01:00,B,final,F1,1,pass,
    2027-01-06 06:05:00,C,servo,S2,1,fail,SEEK
    2027-01-06 06:30:00,C,,,,scrap,
    """
  expected = """
    Stage  Station  First attempt  Other testers
    servo  S2          1/2  50.0%     0/0      -
    final  F1          1/1 100.0%     0/0      -
    """
  expect_testers(log, "--stages servo,final --since '2027-01-06 06:00'", expected)
}

test "with no first attempt in the period, there are no testers to list" with scenarios {
  log = "2027-01-06 06:00:00,A,servo,S1,1,pass,\n2027-01-06 07:00:00,A,final,F1,1,pass,"
  expect_testers(log, "--stages servo,final --from 2027-01-07", "None.")
}

test "what ran in a suspect slot counts for its tester" with scenarios {
  var log = ""
  for drive in 0..5 {
    log.add("2027-01-06 06:00:00,R{drive},final,F1,1,fail,LINK\n")
    log.add("2027-01-06 07:40:00,R{drive},final,F1,2,pass,\n")
  }

  for drive in 0..15 {
    log.add("2027-01-06 06:10:00,A{drive},final,F1,2,pass,\n")
    log.add("2027-01-06 06:10:00,B{drive},final,F2,1,pass,\n")
  }

  expected = """
    Stage  Station  First attempt  Other testers
    final  F1        15/20  75.0%   15/15 100.0%
    final  F2        15/15 100.0%   15/20  75.0%
    """
  expect_testers(log, "--stages final", expected)
  with_tool(() => {
    write_file("log", header + log)
    expect run_command("log --stages final --by-tester").stdout.contains("\nF1       1     final ")
  })
}

test "a tester's yield doesn't gain from passing another tester's rejects" with scenarios {
  log = """
    2027-01-06 06:00:00,A,final,F1,1,fail,LINK
    2027-01-06 06:00:00,B,final,F1,2,fail,LINK
    2027-01-06 06:00:00,C,final,F1,3,pass,
    2027-01-06 06:00:00,D,final,F2,1,fail,LINK
    2027-01-06 07:00:00,A,final,F2,1,pass,
    2027-01-06 07:00:00,B,final,F3,1,pass,
    """
  expected = """
    Stage  Station  First attempt  Other testers
    final  F2          0/1   0.0%     1/3  33.3%
    final  F1          1/3  33.3%     0/1   0.0%
    """
  expect_testers(log, "--stages final", expected)
  expect_testers(log, "--stages final --from '2027-01-06 07:00'", "None.")
}

// Each option is given on some of the floors.
fn draw_scope(edit rng: random.Rng) -> Scope {
  start = rng.below(30)
  Scope {
    start: if happens(edit rng, 50) { at_minute(start) } else { none },
    end: if happens(edit rng, 50) { at_minute(start + 1 + rng.below(24)) } else { none },
    since: if happens(edit rng, 30) { at_minute(rng.below(30)) } else { none },
    shift_length: if happens(edit rng, 50) { 5m } else { none },
  }
}

test "--by-tester only adds its section" (seed: u32) {
  var rng = random.new(seed)
  scope = draw_scope(edit rng)
  rows = export(draw_staggered_floor(seed))
  text = rows.report(in_full, scope)
  added = "\nYIELD BY TESTER\n{section_of(text, "YIELD BY TESTER").join("\n")}\n"
  expect text == rows.report(Request { ..in_full, lists_testers: false }, scope)
    .replace("\nFAILURE CAUSES", "{added}\nFAILURE CAUSES")
}

test "a stage's testers add up to its first attempts, and so does each with the others" (
  seed: u32,
) {
  var rng = random.new(seed)
  text = export(draw_staggered_floor(seed)).report(in_full, draw_scope(edit rng))
  for name in stages {
    whole = fractions_in(section_of(text, "YIELD").filter(row => row.starts_with(name)))
    rows = section_of(text, "YIELD BY TESTER").filter(row => row.starts_with(name))
    counts = rows.map(row => fractions_in([row]))
    for way, total in whole {
      expect counts.sum(row => row[way]) == total
      expect counts.all(row => row[way] + row[way + 2] == total)
    }
  }
}

test "no retest changes a tester's yield, wherever it ran and wherever the period starts" (
  seed: u32,
) {
  var rng = random.new(seed), all = draw_staggered_floor(seed)
  scope = draw_scope(edit rng)
  before = export(all).report(in_full, scope)

  // The floor has up to three testers, so the fourth only runs retests.
  for edit drive in all {
    for earlier in copy drive.attempts {
      drive.attempts.push(Attempt {
        time: earlier.time + 1m * (1 + rng.below(10)),
        stage: earlier.stage,
        place: draw_place(edit rng, testers: 4),
        failure_code: if happens(edit rng, 30) { "E1" } else { none },
      })
    }
  }

  after = export(all).report(in_full, scope)
  expect section_of(after, "YIELD BY TESTER") == section_of(before, "YIELD BY TESTER")
}
