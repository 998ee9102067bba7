// The section that --by-tester adds.
import random
import /src/drives { Attempt }
import /src/report { Request }
import /src/scopes { Scope }
import ./helpers/busy_floors {
  at_minute, draw_place, draw_staggered_floor, export, happens, in_full,
}
import ./helpers/reports { fractions_in, section_of, stages }

// Each option is given on some of the floors.
fn draw_scope(edit rng: random.Rng) -> Scope {
  start = rng.below(30)
  Scope {
    start: if happens(edit rng, 50) { at_minute(start) } else { none },
    end: if happens(edit rng, 50) { at_minute(start + 1 + rng.below(24)) } else { none },
    since: if happens(edit rng, 30) { at_minute(rng.below(30)) } else { none },
    shift_length: if happens(edit rng, 50) { 5m } else { none },
  }
}

test "--by-tester only adds its section" (seed: u32) {
  var rng = random.new(seed)
  scope = draw_scope(edit rng)
  rows = export(draw_staggered_floor(seed))
  text = rows.report(in_full, scope)
  added = "\nYIELD BY TESTER\n{section_of(text, "YIELD BY TESTER").join("\n")}\n"
  expect text == rows.report(Request { ..in_full, lists_testers: false }, scope)
    .replace("\nFAILURE CAUSES", "{added}\nFAILURE CAUSES")
}

test "a stage's testers add up to its first attempts, and so does each with the others" (
  seed: u32,
) {
  var rng = random.new(seed)
  text = export(draw_staggered_floor(seed)).report(in_full, draw_scope(edit rng))
  for name in stages {
    whole = fractions_in(section_of(text, "YIELD").filter(row => row.starts_with(name)))
    rows = section_of(text, "YIELD BY TESTER").filter(row => row.starts_with(name))
    counts = rows.map(row => fractions_in([row]))
    for way, total in whole {
      expect counts.sum(row => row[way]) == total
      expect counts.all(row => row[way] + row[way + 2] == total)
    }
  }
}

test "no retest changes a tester's yield, wherever it ran and wherever the period starts" (
  seed: u32,
) {
  var rng = random.new(seed), all = draw_staggered_floor(seed)
  scope = draw_scope(edit rng)
  before = export(all).report(in_full, scope)

  // The floor has up to three testers, so the fourth only runs retests.
  for edit drive in all {
    for earlier in copy drive.attempts {
      drive.attempts.push(Attempt {
        time: earlier.time + 1m * (1 + rng.below(10)),
        stage: earlier.stage,
        place: draw_place(edit rng, testers: 4),
        failure_code: if happens(edit rng, 30) { "E1" } else { none },
      })
    }
  }

  after = export(all).report(in_full, scope)
  expect section_of(after, "YIELD BY TESTER") == section_of(before, "YIELD BY TESTER")
}
