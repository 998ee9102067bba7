// The first-attempt trend that --every adds.
import random
import /src/scopes { GivenTime, Scope }
import ./helpers/busy_floors { at_minute, draw_staggered_floor, export, happens, in_full }
import ./helpers/reports { fractions_in, section_of }

test "each shift's row is its own report's first attempts, and they add up to the period's" (
  seed: u32,
) {
  var rng = random.new(seed)
  start = rng.below(30)
  end = start + 1 + rng.below(24)
  length = 4 + rng.below(8)
  since: GivenTime? = if happens(edit rng, 30) { at_minute(rng.below(30)) } else { none }
  rows = export(draw_staggered_floor(seed))
  whole = rows.report(in_full, Scope {
    start: at_minute(start),
    end: at_minute(end),
    since,
    shift_length: 1m * length,
  })

  var totals = List.filled(6, 0), shift_start = start
  for row in section_of(whole, "FIRST-ATTEMPT TREND")[1..] {
    shift_end = min(shift_start + length, end)
    alone = rows.report(in_full, Scope {
      start: at_minute(shift_start),
      end: at_minute(shift_end),
      since,
    })

    counts = fractions_in(section_of(alone, "YIELD"))
    expect fractions_in([row]) == counts
    for at, count in counts { totals[at] += count }
    shift_start = shift_end
  }

  expect shift_start == end and totals == fractions_in(section_of(whole, "YIELD"))
}
