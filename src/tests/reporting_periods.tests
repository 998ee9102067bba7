// What --from, --to and --since keep and leave out.
import random
import /src/scopes { Scope }
import /src/times
import ./helpers/busy_floors {
  at_minute, draw_staggered_floor, export, happens, in_full, shuffled_with_repeats,
}
import ./helpers/reports { Export }

// Each row of the log begins with its time, and each of the lots ends with its swap's, if any.
fn Export.rows_where(self, keeps: fn(Moment) -> Bool) -> Export {
  Export {
    log: @log.filter(row => times.parse(row.cut(',').0) is some(time) and keeps(time)),
    lots: @lots.filter(
      row => times.parse(row.cut_last(',').1 else "") is some(time) and keeps(time)
    ),
  }
}

test "a report with --to is the same whatever is logged or swapped from then on" (seed: u32) {
  var rng = random.new(seed)
  start = rng.below(40)
  end = at_minute(start + 1 + rng.below(20))
  scope = Scope {
    start: if happens(edit rng, 70) { at_minute(start) } else { none },
    end,
    since: if happens(edit rng, 30) { at_minute(rng.below(30)) } else { none },
    shift_length: 3m,
  }

  rows = export(draw_staggered_floor(seed))
  earlier = rows.rows_where(time => time < end.moment)
  built = rows.lots.filter(row => row.ends_with(","))

  // Another floor's rows make any kind of history for these drives, and add some new drives.
  later = export(draw_staggered_floor(seed +% 1)).rows_where(time => time >= end.moment)
  added = Export {
    log: shuffled_with_repeats(edit rng, rows.log + later.log),
    lots: shuffled_with_repeats(edit rng, rows.lots + later.lots),
  }

  expect added.report(in_full, scope)
    == Export { log: earlier.log, lots: built + earlier.lots }.report(in_full, scope)
}
