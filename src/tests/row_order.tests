// The order of the rows, rows that are repeated, and rows whose times tie.
import random
import /src/drives { Drive, Part, Rework }
import ./helpers/busy_floors { draw_floor, export, happens, in_full, shuffled_with_repeats }
import ./helpers/histories { part_from }
import ./helpers/reports { Export }
import ./helpers/steps { Rows, add_row, any_sample }

test "shuffled and repeated rows give the same report, even if times tie" (rows: Rows, seed: u32) {
  var rng = random.new(seed)
  var files = Export {
    lots: ["a,heads,H1,", "b,heads,H2,", "c,heads,H1,", "c,heads,H3,", "a,media,M1,"],
  }

  for row in rows { add_row(edit files, row, minute: rng.below(4)) }

  var mixed = Export {
    log: files.log + files.log.filter(_ => rng.below(2) == 0),
    lots: files.lots + files.lots,
  }

  rng.shuffle(edit mixed.log)
  rng.shuffle(edit mixed.lots)
  expect mixed.report(any_sample) == files.report(any_sample)
}

// Returns the report.
fn check_order_is_ignored(seed: u32) -> Text {
  var rng = random.new(seed)
  rows = export(draw_floor(seed))
  mixed = Export {
    log: shuffled_with_repeats(edit rng, rows.log),
    lots: shuffled_with_repeats(edit rng, rows.lots),
  }

  text = rows.report(in_full)
  expect mixed.report(in_full) == text
  text
}

test "shuffled and repeated rows give a busy floor the same report" (seed: u32) {
  _ = check_order_is_ignored(seed)
}

// A test of floors where nothing gets named would pass whatever the order of the suspects.
test "that holds on floors with suspect slots, suspect lots, cautions and held-back lots" {
  reports = List.filled_by(40, seed => check_order_is_ignored(u32(seed)))
  sign = each("False rejects", "  suspect  ", "\nCaution: ", "\nHeld back: ", "\nLeft out: ")
  expect reports.count(text => text.contains(sign)) >= 5
}

// Adds a rework or a swap at the very time of some of the attempts.
fn add_tied_repairs(edit rng: random.Rng, edit drive: Drive) {
  for attempt in copy drive.attempts {
    if happens(edit rng, 10) {
      drive.reworks.push(Rework { time: attempt.time, back_to: attempt.stage })
    }

    if happens(edit rng, 10) {
      drive.parts.push(Part { ..part_from("L{rng.below(3)}"), swapped_in: attempt.time })
    }
  }
}

test "a rework or a swap at the time of an attempt reads as one a second later" (seed: u32) {
  var rng = random.new(seed), all = draw_floor(seed)
  for edit drive in all { add_tied_repairs(edit rng, edit drive) }
  tied = export(all).report(in_full)

  for edit drive in all {
    for edit repair in drive.reworks { repair.time += 1s }
    for edit part in drive.parts { part.swapped_in = part.swapped_in.map(time => time + 1s) }
  }

  expect export(all).report(in_full) == tied
}
