// Draws small floors on which much goes wrong at once: bad slots, a bad tester and bad lots, with
// reworks, swaps, scrap, gaps in the records and times that tie.
import random
import ./drives { Attempt, Drive, Lot, Part, Place, Rework, Stage }
import ./tests/helpers/histories { minute, part_from, rework }
import ./report { Request }
import ./scopes { GivenTime, Scope }
import ./tests/helpers/reports { Export, section_of, stages }
import ./times
import ./verdicts { Minimums }

// These floors are small, and so are the minimums.
pub const minimums = Minimums { drives: 8, retests: 2 }
pub const in_full = Request { stages, minimums, lists_all_lots: true, lists_testers: true }

const components: List<Text> = ["heads", "media", "motor"]

// Each chance is in percent. Testers, slots and lots have the same names at both stages.
data Faults { testers: Int, slots: Map<Place, Int>, lots: List<Lot>, retest_chance: Int }

fn happens(edit rng: random.Rng, percent: Int) -> Bool { rng.below(100) < percent }

fn draw_place(edit rng: random.Rng, testers: Int) -> Place {
  Place { station: "T{rng.below(testers)}", slot: "{rng.below(3)}" }
}

fn draw_faults(edit rng: random.Rng, testers: Int) -> Faults {
  var slots = Map<Place, Int>(), lots = List<Lot>()
  harshness = [0, 20, 60][rng.below(3)]
  for slot in 0..3 { slots[Place { station: "T0", slot: "{slot}" }] = harshness }
  for _ in 0..rng.below(3) { slots[draw_place(edit rng, testers)] = 70 }
  for _ in 0..rng.below(3) {
    lots.push(Lot { component: components[rng.below(3)], name: "L{rng.below(3)}" })
  }

  Faults { testers, slots, lots, retest_chance: [10, 60, 90][rng.below(3)] }
}

// Lots with the same number mostly go together, so that one can explain another.
fn draw_parts(edit rng: random.Rng) -> List<Part> {
  usual = rng.below(3)
  var parts = List<Part>()
  for component in components {
    if happens(edit rng, 10) { continue }
    number = if happens(edit rng, 70) { usual } else { rng.below(3) }
    parts.push(part_from("L{number}", component))
    if happens(edit rng, 10) { parts.push(part_from("L{rng.below(3)}", component)) }
  }

  parts
}

fn run_stage(edit rng: random.Rng, edit drive: Drive, stage: Stage, faults: Faults) {
  is_bad_lot = drive.parts.any(part => faults.lots.has(part.lot))
  var is_defective = happens(edit rng, if is_bad_lot { 70 } else { 4 }), now = 10 * stage
  for _ in 0..4 {
    place = draw_place(edit rng, faults.testers)
    has_failed = is_defective or happens(edit rng, faults.slots.get(place) else 0)
    failure_code: Text? = if has_failed { ["", "E1", "E2"][rng.below(3)] } else { none }
    drive.attempts.push(Attempt { time: minute(now), stage, place, failure_code })
    if not has_failed or not happens(edit rng, faults.retest_chance) { return }

    if happens(edit rng, 5) { drive.scraps.push(minute(now)) }
    if happens(edit rng, 10) {
      drive.reworks.push(rework(now + rng.below(2), back_to: rng.below(stage + 1)))
      is_defective = false
    }

    while happens(edit rng, 15) {
      swapped_in = now + rng.below(2)
      drive.parts.push(part_from("L{rng.below(3)}", components[rng.below(2)], swapped_in))
    }

    if happens(edit rng, 90) { now += 2 }
  }
}

pub fn draw_floor(seed: u32) -> List<Drive> {
  var rng = random.new(seed), all = List<Drive>()
  faults = List.filled_by(stages.size, _ => draw_faults(edit rng, testers: 1 + rng.below(3)))
  for number in 0..(60 + rng.below(120)) {
    var drive = Drive { serial: "D{number}", parts: draw_parts(edit rng) }
    for stage in 0..stages.size {
      if happens(edit rng, 95) { run_stage(edit rng, edit drive, stage, faults[stage]) }
    }

    all.push(drive)
  }

  all
}

// The same floor, with its drives started over 30 minutes, so that a period cuts through them.
pub fn draw_staggered_floor(seed: u32) -> List<Drive> {
  var rng = random.new(seed), all = draw_floor(seed)
  for edit drive in all {
    delay = 1m * rng.below(30)
    for edit attempt in drive.attempts { attempt.time += delay }
    for edit repair in drive.reworks { repair.time += delay }
    for edit scrap in drive.scraps { scrap += delay }
    for edit part in drive.parts { part.swapped_in = part.swapped_in.map(time => time + delay) }
  }

  all
}

pub fn export(all: [Drive]) -> Export {
  var rows = Export {}
  for drive in all {
    for attempt in drive.attempts {
      result = if attempt.failure_code is some(code) { "fail,{code}" } else { "pass," }
      place = "{attempt.place.station},{attempt.place.slot}"
      rows.log.push("{attempt.time},{drive.serial},{stages[attempt.stage]},{place},{result}")
    }

    for repair in drive.reworks {
      rows.log.push("{repair.time},{drive.serial},{stages[repair.back_to]},,,rework,")
    }

    for time in drive.scraps { rows.log.push("{time},{drive.serial},,,,scrap,") }
    for part in drive.parts {
      swapped_in = part.swapped_in.map(time => "{time}") else ""
      rows.lots.push("{drive.serial},{part.lot.component},{part.lot.name},{swapped_in}")
    }
  }

  rows
}

pub fn at_minute(number: Int) -> GivenTime {
  GivenTime { text: "minute {number}", moment: minute(number) }
}

fn shuffled_with_repeats(edit rng: random.Rng, rows: [Text]) -> List<Text> {
  var mixed = rows + rows.filter(_ => happens(edit rng, 30))
  rng.shuffle(edit mixed)
  mixed
}

// Returns the report.
fn check_order_is_ignored(seed: u32) -> Text {
  var rng = random.new(seed)
  rows = export(draw_floor(seed))
  mixed = Export {
    log: shuffled_with_repeats(edit rng, rows.log),
    lots: shuffled_with_repeats(edit rng, rows.lots),
  }

  text = rows.report(in_full)
  expect mixed.report(in_full) == text
  text
}

test "shuffled and repeated rows give a busy floor the same report" (seed: u32) {
  _ = check_order_is_ignored(seed)
}

// A test of floors where nothing gets named would pass whatever the order of the suspects.
test "that holds on floors with suspect slots, suspect lots, cautions and held-back lots" {
  reports = List.filled_by(40, seed => check_order_is_ignored(u32(seed)))
  sign = each("False rejects", "  suspect  ", "\nCaution: ", "\nHeld back: ", "\nLeft out: ")
  expect reports.count(text => text.contains(sign)) >= 5
}

// Adds a rework or a swap at the very time of some of the attempts.
fn add_tied_repairs(edit rng: random.Rng, edit drive: Drive) {
  for attempt in copy drive.attempts {
    if happens(edit rng, 10) {
      drive.reworks.push(Rework { time: attempt.time, back_to: attempt.stage })
    }

    if happens(edit rng, 10) {
      drive.parts.push(Part { ..part_from("L{rng.below(3)}"), swapped_in: attempt.time })
    }
  }
}

test "a rework or a swap at the time of an attempt reads as one a second later" (seed: u32) {
  var rng = random.new(seed), all = draw_floor(seed)
  for edit drive in all { add_tied_repairs(edit rng, edit drive) }
  tied = export(all).report(in_full)

  for edit drive in all {
    for edit repair in drive.reworks { repair.time += 1s }
    for edit part in drive.parts { part.swapped_in = part.swapped_in.map(time => time + 1s) }
  }

  expect export(all).report(in_full) == tied
}

// Each row of the log begins with its time, and each of the lots ends with its swap's, if any.
fn Export.rows_where(self, keeps: fn(Moment) -> Bool) -> Export {
  Export {
    log: @log.filter(row => times.parse(row.cut(',').0) is some(time) and keeps(time)),
    lots: @lots.filter(
      row => times.parse(row.cut_last(',').1 else "") is some(time) and keeps(time)
    ),
  }
}

test "a report with --to is the same whatever is logged or swapped from then on" (seed: u32) {
  var rng = random.new(seed)
  start = rng.below(40)
  end = at_minute(start + 1 + rng.below(20))
  scope = Scope {
    start: if happens(edit rng, 70) { at_minute(start) } else { none },
    end,
    since: if happens(edit rng, 30) { at_minute(rng.below(30)) } else { none },
    shift_length: 3m,
  }

  rows = export(draw_staggered_floor(seed))
  earlier = rows.rows_where(time => time < end.moment)
  built = rows.lots.filter(row => row.ends_with(","))

  // Another floor's rows make any kind of history for these drives, and add some new drives.
  later = export(draw_staggered_floor(seed +% 1)).rows_where(time => time >= end.moment)
  added = Export {
    log: shuffled_with_repeats(edit rng, rows.log + later.log),
    lots: shuffled_with_repeats(edit rng, rows.lots + later.lots),
  }

  expect added.report(in_full, scope)
    == Export { log: earlier.log, lots: built + earlier.lots }.report(in_full, scope)
}

// Each fraction in these lines, as how many passed and how many failed.
fn fractions_in(lines: [Str]) -> List<Int> {
  lines.flat_map(line => line.words().filter(word => word.has('/'))).flat_map(fraction => {
    numbers = fraction.split('/').map(number => number.to_int() else panic("it's a number"))
    List<Int>() + [numbers[0], numbers[1] - numbers[0]]
  })
}

test "each shift's row is its own report's first attempts, and they add up to the period's" (
  seed: u32,
) {
  var rng = random.new(seed)
  start = rng.below(30)
  end = start + 1 + rng.below(24)
  length = 4 + rng.below(8)
  since: GivenTime? = if happens(edit rng, 30) { at_minute(rng.below(30)) } else { none }
  rows = export(draw_staggered_floor(seed))
  whole = rows.report(in_full, Scope {
    start: at_minute(start),
    end: at_minute(end),
    since,
    shift_length: 1m * length,
  })

  var totals = List.filled(6, 0), shift_start = start
  for row in section_of(whole, "FIRST-ATTEMPT TREND")[1..] {
    shift_end = min(shift_start + length, end)
    alone = rows.report(in_full, Scope {
      start: at_minute(shift_start),
      end: at_minute(shift_end),
      since,
    })

    counts = fractions_in(section_of(alone, "YIELD"))
    expect fractions_in([row]) == counts
    for at, count in counts { totals[at] += count }
    shift_start = shift_end
  }

  expect shift_start == end and totals == fractions_in(section_of(whole, "YIELD"))
}

// Each option is given on some of the floors.
fn draw_scope(edit rng: random.Rng) -> Scope {
  start = rng.below(30)
  Scope {
    start: if happens(edit rng, 50) { at_minute(start) } else { none },
    end: if happens(edit rng, 50) { at_minute(start + 1 + rng.below(24)) } else { none },
    since: if happens(edit rng, 30) { at_minute(rng.below(30)) } else { none },
    shift_length: if happens(edit rng, 50) { 5m } else { none },
  }
}

test "--by-tester only adds its section" (seed: u32) {
  var rng = random.new(seed)
  scope = draw_scope(edit rng)
  rows = export(draw_staggered_floor(seed))
  text = rows.report(in_full, scope)
  added = "\nYIELD BY TESTER\n{section_of(text, "YIELD BY TESTER").join("\n")}\n"
  expect text == rows.report(Request { ..in_full, lists_testers: false }, scope)
    .replace("\nFAILURE CAUSES", "{added}\nFAILURE CAUSES")
}

test "a stage's testers add up to its first attempts, and so does each with the others" (
  seed: u32,
) {
  var rng = random.new(seed)
  text = export(draw_staggered_floor(seed)).report(in_full, draw_scope(edit rng))
  for name in stages {
    whole = fractions_in(section_of(text, "YIELD").filter(row => row.starts_with(name)))
    rows = section_of(text, "YIELD BY TESTER").filter(row => row.starts_with(name))
    counts = rows.map(row => fractions_in([row]))
    for way, total in whole {
      expect counts.sum(row => row[way]) == total
      expect counts.all(row => row[way] + row[way + 2] == total)
    }
  }
}

test "no retest changes a tester's yield, wherever it ran and wherever the period starts" (
  seed: u32,
) {
  var rng = random.new(seed), all = draw_staggered_floor(seed)
  scope = draw_scope(edit rng)
  before = export(all).report(in_full, scope)

  // The floor has up to three testers, so the fourth only runs retests.
  for edit drive in all {
    for earlier in copy drive.attempts {
      drive.attempts.push(Attempt {
        time: earlier.time + 1m * (1 + rng.below(10)),
        stage: earlier.stage,
        place: draw_place(edit rng, testers: 4),
        failure_code: if happens(edit rng, 30) { "E1" } else { none },
      })
    }
  }

  after = export(all).report(in_full, scope)
  expect section_of(after, "YIELD BY TESTER") == section_of(before, "YIELD BY TESTER")
}
