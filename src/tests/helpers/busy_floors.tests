// Draws small floors on which much goes wrong at once: bad slots, a bad tester and bad lots, with
// reworks, swaps, scrap, gaps in the records and times that tie.
import random
import /src/drives { Attempt, Drive, Lot, Part, Place, Stage }
import /src/report { Request }
import /src/scopes { GivenTime }
import /src/verdicts { Minimums }
import ./histories { minute, part_from, rework }
import ./reports { Export, stages }

// These floors are small, and so are the minimums.
pub const minimums = Minimums { drives: 8, retests: 2 }
pub const in_full = Request { stages, minimums, lists_all_lots: true, lists_testers: true }

const components: List<Text> = ["heads", "media", "motor"]

// Each chance is in percent. Testers, slots and lots have the same names at both stages.
data Faults { testers: Int, slots: Map<Place, Int>, lots: List<Lot>, retest_chance: Int }

pub fn happens(edit rng: random.Rng, percent: Int) -> Bool { rng.below(100) < percent }

pub fn draw_place(edit rng: random.Rng, testers: Int) -> Place {
  Place { station: "T{rng.below(testers)}", slot: "{rng.below(3)}" }
}

fn draw_faults(edit rng: random.Rng, testers: Int) -> Faults {
  var slots = Map<Place, Int>(), lots = List<Lot>()
  harshness = [0, 20, 60][rng.below(3)]
  for slot in 0..3 { slots[Place { station: "T0", slot: "{slot}" }] = harshness }
  for _ in 0..rng.below(3) { slots[draw_place(edit rng, testers)] = 70 }
  for _ in 0..rng.below(3) {
    lots.push(Lot { component: components[rng.below(3)], name: "L{rng.below(3)}" })
  }

  Faults { testers, slots, lots, retest_chance: [10, 60, 90][rng.below(3)] }
}

// Lots with the same number mostly go together, so that one can explain another.
fn draw_parts(edit rng: random.Rng) -> List<Part> {
  usual = rng.below(3)
  var parts = List<Part>()
  for component in components {
    if happens(edit rng, 10) { continue }
    number = if happens(edit rng, 70) { usual } else { rng.below(3) }
    parts.push(part_from("L{number}", component))
    if happens(edit rng, 10) { parts.push(part_from("L{rng.below(3)}", component)) }
  }

  parts
}

fn run_stage(edit rng: random.Rng, edit drive: Drive, stage: Stage, faults: Faults) {
  is_bad_lot = drive.parts.any(part => faults.lots.has(part.lot))
  var is_defective = happens(edit rng, if is_bad_lot { 70 } else { 4 }), now = 10 * stage
  for _ in 0..4 {
    place = draw_place(edit rng, faults.testers)
    has_failed = is_defective or happens(edit rng, faults.slots.get(place) else 0)
    failure_code: Text? = if has_failed { ["", "E1", "E2"][rng.below(3)] } else { none }
    drive.attempts.push(Attempt { time: minute(now), stage, place, failure_code })
    if not has_failed or not happens(edit rng, faults.retest_chance) { return }

    if happens(edit rng, 5) { drive.scraps.push(minute(now)) }
    if happens(edit rng, 10) {
      drive.reworks.push(rework(now + rng.below(2), back_to: rng.below(stage + 1)))
      is_defective = false
    }

    while happens(edit rng, 15) {
      swapped_in = now + rng.below(2)
      drive.parts.push(part_from("L{rng.below(3)}", components[rng.below(2)], swapped_in))
    }

    if happens(edit rng, 90) { now += 2 }
  }
}

pub fn draw_floor(seed: u32) -> List<Drive> {
  var rng = random.new(seed), all = List<Drive>()
  faults = List.filled_by(stages.size, _ => draw_faults(edit rng, testers: 1 + rng.below(3)))
  for number in 0..(60 + rng.below(120)) {
    var drive = Drive { serial: "D{number}", parts: draw_parts(edit rng) }
    for stage in 0..stages.size {
      if happens(edit rng, 95) { run_stage(edit rng, edit drive, stage, faults[stage]) }
    }

    all.push(drive)
  }

  all
}

// The same floor, with its drives started over 30 minutes, so that a period cuts through them.
pub fn draw_staggered_floor(seed: u32) -> List<Drive> {
  var rng = random.new(seed), all = draw_floor(seed)
  for edit drive in all {
    delay = 1m * rng.below(30)
    for edit attempt in drive.attempts { attempt.time += delay }
    for edit repair in drive.reworks { repair.time += delay }
    for edit scrap in drive.scraps { scrap += delay }
    for edit part in drive.parts { part.swapped_in = part.swapped_in.map(time => time + delay) }
  }

  all
}

pub fn export(all: [Drive]) -> Export {
  var rows = Export {}
  for drive in all {
    for attempt in drive.attempts {
      result = if attempt.failure_code is some(code) { "fail,{code}" } else { "pass," }
      place = "{attempt.place.station},{attempt.place.slot}"
      rows.log.push("{attempt.time},{drive.serial},{stages[attempt.stage]},{place},{result}")
    }

    for repair in drive.reworks {
      rows.log.push("{repair.time},{drive.serial},{stages[repair.back_to]},,,rework,")
    }

    for time in drive.scraps { rows.log.push("{time},{drive.serial},,,,scrap,") }
    for part in drive.parts {
      swapped_in = part.swapped_in.map(time => "{time}") else ""
      rows.lots.push("{drive.serial},{part.lot.component},{part.lot.name},{swapped_in}")
    }
  }

  rows
}

pub fn at_minute(number: Int) -> GivenTime {
  GivenTime { text: "minute {number}", moment: minute(number) }
}

pub fn shuffled_with_repeats(edit rng: random.Rng, rows: [Text]) -> List<Text> {
  var mixed = rows + rows.filter(_ => happens(edit rng, 30))
  rng.shuffle(edit mixed)
  mixed
}
