// A slow, plain version of the rules for testers, slots and lots, written from README.md and
// NOTES.md. Of the program's logic it shares only Fisher's test, which chance.tests checks by brute
// force.
import /src/chance { Matched, Sample }
import /src/drives { Attempt, Drive, Lot, Place, Stage }
import /src/scopes { Scope }
import ./helpers/busy_floors {
  at_minute, draw_floor, draw_staggered_floor, export, in_full, minimums,
}
import ./helpers/histories { part_from }
import ./helpers/reports { findings_in, section_of, stages }

// A drive's first attempt at a stage. `retest` is the deciding retest of a reject.
data First {
  stage: Stage,
  place: Place,
  is_reject: Bool,
  retest: Attempt?,
  lots: List<Lot>,
  recounted_as_failure: Bool? = none,
}

fn First.passed_elsewhere(self) -> Bool { @retest is some(retest) and retest.failure_code is none }
fn First.failed_elsewhere(self) -> Bool { @retest is not none and not @passed_elsewhere() }

fn First.is_failure(self) -> Bool {
  @recounted_as_failure else (@is_reject and not @passed_elsewhere())
}

type Slots = List<(Stage, Place)>

// Those before the period are kept.
fn attempts_at(drive: Drive, stage: Stage, scope: Scope) -> List<Attempt> {
  drive.attempts.filter(attempt => {
    attempt.stage == stage and not (scope.end is some(end) and attempt.time >= end.moment)
  })
}

// Failed retests in the `left_out` slots are taken out of the log.
fn first_of(drive: Drive, stage: Stage, left_out: Slots, scope: Scope) -> First? {
  in_order = attempts_at(drive, stage, scope).sorted_by(attempt => {
    (attempt.time, attempt.failure_code is none, attempt.place.station[..], attempt.place.slot[..])
  })

  first = try in_order.first()
  if scope.start is some(start) and first.time < start.moment { return none }

  is_reject = first.failure_code is not none
  repairs =
    drive.reworks.map(rework => rework.time) + drive.parts.filter_map(part => part.swapped_in)
  var retest: Attempt? = none
  for later in in_order.filter(attempt => is_reject and attempt.time > first.time) {
    if later.failure_code is not none and left_out.has((stage, later.place)) { continue }
    if repairs.any(time => first.time <= time < later.time) { break }
    if later.place != first.place { retest = later }
    if retest is not none or later.failure_code is none { break }
  }

  First { stage, place: first.place, is_reject, retest, lots: lots_in(drive, first.time) }
}

fn firsts_of(floor: [Drive], left_out: Slots, scope: Scope) -> List<First> {
  var all = List<First>()
  for stage in 0..stages.size {
    all.append(floor.filter_map(drive => first_of(drive, stage, left_out, scope)))
  }

  all
}

// Builds the drive, and makes each earlier swap in turn.
fn lots_in(drive: Drive, time: Moment) -> List<Lot> {
  var lots = drive.parts.filter(part => part.swapped_in is none).map(part => part.lot)
  for swap in drive.parts.filter_map(part => part.swapped_in).sorted() {
    if swap >= time { break }
    fitted = drive.parts.filter(part => part.swapped_in == swap).map(part => part.lot)
    lots.retain(lot => fitted.all(new => new.component != lot.component))
    lots.extend(fitted)
  }

  Set.of(lots).keys()
}

fn sample(all: [First], has_failed: fn(First) -> Bool) -> Sample {
  Sample { drives: all.size, failed: all.count(has_failed) }
}

fn is_beyond_luck(groups: [Matched], candidates: Int) -> Bool {
  chance.of_so_many_failures(groups) * F64(candidates) <= 0.05
}

fn mostly_pass_elsewhere(all: [First]) -> Bool {
  2 * all.count(first => first.passed_elsewhere()) > all.count(first => first.retest is not none)
}

fn rejects_more_good_drives(own: [First], others: [First], slot_count: Int) -> Bool {
  rejects = others.count(first => first.is_reject)
  retested = others.count(first => first.retest is not none)
  passed = others.count(first => first.passed_elsewhere())
  failed = others.count(first => first.failed_elsewhere())
  good = if retested < minimums.retests {
    rejects - failed
  } else {
    (rejects * passed).ceil_div(retested)
  }

  rates = Matched {
    subject: sample(own, first => first.passed_elsewhere()),
    others: Sample { drives: others.size, failed: good },
  }

  is_beyond_luck([rates], slot_count)
}

// `rows` are those of the table of suspects, and `piles` are the other slots that are left out.
data JudgedSlots { rows: List<Text> = [], left_out: Slots = [], piles: Slots = [] }

fn judge_slots(all: [First]) -> JudgedSlots {
  by_slot = all.group_by(first => (first.stage, first.place))
  var judged = JudgedSlots {}
  for (stage, place), own in by_slot {
    others = all.filter(first => first.stage == stage and first.place != place)
    neighbors = others.filter(first => first.place.station == place.station)
    other_testers = others.filter(first => first.place.station != place.station)
    passed = own.count(first => first.passed_elsewhere())
    retested = own.count(first => first.retest is not none)

    is_excused = rejects_more_good_drives(neighbors, other_testers, by_slot.size)
      and not rejects_more_good_drives(own, neighbors, by_slot.size)
      and not mostly_pass_elsewhere(neighbors)
    is_suspect = retested >= minimums.retests
      and others.size >= minimums.drives
      and mostly_pass_elsewhere(own)
      and rejects_more_good_drives(own, others, by_slot.size)
      and not is_excused
    pile = Matched {
      subject: sample(own, first => first.is_reject and not first.failed_elsewhere()),
      others: sample(neighbors, first => first.is_reject),
    }

    if is_suspect {
      rejected = "{own.count(first => first.is_reject)}/{own.size}"
      judged.left_out.push((stage, place))
      judged.rows.push(
        "{place.station} {place.slot} {stages[stage]} {rejected} {passed}/{retested}"
      )
    } else if is_beyond_luck([pile], by_slot.size) {
      judged.left_out.push((stage, place))
      judged.piles.push((stage, place))
    }
  }

  judged
}

// One group for each tester that ran both this lot and another. A rival splits each group in two.
fn matched(all: [First], lot: Lot, rival: Lot? = none) -> List<Matched> {
  recorded = all.filter(first => first.lots.any(other => other.component == lot.component))
  by_tester =
    recorded.group_by(first => (first.place.station, first.lots.any(held => held == rival)))
  groups = by_tester.map((_, firsts) => Matched {
    subject: sample(firsts.filter(first => first.lots.has(lot)), first => first.is_failure()),
    others: sample(firsts.filter(first => not first.lots.has(lot)), first => first.is_failure()),
  })

  // A chance can be exactly at the threshold, so it has to be rounded as the program rounds it.
  groups.filter(group => group.subject.drives > 0 and group.others.drives > 0).sorted_by(group => {
    (group.subject.drives, group.subject.failed, group.others.drives, group.others.failed)
  })
}

fn expected_failures(groups: [Matched]) -> F64 {
  groups.sum(group => F64(group.subject.drives * group.others.failed) / F64(group.others.drives))
}

fn verdict_on(all: [First], lot: Lot, lot_count: Int) -> Text {
  groups = matched(all, lot)
  compared =
    min(groups.sum(group => group.subject.drives), groups.sum(group => group.others.drives))
  if all.count(first => first.lots.has(lot)) < minimums.drives { return "below the minimum sample" }
  if compared < minimums.drives { return "without a comparison group" }
  if is_beyond_luck(groups, lot_count) { "suspect" } else { "not suspect" }
}

fn holding_tester(all: [First], lot: Lot, testers: [Text], lot_count: Int) -> Text? {
  if testers.size == 1 or verdict_on(all, lot, lot_count) != "suspect" { return none }

  own = all.filter(first => first.lots.has(lot))
  needed = testers.filter(tester => {
    rejects = own.filter(first => first.place.station == tester and first.is_reject)
    moved = rejects.filter(first => first.retest is some(retest) and retest.place.station != tester)
    is_borne_out = 2 * moved.count(first => first.failed_elsewhere()) > moved.size
      and (moved.size >= minimums.retests or moved.size == rejects.size)
    rejects.any(first => first.is_failure())
      and not is_borne_out
      and verdict_on(all.filter(first => first.place.station != tester), lot, lot_count)
        != "suspect"
  })

  needed.min_by(tester => {
    (-own.count(first => first.place.station == tester and first.is_failure()), tester[..])
  })
}

fn is_suspect(all: [First], lot: Lot, testers: [Text], lot_count: Int) -> Bool {
  verdict_on(all, lot, lot_count) == "suspect"
    and holding_tester(all, lot, testers, lot_count) is none
}

fn fails_both_recounts(all: [First], lot: Lot, testers: [Text], lot_count: Int) -> Bool {
  every_reject = all.map(first => First { ..first, recounted_as_failure: first.is_reject })
  only_confirmed = all.map(first => {
    if not first.lots.has(lot) { return copy first }
    First { ..first, recounted_as_failure: first.failed_elsewhere() }
  })

  not is_suspect(every_reject, lot, testers, lot_count)
    and not is_suspect(only_confirmed, lot, testers, lot_count)
}

fn shared_failures(all: [First], lot: Lot, other: Lot) -> Int {
  all.count(first => first.is_failure() and first.lots.has(lot) and first.lots.has(other))
}

fn explanations(all: [First], lot: Lot, suspects: [Lot], lot_count: Int) -> List<Lot> {
  suspects.filter(other => {
    other != lot
      and shared_failures(all, lot, other) > 0
      and not is_beyond_luck(matched(all, lot, other), lot_count)
  })
}

fn named(lot: Lot) -> Text { "{lot.component} {lot.name}" }

// The rows of one stage's lots, with their cautions and held-back lines.
fn judge_lots(all: [First], stage: Str, testers: [Text], lot_count: Int) -> List<Text> {
  var lines = List<Text>(), suspects = List<Lot>()
  for lot in Set.of(all.flat_map(first => copy first.lots)) {
    var verdict = verdict_on(all, lot, lot_count)
    if holding_tester(all, lot, testers, lot_count) is some(tester) {
      verdict = "not suspect"
      lines.push("Held back: at {stage}, {named(lot)} isn't a suspect without tester {tester}.")
    } else if verdict == "suspect" and fails_both_recounts(all, lot, testers, lot_count) {
      verdict = "not suspect"
      lines.push(
        "Held back: at {stage}, {named(lot)} isn't a suspect while its rejects await retests."
      )
    }

    if verdict == "suspect" { suspects.push(lot) }
    groups = matched(all, lot)
    own = "{groups.sum(group => group.subject.failed)}/{groups.sum(group => group.subject.drives)}"
    others = "{groups.sum(group => group.others.failed)}/{groups.sum(group => group.others.drives)}"
    expected = expected_failures(groups).to_fixed(1)
    lines.push("{named(lot)} {stage} {verdict} {own} {others} {expected}")
  }

  for lot in suspects {
    rival = explanations(all, lot, suspects, lot_count).min_by(other => {
      has_caution = not explanations(all, other, suspects, lot_count).is_empty()
      (has_caution, -shared_failures(all, lot, other), named(other))
    }) else continue

    lines.push(
      "Caution: at {stage}, {named(lot)} may only look bad because it shares drives with {named(rival)}."
    )
  }

  lines
}

// Every left-out slot that isn't a suspect gets a line, and so does every lot with no verdict.
fn left_out_lines(all: [First], kept: [First], slots: JudgedSlots) -> List<Text> {
  var lines = List<Text>()
  for (stage, place) in slots.piles.sorted_by(
    ((stage, place)) => (stage, place.station[..], place.slot[..])
  ) {
    own = all.filter(first => first.stage == stage and first.place == place)
    lines.push(
      "Needs retests: at {stages[stage]}, tester {place.station} slot {place.slot} "
        + "rejected {own.count(first => first.is_reject)} of {own.size}."
    )
  }

  tested = Set.of(all.flat_map(first => first.lots.map(lot => (first.stage, lot))))
  for (stage, lot) in tested.keys().sorted_by(((stage, lot)) => (stage, named(lot))) {
    if kept.any(first => first.stage == stage and first.lots.has(lot)) { continue }
    lines.push("Not judged: at {stages[stage]}, {named(lot)} only ran in slots that are left out.")
  }

  lines
}

fn yield_of(firsts: [First]) -> Text {
  "{firsts.count(first => not first.is_reject)}/{firsts.size}"
}

// On floors this small, fractions that differ do so as floats too.
fn tester_rows(all: [First]) -> List<Text> {
  var rows = List<Text>()
  for stage, name in stages {
    firsts = all.filter(first => first.stage == stage)
    by_station = firsts.group_by(first => first.place.station)
    ranked = by_station.map((station, own) => {
      others = firsts.filter(first => first.place.station != station)
      rate = F64(own.count(first => not first.is_reject)) / F64(own.size)
      (rate, "{name} {station} {yield_of(own)} {yield_of(others)}")
    })

    for (_, row) in ranked.sorted_by(((rate, row)) => (rate, row[..])) { rows.push(row) }
  }

  rows
}

fn without_percentages(line: Str) -> Text {
  line.words().filter(word => word != "-" and not word.ends_with("%")).join(" ")
}

fn check_against_model(floor: [Drive], scope: Scope = Scope {}) {
  all = firsts_of(floor, left_out: [], scope)
  slots = judge_slots(all)
  kept = firsts_of(floor, left_out: slots.left_out, scope)
    .filter(first => not slots.left_out.has((first.stage, first.place)))

  lot_count = Set.of(kept.flat_map(first => first.lots.map(lot => (first.stage, lot)))).size
  var lot_lines = List<Text>()
  for stage, name in stages {
    stations = floor
      .flat_map(drive => attempts_at(drive, stage, scope))
      .map(attempt => attempt.place.station)
    firsts = kept.filter(first => first.stage == stage)
    lot_lines.append(judge_lots(firsts, name, Set.of(stations).keys(), lot_count))
  }

  report = export(floor).report(in_full, scope)
  expect findings_in(report, "SUSPECT SLOTS").map(without_percentages).sorted()
    == slots.rows.sorted()
  expect findings_in(report, "ALL LOTS").map(without_percentages).sorted() == lot_lines.sorted()
  expect section_of(report, "YIELD BY TESTER")[1..].map(without_percentages) == tester_rows(all)

  lot_section = section_of(report, "ALL LOTS").join("\n")
  below_left_out = lot_section.cut_text("many rejects need retests.").1 else ""
  expect below_left_out.trim() == left_out_lines(all, kept, slots).join("\n")
}

test "a busy floor's testers, slots, lots, cautions and held-back lots are the model's" (
  seed: u32,
) {
  check_against_model(draw_floor(seed))
}

test "they're the model's on the same hundred floors in every run" {
  for seed in 0..100 { check_against_model(draw_floor(u32(seed))) }
}

test "they're the model's in any period" (seed: u32, start: u8, length: u8) {
  first = Int(start) % 20
  scope = Scope { start: at_minute(first), end: at_minute(first + 10 + Int(length) % 30) }
  check_against_model(draw_staggered_floor(seed), scope)
}

test "they're the model's if some lots are so small that they may only run in left-out slots" (
  seed: u32,
) {
  var floor = draw_floor(seed)
  for at in 0..20 { floor[at].parts.push(part_from("X{at / 2}", "pcb")) }
  check_against_model(floor)
}
