// One drive's history, and what it says about the drive.
//
// Every rule here goes by the times, and none by a record's position or by how many there are. So
// the records may come in any order, and more than once.
import ./periods { Period }

// A position in the line, counted from 0.
pub type Stage = Size

// Slot names repeat from one tester to the next, so it takes both names to identify a slot.
pub data Place { station: Text, slot: Text }

// `failure_code` is none if the drive passed, and empty if it failed and no code was logged.
pub data Attempt { time: Moment, stage: Stage, place: Place, failure_code: Text? }

// After a rework, the drive has to pass the stage `back_to` and all later ones again.
pub data Rework { time: Moment, back_to: Stage }

// Two components' suppliers may use the same lot number, so it takes both names to identify a lot.
pub data Lot { component: Text, name: Text }

// `swapped_in` is none for a part that the drive was built with.
pub data Part { lot: Lot, swapped_in: Moment? }

pub data Drive {
  serial: Text = "",
  attempts: List<Attempt> = [],
  reworks: List<Rework> = [],
  scraps: List<Moment> = [],  // The earliest scraps the drive.
  parts: List<Part> = [],
}

pub type Outcome = passed | scrapped | in_progress

pub fn Attempt.is_pass(self) -> Bool { @failure_code is none }

pub spec fn may_precede(attempt: Attempt, other: Attempt) -> Bool {
  attempt.time < other.time
    or (attempt.time == other.time
      and (other.failure_code is none or attempt.failure_code is not none))
}

// If attempts share a time, a failure comes first, so that a tie can't flatter the yield. The rest
// of the key only keeps the choice from depending on the order of the rows.
pub fn Attempt.is_before(self, other: Attempt) -> Bool {
  if @time != other.time { return @time < other.time }
  if @is_pass() != other.is_pass() { return other.is_pass() }

  (@place.station[..], @place.slot[..], @failure_code else "")
    < (other.place.station[..], other.place.slot[..], other.failure_code else "")
}

pub spec fn Drive.was_tested(self, stage: Stage) -> Bool {
  any attempt in @attempts { attempt.stage == stage }
}

pub spec fn Drive.was_tested_before(self, stage: Stage, period: Period) -> Bool {
  any attempt in @attempts { attempt.stage == stage and period.starts_after(attempt.time) }
}

pub spec fn Drive.was_tested_by_end(self, stage: Stage, period: Period) -> Bool {
  any attempt in @attempts { attempt.stage == stage and period.ends_after(attempt.time) }
}

// If the stage had tested the drive before the period, whatever it did in the period was a retest.
pub spec fn Drive.was_first_tested_in(self, stage: Stage, period: Period) -> Bool {
  @was_tested_by_end(stage, period) and not @was_tested_before(stage, period)
}

// The drive has a pass at this stage that's earlier than all of its failures there.
pub spec fn Drive.passed_before_failing(self, stage: Stage) -> Bool {
  any pass in @attempts {
    pass.stage == stage and pass.failure_code is none and every other in @attempts {
      if other.stage == stage and other.failure_code is not none { pass.time < other.time }
    }
  }
}

pub spec fn Drive.began_stage_with(self, first: Attempt) -> Bool {
  @attempts.has(first) and every other in @attempts {
    if other.stage == first.stage { may_precede(first, other) }
  }
}

pub fn Drive.first_attempt(self, stage: Stage) -> read Attempt? {
  claim if result is some(first) { first.stage == stage and @began_stage_with(first) }
  claim (result is not none) == @was_tested(stage)
  claim (result is some(first) and first.failure_code is none) == @passed_before_failing(stage)

  var first: Size? = none
  for at, attempt in @attempts {
    // `first` is one of this stage's attempts so far.
    invariant if first is some(earliest) { earliest < at and @attempts[earliest].stage == stage }

    // None of the others so far has to come before it.
    invariant every other in @attempts[..at] {
      if other.stage == stage {
        first is some(earliest) and may_precede(@attempts[earliest], other)
      }
    }

    if attempt.stage != stage { continue }
    if first is some(earliest) and not attempt.is_before(@attempts[earliest]) { continue }
    first = at
  }

  @attempts[try first]
}

// The drive has a pass at this stage that no failure, rework or swap has undone, and that didn't
// come after it was scrapped. A swap only undoes a pass at the last stage.
pub spec fn Drive.holds_pass(self, stage: Stage, stage_count: Size) -> Bool {
  any pass in @attempts {
    pass.stage == stage
      and pass.failure_code is none
      and (every scrap in @scraps { pass.time <= scrap })
      and (every other in @attempts {
        if other.stage == stage and other.failure_code is not none { other.time < pass.time }
      })
      and (every rework in @reworks {
        if rework.back_to <= stage { rework.time < pass.time }
      })
      and (every part in @parts {
        if stage == stage_count - 1 and part.swapped_in is some(time) { time < pass.time }
      })
  }
}

pub fn Drive.is_after_scrap(self, time: Moment) -> Bool { @scraps.any(scrap => scrap < time) }

fn Drive.has_swap_since(self, since: Moment) -> Bool {
  @parts.any(part => part.swapped_in is some(time) and time >= since)
}

fn Drive.has_cleared(self, stage: Stage, stage_count: Size) -> Bool {
  claim result == @holds_pass(stage, stage_count)

  var latest: Moment? = none
  for attempt in @attempts {
    if attempt.stage != stage or not attempt.is_pass() or @is_after_scrap(attempt.time) { continue }
    latest = max(latest else attempt.time, attempt.time)
  }

  passed_at = latest else return false
  if stage == stage_count - 1 and @has_swap_since(passed_at) { return false }

  @attempts.all(other => other.stage != stage or other.is_pass() or other.time < passed_at)
    and @reworks.all(rework => rework.back_to > stage or rework.time < passed_at)
}

// Returns none if the drive hasn't been tested at this stage.
pub fn Drive.outcome_at(self, stage: Stage, stage_count: Size) -> Outcome? {
  claim (result is not none) == @was_tested(stage)
  claim (result is some(:passed)) == @holds_pass(stage, stage_count)
  claim if result is some(:scrapped) { not @scraps.is_empty() }
  claim if result is some(:in_progress) { @scraps.is_empty() }

  if not @attempts.any(attempt => attempt.stage == stage) { return none }
  if @has_cleared(stage, stage_count) { return :passed }
  if @scraps.is_empty() { :in_progress } else { :scrapped }
}

pub fn Drive.outcome(self, stage_count: Size) -> Outcome {
  claim (result is :scrapped) == (not @scraps.is_empty())
  claim (result is :passed)
    == (@scraps.is_empty() and every stage in 0..stage_count { @holds_pass(stage, stage_count) })

  // No drive is called passed with a part that the last stage hasn't tested.
  claim if result is :passed and stage_count > 0 {
    every part in @parts {
      if part.swapped_in is some(swapped_in) {
        any pass in @attempts {
          pass.stage == stage_count - 1 and pass.failure_code is none and pass.time > swapped_in
        }
      }
    }
  }

  if not @scraps.is_empty() { return :scrapped }
  for stage in 0..stage_count {
    if not @has_cleared(stage, stage_count) { return :in_progress }
  }

  :passed
}

// A drive that's only been built has no times, and so never started before anything.
pub fn Drive.started_before(self, time: Moment) -> Bool {
  @attempts.any(attempt => attempt.time < time)
    or @reworks.any(rework => rework.time < time)
    or @scraps.any(scrap => scrap < time)
}

pub spec fn Drive.has_log_rows(self) -> Bool { @attempts.size + @reworks.size + @scraps.size > 0 }

// A swap isn't a log row.
pub fn Drive.has_log_row_in(self, period: Period) -> Bool {
  @attempts.any(attempt => period.has(attempt.time))
    or @reworks.any(rework => period.has(rework.time))
    or @scraps.any(scrap => period.has(scrap))
}

pub spec fn Drive.as_of(self, time: Moment) -> Drive {
  Drive {
    serial: @serial,
    attempts: @attempts.filter(attempt => attempt.time < time),
    reworks: @reworks.filter(rework => rework.time < time),
    scraps: @scraps.filter(scrap => scrap < time),
    parts: @parts.filter(part => if part.swapped_in is some(swap) { swap < time }),
  }
}

// The drive as it stood just before this time.
pub fn Drive.before(take self, time: Moment) -> Drive {
  claim result == (old self).as_of(time)

  Drive {
    serial: take @serial,
    attempts: (take @attempts).into_filtered(attempt => attempt.time < time),
    reworks: (take @reworks).into_filtered(rework => rework.time < time),
    scraps: (take @scraps).into_filtered(scrap => scrap < time),
    parts: (take @parts).into_filtered(
      part => not (part.swapped_in is some(swap) and swap >= time)
    ),
  }
}

// Whether the drive was worked on between attempts at these times. Work that's logged at the time
// of an attempt is taken to follow it.
pub fn Drive.was_changed(self, since: Moment, until: Moment) -> Bool {
  @reworks.any(rework => since <= rework.time < until)
    or @parts.any(part => part.swapped_in is some(time) and since <= time < until)
}

// A swap replaces all of the drive's earlier parts of that component. One that's logged at the time
// of an attempt is taken to follow it, as a rework is.
fn Drive.is_fitted(self, part: Part, time: Moment) -> Bool {
  if part.swapped_in is some(swapped_in) and swapped_in >= time { return false }

  not @parts.any(other => {
    other.swapped_in is some(later)
      and later < time
      and other.lot.component == part.lot.component
      and (part.swapped_in is none or (part.swapped_in is some(own) and own < later))
  })
}

// A part of this lot had gone in before this time, and no swap of its component had come since.
pub spec fn Drive.held(self, lot: Lot, time: Moment) -> Bool {
  opaque
  any part in @parts {
    part.lot == lot and (if part.swapped_in is some(own) { own < time }) and every other in @parts {
      if other.lot.component == lot.component and other.swapped_in is some(swap) and swap < time {
        part.swapped_in is some(own) and swap <= own
      }
    }
  }
}

// Each lot that was in the drive at this time, once. A drive may hold several lots of a component,
// such as its disks.
pub fn Drive.lots_at(self, time: Moment) -> List<read Lot> {
  claim every lot: Lot { result.has(lot) == @held(lot, time) }
  claim every i in 0..result.size {
    every j in 0..i { result[j] != result[i] }
  }

  var lots = List<read Lot>()
  for part in @parts {
    if @is_fitted(part, time) and not lots.any(lot => lot == part.lot) { lots.push(part.lot) }
  }

  lots
}
