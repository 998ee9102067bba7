// One drive's history, and what it says about the drive.
//
// Every rule here goes by the times, and none by a record's position or by how many there are. So
// the records may come in any order, and more than once.

// A position in the line, counted from 0.
pub type Stage = Size

// Slot names repeat from one tester to the next, so it takes both names to identify a slot.
pub data Place { station: Text, slot: Text }

// `failure_code` is none if the drive passed, and empty if it failed and no code was logged.
pub data Attempt { time: Moment, stage: Stage, place: Place, failure_code: Text? }

// After a rework, the drive has to pass the stage `back_to` and all later ones again.
pub data Rework { time: Moment, back_to: Stage }

pub data Drive {
  attempts: List<Attempt> = [],
  reworks: List<Rework> = [],
  scrapped_at: Moment? = none,
}

pub type Outcome = passed | scrapped | in_progress

pub fn Attempt.is_pass(self) -> Bool { @failure_code is none }

// If attempts share a time, a failure comes first, so that a tie can't flatter the yield. The rest
// of the key only keeps the choice from depending on the order of the rows.
pub fn Attempt.is_before(self, other: Attempt) -> Bool {
  if @time != other.time { return @time < other.time }
  if @is_pass() != other.is_pass() { return other.is_pass() }

  (@place.station[..], @place.slot[..], @failure_code else "")
    < (other.place.station[..], other.place.slot[..], other.failure_code else "")
}

pub fn Drive.first_attempt(self, stage: Stage) -> read Attempt? {
  var first: Size? = none
  for at, attempt in @attempts {
    if attempt.stage != stage { continue }
    if first is some(earliest) and not attempt.is_before(@attempts[earliest]) { continue }
    first = at
  }

  @attempts[try first]
}

// Whether the drive has a pass at this stage that no failure or rework has undone, and that it got
// before it was scrapped.
pub fn Drive.has_cleared(self, stage: Stage) -> Bool {
  var latest: Moment? = none
  for attempt in @attempts {
    if attempt.stage != stage or not attempt.is_pass() { continue }
    if @scrapped_at is some(scrapped_at) and attempt.time > scrapped_at { continue }
    latest = max(latest else attempt.time, attempt.time)
  }

  passed_at = latest else return false
  @attempts.all(other => other.stage != stage or other.is_pass() or other.time < passed_at)
    and @reworks.all(rework => rework.back_to > stage or rework.time < passed_at)
}

// Returns none if the drive hasn't been tested at this stage.
pub fn Drive.outcome_at(self, stage: Stage) -> Outcome? {
  if not @attempts.any(attempt => attempt.stage == stage) { return none }
  if @has_cleared(stage) { return :passed }
  if @scrapped_at is none { :in_progress } else { :scrapped }
}

pub fn Drive.outcome(self, stage_count: Size) -> Outcome {
  if @scrapped_at is not none { return :scrapped }
  for stage in 0..stage_count {
    if not @has_cleared(stage) { return :in_progress }
  }

  :passed
}
