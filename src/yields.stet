// Counts drives for first-attempt and final yield, at one stage or over the whole line.
import ./drives { Attempt, Drive, Outcome, Stage }
import ./periods { Period, Shifts }
import ./scopes

part proofs/yields

// First-attempt yield is passed / (passed + failed).
pub data FirstAttempts { passed: Size, failed: Size }

// Final yield is passed / (passed + scrapped).
pub data Outcomes { passed: Size, scrapped: Size, in_progress: Size }

pub data Yield { first: FirstAttempts, outcomes: Outcomes }

pub fn FirstAttempts.total(self) -> Int { @passed + @failed }

pub fn FirstAttempts.add(edit self, is_pass: Bool) {
  if is_pass { @passed += 1 } else { @failed += 1 }
}

pub fn FirstAttempts.minus(self, other: FirstAttempts) -> FirstAttempts {
  FirstAttempts { passed: @passed - other.passed, failed: @failed - other.failed }
}

pub fn Outcomes.total(self) -> Int { @passed + @scrapped + @in_progress }

// When a drive counts toward first-attempt yield, at a stage or for the line, and which way.
data FirstResult { time: Moment, is_pass: Bool }

spec fn counts_as(found: FirstResult?, is_pass: Bool, period: Period) -> Bool {
  found is some(first) and first.is_pass == is_pass and period.holds(first.time)
}

spec fn began_at(drive: Drive, stage: Stage, time: Moment) -> Bool {
  result_at(drive, stage) is some(first) and first.time == time
}

fn result_at(drive: Drive, stage: Stage) -> FirstResult? {
  claim (result is not none) == drive.was_tested(stage)
  claim if result is some(first) { first.is_pass == drive.passed_before_failing(stage) }
  claim every period: Period {
    (result is some(first) and period.ends_after(first.time))
        == drive.was_tested_by_end(stage, period)
      and (result is some(first) and period.starts_after(first.time))
        == drive.was_tested_before(stage, period)
  }

  first = try drive.first_attempt(stage)
  FirstResult { time: first.time, is_pass: first.is_pass() }
}

// A drive counts at its earliest failed first attempt, or else at the latest of its first passes.
// One that has failed none, but hasn't tried every stage, doesn't count yet.
fn result_on_line(drive: Drive, stage_count: Size) -> FirstResult? {
  claim every period: Period {
    counts_as(result, true, period) == never_missed(drive, stage_count, period)
  }

  claim every period: Period {
    counts_as(result, false, period) == missed_somewhere(drive, stage_count, period)
  }

  var failed_at: Moment? = none, passed_at: Moment? = none, has_tried_all = true
  for stage in 0..stage_count {
    invariant has_tried_all == every done in 0..stage { drive.was_tested(done) }
    invariant if failed_at is some(time) {
      any done in 0..stage { missed(drive, done) and began_at(drive, done, time) }
    }

    invariant if passed_at is some(time) {
      any done in 0..stage { began_at(drive, done, time) }
    }

    invariant every done in 0..stage {
      if result_at(drive, done) is some(first) {
        if first.is_pass {
          passed_at is some(time) and time >= first.time
        } else {
          failed_at is some(time) and time <= first.time
        }
      }
    }

    match result_at(drive, stage) {
      none => has_tried_all = false
      some(first) if first.is_pass => passed_at = max(passed_at else first.time, first.time)
      some(first) => failed_at = min(failed_at else first.time, first.time)
    }
  }

  if failed_at is some(time) { return FirstResult { time, is_pass: false } }
  if has_tried_all { FirstResult { time: try passed_at, is_pass: true } } else { none }
}

fn count_first(
  all: [Drive],
  period: Period,
  result_of: fn(Drive) -> FirstResult?,
) -> FirstAttempts {
  FirstAttempts {
    passed: all.count(
      drive => result_of(drive) is some(first) and first.is_pass and period.has(first.time)
    ),
    failed: all.count(
      drive => result_of(drive) is some(first) and not first.is_pass and period.has(first.time)
    ),
  }
}

// The drive's standing, or none if it stood passed or scrapped just before the period, and still
// does.
fn standing(drive: Drive, period: Period, outcome_of: fn(Drive) -> Outcome?) -> Outcome? {
  now = try outcome_of(drive)
  start = period.start else return now
  if now is not :in_progress and outcome_of(drive.before(start)) == now { none } else { now }
}

// The drive is in the heading's counts, and the line's.
pub fn is_counted(drive: Drive, stage_count: Size, period: Period) -> Bool {
  line_standing(drive, stage_count, period) is not none
}

fn line_standing(drive: Drive, stage_count: Size, period: Period) -> Outcome? {
  claim (result is none) == was_done(drive, stage_count, period)
  claim if result is some(now) {
    (now is :passed) == is_passed(drive, stage_count)
      and (now is :scrapped) == not drive.scraps.is_empty()
  }

  standing(drive, period, state => state.outcome(stage_count))
}

fn count_outcomes(all: [Drive], outcome_of: fn(Drive) -> Outcome?) -> Outcomes {
  claim result.passed == all.count(drive => outcome_of(drive) is some(:passed))
  claim result.scrapped == all.count(drive => outcome_of(drive) is some(:scrapped))
  claim result.passed + result.scrapped + result.in_progress
    == all.size - all.count(drive => outcome_of(drive) is none)

  outcomes = all.map(outcome_of)
  Outcomes {
    passed: outcomes.count(outcome => outcome is some(:passed)),
    scrapped: outcomes.count(outcome => outcome is some(:scrapped)),
    in_progress: outcomes.count(outcome => outcome is some(:in_progress)),
  }
}

spec fn missed(drive: Drive, stage: Stage) -> Bool {
  drive.was_tested(stage) and not drive.passed_before_failing(stage)
}

// The drive passed every stage first time, and the latest of those passes was in the period.
spec fn never_missed(drive: Drive, stage_count: Size, period: Period) -> Bool {
  (every stage in 0..stage_count {
    drive.passed_before_failing(stage) and drive.was_tested_by_end(stage, period)
  }) and any stage in 0..stage_count { not drive.was_tested_before(stage, period) }
}

// The drive's earliest failed first attempt was in the period.
spec fn missed_somewhere(drive: Drive, stage_count: Size, period: Period) -> Bool {
  (any stage in 0..stage_count {
    missed(drive, stage) and drive.was_tested_by_end(stage, period)
  })
    and every stage in 0..stage_count {
      if missed(drive, stage) { not drive.was_tested_before(stage, period) }
    }
}

pub spec fn FirstAttempts.are_of_stage(self, all: [Drive], stage: Stage, period: Period) -> Bool {
  @passed == all.count(
    drive => drive.passed_before_failing(stage) and drive.was_first_tested_in(stage, period)
  )
    and @failed
      == all.count(drive => missed(drive, stage) and drive.was_first_tested_in(stage, period))
}

spec fn FirstAttempts.are_of_line(self, all: [Drive], stage_count: Size, period: Period) -> Bool {
  @passed == all.count(drive => never_missed(drive, stage_count, period))
    and @failed == all.count(drive => missed_somewhere(drive, stage_count, period))
}

spec fn is_scrapped_at(drive: Drive, stage: Stage, stage_count: Size) -> Bool {
  drive.was_tested(stage)
    and not drive.holds_pass(stage, stage_count)
    and not drive.scraps.is_empty()
}

spec fn is_passed(drive: Drive, stage_count: Size) -> Bool {
  drive.scraps.is_empty() and every stage in 0..stage_count { drive.holds_pass(stage, stage_count) }
}

// At this stage, the drive stood passed both just before the period and at its end, or scrapped at
// both.
spec fn was_done_at(drive: Drive, stage: Stage, stage_count: Size, period: Period) -> Bool {
  start = period.start else return false
  earlier = drive.as_of(start)
  (earlier.holds_pass(stage, stage_count) and drive.holds_pass(stage, stage_count))
    or (is_scrapped_at(earlier, stage, stage_count) and is_scrapped_at(drive, stage, stage_count))
}

// Likewise on the line, where scrap is final.
spec fn was_done(drive: Drive, stage_count: Size, period: Period) -> Bool {
  opaque
  start = period.start else return false
  earlier = drive.as_of(start)
  (is_passed(earlier, stage_count) and is_passed(drive, stage_count))
    or not earlier.scraps.is_empty()
}

// Counts the drives that have been tested at this stage. `all` is the floor at the period's end.
pub fn at_stage(
  all: [Drive],
  stage: Stage,
  stage_count: Size,
  period: Period = Period {},
) -> Yield {
  claim result.first.are_of_stage(all, stage, period)
  claim result.outcomes.passed == all.count(drive => {
    drive.holds_pass(stage, stage_count) and not was_done_at(drive, stage, stage_count, period)
  })

  claim result.outcomes.scrapped == all.count(drive => {
    is_scrapped_at(drive, stage, stage_count) and not was_done_at(drive, stage, stage_count, period)
  })

  claim result.outcomes.passed + result.outcomes.scrapped + result.outcomes.in_progress
    == all.count(
      drive => drive.was_tested(stage) and not was_done_at(drive, stage, stage_count, period)
    )

  Yield {
    first: count_first(all, period, drive => result_at(drive, stage)),
    outcomes: count_outcomes(
      all,
      drive => standing(drive, period, state => state.outcome_at(stage, stage_count)),
    ),
  }
}

// `all` is the floor at the period's end.
pub fn of_line(all: [Drive], stage_count: Size, period: Period = Period {}) -> Yield {
  claim result.first.are_of_line(all, stage_count, period)
  claim result.outcomes.passed + result.outcomes.scrapped + result.outcomes.in_progress
    == all.size - all.count(drive => was_done(drive, stage_count, period))
  claim result.outcomes.scrapped == all.count(drive => {
    not drive.scraps.is_empty() and not was_done(drive, stage_count, period)
  })

  claim result.outcomes.passed == all.count(drive => {
    is_passed(drive, stage_count) and not was_done(drive, stage_count, period)
  })

  Yield {
    first: count_first(all, period, drive => result_on_line(drive, stage_count)),
    outcomes: count_outcomes(all, drive => line_standing(drive, stage_count, period)),
  }
}

// Goes through the drives once, however many shifts there are.
fn count_by_shift(
  all: [Drive],
  shifts: Shifts,
  result_of: fn(Drive) -> FirstResult?,
) -> List<FirstAttempts> {
  claim result.size == shifts.count()
  claim every shift in 0..result.size {
    result[shift].passed
        == all.count(drive => counts_as(result_of(drive), true, shifts.period_of(shift)))
      and result[shift].failed
        == all.count(drive => counts_as(result_of(drive), false, shifts.period_of(shift)))
  }

  var counts = List.filled(shifts.count(), FirstAttempts { passed: 0, failed: 0 })
  for at, drive in all {
    invariant every shift in 0..counts.size {
      counts[shift].passed
          == all[..at].count(done => counts_as(result_of(done), true, shifts.period_of(shift)))
        and counts[shift].failed
          == all[..at].count(done => counts_as(result_of(done), false, shifts.period_of(shift)))
    }

    first = result_of(drive) else continue
    shift = shifts.shift_at(first.time) else continue
    counts[shift].add(first.is_pass)
  }

  counts
}

pub fn trend_at_stage(all: [Drive], stage: Stage, shifts: Shifts) -> List<FirstAttempts> {
  claim result.size == shifts.count()
  claim every shift in 0..result.size {
    result[shift].are_of_stage(all, stage, shifts.period_of(shift))
  }

  count_by_shift(all, shifts, drive => result_at(drive, stage))
}

pub fn trend_of_line(all: [Drive], stage_count: Size, shifts: Shifts) -> List<FirstAttempts> {
  claim result.size == shifts.count()
  claim every shift in 0..result.size {
    result[shift].are_of_line(all, stage_count, shifts.period_of(shift))
  }

  count_by_shift(all, shifts, drive => result_on_line(drive, stage_count))
}

// `after` is `before` with one more attempt, at a stage where the drive had been tested earlier. A
// pass may have the same time as that attempt.
spec fn adds_retest(before: Drive, after: Drive, retest: Attempt) -> Bool {
  after.attempts == before.attempts + [retest] and any earlier in before.attempts {
    earlier.stage == retest.stage
      and (earlier.time < retest.time
        or (earlier.time == retest.time and retest.failure_code is none))
  }
}

// No retest, whether it passes or fails, changes first-attempt yield at any stage or for the line.
pub proof fn retests_leave_first_attempt_yield_alone(
  before: [Drive],
  after: [Drive],
  retested: Size,
  retest: Attempt,
  stage: Stage,
  stage_count: Size,
  period: Period,
) {
  require before.size == after.size, retested < before.size
  require adds_retest(before[retested], after[retested], retest)
  require every i in 0..before.size { i == retested or after[i] == before[i] }
  claim at_stage(after, stage, stage_count, period).first
    == at_stage(before, stage, stage_count, period).first
  claim of_line(after, stage_count, period).first == of_line(before, stage_count, period).first

  spec was = before[retested]
  spec now = after[retested]
  prove every other: Stage {
    now.passed_before_failing(other) == was.passed_before_failing(other)
  }

  prove never_missed(now, stage_count, period) == never_missed(was, stage_count, period)
  prove missed_somewhere(now, stage_count, period) == missed_somewhere(was, stage_count, period)
  prove after == before.with_item_at(retested, now)
}

spec fn FirstAttempts.is_sum_of(self, one: FirstAttempts, other: FirstAttempts) -> Bool {
  @passed == one.passed + other.passed and @failed == one.failed + other.failed
}

// Back-to-back periods' first attempts add up to those of the period that spans them, though the
// earlier one is counted on the floor as it stood at `middle`. `all` is the floor at the span's
// end.
pub proof fn periods_add_up(
  all: [Drive],
  earlier: [Drive],
  span: Period,
  middle: Moment,
  stage: Stage,
  stage_count: Size,
) {
  require span.holds(middle)
  require earlier == scopes.floor_as_of(all, middle)

  spec first = Period { ..span, end: middle }
  spec second = Period { ..span, start: middle }
  claim at_stage(all, stage, stage_count, span).first.is_sum_of(
    at_stage(earlier, stage, stage_count, first).first,
    at_stage(all, stage, stage_count, second).first,
  )

  claim of_line(all, stage_count, span).first
    .is_sum_of(of_line(earlier, stage_count, first).first, of_line(all, stage_count, second).first)

  prove every drive in all {
    counts_alike(drive, drive.as_of(middle), first, stage, stage_count)
  } by {
    later_attempts_dont_count(drive, first, middle, stage, stage_count)
  }

  same_count(
    all,
    middle,
    drive => drive.passed_before_failing(stage) and drive.was_first_tested_in(stage, first),
  )
  same_count(all, middle, drive => missed(drive, stage) and drive.was_first_tested_in(stage, first))
  same_count(all, middle, drive => never_missed(drive, stage_count, first))
  same_count(all, middle, drive => missed_somewhere(drive, stage_count, first))
  stage_counts_add_up(all, span, first, second, middle, stage)
  line_counts_add_up(all, span, first, second, middle, stage_count)
}
