// Counts drives for first-attempt and final yield, at one stage or over the whole line.
import ./drives { Attempt, Drive, Stage }

// First-attempt yield is passed / (passed + failed).
pub data FirstAttempts { passed: Size, failed: Size }

// Final yield is passed / (passed + scrapped).
pub data Outcomes { passed: Size, scrapped: Size, in_progress: Size }

pub data Yield { first: FirstAttempts, outcomes: Outcomes }

pub fn Outcomes.total(self) -> Int { @passed + @scrapped + @in_progress }

fn passed_first(drive: Drive, stage: Stage) -> Bool {
  drive.first_attempt(stage) is some(first) and first.is_pass()
}

fn failed_first(drive: Drive, stage: Stage) -> Bool {
  drive.first_attempt(stage) is some(first) and not first.is_pass()
}

spec fn never_missed(drive: Drive, stage_count: Size) -> Bool {
  every stage in 0..stage_count { drive.passed_before_failing(stage) }
}

spec fn missed_somewhere(drive: Drive, stage_count: Size) -> Bool {
  any stage in 0..stage_count {
    drive.was_tested(stage) and not drive.passed_before_failing(stage)
  }
}

fn passed_every_first(drive: Drive, stage_count: Size) -> Bool {
  claim result == never_missed(drive, stage_count)

  for stage in 0..stage_count {
    if not passed_first(drive, stage) { return false }
  }

  true
}

fn failed_any_first(drive: Drive, stage_count: Size) -> Bool {
  claim result == missed_somewhere(drive, stage_count)

  for stage in 0..stage_count {
    if failed_first(drive, stage) { return true }
  }

  false
}

// Counts the drives that have been tested at this stage.
pub fn at_stage(all: [Drive], stage: Stage, stage_count: Size) -> Yield {
  claim result.first.passed == all.count(drive => drive.passed_before_failing(stage))
  claim result.first.passed + result.first.failed == all.count(drive => drive.was_tested(stage))
  claim result.outcomes.passed == all.count(drive => drive.holds_pass(stage, stage_count))
  claim result.outcomes.scrapped == all.count(drive => {
    drive.was_tested(stage)
      and not drive.holds_pass(stage, stage_count)
      and not drive.scraps.is_empty()
  })

  claim result.outcomes.passed + result.outcomes.scrapped + result.outcomes.in_progress
    == all.count(drive => drive.was_tested(stage))

  Yield {
    first: FirstAttempts {
      passed: all.count(drive => passed_first(drive, stage)),
      failed: all.count(drive => failed_first(drive, stage)),
    },
    outcomes: Outcomes {
      passed: all.count(drive => drive.outcome_at(stage, stage_count) is some(:passed)),
      scrapped: all.count(drive => drive.outcome_at(stage, stage_count) is some(:scrapped)),
      in_progress: all.count(drive => drive.outcome_at(stage, stage_count) is some(:in_progress)),
    },
  }
}

// A drive that has failed no first attempt, but hasn't tried every stage, isn't in `first` yet.
pub fn of_line(all: [Drive], stage_count: Size) -> Yield {
  claim result.first.passed == all.count(drive => never_missed(drive, stage_count))
  claim result.first.failed == all.count(drive => missed_somewhere(drive, stage_count))
  claim result.outcomes.passed + result.outcomes.scrapped + result.outcomes.in_progress == all.size
  claim result.outcomes.scrapped == all.count(drive => not drive.scraps.is_empty())
  claim result.outcomes.passed == all.count(drive => {
    drive.scraps.is_empty()
      and every stage in 0..stage_count { drive.holds_pass(stage, stage_count) }
  })

  Yield {
    first: FirstAttempts {
      passed: all.count(drive => passed_every_first(drive, stage_count)),
      failed: all.count(drive => failed_any_first(drive, stage_count)),
    },
    outcomes: Outcomes {
      passed: all.count(drive => drive.outcome(stage_count) is :passed),
      scrapped: all.count(drive => drive.outcome(stage_count) is :scrapped),
      in_progress: all.count(drive => drive.outcome(stage_count) is :in_progress),
    },
  }
}

// `after` is `before` with one more attempt, at a stage where the drive had been tested earlier. A
// pass may have the same time as that attempt.
spec fn adds_retest(before: Drive, after: Drive, retest: Attempt) -> Bool {
  after.attempts == before.attempts + [retest] and any earlier in before.attempts {
    earlier.stage == retest.stage
      and (earlier.time < retest.time
        or (earlier.time == retest.time and retest.failure_code is none))
  }
}

// No retest, whether it passes or fails, changes first-attempt yield at any stage or for the line.
pub proof fn retests_leave_first_attempt_yield_alone(
  before: [Drive],
  after: [Drive],
  retested: Size,
  retest: Attempt,
  stage: Stage,
  stage_count: Size,
) {
  require before.size == after.size, retested < before.size
  require adds_retest(before[retested], after[retested], retest)
  require every i in 0..before.size { i == retested or after[i] == before[i] }
  claim at_stage(after, stage, stage_count).first == at_stage(before, stage, stage_count).first
  claim of_line(after, stage_count).first == of_line(before, stage_count).first

  spec was = before[retested]
  spec now = after[retested]
  prove every other: Stage {
    now.passed_before_failing(other) == was.passed_before_failing(other)
  }

  prove never_missed(now, stage_count) == never_missed(was, stage_count)
  prove missed_somewhere(now, stage_count) == missed_somewhere(was, stage_count)
  prove after == before.with_item_at(retested, now)
}
