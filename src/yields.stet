// Counts drives for first-attempt and final yield, at one stage or over the whole line.
import ./drives { Drive, Outcome, Stage }

// First-attempt yield is passed / (passed + failed).
pub data FirstAttempts { passed: Size, failed: Size }

// Final yield is passed / (passed + scrapped).
pub data Outcomes { passed: Size, scrapped: Size, in_progress: Size }

pub data Yield { first: FirstAttempts, outcomes: Outcomes }

pub fn Outcomes.total(self) -> Int { @passed + @scrapped + @in_progress }

fn passed_first(drive: Drive, stage: Stage) -> Bool {
  drive.first_attempt(stage) is some(first) and first.is_pass()
}

fn failed_first(drive: Drive, stage: Stage) -> Bool {
  drive.first_attempt(stage) is some(first) and not first.is_pass()
}

fn passed_every_first(drive: Drive, stage_count: Size) -> Bool {
  for stage in 0..stage_count {
    if not passed_first(drive, stage) { return false }
  }

  true
}

fn failed_any_first(drive: Drive, stage_count: Size) -> Bool {
  for stage in 0..stage_count {
    if failed_first(drive, stage) { return true }
  }

  false
}

// Counts the drives that have been tested at this stage.
pub fn at_stage(all: [Drive], stage: Stage) -> Yield {
  Yield {
    first: FirstAttempts {
      passed: all.count(drive => passed_first(drive, stage)),
      failed: all.count(drive => failed_first(drive, stage)),
    },
    outcomes: Outcomes {
      passed: all.count(drive => drive.outcome_at(stage) is some(:passed)),
      scrapped: all.count(drive => drive.outcome_at(stage) is some(:scrapped)),
      in_progress: all.count(drive => drive.outcome_at(stage) is some(:in_progress)),
    },
  }
}

// A drive that has failed no first attempt, but hasn't tried every stage, isn't in `first` yet.
pub fn of_line(all: [Drive], stage_count: Size) -> Yield {
  Yield {
    first: FirstAttempts {
      passed: all.count(drive => passed_every_first(drive, stage_count)),
      failed: all.count(drive => failed_any_first(drive, stage_count)),
    },
    outcomes: Outcomes {
      passed: all.count(drive => drive.outcome(stage_count) is :passed),
      scrapped: all.count(drive => drive.outcome(stage_count) is :scrapped),
      in_progress: all.count(drive => drive.outcome(stage_count) is :in_progress),
    },
  }
}
