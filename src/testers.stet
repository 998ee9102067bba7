// A stage's testers: how its first-attempt yield splits among them, and whether there are several.
import ./drives { Attempt, Drive, Stage }
import ./periods { Period }
import ./yields { FirstAttempts }

// `others` adds up the stage's other testers.
pub data TesterYield { station: Text, own: FirstAttempts, others: FirstAttempts }

// The tester ran the drive's first attempt at the stage, and did so in the period.
spec fn began_in(drive: Drive, stage: Stage, station: Text, period: Period) -> Bool {
  drive.first_attempt(stage) is some(first)
    and first.place.station == station
    and period.holds(first.time)
}

spec fn are_of_tester(
  counts: FirstAttempts,
  all: [Drive],
  stage: Stage,
  station: Text,
  period: Period,
) -> Bool {
  counts.passed == all.count(
    drive => began_in(drive, stage, station, period) and drive.passed_before_failing(stage)
  )
    and counts.failed == all.count(
      drive => began_in(drive, stage, station, period) and not drive.passed_before_failing(stage)
    )
}

// The tester had this result in the period, on a drive that no tester had run at the stage before.
spec fn ran_untried(
  drive: Drive,
  stage: Stage,
  station: Text,
  period: Period,
  is_pass: Bool,
) -> Bool {
  any attempt in drive.attempts {
    attempt.stage == stage
      and attempt.place.station == station
      and period.holds(attempt.time)
      and (attempt.failure_code is none) == is_pass
      and every other in drive.attempts {
        if other.stage == stage { attempt.time <= other.time }
      }
  }
}

proof fn retests_arent_counted(
  own: FirstAttempts,
  all: [Drive],
  stage: Stage,
  station: Text,
  period: Period,
) {
  require are_of_tester(own, all, stage, station, period)
  claim own.passed <= all.count(drive => ran_untried(drive, stage, station, period, true))
  claim own.failed <= all.count(drive => ran_untried(drive, stage, station, period, false))

  prove every drive in all {
    if began_in(drive, stage, station, period) {
      ran_untried(drive, stage, station, period, drive.passed_before_failing(stage))
    }
  }
}

// A drive only counts for the tester that ran its first attempt at the stage. Any other tester was
// retesting it, even if it had never seen the drive before. The lowest yield comes first.
pub fn at_stage(all: [Drive], stage: Stage, period: Period = Period {}) -> List<TesterYield> {
  claim every row in result { are_of_tester(row.own, all, stage, row.station, period) }

  // A tester has one row if it has something to count, and otherwise none.
  claim every station: Text {
    result.count(row => row.station == station)
      == if any drive in all { began_in(drive, stage, station, period) } { 1 } else { 0 }
  }

  // Every row adds up to the stage's first attempts, and so do the testers' own counts.
  claim every row in result {
    row.own.passed + row.others.passed == all.count(
      drive => drive.passed_before_failing(stage) and drive.was_first_tested_in(stage, period)
    )
      and row.own.failed + row.others.failed == all.count(
        drive => not drive.passed_before_failing(stage) and drive.was_first_tested_in(stage, period)
      )
  }

  claim every row in result {
    row.own.passed + row.others.passed == result.sum(each => each.own.passed)
      and row.own.failed + row.others.failed == result.sum(each => each.own.failed)
  }

  // No tester gets the credit or the blame for a retest, even of another tester's reject.
  claim every row in result {
    row.own.passed <= all.count(drive => ran_untried(drive, stage, row.station, period, true))
      and row.own.failed
        <= all.count(drive => ran_untried(drive, stage, row.station, period, false))
  } by {
    retests_arent_counted(row.own, all, stage, row.station, period)
  }

  var by_station = Map<Text, FirstAttempts>(), whole = FirstAttempts { passed: 0, failed: 0 }
  for at, drive in all {
    invariant every station, own in by_station {
      are_of_tester(own, all[..at], stage, station, period)
    }

    invariant every station: Text {
      by_station.has(station) == any done in all[..at] { began_in(done, stage, station, period) }
    }

    invariant whole.are_of_stage(all[..at], stage, period)
    invariant whole.passed == by_station.values().sum(own => own.passed)
      and whole.failed == by_station.values().sum(own => own.failed)

    first = drive.first_attempt(stage) else continue
    if not period.has(first.time) { continue }

    edit own = by_station.get_or_insert(first.place.station, FirstAttempts { passed: 0, failed: 0 })
    own.add(first.is_pass())
    whole.add(first.is_pass())
  }

  var rows =
    by_station.map((station, own) => TesterYield { station, own, others: whole.minus(own) })
  rows.sort_with((row, other) => row.is_before(other))
  rows
}

// Yields are compared as exact fractions, since two that differ may print alike.
fn TesterYield.is_before(self, other: TesterYield) -> Bool {
  (@own.passed * other.own.total(), @station[..])
    < (other.own.passed * @own.total(), other.station[..])
}

spec fn ran_in(attempts: [Attempt], stage: Stage, station: Str) -> Bool {
  any attempt in attempts { attempt.stage == stage and attempt.place.station == station }
}

spec fn is_noted(attempts: [Attempt], first_seen: Map<Stage, Str>, stages: Set<Stage>) -> Bool {
  every attempt in attempts {
    stages.has(attempt.stage) or first_seen.get(attempt.stage) == attempt.place.station
  }
}

pub spec fn has_several_testers(all: [Drive], stage: Stage) -> Bool {
  any drive in all {
    any attempt in drive.attempts {
      attempt.stage == stage and any other in all {
        any second in other.attempts {
          second.stage == stage and second.place.station != attempt.place.station
        }
      }
    }
  }
}

// The stages where more than one tester ran attempts, retests included.
pub fn multi_tester_stages(all: [Drive]) -> Set<Stage> {
  claim every stage: Stage { result.has(stage) == has_several_testers(all, stage) }

  var first_seen = Map<Stage, Str>(), stages = Set<Stage>()
  for at, drive in all {
    invariant every stage, station in first_seen {
      any seen in all { ran_in(seen.attempts, stage, station) }
    }

    for next, attempt in drive.attempts {
      invariant every stage in stages { has_several_testers(all, stage) }
      invariant every stage, station in first_seen {
        any seen in all { ran_in(seen.attempts, stage, station) }
      }

      invariant every done in all[..at] { is_noted(done.attempts, first_seen, stages) }
      invariant is_noted(drive.attempts[..next], first_seen, stages)

      station = attempt.place.station
      if first_seen.get_or_insert(attempt.stage, station) != station { stages.add(attempt.stage) }
    }
  }

  stages
}
