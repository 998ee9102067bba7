// A trial is a drive's first attempt at a stage, together with what its retests showed. Causes,
// slots and lots are all judged on trials, so a drive that's retested ten times is still one piece
// of evidence.
import ./drives { Attempt, Drive, Stage }

pub type Finding =
  | passed
  | passed_elsewhere  // It failed, and then passed unchanged in another slot.
  | failed_elsewhere  // It failed, and then failed in another slot too.
  | unconfirmed       // It failed, and no other slot has given a second opinion on it as it was.

pub data Trial {
  drive: read Drive,
  attempt: read Attempt,
  finding: Finding,
  is_decided_in_other_tester: Bool = false,  // It passed or failed elsewhere, in another tester.
}

pub fn at_stage(all: [Drive], stage: Stage) -> List<Trial> {
  var trials = List<Trial>()
  for drive in all {
    attempt = drive.first_attempt(stage) else continue
    trials.push(follow_up(drive, attempt))
  }

  trials
}

// A reject is followed until it's first tested in another slot, or passes in its own.
fn follow_up(drive: Drive, first: Attempt) -> Trial {
  // A slot gets no blame for a drive that only passed after a repair.
  claim if result.finding is :passed_elsewhere {
    first.failure_code is not none and any retest in drive.attempts {
      retest.failure_code is none
        and retest.stage == first.stage
        and retest.place != first.place
        and retest.time > first.time
        and every rework in drive.reworks { not (first.time <= rework.time <= retest.time) }
        and every part in drive.parts {
          not (part.swapped_in is some(time) and first.time <= time <= retest.time)
        }
    }
  }

  // No tester bears out its own rejects.
  claim if result.is_decided_in_other_tester {
    first.failure_code is not none and any retest in drive.attempts {
      retest.stage == first.stage
        and retest.place.station != first.place.station
        and retest.time > first.time
        and (retest.failure_code is not none) == (result.finding is :failed_elsewhere)
    }
  }

  undecided = Trial { drive, attempt: first, finding: :unconfirmed }
  if first.is_pass() { return Trial { ..undecided, finding: :passed } }

  var telling: Attempt? = none
  for retest in drive.attempts {
    invariant if telling is some(earliest) {
      drive.attempts.has(earliest) and earliest.stage == first.stage and earliest.time > first.time
    }

    if retest.stage != first.stage or retest.time <= first.time { continue }
    if retest.place == first.place and not retest.is_pass() { continue }
    if telling is some(earliest) and not retest.is_before(earliest) { continue }
    telling = retest
  }

  retest = telling else return undecided
  if retest.place == first.place or drive.was_changed(first.time, retest.time) { return undecided }

  Trial {
    ..undecided,
    finding: if retest.is_pass() { :passed_elsewhere } else { :failed_elsewhere },
    is_decided_in_other_tester: retest.place.station != first.place.station,
  }
}
