// A trial is a drive's first attempt at a stage, together with what its retests showed. Causes,
// slots and lots are all judged on trials, so a drive that's retested ten times is still one piece
// of evidence.
import ./drives { Attempt, Drive, Place, Stage }
import ./periods { Period }

pub type Finding =
  | passed
  | passed_elsewhere  // It failed, and then passed unchanged in another slot.
  | failed_elsewhere  // It failed, and then failed in another slot too.
  | unconfirmed       // It failed, and no other slot has given a second opinion on it as it was.

pub data Trial {
  drive: read Drive,
  attempt: read Attempt,
  finding: Finding,
  is_decided_in_other_tester: Bool = false,  // It passed or failed elsewhere, in another tester.
}

pub type SlotSet = Set<(Stage, Place)>

const no_slots: SlotSet = Set()

// A later attempt at the same stage that ends the wait: any pass, or a failure in another slot that
// isn't left out.
spec fn is_telling(retest: Attempt, first: Attempt, left_out: SlotSet) -> Bool {
  retest.stage == first.stage
    and retest.time > first.time
    and (retest.failure_code is none
      or (retest.place != first.place and not left_out.has((retest.stage, retest.place))))
}

spec fn is_first_telling(drive: Drive, retest: Attempt, first: Attempt, left_out: SlotSet) -> Bool {
  is_telling(retest, first, left_out) and every other in drive.attempts {
    if is_telling(other, first, left_out) { drives.may_precede(retest, other) }
  }
}

spec fn is_second_opinion(drive: Drive, retest: Attempt, first: Attempt) -> Bool {
  retest.place != first.place
    and (every rework in drive.reworks { not (first.time <= rework.time < retest.time) })
    and every part in drive.parts {
      not (part.swapped_in is some(time) and first.time <= time < retest.time)
    }
}

// The finding is the one that the drive's history gives for this attempt.
spec fn Trial.has_right_finding(self, left_out: SlotSet) -> Bool {
  (@finding is :passed) == (@attempt.failure_code is none) and match @finding {
    :passed => not @is_decided_in_other_tester
    :passed_elsewhere | :failed_elsewhere => any retest in @drive.attempts {
      is_first_telling(@drive, retest, @attempt, left_out)
        and is_second_opinion(@drive, retest, @attempt)
        and (retest.failure_code is none) == (@finding is :passed_elsewhere)
        and (retest.place.station != @attempt.place.station) == @is_decided_in_other_tester
    }
    :unconfirmed => not @is_decided_in_other_tester
      and ((every retest in @drive.attempts { not is_telling(retest, @attempt, left_out) })
        or any retest in @drive.attempts {
          is_first_telling(@drive, retest, @attempt, left_out)
            and not is_second_opinion(@drive, retest, @attempt)
        })
  }
}

pub spec fn Trial.is_true_to_drive(self, left_out: SlotSet) -> Bool {
  opaque
  @drive.began_stage_with(@attempt) and @has_right_finding(left_out)
}

// At each stage, the trials are those of the drives that it first tested in the period, once each.
pub spec fn are_first_attempts(
  trials: [Trial],
  all: [Drive],
  stage_count: Size,
  period: Period,
) -> Bool {
  (every trial in trials {
    trial.attempt.stage < stage_count and trial.is_true_to_drive(no_slots)
  })
    and every stage in 0..stage_count {
      trials.filter(trial => trial.attempt.stage == stage).map(trial => trial.drive)
        == all.filter(drive => drive.was_first_tested_in(stage, period))
    }
}

pub fn of_line(all: [Drive], stage_count: Size, period: Period) -> List<Trial> {
  claim are_first_attempts(result, all, stage_count, period)

  var trials = List<Trial>()
  for stage in 0..stage_count {
    invariant are_first_attempts(trials, all, stage, period)

    trials.append(at_stage(all, stage, period))
  }

  trials
}

pub fn at_stage(all: [Drive], stage: Stage, period: Period = Period {}) -> List<Trial> {
  // Each drive that the stage first tested in the period is there once, however often it was
  // retested.
  claim result.map(trial => trial.drive)
    == all.filter(drive => drive.was_first_tested_in(stage, period))
  claim every trial in result {
    trial.attempt.stage == stage and trial.is_true_to_drive(no_slots)
  }

  var trials = List<Trial>()
  for at, drive in all {
    invariant trials.map(trial => trial.drive)
      == all[..at].filter(done => done.was_first_tested_in(stage, period))

    attempt = drive.first_attempt(stage) else continue
    if period.has(attempt.time) { trials.push(follow_up(drive, attempt, left_out: no_slots)) }
  }

  trials
}

// The same first attempts, with the findings that they'd have if no failed retest in a left-out
// slot had been logged.
pub spec fn are_refound(trials: [Trial], all: [Trial], left_out: SlotSet) -> Bool {
  trials.size == all.size and every at in 0..all.size {
    trials[at].drive == all[at].drive
      and trials[at].attempt == all[at].attempt
      and trials[at].has_right_finding(left_out)
  }
}

// The trials that lots are judged on. A left-out slot's first-attempt passes go along with its
// rejects, or the lots that ran there would look better than they are.
pub fn without_slots(take all: List<Trial>, left_out: SlotSet) -> List<Trial> {
  from all

  claim are_refound(
    result,
    (old all).filter(trial => not left_out.has((trial.attempt.stage, trial.attempt.place))),
    left_out,
  )

  var kept =
    all.into_filtered(trial => not left_out.has((trial.attempt.stage, trial.attempt.place)))
  for edit trial in kept { trial = follow_up(trial.drive, trial.attempt, left_out) }
  kept
}

// A reject is followed until it first passes, or fails in another slot that isn't left out.
fn follow_up(drive: Drive, first: Attempt, left_out: SlotSet) -> Trial {
  from drive, first

  // With the right finding, a slot gets no blame for a drive that only passed after a repair, and
  // no tester bears out its own rejects.
  claim result.drive == drive and result.attempt == first and result.has_right_finding(left_out)

  undecided = Trial { drive, attempt: first, finding: :unconfirmed }
  if first.is_pass() { return Trial { ..undecided, finding: :passed } }

  var telling: Attempt? = none
  for at, retest in drive.attempts {
    invariant if telling is some(earliest) {
      drive.attempts.has(earliest) and is_telling(earliest, first, left_out)
    }

    invariant every other in drive.attempts[..at] {
      if is_telling(other, first, left_out) {
        telling is some(earliest) and drives.may_precede(earliest, other)
      }
    }

    if retest.stage != first.stage or retest.time <= first.time { continue }
    if retest.place == first.place and not retest.is_pass() { continue }
    if not retest.is_pass() and left_out.has((retest.stage, retest.place)) { continue }
    if telling is some(earliest) and not retest.is_before(earliest) { continue }
    telling = retest
  }

  retest = telling else return undecided
  if retest.place == first.place or drive.was_changed(first.time, retest.time) { return undecided }

  Trial {
    ..undecided,
    finding: if retest.is_pass() { :passed_elsewhere } else { :failed_elsewhere },
    is_decided_in_other_tester: retest.place.station != first.place.station,
  }
}
