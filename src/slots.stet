// Finds the slots that reject good drives.
import ./chance { Matched, Sample }
import ./drives { Place, Stage }
import ./trials { Finding, SlotSet, Trial }
import ./verdicts { Minimums, Verdict }

// Counts first attempts, by what the retests showed.
pub data FindingCounts {
  tested: Size,
  passed_elsewhere: Size,
  failed_elsewhere: Size,
  unconfirmed: Size,
}

// `others` is the comparison group: the first attempts in all the other slots of the same stage.
pub data SlotReview {
  stage: Stage,
  place: Place,
  own: FindingCounts,
  others: FindingCounts,
  verdict: Verdict,
}

pub fn FindingCounts.retested(self) -> Int { @passed_elsewhere + @failed_elsewhere }
pub fn FindingCounts.rejected(self) -> Int { @retested() + @unconfirmed }

// Operators retest the rejects of a slot that they doubt, and often no others. So in a
// comparison group, rejects with no second opinion are taken to be good as often as the retested
// ones were, and all to be good if too few were retested to tell.
pub fn FindingCounts.likely_good_rejects(self, minimums: Minimums) -> Int {
  if @retested() < minimums.retests { return @passed_elsewhere + @unconfirmed }
  @passed_elsewhere + (@unconfirmed * @passed_elsewhere).ceil_div(@retested())
}

spec fn found_in(all: [Trial], stage: Stage, place: Place, finding: Finding) -> Int {
  all.count(trial => {
    trial.attempt.stage == stage and trial.attempt.place == place and trial.finding == finding
  })
}

pub spec fn has_evidence(all: [Trial], stage: Stage, place: Place, minimums: Minimums) -> Bool {
  passed = found_in(all, stage, place, :passed_elsewhere)
  retested = passed + found_in(all, stage, place, :failed_elsewhere)
  compared = all.count(trial => trial.attempt.stage == stage and trial.attempt.place != place)
  retested >= minimums.retests and 2 * passed > retested and compared >= minimums.drives
}

// Reviews every slot that ran a first attempt, at each stage that it ran.
pub fn review(all: [Trial], minimums: Minimums) -> List<SlotReview> {
  claim every slot in result {
    if slot.verdict is :suspect { has_evidence(all, slot.stage, slot.place, minimums) }
  }

  claim every trial in all {
    any slot in result {
      slot.stage == trial.attempt.stage and slot.place == trial.attempt.place
    }
  }

  by_stage = count_by(all, trial => trial.attempt.stage)
  by_tester = count_by(all, trial => (trial.attempt.stage, trial.attempt.place.station))
  by_slot = count_by(all, trial => (trial.attempt.stage, trial.attempt.place))

  var reviews = List<SlotReview>()
  for (stage, place), own in by_slot {
    invariant every slot in reviews {
      if slot.verdict is :suspect { has_evidence(all, slot.stage, slot.place, minimums) }
    }

    invariant every done, _ in by_slot {
      _rest.has(done) or any slot in reviews { done == (slot.stage, slot.place) }
    }

    whole = by_stage.get(stage) else panic("a slot's stage was counted")
    tester = by_tester.get((stage, place.station)) else panic("a slot's tester was counted")
    others = whole.minus(own)
    prove own.passed_elsewhere == found_in(all, stage, place, :passed_elsewhere)
    prove own.failed_elsewhere == found_in(all, stage, place, :failed_elsewhere)
    prove own.tested
      == all.count(trial => trial.attempt.stage == stage and trial.attempt.place == place)
    prove whole.tested == all.count(trial => trial.attempt.stage == stage)
    prove others.tested
      == all.count(trial => trial.attempt.stage == stage and trial.attempt.place != place)

    verdict = verdicts.decide(
      has_sample: own.retested() >= minimums.retests,
      has_comparison: others.tested >= minimums.drives,
      stands_out: own.usually_passes_elsewhere()
        and rejects_more_good_drives(own, others, minimums, by_slot.size)
        and not is_like_its_harsh_tester(own, tester, whole, minimums, by_slot.size),
    )

    reviews.push(SlotReview { stage, place, own, others, verdict })
  }

  reviews
}

// A key that sorts slots in the line's order of stages, and then by station and slot.
pub fn SlotReview.name_order(self) -> (Stage, Str, Str) { (@stage, @place.station, @place.slot) }

// Those with the most false rejects come first.
pub fn ranked_suspects(reviews: [SlotReview]) -> List<SlotReview> {
  var named = reviews.filter(slot => slot.verdict is :suspect)
  named.sort_by(slot => (-slot.own.passed_elsewhere, slot.name_order()))
  named
}

fn FindingCounts.usually_passes_elsewhere(self) -> Bool { @passed_elsewhere > @failed_elsewhere }

// On a stage with a flaky test, every slot's rejects pass elsewhere, and no one slot is at fault.
fn rejects_more_good_drives(
  own: FindingCounts,
  others: FindingCounts,
  minimums: Minimums,
  slot_count: Size,
) -> Bool {
  rates = Matched {
    subject: Sample { drives: own.tested, failed: own.passed_elsewhere },
    others: Sample { drives: others.tested, failed: others.likely_good_rejects(minimums) },
  }

  verdicts.is_beyond_luck(chance.of_so_many_failures([rates]), slot_count)
}

// On a tester that's a little harsh throughout, luck gives a few slots a run of good rejects.
// That's no excuse if the rejects of the tester's other slots usually pass elsewhere too.
fn is_like_its_harsh_tester(
  own: FindingCounts,
  tester: FindingCounts,
  stage: FindingCounts,
  minimums: Minimums,
  slot_count: Size,
) -> Bool {
  neighbors = tester.minus(own)
  not neighbors.usually_passes_elsewhere()
    and rejects_more_good_drives(neighbors, stage.minus(tester), minimums, slot_count)
    and not rejects_more_good_drives(own, neighbors, minimums, slot_count)
}

fn suspect_slots(reviews: [SlotReview]) -> SlotSet {
  claim every key: (Stage, Place) {
    result.has(key)
      == any slot in reviews { slot.verdict is :suspect and key == (slot.stage, slot.place) }
  }

  var suspects = SlotSet()
  for slot in reviews {
    if slot.verdict is :suspect { suspects.add((slot.stage, slot.place)) }
  }

  suspects
}

spec fn tester_of(slot: SlotReview, reviews: [SlotReview]) -> [SlotReview] {
  reviews.filter(other => (other.stage, other.place.station) == (slot.stage, slot.place.station))
}

// The slot's rejects that are waiting or passed elsewhere stand out in its tester.
spec fn has_pile(slot: SlotReview, reviews: [SlotReview]) -> Bool {
  tester = tester_of(slot, reviews)
  rejects_in(tester) returns _
    and is_pile(slot.own, rejects_in(tester), reviews.size) returns _
    and is_pile(slot.own, rejects_in(tester), reviews.size)
}

spec fn has_reason(key: (Stage, Place), reviews: [SlotReview]) -> Bool {
  any slot in reviews {
    key == (slot.stage, slot.place) and (slot.verdict is :suspect or has_pile(slot, reviews))
  }
}

// The slots that are left out of the lots' comparison: the suspects, and those that have a pile.
pub fn left_out_slots(reviews: [SlotReview]) -> SlotSet {
  claim every slot in reviews {
    if slot.verdict is :suspect { result.has((slot.stage, slot.place)) }
  }

  // Only being named, or a pile that stands out, keeps a slot out.
  claim every key in result { has_reason(key, reviews) }

  // Nothing vouches for a slot with such a pile.
  claim every slot in reviews {
    if has_pile(slot, reviews) { result.has((slot.stage, slot.place)) }
  }

  testers = reviews.group_by(slot => (slot.stage, slot.place.station))
  var left_out = suspect_slots(reviews)
  for name, tester in testers {
    invariant every key in left_out { has_reason(key, reviews) }
    invariant every slot in reviews {
      if has_pile(slot, reviews) and not _rest.has((slot.stage, slot.place.station)) {
        left_out.has((slot.stage, slot.place))
      }
    }

    whole = rejects_in(tester)
    spec before = left_out
    for at, slot in tester {
      invariant every key in left_out { has_reason(key, reviews) }
      invariant every key in before { left_out.has(key) }
      invariant every done in tester[..at] {
        if has_pile(done, reviews) { left_out.has((done.stage, done.place)) }
      }

      prove name == (slot.stage, slot.place.station)
      prove identical(tester, tester_of(slot, reviews))
      if is_pile(slot.own, whole, reviews.size) { left_out.add((slot.stage, slot.place)) }
    }
  }

  left_out
}

fn rejects_in(tester: [SlotReview]) -> Sample {
  Sample {
    drives: tester.sum(slot => slot.own.tested),
    failed: tester.sum(slot => slot.own.rejected()),
  }
}

// Whether a slot's rejects that are waiting or passed elsewhere are far more than the rest of its
// tester's, as they are if it broke overnight. Whichever lot was being loaded mustn't take the
// blame. Rejects that failed elsewhere don't speak for the rest, since the slot may have caught
// them before it broke.
fn is_pile(own: FindingCounts, tester: Sample, slot_count: Size) -> Bool {
  rates = Matched {
    subject: Sample { drives: own.tested, failed: own.passed_elsewhere + own.unconfirmed },
    others: tester.minus(Sample { drives: own.tested, failed: own.rejected() }),
  }

  verdicts.is_beyond_luck(chance.of_so_many_failures([rates]), slot_count)
}

fn count_by<K: Key + Copy>(all: [Trial], key: fn(Trial) -> K) -> Map<K, FindingCounts> {
  claim every shared_key, counts in result {
    counts.tested == all.count(trial => key(trial) == shared_key)
      and counts.passed_elsewhere
        == all.count(trial => key(trial) == shared_key and trial.finding is :passed_elsewhere)
      and counts.failed_elsewhere
        == all.count(trial => key(trial) == shared_key and trial.finding is :failed_elsewhere)
  }

  claim every trial in all { result.has(key(trial)) }

  var by_key = Map<K, FindingCounts>()
  groups = all.group_by(key)
  for shared_key, group in groups {
    invariant every done, _ in groups { _rest.has(done) or by_key.has(done) }

    by_key[shared_key] = count_findings(group)
  }

  by_key
}

fn count_findings(group: [Trial]) -> FindingCounts {
  FindingCounts {
    tested: group.size,
    passed_elsewhere: group.count(trial => trial.finding is :passed_elsewhere),
    failed_elsewhere: group.count(trial => trial.finding is :failed_elsewhere),
    unconfirmed: group.count(trial => trial.finding is :unconfirmed),
  }
}

fn FindingCounts.minus(self, other: FindingCounts) -> FindingCounts {
  FindingCounts {
    tested: @tested - other.tested,
    passed_elsewhere: @passed_elsewhere - other.passed_elsewhere,
    failed_elsewhere: @failed_elsewhere - other.failed_elsewhere,
    unconfirmed: @unconfirmed - other.unconfirmed,
  }
}
