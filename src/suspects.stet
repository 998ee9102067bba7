// Takes the drives through to a verdict on every slot and lot. The claims here join up those of the
// steps, so that none of them can be given the wrong first attempts.
import ./cautions
import ./drives { Drive, Lot, Stage }
import ./lot_counts
import ./lots { LotReview }
import ./periods { Period }
import ./slots { SlotReview }
import ./testers
import ./trials { SlotSet, Trial }
import ./verdicts { Minimums }

pub data Reviews {
  first_attempts: List<Trial>,
  slots: List<SlotReview>,
  lot_trials: List<Trial>,  // The first attempts, and the findings, that the lots were judged on.
  lots: List<LotReview>,
  cautions: Map<(Stage, Lot), Lot>,         // The other suspect that may explain a suspect lot.
  slots_needing_retests: List<SlotReview>,  // The slots that are left out, but aren't suspects.
  unjudged_lots: Set<(Stage, Lot)>,         // The lots that only ran in slots that are left out.
}

// The drive failed a later attempt at this stage, in another slot that isn't a suspect there, or
// left out for a pile.
spec fn failed_again_in_sound_slot(trial: Trial, reviews: [SlotReview]) -> Bool {
  any retest in trial.drive.attempts {
    retest.failure_code is not none
      and retest.stage == trial.attempt.stage
      and retest.time > trial.attempt.time
      and retest.place != trial.attempt.place
      and not slots.left_out_slots(reviews).has((retest.stage, retest.place))
      and every slot in reviews {
        if slot.verdict is :suspect { slot.stage != retest.stage or slot.place != retest.place }
      }
  }
}

// Only the period's first attempts are judged, but a tester that was idle in it is still one of its
// stage's testers.
pub fn review(all: [Drive], stage_count: Size, minimums: Minimums, period: Period) -> Reviews {
  claim trials.are_first_attempts(result.first_attempts, all, stage_count, period)
  claim every slot in result.slots {
    if slot.verdict is :suspect {
      slots.has_evidence(result.first_attempts, slot.stage, slot.place, minimums)
    }
  }

  claim trials.are_refound(
    result.lot_trials,
    result.first_attempts.filter(trial => {
      not slots.left_out_slots(result.slots).has((trial.attempt.stage, trial.attempt.place))
    }),
    left_out: slots.left_out_slots(result.slots),
  )

  // No lot is judged on what a suspect slot did.
  claim every trial in result.lot_trials, slot in result.slots {
    if slot.verdict is :suspect {
      trial.attempt.stage != slot.stage or trial.attempt.place != slot.place
    }
  }

  // A failed retest in a slot that's left out never confirms a lot's reject.
  claim every trial in result.lot_trials {
    if trial.finding is :failed_elsewhere { failed_again_in_sound_slot(trial, result.slots) }
  }

  claim every lot in result.lots {
    lot.is_fair(result.lot_trials, minimums, testers.has_several_testers(all, lot.stage))
      and lot.has_figures_of(result.lot_trials)
  }

  claim every lot in result.lots {
    has_several_testers = testers.has_several_testers(all, lot.stage)
    lot.has_due_verdict(result.lot_trials, minimums, has_several_testers, result.lots.size)
  }

  claim every trial in result.first_attempts {
    any slot in result.slots {
      slot.stage == trial.attempt.stage and slot.place == trial.attempt.place
    }
  }

  claim every stage: Stage, lot: Lot {
    result.lots.map(found => (found.stage, found.lot)).has((stage, lot))
      == any trial in result.lot_trials { lot_counts.holds(trial, stage, lot) }
  }

  // Every slot that's left out is shown, as a suspect or as needing retests, and no other is.
  claim every slot in result.slots {
    Int(slot.verdict is :suspect) + Int(result.slots_needing_retests.has(slot))
      == Int(slots.left_out_slots(result.slots).has((slot.stage, slot.place)))
  }

  // Every lot with a first attempt gets a verdict or is listed as not judged, and never both.
  claim every stage: Stage, lot: Lot {
    has_verdict = result.lots.map(found => (found.stage, found.lot)).has((stage, lot))
    Int(has_verdict) + Int(result.unjudged_lots.has((stage, lot)))
      == Int(any trial in result.first_attempts { lot_counts.holds(trial, stage, lot) })
  }

  first_attempts = trials.of_line(all, stage_count, period)
  slot_reviews = slots.review(first_attempts, minimums)
  left_out = slots.left_out_slots(slot_reviews)
  lot_trials = trials.without_slots(first_attempts, left_out)
  lot_reviews = lots.review(lot_trials, minimums, testers.multi_tester_stages(all))
  rivals = cautions.find(lot_reviews, lot_trials)
  slots_needing_retests = slot_reviews.filter(slot => {
    slot.verdict is not :suspect and left_out.has((slot.stage, slot.place))
  })

  unjudged_lots = find_unjudged(first_attempts, left_out, lot_reviews)
  Reviews {
    first_attempts,
    slots: slot_reviews,
    lot_trials,
    lots: lot_reviews,
    cautions: rivals,
    slots_needing_retests,
    unjudged_lots,
  }
}

spec fn ran_in_any(all: [Trial], places: SlotSet, stage: Stage, lot: Lot) -> Bool {
  any trial in all {
    lot_counts.holds(trial, stage, lot) and places.has((stage, trial.attempt.place))
  }
}

fn find_unjudged(all: [Trial], left_out: SlotSet, reviews: [LotReview]) -> Set<(Stage, Lot)> {
  claim every stage: Stage, lot: Lot {
    result.has((stage, lot))
      == (ran_in_any(all, left_out, stage, lot)
        and not reviews.map(found => (found.stage, found.lot)).has((stage, lot)))
  }

  var seen = Set<(Stage, Lot)>()
  for at, trial in all {
    invariant every stage: Stage, lot: Lot {
      seen.has((stage, lot)) == ran_in_any(all[..at], left_out, stage, lot)
    }

    if not left_out.has((trial.attempt.stage, trial.attempt.place)) { continue }
    spec before = seen
    held = trial.drive.lots_at(trial.attempt.time)
    for done, lot in held {
      invariant every key: (Stage, Lot) {
        seen.has(key)
          == (before.has(key) or (key.0 == trial.attempt.stage and held[..done].has(key.1)))
      }

      seen.add((trial.attempt.stage, lot))
    }
  }

  seen.difference(Set.of(reviews.map(found => (found.stage, found.lot))))
}
