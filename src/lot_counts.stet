// Sorts first attempts by lot and by tester, and adds them up.
import ./chance { Matched, Sample }
import ./drives { Lot, Stage }
import ./trials { Trial }

part proofs/lot_counts

// A tester's first attempts, and how the rejects did whose deciding retest ran in another tester.
data Tally {
  sample: Sample = Sample {},
  retests: Sample = Sample {},
  rejects: Sample = Sample {},    // The same drives as `sample`, with every reject as a failure.
  confirmed: Sample = Sample {},  // The same again, with only those that failed elsewhere.
}

type ByStation = Map<Text, Tally>

pub type Counts {
  by_lot: Map<(Stage, Lot), ByStation> = Map(),
  by_component: Map<(Stage, Text), ByStation> = Map(),
}

// What one tester shows of one lot. `retests` are those of the lot's rejects in other testers.
pub data Evidence {
  station: Text,
  group: Matched,
  retests: Sample,
  every_reject: Matched,    // `group`, as it was before any retest.
  only_confirmed: Matched,  // `group`, if all of the lot's unconfirmed rejects turned out good.
}

pub spec fn holds(trial: Trial, stage: Stage, lot: Lot) -> Bool {
  trial.attempt.stage == stage and trial.drive.held(lot, trial.attempt.time)
}

spec fn holds_any(trial: Trial, stage: Stage, component: Text) -> Bool {
  any lot: Lot { lot.component == component and holds(trial, stage, lot) }
}

// The drive has a recorded lot of the same component, and none of this lot.
pub spec fn holds_another(trial: Trial, stage: Stage, lot: Lot) -> Bool {
  holds_any(trial, stage, lot.component) and not holds(trial, stage, lot)
}

pub spec fn ran_in(trial: Trial, station: Text) -> Bool { trial.attempt.place.station == station }

pub spec fn is_failure(trial: Trial) -> Bool { trial.finding is not :passed | :passed_elsewhere }

pub spec fn is_sample_of(sample: Sample, all: [Trial], is_in: fn(Trial) -> Bool) -> Bool {
  sample.drives == all.count(trial => is_in(trial))
    and sample.failed == all.count(trial => is_in(trial) and is_failure(trial))
}

spec fn are_rejects_of(sample: Sample, all: [Trial], is_in: fn(Trial) -> Bool) -> Bool {
  sample.drives == all.count(trial => is_in(trial))
    and sample.failed == all.count(trial => is_in(trial) and trial.finding is not :passed)
}

spec fn are_confirmed_of(sample: Sample, all: [Trial], is_in: fn(Trial) -> Bool) -> Bool {
  sample.drives == all.count(trial => is_in(trial))
    and sample.failed == all.count(trial => is_in(trial) and trial.finding is :failed_elsewhere)
}

spec fn are_retests_of(sample: Sample, all: [Trial], is_in: fn(Trial) -> Bool) -> Bool {
  sample.drives == all.count(trial => is_in(trial) and trial.is_decided_in_other_tester)
    and sample.failed == all.count(trial => {
      is_in(trial) and trial.is_decided_in_other_tester and trial.finding is :failed_elsewhere
    })
}

pub spec fn Evidence.is_of(self, all: [Trial], stage: Stage, lot: Lot) -> Bool {
  is_sample_of(@group.subject, all, trial => holds(trial, stage, lot) and ran_in(trial, @station))
    and is_sample_of(@group.others, all, trial => {
      holds_another(trial, stage, lot) and ran_in(trial, @station)
    })
    and are_retests_of(@retests, all, trial => holds(trial, stage, lot) and ran_in(trial, @station))
}

// Both recounts have the true counts too.
pub spec fn Evidence.has_recounts_of(self, all: [Trial], stage: Stage, lot: Lot) -> Bool {
  opaque
  are_rejects_of(@every_reject.subject, all, trial => {
    holds(trial, stage, lot) and ran_in(trial, @station)
  })
    and are_rejects_of(@every_reject.others, all, trial => {
      holds_another(trial, stage, lot) and ran_in(trial, @station)
    })
    and are_confirmed_of(@only_confirmed.subject, all, trial => {
      holds(trial, stage, lot) and ran_in(trial, @station)
    })
    and @only_confirmed.others == @group.others
}

pub spec fn has_no_repeats(testers: [Evidence]) -> Bool {
  every i in 0..testers.size, j in 0..i { testers[j].station != testers[i].station }
}

// Each tester that ran the lot is there once, with the counts of its own first attempts.
pub spec fn describes(testers: [Evidence], all: [Trial], stage: Stage, lot: Lot) -> Bool {
  opaque
  has_no_repeats(testers)
    and (every tester in testers { tester.is_of(all, stage, lot) })
    and (every tester in testers { tester.has_recounts_of(all, stage, lot) })
    and every trial in all {
      if holds(trial, stage, lot) {
        any tester in testers { ran_in(trial, tester.station) }
      }
    }
}

// A reject that passed unchanged in another slot was a good drive.
pub fn counts_against_lots(trial: Trial) -> Bool {
  trial.finding is :failed_elsewhere | :unconfirmed
}

pub fn Counts.of(all: [Trial]) -> Counts {
  claim result.are_of(all)

  var counts = Counts {}
  for at, trial in all {
    invariant counts.are_of(all[..at])

    counts.add(trial)
  }

  counts
}

// Each lot, at each stage that tested it.
pub fn Counts.lots(self) -> List<(Stage, Lot)> { @by_lot.keys() }

// `all` is what was counted.
pub fn Counts.evidence_on(self, stage: Stage, lot: Lot, all: ProofOnly<[Trial]>) -> List<Evidence> {
  proved require @are_of(all)
  claim describes(result, all, stage, lot)

  stations = @by_lot.get((stage, lot)) else panic("the lot was counted")
  totals = @by_component.get((stage, lot.component)) else panic("a lot's component was counted")
  testers = stations.map((station, own) => {
    total = totals.get(station) else panic("a lot's tester was counted")
    group = Matched { subject: own.sample, others: total.sample.minus(own.sample) }
    Evidence {
      station,
      group,
      retests: own.retests,
      every_reject: Matched { subject: own.rejects, others: total.rejects.minus(own.rejects) },
      only_confirmed: Matched { ..group, subject: own.confirmed },
    }
  })

  proof lot_is_described(self, testers, all, stage, lot)
  testers
}

fn Counts.add(edit self, trial: Trial) {
  claim every stage: Stage, lot: Lot, station: Text {
    adds(old @by_lot, @by_lot, (stage, lot), station, trial, holds(trial, stage, lot))
  }

  claim every stage: Stage, component: Text, station: Text {
    adds(
      old @by_component,
      @by_component,
      (stage, component),
      station,
      trial,
      holds_any(trial, stage, component),
    )
  }

  claim every stage: Stage, lot: Lot {
    @by_lot.has((stage, lot)) == ((old @by_lot).has((stage, lot)) or holds(trial, stage, lot))
  }

  stage = trial.attempt.stage
  held = trial.drive.lots_at(trial.attempt.time)
  for at, lot in held {
    invariant every key: (Stage, Lot), station: Text {
      is_done = key.0 == stage and held[..at].has(key.1)
      adds(old @by_lot, @by_lot, key, station, trial, is_done)
    }

    invariant every key: (Stage, Lot) {
      @by_lot.has(key) == ((old @by_lot).has(key) or (key.0 == stage and held[..at].has(key.1)))
    }

    invariant every key: (Stage, Text), station: Text {
      is_done = key.0 == stage and any done in held[..at] { done.component == key.1 }
      adds(old @by_component, @by_component, key, station, trial, is_done)
    }

    count_under(edit @by_lot, (stage, lot), trial)

    // A drive with two lots of disks is still one drive.
    if held[..at].all(earlier => earlier.component != lot.component) {
      count_under(edit @by_component, (stage, lot.component), trial)
    }
  }
}

fn count_under<K: Key + Copy>(edit counts: Map<K, ByStation>, key: K, trial: Trial) {
  from key

  claim every other: K, station: Text {
    adds(old counts, counts, other, station, trial, other == key)
  }

  claim every other: K {
    counts.has(other) == ((old counts).has(other) or other == key)
  }

  edit stations = counts.get_or_insert(key, Map())
  edit tally = stations.get_or_insert(trial.attempt.place.station, Tally {})
  tally.sample.add(counts_against_lots(trial))
  tally.rejects.add(trial.finding is not :passed)
  tally.confirmed.add(trial.finding is :failed_elsewhere)
  if trial.is_decided_in_other_tester { tally.retests.add(trial.finding is :failed_elsewhere) }
}
