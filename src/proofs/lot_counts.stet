// Shows that the maps in Counts hold the counts of the trials.
part of lot_counts

spec fn tally_at<K: Key>(counts: Map<K, ByStation>, key: K, station: Text) -> Tally {
  stations = counts.get(key) else return Tally {}
  stations.get(station) else Tally {}
}

// One tally has gained the trial if it belongs under this key and ran in this tester, and is
// otherwise unchanged.
spec fn adds<K: Key>(
  before: Map<K, ByStation>,
  after: Map<K, ByStation>,
  key: K,
  station: Text,
  trial: Trial,
  belongs: Bool,
) -> Bool {
  was = tally_at(before, key, station)
  now = tally_at(after, key, station)
  is_in = belongs and ran_in(trial, station)
  is_retest = is_in and trial.is_decided_in_other_tester
  now.sample.drives == was.sample.drives + Int(is_in)
    and now.sample.failed == was.sample.failed + Int(is_in and is_failure(trial))
    and now.rejects.drives == was.rejects.drives + Int(is_in)
    and now.rejects.failed == was.rejects.failed + Int(is_in and trial.finding is not :passed)
    and now.confirmed.drives == was.confirmed.drives + Int(is_in)
    and now.confirmed.failed
      == was.confirmed.failed + Int(is_in and trial.finding is :failed_elsewhere)
    and now.retests.drives == was.retests.drives + Int(is_retest)
    and now.retests.failed
      == was.retests.failed + Int(is_retest and trial.finding is :failed_elsewhere)
}

spec fn Counts.has_lot_tally(self, all: [Trial], stage: Stage, lot: Lot, station: Text) -> Bool {
  tally = tally_at(@by_lot, (stage, lot), station)
  is_sample_of(tally.sample, all, trial => holds(trial, stage, lot) and ran_in(trial, station))
    and are_rejects_of(
      tally.rejects,
      all,
      trial => holds(trial, stage, lot) and ran_in(trial, station),
    )
    and are_confirmed_of(
      tally.confirmed,
      all,
      trial => holds(trial, stage, lot) and ran_in(trial, station),
    )
    and are_retests_of(
      tally.retests,
      all,
      trial => holds(trial, stage, lot) and ran_in(trial, station),
    )
}

spec fn Counts.has_total(self, all: [Trial], stage: Stage, component: Text, station: Text) -> Bool {
  total = tally_at(@by_component, (stage, component), station)
  is_sample_of(
    total.sample,
    all,
    trial => holds_any(trial, stage, component) and ran_in(trial, station),
  )
    and are_rejects_of(
      total.rejects,
      all,
      trial => holds_any(trial, stage, component) and ran_in(trial, station),
    )
}

pub spec fn Counts.are_of(self, all: [Trial]) -> Bool {
  (every stage: Stage, lot: Lot, station: Text { @has_lot_tally(all, stage, lot, station) })
    and (every stage: Stage, component: Text, station: Text {
      @has_total(all, stage, component, station)
    })
    and every stage: Stage, lot: Lot {
      @by_lot.has((stage, lot)) == any trial in all { holds(trial, stage, lot) }
    }
}

spec fn splits(group: Matched, own: Sample, total: Sample) -> Bool {
  group.subject == own
    and group.others.drives == total.drives - own.drives
    and group.others.failed == total.failed - own.failed
}

spec fn Counts.agree_with(self, tester: Evidence, stage: Stage, lot: Lot) -> Bool {
  own = tally_at(@by_lot, (stage, lot), tester.station)
  total = tally_at(@by_component, (stage, lot.component), tester.station)
  splits(tester.group, own.sample, total.sample)
    and splits(tester.every_reject, own.rejects, total.rejects)
    and tester.only_confirmed.subject == own.confirmed
    and tester.only_confirmed.others == tester.group.others
    and tester.retests == own.retests
}

proof fn tester_is_described(
  counts: Counts,
  tester: Evidence,
  all: [Trial],
  stage: Stage,
  lot: Lot,
) {
  require counts.are_of(all), counts.agree_with(tester, stage, lot)
  claim tester.is_of(all, stage, lot) and tester.has_recounts_of(all, stage, lot)

  prove counts.has_lot_tally(all, stage, lot, tester.station)

  sample_splits(
    all,
    trial => holds_any(trial, stage, lot.component) and ran_in(trial, tester.station),
    trial => holds(trial, stage, lot) and ran_in(trial, tester.station),
    trial => holds_another(trial, stage, lot) and ran_in(trial, tester.station),
  )
}

proof fn sample_splits(
  all: [Trial],
  whole: fn(Trial) -> Bool,
  own: fn(Trial) -> Bool,
  rest: fn(Trial) -> Bool,
) {
  require every trial in all { Int(whole(trial)) == Int(own(trial)) + Int(rest(trial)) }
  claim all.count(trial => whole(trial))
    == all.count(trial => own(trial)) + all.count(trial => rest(trial))
  claim all.count(trial => whole(trial) and is_failure(trial))
    == all.count(trial => own(trial) and is_failure(trial))
      + all.count(trial => rest(trial) and is_failure(trial))
  claim all.count(trial => whole(trial) and trial.finding is not :passed)
    == all.count(trial => own(trial) and trial.finding is not :passed)
      + all.count(trial => rest(trial) and trial.finding is not :passed)
}

proof fn lot_is_described(
  counts: Counts,
  testers: [Evidence],
  all: [Trial],
  stage: Stage,
  lot: Lot,
) {
  require counts.are_of(all), has_no_repeats(testers)
  require every tester in testers { counts.agree_with(tester, stage, lot) }
  require every station: Text {
    tally_at(counts.by_lot, (stage, lot), station).sample.drives == 0
      or any tester in testers { tester.station == station }
  }

  claim describes(testers, all, stage, lot)

  prove every tester in testers {
    tester.is_of(all, stage, lot) and tester.has_recounts_of(all, stage, lot)
  } by {
    tester_is_described(counts, tester, all, stage, lot)
  }

  prove every trial in all {
    if holds(trial, stage, lot) {
      tally_at(counts.by_lot, (stage, lot), trial.attempt.place.station).sample.drives > 0
    }
  }
}
