// The terms that the claims about lots are written in. They state the rules a second time, on
// purpose, so that one slip can't change both the code and its check.
part of lots

// The first attempt of one of the lot's drives, in a tester that also ran another lot.
spec fn is_compared(trial: Trial, all: [Trial], stage: Stage, lot: Lot) -> Bool {
  holds(trial, stage, lot) and any other in all {
    holds_another(other, stage, lot) and ran_in(other, trial.attempt.place.station)
  }
}

// The first attempt of another lot's drive, in a tester that also ran this lot.
spec fn is_comparison(trial: Trial, all: [Trial], stage: Stage, lot: Lot) -> Bool {
  holds_another(trial, stage, lot) and any own in all {
    holds(own, stage, lot) and ran_in(own, trial.attempt.place.station)
  }
}

spec fn has_evidence(all: [Trial], stage: Stage, lot: Lot, minimums: Minimums) -> Bool {
  opaque
  all.count(trial => is_compared(trial, all, stage, lot)) >= minimums.drives
    and all.count(trial => is_comparison(trial, all, stage, lot)) >= minimums.drives
    and any trial in all { holds(trial, stage, lot) and is_failure(trial) }
}

// One of the lot's rejects in this tester, whose deciding retest ran in another.
spec fn was_moved(trial: Trial, stage: Stage, lot: Lot, station: Text) -> Bool {
  holds(trial, stage, lot) and ran_in(trial, station) and trial.is_decided_in_other_tester
}

// Most of those failed, and they were the minimum, or all of the tester's rejects of the lot.
spec fn was_borne_out(
  all: [Trial],
  stage: Stage,
  lot: Lot,
  station: Text,
  minimums: Minimums,
) -> Bool {
  opaque
  moved = all.count(trial => was_moved(trial, stage, lot, station))
  failed = all.count(trial => {
    was_moved(trial, stage, lot, station) and trial.finding is :failed_elsewhere
  })

  rejects = all.count(trial => {
    holds(trial, stage, lot) and ran_in(trial, station) and trial.finding is not :passed
  })

  2 * failed > moved and (moved >= minimums.retests or moved == rejects)
}

spec fn has_failure_in(all: [Trial], stage: Stage, lot: Lot, station: Text) -> Bool {
  opaque
  any trial in all {
    holds(trial, stage, lot) and ran_in(trial, station) and is_failure(trial)
  }
}

// A suspect has its minimums and a failure, even without any one tester whose failures aren't borne
// out.
pub spec fn LotReview.is_fair(
  self,
  all: [Trial],
  minimums: Minimums,
  has_several_testers: Bool,
) -> Bool {
  opaque
  if @verdict is :suspect {
    has_evidence(all, @stage, @lot, minimums) and every station: Text {
      not has_several_testers
        or not has_failure_in(all, @stage, @lot, station)
        or was_borne_out(all, @stage, @lot, station, minimums)
        or has_evidence(all.filter(trial => not ran_in(trial, station)), @stage, @lot, minimums)
    }
  }
}

pub spec fn LotReview.has_figures_of(self, all: [Trial]) -> Bool {
  opaque
  is_sample_of(@comparison.own, all, trial => is_compared(trial, all, @stage, @lot))
    and is_sample_of(@comparison.others, all, trial => is_comparison(trial, all, @stage, @lot))
}

spec fn groups_in(testers: [Evidence]) -> [Matched] { testers.map(tester => tester.group) }

spec fn groups_apart_from(testers: [Evidence], station: Str) -> [Matched] {
  groups_in(testers.filter(tester => tester.station != station))
}

spec fn has_backing(tester: Evidence, minimums: Minimums) -> Bool {
  retests = tester.retests
  retests.failed > retests.drives - retests.failed
    and (retests.drives >= minimums.retests or retests.drives == tester.every_reject.subject.failed)
}

// The lot needn't be judged again without this tester.
spec fn is_settled(tester: Evidence, minimums: Minimums) -> Bool {
  tester.group.subject.failed == 0 or has_backing(tester, minimums)
}

// The lot has its minimums in these groups, and fails more than luck would explain. Saying that
// `compare` returns spares each proof that uses this from showing it.
spec fn is_convincing(groups: [Matched], criteria: Criteria) -> Bool {
  opaque
  min(compared_drives(groups), comparison_drives(groups)) >= criteria.minimums.drives
    and compare(groups) returns _
    and compare(groups).stands_out(criteria.lot_count)
}

// The lot passes the minimums, the test for luck and the check of testers.
spec fn passes_checks(testers: [Evidence], criteria: Criteria) -> Bool {
  opaque
  is_convincing(groups_in(testers), criteria) and every tester in testers {
    not criteria.has_several_testers
      or is_settled(tester, criteria.minimums)
      or is_convincing(groups_apart_from(testers, tester.station), criteria)
  }
}

spec fn on_confirmed_rejects(testers: [Evidence]) -> [Evidence] {
  testers.map(tester => Evidence { ..tester, group: tester.only_confirmed })
}

spec fn on_every_reject(testers: [Evidence]) -> [Evidence] {
  testers.map(tester => Evidence { ..tester, group: tester.every_reject })
}

// It passes them as usually counted, and on one of the two recounts.
spec fn is_due(testers: [Evidence], criteria: Criteria) -> Bool {
  opaque
  passes_checks(testers, criteria)
    and (passes_checks(on_confirmed_rejects(testers), criteria)
      or passes_checks(on_every_reject(testers), criteria))
}

// The lot is a suspect exactly if the true counts in its testers call for that.
pub spec fn LotReview.has_due_verdict(
  self,
  all: [Trial],
  minimums: Minimums,
  has_several_testers: Bool,
  lot_count: Size,
) -> Bool {
  opaque
  criteria = Criteria { minimums, has_several_testers, lot_count }
  any testers: List<Evidence> {
    describes(testers, all, @stage, @lot) and (@verdict is :suspect) == is_due(testers, criteria)
  }
}
