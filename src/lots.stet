// Finds the component lots whose drives fail more than other lots' do in the same testers.
import ./chance { Matched, Sample }
import ./comparisons { Comparison, are_totals, compare, compared_drives, comparison_drives }
import ./drives { Lot, Stage }
import ./lot_counts {
  Counts, Evidence, describes, holds, holds_another, is_failure, is_sample_of, ran_in,
}
import ./trials { Trial }
import ./verdicts { Minimums, Verdict }

part specs/lots, proofs/lots

// Why a would-be suspect isn't named.
pub type Doubt =
  | tester(Text)     // It isn't a suspect without this tester.
  | waiting_rejects  // It may only look bad for want of retests.

pub data LotReview {
  stage: Stage,
  lot: Lot,
  by_tester: List<(Text, Matched)>,  // Its usual counts, in each tester that ran it.
  comparison: Comparison,
  verdict: Verdict,
  held_back_by: Doubt?,
}

// What a lot is judged by, besides its own counts.
data Criteria {
  minimums: Minimums,
  has_several_testers: Bool,  // At the lot's stage.
  lot_count: Size,            // How many lots share the chance of a false alarm.
}

// Reviews each lot at each stage that tested it. `all` has no trials from left-out slots.
pub fn review(
  all: [Trial],
  minimums: Minimums,
  multi_tester_stages: Set<Stage>,
) -> List<LotReview> {
  claim every found in result {
    found.is_fair(all, minimums, multi_tester_stages.has(found.stage)) and found.has_figures_of(all)
  }

  // A lot is named exactly if it passes the checks as usually counted, and on a recount.
  claim every found in result {
    found.has_due_verdict(all, minimums, multi_tester_stages.has(found.stage), result.size)
  }

  // Each lot gets a verdict at each stage that tested it, and only there.
  claim every stage: Stage, lot: Lot {
    result.map(found => (found.stage, found.lot)).has((stage, lot))
      == any trial in all { holds(trial, stage, lot) }
  }

  counts = Counts.of(all)
  tested = counts.lots()
  var reviews = List<LotReview>()
  for at, (stage, lot) in tested {
    // There's one review for each lot so far.
    invariant reviews.map(found => (found.stage, found.lot)) == tested[..at]

    // `review_is_fair` shows this of each one, from its counts in each tester.
    invariant every found in reviews {
      found.is_fair(all, minimums, multi_tester_stages.has(found.stage))
        and found.has_figures_of(all)
    }

    invariant every found in reviews {
      found.has_due_verdict(all, minimums, multi_tester_stages.has(found.stage), tested.size)
    }

    testers = counts.evidence_on(stage, lot, proof_only(all))
    has_several_testers = multi_tester_stages.has(stage)
    criteria = Criteria { minimums, has_several_testers, lot_count: tested.size }
    found = review_lot(stage, lot, testers, criteria)
    proof review_is_fair(found, testers, all, minimums, has_several_testers)
    proof verdict_is_due(found, testers, all, criteria)
    reviews.push(found)
  }

  reviews
}

fn review_lot(stage: Stage, lot: Lot, testers: [Evidence], criteria: Criteria) -> LotReview {
  claim result.stage == stage
    and result.lot == lot
    and are_totals(result.comparison, groups_in(testers))
  claim (result.verdict is :suspect) == is_due(testers, criteria)
  claim if result.verdict is :suspect {
    suffice(groups_in(testers), criteria.minimums) and every tester in testers {
      not criteria.has_several_testers
        or is_settled(tester, criteria.minimums)
        or suffice_without(testers, tester.station, criteria.minimums)
    }
  }

  (comparison, verdict) = judge(testers.map(tester => tester.group), criteria)
  doubt = if verdict is :suspect { doubt_about(testers, criteria) } else { none }
  LotReview {
    stage,
    lot,
    by_tester: testers.map(tester => (tester.station, tester.group)),
    comparison,
    verdict: if doubt is none { verdict } else { :not_suspect },
    held_back_by: doubt,
  }
}

// Applies the minimums and the test for luck. There's one group for each tester that ran the lot.
fn judge(groups: [Matched], criteria: Criteria) -> (Comparison, Verdict) {
  claim are_totals(result.0, groups)
  claim (result.1 is :suspect) == is_convincing(groups, criteria)
  claim if result.1 is :suspect { suffice(groups, criteria.minimums) }

  comparison = compare(groups)
  verdict = verdicts.decide(
    has_sample: groups.sum(group => group.subject.drives) >= criteria.minimums.drives,
    has_comparison: min(comparison.own.drives, comparison.others.drives)
      >= criteria.minimums.drives,
    stands_out: comparison.stands_out(criteria.lot_count),
  )

  (comparison, verdict)
}

fn looks_suspect(groups: [Matched], criteria: Criteria) -> Bool {
  (_, verdict) = judge(groups, criteria)
  verdict is :suspect
}

// Why a lot that looks like a suspect is held back, or none if it's to be named.
fn doubt_about(testers: [Evidence], criteria: Criteria) -> Doubt? {
  claim if is_convincing(groups_in(testers), criteria) {
    (result is none) == is_due(testers, criteria)
  }

  if holding_tester(testers, criteria) is some(station) { return :tester(station) }

  // Retests clear a lot of its false rejects, so the lot that ran last looks worse until its own
  // have been retested. That can't explain a lot that's a suspect on its confirmed rejects alone,
  // or with every lot's rejects all counted.
  only_confirmed = testers.map(tester => Evidence { ..tester, group: tester.only_confirmed })
  every_reject = testers.map(tester => Evidence { ..tester, group: tester.every_reject })
  if survives_recount(only_confirmed, criteria) or survives_recount(every_reject, criteria) {
    return none
  }

  :waiting_rejects
}

fn survives_recount(recount: [Evidence], criteria: Criteria) -> Bool {
  claim result == passes_checks(recount, criteria)

  looks_suspect(recount.map(tester => tester.group), criteria)
    and holding_tester(recount, criteria) is none
}

// The check of testers. A tester that goes bad as a new lot arrives looks just like a bad lot,
// until another tester has retested its rejects. So a suspect has to remain one without each tester
// whose failures aren't borne out. If there are any that it can't do without, this returns the one
// with the most failures, and then the first by name.
fn holding_tester(testers: [Evidence], criteria: Criteria) -> Text? {
  claim (result is none)
    == (not criteria.has_several_testers or every tester in testers {
      is_settled(tester, criteria.minimums)
        or is_convincing(groups_apart_from(testers, tester.station), criteria)
    })

  claim if result is none and criteria.has_several_testers {
    every tester in testers {
      is_settled(tester, criteria.minimums)
        or suffice_without(testers, tester.station, criteria.minimums)
    }
  }

  // One doubtful tester's rejects are never all that there is against a suspect.
  claim if result is none and criteria.has_several_testers {
    every tester in testers {
      is_settled(tester, criteria.minimums) or any other in testers {
        other.station != tester.station and other.group.subject.failed > 0
      }
    }
  }

  if not criteria.has_several_testers { return none }

  for tester in testers.sorted_by(tester => (-tester.group.subject.failed, tester.station[..])) {
    if tester.group.subject.failed == 0 or is_borne_out(tester, criteria.minimums) { continue }
    if not looks_suspect(groups_without(testers, tester.station), criteria) {
      return tester.station
    }
  }

  prove every tester in testers {
    is_settled(tester, criteria.minimums) or any other in testers {
      other.station != tester.station and other.group.subject.failed > 0
    }
  } by {
    failures_remain(testers, tester.station, criteria.minimums)
  }

  none
}

fn is_borne_out(tester: Evidence, minimums: Minimums) -> Bool {
  retested = tester.retests.drives
  are_enough = retested >= minimums.retests or retested == tester.every_reject.subject.failed
  are_enough and 2 * tester.retests.failed > retested
}

fn groups_without(testers: [Evidence], station: Str) -> List<Matched> {
  claim identical(result, groups_apart_from(testers, station))

  testers.filter(tester => tester.station != station).map(tester => tester.group)
}

fn LotReview.groups(self) -> List<Matched> { @by_tester.map(((_, group)) => group) }

pub fn LotReview.expected(self) -> F64 { comparisons.expected_failures(@groups()) }

// A key that sorts lots in the line's order of stages, and then by component and lot.
pub fn name_order(stage: Stage, lot: Lot) -> (Stage, Str, Str) { (stage, lot.component, lot.name) }

// By verdict and by failures above those expected, and then in `name_order`.
pub fn ranked(reviews: [LotReview]) -> List<LotReview> {
  var rows = reviews.map(review => (review, comparisons.excess_failures(review.groups())))

  // Each sort keeps the order of its ties, so the last one counts most.
  rows.sort_by(((review, _)) => name_order(review.stage, review.lot))
  rows.sort_with(((_, excess), (_, other)) => excess.compare(other) > 0)
  rows.sort_by(((review, _)) => Int(review.verdict))
  rows.map(((review, _)) => review)
}
