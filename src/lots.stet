// Finds the component lots whose drives fail more than other lots' do in the same testers.
import ./chance { Matched, Sample }
import ./drives { Lot, Stage }
import ./fractions { Fraction }
import ./lot_counts {
  Counts, Evidence, describes, holds, holds_another, is_failure, is_sample_of, ran_in,
}
import ./trials { Trial }
import ./verdicts { Minimums, Verdict }

part specs/lots, proofs/lots

// `own` and `others` only count drives in testers that ran both this lot and another of the same
// component. `expected` is how many of `own` would have failed at the others' rate in each tester.
pub data Comparison { own: Sample, others: Sample, expected: F64, chance: F64 }

// Why a would-be suspect isn't named.
pub type Doubt =
  | tester(Text)     // It isn't a suspect without this tester.
  | waiting_rejects  // It may only look bad for want of retests.

pub data LotReview {
  stage: Stage,
  lot: Lot,
  drives: Int,  // The lot's drives in all testers.
  comparison: Comparison,
  verdict: Verdict,
  held_back_by: Doubt? = none,
  by_tester: List<(Text, Matched)> = [],  // Its usual counts, in each tester that ran it.
}

// By verdict and by failures above those expected, and then by stage, component and lot.
pub fn ranked(reviews: [LotReview]) -> List<LotReview> {
  var rows = reviews.map(review => (review, review.excess()))

  // Each sort keeps the order of its ties, so the last one counts most.
  rows.sort_by(((review, _)) => (review.stage, review.lot.component[..], review.lot.name[..]))
  rows.sort_with(((_, excess), (_, other)) => excess.compare(other) > 0)
  rows.sort_by(((review, _)) => Int(review.verdict))
  rows.map(((review, _)) => review)
}

fn LotReview.excess(self) -> Fraction {
  var excess = Fraction.of(@comparison.own.failed)
  for (_, group) in @by_tester {
    if group.others.failed == 0 { continue }
    excess.subtract(group.subject.drives * group.others.failed, group.others.drives)
  }

  excess
}

// Reviews each lot at each stage that tested it. Leave the trials of bad slots out of `all`.
pub fn review(
  all: [Trial],
  minimums: Minimums,
  multi_tester_stages: Set<Stage>,
) -> List<LotReview> {
  claim every found in result {
    found.is_fair(all, minimums, multi_tester_stages.has(found.stage)) and found.has_figures_of(all)
  }

  // A lot is named exactly if it passes the checks as usually counted, and on a recount.
  claim every found in result {
    found.has_due_verdict(all, minimums, multi_tester_stages.has(found.stage), result.size)
  }

  // Each lot gets a verdict at each stage that tested it, and only there.
  claim every stage: Stage, lot: Lot {
    result.map(found => (found.stage, found.lot)).has((stage, lot))
      == any trial in all { holds(trial, stage, lot) }
  }

  counts = Counts.of(all)
  tested = counts.lots()
  var reviews = List<LotReview>()
  for at, (stage, lot) in tested {
    // There's one review for each lot so far.
    invariant reviews.map(found => (found.stage, found.lot)) == tested[..at]

    // `review_is_fair` shows this of each one, from its counts in each tester.
    invariant every found in reviews {
      found.is_fair(all, minimums, multi_tester_stages.has(found.stage))
        and found.has_figures_of(all)
    }

    invariant every found in reviews {
      found.has_due_verdict(all, minimums, multi_tester_stages.has(found.stage), tested.size)
    }

    testers = counts.evidence_on(stage, lot, proof_only(all))
    has_several_testers = multi_tester_stages.has(stage)
    found = review_lot(stage, lot, testers, minimums, has_several_testers, tested.size)
    proof review_is_fair(found, testers, all, minimums, has_several_testers)
    proof verdict_is_due(found, testers, all, minimums, has_several_testers, tested.size)
    reviews.push(found)
  }

  reviews
}

fn review_lot(
  stage: Stage,
  lot: Lot,
  testers: [Evidence],
  minimums: Minimums,
  has_several_testers: Bool,
  lot_count: Size,
) -> LotReview {
  claim result.stage == stage
    and result.lot == lot
    and are_totals(result.comparison, groups_in(testers))
  claim (result.verdict is :suspect) == is_due(testers, minimums, has_several_testers, lot_count)
  claim if result.verdict is :suspect {
    suffice(groups_in(testers), minimums) and every tester in testers {
      not has_several_testers
        or is_settled(tester, minimums)
        or suffice_without(testers, tester.station, minimums)
    }
  }

  var found = judge_and_check(stage, lot, testers, minimums, has_several_testers, lot_count)
  found.by_tester = testers.map(tester => (tester.station, tester.group))
  if needs_retests(found, testers, minimums, has_several_testers, lot_count) {
    return found.held_back(:waiting_rejects)
  }

  found
}

fn LotReview.held_back(take self, doubt: Doubt) -> LotReview {
  LotReview { ..self, verdict: :not_suspect, held_back_by: doubt }
}

inline fn judge_and_check(
  stage: Stage,
  lot: Lot,
  testers: [Evidence],
  minimums: Minimums,
  has_several_testers: Bool,
  lot_count: Size,
) -> LotReview {
  found = judge(stage, lot, testers.map(tester => tester.group), minimums, lot_count)
  if has_several_testers { cross_check(found, testers, minimums, lot_count) } else { found }
}

// Retests clear a lot of its false rejects, so the lot that ran last looks worse until its own have
// been retested. That can't explain a lot that's a suspect on its confirmed rejects alone, or with
// every lot's rejects all counted.
fn needs_retests(
  found: LotReview,
  testers: [Evidence],
  minimums: Minimums,
  has_several_testers: Bool,
  lot_count: Size,
) -> Bool {
  claim result
    == (found.verdict is :suspect
      and not passes_checks(on_confirmed_rejects(testers), minimums, has_several_testers, lot_count)
      and not passes_checks(on_every_reject(testers), minimums, has_several_testers, lot_count))

  if found.verdict is not :suspect { return false }

  only_confirmed = testers.map(tester => Evidence { ..tester, group: tester.only_confirmed })
  every_reject = testers.map(tester => Evidence { ..tester, group: tester.every_reject })
  not is_still_suspect(found, only_confirmed, minimums, has_several_testers, lot_count)
    and not is_still_suspect(found, every_reject, minimums, has_several_testers, lot_count)
}

fn is_still_suspect(
  found: LotReview,
  recount: [Evidence],
  minimums: Minimums,
  has_several_testers: Bool,
  lot_count: Size,
) -> Bool {
  claim result == passes_checks(recount, minimums, has_several_testers, lot_count)

  again = judge_and_check(found.stage, found.lot, recount, minimums, has_several_testers, lot_count)
  again.verdict is :suspect
}

// There's one group for each tester that ran the lot.
fn judge(
  stage: Stage,
  lot: Lot,
  groups: [Matched],
  minimums: Minimums,
  lot_count: Size,
) -> LotReview {
  claim if result.verdict is :suspect {
    compared_drives(groups) >= minimums.drives and comparison_drives(groups) >= minimums.drives
  }

  claim if result.verdict is :suspect {
    any group in groups { group.subject.failed > 0 }
  }

  claim (result.verdict is :suspect) == is_convincing(groups, minimums, lot_count)
  claim result.stage == stage and result.lot == lot and are_totals(result.comparison, groups)

  drives = groups.sum(group => group.subject.drives)
  comparison = compare(groups)
  verdict = verdicts.decide(
    has_sample: drives >= minimums.drives,
    has_comparison: min(comparison.own.drives, comparison.others.drives) >= minimums.drives,
    stands_out: comparison.stands_out(lot_count),
  )

  LotReview { stage, lot, drives, comparison, verdict }
}

// A tester that goes bad as a new lot arrives looks just like a bad lot, until another tester has
// retested its rejects. So a suspect has to remain one without each tester whose failures aren't
// borne out.
fn cross_check(
  take found: LotReview,
  testers: [Evidence],
  minimums: Minimums,
  lot_count: Size,
) -> LotReview {
  claim (result.verdict is :suspect)
    == (old found.verdict is :suspect and every tester in testers {
      is_settled(tester, minimums)
        or is_convincing(groups_apart_from(testers, tester.station), minimums, lot_count)
    })

  claim if result.verdict is :suspect {
    every tester in testers {
      is_settled(tester, minimums) or suffice_without(testers, tester.station, minimums)
    }
  }

  // One doubtful tester's rejects are never all that there is against a suspect.
  claim if result.verdict is :suspect {
    every tester in testers {
      is_settled(tester, minimums) or any other in testers {
        other.station != tester.station and other.group.subject.failed > 0
      }
    }
  }

  claim result.stage == old found.stage and result.lot == old found.lot
  claim result.drives == old found.drives and identical(result.comparison, old found.comparison)

  if found.verdict is not :suspect { return found }

  for tester in testers.sorted_by(tester => (-tester.group.subject.failed, tester.station[..])) {
    if tester.group.subject.failed == 0 or is_borne_out(tester, minimums) { continue }
    again =
      judge(found.stage, found.lot, groups_without(testers, tester.station), minimums, lot_count)
    if again.verdict is not :suspect { return found.held_back(:tester(tester.station)) }
  }

  prove every tester in testers {
    is_settled(tester, minimums) or any other in testers {
      other.station != tester.station and other.group.subject.failed > 0
    }
  } by {
    failures_remain(testers, tester.station, minimums)
  }

  found
}

fn is_borne_out(tester: Evidence, minimums: Minimums) -> Bool {
  retested = tester.retests.drives
  are_enough = retested >= minimums.retests or retested == tester.every_reject.subject.failed
  are_enough and 2 * tester.retests.failed > retested
}

fn groups_without(testers: [Evidence], station: Str) -> List<Matched> {
  claim identical(result, groups_apart_from(testers, station))

  testers.filter(tester => tester.station != station).map(tester => tester.group)
}

pub fn stands_out_in(groups: [Matched], lot_count: Size) -> Bool {
  compare(groups).stands_out(lot_count)
}

// `expected` has no say, since one failed drive of another lot can decide a whole tester's share.
fn Comparison.stands_out(self, lot_count: Size) -> Bool {
  @own.failed > 0 and verdicts.is_beyond_luck(@chance, lot_count)
}

fn compare(groups: [Matched]) -> Comparison {
  claim are_totals(result, groups)
  claim result.expected >= 0.0
  claim result.own.failed == 0 or any group in groups { group.subject.failed > 0 }

  // Sorting keeps the rounding of floats from depending on the order of the rows.
  shared = groups
    .filter(group => group.subject.drives > 0 and group.others.drives > 0)
    .sorted_by(group => {
      (group.subject.drives, group.subject.failed, group.others.drives, group.others.failed)
    })

  prove every group in shared {
    F64(group.subject.drives) * F64(group.others.failed) / F64(group.others.drives) >= 0.0
  }

  Comparison {
    own: Sample {
      drives: shared.sum(group => group.subject.drives),
      failed: shared.sum(group => group.subject.failed),
    },
    others: Sample {
      drives: shared.sum(group => group.others.drives),
      failed: shared.sum(group => group.others.failed),
    },
    expected: shared.sum(group => {
      F64(group.subject.drives) * F64(group.others.failed) / F64(group.others.drives)
    }),
    chance: chance.of_so_many_failures(shared),
  }
}
