// Carries what's proved of a lot's counts in each tester back to the first attempts.
part of lots

spec fn suffice(groups: [Matched], minimums: Minimums) -> Bool {
  compared_drives(groups) >= minimums.drives
    and comparison_drives(groups) >= minimums.drives
    and any group in groups { group.subject.failed > 0 }
}

spec fn suffice_without(testers: [Evidence], station: Text, minimums: Minimums) -> Bool {
  suffice(groups_apart_from(testers, station), minimums)
}

// No trial is in two testers, so counts for each tester add up to one count.
proof fn counts_add_up(
  testers: [Evidence],
  all: [Trial],
  share: fn(Evidence) -> Int,
  is_in: fn(Trial) -> Bool,
) {
  require lot_counts.has_no_repeats(testers)
  require every tester in testers {
    share(tester) == all.count(trial => is_in(trial) and ran_in(trial, tester.station))
  }

  claim testers.sum(tester => share(tester))
    == all.count(trial => is_in(trial) and any tester in testers { ran_in(trial, tester.station) })

  if testers.size > 0 {
    counts_add_up(testers[..testers.size - 1], all, share, is_in)
  }
}

proof fn totals_are_counts(testers: [Evidence], all: [Trial], stage: Stage, lot: Lot) {
  require describes(testers, all, stage, lot)
  claim compared_drives(groups_in(testers))
    == all.count(trial => is_compared(trial, all, stage, lot))
  claim comparison_drives(groups_in(testers))
    == all.count(trial => is_comparison(trial, all, stage, lot))
  claim groups_in(testers)
      .sum(group => if group.others.drives > 0 { group.subject.failed } else { 0 })
    == all.count(trial => is_compared(trial, all, stage, lot) and is_failure(trial))
  claim groups_in(testers)
      .sum(group => if group.subject.drives > 0 { group.others.failed } else { 0 })
    == all.count(trial => is_comparison(trial, all, stage, lot) and is_failure(trial))

  prove every tester in testers { is_share_of(tester, all, stage, lot) } by {
    share_is_count(tester, all, stage, lot)
  }

  counts_add_up(
    testers,
    all,
    tester => if tester.group.others.drives > 0 { tester.group.subject.drives } else { 0 },
    trial => is_compared(trial, all, stage, lot),
  )
  counts_add_up(
    testers,
    all,
    tester => if tester.group.subject.drives > 0 { tester.group.others.drives } else { 0 },
    trial => is_comparison(trial, all, stage, lot),
  )
  counts_add_up(
    testers,
    all,
    tester => if tester.group.others.drives > 0 { tester.group.subject.failed } else { 0 },
    trial => is_compared(trial, all, stage, lot) and is_failure(trial),
  )
  counts_add_up(
    testers,
    all,
    tester => if tester.group.subject.drives > 0 { tester.group.others.failed } else { 0 },
    trial => is_comparison(trial, all, stage, lot) and is_failure(trial),
  )
}

spec fn is_share_of(tester: Evidence, all: [Trial], stage: Stage, lot: Lot) -> Bool {
  own = tester.group.subject
  others = tester.group.others
  is_sample_of(if others.drives > 0 { own } else { Sample {} }, all, trial => {
    is_compared(trial, all, stage, lot) and ran_in(trial, tester.station)
  })
    and is_sample_of(if own.drives > 0 { others } else { Sample {} }, all, trial => {
      is_comparison(trial, all, stage, lot) and ran_in(trial, tester.station)
    })
}

proof fn share_is_count(tester: Evidence, all: [Trial], stage: Stage, lot: Lot) {
  require tester.is_of(all, stage, lot)
  claim is_share_of(tester, all, stage, lot)

  prove every trial in all {
    if ran_in(trial, tester.station) {
      is_compared(trial, all, stage, lot)
          == (holds(trial, stage, lot) and tester.group.others.drives > 0)
        and is_comparison(trial, all, stage, lot)
          == (holds_another(trial, stage, lot) and tester.group.subject.drives > 0)
    }
  }
}

proof fn groups_are_evidence(
  testers: [Evidence],
  all: [Trial],
  stage: Stage,
  lot: Lot,
  minimums: Minimums,
) {
  require describes(testers, all, stage, lot)
  claim if suffice(groups_in(testers), minimums) { has_evidence(all, stage, lot, minimums) }

  totals_are_counts(testers, all, stage, lot)
}

// Leaving out a tester's counts is the same as leaving out its first attempts.
proof fn describes_without(
  testers: [Evidence],
  all: [Trial],
  stage: Stage,
  lot: Lot,
  station: Text,
) {
  require describes(testers, all, stage, lot)
  claim describes(
    testers.filter(tester => tester.station != station),
    all.filter(trial => not ran_in(trial, station)),
    stage,
    lot,
  )

  spec rest = all.filter(trial => not ran_in(trial, station))
  prove every tester in testers {
    if tester.station != station { tester.is_of(rest, stage, lot) }
  }

  prove every tester in testers {
    if tester.station != station { tester.has_recounts_of(rest, stage, lot) }
  }
}

proof fn retests_are_counts(
  tester: Evidence,
  all: [Trial],
  stage: Stage,
  lot: Lot,
  minimums: Minimums,
) {
  require tester.is_of(all, stage, lot), tester.has_recounts_of(all, stage, lot)
  claim (tester.group.subject.failed > 0) == has_failure_in(all, stage, lot, tester.station)
  claim has_backing(tester, minimums) == was_borne_out(all, stage, lot, tester.station, minimums)
}

proof fn holds_without(
  testers: [Evidence],
  all: [Trial],
  stage: Stage,
  lot: Lot,
  minimums: Minimums,
  station: Text,
) {
  require describes(testers, all, stage, lot), suffice(groups_in(testers), minimums)
  require every tester in testers {
    is_settled(tester, minimums) or suffice_without(testers, tester.station, minimums)
  }

  claim not has_failure_in(all, stage, lot, station)
    or was_borne_out(all, stage, lot, station, minimums)
    or has_evidence(all.filter(trial => not ran_in(trial, station)), stage, lot, minimums)

  spec rest = testers.filter(tester => tester.station != station)
  describes_without(testers, all, stage, lot, station)
  groups_are_evidence(rest, all.filter(trial => not ran_in(trial, station)), stage, lot, minimums)
  if testers.first_where(tester => tester.station == station) is some(tester) {
    retests_are_counts(tester, all, stage, lot, minimums)
  }
}

proof fn review_is_fair(
  found: LotReview,
  testers: [Evidence],
  all: [Trial],
  minimums: Minimums,
  has_several_testers: Bool,
) {
  require describes(testers, all, found.stage, found.lot),
    are_totals(found.comparison, groups_in(testers))
  require if found.verdict is :suspect { suffice(groups_in(testers), minimums) }
  require if found.verdict is :suspect and has_several_testers {
    every tester in testers {
      is_settled(tester, minimums) or suffice_without(testers, tester.station, minimums)
    }
  }

  claim found.is_fair(all, minimums, has_several_testers)
  claim found.has_figures_of(all)

  totals_are_counts(testers, all, found.stage, found.lot)
  groups_are_evidence(testers, all, found.stage, found.lot, minimums)
  if found.verdict is :suspect and has_several_testers {
    prove every station: Text {
      not has_failure_in(all, found.stage, found.lot, station)
        or was_borne_out(all, found.stage, found.lot, station, minimums)
        or has_evidence(
          all.filter(trial => not ran_in(trial, station)),
          found.stage,
          found.lot,
          minimums,
        )
    } by {
      holds_without(testers, all, found.stage, found.lot, minimums, station)
    }
  }
}

proof fn failures_remain(testers: [Evidence], station: Text, minimums: Minimums) {
  claim if suffice_without(testers, station, minimums) {
    any other in testers { other.station != station and other.group.subject.failed > 0 }
  }
}

proof fn verdict_is_due(
  found: LotReview,
  testers: List<Evidence>,
  all: [Trial],
  criteria: Criteria,
) {
  require testers.size <= Size.max_items(), describes(testers, all, found.stage, found.lot)
  require (found.verdict is :suspect) == is_due(testers, criteria)
  claim found.has_due_verdict(
    all, criteria.minimums, criteria.has_several_testers, criteria.lot_count,
  )
}
