// Compares a lot's drives with other lots', given one group for each tester that ran the lot.
import ./chance { Matched, Sample }
import ./fractions { Fraction }
import ./verdicts

// `own` and `others` only count drives in testers that ran both this lot and another of the same
// component.
pub data Comparison { own: Sample, others: Sample, chance: F64 }

// The lot's drives in testers that also ran another lot.
pub spec fn compared_drives(groups: [Matched]) -> Int {
  groups.sum(group => if group.others.drives > 0 { group.subject.drives } else { 0 })
}

// The other lots' drives in testers that also ran this lot.
pub spec fn comparison_drives(groups: [Matched]) -> Int {
  groups.sum(group => if group.subject.drives > 0 { group.others.drives } else { 0 })
}

pub spec fn are_totals(comparison: Comparison, groups: [Matched]) -> Bool {
  comparison.own.drives == compared_drives(groups)
    and comparison.others.drives == comparison_drives(groups)
    and comparison.own.failed
      == groups.sum(group => if group.others.drives > 0 { group.subject.failed } else { 0 })
    and comparison.others.failed
      == groups.sum(group => if group.subject.drives > 0 { group.others.failed } else { 0 })
}

pub fn compare(groups: [Matched]) -> Comparison {
  claim are_totals(result, groups)
  claim result.own.failed == 0 or any group in groups { group.subject.failed > 0 }

  shared = in_shared_testers(groups)
  Comparison {
    own: Sample {
      drives: shared.sum(group => group.subject.drives),
      failed: shared.sum(group => group.subject.failed),
    },
    others: Sample {
      drives: shared.sum(group => group.others.drives),
      failed: shared.sum(group => group.others.failed),
    },
    chance: chance.of_so_many_failures(shared),
  }
}

pub fn Comparison.stands_out(self, lot_count: Size) -> Bool {
  @own.failed > 0 and verdicts.is_beyond_luck(@chance, lot_count)
}

// Sorting keeps the rounding of floats from depending on the order of the rows.
fn in_shared_testers(groups: [Matched]) -> List<Matched> {
  groups.filter(group => group.subject.drives > 0 and group.others.drives > 0).sorted_by(group => {
    (group.subject.drives, group.subject.failed, group.others.drives, group.others.failed)
  })
}

// The report's Expected: how many of the lot's drives would have failed at the others' rate in each
// tester. It has no say in a verdict, since one failed drive of another lot can decide a whole
// tester's share. This float is only for printing, and `excess_failures` has the same sum exactly.
pub fn expected_failures(groups: [Matched]) -> F64 {
  claim result >= 0.0

  shared = in_shared_testers(groups)
  prove every group in shared {
    F64(group.subject.drives) * F64(group.others.failed) / F64(group.others.drives) >= 0.0
  }

  shared.sum(group => {
    F64(group.subject.drives) * F64(group.others.failed) / F64(group.others.drives)
  })
}

// The lot's failures less `expected_failures`, for ranking lots. It's a fraction, so that lots
// which are equally far from Expected tie.
pub fn excess_failures(groups: [Matched]) -> Fraction {
  shared = in_shared_testers(groups)
  var excess = Fraction.of(shared.sum(group => group.subject.failed))
  for group in shared {
    if group.others.failed == 0 { continue }
    excess.subtract(group.subject.drives * group.others.failed, group.others.drives)
  }

  excess
}
