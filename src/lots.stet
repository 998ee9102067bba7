// Finds the component lots whose drives fail more than other lots' do in the same testers.
import ./chance { Matched, Sample }
import ./drives { Lot, Stage }
import ./trials { Trial }
import ./verdicts { Minimums, Verdict }

// `own` and `others` only count drives in testers that ran both this lot and another of the same
// component. `expected` is how many of `own` would have failed at the others' rate in each tester.
pub data Comparison { own: Sample, others: Sample, expected: F64, chance: F64 }

// `drives` counts the lot's drives in all testers.
pub data LotReview { stage: Stage, lot: Lot, drives: Int, comparison: Comparison, verdict: Verdict }

type ByStation = Map<Text, Sample>

pub fn Comparison.excess(self) -> F64 { F64(@own.failed) - @expected }

// A reject that passed unchanged in another slot was a good drive.
fn counts_against_lots(trial: Trial) -> Bool { trial.finding is :failed_elsewhere | :unconfirmed }

// Reviews each lot at each stage that tested it. Leave the trials of bad slots out of `all`.
pub fn review(all: [Trial], minimums: Minimums) -> List<LotReview> {
  var by_lot = Map<(Stage, Lot), ByStation>(), by_component = Map<(Stage, Text), ByStation>()
  for trial in all {
    stage = trial.attempt.stage
    held = trial.drive.lots_at(trial.attempt.time)
    for at, lot in held {
      count_in(edit by_lot.get_or_insert((stage, lot), Map()), trial)

      // A drive with two lots of disks is still one drive.
      if held[..at].all(earlier => earlier.component != lot.component) {
        count_in(edit by_component.get_or_insert((stage, lot.component), Map()), trial)
      }
    }
  }

  var reviews = List<LotReview>()
  for (stage, lot), stations in by_lot {
    totals = by_component.get((stage, lot.component)) else panic("a lot's component was counted")
    groups = stations.map((station, own) => {
      total = totals.get(station) else panic("a lot's tester was counted")
      Matched { subject: own, others: total.minus(own) }
    })

    reviews.push(judge(stage, lot, groups, minimums, by_lot.size))
  }

  reviews
}

// Lots of different components go into the same drives, so a bad one makes its companions look bad.
// This takes the suspect that shares the most failed drives with this one, and compares again among
// the drives that hold it and among those that don't. It returns that lot if this one then no
// longer stands out. Two lots that always go together each explain the other.
pub fn explained_by(suspect: LotReview, reviews: [LotReview], all: [Trial]) -> Lot? {
  rival = try closest_rival(suspect, reviews, all)
  var groups = Map<(Text, Bool), Matched>()
  for trial in all {
    if trial.attempt.stage != suspect.stage { continue }
    held = trial.drive.lots_at(trial.attempt.time)
    if not held.any(lot => lot.component == suspect.lot.component) { continue }

    edit group = groups.get_or_insert(
      (trial.attempt.place.station, held.any(lot => lot == rival)),
      Matched { subject: Sample {}, others: Sample {} },
    )
    edit side = if held.any(lot => lot == suspect.lot) { group.subject } else { group.others }
    side.add(counts_against_lots(trial))
  }

  if compare(groups.values()).stands_out(reviews.size) { none } else { rival }
}

fn closest_rival(suspect: LotReview, reviews: [LotReview], all: [Trial]) -> Lot? {
  var shared_failures = Map<Lot, Int>()
  for trial in all {
    if not counts_against_lots(trial) or trial.attempt.stage != suspect.stage { continue }
    held = trial.drive.lots_at(trial.attempt.time)
    if not held.any(lot => lot == suspect.lot) { continue }
    for lot in held { shared_failures.increment(lot) }
  }

  rivals = reviews.filter(other => {
    other.verdict is :suspect
      and other.stage == suspect.stage
      and other.lot != suspect.lot
      and shared_failures.has(other.lot)
  })

  closest = try rivals.min_by(other => {
    (-(shared_failures.get(other.lot) else 0), other.lot.component[..], other.lot.name[..])
  })

  closest.lot
}

fn count_in(edit stations: ByStation, trial: Trial) {
  stations.get_or_insert(trial.attempt.place.station, Sample {}).add(counts_against_lots(trial))
}

// The lot's drives in testers that also ran another lot.
spec fn compared_drives(groups: [Matched]) -> Int {
  groups.sum(group => if group.others.drives > 0 { group.subject.drives } else { 0 })
}

// The other lots' drives in testers that also ran this lot.
spec fn comparison_drives(groups: [Matched]) -> Int {
  groups.sum(group => if group.subject.drives > 0 { group.others.drives } else { 0 })
}

// There's one group for each tester that ran the lot.
fn judge(
  stage: Stage,
  lot: Lot,
  groups: [Matched],
  minimums: Minimums,
  lot_count: Size,
) -> LotReview {
  claim if result.verdict is :suspect {
    compared_drives(groups) >= minimums.drives and comparison_drives(groups) >= minimums.drives
  }

  drives = groups.sum(group => group.subject.drives)
  comparison = compare(groups)
  verdict = verdicts.decide(
    has_sample: drives >= minimums.drives,
    has_comparison: min(comparison.own.drives, comparison.others.drives) >= minimums.drives,
    stands_out: comparison.stands_out(lot_count),
  )

  LotReview { stage, lot, drives, comparison, verdict }
}

fn Comparison.stands_out(self, lot_count: Size) -> Bool {
  @excess() > 0.0 and verdicts.is_beyond_luck(@chance, lot_count)
}

fn compare(groups: [Matched]) -> Comparison {
  claim result.own.drives == compared_drives(groups)
  claim result.others.drives == comparison_drives(groups)

  // Sorting keeps the rounding of floats from depending on the order of the rows.
  shared = groups
    .filter(group => group.subject.drives > 0 and group.others.drives > 0)
    .sorted_by(group => {
      (group.subject.drives, group.subject.failed, group.others.drives, group.others.failed)
    })

  Comparison {
    own: Sample {
      drives: shared.sum(group => group.subject.drives),
      failed: shared.sum(group => group.subject.failed),
    },
    others: Sample {
      drives: shared.sum(group => group.others.drives),
      failed: shared.sum(group => group.others.failed),
    },
    expected: shared.sum(group => {
      F64(group.subject.drives) * F64(group.others.failed) / F64(group.others.drives)
    }),
    chance: chance.of_so_many_failures(shared),
  }
}
