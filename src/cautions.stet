// Finds the suspect lots that another suspect may explain. Lots of different components go into the
// same drives, so a bad one makes its companions look bad.
import ./chance { Matched, Sample }
import ./comparisons
import ./drives { Lot, Stage }
import ./lot_counts { counts_against_lots }
import ./lots { LotReview }
import ./trials { Trial }

// Positions in a list of trials.
type Positions = Set<Size>

// One stage's first attempts that held a suspect. There may be thousands of suspects, so the work
// for each has to go by these, and not by the whole floor.
type Holders {
  all: [Trial],
  of_lot: Map<Lot, Positions>,         // Only the suspects are here.
  of_component: Map<Text, Positions>,  // Those with any recorded lot of the component.
}

// The lot that each cautioned suspect's caution names. `all` is what the lots were judged on.
pub fn find(reviews: [LotReview], all: [Trial]) -> Map<(Stage, Lot), Lot> {
  var named = Map<(Stage, Lot), Lot>()
  by_stage = reviews.filter(review => review.verdict is :suspect).group_by(review => review.stage)
  for stage, suspects in by_stage {
    holders = Holders.of(suspects, stage, all)
    explained = suspects.filter(suspect => {
      holders.rivals_of(suspect.lot).any(rival => holders.explains(rival, suspect, reviews.size))
    })

    // A rival with no caution of its own is the likeliest culprit, so those are tried first.
    cautioned = Set.of(explained.map(suspect => suspect.lot))
    for suspect in explained {
      rivals = holders.rivals_of(suspect.lot).sorted_by(rival => cautioned.has(rival))
      culprit = rivals.first_where(rival => holders.explains(rival, suspect, reviews.size))
      named[(stage, suspect.lot)] = culprit else panic("a rival explains it")
    }
  }

  named
}

fn Holders.of(suspects: [LotReview], stage: Stage, all: [Trial]) -> Holders {
  from all

  var of_lot = Map.of(suspects, suspect => (suspect.lot, Positions()))
  var of_component = Map<Text, Positions>()
  for at, trial in all {
    if trial.attempt.stage != stage { continue }
    held = trial.drive.lots_at(trial.attempt.time)
    if not held.any(lot => of_lot.has(lot)) { continue }

    for lot in held {
      if edit of_lot.get(lot) is some(positions) { positions.add(at) }
      of_component.get_or_insert(lot.component, Positions()).add(at)
    }
  }

  Holders { all, of_lot, of_component }
}

fn Holders.of_suspect(self, lot: Lot) -> read Positions {
  from self

  @of_lot.get(lot) else panic("the lot is a suspect")
}

// The other suspects that share a failure with this one, with those that share the most first.
fn Holders.rivals_of(self, suspect: Lot) -> List<Lot> {
  var shared_failures = Map<Lot, Int>()
  for at in @of_suspect(suspect) {
    trial = @all[at]
    if not counts_against_lots(trial) { continue }
    for lot in trial.drive.lots_at(trial.attempt.time) {
      if lot != suspect and @of_lot.has(lot) { shared_failures.increment(lot) }
    }
  }

  shared_failures.entry_list()
    .sorted_by(rival => (-rival.value, rival.key.component[..], rival.key.name[..]))
    .map(rival => rival.key)
}

// Compares the suspect again, with each tester's drives split into those that hold the rival and
// those that don't. It's explained if it then no longer stands out. So two lots that always go
// together each explain the other.
fn Holders.explains(self, rival: Lot, suspect: LotReview, lot_count: Size) -> Bool {
  own = @of_suspect(suspect.lot)
  recorded = @of_component.get(suspect.lot.component) else panic("a suspect has drives")
  no_drives = Matched { subject: Sample {}, others: Sample {} }

  var with_rival = Map<Text, Matched>()
  for at in @of_suspect(rival) {
    if not recorded.has(at) { continue }
    trial = @all[at]
    edit group = with_rival.get_or_insert(trial.attempt.place.station, no_drives)
    edit side = if own.has(at) { group.subject } else { group.others }
    side.add(counts_against_lots(trial))
  }

  var groups = with_rival.values()
  for (station, whole) in suspect.by_tester {
    groups.push(whole.minus(with_rival.get(station) else no_drives))
  }

  not comparisons.compare(groups).stands_out(lot_count)
}
