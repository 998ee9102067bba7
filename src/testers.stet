// Splits a stage's first-attempt yield among its testers.
import ./drives { Drive, Stage }
import ./periods { Period }
import ./yields { FirstAttempts }

// `others` adds up the stage's other testers.
pub data TesterYield { station: Text, own: FirstAttempts, others: FirstAttempts }

// A drive only counts for the tester that ran its first attempt at the stage. Any other tester was
// retesting it, even if it had never seen the drive before. The lowest yield comes first.
pub fn at_stage(all: [Drive], stage: Stage, period: Period = Period {}) -> List<TesterYield> {
  var by_station = Map<Text, FirstAttempts>(), whole = FirstAttempts { passed: 0, failed: 0 }
  for drive in all {
    first = drive.first_attempt(stage) else continue
    if not period.has(first.time) { continue }

    edit own = by_station.get_or_insert(first.place.station, FirstAttempts { passed: 0, failed: 0 })
    own.add(first.is_pass())
    whole.add(first.is_pass())
  }

  var rows =
    by_station.map((station, own) => TesterYield { station, own, others: whole.minus(own) })
  rows.sort_with((row, other) => row.is_before(other))
  rows
}

// Yields are compared as exact fractions, since two that differ may print alike.
fn TesterYield.is_before(self, other: TesterYield) -> Bool {
  (@own.passed * other.own.total(), @station[..])
    < (other.own.passed * @own.total(), other.station[..])
}
