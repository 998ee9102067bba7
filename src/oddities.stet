// Histories that suggest a gap or a mistake in the exports. Such drives are still counted.
import ./drives { Drive }
import ./periods { Period }
import ./yields

pub table Oddity     | label: Str {
  never_tested       | "Never tested"
  missing_attempts   | "Earlier attempts are missing"
  tested_after_scrap | "Tested after being scrapped"
  tied_results       | "Passed and failed at the same time"
  no_lots            | "No lots recorded"
}

// The serial numbers of the drives that have each oddity, in order, if any do. It covers the drives
// that the line's yield counts, and any others with a log row in the period.
pub fn find(all: [Drive], stage_count: Size, period: Period) -> List<(Oddity, List<Str>)> {
  var covered = List<read Drive>()
  for drive in all {
    if drive.has_log_row_in(period) or yields.is_counted(drive, stage_count, period) {
      covered.push(drive)
    }
  }

  var found = List<(Oddity, List<Str>)>()
  for oddity in Oddity.all {
    var serials = covered.filter_map(drive => if oddity.is_in(drive) { drive.serial } else { none })
    serials.sort()
    if not serials.is_empty() { found.push((oddity, serials)) }
  }

  found
}

fn Oddity.is_in(self, drive: Drive) -> Bool {
  match self {
    :never_tested => drive.attempts.is_empty()
    :missing_attempts => skips_a_stage(drive) or starts_with_rework(drive)
    :tested_after_scrap => drive.attempts.any(attempt => drive.is_after_scrap(attempt.time))
    :tied_results => has_tied_results(drive)
    :no_lots => drive.parts.is_empty()
  }
}

fn skips_a_stage(drive: Drive) -> Bool {
  furthest = drive.attempts.max_by(attempt => attempt.stage) else return false
  for stage in 0..furthest.stage {
    if drive.first_attempt(stage) is none { return true }
  }

  false
}

// If the log begins after the failure that led to a rework, the retest looks like a first attempt.
fn starts_with_rework(drive: Drive) -> Bool {
  drive.reworks.any(rework => drive.attempts.all(attempt => attempt.time > rework.time))
}

fn has_tied_results(drive: Drive) -> Bool {
  failures = Set.of(
    drive.attempts
      .filter(attempt => not attempt.is_pass())
      .map(attempt => (attempt.stage, attempt.time))
  )
  drive.attempts.any(attempt => attempt.is_pass() and failures.has((attempt.stage, attempt.time)))
}
