// What part of the floor's history a report was asked for.
import ./drives { Drive }
import ./periods { Period, Shifts }
import ./times

// A time from the command line, which the report echoes as it was typed.
pub data GivenTime { text: Text, moment: Moment }

pub data Scope {
  start: GivenTime? = none,
  end: GivenTime? = none,
  since: GivenTime? = none,
  shift_length: Duration? = none,
}

// The drives that a scope keeps, as they stood at its end.
pub type Selection {
  pub readonly scope: Scope,
  pub readonly drives: List<Drive>,
  pub readonly started_earlier: Int,  // How many drives `since` left out.
}

pub fn GivenTime.parse(text: Str) -> GivenTime? {
  GivenTime { text, moment: try times.parse(times.with_time_of_day(text)) }
}

pub fn Scope.period(self) -> Period { Period { start: @start?.moment, end: @end?.moment } }

// Only a period with both ends can be split.
pub fn Scope.shifts(self) -> Shifts? {
  Shifts { start: try @start?.moment, end: try @end?.moment, length: try @shift_length }
}

// Applies `end`, and then `since`. The history from before `start` is kept, to tell which attempts
// are retests.
pub fn Scope.select(self, take all: List<Drive>) -> Selection {
  if @end is some(end) { all = as_they_stood(all, end.moment) }

  // Whole drives are left out, and not rows, or a retest could become a first attempt.
  on_floor = all.size
  if @since is some(since) { all.retain(drive => not drive.started_before(since.moment)) }
  started_earlier = on_floor - all.size
  Selection { scope: self, drives: all, started_earlier }
}

pub spec fn floor_as_of(all: [Drive], time: Moment) -> [Drive] {
  all.map(drive => drive.as_of(time)).filter(drive => drive.has_log_rows())
}

// The floor as it stood just before this time. The lots don't say when a drive was built, so it
// only exists from its first log row.
fn as_they_stood(take all: List<Drive>, time: Moment) -> List<Drive> {
  claim result == floor_as_of(old all, time)

  for edit drive in all { drive = replace(edit drive, Drive {}).before(time) }
  prove all == (old all).map(drive => drive.as_of(time))
  all.into_filtered(drive => drive.attempts.size + drive.reworks.size + drive.scraps.size > 0)
}

spec fn is_logged_from(drive: Drive, time: Moment) -> Bool {
  (every attempt in drive.attempts { attempt.time >= time })
    and (every rework in drive.reworks { rework.time >= time })
    and every scrap in drive.scraps { scrap >= time }
}

// `now` is `was` with the records of `added`, which are all log rows or swaps from this time on.
spec fn adds_later(was: Drive, now: Drive, added: Drive, time: Moment) -> Bool {
  now.serial == was.serial
    and now.attempts == was.attempts + added.attempts
    and now.reworks == was.reworks + added.reworks
    and now.scraps == was.scraps + added.scraps
    and now.parts == was.parts + added.parts
    and is_logged_from(added, time)
    and every part in added.parts { part.swapped_in is some(swap) and swap >= time }
}

// The floor as it stood at a time doesn't change when records from then on are added, to its own
// drives or to new ones.
pub proof fn later_records_change_nothing(
  was: [Drive],
  now: [Drive],
  added: [Drive],
  time: Moment,
) {
  require was.size == added.size, was.size <= now.size
  require every at in 0..was.size { adds_later(was[at], now[at], added[at], time) }
  require every drive in now[was.size..] { is_logged_from(drive, time) }
  claim floor_as_of(now, time) == floor_as_of(was, time)

  prove every at in 0..was.size { now[at].as_of(time) == was[at].as_of(time) }
  prove floor_as_of(now[was.size..], time) == []
}
