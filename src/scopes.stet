// What part of the floor's history a report was asked for.
import ./drives { Drive }
import ./periods { Period, Shifts }
import ./times

// A time from the command line, which the report echoes as it was typed.
pub data GivenTime { text: Text, moment: Moment }

pub data Scope {
  start: GivenTime? = none,
  end: GivenTime? = none,
  since: GivenTime? = none,
  shift_length: Duration? = none,
}

// The drives that a scope keeps, as they stood at its end.
pub type Selection {
  pub readonly scope: Scope,
  pub readonly drives: List<Drive>,
  pub readonly started_earlier: Int,  // How many drives `since` left out.
}

pub fn GivenTime.parse(text: Str) -> GivenTime? {
  GivenTime { text, moment: try times.parse(times.with_time_of_day(text)) }
}

pub fn Scope.period(self) -> Period { Period { start: @start?.moment, end: @end?.moment } }

// Only a period with both ends can be split.
pub fn Scope.shifts(self) -> Shifts? {
  Shifts { start: try @start?.moment, end: try @end?.moment, length: try @shift_length }
}

// Applies `end`, and then `since`. The history from before `start` is kept, to tell which attempts
// are retests.
pub fn Scope.select(self, take all: List<Drive>) -> Selection {
  if @end is some(end) { all = drives.as_they_stood(all, end.moment) }

  // Whole drives are left out, and not rows, or a retest could become a first attempt.
  on_floor = all.size
  if @since is some(since) { all.retain(drive => not drive.started_before(since.moment)) }
  started_earlier = on_floor - all.size
  Selection { scope: self, drives: all, started_earlier }
}
