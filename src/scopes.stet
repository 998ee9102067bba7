// What part of the floor's history a report was asked for.
import ./periods { Period, Shifts }
import ./times

// A time from the command line, which the report echoes as it was typed.
pub data GivenTime { text: Text, moment: Moment }

pub data Scope {
  start: GivenTime? = none,
  end: GivenTime? = none,
  since: GivenTime? = none,
  shift_length: Duration? = none,
}

pub fn GivenTime.parse(text: Str) -> GivenTime? {
  GivenTime { text, moment: try times.parse(times.with_time_of_day(text)) }
}

pub fn Scope.period(self) -> Period { Period { start: @start?.moment, end: @end?.moment } }

// Only a period with both ends can be split.
pub fn Scope.shifts(self) -> Shifts? {
  Shifts { start: try @start?.moment, end: try @end?.moment, length: try @shift_length }
}
