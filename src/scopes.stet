// What part of the floor's history a report was asked for.
import ./periods { Period }
import ./times

// A time from the command line, which the report echoes as it was typed.
pub data GivenTime { text: Text, moment: Moment }

pub data Scope { start: GivenTime? = none, end: GivenTime? = none, since: GivenTime? = none }

pub fn GivenTime.parse(text: Str) -> GivenTime? {
  GivenTime { text, moment: try times.parse(times.with_time_of_day(text)) }
}

pub fn Scope.period(self) -> Period { Period { start: @start?.moment, end: @end?.moment } }
