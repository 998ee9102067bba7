// Stretches of time to report on.

// A period includes its start and not its end. Without either, it's open on that side.
pub data Period { start: Moment? = none, end: Moment? = none }

pub spec fn Period.starts_after(self, time: Moment) -> Bool {
  @start is some(start) and time < start
}

pub spec fn Period.ends_after(self, time: Moment) -> Bool {
  if @end is some(end) { time < end }
}

pub fn Period.has(self, time: Moment) -> Bool {
  claim result == (@ends_after(time) and not @starts_after(time))

  time >= (@start else time) and not (@end is some(end) and time >= end)
}
