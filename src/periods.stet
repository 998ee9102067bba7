// Stretches of time to report on.

// A period includes its start and not its end. Without either, it's open on that side.
pub data Period { start: Moment? = none, end: Moment? = none }

pub spec fn Period.starts_after(self, time: Moment) -> Bool {
  @start is some(start) and time < start
}

pub spec fn Period.ends_after(self, time: Moment) -> Bool {
  if @end is some(end) { time < end }
}

pub spec fn Period.holds(self, time: Moment) -> Bool {
  @ends_after(time) and not @starts_after(time)
}

pub fn Period.has(self, time: Moment) -> Bool {
  claim result == @holds(time)

  time >= (@start else time) and not (@end is some(end) and time >= end)
}

// A period that's split into shifts or days from its start. The last may be shorter.
pub data Shifts { start: Moment, end: Moment, length: Duration } where start < end and length > 0s

pub fn Shifts.count(self) -> Int { (@end - @start).micros().ceil_div(@length.micros()) }

pub fn Shifts.start_of(self, shift: Int) -> Moment { @start + @length * shift }

pub spec fn Shifts.period_of(self, shift: Int) -> Period {
  Period { start: @start_of(shift), end: min(@start_of(shift) + @length, @end) }
}

pub fn Shifts.shift_at(self, time: Moment) -> Int? {
  claim if result is some(found) { 0 <= found < @count() }
  claim every shift in 0..@count() { (result == shift) == @period_of(shift).holds(time) }

  if @start <= time < @end { (time - @start) / @length } else { none }
}
