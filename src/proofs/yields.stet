// Shows that back-to-back periods' first attempts add up.
part of yields

spec fn counts_alike(
  now: Drive,
  was: Drive,
  period: Period,
  stage: Stage,
  stage_count: Size,
) -> Bool {
  (was.has_log_rows()
        and was.passed_before_failing(stage)
        and was.was_first_tested_in(stage, period))
      == (now.passed_before_failing(stage) and now.was_first_tested_in(stage, period))
    and (was.has_log_rows() and missed(was, stage) and was.was_first_tested_in(stage, period))
      == (missed(now, stage) and now.was_first_tested_in(stage, period))
    and (was.has_log_rows() and never_missed(was, stage_count, period))
      == never_missed(now, stage_count, period)
    and (was.has_log_rows() and missed_somewhere(was, stage_count, period))
      == missed_somewhere(now, stage_count, period)
}

proof fn later_attempts_dont_count(
  now: Drive,
  period: Period,
  end: Moment,
  stage: Stage,
  stage_count: Size,
) {
  require period.end == end, not period.starts_after(end)
  claim counts_alike(now, now.as_of(end), period, stage, stage_count)

  spec was = now.as_of(end)
  prove every other: Stage {
    was.was_tested_by_end(other, period) == now.was_tested_by_end(other, period)
  }

  prove every other: Stage {
    was.was_tested_before(other, period) == now.was_tested_before(other, period)
  }

  prove every other: Stage {
    if now.was_tested_by_end(other, period) {
      was.passed_before_failing(other) == now.passed_before_failing(other)
    }
  }
}

proof fn same_count(all: [Drive], end: Moment, counts: fn(Drive) -> Bool) {
  require every drive in all {
    (drive.as_of(end).has_log_rows() and counts(drive.as_of(end))) == counts(drive)
  }

  claim scopes.floor_as_of(all, end).count(counts) == all.count(counts)
}

spec fn is_split(span: Period, first: Period, second: Period, middle: Moment) -> Bool {
  span.holds(middle)
    and first == Period { ..span, end: middle }
    and second == Period { ..span, start: middle }
}

proof fn stage_counts_add_up(
  all: [Drive],
  span: Period,
  first: Period,
  second: Period,
  middle: Moment,
  stage: Stage,
) {
  require is_split(span, first, second, middle)
  claim all.count(
    drive => drive.passed_before_failing(stage) and drive.was_first_tested_in(stage, span)
  )
    == all.count(
      drive => drive.passed_before_failing(stage) and drive.was_first_tested_in(stage, first)
    )
      + all.count(
        drive => drive.passed_before_failing(stage) and drive.was_first_tested_in(stage, second)
      )
  claim all.count(drive => missed(drive, stage) and drive.was_first_tested_in(stage, span))
    == all.count(drive => missed(drive, stage) and drive.was_first_tested_in(stage, first))
      + all.count(drive => missed(drive, stage) and drive.was_first_tested_in(stage, second))
}

proof fn line_counts_add_up(
  all: [Drive],
  span: Period,
  first: Period,
  second: Period,
  middle: Moment,
  stage_count: Size,
) {
  require is_split(span, first, second, middle)
  claim all.count(drive => never_missed(drive, stage_count, span))
    == all.count(drive => never_missed(drive, stage_count, first))
      + all.count(drive => never_missed(drive, stage_count, second))
  claim all.count(drive => missed_somewhere(drive, stage_count, span))
    == all.count(drive => missed_somewhere(drive, stage_count, first))
      + all.count(drive => missed_somewhere(drive, stage_count, second))
}
