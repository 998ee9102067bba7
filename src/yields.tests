import ./tests/helpers/histories { failing, minute, passing, rework, tested }

fn five_drives() -> List<Drive> {
  [
    tested([passing(1, 0), passing(2, 1)]),
    tested([failing(1, 0), passing(2, 0), passing(3, 1)]),
    Drive { attempts: [passing(1, 0), failing(2, 1), failing(3, 1)], scraps: [minute(4)] },
    tested([passing(1, 0)]),
    Drive {},
  ]
}

test "a stage counts each drive that it tested once" {
  expect at_stage(five_drives(), 0, 2) == Yield {
    first: FirstAttempts { passed: 3, failed: 1 },
    outcomes: Outcomes { passed: 4, scrapped: 0, in_progress: 0 },
  }

  expect at_stage(five_drives(), 1, 2) == Yield {
    first: FirstAttempts { passed: 2, failed: 1 },
    outcomes: Outcomes { passed: 2, scrapped: 1, in_progress: 0 },
  }
}

test "the line counts every drive once, and a first-attempt pass only at its end" {
  expect of_line(five_drives(), 2) == Yield {
    first: FirstAttempts { passed: 1, failed: 2 },
    outcomes: Outcomes { passed: 2, scrapped: 1, in_progress: 2 },
  }
}

fn minutes(start: Int, end: Int) -> Period { Period { start: minute(start), end: minute(end) } }

const one_pass = FirstAttempts { passed: 1, failed: 0 }
const one_failure = FirstAttempts { passed: 0, failed: 1 }
const no_attempts = FirstAttempts { passed: 0, failed: 0 }

test "a period counts a first attempt at its start, and neither one at its end nor a retest" {
  all = [tested([failing(2), passing(4)])]
  expect at_stage(all, 0, 1, minutes(2, 3)).first == one_failure
  expect at_stage(all, 0, 1, minutes(1, 2)).first == no_attempts
  expect at_stage(all, 0, 1, minutes(3, 9)).first == no_attempts
}

test "on the line, a drive counts at its earliest failed first attempt, or else its latest pass" {
  (drive, expected) = each(
    (tested([passing(1, 0), passing(2, 1), passing(5, 2), passing(7, 0)]), one_pass),
    (tested([passing(5, 0), passing(2, 1), passing(1, 2)]), one_pass),
    (tested([passing(1, 0), failing(5, 1), failing(7, 2)]), one_failure),
    (tested([failing(7, 0), passing(9, 1), failing(5, 2)]), one_failure),
    (tested([failing(5, 1), passing(6, 1), passing(7, 2)]), one_failure),
    (tested([passing(1, 0), passing(5, 2)]), no_attempts),
  )
  all = [drive]
  expect of_line(all, 3, minutes(5, 6)).first == expected
  expect of_line(all, 3, each(minutes(0, 5), minutes(6, 10))).first == no_attempts
}

test "a drive is left out if it stood passed before the period and at its end, whatever came between" {
  passed = tested([passing(1, 0), passing(2, 1)])
  reworked = Drive { ..passed, reworks: [rework(4, back_to: 1)] }
  passed_again = Drive { ..reworked, attempts: passed.attempts + [passing(5, 1)] }
  all = [passed, reworked, passed_again]
  expect at_stage(all, 0, 2, minutes(3, 9)).outcomes.total() == 0
  expect of_line(all, 2, minutes(3, 9)).outcomes
    == Outcomes { passed: 0, scrapped: 0, in_progress: 1 }
  expect of_line(all, 2, minutes(5, 9)).outcomes
    == Outcomes { passed: 1, scrapped: 0, in_progress: 1 }
  expect of_line(all, 2, minutes(2, 9)).outcomes
    == Outcomes { passed: 2, scrapped: 0, in_progress: 1 }
}

test "a stage goes by the standing there, even if the line leaves the drive out" {
  all = [Drive { attempts: [passing(1, 0), failing(4, 0)], scraps: [minute(2)] }]
  expect of_line(all, 2, minutes(3, 9)).outcomes.total() == 0
  expect at_stage(all, 0, 2, minutes(3, 9)).outcomes.scrapped == 1
  expect at_stage(all, 0, 2, minutes(5, 9)).outcomes.total() == 0
}
