import ./histories { failing, minute, passing, tested }

fn five_drives() -> List<Drive> {
  [
    tested([passing(1, 0), passing(2, 1)]),
    tested([failing(1, 0), passing(2, 0), passing(3, 1)]),
    Drive { attempts: [passing(1, 0), failing(2, 1), failing(3, 1)], scraps: [minute(4)] },
    tested([passing(1, 0)]),
    Drive {},
  ]
}

test "a stage counts each drive that it tested once" {
  expect at_stage(five_drives(), 0, 2) == Yield {
    first: FirstAttempts { passed: 3, failed: 1 },
    outcomes: Outcomes { passed: 4, scrapped: 0, in_progress: 0 },
  }

  expect at_stage(five_drives(), 1, 2) == Yield {
    first: FirstAttempts { passed: 2, failed: 1 },
    outcomes: Outcomes { passed: 2, scrapped: 1, in_progress: 0 },
  }
}

test "the line counts every drive once, and a first-attempt pass only at its end" {
  expect of_line(five_drives(), 2) == Yield {
    first: FirstAttempts { passed: 1, failed: 2 },
    outcomes: Outcomes { passed: 2, scrapped: 1, in_progress: 2 },
  }
}
