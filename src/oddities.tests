import ./tests/helpers/histories { failing, minute, part_from, passing, rework, tested }

fn oddities_of(drive: Drive) -> List<Oddity> {
  Oddity.all.filter(oddity => oddity.is_in(Drive { ..drive, parts: [part_from("H1")] }))
}

test "an ordinary history has no oddities" {
  attempts = [passing(1, 0), failing(2, 1), failing(3, 1), failing(3, 1)]
  expect oddities_of(Drive { ..tested(attempts), reworks: [rework(2)], scraps: [minute(3)] }) == []
}

test "a shared time is only odd for a pass and a failure at one stage" {
  expect oddities_of(tested([passing(1, 0), failing(1, 1)])) == []
  expect oddities_of(Drive { attempts: [failing(1)], reworks: [rework(1)] }) == []
}

test "each oddity is noticed" {
  expect oddities_of(Drive {}) == [:never_tested]
  expect oddities_of(tested([passing(1, 0), passing(2, 2)])) == [:missing_attempts]
  expect oddities_of(Drive { attempts: [passing(2)], reworks: [rework(1)] }) == [:missing_attempts]
  expect oddities_of(Drive { attempts: [passing(2)], scraps: [minute(1)] }) == [:tested_after_scrap]
  expect oddities_of(tested([passing(1), failing(1)])) == [:tied_results]
  expect Oddity.no_lots.is_in(tested([passing(1)]))
}
