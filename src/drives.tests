import ./tests/helpers/histories { failing, minute, part_from, passing, rework, tested }

test "the first attempt is the earliest at that stage, wherever its row is" {
  drive = tested([passing(9, 1), passing(1, 0), failing(5, 1)])
  expect drive.first_attempt(1) == failing(5, 1)
  expect drive.first_attempt(2) is none
}

test "a pass and a failure at the same time count as a failure" {
  drive = tested(each([passing(1), failing(1)], [failing(1), passing(1)]))
  expect drive.first_attempt(0) == failing(1)
  expect drive.outcome(1) == :in_progress
}

test "a drive has passed once it has cleared every stage" {
  expect Drive {}.outcome(2) == :in_progress
  expect tested([passing(1, 0)]).outcome(2) == :in_progress
  expect tested([passing(1, 1)]).outcome(2) == :in_progress
  expect tested([failing(1, 0), passing(2, 0), passing(3, 1)]).outcome(2) == :passed
}

test "a later failure undoes a pass" {
  expect tested([passing(1), failing(2)]).outcome(1) == :in_progress
}

fn cleared(drive: Drive) -> List<Bool> { List.filled_by(3, stage => drive.has_cleared(stage, 3)) }

test "a rework undoes the passes from its stage on" {
  var drive = tested([passing(1, 0), passing(2, 1), passing(3, 2)])
  drive.reworks.push(rework(4, back_to: 1))
  expect cleared(drive) == [true, false, false]

  drive.attempts.extend([passing(5, 1), passing(6, 2)])
  expect drive.outcome(3) == :passed
}

test "the latest swap undoes a pass at the last stage that's no later than it, and no other" {
  var drive = tested([passing(1, 0), passing(2, 1), passing(4, 2)])
  drive.parts = [part_from("H1"), part_from("H2", swapped_in: 3)]
  expect cleared(drive) == [true, true, true]

  drive.parts.insert(each(0, 2), part_from("M2", "media", swapped_in: each(4, 5)))
  expect cleared(drive) == [true, true, false]

  drive.attempts.push(passing(6, 2))
  expect drive.outcome(3) == :passed
}

test "a scrapped drive stays scrapped, but keeps the stages that it had cleared" {
  scraps: List<Moment> = each([minute(3)], [minute(5), minute(3)], [minute(3), minute(5)])
  drive = Drive { attempts: [passing(1, 0), failing(2, 1), passing(4, 1)], scraps }
  expect drive.outcome(2) == :scrapped
  expect drive.outcome_at(0, 2) == :passed
  expect drive.outcome_at(1, 2) == :scrapped
  expect drive.outcome_at(2, 2) is none
}

test "a swap replaces the lots of its own component, from then on" {
  drive = Drive {
    parts: [
      part_from("H3", swapped_in: 8),
      part_from("H1"),
      part_from("H2", swapped_in: 4),
      part_from("M1", "media"),
      part_from("M2", "media"),
      part_from("M1", "media"),
    ],
  }

  expect drive.lots_at(minute(4)).map(lot => lot.name) == ["H1", "M1", "M2"]
  expect drive.lots_at(minute(5)).map(lot => lot.name) == ["H2", "M1", "M2"]
  expect drive.lots_at(minute(9)).map(lot => lot.name) == ["H3", "M1", "M2"]
}
