import ./drives { Place }
import ./tests/helpers/histories { failing, in_tester, part_from, passing, rework, tested }

fn finding_of(drive: Drive) -> Finding { at_stage([drive], 0)[0].finding }

test "a drive has one trial at each stage that has tested it" {
  all = [tested([failing(1), failing(2), passing(3)]), tested([passing(1, 1)])]
  expect at_stage(all, 0).map(trial => trial.attempt.time) == [failing(1).time]
}

test "the first retest in another slot decides" {
  expect finding_of(tested([passing(1), failing(2, slot: "2")])) == :passed
  expect finding_of(tested([failing(1), passing(2, slot: "2")])) == :passed_elsewhere
  expect finding_of(tested([failing(1), failing(2), passing(3, slot: "2")])) == :passed_elsewhere
  expect finding_of(tested([passing(3, slot: "3"), failing(2, slot: "2"), failing(1)]))
    == :failed_elsewhere
}

test "the same slot number in another tester is another slot" {
  retest = Attempt { ..passing(2), place: Place { station: "T2", slot: "1" } }
  expect finding_of(tested([failing(1), retest])) == :passed_elsewhere
}

test "a pass in the same slot, or at another stage, is no second opinion" {
  expect finding_of(tested([failing(1)])) == :unconfirmed
  expect finding_of(tested([failing(1), passing(2), passing(3, slot: "2")])) == :unconfirmed
  expect finding_of(tested([failing(1), passing(2, 1, slot: "2")])) == :unconfirmed
}

test "a retest after a rework says nothing about the slot" {
  moved = tested([failing(2), passing(4, slot: "2")])
  expect finding_of(Drive { ..moved, reworks: [rework(each(2, 3))] }) == :unconfirmed
  expect finding_of(Drive { ..moved, parts: [part_from("H2", swapped_in: 3)] }) == :unconfirmed
  expect finding_of(Drive { ..moved, reworks: [rework(1), rework(each(4, 5))] })
    == :passed_elsewhere
}

fn is_decided_in_other_tester(drive: Drive) -> Bool {
  at_stage([drive], 0)[0].is_decided_in_other_tester
}

test "a trial is decided in another tester only if its deciding retest ran there" {
  moved = in_tester("T2", each(passing(3), failing(3)))
  expect is_decided_in_other_tester(tested([failing(1), moved]))
  expect is_decided_in_other_tester(tested([failing(1), failing(2), moved]))
  expect not is_decided_in_other_tester(tested([failing(1), failing(2, slot: "2"), moved]))
  expect not is_decided_in_other_tester(tested([failing(1), passing(2), moved]))
  expect not is_decided_in_other_tester(tested([passing(1), moved]))
  expect not is_decided_in_other_tester(Drive {
    ..tested([failing(1), moved]),
    reworks: [rework(2)],
  })
}

// Slot 9 of tester T1 is left out at this stage.
fn without_slot_9(attempts: [Attempt], stage: Stage = 0) -> (Finding, Bool) {
  all = [tested(attempts)]
  left_out = Set.of([(stage, Place { station: "T1", slot: "9" })])
  trial = without_slots(at_stage(all, 0), left_out)[0]
  (trial.finding, trial.is_decided_in_other_tester)
}

test "a failure in a left-out slot leaves the next retest to decide" {
  twice: List<Attempt> = [failing(1), failing(2, slot: "9")]
  expect without_slot_9(twice) == (:unconfirmed, false)
  expect without_slot_9(twice + [passing(3)]) == (:unconfirmed, false)
  expect without_slot_9(twice + [passing(3, slot: each("2", "9"))]) == (:passed_elsewhere, false)
  expect without_slot_9(twice + [in_tester("T2", failing(3, slot: "9"))])
    == (:failed_elsewhere, true)
  expect without_slot_9(twice, stage: 1) == (:failed_elsewhere, false)
}
