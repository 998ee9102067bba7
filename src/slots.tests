import ./drives { Drive }
import ./histories { batch, passing, tested }

fn verdict_on_slot_1(all: [Drive]) -> Verdict {
  first_attempts = trials.at_stage(all, 0) + trials.at_stage(all, 1)
  reviews = review(first_attempts, Minimums { drives: 30, retests: 5 })
  found = reviews.first_where(slot => slot.stage == 0 and slot.place.slot == "1")
    else panic("slot 1 ran a first attempt")
  found.verdict
}

fn good_slot(count: Size) -> List<Drive> { batch(count, :passed, slot: "2") }

test "a slot is named at the minimums, and not just below either" {
  expect verdict_on_slot_1(batch(5, :passed_elsewhere) + good_slot(30)) == :suspect
  expect verdict_on_slot_1(batch(5, :passed_elsewhere) + good_slot(29)) == :no_comparison
  expect verdict_on_slot_1(batch(4, :passed_elsewhere) + batch(50, :unconfirmed) + good_slot(999))
    == :too_few
}

test "another stage's slots are no comparison group" {
  other_stage = List.filled(99, tested([passing(1, 1, slot: "2")]))
  expect verdict_on_slot_1(batch(9, :passed_elsewhere) + other_stage) == :no_comparison
}

test "usually means more than half" {
  rest = batch(10, :failed_elsewhere) + good_slot(500)
  expect verdict_on_slot_1(batch(10, :passed_elsewhere) + rest) == :not_suspect
  expect verdict_on_slot_1(batch(11, :passed_elsewhere) + rest) == :suspect
}

test "a slot isn't named for what the other slots do too, whether or not theirs were retested" {
  own = batch(10, :passed_elsewhere) + batch(90, :passed)
  others = good_slot(900) + batch(100, each(:passed_elsewhere, :unconfirmed), slot: "2")
  expect verdict_on_slot_1(own + others) == :not_suspect
}

test "bad drives in the other slots don't hide a bad slot" {
  own = batch(10, :passed_elsewhere) + batch(90, :passed)
  others = batch(20, :failed_elsewhere, slot: "2") + batch(80, :unconfirmed, slot: "2")
  expect verdict_on_slot_1(own + others + good_slot(900)) == :suspect
}

test "what stands out between two slots can be luck among a thousand" {
  own = batch(5, :passed_elsewhere) + batch(95, :passed) + batch(10, :passed_elsewhere, slot: "2")
  expect verdict_on_slot_1(own + good_slot(1000)) == :suspect

  many_slots = List.filled_by(1000, at => tested([passing(1, slot: "x{at}")]))
  expect verdict_on_slot_1(own + many_slots) == :not_suspect
}

// The other slots of tester T1 reject 2% of its good drives, and tester T2 rejects none.
fn harsh_tester(bad_drives: Size) -> List<Drive> {
  batch(40, :passed_elsewhere, slot: "2")
    + batch(bad_drives, :failed_elsewhere, slot: "2")
    + good_slot(1900)
    + batch(9000, :passed, "T2", slot: "2")
}

test "a slot on a harsh tester has to be worse than its neighbors" {
  rest = batch(2, :failed_elsewhere) + batch(90, :passed) + harsh_tester(60)
  expect verdict_on_slot_1(batch(4, :passed_elsewhere) + rest) == :not_suspect
  expect verdict_on_slot_1(batch(15, :passed_elsewhere) + rest) == :suspect
}

test "a slot isn't excused by neighbors whose rejects usually pass elsewhere too" {
  own = batch(4, :passed_elsewhere) + batch(2, :failed_elsewhere) + batch(90, :passed)
  expect verdict_on_slot_1(own + harsh_tester(10)) == :suspect
}

fn trusted_count(all: [Drive]) -> Int {
  first_attempts = trials.at_stage(all, 0)
  trusted_trials(first_attempts, review(first_attempts, Minimums { drives: 30, retests: 5 })).size
}

test "a pile of rejects in one slot counts against lots only once retests bear it out" {
  pile = batch(20, :unconfirmed) + good_slot(100)
  expect trusted_count(pile) == 100
  expect trusted_count(pile + batch(3, :failed_elsewhere)) == 123
}

test "rejects that are spread over a tester's slots count against lots without retests" {
  spread = batch(20, :unconfirmed) + batch(100, :passed) + batch(20, :unconfirmed, slot: "2")
  expect trusted_count(spread + good_slot(100) + batch(900, :passed, "T2")) == 1140
}
