import random
import ./drives { Drive }
import ./tests/helpers/histories { batch, passing, tested, at_final }

fn verdict_on_slot_1(all: [Drive]) -> Verdict {
  first_attempts = trials.at_stage(all, 0) + trials.at_stage(all, 1)
  reviews = review(first_attempts, Minimums { drives: 30, retests: 5 })
  found = reviews.first_where(slot => slot.stage == 0 and slot.place.slot == "1")
    else panic("slot 1 ran a first attempt")
  found.verdict
}

fn good_slot(count: Size) -> List<Drive> { batch(count, :passed, slot: "2") }

test "a slot is named at the minimums, and not just below either" {
  expect verdict_on_slot_1(batch(5, :passed_elsewhere) + good_slot(30)) == :suspect
  expect verdict_on_slot_1(batch(5, :passed_elsewhere) + good_slot(29)) == :no_comparison
  expect verdict_on_slot_1(batch(4, :passed_elsewhere) + batch(50, :unconfirmed) + good_slot(999))
    == :too_few
}

test "another stage's slots are no comparison group" {
  other_stage = List.filled(99, tested([passing(1, 1, slot: "2")]))
  expect verdict_on_slot_1(batch(9, :passed_elsewhere) + other_stage) == :no_comparison
}

test "usually means more than half" {
  rest = batch(10, :failed_elsewhere) + good_slot(500)
  expect verdict_on_slot_1(batch(10, :passed_elsewhere) + rest) == :not_suspect
  expect verdict_on_slot_1(batch(11, :passed_elsewhere) + rest) == :suspect
}

test "a slot isn't named for what the other slots do too, whether or not theirs were retested" {
  own = batch(10, :passed_elsewhere) + batch(90, :passed)
  others = good_slot(900) + batch(100, each(:passed_elsewhere, :unconfirmed), slot: "2")
  expect verdict_on_slot_1(own + others) == :not_suspect
}

type Count = Int where 0 <= it <= 20

test "a slot that rejects no more than the rest isn't named on too few of their retests" (
  passed: Count,
  rejected: Count,
  min_retests: Count,
  seed: u32,
) {
  var rng = random.new(seed), all = batch(passed, :passed) + batch(rejected, :passed_elsewhere)
  minimums = Minimums { drives: 1, retests: max(min_retests, 1) }
  var retests_left = rng.below(minimums.retests)
  for number in 2..7 {
    station = "T{rng.below(2)}"
    retested = min(rejected, rng.below(retests_left + 1))
    failed = rng.below(retested + 1)
    retests_left -= retested
    all += batch(passed, :passed, station, "{number}")
      + batch(failed, :failed_elsewhere, station, "{number}")
      + batch(retested - failed, :passed_elsewhere, station, "{number}")
      + batch(rejected - retested, :unconfirmed, station, "{number}")
  }

  expect review(trials.at_stage(all, 0), minimums).all(slot => slot.verdict is not :suspect)
}

test "bad drives in the other slots don't hide a bad slot" {
  own = batch(10, :passed_elsewhere) + batch(90, :passed)
  others = batch(20, :failed_elsewhere, slot: "2") + batch(80, :unconfirmed, slot: "2")
  expect verdict_on_slot_1(own + others + good_slot(900)) == :suspect
}

test "what stands out between two slots can be luck among a thousand" {
  own = batch(5, :passed_elsewhere) + batch(95, :passed) + batch(10, :passed_elsewhere, slot: "2")
  expect verdict_on_slot_1(own + good_slot(1000)) == :suspect

  many_slots = List.filled_by(1000, at => tested([passing(1, slot: "x{at}")]))
  expect verdict_on_slot_1(own + many_slots) == :not_suspect
}

// The other slots of tester T1 reject 2% of its good drives, and tester T2 rejects none.
fn harsh_tester(bad_drives: Size) -> List<Drive> {
  batch(40, :passed_elsewhere, slot: "2")
    + batch(bad_drives, :failed_elsewhere, slot: "2")
    + good_slot(1900)
    + batch(9000, :passed, "T2", slot: "2")
}

test "a slot on a harsh tester has to be worse than its neighbors" {
  rest = batch(2, :failed_elsewhere) + batch(90, :passed) + harsh_tester(60)
  expect verdict_on_slot_1(batch(4, :passed_elsewhere) + rest) == :not_suspect
  expect verdict_on_slot_1(batch(15, :passed_elsewhere) + rest) == :suspect
}

test "a harsh tester is told by the other testers, even if it runs most of the stage" {
  own = batch(4, :passed_elsewhere) + batch(2, :failed_elsewhere) + batch(20, :passed)
  neighbors = batch(90, :passed_elsewhere, slot: "2") + batch(99, :failed_elsewhere, slot: "2")
  mild = batch(600, :passed, "T2", slot: "2")
  expect verdict_on_slot_1(own + neighbors + good_slot(1800) + mild) == :not_suspect
}

test "a slot isn't excused by neighbors whose rejects usually pass elsewhere too" {
  own = batch(4, :passed_elsewhere) + batch(2, :failed_elsewhere) + batch(90, :passed)
  expect verdict_on_slot_1(own + harsh_tester(10)) == :suspect
}

test "it takes the minimum of retests to speak for the waiting rejects of a slot's neighbors" {
  own = batch(25, :passed_elsewhere) + batch(75, :passed)
  neighbors = batch(2, :passed_elsewhere, slot: "2") + batch(20, :unconfirmed, slot: "2")
  all = own + neighbors + good_slot(75) + batch(900, :passed, "T2", slot: "2")
  expect verdict_on_slot_1(all + batch(2, :failed_elsewhere, slot: "2")) == :not_suspect
  expect verdict_on_slot_1(all + batch(3, :failed_elsewhere, slot: "2")) == :suspect
}

test "and for those of the other testers, before a tester counts as harsh" {
  own = batch(10, :passed_elsewhere) + batch(90, :passed)
  neighbors = batch(10, :passed_elsewhere, slot: "2") + batch(10, :failed_elsewhere, slot: "2")
  t2 = batch(30, :unconfirmed, "T2", slot: "2") + batch(970, :passed, "T2", slot: "2")
  all = own + neighbors + good_slot(180) + t2
  expect verdict_on_slot_1(all + batch(4, :failed_elsewhere, "T2", slot: "2")) == :suspect
  expect verdict_on_slot_1(all + batch(5, :failed_elsewhere, "T2", slot: "2")) == :not_suspect
}

// How many of the first attempts the lots are judged on.
fn kept_count(all: [Drive], min_retests: Int = 5) -> Int {
  minimums = Minimums { drives: 30, retests: min_retests }
  first_attempts = trials.at_stage(all, 0) + trials.at_stage(all, 1)
  trials.without_slots(first_attempts, left_out_slots(review(first_attempts, minimums))).size
}

test "a pile of rejects in one slot counts against lots only once too little of it is waiting" {
  pile = batch(20, :unconfirmed) + good_slot(100)
  expect kept_count(pile + batch(each(0..=6), :failed_elsewhere), min_retests: each(3, 5)) == 100
  expect kept_count(batch(3, :unconfirmed) + batch(17, :failed_elsewhere) + good_slot(100)) == 100
  expect kept_count(batch(2, :unconfirmed) + batch(18, :failed_elsewhere) + good_slot(100)) == 120
}

test "rejects that are spread over a tester's slots count against lots without retests" {
  spread = batch(20, :unconfirmed) + batch(100, :passed) + batch(20, :unconfirmed, slot: "2")
  expect kept_count(spread + good_slot(100) + batch(900, :passed, "T2")) == 1140
}

test "a suspect slot is left out of the lots' comparison, even if it's no worse than its tester" {
  own = batch(6, :passed_elsewhere) + batch(4, :unconfirmed) + batch(10, :passed)
  neighbor = batch(10, :failed_elsewhere, slot: "2") + good_slot(10)
  all = own + neighbor + batch(100, :passed, "T2", slot: "2")
  expect verdict_on_slot_1(all) == :suspect
  expect kept_count(all) == 120
}

test "a slot is only left out at the stage where it's a suspect or has a pile, and only in its own tester" {
  bad = batch(20, each(:passed_elsewhere, :unconfirmed)) + good_slot(100)
  good = batch(7, :passed) + good_slot(100)
  expect kept_count(bad + at_final(good)) == 207
  expect kept_count(at_final(bad) + good) == 207
  expect kept_count(bad + batch(7, :passed, "T2")) == 107
}

test "a pile of rejects is still left out whether half or most of its retests have failed" {
  pile = batch(20, :unconfirmed) + batch(2, :passed_elsewhere) + good_slot(100)
  expect kept_count(pile + batch(2, :failed_elsewhere), min_retests: each(4, 5)) == 100
  expect kept_count(pile + batch(3, :failed_elsewhere)) == 100
}

test "a pile is made of the rejects that passed elsewhere or are waiting, and not of bad drives" {
  rest = batch(2, :passed_elsewhere) + batch(40, :passed) + good_slot(40)
  expect kept_count(batch(5, :unconfirmed) + rest) == 40
  expect kept_count(batch(3, :unconfirmed) + batch(2, :failed_elsewhere) + rest) == 87
}

test "a pile that stands out between two slots can be luck among a hundred" {
  tester = batch(7, :unconfirmed) + batch(40, :passed) + good_slot(40)
  expect kept_count(tester) == 40

  many_slots = List.filled_by(100, at => batch(1, :passed, "T2", slot: "{at}")[0])
  expect kept_count(tester + many_slots) == 187
}
