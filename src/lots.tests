import ./drives { Drive }
import ./testers { multi_tester_stages }
import ./tests/helpers/histories {
  batch, built_with, failing, in_tester, part_from, passing, tested,
}

pub fn reviews_of(all: [Drive]) -> List<LotReview> {
  minimums = Minimums { drives: 30, retests: 5 }
  review(trials.at_stage(all, 0), minimums, multi_tester_stages(all))
}

pub fn review_of(lot: Str, all: [Drive]) -> LotReview {
  reviews_of(all).first_where(each_lot => each_lot.lot.name == lot) else panic("the lot was tested")
}

// Drives with this lot of heads, of which `bad` failed in two slots.
pub fn run_of(lot: Str, drives: Size, bad: Size, station: Str = "T1") -> List<Drive> {
  built_with(lot, batch(bad, :failed_elsewhere, station) + batch(drives - bad, :passed, station))
}

test "a lot is named at the minimums, and not just below either" {
  expect review_of("H1", run_of("H1", 30, 20) + run_of("H2", 30, 0)).verdict == :suspect
  expect review_of("H2", run_of("H1", 30, 20) + run_of("H2", 30, 0)).verdict == :not_suspect
  expect review_of("H1", run_of("H1", 29, 29) + run_of("H2", 99, 0)).verdict == :too_few
  expect review_of("H1", run_of("H1", 99, 99) + run_of("H2", 29, 0)).verdict == :no_comparison
}

test "lots in other testers are no comparison group" {
  apart = run_of("H1", 99, 50) + run_of("H2", 99, 0, "T2")
  expect review_of("H1", apart).verdict == :no_comparison
  expect review_of("H1", apart + run_of("H1", 29, 29, "T2")).verdict == :no_comparison
}

test "drives with no recorded lot of that component are no comparison group" {
  unknown = batch(99, :passed) + built_with("M1", batch(99, :passed), "media")
  expect review_of("H1", run_of("H1", 99, 50) + unknown).verdict == :no_comparison
}

test "a lot isn't blamed for running mostly on a harsh tester" {
  harsh = run_of("H1", 400, 120) + run_of("H2", 50, 15)
  mild = run_of("H1", 50, 1, "T2") + run_of("H2", 400, 8, "T2")
  found = review_of("H1", harsh + mild)
  expect found.verdict == :not_suspect
  expect found.expected() == 121.0
}

test "a bad lot can't hide by running mostly on a mild tester" {
  harsh = run_of("H1", 30, 15) + run_of("H2", 400, 120)
  mild = run_of("H1", 400, 60, "T2") + run_of("H2", 200, 2, "T2")
  expect review_of("H1", harsh + mild).verdict == :suspect
}

test "a reject that passed elsewhere doesn't count against its lot" {
  good = run_of("H2", 50, 0)
  expect review_of("H1", built_with("H1", batch(50, :passed_elsewhere)) + good).verdict
    == :not_suspect
  expect review_of("H1", built_with("H1", batch(50, :unconfirmed)) + good).verdict == :suspect
}

test "a drive with two lots of a component is in neither's comparison group, and once in a third's" {
  all = built_with("H3", run_of("H1", 40, 4)) + run_of("H2", 30, 1)
  expect review_of("H1", all).comparison.others == Sample { drives: 30, failed: 1 }
  expect review_of("H2", all).comparison.others == Sample { drives: 40, failed: 4 }
}

test "a failure belongs to the lot that was in the drive, and not to its replacement" {
  var all = run_of("H1", 40, 20) + run_of("H2", 40, 0)
  for edit drive in all[..20] { drive.parts.push(part_from("H2", swapped_in: 5)) }
  expect review_of("H1", all).verdict == :suspect
  expect review_of("H2", all).comparison.own == Sample { drives: 40, failed: 0 }
}

// Rejects of tester T1 that failed again in T2.
fn borne_out(lot: Str, count: Size) -> List<Drive> {
  built_with(lot, List.filled(count, tested([failing(1), in_tester("T2", failing(2))])))
}

test "without a tester, a lot needs the same minimums" {
  in_t1 = run_of("H1", 40, 20) + run_of("H2", 40, 0)
  expect review_of("H1", in_t1 + run_of("H1", 30, 20, "T2") + run_of("H2", 30, 0, "T2")).verdict
    == :suspect
  expect review_of(
    "H1",
    in_t1 + run_of("H1", 29, 20, "T2") + run_of("H2", 30, 0, "T2"),
  ).held_back_by == :tester("T1")
  expect review_of(
    "H1",
    in_t1 + run_of("H1", 30, 20, "T2") + run_of("H2", 29, 0, "T2"),
  ).held_back_by == :tester("T1")
}

test "a lot only has to do without a tester that has a failure counted against it" {
  all = borne_out("H1", 29)
    + run_of("H2", 40, 0)
    + run_of("H1", 10, 0, "T2")
    + run_of("H2", 40, 0, "T2")
  expect review_of("H1", all).verdict == :suspect
  expect review_of("H1", all + built_with("H1", batch(1, :passed_elsewhere, "T2"))).verdict
    == :suspect
  expect review_of("H1", all + built_with("H1", batch(1, :unconfirmed, "T2"))).held_back_by
    == :tester("T2")
}

test "a recount goes by its own failures in choosing the testers to do without" {
  // With every reject counted, H1 only stands out for T3's, which were all good drives.
  alike = built_with("H1", batch(40, :unconfirmed) + batch(40, :unconfirmed, "T2"))
    + built_with("H2", batch(40, :passed_elsewhere) + batch(40, :passed_elsewhere, "T2"))
  gone_bad = built_with("H1", batch(40, :passed_elsewhere, "T3")) + run_of("H2", 40, 0, "T3")
  expect review_of("H1", alike + gone_bad).held_back_by == :waiting_rejects
}

test "retests of another lot's rejects bear out nothing" {
  all = run_of("H1", 40, 20) + run_of("H2", 40, 0) + borne_out("H2", 5)
  expect review_of("H1", all).held_back_by == :tester("T1")
  expect review_of("H1", all + borne_out("H1", 5)).verdict == :suspect
}

test "fewer retests than the minimum bear a tester out only if every one of its rejects had one" {
  all = borne_out("H1", 4) + run_of("H1", 30, 0) + run_of("H2", 400, 0)
  expect review_of("H1", all).verdict == :suspect

  never_left_t1 = batch(1, each(:unconfirmed, :passed_elsewhere, :failed_elsewhere))
  expect review_of("H1", all + built_with("H1", never_left_t1)).held_back_by == :tester("T1")
}

test "any attempt makes a stage's second tester, and one at another stage doesn't" {
  all = run_of("H1", 40, 20) + run_of("H2", 40, 0)
  late_retest = tested([passing(1), passing(2, slot: "2"), in_tester("T2", passing(3))])
  expect review_of("H1", all + [late_retest]).held_back_by == :tester("T1")

  next_stage = tested([failing(1, 1), in_tester("T2", passing(2, 1))])
  expect review_of("H1", all + [next_stage]).verdict == :suspect
}

test "a lot that's beyond luck goes on to the check of testers, even if it fails less than expected" {
  all = run_of("H1", 8, 8)
    + run_of("H2", 9, 2)
    + run_of("H1", 8, 0, "T2")
    + run_of("H2", 1, 1, "T2")
    + run_of("H1", 4, 4, "T3")
    + run_of("H2", 3, 2, "T3")
  minimums = Minimums { drives: 1, retests: 5 }
  found = review(trials.at_stage(all, 0), minimums, multi_tester_stages(all))[0]
  expect found.lot.name == "H1" and verdicts.is_beyond_luck(found.comparison.chance, 2)
  expect F64(found.comparison.own.failed) < found.expected()
  expect found.verdict == :not_suspect and found.held_back_by == :tester("T1")
}
