import random
import ./drives { Drive }
import ./lots { review_of, reviews_of, run_of }
import ./tests/helpers/histories { batch, built_with }

fn explanation_of(lot: Str, all: [Drive]) -> Text? {
  suspect = review_of(lot, all)
  expect suspect.verdict == :suspect
  find(reviews_of(all), trials.at_stage(all, 0)).get((0, suspect.lot))?.name
}

fn with_media(lot: Str, all: [Drive]) -> List<Drive> { built_with(lot, all, "media") }

test "a lot that only fails beside a bad lot is explained by it, and not the other way round" {
  all = with_media("M1", run_of("H1", 100, 40) + run_of("H2", 100, 1))
    + with_media("M2", run_of("H2", 200, 2))
  expect explanation_of("M1", all) == "H1"
  expect explanation_of("H1", all) is none
}

test "lots that always go together can't be told apart" {
  all = with_media("M1", run_of("H1", 100, 40)) + with_media("M2", run_of("H2", 100, 1))
  expect explanation_of("M1", all) == "H1"
  expect explanation_of("H1", all) == "M1"
}

test "two lots that are each bad both stand" {
  all = with_media("M1", run_of("H1", 100, 50) + run_of("H2", 100, 30))
    + with_media("M2", run_of("H1", 100, 30) + run_of("H2", 100, 1))
  expect explanation_of(each("M1", "H1"), all) is none
}

test "a suspect that shares no failed drive with a lot doesn't explain it" {
  all = run_of("H1", 40, 30)
    + with_media("M1", run_of("H2", 100, 20))
    + with_media("M3", batch(900, :passed))
  expect explanation_of(each("H1", "M1"), all) is none
}

test "a lot doesn't lose its caution by running mostly on a harsh tester" {
  harsh = with_media("M1", run_of("H1", 100, 90) + run_of("H2", 400, 120))
    + with_media("M2", run_of("H2", 50, 15))
  mild = with_media("M1", run_of("H1", 100, 60, "T2") + run_of("H2", 50, 1, "T2"))
    + with_media("M2", run_of("H2", 400, 8, "T2"))
  expect explanation_of("M1", harsh + mild) == "H1"
}

test "if one lot is bad, every other suspect gets a caution that names it" (seed: u32) {
  // H1 is in the first of 12 runs. Its companions are in that one, the next, and some of the rest.
  var rng = random.new(seed), all = List<Drive>()
  components = ["arm", "media", "motor", "pcb"]
  for run in 0..12 {
    var built = if run == 0 { run_of("H1", 50, 30) } else { run_of("H2", 50, 1) }
    for component in components {
      is_companion = run < 2 or rng.below(3) == 0
      built = built_with("{component} {if is_companion { 1 } else { 2 }}", built, component)
    }

    all += built
  }

  reviews = reviews_of(all)
  named = find(reviews, trials.at_stage(all, 0))
  for suspect in reviews.filter(found => found.verdict is :suspect) {
    culprit: Text? = if suspect.lot.name == "H1" { none } else { "H1" }
    expect named.get((0, suspect.lot))?.name == culprit
  }
}

// A tester that ran the bad lot, a fifth of which failed, and just one drive of the good lot.
data Stray { bad_drives: BadDrives, has_failed: Bool }
type BadDrives = Int where 1 <= it <= 60
type Strays = List<Stray> where it.size <= 3

test "stray drives of a good lot don't get a bad one cleared, held back or cautioned" (
  strays: Strays,
) {
  // Media M1 is only a suspect for being in all of H1's drives.
  var all = List<Drive>()
  for station in ["T1", "T2"] {
    all += with_media("M1", run_of("H1", 200, 40, station) + run_of("H2", 200, 2, station))
      + with_media("M2", run_of("H2", 200, 2, station))
  }

  for at, stray in strays {
    all += with_media(
      "M1",
      run_of("H1", 5 * stray.bad_drives, stray.bad_drives, "S{at}")
        + run_of("H2", 1, Int(stray.has_failed), "S{at}"),
    )
  }

  expect explanation_of("H1", all) is none
  expect explanation_of("M1", all) == "H1"
}
