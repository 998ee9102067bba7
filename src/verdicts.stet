// What it takes to name a suspect. Lots and slots are both judged here.

pub type Minimum = Int where it >= 1, "has to be at least 1"

pub data Minimums {
  drives: Minimum,   // In a lot, and in any comparison group.
  retests: Minimum,  // Rejects that were retested elsewhere, before they speak for the rest.
}

pub table Verdict | label: Str {
  suspect         | "suspect"
  not_suspect     | "not suspect"
  too_few         | "below the minimum sample"
  no_comparison   | "without a comparison group"
}

// The chance of a false alarm that a report accepts among all of its slots, and again among its
// lots.
const false_alarm_rate = 0.05

// Among thousands of slots, some always look bad by luck. So each gets only its share of the
// accepted rate (the Bonferroni correction).
pub fn is_beyond_luck(chance: F64, candidates: Size) -> Bool {
  chance * F64(candidates) <= false_alarm_rate
}

pub fn decide(has_sample: Bool, has_comparison: Bool, stands_out: Bool) -> Verdict {
  claim (result is :suspect) == (has_sample and has_comparison and stands_out)

  if not has_sample { return :too_few }
  if not has_comparison { return :no_comparison }
  if stands_out { :suspect } else { :not_suspect }
}
