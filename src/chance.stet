// How likely it is that luck alone gave a lot or a slot its share of the failures.
//
// This is Fisher's exact test, one-sided and summed over matched groups. The usual approximations
// raise false alarms when failures are as rare as they are on a good line.

pub data Sample { drives: Size = 0, failed: Size = 0 } where failed <= drives

pub fn Sample.add(edit self, has_failed: Bool) {
  @drives += 1
  if has_failed { @failed += 1 }
}

pub fn Sample.minus(self, subset: Sample) -> Sample {
  Sample { drives: @drives - subset.drives, failed: @failed - subset.failed }
}

// Drives that were tested under the same conditions: those under suspicion, and the others.
pub data Matched { subject: Sample, others: Sample }

pub fn Matched.minus(self, subset: Matched) -> Matched {
  Matched { subject: @subject.minus(subset.subject), others: @others.minus(subset.others) }
}

// `weights[i]` is in proportion to the chance of exactly `least + i` failures.
type Distribution { least: Int, weights: List<F64> }

// Counts that are this much less likely than the likeliest are dropped, which keeps large samples
// quick. It's far below any chance that a decision turns on.
const negligible = 1e-24

// The chance that the subject would get at least as many failures as it did, if each group's
// failures fell on that group's drives at random.
pub fn of_so_many_failures(groups: [Matched]) -> F64 {
  var total = Distribution { least: 0, weights: [1.0] }
  for group in groups { total = total.plus(hypergeometric(group)) }

  observed = groups.sum(group => group.subject.failed)
  var tail = 0.0
  for at, weight in total.weights {
    if total.least + at >= observed { tail += weight }
  }

  tail / total.weights.sum()
}

// Works outward from the likeliest count by the ratios of neighbors, since factorials would
// overflow.
fn hypergeometric(group: Matched) -> Distribution {
  drawn = group.subject.drives
  failed = group.subject.failed + group.others.failed
  spare = group.others.drives - failed
  likeliest = (drawn + 1) * (failed + 1) / (drawn + group.others.drives + 2)

  var weights: List<F64> = [1.0], weight = 1.0, least = likeliest
  while least > max(0, -spare) and weight > negligible {
    weight *= F64(least) * F64(spare + least) / (F64(drawn - least + 1) * F64(failed - least + 1))
    weights.push(weight)
    least -= 1
  }

  weights.reverse()
  weight = 1.0
  var most = likeliest
  while most < min(drawn, failed) and weight > negligible {
    weight *= F64(drawn - most) * F64(failed - most) / (F64(most + 1) * F64(spare + most + 1))
    weights.push(weight)
    most += 1
  }

  Distribution { least, weights }
}

// The distribution of the sum of two independent counts.
fn Distribution.plus(self, other: Distribution) -> Distribution {
  var sums = List.filled(@weights.size + other.weights.size - 1, 0.0)
  for i, mine in @weights {
    for j, theirs in other.weights { sums[i + j] += mine * theirs }
  }

  peak = sums.max() else panic("a distribution isn't empty")
  first = sums.find_where(sum => sum > peak * negligible) else panic("the peak is kept")
  last = sums.find_last_where(sum => sum > peak * negligible) else panic("the peak is kept")
  Distribution {
    least: @least + other.least + first,
    weights: sums[first..last + 1].map(sum => sum / peak),
  }
}
