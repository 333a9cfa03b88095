// How uncertain the average of some pushes is.

// Before there's any evidence, one match is assumed to be off by about this many levels.
const assumed_scatter = 5

// README.md's formula for n pushes is (5² + Σ(push − mean)²) / n². This is that times n⁴, which
// makes it a whole number.
spec fn scaled_variance(pushes: [Int]) -> Int {
  25 * pushes.size * pushes.size + scaled_deviations(pushes, pushes.size, pushes.sum())
}

// Σ(push − mean)² times count², where the mean is total / count.
spec fn scaled_deviations(pushes: [Int], count: Int, total: Int) -> Int {
  pushes.sum(push => (count * push - total) * (count * push - total))
}

spec fn fourth_power(n: Int) -> Int { n * n * n * n }

// Whether `these` leave at least as much doubt as `those`. Nothing leaves more than no pushes do.
pub spec fn is_as_uncertain(these: [Int], those: [Int]) -> Bool {
  opaque
  if these.is_empty() or those.is_empty() { return these.is_empty() }
  scaled_variance(these) * fourth_power(those.size)
    >= scaled_variance(those) * fourth_power(these.size)
}

// Whether the mean is more than this many standard errors from zero. Both sides are squared, and
// scaled.
pub spec fn is_beyond(pushes: [Int], errors: Int) -> Bool {
  pushes.sum() * pushes.sum() * pushes.size * pushes.size
    > errors * errors * scaled_variance(pushes)
}

// The variance of the mean, in squared levels. It's kept as a fraction, since rounding would make
// ties of kinds that differ. With no pushes it's 1/0, which is more than any other.
pub type Variance { pub readonly over: Int, pub readonly under: Int }
  claim @over > 0 and @under >= 0

// Whether over / under is scaled_variance / n⁴.
spec fn Variance.is_of(self, pushes: [Int]) -> Bool {
  @under == pushes.size * pushes.size * pushes.size
    and @over * pushes.size == scaled_variance(pushes)
}

// It shrinks as stops are added, and grows as they disagree. The assumed scatter counts as one more
// stop, so that two which agree by luck don't settle the matter.
pub fn Variance.of(pushes: [Int]) -> Variance {
  claim result.is_of(pushes)

  count: Int = pushes.size
  if count == 0 { return Variance { over: 1, under: 0 } }
  total = pushes.sum()
  disagreement = count * pushes.sum(push => push * push) - total * total
  proof deviations_expand(pushes, count, total)
  Variance {
    over: count * assumed_scatter * assumed_scatter + disagreement,
    under: count * count * count,
  }
}

// This is why Variance.of can work from a sum of squares, without the mean.
proof fn deviations_expand(pushes: [Int], count: Int, total: Int) {
  claim scaled_deviations(pushes, count, total) >= 0
  claim scaled_deviations(pushes, count, total)
    == count * count * pushes.sum(push => push * push)
      - 2 * count * total * pushes.sum()
      + pushes.size * total * total

  if pushes.size > 0 { deviations_expand(pushes[..pushes.size - 1], count, total) }
}

// This uses whole numbers, so a mean that's just at its margin isn't rounded past it.
pub fn stands_out(pushes: [Int], errors: Int) -> Bool {
  require not pushes.is_empty()
  claim result == is_beyond(pushes, errors)
  claim if result { pushes.sum() != 0 }

  total = pushes.sum()
  i128(total) * total * pushes.size > errors * errors * Variance.of(pushes).over
}

fn Variance.is_at_least(self, other: Variance) -> Bool {
  i128(@over) * other.under >= i128(other.over) * @under
}

proof fn compares_by_the_formula(a: Variance, these: [Int], b: Variance, those: [Int]) {
  require a.is_of(these) and b.is_of(those)
  claim a.is_at_least(b) == is_as_uncertain(these, those)
}

proof fn is_transitive(a: Variance, b: Variance, c: Variance) {
  claim if a.is_at_least(b) and b.is_at_least(c) { a.is_at_least(c) }
}

// For each sample of pushes, whether no other is more uncertain.
pub fn are_most_uncertain(samples: [List<Int>]) -> List<Bool> {
  require not samples.is_empty()
  claim result.size == samples.size and result.has(true)
  claim every at, sample in samples {
    result[at] == every other in samples { is_as_uncertain(sample, other) }
  }

  variances = samples.map(sample => Variance.of(sample))
  are_most = are_greatest(variances)
  prove every a in 0..samples.size {
    every b in 0..samples.size {
      variances[a].is_at_least(variances[b]) == is_as_uncertain(samples[a], samples[b])
    }
  } by {
    compares_by_the_formula(variances[a], samples[a], variances[b], samples[b])
  }

  are_most
}

fn are_greatest(variances: [Variance]) -> List<Bool> {
  require not variances.is_empty()
  claim result.size == variances.size and result.has(true)
  claim every at, variance in variances {
    result[at] == every other in variances { variance.is_at_least(other) }
  }

  proof one_is_greatest(variances)
  variances.map(variance => variances.all(other => variance.is_at_least(other)))
}

// So there's always a kind to choose.
proof fn one_is_greatest(variances: [Variance]) {
  require not variances.is_empty()
  claim any most in variances {
    every other in variances { most.is_at_least(other) }
  }

  spec most = greatest_at(variances)
  prove every other in variances { variances[most].is_at_least(other) }
}

spec fn greatest_at(variances: [Variance]) -> Int {
  require not variances.is_empty()
  claim 0 <= result < variances.size
  claim every other in variances { variances[result].is_at_least(other) }

  last = variances.size - 1
  if last == 0 { return 0 }
  best = greatest_at(variances[..last])
  prove every other in variances[..last] {
    if variances[last].is_at_least(variances[best]) { variances[last].is_at_least(other) }
  } by {
    is_transitive(variances[last], variances[best], other)
  }

  if variances[last].is_at_least(variances[best]) { last } else { best }
}

// A kind on which she always agrees with herself never gets another stop ahead of one that has had
// fewer, however hard it pushes her.
pub proof fn agreeing_stops_wait_for_the_rest(fewer: [Int], agreeing: [Int], push: Int) {
  require fewer.size < agreeing.size and every other in agreeing { other == push }
  claim is_as_uncertain(fewer, agreeing) and not is_as_uncertain(agreeing, fewer)

  deviations_expand(fewer, fewer.size, fewer.sum())

  // Pushes that agree are all at their mean, so only the assumed scatter is left.
  prove agreeing.sum() == agreeing.size * push
  prove scaled_variance(agreeing) == 25 * agreeing.size * agreeing.size
}
