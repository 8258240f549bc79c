// Tells a real difference between two sets of futures from trial noise.
import math

// `noise` is the largest mean, up or down, that chance alone could plausibly give.
pub data Difference { mean: F64, noise: F64 }

pub fn Difference.is_clear(self) -> Bool { @mean.abs() > @noise }

// Whether `mean` is how much higher the first scores are than the second, on average.
pub spec fn is_mean_excess(mean: F64, first: [Int], second: [Int]) -> Bool {
  opaque
  excess = first.sum() - second.sum()
  Int.min_value() <= excess <= Int.max_value() and mean == F64(excess) / F64(first.size)
}

pub spec fn futures_differing(first: [Int], second: [Int]) -> Int {
  range_list(0, first.size).count(future => first.get(future) != second.get(future))
}

// Compares two scores for each of the same futures. If there were no real difference, each future's
// would be as likely to be negative as positive, so the variance of their total would be the sum of
// their squares. This is the paired sign-flip test in its normal form. Unlike a t test, it isn't
// fooled by a handful of futures that happen to agree.
pub fn compare(first: [Int], second: [Int], deviations: F64) -> Difference {
  require first.size == second.size, first.size > 0
  claim is_mean_excess(result.mean, first, second)
  claim if first == second { result.mean == 0.0 and not result.is_clear() }

  var total = 0, squares = 0.0
  for future, score in first {
    invariant total == first[..future].sum() - second[..future].sum()
    invariant if first == second { squares == 0.0 }

    difference = score - second[future]
    total += difference
    squares += F64(difference) * F64(difference)
  }

  Difference {
    mean: F64(total) / F64(first.size),
    noise: deviations * squares.sqrt() / F64(first.size),
  }
}

const false_alarm_chance = 0.05

// How many standard deviations a difference needs, so that the chance of even one false alarm among
// all the comparisons stays within `false_alarm_chance` (Bonferroni's correction).
pub fn deviations_needed(comparisons: Int) -> F64 {
  require comparisons >= 1

  var low = 0.0, high = 10.0
  for _ in 0..50 {
    middle = (low + high) / 2.0
    if chance_beyond(middle) * F64(comparisons) > false_alarm_chance {
      low = middle
    } else {
      high = middle
    }
  }

  high
}

// Both tails of the normal distribution, by Laplace's continued fraction.
fn chance_beyond(deviations: F64) -> F64 {
  var fraction = deviations
  for depth in reverse 1..200 { fraction = deviations + F64(depth) / fraction }
  2.0 * (-deviations * deviations / 2.0).exp() / math.tau.sqrt() / fraction
}
