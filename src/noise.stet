// Tells a real difference between two sets of futures from trial noise.
import math

// `noise` is the largest mean, up or down, that chance alone could plausibly give.
pub data Difference { mean: F64, noise: F64 }

pub fn Difference.is_clear(self) -> Bool { @mean.abs() > @noise }

// Whether `mean` is how much higher the first scores are than the second, on average.
pub spec fn is_mean_excess(mean: F64, first: [Int], second: [Int]) -> Bool {
  opaque
  excess = first.sum() - second.sum()
  Int.min_value() <= excess <= Int.max_value() and mean == F64(excess) / F64(first.size)
}

// The size of the difference in each future that has one.
pub spec fn gaps_between(first: [Int], second: [Int]) -> [Int] {
  (some(one), some(other)) = (first.last(), second.last()) else return []
  earlier = gaps_between(first[..first.size - 1], second[..second.size - 1])
  if one == other { earlier } else { earlier + [(one - other).abs()] }
}

// The chance of even one false alarm among all the comparisons is kept within one in this many, by
// sharing it out between them (Bonferroni's correction).
const false_alarm_odds = 20

const most_futures_for_exact_test = 20

// Comparisons that share that chance. The threshold of the test's normal form is slow to find, and
// 256 plans make 32,640 pairs, so it's found once for all of them.
pub type Family { pub readonly comparisons: Int, deviations: F64 } where comparisons >= 1

pub fn Family.new(comparisons: Int) -> Family {
  Family { comparisons, deviations: deviations_needed(comparisons) }
}

// Compares two scores for each of the same futures, as one of a family of comparisons. If there
// were no real difference, each future's would be as likely to be negative as positive. This is the
// paired sign-flip test, which unlike a t test isn't fooled by futures that happen to agree.
pub fn compare(first: [Int], second: [Int], family: Family) -> Difference {
  require first.size == second.size, first.size > 0
  claim is_mean_excess(result.mean, first, second)
  claim if gaps_between(first, second).size <= 20 {
    any size: Int {
      is_exact_noise(size, gaps_between(first, second), family.comparisons)
        and result.noise == F64(size) / F64(first.size)
    }
  }

  // Five futures agree by chance one time in sixteen, so a clear lead takes at least six.
  claim if result.is_clear() and first.sum() >= second.sum() {
    gaps_between(first, second).size >= 6
  }

  var total = 0, gaps = List<Gap>()
  for future, score in first {
    invariant total == first[..future].sum() - second[..future].sum() and total <= gaps.sum()
    invariant gaps == gaps_between(first[..future], second[..future])

    difference = score - second[future]
    total += difference
    if difference != 0 { gaps.push(difference.abs()) }
  }

  noise = if gaps.size <= most_futures_for_exact_test {
    F64(exact_noise(gaps, family.comparisons))
  } else {
    // The variance of the total is the sum of the squares.
    family.deviations * gaps.sum(gap => F64(gap) * F64(gap)).sqrt()
  }

  // Rounding can't lift a total that's within its noise above it.
  prove if gaps.size < 6 and total >= 0 { 0.0 <= F64(total) <= noise <= 1e19 }
  prove if gaps.size < 6 and total >= 0 {
    0.0 <= F64(total) / F64(first.size) <= noise / F64(first.size)
  }

  Difference { mean: F64(total) / F64(first.size), noise: noise / F64(first.size) }
}

// The size of one future's difference.
type Gap = Int where it > 0

// Of all the ways to add or subtract each gap from `start`, how many end further than `size`
// from 0.
spec fn ways_exceeding(gaps: [Int], start: Int, size: Int) -> Int {
  claim result >= 0
  claim if every gap in gaps { gap > 0 } {
    (result == 0) == (start.abs() + gaps.sum() <= size)
      and if start.abs() - gaps.sum() > size { result == 1 << gaps.size }
  }

  if gaps.size == 0 {
    return if start.abs() > size { 1 } else { 0 }
  }

  ways_exceeding(gaps[1..], start + gaps[0], size)
    + ways_exceeding(gaps[1..], start - gaps[0], size)
}

spec fn is_seldom_exceeded(size: Int, gaps: [Int], comparisons: Int) -> Bool {
  100 * ways_exceeding(gaps, 0, size) * comparisons <= 5 * (1 << gaps.size)
}

// Whether it's the smallest size that no more than 5% of the ways exceed, after the correction.
spec fn is_exact_noise(size: Int, gaps: [Int], comparisons: Int) -> Bool {
  size >= 0
    and is_seldom_exceeded(size, gaps, comparisons)
    and (size == 0 or not is_seldom_exceeded(size - 1, gaps, comparisons))
}

fn exact_noise(gaps: [Gap], comparisons: Int) -> Int {
  require gaps.size <= most_futures_for_exact_test, comparisons >= 1
  claim is_exact_noise(result, gaps, comparisons)
  claim if gaps.size < 6 { result == gaps.sum() }

  allowed = (1 << gaps.size) / (false_alarm_odds * comparisons)
  var low = 0, high = gaps.sum()
  while low < high {
    invariant 0 <= low <= high <= gaps.sum()
    invariant ways_exceeding(gaps, 0, high) <= allowed
    invariant low == 0 or ways_exceeding(gaps, 0, low - 1) > allowed

    middle = low + (high - low) / 2
    if count_exceeding(gaps, 0, middle, allowed + 1) > allowed {
      low = middle + 1
    } else {
      high = middle
    }
  }

  high
}

// It stops early once it has counted `enough`, and wherever the gaps that are left are too small to
// matter. So the more comparisons there are, the quicker each one is.
fn count_exceeding(gaps: [Gap], start: Int, size: Int, enough: Size) -> Size {
  claim result == min(ways_exceeding(gaps, start, size), enough)

  leeway = gaps.sum()
  if enough == 0 or start.abs() + leeway <= size { return 0 }
  if start.abs() - leeway > size { return min(1 << gaps.size, enough) }
  adding = count_exceeding(gaps[1..], start + gaps[0], size, enough)
  adding + count_exceeding(gaps[1..], start - gaps[0], size, enough - adding)
}

// How many standard deviations a difference needs, in the test's normal form.
fn deviations_needed(comparisons: Int) -> F64 {
  require comparisons >= 1

  var low = 0.0, high = 10.0
  for _ in 0..50 {
    middle = (low + high) / 2.0
    if chance_beyond(middle) * F64(comparisons) > 1.0 / F64(false_alarm_odds) {
      low = middle
    } else {
      high = middle
    }
  }

  high
}

// Both tails of the normal distribution, by Laplace's continued fraction.
fn chance_beyond(deviations: F64) -> F64 {
  var fraction = deviations
  for depth in reverse 1..200 { fraction = deviations + F64(depth) / fraction }
  2.0 * (-deviations * deviations / 2.0).exp() / math.tau.sqrt() / fraction
}
