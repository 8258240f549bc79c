import random
import ./sign_flips { plain_exact_noise }

test "the thresholds match the normal tables" {
  expect deviations_needed(1).to_fixed(4) == "1.9600"
  expect deviations_needed(5).to_fixed(4) == "2.5758"
  expect deviations_needed(500).to_fixed(4) == "3.8906"
}

test "futures are compared one by one" {
  expect compare([103, 4], [100, 0], Family(1)) == Difference { mean: 3.5, noise: 3.5 }
}

test "equal scores, a few futures or one freak future are never a clear difference" {
  expect not compare([5, 5], [5, 5], Family(1)).is_clear()
  expect not compare([9, 9, 9], [0, 0, 0], Family(1)).is_clear()
  expect not compare(List.filled(99, 0) + [1000], List.filled(100, 0), Family(1)).is_clear()
}

test "a steady difference is clear in either direction" {
  expect compare(List.filled(10, each(-1, 1)), List.filled(10, 0), Family(1)).is_clear()
}

// In 100 futures, the first `differing` are one higher.
fn steady_noise(differing: Size) -> F64 {
  compare(
    List.filled(differing, 1) + List.filled(100 - differing, 0),
    List.filled(100, 0),
    Family(1),
  ).noise
}

test "the test is exact when 20 futures differ, and takes its normal form when 21 do" {
  expect steady_noise(20) == 0.08
  expect (steady_noise(21) - 1.959964 * 21.0.sqrt() / 100.0).abs() < 1e-6
}

test "the exact test's noise is the one that listing every way of signing gives" (seed: u64) {
  var rng = random.new(seed)
  largest = each(1, 4, 200, 4_000_000_000)
  gaps = List.filled_by(rng.between(1, 14), _ => rng.between(-largest, largest))
  base = gaps.map(_ => rng.below(200))
  scores = List.filled_by(gaps.size, at => base[at] + gaps[at])
  comparisons = rng.between(1, 12)
  expect compare(scores, base, Family(comparisons)).noise
    == plain_exact_noise(gaps.map(gap => F64(gap)), comparisons)
}

test "so it is when as many as 20 futures differ" {
  var rng = random.new(1)
  gaps = List.filled_by(20, _ => rng.between(1, 200))
  comparisons = each(15, 13_203, 32_640)
  expect compare(gaps, List.filled(20, 0), Family(comparisons)).noise
    == plain_exact_noise(gaps.map(gap => F64(gap)), comparisons)
}
