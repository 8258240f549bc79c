test "the thresholds match the normal tables" {
  expect deviations_needed(1).to_fixed(4) == "1.9600"
  expect deviations_needed(5).to_fixed(4) == "2.5758"
  expect deviations_needed(500).to_fixed(4) == "3.8906"
}

test "futures are compared one by one" {
  expect compare([103, 4], [100, 0], 2.0) == Difference { mean: 3.5, noise: 5.0 }
}

test "equal scores, a few futures or one freak future are never a clear difference" {
  expect not compare([5, 5], [5, 5], 1.96).is_clear()
  expect not compare([9, 9, 9], [0, 0, 0], 1.96).is_clear()
  expect not compare(List.filled(99, 0) + [1000], List.filled(100, 0), 1.96).is_clear()
}

test "a steady difference is clear in either direction" {
  expect compare(List.filled(10, each(-1, 1)), List.filled(10, 0), 1.96).is_clear()
}
