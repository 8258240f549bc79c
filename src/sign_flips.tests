// The exact noise test, worked out the plain way.

// Takes each future's difference, and lists the size of the total for every way of signing them.
pub fn plain_exact_noise(differences: [F64], comparisons: Int) -> F64 {
  var totals: List<F64> = [0.0]
  for difference in differences.filter(difference => difference != 0.0) {
    totals = totals.map(total => total + difference) + totals.map(total => total - difference)
  }

  sizes = totals.map(total => total.abs()).sorted_by(size => size)
  noise = sizes.first_where(size => {
    exceeding = sizes.size - sizes.partition_point(other => other <= size)
    F64(exceeding) / F64(sizes.size) <= 0.05 / F64(comparisons)
  }) else panic("nothing exceeds the largest size")

  noise / F64(differences.size)
}
