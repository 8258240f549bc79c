test "a year is four seasons, from spring" {
  expect [0, 1, 2, 3, 4, 199].map(now => "{year_of(now)} {season_of(now).name}")
    == ["1 spring", "1 summer", "1 autumn", "1 winter", "2 spring", "50 winter"]
}

test "a cat's luck differs for every season and occasion" (cat: Cat) {
  var draws = Set<u64>()
  for now in 0..8 {
    for occasion in Occasion.all {
      var luck = cat.luck(occasion, now)
      draws.add(luck.next())
    }
  }

  expect draws.size == 8 * Occasion.all.size
}
