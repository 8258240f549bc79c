import ./sketches { sketched_study, steady_rates }

const short = Plan { futures: 20, years: 5, seed: 1 }

test "the only way to an empty range ranks first, and passes that no cat can reach tie at zero" {
  study = sketched_study(["0#AAA1B#2"], [(3, 3), (0, 0)], steady_rates(5.0, 1.0))
  closures = run(study, short).closures
  expect closures.map(closure => "{closure.corridor}: {closure.rank} {closure.is_tied}")
    == ["Pass 1: 1 false", "Pass 0: 2 true", "Pass 2: 2 true"]
  expect closures[0].clearly_worse_than == ["Pass 0", "Pass 2"]

  // With the pass open, B has a pair in the last 9 of the 20 seasons.
  expect closures.map(closure => closure.extra_pairless_years.mean) == [2.25, 0.0, 0.0]
  expect closures[0].ranges.map(range => range.extra_pairless_years.mean) == [0.0, 2.25]
  expect closures.map(closure => closure.ranges[1].summary.futures_resettled) == [0, 20, 20]
}

test "a small range's pass outranks a large range's" {
  study = sketched_study(
    ["BBBBB0AAAAA1C", "BBBBB0AAAAA1C"],
    [(10, 10), (10, 10), (2, 2)],
    steady_rates(2.5, 0.85),
  )
  closures = run(study, Plan { futures: 40, years: 30, seed: 1 }).closures
  expect closures[0].corridor == "Pass 1" and not closures[0].is_tied
}

test "the seed alone decides the forecast" {
  study = sketched_study(["AA0B"], [(2, 2), (1, 1)], steady_rates(2.0, 0.8))
  expect run(study, short) == run(study, short)
  expect run(study, short).ranges != run(study, Plan { ..short, seed: 2 }).ranges
}

test "a summary tells how many futures from how many times" {
  steady = Outcome {
    account: Account { opening: 2, closing: 2 },
    standing: :breeding,
    is_empty: false,
  }

  troubled = Outcome {
    account: Account { opening: 2, deaths: 1, closing: 1 },
    standing: :remnant,
    is_empty: true,
    emptyings: 3,
    resettlements: 2,
    pairless_seasons: 12,
  }

  expect summarize([steady, steady, troubled]) == RangeSummary {
    futures_emptied: 1,
    emptyings: 3,
    futures_resettled: 1,
    resettlements: 2,
    futures_ending_pairless: 1,
    mean_pairless_years: 1.0,
    account: Account { opening: 6, deaths: 1, closing: 5 },
  }
}
