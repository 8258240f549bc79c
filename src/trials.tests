test "a summary tells how many futures from how many times" {
  steady = Outcome {
    account: Account { opening: 2, closing: 2 },
    standing: :breeding,
    is_empty: false,
  }

  troubled = Outcome {
    account: Account { opening: 2, deaths: 1, closing: 1 },
    standing: :remnant,
    is_empty: true,
    emptyings: 3,
    resettlements: 2,
    pairless_seasons: 12,
  }

  expect summarize([steady, steady, troubled]) == RangeSummary {
    futures_emptied: 1,
    emptyings: 3,
    futures_resettled: 1,
    resettlements: 2,
    futures_ending_pairless: 1,
    mean_pairless_years: 1.0,
    account: Account { opening: 6, deaths: 1, closing: 5 },
  }
}
