// A report's figures, worked out the plain way from the outcomes of its futures.
import ./noise { Difference }
import ./outcomes { Outcome }
import ./population { Account }
import ./sign_flips { plain_exact_noise }
import ./study { Study }
import ./trials { RangeSummary, Settings }
import ./world { World }

pub fn plain_futures(study: Study, lost: [Size], settings: Settings) -> List<List<Outcome>> {
  world = World.new(study, lost)
  List.filled_by(
    settings.futures,
    at => outcomes.play(world, settings.seed, at + 1, settings.years * 4),
  )
}

pub fn pairless_years(futures: [List<Outcome>], ranges: [Int]) -> List<F64> {
  futures.map(by_range => F64(ranges.sum(range => by_range[range].pairless_seasons)) / 4.0)
}

// The normal tables' thresholds, for the numbers of comparisons that these tests need.
table deviations(comparisons: Int) -> F64 {
  1    => 1.95996398
  3    => 2.39397980
  6    => 2.63825727
  9    => 2.77292129
  10   => 2.80703377
  12   => 2.86526024
  15   => 2.93519947
  18   => 2.99131612
  21   => 3.03807430
  28   => 3.12373463
  else => panic("no threshold is listed")
}

pub fn plain_difference(first: [F64], second: [F64], comparisons: Int) -> Difference {
  divisor = if comparisons == 0 { 1 } else { comparisons }
  gaps = List.filled_by(first.size, at => first[at] - second[at])
  noise = if gaps.count(gap => gap != 0.0) <= 20 {
    plain_exact_noise(gaps, divisor)
  } else {
    deviations(divisor) * gaps.sum(gap => gap * gap).sqrt() / F64(gaps.size)
  }

  Difference { mean: gaps.sum() / F64(gaps.size), noise }
}

pub fn check_difference(reported: Difference, plain: Difference) {
  expect reported.mean == plain.mean
  expect (reported.noise - plain.noise).abs() < 1e-6
}

pub fn check_summary(reported: RangeSummary, futures: [Outcome]) {
  expect reported == RangeSummary {
    futures_emptied: futures.count(one => one.emptyings != 0),
    emptyings: futures.sum(one => one.emptyings),
    futures_resettled: futures.count(one => one.resettlements != 0),
    resettlements: futures.sum(one => one.resettlements),
    futures_ending_pairless: futures.count(one => one.standing is :vacant | :remnant),
    mean_pairless_years: futures.sum(one => F64(one.pairless_seasons) / 4.0) / F64(futures.size),
    account: Account {
      opening: futures.sum(one => one.account.opening),
      births: futures.sum(one => one.account.births),
      deaths: futures.sum(one => one.account.deaths),
      arrivals: futures.sum(one => one.account.arrivals),
      departures: futures.sum(one => one.account.departures),
      closing: futures.sum(one => one.account.closing),
    },
  }
}
