// What `rank` and `protect` have in common: playing many futures with the same corridors lost, and
// summing them up for each range.
import parallel
import ./assumptions { Corridor, Year }
import ./cats { seasons_per_year }
import ./noise { Difference, Family }
import ./outcomes { Outcome }
import ./population { Account }
import ./study { Study }
import ./world { World }

// The bound only keeps the arithmetic in range. No run that long would finish.
pub type Count = Int where 1 <= it <= 1_000_000_000

pub data Settings { futures: Count, years: Count, seed: Int }

// The counts and the account are totals over all futures.
pub data RangeSummary {
  futures_emptied: Int,
  emptyings: Int,
  futures_resettled: Int,
  resettlements: Int,
  futures_ending_pairless: Int,
  mean_pairless_years: F64,
  account: Account,
}

// One range in every future.
pub data RangeTrials { name: Text, summary: RangeSummary, pairless_seasons: List<Int> }

pub fn run_trials(study: Study, lost: [Size], settings: Settings) -> List<RangeTrials> {
  claim result.size == study.assumptions.ranges.size
  claim every range in result { range.summary.account.reconciles() }

  world = World.new(study, lost, settings.years)
  futures = parallel.filled_by(settings.futures, at => {
    outcomes.play(world, settings.seed, at + 1, settings.years * seasons_per_year)
  })

  List.filled_by(study.assumptions.ranges.size, range => {
    of_range = futures.map(by_range => by_range[range])
    RangeTrials {
      name: study.assumptions.ranges[range].name,
      summary: summarize(of_range),
      pairless_seasons: of_range.map(outcome => outcome.pairless_seasons),
    }
  })
}

fn summarize(futures: [Outcome]) -> RangeSummary {
  claim result.account.is_total_of(futures.map(outcome => outcome.account))
  claim if every outcome in futures { outcome.account.reconciles() } { result.account.reconciles() }

  var account = Account {}
  for outcome in futures { account = account.plus(outcome.account) }

  pairless_seasons = futures.sum(outcome => outcome.pairless_seasons)
  RangeSummary {
    futures_emptied: futures.count(outcome => outcome.emptyings > 0),
    emptyings: futures.sum(outcome => outcome.emptyings),
    futures_resettled: futures.count(outcome => outcome.resettlements > 0),
    resettlements: futures.sum(outcome => outcome.resettlements),
    futures_ending_pairless: futures.count(outcome => outcome.standing != :breeding),
    mean_pairless_years: F64(pairless_seasons) / F64(futures.size * seasons_per_year),
    account,
  }
}

// A future's harm is the time that its ranges spend without a breeding pair. Each range counts the
// same whatever its size, so the small ones, which lose their pairs, decide the ranking.
pub fn harms(ranges: [RangeTrials], settings: Settings) -> List<Int> {
  List.filled_by(settings.futures, at => ranges.sum(range => range.pairless_seasons[at]))
}

// For each range, how many more pairless years it has in `first` than in `second`. One of those is
// the baseline, which each range is compared with under this many `alternatives` in all.
pub fn extra_years_by_range(
  first: [RangeTrials],
  second: [RangeTrials],
  alternatives: Int,
) -> List<Difference> {
  family = Family(max(alternatives * first.size, 1))
  List.filled_by(first.size, range => {
    in_years(noise.compare(first[range].pairless_seasons, second[range].pairless_seasons, family))
  })
}

pub fn in_years(seasons: Difference) -> Difference {
  Difference {
    mean: seasons.mean / F64(seasons_per_year),
    noise: seasons.noise / F64(seasons_per_year),
  }
}

pub data LaterLoss { corridor: Text, year: Year }

// Returns none rather than an empty list, which keeps the key out of the JSON.
pub fn later_losses(corridors: [Corridor]) -> List<LaterLoss>? {
  losses = corridors
    .filter(corridor => corridor.lost_in_year > 1)
    .map(corridor => LaterLoss { corridor: corridor.name, year: corridor.lost_in_year })
  if losses.is_empty() { none } else { losses }
}
