// Runs the same futures with all corridors open and with each one closed, and sums them up.
import json { Json }
import parallel
import ./assumptions { Corridor, Year }
import ./cats { seasons_per_year }
import ./future { World }
import ./noise { Difference, Family }
import ./outcomes { Outcome }
import ./population { Account }
import ./ranking
import ./study { Study, fewest_territories }

// The bound only keeps the arithmetic in range. No run that long would finish.
pub type Count = Int where 1 <= it <= 1_000_000_000

pub data Settings { futures: Count, years: Count, seed: Int }

// The counts and the account are totals over all futures.
pub data RangeSummary {
  futures_emptied: Int,
  emptyings: Int,
  futures_resettled: Int,
  resettlements: Int,
  futures_ending_pairless: Int,
  mean_pairless_years: F64,
  account: Account,
}

pub data OpenRange { name: Text, territories: Int, summary: RangeSummary }
pub data ChangedRange { name: Text, extra_pairless_years: Difference, summary: RangeSummary }

pub data Closure {
  corridor: Text,
  rank: Int,
  is_tied: Bool,
  extra_pairless_years: Difference,
  clearly_worse_than: List<Text>,
  ranges: List<ChangedRange>,
}

pub data LaterLoss { corridor: Text, year: Year }

// The closures are in the order of their ranks.
pub data Forecast {
  settings: Settings,
  lost_later: List<LaterLoss>? = none,
  ranges: List<OpenRange>,
  closures: List<Closure>,
}

Forecast is Json { settings as "plan" }

// Whether the futures with one of the named corridors closed can be told from those with the other.
spec fn futures_separate(study: Study, settings: Settings, one_name: Str, other_name: Str) -> Bool {
  opaque
  corridors = study.assumptions.corridors
  any one in 0..corridors.size {
    any other in 0..corridors.size {
      corridors[one].name == one_name
        and corridors[other].name == other_name
        and ranking.can_separate(
          harms(run_trials(study, [one], settings), settings),
          harms(run_trials(study, [other], settings), settings),
          harms(run_trials(study, [], settings), settings),
          corridors.size + 1,
        )
    }
  }
}

// It may use no clock or outside randomness, so the study and the settings alone decide the result.
pub fn run(study: Study, settings: Settings) -> Forecast uses nothing {
  // Every range's totals reconcile, with all corridors open and with each one closed.
  claim result.ranges.size == study.assumptions.ranges.size
  claim every range in result.ranges { range.summary.account.reconciles() }
  claim every closure in result.closures {
    closure.ranges.size == result.ranges.size
      and every range in closure.ranges { range.summary.account.reconciles() }
  }

  // Corridors whose futures can't be separated are reported as tied.
  claim result.closures.size == study.assumptions.corridors.size
  claim every below, lower in result.closures {
    every above in 0..below {
      upper = result.closures[above]
      (upper.rank == lower.rank and upper.is_tied and lower.is_tied)
        or futures_separate(study, settings, upper.corridor, lower.corridor)
    }
  }

  corridors = study.assumptions.corridors
  open = run_trials(study, [], settings)
  closed = List.filled_by(corridors.size, corridor => run_trials(study, [corridor], settings))
  scores = closed.map(trials => harms(trials, settings))
  ranked = ranking.rank(harms(open, settings), scores, corridors.size + 1)

  // These steps carry the ranking's ties from the corridors' positions over to their names.
  prove every one in 0..corridors.size {
    every other in 0..corridors.size {
      if ranking.can_separate(
        scores[one],
        scores[other],
        harms(open, settings),
        corridors.size + 1,
      ) {
        futures_separate(study, settings, corridors[one].name, corridors[other].name)
      }
    }
  }

  prove every below, lower in ranked {
    every above in 0..below {
      upper = ranked[above]
      upper.rank == lower.rank
        or futures_separate(
          study,
          settings,
          corridors[upper.choice].name,
          corridors[lower.choice].name,
        )
    }
  }

  ranges = List.filled_by(open.size, range => OpenRange {
    name: open[range].name,
    territories: fewest_territories(study.layouts, range),
    summary: open[range].summary,
  })

  closures = ranked.map(entry => Closure {
    corridor: corridors[entry.choice].name,
    rank: entry.rank,
    is_tied: ranked.count(other => other.rank == entry.rank) > 1,
    extra_pairless_years: in_years(entry.effect),
    clearly_worse_than: entry.ahead_of.map(other => corridors[other].name),
    ranges: changes(open, closed[entry.choice], corridors.size),
  })

  Forecast { settings, lost_later: later_losses(corridors), ranges, closures }
}

// Returns none rather than an empty list, which keeps the key out of the JSON.
pub fn later_losses(corridors: [Corridor]) -> List<LaterLoss>? {
  losses = corridors
    .filter(corridor => corridor.lost_in_year > 1)
    .map(corridor => LaterLoss { corridor: corridor.name, year: corridor.lost_in_year })
  if losses.is_empty() { none } else { losses }
}

// One range in every future.
pub data RangeTrials { name: Text, summary: RangeSummary, pairless_seasons: List<Int> }

pub fn run_trials(study: Study, closed: [Size], settings: Settings) -> List<RangeTrials> {
  claim result.size == study.assumptions.ranges.size
  claim every range in result { range.summary.account.reconciles() }

  world = World.new(study, closed, settings.years)
  futures = parallel.filled_by(settings.futures, at => {
    outcomes.play(world, settings.seed, at + 1, settings.years * seasons_per_year)
  })

  List.filled_by(study.assumptions.ranges.size, range => {
    of_range = futures.map(by_range => by_range[range])
    RangeTrials {
      name: study.assumptions.ranges[range].name,
      summary: summarize(of_range),
      pairless_seasons: of_range.map(outcome => outcome.pairless_seasons),
    }
  })
}

fn summarize(futures: [Outcome]) -> RangeSummary {
  claim result.account.is_total_of(futures.map(outcome => outcome.account))
  claim if every outcome in futures { outcome.account.reconciles() } { result.account.reconciles() }

  var account = Account {}
  for outcome in futures { account = account.plus(outcome.account) }

  pairless_seasons = futures.sum(outcome => outcome.pairless_seasons)
  RangeSummary {
    futures_emptied: futures.count(outcome => outcome.emptyings > 0),
    emptyings: futures.sum(outcome => outcome.emptyings),
    futures_resettled: futures.count(outcome => outcome.resettlements > 0),
    resettlements: futures.sum(outcome => outcome.resettlements),
    futures_ending_pairless: futures.count(outcome => outcome.standing != :breeding),
    mean_pairless_years: F64(pairless_seasons) / F64(futures.size * seasons_per_year),
    account,
  }
}

// A future's harm is the time that its ranges spend without a breeding pair. Each range counts the
// same whatever its size, so the small ones, which lose their pairs, decide the ranking.
pub fn harms(ranges: [RangeTrials], settings: Settings) -> List<Int> {
  List.filled_by(settings.futures, at => ranges.sum(range => range.pairless_seasons[at]))
}

fn changes(open: [RangeTrials], closed: [RangeTrials], corridor_count: Int) -> List<ChangedRange> {
  family = Family(corridor_count * open.size)
  List.filled_by(open.size, range => {
    extra = noise.compare(closed[range].pairless_seasons, open[range].pairless_seasons, family)
    ChangedRange {
      name: open[range].name,
      extra_pairless_years: in_years(extra),
      summary: closed[range].summary,
    }
  })
}

pub fn in_years(seasons: Difference) -> Difference {
  Difference {
    mean: seasons.mean / F64(seasons_per_year),
    noise: seasons.noise / F64(seasons_per_year),
  }
}
