// Runs the same futures with all corridors open and with each one lost, and ranks the closures.
import json { Json }
import ./noise { Difference }
import ./ranking
import ./study { Study, fewest_territories }
import ./trials {
  LaterLoss, RangeSummary, RangeTrials, Settings, extra_years_by_range, harms, in_years,
  later_losses, run_trials,
}

pub data OpenRange { name: Text, territories: Int, summary: RangeSummary }
pub data ChangedRange { name: Text, extra_pairless_years: Difference, summary: RangeSummary }

pub data Closure {
  corridor: Text,
  rank: Int,
  is_tied: Bool,
  extra_pairless_years: Difference,
  clearly_worse_than: List<Text>,
  ranges: List<ChangedRange>,
}

// The closures are in the order of their ranks.
pub data Forecast {
  settings: Settings,
  lost_later: List<LaterLoss>? = none,
  ranges: List<OpenRange>,
  closures: List<Closure>,
}

// Here the key "plan" means the run's settings, and has nothing to do with a budget's plans.
// `protect` calls the same record "settings", but this key has to stay for any script that reads
// it.
Forecast is Json { settings as "plan" }

// Whether the futures with one of the named corridors lost can be told from those with the other.
spec fn futures_separate(study: Study, settings: Settings, one_name: Str, other_name: Str) -> Bool {
  opaque
  corridors = study.assumptions.corridors
  any one in 0..corridors.size {
    any other in 0..corridors.size {
      corridors[one].name == one_name
        and corridors[other].name == other_name
        and ranking.can_separate(
          harms(run_trials(study, [one], settings), settings),
          harms(run_trials(study, [other], settings), settings),
          harms(run_trials(study, [], settings), settings),
          corridors.size + 1,
        )
    }
  }
}

// It may use no clock or outside randomness, so the study and the settings alone decide the result.
pub fn run(study: Study, settings: Settings) -> Forecast uses nothing {
  // Every range's totals reconcile, with all corridors open and with each one lost.
  claim result.ranges.size == study.assumptions.ranges.size
  claim every range in result.ranges { range.summary.account.reconciles() }
  claim every closure in result.closures {
    closure.ranges.size == result.ranges.size
      and every range in closure.ranges { range.summary.account.reconciles() }
  }

  // Corridors whose futures can't be separated are reported as tied.
  claim result.closures.size == study.assumptions.corridors.size
  claim every below, lower in result.closures {
    every above in 0..below {
      upper = result.closures[above]
      (upper.rank == lower.rank and upper.is_tied and lower.is_tied)
        or futures_separate(study, settings, upper.corridor, lower.corridor)
    }
  }

  corridors = study.assumptions.corridors
  open = run_trials(study, [], settings)
  losses = List.filled_by(corridors.size, corridor => run_trials(study, [corridor], settings))
  scores = losses.map(by_range => harms(by_range, settings))
  ranked = ranking.rank(harms(open, settings), scores, corridors.size + 1)

  // These steps carry the ranking's ties from the corridors' positions over to their names.
  prove every one in 0..corridors.size {
    every other in 0..corridors.size {
      if ranking.can_separate(
        scores[one],
        scores[other],
        harms(open, settings),
        corridors.size + 1,
      ) {
        futures_separate(study, settings, corridors[one].name, corridors[other].name)
      }
    }
  }

  prove every below, lower in ranked {
    every above in 0..below {
      upper = ranked[above]
      upper.rank == lower.rank
        or futures_separate(
          study,
          settings,
          corridors[upper.choice].name,
          corridors[lower.choice].name,
        )
    }
  }

  ranges = List.filled_by(open.size, range => OpenRange {
    name: open[range].name,
    territories: fewest_territories(study.layouts, range),
    summary: open[range].summary,
  })

  closures = ranked.map(entry => Closure {
    corridor: corridors[entry.choice].name,
    rank: entry.rank,
    is_tied: entry.is_tied,
    extra_pairless_years: in_years(entry.effect),
    clearly_worse_than: entry.ahead_of.map(other => corridors[other].name),
    ranges: changes(open, losses[entry.choice], corridors.size),
  })

  Forecast { settings, lost_later: later_losses(corridors), ranges, closures }
}

fn changes(
  open: [RangeTrials],
  with_loss: [RangeTrials],
  corridor_count: Int,
) -> List<ChangedRange> {
  extra = extra_years_by_range(with_loss, open, corridor_count)
  List.filled_by(with_loss.size, at => ChangedRange {
    name: with_loss[at].name,
    extra_pairless_years: extra[at],
    summary: with_loss[at].summary,
  })
}
