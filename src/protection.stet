// Runs the same futures under every plan that a budget allows, and ranks the plans.
import json { Json }
import ./assumptions { Corridor, Cost }
import ./forecast { RangeSummary, RangeTrials, Settings, harms, in_years, run_trials }
import ./noise { Difference, Family }
import ./plans { Plan }
import ./ranking
import ./study { Study }

// Here and below, the years that are saved are the empty plan's pairless years less this plan's.
pub data ProtectedRange { name: Text, saved_years: Difference, summary: RangeSummary }

pub data RankedPlan {
  corridors: List<Text>,
  cost: Int,
  rank: Int,
  is_tied: Bool,
  is_beaten: Bool,
  saved_years: Difference,
  ranges: List<ProtectedRange>,
}

// The plans are in the order of their ranks.
pub data Protection is Json {
  settings: Settings,
  budget: Cost,
  safe: List<Text>,
  plans: List<RankedPlan>,
  saved_years_with_all_open: Difference,
  in_every_unbeaten_plan: List<Text>,
}

pub fn run(study: Study, budget: Cost, settings: Settings) -> Protection uses nothing {
  corridors = study.assumptions.corridors
  allowed = plans.within(budget, corridors)
  trials = allowed.map(plan => run_trials(study, plan.closed(corridors), settings))
  scores = trials.map(ranges => score(ranges, settings))

  // The empty plan is the first, and plans that save the same keep their order.
  ranked = ranking.rank(scores[0], scores, allowed.size)
  ranked_plans = ranked.map(entry => RankedPlan {
    corridors: names(allowed[entry.choice], corridors),
    cost: allowed[entry.choice].cost,
    rank: entry.rank,
    is_tied: ranked.count(other => other.rank == entry.rank) > 1,
    is_beaten: entry.is_beaten,
    saved_years: in_years(entry.effect),
    ranges: changes(trials[0], trials[entry.choice], allowed.size),
  })

  all_open = score(run_trials(study, [], settings), settings)
  saved_with_all_open = noise.compare(all_open, scores[0], ranking.pairs_among(allowed.size))
  Protection {
    settings,
    budget,
    safe: corridors.filter(corridor => corridor.safe).map(corridor => corridor.name),
    saved_years_with_all_open: in_years(saved_with_all_open),
    in_every_unbeaten_plan: corridors
      .map(corridor => corridor.name)
      .filter(name => ranked_plans.all(plan => plan.is_beaten or plan.corridors.has(name))),
    plans: ranked_plans,
  }
}

fn names(plan: Plan, corridors: [Corridor]) -> List<Text> {
  plan.protected.map(at => corridors[at].name)
}

// The ranking puts high scores first, and a good plan is one with little harm.
fn score(ranges: [RangeTrials], settings: Settings) -> List<Int> {
  harms(ranges, settings).map(harm => -harm)
}

fn changes(
  unprotected: [RangeTrials],
  protected: [RangeTrials],
  plan_count: Int,
) -> List<ProtectedRange> {
  family = Family(max((plan_count - 1) * protected.size, 1))
  List.filled_by(protected.size, range => {
    (before, after) = (unprotected[range], protected[range])
    saved = noise.compare(before.pairless_seasons, after.pairless_seasons, family)
    ProtectedRange { name: after.name, saved_years: in_years(saved), summary: after.summary }
  })
}
