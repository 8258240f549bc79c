// Runs the same futures under every plan that a budget allows, and ranks the plans.
import json { Json }
import ./assumptions { Corridor, Cost }
import ./noise { Difference }
import ./plans { Plan }
import ./ranking
import ./study { Study }
import ./trials {
  LaterLoss, RangeSummary, RangeTrials, Settings, extra_years_by_range, harms, in_years,
  later_losses, run_trials,
}

// Here and below, the years that are saved are the empty plan's pairless years less this plan's.
pub data ProtectedRange { name: Text, saved_years: Difference, summary: RangeSummary }

pub data RankedPlan {
  corridors: List<Text>,
  cost: Int,
  rank: Int,
  is_tied: Bool,
  is_beaten: Bool,
  saved_years: Difference,
  ranges: List<ProtectedRange>,
}

// The plans are in the order of their ranks.
pub data Protection is Json {
  settings: Settings,
  budget: Cost,
  safe: List<Text>,
  lost_later: List<LaterLoss>? = none,
  plans: List<RankedPlan>,
  saved_years_with_all_open: Difference,
  in_every_unbeaten_plan: List<Text>,
}

spec fn reports(listed: RankedPlan, plan: Plan, study: Study) -> Bool {
  listed.cost == plan.cost and is_named(plan, listed.corridors, study.assumptions.corridors)
}

spec fn is_named(plan: Plan, given: [Text], corridors: [Corridor]) -> Bool {
  given.size == plan.protected.size and every at, position in plan.protected {
    position < corridors.size and given[at] == corridors[position].name
  }
}

// Whether the futures under one of the listed plans can be told from those under the other.
spec fn futures_separate(
  study: Study,
  settings: Settings,
  allowed: [Plan],
  upper: RankedPlan,
  lower: RankedPlan,
) -> Bool {
  opaque
  any one in allowed {
    any other in allowed {
      reports(upper, one, study)
        and reports(lower, other, study)
        and ranking.can_separate(
          score(play(study, one, settings), settings),
          score(play(study, other, settings), settings),
          score(play(study, allowed[0], settings), settings),
          allowed.size,
        )
    }
  }
}

// It may use no clock or outside randomness, so its arguments alone decide the result.
pub fn run(study: Study, budget: Cost, settings: Settings) -> Protection uses nothing {
  // The report has each of the budget's plans, and no more.
  claim if succeeds {
    allowed = plans.within(budget, study.assumptions.corridors)
    result.plans.size == allowed.size
      and (every plan in allowed {
        any listed in result.plans { reports(listed, plan, study) }
      })
      and every listed in result.plans {
        any plan in allowed { reports(listed, plan, study) }
      }
  }

  // Nobody is told to spend more than they have.
  claim if succeeds {
    every plan in result.plans { plan.cost <= budget }
  }

  // Every range's totals reconcile, under every plan.
  claim if succeeds {
    every plan in result.plans {
      plan.ranges.size == study.assumptions.ranges.size
        and every range in plan.ranges { range.summary.account.reconciles() }
    }
  }

  // Plans whose futures can't be separated are reported as tied.
  claim if succeeds {
    allowed = plans.within(budget, study.assumptions.corridors)
    every below, lower in result.plans {
      every above in 0..below {
        upper = result.plans[above]
        (upper.rank == lower.rank and upper.is_tied and lower.is_tied)
          or futures_separate(study, settings, allowed, upper, lower)
      }
    }
  }

  // Nor does one of them beat the other.
  claim if succeeds {
    allowed = plans.within(budget, study.assumptions.corridors)
    every below, lower in result.plans {
      if lower.is_beaten {
        any above in 0..below {
          futures_separate(study, settings, allowed, result.plans[above], lower)
        }
      }
    }
  }

  corridors = study.assumptions.corridors
  allowed = plans.within(budget, corridors)
  played = allowed.map(plan => play(study, plan, settings))
  scores = played.map(ranges => score(ranges, settings))

  // The empty plan is the first, and plans that save the same keep their order.
  ranked = ranking.rank(scores[0], scores, allowed.size)
  ranked_plans = ranked.map(entry => RankedPlan {
    corridors: names(allowed[entry.choice], corridors),
    cost: allowed[entry.choice].cost,
    rank: entry.rank,
    is_tied: entry.is_tied,
    is_beaten: entry.is_beaten,
    saved_years: in_years(entry.effect),
    ranges: changes(played[0], played[entry.choice], allowed.size),
  })

  // These steps carry the ranking's ties from the plans' positions over to their names.
  prove every at, listed in ranked_plans { reports(listed, allowed[ranked[at].choice], study) }
  prove every below, lower in ranked {
    every above in 0..below {
      if ranking.can_separate(
        scores[ranked[above].choice],
        scores[lower.choice],
        scores[0],
        allowed.size,
      ) {
        futures_separate(study, settings, allowed, ranked_plans[above], ranked_plans[below])
      }
    }
  }

  all_open = score(run_trials(study, [], settings), settings)
  saved_with_all_open = noise.compare(all_open, scores[0], ranking.pairs_among(allowed.size))
  Protection {
    settings,
    budget,
    safe: corridors.filter(corridor => corridor.safe).map(corridor => corridor.name),
    lost_later: later_losses(corridors.filter(corridor => not corridor.safe)),
    saved_years_with_all_open: in_years(saved_with_all_open),
    in_every_unbeaten_plan: corridors
      .map(corridor => corridor.name)
      .filter(name => ranked_plans.all(plan => plan.is_beaten or plan.corridors.has(name))),
    plans: ranked_plans,
  }
}

fn play(study: Study, plan: Plan, settings: Settings) -> List<RangeTrials> {
  run_trials(study, plan.lost(study.assumptions.corridors), settings)
}

fn names(plan: Plan, corridors: [Corridor]) -> List<Text> {
  plan.protected.map(at => corridors[at].name)
}

// The ranking puts high scores first, and a good plan is one with little harm.
fn score(ranges: [RangeTrials], settings: Settings) -> List<Int> {
  harms(ranges, settings).map(harm => -harm)
}

fn changes(
  unprotected: [RangeTrials],
  protected: [RangeTrials],
  plan_count: Int,
) -> List<ProtectedRange> {
  saved = extra_years_by_range(unprotected, protected, plan_count - 1)
  List.filled_by(protected.size, at => ProtectedRange {
    name: protected[at].name,
    saved_years: saved[at],
    summary: protected[at].summary,
  })
}
