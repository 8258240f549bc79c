import random
import ./assumptions { Year }
import ./forecast
import ./outcomes { Outcome }
import ./reckoning {
  check_difference, check_summary, pairless_years, plain_difference, plain_futures,
}
import ./sketches { lost_in, sketched_study, steady_rates }

// Two passes stand in for each other between A and B, and one leads on to C.
fn lively_study(rows: [Str] = ["B0AAA##", "##AAA2C", "B1AAA##"]) -> Study {
  sketched_study(rows, [(3, 2), (0, 1), (1, 1)], steady_rates(4.0, 0.8))
}

test "a plan that loses one corridor plays the futures that rank closes it in" {
  study = lost_in(lively_study(), each([1, 1, 1], [5, 1, 3]))
  settings = Settings { futures: 16, years: 8, seed: 3 }
  found = run(study, 3, settings).plans
  ranked = forecast.run(study, settings)
  for closure in ranked.closures {
    plan = found.first_where(plan => plan.cost == 2 and not plan.corridors.has(closure.corridor))
      else panic("a plan is missing")
    expect plan.ranges.map(range => range.summary) == closure.ranges.map(range => range.summary)
  }

  whole = found.first_where(plan => plan.cost == 3) else panic("a plan is missing")
  expect whole.ranges.map(range => range.summary) == ranked.ranges.map(range => range.summary)
}

test "the order of the study's corridors, and their costs, change no plan's figures" {
  settings = Settings { futures: 16, years: 8, seed: 3 }
  years: List<Year> = each([1, 1, 1], [5, 2, 3])
  var reversed = lost_in(lively_study(["B2AAA##", "##AAA0C", "B1AAA##"]), years)
  reversed.assumptions.corridors.reverse()
  for at, edit corridor in reversed.assumptions.corridors { corridor.cost = 10 * at }

  others = run(reversed, 30, settings).plans
  for plan in run(lost_in(lively_study(), years), 3, settings).plans {
    other = others.first_where(other => other.corridors.reversed() == plan.corridors)
      else panic("a plan is missing")
    expect other == RankedPlan { ..plan, corridors: other.corridors, cost: other.cost }
  }
}

// What follows works out the report the plain way, by the rules in README.md.

fn futures_under(study: Study, kept: [Text], settings: Settings) -> List<List<Outcome>> {
  var lost = List<Size>()
  for at, corridor in study.assumptions.corridors {
    if not corridor.safe and not kept.has(corridor.name) { lost.push(at) }
  }

  plain_futures(study, lost, settings)
}

fn check_every_figure(study: Study, budget: Cost, settings: Settings) {
  found = run(study, budget, settings)
  corridors = study.assumptions.corridors
  allowed =
    plans.within(budget, corridors).map(plan => (plan.protected.map(at => "Pass {at}"), plan.cost))
  listed = found.plans.map(plan => (plan.corridors, plan.cost))
  expect listed.sorted() == allowed.sorted()
  expect found.safe == corridors.filter_map(one => if one.safe { "{one.name}" } else { none })

  count = allowed.size
  (for_plans, for_ranges) = (count * (count - 1) / 2, 3 * (count - 1))
  unprotected = futures_under(study, [], settings)
  baseline = pairless_years(unprotected, [0, 1, 2])
  all_open = pairless_years(plain_futures(study, [], settings), [0, 1, 2])
  check_difference(found.saved_years_with_all_open, plain_difference(baseline, all_open, for_plans))

  var years = List<List<F64>>()
  for plan in found.plans {
    futures = futures_under(study, plan.corridors, settings)
    years.push(pairless_years(futures, [0, 1, 2]))
    expect plan.ranges.map(range => range.name) == ["A", "B", "C"]
    for at, range in plan.ranges {
      check_summary(range.summary, futures.map(by_range => by_range[at]))
      (before, after) = (pairless_years(unprotected, [at]), pairless_years(futures, [at]))
      check_difference(range.saved_years, plain_difference(before, after, for_ranges))
    }
  }

  saved = years.map(own => plain_difference(baseline, own, for_plans))
  for at, plan in found.plans { check_difference(plan.saved_years, saved[at]) }
  expect List.filled_by(count, at => (-saved[at].mean, allowed.find(listed[at]) else 0)).is_sorted()

  is_apart = List.filled_by(count, one => List.filled_by(count, other => {
    (saved[one].is_clear() or saved[other].is_clear())
      and plain_difference(years[one], years[other], for_plans).is_clear()
  }))

  var rank = 1
  for at, plan in found.plans {
    if is_apart[..at].all(row => row[at..].all(apart => apart)) { rank = at + 1 }
    expect plan.rank == rank
    expect plan.is_tied == (found.plans.count(other => other.rank == rank) > 1)
    expect plan.is_beaten
      == List
        .filled_by(count, other => saved[other].mean > saved[at].mean and is_apart[other][at])
        .has(true)
  }

  var common = corridors.map(corridor => "{corridor.name}")
  for plan in found.plans {
    if not plan.is_beaten { common.retain(name => plan.corridors.has(name)) }
  }

  expect found.in_every_unbeaten_plan == common
}

test "every figure matches a plain reckoning, whatever the costs, years and budget" (seed: Int) {
  var rng = random.new(seed), study = lively_study()
  for edit corridor in study.assumptions.corridors {
    corridor.cost = rng.below(4)
    corridor.safe = rng.chance(0.2)
    if rng.chance(0.5) { corridor.lost_in_year = rng.between(2, 7) }
  }

  check_every_figure(study, rng.below(7), Settings { futures: 12, years: 6, seed })
}

test "so it does when more than 20 futures differ" {
  check_every_figure(lively_study(), each(0..4), Settings { futures: 120, years: 8, seed: 1 })
}
