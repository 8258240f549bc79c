import random
import ./assumptions { Movement, TerritoryNeeds }
import ./reckoning {
  check_difference, check_summary, pairless_years, plain_difference, plain_futures,
}
import ./sketches { childless, moved, sketch, sketched_study, steady_rates, study_on }
import ./trials { Count }

const short = Settings { futures: 20, years: 5, seed: 1 }

test "the only way to an empty range ranks first, and passes that no cat can reach tie at zero" {
  study = sketched_study(["0#AAA1B#2"], [(3, 3), (0, 0)], steady_rates(5.0, 1.0))
  closures = run(study, short).closures
  expect closures.map(closure => "{closure.corridor}: {closure.rank} {closure.is_tied}")
    == ["Pass 1: 1 false", "Pass 0: 2 true", "Pass 2: 2 true"]
  expect closures[0].clearly_worse_than == ["Pass 0", "Pass 2"]

  // With the pass open, B has a pair in the last 9 of the 20 seasons.
  expect closures.map(closure => closure.extra_pairless_years.mean) == [2.25, 0.0, 0.0]
  expect closures[0].ranges.map(range => range.extra_pairless_years.mean) == [0.0, 2.25]
  expect closures.map(closure => closure.ranges[1].summary.futures_resettled) == [0, 20, 20]
}

test "a small range's pass outranks a large range's" {
  study = sketched_study(
    ["BBBBB0AAAAA1C", "BBBBB0AAAAA1C"],
    [(10, 10), (10, 10), (2, 2)],
    steady_rates(2.5, 0.85),
  )
  closures = run(study, Settings { futures: 40, years: 30, seed: 1 }).closures
  expect closures[0].corridor == "Pass 1" and not closures[0].is_tied
}

// A's female has a mate just while Pass 0 is open, so closing it costs a year in every future.
fn lone_pair(row: Str, futures: Count) -> List<Closure> {
  study = sketched_study([row], [(1, 0), (0, 1)], childless)
  run(study, Settings { futures, years: 1, seed: 1 }).closures
}

test "four futures that agree are within noise, and twenty are clear of it" {
  (futures, noise) = each((4, 1.0), (20, 0.4))
  closure = lone_pair("A0B", futures)[0]
  expect closure.extra_pairless_years == Difference { mean: 1.0, noise }
  expect closure.ranges[0].extra_pairless_years.is_clear() == (futures == 20)
}

test "six futures that agree don't rank two corridors apart" {
  closures = lone_pair("A0B1", 6)
  expect closures.map(closure => closure.extra_pairless_years)
    == [Difference { mean: 1.0, noise: 1.0 }, Difference { mean: 0.0, noise: 0.0 }]
  expect closures.all(closure => closure.rank == 1 and closure.is_tied)
  expect closures.all(
    closure => closure.ranges.all(range => not range.extra_pairless_years.is_clear())
  )
}

// B is one male's territory, with drawn prey. A female lives beyond the pass on either side, and
// the map is the same from the east as from the west.
fn mirrored_study(edit rng: random.Rng, right_angles: Int) -> Study {
  (width, height) = (rng.between(1, 6), rng.between(1, 4))
  middle = "B".repeat(width)
  var rows = List.filled(height, "##{middle}##")
  rows[rng.below(height)] = "A0{middle}1C"

  var land = sketch(rows.map(row => row[..])), prey = 0.0
  columns = width + 4
  drawn = List.filled_by(land.cells.size, _ => F64(rng.between(1, 2)))
  for cell, edit ground in land.cells {
    column = cell % columns
    is_in_middle = ground.place == 1
    ground.prey_per_km2 = if is_in_middle {
      drawn[cell - column + min(column, columns - 1 - column)]
    } else {
      100.0
    }

    if is_in_middle { prey += 100.0 * ground.prey_per_km2 }
  }

  study_on(
    moved(land, false, right_angles).land,
    [(1, 0), (0, 1), (1, 0)],
    childless,
    Movement { mate_reach_km: 10.0 * F64(rng.between(2, width + 2)) },
    TerritoryNeeds { prey, max_km2: 1e4 },
  )
}

test "passes that mirror each other do the same harm, whichever way the map faces" (seed: Int) {
  var rng = random.new(seed)
  study = mirrored_study(edit rng, each(0..4))
  closures = run(study, Settings { futures: 16, years: 1, seed }).closures
  expect closures[0].extra_pairless_years == closures[1].extra_pairless_years
  expect closures.all(closure => closure.rank == 1 and closure.is_tied)
}

test "the seed alone decides the forecast" {
  study = sketched_study(["AA0B"], [(2, 2), (1, 1)], steady_rates(2.0, 0.8))
  expect run(study, short) == run(study, short)
  expect run(study, short).ranges != run(study, Settings { ..short, seed: 2 }).ranges
}

// This works out a forecast the plain way, from the outcomes of its futures.
fn check_every_figure(settings: Settings) {
  // Each map comes with its numbers of comparisons.
  (map, for_ranking, for_ranges) = each(("BB0AAAA1C", 3, 6), ("BB0AAAA1C2", 6, 9))
  study = sketched_study([map], [(3, 2), (0, 1), (1, 1)], steady_rates(4.0, 0.8))
  found = run(study, settings)
  open = plain_futures(study, [], settings)
  expect found.ranges.map(range => "{range.name} {range.territories}") == ["A 4", "B 2", "C 1"]
  for at, range in found.ranges {
    check_summary(range.summary, open.map(by_range => by_range[at]))
  }

  names = study.assumptions.corridors.map(corridor => "{corridor.name}")
  expect found.closures.map(closure => closure.corridor).sorted() == names
  for closure in found.closures {
    corridor = names.find(closure.corridor) else panic("the names were just compared")
    with_loss = plain_futures(study, [corridor], settings)
    all = [0, 1, 2]
    check_difference(
      closure.extra_pairless_years,
      plain_difference(pairless_years(with_loss, all), pairless_years(open, all), for_ranking),
    )
    expect closure.is_tied == found.closures.any(
      other => other.corridor != closure.corridor and other.rank == closure.rank
    )

    expect closure.ranges.map(range => range.name) == ["A", "B", "C"]
    for at, range in closure.ranges {
      check_summary(range.summary, with_loss.map(by_range => by_range[at]))
      check_difference(
        range.extra_pairless_years,
        plain_difference(pairless_years(with_loss, [at]), pairless_years(open, [at]), for_ranges),
      )
    }
  }
}

test "every figure of a forecast matches a plain reckoning" (seed: Int) {
  check_every_figure(Settings { futures: 16, years: 8, seed })
}

test "so it does when more than 20 futures differ" {
  check_every_figure(Settings { futures: 200, years: 8, seed: 1 })
}
