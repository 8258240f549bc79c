import ./assumptions { Movement, Uncertain, UncertainRates, Year }
import ./sketches { exactly, lost_in, sketched_study, steady_rates }
import ./study { Study }

// Returns the season of each event that `is_wanted` accepts.
fn times(study: Study, seasons: Int, is_wanted: fn(Happening) -> Bool) -> List<Time> {
  world = World.new(study, [])
  var future = Future.new(world, 1, 1), found = List<Time>()
  for now in 0..seasons {
    future.pass_season(world)
    found.grow_by(future.events.count(seen => is_wanted(seen.happening)), now)
  }

  found
}

test "a mother raises each litter for seven seasons before she has the next" {
  study = sketched_study(["A"], [(1, 1)], steady_rates(1.0, 1.0))
  expect times(study, 18, happening => happening is :born(1, 2)) == [0, 8, 16]
  expect times(study, 18, happening => happening is :left_mother) == [7, 15]
  expect times(study, 18, happening => happening is :settled(_)).is_empty()
}

test "a grown cub walks to vacant ground and claims it" {
  study = sketched_study(["AB"], [(1, 1), (0, 0)], steady_rates(1.0, 1.0))
  expect times(study, 12, happening => happening is :walked | :settled(1)) == [7, 7]
}

test "a male 20 km away fathers cubs, but not one 30 km away or behind a wall" {
  (row, litters) = each(("A.B", 1), ("A..B", 0), ("A#B", 0))
  study = sketched_study([row], [(1, 0), (0, 1)], steady_rates(1.0, 1.0))
  expect times(study, 8, happening => happening is :born(_, _)).size == litters
}

fn four_hundred_pairs(rates: UncertainRates) -> Study {
  sketched_study(["A".repeat(400)], [(400, 400)], rates)
}

test "births come at the given rate and litter size" {
  study = four_hundred_pairs(UncertainRates { ..steady_rates(3.0, 1.0), birth: exactly(0.5) })
  expect 500 < times(study, 4, happening => happening is :born(_, _)).size < 700
}

test "each survival rate is yearly, and applies to its own kind of cat" {
  steady = steady_rates(1.0, 1.0)
  cubs = four_hundred_pairs(UncertainRates { ..steady, cub_survival: exactly(0.5) })
  expect 170 < times(cubs, 4, happening => happening is :died(_)).size < 230

  residents = four_hundred_pairs(UncertainRates { ..steady, resident_survival: exactly(0.75) })
  expect 165 < times(residents, 4, happening => happening is :died(:chance)).size < 235

  wanderers = four_hundred_pairs(UncertainRates { ..steady, wanderer_survival: exactly(0.0) })
  expect times(wanderers, 10, happening => happening is :died(_)) == List.filled(400, 8)
}

test "young cubs die with their mother" {
  rates = UncertainRates { ..steady_rates(5.0, 1.0), resident_survival: exactly(0.0) }
  study = sketched_study(["A"], [(1, 1)], rates)
  expect times(study, 4, happening => happening is :died(:orphaned)) == [0, 0, 0, 0, 0]
}

test "a cat that survives all else dies of old age" {
  study = sketched_study(["A".repeat(100)], [(100, 0)], steady_rates(1.0, 1.0))
  deaths = times(study, 60, happening => happening is :died(:old_age))

  // The first cats are 3 to 10 years old, and none lives past 15.
  expect deaths.size == 100 and deaths.first() == 5 * 4 and deaths.last() == 12 * 4
}

// Returns the events of the last of these seasons.
fn last_events(study: Study, seasons: Int, number: Int = 1) -> List<Event> {
  world = World.new(study, [])
  var future = Future.new(world, 1, number)
  for _ in 0..seasons { future.pass_season(world) }
  future.events
}

// Five cubs set out from the west end of `row` in each of 40 futures. Returns the cells where those
// of this sex are after their first walk, unless they're back where they began.
fn first_walks(row: Str, founders: [(Size, Size)], movement: Movement, sex: Sex) -> List<Cell> {
  study = sketched_study([row], founders, steady_rates(5.0, 1.0), movement)
  events = List.filled_by(40, at => last_events(study, 8, at + 1)).join([])
  events.filter(seen => seen.happening is :walked and seen.sex == sex).map(seen => seen.spot.cell)
}

const beeline = Movement { female_walk_km: 30.0, male_walk_km: 70.0, straight_km: 1e9 }

test "each sex walks the study's distance for it, as straight as the study says" {
  (sex, cells) = each((Sex.female, 3), (Sex.male, 7))
  straight = first_walks("A.........", [(1, 1)], beeline, sex)
  expect straight.min() == cells and straight.max() == cells

  winding = first_walks("A.........", [(1, 1)], Movement { ..beeline, straight_km: 0.001 }, sex)
  expect winding.count(cell => cell == cells) < straight.size / 2
}

test "a wanderer stops at the first territory that's vacant for its own sex" {
  // B's female is out of the male's reach, so all the cubs set out from A.
  movement = Movement { ..beeline, mate_reach_km: 0.0 }
  expect first_walks("AB........", [(1, 1), (1, 0)], movement, :female).min() == 3

  // One brother in each litter stops, and the others walk on.
  males = first_walks("AB........", [(1, 1), (1, 0)], movement, :male)
  expect 35 <= males.count(cell => cell == 1) <= 40
  expect males.has(7) and males.all(cell => cell is 1 | 7)
}

test "a wanderer claims a territory on entering it, without reaching its core" {
  var study = sketched_study(["BBAA"], [(1, 1), (0, 0)], steady_rates(1.0, 1.0), beeline)
  study.layouts = layouts.carve_all(study.land, assumptions.TerritoryNeeds { prey: 400.0 })
  expect study.layouts[0].all[0].core == 0

  claims = last_events(study, 8).filter(seen => seen.happening is :settled(0))
  expect claims.map(seen => seen.spot.cell) == [1]
}

test "a mate's reach is the study's, to the kilometre" {
  (row, apart_km) = each(("AB", 10.0), ("A....B", 50.0))
  mate_reach_km = each(apart_km - 1.0, apart_km)
  study =
    sketched_study([row], [(1, 0), (0, 1)], steady_rates(1.0, 1.0), Movement { mate_reach_km })
  expect last_events(study, 1).any(seen => seen.happening is :born(1, 2))
    == (mate_reach_km == apart_km)
}

test "each future draws its own rates, and each rate apart from the others" {
  any_chance = Uncertain { low: 0.0, high: 1.0 }
  study = sketched_study(["A"], [(1, 1)], UncertainRates {
    birth: any_chance,
    litter_size: Uncertain { low: 1.0, high: 2.0 },
    cub_survival: any_chance,
    wanderer_survival: any_chance,
    resident_survival: any_chance,
  })

  world = World.new(study, [])
  var mixes = Map<List<Bool>, Int>()
  for number in 1..=3200 {
    rates = Future.new(world, 1, number).rates
    drawn = [
      rates.birth,
      rates.litter_size - 1.0,
      rates.cub_survival,
      rates.wanderer_survival,
      rates.resident_survival,
    ]
    mixes.increment(drawn.map(rate => rate < 0.5))
  }

  // Each of the 32 mixes of low and high rates should come up about 100 times.
  expect mixes.size == 32 and mixes.all((_, futures) => 60 < futures < 140)
}

test "a future starts the same whatever is closed, and unlike any other seed's or number's" {
  rates = UncertainRates { ..steady_rates(1.0, 1.0), birth: Uncertain { low: 0.0, high: 1.0 } }
  study = sketched_study(["AAA0B"], [(2, 1), (1, 0)], rates)
  var birth_rates = Set<u64>()
  for seed in 1..=5 {
    for number in 1..=5 {
      open = Future.new(World.new(study, []), seed, number)
      expect open == Future.new(World.new(study, [0]), seed, number)
      birth_rates.add(open.rates.birth.bits())
    }
  }

  expect birth_rates.size == 25
}

test "until a corridor's year comes, a future is the same as with it open" (seed: Int) {
  var rng = random.new(seed)
  years: List<Year> = [rng.between(1, 12), rng.between(1, 12)]
  study = lost_in(
    sketched_study(["BB00AAA1C", "BB00AAA1C"], [(4, 3), (1, 1), (1, 0)], steady_rates(3.0, 0.9)),
    years,
  )

  others: List<Size> = each([], [1])
  (kept, lost) = (World.new(study, others), World.new(study, others + [0]))
  var open = Future.new(kept, seed, 1), closed = Future.new(lost, seed, 1)
  for _ in 0..(years[0] - 1) * 4 {
    open.pass_season(kept)
    closed.pass_season(lost)
    expect open == closed
  }
}

test "a wanderer dies anywhere in a corridor as it closes, but not just beyond it" {
  // Five cubs walk to this cell in the last season before it closes.
  (cell, deaths) = each((1, 5), (2, 5), (3, 5), (4, 0))
  km = 10.0 * F64(cell)
  movement = Movement { female_walk_km: km, male_walk_km: km, straight_km: 1e9 }
  study = lost_in(sketched_study(["A000."], [(1, 1)], steady_rates(5.0, 1.0), movement), [3])
  world = World.new(study, [0])
  var future = Future.new(world, 1, 1)
  for _ in 0..8 { future.pass_season(world) }
  expect future.population.cats[2..].map(cat => cat.spot.cell) == List.filled(5, cell)

  future.pass_season(world)
  expect future.events[..deaths].all(seen => seen.happening == :died(:corridor_closed))
  expect future.population.cats.count(cat => cat.role is :wanderer) == 5 - deaths
}

test "the first adults' territories are drawn anew for each future" {
  study = sketched_study(["AAA"], [(1, 1)], steady_rates(1.0, 1.0))
  homes = List.filled_by(200, at => last_events(study, 0, at + 1).map(seen => seen.spot.cell))
  expect Set.of(homes).size == 3 * 3
}

test "a litter is one cub plus a binomial draw, each as likely female as male" {
  study = four_hundred_pairs(UncertainRates { ..steady_rates(2.6, 1.0), birth: exactly(0.25) })
  var litters_by_size = [0; 6], females = 0, cubs = 0
  for number in 1..=40 {
    var litters = Map<CatId, Int>()
    for seen in last_events(study, 1, number) {
      :born(mother, _) = seen.happening else continue
      litters.increment(mother)
      cubs += 1
      if seen.sex == :female { females += 1 }
    }

    for _, size in litters { litters_by_size[size] += 1 }
  }

  // In 4,000 litters, four more cubs each have a chance of 0.4. The margins are 4 standard
  // deviations.
  for size, expected in [0, 518, 1382, 1382, 614, 102] {
    expect (litters_by_size[size] - expected).abs() <= 4 * expected.isqrt()
  }

  expect 0.48 < F64(females) / F64(cubs) < 0.52
}

test "a female who has no litter one spring has a fresh chance the next" {
  study = four_hundred_pairs(UncertainRates { ..steady_rates(1.0, 1.0), birth: exactly(0.5) })
  expect 70 < last_events(study, 5).count(seen => seen.happening is :born(_, _)) < 130
}

test "whether a female has a litter says nothing of whether she survives the season" {
  study = four_hundred_pairs(UncertainRates {
    ..steady_rates(1.0, 1.0),
    birth: exactly(0.5),
    resident_survival: exactly(0.5.powi(4)),
  })

  expect 70 < last_events(study, 1).count(seen => seen.happening is :died(:orphaned)) < 130
}

test "a wanderer draws a fresh walk each season" {
  // Half a step is taken half the time, so a quarter of the cubs walk in just their second season.
  movement = Movement { female_walk_km: 5.0, male_walk_km: 5.0 }
  study = sketched_study(["A".repeat(400)], [(400, 400)], steady_rates(1.0, 1.0), movement)
  walkers = [8, 9].map(seasons => {
    Set.of(
      last_events(study, seasons).filter(seen => seen.happening is :walked).map(seen => seen.cat)
    )
  })

  expect 70 < walkers[1].difference(walkers[0]).size < 130
}

test "surviving a season says nothing of which way a wanderer then walks" {
  rates = UncertainRates { ..steady_rates(1.0, 1.0), wanderer_survival: exactly(0.5.powi(4)) }
  movement = Movement { female_walk_km: 10.0, male_walk_km: 10.0 }
  study = sketched_study(["A".repeat(400)], [(400, 400)], rates, movement)
  from = Map.of(last_events(study, 8), seen => (seen.cat, seen.spot.cell))
  walks = last_events(study, 9).filter(seen => seen.happening is :walked)
  expect 70 < walks.count(seen => seen.spot.cell > from[seen.cat]) < 130
}
