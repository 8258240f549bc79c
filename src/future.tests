import ./assumptions { UncertainRates }
import ./sketches { exactly, sketched_study, steady_rates }

// Returns the season of each event that `is_wanted` accepts.
fn times(study: Study, seasons: Int, is_wanted: fn(Happening) -> Bool) -> List<Time> {
  world = World.new(study, none)
  var future = Future.new(world, 1, 1), found = List<Time>()
  for now in 0..seasons {
    future.pass_season(world)
    found.grow_by(future.events.count(seen => is_wanted(seen.happening)), now)
  }

  found
}

test "a mother raises each litter for seven seasons before she has the next" {
  study = sketched_study(["A"], [(1, 1)], steady_rates(1.0, 1.0))
  expect times(study, 18, happening => happening is :born(1, 2)) == [0, 8, 16]
  expect times(study, 18, happening => happening is :left_mother) == [7, 15]
  expect times(study, 18, happening => happening is :settled(_)).is_empty()
}

test "a grown cub walks to vacant ground and claims it" {
  study = sketched_study(["AB"], [(1, 1), (0, 0)], steady_rates(1.0, 1.0))
  expect times(study, 12, happening => happening is :walked | :settled(1)) == [7, 7]
}

test "a male 20 km away fathers cubs, but not one 30 km away or behind a wall" {
  (row, litters) = each(("A.B", 1), ("A..B", 0), ("A#B", 0))
  study = sketched_study([row], [(1, 0), (0, 1)], steady_rates(1.0, 1.0))
  expect times(study, 8, happening => happening is :born(_, _)).size == litters
}

fn four_hundred_pairs(rates: UncertainRates) -> Study {
  sketched_study(["A".repeat(400)], [(400, 400)], rates)
}

test "births come at the given rate and litter size" {
  study = four_hundred_pairs(UncertainRates { ..steady_rates(3.0, 1.0), birth: exactly(0.5) })
  expect 500 < times(study, 4, happening => happening is :born(_, _)).size < 700
}

test "each survival rate is yearly, and applies to its own kind of cat" {
  steady = steady_rates(1.0, 1.0)
  cubs = four_hundred_pairs(UncertainRates { ..steady, cub_survival: exactly(0.5) })
  expect 170 < times(cubs, 4, happening => happening is :died(_)).size < 230

  residents = four_hundred_pairs(UncertainRates { ..steady, resident_survival: exactly(0.75) })
  expect 165 < times(residents, 4, happening => happening is :died(:chance)).size < 235

  wanderers = four_hundred_pairs(UncertainRates { ..steady, wanderer_survival: exactly(0.0) })
  expect times(wanderers, 10, happening => happening is :died(_)) == List.filled(400, 8)
}

test "young cubs die with their mother" {
  rates = UncertainRates { ..steady_rates(5.0, 1.0), resident_survival: exactly(0.0) }
  study = sketched_study(["A"], [(1, 1)], rates)
  expect times(study, 4, happening => happening is :died(:orphaned)) == [0, 0, 0, 0, 0]
}

test "a cat that survives all else dies of old age" {
  study = sketched_study(["A".repeat(100)], [(100, 0)], steady_rates(1.0, 1.0))
  deaths = times(study, 60, happening => happening is :died(:old_age))

  // The first cats are 3 to 10 years old, and none lives past 15.
  expect deaths.size == 100 and deaths.first() == 5 * 4 and deaths.last() == 12 * 4
}
