import ./sketches { childless, lost_in, sketched_study, steady_rates }

// Returns the emptyings, the resettlements and the seasons without a pair.
fn tally(first: Standing, later: [Standing]) -> (Int, Int, Int) {
  var outcome = Outcome.new(Account {}, first)
  for standing in later { outcome.observe(standing) }
  (outcome.emptyings, outcome.resettlements, outcome.pairless_seasons)
}

test "a range can empty and be resettled again and again" {
  expect tally(:breeding, [:vacant, :vacant, :breeding, :breeding, :vacant]) == (2, 1, 3)
}

test "a lone cat keeps a range from emptying, but doesn't resettle it" {
  expect tally(:breeding, [:remnant, :breeding]) == (0, 0, 1)
  expect tally(:breeding, [:vacant, :remnant, :vacant]) == (1, 0, 3)
}

test "a range that starts vacant hasn't emptied, but can be resettled" {
  expect tally(:vacant, [:vacant, :breeding]) == (0, 1, 1)
}

test "an empty range is resettled through a pass, unless that's closed" {
  study = sketched_study(["AA0B"], [(2, 2), (0, 0)], steady_rates(5.0, 1.0))
  open = play(World.new(study, []), 1, 1, 16)[1]

  // The first cubs come of age as the twelfth season ends.
  expect (open.resettlements, open.pairless_seasons, open.standing) == (1, 11, :breeding)
  expect play(World.new(study, [0]), 1, 1, 16)[1]
    == Outcome { account: Account {}, standing: :vacant, is_empty: true, pairless_seasons: 16 }
}

test "a range is judged with a corridor open as the winter before its year ends" {
  world = World.new(lost_in(sketched_study(["A0B"], [(1, 0), (0, 1)], childless), [3]), [0])
  expect [8, 9, 16].map(seasons => play(world, 1, 1, seasons)[0].pairless_seasons) == [0, 1, 8]
}

test "a pair that spans two ranges counts for the female's" {
  study = sketched_study(["AB"], [(1, 0), (0, 1)], steady_rates(1.0, 1.0))
  by_range = play(World.new(study, []), 1, 1, 4)
  expect by_range.map(outcome => outcome.standing) == [:breeding, :remnant]
  expect by_range.map(outcome => outcome.pairless_seasons) == [0, 4]
}

test "wanderers are in a range's count, but don't keep it from being vacant" {
  study = sketched_study(["AAbb#B"], [(2, 2), (0, 0)], steady_rates(5.0, 1.0))
  outcome = play(World.new(study, []), 1, 1, 8)[1]
  expect outcome.account.closing > 0 and outcome.standing == :vacant
}

test "the books cover the whole future" {
  study = sketched_study(["AA"], [(2, 1)], steady_rates(5.0, 0.0))
  outcome = play(World.new(study, []), 1, 1, 8)[0]
  expect outcome.account == Account { opening: 3, births: 10, deaths: 13 }
  expect outcome.emptyings == 1
}

test "a closure changes nothing in a range that's walled off from it" (seed: Int) {
  study = sketched_study(["AA0BB#CCC"], [(2, 2), (1, 1), (3, 2)], steady_rates(2.0, 0.85))
  expect play(World.new(study, [0]), seed, 1, 60)[2] == play(World.new(study, []), seed, 1, 60)[2]
}
