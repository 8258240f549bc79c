// What becomes of each range in one future.
import ./future { Future }
import ./pairs { has_mate }
import ./population { Account }
import ./world { Era, World }

// How a range stands at the end of a season. Cats that are only passing through don't count.
pub type Standing =
  | vacant   // No cat holds a territory there.
  | remnant  // Some do, but no female among them could breed.
  | breeding

pub data Outcome {
  account: Account,  // For the whole future.
  standing: Standing,
  is_empty: Bool,
  emptyings: Int = 0,
  resettlements: Int = 0,
  pairless_seasons: Int = 0,
}

fn Outcome.new(account: Account, standing: Standing) -> Outcome {
  Outcome { account, standing, is_empty: standing == :vacant }
}

// It takes a breeding pair to resettle a range. Otherwise each stray male who lived and died there
// would count as a rescue, and then as another loss.
fn Outcome.observe(edit self, standing: Standing) {
  if standing == :vacant and not @is_empty {
    @is_empty = true
    @emptyings += 1
  } else if standing == :breeding and @is_empty {
    @is_empty = false
    @resettlements += 1
  }

  if standing != :breeding { @pairless_seasons += 1 }
  @standing = standing
}

// By place.
fn standings(played: Future, era: Era) -> List<Standing> {
  claim result.size == played.population.accounts.size

  // A place is breeding just when a female there has a mate, wherever he lives.
  claim every place, standing in result {
    (standing == :breeding) == any she in played.population.cats {
      she.spot.place == place
        and has_mate(she, played.population.cats, era.reach[played.layout], played.now)
    }
  }

  // Only a cat with a territory keeps a place from being vacant.
  claim every place, standing in result {
    (standing != :vacant)
      == any cat in played.population.cats { cat.spot.place == place and cat.role is :resident(_) }
  }

  living = played.population.cats
  var found = List.filled(played.population.accounts.size, Standing.vacant)
  for cat in living {
    if cat.role is :resident(_) { found[cat.spot.place] = :remnant }
  }

  for pair in played.pairs(era) { found[living[pair.female].spot.place] = :breeding }
  found
}

// Returns an outcome for each range.
pub fn play(world: World, seed: Int, number: Int, seasons: Int) -> List<Outcome> {
  claim result.size == world.study.land.range_count
  claim every outcome in result { outcome.account.reconciles() }

  var played = Future.new(world, seed, number)
  at_first = standings(played, world.era(0))
  var outcomes = List.filled_by(world.study.land.range_count, range => {
    Outcome.new(played.population.accounts[range], at_first[range])
  })

  for now in 0..seasons {
    // The books so far close with the population's own, and so with a count of its heads.
    invariant outcomes.size <= played.population.accounts.size
      and every range, outcome in outcomes {
        outcome.account.reconciles()
          and outcome.account.closing == played.population.accounts[range].closing
      }

    played.pass_season(world)

    // A corridor that closes next spring is still open as this winter ends.
    latest = standings(played, world.era(now))
    for range, edit outcome in outcomes {
      outcome.account = outcome.account.followed_by(played.population.accounts[range])
      outcome.observe(latest[range])
    }
  }

  outcomes
}
