// Ranks choices, such as closures or plans, by their scores, with ties where the futures can't
// tell.
import ./noise { Difference, Family }

// `effect` is the score beyond the baseline's. `ahead_of` lists the choices whose scores are
// clearly lower, some of which may share its rank through a chain of ties. A choice is tied if
// another shares its rank, and beaten if another is ahead of it.
pub data Ranked {
  choice: Size,
  rank: Int,
  is_tied: Bool,
  effect: Difference,
  ahead_of: List<Size>,
  is_beaten: Bool,
}

// Each map is compared with every other. With only one, the chance of a false alarm isn't divided.
pub fn pairs_among(maps: Int) -> Family { Family(max(maps * (maps - 1) / 2, 1)) }

// Whether two sets of futures differ by more than noise, after a correction for every pair that can
// be made of this many maps, if there are any.
pub spec fn clearly_differ(first: [Int], second: [Int], maps: Int) -> Bool {
  opaque
  pairs = if maps == 1 { 1 } else { maps * (maps - 1) / 2 }
  1 <= pairs <= Int.max_value()
    and noise.compare(first, second, Family(pairs)) returns _
    and noise.compare(first, second, Family(pairs)).is_clear()
}

// Two choices are separated if their scores differ from each other, and one's from the baseline's.
pub spec fn can_separate(one: [Int], other: [Int], baseline: [Int], maps: Int) -> Bool {
  clearly_differ(one, other, maps)
    and (clearly_differ(one, baseline, maps) or clearly_differ(other, baseline, maps))
}

spec fn are_apart(baseline: [Int], scores: [List<Int>], maps: Int, one: Size, other: Size) -> Bool {
  max(one, other) < scores.size and can_separate(scores[one], scores[other], baseline, maps)
}

// Takes each future's score for the baseline and for each choice. `maps` counts the choices, and
// the baseline if it isn't one of them. The highest score comes first, and equal ones keep their
// order.
pub fn rank(baseline: [Int], scores: [List<Int>], maps: Int) -> List<Ranked> {
  require maps >= 1

  // Each choice is listed once, in the order of their mean effects.
  claim result.size == scores.size
  claim every choice in 0..scores.size {
    any entry in result { entry.choice == choice }
  }

  claim every below, lower in result {
    lower.choice < scores.size and every above in 0..below {
      result[above].choice != lower.choice and not result[above].effect.mean < lower.effect.mean
    }
  }

  // That effect is what this very choice adds, so the ranking can't come out upside down.
  claim every entry in result {
    noise.is_mean_excess(entry.effect.mean, scores[entry.choice], baseline)
  }

  // Choices that can't be separated share a rank.
  claim every below, lower in result {
    every above in 0..below {
      result[above].rank == lower.rank
        or are_apart(baseline, scores, maps, result[above].choice, lower.choice)
    }
  }

  // Choices that share a rank are both marked as tied.
  claim every below, lower in result {
    every above in 0..below {
      if result[above].rank == lower.rank { result[above].is_tied and lower.is_tied }
    }
  }

  // Whatever the test's threshold, a lead in five futures or fewer never breaks a tie.
  claim every below, lower in result {
    every above in 0..below {
      (more, less) = (scores[result[above].choice], scores[lower.choice])
      if more.sum() >= less.sum() and noise.gaps_between(more, less).size <= 5 {
        result[above].rank == lower.rank
      }
    }
  }

  // There are no needless ties: a new rank begins wherever all above are separated from all below.
  claim every at, entry in result {
    (entry.rank == at + 1) == every above in 0..at {
      every below in at..result.size {
        are_apart(baseline, scores, maps, result[above].choice, result[below].choice)
      }
    }
  }

  // Nor does a choice lead another within their tie, unless they can be separated.
  claim every entry in result {
    every other in entry.ahead_of { are_apart(baseline, scores, maps, entry.choice, other) }
  }

  // A choice is beaten just when one that's above it can be separated from it.
  claim every below, lower in result {
    lower.is_beaten == any above in 0..below {
      are_apart(baseline, scores, maps, result[above].choice, lower.choice)
    }
  }

  family = pairs_among(maps)
  effects = scores.map(by_future => noise.compare(by_future, baseline, family))
  prove every choice, effect in effects {
    effect.is_clear() == clearly_differ(scores[choice], baseline, maps)
  }

  order = largest_first(effects)

  // Two effects that are both lost in the noise are tied, even if they lie on either side of zero.
  is_apart = List.filled_by(order.size, above => List.filled_by(order.size, below => {
    (one, other) = (order[above], order[below])
    above < below
      and (effects[one].is_clear() or effects[other].is_clear())
      and noise.compare(scores[one], scores[other], family).is_clear()
  }))

  prove every above, row in is_apart {
    every below, apart in row {
      apart == (above < below and are_apart(baseline, scores, maps, order[above], order[below]))
    }
  }

  ranks = shared_ranks(is_apart)

  // Without this step, the proof takes many times as long.
  prove every at, place in ranks {
    (place == at + 1) == every above in 0..at {
      every below in at..order.size {
        are_apart(baseline, scores, maps, order[above], order[below])
      }
    }
  }

  List.filled_by(order.size, at => Ranked {
    choice: order[at],
    rank: ranks[at],
    is_tied: ranks.count(other => other == ranks[at]) > 1,
    effect: effects[order[at]],
    ahead_of: apart_below(order, is_apart[at], at),
    is_beaten: is_apart[..at].any(row => row[at]),
  })
}

fn apart_below(order: [Size], is_apart: [Bool], at: Size) -> List<Size> {
  claim every choice in result {
    any below in at + 1..min(order.size, is_apart.size) {
      order[below] == choice and is_apart[below]
    }
  }

  var choices = List<Size>()
  for below in at + 1..order.size {
    if is_apart[below] { choices.push(order[below]) }
  }

  choices
}

// Returns the positions of the effects.
fn largest_first(effects: [Difference]) -> List<Size> {
  claim result.size == effects.size
  claim every at in result { at < effects.size }
  claim every at in 0..effects.size { result.has(at) }
  claim every below, at in result {
    every above in 0..below {
      result[above] != at and not effects[result[above]].mean < effects[at].mean
    }
  }

  List.filled_by(effects.size, at => Size(at)).sorted_by(at => -effects[at].mean)
}

// Ranks entries that are already in order, as in 1, 2, 2, 4. Where a is less than b,
// `is_apart[a][b]` says whether the entries at those positions can be told apart.
fn shared_ranks(is_apart: [List<Bool>]) -> List<Int> {
  proved require every row in is_apart { row.size == is_apart.size }
  claim result.size == is_apart.size

  // No entry is ranked above one that it can't be told from.
  claim every below in 0..result.size {
    every above in 0..below { is_apart[above][below] or result[above] == result[below] }
  }

  // A new rank begins wherever that allows it.
  claim every at in 0..result.size { (result[at] == at + 1) == is_clean_break(is_apart, at) }

  var ranks = List<Int>(), first_of_tie = 0
  for at in 0..is_apart.size {
    invariant ranks.size == at
      and 0 <= first_of_tie <= at
      and is_clean_break(is_apart, first_of_tie)
    invariant every tied in first_of_tie..at { ranks[tied] == first_of_tie + 1 }

    if is_clean_break(is_apart, at) { first_of_tie = at }
    ranks.push(first_of_tie + 1)
  }

  ranks
}

fn is_clean_break(is_apart: [List<Bool>], at: Size) -> Bool {
  every above in 0..at {
    every below in at..is_apart.size { is_apart[above][below] }
  }
}
