// Ranks the corridors by the harm of closing them, with ties where the futures can't tell.
import ./noise { Difference }

// `effect` is the harm beyond that with every corridor open. `worse_than` lists the corridors whose
// closing is clearly less harmful, some of which may share its rank through a chain of ties.
pub data Ranked { corridor: Size, rank: Int, effect: Difference, worse_than: List<Size> }

// Whether two sets of futures differ by more than noise, after a correction for every pair that can
// be made of this many maps.
pub spec fn clearly_differ(first: [Int], second: [Int], maps: Int) -> Bool {
  opaque
  pairs = maps * (maps - 1) / 2
  1 <= pairs <= Int.max_value()
    and noise.compare(first, second, pairs) returns _
    and noise.compare(first, second, pairs).is_clear()
}

// Two closures are separated if their harms differ from each other, and one's from the open map's.
pub spec fn can_separate(one: [Int], other: [Int], open: [Int], corridors: Int) -> Bool {
  maps = corridors + 1
  clearly_differ(one, other, maps)
    and (clearly_differ(one, open, maps) or clearly_differ(other, open, maps))
}

spec fn are_apart(open: [Int], closed: [List<Int>], one: Size, other: Size) -> Bool {
  max(one, other) < closed.size and can_separate(closed[one], closed[other], open, closed.size)
}

// Takes each future's harm with all corridors open, and with each one closed. The most harmful
// closure comes first in the result.
pub fn rank(open: [Int], closed: [List<Int>]) -> List<Ranked> {
  // Each corridor is listed once, in the order of their mean harm.
  claim result.size == closed.size
  claim every below, lower in result {
    lower.corridor < closed.size and every above in 0..below {
      result[above].corridor != lower.corridor and not result[above].effect.mean < lower.effect.mean
    }
  }

  // That harm is what closing this very corridor adds, so the ranking can't come out upside down.
  claim every entry in result {
    noise.is_mean_excess(entry.effect.mean, closed[entry.corridor], open)
  }

  // Corridors that can't be separated share a rank.
  claim every below, lower in result {
    every above in 0..below {
      result[above].rank == lower.rank
        or are_apart(open, closed, result[above].corridor, lower.corridor)
    }
  }

  // Whatever the test's threshold, a lead in five futures or fewer never breaks a tie.
  claim every below, lower in result {
    every above in 0..below {
      (more, less) = (closed[result[above].corridor], closed[lower.corridor])
      if more.sum() >= less.sum() and noise.gaps_between(more, less).size <= 5 {
        result[above].rank == lower.rank
      }
    }
  }

  // There are no needless ties: a new rank begins wherever all above are separated from all below.
  claim every at, entry in result {
    (entry.rank == at + 1) == every above in 0..at {
      every below in at..result.size {
        are_apart(open, closed, result[above].corridor, result[below].corridor)
      }
    }
  }

  // Nor does a corridor lead another within their tie, unless they can be separated.
  claim every entry in result {
    every other in entry.worse_than { are_apart(open, closed, entry.corridor, other) }
  }

  if closed.is_empty() { return [] }

  // Each closure is compared with the open map, and with every other closure.
  comparisons = closed.size * (closed.size + 1) / 2
  effects = closed.map(harms => noise.compare(harms, open, comparisons))
  prove every corridor, effect in effects {
    effect.is_clear() == clearly_differ(closed[corridor], open, closed.size + 1)
  }

  order = largest_first(effects)

  // Two effects that are both lost in the noise are tied, even if they lie on either side of zero.
  is_apart = order.map(one => order.map(other => {
    (effects[one].is_clear() or effects[other].is_clear())
      and noise.compare(closed[one], closed[other], comparisons).is_clear()
  }))

  prove every above, row in is_apart {
    every below, apart in row { apart == are_apart(open, closed, order[above], order[below]) }
  }

  ranks = shared_ranks(is_apart)

  // Without this step, the proof takes many times as long.
  prove every at, place in ranks {
    (place == at + 1) == every above in 0..at {
      every below in at..order.size { are_apart(open, closed, order[above], order[below]) }
    }
  }

  List.filled_by(order.size, at => Ranked {
    corridor: order[at],
    rank: ranks[at],
    effect: effects[order[at]],
    worse_than: apart_below(order, is_apart[at], at),
  })
}

fn apart_below(order: [Size], is_apart: [Bool], at: Size) -> List<Size> {
  claim every corridor in result {
    any below in at + 1..min(order.size, is_apart.size) {
      order[below] == corridor and is_apart[below]
    }
  }

  var corridors = List<Size>()
  for below in at + 1..order.size {
    if is_apart[below] { corridors.push(order[below]) }
  }

  corridors
}

// Returns the positions of the effects.
fn largest_first(effects: [Difference]) -> List<Size> {
  claim result.size == effects.size
  claim every at in result { at < effects.size }
  claim every below, at in result {
    every above in 0..below {
      result[above] != at and not effects[result[above]].mean < effects[at].mean
    }
  }

  List.filled_by(effects.size, at => Size(at)).sorted_by(at => -effects[at].mean)
}

// Ranks entries that are already in order, as in 1, 2, 2, 4. `is_apart[a][b]` says whether the
// entries at those positions can be told apart.
fn shared_ranks(is_apart: [List<Bool>]) -> List<Int> {
  proved require every row in is_apart { row.size == is_apart.size }
  claim result.size == is_apart.size

  // No entry is ranked above one that it can't be told from.
  claim every below in 0..result.size {
    every above in 0..below { is_apart[above][below] or result[above] == result[below] }
  }

  // A new rank begins wherever that allows it.
  claim every at in 0..result.size { (result[at] == at + 1) == is_clean_break(is_apart, at) }

  var ranks = List<Int>(), first_of_tie = 0
  for at in 0..is_apart.size {
    invariant ranks.size == at
      and 0 <= first_of_tie <= at
      and is_clean_break(is_apart, first_of_tie)
    invariant every tied in first_of_tie..at { ranks[tied] == first_of_tie + 1 }

    if is_clean_break(is_apart, at) { first_of_tie = at }
    ranks.push(first_of_tie + 1)
  }

  ranks
}

fn is_clean_break(is_apart: [List<Bool>], at: Size) -> Bool {
  every above in 0..at {
    every below in at..is_apart.size { is_apart[above][below] }
  }
}
