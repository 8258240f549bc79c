// Ranks the corridors by the harm of closing them, with ties where the futures can't tell.
import ./noise { Difference }

// `effect` is the harm beyond that with every corridor open. `worse_than` lists the corridors whose
// closing is clearly less harmful, some of which may share its rank through a chain of ties.
pub data Ranked { corridor: Size, rank: Int, effect: Difference, worse_than: List<Size> }

// Takes each future's harm with all corridors open, and with each one closed. The most harmful
// closure comes first in the result.
pub fn rank(open: [Int], closed: [List<Int>]) -> List<Ranked> {
  if closed.is_empty() { return [] }

  // Each closure is compared with the open map, and with every other closure.
  deviations = noise.deviations_needed(closed.size * (closed.size + 1) / 2)
  effects = closed.map(harms => noise.compare(harms, open, deviations))
  order = List
    .filled_by(closed.size, corridor => Size(corridor))
    .sorted_by(corridor => -effects[corridor].mean)

  // Two effects that are both lost in the noise are tied, even if they lie on either side of zero.
  is_apart = order.map(one => order.map(other => {
    (effects[one].is_clear() or effects[other].is_clear())
      and noise.compare(closed[one], closed[other], deviations).is_clear()
  }))

  ranks = shared_ranks(is_apart)
  List.filled_by(order.size, at => {
    var worse_than = List<Size>()
    for below in at + 1..order.size {
      if is_apart[at][below] { worse_than.push(order[below]) }
    }

    Ranked { corridor: order[at], rank: ranks[at], effect: effects[order[at]], worse_than }
  })
}

// Ranks entries that are already in order, as in 1, 2, 2, 4. `is_apart[a][b]` says whether the
// entries at those positions can be told apart.
fn shared_ranks(is_apart: [List<Bool>]) -> List<Int> {
  proved require every row in is_apart { row.size == is_apart.size }
  claim result.size == is_apart.size

  // No entry is ranked above one that it can't be told from.
  claim every below in 0..result.size {
    every above in 0..below { is_apart[above][below] or result[above] == result[below] }
  }

  // A new rank begins wherever that allows it.
  claim every at in 0..result.size { (result[at] == at + 1) == is_clean_break(is_apart, at) }

  var ranks = List<Int>(), first_of_tie = 0
  for at in 0..is_apart.size {
    invariant ranks.size == at
      and 0 <= first_of_tie <= at
      and is_clean_break(is_apart, first_of_tie)
    invariant every tied in first_of_tie..at { ranks[tied] == first_of_tie + 1 }

    if is_clean_break(is_apart, at) { first_of_tie = at }
    ranks.push(first_of_tie + 1)
  }

  ranks
}

fn is_clean_break(is_apart: [List<Bool>], at: Size) -> Bool {
  every above in 0..at {
    every below in at..is_apart.size { is_apart[above][below] }
  }
}
