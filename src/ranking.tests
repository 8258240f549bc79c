import random

const no_harm = List.filled(100, 0)

// 100 futures whose harm swings above and below its mean.
fn harms(mean: Int, swing: Int) -> List<Int> {
  List.filled_by(100, future => if future % 2 == 0 { mean + swing } else { mean - swing })
}

// Returns each corridor with its rank.
fn places(closed: [List<Int>]) -> List<(Size, Int)> {
  rank(no_harm, closed, closed.size + 1).map(ranked => (ranked.choice, ranked.rank))
}

test "clear differences are ranked, and equal effects are tied" {
  expect places([harms(0, 0), harms(9, 1), harms(20, 1), harms(9, 1)])
    == [(2, 1), (1, 2), (3, 2), (0, 4)]
  expect places([]).is_empty()
}

test "a lead that's within the noise is a tie" {
  expect places([harms(50, 0), harms(51, 10)]) == [(1, 1), (0, 1)]
}

test "a noisy corridor ties all those that it can't be told from" {
  closed = [harms(52, 0), harms(51, 0), harms(50, 30)]
  expect places(closed) == [(0, 1), (1, 1), (2, 1)]
  expect rank(no_harm, closed, closed.size + 1).map(ranked => ranked.ahead_of) == [[1], [], []]
  expect rank(no_harm, closed, 4).map(ranked => ranked.is_beaten) == [false, true, false]
}

test "of two choices with no clear effect, neither beats the other, however they differ" {
  expect noise.compare(harms(2, 30), harms(-2, 30), Family(3)).is_clear()
  expect not rank(no_harm, [harms(2, 30), harms(-2, 30)], 3).any(ranked => ranked.is_beaten)
}

test "corridors with no clear effect are tied" {
  expect places([harms(2, 30), harms(-2, 30)]) == [(0, 1), (1, 1)]
}

// Chance has n futures agree 2 times in 2^n. That has to be within 5%, divided by the 3, 6 or 15
// comparisons.
test "the more corridors there are, the more futures it takes to break a tie" {
  (corridors, futures_needed) = each((2, 7), (3, 8), (5, 10))
  futures_ahead = each(futures_needed - 1, futures_needed)
  var closed = List.filled(corridors, harms(9, 0))
  for future in 0..futures_ahead { closed[0][future] += 1 }

  expect places(closed)[1] == (1, if futures_ahead == futures_needed { 2 } else { 1 })
}

test "a baseline that's one of the choices is counted once" {
  // Six futures agree by chance one time in 32, which is enough only if the 5% isn't divided.
  ahead = List.filled(6, 1) + List.filled(94, 0)
  expect rank(no_harm, [no_harm, ahead], 2).map(ranked => ranked.rank) == [1, 2]
  expect rank(no_harm, [no_harm], 1).map(ranked => ranked.rank) == [1]
}

test "pure noise raises a false alarm in at most one study of twenty" {
  var rng = random.new(1), alarms = 0
  for _ in 0..400 {
    runs = List.filled_by(6, _ => List.filled_by(100, _ => rng.below(15).pow(2)))
    if rank(runs[0], runs[1..], runs.size)
        .any(ranked => ranked.rank > 1 or ranked.effect.is_clear()) {
      alarms += 1
    }
  }

  expect alarms <= 400 / 20
}

// If closing the first corridor did nothing, each way of signing its differences would be as likely
// as any other. So these ways give the exact chance of a false alarm.
test "however few futures differ, chance alone seldom makes a harm clear or breaks a tie" (
  seed: u64,
) {
  var rng = random.new(seed)
  (corridors, comparisons) = each((1, 1), (2, 3), (3, 6))
  (least, most) = (rng.between(1, 9), rng.between(9, 12))
  gaps = List.filled_by(rng.between(1, 9), _ => rng.between(least, most))
  open = List.filled_by(gaps.size + rng.below(30), _ => rng.between(12, 99))

  ways = 2.pow(gaps.size)
  var alarms = 0
  for way in 0..ways {
    var closed = List.filled(corridors, open)
    for future, gap in gaps {
      closed[0][future] += if ((way >> future) & 1) == 0 { gap } else { -gap }
    }

    if rank(open, closed, corridors + 1)
        .any(ranked => ranked.rank > 1 or ranked.effect.is_clear()) {
      alarms += 1
    }
  }

  expect 20 * comparisons * alarms <= ways
}
