import random

fn costing(costs: [Int]) -> List<Corridor> {
  List.filled_by(costs.size, at => Corridor { id: at + 1, name: "Pass {at}", cost: costs[at] })
}

fn listed(budget: Cost, corridors: [Corridor]) -> List<List<Size>> {
  within(budget, corridors).map(plan => plan.protected)
}

test "plans go by cost, then by fewer corridors, then by the earliest that the other lacks" {
  expect listed(3, costing([2, 1, 1, 2]))
    == [[], [1], [2], [0], [3], [1, 2], [0, 1], [0, 2], [1, 3], [2, 3]]
}

test "the empty plan is always one, and a corridor that costs nothing is still a choice" {
  expect listed(0, []) == [[]]
  expect listed(0, costing([1, 0])) == [[], [1]]
}

test "a safe corridor is in no plan, and no plan closes it" {
  var corridors = costing([1, 0, 1])
  corridors[1].safe = true
  expect listed(9, corridors) == [[], [0], [2], [0, 2]]
  expect within(9, corridors).map(plan => plan.lost(corridors)) == [[0, 2], [2], [0], []]
}

test "256 plans are listed, and 257 are refused" {
  expect within(8, costing(List.filled(8, 1))).size == 256
  expect within(8, costing(List.filled(8, 1) + [8])) fails TooMany {}
  expect within(1, costing(List.filled(255, 1))).size == 256
  expect within(1, costing(List.filled(256, 1))) fails TooMany {}
}

test "many corridors are quick, whether they give too many plans or few" {
  expect within(0, costing(List.filled(1000, 0))) fails TooMany {}
  expect listed(999_999_999, costing(List.filled(1000, 1_000_000_000) + [7])) == [[], [1000]]
}

fn comes_before(one: Plan, other: Plan) -> Bool {
  if one.cost != other.cost { return one.cost < other.cost }
  if one.protected.size != other.protected.size { return one.protected.size < other.protected.size }
  earliest = (one.protected + other.protected)
      .filter(at => one.protected.has(at) != other.protected.has(at))
      .min()
    else return false
  one.protected.has(earliest)
}

test "the plans are those that trying every set of corridors gives" (seed: u64) {
  var rng = random.new(seed)
  var corridors = costing(List.filled_by(rng.below(12), _ => rng.below(5)))
  for edit corridor in corridors { corridor.safe = rng.chance(0.15) }
  budget = rng.below(20)

  var plain = List<Plan>()
  for set in 0..2.pow(corridors.size) {
    protected = List.filled_by(corridors.size, at => Size(at)).filter(at => ((set >> at) & 1) == 1)
    cost = protected.sum(at => corridors[at].cost)
    if cost <= budget and not protected.any(at => corridors[at].safe) {
      plain.push(Plan { protected, cost })
    }
  }

  if plain.size > 256 {
    expect within(budget, corridors) fails TooMany {}
  } else {
    plain.sort_with(comes_before)
    expect within(budget, corridors) == plain
  }
}
