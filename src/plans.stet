// The sets of corridors that a budget can protect.
import ./assumptions { Corridor, Cost }

pub const most_plans = 256

// `protected` has positions in the study's corridors, in order.
pub data Plan { protected: List<Size>, cost: Int }

pub data TooMany {}

pub spec fn cost_of(chosen: [Size], corridors: [Corridor]) -> Int {
  chosen.sum(at => if at < corridors.size { corridors[at].cost } else { 0 })
}

// Whether these are corridors that aren't safe, in the study's order, and the budget covers them.
pub spec fn is_plan(chosen: [Size], corridors: [Corridor], budget: Int) -> Bool {
  cost_of(chosen, corridors) <= budget and every later, at in chosen {
    at < corridors.size
      and not corridors[at].safe
      and every earlier in 0..later { chosen[earlier] < at }
  }
}

spec fn are_different_plans(plans: [Plan], corridors: [Corridor], budget: Int) -> Bool {
  every later, plan in plans {
    is_plan(plan.protected, corridors, budget)
      and plan.cost == cost_of(plan.protected, corridors)
      and every earlier in 0..later { plans[earlier].protected != plan.protected }
  }
}

spec fn lists(plans: [Plan], chosen: [Size]) -> Bool {
  any plan in plans { plan.protected == chosen }
}

spec fn is_before(chosen: [Size], end: Int) -> Bool {
  every at in chosen { at < end }
}

// Lists the plans by cost, then by how many corridors they have, and then by their earliest ones.
// So the empty plan is first.
pub fn within(budget: Cost, corridors: [Corridor]) -> List<Plan> {
  // Every plan within the budget is listed exactly once, and none that exceeds it.
  claim if succeeds { are_different_plans(result, corridors, budget) }
  claim if succeeds {
    every chosen: List<Size> {
      if is_plan(chosen, corridors, budget) {
        any plan in result { plan.protected == chosen }
      }
    }
  }

  claim if succeeds { result.size > 0 and result[0].protected.is_empty() }

  // It refuses just when there are more than 256.
  claim if succeeds { result.size <= 256 }
  claim if fails {
    any plans: List<Plan> {
      plans.size > 256 and are_different_plans(plans, corridors, budget)
    }
  }

  // A plan is never dropped, so this can stop as soon as there are too many.
  var plans: List<Plan> = [Plan { protected: [], cost: 0 }]
  for at, corridor in corridors {
    invariant 1 <= plans.size <= most_plans and are_different_plans(plans, corridors, budget)
    invariant every plan in plans { is_before(plan.protected, at) }
    invariant every chosen: List<Size> {
      if is_plan(chosen, corridors, budget) and is_before(chosen, at) { lists(plans, chosen) }
    }

    if corridor.safe { continue }
    spec earlier = plans
    plans += adding(at, corridor.cost, plans, budget)

    // Any plan that ends with this corridor is an earlier one with it added.
    prove every chosen: List<Size> {
      if is_plan(chosen, corridors, budget) and is_before(chosen, at + 1) { lists(plans, chosen) }
    } by {
      if not is_before(chosen, at)
          and is_plan(chosen, corridors, budget)
          and is_before(chosen, at + 1) {
        rest = chosen[..chosen.size - 1]
        prove chosen == rest + [at]
        prove cost_of(chosen, corridors) == cost_of(rest, corridors) + corridor.cost
        prove is_plan(rest, corridors, budget) and is_before(rest, at)

        // So the rest was listed before this corridor's turn.
        prove lists(earlier, rest)
      }
    }

    prove are_different_plans(plans, corridors, budget)
    if plans.size > most_plans { fail TooMany {} }
  }

  sorted = plans.sorted_by(plan => (plan.cost, plan.protected.size, plan.protected[..]))
  prove every plan in sorted {
    sorted[0].cost < plan.cost or sorted[0].protected.size <= plan.protected.size
  }

  sorted
}

// Adds one more corridor to each plan that can afford it.
fn adding(corridor: Size, cost: Cost, plans: [Plan], budget: Cost) -> List<Plan> {
  plans
    .filter(plan => plan.cost + cost <= budget)
    .map(plan => Plan { protected: plan.protected + [corridor], cost: plan.cost + cost })
}

// The positions of the corridors that are lost under this plan.
pub fn Plan.lost(self, corridors: [Corridor]) -> List<Size> {
  claim every at, corridor in corridors {
    result.has(at) == not (corridor.safe or @protected.has(at))
  }

  List
    .filled_by(corridors.size, at => Size(at))
    .filter(at => not corridors[at].safe and not @protected.has(at))
}
