// Who may breed.
import ./cats { Cat, Sex, Time, adult_age }
import ./territories { Reach, TerritoryId }

// Positions in the list of living cats.
pub data Pair { female: Size, male: Size }

// She's an adult who holds a territory, and he's an adult who holds one within reach of it.
pub spec fn may_breed(she: Cat, he: Cat, reach: Reach, now: Time) -> Bool {
  she.sex == :female
    and now - she.born >= adult_age
    and he.sex == :male
    and now - he.born >= adult_age
    and she.role is :resident(hers)
    and he.role is :resident(his)
    and hers < reach.size
    and reach[hers].has(his)
}

pub spec fn has_mate(she: Cat, living: [Cat], reach: Reach, now: Time) -> Bool {
  any he in living { may_breed(she, he, reach, now) }
}

pub spec fn Pair.is_valid(self, living: [Cat], reach: Reach, now: Time) -> Bool {
  @female < living.size
    and @male < living.size
    and may_breed(living[@female], living[@male], reach, now)
}

fn territory_if_adult(cat: Cat, sex: Sex, now: Time) -> TerritoryId? {
  :resident(territory) = cat.role else return none
  if cat.sex == sex and cat.age(now) >= adult_age { territory } else { none }
}

// Pairs each female who may breed with the nearest adult male. A male may be in several pairs.
pub fn find(living: [Cat], reach: Reach, now: Time) -> List<Pair> {
  claim every pair in result { pair.is_valid(living, reach, now) }

  // No female who has a mate is missed, which could make her range count as pairless.
  claim every female, she in living {
    if has_mate(she, living, reach, now) {
      any pair in result { pair.female == female }
    }
  }

  // Nor is one listed twice, which would give her two litters at once.
  claim every later, pair in result {
    every earlier in 0..later { result[earlier].female < pair.female }
  }

  var male_of: List<Size?> = List.filled(reach.size, none)
  for male, cat in living {
    invariant every territory, holder in male_of {
      if holder is some(at) {
        at < living.size and territory_if_adult(living[at], :male, now) == territory
      }
    }

    invariant every seen in 0..male {
      he = living[seen]
      if he.sex == :male and now - he.born >= adult_age and he.role is :resident(his) {
        his < male_of.size and male_of[his] is not none
      }
    }

    if territory_if_adult(cat, :male, now) is some(territory) { male_of[territory] = male }
  }

  var found = List<Pair>()
  for female, cat in living {
    hers = territory_if_adult(cat, :female, now) else continue
    his = reach[hers].first_where(near => male_of[near] is not none) else continue
    if male_of[his] is some(male) { found.push(Pair { female, male }) }
  }

  found
}
