// Plays out one future, season by season.
import random { Rng }
import ./assumptions { Rates, largest_litter }
import ./cats { Cat, CatId, Sex, Spot, Time, seasons_per_year }
import ./layouts { LayoutId }
import ./pairs { Pair }
import ./population { Population }
import ./terrain { Cell, solid }
import ./territories { TerritoryId }
import ./walking { Gait }
import ./world { Era, World }

pub type Cause = chance | old_age | orphaned | corridor_closed

pub type Happening =
  | founded
  | born(mother: CatId, father: CatId)
  | left_mother
  | walked
  | settled(TerritoryId)
  | died(Cause)

pub data Event { cat: CatId, sex: Sex, spot: Spot, happening: Happening }

fn event(cat: Cat, happening: Happening) -> Event {
  Event { cat: cat.id, sex: cat.sex, spot: cat.spot, happening }
}

// The events and the population's accounts cover the latest season.
pub type Future {
  rates: Rates,
  pub readonly layout: LayoutId,
  pub readonly now: Time = 0,
  pub readonly population: Population,
  pub readonly events: List<Event> = [],
}

// The same seed and number give the same rates and first cats, whichever corridors are lost.
pub fn Future.new(world: World, seed: Int, number: Int) -> Future {
  // Futures take the eight layouts in turn, whatever the seed and whatever is lost.
  claim if number >= 1 { result.layout == (number - 1) % 8 }

  var rng = random.stream(seed, number)
  assumed = world.study.assumptions
  layout = layouts.of_future(number)
  var future = Future {
    rates: assumed.rates.draw(edit rng),
    layout,
    population: Population.new(assumed.ranges.size + 1, world.study.layouts[layout].all.size),
  }

  for place, range in assumed.ranges {
    homes = world.study.layouts[layout].in_range(place)
    for home in rng.sample(homes, range.females) {
      future.add_founder(world, :female, home, edit rng)
    }

    for home in rng.sample(homes, range.males) { future.add_founder(world, :male, home, edit rng) }
  }

  future
}

const oldest_founder_years = 10

fn Future.add_founder(edit self, world: World, sex: Sex, home: TerritoryId, edit rng: Rng) {
  years = rng.between(cats.adult_age / seasons_per_year, oldest_founder_years)
  at = @population.cats.size
  spot = world.spot(world.study.layouts[@layout].all[home].core)
  @population.found(sex, -years * seasons_per_year, rng.next(), spot)
  @events.push(event(@population.cats[at], :founded))
  @settle(at, home)
}

fn Future.settle(edit self, at: Size, territory: TerritoryId) {
  @population.settle(at, territory)
  @events.push(event(@population.cats[at], :settled(territory)))
}

pub fn Future.pass_season(edit self, world: World) {
  // Each season's books open with the counts that the last one's closed with.
  claim @population.accounts.size == (old @population).accounts.size
  claim every place, account in @population.accounts {
    account.opening == (old @population).accounts[place].closing
  }

  // A future keeps its layout.
  claim @layout == old @layout

  // No cat is left alive in a closed corridor.
  claim world.era(old @now).admits(@population.cats)

  @events.clear()
  @population.begin_period()
  era = world.era(@now)
  @bury_trapped(era)
  if cats.season_of(@now) == :spring { @breed(era) }
  dead = @take_toll()
  @part_families(dead)
  @disperse(world, era)
  @now += 1
}

// No cat steps onto a solid barrier, so one that stands on it is in a corridor that has just
// closed.
fn Future.bury_trapped(edit self, era: Era) {
  claim era.admits(@population.cats)

  for at in reverse 0..@population.cats.size {
    cell = @population.cats[at].spot.cell
    if era.footing.land.cells[cell].barrier == solid { @bury(at, :corridor_closed) }
  }
}

pub fn Future.pairs(self, era: Era) -> List<Pair> {
  pairs.find(@population.cats, era.reach[@layout], @now)
}

fn Future.breed(edit self, era: Era) {
  claim if era.admits(old @population.cats) { era.admits(@population.cats) }

  var raising_cubs = Set<CatId>()
  for cat in @population.cats {
    if cat.role is :cub(mother) { raising_cubs.add(mother) }
  }

  for pair in @pairs(era) {
    mother = @population.cats[pair.female]
    var luck = mother.luck(:breeding, @now)
    if raising_cubs.has(mother.id) or not luck.chance(@rates.birth) { continue }

    for _ in 0..litter_size(@rates.litter_size, edit luck) {
      sex: Sex = if luck.chance(0.5) { :female } else { :male }
      cub = @population.give_birth(pair, era.reach[@layout], @now, sex, luck.next())
      @events.push(event(cub, :born(mother.id, @population.cats[pair.male].id)))
    }
  }
}

fn litter_size(mean: F64, edit luck: Rng) -> Int {
  var cubs = 1
  for _ in 1..largest_litter {
    if luck.chance((mean - 1.0) / F64(largest_litter - 1)) { cubs += 1 }
  }

  cubs
}

// Returns those who died.
fn Future.take_toll(edit self) -> Set<CatId> {
  claim every era: Era {
    if era.admits(old @population.cats) { era.admits(@population.cats) }
  }

  var dead = Set<CatId>()
  for at in reverse 0..@population.cats.size {
    cause = cause_of_death(@population.cats[at], @rates, @now) else continue
    dead.add(@population.cats[at].id)
    @bury(at, cause)
  }

  dead
}

fn cause_of_death(cat: Cat, rates: Rates, now: Time) -> Cause? {
  if cat.age(now) >= cats.oldest_age { return :old_age }
  yearly_survival = match cat.role {
    :cub(_) => rates.cub_survival
    :wanderer => rates.wanderer_survival
    :resident(_) => rates.resident_survival
  }

  seasonal_survival = yearly_survival.sqrt().sqrt()
  var luck = cat.luck(:surviving, now)
  if luck.chance(seasonal_survival) { none } else { :chance }
}

fn Future.bury(edit self, at: Size, cause: Cause) {
  @events.push(event(@population.cats[at], :died(cause)))
  @population.bury(at)
}

fn Future.part_families(edit self, dead: Set<CatId>) {
  claim every era: Era {
    if era.admits(old @population.cats) { era.admits(@population.cats) }
  }

  for at in reverse 0..@population.cats.size {
    cat = @population.cats[at]
    :cub(mother) = cat.role else continue
    is_orphan = dead.has(mother)
    if is_orphan and cat.age(@now) < cats.self_feeding_age {
      @bury(at, :orphaned)
    } else if is_orphan or cat.age(@now) >= cats.leaving_age {
      @population.leave_mother(at)
      @events.push(event(cat, :left_mother))
    }
  }
}

fn Future.disperse(edit self, world: World, era: Era) {
  // A walk that began in a closed corridor could end on its far side.
  proved require era.admits(@population.cats)
  claim era.admits(@population.cats)

  movement = world.study.assumptions.movement
  for at in 0..@population.cats.size {
    cat = @population.cats[at]
    if cat.role is not :wanderer { continue }

    km = match cat.sex {
      :female => movement.female_walk_km
      :male => movement.male_walk_km
    }

    gait = Gait { km, straight_km: movement.straight_km }
    var luck = cat.luck(:walking, @now)
    end = era.footing.walk(cat.spot.cell, gait, edit luck, cell => {
      @vacancy(world, cell, cat.sex) is not none
    })

    if end != cat.spot.cell {
      @population.move(at, world.spot(end))
      @events.push(event(@population.cats[at], :walked))
    }

    if @vacancy(world, end, cat.sex) is some(territory) { @settle(at, territory) }
  }
}

fn Future.vacancy(self, world: World, cell: Cell, sex: Sex) -> TerritoryId? {
  territory = try world.study.layouts[@layout].by_cell[cell]
  if @population.is_vacant(territory, sex) { territory } else { none }
}
