// Plays out one future, season by season.
import parallel
import random { Rng }
import ./assumptions { Corridor, Rates, Year, largest_litter, latest_year }
import ./cats { Cat, CatId, Sex, Spot, Time, seasons_per_year }
import ./layouts { LayoutId }
import ./pairs { Pair }
import ./population { Population }
import ./study { Study }
import ./terrain { Cell, Terrain, solid }
import ./territories { Reach, TerritoryId }
import ./walking { Footing, Gait }

// Where cats can walk and find mates, from the start of a year until the next corridor closes.
pub type Era {
  first_year: Year,
  footing: Footing,
  pub readonly reach: List<Reach>,  // By layout.
}

// Whether this is the study's own map, with every cell of the lost corridors whose years have come
// walled off, and no other.
spec fn is_map_in_year(land: Terrain, study: Study, lost: [Size], year: Int) -> Bool {
  corridors = study.assumptions.corridors
  land.extent.columns == study.land.extent.columns
    and land.cells.size == study.land.cells.size
    and every cell, ground in study.land.cells {
      is_closed = ground.corridor is some(at)
        and lost.has(at)
        and at < corridors.size
        and corridors[at].lost_in_year <= year
      land.is_passable(cell) == (study.land.is_passable(cell) and not is_closed)
    }
}

fn Era.new(study: Study, lost: [Size], first_year: Year) -> Era {
  claim result.first_year == first_year
  claim is_map_in_year(result.footing.land, study, lost, first_year)

  closed = lost.filter(at => study.assumptions.corridors[at].lost_in_year <= first_year)
  land = study.land.closing(closed)
  reach_km = study.assumptions.movement.mate_reach_km
  reach = parallel.map(study.layouts, layout => layout.reach(land, reach_km))
  Era { first_year, footing: Footing.new(land), reach }
}

// Whether none of these cats is in a closed corridor, or on any other solid barrier.
spec fn Era.admits(self, living: [Cat]) -> Bool {
  every cat in living { @footing.land.is_passable(cat.spot.cell) }
}

// A study in which any number of its corridors are lost, each in its own year.
pub type World {
  pub readonly study: read Study,
  eras: List<Era>,  // Earliest first.
}

// Each era has its own copy of the map, so none is made that would begin after `last_year`.
pub fn World.new(study: Study, lost: [Size], last_year: Year = latest_year) -> World {
  // A lost corridor is open in every season before its year, and closed in every one from then on.
  claim every now in 0..last_year * 4 {
    is_map_in_year(result.era(now).footing.land, study, lost, now / 4 + 1)
  }

  corridors = study.assumptions.corridors
  years = first_years(corridors, lost, last_year)
  world = World { study, eras: years.map(year => Era.new(study, lost, year)) }
  prove every at, year in years { world.eras[at].first_year == year }

  // No corridor closes between the start of an era and any of its seasons.
  prove every now in 0..last_year * 4 {
    every at in lost {
      if at < corridors.size and corridors[at].lost_in_year <= now / 4 + 1 {
        corridors[at].lost_in_year <= world.era(now).first_year
      }
    }
  }

  world
}

// The years in which eras begin.
fn first_years(corridors: [Corridor], lost: [Size], last_year: Year) -> List<Year> {
  claim result.has(1) and result.is_sorted()
  claim every at in lost {
    if at < corridors.size and corridors[at].lost_in_year <= last_year {
      result.has(corridors[at].lost_in_year)
    }
  }

  var years: List<Year> = [1]
  for at in lost {
    year = corridors[at].lost_in_year
    if year <= last_year { years.push_unique(year) }
  }

  years.sorted()
}

// The era that this season is in.
pub fn World.era(self, now: Time) -> read Era {
  claim any at, era in @eras {
    identical(result, era)
      and era.first_year <= now.floor_div(4) + 1
      and every later in at + 1..@eras.size { @eras[later].first_year > now.floor_div(4) + 1 }
  }

  @eras.last_where(era => era.first_year <= cats.year_of(now)) else panic("an era begins in year 1")
}

fn World.spot(self, cell: Cell) -> Spot { Spot { cell, place: @study.land.cells[cell].place } }

pub type Cause = chance | old_age | orphaned | corridor_closed

pub type Happening =
  | founded
  | born(mother: CatId, father: CatId)
  | left_mother
  | walked
  | settled(TerritoryId)
  | died(Cause)

pub data Event { cat: CatId, sex: Sex, spot: Spot, happening: Happening }

fn event(cat: Cat, happening: Happening) -> Event {
  Event { cat: cat.id, sex: cat.sex, spot: cat.spot, happening }
}

// The events and the population's accounts cover the latest season.
pub type Future {
  rates: Rates,
  pub readonly layout: LayoutId,
  pub readonly now: Time = 0,
  pub readonly population: Population,
  pub readonly events: List<Event> = [],
}

// The same seed and number give the same rates and first cats, whichever corridors are closed.
pub fn Future.new(world: World, seed: Int, number: Int) -> Future {
  // Futures take the eight layouts in turn, whatever the seed and whatever is closed.
  claim if number >= 1 { result.layout == (number - 1) % 8 }

  var rng = random.stream(seed, number)
  assumed = world.study.assumptions
  layout = layouts.of_future(number)
  var future = Future {
    rates: assumed.rates.draw(edit rng),
    layout,
    population: Population.new(assumed.ranges.size + 1, world.study.layouts[layout].all.size),
  }

  for place, range in assumed.ranges {
    homes = world.study.layouts[layout].in_range(place)
    for home in rng.sample(homes, range.females) {
      future.add_founder(world, :female, home, edit rng)
    }

    for home in rng.sample(homes, range.males) { future.add_founder(world, :male, home, edit rng) }
  }

  future
}

const oldest_founder_years = 10

fn Future.add_founder(edit self, world: World, sex: Sex, home: TerritoryId, edit rng: Rng) {
  years = rng.between(cats.adult_age / seasons_per_year, oldest_founder_years)
  at = @population.cats.size
  spot = world.spot(world.study.layouts[@layout].all[home].core)
  @population.found(sex, -years * seasons_per_year, rng.next(), spot)
  @events.push(event(@population.cats[at], :founded))
  @settle(at, home)
}

fn Future.settle(edit self, at: Size, territory: TerritoryId) {
  @population.settle(at, territory)
  @events.push(event(@population.cats[at], :settled(territory)))
}

pub fn Future.pass_season(edit self, world: World) {
  // Each season's books open with the counts that the last one's closed with.
  claim @population.accounts.size == (old @population).accounts.size
  claim every place, account in @population.accounts {
    account.opening == (old @population).accounts[place].closing
  }

  // A future keeps its layout.
  claim @layout == old @layout

  // No cat is left alive in a closed corridor.
  claim world.era(old @now).admits(@population.cats)

  @events.clear()
  @population.begin_period()
  era = world.era(@now)
  @bury_trapped(era)
  if cats.season_of(@now) == :spring { @breed(era) }
  dead = @take_toll()
  @part_families(dead)
  @disperse(world, era)
  @now += 1
}

// No cat steps onto a solid barrier, so one that stands on it is in a corridor that has just
// closed.
fn Future.bury_trapped(edit self, era: Era) {
  claim era.admits(@population.cats)

  for at in reverse 0..@population.cats.size {
    cell = @population.cats[at].spot.cell
    if era.footing.land.cells[cell].barrier == solid { @bury(at, :corridor_closed) }
  }
}

pub fn Future.pairs(self, era: Era) -> List<Pair> {
  pairs.find(@population.cats, era.reach[@layout], @now)
}

fn Future.breed(edit self, era: Era) {
  claim if era.admits(old @population.cats) { era.admits(@population.cats) }

  var raising_cubs = Set<CatId>()
  for cat in @population.cats {
    if cat.role is :cub(mother) { raising_cubs.add(mother) }
  }

  for pair in @pairs(era) {
    mother = @population.cats[pair.female]
    var luck = mother.luck(:breeding, @now)
    if raising_cubs.has(mother.id) or not luck.chance(@rates.birth) { continue }

    for _ in 0..litter_size(@rates.litter_size, edit luck) {
      sex: Sex = if luck.chance(0.5) { :female } else { :male }
      cub = @population.give_birth(pair, era.reach[@layout], @now, sex, luck.next())
      @events.push(event(cub, :born(mother.id, @population.cats[pair.male].id)))
    }
  }
}

fn litter_size(mean: F64, edit luck: Rng) -> Int {
  var cubs = 1
  for _ in 1..largest_litter {
    if luck.chance((mean - 1.0) / F64(largest_litter - 1)) { cubs += 1 }
  }

  cubs
}

// Returns those who died.
fn Future.take_toll(edit self) -> Set<CatId> {
  claim every era: Era {
    if era.admits(old @population.cats) { era.admits(@population.cats) }
  }

  var dead = Set<CatId>()
  for at in reverse 0..@population.cats.size {
    cause = cause_of_death(@population.cats[at], @rates, @now) else continue
    dead.add(@population.cats[at].id)
    @bury(at, cause)
  }

  dead
}

fn cause_of_death(cat: Cat, rates: Rates, now: Time) -> Cause? {
  if cat.age(now) >= cats.oldest_age { return :old_age }
  yearly_survival = match cat.role {
    :cub(_) => rates.cub_survival
    :wanderer => rates.wanderer_survival
    :resident(_) => rates.resident_survival
  }

  seasonal_survival = yearly_survival.sqrt().sqrt()
  var luck = cat.luck(:surviving, now)
  if luck.chance(seasonal_survival) { none } else { :chance }
}

fn Future.bury(edit self, at: Size, cause: Cause) {
  @events.push(event(@population.cats[at], :died(cause)))
  @population.bury(at)
}

fn Future.part_families(edit self, dead: Set<CatId>) {
  claim every era: Era {
    if era.admits(old @population.cats) { era.admits(@population.cats) }
  }

  for at in reverse 0..@population.cats.size {
    cat = @population.cats[at]
    :cub(mother) = cat.role else continue
    is_orphan = dead.has(mother)
    if is_orphan and cat.age(@now) < cats.self_feeding_age {
      @bury(at, :orphaned)
    } else if is_orphan or cat.age(@now) >= cats.leaving_age {
      @population.leave_mother(at)
      @events.push(event(cat, :left_mother))
    }
  }
}

fn Future.disperse(edit self, world: World, era: Era) {
  // A walk that began in a closed corridor could end on its far side.
  proved require era.admits(@population.cats)
  claim era.admits(@population.cats)

  movement = world.study.assumptions.movement
  for at in 0..@population.cats.size {
    cat = @population.cats[at]
    if cat.role is not :wanderer { continue }

    km = match cat.sex {
      :female => movement.female_walk_km
      :male => movement.male_walk_km
    }

    gait = Gait { km, straight_km: movement.straight_km }
    var luck = cat.luck(:walking, @now)
    end = era.footing.walk(cat.spot.cell, gait, edit luck, cell => {
      @vacancy(world, cell, cat.sex) is not none
    })

    if end != cat.spot.cell {
      @population.move(at, world.spot(end))
      @events.push(event(@population.cats[at], :walked))
    }

    if @vacancy(world, end, cat.sex) is some(territory) { @settle(at, territory) }
  }
}

fn Future.vacancy(self, world: World, cell: Cell, sex: Sex) -> TerritoryId? {
  territory = try world.study.layouts[@layout].by_cell[cell]
  if @population.is_vacant(territory, sex) { territory } else { none }
}
