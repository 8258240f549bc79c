// The map in each year of a future. Here and elsewhere, a corridor is "lost" if it will close some
// day, and "closed" once its year has come.
import parallel
import ./assumptions { Corridor, Year, latest_year }
import ./cats { Cat, Spot, Time }
import ./study { Study }
import ./terrain { Cell, Terrain }
import ./territories { Reach }
import ./walking { Footing }

// Where cats can walk and find mates, from the start of a year until the next corridor closes.
pub type Era {
  first_year: Year,
  pub readonly footing: Footing,
  pub readonly reach: List<Reach>,  // By layout.
}

// Whether this is the study's own map, with every cell of the lost corridors whose years have come
// walled off, and no other.
spec fn is_map_in_year(land: Terrain, study: Study, lost: [Size], year: Int) -> Bool {
  corridors = study.assumptions.corridors
  land.extent.columns == study.land.extent.columns
    and land.cells.size == study.land.cells.size
    and every cell, ground in study.land.cells {
      is_closed = ground.corridor is some(at)
        and lost.has(at)
        and at < corridors.size
        and corridors[at].lost_in_year <= year
      land.is_passable(cell) == (study.land.is_passable(cell) and not is_closed)
    }
}

fn Era.new(study: Study, lost: [Size], first_year: Year) -> Era {
  claim result.first_year == first_year
  claim is_map_in_year(result.footing.land, study, lost, first_year)

  closed = lost.filter(at => study.assumptions.corridors[at].lost_in_year <= first_year)
  land = study.land.closing(closed)
  reach_km = study.assumptions.movement.mate_reach_km
  reach = parallel.map(study.layouts, layout => layout.reach(land, reach_km))
  Era { first_year, footing: Footing.new(land), reach }
}

// Whether none of these cats is in a closed corridor, or on any other solid barrier.
pub spec fn Era.admits(self, living: [Cat]) -> Bool {
  every cat in living { @footing.land.is_passable(cat.spot.cell) }
}

// A study in which any number of its corridors are lost, each in its own year.
pub type World {
  pub readonly study: read Study,
  eras: List<Era>,  // Earliest first.
}

// Each era has its own copy of the map, so none is made that would begin after `last_year`.
pub fn World.new(study: Study, lost: [Size], last_year: Year = latest_year) -> World {
  // A lost corridor is open in every season before its year, and closed in every one from then on.
  claim every now in 0..last_year * 4 {
    is_map_in_year(result.era(now).footing.land, study, lost, now / 4 + 1)
  }

  corridors = study.assumptions.corridors
  years = first_years(corridors, lost, last_year)
  world = World { study, eras: years.map(year => Era.new(study, lost, year)) }
  prove every at, year in years { world.eras[at].first_year == year }

  // No corridor closes between the start of an era and any of its seasons.
  prove every now in 0..last_year * 4 {
    every at in lost {
      if at < corridors.size and corridors[at].lost_in_year <= now / 4 + 1 {
        corridors[at].lost_in_year <= world.era(now).first_year
      }
    }
  }

  world
}

// The years in which eras begin.
fn first_years(corridors: [Corridor], lost: [Size], last_year: Year) -> List<Year> {
  claim result.has(1) and result.is_sorted()
  claim every at in lost {
    if at < corridors.size and corridors[at].lost_in_year <= last_year {
      result.has(corridors[at].lost_in_year)
    }
  }

  var years: List<Year> = [1]
  for at in lost {
    year = corridors[at].lost_in_year
    if year <= last_year { years.push_unique(year) }
  }

  years.sorted()
}

// The era that this season is in.
pub fn World.era(self, now: Time) -> read Era {
  claim any at, era in @eras {
    identical(result, era)
      and era.first_year <= now.floor_div(4) + 1
      and every later in at + 1..@eras.size { @eras[later].first_year > now.floor_div(4) + 1 }
  }

  @eras.last_where(era => era.first_year <= cats.year_of(now)) else panic("an era begins in year 1")
}

pub fn World.spot(self, cell: Cell) -> Spot { Spot { cell, place: @study.land.cells[cell].place } }
