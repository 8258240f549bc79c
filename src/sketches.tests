// Small landscapes for tests, drawn as text.
import random { Rng }
import ./assumptions {
  Assumptions, Corridor, Movement, Range, TerritoryNeeds, Uncertain, UncertainRates, Year,
}
import ./grid { Extent }
import ./study { Study }
import ./terrain { Cell, Ground, Terrain }

// Each character is a cell 10 km wide. A to E are ranges, with prey for one territory in each
// cell, and a to e are parts of them with no prey. 0 to 3 are corridors, # is a solid
// barrier, : is half a barrier and . is open land.
pub fn sketch(rows: [Str]) -> Terrain {
  marks = rows.join("").into_bytes()
  last_range = marks.filter_map(mark => "abcde".bytes.find(mark.lower_ascii())).max()
  range_count = last_range.map(range => range + 1) else 0
  cells = marks.map(mark => Ground {
    habitat: 1.0,
    prey_per_km2: if "abcde".bytes.has(mark) { 0.0 } else { 2.0 },
    barrier: if mark == '#' { 1.0 } else if mark == ':' { 0.5 } else { 0.0 },
    place: "ABCDE".bytes.find(mark) else "abcde".bytes.find(mark) else range_count,
    corridor: "0123".bytes.find(mark),
  })

  extent = Extent {
    columns: rows[0].size,
    rows: rows.size,
    cell_metres: 10_000.0,
    west: 0.0,
    south: 0.0,
  }

  Terrain { extent, cells, range_count }
}

pub fn with_cell_metres(take land: Terrain, metres: F64) -> Terrain {
  land.extent.cell_metres = metres
  land
}

// Gives the cells this much prey per km², row by row.
pub fn with_prey(take land: Terrain, densities: [F64]) -> Terrain {
  require densities.size == land.cells.size

  for cell, edit ground in land.cells { ground.prey_per_km2 = densities[cell] }
  land
}

// A sketch with one of these marks drawn for each cell.
fn random_sketch(edit rng: Rng, marks: Str, columns: Size, row_count: Size) -> Terrain {
  rows = List.filled_by(row_count, _ => {
    List.filled_by(columns, _ => marks.bytes[rng.below(marks.size)]).utf8_lossy()
  })

  sketch(rows.map(row => row[..]))
}

// Up to 14 by 14 cells of two ranges, with walls, corridors, bare ground and uneven prey.
pub fn patchy_land(edit rng: Rng) -> Terrain {
  (columns, marks) = (rng.between(1, 14), "AAAAAAAAAAAAAAAAAAAAB.#0"[..rng.between(20, 24)])
  rows = rng.between(1, 14)
  var land = random_sketch(edit rng, marks, columns, rows)
  bareness = rng.float()
  for edit ground in land.cells {
    ground.prey_per_km2 = if rng.chance(bareness) { 0.0 } else { F64(rng.between(1, 4)) }
  }

  land
}

// One range with walls and gaps, up to `longest_side` cells each way. It has 0 or 1 prey per km²,
// but for a few small meadows.
pub fn thin_land(edit rng: Rng, longest_side: Int) -> Terrain {
  marks = "AAAAAAAAAAAAAAAA.#.#.#.#"[..rng.between(16, 24)]
  (columns, rows) = (rng.between(longest_side / 2, longest_side), rng.between(1, longest_side))
  var land = random_sketch(edit rng, marks, columns, rows)
  thin = rng.below(2)
  meadows = List.filled_by(rng.between(1, 12), _ => (rng.below(land.cells.size), rng.between(1, 3)))
  for cell, edit ground in land.cells {
    extra = meadows.count(((middle, radius)) => {
      (cell / columns - middle / columns).abs() + (cell % columns - middle % columns).abs()
        <= radius
    })

    ground.prey_per_km2 = F64(thin + extra)
  }

  land
}

pub fn exactly(value: F64) -> Uncertain { Uncertain { low: value, high: value } }

// Every female who may breed has a litter, and all cats survive alike.
pub fn steady_rates(litter_size: F64, survival: F64) -> UncertainRates {
  UncertainRates {
    birth: exactly(1.0),
    litter_size: exactly(litter_size),
    cub_survival: exactly(survival),
    wanderer_survival: exactly(survival),
    resident_survival: exactly(survival),
  }
}

// No cat is born, and none dies but of old age.
pub const childless = UncertainRates { ..steady_rates(1.0, 1.0), birth: exactly(0.0) }

// `founders` has the females and the males of each range in the sketch.
pub fn sketched_study(
  rows: [Str],
  founders: [(Size, Size)],
  rates: UncertainRates,
  movement: Movement = Movement {},
) -> Study {
  study_on(sketch(rows), founders, rates, movement)
}

pub fn study_on(
  take land: Terrain,
  founders: [(Size, Size)],
  rates: UncertainRates,
  movement: Movement = Movement {},
  territory: TerritoryNeeds = TerritoryNeeds {},
) -> Study {
  ranges = List.filled_by(founders.size, at => {
    Range { id: at + 1, name: "ABCDE"[at..at + 1], females: founders[at].0, males: founders[at].1 }
  })

  corridor_count = Set.of(land.cells.filter_map(ground => ground.corridor)).size
  corridors = List.filled_by(corridor_count, at => Corridor { id: at + 1, name: "Pass {at}" })
  Study.new(Assumptions { ranges, corridors, rates, territory, movement }, land, _ => {})
}

// Gives the study's corridors these years, in order.
pub fn lost_in(take study: Study, years: [Year]) -> Study {
  for at, edit corridor in study.assumptions.corridors { corridor.lost_in_year = years[at] }
  study
}

// A map, and for each of its cells, the one that it was at first.
pub data Moved { land: Terrain, origins: List<Cell> }

// Mirrors the map from west to east if asked, and then turns it clockwise.
pub fn moved(land: Terrain, is_mirrored: Bool, right_angles: Int) -> Moved {
  var rows = List.filled_by(land.extent.rows, row => {
    List.filled_by(land.extent.columns, column => Cell(row * land.extent.columns + column))
  })

  if is_mirrored { rows = rows.map(row => row.reversed()) }
  for _ in 0..right_angles {
    rows = List.filled_by(rows[0].size, column => rows.reversed().map(row => row[column]))
  }

  origins = rows.join([])
  extent = Extent { ..land.extent, columns: rows[0].size, rows: rows.size }
  Moved { land: Terrain { ..land, extent, cells: origins.map(cell => land.cells[cell]) }, origins }
}
