// Puts a study's files together, and refuses those that don't agree with each other.
import ./assumptions { Assumptions, Code, Corridor, Fraction, Range }
import ./grid { Extent, Grid }
import ./layouts
import ./terrain { Cell, Ground, Place, Terrain }
import ./territories { Territories }

pub data Study { assumptions: Assumptions, land: Terrain, layouts: List<Territories> }

pub data Problem { file: Text, reason: Text }

const assumptions_file = "study.json"

// `contents_of` gives the text of the study's file with that name, and `warn` is given each
// warning.
pub fn load<E>(contents_of: fn(Str) -> Text fails E, warn: fn(Str)) -> Study {
  assumed = load_assumptions(contents_of)
  layers = Layers {
    habitat: read_layer("habitat.asc", contents_of),
    prey: read_layer("prey.asc", contents_of),
    barriers: read_layer("barriers.asc", contents_of),
    ranges: read_layer("ranges.asc", contents_of),
    corridors: read_layer("corridors.asc", contents_of),
  }

  Study.new(assumed, layers.combine(assumed), warn)
}

pub fn load_assumptions<E>(contents_of: fn(Str) -> Text fails E) -> Assumptions {
  assumptions.parse(contents_of(assumptions_file)) catch assumptions.Invalid(e) {
    fail Problem { file: assumptions_file, reason: e.reason }
  }
}

pub fn Study.new(take assumed: Assumptions, take land: Terrain, warn: fn(Str)) -> Study {
  require land.range_count == assumed.ranges.size

  // Whichever layout a future takes, each of the first adults has a territory.
  claim if succeeds {
    every place, range in assumed.ranges {
      every layout in result.layouts {
        max(range.females, range.males) <= layout.in_range(place).size
      }
    }
  }

  check_corridors(land, assumed.corridors)

  // Carving can take minutes, so the warnings that don't need it come first. All three come before
  // the ranges are checked, since large cells may be why one has no room for its cats.
  warn_of_speckle(land, warn)
  warn_of_shut_corridors(land, assumed.corridors, warn)
  carved = layouts.carve_all(land, assumed.territory)
  warn_of_large_cells(carved, assumed, warn)

  check_ranges(land, carved, assumed.ranges)
  Study { assumptions: assumed, land, layouts: carved }
}

fn check_corridors(land: Terrain, corridors: [Corridor]) {
  for at, corridor in corridors {
    if not land.cells.any(ground => ground.corridor == at) {
      fail Problem { file: "corridors.asc", reason: "{corridor.name} has no cells" }
    }
  }
}

fn check_ranges(land: Terrain, carved: [Territories], ranges: [Range]) {
  for place, range in ranges {
    if not land.cells.any(ground => ground.place == place) {
      fail Problem { file: "ranges.asc", reason: "{range.name} has no cells outside corridors" }
    }

    room = fewest_territories(carved, place)
    if max(range.females, range.males) > room {
      fail Problem {
        file: assumptions_file,
        reason: "{range.name} starts with too many cats: its territories hold {room} of each sex",
      }
    }
  }
}

fn warn_of_speckle(land: Terrain, warn: fn(Str)) {
  if land.extent.cell_metres < 1000.0 {
    warn(
      "in cells under 1 km, speckle in habitat can shorten walks and understate harms: try averaging to 1 km cells"
    )
  }
}

fn warn_of_shut_corridors(land: Terrain, corridors: [Corridor], warn: fn(Str)) {
  for at, corridor in corridors {
    if land.is_drawn_shut(at) {
      warn(
        "{corridor.name} may look free to lose, as no cat can walk all through it: check it for gaps, solid barriers and habitat with no data"
      )
    }
  }
}

fn warn_of_large_cells(carved: [Territories], assumed: Assumptions, warn: fn(Str)) {
  for place, range in assumed.ranges {
    if carved.any(layout => layout.have_excess_prey(place, assumed.territory)) {
      warn(
        "{range.name} may have too few territories, as they hold over a quarter more prey than they need: try smaller cells"
      )
    }
  }
}

// The number of territories that a range has whichever of the layouts a future takes.
pub fn fewest_territories(carved: [Territories], range: Place) -> Int {
  claim every layout in carved { result <= layout.in_range(range).size }
  claim any layout in carved { result == layout.in_range(range).size }

  carved.map(layout => layout.in_range(range).size).min() else panic("there are eight layouts")
}

type Layer { file: Text, grid: Grid }
type Layers { habitat: Layer, prey: Layer, barriers: Layer, ranges: Layer, corridors: Layer }

fn read_layer<E>(file: Str, contents_of: fn(Str) -> Text fails E) -> Layer {
  text = contents_of(file)
  Layer { file, grid: grid.parse(text) catch e { fail Problem { file, reason: e.reason } } }
}

fn Layers.combine(self, assumed: Assumptions) -> Terrain {
  extent = @habitat.grid.extent
  @prey.check_extent(extent)
  @barriers.check_extent(extent)
  @ranges.check_extent(extent)
  @corridors.check_extent(extent)

  range_codes = assumed.ranges.map(range => range.id)
  corridor_codes = assumed.corridors.map(corridor => corridor.id)
  var land = Terrain { extent, cells: [], range_count: range_codes.size }
  for cell, habitat in @habitat.grid.values {
    range = @ranges.member(cell, range_codes)
    corridor = @corridors.member(cell, corridor_codes)
    barrier = @barriers.fraction(cell)
    is_outside_study = habitat is none
    land.cells.push(Ground {
      habitat: @habitat.fraction(cell),
      prey_per_km2: @prey.amount(cell),
      barrier: if is_outside_study { terrain.solid } else { barrier },
      place: if range is some(place) and corridor is none { place } else { land.between_ranges() },
      corridor,
    })
  }

  land
}

fn Layer.check_extent(self, extent: Extent) {
  if not @grid.extent.lines_up_with(extent) {
    fail Problem { file: @file, reason: "its size, cell size and corner must match habitat.asc's" }
  }
}

fn Layer.problem(self, cell: Cell, complaint: Str) -> Problem {
  Problem { file: @file, reason: "{@grid.extent.position(cell)} {complaint}" }
}

// A GIS leaves no data wherever a layer has no feature, so that means none of it.
fn Layer.amount(self, cell: Cell) -> F64 {
  value = @grid.values[cell] else 0.0
  if value < 0.0 { fail @problem(cell, "can't be negative") }
  value
}

fn Layer.fraction(self, cell: Cell) -> Fraction {
  Fraction.of(@amount(cell)) else fail @problem(cell, "must be from 0 to 1")
}

// Returns the position in `codes` of the range or corridor that the cell belongs to, if any.
fn Layer.member(self, cell: Cell, codes: [Code]) -> Size? {
  value = @amount(cell)
  if value == 0.0 { return none }
  position = codes.find_where(code => F64(code) == value)
    else fail @problem(cell, "has the id {value}, which {assumptions_file} doesn't list")
  position
}
