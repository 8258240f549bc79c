import random
import ./layouts
import ./sketches { moved, patchy_land, sketch, thin_land, with_cell_metres }

// A sketch's cell has 100 km² and 200 prey.
fn count(rows: [Str], needs: TerritoryNeeds) -> Int { carve(sketch(rows), needs).all.size }

test "the more prey a territory needs, the fewer there are" {
  expect count(["AAAAAA"], TerritoryNeeds { prey: 200.0 }) == 6
  expect count(["AAAAAA"], TerritoryNeeds { prey: 201.0 }) == 3
  expect count(["AAAAAA"], TerritoryNeeds { prey: 1000.0 }) == 1
}

test "a territory can't outgrow the largest area" {
  expect count(["AAAAAA"], TerritoryNeeds { prey: 1200.0, max_km2: 599.0 }) == 0
  expect count(["AAAAAA"], TerritoryNeeds { prey: 1200.0, max_km2: 600.0 }) == 1
}

test "a territory is one piece of one range" {
  two_cells = TerritoryNeeds { prey: 400.0 }
  expect count([each("AB", "A.A", "A#A", "A0A", "..")], two_cells) == 0
  expect count(["A0", "0A"], two_cells) == 0
}

test "the richest ground goes first, and poor habitat not at all" {
  var land = sketch(["AAAAB"])
  land.cells[0].habitat = 0.2
  land.cells[4].prey_per_km2 = 4.0
  territories = carve(land, TerritoryNeeds { prey: 400.0 })
  expect territories.by_cell == [none, 1, 1, none, 0]
  expect territories.all
    == [Territory { core: 4, range: 1, prey: 400.0 }, Territory { core: 1, range: 0, prey: 400.0 }]
  expect territories.in_range(0) == [1]
}

test "reach is measured on foot, and ends at a closed corridor" {
  land = sketch(["A#B", "#0#"])
  territories = carve(land, TerritoryNeeds {})
  expect territories.reach(land, 1000.0) == [[0], [1]]

  open = sketch(["A#B", ".0."])
  expect territories.reach(open, 28.0) == [[0], [1]]
  expect territories.reach(open, 29.0) == [[0, 1], [1, 0]]
  expect territories.reach(open.closing([0]), 1000.0) == [[0], [1]]
}

test "reach runs from core to core, and not to a territory's edge" {
  land = sketch(["AABB"])
  territories = carve(land, TerritoryNeeds { prey: 400.0 })
  expect territories.reach(land, 19.0) == [[0], [1]]
  expect territories.reach(land, 20.0) == [[0, 1], [1, 0]]
}

test "neither a partial barrier nor poor habitat shortens reach" {
  var land = sketch(["A:B"])
  land.cells[1].habitat = 0.0
  expect carve(land, TerritoryNeeds {}).reach(land, 20.0) == [[0, 1], [1, 0]]
}

test "a territory may include a partial barrier or the poorest habitat allowed, but no wall" {
  var land = sketch(["AAA"])
  land.cells[0].barrier = 1.0
  land.cells[2].barrier = 0.9
  land.cells[2].habitat = 0.5
  expect carve(land, TerritoryNeeds { prey: 400.0, min_habitat: 0.5 }).by_cell == [none, 0, 0]
  expect carve(land, TerritoryNeeds { prey: 400.0, min_habitat: 0.6 }).all.is_empty()
}

test "0.4 prey in each of 500 km² is just enough for a territory, whatever the cells' size" {
  (metres, cells) = each((1000.0, 500), (2000.0, 125), (500.0, 2000))
  var land = with_cell_metres(sketch(["A".repeat(cells)]), metres)
  for edit ground in land.cells { ground.prey_per_km2 = 0.4 }
  expect carve(land, TerritoryNeeds {}).all.size == 1
}

test "habitat of 0.7 meets a minimum of 0.7, even from a grid of 32-bit floats" {
  var land = sketch(["A"])
  land.cells[0].habitat = 0.69999998807907104492
  expect carve(land, TerritoryNeeds { min_habitat: 0.7 }).all.size == 1
}

test "cores 32.3 km apart are within a reach of 32.3 km" {
  land = with_cell_metres(sketch(["A{".".repeat(322)}B"]), 100.0)
  expect carve(land, TerritoryNeeds { prey: 0.01 }).reach(land, 32.3) == [[0, 1], [1, 0]]
}

type Hundredths = Int where 1 <= it <= 100
type CellCount = Int where 1 <= it <= 400

// A figure in hundredths, as it's read from a grid of 64-bit or 32-bit floats.
fn as_exported(hundredths: Int, is_32_bit: Bool) -> F64 {
  figure = F64(hundredths) / 100.0
  if is_32_bit { F64(F32(figure)) } else { figure }
}

test "ground that just meets every need has its territories, and none if it just misses one" (
  cells: CellCount,
  prey: Hundredths,
  habitat: Hundredths,
  is_32_bit: Bool,
) {
  metres = each(30, 100, 200, 250, 1000, 2000)
  var land = with_cell_metres(sketch(["A".repeat(3 * cells)]), F64(metres))
  for edit ground in land.cells {
    ground.prey_per_km2 = as_exported(prey, is_32_bit)
    ground.habitat = as_exported(habitat, is_32_bit)
  }

  square_metres = cells * metres * metres
  met = TerritoryNeeds {
    prey: F64(square_metres * prey) / 1e8,
    min_habitat: F64(habitat) / 100.0,
    max_km2: F64(square_metres) / 1e6,
  }

  expect carve(land, met).all.size == 3
  expect carve(land, TerritoryNeeds { ..met, prey: met.prey * 1.00001 }).all.is_empty()
  expect carve(land, TerritoryNeeds { ..met, max_km2: met.max_km2 * 0.99999 }).all.is_empty()
  for edit ground in land.cells { ground.habitat = ground.habitat * 0.99999 }
  expect carve(land, met).all.is_empty()
}

test "exactly a quarter more prey than is needed is no excess, and a little more is" (
  prey: Hundredths,
  cells: CellCount,
  is_32_bit: Bool,
) {
  metres = each(30, 250, 1000, 20_000)
  var land = with_cell_metres(sketch(["A".repeat(cells)]), F64(metres))
  for edit ground in land.cells { ground.prey_per_km2 = as_exported(prey, is_32_bit) }

  quarter_over = TerritoryNeeds { prey: F64(4 * metres * metres * prey) / 5e8 }
  expect not carve(land, quarter_over).have_excess_prey(0, quarter_over)
  more = TerritoryNeeds { prey: quarter_over.prey * 0.99999 }
  expect carve(land, more).have_excess_prey(0, more)
}

test "a reach that's just long enough finds a core, and one that's a metre shorter doesn't" {
  (metres, steps) = (each(30, 100, 250), each(1..400))
  land = with_cell_metres(sketch(["A{".".repeat(steps - 1)}B"]), F64(metres))
  territories = carve(land, TerritoryNeeds { prey: 0.001 })
  expect territories.reach(land, F64(steps * metres) / 1000.0) == [[0, 1], [1, 0]]
  expect territories.reach(land, F64(steps * metres - 1) / 1000.0) == [[0], [1]]
}

test "a meadow with prey enough has a territory, though its edge cells can't be the core" {
  expect count(["aAAAa"], TerritoryNeeds { prey: 600.0, max_km2: 300.0 }) == 1
  expect carve(meadow(1000, 30.0, 30.0), TerritoryNeeds {}).all.size == 1
}

// A bare range 60 km square, but for a round meadow of about 450 km² and 225 prey.
fn meadow(cell_metres: Int, east_km: F64, south_km: F64) -> Terrain {
  side = 60_000 / cell_metres
  row = "A".repeat(side)
  var land = with_cell_metres(sketch(List.filled(side, row[..])), F64(cell_metres))
  cell_km = F64(cell_metres) / 1000.0
  for cell, edit ground in land.cells {
    (across, down) = (F64(cell % side) * cell_km - east_km, F64(cell / side) * cell_km - south_km)
    ground.prey_per_km2 = if across * across + down * down <= 12.0 * 12.0 { 0.5 } else { 0.0 }
  }

  land
}

test "such a meadow has its territory wherever it lies, in large cells or small" {
  land = meadow(each(2000, 1000, 500), each(13.0, 24.3, 47.0), each(13.0, 35.6))
  expect carve(land, TerritoryNeeds {}).all.size == 1
}

// The shortest walk to each cell, found by trying every step until none shortens any.
fn plain_metres(land: Terrain, start: Cell) -> List<F64> {
  var metres = List.filled(land.cells.size, F64.infinity())
  metres[start] = 0.0
  loop {
    before = copy metres
    for from in 0..metres.size {
      for heading in 0..8 {
        step = land.step(from, heading) else continue
        length = land.extent.cell_metres * F64(1 + heading % 2).sqrt()
        metres[step.to] = min(metres[step.to], metres[from] + length)
      }
    }

    if metres == before { return metres }
  }
}

test "reach is the shortest walk, to a millionth, in cells of any size" (seed: u64) {
  var rng = random.new(seed)
  cell_metres = each(1.0, 1e6, 1e6.pow(rng.float()))
  land = with_cell_metres(patchy_land(edit rng), cell_metres)
  territories = carve(land, TerritoryNeeds { prey: 3.0 * land.cell_km2(), max_km2: 1e9 })
  cores = territories.all.map(territory => territory.core)
  if cores.is_empty() { return }

  hers = rng.below(cores.size)
  metres = plain_metres(land, cores[hers])

  // A study can't give a reach of over 40,000 km.
  walks = cores.map(core => metres[core]).filter(walk => walk <= 4e7)
  limit = walks[rng.below(walks.size)] * (1.0 - each(0.0, 0.999e-6, 1.001e-6))
  near = territories.reach(land, limit / 1000.0)[hers]
  for his, core in cores { expect near.has(his) == (metres[core] <= limit * 1.000001) }
}

// Grows a whole patch from each core in its turn, richest first, and returns each cell's territory.
fn plain_carve(take land: Terrain, prey: F64, most_cells: Int) -> List<TerritoryId?> {
  for edit ground in land.cells {
    if ground.corridor is not none { ground.barrier = 1.0 }
  }

  var by_cell: List<TerritoryId?> = List.filled(land.cells.size, none), found = 0
  var search = graph.Search.new(land.cells.size), passed_over = Set<Cell>()
  turns =
    List.filled_by(land.cells.size, cell => cell).sorted_by(cell => -land.cells[cell].prey_per_km2)
  for core in turns {
    terrain.Ground { place, barrier, .. } = land.cells[core]
    if by_cell[core] is not none or place == land.between_ranges() or barrier == 1.0 { continue }
    if passed_over.has(core) { continue }

    var nearest = List<Cell>()
    land.spread(
      edit search,
      core,
      cell => by_cell[cell] is none and land.cells[cell].place == place,
      (cell, _) => {
        nearest.push(cell)
        nearest.size < most_cells
      },
    )

    var size = 0, gathered = 0.0
    while size < nearest.size and gathered < prey {
      gathered += 100.0 * land.cells[nearest[size]].prey_per_km2
      size += 1
    }

    if gathered < prey {
      passed_over.extend(nearest[..size / 100])
    } else {
      for cell in nearest[..size] { by_cell[cell] = found }
      found += 1
    }
  }

  by_cell
}

// These territories have too few cells for `carve` to skip any that are next to a failed core.
test "every cell that can be a territory's core in its turn becomes one" (seed: u64) {
  var rng = random.new(seed)
  for _ in 0..10 {
    land = patchy_land(edit rng)
    most_cells = rng.between(1, 30)
    prey = 100.0 * F64(rng.between(1, 3 * most_cells))
    expect carve(land, TerritoryNeeds { prey, max_km2: 100.0 * F64(most_cells) }).by_cell
      == plain_carve(land, prey, most_cells)
  }
}

test "on thin ground with a few meadows, large territories are the plain way's too" (seed: u64) {
  var rng = random.new(seed)
  land = thin_land(edit rng, 32)
  most_cells = rng.between(20, 420)

  // That's a little more than the thin ground has by itself.
  thin = land.cells.map(ground => ground.prey_per_km2).sorted_by(prey => prey)[0]
  prey = 100.0 * (thin * F64(most_cells) + F64(rng.between(1, 60)))
  expect carve(land, TerritoryNeeds { prey, max_km2: 100.0 * F64(most_cells) }).by_cell
    == plain_carve(land, prey, most_cells)
}

// The cores on one bare row of cells, where each herd is a cell and its prey per km².
fn cores_among(herds: [(Cell, F64)], prey: F64, most_cells: Int) -> List<Cell> {
  var land = sketch(["a".repeat(1000)])
  for (cell, density) in herds { land.cells[cell].prey_per_km2 = density }
  carved = carve(land, TerritoryNeeds { prey, max_km2: 100.0 * F64(most_cells) })
  expect carved.by_cell == plain_carve(land, prey, most_cells)
  carved.all.map(territory => territory.core)
}

test "a core that couldn't reach enough prey can, once a territory hems it in" {
  expect cores_among([(30, 5.0), (70, 5.0), (72, 1.0), (111, 9.0)], 1000.0, 41) == [50, 71]
}

test "cores that are far from any prey pass over their nearest hundredth, as others do" {
  first = each(400..403)
  expect cores_among([(first, 1.0), (first + 480, 1.0)], 200.0, 500).size == 1
}

// Lists each cell that's in a territory with that territory's core, by where they were at first.
fn cells_and_cores(layout: Territories, origins: [Cell]) -> List<(Cell, Cell)> {
  var found = List<(Cell, Cell)>()
  for cell, territory in layout.by_cell {
    if territory is some(id) { found.push((origins[cell], origins[layout.all[id].core])) }
  }

  found.sorted()
}

fn layouts_on(map: sketches.Moved, needs: TerritoryNeeds) -> List<List<(Cell, Cell)>> {
  layouts.carve_all(map.land, needs).map(layout => cells_and_cores(layout, map.origins)).sorted()
}

test "mirroring or turning a map gives the same eight layouts, mirrored or turned" (seed: u64) {
  var rng = random.new(seed)
  land = patchy_land(edit rng)
  most_cells = rng.between(1, 30)
  needs = TerritoryNeeds {
    prey: 100.0 * F64(rng.between(1, 2 * most_cells)),
    max_km2: 100.0 * F64(most_cells),
  }

  expect layouts_on(moved(land, each(false, true), each(0..4)), needs)
    == layouts_on(moved(land, false, 0), needs)
}

test "the first future's layout is the one that goes from the north-west, row by row" (seed: u64) {
  var rng = random.new(seed)
  land = patchy_land(edit rng)
  prey = 100.0 * F64(rng.between(1, 12))
  expect layouts.carve_all(land, TerritoryNeeds { prey })[layouts.of_future(1)].by_cell
    == plain_carve(land, prey, 5)
}
