// Divides the ranges into territories by their prey, and finds which are within reach of which.
import graph
import ./assumptions { Kilometres, TerritoryNeeds }
import ./free_ground { FreeGround }
import ./terrain { Cell, Place, Terrain, solid }

// A position in the list of all territories.
pub type TerritoryId = Size

// The core is the cell that the territory was grown from.
pub data Territory { core: Cell, range: Place, prey: F64 }

pub data Territories { all: List<Territory>, by_cell: List<TerritoryId?> }

// For each territory, those whose cores are within reach of its own, nearest first.
pub type Reach = List<List<TerritoryId>>

// A study's figures are decimals, which floats only come close to, and a grid's may have been kept
// in 32 bits. So to miss a limit by a millionth is to meet it.
fn is_at_least(amount: F64, limit: F64) -> Bool { amount >= limit * (1.0 - 1e-6) }

// Grows each territory outward from the richest free cell until it holds enough prey. Equally rich
// or equally near cells take their turns row by row from the north-west.
pub fn carve(take land: Terrain, needs: TerritoryNeeds) -> Territories {
  // No territory covers or straddles a corridor, so a closure leaves every territory whole.
  for edit ground in land.cells {
    if ground.corridor is not none { ground.barrier = solid }
  }

  is_free = land.cells.map(ground => {
    ground.place != land.between_ranges()
      and ground.barrier < solid
      and is_at_least(ground.habitat, needs.min_habitat)
  })

  cores = List
    .filled_by(land.cells.size, cell => cell)
    .filter(cell => is_free[cell])
    .sorted_by(cell => -land.cells[cell].prey_per_km2)

  var territories = Territories { all: [], by_cell: List.filled(land.cells.size, none) }
  var search = graph.Search.new(land.cells.size)
  var has_lost_turn = List.filled(land.cells.size, false)
  var free = FreeGround.new(land, is_free, most_cells(land, needs))
  for core in cores {
    if not free.has(core) or has_lost_turn[core] { continue }

    match try_core(land, needs.prey, edit free, core, edit search) {
      :territory(patch) => {
        for cell in patch.cells { territories.by_cell[cell] = territories.all.size }
        territories.all.push(Territory { core, range: land.cells[core].place, prey: patch.prey })
        free.remove_territory(patch.cells)
      }
      :falls_short(nearest) => for cell in nearest { has_lost_turn[cell] = true }
      :poor_pocket(cells) => free.remove_pocket(cells)
    }
  }

  territories
}

// What comes of a core's turn.
type Attempt =
  | territory(Patch)
  | falls_short(nearest: List<Cell>)  // Its largest area is too poor, so these lose their turn.
  | poor_pocket(List<Cell>)           // It can reach only these cells, and they're too poor.

// It changes no cell of `free`, but improves its bound.
fn try_core(
  land: Terrain,
  needed_prey: F64,
  edit free: FreeGround,
  core: Cell,
  edit search: graph.Search,
) -> Attempt {
  // When a core falls short, the nearest hundredth of its patch would reach much the same ground,
  // and trying it all would take hours in small cells. A core any further off may well reach prey
  // that this one missed.
  turns_lost = free.most_cells / 100

  // A core that's sure to fall short is only grown far enough to find those cells. So the bound
  // saves time, and changes no territory.
  if free.most_prey(core) is some(prey) and not is_at_least(prey, needed_prey) {
    return :falls_short(grow(land, needed_prey, turns_lost, free, core, edit search).cells)
  }

  patch = grow(land, needed_prey, free.most_cells, free, core, edit search)
  if is_at_least(patch.prey, needed_prey) { return :territory(patch) }
  if patch.cells.size < free.most_cells { return :poor_pocket(patch.cells) }

  free.learn(patch.cells, patch.metres)
  :falls_short(patch.cells[..turns_lost])
}

// The most cells that a territory on this map may have.
fn most_cells(land: Terrain, needs: TerritoryNeeds) -> Size {
  for size in 0..land.cells.size {
    if not is_at_least(needs.max_km2, F64(size + 1) * land.cell_km2()) { return size }
  }

  land.cells.size
}

// The cells are nearest first, and `metres` has the walk from the core to each.
type Patch { cells: List<Cell> = [], metres: List<F64> = [], prey: F64 = 0.0 }

fn grow(
  land: Terrain,
  needed_prey: F64,
  cell_limit: Size,
  free: FreeGround,
  core: Cell,
  edit search: graph.Search,
) -> Patch {
  range = land.cells[core].place
  var patch = Patch {}
  land.spread(
    edit search,
    core,
    cell => free.has(cell) and land.cells[cell].place == range,
    (cell, metres) => {
      if patch.cells.size == cell_limit { return false }

      patch.cells.push(cell)
      patch.metres.push(metres)
      patch.prey += land.cells[cell].prey_per_km2 * land.cell_km2()
      not is_at_least(patch.prey, needed_prey)
    },
  )

  patch
}

pub fn Territories.in_range(self, range: Place) -> List<TerritoryId> {
  var ids = List<TerritoryId>()
  for id, territory in @all {
    if territory.range == range { ids.push(id) }
  }

  ids
}

// Whether a range's territories hold on average over a quarter more prey than they need. A cell is
// never split, so that's a sign of cells that are too large.
pub fn Territories.have_excess_prey(self, range: Place, needs: TerritoryNeeds) -> Bool {
  ids = @in_range(range)
  not is_at_least(1.25 * needs.prey * F64(ids.size), ids.sum(id => @all[id].prey))
}

// Distances are walked from core to core, round any solid barriers.
pub fn Territories.reach(self, land: Terrain, reach_km: Kilometres) -> Reach {
  var search = graph.Search.new(land.cells.size)
  @all.map(territory => {
    var near = List<TerritoryId>()
    land.spread(
      edit search,
      territory.core,
      _ => true,
      (cell, metres) => {
        if not is_at_least(reach_km * 1000.0, metres) { return false }
        if @by_cell[cell] is some(id) and @all[id].core == cell { near.push(id) }
        true
      },
    )

    near
  })
}
