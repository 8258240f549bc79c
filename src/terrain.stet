// The ground, and the steps that a cat can take across it.
import graph
import ./assumptions { Fraction }
import ./grid { Extent }

// A position in a terrain's cells.
pub type Cell = Size

// A position in the study's ranges. The one after the last range is all the land between them.
pub type Place = Size

pub data Ground {
  habitat: Fraction,
  prey_per_km2: F64,
  barrier: Fraction,  // The chance that it turns a cat back.
  place: Place,
  corridor: Size? = none,
}

pub data Terrain { extent: Extent, cells: List<Ground>, range_count: Size }

// Eighths of a turn, clockwise from north.
pub type Heading = Int where 0 <= it < 8

const eastward: [Int; 8] = [0, 1, 1, 1, 0, -1, -1, -1]
const southward: [Int; 8] = [-1, -1, 0, 1, 1, 1, 0, -1]

pub const solid = 1.0

pub data Step { to: Cell, barrier: F64 }

pub fn Terrain.between_ranges(self) -> Place { @range_count }

pub fn Terrain.cell_km2(self) -> F64 { (@extent.cell_metres / 1000.0).powi(2) }

pub fn Terrain.step_metres(self, heading: Heading) -> F64 {
  if heading % 2 == 0 { @extent.cell_metres } else { @extent.cell_metres * 2.0.sqrt() }
}

// The cell next to `from`, which the caller knows to be on the map.
pub fn Terrain.neighbour(self, from: Cell, heading: Heading) -> Cell {
  from + southward[heading] * @extent.columns + eastward[heading]
}

// `neighbour`, for a cell that may be off the map.
pub spec fn Terrain.cell_toward(self, from: Int, heading: Heading) -> Int {
  from + southward[heading] * @extent.columns + eastward[heading]
}

// Whether there's such a cell, with no solid barrier on it.
pub spec fn Terrain.is_passable(self, cell: Int) -> Bool {
  0 <= cell < @cells.size and @cells[cell].barrier < solid
}

// Whether `to` is a passable cell next to `from`, and not across the corner where two solid
// barriers meet.
pub spec fn Terrain.leads_to(self, from: Int, to: Int) -> Bool {
  columns = @extent.columns
  columns > 0 and @is_passable(to) and any east in -1..2 {
    any south in -1..2 {
      to == from + south * columns + east
        and 0 <= from % columns + east < columns
        and (east == 0 or south == 0 or @is_passable(from + east) or @is_passable(to - east))
    }
  }
}

// Whether solid barriers and the map's edges leave no way out of these cells.
pub spec fn Terrain.encloses(self, area: [Int]) -> Bool {
  every from in area {
    every to in 0..@cells.size {
      if @leads_to(from, to) { area.has(to) }
    }
  }
}

// Returns none if the map's edge or a solid barrier is in the way.
pub fn Terrain.step(self, from: Cell, heading: Heading) -> Step? {
  claim if result is some(step) { @cells[step.to].barrier < solid }
  claim if result is some(step) {
    step.to == @cell_toward(from, heading) and @leads_to(from, step.to)
  }

  column = from % @extent.columns + eastward[heading]
  row = from / @extent.columns + southward[heading]
  if not (0 <= column < @extent.columns and 0 <= row < @extent.rows) { return none }

  to = @neighbour(from, heading)
  var barrier = @cells[to].barrier
  if barrier >= solid { return none }

  // A fence that runs slantwise touches itself only at corners, where a cat mustn't slip through.
  if heading % 2 == 1 {
    beside = @cells[from + eastward[heading]].barrier
    other_side = @cells[to - eastward[heading]].barrier
    barrier = max(barrier, min(beside, other_side))
  }

  if barrier < solid { Step { to, barrier } } else { none }
}

// Returns this terrain with a solid barrier on every cell of these corridors.
pub fn Terrain.closing(self, corridors: [Size]) -> Terrain {
  claim result.cells.size == @cells.size
  claim every cell, ground in @cells {
    if ground.corridor is some(corridor) and corridors.has(corridor) {
      result.cells[cell].barrier == solid
    } else {
      identical(result.cells[cell], ground)
    }
  }

  cells = @cells.map(ground => {
    is_closed = ground.corridor is some(corridor) and corridors.has(corridor)
    if is_closed { Ground { ..ground, barrier: solid } } else { ground }
  })

  Terrain { extent: @extent, cells, range_count: @range_count }
}

// A search adds up whole numbers, so that equally long walks tie exactly. These are the costs of a
// straight step and a slanting one, whose ratio is as close to √2 as a float can tell.
const straight_cost: u32 = 93_222_358
const slanting_cost: u32 = 131_836_323

// Visits the cells that can be walked to from `start`, nearest first, with the metres to each,
// until `visit` returns false. `search` is only working memory, which is costly to make each time.
pub fn Terrain.spread(
  self,
  edit search: graph.Search,
  start: Cell,
  may_enter: fn(Cell) -> Bool,
  visit: fn(Cell, F64) -> Bool,
) {
  metres_per_cost = @extent.cell_metres / F64(straight_cost)

  // allow(slow-guard): the list of starts has only one item.
  search.start([graph.Step { to: start, cost: 0 }])
  while search.next() is some((cell, total)) and visit(cell, F64(total) * metres_per_cost) {
    for heading in 0..8 {
      step = @step(cell, heading) else continue
      if not may_enter(step.to) { continue }
      cost = if heading % 2 == 0 { straight_cost } else { slanting_cost }
      _ = search.relax(graph.Step { to: step.to, cost })
    }
  }
}

// Whether a cat can enter none of this corridor's cells, or can't walk between all those that it
// can enter without leaving the corridor.
pub fn Terrain.is_drawn_shut(self, corridor: Size) -> Bool {
  is_way = @cells.map(ground => ground.corridor == corridor and ground.barrier < solid)
  start = is_way.find(true) else return true
  var search = graph.Search.new(@cells.size), reached = 0
  @spread(
    edit search,
    start,
    cell => is_way[cell],
    (_, _) => {
      reached += 1
      true
    },
  )

  reached < is_way.count(is_in => is_in)
}
