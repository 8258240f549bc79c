// The cells that a territory could still take, with a quick upper bound on the prey that a patch of
// them could gather round a core. In small cells, growing every patch to find that out takes
// minutes.
import ./terrain { Cell, Terrain }

// The prey per km² in a tile's free cells: the most in any one, and their sum.
type Stock { richest: F64 = 0.0, total: F64 = 0.0 }

// No cell of a core's patch is more than this many steps from it. That only holds during one round,
// since a patch has to go further once a territory has taken ground from it.
type Span { steps: u32 = 0, round: u32 = 0 }

// A core's patch is the `most_cells` free cells of its range that are nearest to it on foot.
// Only this module can change which cells are free, so the bound can't go stale.
pub type FreeGround {
  land: read Terrain,
  pub readonly most_cells: Size,
  is_free: List<Bool>,  // By cell.
  tile_side: Size,
  stocks: List<Stock?>,  // By tile, row by row. Each is worked out when it's needed.
  spans: List<Span>,     // By core.
  round: u32 = 1,
}

pub fn FreeGround.new(land: Terrain, take is_free: List<Bool>, most_cells: Size) -> FreeGround {
  // Smaller tiles would give a tighter bound, but take longer to add up.
  tile_side = most_cells.isqrt().isqrt() + 1
  tile_count = land.extent.rows.ceil_div(tile_side) * land.extent.columns.ceil_div(tile_side)
  FreeGround {
    land,
    most_cells,
    is_free,
    tile_side,
    stocks: List.filled(tile_count, none),
    spans: List.filled(land.cells.size, Span {}),
  }
}

pub fn FreeGround.has(self, cell: Cell) -> Bool { @is_free[cell] }

// Learns from a whole patch, given nearest first with the metres from its core. Each of its cells
// can reach all the others by way of that core, so its own patch can't go any further than that.
pub fn FreeGround.learn(edit self, cells: [Cell], metres: [F64]) {
  require cells.size == @most_cells, metres.size == @most_cells

  for at, cell in cells {
    walk = (metres[at] + metres[metres.size - 1]) / @land.extent.cell_metres
    steps = u32(walk.ceil().to_int() else panic("a walk's length is bounded"))
    edit span = @spans[cell]
    if span.round != @round or steps < span.steps { span = Span { steps, round: @round } }
  }
}

pub fn FreeGround.remove_territory(edit self, cells: [Cell]) {
  @remove(cells)
  @round += 1
}

// A pocket is cut off from all other free ground, so no other core's span changes.
pub fn FreeGround.remove_pocket(edit self, cells: [Cell]) { @remove(cells) }

fn FreeGround.remove(edit self, cells: [Cell]) {
  for cell in cells {
    @is_free[cell] = false
    (row, column) = (cell / @land.extent.columns, cell % @land.extent.columns)
    @stocks[@tile(row / @tile_side, column / @tile_side)] = none
  }
}

// Returns at least as much prey as the core's patch holds, or none if there's no quick bound.
pub fn FreeGround.most_prey(edit self, core: Cell) -> F64? {
  span = @spans[core]
  if span.round != @round { return none }

  extent = @land.extent
  (north, south) = @tiles_near(core / extent.columns, span.steps, extent.rows)
  (west, east) = @tiles_near(core % extent.columns, span.steps, extent.columns)

  // A long, thin patch is quicker to grow.
  if (south - north + 1) * (east - west + 1) > @most_cells { return none }

  var near = List<Stock>()
  for down in north..=south {
    for across in west..=east {
      stock = @stock(down, across)
      if stock.total > 0.0 { near.push(stock) }
    }
  }

  // At best, all of a tile's prey is packed as densely as in its richest cell, and the patch takes
  // the densest first.
  near.sort_by(stock => -stock.richest)
  var room = F64(@most_cells), total = 0.0
  for stock in near {
    taken = min(room, stock.total / stock.richest)
    total += taken * stock.richest
    room -= taken
  }

  // A patch adds up its prey in another order, which may round a little higher.
  total * @land.cell_km2() * (1.0 + 1e-7)
}

// Along an axis of `size` cells, the first and last tiles that are within `steps` of the cell `at`.
fn FreeGround.tiles_near(self, at: Int, steps: Int, size: Int) -> (Int, Int) {
  (max(at - steps, 0) / @tile_side, min(at + steps, size - 1) / @tile_side)
}

fn FreeGround.tile(self, down: Int, across: Int) -> Size {
  down * @land.extent.columns.ceil_div(@tile_side) + across
}

fn FreeGround.stock(edit self, down: Int, across: Int) -> Stock {
  if @stocks[@tile(down, across)] is some(known) { return known }

  extent = @land.extent
  var stock = Stock {}
  for row in down * @tile_side..min((down + 1) * @tile_side, extent.rows) {
    for column in across * @tile_side..min((across + 1) * @tile_side, extent.columns) {
      cell = row * extent.columns + column
      if not @is_free[cell] { continue }
      stock.richest = max(stock.richest, @land.cells[cell].prey_per_km2)
      stock.total += @land.cells[cell].prey_per_km2
    }
  }

  @stocks[@tile(down, across)] = stock
  stock
}
