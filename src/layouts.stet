// The eight layouts of territories. No input says where territories really lie, and a single layout
// would favour one side of the map, so futures take these in turn.
import parallel
import ./assumptions { TerritoryNeeds }
import ./grid { Extent }
import ./terrain { Cell, Terrain }
import ./territories { Territories, Territory, TerritoryId }

// The orders in which equally rich or equally near cells take their turns. Opposite corners are
// next to each other, so that even a run of a few futures is about balanced.
table Order          | from_south: Bool | from_east: Bool | by_columns: Bool {
  north_west_rows    | false            | false           | false
  south_east_rows    | true             | true            | false
  north_east_rows    | false            | true            | false
  south_west_rows    | true             | false           | false
  north_west_columns | false            | false           | true
  south_east_columns | true             | true            | true
  north_east_columns | false            | true            | true
  south_west_columns | true             | false           | true
}

const layout_count = 8

// A position in the list of all layouts.
pub type LayoutId = Int where 0 <= it < layout_count

// Futures are numbered from 1.
pub fn of_future(number: Int) -> LayoutId { (number - 1).floor_mod(layout_count) }

pub fn carve_all(land: Terrain, needs: TerritoryNeeds) -> List<Territories> {
  claim result.size == 8

  parallel.filled_by(layout_count, layout => carve(land, needs, Order.all[layout]))
}

// `territories.carve` goes row by row from the north-west. So it's given the map mirrored or turned
// to put the cells in this order, and its answer is turned back.
fn carve(land: Terrain, needs: TerritoryNeeds, order: Order) -> Territories {
  Extent { columns, rows, .. } = land.extent
  extent = if order.by_columns {
    Extent { ..land.extent, columns: rows, rows: columns }
  } else {
    land.extent
  }

  cells = List.filled_by(land.cells.size, turn => land.cells[order.cell(land.extent, turn)])
  turned = territories.carve(Terrain { extent, cells, range_count: land.range_count }, needs)

  var by_cell: List<TerritoryId?> = List.filled(land.cells.size, none)
  for turn, territory in turned.by_cell { by_cell[order.cell(land.extent, turn)] = territory }
  all = turned.all.map(one => Territory { ..one, core: order.cell(land.extent, one.core) })
  Territories { all, by_cell }
}

// The cell whose turn this is, counting from 0.
fn Order.cell(self, extent: Extent, turn: Int) -> Cell {
  (down, across) = if @by_columns {
    (turn % extent.rows, turn / extent.rows)
  } else {
    (turn / extent.columns, turn % extent.columns)
  }

  row = if @from_south { extent.rows - 1 - down } else { down }
  column = if @from_east { extent.columns - 1 - across } else { across }
  row * extent.columns + column
}
