import ./sketches { sketch }

fn Terrain.neighbours(self, cell: Cell) -> List<Cell> {
  List.filled_by(8, heading => @step(cell, heading)).filter_map(step => step?.to)
}

test "a step never leaves the map or wraps round it" {
  open = sketch(["...", "...", "..."])
  expect open.neighbours(4) == [1, 2, 5, 8, 7, 6, 3, 0]
  expect open.neighbours(2) == [5, 4, 1]
  expect open.neighbours(6) == [3, 4, 7]
}

test "a slanting fence has no gaps at its corners" {
  expect sketch([".#", "#."]).neighbours(0).is_empty()
  expect sketch(["#.", ".#"]).neighbours(1).is_empty()
  expect sketch([".:", "#."]).step(0, 3) == Step { to: 3, barrier: 0.5 }
  expect sketch(["..", "#."]).step(0, 3) == Step { to: 3, barrier: 0.0 }
}

test "closing a corridor blocks it, and no other" {
  expect sketch(["0.1"]).closing([0]).neighbours(1) == [2]
}

test "corridors that are closed together leave no gap where their corners meet" {
  land = sketch([".0", "1."])
  expect land.closing([each(0, 1)]).neighbours(0).has(3)
  expect land.closing(each([0, 1], [1, 0])).neighbours(0).is_empty()
}

test "spreading measures the way round a barrier" {
  land = sketch([".#.", "..."])
  var search = graph.Search.new(6), seen = List<(Cell, Text)>()
  land.spread(
    edit search,
    0,
    cell => cell != 5,
    (cell, metres) => {
      seen.push((cell, metres.to_fixed(3)))
      true
    },
  )

  expect seen == [(0, "0.000"), (3, "10000.000"), (4, "14142.136"), (2, "28284.271")]
}
