import random
import ./sketches { sketch }

fn Terrain.neighbours(self, cell: Cell) -> List<Cell> {
  List.filled_by(8, heading => @step(cell, heading)).filter_map(step => step?.to)
}

test "a step never leaves the map or wraps round it" {
  open = sketch(["...", "...", "..."])
  expect open.neighbours(4) == [1, 2, 5, 8, 7, 6, 3, 0]
  expect open.neighbours(2) == [5, 4, 1]
  expect open.neighbours(6) == [3, 4, 7]
}

test "a slanting fence has no gaps at its corners" {
  expect sketch([".#", "#."]).neighbours(0).is_empty()
  expect sketch(["#.", ".#"]).neighbours(1).is_empty()
  expect sketch([".:", "#."]).step(0, 3) == Step { to: 3, barrier: 0.5 }
  expect sketch(["..", "#."]).step(0, 3) == Step { to: 3, barrier: 0.0 }
}

test "closing a corridor blocks it, and no other" {
  expect sketch(["0.1"]).closing([0]).neighbours(1) == [2]
}

test "corridors that are closed together leave no gap where their corners meet" {
  land = sketch([".0", "1."])
  expect land.closing([each(0, 1)]).neighbours(0).has(3)
  expect land.closing(each([0, 1], [1, 0])).neighbours(0).is_empty()
}

test "spreading measures the way round a barrier" {
  land = sketch([".#.", "..."])
  var search = graph.Search.new(6), seen = List<(Cell, Text)>()
  land.spread(
    edit search,
    0,
    cell => cell != 5,
    (cell, metres) => {
      seen.push((cell, metres.to_fixed(3)))
      true
    },
  )

  expect seen == [(0, "0.000"), (3, "10000.000"), (4, "14142.136"), (2, "28284.271")]
}

test "a corridor is drawn shut if no cat can enter it, or it's in pieces" {
  expect sketch(["0#", "#0"]).is_drawn_shut(0)
  expect sketch([each("0.0", "010", "0A0")]).is_drawn_shut(0)

  var land = sketch([each(".0.", "000"), "..."])
  land.cells[1].barrier = solid
  expect land.is_drawn_shut(0)
}

test "but not by a partial barrier, one open corner, or a wall at its end or along its side" {
  expect not sketch([each("0.", "0:", "00", "01"), "#0"]).is_drawn_shut(0)
  expect not sketch(["A#0#B"]).is_drawn_shut(0)

  (beside, cell, barrier) = each(("###", 1, 0.99), ("###", 0, solid), ("000", 1, solid))
  var land = sketch(["000", beside])
  land.cells[cell].barrier = barrier
  expect not land.is_drawn_shut(0)
}

test "on any map, a corridor is drawn shut unless its open cells join up as one piece" (seed: u64) {
  var rng = random.new(seed), land = sketch(["....", "....", "...."])
  for edit ground in land.cells {
    ground.barrier = [0.0, 0.99, solid][rng.below(3)]
    if rng.chance(0.8) {
      ground.corridor = if rng.chance(0.75) { 0 } else { 1 }
    }
  }

  corridor = each(0, 1)
  is_wall = land.cells.map(ground => ground.barrier == solid)
  open = List
    .filled_by(12, cell => cell)
    .filter(cell => land.cells[cell].corridor == corridor and not is_wall[cell])
  var joined = graph.UnionFind.new(), pieces = open.size
  for from in open {
    for to in open {
      (across, down) = (to % 4 - from % 4, to / 4 - from / 4)
      if max(across.abs(), down.abs()) > 1 { continue }
      if is_wall[from + across] and is_wall[to - across] { continue }
      if joined.union(from, to) { pieces -= 1 }
    }
  }

  expect land.is_drawn_shut(corridor) == (pieces != 1)
}
