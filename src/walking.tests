import ./sketches { sketch }

// Counts how many of 1,000 walks from `start` reach a cell that `is_goal` accepts.
fn successes(land: Terrain, start: Cell, km: Kilometres, is_goal: fn(Cell) -> Bool) -> Int {
  var rng = random.new(1)
  footing = Footing.new(land)
  gait = Gait { km, straight_km: 20.0 }
  List.filled_by(1000, _ => footing.walk(start, gait, edit rng, is_goal)).count(is_goal)
}

test "a walk ends at the first cell that suits, even where it began" {
  var rng = random.new(1)
  goal = each(0, 2)
  gait = Gait { km: 5000.0, straight_km: 20.0 }
  expect Footing.new(sketch(["....."])).walk(0, gait, edit rng, cell => cell >= goal) == goal
}

test "a straight walk covers its distance, and part of a step counts by chance" {
  var rng = random.new(1)
  expect Footing.new(sketch(["........"]))
      .walk(0, Gait { km: 50.0, straight_km: 1e9 }, edit rng, _ => false)
    == 5
  expect successes(sketch([".."]), 0, 0.0, cell => cell == 1) == 0
  expect 250 < successes(sketch([".."]), 0, 3.0, cell => cell == 1) < 350
}

test "half a barrier turns back half the cats, however many ways lead over it" {
  expect 450 < successes(sketch([":.:"]), 1, 10.0, cell => cell != 1) < 550
}

test "cats are slow to leave good habitat for poor, and quick to return" {
  var land = sketch([".."])
  land.cells[1].habitat = 0.2
  expect 160 < successes(land, 0, 10.0, cell => cell == 1) < 240
  expect successes(land, 1, 10.0, cell => cell == 0) == 1000
}

test "a rare cat strikes out across land with no habitat at all" {
  var land = sketch([".."])
  land.cells[1].habitat = 0.0
  expect 0 < successes(land, 0, 10.0, cell => cell == 1) < 25
}

test "cats find the gap in a slanting wall, unless it's closed" {
  land = sketch(["AAA#", "AA0B", "A#BB", "#BBB"])
  expect successes(land, 0, 300.0, cell => land.cells[cell].place == 1) > 500
  expect successes(land.closing(0), 0, 300.0, cell => land.cells[cell].place != 0) == 0
}
