import ./sketches { sketch }

// Counts how many of 1,000 walks from `start` reach a cell that `is_goal` accepts.
fn successes(land: Terrain, start: Cell, km: Kilometres, is_goal: fn(Cell) -> Bool) -> Int {
  var rng = random.new(1)
  footing = Footing.new(land)
  gait = Gait { km, straight_km: 20.0 }
  List.filled_by(1000, _ => footing.walk(start, gait, edit rng, is_goal)).count(is_goal)
}

test "a walk ends at the first cell that suits, even where it began" {
  var rng = random.new(1)
  goal = each(0, 2)
  gait = Gait { km: 5000.0, straight_km: 20.0 }
  expect Footing.new(sketch(["....."])).walk(0, gait, edit rng, cell => cell >= goal) == goal
}

test "a straight walk covers its distance, and part of a step counts by chance" {
  var rng = random.new(1)
  expect Footing.new(sketch(["........"]))
      .walk(0, Gait { km: 50.0, straight_km: 1e9 }, edit rng, _ => false)
    == 5
  expect successes(sketch([".."]), 0, 0.0, cell => cell == 1) == 0
  expect 250 < successes(sketch([".."]), 0, 3.0, cell => cell == 1) < 350
}

test "half a barrier turns back half the cats, however many ways lead over it" {
  expect 450 < successes(sketch([":.:"]), 1, 10.0, cell => cell != 1) < 550
}

test "cats are slow to leave good habitat for poor, and quick to return" {
  var land = sketch([".."])
  land.cells[1].habitat = 0.2
  expect 160 < successes(land, 0, 10.0, cell => cell == 1) < 240
  expect successes(land, 1, 10.0, cell => cell == 0) == 1000
}

test "a rare cat strikes out across land with no habitat at all" {
  var land = sketch([".."])
  land.cells[1].habitat = 0.0
  expect 0 < successes(land, 0, 10.0, cell => cell == 1) < 25
}

test "cats find the gap in a slanting wall, unless it's closed" {
  land = sketch(["AAA#", "AA0B", "A#BB", "#BBB"])
  expect successes(land, 0, 300.0, cell => land.cells[cell].place == 1) > 500
  expect successes(land.closing([0]), 0, 300.0, cell => land.cells[cell].place != 0) == 0
}

// Returns where each of 4,000 walks from `start` ends.
fn ends(land: Terrain, start: Cell, gait: Gait) -> List<Cell> {
  var rng = random.new(1)
  footing = Footing.new(land)
  List.filled_by(4000, _ => footing.walk(start, gait, edit rng, _ => false))
}

// Whether that share of the walks ended at `cell`, give or take four standard deviations.
fn has_share(ended: [Cell], cell: Cell, share: F64) -> Bool {
  expected = share * F64(ended.size)
  (F64(ended.count(end => end == cell)) - expected).abs() <= 4.0 * (expected * (1.0 - share)).sqrt()
}

const one_step = Gait { km: 10.0, straight_km: 20.0 }

test "no heading is favoured, and a slanting step is the longer one" {
  ended = ends(sketch(["...", "...", "..."]), 4, one_step)
  for side in [1, 3, 5, 7] { expect has_share(ended, side, 1.0 / 8.0) }
  for corner in [0, 2, 6, 8] { expect has_share(ended, corner, 1.0 / 8.0 / 2.0.sqrt()) }
}

test "a cat that meets a wall is as likely to veer left as right" {
  ended = ends(sketch(["...", "#.#"]), 4, Gait { km: 20.0, straight_km: 1e9 })
  (left, right) = (ended.count(end => end == 0), ended.count(end => end == 2))
  expect left > 200 and (left - right).abs() < 4 * (left + right).isqrt()
}

test "a heading lasts for straight_km on average" {
  // A cat that picks a new heading after its first step turns back half the time.
  straight_km = each(5.0, 40.0)
  ended = ends(sketch(["..."]), 0, Gait { km: 20.0, straight_km })
  expect has_share(ended, 0, (1.0 - (-10.0 / straight_km).exp()) / 2.0)
}

test "a step's chance is the ratio of the habitats, at most 1, times that of passing the barrier" {
  (from, to, chance) = each((0.5, 0.25, 0.25), (0.25, 1.0, 0.5), (0.02, 0.0, 0.25), (0.0, 0.0, 0.5))
  var land = sketch([".:"])
  land.cells[0].habitat = from
  land.cells[1].habitat = to
  expect has_share(ends(land, 0, one_step), 1, chance)
}
