import graph
import random
import ./sketches { sketch, thin_land }

// Returns the cells of a core's patch, and the metres to each.
fn patch_of(land: Terrain, is_free: [Bool], core: Cell, size: Size) -> (List<Cell>, List<F64>) {
  var search = graph.Search.new(land.cells.size), cells = List<Cell>(), walks = List<F64>()
  land.spread(
    edit search,
    core,
    cell => is_free[cell],
    (cell, metres) => {
      cells.push(cell)
      walks.push(metres)
      cells.size < size
    },
  )

  (cells, walks)
}

test "on even ground the bound is a patch's own prey, once a patch has covered the core" {
  (land, is_free) = (sketch(["A".repeat(60)]), List.filled(60, true))
  var free = FreeGround.new(land, is_free, 20)
  (cells, metres) = patch_of(land, is_free, 30, 20)
  free.learn(cells, metres)
  expect free.most_prey(25)?.round() == 4000.0
  expect free.most_prey(5) is none

  free.remove_territory([35])
  expect free.most_prey(25) is none
}

test "no patch holds more prey than its bound, as ground is taken" (seed: u64) {
  var rng = random.new(seed)
  land = thin_land(edit rng, 16)
  size = rng.between(1, 60)
  var is_free = land.cells.map(ground => ground.place == 0 and ground.barrier < 1.0)
  var free = FreeGround.new(land, is_free, size)
  for _ in 0..land.cells.size {
    core = rng.below(land.cells.size)
    expect free.has(core) == is_free[core]
    if not is_free[core] { continue }

    (cells, metres) = patch_of(land, is_free, core, size)
    if free.most_prey(core) is some(bound) {
      expect cells.size == size
      expect cells.sum(cell => 100.0 * land.cells[cell].prey_per_km2) <= bound
    }

    if rng.chance(0.03) {
      for cell in cells { is_free[cell] = false }
      is_pocket = cells.size < size and rng.chance(0.5)
      if is_pocket { free.remove_pocket(cells) } else { free.remove_territory(cells) }
    } else if cells.size == size {
      free.learn(cells, metres)
    }
  }
}
