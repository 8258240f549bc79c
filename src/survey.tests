import graph
import random
import ./sketches { sketch, thin_land }

// Returns the cells of a core's patch, and the metres to each.
fn patch_of(land: Terrain, is_free: [Bool], core: Cell, size: Size) -> (List<Cell>, List<F64>) {
  var search = graph.Search.new(land.cells.size), cells = List<Cell>(), walks = List<F64>()
  land.spread(
    edit search,
    core,
    cell => is_free[cell],
    (cell, metres) => {
      cells.push(cell)
      walks.push(metres)
      cells.size < size
    },
  )

  (cells, walks)
}

test "on even ground the bound is a patch's own prey, once a patch has covered the core" {
  (land, is_free) = (sketch(["A".repeat(60)]), List.filled(60, true))
  var surveyed = Survey.new(land, 20)
  (cells, metres) = patch_of(land, is_free, 30, 20)
  surveyed.learn(cells, metres)
  expect surveyed.most_prey(25, is_free)?.round() == 4000.0
  expect surveyed.most_prey(5, is_free) is none

  surveyed.forget_spans()
  expect surveyed.most_prey(25, is_free) is none
}

test "no patch holds more prey than its bound, as ground is taken" (seed: u64) {
  var rng = random.new(seed)
  land = thin_land(edit rng, 16)
  size = rng.between(1, 60)
  var is_free = land.cells.map(ground => ground.place == 0 and ground.barrier < 1.0)
  var surveyed = Survey.new(land, size)
  for _ in 0..land.cells.size {
    core = rng.below(land.cells.size)
    if not is_free[core] { continue }

    (cells, metres) = patch_of(land, is_free, core, size)
    if surveyed.most_prey(core, is_free) is some(bound) {
      expect cells.size == size
      expect cells.sum(cell => 100.0 * land.cells[cell].prey_per_km2) <= bound
    }

    if rng.chance(0.03) {
      for cell in cells {
        is_free[cell] = false
        surveyed.forget_prey(cell)
      }

      surveyed.forget_spans()
    } else if cells.size == size {
      surveyed.learn(cells, metres)
    }
  }
}
