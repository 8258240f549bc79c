// A wanderer's walk through one season.
import random { Rng }
import ./assumptions { Kilometres, Positive }
import ./terrain { Cell, Heading, Terrain }

// Cats do cross open valleys, so even the worst habitat isn't a wall.
const least_appeal = 0.01

// Straight on, and then further and further to either side.
const veers: [Int; 8] = [0, 1, -1, 2, -2, 3, -3, 4]

// `straight_km` is the mean distance after which the cat picks a new heading.
pub data Gait { km: Kilometres, straight_km: Positive }

// For each cell and heading, the chance that a cat is willing to take that step. Walking takes most
// of a run's time, so these are worked out once.
pub type Footing { pub readonly land: Terrain, willingness: List<[F64; 8]> }
  claim every from, by_heading in @willingness {
    every heading in 0..8 {
      if by_heading[heading] > 0.0 { @land.leads_to(from, @land.cell_toward(from, heading)) }
    }
  }

pub fn Footing.new(take land: Terrain) -> Footing {
  var willingness = List.filled(land.cells.size, [0.0; 8])
  for from, edit by_heading in willingness {
    for heading in 0..8 {
      step = land.step(from, heading) else continue
      by_heading[heading] =
        min(appeal(land, step.to) / appeal(land, from), 1.0) * (1.0 - step.barrier)
    }
  }

  Footing { land, willingness }
}

fn appeal(land: Terrain, cell: Cell) -> F64 { max(land.cells[cell].habitat, least_appeal) }

// Returns the first cell on the way that `stops_at` accepts, or else where the distance runs out.
pub fn Footing.walk(
  self,
  start: Cell,
  gait: Gait,
  edit rng: Rng,
  stops_at: fn(Cell) -> Bool,
) -> Cell {
  // No walk gets out of an area that's walled in.
  claim every area: List<Int> {
    if @land.encloses(area) and area.has(start) { area.has(result) }
  }

  // Nor does one end in a wall.
  claim result == start or @land.is_passable(result)

  var cell = start, heading: Heading = 0
  var metres_left = gait.km * 1000.0, straight_left = 0.0
  while not stops_at(cell) and metres_left > 0.0 {
    if straight_left <= 0.0 {
      heading = rng.below(8)
      straight_left = -(1.0 - rng.float()).ln() * gait.straight_km * 1000.0
    }

    // A cat that's turned back on every side loses the time that a step would have taken.
    (next, next_heading) = @choose_step(cell, heading, edit rng) else (cell, heading)
    length = @land.step_metres(next_heading)

    // The last step is taken by chance, so that large cells don't lengthen or shorten the mean
    // walk.
    if length > metres_left and not rng.chance(metres_left / length) { break }
    cell = next
    heading = next_heading
    metres_left -= length
    straight_left -= length
  }

  cell
}

fn Footing.choose_step(self, from: Cell, heading: Heading, edit rng: Rng) -> (Cell, Heading)? {
  claim if result is some((to, _)) { @land.leads_to(from, to) }

  // One draw serves all directions, or a cat that faces a fence would get three tries at it.
  caution = rng.float()
  side = if rng.chance(0.5) { 1 } else { -1 }
  for veer in veers {
    tried = (heading + side * veer).floor_mod(8)
    if caution < @willingness[from][tried] { return (@land.neighbour(from, tried), tried) }
  }

  none
}
