// The studies and helpers that several of this folder's subjects share.
import json
import server/scenarios { CommandResult, read_file, write_file }
import ../assumptions { Assumptions, Corridor, Movement, Range, TerritoryNeeds, UncertainRates }
import ../grid { Extent }
import ../sketches { childless, moved, sketch, steady_rates, with_cell_metres, with_prey }
import ../terrain { Ground, Terrain }

// Writes the folder "study". `ranges` has the name, females and males of each range on the map.
pub fn write_study(
  land: Terrain,
  ranges: [(Str, Int, Int)],
  corridors: [Corridor] = [],
  rates: UncertainRates = childless,
  movement: Movement = Movement {},
  territory: TerritoryNeeds = TerritoryNeeds {},
) {
  // The ids count down in twos, so that one can't pass for a position.
  listed = List.filled_by(ranges.size, at => {
    (name, females, males) = ranges[at]
    Range { id: 2 * (ranges.size - at), name, females, males }
  })

  assumed = Assumptions { ranges: listed, corridors, rates, territory, movement }
  write_file("study/study.json", json.encode(assumed))
  write_layer("habitat", land, ground => ground.habitat)
  write_layer("prey", land, ground => ground.prey_per_km2)
  write_layer("barriers", land, ground => ground.barrier)
  write_layer("ranges", land, ground => F64(listed.get(ground.place)?.id else 0))
  write_layer("corridors", land, ground => F64(ground.corridor.map(at => corridors[at].id) else 0))
}

pub fn write_layer(name: Str, land: Terrain, value_of: fn(Ground) -> F64) {
  Extent { columns, rows, cell_metres, .. } = land.extent
  header = "ncols {columns}\nnrows {rows}\nxllcorner 0\nyllcorner 0\ncellsize {cell_metres}\n"
  write_file("study/{name}.asc", header + land.cells.map(ground => "{value_of(ground)}").join(" "))
}

// Spoils one of the study's files.
pub fn replace_in(file: Str, right: Str, wrong: Str) {
  text = read_file("study/{file}") else panic("the study has been written")
  expect text.contains(right)
  write_file("study/{file}", text.replace(right, wrong))
}

// A pass leads from a thriving West to an empty East, whose one cell has prey to spare.
pub fn write_strip() {
  var land = with_prey(sketch(["AA0B#"]), [2.0, 2.0, 0.0, 3.0, 0.0])
  land.cells[2].habitat = 0.9
  land.cells[2].barrier = 0.1
  pass = Corridor { id: 9, name: "Pass" }
  write_study(land, [("West", 2, 2), ("East", 0, 0)], [pass], steady_rates(5.0, 1.0))
}

// The male's territory has two cells, and only the nearer female is within reach of its core.
pub fn write_mirrored_study(one_end: Str, other_end: Str, right_angles: Int = 0) {
  land = with_prey(sketch(["A0BB1C"]), [2.0, 0.0, 1.0, 1.0, 0.0, 2.0])
  write_study(
    moved(land, false, right_angles).land,
    [(one_end, 1, 0), ("Middle", 0, 1), (other_end, 1, 0)],
    [Corridor { id: 1, name: "{one_end} Pass" }, Corridor { id: 2, name: "{other_end} Pass" }],
  )
}

pub const high_pass = Corridor { id: 1, name: "High Pass" }
pub const low_pass = Corridor { id: 2, name: "Low Pass" }
pub const lone_gap = Corridor { id: 3, name: "Lone Gap" }

// Crag's female reaches the only male by either of two passes, and Spur's by one gap.
pub fn write_twin_passes(
  corridors: [Corridor] = [high_pass, low_pass, lone_gap],
  rates: UncertainRates = childless,
) {
  ranges: List<(Str, Int, Int)> = [("Crag", 1, 0), ("Massif", 0, 1), ("Spur", 1, 0)]
  land = sketch([".0.##", "A#B2C", ".1.##"])
  write_study(land, ranges, corridors, rates, Movement { mate_reach_km: 30.0 })
}

// A square of open ground, with A's female in one corner cell and B's male in the opposite one.
pub fn write_corners(side: Int, cell_metres: F64, mate_reach_km: F64) {
  gap = ".".repeat(side - 1)
  var rows = List.filled(side, "{gap}.")
  rows[0] = "A{gap}"
  rows[side - 1] = "{gap}B"
  land = with_cell_metres(sketch(rows.map(row => row[..])), cell_metres)
  write_study(
    land,
    [("A", 1, 0), ("B", 0, 1)],
    rates: steady_rates(1.0, 1.0),
    movement: Movement { mate_reach_km },
    territory: TerritoryNeeds { prey: 2.0 * land.cell_km2() },
  )
}

// Runs the test once with each command, for one year of the folder "study".
pub fn each_command() -> Text {
  command = each(
    "rank study --futures 1",
    "rank study --json",
    "protect study --budget 1 --futures 1",
    "ledger study",
    "follow study",
  )
  "{command} --years 1"
}

// The rows of a ledger in which any cat is born, dies, arrives or departs.
pub fn eventful_rows(ledger: CommandResult) -> Text {
  expect ledger.exit_code == 0
  ledger.stdout.lines()[1..]
    .filter(row => row.split(',').list()[4..8].any(count => count != "0"))
    .join("\n")
}

pub fn large_cells_warning(range: Str) -> Text {
  "leopards: warning: {range} may have too few territories, as they hold over a quarter more prey than they need: try smaller cells\n"
}
