// A grid file with one row of five cells, each 10 km wide.
fn strip(values: Str) -> Text {
  "ncols 5\nnrows 1\nxllcorner 0\nyllcorner 0\ncellsize 10000\n{values}\n"
}

const strip_assumptions = `
  {
    "ranges": [
      {"id": 4, "name": "West", "females": 2, "males": 2},
      {"id": 2, "name": "East", "females": 0, "males": 0}
    ],
    "corridors": [{"id": 9, "name": "Pass"}],
    "rates": {
      "birth": {"low": 1, "high": 1},
      "litter_size": {"low": 5, "high": 5},
      "cub_survival": {"low": 1, "high": 1},
      "wanderer_survival": {"low": 1, "high": 1},
      "resident_survival": {"low": 1, "high": 1}
    }
  }
  `

// The files of a study in which a pass leads from a thriving range to an empty one.
fn strip_files() -> Map<Text, Text> {
  var files = Map<Text, Text>()
  files["study.json"] = strip_assumptions
  files["habitat.asc"] = strip("1 1 0.9 1 -9999")
  files["prey.asc"] = strip("2 2 -9999 3 0")
  files["barriers.asc"] = strip("0 -9999 0.1 0 0")
  files["ranges.asc"] = strip("4 4 4 2 0")
  files["corridors.asc"] = strip("0 0 9 -9999 0")
  files
}

fn refusal(file: Str, text: Str) -> Text {
  var files = strip_files()
  files[file] = text
  _ = load(name => copy files[name], _ => {}) catch e { return "{e.file}: {e.reason}" }
  "accepted"
}

test "the layers are put together cell by cell" {
  files = strip_files()
  expect load(name => copy files[name], _ => {}).land.cells == [
    Ground { habitat: 1.0, prey_per_km2: 2.0, barrier: 0.0, place: 0 },
    Ground { habitat: 1.0, prey_per_km2: 2.0, barrier: 0.0, place: 0 },
    Ground { habitat: 0.9, prey_per_km2: 0.0, barrier: 0.1, place: 2, corridor: 0 },
    Ground { habitat: 1.0, prey_per_km2: 3.0, barrier: 0.0, place: 1 },
    Ground { habitat: 0.0, prey_per_km2: 0.0, barrier: 1.0, place: 2 },
  ]
}

test "a wrong value is refused with its file and cell" {
  expect refusal("habitat.asc", strip("1 80 1 1 1"))
    == "habitat.asc: row 1, column 2 must be from 0 to 1"
  expect refusal("barriers.asc", strip("0 0 0 0 2"))
    == "barriers.asc: row 1, column 5 must be from 0 to 1"
  expect refusal("prey.asc", strip("-1 2 2 2 2")) == "prey.asc: row 1, column 1 can't be negative"
  expect refusal("ranges.asc", strip("4 4 2.5 2 0"))
    == "ranges.asc: row 1, column 3 has the id 2.5, which study.json doesn't list"
  expect refusal("prey.asc", "") == "prey.asc: the header has no ncols"
}

test "every grid has to line up with the habitat" {
  file = each("prey.asc", "barriers.asc", "ranges.asc", "corridors.asc")
  expect refusal(file, strip("0 0 0 0 0").replace("xllcorner 0", "xllcorner 5000"))
    == "{file}: its size, cell size and corner must match habitat.asc's"
}

test "what study.json lists has to fit on the map" {
  expect refusal("corridors.asc", strip("0 0 0 0 0")) == "corridors.asc: Pass has no cells"
  expect refusal("ranges.asc", strip("4 4 2 0 0"))
    == "ranges.asc: East has no cells outside corridors"
  expect refusal("prey.asc", strip("1 1 0 2 0"))
    == "study.json: West starts with too many cats: its territories hold 1 of each sex"
}

test "a study needs a range" {
  lines =
    strip_files()["study.json"].lines().filter(line => not line.contains("females")).join("\n")
  expect refusal("study.json", lines) == "study.json: there must be at least one range"
}
