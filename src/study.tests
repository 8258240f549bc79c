import ./sketches { strip, strip_files }

fn refusal(file: Str, text: Str) -> Text {
  var files = strip_files()
  files[file] = text
  _ = load(name => copy files[name], _ => {}) catch e { return "{e.file}: {e.reason}" }
  "accepted"
}

test "the layers are put together cell by cell" {
  files = strip_files()
  expect load(name => copy files[name], _ => {}).land.cells == [
    Ground { habitat: 1.0, prey_per_km2: 2.0, barrier: 0.0, place: 0 },
    Ground { habitat: 1.0, prey_per_km2: 2.0, barrier: 0.0, place: 0 },
    Ground { habitat: 0.9, prey_per_km2: 0.0, barrier: 0.1, place: 2, corridor: 0 },
    Ground { habitat: 1.0, prey_per_km2: 3.0, barrier: 0.0, place: 1 },
    Ground { habitat: 0.0, prey_per_km2: 0.0, barrier: 1.0, place: 2 },
  ]
}

test "a wrong value is refused with its file and cell" {
  expect refusal("habitat.asc", strip("1 80 1 1 1"))
    == "habitat.asc: row 1, column 2 must be from 0 to 1"
  expect refusal("barriers.asc", strip("0 0 0 0 2"))
    == "barriers.asc: row 1, column 5 must be from 0 to 1"
  expect refusal("prey.asc", strip("-1 2 2 2 2")) == "prey.asc: row 1, column 1 can't be negative"
  expect refusal("ranges.asc", strip("4 4 2.5 2 0"))
    == "ranges.asc: row 1, column 3 has the id 2.5, which study.json doesn't list"
  expect refusal("prey.asc", "") == "prey.asc: the header has no ncols"
}

test "every grid has to line up with the habitat" {
  file = each("prey.asc", "barriers.asc", "ranges.asc", "corridors.asc")
  expect refusal(file, strip("0 0 0 0 0").replace("xllcorner 0", "xllcorner 5000"))
    == "{file}: its size, cell size and corner must match habitat.asc's"
}

test "what study.json lists has to fit on the map" {
  expect refusal("corridors.asc", strip("0 0 0 0 0")) == "corridors.asc: Pass has no cells"
  expect refusal("ranges.asc", strip("4 4 2 0 0"))
    == "ranges.asc: East has no cells outside corridors"
  expect refusal("prey.asc", strip("1 1 0 2 0"))
    == "study.json: West starts with too many cats: its territories hold 1 of each sex"
}

test "a study needs a range" {
  lines =
    strip_files()["study.json"].lines().filter(line => not line.contains("females")).join("\n")
  expect refusal("study.json", lines) == "study.json: there must be at least one range"
}
