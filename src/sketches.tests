// Small landscapes for tests, drawn as text.
import ./grid { Extent }
import ./terrain { Ground, Terrain }

// Each character is a cell 10 km wide. A, B and C are ranges, with prey for one territory in each
// cell. 0, 1 and 2 are corridors, # is a solid barrier, : is half a barrier and . is open land.
pub fn sketch(rows: [Str]) -> Terrain {
  marks = rows.join("").into_bytes()
  range_count = "ABC".bytes.count(letter => marks.has(letter))
  cells = marks.map(mark => Ground {
    habitat: 1.0,
    prey_per_km2: 2.0,
    barrier: if mark == '#' { 1.0 } else if mark == ':' { 0.5 } else { 0.0 },
    place: "ABC".bytes.find(mark) else range_count,
    corridor: "012".bytes.find(mark),
  })

  extent = Extent {
    columns: rows[0].size,
    rows: rows.size,
    cell_metres: 10_000.0,
    west: 0.0,
    south: 0.0,
  }

  Terrain { extent, cells, range_count }
}
