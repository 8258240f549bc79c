// Reads ESRI ASCII grids, the plain-text rasters that every GIS can export.

// Anything smaller is almost surely in degrees, and anything larger is wider than a country.
pub type CellMetres = F64 where 1.0 <= it <= 1_000_000.0

// The size of a grid, and where it lies.
pub data Extent { columns: Size, rows: Size, cell_metres: CellMetres, west: F64, south: F64 }

// The values go row by row from the north-west corner, and are none where there's no data.
pub data Grid { extent: Extent, values: List<F64?> }

pub data Malformed { reason: Text }

const header_names: List<Text> = [
  "ncols", "nrows", "cellsize", "nodata_value", "xllcorner", "yllcorner", "xllcenter", "yllcenter",
]

type Header { fields: Map<Text, Text> = Map() }

fn Header.number(self, name: Str) -> F64 {
  word = @fields.get(name) else fail Malformed { reason: "the header has no {name}" }
  word.to_float() else fail Malformed { reason: "{name} isn't a number" }
}

fn Header.count(self, name: Str) -> Size {
  word = @fields.get(name) else fail Malformed { reason: "the header has no {name}" }
  if word.to_int() is some(number) and Size.of(number) is some(count) and count > 0 { return count }
  fail Malformed { reason: "{name} must be a whole number of cells, 1 or more" }
}

// A header places either the corner or the centre of the south-west cell.
fn Header.edge(self, axis: Str, cell_metres: F64) -> F64 {
  if @fields.has("{axis}llcenter") { return @number("{axis}llcenter") - cell_metres / 2.0 }
  @number("{axis}llcorner")
}

fn Header.extent(self) -> Extent {
  columns = @count("ncols")
  rows = @count("nrows")
  cell_metres = CellMetres.of(@number("cellsize"))
    else fail Malformed { reason: "cellsize must be in metres, from 1 to 1,000,000" }
  Extent {
    columns,
    rows,
    cell_metres,
    west: @edge("x", cell_metres),
    south: @edge("y", cell_metres),
  }
}

pub fn parse(text: Str) -> Grid {
  words = text.trim_prefix("\u{feff}").words().list()
  var header = Header {}, at = 0
  while at + 1 < words.size and header_names.has(words[at].lower_ascii()) {
    name = words[at].lower_ascii()
    if header.fields.has(name) { fail Malformed { reason: "the header has {name} twice" } }
    header.fields[name] = words[at + 1]
    at += 2
  }

  extent = header.extent()
  body = words[at..]
  if i128(extent.columns) * extent.rows != body.size {
    fail Malformed {
      reason: "expected {extent.rows} rows of {extent.columns} values, but found {body.size} values",
    }
  }

  no_data_word: Str = header.fields.get("nodata_value") else "-9999"
  no_data = no_data_word.to_float()
  var values = List<F64?>()
  for cell, word in body {
    value = word.to_float()
    if value is none and not is_same_mark(word, no_data_word) {
      fail Malformed { reason: "{extent.position(cell)} isn't a number" }
    }

    values.push(if value == no_data { none } else { value })
  }

  Grid { extent, values }
}

// A mark needn't be a number. GDAL may write it as nan, and spell that differently in the cells.
fn is_same_mark(word: Str, mark: Str) -> Bool { word == mark or (is_nan(word) and is_nan(mark)) }

fn is_nan(word: Str) -> Bool { word.bytes.to_inf_or_nan() is some(value) and value.is_nan() }

// Names a cell for people, counting from 1 at the north-west corner.
pub fn Extent.position(self, cell: Size) -> Text {
  "row {cell / @columns + 1}, column {cell % @columns + 1}"
}

// Exports round their coordinates differently, so edges may be off by a hundredth of a cell.
pub fn Extent.lines_up_with(self, other: Extent) -> Bool {
  drift = (@cell_metres - other.cell_metres) * F64(max(@columns, @rows))
  offsets = [@west - other.west, @south - other.south, drift]
  @columns == other.columns
    and @rows == other.rows
    and offsets.all(offset => offset.abs() <= @cell_metres / 100.0)
}
