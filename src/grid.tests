const header = "ncols 2\nnrows 2\nxllcorner 0\nyllcorner 0\ncellsize 1000\n"

fn refusal(text: Str) -> Text {
  _ = parse(text) catch e { return e.reason }
  "accepted"
}

test "values are read row by row" {
  expect parse("{header}1 0.5\n-9999 2e1\n") == Grid {
    extent: Extent { columns: 2, rows: 2, cell_metres: 1000.0, west: 0.0, south: 0.0 },
    values: [1.0, 0.5, none, 20.0],
  }
}

test "the spellings of different exporters are accepted" {
  expect parse("\u{feff}{header.upper_ascii()}NODATA_value -1\r\n1 -1.0\r\n3 4").values
    == [1.0, none, 3.0, 4.0]
  expect parse("{header}NODATA_value nan\nnan 2 3 4").values == [none, 2.0, 3.0, 4.0]
}

fn each_nan() -> Text { "{each("", "-", "+")}{each("nan", "NaN", "NAN", "nAn")}" }

test "under a mark of nan, every spelling of it means no data" {
  expect parse("{header}NODATA_value {each_nan()}\n{each_nan()} 2 -9999 4").values
    == [none, 2.0, -9999.0, 4.0]
}

test "under any other mark, nan is refused" {
  mark = each("", "NODATA_value -9999", "NODATA_value inf", "NODATA_value NA")
  expect refusal("{header}{mark}\n1 {each_nan()} 3 4") == "row 1, column 2 isn't a number"
}

test "a mark of nan excuses no other word" {
  word = each("inf", "-Infinity", "--nan", "nano", "NA")
  expect refusal("{header}NODATA_value nan\n1 {word} 3 4") == "row 1, column 2 isn't a number"
}

test "grids line up only if they cover the same ground" {
  extent = parse("{header}1 2 3 4").extent
  centred = header.replace("xllcorner 0", "xllcenter 500.001")
  expect extent.lines_up_with(parse("{centred}1 2 3 4").extent)
  expect not extent.lines_up_with(Extent { ..extent, south: 500.0 })
  expect not extent.lines_up_with(Extent { ..extent, cell_metres: 1100.0 })
  expect not extent.lines_up_with(Extent { ..extent, columns: 4, rows: 1 })
}

test "a malformed grid is refused with the reason" {
  expect refusal("") == "the header has no ncols"
  expect refusal("{header}1 2 3") == "expected 2 rows of 2 values, but found 3 values"
  expect refusal("{header}1 2 x 4") == "row 2, column 1 isn't a number"
  expect refusal("{header}ncols 2") == "the header has ncols twice"
  expect refusal(header.replace("nrows 2", "nrows 0")).starts_with("nrows must be a whole number")
  expect refusal(header.replace("1000", "0.0083")).starts_with("cellsize must be in metres")
}

test "a damaged grid is refused, or has a value for each cell" (position: u8, damage: Ascii) {
  var bytes = concat([header, "1 2\n3 4"])
  bytes[Int(position) % bytes.size] = damage
  grid = parse(bytes.utf8_lossy()) catch _ { return }
  expect grid.values.size == grid.extent.columns * grid.extent.rows
}
