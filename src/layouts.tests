import ./sketches { sketch }

test "futures take the orders in the sequence that README.md gives" {
  // Each cell is a territory, so the cores come in the order of their turns.
  carved = carve_all(sketch(["AAA", "AAA"]), TerritoryNeeds {})
  first = each(1, 9, 801)
  expect List.filled_by(8, at => carved[of_future(first + at)].all.map(one => one.core)) == [
    [0, 1, 2, 3, 4, 5],
    [5, 4, 3, 2, 1, 0],
    [2, 1, 0, 5, 4, 3],
    [3, 4, 5, 0, 1, 2],
    [0, 3, 1, 4, 2, 5],
    [5, 2, 4, 1, 3, 0],
    [2, 5, 1, 4, 0, 3],
    [3, 0, 4, 1, 5, 2],
  ]
}

test "equally near cells take their turns in the layout's order too" {
  // The only cell with prey to spare needs one of its four neighbours.
  var land = sketch([".A.", "AAA", ".A."])
  for edit ground in land.cells { ground.prey_per_km2 = 0.5 }
  land.cells[4].prey_per_km2 = 1.5
  neighbours = carve_all(land, TerritoryNeeds { max_km2: 200.0 })
    .map(layout => [1, 3, 5, 7].filter(cell => layout.by_cell[cell] is not none))
  expect neighbours.join([]) == [1, 7, 1, 7, 3, 5, 5, 3]
}
