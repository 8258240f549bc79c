const west = Spot { cell: 0, place: 0 }
const east = Spot { cell: 5, place: 1 }

test "a move is a departure and an arrival only if it changes the place" {
  var population = Population.new(2, 2)
  population.found(:male, -12, 0, west)
  population.move(0, Spot { cell: 1, place: 0 })
  population.move(0, east)
  expect population.accounts
    == [Account { opening: 1, departures: 1 }, Account { arrivals: 1, closing: 1 }]

  population.begin_period()
  population.bury(0)
  expect population.accounts == [Account {}, Account { opening: 1, deaths: 1 }]
}

test "a territory is closed to its holder's sex until the holder dies" {
  var population = Population.new(2, 2)
  population.found(:female, -12, 0, west)
  population.settle(0, 1)
  expect not population.is_vacant(1, :female)
  expect population.is_vacant(1, :male) and population.is_vacant(0, :female)

  population.bury(0)
  expect population.is_vacant(1, :female)
}

test "a cub is born onto the books of its mother's range" {
  var population = Population.new(2, 2)
  population.found(:male, -12, 0, west)
  population.found(:female, -12, 0, east)
  population.settle(0, 0)
  population.settle(1, 1)
  cub = population.give_birth(Pair { female: 1, male: 0 }, [[0, 1], [1, 0]], 0, :male, 9)
  expect cub == Cat { id: 3, sex: :male, born: 0, seed: 9, spot: east, role: :cub(2) }
  expect population.accounts[1] == Account { opening: 1, births: 1, closing: 2 }
}
