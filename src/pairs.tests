import ./cats { Role, Spot }

// Three territories in a row, each within reach of the next.
const in_a_row: Reach = [[0, 1], [1, 0, 2], [2, 1]]

fn cat(sex: Sex, age: Int, role: Role) -> Cat {
  Cat { id: 1, sex, born: -age, seed: 0, spot: Spot { cell: 0, place: 0 }, role }
}

test "a female without a territory, or too young, has no mate" {
  she = each(cat(:female, 12, :wanderer), cat(:female, 11, :resident(0)))
  expect find([she, cat(:male, 12, :resident(0))], in_a_row, 0).is_empty()
}

test "a mate is an adult male with a territory within reach" {
  other = each(
    cat(:male, 12, :resident(2)),
    cat(:male, 11, :resident(0)),
    cat(:male, 12, :wanderer),
    cat(:female, 12, :resident(1)),
  )
  expect find([cat(:female, 12, :resident(0)), other], in_a_row, 0).is_empty()
}

test "every female who may breed is paired, with the nearest male" {
  living = [
    cat(:female, 12, :resident(0)),
    cat(:female, 12, :resident(1)),
    cat(:female, 12, :resident(2)),
    cat(:male, 12, :resident(0)),
    cat(:male, 12, :resident(1)),
  ]

  expect find(living, in_a_row, 0).map(pair => (pair.female, pair.male)) == [(0, 3), (1, 4), (2, 4)]
}
