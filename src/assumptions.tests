const sample = `
  {
    "ranges": [
      {"id": 1, "name": "Ала-Тоо", "females": 2, "males": 1},
      {"id": 2, "name": "East", "females": 0, "males": 0}
    ],
    "corridors": [{"id": 7, "name": "Pass"}, {"id": 8, "name": "Ford"}],
    "rates": {
      "birth": {"low": 0.5, "high": 0.7},
      "litter_size": {"low": 2, "high": 2},
      "cub_survival": {"low": 0.1, "high": 0.1},
      "wanderer_survival": {"low": 0.2, "high": 0.2},
      "resident_survival": {"low": 0.3, "high": 0.3}
    },
    "movement": {"mate_reach_km": 12}
  }
  `

fn refusal(text: Str, changed_to: Str) -> Text {
  _ = parse(sample.replace(text, changed_to)) catch e { return e.reason }
  "accepted"
}

test "what's left out takes its default" {
  expect parse(sample).movement == Movement { mate_reach_km: 12.0 }
  expect parse(sample).territory == TerritoryNeeds {}
}

test "the defaults are those in README.md" {
  expect TerritoryNeeds {} == TerritoryNeeds { prey: 200.0, min_habitat: 0.3, max_km2: 500.0 }
  expect Movement {} == Movement {
    female_walk_km: 60.0,
    male_walk_km: 120.0,
    straight_km: 20.0,
    mate_reach_km: 25.0,
  }
}

test "a mistake is refused with its place" {
  expect refusal("0.7", "70") == `"rates.birth": must be from 0 to 1`
  expect refusal("0.7", "0.4") == `"rates.birth": low can't be above high`
  expect refusal(`"high": 2`, `"high": 6`) == `"rates.litter_size": must be from 1 to 5`
  expect refusal("12", "-1") == `"movement.mate_reach_km": must be from 0 to 40,000`
  expect refusal("12", `"NaN"`) == `"movement.mate_reach_km": must be from 0 to 40,000`
  expect refusal("East", " ") == `"ranges[1].name": must be one line of text, and not blank`
  expect refusal("mate_reach_km", "mate_reach")
    == `"movement": line 14: mate_reach isn't allowed here. Did you mean mate_reach_km?`
}

test "a corridor costs 1 and isn't safe, unless it says otherwise" {
  (cost, safe) = each((0, true), (1_000_000_000, false))
  expect parse(sample.replace(`"Ford"`, `"Ford", "cost": ` + "{cost}, \"safe\": {safe}")).corridors
    == [
      Corridor { id: 7, name: "Pass", cost: 1, safe: false },
      Corridor { id: 8, name: "Ford", cost, safe },
    ]
}

test "any other cost is refused by its key" {
  cost = each("-1", "1000000001", "99999999999999999999", "1.5", `"2"`, "true", "null", "[1]")
  expect refusal(`"Ford"`, `"Ford", "cost": ` + cost).starts_with(`"corridors[1].cost": `)
}

test "safe is true or false, and nothing else" {
  safe = each("0", "1", `"true"`, "null", "[]")
  expect refusal(`"Ford"`, `"Ford", "safe": ` + safe).starts_with(`"corridors[1].safe": `)
}

test "a corridor is lost in year 1, unless it says otherwise" {
  year = each(1, 2, 1_000_000_000)
  corridors = parse(sample.replace(`"Ford"`, `"Ford", "lost_in_year": ` + "{year}")).corridors
  expect corridors.map(corridor => corridor.lost_in_year) == [1, year]
}

test "any other year is refused by its key" {
  year = each(
    "0",
    "-1",
    "1000000001",
    "99999999999999999999",
    "1.5",
    "2.0",
    "1e3",
    `"2"`,
    "true",
    "null",
    "[1]",
  )
  expect refusal(`"Ford"`, `"Ford", "lost_in_year": ` + year)
    .starts_with(`"corridors[1].lost_in_year": `)
}

test "ids and names can't repeat" {
  expect refusal(`"id": 2`, `"id": 1`) == "two ranges have the id 1"
  expect refusal("East", "Ала-Тоо") == "two ranges have the name Ала-Тоо"
  expect refusal(`"id": 8`, `"id": 7`) == "two corridors have the id 7"
  expect refusal("Ford", "Pass") == "two corridors have the name Pass"
}

test "a range can't share its name in the ledger with the land between ranges" {
  expect refusal("East", "between ranges") == "a range can't have the name between ranges"
}

test "drawn rates spread evenly between their own bounds" {
  var rng = random.new(1)
  uncertain = parse(sample).rates
  drawn = List.filled_by(1000, _ => uncertain.draw(edit rng))
  expect drawn.all(rates => 0.5 <= rates.birth <= 0.7)
  expect 200 < drawn.count(rates => rates.birth < 0.55) < 300
  expect 200 < drawn.count(rates => rates.birth > 0.65) < 300
  expect drawn.all(rates => {
    [rates.litter_size, rates.cub_survival, rates.wanderer_survival, rates.resident_survival]
      == [2.0, 0.1, 0.2, 0.3]
  })
}
