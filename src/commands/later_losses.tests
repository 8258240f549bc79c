// Corridors that have a `lost_in_year`, in every command.
import json
import server/scenarios { CommandResult, run_command }
import ../assumptions { Corridor, Movement }
import ../main { with_program }
import ../sketches { sketch, steady_rates }
import ./studies { eventful_rows, write_study }

// West's female has a cub in year 1, and another in year 3 if she can still reach Main's male.
fn write_ford(year: Int) {
  write_study(
    sketch(["B0A"]),
    [("Main", 0, 1), ("West", 1, 0)],
    [Corridor { id: 1, name: "Ford", lost_in_year: year }],
    steady_rates(1.0, 1.0),
    Movement { female_walk_km: 0.0, male_walk_km: 0.0 },
  )
}

test "--close closes a corridor before the births of its year" with scenarios {
  (options, third_spring, count) = each(("--close Ford", "2,0,0,0,0,2", 2), ("", "2,1,0,0,0,3", 3))
  with_program(() => {
    write_ford(3)
    var expected = "year,season,range,start,births,deaths,arrivals,departures,end\n"
    for year in 1..=3 {
      for season in ["spring", "summer", "autumn", "winter"] {
        west: Text = match (year, season) {
          (1, "spring") => "1,1,0,0,0,2"
          (3, "spring") => third_spring
          (3, _) => "{count},0,0,0,0,{count}"
          else => "2,0,0,0,0,2"
        }

        expected.add("{year},{season},Main,1,0,0,0,0,1\n{year},{season},West,{west}\n")
        expected.add("{year},{season},between ranges,0,0,0,0,0,0\n")
      }
    }

    expect run_command("ledger study --years 3 {options}") == CommandResult { stdout: expected }
    expect run_command("follow study --years 3 {options}").stdout.count("is born") == count - 1
  })
}

test "a corridor whose year is after the run never closes" with scenarios {
  command = each("ledger study --years 3", "follow study --years 3")
  with_program(() => {
    write_ford(each(4, 1_000_000_000))
    open = run_command(command)
    expect open.exit_code == 0 and run_command("{command} --close Ford") == open
  })
}

// Alt's five cubs walk one cell east in the winter of year 2, and one cell in each season after it.
fn write_crossing(row: Str, corridors: [Corridor]) {
  write_study(
    sketch([row]),
    [("Alt", 1, 1), ("Bel", 0, 0)],
    corridors,
    steady_rates(5.0, 1.0),
    Movement { female_walk_km: 10.0, male_walk_km: 10.0 },
  )
}

test "wanderers die in a corridor as it closes, and none reaches the far side" with scenarios {
  with_program(() => {
    write_crossing("A0B", [Corridor { id: 1, name: "Ford", lost_in_year: 3 }])
    expect eventful_rows(run_command("ledger study --years 3 --close Ford")) == """
      1,spring,Alt,2,5,0,0,0,7
      2,winter,Alt,7,0,0,0,5,2
      2,winter,between ranges,0,0,0,5,0,5
      3,spring,Alt,2,5,0,0,0,7
      3,spring,between ranges,5,0,5,0,0,0
      """
    expect run_command("follow study 6 --years 3 --close Ford") == CommandResult {
      stdout: """
        Year 1 spring: male 6 is born to female 1 and male 2 (Alt, row 1, column 1)
        Year 2 winter: male 6 sets out on his own (Alt, row 1, column 1)
        Year 2 winter: male 6 walks on (between ranges, row 1, column 2)
        Year 3 spring: male 6 dies as the corridor closes (between ranges, row 1, column 2)

        """,
    }
  })
}

test "they die in their own corridor's year, and not in the next one's" with scenarios {
  with_program(() => {
    write_crossing("A01B", [
      Corridor { id: 1, name: "Ford", lost_in_year: 4 },
      Corridor { id: 2, name: "Gorge", lost_in_year: 3 },
    ])

    expect eventful_rows(run_command("ledger study --years 4 --close Ford --close Gorge")) == """
      1,spring,Alt,2,5,0,0,0,7
      2,winter,Alt,7,0,0,0,5,2
      2,winter,between ranges,0,0,0,5,0,5
      3,spring,Alt,2,5,0,5,0,12
      3,spring,between ranges,5,0,0,0,5,0
      3,summer,Alt,12,0,0,0,5,7
      3,summer,between ranges,0,0,0,5,0,5
      3,autumn,Alt,7,0,0,5,0,12
      3,autumn,between ranges,5,0,0,0,5,0
      3,winter,Alt,12,0,0,0,5,7
      3,winter,between ranges,0,0,0,5,0,5
      4,spring,between ranges,5,0,5,0,0,0
      """
  })
}

// The ford leads from Main's male to West's female, and the pass to East's.
fn write_ford_and_pass(ford_year: Int, pass_year: Int, is_pass_safe: Bool = false) {
  write_study(
    sketch(["B0A1C"]),
    [("Main", 1, 1), ("West", 1, 0), ("East", 1, 0)],
    [
      Corridor { id: 1, name: "Ford", lost_in_year: ford_year },
      Corridor { id: 2, name: "High Pass", safe: is_pass_safe, lost_in_year: pass_year },
    ],
  )
}

test "a corridor that's lost later does less harm" with scenarios {
  with_program(() => {
    write_ford_and_pass(4, 1)
    expect run_command("rank study --futures 10 --years 5") == CommandResult {
      stdout: """
        10 futures of 5 years, seed 1
        Lost later, if closed: Ford in year 4

        RANGES, WITH EVERY CORRIDOR OPEN
        Percentages are shares of futures. Times and years are means. Pairless: no female there can breed.

        Range  Territories  Empties  Times  Resettled  Times  Ends pairless  Pairless years
        Main             1     0.0%   0.00       0.0%   0.00           0.0%            0.00
        West             1     0.0%   0.00       0.0%   0.00           0.0%            0.00
        East             1     0.0%   0.00       0.0%   0.00           0.0%            0.00

        CATS, SUMMED OVER THOSE FUTURES

        Range  Start  + Births  - Deaths  + Arrivals  - Departures  = End
        Main      20         0         0           0             0     20
        West      10         0         0           0             0     10
        East      10         0         0           0             0     10

        CORRIDORS, MOST HARMFUL LOSS FIRST
        Harm is the pairless years that closing one adds, over all ranges. Noise is what chance could give.

        Rank  Corridor    Harm  Noise  Effect
        1     High Pass  +5.00  ±4.00  loss harms
        2     Ford       +2.00  ±1.60  loss harms

        WHAT EACH CLOSURE CHANGES
        A range is listed if its pairless years change by more than noise.

        Closing    Range      Empties    Resettled  Ends pairless  Pairless years
        High Pass  East   0.0% → 0.0%  0.0% → 0.0%  0.0% → 100.0%           +5.00
        Ford       West   0.0% → 0.0%  0.0% → 0.0%  0.0% → 100.0%           +2.00

        """,
    }
  })
}

test "one that's lost after the run is still listed and ranked" with scenarios {
  with_program(() => {
    write_ford_and_pass(4, 5)
    expect run_command("rank study --futures 10 --years 4") == CommandResult {
      stdout: """
        10 futures of 4 years, seed 1
        Lost later, if closed: Ford in year 4, High Pass in year 5 (after the run)

        RANGES, WITH EVERY CORRIDOR OPEN
        Percentages are shares of futures. Times and years are means. Pairless: no female there can breed.

        Range  Territories  Empties  Times  Resettled  Times  Ends pairless  Pairless years
        Main             1     0.0%   0.00       0.0%   0.00           0.0%            0.00
        West             1     0.0%   0.00       0.0%   0.00           0.0%            0.00
        East             1     0.0%   0.00       0.0%   0.00           0.0%            0.00

        CATS, SUMMED OVER THOSE FUTURES

        Range  Start  + Births  - Deaths  + Arrivals  - Departures  = End
        Main      20         0         0           0             0     20
        West      10         0         0           0             0     10
        East      10         0         0           0             0     10

        CORRIDORS, MOST HARMFUL LOSS FIRST
        Harm is the pairless years that closing one adds, over all ranges. Noise is what chance could give.

        Rank  Corridor    Harm  Noise  Effect
        1     Ford       +1.00  ±0.80  loss harms
        2     High Pass   0.00  ±0.00  within noise

        WHAT EACH CLOSURE CHANGES
        A range is listed if its pairless years change by more than noise.

        Closing    Range       Empties    Resettled  Ends pairless  Pairless years
        Ford       West    0.0% → 0.0%  0.0% → 0.0%  0.0% → 100.0%           +1.00
        High Pass  (none)

        """,
    }
  })
}

test "a budget goes on the nearer threat, though the later one would cut off more" with scenarios {
  with_program(() => {
    write_study(
      sketch(["CB0A1D", "###2##", "###E##"]),
      [("Main", 1, 1), ("West", 1, 0), ("Crag", 1, 0), ("East", 1, 0), ("South", 1, 0)],
      [
        Corridor { id: 1, name: "Ford", lost_in_year: 4 },
        Corridor { id: 2, name: "High Pass" },
        Corridor { id: 3, name: "Gate", safe: true, lost_in_year: 2 },
      ],
      movement: Movement { mate_reach_km: 30.0 },
    )

    expect run_command("protect study --budget 1 --futures 10 --years 5") == CommandResult {
      stdout: """
        10 futures of 5 years, seed 1, budget 1
        Safe under every plan: Gate
        Lost later, if closed: Ford in year 4

        PLANS, MOST HELPFUL FIRST
        Saved is the pairless years that a plan prevents, over all ranges. Noise is what chance could give.

        Rank  Protect    Cost  Saved  Noise  Effect        Beaten
        1     High Pass     1  +5.00  ±4.00  helps         no
        2     Ford          1  +4.00  ±3.20  helps         yes
        3     (nothing)     0   0.00  ±0.00  within noise  yes

        Keeping every corridor open saves +9.00 ±7.20.
        In every unbeaten plan: High Pass

        WHAT EACH UNBEATEN PLAN CHANGES
        A range is listed if its pairless years differ by more than noise from those with nothing protected.

        Protect    Range      Empties    Resettled  Ends pairless  Saved
        High Pass  East   0.0% → 0.0%  0.0% → 0.0%  100.0% → 0.0%  +5.00

        """,
    }
  })
}

test "corridors that are closed together each keep their own year" with scenarios {
  with_program(() => {
    write_study(
      sketch([".0.", "B#A", ".1."]),
      [("Main", 1, 1), ("Crag", 1, 0)],
      [
        Corridor { id: 1, name: "North Pass", lost_in_year: 4 },
        Corridor { id: 2, name: "South Pass", lost_in_year: 2 },
      ],
      movement: Movement { mate_reach_km: 30.0 },
    )

    expect run_command("protect study --budget 1 --futures 10 --years 5") == CommandResult {
      stdout: """
        10 futures of 5 years, seed 1, budget 1
        Safe under every plan: (none)
        Lost later, if closed: North Pass in year 4, South Pass in year 2

        PLANS, MOST HELPFUL FIRST
        Saved is the pairless years that a plan prevents, over all ranges. Noise is what chance could give.

        Rank      Protect     Cost  Saved  Noise  Effect        Beaten
        1 (tied)  North Pass     1  +2.00  ±1.60  helps         no
        1 (tied)  South Pass     1  +2.00  ±1.60  helps         no
        3         (nothing)      0   0.00  ±0.00  within noise  yes

        Keeping every corridor open saves +2.00 ±1.60.
        In every unbeaten plan: (none)

        WHAT EACH UNBEATEN PLAN CHANGES
        A range is listed if its pairless years differ by more than noise from those with nothing protected.

        Protect     Range      Empties    Resettled  Ends pairless  Saved
        North Pass  Crag   0.0% → 0.0%  0.0% → 0.0%  100.0% → 0.0%  +2.00
        South Pass  Crag   0.0% → 0.0%  0.0% → 0.0%  100.0% → 0.0%  +2.00

        """,
    }
  })
}

test "protect has no line for later losses if they're all safe" with scenarios {
  with_program(() => {
    write_ford_and_pass(1, 3, is_pass_safe: true)
    expect run_command("protect study --budget 1 --futures 8 --years 2") == CommandResult {
      stdout: """
        8 futures of 2 years, seed 1, budget 1
        Safe under every plan: High Pass

        PLANS, MOST HELPFUL FIRST
        Saved is the pairless years that a plan prevents, over all ranges. Noise is what chance could give.

        Rank  Protect    Cost  Saved  Noise  Effect        Beaten
        1     Ford          1  +2.00  ±1.50  helps         no
        2     (nothing)     0   0.00  ±0.00  within noise  yes

        Keeping every corridor open saves +2.00 ±1.50.
        In every unbeaten plan: Ford

        WHAT EACH UNBEATEN PLAN CHANGES
        A range is listed if its pairless years differ by more than noise from those with nothing protected.

        Protect  Range      Empties    Resettled  Ends pairless  Saved
        Ford     West   0.0% → 0.0%  0.0% → 0.0%  100.0% → 0.0%  +2.00

        """,
    }
  })
}

test "rank names a safe corridor that's lost later, and writes its year in plain digits"
    with scenarios {
  with_program(() => {
    write_ford_and_pass(1, 1_000_000_000, is_pass_safe: true)
    expect run_command("rank study --futures 1 --years 1").stdout
      .contains("\nLost later, if closed: High Pass in year 1000000000 (after the run)\n\n")
  })
}

fn lost_later_json(command: Str) -> Text {
  printed = run_command("{command} --futures 1 --years 3 --json").stdout
  if not printed.contains("lost_later") { return "no key" }
  json.encode(json.parse(printed).at("lost_later").tree())
}

test "the JSON has the same list as lost_later, or no such key" with scenarios {
  (ford, pass) = (`{"corridor":"Ford","year":9}`, `{"corridor":"High Pass","year":2}`)
  with_program(() => {
    for (ford_year, pass_year, in_rank, in_protect) in [
      (9, 2, "[{ford},{pass}]", "[{ford}]"),
      (1, 2, "[{pass}]", "no key"),
      (1, 1, "no key", "no key"),
    ] {
      write_ford_and_pass(ford_year, pass_year, is_pass_safe: true)
      expect lost_later_json("rank study") == in_rank
      expect lost_later_json("protect study --budget 1") == in_protect
    }
  })
}
