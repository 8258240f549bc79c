// What `rank` reports as text.
import server/scenarios { CommandResult, run_command }
import ../assumptions { Corridor, UncertainRates }
import ../main { with_program }
import ../sketches { exactly, sketch, steady_rates }
import ./studies { write_strip, write_study }

test "rank reports on the futures that were asked for" with scenarios {
  with_program(() => {
    write_strip()
    printed = run_command("rank study --futures 16 --years 4 --seed 3").stdout
    expect printed.starts_with("16 futures of 4 years, seed 3\n")
    expect printed.contains("\n1     Pass      +1.25  ±0.63  loss harms\n")
  })
}

test "a study needn't have corridors" with scenarios {
  with_program(() => {
    write_study(sketch(["AAaB#"]), [("West", 2, 2), ("East", 0, 0)], [], steady_rates(5.0, 1.0))
    expect run_command("rank study --futures 1 --years 1").stdout
      .ends_with("no corridors to rank.\n")
    expect run_command("protect study --budget 1 --futures 1 --years 1").stdout
      .contains("Keeping every corridor open saves 0.00 ±0.00.\n")
  })
}

test "a chain of ties gives one rank to corridors that can be told apart, and says so"
    with scenarios {
  with_program(() => {
    var land = sketch(["A0BB1C", "######", "D2E3##"])
    for cell in [2, 3] { land.cells[cell].prey_per_km2 = 1.0 }
    names = ["West Pass", "East Pass", "Ford", "Dead End"]
    write_study(
      land,
      [("West", 1, 0), ("Main", 0, 1), ("East", 1, 0), ("Alt", 1, 0), ("Bel", 0, 1)],
      List.filled_by(4, at => Corridor { id: at + 1, name: names[at] }),
    )

    expect run_command("rank study --futures 10 --years 1") == CommandResult {
      stdout: """
        10 futures of 1 year, seed 1

        RANGES, WITH EVERY CORRIDOR OPEN
        Percentages are shares of futures. Times and years are means. Pairless: no female there can breed.

        Range  Territories  Empties  Times  Resettled  Times  Ends pairless  Pairless years
        West             1     0.0%   0.00       0.0%   0.00          50.0%            0.50
        Main             1     0.0%   0.00       0.0%   0.00         100.0%            1.00
        East             1     0.0%   0.00       0.0%   0.00          50.0%            0.50
        Alt              1     0.0%   0.00       0.0%   0.00           0.0%            0.00
        Bel              1     0.0%   0.00       0.0%   0.00         100.0%            1.00

        CATS, SUMMED OVER THOSE FUTURES

        Range  Start  + Births  - Deaths  + Arrivals  - Departures  = End
        West      10         0         0           0             0     10
        Main      10         0         0           0             0     10
        East      10         0         0           0             0     10
        Alt       10         0         0           0             0     10
        Bel       10         0         0           0             0     10

        CORRIDORS, MOST HARMFUL LOSS FIRST
        Harm is the pairless years that closing one adds, over all ranges. Noise is what chance could give.

        Rank      Corridor    Harm  Noise  Effect
        1 (tied)  Ford       +1.00  ±0.80  loss harms
        1 (tied)  West Pass  +0.50  ±0.50  within noise
        1 (tied)  East Pass  +0.50  ±0.50  within noise
        1 (tied)  Dead End    0.00  ±0.00  within noise
        Within their tie, losing Ford is clearly worse than losing Dead End.

        WHAT EACH CLOSURE CHANGES
        A range is listed if its pairless years change by more than noise.

        Closing    Range       Empties    Resettled  Ends pairless  Pairless years
        Ford       Alt     0.0% → 0.0%  0.0% → 0.0%  0.0% → 100.0%           +1.00
        West Pass  (none)
        East Pass  (none)
        Dead End   (none)

        """,
    }
  })
}

test "a range whose adults all die empties once, and their cubs are on its books" with scenarios {
  with_program(() => {
    rates = UncertainRates { ..steady_rates(1.0, 1.0), resident_survival: exactly(0.0) }
    write_study(sketch(["..", "A."]), [("Tor", 1, 1)], rates: rates)
    expect run_command("rank study --futures 10 --years 2") == CommandResult {
      stdout: """
        10 futures of 2 years, seed 1

        RANGES, WITH EVERY CORRIDOR OPEN
        Percentages are shares of futures. Times and years are means. Pairless: no female there can breed.

        Range  Territories  Empties  Times  Resettled  Times  Ends pairless  Pairless years
        Tor              1   100.0%   1.00       0.0%   0.00         100.0%            2.00

        CATS, SUMMED OVER THOSE FUTURES

        Range  Start  + Births  - Deaths  + Arrivals  - Departures  = End
        Tor       20        10        30           0             0      0

        The study has no corridors to rank.

        """,
    }
  })
}
