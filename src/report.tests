import ./forecast { ChangedRange, OpenRange }
import ./population { Account }
import ./protection { ProtectedRange }
import ./trials { RangeSummary }

const when_open = RangeSummary {
  futures_emptied: 20,
  emptyings: 30,
  futures_resettled: 10,
  resettlements: 15,
  futures_ending_pairless: 12,
  mean_pairless_years: 4.5,
  account: Account {
    opening: 400,
    births: 2000,
    deaths: 1900,
    arrivals: 70,
    departures: 60,
    closing: 510,
  },
}

const when_closed = RangeSummary {
  ..when_open,
  futures_emptied: 40,
  futures_resettled: 0,
  futures_ending_pairless: 45,
}

fn closure(corridor: Str, rank: Int, mean: F64, clearly_worse_than: [Text]) -> Closure {
  extra_pairless_years = Difference { mean, noise: 0.5 }
  ranges: List<ChangedRange> = [
    ChangedRange { name: "Ала-Тоо", extra_pairless_years, summary: when_closed },
  ]
  Closure { corridor, rank, is_tied: rank > 1, extra_pairless_years, clearly_worse_than, ranges }
}

test "each figure is under its heading" {
  found = Forecast {
    settings: Settings { futures: 100, years: 50, seed: 7 },
    ranges: [OpenRange { name: "Ала-Тоо", territories: 3, summary: when_open }],
    closures: [
      closure("High", 1, 6.0, ["Mid", "Low"]),
      closure("Mid", 2, 0.25, ["Low"]),
      closure("Low", 2, -1.0, []),
    ],
  }

  expect forecast_text(found) == """
    100 futures of 50 years, seed 7

    RANGES, WITH EVERY CORRIDOR OPEN
    Percentages are shares of futures. Times and years are means. Pairless: no female there can breed.

    Range    Territories  Empties  Times  Resettled  Times  Ends pairless  Pairless years
    Ала-Тоо            3    20.0%   0.30      10.0%   0.15          12.0%            4.50

    CATS, SUMMED OVER THOSE FUTURES

    Range    Start  + Births  - Deaths  + Arrivals  - Departures  = End
    Ала-Тоо    400     2,000     1,900          70            60    510

    CORRIDORS, MOST HARMFUL LOSS FIRST
    Harm is the pairless years that closing one adds, over all ranges. Noise is what chance could give.

    Rank      Corridor   Harm  Noise  Effect
    1         High      +6.00  ±0.50  loss harms
    2 (tied)  Mid       +0.25  ±0.50  within noise
    2 (tied)  Low       -1.00  ±0.50  loss helps
    Within their tie, losing Mid is clearly worse than losing Low.

    WHAT EACH CLOSURE CHANGES
    A range is listed if its pairless years change by more than noise.

    Closing  Range          Empties     Resettled  Ends pairless  Pairless years
    High     Ала-Тоо  20.0% → 40.0%  10.0% → 0.0%  12.0% → 45.0%           +6.00
    Mid      (none)
    Low      Ала-Тоо  20.0% → 40.0%  10.0% → 0.0%  12.0% → 45.0%           -1.00

    """
}

test "a tie for first place is shown, and each changed range is set beside its own open figures" {
  unchanged = ChangedRange {
    name: "Calm",
    extra_pairless_years: Difference { mean: 0.0, noise: 0.0 },
    summary: when_closed,
  }

  closures = ["North", "South"].map(name => {
    one = closure(name, 1, 6.0, [])
    Closure { ..one, is_tied: true, ranges: [unchanged] + one.ranges }
  })

  printed = forecast_text(Forecast {
    settings: Settings { futures: 100, years: 50, seed: 7 },
    ranges: [
      OpenRange { name: "Calm", territories: 9, summary: when_closed },
      OpenRange { name: "Ала-Тоо", territories: 3, summary: when_open },
    ],
    closures,
  })

  expect printed.contains("\n1 (tied)  North ") and printed.contains("\n1 (tied)  South ")
  expect printed.ends_with("""
    Closing  Range          Empties     Resettled  Ends pairless  Pairless years
    North    Ала-Тоо  20.0% → 40.0%  10.0% → 0.0%  12.0% → 45.0%           +6.00
    South    Ала-Тоо  20.0% → 40.0%  10.0% → 0.0%  12.0% → 45.0%           +6.00

    """)
}

fn plan(corridors: [Text], rank: Int, mean: F64, summary: RangeSummary) -> RankedPlan {
  saved_years = Difference { mean, noise: 0.5 }
  RankedPlan {
    corridors,
    cost: 1500 * corridors.size,
    rank,
    is_tied: rank > 1,
    is_beaten: rank > 1,
    saved_years,
    ranges: [
      ProtectedRange {
        name: "Calm",
        saved_years: Difference { mean: -1.0, noise: 0.5 },
        summary: when_closed,
      },
      ProtectedRange { name: "Ала-Тоо", saved_years, summary },
    ],
  }
}

test "a plan or a range may be harmed, and changes start from the empty plan wherever it's listed" {
  found = Protection {
    settings: Settings { futures: 100, years: 50, seed: 7 },
    budget: 3000,
    safe: ["Ford", "Col"],
    plans: [
      plan(["High", "Mid"], 1, 6.0, when_open),
      plan([], 2, 0.0, when_closed),
      plan(["Low"], 2, -0.75, when_open),
    ],
    saved_years_with_all_open: Difference { mean: -0.25, noise: 1.5 },
    in_every_unbeaten_plan: ["High", "Mid"],
  }

  expect protection_text(found) == """
    100 futures of 50 years, seed 7, budget 3,000
    Safe under every plan: Ford, Col

    PLANS, MOST HELPFUL FIRST
    Saved is the pairless years that a plan prevents, over all ranges. Noise is what chance could give.

    Rank      Protect      Cost  Saved  Noise  Effect        Beaten
    1         High + Mid  3,000  +6.00  ±0.50  helps         no
    2 (tied)  (nothing)       0   0.00  ±0.50  within noise  yes
    2 (tied)  Low         1,500  -0.75  ±0.50  harms         yes

    Keeping every corridor open saves -0.25 ±1.50.
    In every unbeaten plan: High, Mid

    WHAT EACH UNBEATEN PLAN CHANGES
    A range is listed if its pairless years differ by more than noise from those with nothing protected.

    Protect     Range          Empties     Resettled  Ends pairless  Saved
    High + Mid  Calm     40.0% → 40.0%   0.0% → 0.0%  45.0% → 45.0%  -1.00
    High + Mid  Ала-Тоо  40.0% → 20.0%  0.0% → 10.0%  45.0% → 12.0%  +6.00

    """
}

test "only never is 0%, and only always is 100%" {
  settings = Settings { futures: 10_000, years: 1, seed: 1 }
  expect [0, 1, 9999, 10_000].map(futures => share(futures, settings))
    == ["0.0%", "<0.1%", ">99.9%", "100.0%"]
}
