// The plans that `protect` lists, and how it ranks them.
import server/scenarios { CommandResult, remove_file, run_command, write_file }
import ../assumptions { Corridor, Movement }
import ../main { with_program }
import ../sketches { sketch, steady_rates }
import ./studies {
  high_pass, lone_gap, low_pass, write_mirrored_study, write_study, write_twin_passes,
}

test "a budget goes on one of two passes that stand in for each other" with scenarios {
  with_program(() => {
    write_twin_passes()
    expect run_command("protect study --budget 2 --futures 16 --years 2") == CommandResult {
      stdout: """
        16 futures of 2 years, seed 1, budget 2
        Safe under every plan: (none)

        PLANS, MOST HELPFUL FIRST
        Saved is the pairless years that a plan prevents, over all ranges. Noise is what chance could give.

        Rank      Protect               Cost  Saved  Noise  Effect        Beaten
        1 (tied)  High Pass + Lone Gap     2  +4.00  ±3.00  helps         no
        1 (tied)  Low Pass + Lone Gap      2  +4.00  ±3.00  helps         no
        3 (tied)  High Pass                1  +2.00  ±1.50  helps         yes
        3 (tied)  Low Pass                 1  +2.00  ±1.50  helps         yes
        3 (tied)  Lone Gap                 1  +2.00  ±1.50  helps         yes
        3 (tied)  High Pass + Low Pass     2  +2.00  ±1.50  helps         yes
        7         (nothing)                0   0.00  ±0.00  within noise  yes

        Keeping every corridor open saves +4.00 ±3.00.
        In every unbeaten plan: Lone Gap

        WHAT EACH UNBEATEN PLAN CHANGES
        A range is listed if its pairless years differ by more than noise from those with nothing protected.

        Protect               Range      Empties    Resettled  Ends pairless  Saved
        High Pass + Lone Gap  Crag   0.0% → 0.0%  0.0% → 0.0%  100.0% → 0.0%  +2.00
        High Pass + Lone Gap  Spur   0.0% → 0.0%  0.0% → 0.0%  100.0% → 0.0%  +2.00
        Low Pass + Lone Gap   Crag   0.0% → 0.0%  0.0% → 0.0%  100.0% → 0.0%  +2.00
        Low Pass + Lone Gap   Spur   0.0% → 0.0%  0.0% → 0.0%  100.0% → 0.0%  +2.00

        """,
    }
  })
}

test "a budget goes on both of two gorges that are no use apart" with scenarios {
  with_program(() => {
    write_study(
      sketch(["A01C2D", "B#####"]),
      [("Crag", 1, 0), ("Tor", 1, 0), ("Massif", 0, 1), ("Spur", 1, 0)],
      [
        Corridor { id: 1, name: "Upper Gorge", cost: 40_000 },
        Corridor { id: 2, name: "Lower Gorge", cost: 30_000 },
        Corridor { id: 3, name: "Lone Gap", cost: 25_000 },
      ],
      movement: Movement { mate_reach_km: 35.0 },
    )

    expect run_command("protect study --budget 70000 --futures 24 --years 1") == CommandResult {
      stdout: """
        24 futures of 1 year, seed 1, budget 70,000
        Safe under every plan: (none)

        PLANS, MOST HELPFUL FIRST
        Saved is the pairless years that a plan prevents, over all ranges. Noise is what chance could give.

        Rank      Protect                      Cost  Saved  Noise  Effect        Beaten
        1         Upper Gorge + Lower Gorge  70,000  +2.00  ±1.24  helps         no
        2 (tied)  Lone Gap                   25,000  +1.00  ±0.62  helps         yes
        2 (tied)  Lower Gorge + Lone Gap     55,000  +1.00  ±0.62  helps         yes
        2 (tied)  Upper Gorge + Lone Gap     65,000  +1.00  ±0.62  helps         yes
        5 (tied)  (nothing)                       0   0.00  ±0.00  within noise  yes
        5 (tied)  Lower Gorge                30,000   0.00  ±0.00  within noise  yes
        5 (tied)  Upper Gorge                40,000   0.00  ±0.00  within noise  yes

        Keeping every corridor open saves +3.00 ±1.86.
        In every unbeaten plan: Upper Gorge, Lower Gorge

        WHAT EACH UNBEATEN PLAN CHANGES
        A range is listed if its pairless years differ by more than noise from those with nothing protected.

        Protect                    Range      Empties    Resettled  Ends pairless  Saved
        Upper Gorge + Lower Gorge  Crag   0.0% → 0.0%  0.0% → 0.0%  100.0% → 0.0%  +1.00
        Upper Gorge + Lower Gorge  Tor    0.0% → 0.0%  0.0% → 0.0%  100.0% → 0.0%  +1.00

        """,
    }
  })
}

test "a safe corridor is open under every plan, and a free one is still a choice" with scenarios {
  with_program(() => {
    write_twin_passes([
      Corridor { ..high_pass, cost: 9, safe: true },
      Corridor { ..low_pass, cost: 5 },
      Corridor { ..lone_gap, cost: 0 },
    ])

    expect run_command("protect study --budget 5 --futures 16 --years 2") == CommandResult {
      stdout: """
        16 futures of 2 years, seed 1, budget 5
        Safe under every plan: High Pass

        PLANS, MOST HELPFUL FIRST
        Saved is the pairless years that a plan prevents, over all ranges. Noise is what chance could give.

        Rank      Protect              Cost  Saved  Noise  Effect        Beaten
        1 (tied)  Lone Gap                0  +2.00  ±1.25  helps         no
        1 (tied)  Low Pass + Lone Gap     5  +2.00  ±1.25  helps         no
        3 (tied)  (nothing)               0   0.00  ±0.00  within noise  yes
        3 (tied)  Low Pass                5   0.00  ±0.00  within noise  yes

        Keeping every corridor open saves +2.00 ±1.25.
        In every unbeaten plan: Lone Gap

        WHAT EACH UNBEATEN PLAN CHANGES
        A range is listed if its pairless years differ by more than noise from those with nothing protected.

        Protect              Range      Empties    Resettled  Ends pairless  Saved
        Lone Gap             Spur   0.0% → 0.0%  0.0% → 0.0%  100.0% → 0.0%  +2.00
        Low Pass + Lone Gap  Spur   0.0% → 0.0%  0.0% → 0.0%  100.0% → 0.0%  +2.00

        """,
    }
  })
}

test "a plan is beaten even where a chain of ties gives it the first rank" with scenarios {
  with_program(() => {
    write_mirrored_study("West", "East")
    expect run_command("protect study --budget 2 --futures 12 --years 1") == CommandResult {
      stdout: """
        12 futures of 1 year, seed 1, budget 2
        Safe under every plan: (none)

        PLANS, MOST HELPFUL FIRST
        Saved is the pairless years that a plan prevents, over all ranges. Noise is what chance could give.

        Rank      Protect                Cost  Saved  Noise  Effect        Beaten
        1 (tied)  West Pass + East Pass     2  +1.00  ±0.67  helps         no
        1 (tied)  West Pass                 1  +0.50  ±0.50  within noise  no
        1 (tied)  East Pass                 1  +0.50  ±0.50  within noise  no
        1 (tied)  (nothing)                 0   0.00  ±0.00  within noise  yes

        Keeping every corridor open saves +1.00 ±0.67.
        In every unbeaten plan: (none)

        WHAT EACH UNBEATEN PLAN CHANGES
        A range is listed if its pairless years differ by more than noise from those with nothing protected.

        Protect                Range   Empties  Resettled  Ends pairless  Saved
        West Pass + East Pass  (none)
        West Pass              (none)
        East Pass              (none)

        """,
    }
  })
}

test "with only one plan, the 5% isn't divided" with scenarios {
  with_program(() => {
    write_twin_passes()
    expect run_command("protect study --budget 0 --futures 16 --years 1") == CommandResult {
      stdout: """
        16 futures of 1 year, seed 1, budget 0
        Safe under every plan: (none)

        PLANS, MOST HELPFUL FIRST
        Saved is the pairless years that a plan prevents, over all ranges. Noise is what chance could give.

        Rank  Protect    Cost  Saved  Noise  Effect        Beaten
        1     (nothing)     0   0.00  ±0.00  within noise  no

        Keeping every corridor open saves +2.00 ±1.00.
        In every unbeaten plan: (none)

        WHAT EACH UNBEATEN PLAN CHANGES
        A range is listed if its pairless years differ by more than noise from those with nothing protected.

        Protect    Range   Empties  Resettled  Ends pairless  Saved
        (nothing)  (none)

        """,
    }
  })
}

const too_many_plans = CommandResult {
  exit_code: 2,
  stderr: "leopards: this budget allows more than 256 plans, which is the limit: try a lower budget, or mark more corridors as safe\n",
}

test "too many plans are refused, before the grids are read" with scenarios {
  with_program(() => {
    var land = sketch(["A{".".repeat(40)}"])
    for at in 0..40 { land.cells[at + 1].corridor = at }
    passes = List.filled_by(40, at => Corridor { id: at + 1, name: "Pass {at + 1}" })
    write_study(land, [("Massif", 1, 1)], passes)
    expect run_command("protect study --budget 20") == too_many_plans
    expect run_command("protect study --budget 1 --futures 1 --years 1").stdout.count("(tied)")
      == 41
    write_file("study/prey.asc", "")
    expect run_command("protect study --budget 20") == too_many_plans
  })
}

test "so they are if the study has no grids at all" with scenarios {
  with_program(() => {
    passes = List.filled_by(9, at => Corridor { id: at + 1, name: "Pass {at + 1}" })
    write_study(sketch(["A"]), [("Main", 1, 1)], passes)
    for layer in ["habitat", "prey", "barriers", "ranges", "corridors"] {
      remove_file("study/{layer}.asc")
    }

    expect run_command("protect study --budget 9") == too_many_plans
  })
}

test "costs and safety change no report of rank, ledger or follow" with scenarios {
  command = each(
    "rank study --futures 8",
    "rank study --futures 8 --json",
    `ledger study --close "Lone Gap"`,
    `follow study --close "Lone Gap"`,
  )
  with_program(() => {
    rates = steady_rates(2.0, 0.9)
    write_twin_passes(rates: rates)
    plain = run_command("{command} --years 5")
    expect plain.exit_code == 0

    write_twin_passes(
      [Corridor { ..high_pass, cost: 0 }, low_pass, Corridor { ..lone_gap, cost: 70, safe: true }],
      rates,
    )
    expect run_command("{command} --years 5") == plain
  })
}
