// How the eight layouts of territories show in the commands.
import json
import server/scenarios { CommandResult, run_command }
import ../assumptions { TerritoryNeeds, UncertainRates }
import ../forecast { Forecast }
import ../main { with_program }
import ../sketches { childless, exactly, sketch, with_prey }
import ./studies { each_command, write_mirrored_study, write_study }

test "passes that mirror each other from west to east are tied" with scenarios {
  with_program(() => {
    write_mirrored_study("West", "East")
    expect run_command("rank study --years 1").stdout.contains("""
      1 (tied)  West Pass  +0.50  ±0.05  loss harms
      1 (tied)  East Pass  +0.50  ±0.05  loss harms
      """)
  })
}

test "so are those that mirror each other from north to south" with scenarios {
  with_program(() => {
    write_mirrored_study("North", "South", right_angles: 1)
    expect run_command("rank study --years 1 --futures 24").stdout.contains("""
      1 (tied)  North Pass  +0.50  ±0.33  loss harms
      1 (tied)  South Pass  +0.50  ±0.33  loss harms
      """)
  })
}

test "a future keeps its layout whatever the seed and the closure, in follow as in rank"
    with scenarios {
  with_program(() => {
    write_mirrored_study("West", "East")
    for options in ["", "--seed 5", `--close "East Pass"`] {
      for (future, column) in [(1, 3), (2, 4), (8, 3), (9, 3), (10, 4)] {
        expect run_command("follow study 2 --years 1 --future {future} {options}").stdout
          .contains("claims territory 3 (Middle, row 1, column {column})")
      }
    }

    expect run_command("rank study --years 1 --futures 1").stdout
      .contains("West Pass  +1.00  ±1.00")
  })
}

// Tor has two territories in the first layout, and one in some others.
fn write_tor(females: Int, males: Int) {
  land = with_prey(sketch(["AAA", ".A."]), [1.0, 1.0, 1.0, 0.0, 1.0, 0.0])
  write_study(land, [("Tor", females, males)])
}

test "a range's territories are its fewest in any layout, even if one future is run"
    with scenarios {
  with_program(() => {
    write_tor(1, 0)
    expect run_command("rank study --years 1 --futures 1").stdout.contains("\nTor              1  ")
    printed = run_command("rank study --years 1 --futures 1 --json").stdout
    expect json.decode<Forecast>(printed).ranges[0].territories == 1
  })
}

test "every command refuses more of one sex than that" with scenarios {
  (females, males) = each((2, 0), (1, 2))
  command = each_command()
  with_program(() => {
    write_tor(females, males)
    expect run_command(command) == CommandResult {
      exit_code: 1,
      stderr: "leopards: study.json: Tor starts with too many cats: its territories hold 1 of each sex\n",
    }
  })
}

test "future 12 starts from the south-west, and a territory may have the largest area"
    with scenarios {
  with_program(() => {
    write_study(
      with_prey(sketch(["AAA", "AAA"]), List.filled(6, 0.35)),
      [("Tor", 0, 1)],
      rates: UncertainRates { ..childless, resident_survival: exactly(0.0) },
      territory: TerritoryNeeds { max_km2: 600.0 },
    )

    expect run_command("follow study --future 12 --seed 5 --years 1") == CommandResult {
      stdout: """
        Start: male 1 is one of the first adults (Tor, row 2, column 1)
        Start: male 1 claims territory 1 (Tor, row 2, column 1)
        Year 1 spring: male 1 dies (Tor, row 2, column 1)

        """,
    }
  })
}
