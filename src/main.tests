// These tests run the real main on a simulated machine.
import server/scenarios { CommandResult, run_command, write_file }
import ./assumptions { Movement }
import ./commands/studies {
  each_command, eventful_rows, large_cells_warning, replace_in, write_corners, write_mirrored_study,
  write_strip, write_study, write_twin_passes,
}
import ./forecast { Forecast }
import ./sketches { sketch, steady_rates, with_prey }

pub fn with_program(scene: fn()) { scenarios.run(main, autostart: false, () => scene()) }

test "rank reports on the futures that were asked for" with scenarios {
  with_program(() => {
    write_strip()
    printed = run_command("rank study --futures 16 --years 4 --seed 3").stdout
    expect printed.starts_with("16 futures of 4 years, seed 3\n")
    expect printed.contains("\n1     Pass      +1.25  ±0.63  loss harms\n")
  })
}

test "the options' defaults are the documented ones, and agree between the commands"
    with scenarios {
  with_program(() => {
    write_strip()
    expect run_command("rank study --years 1").stdout
      .starts_with("1,000 futures of 1 year, seed 1\n")
    expect run_command("rank study --futures 1").stdout
      .starts_with("1 future of 50 years, seed 1\n")
    expect run_command("protect study --budget 0 --years 1").stdout
      .starts_with("1,000 futures of 1 year, seed 1, budget 0\n")
    expect run_command("protect study --budget 0 --futures 1").stdout
      .starts_with("1 future of 50 years, seed 1, budget 0\n")
    expect run_command("ledger study") == run_command("ledger study --future 1 --years 50 --seed 1")
  })
}

test "rank gives the same figures as JSON" with scenarios {
  with_program(() => {
    write_strip()
    printed = run_command("rank study --futures 16 --years 4 --seed 3 --json").stdout
    found = json.decode<Forecast>(printed)
    expect found.closures[0].extra_pairless_years.mean == 1.25
    expect json.parse(printed).at("plan").at("seed").int() == 3
  })
}

test "a study needn't have corridors" with scenarios {
  with_program(() => {
    write_study(sketch(["AAaB#"]), [("West", 2, 2), ("East", 0, 0)], [], steady_rates(5.0, 1.0))
    expect run_command("rank study --futures 1 --years 1").stdout
      .ends_with("no corridors to rank.\n")
    expect run_command("protect study --budget 1 --futures 1 --years 1").stdout
      .contains("Keeping every corridor open saves 0.00 ±0.00.\n")
  })
}

test "a wrong study exits with 1, and a wrong option with 2" with scenarios {
  with_program(() => {
    write_strip()
    expect run_command("rank study --futures 0").exit_code == 2
    expect run_command("rank nowhere") == CommandResult {
      exit_code: 1,
      stderr: "leopards: \"nowhere/study.json\": no such file or folder\n",
    }

    replace_in("prey.asc", "2 2 0", "2 2 x")
    expect run_command("rank study") == CommandResult {
      exit_code: 1,
      stderr: "leopards: prey.asc: row 1, column 3 isn't a number\n",
    }
  })
}

test "ledger prints each place's books for each season" with scenarios {
  with_program(() => {
    write_strip()
    lines = run_command("ledger study --years 2").stdout.lines().map(line => "{line}")
    expect lines.size == 1 + 2 * 4 * 3
    expect lines[..5].join("\n") == """
      year,season,range,start,births,deaths,arrivals,departures,end
      1,spring,West,4,10,0,0,0,14
      1,spring,East,0,0,0,0,0,0
      1,spring,between ranges,0,0,0,0,0,0
      1,summer,West,14,0,0,0,0,14
      """
  })
}

test "follow tells of cats that reach East, unless the pass is closed" with scenarios {
  with_program(() => {
    write_strip()
    expect run_command("follow study --years 4").stdout
      .contains("claims territory 1 (East, row 1, column 4)")
    closed = run_command("follow study --years 4 --close Pass")
    expect closed.stdout.contains("(West") and not closed.stdout.contains("(East")
  })
}

test "follow can keep to one cat and the births of its cubs" with scenarios {
  with_program(() => {
    write_strip()
    printed = run_command("follow study 1 --years 1").stdout
    expect printed.starts_with("Start: female 1 is one of the first adults (West, row 1, column ")
    expect printed.lines().size == 7 and printed.count("is born to female 1 and male") == 5
  })
}

test "an unknown corridor or cat is refused" with scenarios {
  with_program(() => {
    write_strip()
    expect run_command("ledger study --close Ford") == CommandResult {
      exit_code: 2,
      stderr: large_cells_warning("East") + "leopards: no corridor is named Ford\n",
    }

    expect run_command("ledger study --close Ford --close Pass")
      == run_command("ledger study --close Ford")
    expect run_command("follow study 15 --years 1") == CommandResult {
      exit_code: 2,
      stderr: large_cells_warning("East") + "leopards: this future has no cat 15\n",
    }
  })
}

test "a corridor that's named twice is refused, and so is any other repeated option"
    with scenarios {
  command = each("ledger", "follow")
  with_program(() => {
    write_strip()
    expect run_command("{command} study --close Pass --close Ford --close Pass") == CommandResult {
      exit_code: 2,
      stderr: "leopards: --close: names the same corridor twice (see --help)\n",
    }

    expect run_command("{command} study --years 1 --years 2")
      == CommandResult { exit_code: 2, stderr: "leopards: --years was given twice (see --help)\n" }
  })
}

test "passes that mirror each other from west to east are tied" with scenarios {
  with_program(() => {
    write_mirrored_study("West", "East")
    expect run_command("rank study --years 1").stdout.contains("""
      1 (tied)  West Pass  +0.50  ±0.05  loss harms
      1 (tied)  East Pass  +0.50  ±0.05  loss harms
      """)
  })
}

test "so are those that mirror each other from north to south" with scenarios {
  with_program(() => {
    write_mirrored_study("North", "South", right_angles: 1)
    expect run_command("rank study --years 1 --futures 24").stdout.contains("""
      1 (tied)  North Pass  +0.50  ±0.33  loss harms
      1 (tied)  South Pass  +0.50  ±0.33  loss harms
      """)
  })
}

test "a future keeps its layout whatever the seed and the closure, in follow as in rank"
    with scenarios {
  with_program(() => {
    write_mirrored_study("West", "East")
    for options in ["", "--seed 5", `--close "East Pass"`] {
      for (future, column) in [(1, 3), (2, 4), (8, 3), (9, 3), (10, 4)] {
        expect run_command("follow study 2 --years 1 --future {future} {options}").stdout
          .contains("claims territory 3 (Middle, row 1, column {column})")
      }
    }

    expect run_command("rank study --years 1 --futures 1").stdout
      .contains("West Pass  +1.00  ±1.00")
  })
}

// Tor has two territories in the first layout, and one in some others.
fn write_tor(females: Int, males: Int) {
  land = with_prey(sketch(["AAA", ".A."]), [1.0, 1.0, 1.0, 0.0, 1.0, 0.0])
  write_study(land, [("Tor", females, males)])
}

test "a range's territories are its fewest in any layout, even if one future is run"
    with scenarios {
  with_program(() => {
    write_tor(1, 0)
    expect run_command("rank study --years 1 --futures 1").stdout.contains("\nTor              1  ")
    printed = run_command("rank study --years 1 --futures 1 --json").stdout
    expect json.decode<Forecast>(printed).ranges[0].territories == 1
  })
}

test "every command refuses more of one sex than that" with scenarios {
  (females, males) = each((2, 0), (1, 2))
  command = each_command()
  with_program(() => {
    write_tor(females, males)
    expect run_command(command) == CommandResult {
      exit_code: 1,
      stderr: "leopards: study.json: Tor starts with too many cats: its territories hold 1 of each sex\n",
    }
  })
}

test "ledger closes every corridor that's named, in either order" with scenarios {
  (one, other) = each(("Low Pass", "High Pass"), ("High Pass", "Low Pass"))
  with_program(() => {
    write_twin_passes(rates: steady_rates(1.0, 1.0))
    expect run_command("ledger study --years 1 --close \"{one}\"").stdout
      .contains("\n1,spring,Crag,1,1,0,0,0,2\n")
    expect run_command("ledger study --years 1 --close \"{one}\" --close \"{other}\"")
      == CommandResult {
        stdout: """
          year,season,range,start,births,deaths,arrivals,departures,end
          1,spring,Crag,1,0,0,0,0,1
          1,spring,Massif,1,0,0,0,0,1
          1,spring,Spur,1,1,0,0,0,2
          1,spring,between ranges,0,0,0,0,0,0
          1,summer,Crag,1,0,0,0,0,1
          1,summer,Massif,1,0,0,0,0,1
          1,summer,Spur,2,0,0,0,0,2
          1,summer,between ranges,0,0,0,0,0,0
          1,autumn,Crag,1,0,0,0,0,1
          1,autumn,Massif,1,0,0,0,0,1
          1,autumn,Spur,2,0,0,0,0,2
          1,autumn,between ranges,0,0,0,0,0,0
          1,winter,Crag,1,0,0,0,0,1
          1,winter,Massif,1,0,0,0,0,1
          1,winter,Spur,2,0,0,0,0,2
          1,winter,between ranges,0,0,0,0,0,0

          """,
      }
  })
}

test "so does follow" with scenarios {
  with_program(() => {
    write_twin_passes(rates: steady_rates(1.0, 1.0))
    births = [`--close "Low Pass"`, `--close "Low Pass" --close "High Pass"`].map(options => {
      run_command("follow study --years 1 {options}").stdout.count("is born")
    })

    expect births == [2, 1]
  })
}

test "every command refuses a wrong cost, safety or year, by its key" with scenarios {
  command = each_command()
  (key, right, wrong) =
    each(("cost", "1", "-1"), ("safe", "false", "1"), ("lost_in_year", "1", "0"))
  with_program(() => {
    write_strip()
    replace_in("study.json", "\"{key}\":{right}", "\"{key}\":{wrong}")
    refused = run_command(command)
    expect refused.exit_code == 1 and refused.stdout == ""
    expect refused.stderr.starts_with("leopards: study.json: \"corridors[0].{key}\": ")
  })
}

test "a budget is needed, once, as a whole number from 0 to 1,000,000,000" with scenarios {
  with_program(() => {
    write_strip()
    for options in [
      "",
      "--budget -1",
      "--budget 1000000001",
      "--budget 1.5",
      "--budget 1 --budget 1",
    ] {
      refused = run_command("protect study {options}")
      expect refused.exit_code == 2 and refused.stderr.starts_with("leopards: --budget")
    }

    expect run_command("protect study --budget 1000000000 --futures 1 --years 1 --seed 4").stdout
      .starts_with("1 future of 1 year, seed 4, budget 1,000,000,000\n")
  })
}

test "mates 806 m apart are out of a reach of 800 m, and those 24,749 m apart within 24,750 m"
    with scenarios {
  with_program(() => {
    write_corners(20, 30.0, 0.8)
    expect eventful_rows(run_command("ledger study --years 1")) == ""

    write_corners(8, 2500.0, 24.75)
    expect eventful_rows(run_command("ledger study --years 1")) == "1,spring,A,1,1,0,0,0,2"
  })
}

test "cells of -nan and NaN keep mates apart, where the mark for no data is nan" with scenarios {
  with_program(() => {
    write_study(
      sketch(["A..B"]),
      [("Alt", 1, 0), ("Bel", 0, 1)],
      rates: steady_rates(1.0, 1.0),
      movement: Movement { mate_reach_km: 40.0 },
    )
    header = "ncols 4\nnrows 1\nxllcorner 0\nyllcorner 0\ncellsize 10000\nNODATA_value nan\n"
    write_file("study/habitat.asc", "{header}1 -nan NaN 1\n")
    expect eventful_rows(run_command("ledger study --years 1")) == ""
  })
}
