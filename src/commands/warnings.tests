// The warnings of speckle, of corridors that are drawn shut, and of large cells.
import server/scenarios { CommandResult, run_command }
import ../assumptions { Corridor, Movement }
import ../main { with_program }
import ../sketches { sketch, with_cell_metres, with_prey }
import ./studies {
  each_command, high_pass, large_cells_warning, lone_gap, low_pass, write_corners, write_layer,
  write_study,
}

const speckle_warning = "leopards: warning: in cells under 1 km, speckle in habitat can shorten walks and understate harms: try averaging to 1 km cells\n"

test "every command warns once of speckle in cells under 1 km, and prints what it would have"
    with scenarios {
  (command, cell_metres) = (each_command(), each(30.0, 999.9))
  with_program(() => {
    write_corners(2, 1000.0, 25.0)
    quiet = run_command(command)
    expect quiet.exit_code == 0 and quiet.stderr == ""

    write_corners(2, cell_metres, 25.0)
    expect run_command(command) == CommandResult { ..quiet, stderr: speckle_warning }
  })
}

fn shut_warning(corridor: Str) -> Text {
  "leopards: warning: {corridor} may look free to lose, as no cat can walk all through it: check it for gaps, solid barriers and habitat with no data\n"
}

// Gives habitat no data wherever this sketch has a #.
fn write_habitat(rows: [Str]) {
  write_layer("habitat", sketch(rows), ground => if ground.barrier == 1.0 { -9999.0 } else { 1.0 })
}

test "a slantwise pass between cells with no data is warned of, and still ranked" with scenarios {
  with_program(() => {
    write_study(
      sketch(["A0..", "..0B"]),
      [("Alt", 1, 0), ("Bel", 0, 1)],
      [Corridor { id: 1, name: "Slant" }],
      movement: Movement { mate_reach_km: 40.0 },
    )
    write_habitat(["..##", "##.."])
    ranked = run_command("rank study --futures 10 --years 5")
    expect ranked.exit_code == 0 and ranked.stderr == shut_warning("Slant")
    expect ranked.stdout.contains("\n1     Slant     0.00  ±0.00  within noise\n")
  })
}

test "a pass over habitat with no data is warned of, and still has its plan" with scenarios {
  with_program(() => {
    ranges: List<(Str, Int, Int)> = [("Alt", 1, 0), ("Bel", 0, 1), ("Cho", 1, 0)]
    corridors = [Corridor { id: 1, name: "Ford" }, Corridor { id: 2, name: "Glacier" }]
    write_study(sketch(["A0B1C"]), ranges, corridors)
    write_habitat(["...#."])
    ranked = run_command("protect study --budget 1 --futures 10 --years 5")
    expect ranked.exit_code == 0 and ranked.stderr == shut_warning("Glacier")
    expect ranked.stdout.contains("""
      1         Ford          1  +5.00  ±4.00  helps         no
      2 (tied)  (nothing)     0   0.00  ±0.00  within noise  yes
      2 (tied)  Glacier       1   0.00  ±0.00  within noise  yes
      """)
  })
}

test "every command warns once of each corridor that's drawn shut, and prints what it would have"
    with scenarios {
  command = each_command()
  with_program(() => {
    ranges: List<(Str, Int, Int)> = [("Alt", 1, 0), ("Bel", 0, 1)]
    corridors = [high_pass, low_pass, Corridor { ..lone_gap, safe: true }]
    movement = Movement { mate_reach_km: 40.0 }
    write_study(sketch(["A012B.."]), ranges, corridors, movement: movement)
    quiet = run_command(command)
    expect quiet.exit_code == 0 and quiet.stderr == ""

    write_study(sketch(["A012B02"]), ranges, corridors, movement: movement)
    expect run_command(command)
      == CommandResult { ..quiet, stderr: shut_warning("High Pass") + shut_warning("Lone Gap") }
  })
}

test "every command warns of cells that are too large, and prints what it would have"
    with scenarios {
  command = each_command()
  with_program(() => {
    ranges: List<(Str, Int, Int)> = [("Broad", 1, 1), ("Fine", 1, 1)]
    write_study(with_prey(sketch(["A.B"]), [2.5, 0.0, 2.5]), ranges)
    quiet = run_command(command)
    expect quiet.exit_code == 0 and quiet.stderr == ""

    write_study(with_prey(sketch(["A.B"]), [3.0, 0.0, 2.5]), ranges)
    expect run_command(command) == CommandResult { ..quiet, stderr: large_cells_warning("Broad") }
  })
}

test "a warning goes by the mean of a range's territories, and not by ground that's left over"
    with scenarios {
  (prey, is_warned) = each(
    ([3.0, 2.0, 0.0], false),
    ([3.1, 2.0, 0.0], true),
    ([2.0, 1.9, 0.0], false),
    ([1.0, 0.0, 0.0], false),
  )
  with_program(() => {
    write_study(with_prey(sketch(["AAA"]), prey), [("Tor", 0, 0)])
    expect run_command("follow study").stderr
      == if is_warned { large_cells_warning("Tor") } else { "" }
  })
}

test "one layout is enough for a warning, even if it isn't played" with scenarios {
  with_program(() => {
    // The middle cell takes 200 prey with its neighbour on one side, and 270 with the other.
    prey = each([0.5, 1.5, 1.2], [1.2, 1.5, 0.5])
    write_study(with_prey(sketch(["AAA"]), prey), [("Tor", 1, 1)])
    expect run_command("rank study --years 1 --futures 1").stderr == large_cells_warning("Tor")
  })
}

test "each range gets its warning, even if the study is then refused" with scenarios {
  with_program(() => {
    land = with_prey(sketch(["A.B"]), [9.0, 0.0, 9.0])
    write_study(land, [("Ала-Тоо", 2, 0), ("Lone Peak", 1, 1)])
    expect run_command("rank study") == CommandResult {
      exit_code: 1,
      stderr: large_cells_warning("Ала-Тоо")
        + large_cells_warning("Lone Peak")
        + "leopards: study.json: Ала-Тоо starts with too many cats: its territories hold 1 of each sex\n",
    }
  })
}

test "a misleading map is warned of even if it starts too many cats" with scenarios {
  with_program(() => {
    write_study(with_cell_metres(sketch(["A0.0"]), 500.0), [("Alt", 1, 0)], [high_pass])
    expect run_command(`follow study --close "High Pass"`) == CommandResult {
      exit_code: 1,
      stderr: speckle_warning
        + shut_warning("High Pass")
        + "leopards: study.json: Alt starts with too many cats: its territories hold 0 of each sex\n",
    }
  })
}

test "every command warns of one large cell before it refuses the cats that don't fit there"
    with scenarios {
  command = each_command()
  with_program(() => {
    write_study(with_prey(sketch(["A"]), [9.0]), [("Tor", 2, 0)])
    expect run_command(command) == CommandResult {
      exit_code: 1,
      stderr: large_cells_warning("Tor")
        + "leopards: study.json: Tor starts with too many cats: its territories hold 1 of each sex\n",
    }
  })
}

test "the three warnings come in order, but none if a corridor has no cells" with scenarios {
  with_program(() => {
    land = with_cell_metres(with_prey(sketch(["A0.0"]), [2000.0, 0.0, 0.0, 0.0]), 500.0)
    write_study(land, [("Alt", 1, 0)], [high_pass])
    expect run_command("follow study --years 1").stderr
      == speckle_warning + shut_warning("High Pass") + large_cells_warning("Alt")

    write_study(land, [("Alt", 1, 0)], [high_pass, low_pass])
    expect run_command("follow study --years 1")
      == CommandResult { exit_code: 1, stderr: "leopards: corridors.asc: Low Pass has no cells\n" }
  })
}
