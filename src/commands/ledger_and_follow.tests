// The ledger and the diary of one future.
import server/scenarios { CommandResult, run_command }
import ../main { with_program }
import ../sketches { steady_rates }
import ./studies { large_cells_warning, write_strip, write_twin_passes }

test "ledger prints each place's books for each season" with scenarios {
  with_program(() => {
    write_strip()
    lines = run_command("ledger study --years 2").stdout.lines().map(line => "{line}")
    expect lines.size == 1 + 2 * 4 * 3
    expect lines[..5].join("\n") == """
      year,season,range,start,births,deaths,arrivals,departures,end
      1,spring,West,4,10,0,0,0,14
      1,spring,East,0,0,0,0,0,0
      1,spring,between ranges,0,0,0,0,0,0
      1,summer,West,14,0,0,0,0,14
      """
  })
}

test "follow tells of cats that reach East, unless the pass is closed" with scenarios {
  with_program(() => {
    write_strip()
    expect run_command("follow study --years 4").stdout
      .contains("claims territory 1 (East, row 1, column 4)")
    closed = run_command("follow study --years 4 --close Pass")
    expect closed.stdout.contains("(West") and not closed.stdout.contains("(East")
  })
}

test "follow can keep to one cat and the births of its cubs" with scenarios {
  with_program(() => {
    write_strip()
    printed = run_command("follow study 1 --years 1").stdout
    expect printed.starts_with("Start: female 1 is one of the first adults (West, row 1, column ")
    expect printed.lines().size == 7 and printed.count("is born to female 1 and male") == 5
  })
}

test "ledger closes every corridor that's named, in either order" with scenarios {
  (one, other) = each(("Low Pass", "High Pass"), ("High Pass", "Low Pass"))
  with_program(() => {
    write_twin_passes(rates: steady_rates(1.0, 1.0))
    expect run_command("ledger study --years 1 --close \"{one}\"").stdout
      .contains("\n1,spring,Crag,1,1,0,0,0,2\n")
    expect run_command("ledger study --years 1 --close \"{one}\" --close \"{other}\"")
      == CommandResult {
        stdout: """
          year,season,range,start,births,deaths,arrivals,departures,end
          1,spring,Crag,1,0,0,0,0,1
          1,spring,Massif,1,0,0,0,0,1
          1,spring,Spur,1,1,0,0,0,2
          1,spring,between ranges,0,0,0,0,0,0
          1,summer,Crag,1,0,0,0,0,1
          1,summer,Massif,1,0,0,0,0,1
          1,summer,Spur,2,0,0,0,0,2
          1,summer,between ranges,0,0,0,0,0,0
          1,autumn,Crag,1,0,0,0,0,1
          1,autumn,Massif,1,0,0,0,0,1
          1,autumn,Spur,2,0,0,0,0,2
          1,autumn,between ranges,0,0,0,0,0,0
          1,winter,Crag,1,0,0,0,0,1
          1,winter,Massif,1,0,0,0,0,1
          1,winter,Spur,2,0,0,0,0,2
          1,winter,between ranges,0,0,0,0,0,0

          """,
      }
  })
}

test "so does follow" with scenarios {
  with_program(() => {
    write_twin_passes(rates: steady_rates(1.0, 1.0))
    births = [`--close "Low Pass"`, `--close "Low Pass" --close "High Pass"`].map(options => {
      run_command("follow study --years 1 {options}").stdout.count("is born")
    })

    expect births == [2, 1]
  })
}

test "an unknown corridor or cat is refused" with scenarios {
  with_program(() => {
    write_strip()
    expect run_command("ledger study --close Ford") == CommandResult {
      exit_code: 2,
      stderr: large_cells_warning("East") + "leopards: no corridor is named Ford\n",
    }

    expect run_command("ledger study --close Ford --close Pass")
      == run_command("ledger study --close Ford")
    expect run_command("follow study 15 --years 1") == CommandResult {
      exit_code: 2,
      stderr: large_cells_warning("East") + "leopards: this future has no cat 15\n",
    }
  })
}
