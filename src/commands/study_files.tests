// How the commands read and measure a study, and refuse a wrong one.
import server/scenarios { run_command, write_file }
import ../assumptions { Movement }
import ../main { with_program }
import ../sketches { sketch, steady_rates }
import ./studies {
  each_command, eventful_rows, replace_in, write_corners, write_strip, write_study,
}

test "mates 806 m apart are out of a reach of 800 m, and those 24,749 m apart within 24,750 m"
    with scenarios {
  with_program(() => {
    write_corners(20, 30.0, 0.8)
    expect eventful_rows(run_command("ledger study --years 1")) == ""

    write_corners(8, 2500.0, 24.75)
    expect eventful_rows(run_command("ledger study --years 1")) == "1,spring,A,1,1,0,0,0,2"
  })
}

test "cells of -nan and NaN keep mates apart, where the mark for no data is nan" with scenarios {
  with_program(() => {
    write_study(
      sketch(["A..B"]),
      [("Alt", 1, 0), ("Bel", 0, 1)],
      rates: steady_rates(1.0, 1.0),
      movement: Movement { mate_reach_km: 40.0 },
    )
    header = "ncols 4\nnrows 1\nxllcorner 0\nyllcorner 0\ncellsize 10000\nNODATA_value nan\n"
    write_file("study/habitat.asc", "{header}1 -nan NaN 1\n")
    expect eventful_rows(run_command("ledger study --years 1")) == ""
  })
}

test "every command refuses a wrong cost, safety or year, by its key" with scenarios {
  command = each_command()
  (key, right, wrong) =
    each(("cost", "1", "-1"), ("safe", "false", "1"), ("lost_in_year", "1", "0"))
  with_program(() => {
    write_strip()
    replace_in("study.json", "\"{key}\":{right}", "\"{key}\":{wrong}")
    refused = run_command(command)
    expect refused.exit_code == 1 and refused.stdout == ""
    expect refused.stderr.starts_with("leopards: study.json: \"corridors[0].{key}\": ")
  })
}
