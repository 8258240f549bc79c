// How the commands read and measure a study, and refuse a wrong one.
import server/scenarios { CommandResult, run_command, write_file }
import ../assumptions { Movement }
import ../main { with_program }
import ../sketches { sketch, steady_rates }
import ./studies {
  each_command, eventful_rows, replace_in, write_corners, write_strip, write_study,
}

test "mates 806 m apart are out of a reach of 800 m, and those 24,749 m apart within 24,750 m"
    with scenarios {
  with_program(() => {
    write_corners(20, 30.0, 0.8)
    expect eventful_rows(run_command("ledger study --years 1")) == ""

    write_corners(8, 2500.0, 24.75)
    expect eventful_rows(run_command("ledger study --years 1")) == "1,spring,A,1,1,0,0,0,2"
  })
}

test "cells of -nan and NaN keep mates apart, where the mark for no data is nan" with scenarios {
  with_program(() => {
    write_study(
      sketch(["A..B"]),
      [("Alt", 1, 0), ("Bel", 0, 1)],
      rates: steady_rates(1.0, 1.0),
      movement: Movement { mate_reach_km: 40.0 },
    )
    header = "ncols 4\nnrows 1\nxllcorner 0\nyllcorner 0\ncellsize 10000\nNODATA_value nan\n"
    write_file("study/habitat.asc", "{header}1 -nan NaN 1\n")
    expect eventful_rows(run_command("ledger study --years 1")) == ""
  })
}

test "every command refuses a wrong cost, safety or year, by its key" with scenarios {
  command = each_command()
  (key, right, wrong) =
    each(("cost", "1", "-1"), ("safe", "false", "1"), ("lost_in_year", "1", "0"))
  with_program(() => {
    write_strip()
    replace_in("study.json", "\"{key}\":{right}", "\"{key}\":{wrong}")
    refused = run_command(command)
    expect refused.exit_code == 1 and refused.stdout == ""
    expect refused.stderr.starts_with("leopards: study.json: \"corridors[0].{key}\": ")
  })
}

test "a grid may be another GIS's export, and the ledger quotes a name with a comma"
    with scenarios {
  with_program(() => {
    write_study(sketch(["A."]), [("Ала-Тоо, east", 1, 1)], rates: steady_rates(5.0, 1.0))
    header = "NCOLS 2\r\nNROWS 1\r\nXLLCENTER 5000\r\nYLLCENTER 5000\r\nCELLSIZE 10000\r\n"
    write_file("study/prey.asc", "{header}NODATA_value -1\r\n2e0 -1.0\r\n")
    expect run_command("ledger study --years 1") == CommandResult {
      stdout: """
        year,season,range,start,births,deaths,arrivals,departures,end
        1,spring,"Ала-Тоо, east",2,5,0,0,0,7
        1,spring,between ranges,0,0,0,0,0,0
        1,summer,"Ала-Тоо, east",7,0,0,0,0,7
        1,summer,between ranges,0,0,0,0,0,0
        1,autumn,"Ала-Тоо, east",7,0,0,0,0,7
        1,autumn,between ranges,0,0,0,0,0,0
        1,winter,"Ала-Тоо, east",7,0,0,0,0,7
        1,winter,between ranges,0,0,0,0,0,0

        """,
    }
  })
}
