// What `rank` reports, as text and as JSON.
import json
import server/scenarios { run_command }
import ../forecast { Forecast }
import ../main { with_program }
import ../sketches { sketch, steady_rates }
import ./studies { write_strip, write_study }

test "rank reports on the futures that were asked for" with scenarios {
  with_program(() => {
    write_strip()
    printed = run_command("rank study --futures 16 --years 4 --seed 3").stdout
    expect printed.starts_with("16 futures of 4 years, seed 3\n")
    expect printed.contains("\n1     Pass      +1.25  ±0.63  loss harms\n")
  })
}

test "rank gives the same figures as JSON" with scenarios {
  with_program(() => {
    write_strip()
    printed = run_command("rank study --futures 16 --years 4 --seed 3 --json").stdout
    found = json.decode<Forecast>(printed)
    expect found.closures[0].extra_pairless_years.mean == 1.25
    expect json.parse(printed).at("plan").at("seed").int() == 3
  })
}

test "a study needn't have corridors" with scenarios {
  with_program(() => {
    write_study(sketch(["AAaB#"]), [("West", 2, 2), ("East", 0, 0)], [], steady_rates(5.0, 1.0))
    expect run_command("rank study --futures 1 --years 1").stdout
      .ends_with("no corridors to rank.\n")
    expect run_command("protect study --budget 1 --futures 1 --years 1").stdout
      .contains("Keeping every corridor open saves 0.00 ±0.00.\n")
  })
}
