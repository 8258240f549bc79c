// These tests run the real main on a simulated machine.
import server/scenarios { CommandResult, run_command, write_file }
import ./sketches { strip, strip_files }

// The folder "strip" holds a study in which a pass leads from West to an empty East.
fn with_study(scene: fn()) {
  scenarios.run(main, autostart: false, () => {
    for name, text in strip_files() { write_file("strip/{name}", text) }
    scene()
  })
}

test "rank reports on the futures that were asked for" with scenarios {
  with_study(() => {
    printed = run_command("rank strip --futures 16 --years 4 --seed 3").stdout
    expect printed.starts_with("16 futures of 4 years, seed 3\n")
    expect printed.contains("\n1     Pass      +1.25  ±0.61  loss harms\n")
  })
}

test "rank gives the same figures as JSON" with scenarios {
  with_study(() => {
    printed = run_command("rank strip --futures 16 --years 4 --seed 3 --json").stdout
    found = json.decode<forecast.Forecast>(printed)
    expect found.closures[0].extra_pairless_years.mean == 1.25
  })
}

test "a study needn't have corridors" with scenarios {
  with_study(() => {
    write_file("strip/corridors.asc", strip("0 0 0 0 0"))
    write_file(
      "strip/study.json",
      strip_files()["study.json"].replace(`{"id": 9, "name": "Pass"}`, ""),
    )
    expect run_command("rank strip --futures 1 --years 1").stdout
      .ends_with("no corridors to rank.\n")
  })
}

test "a wrong study exits with 1, and a wrong option with 2" with scenarios {
  with_study(() => {
    expect run_command("rank strip --futures 0").exit_code == 2
    expect run_command("rank nowhere") == CommandResult {
      exit_code: 1,
      stderr: "leopards: \"nowhere/study.json\": no such file or folder\n",
    }

    write_file("strip/prey.asc", strip("2 2 x 2 2"))
    expect run_command("rank strip") == CommandResult {
      exit_code: 1,
      stderr: "leopards: prey.asc: row 1, column 3 isn't a number\n",
    }
  })
}
