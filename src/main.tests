// These tests run the real main on a simulated machine.
import server/scenarios { CommandResult, run_command, write_file }
import ./sketches { strip, strip_files }

// The folder "strip" holds a study in which a pass leads from West to an empty East.
fn with_study(scene: fn()) {
  scenarios.run(main, autostart: false, () => {
    for name, text in strip_files() { write_file("strip/{name}", text) }
    scene()
  })
}

test "rank reports on the futures that were asked for" with scenarios {
  with_study(() => {
    printed = run_command("rank strip --futures 16 --years 4 --seed 3").stdout
    expect printed.starts_with("16 futures of 4 years, seed 3\n")
    expect printed.contains("\n1     Pass      +1.25  ±0.63  loss harms\n")
  })
}

test "the options' defaults are the documented ones, and agree between the commands"
    with scenarios {
  with_study(() => {
    expect run_command("rank strip --years 1").stdout
      .starts_with("1,000 futures of 1 year, seed 1\n")
    expect run_command("rank strip --futures 1").stdout
      .starts_with("1 future of 50 years, seed 1\n")
    expect run_command("ledger strip") == run_command("ledger strip --future 1 --years 50 --seed 1")
  })
}

test "rank gives the same figures as JSON" with scenarios {
  with_study(() => {
    printed = run_command("rank strip --futures 16 --years 4 --seed 3 --json").stdout
    found = json.decode<forecast.Forecast>(printed)
    expect found.closures[0].extra_pairless_years.mean == 1.25
  })
}

test "a study needn't have corridors" with scenarios {
  with_study(() => {
    write_file("strip/corridors.asc", strip("0 0 0 0 0"))
    write_file(
      "strip/study.json",
      strip_files()["study.json"].replace(`{"id": 9, "name": "Pass"}`, ""),
    )
    expect run_command("rank strip --futures 1 --years 1").stdout
      .ends_with("no corridors to rank.\n")
  })
}

test "a wrong study exits with 1, and a wrong option with 2" with scenarios {
  with_study(() => {
    expect run_command("rank strip --futures 0").exit_code == 2
    expect run_command("rank nowhere") == CommandResult {
      exit_code: 1,
      stderr: "leopards: \"nowhere/study.json\": no such file or folder\n",
    }

    write_file("strip/prey.asc", strip("2 2 x 2 2"))
    expect run_command("rank strip") == CommandResult {
      exit_code: 1,
      stderr: "leopards: prey.asc: row 1, column 3 isn't a number\n",
    }
  })
}

test "ledger prints each place's books for each season" with scenarios {
  with_study(() => {
    lines = run_command("ledger strip --years 2").stdout.lines().map(line => "{line}")
    expect lines.size == 1 + 2 * 4 * 3
    expect lines[..5].join("\n") == """
      year,season,range,start,births,deaths,arrivals,departures,end
      1,spring,West,4,10,0,0,0,14
      1,spring,East,0,0,0,0,0,0
      1,spring,between ranges,0,0,0,0,0,0
      1,summer,West,14,0,0,0,0,14
      """
  })
}

test "follow tells of cats that reach East, unless the pass is closed" with scenarios {
  with_study(() => {
    expect run_command("follow strip --years 4").stdout
      .contains("claims territory 1 (East, row 1, column 4)")
    closed = run_command("follow strip --years 4 --close Pass")
    expect closed.stdout.contains("(West") and not closed.stdout.contains("(East")
  })
}

test "follow can keep to one cat and the births of its cubs" with scenarios {
  with_study(() => {
    printed = run_command("follow strip 1 --years 1").stdout
    expect printed.starts_with("Start: female 1 is one of the first adults (West, row 1, column ")
    expect printed.lines().size == 7 and printed.count("is born to female 1 and male") == 5
  })
}

test "an unknown corridor or cat is refused" with scenarios {
  with_study(() => {
    expect run_command("ledger strip --close Ford")
      == CommandResult { exit_code: 2, stderr: "leopards: no corridor is named Ford\n" }
    expect run_command("follow strip 15 --years 1")
      == CommandResult { exit_code: 2, stderr: "leopards: this future has no cat 15\n" }
  })
}

test "closing two corridors is refused, and doesn't quietly close just the last" with scenarios {
  with_study(() => {
    expect run_command("ledger strip --close Ford --close Pass")
      == CommandResult { exit_code: 2, stderr: "leopards: --close was given twice (see --help)\n" }
  })
}
