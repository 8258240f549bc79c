// The command line itself. These tests, and those in commands/, which has a file for each other
// subject, run the real main on a simulated machine.
import server/scenarios { CommandResult, run_command }
import ./commands/studies { replace_in, write_strip }

pub fn with_program(scene: fn()) { scenarios.run(main, autostart: false, () => scene()) }

test "rank and protect describe the options that they share alike" with scenarios {
  shared_options = """
      --futures N  how many futures to run (1 to 1000000000) (1000 by default)
      --years N    how long each future lasts (1 to 1000000000) (50 by default)
      --seed N     the same seed gives the same futures (1 by default)
      --json       print every figure as JSON
      -h, --help

    """
  with_program(() => {
    expect run_command("rank --help").stdout == """
      usage: leopards rank [options] STUDY
      rank the corridors over many futures
      {shared_options}
      """
    expect run_command("protect --help").stdout == """
      usage: leopards protect [options] STUDY
      rank the sets of corridors that a budget can protect
        --budget N   the most that a plan's corridors may cost (0 to 1000000000) (required)
      {shared_options}
      """
  })
}

test "the options' defaults are the documented ones, and agree between the commands"
    with scenarios {
  with_program(() => {
    write_strip()
    expect run_command("rank study --years 1").stdout
      .starts_with("1,000 futures of 1 year, seed 1\n")
    expect run_command("rank study --futures 1").stdout
      .starts_with("1 future of 50 years, seed 1\n")
    expect run_command("protect study --budget 0 --years 1").stdout
      .starts_with("1,000 futures of 1 year, seed 1, budget 0\n")
    expect run_command("protect study --budget 0 --futures 1").stdout
      .starts_with("1 future of 50 years, seed 1, budget 0\n")
    expect run_command("ledger study") == run_command("ledger study --future 1 --years 50 --seed 1")
  })
}

test "a wrong study exits with 1, and a wrong option with 2" with scenarios {
  with_program(() => {
    write_strip()
    expect run_command("rank study --futures 0").exit_code == 2
    expect run_command("rank nowhere") == CommandResult {
      exit_code: 1,
      stderr: "leopards: \"nowhere/study.json\": no such file or folder\n",
    }

    replace_in("prey.asc", "2 2 0", "2 2 x")
    expect run_command("rank study") == CommandResult {
      exit_code: 1,
      stderr: "leopards: prey.asc: row 1, column 3 isn't a number\n",
    }
  })
}

test "a corridor that's named twice is refused, and so is any other repeated option"
    with scenarios {
  command = each("ledger", "follow")
  with_program(() => {
    write_strip()
    expect run_command("{command} study --close Pass --close Ford --close Pass") == CommandResult {
      exit_code: 2,
      stderr: "leopards: --close: names the same corridor twice (see --help)\n",
    }

    expect run_command("{command} study --years 1 --years 2")
      == CommandResult { exit_code: 2, stderr: "leopards: --years was given twice (see --help)\n" }
  })
}

test "a budget is needed, once, as a whole number from 0 to 1,000,000,000" with scenarios {
  with_program(() => {
    write_strip()
    for options in [
      "",
      "--budget -1",
      "--budget 1000000001",
      "--budget 1.5",
      "--budget 1 --budget 1",
    ] {
      refused = run_command("protect study {options}")
      expect refused.exit_code == 2 and refused.stderr.starts_with("leopards: --budget")
    }

    expect run_command("protect study --budget 1000000000 --futures 1 --years 1 --seed 4").stdout
      .starts_with("1 future of 1 year, seed 4, budget 1,000,000,000\n")
  })
}
