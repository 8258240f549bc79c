import cli
import io
import json
import system
import ./forecast { Count, Plan }
import ./report
import ./study { Study }

// Simulates snow leopards in mountain ranges, and ranks the corridors between them. A study is a
// folder with study.json, habitat.asc, prey.asc, barriers.asc, ranges.asc and corridors.asc.
type Command =
  | rank(study: cli.File, Rank)  // rank the corridors over many futures

data Rank {
  futures: Count = 1000,  // how many futures to run
  years: Count = 50,      // how long each future lasts
  seed: Int = 1,          // the same seed gives the same futures
  json: Bool,             // print every figure as JSON
}

Command is cli.Cli

fn read_study(folder: cli.File) -> Study {
  study.load(name => io.read_text("{folder.path()}/{name}"))
}

fn rank(loaded: Study, options: Rank) {
  found = forecast.run(loaded, Plan {
    futures: options.futures,
    years: options.years,
    seed: options.seed,
  })

  output = if options.json { "{json.pretty(json.encode(found))}\n" } else { report.text(found) }
  io.with_stdout(add => add(output))
}

fn run(command: Command) {
  match command {
    :rank(folder, options) => rank(read_study(folder), options)
  }
}

fn main() -> u8 {
  command = cli.read<Command>("leopards") catch e { return cli.report(e) }
  run(command) catch e {
    return match e {
      study.Problem(problem) =>
        io.report(1, "leopards: {problem.file}: {system.unquoted_line(problem.reason)}")
      io.Error(error) => io.report(1, "leopards: {error}")
    }
  }

  0
}
