import cli
import io
import json { Json }
import system
import ./assumptions { Cost }
import ./forecast
import ./history { Choice }
import ./plans
import ./protection
import ./report
import ./study { Study }
import ./trials { Count, Settings }

// Simulates snow leopards in mountain ranges, and ranks the corridors between them. A study is a
// folder with study.json, habitat.asc, prey.asc, barriers.asc, ranges.asc and corridors.asc.
type Command =
  | rank(study: cli.File, ManyFutures)  // rank the corridors over many futures
  | protect(study: cli.File, Protect)  // rank the sets of corridors that a budget can protect
  | ledger(study: cli.File, OneFuture)  // print one future's counts for each season, as CSV
  | follow(study: cli.File, cat: Int?, OneFuture)  // tell the lives in one future, or one cat's

data ManyFutures {
  futures: Count = 1000,  // how many futures to run
  years: Count = 50,      // how long each future lasts
  seed: Int = 1,          // the same seed gives the same futures
  json: Bool,             // print every figure as JSON
}

data Protect {
  budget: Cost,  // the most that a plan's corridors may cost
  many: ManyFutures,
}

data OneFuture {
  future: Count = 1,  // which of rank's futures to play
  years: Count = 50,  // how long it lasts
  seed: Int = 1,      // the seed that rank was given
  close: Names,       // the name of a corridor to close
}

type Names = List<Text> where Set.of(it).size == it.size, "names the same corridor twice"

Command is cli.Cli

type NoSuchCorridor { name: Text }

fn read_part(folder: cli.File, name: Str) -> Text { io.read_text("{folder.path()}/{name}") }

fn read_study(folder: cli.File) -> Study {
  study.load(
    name => read_part(folder, name),
    warning => io.print_error("leopards: warning: {warning}"),
  )
}

fn ManyFutures.settings(self) -> Settings {
  Settings { futures: @futures, years: @years, seed: @seed }
}

fn ManyFutures.print<T: Json>(self, found: T, as_text: fn(T) -> Text) {
  output = if @json { "{json.pretty(json.encode(found))}\n" } else { as_text(found) }
  io.with_stdout(add => add(output))
}

fn rank(folder: cli.File, options: ManyFutures) {
  found = forecast.run(read_study(folder), options.settings())
  options.print(found, report.forecast_text)
}

fn protect(folder: cli.File, budget: Cost, options: ManyFutures) {
  // A large map takes a while to divide, so too many plans are refused before it's read.
  assumed = study.load_assumptions(name => read_part(folder, name))
  _ = plans.within(budget, assumed.corridors)

  found = protection.run(read_study(folder), budget, options.settings())
  options.print(found, report.protection_text)
}

fn choose(loaded: Study, options: OneFuture) -> Choice {
  var lost = List<Size>()
  for name in options.close {
    position = loaded.assumptions.corridors.find_where(corridor => corridor.name == name)
      else fail NoSuchCorridor { name }
    lost.push(position)
  }

  Choice { seed: options.seed, number: options.future, years: options.years, lost }
}

fn run(command: Command) {
  match command {
    :rank(folder, options) => rank(folder, options)
    :protect(folder, options) => protect(folder, options.budget, options.many)
    :ledger(folder, options) => {
      loaded = read_study(folder)
      io.with_stdout(add => history.ledger(loaded, choose(loaded, options), text => add(text)))
    }
    :follow(folder, cat, options) => {
      loaded = read_study(folder)
      io.with_stdout(add => history.diary(loaded, choose(loaded, options), cat, text => add(text)))
    }
  }
}

fn main() -> u8 {
  command = cli.read<Command>("leopards", reject_repeats: true) catch e { return cli.report(e) }
  run(command) catch e {
    return match e {
      study.Problem(problem) =>
        io.report(1, "leopards: {problem.file}: {system.unquoted_line(problem.reason)}")
      io.Error(error) => io.report(1, "leopards: {error}")
      NoSuchCorridor(missing) => io.report(2, "leopards: no corridor is named {missing.name}")
      plans.TooMany(_) => io.report(
        2,
        "leopards: this budget allows more than {plans.most_plans} plans, which is the limit: try a lower budget, or mark more corridors as safe",
      )
      history.NoSuchCat(missing) => io.report(2, "leopards: this future has no cat {missing.id}")
    }
  }

  0
}
