// Lays out a forecast for people to read.
import unicode { Align }
import ./forecast { Closure, Forecast, Settings }
import ./noise { Difference }

pub fn text(found: Forecast) -> Text {
  settings = found.settings
  heading = "{settings.futures.with_noun("future", "futures")} of {settings.years.with_noun("year", "years")}, seed {settings.seed}\n"
  var sections: List<Text> = [heading, ranges(found), accounts(found)]
  if found.closures.is_empty() {
    sections.push("The study has no corridors to rank.\n")
  } else {
    sections += [ranking(found), changes(found)]
  }

  sections.join("\n")
}

fn ranges(found: Forecast) -> Text {
  settings = found.settings
  var rows: List<List<Text>> = [
    [
      "Range", "Territories", "Empties", "Times", "Resettled", "Times", "Ends pairless",
      "Pairless years",
    ],
  ]

  for range in found.ranges {
    summary = range.summary
    rows.push([
      range.name,
      "{range.territories}",
      share(summary.futures_emptied, settings),
      (F64(summary.emptyings) / F64(settings.futures)).to_fixed(2),
      share(summary.futures_resettled, settings),
      (F64(summary.resettlements) / F64(settings.futures)).to_fixed(2),
      share(summary.futures_ending_pairless, settings),
      summary.mean_pairless_years.to_fixed(2),
    ])
  }

  """
    RANGES, WITH EVERY CORRIDOR OPEN
    Percentages are shares of futures. Times and years are means. Pairless: no female there can breed.

    {unicode.format_table(rows, names_then_numbers(1, 7))}
    """
}

fn accounts(found: Forecast) -> Text {
  var rows: List<List<Text>> = [
    ["Range", "Start", "+ Births", "- Deaths", "+ Arrivals", "- Departures", "= End"],
  ]
  for range in found.ranges {
    rows.push([range.name] + range.summary.account.columns().map(count => count.with_commas()))
  }

  "CATS, SUMMED OVER THOSE FUTURES\n\n{unicode.format_table(rows, names_then_numbers(1, 6))}"
}

fn ranking(found: Forecast) -> Text {
  var rows: List<List<Text>> = [["Rank", "Corridor", "Harm", "Noise", "Effect"]]
  for closure in found.closures {
    effect = closure.extra_pairless_years
    rank = if closure.is_tied { "{closure.rank} (tied)" } else { "{closure.rank}" }
    rows.push([
      rank,
      closure.corridor,
      signed(effect.mean),
      "±{effect.noise.to_fixed(2)}",
      verdict(effect),
    ])
  }

  notes = found.closures.filter_map(closure => lead_within_tie(closure, found)).join("")
  """
    CORRIDORS, MOST HARMFUL LOSS FIRST
    Harm is the pairless years that closing one adds, over all ranges. Noise is what chance could give.

    {unicode.format_table(rows, names_then_numbers(2, 2))}{notes}
    """
}

// Two corridors that can be told apart still share a rank if a chain of ties joins them.
fn lead_within_tie(closure: Closure, found: Forecast) -> Text? {
  lesser = found.closures.filter(
    other => other.rank == closure.rank and closure.clearly_worse_than.has(other.corridor)
  )
  if lesser.is_empty() { return none }
  names = lesser.map(other => other.corridor).join(" or ")
  "Within their tie, losing {closure.corridor} is clearly worse than losing {names}.\n"
}

fn verdict(effect: Difference) -> Text {
  if not effect.is_clear() {
    "within noise"
  } else if effect.mean > 0.0 {
    "loss harms"
  } else {
    "loss helps"
  }
}

fn changes(found: Forecast) -> Text {
  settings = found.settings
  var rows: List<List<Text>> = [
    ["Closing", "Range", "Empties", "Resettled", "Ends pairless", "Pairless years"],
  ]
  for closure in found.closures {
    if not closure.ranges.any(range => range.extra_pairless_years.is_clear()) {
      rows.push([closure.corridor, "(none)"])
    }

    for at, range in closure.ranges {
      if not range.extra_pairless_years.is_clear() { continue }
      (open, closed) = (found.ranges[at].summary, range.summary)
      rows.push([
        closure.corridor,
        range.name,
        shift(open.futures_emptied, closed.futures_emptied, settings),
        shift(open.futures_resettled, closed.futures_resettled, settings),
        shift(open.futures_ending_pairless, closed.futures_ending_pairless, settings),
        signed(range.extra_pairless_years.mean),
      ])
    }
  }

  """
    WHAT EACH CLOSURE CHANGES
    A range is listed if its pairless years change by more than noise.

    {unicode.format_table(rows, names_then_numbers(2, 4))}
    """
}

fn names_then_numbers(names: Size, numbers: Size) -> List<Align> {
  List.filled(names, Align.left) + List.filled(numbers, Align.right)
}

// A rare event is never rounded to "never", nor a likely one to "always".
fn share(futures: Int, settings: Settings) -> Text {
  percent = 100.0 * F64(futures) / F64(settings.futures)
  if 0.0 < percent < 0.1 { return "<0.1%" }
  if 99.9 < percent < 100.0 { return ">99.9%" }
  "{percent.to_fixed(1)}%"
}

fn shift(open: Int, closed: Int, settings: Settings) -> Text {
  "{share(open, settings)} → {share(closed, settings)}"
}

fn signed(years: F64) -> Text {
  if years > 0.0 { "+{years.to_fixed(2)}" } else { years.to_fixed(2) }
}
