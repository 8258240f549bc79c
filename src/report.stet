// Lays out a forecast, or a ranking of plans, for people to read.
import unicode { Align }
import ./forecast { Closure, Forecast }
import ./noise { Difference }
import ./protection { Protection, RankedPlan }
import ./trials { LaterLoss, RangeSummary, Settings }

pub fn forecast_text(found: Forecast) -> Text {
  opening = "{heading(found.settings)}\n{lost_later_line(found.lost_later, found.settings)}"
  var sections: List<Text> = [opening, ranges(found), accounts(found)]
  if found.closures.is_empty() {
    sections.push("The study has no corridors to rank.\n")
  } else {
    sections += [closure_ranking(found), closure_changes(found)]
  }

  sections.join("\n")
}

fn ranges(found: Forecast) -> Text {
  settings = found.settings
  var rows: List<List<Text>> = [
    [
      "Range", "Territories", "Empties", "Times", "Resettled", "Times", "Ends pairless",
      "Pairless years",
    ],
  ]

  for range in found.ranges {
    summary = range.summary
    rows.push([
      range.name,
      "{range.territories}",
      share(summary.futures_emptied, settings),
      (F64(summary.emptyings) / F64(settings.futures)).to_fixed(2),
      share(summary.futures_resettled, settings),
      (F64(summary.resettlements) / F64(settings.futures)).to_fixed(2),
      share(summary.futures_ending_pairless, settings),
      summary.mean_pairless_years.to_fixed(2),
    ])
  }

  """
    RANGES, WITH EVERY CORRIDOR OPEN
    Percentages are shares of futures. Times and years are means. Pairless: no female there can breed.

    {unicode.format_table(rows, names_then_numbers(1, 7))}
    """
}

fn accounts(found: Forecast) -> Text {
  var rows: List<List<Text>> = [
    ["Range", "Start", "+ Births", "- Deaths", "+ Arrivals", "- Departures", "= End"],
  ]
  for range in found.ranges {
    rows.push([range.name] + range.summary.account.columns().map(count => count.with_commas()))
  }

  "CATS, SUMMED OVER THOSE FUTURES\n\n{unicode.format_table(rows, names_then_numbers(1, 6))}"
}

fn closure_ranking(found: Forecast) -> Text {
  var rows: List<List<Text>> = [["Rank", "Corridor", "Harm", "Noise", "Effect"]]
  for closure in found.closures {
    effect = closure.extra_pairless_years
    rows.push([
      place(closure.rank, closure.is_tied),
      closure.corridor,
      signed(effect.mean),
      margin(effect),
      verdict(effect, "loss harms", "loss helps"),
    ])
  }

  notes = found.closures.filter_map(closure => lead_within_tie(closure, found)).join("")
  """
    CORRIDORS, MOST HARMFUL LOSS FIRST
    Harm is the pairless years that closing one adds, over all ranges. Noise is what chance could give.

    {unicode.format_table(rows, names_then_numbers(2, 2))}{notes}
    """
}

// Two corridors that can be told apart still share a rank if a chain of ties joins them.
fn lead_within_tie(closure: Closure, found: Forecast) -> Text? {
  lesser = found.closures.filter(
    other => other.rank == closure.rank and closure.clearly_worse_than.has(other.corridor)
  )
  if lesser.is_empty() { return none }
  names = lesser.map(other => other.corridor).join(" or ")
  "Within their tie, losing {closure.corridor} is clearly worse than losing {names}.\n"
}

fn closure_changes(found: Forecast) -> Text {
  open = found.ranges.map(range => range.summary)
  closures = found.closures.map(closure => ChoiceChanges {
    name: closure.corridor,
    ranges: closure.ranges.map(range => (range.name, range.summary, range.extra_pairless_years)),
  })

  """
    WHAT EACH CLOSURE CHANGES
    A range is listed if its pairless years change by more than noise.

    {changes_table("Closing", "Pairless years", closures, open, found.settings)}
    """
}

pub fn protection_text(found: Protection) -> Text {
  all_open = found.saved_years_with_all_open
  """
    {heading(found.settings)}, budget {found.budget.with_commas()}
    Safe under every plan: {listing(found.safe)}
    {lost_later_line(found.lost_later, found.settings)}
    {plan_ranking(found)}
    Keeping every corridor open saves {signed(all_open.mean)} {margin(all_open)}.
    In every unbeaten plan: {listing(found.in_every_unbeaten_plan)}

    {plan_changes(found)}
    """
}

fn plan_ranking(found: Protection) -> Text {
  var rows: List<List<Text>> = [["Rank", "Protect", "Cost", "Saved", "Noise", "Effect", "Beaten"]]
  for plan in found.plans {
    rows.push([
      place(plan.rank, plan.is_tied),
      plan_name(plan),
      plan.cost.with_commas(),
      signed(plan.saved_years.mean),
      margin(plan.saved_years),
      verdict(plan.saved_years, "helps", "harms"),
      if plan.is_beaten { "yes" } else { "no" },
    ])
  }

  """
    PLANS, MOST HELPFUL FIRST
    Saved is the pairless years that a plan prevents, over all ranges. Noise is what chance could give.

    {unicode.format_table(rows, names_then_numbers(2, 3))}
    """
}

fn plan_changes(found: Protection) -> Text {
  empty = found.plans.first_where(plan => plan.corridors.is_empty())
    else panic("every budget allows the empty plan")
  unprotected = empty.ranges.map(range => range.summary)
  unbeaten = found.plans.filter(plan => not plan.is_beaten).map(plan => ChoiceChanges {
    name: plan_name(plan),
    ranges: plan.ranges.map(range => (range.name, range.summary, range.saved_years)),
  })

  """
    WHAT EACH UNBEATEN PLAN CHANGES
    A range is listed if its pairless years differ by more than noise from those with nothing protected.

    {changes_table("Protect", "Saved", unbeaten, unprotected, found.settings)}
    """
}

fn plan_name(plan: RankedPlan) -> Text {
  if plan.corridors.is_empty() { "(nothing)" } else { plan.corridors.join(" + ") }
}

fn listing(names: [Text]) -> Text {
  if names.is_empty() { "(none)" } else { names.join(", ") }
}

// Both reports use what follows.

// A closure or a plan, with each range's name, its summary and the change in its pairless years.
type ChoiceChanges { name: Text, ranges: List<(Text, RangeSummary, Difference)> }

// Sets each range that a choice clearly changes beside its own summary in `baseline`.
fn changes_table(
  choice_heading: Str,
  years_heading: Str,
  choices: [ChoiceChanges],
  baseline: [RangeSummary],
  settings: Settings,
) -> Text {
  var rows: List<List<Text>> = [
    [choice_heading, "Range", "Empties", "Resettled", "Ends pairless", years_heading],
  ]
  for choice in choices {
    if not choice.ranges.any(((_, _, years)) => years.is_clear()) {
      rows.push([choice.name, "(none)"])
    }

    for at, (range, after, years) in choice.ranges {
      if not years.is_clear() { continue }
      before = baseline[at]
      rows.push([
        choice.name,
        range,
        shift(before.futures_emptied, after.futures_emptied, settings),
        shift(before.futures_resettled, after.futures_resettled, settings),
        shift(before.futures_ending_pairless, after.futures_ending_pairless, settings),
        signed(years.mean),
      ])
    }
  }

  unicode.format_table(rows, names_then_numbers(2, 4))
}

fn heading(settings: Settings) -> Text {
  "{settings.futures.with_noun("future", "futures")} of {settings.years.with_noun("year", "years")}, seed {settings.seed}"
}

fn lost_later_line(lost_later: List<LaterLoss>?, settings: Settings) -> Text {
  losses = lost_later else return ""
  dated = losses.map(loss => {
    remark: Str = if loss.year > settings.years { " (after the run)" } else { "" }
    "{loss.corridor} in year {loss.year}{remark}"
  })

  "Lost later, if closed: {dated.join(", ")}\n"
}

fn place(rank: Int, is_tied: Bool) -> Text {
  if is_tied { "{rank} (tied)" } else { "{rank}" }
}

fn margin(effect: Difference) -> Text { "±{effect.noise.to_fixed(2)}" }

fn verdict(effect: Difference, if_positive: Str, if_negative: Str) -> Text {
  if not effect.is_clear() {
    "within noise"
  } else if effect.mean > 0.0 {
    if_positive
  } else {
    if_negative
  }
}

fn names_then_numbers(names: Size, numbers: Size) -> List<Align> {
  List.filled(names, Align.left) + List.filled(numbers, Align.right)
}

// A rare event is never rounded to "never", nor a likely one to "always".
fn share(futures: Int, settings: Settings) -> Text {
  percent = 100.0 * F64(futures) / F64(settings.futures)
  if 0.0 < percent < 0.1 { return "<0.1%" }
  if 99.9 < percent < 100.0 { return ">99.9%" }
  "{percent.to_fixed(1)}%"
}

fn shift(before: Int, after: Int, settings: Settings) -> Text {
  "{share(before, settings)} → {share(after, settings)}"
}

fn signed(years: F64) -> Text {
  if years > 0.0 { "+{years.to_fixed(2)}" } else { years.to_fixed(2) }
}
