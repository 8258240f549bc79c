// Tells one future season by season, as a ledger of the ranges or a diary of the cats.
import csv
import ./assumptions { between_ranges_name }
import ./cats { CatId, season_of, seasons_per_year, year_of }
import ./future { Event, Future }
import ./study { Study }
import ./terrain { Place }
import ./trials { Count }
import ./world { World }

// Picks out one of the futures that a forecast with this seed runs. `lost` has positions in the
// study's corridors.
pub data Choice { seed: Int, number: Count, years: Count, lost: List<Size> }

// Writes a CSV row for each place in each season.
pub fn ledger<E>(study: Study, choice: Choice, write: fn(Str) fails E) {
  world = World.new(study, choice.lost, choice.years)
  var played = Future.new(world, choice.seed, choice.number)
  var rows = csv.Writer.for_people(',', line_ending: :lf)
  rows.write_row([
    "year", "season", "range", "start", "births", "deaths", "arrivals", "departures", "end",
  ])
  for now in 0..choice.years * seasons_per_year {
    played.pass_season(world)
    for place, account in played.population.accounts {
      labels: List<Text> = ["{year_of(now)}", season_of(now).name, place_name(study, place)]
      rows.write_row(labels + account.columns().map(count => "{count}"))
    }

    write(rows.take_text())
  }
}

pub data NoSuchCat { id: CatId }

// Writes a line for each event, or for each in the life of `only`, which includes its cubs' births.
pub fn diary<E>(study: Study, choice: Choice, only: CatId?, write: fn(Str) fails E) {
  world = World.new(study, choice.lost, choice.years)
  var played = Future.new(world, choice.seed, choice.number)
  write(diary_lines(study, "Start", played.events, only))
  for now in 0..choice.years * seasons_per_year {
    played.pass_season(world)
    write(diary_lines(study, "Year {year_of(now)} {season_of(now).name}", played.events, only))
  }

  if only is some(id) and not 1 <= id <= played.population.last_id { fail NoSuchCat { id } }
}

fn diary_lines(study: Study, date: Str, events: [Event], only: CatId?) -> Text {
  var lines = ""
  for event in events {
    if only is some(id) and not concerns(event, id) { continue }
    location =
      "{place_name(study, event.spot.place)}, {study.land.extent.position(event.spot.cell)}"
    lines.add("{date}: {event.sex.name} {event.cat} {deed(event)} ({location})\n")
  }

  lines
}

fn concerns(event: Event, id: CatId) -> Bool {
  event.cat == id or (event.happening is :born(mother, father) and (mother == id or father == id))
}

fn deed(event: Event) -> Text {
  their: Str = match event.sex {
    :female => "her"
    :male => "his"
  }

  match event.happening {
    :founded => "is one of the first adults"
    :born(mother, father) => "is born to female {mother} and male {father}"
    :left_mother => "sets out on {their} own"
    :walked => "walks on"
    :settled(territory) => "claims territory {territory + 1}"
    :died(:chance) => "dies"
    :died(:old_age) => "dies of old age"
    :died(:orphaned) => "dies without {their} mother"
    :died(:corridor_closed) => "dies as the corridor closes"
  }
}

fn place_name(study: Study, place: Place) -> Text {
  if place == study.land.between_ranges() { return between_ranges_name }
  study.assumptions.ranges[place].name
}
