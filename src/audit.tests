// Replays futures on generated maps from their events alone, and holds them to the rules. The audit
// keeps its own cats and measures its own distances, so it shares no reasoning with the simulation.
import random
import ./assumptions { Movement, Year }
import ./cats { CatId, Sex }
import ./future { Event, Future, Happening }
import ./outcomes { Standing }
import ./population { Account }
import ./sketches { lost_in, sketched_study, steady_rates }
import ./study { Study }
import ./world { World }

const width = 6
const cell_count = 24

// Ranges A and B start with two cells each, and the rest of the map is drawn at random.
fn random_map(seed: u16) -> Text {
  var rng = random.new(seed), marks = "AA"
  for _ in 4..cell_count {
    at = rng.below(13)
    marks.add("AABBab..##:01"[at..at + 1])
  }

  // A sketch's corridors are numbered from 0.
  if not marks.has('0') { marks = marks.replace("1", "0") }
  "{marks}BB"
}

// The walking distance in km between every two cells, by Floyd and Warshall's method.
fn distances(is_wall: [Bool]) -> List<List<F64>> {
  var km = List.filled_by(cell_count, from => List.filled_by(cell_count, to => {
    (across, down) = (to % width - from % width, to / width - from / width)
    is_blocked = is_wall[from] or is_wall[to] or (is_wall[from + across] and is_wall[to - across])
    if is_blocked or across.abs() > 1 or down.abs() > 1 { return F64.infinity() }
    10.0 * F64(across * across + down * down).sqrt()
  }))

  for via in 0..cell_count {
    for from in 0..cell_count {
      for to in 0..cell_count {
        km[from][to] = min(km[from][to], km[from][via] + km[via][to])
      }
    }
  }

  km
}

// A cat has a `mother` only while it's a cub.
data Tracked { sex: Sex, cell: Int, born: Int, mother: CatId? = none, territory: Int? = none }

fn Tracked.is_wanderer(self) -> Bool { @mother is none and @territory is none }

type Audit {
  marks: Text,
  is_wall: List<Bool> = [],
  km: List<List<F64>> = [],
  cores: List<Size>,
  movement: Movement,
  living: Map<CatId, Tracked> = Map(),
}

fn Audit.place(self, cell: Int) -> Int { "ab".bytes.find(@marks[cell].lower_ascii()) else 2 }

// `closing_years` has the year in which each corridor closes, if it does.
fn Audit.begin_year(edit self, year: Int, closing_years: [Int?]) {
  if year > 1 and not closing_years.has(year) { return }
  @is_wall = @marks.bytes.map(mark => {
    mark == '#'
      or ("01".bytes.find(mark) is some(at) and closing_years[at] is some(lost) and lost <= year)
  })

  @km = distances(@is_wall)
}

fn Audit.heads(self, place: Int) -> Int { @living.count((_, cat) => @place(cat.cell) == place) }

fn Audit.may_breed(self, she: Tracked, he: Tracked, now: Int) -> Bool {
  (some(hers), some(his)) = (she.territory, he.territory) else return false
  (she.sex, he.sex) == (:female, :male)
    and now - max(she.born, he.born) >= 3 * 4
    and @km[@cores[hers]][@cores[his]] <= @movement.mate_reach_km
}

fn Audit.has_mate(self, she: Tracked, now: Int) -> Bool {
  @living.any((_, he) => @may_breed(she, he, now))
}

// A walk's last step may overshoot its distance.
fn Audit.longest_walk_km(self, sex: Sex) -> F64 {
  km = if sex == :female { @movement.female_walk_km } else { @movement.male_walk_km }
  if km == 0.0 { 0.0 } else { km + 10.0 * 2.0.sqrt() }
}

fn Audit.standing(self, range: Int, now: Int) -> Standing {
  residents =
    @living.values().filter(cat => cat.territory is not none and @place(cat.cell) == range)
  if residents.is_empty() { return :vacant }
  if residents.any(cat => @has_mate(cat, now)) { :breeding } else { :remnant }
}

// What has to become of a cub once the season's deaths are known, or none if it stays as it is.
fn Audit.cub_fate(self, cat: Tracked, now: Int) -> Happening? {
  is_orphan = not @living.has(try cat.mother)
  match (is_orphan, now - cat.born) {
    (true, 0..=3) => :died(:orphaned)
    (false, 0..=6) => none
    else => :left_mother
  }
}

// The birth rate here is 1, so each spring brings a litter to every female who may have one.
fn Audit.check_litters(self, events: [Event], now: Int) {
  for id, she in @living {
    litter = events.count(event => event.happening is :born(mother, _) and mother == id)
    if now % 4 == 0 and @has_mate(she, now) and not @living.any((_, cub) => cub.mother == id) {
      expect 1 <= litter <= 5
    } else {
      expect litter == 0
    }
  }
}

// No cat lives on in a closed corridor, no cub has outstayed its mother, and no wanderer stands on
// ground that it could have claimed.
fn Audit.check_nothing_is_overdue(self, now: Int) {
  for _, cat in @living {
    expect not @is_wall[cat.cell]
    expect @cub_fate(cat, now) is none
    if cat.is_wanderer() and @cores.find(cat.cell) is some(territory) {
      expect @living.any((_, holder) => holder.sex == cat.sex and holder.territory == territory)
    }
  }
}

// A season has deaths in closing corridors, then births, then other deaths, then cubs leaving, then
// walks. Older cats have lower ids.
fn check_order(events: [Event]) {
  turns = events.map(event => match event.happening {
    :died(:corridor_closed) => (-1, 0)
    :founded | :born(_, _) => (0, 0)
    :died(:chance) | :died(:old_age) => (1, 0)
    :died(:orphaned) | :left_mother => (2, 0)
    :walked | :settled(_) => (3, event.cat)
  })

  expect turns.is_sorted()
}

// Returns the books that the events add up to.
fn Audit.replay(edit self, events: [Event], now: Int) -> List<Account> {
  var books = List.filled_by(3, place => Account { opening: @heads(place) })
  for event in events {
    cell = event.spot.cell
    match event.happening {
      :founded => @living[event.cat] = Tracked { sex: event.sex, cell, born: -12 }
      :born(mother, father) => {
        expect @may_breed(@living[mother], @living[father], now)
        expect cell == @living[mother].cell and not @living.has(event.cat)
        @living[event.cat] = Tracked { sex: event.sex, cell, born: now, mother }
        books[@place(cell)].births += 1
      }
      :left_mother => {
        expect @cub_fate(@living[event.cat], now) == :left_mother
        @living[event.cat].mother = none
      }
      :walked => {
        expect @living[event.cat].is_wanderer()
        from = replace(edit @living[event.cat].cell, cell)
        expect @km[from][cell] < @longest_walk_km(event.sex)
        if @place(from) != @place(cell) {
          books[@place(from)].departures += 1
          books[@place(cell)].arrivals += 1
        }
      }
      :settled(territory) => {
        expect @living[event.cat].is_wanderer()
        expect @living[event.cat].cell == @cores[territory]
        expect not @living.any((_, cat) => cat.sex == event.sex and cat.territory == territory)
        @living[event.cat].territory = territory
      }
      :died(cause) => {
        dead = @living.swap_remove(event.cat) else panic("a cat died twice")
        if cause == :orphaned { expect @cub_fate(dead, now) == :died(:orphaned) }
        expect (cause == :corridor_closed) == @is_wall[dead.cell]
        if cause == :corridor_closed { expect dead.is_wanderer() }
        books[@place(dead.cell)].deaths += 1
      }
    }
  }

  for place in 0..books.size { books[place].closing = @heads(place) }
  books
}

fn study_of(marks: Str, movement: Movement) -> Study {
  rows = List.filled_by(cell_count / width, row => marks[row * width..(row + 1) * width])
  sketched_study(rows, [(2, 1), (1, 2)], steady_rates(3.0, 0.85), movement)
}

fn random_movement(seed: u16) -> Movement {
  var rng = random.stream(seed, 1)
  Movement {
    female_walk_km: 15.0 * F64(rng.below(8)),
    male_walk_km: 15.0 * F64(rng.below(12)),
    mate_reach_km: 5.0 * F64(rng.below(10)),
  }
}

// `standings` begins with how the range stood before the first season.
fn check_outcome(reported: outcomes.Outcome, standings: [Standing], seasons: [Account]) {
  expect reported.account == Account {
    opening: seasons[0].opening,
    births: seasons.sum(season => season.births),
    deaths: seasons.sum(season => season.deaths),
    arrivals: seasons.sum(season => season.arrivals),
    departures: seasons.sum(season => season.departures),
    closing: seasons[seasons.size - 1].closing,
  }

  expect reported.standing == standings.last()
  expect reported.pairless_seasons == standings[1..].count(standing => standing != :breeding)

  // Both ranges start with residents, and after that a remnant neither empties nor resettles one.
  var turns = standings.filter(standing => standing != :remnant)
  turns.insert(0, :breeding)
  turns.dedup()
  expect reported.emptyings == turns.count(turn => turn == :vacant)
  expect reported.resettlements == turns[1..].count(turn => turn == :breeding)
}

// Some of these fall after the audit's 20 years.
fn random_years(seed: u16) -> List<Year> {
  var rng = random.stream(seed, 2)
  [rng.between(1, 22), rng.between(1, 22)]
}

test "every season of a future keeps the rules" (seed: u16, closes_0: Bool, closes_1: Bool) {
  marks = random_map(seed)
  movement = each(Movement {}, random_movement(seed))
  years = each(List.filled(2, Year(1)), random_years(seed))
  study = lost_in(study_of(marks, movement), years)
  var lost = List<Size>()
  if closes_1 and marks.has('1') { lost.push(1) }
  if closes_0 and marks.has('0') { lost.push(0) }
  world = World.new(study, lost, 20)
  number = 1 + Int(seed) % 8
  closing_years: List<Int?> = List.filled_by(2, at => if lost.has(at) { years[at] } else { none })
  var audit = Audit {
    marks,
    cores: study.layouts[number - 1].all.map(territory => territory.core),
    movement,
  }

  audit.begin_year(1, closing_years)
  var played = Future.new(world, seed, number)
  _ = audit.replay(played.events, 0)
  var standings = List<List<Standing>>(), seasons = List<List<Account>>()
  standings.push(List.filled_by(2, range => audit.standing(range, 0)))
  for now in 0..80 {
    if now % 4 == 0 { audit.begin_year(now / 4 + 1, closing_years) }
    played.pass_season(world)
    check_order(played.events)
    audit.check_litters(played.events, now)
    books = audit.replay(played.events, now)
    audit.check_nothing_is_overdue(now)
    expect played.population.accounts == books
    seasons.push(books)
    standings.push(List.filled_by(2, range => audit.standing(range, now + 1)))
  }

  for range, outcome in outcomes.play(world, seed, number, seasons.size) {
    check_outcome(
      outcome,
      standings.map(by_range => by_range[range]),
      seasons.map(books => books[range]),
    )
  }
}
