// What the researchers assume, as they write it in study.json.
import json { Json }
import random { Rng }

pub type Fraction = F64 where 0.0 <= it <= 1.0, "must be from 0 to 1"
pub type Positive = F64 where 0.0 < it <= F64.max_value(), "must be more than 0"

// No distance is longer than the way round the Earth.
pub type Kilometres = F64 where 0.0 <= it <= 40_000.0, "must be from 0 to 40,000"

// The number that marks a range's or a corridor's cells in its grid.
pub type Code = Int where it >= 1, "must be 1 or more"

pub type Name = Text where is_name(it), "must be one line of text, and not blank"

fn is_name(text: Str) -> Bool {
  not text.is_blank() and not text.chars.any(char => char.is_unsafe_to_print())
}

// What the ledger and the diary call the land that's in no range.
pub const between_ranges_name = "between ranges"

pub const largest_litter = 5

// `females` and `males` count the adults who hold territories when a future begins.
pub data Range { id: Code, name: Name, females: Size, males: Size }

// A corridor's cost, or a budget, in whatever unit the researchers choose.
pub type Cost = Int where 0 <= it <= 1_000_000_000

pub const latest_year = 1_000_000_000

// A future begins with year 1.
pub type Year = Int where 1 <= it <= latest_year

// A safe corridor stays open without being paid for. One that's lost closes as its year begins.
pub data Corridor {
  id: Code,
  name: Name,
  cost: Cost = 1,
  safe: Bool = false,
  lost_in_year: Year = 1,
}

// A number that's only known to lie between two bounds.
pub data Uncertain { low: F64, high: F64 } where low <= high, "low can't be above high"

pub type UncertainChance = Uncertain where 0.0 <= it.low and it.high <= 1.0, "must be from 0 to 1"

pub type UncertainLitter = Uncertain
  where 1.0 <= it.low and it.high <= F64(largest_litter), "must be from 1 to 5"

// All the chances are for a year.
pub data UncertainRates {
  birth: UncertainChance,
  litter_size: UncertainLitter,
  cub_survival: UncertainChance,
  wanderer_survival: UncertainChance,
  resident_survival: UncertainChance,
}

// The rates that turn out to be true in one future.
pub data Rates {
  birth: F64,
  litter_size: F64,
  cub_survival: F64,
  wanderer_survival: F64,
  resident_survival: F64,
}

pub data TerritoryNeeds {
  prey: Positive = 200.0,
  min_habitat: Fraction = 0.3,
  max_km2: Positive = 500.0,
}

// The walks are what a wanderer covers in one season.
pub data Movement {
  female_walk_km: Kilometres = 60.0,
  male_walk_km: Kilometres = 120.0,
  straight_km: Positive = 20.0,
  mate_reach_km: Kilometres = 25.0,
}

pub data Assumptions is Json {
  ranges: List<Range>,
  corridors: List<Corridor>,
  rates: UncertainRates,
  territory: TerritoryNeeds = TerritoryNeeds {},
  movement: Movement = Movement {},
}

pub data Invalid { reason: Text }

pub fn parse(text: Str) -> Assumptions {
  parsed = json.decode_strict<Assumptions>(text) catch e { fail Invalid { reason: "{e}" } }
  if parsed.ranges.is_empty() { fail Invalid { reason: "there must be at least one range" } }
  if parsed.ranges.any(range => range.name == between_ranges_name) {
    fail Invalid { reason: "a range can't have the name {between_ranges_name}" }
  }

  refuse_repeats("ranges", parsed.ranges.map(range => "the id {range.id}"))
  refuse_repeats("ranges", parsed.ranges.map(range => "the name {range.name}"))
  refuse_repeats("corridors", parsed.corridors.map(corridor => "the id {corridor.id}"))
  refuse_repeats("corridors", parsed.corridors.map(corridor => "the name {corridor.name}"))
  parsed
}

fn refuse_repeats(kind: Str, labels: [Text]) {
  for at, label in labels {
    if labels[..at].has(label) { fail Invalid { reason: "two {kind} have {label}" } }
  }
}

fn Uncertain.draw(self, edit rng: Rng) -> F64 { @low + (@high - @low) * rng.float() }

pub fn UncertainRates.draw(self, edit rng: Rng) -> Rates {
  Rates {
    birth: @birth.draw(edit rng),
    litter_size: @litter_size.draw(edit rng),
    cub_survival: @cub_survival.draw(edit rng),
    wanderer_survival: @wanderer_survival.draw(edit rng),
    resident_survival: @resident_survival.draw(edit rng),
  }
}
