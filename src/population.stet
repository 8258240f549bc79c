// The living cats, with the books that account for them. Only this module can change either.
import ./cats { Cat, CatId, Sex, Spot, Time }
import ./pairs { Pair }
import ./territories { Reach, TerritoryId }

// One place's books for a period.
pub data Account {
  opening: Int = 0,
  births: Int = 0,
  deaths: Int = 0,
  arrivals: Int = 0,
  departures: Int = 0,
  closing: Int = 0,
}

pub spec fn Account.reconciles(self) -> Bool {
  @closing == @opening + @births - @deaths + @arrivals - @departures
}

pub spec fn Account.is_total_of(self, parts: [Account]) -> Bool {
  @opening == parts.sum(part => part.opening)
    and @births == parts.sum(part => part.births)
    and @deaths == parts.sum(part => part.deaths)
    and @arrivals == parts.sum(part => part.arrivals)
    and @departures == parts.sum(part => part.departures)
    and @closing == parts.sum(part => part.closing)
}

// The counts in the order that tables show them.
pub fn Account.columns(self) -> List<Int> {
  [@opening, @births, @deaths, @arrivals, @departures, @closing]
}

// Joins the books of two periods in a row.
pub fn Account.followed_by(self, next: Account) -> Account {
  proved require next.opening == @closing
  claim if @reconciles() and next.reconciles() { result.reconciles() }

  Account { ..@plus(next), opening: @opening, closing: next.closing }
}

pub fn Account.plus(self, other: Account) -> Account {
  claim if @reconciles() and other.reconciles() { result.reconciles() }

  Account {
    opening: @opening + other.opening,
    births: @births + other.births,
    deaths: @deaths + other.deaths,
    arrivals: @arrivals + other.arrivals,
    departures: @departures + other.departures,
    closing: @closing + other.closing,
  }
}

type Tenancy { has_female: Bool = false, has_male: Bool = false }

spec fn head_count(living: [Cat], place: Int) -> Int {
  living.count(cat => cat.spot.place == place)
}

spec fn holders(living: [Cat], territory: Int, sex: Sex) -> Int {
  living.count(cat => cat.sex == sex and cat.role is :resident(held) and held == territory)
}

pub type Population {
  pub readonly cats: List<Cat>,          // In the order of their ids.
  pub readonly accounts: List<Account>,  // By place.
  tenancies: List<Tenancy>,              // By territory.
  pub readonly last_id: CatId,
}
  // Every cat is on some place's books, and those books reconcile with a count of heads.
  claim every cat in @cats { cat.spot.place < @accounts.size }
  claim every place, account in @accounts {
    account.reconciles() and account.closing == head_count(@cats, place)
  }

  // No cat arrives from nowhere, or leaves for nowhere.
  claim @accounts.sum(account => account.arrivals) == @accounts.sum(account => account.departures)

  // A territory has at most one holder of each sex.
  claim every cat in @cats {
    if cat.role is :resident(held) { held < @tenancies.size }
  }
  claim every territory, tenancy in @tenancies {
    holders(@cats, territory, :female) == (if tenancy.has_female { 1 } else { 0 })
      and holders(@cats, territory, :male) == (if tenancy.has_male { 1 } else { 0 })
  }

pub fn Population.new(places: Size, territories: Size) -> Population {
  Population {
    cats: [],
    accounts: List.filled(places, Account {}),
    tenancies: List.filled(territories, Tenancy {}),
    last_id: 0,
  }
}

fn Tenancy.set(edit self, sex: Sex, is_held: Bool) {
  match sex {
    :female => @has_female = is_held
    :male => @has_male = is_held
  }
}

pub fn Population.is_vacant(self, territory: TerritoryId, sex: Sex) -> Bool {
  match sex {
    :female => not @tenancies[territory].has_female
    :male => not @tenancies[territory].has_male
  }
}

// Adds one of the cats that a future begins with, who has yet to settle.
pub fn Population.found(edit self, sex: Sex, born: Time, seed: u64, spot: Spot) {
  @last_id += 1
  @cats.push(Cat { id: @last_id, sex, born, seed, spot, role: :wanderer })
  @accounts[spot.place].opening += 1
  @accounts[spot.place].closing += 1
}

// This is the only way for a cub to be born, and every caller has to prove that its parents may
// breed.
pub fn Population.give_birth(
  edit self,
  parents: Pair,
  reach: Reach,
  now: Time,
  sex: Sex,
  seed: u64,
) -> Cat {
  proved require parents.is_valid(@cats, reach, now)
  claim @cats == old @cats + [result]

  mother = @cats[parents.female]
  @last_id += 1
  cub = Cat { id: @last_id, sex, born: now, seed, spot: mother.spot, role: :cub(mother.id) }
  @cats.push(cub)
  @accounts[cub.spot.place].births += 1
  @accounts[cub.spot.place].closing += 1
  cub
}

// Here and below, `at` is a position in `cats`.
pub fn Population.leave_mother(edit self, at: Size) {
  require @cats[at].role is :cub(_)

  @cats[at].role = :wanderer
}

pub fn Population.settle(edit self, at: Size, territory: TerritoryId) {
  require @cats[at].role is :wanderer, @is_vacant(territory, @cats[at].sex)

  @tenancies[territory].set(@cats[at].sex, true)
  @cats[at].role = :resident(territory)
}

pub fn Population.move(edit self, at: Size, to: Spot) {
  require @cats[at].role is :wanderer

  from = @cats[at].spot.place
  @cats[at].spot = to
  if from == to.place { return }

  @accounts[from].departures += 1
  @accounts[from].closing -= 1
  @accounts[to.place].arrivals += 1
  @accounts[to.place].closing += 1
}

// The others keep their order, or a death in one range would change who walks first in another.
pub fn Population.bury(edit self, at: Size) {
  cat = @cats.remove(at)
  if cat.role is :resident(territory) { @tenancies[territory].set(cat.sex, false) }
  @accounts[cat.spot.place].deaths += 1
  @accounts[cat.spot.place].closing -= 1
}

pub fn Population.begin_period(edit self) {
  claim @accounts.map(account => account.opening) == (old @accounts).map(account => account.closing)

  @accounts =
    @accounts.map(account => Account { opening: account.closing, closing: account.closing })
}
