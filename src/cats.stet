// One snow leopard, and the calendar of its life.
import random { Rng }
import ./terrain { Cell, Place }
import ./territories { TerritoryId }

// Seasons since a future began, which was in spring. The first cats were born before that.
pub type Time = Int

pub type Season = spring | summer | autumn | winter

pub const seasons_per_year = 4

pub fn season_of(now: Time) -> Season { Season.all[now.floor_mod(seasons_per_year)] }
pub fn year_of(now: Time) -> Int { now.floor_div(seasons_per_year) + 1 }

// These ages are in seasons.
pub const self_feeding_age = 4
pub const leaving_age = 7
pub const adult_age = 12
pub const oldest_age = 60

pub type CatId = Int
pub type Sex = female | male
pub type Role = cub(mother: CatId) | wanderer | resident(TerritoryId)

pub data Spot { cell: Cell, place: Place }

pub data Cat { id: CatId, sex: Sex, born: Time, seed: u64, spot: Spot, role: Role }

pub fn Cat.age(self, now: Time) -> Int { now - @born }

pub type Occasion = breeding | surviving | walking

// A cat's luck depends only on its own seed. So closing a corridor changes the lives that it
// touches and no others, which takes much of the noise out of comparing two futures.
pub fn Cat.luck(self, occasion: Occasion, now: Time) -> Rng {
  random.stream(@seed, now * Occasion.all.size + Int(occasion))
}
