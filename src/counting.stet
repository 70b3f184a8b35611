// Counts the finishing orders that give a boat each medal. Her own places are tried one at a time,
// and for each the other boats' arrangements are counted in bulk.
import big { Integer }
import ./finale { Finale, Medal }

// How many finishing orders give a boat each result.
pub data Tally { gold: Integer, silver: Integer, bronze: Integer, no_medal: Integer }

fn Tally.all_gold(count: Int) -> Tally {
  zero = Integer.from_int(0)
  Tally { gold: Integer.from_int(count), silver: zero, bronze: zero, no_medal: zero }
}

pub fn Tally.count(self, medal: Medal) -> Integer {
  match medal {
    :gold => @gold
    :silver => @silver
    :bronze => @bronze
  }
}

pub fn Tally.any_medal(self) -> Integer { @gold.add(@silver).add(@bronze) }
pub fn Tally.total(self) -> Integer { @any_medal().add(@no_medal) }

fn Tally.plus(self, other: Tally) -> Tally {
  Tally {
    gold: @gold.add(other.gold),
    silver: @silver.add(other.silver),
    bronze: @bronze.add(other.bronze),
    no_medal: @no_medal.add(other.no_medal),
  }
}

// Adds one rival, which makes `size` rivals in `size` places. No earlier rival has a later cutoff.
//
// Each arrangement with k rivals ahead grows into `size` new ones, of which `cutoff - k` have one
// more ahead and the rest still have k. This is the recurrence for the hit numbers of a Ferrers
// board. While a cutoff is beyond `size` a count may be negative, but the final ones never are.
fn Tally.with_rival(self, size: Int, cutoff: Int) -> Tally {
  Tally {
    gold: @gold.mul_int(size - cutoff),
    silver: @silver.mul_int(size - cutoff + 1).add(@gold.mul_int(cutoff)),
    bronze: @bronze.mul_int(size - cutoff + 2).add(@silver.mul_int(cutoff - 1)),
    no_medal: @no_medal.mul_int(size).add(@bronze.mul_int(cutoff - 2)),
  }
}

// Tallies all the arrangements of rivals who have these cutoffs.
fn tally_rivals(cutoffs: [Int]) -> Tally {
  require cutoffs.is_sorted()

  var tally = Tally.all_gold(1)
  for at, cutoff in cutoffs { tally = tally.with_rival(at + 1, cutoff) }
  tally
}

// Tallies the orders in which the boat finishes in this place.
pub fn tally_at_place(finale: Finale, boat: Int, place: Int) -> Tally {
  require 0 <= boat < finale.size(), 1 <= place <= finale.size()

  // The rivals share the other places, which are numbered again without hers.
  var cutoffs = finale.cutoffs(boat, place)
  _ = cutoffs.remove(boat)
  tally_rivals(cutoffs.sorted().map(cutoff => if cutoff >= place { cutoff - 1 } else { cutoff }))
}

pub fn tally_boat(finale: Finale, boat: Int) -> Tally {
  require 0 <= boat < finale.size()

  var tally = Tally.all_gold(0)
  for done in 0..finale.size() { tally = tally.plus(tally_at_place(finale, boat, done + 1)) }
  tally
}
