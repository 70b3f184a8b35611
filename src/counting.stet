// Counts the finishing orders that give a boat each medal. Her own slots are tried one at a time,
// and for each the other boats' arrangements are counted in bulk.
import big { Integer }
import ./finale { Finale, Medal, no_slot }
import ./orders { all_orders, close_up, entry, factorial, ways_at, within_cutoffs }
import ./recurrence { bulk }

// How many finishing orders give a boat each result.
pub data Tally { gold: Integer, silver: Integer, bronze: Integer, no_medal: Integer }

fn Tally.all_gold(count: Int) -> Tally {
  zero = Integer.from_int(0)
  Tally { gold: Integer.from_int(count), silver: zero, bronze: zero, no_medal: zero }
}

pub fn Tally.count_or_better(self, medal: Medal) -> Integer {
  claim every finale: Finale, boat: Int {
    if @is_exact(finale, boat) {
      result.value()
        == all_orders(finale.open_count()).count(slots => finale.rank(boat, slots) <= medal.rank)
    }
  }

  match medal {
    :gold => @gold
    :silver => @gold.add(@silver)
    :bronze => @gold.add(@silver).add(@bronze)
  }
}

pub fn Tally.total(self) -> Integer {
  claim result.value() == @exact_total()

  @gold.add(@silver).add(@bronze).add(@no_medal)
}

fn Tally.plus(self, other: Tally) -> Tally {
  Tally {
    gold: @gold.add(other.gold),
    silver: @silver.add(other.silver),
    bronze: @bronze.add(other.bronze),
    no_medal: @no_medal.add(other.no_medal),
  }
}

// Adds one rival, which makes `size` rivals in `size` slots. No earlier rival has a later cutoff.
//
// Each arrangement with k rivals ahead grows into `size` new ones, of which `cutoff - k` have one
// more ahead and the rest still have k. This is the recurrence for the hit numbers of a Ferrers
// board. While a cutoff is beyond `size` a count may be negative, but the final ones never are.
fn Tally.with_rival(self, size: Int, cutoff: Int) -> Tally {
  Tally {
    gold: @gold.mul_int(size - cutoff),
    silver: @silver.mul_int(size - cutoff + 1).add(@gold.mul_int(cutoff)),
    bronze: @bronze.mul_int(size - cutoff + 2).add(@silver.mul_int(cutoff - 1)),
    no_medal: @no_medal.mul_int(size).add(@bronze.mul_int(cutoff - 2)),
  }
}

// Adds this many boats that are ahead in every order.
fn Tally.behind(self, boats: Size) -> Tally {
  zero = Integer.from_int(0)
  match boats {
    0 => self
    1 => Tally { gold: zero, silver: @gold, bronze: @silver, no_medal: @no_medal.add(@bronze) }
    2 => Tally { gold: zero, silver: zero, bronze: @gold, no_medal: @total().sub(@gold) }
    else => Tally { gold: zero, silver: zero, bronze: zero, no_medal: @total() }
  }
}

spec fn Tally.exact_count(self, medal: Medal) -> Int {
  match medal {
    :gold => @gold.value()
    :silver => @silver.value()
    :bronze => @bronze.value()
  }
}

pub spec fn Tally.exact_total(self) -> Int {
  @gold.value() + @silver.value() + @bronze.value() + @no_medal.value()
}

// True if each count is what scoring every finishing order, one by one, would give.
pub spec fn Tally.is_exact(self, finale: Finale, boat: Int) -> Bool {
  all = all_orders(finale.open_count())
  @gold.value() == all.count(slots => finale.rank(boat, slots) == 1)
    and @silver.value() == all.count(slots => finale.rank(boat, slots) == 2)
    and @bronze.value() == all.count(slots => finale.rank(boat, slots) == 3)
    and @no_medal.value() == all.count(slots => finale.rank(boat, slots) > 3)
}

// How many orders give the boat this medal from a slot in `first..=last`.
spec fn medal_orders(finale: Finale, boat: Int, medal: Medal, first: Int, last: Int) -> Int {
  all_orders(finale.open_count())
    .count(slots => first <= entry(slots, boat) <= last and finale.rank(boat, slots) == medal.rank)
}

// Tallies all the arrangements of rivals who have these cutoffs, for a boat whom `given_ahead`
// other boats always beat.
fn tally_rivals(cutoffs: [Int], given_ahead: Size) -> Tally {
  require cutoffs.is_sorted()

  claim every medal: Medal {
    result.exact_count(medal) == bulk(cutoffs, medal.rank - 1 - given_ahead)
  }

  claim result.exact_total() == factorial(cutoffs.size)

  var tally = Tally.all_gold(1)
  for at, cutoff in cutoffs {
    invariant tally.gold.value() == bulk(cutoffs[..at], 0)
    invariant tally.silver.value() == bulk(cutoffs[..at], 1)
    invariant tally.bronze.value() == bulk(cutoffs[..at], 2)
    invariant tally.exact_total() == factorial(at)

    tally = tally.with_rival(at + 1, cutoff)
  }

  tally.behind(given_ahead)
}

// Tallies the orders in which the boat finishes in this slot.
fn tally_at_slot(finale: Finale, boat: Int, slot: Int) -> Tally {
  require 0 <= boat < finale.open_count(), 1 <= slot <= finale.open_count()

  claim every medal: Medal {
    result.exact_count(medal) == medal_orders(finale, boat, medal, slot, slot)
  }

  claim result.exact_total() == factorial(finale.open_count() - 1)

  var rivals = finale.cutoffs(boat, slot)
  spec cutoffs = rivals
  _ = rivals.remove(boat)
  rivals.sort()
  given_ahead = finale.given_ahead(boat, slot)
  prove every medal: Medal {
    medal_orders(finale, boat, medal, slot, slot)
      == bulk(close_up(rivals, slot), medal.rank - 1 - given_ahead)
  } by {
    bulk_counts_medals(finale, boat, slot, medal, cutoffs, rivals)
  }

  // The rivals share the other slots, which are numbered again without hers.
  tally_rivals(rivals.map(cutoff => if cutoff >= slot { cutoff - 1 } else { cutoff }), given_ahead)
}

pub fn tally_boat(finale: Finale, boat: Int) -> Tally {
  require 0 <= boat < finale.fleet.size

  claim result.is_exact(finale, boat)

  // No finishing order is lost or counted twice.
  claim result.exact_total() == factorial(finale.open_count())

  if finale.is_given(boat) { return tally_given(finale, boat) }

  var tally = Tally.all_gold(0)
  for done in 0..finale.open_count() {
    invariant every medal: Medal {
      tally.exact_count(medal) == medal_orders(finale, boat, medal, 1, done)
    }

    invariant tally.exact_total() == done * factorial(finale.open_count() - 1)

    tally = tally.plus(tally_at_slot(finale, boat, done + 1))
  }

  proof all_slots_are_all_orders(tally, finale, boat)
  tally
}

// A given boat has only one result to try, and leaves every slot to her rivals.
fn tally_given(finale: Finale, boat: Int) -> Tally {
  require finale.is_given(boat)

  claim result.is_exact(finale, boat)
  claim result.exact_total() == factorial(finale.open_count())

  var rivals = finale.cutoffs(boat, no_slot)
  spec cutoffs = rivals
  rivals.sort()
  tally = tally_rivals(rivals, finale.given_ahead(boat, no_slot))
  proof bulk_counts_given_medals(tally, finale, boat, cutoffs, rivals)
  tally
}

proof fn bulk_counts_given_medals(
  tally: Tally,
  finale: Finale,
  boat: Int,
  cutoffs: [Int],
  sorted: [Int],
) {
  spec given_ahead = finale.given_beating(boat, no_slot)

  require finale.is_given(boat), finale.are_cutoffs(cutoffs, boat, no_slot)
  require is_permutation(sorted, cutoffs), recurrence.is_ascending(sorted)
  require tally.exact_total() == factorial(finale.open_count())
  require every medal: Medal {
    tally.exact_count(medal) == bulk(sorted, medal.rank - 1 - given_ahead)
  }

  claim tally.is_exact(finale, boat)

  all = all_orders(finale.open_count())
  orders.lists_each_order_once(finale.open_count())
  prove every slots in all {
    finale.rank(boat, slots) == 1 + given_ahead + within_cutoffs(slots, cutoffs)
  }

  prove every medal: Medal {
    tally.exact_count(medal) == all.count(slots => finale.rank(boat, slots) == medal.rank)
  } by {
    recurrence.bulk_is_exact(cutoffs, sorted, medal.rank - 1 - given_ahead)
  }

  the_rest_give_no_medal(tally, finale, boat)
}

proof fn bulk_counts_medals(
  finale: Finale,
  boat: Int,
  slot: Int,
  medal: Medal,
  cutoffs: [Int],
  sorted: [Int],
) {
  require 0 <= boat < finale.open_count(), 1 <= slot <= finale.open_count()
  require finale.are_cutoffs(cutoffs, boat, slot)
  require is_permutation(sorted, cutoffs.without(boat)), recurrence.is_ascending(sorted)

  spec ahead = medal.rank - 1 - finale.given_beating(boat, slot)
  claim medal_orders(finale, boat, medal, slot, slot) == bulk(close_up(sorted, slot), ahead)

  orders.lists_each_order_once(finale.open_count())
  prove not finale.beats(boat, slot, boat, slot) and cutoffs[boat] < slot
  prove every slots in all_orders(finale.open_count()) {
    if entry(slots, boat) == slot {
      finale.rank(boat, slots)
        == 1 + finale.given_beating(boat, slot) + within_cutoffs(slots, cutoffs)
    }
  }

  // From here on only the cutoffs matter: take the boat out, and count her rivals in bulk.
  prove medal_orders(finale, boat, medal, slot, slot) == ways_at(cutoffs, ahead, boat, slot)
  orders.fixing_a_place(cutoffs, ahead, boat, slot)
  recurrence.closing_up_keeps_sorted(cutoffs.without(boat), sorted, slot)
  recurrence.bulk_is_exact(close_up(cutoffs.without(boat), slot), close_up(sorted, slot), ahead)
}

proof fn all_slots_are_all_orders(tally: Tally, finale: Finale, boat: Int) {
  require 0 <= boat < finale.open_count(), tally.exact_total() == factorial(finale.open_count())
  require every medal: Medal {
    tally.exact_count(medal) == medal_orders(finale, boat, medal, 1, finale.open_count())
  }

  claim tally.is_exact(finale, boat)

  orders.lists_each_order_once(finale.open_count())
  the_rest_give_no_medal(tally, finale, boat)
}

proof fn the_rest_give_no_medal(tally: Tally, finale: Finale, boat: Int) {
  spec all = all_orders(finale.open_count())

  require tally.exact_total() == factorial(finale.open_count())
  require every medal: Medal {
    tally.exact_count(medal) == all.count(slots => finale.rank(boat, slots) == medal.rank)
  }

  claim tally.is_exact(finale, boat)

  prove tally.exact_count(:gold) == all.count(slots => finale.rank(boat, slots) == 1)
  prove tally.exact_count(:silver) == all.count(slots => finale.rank(boat, slots) == 2)
  prove tally.exact_count(:bronze) == all.count(slots => finale.rank(boat, slots) == 3)
  prove every slots in all { finale.rank(boat, slots) >= 1 }
}
