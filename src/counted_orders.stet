// What the claims mean by the orders that a report counts: those that agree with the given results.
// An order lists each boat's place, or 0 if she takes none. None of this runs.
part proofs/counted_orders

import ./orders { all_orders, entry }
import ./regatta { Regatta }

pub spec fn is_open(regatta: Regatta, boat: Int) -> Bool {
  regatta.boats.get(boat) is some(own) and own.given is none
}

// This is none for an open boat too.
spec fn given_place(regatta: Regatta, boat: Int) -> Int? { regatta.boats.get(boat)?.given?.place }

spec fn fleet(regatta: Regatta) -> List<Int> { range_list(0, regatta.boats.size) }

pub spec fn last_place(regatta: Regatta) -> Int {
  regatta.boats.size
    - regatta.boats.count(boat => boat.given is some(given) and given.place is none)
}

pub spec fn open_boats(regatta: Regatta) -> List<Int> {
  fleet(regatta).filter(boat => is_open(regatta, boat))
}

pub spec fn given_boats(regatta: Regatta) -> List<Int> {
  fleet(regatta).filter(boat => not is_open(regatta, boat))
}

pub spec fn places_left(regatta: Regatta) -> List<Int> {
  range_list(1, last_place(regatta) + 1).filter(place => not is_taken(regatta, place))
}

pub spec fn is_taken(regatta: Regatta, place: Int) -> Bool {
  any boat in regatta.boats { boat.given is some(given) and given.place == place }
}

// This is so unless a place was given twice, or is out of range.
pub spec fn leaves_a_place_each(regatta: Regatta) -> Bool {
  places_left(regatta).size == open_boats(regatta).size
}

// True if each given boat has her place or none, and each open boat has a place left to herself.
pub spec fn agrees(regatta: Regatta, places: [Int]) -> Bool {
  places.size == regatta.boats.size and every boat, place in places {
    if is_open(regatta, boat) {
      places_left(regatta).has(place)
        and every other in 0..boat { not is_open(regatta, other) or places[other] != place }
    } else {
      place == (given_place(regatta, boat) else 0)
    }
  }
}

// Puts each open boat in the place left that her slot stands for.
pub spec fn whole_order(regatta: Regatta, slots: [Int]) -> List<Int> {
  fleet(regatta).map(boat => place_in(regatta, slots, boat))
}

spec fn place_in(regatta: Regatta, slots: [Int], boat: Int) -> Int {
  at = open_boats(regatta).find(boat) else return given_place(regatta, boat) else 0
  entry(places_left(regatta), entry(slots, at) - 1)
}

// Every order that agrees with the given results. The lemmas below show that it's just that.
pub spec fn orders_of(regatta: Regatta) -> List<List<Int>> {
  all_orders(open_boats(regatta).size).map(slots => whole_order(regatta, slots))
}

pub proof fn lists_agreeing_orders_once(regatta: Regatta) {
  require leaves_a_place_each(regatta)

  claim orders_of(regatta).all_distinct(places => places)
  claim every places in orders_of(regatta) { agrees(regatta, places) }

  orders.lists_each_order_once(open_boats(regatta).size)
  prove every slots in all_orders(open_boats(regatta).size) {
    agrees(regatta, whole_order(regatta, slots))
      and slots_in(regatta, whole_order(regatta, slots)) == slots
  } by {
    slots_are_recovered(regatta, slots)
  }
}

pub proof fn misses_no_agreeing_order(regatta: Regatta, places: [Int]) {
  require leaves_a_place_each(regatta), agrees(regatta, places)

  claim orders_of(regatta).has(places)

  places_are_recovered(regatta, places)
  orders.misses_no_order(slots_in(regatta, places), open_boats(regatta).size)
}

pub proof fn all_count_if_none_is_given(regatta: Regatta) {
  require every boat in regatta.boats { boat.given is none }

  spec size = regatta.boats.size
  claim orders_of(regatta) == all_orders(size)

  orders.lists_each_order_once(size)
  prove open_boats(regatta) == range_list(0, size)
  prove last_place(regatta) == size
  prove places_left(regatta) == range_list(1, size + 1)
  prove every slots in all_orders(size) { whole_order(regatta, slots) == slots } by {
    slots_stand_for_places(regatta, slots)
  }
}
