part of counted_orders

pub proof fn every_boat_is_open_or_given(regatta: Regatta) {
  spec both = open_boats(regatta) + given_boats(regatta)
  claim is_permutation(both, range_list(0, regatta.boats.size))
  claim both.size == regatta.boats.size and both.all_distinct(boat => boat)
  claim every boat in 0..regatta.boats.size { both.has(boat) }
  claim every at, boat in both {
    0 <= boat < regatta.boats.size and is_open(regatta, boat) == (at < open_boats(regatta).size)
  }
}

pub proof fn slots_stand_for_places(regatta: Regatta, slots: [Int]) {
  claim whole_order(regatta, slots).size == regatta.boats.size
  claim every at, boat in open_boats(regatta) {
    entry(whole_order(regatta, slots), boat) == entry(places_left(regatta), entry(slots, at) - 1)
  } by {
    prove open_boats(regatta).all_distinct(each => each)
  }
}

spec fn slots_in(regatta: Regatta, places: [Int]) -> List<Int> {
  open_boats(regatta).map(boat => 1 + (places_left(regatta).find(entry(places, boat)) else 0))
}

proof fn slots_are_recovered(regatta: Regatta, slots: [Int]) {
  require leaves_a_place_each(regatta), orders.is_order(slots, open_boats(regatta).size)

  claim agrees(regatta, whole_order(regatta, slots))
  claim slots_in(regatta, whole_order(regatta, slots)) == slots

  slots_stand_for_places(regatta, slots)
  prove places_left(regatta).all_distinct(place => place)
  prove every boat in 0..regatta.boats.size {
    open_boats(regatta).has(boat) == is_open(regatta, boat)
  }
}

proof fn places_are_recovered(regatta: Regatta, places: [Int]) {
  require leaves_a_place_each(regatta), agrees(regatta, places)

  claim orders.is_order(slots_in(regatta, places), open_boats(regatta).size)
  claim whole_order(regatta, slots_in(regatta, places)) == places

  prove open_boats(regatta).all_distinct(boat => boat)
  prove every boat in 0..regatta.boats.size {
    open_boats(regatta).has(boat) == is_open(regatta, boat)
  }

  prove every at, boat in open_boats(regatta) {
    entry(places_left(regatta), slots_in(regatta, places)[at] - 1) == entry(places, boat)
  }
}
