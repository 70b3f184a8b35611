// What the claims mean by the orders that a report counts: those that agree with the given results.
// An order lists each boat's place, or 0 if she takes none. None of this runs.
import ./orders { all_orders, entry }
import ./regatta { Regatta }

pub spec fn is_open(regatta: Regatta, boat: Int) -> Bool {
  regatta.boats.get(boat) is some(own) and own.given is none
}

// This is none for an open boat too.
spec fn given_place(regatta: Regatta, boat: Int) -> Int? { regatta.boats.get(boat)?.given?.place }

spec fn fleet(regatta: Regatta) -> List<Int> { range_list(0, regatta.boats.size) }

spec fn last_place(regatta: Regatta) -> Int {
  fleet(regatta).count(boat => is_open(regatta, boat) or given_place(regatta, boat) is not none)
}

pub spec fn open_boats(regatta: Regatta) -> List<Int> {
  fleet(regatta).filter(boat => is_open(regatta, boat))
}

pub spec fn given_boats(regatta: Regatta) -> List<Int> {
  fleet(regatta).filter(boat => not is_open(regatta, boat))
}

pub spec fn places_left(regatta: Regatta) -> List<Int> {
  range_list(1, last_place(regatta) + 1).filter(place => not is_taken(regatta, place))
}

spec fn is_taken(regatta: Regatta, place: Int) -> Bool {
  any boat in 0..regatta.boats.size { given_place(regatta, boat) == place }
}

// Puts each open boat in the place left that her slot stands for.
pub spec fn whole_order(regatta: Regatta, slots: [Int]) -> List<Int> {
  fleet(regatta).map(boat => place_in(regatta, slots, boat))
}

spec fn place_in(regatta: Regatta, slots: [Int], boat: Int) -> Int {
  at = open_boats(regatta).find(boat) else return given_place(regatta, boat) else 0
  entry(places_left(regatta), entry(slots, at) - 1)
}

pub spec fn orders_of(regatta: Regatta) -> List<List<Int>> {
  all_orders(open_boats(regatta).size).map(slots => whole_order(regatta, slots))
}
