// What the claims mean by a finishing order. None of this runs.

// An order lists each boat's place. Every place from 1 to `size` is taken by one boat.
pub spec fn is_order(places: [Int], size: Int) -> Bool {
  places.size == size
    and places.all_distinct(place => place)
    and every place in places { 1 <= place <= size }
}

// How many boats finish at or before their cutoffs.
pub spec fn within_cutoffs(places: [Int], cutoffs: [Int]) -> Int {
  range_list(0, places.size).count(boat => (places.get(boat) else 0) <= (cutoffs.get(boat) else 0))
}
