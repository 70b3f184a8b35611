part of conditions

// True if each gap's rival has a place of her own, up to `last`, that's far enough from `own`.
spec fn keeps_gaps(places: [Int], gaps: [Gap], own: Int, last: Int) -> Bool {
  places.size == gaps.size and places.all_distinct(place => place) and every at, place in places {
    1 <= place <= last and place != own and place - own >= gaps[at].lead
  }
}

proof fn places_make_an_order(
  condition: Condition,
  boat: Int,
  size: Int,
  gaps: [Gap],
  places: [Int],
) {
  require 0 <= boat < size, condition.is_well_formed(boat, size)
  require is_permutation(gaps, condition.gaps),
    keeps_gaps(places, gaps, condition.worst_place, size)

  claim condition.can_be_met(boat, size)

  boats = gaps.map(gap => gap.rival) + [boat]
  order = orders.order_with(boats, places + [condition.worst_place], size)
  orders.misses_no_order(order, size)
}

proof fn room_for_the_rest(condition: Condition, size: Int, gaps: [Gap]) {
  require is_permutation(gaps, condition.gaps), gaps.sorted((a, b) => a.lead < b.lead)

  claim every at, gap in gaps {
    if condition.has_room_behind(size) {
      gap.lead >= 1 and gaps.size - at <= size + 1 - (condition.worst_place + gap.lead)
    }
  } by {
    prove gaps[at..].count(other => other.lead >= gap.lead) == gaps.size - at
  }
}
