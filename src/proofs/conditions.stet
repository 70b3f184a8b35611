part of conditions

// True if each gap's rival has a place of her own, up to `last`, that's far enough from `own`.
spec fn keeps_gaps(places: [Int], gaps: [Gap], own: Int, last: Int) -> Bool {
  places.size == gaps.size and places.all_distinct(place => place) and every at, place in places {
    1 <= place <= last and place != own and place - own >= gaps[at].lead
  }
}

proof fn places_make_an_order(
  condition: Condition,
  boat: Int,
  size: Int,
  gaps: [Gap],
  places: [Int],
) {
  require 0 <= boat < size, condition.is_well_formed(boat, size)
  require is_permutation(gaps, condition.gaps),
    keeps_gaps(places, gaps, condition.worst_place, size)

  claim condition.can_be_met(boat, size)

  boats = gaps.map(gap => gap.rival) + [boat]
  order = orders.order_with(boats, places + [condition.worst_place], size)
  orders.misses_no_order(order, size)
}

proof fn room_for_the_rest(condition: Condition, size: Int, gaps: [Gap]) {
  require is_permutation(gaps, condition.gaps), gaps.sorted((a, b) => a.lead < b.lead)

  claim every at, gap in gaps {
    if condition.has_room_behind(size) {
      gap.lead >= 1 and gaps.size - at <= size + 1 - (condition.worst_place + gap.lead)
    }
  } by {
    prove gaps[at..].count(other => other.lead >= gap.lead) == gaps.size - at
  }
}

spec fn Condition.is_in_slots(self, in_places: Condition, left: PlacesLeft, slot: Int) -> Bool {
  1 <= slot <= left.size()
    and @worst_place == slot
    and @gaps.size == in_places.gaps.size
    and every at, gap in @gaps {
      gap.rival == in_places.gaps[at].rival
        and left.is_first_from(
          slot + gap.lead,
          entry(left.places, slot - 1) + in_places.gaps[at].lead,
        )
    }
}

proof fn slots_ask_the_same(
  in_places: Condition,
  in_slots: Condition,
  left: PlacesLeft,
  slot: Int,
) {
  require in_slots.is_in_slots(in_places, left, slot),
    entry(left.places, slot - 1) <= in_places.worst_place

  claim every boat in 0..left.size() {
    if in_places.names_different_rivals(boat, left.size()) {
      in_slots.is_well_formed(boat, left.size())
        and (not in_slots.can_be_met(boat, left.size()) or in_places.can_be_met_in(boat, left))
    }
  }

  orders.lists_each_order_once(left.size())
}

proof fn slots_have_the_same_room(
  in_places: Condition,
  in_slots: Condition,
  left: PlacesLeft,
  slot: Int,
) {
  require in_slots.is_in_slots(in_places, left, slot),
    entry(left.places, slot - 1) <= in_places.worst_place

  claim if in_places.has_room_behind_in(left) { in_slots.has_room_behind(left.size()) }

  if in_places.has_room_behind_in(left) {
    prove every at, gap in in_slots.gaps {
      gap.lead >= 1
        and in_slots.gaps.count(other => other.lead >= gap.lead)
          <= left.size() + 1 - (slot + gap.lead)
    } by {
      the_nearest_has_room(in_places, in_slots, left, slot, at, gap.lead)
    }
  }
}

// Several gaps in places may come to one in slots, and then it's the least of them that has room
// for all.
proof fn the_nearest_has_room(
  in_places: Condition,
  in_slots: Condition,
  left: PlacesLeft,
  slot: Int,
  at: Int,
  lead: Int,
) {
  require in_slots.is_in_slots(in_places, left, slot),
    entry(left.places, slot - 1) <= in_places.worst_place
  require in_places.has_room_behind_in(left),
    0 <= at < in_slots.gaps.size,
    in_slots.gaps[at].lead >= lead
  decreases in_places.gaps[at].lead

  claim in_slots.gaps.count(other => other.lead >= lead) <= left.size() + 1 - (slot + lead)

  by_slot = in_slots.gaps.map(gap => gap.lead >= lead)
  by_place = in_places.gaps.map(gap => gap.lead >= in_places.gaps[at].lead)
  if range_list(0, by_slot.size)
        .first_where(other => by_slot.get(other) == true and by_place.get(other) == false)
      is some(nearer) {
    the_nearest_has_room(in_places, in_slots, left, slot, nearer, lead)
  }
}
