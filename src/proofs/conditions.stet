part of conditions

// True if each gap's rival has a slot of her own, up to `last`, that's far enough from `own`.
spec fn keeps_gaps(slots: [Int], gaps: [SlotGap], own: Int, last: Int) -> Bool {
  slots.size == gaps.size and slots.all_distinct(slot => slot) and every at, slot in slots {
    1 <= slot <= last and slot != own and slot - own >= gaps[at].lead
  }
}

proof fn slots_make_an_order(
  condition: SlotCondition,
  boat: Int,
  size: Int,
  gaps: [SlotGap],
  slots: [Int],
) {
  require 0 <= boat < size, condition.is_well_formed(boat, size)
  require is_permutation(gaps, condition.gaps), keeps_gaps(slots, gaps, condition.slot, size)

  claim condition.has_order(boat, size)

  boats = gaps.map(gap => gap.rival) + [boat]
  order = orders.order_with(boats, slots + [condition.slot], size)
  orders.misses_no_order(order, size)
}

proof fn room_for_the_rest(condition: SlotCondition, size: Int, gaps: [SlotGap]) {
  require is_permutation(gaps, condition.gaps), gaps.sorted((a, b) => a.lead < b.lead)

  claim every at, gap in gaps {
    if condition.has_slots_behind(size) {
      gap.lead >= 1 and gaps.size - at <= size + 1 - (condition.slot + gap.lead)
    }
  } by {
    prove gaps[at..].count(other => other.lead >= gap.lead) == gaps.size - at
  }
}

spec fn SlotCondition.stands_for(self, in_places: Condition, left: PlacesLeft, slot: Int) -> Bool {
  1 <= slot <= left.size()
    and @slot == slot
    and @gaps.size == in_places.gaps.size
    and every at, gap in @gaps {
      gap.rival == in_places.gaps[at].rival
        and left.is_first_from(
          slot + gap.lead,
          entry(left.places, slot - 1) + in_places.gaps[at].lead,
        )
    }
}

proof fn slots_ask_the_same(
  in_places: Condition,
  in_slots: SlotCondition,
  left: PlacesLeft,
  slot: Int,
) {
  require in_slots.stands_for(in_places, left, slot),
    entry(left.places, slot - 1) <= in_places.worst_place

  claim every boat in 0..left.size() {
    if in_places.names_different_rivals(boat, left.size()) {
      in_slots.is_well_formed(boat, left.size())
        and (not in_slots.has_order(boat, left.size()) or in_places.can_be_met_in(boat, left))
    }
  }

  orders.lists_each_order_once(left.size())
}

proof fn slots_have_the_same_room(
  in_places: Condition,
  in_slots: SlotCondition,
  left: PlacesLeft,
  slot: Int,
) {
  require in_slots.stands_for(in_places, left, slot),
    entry(left.places, slot - 1) <= in_places.worst_place

  claim if in_places.has_room_behind_in(left) { in_slots.has_slots_behind(left.size()) }

  if in_places.has_room_behind_in(left) {
    prove every at, gap in in_slots.gaps {
      gap.lead >= 1
        and in_slots.gaps.count(other => other.lead >= gap.lead)
          <= left.size() + 1 - (slot + gap.lead)
    } by {
      the_nearest_has_room(in_places, in_slots, left, slot, at, gap.lead)
    }
  }
}

// Several gaps in places may come to one in slots, and then it's the least of them that has room
// for all.
proof fn the_nearest_has_room(
  in_places: Condition,
  in_slots: SlotCondition,
  left: PlacesLeft,
  slot: Int,
  at: Int,
  lead: Int,
) {
  require in_slots.stands_for(in_places, left, slot),
    entry(left.places, slot - 1) <= in_places.worst_place
  require in_places.has_room_behind_in(left),
    0 <= at < in_slots.gaps.size,
    in_slots.gaps[at].lead >= lead
  decreases in_places.gaps[at].lead

  claim in_slots.gaps.count(other => other.lead >= lead) <= left.size() + 1 - (slot + lead)

  by_slot = in_slots.gaps.map(gap => gap.lead >= lead)
  by_place = in_places.gaps.map(gap => gap.lead >= in_places.gaps[at].lead)
  if range_list(0, by_slot.size)
        .first_where(other => by_slot.get(other) == true and by_place.get(other) == false)
      is some(nearer) {
    the_nearest_has_room(in_places, in_slots, left, slot, nearer, lead)
  }
}
