// What a sailor can be told to do in the finale, and the check that it guarantees her a medal.
part proofs/conditions

import ./finale { Finale, Medal, OpenRank }
import ./orders { all_orders, entry, is_order, within_cutoffs }
import ./places_left { PlacesLeft }

// Finish at least `lead` places ahead of the rival. A lead of -2 allows up to two places behind.
pub data Gap { rival: Int, lead: Int }

// Finish in `worst_place` or better, and keep every gap.
pub data Condition { worst_place: Int, gaps: List<Gap> }

// Finish at least `lead` slots ahead of the rival.
data SlotGap { rival: Int, lead: Int }

// What a condition asks of a boat that finishes in just this slot. Given boats play no part in it.
data SlotCondition { slot: Int, gaps: List<SlotGap> }

pub spec fn Condition.is_met(self, boat: Int, places: [Int]) -> Bool {
  own = entry(places, boat)
  own <= @worst_place and every gap in @gaps { entry(places, gap.rival) - own >= gap.lead }
}

// True if the condition names only open rivals, and some order of the open boats meets it.
pub spec fn Condition.can_be_met_in(self, boat: Int, left: PlacesLeft) -> Bool {
  @gaps.all(gap => 0 <= gap.rival < left.size())
    and any slots in all_orders(left.size()) { @is_met(boat, left.places_for(slots)) }
}

pub spec fn Condition.names_different_rivals(self, boat: Int, fleet_size: Int) -> Bool {
  @gaps.all_distinct(gap => gap.rival)
    and every gap in @gaps { 0 <= gap.rival < fleet_size and gap.rival != boat }
}

// Returns the same condition, with each rival replaced by her entry in `numbers`.
pub fn Condition.renumbered(self, numbers: [Int]) -> Condition {
  claim result.renumbers(self, numbers)

  Condition { ..self, gaps: @gaps.map(gap => Gap { ..gap, rival: numbers[gap.rival] }) }
}

pub spec fn Condition.renumbers(self, other: Condition, numbers: [Int]) -> Bool {
  @worst_place == other.worst_place and @gaps.size == other.gaps.size and every at, gap in @gaps {
    gap.lead == other.gaps[at].lead and gap.rival == entry(numbers, other.gaps[at].rival)
  }
}

// Returns what the condition asks of a boat in this slot, counted in slots and not in places.
fn Condition.in_slots(self, left: PlacesLeft, slot: Int) -> SlotCondition {
  claim result.stands_for(self, left, slot)

  place = left.place_of(slot)
  gaps = @gaps.map(gap => SlotGap {
    rival: gap.rival,
    lead: left.slots_up_to(place + gap.lead - 1) + 1 - slot,
  })

  SlotCondition { slot, gaps }
}

// True if every order that meets the condition gives the boat this medal or a better one.
pub fn Condition.guarantees(self, finale: Finale, boat: Int, medal: Medal) -> Bool {
  require 0 <= boat < finale.open_count()

  claim if result {
    every slots: List<Int> {
      if is_order(slots, finale.open_count()) and @is_met(boat, finale.left.places_for(slots)) {
        finale.rank(boat, slots) <= medal.rank
      }
    }
  }

  for done in 0..finale.left.slots_up_to(@worst_place) {
    if not @guarantees_at(finale, boat, done + 1, medal) { return false }
  }

  true
}

fn Condition.guarantees_at(self, finale: Finale, boat: Int, slot: Int, medal: Medal) -> Bool {
  require 0 <= boat < finale.open_count(), 1 <= slot <= finale.open_count()

  claim every slots: List<Int> {
    if result
        and is_order(slots, finale.open_count())
        and @is_met(boat, finale.left.places_for(slots))
        and slots[boat] == slot {
      finale.rank(boat, slots) <= medal.rank
    }
  }

  threats = hold_off(finale.cutoffs(boat, slot), slot, @in_slots(finale.left, slot).gaps)
  rank = finale.rank_needed(boat, slot, medal)
  if not is_safe(threats, slot, rank) { return false }

  prove every slots: List<Int> {
    if is_order(slots, finale.open_count())
        and @is_met(boat, finale.left.places_for(slots))
        and slots[boat] == slot {
      finale.rank(boat, slots) <= medal.rank
    }
  } by {
    prove every rival in 0..slots.size {
      finale.beats(rival, slots[rival], boat, slot) == (slots[rival] <= threats[rival])
    }

    prove every line in 0..=rank {
      within_cutoffs(slots, threats)
        <= line - Int(slot <= line) + threats.count(cutoff => cutoff > line)
    } by {
      orders.line_bounds_rivals(slots, threats, boat, line)
    }
  }

  true
}

// Clears the cutoff of each rival whom a gap keeps behind it.
fn hold_off(cutoffs: [Int], slot: Int, gaps: [SlotGap]) -> List<Int> {
  claim only_clears_held(result, cutoffs, slot, gaps)
  claim every gap in gaps {
    if slot + gap.lead > entry(cutoffs, gap.rival) { entry(result, gap.rival) == 0 }
  }

  var cleared = copy cutoffs
  for gap in gaps {
    if slot + gap.lead > cutoffs[gap.rival] { cleared[gap.rival] = 0 }
  }

  cleared
}

spec fn only_clears_held(cleared: [Int], cutoffs: [Int], slot: Int, gaps: [SlotGap]) -> Bool {
  cleared.size == cutoffs.size and every rival in 0..cleared.size {
    cleared[rival] == cutoffs[rival]
      or (cleared[rival] == 0
        and any gap in gaps { gap.rival == rival and slot + gap.lead > cutoffs[rival] })
  }
}

// True if too few rivals can make their cutoffs at once to take `rank` from a boat in `slot`.
//
// Draw a line after any slot. The rivals who beat her are at most one for each other slot before
// the line, and those whose cutoffs are beyond it. For some line that bound is exact.
pub fn is_safe(cutoffs: [Int], slot: Int, rank: OpenRank) -> Bool {
  claim result == any line in 0..=rank {
    line - Int(slot <= line) + cutoffs.count(cutoff => cutoff > line) < rank
  }

  for line in 0..=rank {
    before_line = if slot <= line { line - 1 } else { line }
    if before_line + cutoffs.count(cutoff => cutoff > line) < rank { return true }
  }

  false
}

// True if the places left have room for every gap while the boat is in her worst place.
pub fn Condition.is_possible_in(self, left: PlacesLeft) -> Bool {
  claim every boat in 0..left.size() {
    if result and @names_different_rivals(boat, left.size()) { @can_be_met_in(boat, left) }
  }

  claim if @has_room_behind_in(left) { result }

  slot = left.slots_up_to(@worst_place)
  in_slots = @in_slots(left, slot)
  proof slots_ask_the_same(self, in_slots, left, slot)
  proof slots_have_the_same_room(self, in_slots, left, slot)
  in_slots.fits(left.size())
}

// True if all the rivals have to be behind the boat, and there are enough places left from each
// gap's on for those who have to be at least that far back.
pub spec fn Condition.has_room_behind_in(self, left: PlacesLeft) -> Bool {
  every gap in @gaps {
    as_far_back = @gaps.count(other => other.lead >= gap.lead)
    gap.lead >= 1
      and as_far_back <= left.size()
      and entry(left.places, left.size() - as_far_back) >= @worst_place + gap.lead
  }
}

// True if each rival can have a slot of her own that keeps her gap.
fn SlotCondition.fits(self, slot_count: Int) -> Bool {
  claim every boat in 0..slot_count {
    if result and @is_well_formed(boat, slot_count) { @has_order(boat, slot_count) }
  }

  claim if @has_slots_behind(slot_count) { result }

  nearest_first = @gaps.sorted_by(gap => gap.lead)
  proof room_for_the_rest(self, slot_count, nearest_first)
  var taken = 0
  spec var slots: List<Int> = []
  for at, gap in nearest_first {
    invariant taken >= 0 and keeps_gaps(slots, nearest_first[..at], @slot, taken)
    invariant if @has_slots_behind(slot_count) { taken + nearest_first.size - at <= slot_count }

    taken = max(taken + 1, @slot + gap.lead)
    if taken == @slot { taken += 1 }
    spec slots = slots + [taken]
  }

  prove every boat in 0..slot_count {
    if taken <= slot_count and @is_well_formed(boat, slot_count) { @has_order(boat, slot_count) }
  } by {
    slots_make_an_order(self, boat, slot_count, nearest_first, slots)
  }

  taken <= slot_count
}

// True if there's such a slot, and each gap is to a different one of the boat's rivals.
spec fn SlotCondition.is_well_formed(self, boat: Int, slot_count: Int) -> Bool {
  1 <= @slot <= slot_count
    and @gaps.all_distinct(gap => gap.rival)
    and every gap in @gaps { 0 <= gap.rival < slot_count and gap.rival != boat }
}

// True if some order of the open boats has the boat in her slot, and keeps every gap.
spec fn SlotCondition.has_order(self, boat: Int, slot_count: Int) -> Bool {
  any slots in all_orders(slot_count) {
    entry(slots, boat) == @slot
      and every gap in @gaps { entry(slots, gap.rival) - @slot >= gap.lead }
  }
}

// True if all the rivals have to be behind the boat, and there are enough slots from each gap's on
// for those who have to be at least that far back.
spec fn SlotCondition.has_slots_behind(self, slot_count: Int) -> Bool {
  1 <= @slot <= slot_count and every gap in @gaps {
    gap.lead >= 1
      and @gaps.count(other => other.lead >= gap.lead) <= slot_count + 1 - (@slot + gap.lead)
  }
}
