part of finale

// True if the boat's level in this slot is that of a cell which holds her standing there.
spec fn Finale.has_cell(
  self,
  regatta: Regatta,
  standings: [Standing],
  cells: [Int],
  boat: Int,
  slot: Int,
) -> Bool {
  cell = @cell_for(boat, slot)
  @level(boat, slot) == entry(cells, cell)
    and standings.get(cell) is some(standing)
    and regatta.boats.get(entry(@fleet, boat)) is some(own)
    and standing.stands_for(
      regatta.rules,
      racing_rules.series(regatta.rules, own, entry(@left.places, slot - 1)),
    )
}

spec fn Finale.cell_for(self, boat: Int, slot: Int) -> Int {
  if boat < @open_count() {
    cell_of(@open_count(), boat, slot)
  } else {
    @open_count() * @open_count() + boat - @open_count()
  }
}

proof fn table_follows_rules(
  finale: Finale,
  regatta: Regatta,
  standings: [Standing],
  cells: [Int],
) {
  spec open_count = finale.open_count()

  require finale.has_lineup_of(regatta), are_levels(cells, standings)
  require every boat in 0..open_count {
    every slot in 1..=open_count { finale.has_cell(regatta, standings, cells, boat, slot) }
  }

  require every boat in open_count..finale.fleet.size {
    finale.has_cell(regatta, standings, cells, boat, no_slot)
  }

  claim finale.follows_rules(regatta)

  orders.lists_each_order_once(open_count)
  prove every slots in all_orders(open_count) {
    every boat in 0..finale.fleet.size {
      finale.rank(boat, slots)
        == racing_rules.rank(regatta, entry(finale.fleet, boat), whole_order(regatta, slots))
    }
  } by {
    prove every rival in 0..finale.fleet.size {
      finale.compares_by_rules(regatta, slots, rival, boat)
    } by {
      levels_follow_rules(finale, regatta, standings, cells, slots, rival, boat)
    }

    ranks_follow_levels(finale, regatta, slots, boat)
  }
}

spec fn Finale.is_ahead_in(self, slots: [Int], other: Int, boat: Int) -> Bool {
  @level(other, entry(slots, other)) < @level(boat, entry(slots, boat))
}

spec fn beats_in(regatta: Regatta, places: [Int], other: Int, boat: Int) -> Bool {
  racing_rules.beats(regatta, other, entry(places, other), boat, entry(places, boat))
}

spec fn Finale.compares_by_rules(
  self,
  regatta: Regatta,
  slots: [Int],
  other: Int,
  boat: Int,
) -> Bool {
  @is_ahead_in(slots, other, boat)
    == beats_in(regatta, whole_order(regatta, slots), entry(@fleet, other), entry(@fleet, boat))
}

proof fn levels_follow_rules(
  finale: Finale,
  regatta: Regatta,
  standings: [Standing],
  cells: [Int],
  slots: [Int],
  other: Int,
  boat: Int,
) {
  require finale.has_lineup_of(regatta), are_levels(cells, standings)
  require 0 <= other < finale.fleet.size,
    finale.has_cell(regatta, standings, cells, other, entry(slots, other))
  require 0 <= boat < finale.fleet.size,
    finale.has_cell(regatta, standings, cells, boat, entry(slots, boat))

  claim finale.compares_by_rules(regatta, slots, other, boat)

  scoring.standings_follow_the_rules(
    regatta.rules,
    standings[finale.cell_for(other, entry(slots, other))],
    series_in(finale, regatta, slots, other),
    standings[finale.cell_for(boat, entry(slots, boat))],
    series_in(finale, regatta, slots, boat),
  )
}

spec fn series_in(
  finale: Finale,
  regatta: Regatta,
  slots: [Int],
  boat: Int,
) -> racing_rules.Series {
  require finale.has_lineup_of(regatta),
    0 <= boat < finale.fleet.size,
    0 <= finale.fleet[boat] < regatta.boats.size

  spec listed = finale.fleet[boat]
  claim result == racing_rules.series(
    regatta.rules,
    regatta.boats[listed],
    entry(whole_order(regatta, slots), listed),
  ) by {
    counted_orders.every_boat_is_open_or_given(regatta)
    counted_orders.slots_stand_for_places(regatta, slots)
  }

  racing_rules.series(
    regatta.rules,
    regatta.boats[finale.fleet[boat]],
    entry(finale.left.places, entry(slots, boat) - 1),
  )
}

// Counting the open boats ahead and then the given ones counts each of the fleet once.
proof fn ranks_follow_levels(finale: Finale, regatta: Regatta, slots: [Int], boat: Int) {
  require finale.has_lineup_of(regatta),
    slots.size == finale.open_count(),
    0 <= boat < finale.fleet.size
  require every other in 0..finale.fleet.size {
    finale.compares_by_rules(regatta, slots, other, boat)
  }

  spec places = whole_order(regatta, slots)
  spec listed = entry(finale.fleet, boat)
  claim finale.rank(boat, slots) == racing_rules.rank(regatta, listed, places)

  counted_orders.every_boat_is_open_or_given(regatta)
  all = range_list(0, finale.fleet.size)
  open = range_list(0, finale.open_count())
  given = range_list(finale.open_count(), finale.fleet.size)
  prove all == open + given
  prove given.map(other => finale.level(other, entry(slots, other))) == finale.given_levels
  prove given.count(other => finale.is_ahead_in(slots, other, boat))
    == finale.given_beating(boat, entry(slots, boat))
  prove finale.rank(boat, slots) == 1 + all.count(other => finale.is_ahead_in(slots, other, boat))
  prove all.map(other => entry(finale.fleet, other)) == finale.fleet
  prove finale.rank(boat, slots)
    == 1 + finale.fleet.count(other => beats_in(regatta, places, other, listed))
  permutation_filter(finale.fleet, all, other => beats_in(regatta, places, other, listed))
}

spec fn cell_of(open_count: Int, boat: Int, slot: Int) -> Int {
  claim if 0 <= boat < open_count and 1 <= slot <= open_count {
    0 <= result < open_count * open_count
      and result / open_count == boat
      and result % open_count + 1 == slot
  }

  boat * open_count + slot - 1
}
