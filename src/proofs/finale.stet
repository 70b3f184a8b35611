part of finale

proof fn table_follows_rules(
  finale: Finale,
  regatta: Regatta,
  standings: [Standing],
  cells: [Int],
) {
  spec size = regatta.boats.size
  spec rules = regatta.rules

  require finale.size() == size, standings.size == size * size, are_levels(cells, standings)
  require every cell, standing in standings {
    standing.stands_for(
      rules,
      racing_rules.series(rules, regatta.boats[cell / size], cell % size + 1),
    )
  }

  require every boat in 0..size {
    every slot in 1..=size {
      finale.level(boat, slot) == entry(cells, cell_of(size, boat, slot))
    }
  }

  claim finale.follows_rules(regatta)

  orders.lists_each_order_once(size)
  prove every slots in all_orders(size) {
    every boat in 0..size {
      every rival in 0..size {
        finale.beats(rival, entry(slots, rival), boat, entry(slots, boat))
          == racing_rules.beats(regatta, rival, entry(slots, rival), boat, entry(slots, boat))
      }
    }
  } by {
    scoring.standings_follow_the_rules(
      rules,
      standings[cell_of(size, rival, slots[rival])],
      racing_rules.series(rules, regatta.boats[rival], slots[rival]),
      standings[cell_of(size, boat, slots[boat])],
      racing_rules.series(rules, regatta.boats[boat], slots[boat]),
    )
  }
}

spec fn cell_of(size: Int, boat: Int, slot: Int) -> Int {
  claim if 0 <= boat < size and 1 <= slot <= size {
    0 <= result < size * size and result / size == boat and result % size + 1 == slot
  }

  boat * size + slot - 1
}
