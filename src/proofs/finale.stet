part of finale

proof fn table_follows_rules(
  finale: Finale,
  regatta: Regatta,
  standings: [Standing],
  cells: [Int],
) {
  spec size = regatta.boats.size
  spec rules = regatta.rules

  require finale.size() == size, standings.size == size * size, are_levels(cells, standings)
  require every cell, standing in standings {
    standing.stands_for(
      rules,
      racing_rules.series(rules, regatta.boats[cell / size], cell % size + 1),
    )
  }

  require every boat in 0..size {
    every place in 1..=size {
      finale.level(boat, place) == entry(cells, cell_of(size, boat, place))
    }
  }

  claim finale.follows_rules(regatta)

  orders.lists_each_order_once(size)
  prove every places in all_orders(size) {
    every boat in 0..size {
      every rival in 0..size {
        finale.beats(rival, entry(places, rival), boat, entry(places, boat))
          == racing_rules.beats(regatta, rival, entry(places, rival), boat, entry(places, boat))
      }
    }
  } by {
    scoring.standings_follow_the_rules(
      rules,
      standings[cell_of(size, rival, places[rival])],
      racing_rules.series(rules, regatta.boats[rival], places[rival]),
      standings[cell_of(size, boat, places[boat])],
      racing_rules.series(rules, regatta.boats[boat], places[boat]),
    )
  }
}

spec fn cell_of(size: Int, boat: Int, place: Int) -> Int {
  claim if 0 <= boat < size and 1 <= place <= size {
    0 <= result < size * size and result / size == boat and result % size + 1 == place
  }

  boat * size + place - 1
}
