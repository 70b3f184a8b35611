// Carries what's known of the finale's table over to the whole regatta.
part of outlook

proof fn counts_follow_rules(tally: Tally, regatta: Regatta, finale: Finale, boat: Int) {
  require 0 <= boat < finale.fleet.size, finale.follows_rules(regatta), tally.is_exact(finale, boat)

  claim are_exact_counts(tally, regatta, finale.fleet[boat])

  listed = finale.fleet[boat]
  ranks = all_orders(finale.open_count()).map(slots => finale.rank(boat, slots))
  prove ranks == orders_of(regatta).map(places => rank(regatta, listed, places))
  prove every each in ranks { each >= 1 }
  prove tally.gold.value() == ranks.count(each => each == 1)
  prove tally.silver.value() == ranks.count(each => each == 2)
  prove tally.bronze.value() == ranks.count(each => each == 3)
  prove tally.no_medal.value() == ranks.count(each => each > 3)
  prove tally.exact_total() == ranks.size
}

proof fn contenders_follow_rules(regatta: Regatta, finale: Finale) {
  require finale.follows_rules(regatta)

  spec boats = range_list(0, regatta.boats.size)
  claim every boat, listed in finale.fleet {
    contenders.can_reach_podium(finale, boat) == is_contender(regatta, listed)
  }

  claim boats.count(boat => contenders.can_reach_podium(finale, boat))
    == boats.count(boat => is_contender(regatta, boat))

  prove every boat, listed in finale.fleet {
    contenders.can_reach_podium(finale, boat) == is_contender(regatta, listed)
  }

  counted_orders.every_boat_is_open_or_given(regatta)
  prove boats.count(boat => contenders.can_reach_podium(finale, boat))
    == finale.fleet.count(boat => is_contender(regatta, boat))
}

proof fn conditions_follow_rules(
  found: [Condition],
  ways: [Condition],
  regatta: Regatta,
  finale: Finale,
  boat: Int,
  medal: Medal,
) {
  require 0 <= boat < finale.open_count(), finale.follows_rules(regatta)
  require ways.size == found.size, every at, way in ways { way.renumbers(found[at], finale.fleet) }
  require every way in found {
    way.can_be_met_in(boat, finale.left) and every slots: List<Int> {
      if orders.is_order(slots, finale.open_count())
          and way.is_met(boat, finale.left.places_for(slots)) {
        finale.rank(boat, slots) <= medal.rank
      }
    }
  }

  spec listed = finale.fleet[boat]
  claim is_open(regatta, listed)
  claim finale.can_win(boat, medal)
    == any places in orders_of(regatta) { rank(regatta, listed, places) <= medal.rank }
  claim every way in ways { is_guarantee(way, regatta, listed, medal) }
  claim every way in found {
    if way.gaps.is_empty()
        and way.worst_place == entry(finale.left.places, finale.open_count() - 1) {
      every places in orders_of(regatta) { rank(regatta, listed, places) <= medal.rank }
    }
  }

  orders.lists_each_order_once(finale.open_count())
  prove every at, way in ways { is_guarantee(way, regatta, finale.fleet[boat], medal) } by {
    condition_follows_rules(found[at], way, regatta, finale, boat, medal)
  }
}

proof fn condition_follows_rules(
  way: Condition,
  renumbered: Condition,
  regatta: Regatta,
  finale: Finale,
  boat: Int,
  medal: Medal,
) {
  require 0 <= boat < finale.open_count(),
    finale.follows_rules(regatta),
    renumbered.renumbers(way, finale.fleet)
  require every gap in way.gaps { 0 <= gap.rival < finale.open_count() }
  require way.can_be_met_in(boat, finale.left),
    every slots in all_orders(finale.open_count()) {
      if way.is_met(boat, finale.left.places_for(slots)) { finale.rank(boat, slots) <= medal.rank }
    }

  claim is_guarantee(renumbered, regatta, finale.fleet[boat], medal)

  orders.lists_each_order_once(finale.open_count())
  prove every slots in all_orders(finale.open_count()) {
    renumbered.is_met(finale.fleet[boat], whole_order(regatta, slots))
      == way.is_met(boat, finale.left.places_for(slots))
  } by {
    places_follow_fleet(regatta, finale, slots)
  }
}

proof fn places_follow_fleet(regatta: Regatta, finale: Finale, slots: [Int]) {
  require finale.has_lineup_of(regatta), slots.size == finale.open_count()

  claim every boat in 0..finale.open_count() {
    entry(whole_order(regatta, slots), entry(finale.fleet, boat))
      == entry(finale.left.places_for(slots), boat)
  }

  counted_orders.slots_stand_for_places(regatta, slots)
}
