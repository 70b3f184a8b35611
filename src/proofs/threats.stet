part of threats

proof fn threats_decide_rank(
  finale: Finale,
  boat: Int,
  cutoffs: [Int],
  rivals: [Int],
  threats: [Threat],
) {
  spec open_count = finale.open_count()

  require finale.is_given(boat),
    finale.are_cutoffs(cutoffs, boat, no_slot),
    rivals == range_list(0, open_count)
  require threats.map(threat => threat.rival)
    == rivals.filter(rival => 0 < entry(cutoffs, rival) < open_count)
  require every threat in threats {
    threat.last_place == entry(finale.left.places, entry(cutoffs, threat.rival) - 1)
  }

  spec always_ahead =
    finale.given_beating(boat, no_slot) + rivals.count(rival => entry(cutoffs, rival) == open_count)
  claim every slots in all_orders(open_count) {
    finale.rank(boat, slots)
      == 1 + always_ahead + carried_out(threats, finale.left.places_for(slots))
  } by {
    orders.lists_each_order_once(open_count)
    prove orders.is_order(slots, open_count)
    prove finale.rank(boat, slots)
      == 1 + finale.given_beating(boat, no_slot) + orders.within_cutoffs(slots, cutoffs)
    prove every threat in threats {
      (entry(finale.left.places_for(slots), threat.rival) <= threat.last_place)
        == (entry(slots, threat.rival) <= entry(cutoffs, threat.rival))
    }

    prove carried_out(threats, finale.left.places_for(slots))
      == threats
        .map(threat => threat.rival)
        .count(rival => entry(slots, rival) <= entry(cutoffs, rival))
    prove carried_out(threats, finale.left.places_for(slots)) == rivals.count(
      rival => 0 < entry(cutoffs, rival) < open_count
        and entry(slots, rival) <= entry(cutoffs, rival)
    )
  }
}
