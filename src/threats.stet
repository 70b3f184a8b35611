// Finds who may yet beat a given boat, who can do no more about it herself.
part proofs/threats

import ./finale { Finale, no_slot }
import ./orders { all_orders, entry }

// An open boat that beats her by finishing in `last_place` or better, but not from every place
// left.
pub data Threat { rival: Int, last_place: Int }

pub data Opposition { always_ahead: Size, threats: List<Threat> }

pub spec fn carried_out(threats: [Threat], places: [Int]) -> Int {
  threats.count(threat => entry(places, threat.rival) <= threat.last_place)
}

pub fn find(finale: Finale, boat: Int) -> Opposition {
  require finale.is_given(boat)

  claim every slots in all_orders(finale.open_count()) {
    finale.rank(boat, slots)
      == 1 + result.always_ahead + carried_out(result.threats, finale.left.places_for(slots))
  }

  claim every threat in result.threats { 0 <= threat.rival < finale.open_count() }

  open_count = finale.open_count()
  cutoffs = finale.cutoffs(boat, no_slot)
  rivals = List.filled_by(open_count, rival => rival)
  threats = rivals
    .filter(rival => 0 < cutoffs[rival] < open_count)
    .map(rival => Threat { rival, last_place: finale.left.place_of(cutoffs[rival]) })
  always = rivals.count(rival => cutoffs[rival] == open_count)

  proof threats_decide_rank(finale, boat, cutoffs, rivals, threats)
  Opposition { always_ahead: finale.given_ahead(boat, no_slot) + always, threats }
}
