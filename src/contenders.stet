// Finds every boat that can still reach the podium, or refuses a regatta that's too large to count.
import ./counting { Tally }
import ./finale { Finale }
import ./guarantees
import ./orders { all_orders }
import ./regatta { Regatta }

// These keep a run to about ten seconds and half a gigabyte.
const max_boats = 1_000
const max_scores = 25_000_000    // boats² × races
const max_work = 10_000_000_000  // boats³ × contenders

pub type TooLarge =
  | boats(Int)
  | races(boats: Int, races: Int)
  | open_race(boats: Int, in_reach: Int)

pub data Contender { boat: Int, tally: Tally }

pub fn TooLarge.message(self) -> Text {
  match self {
    :boats(boats) => "there are {boats} boats, and the most is {max_boats}"
    :races(boats, races) => "{races} races are too many for a fleet of {boats}"
    :open_race(boats, in_reach) => "{in_reach} of the {boats} boats can still reach the podium"
  }
}

pub fn prepare_finale(regatta: Regatta) -> Finale {
  spec size = regatta.boats.size
  claim succeeds
    == (size <= max_boats and size * size * (regatta.rules.sailed.size + 1) <= max_scores)
  claim if succeeds { result.follows_rules(regatta) }

  boats = regatta.boats.size
  races = regatta.rules.sailed.size + 1
  if boats > max_boats { fail TooLarge.boats(boats) }
  if i128(boats * boats) * races > max_scores { fail TooLarge.races(boats, races) }
  Finale(regatta)
}

pub spec fn can_reach_podium(finale: Finale, boat: Int) -> Bool {
  any slots in all_orders(finale.open_count()) { finale.rank(boat, slots) <= 3 }
}

pub fn find(finale: Finale, work_limit: Int = max_work) -> List<Contender> {
  claim if succeeds {
    every boat in 0..finale.fleet.size {
      can_reach_podium(finale, boat) == any contender in result { contender.boat == boat }
    }
  }

  claim if succeeds {
    every contender in result { contender.tally.is_exact(finale, contender.boat) }
  }

  claim if succeeds { result.all_distinct(contender => contender.boat) }

  // Only a boat that can reach the podium counts toward the limit.
  spec contending = range_list(0, finale.fleet.size).count(boat => can_reach_podium(finale, boat))
  claim succeeds == (finale.fleet.size.power(3) * contending <= work_limit)

  size = finale.fleet.size
  fleet = List.filled_by(size, boat => boat)
  in_reach = fleet.filter(boat => is_in_contention(finale, boat))
  if size.pow(3) * in_reach.size > work_limit { fail TooLarge.open_race(size, in_reach.size) }

  in_reach.map(boat => Contender { boat, tally: counting.tally_boat(finale, boat) })
}

// Counting a given boat's orders is no more work than counting one of an open boat's slots.
fn is_in_contention(finale: Finale, boat: Int) -> Bool {
  claim result == can_reach_podium(finale, boat)

  if finale.is_given(boat) {
    not counting.tally_boat(finale, boat).count_or_better(:bronze).is_zero()
  } else {
    guarantees.is_in_reach(finale, boat, :bronze)
  }
}
