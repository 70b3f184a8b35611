// Finds every boat that can still reach the podium, or refuses a regatta that's too large to count.
import ./counting { Tally }
import ./finale { Finale, Medal }
import ./orders { all_orders, entry }
import ./regatta { Regatta }

// These keep a run to about ten seconds and half a gigabyte.
const max_boats = 1_000
const max_scores = 25_000_000    // boats² × races
const max_work = 10_000_000_000  // boats³ × boats to count

pub type TooLarge =
  | boats(Int)
  | races(boats: Int, races: Int)
  | open_race(boats: Int, in_reach: Int)

pub data Contender { boat: Int, tally: Tally }

pub fn TooLarge.message(self) -> Text {
  match self {
    :boats(boats) => "there are {boats} boats, and the most is {max_boats}"
    :races(boats, races) => "{races} races are too many for a fleet of {boats}"
    :open_race(boats, in_reach) => "{in_reach} of the {boats} boats may still reach the podium"
  }
}

pub fn prepare_finale(regatta: Regatta) -> Finale {
  spec size = regatta.boats.size
  claim succeeds
    == (size <= max_boats and size * size * (regatta.rules.sailed.size + 1) <= max_scores)
  claim if succeeds { result.follows_rules(regatta) }

  boats = regatta.boats.size
  races = regatta.rules.sailed.size + 1
  if boats > max_boats { fail TooLarge.boats(boats) }
  if i128(boats * boats) * races > max_scores { fail TooLarge.races(boats, races) }
  Finale(regatta)
}

spec fn can_reach_podium(finale: Finale, boat: Int) -> Bool {
  any places in all_orders(finale.size()) { finale.rank(boat, places) <= 3 }
}

// True if three rivals beat the boat from any place, even if she wins the finale.
fn is_shut_out(finale: Finale, boat: Int) -> Bool {
  require 0 <= boat < finale.size()

  claim if result { not can_reach_podium(finale, boat) }

  size = finale.size()
  cutoffs = finale.cutoffs(boat, 1)
  always_ahead = cutoffs.count(cutoff => cutoff == size)
  proof orders.lists_each_order_once(size)
  prove range_list(0, size).map(rival => entry(cutoffs, rival)) == cutoffs
  prove always_ahead == range_list(0, size).count(rival => entry(cutoffs, rival) == size)
  prove every places in all_orders(size) { finale.rank(boat, places) > always_ahead } by {
    prove every rival in 0..size {
      if cutoffs[rival] == size {
        finale.beats(rival, places[rival], boat, 1)
          and finale.beats(rival, places[rival], boat, places[boat])
      }
    }
  }

  always_ahead >= Medal.bronze.rank
}

pub fn find(finale: Finale, work_limit: Int = max_work) -> List<Contender> {
  claim if succeeds {
    every boat in 0..finale.size() {
      can_reach_podium(finale, boat) == any contender in result { contender.boat == boat }
    }
  }

  claim if succeeds {
    every contender in result { contender.tally.is_exact(finale, contender.boat) }
  }

  claim if succeeds { result.all_distinct(contender => contender.boat) }

  // Only a boat that can reach the podium counts toward the limit.
  spec contending = range_list(0, finale.size()).count(boat => can_reach_podium(finale, boat))
  claim succeeds == (finale.size().power(3) * contending <= work_limit)

  size = finale.size()
  fleet = List.filled_by(size, boat => boat)
  in_reach = fleet.filter(boat => not is_shut_out(finale, boat))
  if size.pow(3) * in_reach.size > work_limit { fail TooLarge.open_race(size, in_reach.size) }

  count_boats(finale, in_reach)
}

// Counts these boats, and keeps those who turn out to have a medal in some order.
fn count_boats(finale: Finale, boats: [Int]) -> List<Contender> {
  require every boat in boats { 0 <= boat < finale.size() }

  claim result.map(contender => contender.boat)
    == boats.filter(boat => can_reach_podium(finale, boat))
  claim every contender in result { contender.tally.is_exact(finale, contender.boat) }

  var found = List<Contender>()
  for boat in boats {
    tally = counting.tally_boat(finale, boat)
    proof medals_mean_podium(tally, finale, boat)
    if not tally.any_medal().is_zero() { found.push(Contender { boat, tally }) }
  }

  found
}

proof fn medals_mean_podium(tally: Tally, finale: Finale, boat: Int) {
  require tally.is_exact(finale, boat)

  claim can_reach_podium(finale, boat)
    == (tally.gold.value() + tally.silver.value() + tally.bronze.value() != 0)
}
