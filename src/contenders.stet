// Finds every boat that can still reach the podium, or refuses a regatta that's too large to count.
import ./counting { Tally }
import ./finale { Finale, Medal }
import ./regatta { Regatta }

// These keep a run to about half a minute and a gigabyte.
const max_boats = 1_000
const max_scores = 25_000_000    // boats² × races
const max_work = 10_000_000_000  // boats³ × boats to count

pub type TooLarge =
  | boats(Int)
  | races(boats: Int, races: Int)
  | open_race(boats: Int, in_reach: Int)

pub data Contender { boat: Int, tally: Tally }

pub fn TooLarge.message(self) -> Text {
  match self {
    :boats(boats) => "there are {boats} boats, and the most is {max_boats}"
    :races(boats, races) => "{races} races are too many for a fleet of {boats}"
    :open_race(boats, in_reach) => "{in_reach} of the {boats} boats may still reach the podium"
  }
}

pub fn prepare_finale(regatta: Regatta) -> Finale {
  boats = regatta.boats.size
  races = regatta.rules.sailed.size + 1
  if boats > max_boats { fail TooLarge.boats(boats) }
  if i128(boats * boats) * races > max_scores { fail TooLarge.races(boats, races) }
  Finale(regatta)
}

// True if three rivals beat the boat from any place, even if she wins the finale.
fn is_shut_out(finale: Finale, boat: Int) -> Bool {
  require 0 <= boat < finale.size()

  finale.cutoffs(boat, 1).count(cutoff => cutoff == finale.size()) >= Medal.bronze.rank
}

pub fn find(finale: Finale, work_limit: Int = max_work) -> List<Contender> {
  size = finale.size()
  in_reach = List.filled_by(size, boat => boat).filter(boat => not is_shut_out(finale, boat))
  if size.pow(3) * in_reach.size > work_limit { fail TooLarge.open_race(size, in_reach.size) }

  counted = in_reach.map(boat => Contender { boat, tally: counting.tally_boat(finale, boat) })
  counted.filter(contender => not contender.tally.any_medal().is_zero())
}
