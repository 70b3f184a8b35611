// All that the report says of each sailor, before it's put into words. The claims here are the
// program's promises, and each is about the results and the event's rules.
part proofs/outlook

import ./conditions { Condition }
import ./contenders { Contender }
import ./counted_orders { is_open, orders_of, whole_order }
import ./counting { Tally }
import ./finale { Finale, Medal }
import ./guarantees
import ./orders { all_orders, entry, factorial }
import ./racing_rules { rank }
import ./regatta { Regatta }
import ./scoring { Points }
import ./threats { Opposition, Threat }

// What a sailor is told about winning a medal or a better one.
pub type Verdict =
  | out_of_reach
  | certain                         // An open boat has it from any place,
  | guaranteed_by(List<Condition>)  // or by meeting one of these.
  | secured                         // A given boat has it by her result,
  | in_doubt(most_threats: Int)     // or if no more of her threats than this beat her.

pub data Goal { medal: Medal, verdict: Verdict }

// Boats and rivals here are indexes into the regatta's list. Only a given boat has threats.
pub data Outlook {
  boat: Int,
  name: Text,
  points: Points,
  tally: Tally,
  threats: List<Threat>,
  goals: List<Goal>,
}

pub fn for_contenders(regatta: Regatta) -> List<Outlook> {
  spec size = regatta.boats.size

  // So the orders below are just those that agree with the given results.
  claim if succeeds { counted_orders.leaves_a_place_each(regatta) }

  // A boat is listed exactly when some order puts her on the podium, and then only once.
  claim if succeeds {
    result.all_distinct(outlook => outlook.boat) and every boat in 0..size {
      result.any(outlook => outlook.boat == boat) == is_contender(regatta, boat)
    }
  }

  claim if succeeds {
    every outlook in result { outlook.is_true(regatta) }
  }

  // A regatta is refused exactly when it's over one of the limits that README.md gives.
  spec races = regatta.rules.sailed.size + 1
  spec contending = range_list(0, size).count(boat => is_contender(regatta, boat))
  claim fails
    == (size > 1_000
      or size * size * races > 25_000_000
      or size.power(3) * contending > 10_000_000_000)

  // A regatta of this size is never refused, however close it is.
  claim if size <= 316 and regatta.rules.sailed.size < 250 { succeeds }

  finale = contenders.prepare_finale(regatta)
  proof counted_orders.every_boat_is_open_or_given(regatta)
  proof contenders_follow_rules(regatta, finale)
  prove if size <= 316 { size.power(3) * contending <= 316 * 316 * 316 * 316 }
  contenders.find(finale).map(contender => outlook_of(regatta, finale, contender))
}

spec fn is_contender(regatta: Regatta, boat: Int) -> Bool {
  any places in orders_of(regatta) { rank(regatta, boat, places) <= 3 }
}

pub spec fn Outlook.is_true(self, regatta: Regatta) -> Bool {
  @has_own_name_and_points(regatta)
    and are_exact_counts(@tally, regatta, @boat)
    and @goals.map(goal => goal.medal) == [Medal.gold, :silver, :bronze]
    and every goal in @goals { goal.is_true(regatta, @boat, @threats) }
}

spec fn Outlook.has_own_name_and_points(self, regatta: Regatta) -> Bool {
  boat = regatta.boats.get(@boat) else return false
  marks = racing_rules.sailed_marks(regatta.rules, boat)
  @name == boat.name and @points.units == racing_rules.counted(marks, regatta.rules.discards).sum()
}

spec fn are_exact_counts(tally: Tally, regatta: Regatta, boat: Int) -> Bool {
  all = orders_of(regatta)
  tally.gold.value() == all.count(places => rank(regatta, boat, places) == 1)
    and tally.silver.value() == all.count(places => rank(regatta, boat, places) == 2)
    and tally.bronze.value() == all.count(places => rank(regatta, boat, places) == 3)
    and tally.no_medal.value() == all.count(places => rank(regatta, boat, places) > 3)
    and tally.exact_total() == factorial(counted_orders.open_boats(regatta).size)
}

spec fn Goal.is_true(self, regatta: Regatta, boat: Int, her_threats: [Threat]) -> Bool {
  all = orders_of(regatta)
  always = every places in all { rank(regatta, boat, places) <= @medal.rank }
  ever = any places in all { rank(regatta, boat, places) <= @medal.rank }
  match @verdict {
    :out_of_reach => not ever
    :certain => is_open(regatta, boat) and always
    :guaranteed_by(ways) => is_open(regatta, boat)
      and not ways.is_empty()
      and every way in ways { is_guarantee(way, regatta, boat, @medal) }
    :secured => not is_open(regatta, boat) and always
    :in_doubt(most) => not is_open(regatta, boat) and ever and not always and every places in all {
      (rank(regatta, boat, places) <= @medal.rank)
        == (threats.carried_out(her_threats, places) <= most)
    }
  }
}

spec fn is_guarantee(way: Condition, regatta: Regatta, boat: Int, medal: Medal) -> Bool {
  all = orders_of(regatta)
  all.any(places => way.is_met(boat, places)) and every places in all {
    if way.is_met(boat, places) { rank(regatta, boat, places) <= medal.rank }
  }
}

fn outlook_of(regatta: Regatta, finale: Finale, contender: Contender) -> Outlook {
  require 0 <= contender.boat < finale.fleet.size
  proved require finale.follows_rules(regatta), contender.tally.is_exact(finale, contender.boat)

  claim result.boat == finale.fleet[contender.boat] and result.is_true(regatta)

  proof counts_follow_rules(contender.tally, regatta, finale, contender.boat)
  listed = finale.fleet[contender.boat]
  boat = regatta.boats[listed]
  var outlook = Outlook {
    boat: listed,
    name: boat.name,
    points: scoring.points_so_far(regatta.rules, boat),
    tally: contender.tally,
    threats: [],
    goals: [],
  }

  if finale.is_given(contender.boat) {
    against = opposition_to(regatta, finale, contender.boat)
    outlook.threats = against.threats
    outlook.goals = Medal.all.map(medal => given_goal(contender.tally, against, medal))
  } else {
    outlook.goals = Medal.all.map(medal => open_goal(regatta, finale, contender.boat, medal))
  }

  outlook
}

fn open_goal(regatta: Regatta, finale: Finale, boat: Int, medal: Medal) -> Goal {
  require 0 <= boat < finale.open_count()
  proved require finale.follows_rules(regatta)

  claim result.medal == medal and result.is_true(regatta, finale.fleet[boat], [])

  found = guarantees.find(finale, boat, medal)
  ways = found.map(way => way.renumbered(finale.fleet))
  proof conditions_follow_rules(found, ways, regatta, finale, boat, medal)
  verdict: Verdict = if found.is_empty() {
    :out_of_reach
  } else if found.has(Condition { worst_place: finale.left.last(), gaps: [] }) {
    :certain
  } else {
    :guaranteed_by(ways)
  }

  Goal { medal, verdict }
}

fn opposition_to(regatta: Regatta, finale: Finale, boat: Int) -> Opposition {
  require finale.is_given(boat)
  proved require finale.follows_rules(regatta)

  claim decides_rank(result, regatta, finale.fleet[boat])

  found = threats.find(finale, boat)
  listed = found.threats.map(threat => Threat { ..threat, rival: finale.fleet[threat.rival] })
  proof orders.lists_each_order_once(finale.open_count())
  prove every slots in all_orders(finale.open_count()) {
    threats.carried_out(listed, whole_order(regatta, slots))
      == threats.carried_out(found.threats, finale.left.places_for(slots))
  } by {
    places_follow_fleet(regatta, finale, slots)
  }

  Opposition { always_ahead: found.always_ahead, threats: listed }
}

spec fn decides_rank(against: Opposition, regatta: Regatta, boat: Int) -> Bool {
  every places in orders_of(regatta) {
    rank(regatta, boat, places)
      == 1 + against.always_ahead + threats.carried_out(against.threats, places)
  }
}

fn given_goal(tally: Tally, against: Opposition, medal: Medal) -> Goal {
  claim result.medal == medal
  claim every regatta: Regatta, boat: Int {
    if not is_open(regatta, boat)
        and are_exact_counts(tally, regatta, boat)
        and decides_rank(against, regatta, boat) {
      result.is_true(regatta, boat, against.threats)
    }
  }

  wins = tally.count_or_better(medal)
  verdict: Verdict = if wins.is_zero() {
    :out_of_reach
  } else if wins.compare(tally.total()) == 0 {
    :secured
  } else {
    :in_doubt(medal.rank - 1 - against.always_ahead)
  }

  Goal { medal, verdict }
}
