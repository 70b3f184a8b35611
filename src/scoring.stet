// Scores one boat's series: weights, discards and tiebreaks.
part proofs/scoring

import ./race_score { Score }
import ./racing_rules { Mark, Series }
import ./regatta { Boat, Race, Rules, Tiebreak }

// Tenths of a point times tenths of a weight are hundredths, so nothing is ever rounded.
pub type Points = Decimal(2)

data Weighted { hundredths: Int, is_discardable: Bool }

spec fn as_marks(scores: [Weighted]) -> List<Mark> {
  scores.map(score => Mark { hundredths: score.hundredths, is_discardable: score.is_discardable })
}

// Where a boat ends the series. The lower standing is ahead, and equal ones share a rank.
// Each tiebreak has a list of its own, since two boats may count different numbers of scores.
pub data Standing { total: Int, tiebreak_scores: List<List<Int>> }
pub Standing is Ordered

fn weigh(score: Score, race: Race) -> Weighted {
  Weighted {
    hundredths: score.points.units * race.weight.units,
    is_discardable: score.is_discardable and race.is_discardable,
  }
}

fn sailed_scores(rules: Rules, boat: Boat) -> List<Weighted> {
  require boat.scores.size == rules.sailed.size

  claim as_marks(result) == racing_rules.sailed_marks(rules, boat)

  List.filled_by(boat.scores.size, race => weigh(boat.scores[race], rules.sailed[race]))
}

// Returns the scores that are left after the discards, from best to worst.
fn counted_scores(scores: [Weighted], discards: Size) -> List<Int> {
  claim result == racing_rules.counted(as_marks(scores), discards)

  protected = scores.filter(score => not score.is_discardable).map(score => score.hundredths)
  var others = scores.filter(score => score.is_discardable).map(score => score.hundredths).sorted()
  proof marks_split_alike(scores)
  proof racing_rules.discards_come_off_the_end(as_marks(scores), discards, others)
  spec uncut = others
  others.truncate(max(others.size - discards, 0))
  prove others == uncut[..max(uncut.size - discards, 0)]
  spec kept = protected + others
  counted = (protected + others).sorted()
  spec by_the_rules = racing_rules.counted(as_marks(scores), discards)
  prove is_permutation(by_the_rules, kept) and is_permutation(kept, counted)
  proof permutation_transitive(by_the_rules, kept, counted)
  proof permutation_sorted(by_the_rules, counted, (a, b) => a < b)
  counted
}

fn tiebreak_scores(
  tiebreak: Tiebreak,
  place: Int?,
  scores: [Weighted],
  counted: [Int],
) -> List<Int> {
  match tiebreak {
    :finale => if place is some(taken) { [0, taken] } else { [1] }  // Any place beats none.
    :best_scores => counted
    :latest_scores => scores.reversed().map(score => score.hundredths)
  }
}

// Returns the boat's points before the finale, with all of the event's discards taken.
pub fn points_so_far(rules: Rules, boat: Boat) -> Points {
  claim result.units
    == racing_rules.counted(racing_rules.sailed_marks(rules, boat), rules.discards).sum()

  Points.units(counted_scores(sailed_scores(rules, boat), rules.discards).sum())
}

// Returns an open boat's standing if she finishes the finale in this place. It doesn't depend on
// where anyone else finishes, which is what lets the other boats be counted in bulk.
pub fn standing(rules: Rules, boat: Boat, place: Int) -> Standing {
  require boat.given is none

  claim result.stands_for(rules, racing_rules.series(rules, boat, place))

  standing_with(rules, boat, place, Score.for_place(place))
}

pub fn given_standing(rules: Rules, boat: Boat) -> Standing {
  claim every place: Int {
    result.stands_for(rules, racing_rules.series(rules, boat, place))
  }

  given = boat.given else panic("the boat's result is given")
  standing_with(rules, boat, given.place, given.score)
}

fn standing_with(rules: Rules, boat: Boat, place: Int?, score: Score) -> Standing {
  spec tenths = score.points.units
  claim result.stands_for(
    rules,
    racing_rules.series_with(rules, boat, place, tenths, score.is_discardable),
  )

  scores = sailed_scores(rules, boat) + [weigh(score, rules.finale)]
  prove as_marks(scores)
    == racing_rules.sailed_marks(rules, boat)
      + [racing_rules.finale_mark(rules, tenths, score.is_discardable)]
  counted = counted_scores(scores, rules.discards)
  Standing {
    total: counted.sum(),
    tiebreak_scores: rules.tiebreaks.map(rule => tiebreak_scores(rule, place, scores, counted)),
  }
}

// Comparing two standings ranks the boats as the event's rules do.
pub proof fn standings_follow_the_rules(
  rules: Rules,
  a: Standing,
  a_series: Series,
  b: Standing,
  b_series: Series,
) {
  require a.stands_for(rules, a_series), b.stands_for(rules, b_series)

  claim (a < b) == racing_rules.is_ahead(rules.tiebreaks, a_series, b_series)

  keys_break_ties(rules.tiebreaks, a_series, b_series)
}
