// What the claims mean by "scored by the event's rules". None of this runs, and it calls none of
// the code. Scores are in hundredths of a point.
part proofs/racing_rules

import ./orders { entry }
import ./recurrence { is_ascending }
import ./regatta { Boat, Regatta, Rules, Tiebreak }

// A boat's score in one race, after its weight.
pub spec data Mark { hundredths: Int, is_discardable: Bool }

pub spec fn sailed_marks(rules: Rules, boat: Boat) -> List<Mark> {
  range_list(0, boat.scores.size).map(race => sailed_mark(rules, boat, race))
}

spec fn sailed_mark(rules: Rules, boat: Boat, at: Int) -> Mark {
  if boat.scores.get(at) is some(score) and rules.sailed.get(at) is some(race) {
    Mark {
      hundredths: score.points.units * race.weight.units,
      is_discardable: score.is_discardable and race.is_discardable,
    }
  } else {
    Mark { hundredths: 0, is_discardable: false }
  }
}

spec fn is_worst_discardable(mark: Mark, marks: [Mark]) -> Bool {
  mark.is_discardable and every other in marks {
    not other.is_discardable or other.hundredths <= mark.hundredths
  }
}

// Strikes out the worst score that may be discarded, `discards` times or until there are none.
pub spec fn after_discards(marks: [Mark], discards: Int) -> List<Mark> {
  decreases discards

  if discards <= 0 { return marks }
  worst = marks.find_where(mark => is_worst_discardable(mark, marks)) else return marks
  after_discards(marks.without(worst), discards - 1)
}

// The scores that count, from best to worst.
pub spec fn counted(marks: [Mark], discards: Int) -> List<Int> {
  best_first(scores_of(after_discards(marks, discards)))
}

spec fn best_first(scores: [Int]) -> List<Int> {
  decreases scores.size
  claim is_permutation(result, scores) and is_ascending(result)

  last = scores.last() else return []
  others = best_first(scores[..scores.size - 1])
  at = others.find_where(score => score > last) else others.size
  others[..at] + [last] + others[at..]
}

spec fn scores_of(marks: [Mark]) -> List<Int> { marks.map(mark => mark.hundredths) }

pub spec fn protected_scores(marks: [Mark]) -> List<Int> {
  scores_of(marks.filter(mark => not mark.is_discardable))
}

pub spec fn discardable_scores(marks: [Mark]) -> List<Int> {
  scores_of(marks.filter(mark => mark.is_discardable))
}

// A boat's whole series: her place in the finale if she took one, every score in the order sailed,
// and those that count.
pub spec data Series { place: Int?, scores: List<Int>, counted: List<Int> }

// An open boat scores her place. A given boat has the result that she was given.
pub spec fn series(rules: Rules, boat: Boat, place: Int) -> Series {
  if boat.given is some(given) {
    series_with(rules, boat, given.place, given.score.points.units, given.score.is_discardable)
  } else {
    series_with(rules, boat, place, 10 * place, true)
  }
}

pub spec fn series_with(
  rules: Rules,
  boat: Boat,
  place: Int?,
  tenths: Int,
  is_discardable: Bool,
) -> Series {
  marks = sailed_marks(rules, boat) + [finale_mark(rules, tenths, is_discardable)]
  Series { place, scores: scores_of(marks), counted: counted(marks, rules.discards) }
}

pub spec fn finale_mark(rules: Rules, tenths: Int, is_discardable: Bool) -> Mark {
  Mark {
    hundredths: tenths * rules.finale.weight.units,
    is_discardable: is_discardable and rules.finale.is_discardable,
  }
}

// The lower total is ahead, whatever the tiebreaks are.
pub spec fn is_ahead(tiebreaks: [Tiebreak], a: Series, b: Series) -> Bool {
  if a.counted.sum() == b.counted.sum() {
    wins_tie(tiebreaks, a, b)
  } else {
    a.counted.sum() < b.counted.sum()
  }
}

// The first tiebreak that favors either boat decides.
pub spec fn wins_tie(tiebreaks: [Tiebreak], a: Series, b: Series) -> Bool {
  first = tiebreaks.first() else return false
  favors(first, a, b) or (not favors(first, b, a) and wins_tie(tiebreaks[1..], a, b))
}

// Any place beats none. Two lists are compared at their first difference.
pub spec fn favors(tiebreak: Tiebreak, a: Series, b: Series) -> Bool {
  match tiebreak {
    :finale => a.place is some(own) and not (b.place is some(other) and other <= own)
    :best_scores => a.counted < b.counted
    :latest_scores => a.scores.reversed() < b.scores.reversed()
  }
}

// True if `rival`, finishing in `rival_place`, ends the series ahead of `boat` finishing in
// `place`.
pub spec fn beats(regatta: Regatta, rival: Int, rival_place: Int, boat: Int, place: Int) -> Bool {
  rules = regatta.rules
  rival != boat
    and regatta.boats.get(rival) is some(other)
    and regatta.boats.get(boat) is some(own)
    and is_ahead(rules.tiebreaks, series(rules, other, rival_place), series(rules, own, place))
}

// The boat's rank in the series, if the fleet finishes in these places. Level boats share a rank.
pub spec fn rank(regatta: Regatta, boat: Int, places: [Int]) -> Int {
  1 + range_list(0, places.size)
    .count(rival => beats(regatta, rival, entry(places, rival), boat, entry(places, boat)))
}

pub proof fn discards_are_fair(marks: [Mark], discards: Int) {
  require discards >= 0
  decreases discards

  spec kept = after_discards(marks, discards)

  // A score that has to count is never discarded.
  claim protected_scores(kept) == protected_scores(marks)

  // A boat gets every discard that she can use, and no more.
  claim marks.size - kept.size == min(discards, marks.count(mark => mark.is_discardable))

  // No score is made up or counted twice.
  claim every mark in kept { kept.count_of(mark) <= marks.count_of(mark) }

  // No score is discarded while a worse one that could be is kept.
  claim every mark in marks {
    if kept.count_of(mark) < marks.count_of(mark) { is_worst_discardable(mark, kept) }
  }

  some_discardable_is_worst(marks)
  if discards > 0 and marks.find_where(mark => is_worst_discardable(mark, marks)) is some(worst) {
    discards_are_fair(marks.without(worst), discards - 1)
    prove every mark in kept { marks.has(mark) }
  }
}

// No tiebreak puts a boat behind one with more points, or level with her.
pub proof fn fewer_points_rank_higher(regatta: Regatta, places: [Int], boat: Int, rival: Int) {
  require places.size == regatta.boats.size, 0 <= boat < places.size, 0 <= rival < places.size

  spec own = series(regatta.rules, regatta.boats[boat], places[boat])
  spec other = series(regatta.rules, regatta.boats[rival], places[rival])
  claim if own.counted.sum() < other.counted.sum() {
    rank(regatta, boat, places) < rank(regatta, rival, places)
  } by {
    count_differs_at(
      range_list(0, places.size),
      boat,
      each => beats(regatta, each, entry(places, each), boat, entry(places, boat)),
      each => each == boat or beats(regatta, each, entry(places, each), boat, entry(places, boat)),
    )
  }
}
