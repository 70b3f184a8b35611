part of scoring

proof fn marks_split_alike(scores: [Weighted]) {
  decreases scores.size

  claim racing_rules.protected_scores(as_marks(scores))
    == scores.filter(score => not score.is_discardable).map(score => score.hundredths)
  claim racing_rules.discardable_scores(as_marks(scores))
    == scores.filter(score => score.is_discardable).map(score => score.hundredths)

  if scores.size > 0 { marks_split_alike(scores[..scores.size - 1]) }
}

pub spec fn Standing.stands_for(self, rules: Rules, series: Series) -> Bool {
  @total == series.counted.sum() and @tiebreak_scores == keys(rules.tiebreaks, series)
}

spec fn keys(tiebreaks: [Tiebreak], series: Series) -> List<List<Int>> {
  tiebreaks.map(tiebreak => key(tiebreak, series))
}

spec fn key(tiebreak: Tiebreak, series: Series) -> List<Int> {
  match tiebreak {
    :finale => if series.place is some(taken) { [0, taken] } else { [1] }
    :best_scores => series.counted
    :latest_scores => series.scores.reversed()
  }
}

proof fn keys_break_ties(tiebreaks: [Tiebreak], a: Series, b: Series) {
  decreases tiebreaks.size

  claim (keys(tiebreaks, a) < keys(tiebreaks, b)) == racing_rules.wins_tie(tiebreaks, a, b)

  if tiebreaks.first() is some(first) {
    keys_break_ties(tiebreaks[1..], a, b)

    // A tiebreak favors the boat with the lower key.
    prove racing_rules.favors(first, a, b) == (key(first, a) < key(first, b))
  }
}
