part of scoring

proof fn marks_split_alike(scores: [Weighted]) {
  decreases scores.size

  claim racing_rules.protected_scores(as_marks(scores))
    == scores.filter(score => not score.is_discardable).map(score => score.hundredths)
  claim racing_rules.discardable_scores(as_marks(scores))
    == scores.filter(score => score.is_discardable).map(score => score.hundredths)

  if scores.last() is some(last) {
    earlier = scores[..scores.size - 1]
    marks_split_alike(earlier)
    prove scores == earlier + [last]
    prove as_marks(scores)
      == as_marks(earlier)
        + [Mark { hundredths: last.hundredths, is_discardable: last.is_discardable }]
  }
}
