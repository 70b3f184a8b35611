part of racing_rules

proof fn some_discardable_is_worst(marks: [Mark]) {
  decreases marks.size
  claim marks.any(mark => mark.is_discardable)
    == marks.any(mark => is_worst_discardable(mark, marks))

  if marks.size > 0 { some_discardable_is_worst(marks[..marks.size - 1]) }
}

// Sorting the scores that may be discarded and cutting off the end strikes out the same ones.
pub proof fn discards_come_off_the_end(marks: [Mark], discards: Int, sorted: [Int]) {
  require discards >= 0, is_permutation(sorted, discardable_scores(marks)), is_ascending(sorted)
  decreases discards

  claim is_permutation(
    protected_scores(marks) + sorted[..max(sorted.size - discards, 0)],
    counted(marks, discards),
  )

  if discards > 0 and sorted.size > 0 {
    last = sorted[sorted.size - 1]
    prove every mark in marks { not mark.is_discardable or mark.hundredths <= last }
    prove any mark in marks { is_worst_discardable(mark, marks) }
    worst = marks.find_where(mark => is_worst_discardable(mark, marks)) else 0
    prove marks[worst].hundredths == last
    prove protected_scores(marks.without(worst)) == protected_scores(marks)
    discards_come_off_the_end(marks.without(worst), discards - 1, sorted[..sorted.size - 1])
  } else {
    prove after_discards(marks, discards) == marks
    split =
      marks.filter(mark => not mark.is_discardable) + marks.filter(mark => mark.is_discardable)
    permutation_partition(marks, mark => not mark.is_discardable, mark => mark.is_discardable)
    permutation_map(split, marks, mark => mark.hundredths)
    prove protected_scores(marks) + discardable_scores(marks) == scores_of(split)
  }
}
