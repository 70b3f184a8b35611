import ./model
import ./results_file

type Lead = Int where -5 <= it <= 5

test "three rivals who each have to win take only one medal between them" {
  expect is_safe([0, 1, 1, 1], 4, 2)
  expect not is_safe([0, 1, 1, 1], 4, 1)
  expect not is_safe([0, 1, 2, 3], 4, 3)
}

test "a gap guarantees gold, and one more place doesn't" {
  finale = Finale(results_file.parse("discards 0\nweights 1 2\nA: 1\nB: 6\nC: 20\nD: 21\nE: 22"))
  expect Condition { worst_place: 5, gaps: [Gap { rival: 1, lead: -2 }] }.guarantees(
    finale,
    0,
    :gold,
  )
  expect not Condition { worst_place: 5, gaps: [Gap { rival: 1, lead: -3 }] }.guarantees(
    finale,
    0,
    :gold,
  )
}

test "any condition is judged as the model would" (
  seed: u64,
  worst_place: model.FleetSize,
  leads: [Lead; 2],
  medal: Medal,
) {
  regatta = model.regatta_from(seed, 6)
  condition = Condition {
    worst_place,
    gaps: [Gap { rival: 1, lead: leads[0] }, Gap { rival: 2, lead: leads[1] }],
  }

  met = model.all_outcomes(regatta).filter(outcome => outcome.meets(0, condition))

  // No result is given, so each slot is that place.
  gaps = condition.gaps.map(gap => SlotGap { rival: gap.rival, lead: gap.lead })
  expect SlotCondition { slot: worst_place, gaps }.fits(6)
    == met.any(outcome => outcome.places[0] == worst_place)
  if condition.guarantees(Finale(regatta), 0, medal) {
    expect met.all(outcome => outcome.ranks[0] <= medal.rank)
  }
}
