import ./model
import ./results_file

fn Tally.counts(self) -> List<Integer> { [@gold, @silver, @bronze, @no_medal] }

fn counted_one_by_one(outcomes: [model.Outcome], boat: Int) -> List<Integer> {
  [1, 2, 3, 4].map(
    rank => Integer.from_int(outcomes.count(outcome => min(outcome.ranks[boat], 4) == rank))
  )
}

test "the bulk counts match scoring every order" (seed: u64, size: model.FleetSize) {
  regatta = model.regatta_from(seed, size)
  finale = Finale(regatta)
  outcomes = model.all_outcomes(regatta)
  for boat in 0..size {
    expect tally_boat(finale, boat).counts() == counted_one_by_one(outcomes, boat)
    for place in 1..=size {
      there = outcomes.filter(outcome => outcome.places[boat] == place)
      expect tally_at_slot(finale, boat, place).counts() == counted_one_by_one(there, boat)
    }
  }
}

test "one of 40 level boats takes each medal in 39! orders" {
  boats = List.filled_by(40, number => "B{number}:").join("\n")
  one_place = Integer.parse_decimal("20397882081197443358640281739902897356800000000")
    else panic("that's a number")
  tally = tally_boat(Finale(results_file.parse("discards 0\n{boats}")), 7)
  expect tally.counts() == [one_place, one_place, one_place, one_place.mul_int(37)]
}
