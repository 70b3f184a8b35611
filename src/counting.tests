import ./model
import ./regatta { Regatta }
import ./results_file
import ./what_if

fn Tally.counts(self) -> List<Integer> { [@gold, @silver, @bronze, @no_medal] }

fn counted_one_by_one(outcomes: [model.Outcome], boat: Int) -> List<Integer> {
  [1, 2, 3, 4].map(
    rank => Integer.from_int(outcomes.count(outcome => min(outcome.ranks[boat], 4) == rank))
  )
}

test "the bulk counts match scoring every order" (seed: u64, size: model.FleetSize) {
  regatta = model.regatta_from(seed, size)
  finale = Finale(regatta)
  outcomes = model.all_outcomes(regatta)
  for boat in 0..size {
    expect tally_boat(finale, boat).counts() == counted_one_by_one(outcomes, boat)
    for place in 1..=size {
      there = outcomes.filter(outcome => outcome.places[boat] == place)
      expect tally_at_slot(finale, boat, place).counts() == counted_one_by_one(there, boat)
    }
  }
}

test "one of 40 level boats takes each medal in 39! orders" {
  boats = List.filled_by(40, number => "B{number}:").join("\n")
  one_place = Integer.parse_decimal("20397882081197443358640281739902897356800000000")
    else panic("that's a number")
  tally = tally_boat(Finale(results_file.parse("discards 0\n{boats}")), 7)
  expect tally.counts() == [one_place, one_place, one_place, one_place.mul_int(37)]
}

test "the bulk counts match scoring every order that agrees with the given results" (
  seed: u64,
  size: model.FleetSize,
) {
  regatta = model.what_if_from(seed, size)
  finale = Finale(regatta)
  outcomes = model.all_outcomes(regatta)
  for boat, listed in finale.fleet {
    expect tally_boat(finale, boat).counts() == counted_one_by_one(outcomes, listed)
  }
}

fn tallies_by_boat(regatta: Regatta) -> Map<Int, Tally> {
  finale = Finale(regatta)
  Map.of_pairs(
    List.filled_by(finale.fleet.size, boat => (finale.fleet[boat], tally_boat(finale, boat)))
  )
}

// The next test compares only bulk counts, so its fleets can be too large for the model.
type BulkFleetSize = Int where 1 <= it <= 24

test "giving an open boat each place left adds up to the counts with her open" (
  seed: u64,
  size: BulkFleetSize,
) {
  regatta = model.what_if_from(seed, size)
  open = regatta.boats.first_where(boat => boat.given is none) else return
  parts = model.places_left(regatta)
    .map(place => tallies_by_boat(what_if.suppose(regatta, ["{open.name}:{place}"])))
  for boat, whole in tallies_by_boat(regatta) {
    var sum = Tally.all_gold(0)
    for tallies in parts {
      sum = sum.plus(tallies.get(boat) else panic("every boat has a tally"))
    }

    expect sum.counts() == whole.counts()
  }
}
