import ./model
import ./results_file

test "a lead of 5 points is worth two places of a double-points race" {
  finale = Finale(results_file.parse("discards 0\nweights 1 2\nA: 1\nB: 6\nC: 20\nD: 21\nE: 22"))
  expect finale.cutoffs(0, 3) == [0, 0, 0, 0, 0]
  expect finale.cutoffs(0, 5) == [0, 2, 0, 0, 0]
  expect finale.cutoffs(2, 1) == [5, 5, 0, 0, 0]
}

fn expect_model_ranks(regatta: Regatta) {
  finale = Finale(regatta)
  for outcome in model.all_outcomes(regatta) {
    slots = finale.fleet.map(listed => finale.left.slots_up_to(outcome.places[listed]))
    expect slots.size == regatta.boats.size
    for boat, listed in finale.fleet {
      slot = if finale.is_given(boat) { no_slot } else { slots[boat] }
      var rank = 1 + finale.given_ahead(boat, slot)
      for rival, cutoff in finale.cutoffs(boat, slot) {
        if slots[rival] <= cutoff { rank += 1 }
      }

      expect rank == outcome.ranks[listed]
    }
  }
}

test "the cutoffs give the model's ranks in every order" (seed: u64, size: model.FleetSize) {
  expect_model_ranks(model.regatta_from(seed, size))
  expect_model_ranks(model.series_from(seed, size))
  expect_model_ranks(model.what_if_from(seed, size))
}

test "boats that count different numbers of scores are ranked as the model would" {
  tiebreaks = each("best-scores finale", "best-scores latest-scores", "latest-scores best-scores")
  scores = ["0", "3", "DNE=0", "DNE=3"]
  series = scores.flat_map(first => scores.map(second => "{first} {second}"))
  for discards in 0..=2 {
    rules = "discards {discards}\ntiebreaks {tiebreaks}"
    for a in series {
      for b in series {
        expect_model_ranks(results_file.parse("{rules}\nA: {a}\nB: {b}"))
      }
    }
  }
}
