import ./census { Census, Counts }
import ./model
import ./regatta { Regatta }
import ./results_file
import ./what_if

test "a leader can finish well or stay close to her rival" {
  finale = Finale(results_file.parse("discards 0\nweights 1 2\nA: 1\nB: 6\nC: 20\nD: 21\nE: 22"))
  expect find(finale, 0, :gold) == [
    Condition { worst_place: 3, gaps: [] },
    Condition { worst_place: 5, gaps: [Gap { rival: 1, lead: -2 }] },
  ]
  expect find(finale, 1, :gold) == [Condition { worst_place: 5, gaps: [Gap { rival: 0, lead: 3 }] }]
  expect find(finale, 1, :silver) == [Condition { worst_place: 5, gaps: [] }]
  expect find(finale, 2, :silver).is_empty()
}

test "an outsider is told of every rival, if even winning isn't enough" {
  finale = Finale(results_file.parse("discards 0\nA: 1\nB: 1\nC: 1\nD: 1\nE: 2.5\nF: 20"))
  expect find(finale, 4, :gold).map(condition => condition.gaps.map(gap => gap.lead))
    == [[2, 2, 2, 2]]
}

test "a sailor who needn't win is told of three rivals, but not of four" {
  three = Finale(results_file.parse("discards 0\nA: 1\nB: 1\nC: 1\nD: 1\nE: 20\nF: 20"))
  four = Finale(results_file.parse("discards 0\nA: 1\nB: 1\nC: 1\nD: 1\nE: 1\nF: 20"))
  expect find(three, 0, :gold).map(condition => condition.gaps.size) == [0, 3]
  expect find(four, 0, :gold) == [Condition { worst_place: 1, gaps: [] }]
}

test "two weak rivals are named, where the one strong rival can't be held off" {
  finale = Finale(results_file.parse("discards 0\nA: 1\nB: 10\nC: 10\nD: 11.5"))
  expect find(finale, 3, :silver).map(condition => condition.gaps.map(gap => gap.rival)) == [[1, 2]]
}

fn finale_with(results: Str, arguments: [Text]) -> Finale {
  Finale(what_if.suppose(results_file.parse(results), arguments))
}

// A in 4th loses to B in 1st, though no open boat is between them.
test "a gap counts the given boats that are between two open ones" {
  finale = finale_with("discards 0\nweights 1 2\nA: 1\nB: 6\nC: 20\nD: 21\nE: 22", ["D:2", "E:3"])
  expect find(finale, 0, :gold) == [
    Condition { worst_place: 1, gaps: [] },
    Condition { worst_place: 5, gaps: [Gap { rival: 1, lead: -2 }] },
  ]
}

// With 2nd taken, "3rd or better and within 1 place of B" is just one way to be ahead of her.
test "a gap that's only easier by a given place isn't another condition" {
  finale = finale_with("discards 0\nA: 1\nB: 1\nC: 20\nD: 21\nE: 22", ["E:2"])
  expect find(finale, 0, :gold) == [
    Condition { worst_place: 1, gaps: [] },
    Condition { worst_place: 5, gaps: [Gap { rival: 1, lead: 1 }] },
  ]
}

test "a given boat is held off by a place, and isn't named" {
  finale = finale_with("discards 0\nA: 1\nB: 20\nC: 20\nD: 20\nE: 2.5", ["E:2"])
  expect find(finale, 0, :gold) == [Condition { worst_place: 3, gaps: [] }]
}

// This doesn't call `asks_no_more`, or a slip there would change the code and its judge alike.
fn has_every_demand(condition: Condition, other: Condition) -> Bool {
  leads = Map.of(condition.gaps, gap => (gap.rival, gap.lead))
  condition.worst_place <= other.worst_place
    and other.gaps.all(gap => leads.get(gap.rival) is some(lead) and lead >= gap.lead)
}

// `count_meeting` tallies the orders in which a boat meets a condition, by the regatta's numbering.
fn expect_true_guarantees(regatta: Regatta, count_meeting: fn(Int, Condition) -> Counts) {
  finale = Finale(regatta)
  left = model.places_left(regatta)
  for boat, listed in finale.fleet[..finale.open_count()] {
    counts = count_meeting(listed, Condition { worst_place: regatta.boats.size, gaps: [] })
    for medal in Medal.all {
      found = find(finale, boat, medal).map(condition => condition.renumbered(finale.fleet))
      expect found.is_empty() == (counts[..medal.rank].sum() == 0)
      expect is_in_reach(finale, boat, medal) == not found.is_empty()
      for condition in found {
        met = count_meeting(listed, condition)
        expect met.sum() > 0 and met[medal.rank..].sum() == 0
        expect found.count(other => has_every_demand(condition, other)) == 1
        expect left.has(condition.worst_place)
        expect condition.gaps.all(gap => regatta.boats[gap.rival].given is none)
      }

      // From the next place left after the one that's enough by itself, the medal can be lost.
      enough = found.first_where(condition => condition.gaps.is_empty())?.worst_place else 0
      if left.first_where(place => place > enough) is some(next) {
        met = count_meeting(listed, Condition { worst_place: next, gaps: [] })
        expect met[medal.rank..].sum() > 0
      }
    }
  }
}

fn expect_true_by_census(regatta: Regatta) {
  orders = Census(regatta)
  expect_true_guarantees(regatta, (boat, condition) => orders.count_meeting(boat, condition))
}

test "the guarantees stand up to scoring every order" (seed: u64, size: model.FleetSize) {
  regatta = model.regatta_from(seed, size)
  outcomes = model.all_outcomes(regatta)
  expect_true_guarantees(regatta, (boat, condition) => {
    var counts = [0; 4]
    for outcome in outcomes {
      if outcome.meets(boat, condition) { counts[min(outcome.ranks[boat], 4) - 1] += 1 }
    }

    counts
  })
}

test "the guarantees stand up to every order of ten boats" (seed: u64) {
  expect_true_by_census(model.series_from(seed, 10))
}

// The census's work doubles with each boat.
type CensusFleetSize = Int where 1 <= it <= 10

test "the guarantees stand up to every order that agrees with the given results" (
  seed: u64,
  size: CensusFleetSize,
) {
  expect_true_by_census(model.what_if_from(seed, size))
}

type Cutoff = Int where 0 <= it <= 6

test "every rival who's enough alone is watched, and no group has one to spare" (
  cutoffs: [Cutoff; 6],
  slot: model.FleetSize,
  medal: Medal,
) {
  risk = Risk { slot, cutoffs, rank: medal.rank }
  groups = rivals_to_watch(risk)
  for group in groups {
    expect risk.is_safe_without(group)
    for spare in group {
      expect not risk.is_safe_without(group.filter(rival => rival != spare))
    }
  }

  if not risk.is_safe_without([]) {
    for rival in 0..6 { expect groups.has([rival]) == risk.is_safe_without([rival]) }
  }
}
