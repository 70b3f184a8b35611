// Counts the model's finishing orders without listing them, since ten boats have 3,628,800.
// It gives out the places one rival at a time, and merges the orders that have used the same ones.
// Unlike the code, it has no cutoffs, and doesn't suppose that a later place is a worse one.
import ./conditions { Condition, Gap }
import ./model { Sheet }
import ./regatta { Regatta, Rules }

// How many orders give gold, silver, bronze and no medal.
pub type Counts = [Int; 4]

// `sheets[boat][place - 1]` has the boat's scores if she finishes in that place.
pub type Census { rules: Rules, sheets: List<List<Sheet>> }

pub fn Census.new(regatta: Regatta) -> Census {
  sheets = regatta.boats.map(
    boat => List.filled_by(regatta.boats.size, at => model.score_sheet(regatta.rules, boat, at + 1))
  )
  Census { rules: regatta.rules, sheets }
}

pub fn Census.count(self, boat: Int) -> Counts {
  @count_meeting(boat, Condition { worst_place: @sheets.size, gaps: [] })
}

// Counts only the orders in which the boat meets the condition.
pub fn Census.count_meeting(self, boat: Int, condition: Condition) -> Counts {
  var counts = [0; 4]
  for place in 1..=condition.worst_place {
    for ahead, count in @count_at(boat, place, condition.gaps) { counts[ahead] += count }
  }

  counts
}

fn Census.count_at(self, boat: Int, place: Int, gaps: [Gap]) -> Counts {
  size = @sheets.size

  // A set of places has a bit for each. `ways[set]` counts the ways that the boats so far fill it.
  var ways = List.filled(1 << size, [0; 4]), sets: List<Int> = [1 << (place - 1)]
  ways[sets[0]][0] = 1
  for rival in 0..size {
    if rival == boat { continue }

    var larger_sets = List<Int>()
    for at, sheet in @sheets[rival] {
      if gaps.any(gap => gap.rival == rival and at + 1 < place + gap.lead) { continue }

      beats = Int(model.is_ahead(@rules, sheet, @sheets[boat][place - 1]))
      for set in sets {
        larger = set | (1 << at)
        if larger == set { continue }
        if ways[larger] == [0; 4] { larger_sets.push(larger) }
        for ahead in 0..4 { ways[larger][min(ahead + beats, 3)] += ways[set][ahead] }
      }
    }

    sets = larger_sets
  }

  ways[ways.size - 1]
}

type Lead = Int where -5 <= it <= 5

test "the census agrees with listing every order" (
  seed: u64,
  size: model.FleetSize,
  leads: [Lead?; 3],
) {
  regatta = model.regatta_from(seed, size)
  census = Census(regatta)
  outcomes = model.all_outcomes(regatta)
  for boat in 0..size {
    var gaps = List<Gap>()
    for rival, drawn in leads.first_items(size) {
      if rival != boat and drawn is some(lead) { gaps.push(Gap { rival, lead }) }
    }

    for worst_place in 1..=size {
      condition = Condition { worst_place, gaps }
      met = outcomes.filter(outcome => outcome.meets(boat, condition))
      expect census.count_meeting(boat, condition)
        == [1, 2, 3, 4].map(rank => met.count(outcome => min(outcome.ranks[boat], 4) == rank))
    }
  }
}
