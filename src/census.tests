// Counts the model's finishing orders without listing them, since ten boats have 3,628,800.
// It gives out the places one rival at a time, and merges the orders that have used the same ones.
// Unlike the code, it has no cutoffs, and doesn't suppose that a later place is a worse one.
import ./conditions { Condition, Gap }
import ./model { Sheet }
import ./regatta { Regatta, Rules }

// How many orders give gold, silver, bronze and no medal.
pub type Counts = [Int; 4]

// `sheets[boat][place]` has the boat's scores if she finishes in that place. An open boat has one
// for each place left, and a given boat for her own, which is 0 if she takes none.
pub type Census { rules: Rules, sheets: List<Map<Int, Sheet>> }

pub fn Census.new(regatta: Regatta) -> Census {
  sheets = regatta.boats.map(boat => {
    places: List<Int> = if boat.given is some(given) {
      [given.place else 0]
    } else {
      model.places_left(regatta)
    }

    Map.of(places, place => (place, model.score_sheet(regatta.rules, boat, place)))
  })

  Census { rules: regatta.rules, sheets }
}

pub fn Census.count(self, boat: Int) -> Counts {
  @count_meeting(boat, Condition { worst_place: @sheets.size, gaps: [] })
}

// Counts only the orders in which the boat meets the condition.
pub fn Census.count_meeting(self, boat: Int, condition: Condition) -> Counts {
  var counts = [0; 4]
  for place, _ in @sheets[boat] {
    if place > condition.worst_place { continue }
    for ahead, count in @count_at(boat, place, condition.gaps) { counts[ahead] += count }
  }

  counts
}

// A set of places has a bit for each, so any number of boats can go without one.
fn bit_for(place: Int) -> Int { (1 << place) >> 1 }

fn Census.count_at(self, boat: Int, place: Int, gaps: [Gap]) -> Counts {
  size = @sheets.size

  // `ways[set]` counts the ways that the boats so far fill that set of places.
  var ways = List.filled(1 << size, [0; 4]), sets: List<Int> = [bit_for(place)]
  ways[sets[0]][0] = 1
  for rival in 0..size {
    if rival == boat { continue }

    var next_ways = List.filled(1 << size, [0; 4]), next_sets = List<Int>()
    for rival_place, sheet in @sheets[rival] {
      if gaps.any(gap => gap.rival == rival and rival_place < place + gap.lead) { continue }

      beats = Int(model.is_ahead(@rules, sheet, @sheets[boat][place]))
      for set in sets {
        if (set & bit_for(rival_place)) != 0 { continue }
        next = set | bit_for(rival_place)
        if next_ways[next] == [0; 4] { next_sets.push(next) }
        for ahead in 0..4 { next_ways[next][min(ahead + beats, 3)] += ways[set][ahead] }
      }
    }

    ways = next_ways
    sets = next_sets
  }

  if sets is [full] { ways[full] } else { [0; 4] }
}

type Lead = Int where -5 <= it <= 5

test "the census agrees with listing every order" (
  seed: u64,
  size: model.FleetSize,
  leads: [Lead?; 3],
) {
  regatta = each(model.regatta_from(seed, size), model.what_if_from(seed, size))
  census = Census(regatta)
  outcomes = model.all_outcomes(regatta)
  for boat in 0..size {
    var gaps = List<Gap>()
    for rival, drawn in leads.first_items(size) {
      if rival != boat and drawn is some(lead) { gaps.push(Gap { rival, lead }) }
    }

    for worst_place in 1..=size {
      condition = Condition { worst_place, gaps }
      met = outcomes.filter(outcome => outcome.meets(boat, condition))
      expect census.count_meeting(boat, condition)
        == [1, 2, 3, 4].map(rank => met.count(outcome => min(outcome.ranks[boat], 4) == rank))
    }
  }
}
