// The last race, reduced to who ends the series ahead of whom from which places.
// Boats are indexes into the regatta's list, and places count from 1.
part proofs/finale

import ./orders { all_orders, entry }
import ./racing_rules
import ./regatta { Regatta }
import ./scoring { Standing }

// A boat has this medal or a better one if fewer than `rank` boats end the series ahead of her.
pub table Medal | rank: Int {
  gold          | 1
  silver        | 2
  bronze        | 3
}

// `levels[boat][place - 1]` stands for the boat's final standing if she finishes in that place.
// A lower level is ahead, and finishing later never improves it.
pub type Finale { levels: List<List<Int>> }
  where levels.all(row => row.size == levels.size and row.is_sorted())

pub fn Finale.new(regatta: Regatta) -> Finale {
  claim result.follows_rules(regatta)

  size = regatta.boats.size
  standings = List.filled_by(
    size * size,
    cell => scoring.standing(regatta.rules, regatta.boats[cell / size], cell % size + 1),
  )
  cells = levels_of(standings)
  finale = Finale {
    levels: List.filled_by(size, boat => List.filled_by(size, at => cells[boat * size + at])),
  }

  proof table_follows_rules(finale, regatta, standings, cells)
  finale
}

// True if the table ranks every boat in every finishing order just as the event's rules do.
pub spec fn Finale.follows_rules(self, regatta: Regatta) -> Bool {
  @size() == regatta.boats.size and every places in all_orders(@size()) {
    every boat in 0..@size() {
      @rank(boat, places) == racing_rules.rank(regatta, boat, places)
    }
  }
}

// Returns a number for each standing, which compares as that standing does.
fn levels_of(standings: [Standing]) -> List<Int> {
  claim are_levels(result, standings)

  var best_first = List.filled_by(standings.size, cell => cell)
  spec cells = best_first
  best_first.sort_with((a, b) => standings[a] < standings[b])
  proof permutation_distinct(best_first, cells, cell => cell)
  prove best_first.all_distinct(cell => cell)
  prove every cell in best_first { 0 <= cell < standings.size }
  prove every j in 0..best_first.size {
    every i in 0..j { not (standings[best_first[j]] < standings[best_first[i]]) }
  }

  var levels = List.filled(standings.size, 0), level = 0
  for at, cell in best_first {
    invariant levels.size == standings.size
    invariant if at > 0 { level == levels[best_first[at - 1]] and level < at } else { level == 0 }
    invariant every i in 0..at { levels[best_first[i]] <= level }
    invariant every i in 0..at {
      every j in 0..at {
        (levels[best_first[i]] < levels[best_first[j]])
          == (standings[best_first[i]] < standings[best_first[j]])
      }
    }

    if at > 0 and standings[best_first[at - 1]] < standings[cell] { level = at }
    levels[cell] = level
  }

  levels
}

spec fn are_levels(levels: [Int], standings: [Standing]) -> Bool {
  levels.size == standings.size and every a in 0..levels.size {
    every b in 0..levels.size { (levels[a] < levels[b]) == (standings[a] < standings[b]) }
  }
}

pub fn Finale.size(self) -> Size { @levels.size }

// True if `rival`, finishing in `rival_place`, ends the series ahead of `boat` finishing in
// `place`.
pub spec fn Finale.beats(self, rival: Int, rival_place: Int, boat: Int, place: Int) -> Bool {
  rival != boat and @level(rival, rival_place) < @level(boat, place)
}

// The boat's rank in the series, if the fleet finishes in these places.
pub spec fn Finale.rank(self, boat: Int, places: [Int]) -> Int {
  1 + range_list(0, places.size)
    .count(rival => @beats(rival, entry(places, rival), boat, entry(places, boat)))
}

// True if some finishing order gives the boat this medal or a better one.
pub spec fn Finale.can_win(self, boat: Int, medal: Medal) -> Bool {
  any places in all_orders(@size()) { @rank(boat, places) <= medal.rank }
}

spec fn Finale.level(self, boat: Int, place: Int) -> Int {
  if 0 <= boat < @levels.size and 1 <= place <= @levels[boat].size {
    @levels[boat][place - 1]
  } else {
    0
  }
}

// A rival's *cutoff* is the last place from which she beats `boat` finishing in `place`,
// or 0 if there's none.
pub spec fn Finale.are_cutoffs(self, cutoffs: [Int], boat: Int, place: Int) -> Bool {
  cutoffs.size == @size() and every rival, cutoff in cutoffs {
    0 <= cutoff <= @size() and every rival_place in 1..=@size() {
      @beats(rival, rival_place, boat, place) == (rival_place <= cutoff)
    }
  }
}

pub fn Finale.cutoffs(self, boat: Int, place: Int) -> List<Int> {
  require 0 <= boat < @size(), 1 <= place <= @size()

  claim @are_cutoffs(result, boat, place)

  own = @levels[boat][place - 1]
  List.filled_by(@size(), rival => if rival == boat {
    0
  } else {
    @levels[rival].partition_point(level => level < own)
  })
}
