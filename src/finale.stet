// The last race, reduced to who ends the series ahead of whom from which slots.
// The open boats are numbered first, from 0, and then the given ones. A *rival* is an open boat,
// and an order lists each open boat's slot.
part proofs/finale

import ./counted_orders { given_boats, open_boats, whole_order }
import ./orders { all_orders, entry }
import ./places_left { PlacesLeft }
import ./racing_rules
import ./regatta { Regatta }
import ./scoring { Standing }

// A boat has this medal or a better one if fewer than `rank` boats end the series ahead of her.
pub table Medal | rank: Int {
  gold          | 1
  silver        | 2
  bronze        | 3
}

// A rank among just the open boats. One below 1 can't be had.
pub type OpenRank = Int where it <= 3

// This is every given boat's slot.
pub const no_slot = 0

// `levels[boat][slot - 1]` stands for an open boat's final standing if she finishes in that slot.
// A lower level is ahead, and finishing later never improves it.
pub type Finale {
  pub readonly fleet: List<Int>,  // each boat's index in the regatta's list
  pub readonly left: PlacesLeft,
  levels: List<List<Int>>,
  given_levels: List<Int>,
}
  where levels.all(row => row.size == levels.size and row.is_sorted()),
    left.places.size == levels.size and fleet.size == levels.size + given_levels.size

pub fn Finale.new(regatta: Regatta) -> Finale {
  claim result.follows_rules(regatta)

  listed = List.filled_by(regatta.boats.size, boat => boat)
  open = listed.filter(boat => regatta.boats[boat].given is none)
  given = listed.filter(boat => regatta.boats[boat].given is not none)
  left = PlacesLeft(regatta)
  open_count = open.size

  // All the standings go in one list of *cells*, so that one sort ranks them. Each open boat has a
  // row, with a cell for each slot, so `cell / open_count` is the boat and the remainder is her
  // slot less one. After those rows, each given boat has one cell.
  open_cells = open_count * open_count
  standings = List.filled_by(open_cells + given.size, cell => if cell < open_cells {
    scoring.standing(
      regatta.rules,
      regatta.boats[open[cell / open_count]],
      left.place_of(cell % open_count + 1),
    )
  } else {
    scoring.given_standing(regatta.rules, regatta.boats[given[cell - open_cells]])
  })

  cells = levels_of(standings)
  finale = Finale {
    fleet: open + given,
    left,
    levels: List.filled_by(
      open_count,
      boat => List.filled_by(open_count, at => cells[boat * open_count + at]),
    ),
    given_levels: cells[open_cells..],
  }

  proof table_follows_rules(finale, regatta, standings, cells)
  finale
}

// True if the table ranks every boat in every counted order just as the event's rules do.
pub spec fn Finale.follows_rules(self, regatta: Regatta) -> Bool {
  @has_lineup_of(regatta) and every slots in all_orders(@open_count()) {
    every boat in 0..@fleet.size {
      @rank(boat, slots)
        == racing_rules.rank(regatta, entry(@fleet, boat), whole_order(regatta, slots))
    }
  }
}

pub spec fn Finale.has_lineup_of(self, regatta: Regatta) -> Bool {
  @fleet == open_boats(regatta) + given_boats(regatta)
    and @open_count() == open_boats(regatta).size
    and @left.places == counted_orders.places_left(regatta)
}

// Returns a number for each standing, which compares as that standing does.
fn levels_of(standings: [Standing]) -> List<Int> {
  claim are_levels(result, standings)

  var best_first = List.filled_by(standings.size, cell => cell)
  spec cells = best_first
  best_first.sort_with((a, b) => standings[a] < standings[b])
  proof permutation_distinct(best_first, cells, cell => cell)
  prove best_first.all_distinct(cell => cell)
  prove every cell in best_first { 0 <= cell < standings.size }
  prove every j in 0..best_first.size {
    every i in 0..j { not (standings[best_first[j]] < standings[best_first[i]]) }
  }

  var levels = List.filled(standings.size, 0), level = 0
  for at, cell in best_first {
    invariant levels.size == standings.size
    invariant if at > 0 { level == levels[best_first[at - 1]] and level < at } else { level == 0 }
    invariant every i in 0..at { levels[best_first[i]] <= level }
    invariant every i in 0..at {
      every j in 0..at {
        (levels[best_first[i]] < levels[best_first[j]])
          == (standings[best_first[i]] < standings[best_first[j]])
      }
    }

    if at > 0 and standings[best_first[at - 1]] < standings[cell] { level = at }
    levels[cell] = level
  }

  levels
}

spec fn are_levels(levels: [Int], standings: [Standing]) -> Bool {
  levels.size == standings.size and every a in 0..levels.size {
    every b in 0..levels.size { (levels[a] < levels[b]) == (standings[a] < standings[b]) }
  }
}

// There are this many open boats, and as many slots.
pub fn Finale.open_count(self) -> Size { @levels.size }

pub fn Finale.is_given(self, boat: Int) -> Bool { @open_count() <= boat < @fleet.size }

// True if `rival`, finishing in `rival_slot`, ends the series ahead of `boat` finishing in
// `slot`.
pub spec fn Finale.beats(self, rival: Int, rival_slot: Int, boat: Int, slot: Int) -> Bool {
  rival != boat and @level(rival, rival_slot) < @level(boat, slot)
}

// The boat's rank in the series, if the open boats finish in these slots.
pub spec fn Finale.rank(self, boat: Int, slots: [Int]) -> Int {
  1
    + @given_beating(boat, entry(slots, boat))
    + range_list(0, slots.size)
      .count(rival => @beats(rival, entry(slots, rival), boat, entry(slots, boat)))
}

pub spec fn Finale.given_beating(self, boat: Int, slot: Int) -> Int {
  @given_levels.count(level => level < @level(boat, slot))
}

// True if some finishing order gives the boat this medal or a better one.
pub spec fn Finale.can_win(self, boat: Int, medal: Medal) -> Bool {
  any slots in all_orders(@open_count()) { @rank(boat, slots) <= medal.rank }
}

spec fn Finale.level(self, boat: Int, slot: Int) -> Int {
  if 0 <= boat < @levels.size and 1 <= slot <= @levels[boat].size {
    @levels[boat][slot - 1]
  } else {
    entry(@given_levels, boat - @levels.size)
  }
}

fn Finale.own_level(self, boat: Int, slot: Int) -> Int {
  claim result == @level(boat, slot)

  if @is_given(boat) { @given_levels[boat - @open_count()] } else { @levels[boat][slot - 1] }
}

// Returns how many given boats end the series ahead of `boat` finishing in `slot`.
pub fn Finale.given_ahead(self, boat: Int, slot: Int) -> Size {
  claim result == @given_beating(boat, slot)

  own = @own_level(boat, slot)
  @given_levels.count(level => level < own)
}

pub fn Finale.rank_needed(self, boat: Int, slot: Int, medal: Medal) -> OpenRank {
  medal.rank - @given_ahead(boat, slot)
}

// A rival's *cutoff* is the last slot from which she beats `boat` finishing in `slot`,
// or 0 if there's none.
pub spec fn Finale.are_cutoffs(self, cutoffs: [Int], boat: Int, slot: Int) -> Bool {
  cutoffs.size == @open_count() and every rival, cutoff in cutoffs {
    0 <= cutoff <= @open_count() and every rival_slot in 1..=@open_count() {
      @beats(rival, rival_slot, boat, slot) == (rival_slot <= cutoff)
    }
  }
}

pub fn Finale.cutoffs(self, boat: Int, slot: Int) -> List<Int> {
  claim @are_cutoffs(result, boat, slot)

  own = @own_level(boat, slot)
  List.filled_by(@open_count(), rival => if rival == boat {
    0
  } else {
    @levels[rival].partition_point(level => level < own)
  })
}
