// What a sailor can be told to do in the finale, and the check that it guarantees her a medal.
import ./finale { Finale, Medal }

// Finish at least `lead` places ahead of the rival. A lead of -2 allows up to two places behind.
pub data Gap { rival: Int, lead: Int }

// Finish in `worst_place` or better, and keep every gap.
pub data Condition { worst_place: Int, gaps: List<Gap> }

pub spec fn Condition.is_met(self, boat: Int, places: [Int]) -> Bool {
  own = places.get(boat) else 0
  own <= @worst_place and every gap in @gaps { (places.get(gap.rival) else 0) - own >= gap.lead }
}

// True if every order that meets the condition gives the boat this medal or a better one.
pub fn Condition.guarantees(self, finale: Finale, boat: Int, medal: Medal) -> Bool {
  require 0 <= boat < finale.size(), 0 <= @worst_place <= finale.size()

  for done in 0..@worst_place {
    place = done + 1
    if not is_safe(hold_off(finale.cutoffs(boat, place), place, @gaps), place, medal) {
      return false
    }
  }

  true
}

// Clears the cutoff of each rival whom a gap keeps behind it.
pub fn hold_off(cutoffs: [Int], place: Int, gaps: [Gap]) -> List<Int> {
  var left = copy cutoffs
  for gap in gaps {
    if place + gap.lead > cutoffs[gap.rival] { left[gap.rival] = 0 }
  }

  left
}

// True if too few rivals can make their cutoffs at once to take the medal from a boat in `place`.
//
// Draw a line after any place. The rivals who beat her are at most one for each other place before
// the line, and those whose cutoffs are beyond it. For some line that bound is exact.
pub fn is_safe(cutoffs: [Int], place: Int, medal: Medal) -> Bool {
  for line in 0..=medal.rank {
    before_line = if place <= line { line - 1 } else { line }
    if before_line + cutoffs.count(cutoff => cutoff > line) < medal.rank { return true }
  }

  false
}

// True if the fleet has room for every gap while the boat is in her worst place.
pub fn Condition.is_possible(self, fleet_size: Int) -> Bool {
  var taken = 0
  for gap in @gaps.sorted_by(each => each.lead) {
    taken = max(taken + 1, @worst_place + gap.lead)
    if taken == @worst_place { taken += 1 }
  }

  taken <= fleet_size
}
