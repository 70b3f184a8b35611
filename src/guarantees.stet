// Chooses the conditions that are worth telling a sailor.
part proofs/guarantees

import ./conditions { Condition, Gap, is_safe }
import ./finale { Finale, Medal, OpenRank }
import ./orders { all_orders, entry, is_order }
import ./places_left { PlacesLeft }

// Nobody can watch more boats than this. A sailor who needs the first slot is told of them all.
const max_rivals = 3

// A slot from which the boat can lose the medal, her rivals' cutoffs there, and the rank that she
// needs.
data Risk { slot: Int, cutoffs: List<Int>, rank: OpenRank }

fn Risk.new(finale: Finale, boat: Int, slot: Int, medal: Medal) -> Risk {
  Risk { slot, cutoffs: finale.cutoffs(boat, slot), rank: finale.rank_needed(boat, slot, medal) }
}

// Returns conditions that each guarantee this medal or a better one, in order of their worst place.
pub fn find(finale: Finale, boat: Int, medal: Medal) -> List<Condition> {
  require 0 <= boat < finale.open_count()

  // No finishing order takes the medal from a boat that meets one of these.
  claim every condition in result {
    every slots: List<Int> {
      if is_order(slots, finale.open_count())
          and condition.is_met(boat, finale.left.places_for(slots)) {
        finale.rank(boat, slots) <= medal.rank
      }
    }
  }

  // None of them asks for the impossible.
  claim every condition in result { condition.can_be_met_in(boat, finale.left) }

  // There are none exactly when the medal is out of reach.
  claim result.is_empty() == not finale.can_win(boat, medal)

  proof orders.lists_each_order_once(finale.open_count())
  found = propose(finale, boat, medal)
    .map(condition => without_needless_place(condition, finale, boat, medal))
  for condition in found { check_guarantee(condition, finale, boat, medal) }

  found
}

// The first slot is a boat's best chance, so no other has to be tried.
pub fn is_in_reach(finale: Finale, boat: Int, medal: Medal) -> Bool {
  require 0 <= boat < finale.open_count()

  claim result == finale.can_win(boat, medal)

  win = Risk(finale, boat, 1, medal)
  prove not finale.beats(boat, 1, boat, 1) and win.cutoffs[boat] == 0
  proof winning_is_her_best_chance(finale, boat, medal, win)
  proof orders.lists_each_order_once(finale.open_count())
  choices = conditions_up_to(win, [win], finale.left)
  condition = choices.first() else return false
  check_guarantee(condition, finale, boat, medal)
  true
}

fn check_guarantee(condition: Condition, finale: Finale, boat: Int, medal: Medal) {
  if not condition.guarantees(finale, boat, medal) {
    panic("a proposed condition isn't a guarantee")
  }
}

fn propose(finale: Finale, boat: Int, medal: Medal) -> List<Condition> {
  require 0 <= boat < finale.open_count()

  claim every condition in result { condition.can_be_met_in(boat, finale.left) }
  claim if finale.can_win(boat, medal) { not result.is_empty() }

  var found = List<Condition>(), risks = List<Risk>()
  for slot in 1..=finale.open_count() {
    here = Risk(finale, boat, slot, medal)
    if not is_safe(here.cutoffs, slot, here.rank) { risks.push(here) }

    prove not finale.beats(boat, 1, boat, slot) and here.cutoffs[boat] == 0
    proof winning_is_her_best_chance(finale, boat, medal, here)
    choices = conditions_up_to(here, risks, finale.left)
    if choices.is_empty() { break }

    found.retain(earlier => not choices.any(choice => asks_no_more(choice, earlier, finale.left)))
    found.extend(choices)
  }

  found
}

// Returns the conditions whose worst place is this slot's. `risks` are those of the slots so far.
fn conditions_up_to(here: Risk, risks: [Risk], left: PlacesLeft) -> List<Condition> {
  require 1 <= here.slot <= here.cutoffs.size, left.size() == here.cutoffs.size

  claim every boat, cutoff in here.cutoffs {
    every condition in result {
      if cutoff == 0 { condition.can_be_met_in(boat, left) }
    }
  }

  claim if here.is_hopeful_win() and risks.all(risk => risk == here) { not result.is_empty() }

  rivals_to_watch(here)
    .map(rivals => holding_off(here, risks, rivals, left))
    .filter(condition => condition.is_possible_in(left))
}

// Returns groups of rivals, such that holding off any one group makes this slot safe. These are
// all the single rivals who are enough, and one group of the easiest.
fn rivals_to_watch(risk: Risk) -> List<List<Int>> {
  claim every group in result { risk.are_different_threats(group) }
  claim if risk.is_hopeful_win() {
    any group in result { risk.can_hold_off(group) }
  }

  // Each trial looks at the whole fleet, so their number mustn't grow with it.
  claim is_safe.calls.size <= 1 + max(risk.rank, 0)

  if risk.rank < 1 { return [] }  // The given boats alone take the medal.
  if risk.is_safe_without([]) { return [[]] }

  // If any `risk.rank` rivals can beat her at once, the hardest can, so one of those has to be
  // held off.
  hardest_first = risk.threats_hardest_first()
  var choices = List<List<Int>>()
  for rival in hardest_first.first_items(risk.rank) {
    if risk.is_safe_without([rival]) { choices.push([rival]) }
  }

  group = easiest_group(risk, hardest_first)
  if group.size <= max_rivals or risk.slot == 1 { choices.push_unique(group) }
  choices
}

fn Risk.threats_hardest_first(self) -> List<Int> {
  claim @are_hardest_first(result)

  threats = List.filled_by(@cutoffs.size, rival => rival).filter(rival => @is_threat(rival))
  threats.sorted_by(rival => -@cutoffs[rival])
}

// Lets go as many of the hardest as may beat her, which leaves the most room for the rest.
fn easiest_group(risk: Risk, hardest_first: [Int]) -> List<Int> {
  require risk.rank >= 1
  proved require risk.are_hardest_first(hardest_first)

  claim risk.are_different_threats(result)
  claim if risk.is_hopeful_win() { risk.can_hold_off(result) }

  group = hardest_first[min(risk.rank - 1, hardest_first.size)..]
  prove if risk.is_hopeful_win() { risk.can_hold_off(group) } by {
    the_easiest_can_be_held_off(risk, hardest_first, group)
  }

  group
}

// A rival who needs the first slot is no threat when the boat herself has it.
fn Risk.is_threat(self, rival: Int) -> Bool {
  @cutoffs[rival] > if @slot == 1 { 1 } else { 0 }
}

// Returns the least gap that holds the rival off. Boats can't share a place, so a lead of 0 is 1.
fn Risk.gap(self, rival: Int, left: PlacesLeft) -> Gap {
  lead = left.place_of(@cutoffs[rival]) + 1 - left.place_of(@slot)
  Gap { rival, lead: if lead == 0 { 1 } else { lead } }
}

fn Risk.is_safe_without(self, rivals: [Int]) -> Bool {
  var cutoffs = copy @cutoffs
  for rival in rivals { cutoffs[rival] = 0 }
  is_safe(cutoffs, @slot, @rank)
}

// Returns the condition that holds these rivals off here, and at each earlier slot that's a risk.
fn holding_off(here: Risk, risks: [Risk], rivals: [Int], left: PlacesLeft) -> Condition {
  require 1 <= here.slot <= here.cutoffs.size, left.size() == here.cutoffs.size

  claim result.worst_place == left.place_of(here.slot) and result.gaps.size == rivals.size
  claim every at, gap in result.gaps { gap.rival == rivals[at] }
  claim if here.slot == 1 and risks.all(risk => risk == here) and here.can_hold_off(rivals) {
    result.has_room_behind_in(left)
  }

  Condition {
    worst_place: left.place_of(here.slot),
    gaps: rivals.map(rival => covering_gap(risks, rival, left)),
  }
}

// Returns one gap that holds the rival off at all these slots. Discards, tiebreaks and given places
// can make the gap that's needed differ from slot to slot.
fn covering_gap(risks: [Risk], rival: Int, left: PlacesLeft) -> Gap {
  claim result.rival == rival
  claim any risk in risks {
    risk.slot != 1
      or result.lead
        == entry(left.places, entry(risk.cutoffs, rival) - 1) + 1 - entry(left.places, 0)
  }

  gaps =
    risks.filter_map(risk => if risk.is_threat(rival) { some(risk.gap(rival, left)) } else { none })
  gaps.max_by(gap => gap.lead) else panic("a rival is only watched if she's a threat")
}

// Two gaps come to the same if only given places lie between them.
fn asks_no_more(a: Condition, b: Condition, left: PlacesLeft) -> Bool {
  a.worst_place >= b.worst_place and a.gaps.all(easy => {
    hard = b.gaps.first_where(gap => gap.rival == easy.rival) else return false
    not left.allows_lead(b.worst_place, hard.lead, easy.lead)
  })
}

// A boat that's 3 places ahead of a rival can't be last, so her place may not need stating.
fn without_needless_place(
  condition: Condition,
  finale: Finale,
  boat: Int,
  medal: Medal,
) -> Condition {
  claim if condition.can_be_met_in(boat, finale.left) { result.can_be_met_in(boat, finale.left) }

  proof orders.lists_each_order_once(finale.open_count())
  anywhere = Condition { ..condition, worst_place: finale.left.last() }
  if anywhere.guarantees(finale, boat, medal) { anywhere } else { condition }
}
