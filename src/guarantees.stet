// Chooses the conditions that are worth telling a sailor.
part proofs/guarantees

import ./conditions { Condition, Gap, hold_off, is_safe }
import ./finale { Finale, Medal }
import ./orders { all_orders, entry, is_order }

// Nobody can watch more boats than this. A sailor who has to win the finale is told of them all.
const max_rivals = 3

// A slot from which the boat can lose the medal, and her rivals' cutoffs there.
data Risk { slot: Int, cutoffs: List<Int> }

// Returns conditions that each guarantee this medal or a better one, in order of their worst place.
pub fn find(finale: Finale, boat: Int, medal: Medal) -> List<Condition> {
  require 0 <= boat < finale.size()

  // No finishing order takes the medal from a boat that meets one of these.
  claim every condition in result {
    every slots: List<Int> {
      if is_order(slots, finale.size()) and condition.is_met(boat, slots) {
        finale.rank(boat, slots) <= medal.rank
      }
    }
  }

  // None of them asks for the impossible.
  claim every condition in result { condition.can_be_met(boat, finale.size()) }

  // There are none exactly when the medal is out of reach.
  claim result.is_empty() == not finale.can_win(boat, medal)

  proof orders.lists_each_order_once(finale.size())
  found = propose(finale, boat, medal)
    .map(condition => without_needless_place(condition, finale, boat, medal))
  for condition in found { check_guarantee(condition, finale, boat, medal) }

  found
}

// Winning the finale is a boat's best chance, so no other slot has to be tried.
pub fn is_in_reach(finale: Finale, boat: Int, medal: Medal) -> Bool {
  require 0 <= boat < finale.size()

  claim result == finale.can_win(boat, medal)

  win = Risk { slot: 1, cutoffs: finale.cutoffs(boat, 1) }
  prove not finale.beats(boat, 1, boat, 1) and win.cutoffs[boat] == 0
  proof winning_is_her_best_chance(finale, boat, medal, win)
  proof orders.lists_each_order_once(finale.size())
  choices = conditions_up_to(win, [win], medal)
  condition = choices.first() else return false
  check_guarantee(condition, finale, boat, medal)
  true
}

fn check_guarantee(condition: Condition, finale: Finale, boat: Int, medal: Medal) {
  if not condition.guarantees(finale, boat, medal) {
    panic("a proposed condition isn't a guarantee")
  }
}

fn propose(finale: Finale, boat: Int, medal: Medal) -> List<Condition> {
  require 0 <= boat < finale.size()

  claim every condition in result { condition.can_be_met(boat, finale.size()) }
  claim if finale.can_win(boat, medal) { not result.is_empty() }

  var found = List<Condition>(), risks = List<Risk>()
  for slot in 1..=finale.size() {
    invariant slot == 1 or not found.is_empty()

    here = Risk { slot, cutoffs: finale.cutoffs(boat, slot) }
    if not is_safe(here.cutoffs, slot, medal) { risks.push(here) }

    prove not finale.beats(boat, 1, boat, slot) and here.cutoffs[boat] == 0
    proof winning_is_her_best_chance(finale, boat, medal, here)
    choices = conditions_up_to(here, risks, medal)
    if choices.is_empty() { break }

    found.retain(earlier => not choices.any(choice => asks_no_more(choice, earlier)))
    found.extend(choices)
  }

  found
}

// Returns the conditions whose worst place is this slot's. `risks` are those of the slots so far.
fn conditions_up_to(here: Risk, risks: [Risk], medal: Medal) -> List<Condition> {
  require 1 <= here.slot <= here.cutoffs.size

  claim every boat, cutoff in here.cutoffs {
    every condition in result {
      if cutoff == 0 { condition.can_be_met(boat, here.cutoffs.size) }
    }
  }

  claim if here.is_hopeful_win(medal) and risks.all(risk => risk == here) { not result.is_empty() }

  rivals_to_watch(here, medal)
    .map(rivals => holding_off(here, risks, rivals))
    .filter(condition => condition.is_possible(here.cutoffs.size))
}

// Returns groups of rivals, such that holding off any one group makes this slot safe. These are
// all the single rivals who are enough, and one group of the easiest.
fn rivals_to_watch(risk: Risk, medal: Medal) -> List<List<Int>> {
  claim every group in result { risk.are_different_threats(group) }
  claim if risk.is_hopeful_win(medal) {
    any group in result { risk.can_hold_off(group) }
  }

  // Each trial looks at the whole fleet, so their number mustn't grow with it.
  claim is_safe.calls.size <= 1 + medal.rank

  if risk.is_safe_without([], medal) { return [[]] }

  // If any `medal.rank` rivals can beat her at once, the hardest can, so one of those has to be
  // held off.
  hardest_first = risk.threats_hardest_first()
  var choices = List<List<Int>>()
  for rival in hardest_first.first_items(medal.rank) {
    if risk.is_safe_without([rival], medal) { choices.push([rival]) }
  }

  group = easiest_group(risk, hardest_first, medal)
  if group.size <= max_rivals or risk.slot == 1 { choices.push_unique(group) }
  choices
}

fn Risk.threats_hardest_first(self) -> List<Int> {
  claim @are_hardest_first(result)

  threats = List.filled_by(@cutoffs.size, rival => rival).filter(rival => @is_threat(rival))
  threats.sorted_by(rival => -@cutoffs[rival])
}

// Lets go as many of the hardest as may beat her, which leaves the most room for the rest.
fn easiest_group(risk: Risk, hardest_first: [Int], medal: Medal) -> List<Int> {
  proved require risk.are_hardest_first(hardest_first)

  claim risk.are_different_threats(result)
  claim if risk.is_hopeful_win(medal) { risk.can_hold_off(result) }

  group = hardest_first[min(medal.rank - 1, hardest_first.size)..]
  prove if risk.is_hopeful_win(medal) { risk.can_hold_off(group) } by {
    the_easiest_can_be_held_off(risk, medal, hardest_first, group)
  }

  group
}

// A rival who has to win is no threat when the boat herself wins.
fn Risk.is_threat(self, rival: Int) -> Bool {
  @cutoffs[rival] > if @slot == 1 { 1 } else { 0 }
}

// Returns the least gap that holds the rival off. Boats can't share a place, so a lead of 0 is 1.
fn Risk.gap(self, rival: Int) -> Gap {
  lead = @cutoffs[rival] + 1 - @slot
  Gap { rival, lead: if lead == 0 { 1 } else { lead } }
}

fn Risk.is_safe_without(self, rivals: [Int], medal: Medal) -> Bool {
  is_safe(hold_off(@cutoffs, @slot, rivals.map(rival => @gap(rival))), @slot, medal)
}

// Returns the condition that holds these rivals off here, and at each earlier slot that's a risk.
fn holding_off(here: Risk, risks: [Risk], rivals: [Int]) -> Condition {
  require 1 <= here.slot <= here.cutoffs.size

  claim result.worst_place == here.slot and result.gaps.size == rivals.size
  claim every at, gap in result.gaps { gap.rival == rivals[at] }
  claim if here.slot == 1 and risks.all(risk => risk == here) and here.can_hold_off(rivals) {
    result.has_room_behind(here.cutoffs.size)
  }

  Condition { worst_place: here.slot, gaps: rivals.map(rival => covering_gap(risks, rival)) }
}

// Returns one gap that holds the rival off at all these slots. Discards and tiebreaks can make the
// gap that's needed differ from slot to slot.
fn covering_gap(risks: [Risk], rival: Int) -> Gap {
  claim result.rival == rival
  claim any risk in risks { risk.slot != 1 or result.lead == entry(risk.cutoffs, rival) }

  gaps = risks.filter_map(risk => if risk.is_threat(rival) { some(risk.gap(rival)) } else { none })
  gaps.max_by(gap => gap.lead) else panic("a rival is only watched if she's a threat")
}

fn asks_no_more(a: Condition, b: Condition) -> Bool {
  a.worst_place >= b.worst_place
    and a.gaps.all(easy => b.gaps.any(hard => hard.rival == easy.rival and hard.lead >= easy.lead))
}

// A boat that's 3 places ahead of a rival can't be last, so her place may not need stating.
fn without_needless_place(
  condition: Condition,
  finale: Finale,
  boat: Int,
  medal: Medal,
) -> Condition {
  claim if condition.can_be_met(boat, finale.size()) { result.can_be_met(boat, finale.size()) }

  proof orders.lists_each_order_once(finale.size())
  anywhere = Condition { ..condition, worst_place: finale.size() }
  if anywhere.guarantees(finale, boat, medal) { anywhere } else { condition }
}
