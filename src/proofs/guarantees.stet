// The proof that a medal that's within reach always gets a condition. If any order gives it, then
// after a win the fleet has room for all but the hardest rivals to miss their cutoffs.
part of guarantees

spec fn Risk.are_different_threats(self, rivals: [Int]) -> Bool {
  rivals.all_distinct(rival => rival)
    and every rival in rivals { entry(@cutoffs, rival) > Int(@slot == 1) }
}

spec fn Risk.are_hardest_first(self, rivals: [Int]) -> Bool {
  @are_different_threats(rivals)
    and rivals.sorted((a, b) => entry(@cutoffs, a) > entry(@cutoffs, b))
    and every rival, cutoff in @cutoffs {
      if cutoff > Int(@slot == 1) { rivals.has(rival) }
    }
}

// How many of these rivals have to finish after `line` to be held off.
spec fn Risk.count_reaching(self, rivals: [Int], line: Int) -> Int {
  rivals.count(rival => entry(@cutoffs, rival) >= line)
}

// True if there are enough slots for these rivals all to miss their cutoffs behind a winner.
spec fn Risk.can_hold_off(self, rivals: [Int]) -> Bool {
  every rival in rivals {
    entry(@cutoffs, rival) > 1
      and @count_reaching(rivals, entry(@cutoffs, rival)) <= @cutoffs.size - entry(@cutoffs, rival)
  }
}

// True if this is the first slot, and a lack of later slots doesn't force too many rivals ahead.
spec fn Risk.is_hopeful_win(self) -> Bool {
  @slot == 1 and @rank >= 1 and every line in @cutoffs {
    @count_reaching(range_list(0, @cutoffs.size), line) < @cutoffs.size - line + @rank
  }
}

proof fn winning_is_her_best_chance(finale: Finale, boat: Int, medal: Medal, risk: Risk) {
  require 0 <= boat < finale.open_count(), finale.are_cutoffs(risk.cutoffs, boat, risk.slot)
  require risk.rank == medal.rank - finale.given_beating(boat, risk.slot)

  claim if risk.slot == 1 and finale.can_win(boat, medal) { risk.is_hopeful_win() }

  open_count = finale.open_count()
  fleet = range_list(0, open_count)
  orders.lists_each_order_once(open_count)
  if risk.slot == 1
      and all_orders(open_count).first_where(order => finale.rank(boat, order) <= medal.rank)
        is some(slots) {
    prove every rival in 0..open_count {
      if slots[rival] <= risk.cutoffs[rival] {
        finale.beats(rival, slots[rival], boat, 1)
          and finale.beats(rival, slots[rival], boat, slots[boat])
      }
    }

    prove orders.within_cutoffs(slots, risk.cutoffs) < risk.rank
    prove every line in risk.cutoffs {
      risk.count_reaching(fleet, line) < open_count - line + risk.rank
    } by {
      orders.line_forces_rivals(slots, risk.cutoffs, line)
    }
  }
}

proof fn the_easiest_can_be_held_off(risk: Risk, hardest_first: [Int], group: [Int]) {
  spec spared = min(risk.rank - 1, hardest_first.size)

  require risk.is_hopeful_win(), risk.are_hardest_first(hardest_first)
  require risk.are_different_threats(group),
    every rival in group { hardest_first[spared..].has(rival) }

  claim risk.can_hold_off(group)

  both = hardest_first[..spared] + group
  prove every rival in group {
    risk.count_reaching(group, entry(risk.cutoffs, rival))
      <= risk.cutoffs.size - entry(risk.cutoffs, rival)
  } by {
    line = entry(risk.cutoffs, rival)

    // The spared rivals are the hardest, so they all reach this line too.
    prove risk.count_reaching(hardest_first[..spared], line) == spared
    a_group_is_part_of_the_fleet(risk, both, line)
  }
}

proof fn a_group_is_part_of_the_fleet(risk: Risk, group: [Int], line: Int) {
  require risk.are_different_threats(group)

  spec fleet = range_list(0, risk.cutoffs.size)
  claim risk.count_reaching(group, line) <= risk.count_reaching(fleet, line)

  reaching = fleet.filter(each => entry(risk.cutoffs, each) >= line)
  prove every rival in group {
    fleet[rival] == rival and reaching.has(rival) == (entry(risk.cutoffs, rival) >= line)
  }

  pigeonhole(group.filter(each => entry(risk.cutoffs, each) >= line), each => each, reaching)
}
