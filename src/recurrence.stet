// The proof that the recurrence in counting.stet counts finishing orders exactly. None of this
// runs.
import ./orders { all_orders, close_up, entry, ways, ways_at, within_cutoffs }

pub spec fn is_ascending(cutoffs: [Int]) -> Bool {
  every j in 0..cutoffs.size {
    every i in 0..j { cutoffs[i] <= cutoffs[j] }
  }
}

// The recurrence, for any number of rivals ahead.
pub spec fn bulk(cutoffs: [Int], ahead: Int) -> Int {
  decreases cutoffs.size
  claim if ahead < 0 { result == 0 }

  last = cutoffs.last() else return Int(ahead == 0)
  earlier = cutoffs[..cutoffs.size - 1]
  (cutoffs.size - last + ahead) * bulk(earlier, ahead)
    + (last - ahead + 1) * bulk(earlier, ahead - 1)
}

// The proof takes the rival with the last cutoff, and adds up the orders for each of her places.
pub proof fn bulk_is_exact(cutoffs: [Int], sorted: [Int], ahead: Int) {
  require is_permutation(sorted, cutoffs), is_ascending(sorted)
  require every cutoff in sorted { 0 <= cutoff <= sorted.size }
  decreases sorted.size

  claim ways(cutoffs, ahead) == bulk(sorted, ahead)

  size = sorted.size
  permutation_size(sorted, cutoffs)
  if size > 0 {
    last = sorted[size - 1]
    earlier = sorted[..size - 1]
    prove cutoffs.has(last)
    rival = cutoffs.find(last) else 0
    prove is_permutation(earlier, cutoffs.without(rival))
    prove every place in 1..=size {
      ways_at(cutoffs, ahead, rival, place)
        == bulk(close_up(earlier, place), ahead - Int(place <= last))
    } by {
      orders.fixing_a_place(cutoffs, ahead, rival, place)
      closing_up_keeps_sorted(cutoffs.without(rival), earlier, place)
      bulk_is_exact(
        close_up(cutoffs.without(rival), place),
        close_up(earlier, place),
        ahead - Int(place <= last),
      )
    }

    add_up_places(cutoffs, earlier, ahead, rival, last, size)
    closed_form(earlier, ahead - 1, last)
    orders.lists_each_order_once(size)
    prove ways_up_to(cutoffs, ahead, rival, size) == ways(cutoffs, ahead)
  }
}

pub proof fn closing_up_keeps_sorted(cutoffs: [Int], sorted: [Int], place: Int) {
  require is_permutation(sorted, cutoffs), is_ascending(sorted), 1 <= place <= sorted.size + 1
  require every cutoff in sorted { 0 <= cutoff <= sorted.size + 1 }

  claim is_permutation(close_up(sorted, place), close_up(cutoffs, place))
  claim is_ascending(close_up(sorted, place))
  claim every cutoff in close_up(sorted, place) { 0 <= cutoff <= sorted.size }
}

spec fn ways_up_to(cutoffs: [Int], ahead: Int, rival: Int, place: Int) -> Int {
  all_orders(cutoffs.size)
    .count(places => entry(places, rival) <= place and within_cutoffs(places, cutoffs) == ahead)
}

// The sum of the recurrence over each place, up to this one, being taken out.
spec fn bulk_up_to(cutoffs: [Int], ahead: Int, place: Int) -> Int {
  if place <= 0 { return 0 }
  bulk_up_to(cutoffs, ahead, place - 1) + bulk(close_up(cutoffs, place), ahead)
}

proof fn add_up_places(
  cutoffs: [Int],
  earlier: [Int],
  ahead: Int,
  rival: Int,
  last: Int,
  place: Int,
) {
  require 0 <= rival < cutoffs.size,
    0 <= last,
    0 <= place,
    every cutoff in earlier { cutoff <= last }
  require every each in 1..=place {
    ways_at(cutoffs, ahead, rival, each) == bulk(close_up(earlier, each), ahead - Int(each <= last))
  }

  decreases place

  claim ways_up_to(cutoffs, ahead, rival, place)
    == bulk_up_to(earlier, ahead - 1, min(place, last))
      + max(place - last, 0) * bulk(earlier, ahead)

  if place == 0 {
    orders.lists_each_order_once(cutoffs.size)
  } else {
    add_up_places(cutoffs, earlier, ahead, rival, last, place - 1)
    prove ways_up_to(cutoffs, ahead, rival, place)
      == ways_up_to(cutoffs, ahead, rival, place - 1) + ways_at(cutoffs, ahead, rival, place)
  }
}

proof fn closed_form(cutoffs: [Int], ahead: Int, place: Int) {
  require is_ascending(cutoffs), 0 <= place, every cutoff in cutoffs { 0 <= cutoff <= place }
  decreases cutoffs.size + place

  claim bulk_up_to(cutoffs, ahead, place)
    == (place - ahead) * bulk(cutoffs, ahead) + (ahead + 1) * bulk(cutoffs, ahead + 1)

  if cutoffs.last() == place {
    earlier = cutoffs[..cutoffs.size - 1]
    sums_follow_recurrence(cutoffs, ahead, place)
    closed_form(earlier, ahead, place)
    closed_form(earlier, ahead - 1, place)
  } else if place > 0 {
    closed_form(cutoffs, ahead, place - 1)
  }
}

proof fn sums_follow_recurrence(cutoffs: [Int], ahead: Int, place: Int) {
  require cutoffs.size > 0, 0 <= place <= cutoffs[cutoffs.size - 1]
  decreases place

  spec last = cutoffs[cutoffs.size - 1]
  spec earlier = cutoffs[..cutoffs.size - 1]
  claim bulk_up_to(cutoffs, ahead, place)
    == (cutoffs.size - last + 1 + ahead) * bulk_up_to(earlier, ahead, place)
      + (last - ahead) * bulk_up_to(earlier, ahead - 1, place)

  if place > 0 {
    sums_follow_recurrence(cutoffs, ahead, place - 1)
    prove close_up(cutoffs, place)[..cutoffs.size - 1] == close_up(earlier, place)
  }
}
