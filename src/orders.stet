// What the claims mean by a finishing order. None of this runs.
// It knows of no given boats. Applied to the open boats, its places are their slots.

// An order lists each boat's place. Every place from 1 to `size` is taken by one boat.
pub spec fn is_order(places: [Int], size: Int) -> Bool {
  places.size == size
    and places.all_distinct(place => place)
    and every place in places { 1 <= place <= size }
}

// A boat's entry in a list of places or cutoffs.
pub spec fn entry(list: [Int], boat: Int) -> Int {
  if 0 <= boat < list.size { list[boat] } else { 0 }
}

// How many boats finish at or before their cutoffs.
pub spec fn within_cutoffs(places: [Int], cutoffs: [Int]) -> Int {
  range_list(0, places.size).count(boat => entry(places, boat) <= entry(cutoffs, boat))
}

// A boat that makes her cutoff finishes before the line, or has a cutoff beyond it.
pub proof fn line_bounds_rivals(places: [Int], cutoffs: [Int], boat: Int, line: Int) {
  require is_order(places, cutoffs.size),
    0 <= boat < places.size,
    cutoffs[boat] < places[boat],
    line >= 0

  claim within_cutoffs(places, cutoffs)
    <= line - Int(places[boat] <= line) + cutoffs.count(cutoff => cutoff > line)

  boats = range_list(0, places.size)
  pigeonhole_in_range(
    boats.filter(each => entry(places, each) <= line),
    each => entry(places, each),
    1,
    line + 1,
  )
  count_differs_at(
    boats,
    boat,
    each => entry(places, each) <= line,
    each => each != boat and entry(places, each) <= line,
  )
}

// A boat whose cutoff reaches the line makes it, or takes one of the places after the line.
pub proof fn line_forces_rivals(places: [Int], cutoffs: [Int], line: Int) {
  require is_order(places, cutoffs.size), 0 <= line <= places.size

  spec boats = range_list(0, places.size)
  claim boats.count(boat => entry(cutoffs, boat) >= line)
    <= within_cutoffs(places, cutoffs) + places.size - line

  pigeonhole_in_range(
    boats.filter(each => entry(places, each) > line),
    each => entry(places, each),
    line + 1,
    places.size + 1,
  )
}

// Numbers places or cutoffs again, once `place` has been taken out of the race.
pub spec fn close_up(list: [Int], place: Int) -> List<Int> {
  claim result.size == list.size

  list.map(each => if each >= place { each - 1 } else { each })
}

spec fn without_boat(places: [Int], boat: Int) -> List<Int> {
  if 0 <= boat < places.size { close_up(places.without(boat), places[boat]) } else { [] }
}

spec fn with_boat(places: [Int], boat: Int, place: Int) -> List<Int> {
  moved = places.map(each => if each >= place { each + 1 } else { each })
  if 0 <= boat <= moved.size { moved[..boat] + [place] + moved[boat..] } else { [] }
}

pub spec fn factorial(n: Int) -> Int {
  if n <= 0 { 1 } else { n * factorial(n - 1) }
}

// Every finishing order of a fleet. `lists_each_order_once` and `misses_no_order` show that it's
// just that.
pub spec fn all_orders(size: Int) -> List<List<Int>> {
  claim result.size == factorial(size)

  if size <= 0 { [[]] } else { with_boat_up_to(all_orders(size - 1), size - 1, size) }
}

spec fn with_boat_up_to(smaller: [List<Int>], boat: Int, place: Int) -> List<List<Int>> {
  claim result.size == max(place, 0) * smaller.size

  if place <= 0 { return [] }
  with_boat_up_to(smaller, boat, place - 1) + smaller.map(places => with_boat(places, boat, place))
}

pub proof fn lists_each_order_once(size: Int) {
  require size >= 0

  claim all_orders(size).all_distinct(places => places)
  claim every places in all_orders(size) { is_order(places, size) }

  if size > 0 {
    lists_each_order_once(size - 1)
    extends_distinctly(all_orders(size - 1), size - 1, size)
  }
}

pub proof fn misses_no_order(places: [Int], size: Int) {
  require is_order(places, size)
  decreases size

  claim all_orders(size).has(places)

  if size > 0 {
    last = size - 1
    taking_out_is_undone(places, last)
    misses_no_order(without_boat(places, last), last)
    extends_fully(all_orders(last), without_boat(places, last), last, places[last], size)
  }
}

proof fn taking_out_is_undone(places: [Int], boat: Int) {
  require is_order(places, places.size), 0 <= boat < places.size

  claim is_order(without_boat(places, boat), places.size - 1)
  claim with_boat(without_boat(places, boat), boat, places[boat]) == places
}

proof fn putting_in_is_undone(places: [Int], boat: Int, place: Int) {
  require is_order(places, places.size), 0 <= boat <= places.size, 1 <= place <= places.size + 1

  claim is_order(with_boat(places, boat, place), places.size + 1)
  claim entry(with_boat(places, boat, place), boat) == place
  claim without_boat(with_boat(places, boat, place), boat) == places
}

proof fn extends_fully(smaller: [List<Int>], places: List<Int>, boat: Int, place: Int, last: Int) {
  require smaller.has(places), 1 <= place <= last

  claim with_boat_up_to(smaller, boat, last).has(with_boat(places, boat, place))

  if place < last { extends_fully(smaller, places, boat, place, last - 1) }
}

proof fn extends_distinctly(smaller: [List<Int>], boat: Int, last: Int) {
  require 0 <= boat, 0 <= last <= boat + 1, smaller.all_distinct(places => places)
  require every places in smaller { is_order(places, boat) }

  claim every places in with_boat_up_to(smaller, boat, last) {
    is_order(places, boat + 1) and entry(places, boat) <= last
  }

  claim with_boat_up_to(smaller, boat, last).all_distinct(places => places)

  if last > 0 {
    extends_distinctly(smaller, boat, last - 1)
    prove every places in smaller {
      is_order(with_boat(places, boat, last), boat + 1)
        and entry(with_boat(places, boat, last), boat) == last
        and without_boat(with_boat(places, boat, last), boat) == places
    }
  }
}

// An order that has each of these boats in the place at the same index.
pub spec fn order_with(boats: [Int], places: [Int], size: Int) -> List<Int> {
  require size >= 0, boats.size == places.size
  require boats.all_distinct(boat => boat), every boat in boats { 0 <= boat < size }
  require places.all_distinct(place => place), every place in places { 1 <= place <= size }
  decreases boats.size

  claim is_order(result, size)
  claim every at, boat in boats { entry(result, boat) == places[at] }

  if boats.is_empty() { return range_list(1, size + 1) }
  last = boats.size - 1
  others = order_with(boats[..last], places[..last], size)
  traded(others, entry(others, boats[last]), places[last])
}

spec fn traded(places: [Int], a: Int, b: Int) -> List<Int> {
  places.map(place => if place == a { b } else if place == b { a } else { place })
}

// How many orders have exactly `ahead` boats within their cutoffs.
pub spec fn ways(cutoffs: [Int], ahead: Int) -> Int {
  all_orders(cutoffs.size).count(places => within_cutoffs(places, cutoffs) == ahead)
}

// How many of those have this boat in this place.
pub spec fn ways_at(cutoffs: [Int], ahead: Int, boat: Int, place: Int) -> Int {
  all_orders(cutoffs.size)
    .count(places => entry(places, boat) == place and within_cutoffs(places, cutoffs) == ahead)
}

// The orders with one boat in a fixed place pair off with the orders of the other boats.
pub proof fn fixing_a_place(cutoffs: [Int], ahead: Int, boat: Int, place: Int) {
  require 0 <= boat < cutoffs.size, 1 <= place <= cutoffs.size

  claim ways_at(cutoffs, ahead, boat, place)
    == ways(close_up(cutoffs.without(boat), place), ahead - Int(place <= cutoffs[boat]))

  size = cutoffs.size
  rest = close_up(cutoffs.without(boat), place)
  rest_ahead = ahead - Int(place <= cutoffs[boat])
  whole = all_orders(size)
    .filter(places => entry(places, boat) == place and within_cutoffs(places, cutoffs) == ahead)
  smaller = all_orders(size - 1).filter(places => within_cutoffs(places, rest) == rest_ahead)
  lists_each_order_once(size)
  lists_each_order_once(size - 1)
  prove every places in whole {
    smaller.has(without_boat(places, boat))
      and with_boat(without_boat(places, boat), boat, place) == places
  } by {
    taking_out_is_undone(places, boat)
    misses_no_order(without_boat(places, boat), size - 1)
    others_keep_their_cutoffs(places, cutoffs, boat)
  }

  prove every places in smaller {
    whole.has(with_boat(places, boat, place))
      and without_boat(with_boat(places, boat, place), boat) == places
  } by {
    putting_in_is_undone(places, boat, place)
    misses_no_order(with_boat(places, boat, place), size)
    others_keep_their_cutoffs(with_boat(places, boat, place), cutoffs, boat)
  }

  pigeonhole(whole, places => without_boat(places, boat), smaller)
  pigeonhole(smaller, places => with_boat(places, boat, place), whole)
}

proof fn others_keep_their_cutoffs(places: [Int], cutoffs: [Int], boat: Int) {
  require is_order(places, cutoffs.size), 0 <= boat < places.size

  claim within_cutoffs(places, cutoffs)
    == Int(places[boat] <= cutoffs[boat])
      + within_cutoffs(without_boat(places, boat), close_up(cutoffs.without(boat), places[boat]))

  others = without_boat(places, boat)
  rest = close_up(cutoffs.without(boat), places[boat])
  made = range_list(0, places.size).map(each => entry(places, each) <= entry(cutoffs, each))
  others_made = range_list(0, others.size).map(each => entry(others, each) <= entry(rest, each))
  prove others_made == made.without(boat)
  prove within_cutoffs(places, cutoffs) == made.count(flag => flag)
  prove within_cutoffs(others, rest) == others_made.count(flag => flag)
}
