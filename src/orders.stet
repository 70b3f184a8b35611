// What the claims mean by a finishing order. None of this runs.

// An order lists each boat's place. Every place from 1 to `size` is taken by one boat.
pub spec fn is_order(places: [Int], size: Int) -> Bool {
  places.size == size
    and places.all_distinct(place => place)
    and every place in places { 1 <= place <= size }
}

// A boat's entry in a list of places or cutoffs.
pub spec fn entry(list: [Int], boat: Int) -> Int {
  if 0 <= boat < list.size { list[boat] } else { 0 }
}

// How many boats finish at or before their cutoffs.
pub spec fn within_cutoffs(places: [Int], cutoffs: [Int]) -> Int {
  range_list(0, places.size).count(boat => entry(places, boat) <= entry(cutoffs, boat))
}

// A boat that makes her cutoff finishes before the line, or has a cutoff beyond it.
pub proof fn line_bounds_rivals(places: [Int], cutoffs: [Int], boat: Int, line: Int) {
  require is_order(places, cutoffs.size),
    0 <= boat < places.size,
    cutoffs[boat] < places[boat],
    line >= 0

  claim within_cutoffs(places, cutoffs)
    <= line - Int(places[boat] <= line) + cutoffs.count(cutoff => cutoff > line)

  boats = range_list(0, places.size)
  prove boats.all_distinct(each => entry(places, each))
  pigeonhole_in_range(
    boats.filter(each => entry(places, each) <= line),
    each => entry(places, each),
    1,
    line + 1,
  )
  prove boats.count(each => entry(places, each) <= line) <= line
  count_differs_at(
    boats,
    boat,
    each => entry(places, each) <= line,
    each => each != boat and entry(places, each) <= line,
  )
  prove boats.map(each => entry(cutoffs, each)) == cutoffs
  prove boats.count(each => entry(cutoffs, each) > line) == cutoffs.count(cutoff => cutoff > line)
  prove within_cutoffs(places, cutoffs)
    <= boats.count(each => each != boat and entry(places, each) <= line)
      + boats.count(each => entry(cutoffs, each) > line)
}
