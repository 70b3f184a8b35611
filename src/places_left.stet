// The places that the given boats leave for the open ones. Numbered again from 1, these
// are *slots*, so an open boat's slot is where she finishes among the open boats.
import ./counted_orders
import ./orders { entry }
import ./regatta { Regatta }

pub type PlacesLeft { pub readonly places: List<Int> }
  claim every j in 0..@places.size {
    every i in 0..j { @places[i] < @places[j] }
  }

pub fn PlacesLeft.new(regatta: Regatta) -> PlacesLeft {
  claim result.places == counted_orders.places_left(regatta)

  places = List.filled_by(regatta.last_place(), at => at + 1)
  prove places.size == counted_orders.last_place(regatta)
  prove places == range_list(1, counted_orders.last_place(regatta) + 1)
  PlacesLeft {
    places: places.filter(place => not regatta.boats.any(boat => boat.given?.place == place)),
  }
}

pub fn PlacesLeft.size(self) -> Size { @places.size }

pub fn PlacesLeft.place_of(self, slot: Int) -> Int { @places[slot - 1] }

pub fn PlacesLeft.last(self) -> Int { @place_of(@size()) }

// Returns the last slot that's in this place or a better one, or 0 if there's none.
pub fn PlacesLeft.slots_up_to(self, place: Int) -> Int {
  claim 0 <= result <= @size()
  claim every at, each in @places { (each <= place) == (at < result) }

  @places.partition_point(each => each <= place)
}

// True if a boat in `worst_place` or better can lead another by at least `low`, but less than
// `high`.
pub fn PlacesLeft.allows_lead(self, worst_place: Int, low: Int, high: Int) -> Bool {
  if low >= high { return false }

  for own in reverse @places[..@slots_up_to(worst_place)] {
    in_range = @slots_up_to(own + high - 1) - @slots_up_to(own + low - 1)
    has_own = low <= 0 < high
    if in_range > Int(has_own) { return true }
  }

  false
}

// True if the slots from this one on are just those in this place or a worse one.
pub spec fn PlacesLeft.is_first_from(self, slot: Int, place: Int) -> Bool {
  1 <= slot <= @size() + 1 and every at, each in @places { (each >= place) == (at + 1 >= slot) }
}

// The open boats' places, if they finish in these slots.
pub spec fn PlacesLeft.places_for(self, slots: [Int]) -> List<Int> {
  slots.map(slot => entry(@places, slot - 1))
}
