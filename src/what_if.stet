// Reads the `--if NAME:RESULT` arguments, which give some boats' results in the finale.
import unicode
import ./boat_names { name_key }
import ./codes
import ./race_score { Score }
import ./regatta { Boat, Given, Regatta }

pub data BadArgument { argument: Text, message: Text }

// An argument, and the result that it gives the boat at this index in the regatta's list.
data Supposition { argument: Text, boat: Int, given: Given }

pub fn suppose(take regatta: Regatta, arguments: [Text]) -> Regatta {
  // A fleet that's too large is refused only after this, so it may be of any size.
  claim never panics

  // Only redress scores better than the place that was given with it.
  claim if succeeds and (old regatta).boats.all(boat => boat.given is none) {
    every boat in result.boats { not gains_without_redress(boat) }
  }

  names = regatta.boats.map(boat => name_key(boat.name))
  var by_place = Map<Int, Supposition>()
  for argument in arguments {
    invariant if (old regatta).boats.all(boat => boat.given is none) {
      every boat in regatta.boats {
        if boat.given?.place is some(place) { by_place.get(place)?.given == boat.given }
      }
    }

    invariant every _, earlier in by_place { is_scored_by_place(earlier.given) }

    supposed = parse_argument(argument, names)
    supposed.check_no_repeat(regatta.boats[supposed.boat], by_place)
    regatta.boats[supposed.boat].given = supposed.given
    if supposed.given.place is some(place) { by_place[place] = supposed }
  }

  // A later argument may take a boat out of the race, so the range isn't known until now. A penalty
  // waits too, since it can only be compared with a place that's in range.
  last = regatta.last_place()
  for place, supposed in by_place {
    supposed.check_range(place, last)
    supposed.check_penalty(place)
  }

  regatta
}

// True if only a penalty or redress can have made the result's points differ from its place.
spec fn is_scored_by_place(given: Given) -> Bool {
  given.code == :rdg
    or given.code?.kind == :penalty
    or (if given.place is some(place) { given.score.points.units == 10 * place } else { true })
}

spec fn gains_without_redress(boat: Boat) -> Bool {
  boat.given is some(given)
    and given.code != :rdg
    and given.place is some(place)
    and given.score.points.units < 10 * place
}

fn Supposition.check_no_repeat(self, boat: Boat, by_place: Map<Int, Supposition>) {
  if boat.given is not none { fail @refusal("{boat.name} is given twice") }
  if @given.place is some(place) and by_place.has(place) {
    fail @refusal("place {place} is given twice")
  }
}

fn Supposition.check_range(self, place: Int, last: Int) {
  if not (1 <= place <= last) { fail @refusal("the places run from 1 to {last}") }
}

fn Supposition.check_penalty(self, place: Int) {
  if @given.code?.kind == :penalty and @given.score.points < Score.for_place(place).points {
    fail @refusal(
      "the points are her whole score, place included, so they can't be fewer than {place}"
    )
  }
}

fn Supposition.refusal(self, message: Str) -> BadArgument {
  BadArgument { argument: @argument, message }
}

// `names` has each boat's `name_key`.
fn parse_argument(argument: Str, names: [Text]) -> Supposition {
  claim if succeeds { is_scored_by_place(result.given) }

  (name, some(word)) = argument.cut_last(':')
    else fail BadArgument { argument, message: "expected NAME:RESULT, as in Ann:3" }
  boat = names.find(name_key(name))
    else fail BadArgument { argument, message: "no boat has that name" }
  given = parse_result(unicode.trim(word), fleet_size: names.size) else fail BadArgument {
    argument,
    message: "expected a result such as 3, OCS, DNF=21, RDG=2.5 or 3/SCP=5",
  }

  Supposition { argument, boat, given }
}

fn parse_result(word: Str, fleet_size: Size) -> Given? {
  if word.parse_digits(10) is some(place) {
    // Its range is checked later, so here a place may be too large to have a score at all.
    if place > race_score.max_scored_place { return none }
    return Given { place, code: none, score: Score.for_place(place) }
  }

  if word.cut('/') is (place, some(code)) {
    parse_code(try place.parse_digits(10), code, fleet_size)
  } else {
    parse_code(none, word, fleet_size)
  }
}

fn parse_code(place: Int?, word: Str, fleet_size: Size) -> Given? {
  (code, score) = codes.parse(word, fleet_size) catch _ { return none }
  is_allowed = if place is none { code.kind.may_lack_place } else { code.kind.may_have_place }
  if is_allowed { Given { place, code, score } } else { none }
}
