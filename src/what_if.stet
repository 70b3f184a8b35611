// Reads the `--if NAME:RESULT` arguments, which give some boats' results in the finale.
import unicode
import ./boat_names { name_key }
import ./codes
import ./race_score { RacePoints, Score, Tenths }
import ./regatta { Boat, Given, Regatta }

pub data BadArgument { argument: Text, message: Text }

pub fn suppose(take regatta: Regatta, arguments: [Text]) -> Regatta {
  // A fleet that's too large is refused only after this, so it may be of any size.
  claim never panics

  // Only redress scores better than the place that was given with it.
  claim if succeeds and (old regatta).boats.all(boat => boat.given is none) {
    every boat in result.boats { not gains_without_redress(boat) }
  }

  names = regatta.boats.map(boat => name_key(boat.name))
  var by_place = Map<Int, (Text, Given)>()
  for argument in arguments {
    invariant if (old regatta).boats.all(boat => boat.given is none) {
      every boat in regatta.boats {
        if boat.given?.place is some(place) { by_place.get(place)?.1 == boat.given }
      }
    }

    (name, some(word)) = argument.cut_last(':')
      else fail BadArgument { argument, message: "expected NAME:RESULT, as in Ann:3" }
    at = names.find(name_key(name))
      else fail BadArgument { argument, message: "no boat has that name" }
    given = parse_result(unicode.trim(word), names.size) else fail BadArgument {
      argument,
      message: "expected a result such as 3, OCS, DNF=21, RDG=2.5 or 3/SCP=5",
    }

    if regatta.boats[at].given is not none {
      fail BadArgument { argument, message: "{regatta.boats[at].name} is given twice" }
    }

    if given.place is some(place) {
      if by_place.has(place) {
        fail BadArgument { argument, message: "place {place} is given twice" }
      }

      by_place[place] = (argument, given)
    }

    regatta.boats[at].given = given
  }

  // A later argument may take a boat out of the race, so the range isn't known until now.
  last = regatta.last_place()
  for place, (argument, given) in by_place {
    if not (1 <= place <= last) {
      fail BadArgument { argument, message: "the places run from 1 to {last}" }
    }

    if given.code?.kind == :penalty and given.score.points < Score.for_place(place).points {
      fail BadArgument {
        argument,
        message: "the points are her whole score, place included, so they can't be fewer than {place}",
      }
    }
  }

  regatta
}

spec fn gains_without_redress(boat: Boat) -> Bool {
  boat.given is some(given)
    and given.code != :rdg
    and given.place is some(place)
    and given.score.points.units < 10 * place
}

fn parse_result(word: Str, fleet_size: Size) -> Given? {
  if word.parse_digits(10) is some(place) {
    return Given {
      place,
      code: none,
      score: Score { points: try RacePoints.of(try Tenths.read(word)) },
    }
  }

  if word.cut('/') is (place, some(code)) {
    parse_code(try place.parse_digits(10), code, fleet_size)
  } else {
    parse_code(none, word, fleet_size)
  }
}

fn parse_code(place: Int?, word: Str, fleet_size: Size) -> Given? {
  (code, score) = codes.parse(word, fleet_size) catch _ { return none }
  is_allowed = if place is none { code.kind.may_lack_place } else { code.kind.may_have_place }
  if is_allowed { Given { place, code, score } } else { none }
}

// Writes a result as an argument would give it, with a code's points spelled out.
pub fn result_text(given: Given) -> Text {
  var parts = List<Text>()
  if given.place is some(place) { parts.push("{place}") }
  if given.code is some(code) {
    parts.push("{code.word}={given.score.points.text().without_trailing_zeros()}")
  }

  parts.join("/")
}
