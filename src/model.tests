// Generated regattas, and a slow scorer of whole finishing orders to check the code against.
// It's written from the racing rules, and calls none of the code's scoring or counting.
import random
import ./codes { Code }
import ./conditions { Condition }
import ./race_score { Score, Tenths }
import ./regatta { Boat, Given, Race, Regatta, Rules, Tiebreak }

pub type FleetSize = Int where 1 <= it <= 6

// Scores come from a narrow range, so that ties are common.
pub fn regatta_from(seed: u64, size: Int) -> Regatta {
  var rng = random.new(seed), tiebreaks: List<Tiebreak> = Tiebreak.all
  rng.shuffle(edit tiebreaks)
  tiebreaks.truncate(rng.below(4))
  races = rng.below(5)
  spread = 2 + rng.below(size + 2)
  rules = Rules {
    sailed: List.filled_by(races, _ => random_race(edit rng)),
    finale: random_race(edit rng),
    discards: rng.below(min(races, 2) + 1),
    tiebreaks,
  }

  boats = List.filled_by(size, number => Boat {
    name: "B{number}",
    scores: List.filled_by(races, _ => random_score(edit rng, spread)),
  })

  Regatta { rules, boats }
}

// A longer series, in which any number of scores may be discarded, and some are 0 or as for a DNF.
// Half of these end in a medal race, which counts double and can't be discarded.
pub fn series_from(seed: u64, size: Int) -> Regatta {
  var rng = random.new(seed), regatta = regatta_from(rng.next(), size)
  for _ in 0..rng.below(7) {
    var places = List.filled_by(size, at => at + 1)
    rng.shuffle(edit places)
    regatta.rules.sailed.push(random_race(edit rng))
    for boat, place in places {
      points = if rng.below(8) == 0 { [0, size + 1][rng.below(2)] } else { place }
      score = Score { points: Tenths.units(10 * points), is_discardable: rng.below(12) > 0 }
      regatta.boats[boat].scores.push(score)
    }
  }

  if rng.below(3) == 0 {
    regatta.rules.discards = rng.below(regatta.rules.sailed.size + 1)
  }

  if rng.below(2) == 0 {
    regatta.rules.finale = Race { weight: 2, is_discardable: false }
  }

  regatta
}

// Gives the results of some of the boats, which may be none or all of them. Most results are near
// what a place would score, so that given boats stay in doubt, and tie with others.
pub fn what_if_from(seed: u64, size: Int) -> Regatta {
  var rng = random.new(seed), fleet = List.filled_by(size, boat => boat)
  var regatta = if rng.below(2) == 0 {
    regatta_from(rng.next(), size)
  } else {
    series_from(rng.next(), size)
  }

  rng.shuffle(edit fleet)
  fleet.truncate(if rng.below(3) == 0 { rng.below(size + 1) } else { 1 + rng.below(3) })

  unplaced = fleet.filter(_ => rng.below(3) == 0)
  var places = List.filled_by(size - unplaced.size, at => at + 1)
  rng.shuffle(edit places)
  for boat in fleet {
    place = if unplaced.has(boat) { none } else { places.pop() }
    regatta.boats[boat].given = random_result(edit rng, place, size)
  }

  regatta
}

fn random_result(edit rng: random.Rng, place: Int?, size: Int) -> Given {
  if place is some(taken) and rng.below(2) == 0 {
    return Given { place, code: none, score: Score { points: Tenths.units(10 * taken) } }
  }

  choices: [Code; 3] = if place is none { [:ocs, :dne, :rdg] } else { [:scp, :dpi, :rdg] }
  var code = choices[rng.below(3)]
  points = Tenths.units(10 * rng.below(size + 2) + if rng.below(6) == 0 { 5 } else { 0 })

  // Only redress can score better than the place.
  if place is some(taken) and points.units < 10 * taken { code = :rdg }
  Given { place, code, score: Score { points, is_discardable: code != :dne } }
}

fn random_race(edit rng: random.Rng) -> Race {
  Race {
    weight: Tenths.units([10, 10, 10, 15, 20][rng.below(5)]),
    is_discardable: rng.below(4) > 0,
  }
}

fn random_score(edit rng: random.Rng, spread: Int) -> Score {
  half = if rng.below(12) == 0 { 5 } else { 0 }
  Score {
    points: Tenths.units(10 + 10 * rng.below(spread) + half),
    is_discardable: rng.below(12) > 0,
  }
}

// Writes the regatta as README.md says to.
pub fn results_text(regatta: Regatta) -> Text {
  rules = regatta.rules
  races = rules.sailed + [rules.finale]
  kept = List.filled_by(races.size, at => at + 1).filter(race => not races[race - 1].is_discardable)
  tiebreaks = rules.tiebreaks.map(word_for).join(" ")

  var text = "discards {rules.discards}\n"
  text += "weights {races.map(race => race.weight.text()).join(" ")}\n"
  text += if tiebreaks.is_empty() { "tiebreaks none\n" } else { "tiebreaks {tiebreaks}\n" }
  if not kept.is_empty() { text += "keep {kept.map(race => "{race}").join(" ")}\n" }
  for boat in regatta.boats {
    scores =
      boat.scores.map(score => "{if score.is_discardable { "" } else { "DNE=" }}{score.points}")
    text += "{boat.name}: {scores.join(" ")}\n"
  }

  text
}

pub fn result_text(given: Given) -> Text {
  points = F64(given.score.points.units) / 10.0
  match (given.place, given.code) {
    (some(place), some(code)) => "{place}/{code.name.upper_ascii()}={points}"
    (none, some(code)) => "{code.name.upper_ascii()}={points}"
    (_, none) => "{points}"
  }
}

pub fn word_for(tiebreak: Tiebreak) -> Text { tiebreak.name.replace("_", "-") }

pub data Sheet { place: Int? = none, all: List<Int>, counted: List<Int> }

// A place of 0 is none.
pub fn score_sheet(rules: Rules, boat: Boat, place: Int) -> Sheet {
  finale = boat.given?.score else Score { points: Tenths.units(10 * place) }
  var sheet = score_races(rules.sailed + [rules.finale], boat.scores + [finale], rules.discards)
  if place > 0 { sheet.place = place }
  sheet
}

// These are hundredths of a point.
pub fn points_so_far(rules: Rules, boat: Boat) -> Int {
  score_races(rules.sailed, boat.scores, rules.discards).counted.sum()
}

fn score_races(races: [Race], scores: [Score], discards: Int) -> Sheet {
  all = List.filled_by(races.size, race => scores[race].points.units * races[race].weight.units)
  var counting = List.filled_by(races.size, race => race)
  for _ in 0..discards {
    allowed = counting.filter(race => races[race].is_discardable and scores[race].is_discardable)
    worst = allowed.max_by(race => all[race]) else break
    counting.retain(race => race != worst)
  }

  Sheet { counted: counting.map(race => all[race]).sorted(), all }
}

pub fn is_ahead(rules: Rules, a: Sheet, b: Sheet) -> Bool {
  if a.counted.sum() != b.counted.sum() { return a.counted.sum() < b.counted.sum() }
  for tiebreak in rules.tiebreaks {
    match tiebreak {
      :finale => if a.place != b.place {
        return (a.place else Int.max_value()) < (b.place else Int.max_value())
      }
      :best_scores => if a.counted != b.counted { return a.counted < b.counted }
      :latest_scores => for race in reverse 0..a.all.size {
        if a.all[race] != b.all[race] { return a.all[race] < b.all[race] }
      }
    }
  }

  false
}

// Each boat's place in the finale, and her rank in the series.
pub data Outcome { places: List<Int>, ranks: List<Int> }

pub fn outcome_of(regatta: Regatta, places: [Int]) -> Outcome {
  sheets = List.filled_by(
    places.size,
    boat => score_sheet(regatta.rules, regatta.boats[boat], places[boat]),
  )
  Outcome {
    places,
    ranks: sheets.map(own => 1 + sheets.count(other => is_ahead(regatta.rules, other, own))),
  }
}

pub fn places_left(regatta: Regatta) -> List<Int> {
  given = regatta.boats.filter_map(boat => boat.given)
  List
    .filled_by(regatta.boats.size - given.count(each => each.place is none), at => at + 1)
    .filter(place => given.all(each => each.place != place))
}

pub fn all_outcomes(regatta: Regatta) -> List<Outcome> {
  permutations(places_left(regatta)).map(left => outcome_of(regatta, hand_out(regatta, left)))
}

pub fn hand_out(regatta: Regatta, take left: List<Int>) -> List<Int> {
  regatta.boats.map(boat => if boat.given is some(given) {
    given.place else 0
  } else {
    left.remove(0)
  })
}

fn permutations(places: [Int]) -> List<List<Int>> {
  if places.is_empty() { return [[]] }
  places.flat_map(
    last => permutations(places.filter(place => place != last)).map(rest => rest + [last])
  )
}

pub fn Outcome.meets(self, boat: Int, condition: Condition) -> Bool {
  @places[boat] <= condition.worst_place
    and condition.gaps.all(gap => @places[gap.rival] >= @places[boat] + gap.lead)
}

// The open boats that beat a given boat from some places left but not all, with the last such
// place.
pub fn threats_to(regatta: Regatta, boat: Int) -> List<(Int, Int)> {
  rules = regatta.rules
  left = places_left(regatta)
  own = score_sheet(rules, regatta.boats[boat], regatta.boats[boat].given?.place else 0)
  var threats = List<(Int, Int)>()
  for rival, other in regatta.boats {
    if other.given is not none { continue }
    beating = left.filter(place => is_ahead(rules, score_sheet(rules, other, place), own))
    if beating.size < left.size and beating.last() is some(last) { threats.push((rival, last)) }
  }

  threats
}
