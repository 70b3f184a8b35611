// What each scoring code means, in the results file and in `--if`.
import ./race_score { Score, parse_points }

// An unplaced boat never had a place in the race, or has lost it. With a penalty she keeps her
// place, and scores no better than it. Redress may be any points, with a place or without.
pub table Kind | needs_points: Bool | may_have_place: Bool | may_lack_place: Bool {
  unplaced     | false              | false                | true
  penalty      | true               | true                 | false
  redress      | true               | true                 | true
}

pub table Code | word: Str | kind: Kind | is_discardable: Bool {
  dnc          | "DNC"     | :unplaced  | true
  dns          | "DNS"     | :unplaced  | true
  ocs          | "OCS"     | :unplaced  | true
  ufd          | "UFD"     | :unplaced  | true
  bfd          | "BFD"     | :unplaced  | true
  nsc          | "NSC"     | :unplaced  | true
  dnf          | "DNF"     | :unplaced  | true
  ret          | "RET"     | :unplaced  | true
  dsq          | "DSQ"     | :unplaced  | true
  dne          | "DNE"     | :unplaced  | false
  dgm          | "DGM"     | :unplaced  | false
  rdg          | "RDG"     | :redress   | true
  scp          | "SCP"     | :penalty   | true
  zfp          | "ZFP"     | :penalty   | true
  dpi          | "DPI"     | :penalty   | true
  stp          | "STP"     | :penalty   | true
}

pub type BadCode = not_a_score | needs_points(Code) | needs_fleet_size(Code)

// Reads a code in either case, with or without its points, as in dnf or RDG=3.4. One that doesn't
// give or need them scores one more than the fleet's size (rule A5.2).
pub fn parse(word: Str, fleet_size: Size?) -> (Code, Score) {
  upper = word.upper_ascii()
  (letters, digits) = upper.cut('=')
  code = Code.all.first_where(each => each.word == letters) else fail BadCode.not_a_score

  points = if digits is some(own) {
    parse_points(own) else fail BadCode.not_a_score
  } else if code.kind.needs_points {
    fail BadCode.needs_points(code)
  } else {
    boats = fleet_size else fail BadCode.needs_fleet_size(code)
    Score.for_place(boats + 1).points
  }

  (code, Score { points, is_discardable: code.is_discardable })
}
