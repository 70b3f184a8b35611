// A regatta as it stands before its last race, the finale.
import ./codes { Code }
import ./race_score { Score, Tenths }

// This range is far beyond any real event's, and keeps a series total from overflowing.
pub type Weight = Tenths where 0 < it <= 1_000

// A result in the finale that the report supposes. It has a place, a code or both.
pub data Given { place: Int?, code: Code?, score: Score }

// A boat has one score for each race sailed, in the order of the races. She's *open* unless her
// result in the finale is given.
pub data Boat { name: Text, scores: List<Score>, given: Given? = none }

pub data Race { weight: Weight = 1, is_discardable: Bool = true }

// A8.1 and A8.2 are in Appendix A of the Racing Rules of Sailing.
pub table Tiebreak | word: Str {
  finale           | "finale"         // the better place in the finale
  best_scores      | "best-scores"    // A8.1: the scores that count, from best to worst
  latest_scores    | "latest-scores"  // A8.2: all scores, from the finale backward
}

pub data Rules { sailed: List<Race>, finale: Race, discards: Size, tiebreaks: List<Tiebreak> }

// The boats are all those that sail the finale. The other entries don't, and can't win a medal.
pub data Regatta { rules: Rules, boats: List<Boat>, other_entries: Size = 0 }

// Places run from 1 to the number of boats that take one.
pub fn Regatta.last_place(self) -> Int {
  @boats.count(boat => boat.given is none or boat.given?.place is not none)
}
