import ./race_score { Tenths }
import ./regatta { Given }

fn boat(places: [Int]) -> Boat {
  Boat { name: "Ann", scores: places.map(place => Score { points: Tenths.units(place * 10) }) }
}

fn three_races(discards: Size, tiebreaks: [Tiebreak] = [], finale: Race = Race {}) -> Rules {
  Rules { sailed: List.filled(3, Race {}), finale, discards, tiebreaks }
}

test "the worst score is discarded, even if it's the finale's" {
  expect points_so_far(three_races(1), boat([1, 7, 2])) == 3
  expect standing(three_races(1), boat([1, 7, 2]), 4).total == 700
  expect standing(three_races(1), boat([1, 7, 2]), 9).total == 1000
}

test "a medal race counts double and isn't discarded" {
  rules = three_races(1, finale: Race { weight: 2, is_discardable: false })
  expect standing(rules, boat([1, 7, 2]), 9).total == 2100
}

test "the worst score is judged after its weight" {
  expect standing(three_races(1, finale: Race { weight: 1.5 }), boat([1, 7, 2]), 5).total == 1000
}

test "a score that has to count is kept, however many discards there are" {
  var ann = boat([1, 7, 2])
  ann.scores[1].is_discardable = false
  expect points_so_far(three_races(1), ann) == 8
  expect points_so_far(three_races(3), ann) == 7
}

test "tiebreaks apply in the order given" {
  ann = boat([1, 4, 4])
  bo = boat([3, 3, 4])
  by_best = three_races(0, [:best_scores, :finale])
  by_finale = three_races(0, [:finale, :best_scores])
  expect standing(by_best, ann, 3) < standing(by_best, bo, 2)
  expect standing(by_finale, bo, 2) < standing(by_finale, ann, 3)
  expect standing(three_races(0), bo, 2) == standing(three_races(0), ann, 3)
}

test "best-scores ignores a discarded score, and latest-scores uses it" {
  ann = boat([1, 2, 3])
  bo = boat([3, 1, 2])
  by_best = three_races(1, [:best_scores])
  by_latest = three_races(1, [:latest_scores])
  expect standing(by_best, ann, 8) == standing(by_best, bo, 9)
  expect standing(by_latest, ann, 8) < standing(by_latest, bo, 9)
}

test "a later tiebreak doesn't overturn an earlier one, where one boat counts more scores" {
  var bo = boat([0, 0, 0])
  for edit score in bo.scores { score.is_discardable = false }
  for rules in [three_races(2, [:best_scores]), three_races(2, [:best_scores, :finale])] {
    expect standing(rules, boat([0, 0, 3]), 1) < standing(rules, bo, 2)
  }
}

test "no other choice of discards gives a lower total" (drawn: [(u8, Bool); 5]) {
  scores = drawn.map(((points, is_discardable)) => Weighted { hundredths: points, is_discardable })
  for discards in 0..=5 {
    var totals = List<Int>()
    for choice in 0..32 {
      dropped =
        [0, 1, 2, 3, 4].filter(race => ((choice >> race) & 1) == 1).map(race => scores[race])
      if dropped.size <= discards and dropped.all(score => score.is_discardable) {
        totals.push(scores.sum(score => score.hundredths) - dropped.sum(score => score.hundredths))
      }
    }

    expect totals.min() == counted_scores(scores, discards).sum()
  }
}

fn Boat.with_result(self, place: Int?, score: Score) -> Boat {
  Boat { ..self, given: Given { place, code: :rdg, score } }
}

test "a given result is weighted, and discarded unless it or the finale has to count" {
  ocs = boat([1, 7, 2]).with_result(none, Score { points: 11 })
  dne = boat([1, 7, 2]).with_result(none, Score { points: 11, is_discardable: false })
  medal_race = three_races(1, finale: Race { weight: 2, is_discardable: false })
  expect given_standing(three_races(1), ocs).total == 1000
  expect given_standing(three_races(1), dne).total == 1400
  expect given_standing(medal_race, ocs).total == 2500
}

test "the finale tiebreak goes by place, and the others by points" {
  penalized = boat([1, 1, 1]).with_result(1, Score { points: 5 })
  redressed = boat([2, 2, 3]).with_result(none, Score { points: 1 })
  retired = boat([1, 1, 2]).with_result(none, Score { points: 4 })
  open = boat([2, 2, 2])

  by_place = three_races(0, [:finale])
  expect given_standing(by_place, penalized) < standing(by_place, open, 2)
  expect standing(by_place, open, 2) < given_standing(by_place, redressed)
  expect given_standing(by_place, redressed) == given_standing(by_place, retired)

  by_points = three_races(0, [:latest_scores])
  expect given_standing(by_points, redressed) < standing(by_points, open, 2)
  expect given_standing(by_points, retired) < given_standing(by_points, penalized)
}
