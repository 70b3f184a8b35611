import ./model
import ./results_file
import ./what_if

fn level_fleet(boats: Int, sailed: Int) -> Regatta {
  lines = List.filled_by(boats, number => "B{number}:{" 1".repeat(sailed)}")
  results_file.parse("discards 0\n{lines.join("\n")}")
}

test "the contenders are the boats that some order puts on the podium" (
  seed: u64,
  size: model.FleetSize,
) {
  regatta = each(model.regatta_from(seed, size), model.what_if_from(seed, size))
  outcomes = model.all_outcomes(regatta)
  expected = List
    .filled_by(size, boat => boat)
    .filter(boat => outcomes.any(outcome => outcome.ranks[boat] <= 3))
  finale = Finale(regatta)
  expect find(finale).map(contender => finale.fleet[contender.boat]).sorted() == expected
}

test "a boat that needs two rivals both to finish last isn't a contender" {
  finale = Finale(results_file.parse("discards 0\nA: 1\nB: 2\nC: 10\nD: 10\nE: 13.5"))
  expect find(finale).map(contender => contender.boat) == [0, 1, 2, 3]
}

test "too much counting is refused, and nobody is left out to make it fit" {
  finale = Finale(level_fleet(5, 1))
  expect find(finale, work_limit: 625).size == 5
  expect find(finale, work_limit: 624) fails :open_race(5, 5)
}

test "a boat that can't reach the podium doesn't make a regatta too large" {
  finale = Finale(results_file.parse("discards 0\nA: 1\nB: 2\nC: 10\nD: 10\nE: 13.5"))
  expect find(finale, work_limit: 500).size == 4
  expect find(finale, work_limit: 499) fails :open_race(5, 4)
}

test "a given result can bring a boat into contention, and the limit counts her" {
  regatta = results_file.parse("discards 0\nA: 1\nB: 2\nC: 3\nD: 20\nE: 20")
  expect find(Finale(regatta), work_limit: 375).size == 3

  finale = Finale(what_if.suppose(regatta, ["A:DSQ=40", "B:1"]))
  expect find(finale, work_limit: 500).map(contender => finale.fleet[contender.boat])
    == [2, 3, 4, 1]
  expect find(finale, work_limit: 499) fails :open_race(5, 4)
}

test "too many boats or races are refused" {
  expect prepare_finale(level_fleet(1001, 1)) fails :boats(1001)
  expect prepare_finale(level_fleet(1000, 25)) fails :races(1000, 26)
}
