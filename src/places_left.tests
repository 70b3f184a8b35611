import ./results_file
import ./what_if

fn left_after(arguments: [Text]) -> PlacesLeft {
  PlacesLeft(what_if.suppose(results_file.parse("discards 0\nA:\nB:\nC:\nD:\nE:"), arguments))
}

test "a given boat takes her place, or the last one goes if she has none" {
  expect left_after([]).places == [1, 2, 3, 4, 5]
  expect left_after(["A:OCS", "B:3/SCP=5", "D:1"]).places == [2, 4]
  expect left_after(["A:2", "B:DNF", "C:1", "D:RDG=2", "E:3"]).places.is_empty()
}

test "slots number the places left" {
  left = left_after(["A:1", "B:3"])
  expect [1, 2, 3].map(slot => left.place_of(slot)) == [2, 4, 5]
  expect [-1, 1, 2, 3, 4, 5, 6].map(place => left.slots_up_to(place)) == [0, 0, 1, 1, 2, 3, 3]
}
