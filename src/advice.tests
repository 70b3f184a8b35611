import ./read_back
import ./results_file

fn lines_for(goals: [Goal]) -> Text {
  regatta = results_file.parse("discards 0\nAnn:\nBo:\nLee, Cy:")
  threats: List<Threat> = [Threat { rival: 1, last_place: 2 }, Threat { rival: 2, last_place: 1 }]
  guarantee_lines(regatta.boats, PlacesLeft(regatta), threats, goals)
}

test "ordinals" {
  expect [1, 2, 3, 4, 11, 12, 13, 21, 102, 113].map(ordinal).join(" ")
    == "1st 2nd 3rd 4th 11th 12th 13th 21st 102nd 113th"
}

test "a sailor who has a medal in every order is told that she has to finish" {
  (medal, name) =
    each((Medal.gold, "Gold"), (Medal.silver, "Silver or better"), (Medal.bronze, "A medal"))
  expect lines_for([Goal { medal, verdict: :certain }])
    == "{name} is guaranteed by finishing, in any place.\n"
}

test "a given boat's threats are listed only if a medal is in doubt" {
  secured: List<Goal> = [
    Goal { medal: :silver, verdict: :secured },
    Goal { medal: :bronze, verdict: :secured },
  ]
  expect lines_for([Goal { medal: :gold, verdict: :out_of_reach }] + secured)
    == "Gold is out of reach.\nSilver or better is guaranteed by this result.\n"
  expect lines_for([Goal { medal: :gold, verdict: :in_doubt(0) }] + secured) == """
    These may yet beat her:
      Bo, by finishing 2nd or better
      Lee, Cy, by finishing 1st
    Gold is guaranteed if none of them does.
    Silver or better is guaranteed by this result.

    """
}

test "every part of a condition is put into words" {
  boats = ["A", "B", "C", "D", "E"].map(name => Boat { name, scores: [] })
  gaps: List<Gap> = [
    Gap { rival: 1, lead: 2 },
    Gap { rival: 2, lead: 1 },
    Gap { rival: 3, lead: -1 },
  ]
  expect describe(boats, boats.size, Condition { worst_place: 3, gaps })
    == "3rd or better, at least 2 places ahead of B, ahead of C and within 1 place of D"
  expect describe(boats, boats.size, Condition {
    worst_place: 5,
    gaps: [Gap { rival: 4, lead: -2 }],
  }) == "within 2 places of E"

  expect describe(boats, boats.size, Condition { worst_place: 1, gaps: [] }) == "1st"
}

type Place = Int where 1 <= it <= 120
type Lead = Int where -120 < it < 120 and it != 0

// Words that asked for more than the condition does would still be a true guarantee.
test "a condition's words read back as just that condition" (
  worst_place: Place,
  first: Lead,
  more: [Lead?; 4],
) {
  boats = List.filled_by(120, number => Boat { name: "B{number}", scores: [] })
  var condition = Condition { worst_place, gaps: [Gap { rival: 119, lead: first }] }
  for at, drawn in more {
    if drawn is some(lead) { condition.gaps.push(Gap { rival: at + 1, lead }) }
  }

  names = boats.map(boat => boat.name)
  expect read_back.read_condition(describe(boats, boats.size, condition), 0, names) == condition
}

test "a crew's name isn't mistaken for two rivals" {
  boats = ["Ann", "Bo", "Ann and Bo", "Lee, Cy", "Sandy"].map(name => Boat { name, scores: [] })
  expect describe(boats, boats.size, Condition {
    worst_place: 5,
    gaps: [Gap { rival: 2, lead: 1 }],
  }) == `ahead of "Ann and Bo"`

  gaps: List<Gap> = [Gap { rival: 3, lead: -2 }, Gap { rival: 4, lead: 1 }]
  expect describe(boats, boats.size, Condition { worst_place: 3, gaps })
    == `3rd or better, within 2 places of "Lee, Cy" and ahead of Sandy`
  for name in ["Ann & Bo", "ANN AND BO"] { expect as_one_name(name) == "\"{name}\"" }
}

type NamePiece = Int where 0 <= it < 9

test "a condition reads back the same, even if names have its words or quotes in them" (
  drawn: [[NamePiece; 3]; 3],
) {
  pieces = ["", " Bo", " and", ",", " ahead of", " 2nd or better", `"`, ` "A"`, ` "`]
  var names: List<Text> = ["Own", "Ann", "Bo"]
  for choices in drawn {
    names.push_unique("Ann" + choices.map(at => pieces[at]).join(""))
  }

  boats = names.map(name => Boat { name, scores: [] })
  gaps = List.filled_by(names.size - 1, at => Gap { rival: at + 1, lead: 1 })
  condition = Condition { worst_place: 2, gaps }
  expect read_back.read_condition(describe(boats, boats.size, condition), 0, names) == condition
}
