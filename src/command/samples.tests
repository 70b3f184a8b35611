// Results files for the tests in this folder.

// Ann loses gold only if she's 3 places behind Bo. Cy and Di race each other for bronze.
pub const two_duels = "discards 0\ntiebreaks finale\nCy: 10\nAnn: 1\nBo: 4\nDi: 10\nEd: 30\n"

pub const four_boats = "discards 1\nAnn: 4 4 3\nBo: 1 1 4\nCy: 3 2 1\nDi: 2 3 2\n"

pub const four_leaders = "discards 0\nAna: 1\nBo: 5\nCy: 6\nDi: 7\n"

pub const four_finalists = "entries 24\nfinalists 4\ndiscards 0\nweights 1 1 2\nkeep finale\n"
  + "tiebreaks finale\nAna: 1 1\nBo: 2 4\nCy: 4 6\nDi: 9 8\n"

pub const medal_race: Str = embed "../../examples/medal-race.txt"

// This is one boat more than the limit.
pub const crowd = "discards 0\n" + List.filled_by(1001, number => "B{number}: 1\n").join("")
