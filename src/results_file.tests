import random
import ./model

fn mistake_in(text: Str) -> Text {
  _ = parse(text) catch mistake { return "{mistake.line_number else 0}: {mistake.message}" }
  "accepted"
}

test "reads every rule, wherever it stands" {
  regatta = parse(
    "# Day 2: windy\r\ndiscards 1\nAnn: 1 2\n\nweights 1 1.5 2\nkeep 1 finale\ntiebreaks finale"
  )
  expect regatta.rules == Rules {
    sailed: [Race { is_discardable: false }, Race { weight: 1.5 }],
    finale: Race { weight: 2, is_discardable: false },
    discards: 1,
    tiebreaks: [:finale],
  }
}

test "ties are broken as in Appendix A unless the file says otherwise" {
  expect parse("discards 0\nAnn:").rules.tiebreaks == [:best_scores, :latest_scores]
  expect parse("discards 0\ntiebreaks none\nAnn:").rules.tiebreaks.is_empty()
}

test "reads every kind of score" {
  boat =
    parse("discards 1\nentries 20\nfinalists 1\n#12 Zoë: 4 (2.5) dnf RDG=3.4 DNE DNE=9").boats[0]
  expect boat.name == "#12 Zoë"
  expect boat.scores.map(score => score.points.units) == [40, 25, 210, 34, 210, 90]
  expect boat.scores.map(score => score.is_discardable) == [true, true, true, true, false, false]
}

test "each code scores as README.md says" {
  for code in "DNC DNS OCS UFD BFD NSC DNF RET DSQ DNE DGM".words() {
    is_discardable = code != "DNE" and code != "DGM"
    expect parse("discards 0\nentries 20\nfinalists 1\nAnn: {code} {code}=7").boats[0].scores
      == [Score { points: 21, is_discardable }, Score { points: 7, is_discardable }]
  }

  for code in "RDG SCP ZFP DPI STP".words() {
    expect parse("discards 0\nAnn: {code}=7").boats[0].scores == [Score { points: 7 }]
    expect mistake_in("discards 0\nentries 20\nAnn: {code}")
      .starts_with("3: {code} needs its points")
  }
}

test "a regatta that's written out reads back the same" (seed: u64, size: model.FleetSize) {
  regatta = model.series_from(seed, size)
  expect parse(model.results_text(regatta)) == regatta
}

test "no rule can be given twice" {
  rule = each("weights 1 2", "keep 1", "tiebreaks none", "entries 5", "finalists 1")
  expect mistake_in("discards 0\nAnn: 1\n{rule}\n{rule}") == "4: '{rule.cut(' ').0}' is given twice"
}

test "refuses what isn't a score" {
  word = each("-1", "1.25", "100001", "99999999999999999999", "(3", "XYZ", "XYZ=3", "RDG=", "1,")
  expect mistake_in("discards 0\nAnn: {word}")
    == "2: '{word}' isn't a score such as 4, 2.5, DNF or RDG=3.4"
}

test "doesn't guess a code's points" {
  expect mistake_in("discards 0\nAnn: DNF").starts_with("2: DNF needs an 'entries' line")
  expect mistake_in("discards 0\nentries 9\nAnn: RDG") == "3: RDG needs its points, as in RDG=3.4"
}

test "refuses a mistake in the boats" {
  expect mistake_in("discards 0").starts_with("0: there are no boats")
  expect mistake_in("discards 0\nAnn: 1\nANN: 2") == "3: ANN is listed twice"
  expect mistake_in("discards 0\nAnn: 1 2\nBo: 2") == "3: Bo has 1 score, but Ann has 2"
  expect mistake_in("discards 0\n: 1") == "2: the boat has no name"
  expect mistake_in("discards 0\nA\u{1b}nn: 1") == "2: the name has a control character"
}

test "refuses a mistake in the rules" {
  expect mistake_in("Ann: 1").starts_with("0: say how many scores are discarded")
  expect mistake_in("Ann: 1\ndiscards 2") == "2: 'discards' takes one number, from 0 to 1"
  for (rule, message) in [
    ("discards 0", "'discards' is given twice"),
    ("discard 1", "expected a boat"),
    ("entries: 5", "write the rule 'entries' without a colon"),
    ("entries 1", "'entries' takes one number, from 2 to 99999"),
    ("weights 2", "'weights' takes one number for each race and the finale, 2 in all"),
    ("weights 1 0", "'0' isn't a weight"),
    ("keep", "'keep' takes"),
    ("keep 3", "'keep' takes 'finale' or race numbers from 1 to 2"),
    ("tiebreaks", "'tiebreaks' takes"),
    ("tiebreaks none finale", "'tiebreaks' takes"),
    ("tiebreaks finale finale", "'tiebreaks' takes"),
  ] {
    expect mistake_in("discards 0\nAnn: 1\nBo: 2\n{rule}").starts_with("4: {message}")
  }
}

test "'finalists' is just the number of boats listed" {
  entries = each("", "entries 2", "entries 10")
  rule = "finalists"
    + each("", " 0", " 1", " 10", " -2", " 99999999999999999999", " 2.0", " two", " 2 2", " : 2")
  expect mistake_in("discards 0\nAnn: 1\n{rule}\nBo: 2\n{entries}")
    == "3: '{rule}' doesn't match the 2 boats listed. "
      + "List every boat that sails the finale, and count them in one whole number"
}

// Any column may be sums, even the first two, and some are a tenth off for one boat.
test "a file is refused just when it has totals, and their first column is named" (
  seed: u64,
  size: model.FleetSize,
) {
  var rng = random.new(seed), rows = List.filled(size, List<Int>())
  columns = rng.below(8)
  for column in 0..columns {
    is_sums = rng.below(2) == 0
    for edit row in rows {
      row.push(if is_sums { row.sum() } else { 5 * rng.below(2 * size + 3) })
    }

    if rng.below(3) == 0 { rows[rng.below(size)][column] += 1 }
  }

  var text = "discards {rng.below(columns + 1)}\nentries {size}\n"
  for boat, row in rows {
    words = row.map(tenths => any_spelling(tenths, size, edit rng))
    text += "B{boat}: {words.join(" ")}\n"
  }

  totals = List.filled_by(columns, at => at >= 2 and rows.all(row => row[at] == row[..at].sum()))
  if size >= 3 and totals.find(true) is some(at) {
    expect mistake_in(text).starts_with("0: column {at + 1} of the scores looks like totals")
  } else {
    expect mistake_in(text) == "accepted"
  }

  expect mistake_in("{text}weights{" 1".repeat(columns + 1)}") == "accepted"
}

fn any_spelling(tenths: Int, entries: Int, edit rng: random.Rng) -> Text {
  if tenths == 10 * (entries + 1) { return "DNF" }
  points = Tenths.units(tenths)
  ["{points}", "({points})", "RDG={points}", "DNE={points}"][rng.below(4)]
}

test "a file's other mistakes come before its totals" {
  (line, message) = each(
    ("Di: 4 4", "5: Di has 2 scores"),
    ("Di: 4 4 x", "5: 'x' isn't a score"),
    ("ann: 4 4 8", "5: ann is listed twice"),
    ("keep 5", "5: 'keep' takes"),
    ("weights 1 1 1", "5: 'weights' takes"),
    ("finalists 4", "5: 'finalists 4' doesn't match"),
    ("entries 4", "0: the file lists only 3 of the 4 entries"),
  )
  expect mistake_in("discards 0\nAnn: 1 1 2\nBo: 2 2 4\nCy: 3 3 6\n{line}").starts_with(message)
}

test "a damaged file is read or refused, without a panic" (position: u16, new_byte: u8?) {
  var input = copy "discards 1\nentries 9\nfinalists 2\nweights 1 1 2\nkeep 3\ntiebreaks finale\nA: 1 DNF\nB: (2) RDG=1.5".bytes
  index = Int(position) % input.size
  if new_byte is some(byte) { input[index] = byte } else { input.truncate(index) }
  expect not mistake_in(input.utf8_lossy()).is_empty()
}

test "refuses two lines that have run together" {
  (line, message) = each(
    ("Ann: 1 2 Zed: 20 20", "there are scores before the last colon"),
    ("Ann: 1 2 # before redress: 9 9", "there are scores before the last colon"),
    ("keep finaleAnn: 1 2", "'keep' takes"),
    ("# Day 2\rAnn: 1 2", "a line has to end with LF or CR LF"),
  )
  expect mistake_in("discards 0\n{line}\nBo: 2 1").starts_with("2: {message}")
}

// What an editor may show as the end of a line, other than LF and CR LF.
const odd_endings: List<Text> = ["\r", "\u{b}", "\u{c}", "\u{85}", "\u{2028}", "\u{2029}"]

// Without a race sailed, "Ann: Bo:" could be one boat's name, so every boat here has a score.
test "a damaged line break never loses a boat or a rule" (seed: u64, size: model.FleetSize) {
  var rng = random.new(seed)
  var lines: List<Text> = ["discards 1", "entries 9", "keep finale", "tiebreaks none", "# Day 2"]
  scores = ["4", "12.5", ".5", "+1", "-0", "(3)", "DNF", "dne", "(OCS)", "RDG=3.4"]
  races = 1 + rng.below(3)
  lines.push("weights{" 1".repeat(races)} 2")
  lines.push("finalists {size}")
  for boat in 0..size {
    drawn = List.filled_by(races, _ => scores[rng.below(scores.size)])
    lines.push("B{boat}: {drawn.join(" ")}")
  }

  rng.shuffle(edit lines)
  expect parse(lines.join("\n")).boats.size == size
  for at in 1..lines.size {
    // What follows a comment on its own line is part of the comment.
    joints = if lines[at - 1].starts_with("#") {
      odd_endings
    } else {
      odd_endings + ["", " ", "\t"]
    }

    for joint in joints {
      damaged = lines[..at].join("\n") + joint + lines[at..].join("\n")
      expect parse(damaged) fails Mistake { .. }

      // A lost boat has to be noticed even where `finalists` doesn't give it away.
      expect parse(damaged.replace("finalists {size}", "finalists {size - 1}")) fails Mistake { .. }
    }
  }
}

test "a rule, a comment or a boat isn't taken for one more boat because of how it's typed" {
  (line, message) = each(
    ("Keep: 2", "write the rule 'keep' without a colon"),
    ("Finalists: 2", "write the rule 'finalists' without a colon"),
    ("#\u{a0}Races sailed: 1", "a comment begins with # and a plain space"),
    ("\u{feff}# Races sailed: 1", "a comment begins with # and a plain space"),
    ("Ann  Lee: 1", "Ann  Lee is listed twice"),
    ("AnnLee: 1", "AnnLee is listed twice"),
    ("\u{200b}: 1", "the boat has no name"),
  )
  expect mistake_in("discards 1\nAnn Lee: 1\n{line}") == "3: {message}"
}

test "names that only resemble a rule, a comment or each other are boats" {
  names = [
    "Keep Calm", "#12", "Boat # 12", "Ann Lee", "Ann-Lee", "Tie Breaks", "Chloé", "Chloe", "Ed: II",
  ]
  regatta = parse("discards 0\n{names.map(name => "{name}: 1\n").join("")}")
  expect regatta.boats.map(boat => boat.name).join("|") == names.join("|")
}

// Changes the text's case and spaces, and adds characters that can't be seen.
fn retyped(text: Str, edit rng: random.Rng) -> Text {
  spaces = [" ", "  ", "\u{a0}", "\u{202f}", "\u{3000}"]
  unseen = ["\u{ad}", "\u{200b}", "\u{200d}", "\u{2060}", "\u{feff}"]
  var typed = ""
  for c in text.chars {
    if rng.below(6) == 0 { typed += unseen[rng.below(unseen.size)] }
    if c == ' ' {
      typed += spaces[rng.below(spaces.size)]
    } else {
      typed.push_char(if rng.below(4) == 0 { unicode.upper_char(c) } else { c })
    }
  }

  typed
}

test "a line that's no new boat adds none, however it's typed" (seed: u64) {
  var rng = random.new(seed)
  for name in rule_names + ["", "# Races sailed", "Zoë Lee"] {
    regatta = parse("discards 0\nZoë Lee: 1\n{retyped(" {name}", edit rng)}: 1") catch _ {
      continue
    }

    expect regatta.boats.size == 1
  }
}
