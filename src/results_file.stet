// Reads a results file: a line for each of the event's rules, and one for each boat.
import unicode
import ./boat_names { name_key, spaced_key }
import ./codes { Code }
import ./race_score { Score, Tenths, parse_points }
import ./regatta { Boat, Race, Regatta, Rules, Tiebreak, Weight }

pub data Mistake { line_number: Int? = none, message: Text }

// A rule's name and its values, or a boat's name and her scores.
data Line { number: Int, name: Text, words: List<Text> }
data Lines { rules: Map<Text, Line>, boats: List<Line> }

const rule_names: List<Text> = ["discards", "weights", "keep", "tiebreaks", "entries", "finalists"]

pub fn parse(text: Str) -> Regatta {
  // No boat that sails the finale is missing. Every entry sails it, unless `finalists` says not.
  claim if succeeds and split_lines(text) returns given {
    sailing = given.number_for("finalists") else given.number_for("entries")
    sailing is none or sailing == result.boats.size
  }

  // Every entry is either listed or counted among those that don't sail.
  claim if succeeds and split_lines(text) returns given {
    result.boats.size + result.other_entries == (given.number_for("entries") else result.boats.size)
  }

  // With three boats or more, no column of totals is a race, unless `weights` counts it as one.
  claim if succeeds and split_lines(text) returns given {
    given.rules.has("weights")
      or result.boats.size < 3
      or every race in 2..result.rules.sailed.size { not is_totals(result.boats, race) }
  }

  lines = split_lines(text)
  first = lines.boats.first()
    else fail Mistake { message: "there are no boats. List each as in 'Ann: 1 4 2'" }
  rules = parse_rules(lines.rules, first.words.size)
  entries = lines.rules.get("entries")?.only_number(lines.boats.size, 99_999)

  var boats = List<Boat>(), names = Set<Text>()
  for line in lines.boats {
    if not names.add(name_key(line.name)) { fail line.mistake("{line.name} is listed twice") }

    if line.words.size != first.words.size {
      scores = line.words.size.with_noun("score", "scores")
      fail line.mistake("{line.name} has {scores}, but {first.name} has {first.words.size}")
    }

    boats.push(Boat {
      name: line.name,
      scores: line.words.map(word => parse_score(line, word, entries)),
    })
  }

  entered = entries else boats.size
  check_finalists(lines, entered)

  // `weights` counts the races, and with fewer than three boats a race is often a sum by chance.
  if not lines.rules.has("weights") and boats.size >= 3 {
    check_no_totals(boats, rules.sailed.size)
  }

  Regatta { rules, boats, other_entries: entered - boats.size }
}

spec fn Lines.number_for(self, rule: Str) -> Int? {
  line = try @rules.get(rule)
  line.words.first()?.to_int()
}

spec fn is_totals(boats: [Boat], column: Int) -> Bool {
  every boat in boats {
    boat.scores.get(column) is some(score)
      and score.points.units == boat.scores[..column].sum(earlier => earlier.points.units)
  }
}

// Any line with a colon looks like a boat's, so this refuses those that were meant as something
// else.
fn check_name(line: Line) {
  // A space counts here, since it's what tells a comment from the boat "#12".
  key = spaced_key(line.name)
  if key.is_empty() { fail line.mistake("the boat has no name") }
  if rule_names.has(key) { fail line.mistake("write the rule '{key}' without a colon") }
  if key.starts_with("# ") {
    fail line.mistake("a comment begins with # and a plain space")
  }

  if line.name.chars.any(c => c.is_unsafe_to_print()) {
    fail line.mistake("the name has a control character")
  }

  if line.name.split(':').list()[1..].any(begins_like_score) {
    fail line.mistake(
      "there are scores before the last colon. Give each boat or comment its own line"
    )
  }
}

fn begins_like_score(text: Str) -> Bool {
  upper = text.trim().upper_ascii()
  first = upper.get(0) else return false
  first is '0'..='9' | '.' | '+' | '-' | '(' or Code.all.any(code => upper.starts_with(code.word))
}

fn Line.mistake(self, message: Str) -> Mistake { Mistake { line_number: @number, message } }

fn Line.only_number(self, low: Int, high: Int) -> Int {
  if @words is [word] and word.to_int() is some(number) and low <= number <= high { return number }
  fail @mistake("'{@name}' takes one number, from {low} to {high}")
}

fn split_lines(text: Str) -> Lines {
  var lines = Lines { rules: Map(), boats: [] }
  for index, content in text.lines() {
    number = index + 1
    if content.trim().chars.any(is_line_break) {
      fail Mistake { line_number: number, message: "a line has to end with LF or CR LF" }
    }

    // A comment's # stands alone, so that a boat called "#12" isn't silently left out.
    first_word = content.words().first() else continue
    if first_word == "#" { continue }

    line = Line { number, name: first_word, words: words_of(content)[1..] }
    if rule_names.has(line.name) {
      if lines.rules.has(line.name) { fail line.mistake("'{line.name}' is given twice") }
      lines.rules[first_word] = line
    } else if content.cut_last(':') is (name, some(scores)) {
      lines.boats.push(Line { number, name: unicode.trim(name), words: words_of(scores) })
    } else {
      fail line.mistake("expected a boat, as in 'Ann: 1 4 2', or one of {rule_names.join(", ")}")
    }
  }

  for line in lines.boats { check_name(line) }

  lines
}

// An editor may show a new line after any of these, where `lines` sees none.
fn is_line_break(c: Char) -> Bool {
  c is '\r' | '\u{b}' | '\u{c}' | '\u{85}' | '\u{2028}' | '\u{2029}'
}

fn words_of(text: Str) -> List<Text> { text.words().map(word => "{word}") }

fn parse_rules(lines: Map<Text, Line>, sailed_count: Size) -> Rules {
  var races = List.filled(sailed_count + 1, Race {})
  if lines.get("weights") is some(line) { apply_weights(line, edit races) }
  if lines.get("keep") is some(line) { apply_keep(line, edit races) }

  // Events differ too much for a default to be safe.
  discards = lines.get("discards")
    else fail Mistake { message: "say how many scores are discarded, as in 'discards 1'" }

  Rules {
    sailed: races[..sailed_count],
    finale: races[sailed_count],
    discards: discards.only_number(0, sailed_count),
    tiebreaks: if lines.get("tiebreaks") is some(line) {
      parse_tiebreaks(line)
    } else {
      [:best_scores, :latest_scores]
    },
  }
}

fn apply_weights(line: Line, edit races: List<Race>) {
  if line.words.size != races.size {
    fail line.mistake(
      "'weights' takes one number for each race and the finale, {races.size} in all"
    )
  }

  for race, word in line.words {
    races[race].weight = parse_weight(word)
      else fail line.mistake("'{word}' isn't a weight from 0.1 to 1000, in tenths")
  }
}

fn apply_keep(line: Line, edit races: List<Race>) {
  mistake = line.mistake("'keep' takes 'finale' or race numbers from 1 to {races.size}")
  if line.words.is_empty() { fail mistake }
  for word in line.words {
    number = if word == "finale" { races.size } else { word.to_int() else fail mistake }
    if not (1 <= number <= races.size) { fail mistake }
    races[number - 1].is_discardable = false
  }
}

fn parse_tiebreaks(line: Line) -> List<Tiebreak> {
  if line.words is ["none"] { return [] }
  choices = Tiebreak.all.map(tiebreak => tiebreak.word).join(", ")
  mistake = line.mistake("'tiebreaks' takes 'none', or any of {choices}, each at most once")
  if line.words.is_empty() or Set.of(line.words).size < line.words.size { fail mistake }
  line.words.map(
    word => Tiebreak.all.first_where(tiebreak => tiebreak.word == word) else fail mistake
  )
}

// Only the file can say whether its boats are a medal race, or the leaders of a fleet that all
// sails.
fn check_finalists(lines: Lines, entered: Int) {
  listed = lines.boats.size
  if lines.rules.get("finalists") is some(line) {
    if line.words is [word] and word.to_int() == listed { return }
    rule = ([line.name] + line.words).join(" ")
    fail line.mistake(
      "'{rule}' doesn't match the {listed.with_noun("boat", "boats")} listed. "
        + "List every boat that sails the finale, and count them in one whole number"
    )
  }

  if entered > listed {
    fail Mistake {
      message: "the file lists only {listed} of the {entered} entries. "
        + "List every boat that sails the finale or, if only these do, add 'finalists {listed}'",
    }
  }
}

fn check_no_totals(boats: [Boat], columns: Size) {
  claim succeeds == every column in 2..columns { not is_totals(boats, column) }

  var sums = List.filled(boats.size, 0)
  for column in 0..columns {
    invariant sums.size == boats.size and every at, boat in boats {
      column <= boat.scores.size
        and sums[at] == boat.scores[..column].sum(earlier => earlier.points.units)
    }

    tenths = boats.map(boat => boat.scores[column].points.units)
    if column >= 2 and tenths == sums {
      fail Mistake {
        message: "column {column + 1} of the scores looks like totals, since it's every boat's sum "
          + "of her earlier scores. Either remove it or, if it really is a race, add a 'weights' line",
      }
    }

    sums = List.filled_by(boats.size, at => sums[at] + tenths[at])
  }
}

// Reads a score such as 4, 2.5, DNF or RDG=3.4. Published results put a discard in parentheses,
// which are ignored because the finale may change what's discarded.
fn parse_score(line: Line, word: Str, entries: Size?) -> Score {
  bare = word.strip_prefix("(")?.strip_suffix(")") else word
  if parse_points(bare) is some(points) { return Score { points } }

  // The fleet isn't guessed from the boats listed, since only some entries sail a medal race.
  (_, score) = codes.parse(bare, fleet_size: entries) catch problem {
    fail line.mistake(match problem {
      :not_a_score => "'{word}' isn't a score such as 4, 2.5, DNF or RDG=3.4"
      :needs_points(code) => "{code.word} needs its points, as in {code.word}=3.4"
      :needs_fleet_size(code) =>
        "{code.word} needs an 'entries' line, or its points, as in {code.word}=21"
    })
  }

  score
}

fn parse_weight(word: Str) -> Weight? { Weight.of(try Tenths.read(word)) }
