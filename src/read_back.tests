// Reads a printed report as a sailor would, and checks each line against the model's orders.
// It calls none of the code that makes or words a report.
import ./census { Census, Counts }
import ./conditions { Condition, Gap }
import ./model
import ./race_score { Tenths }
import ./regatta { Race, Regatta, Rules }

data Sailor { boat: Int, name: Text, points: Int, counts: Counts }

pub fn expect_true_report(report: Str, regatta: Regatta) {
  orders = Census(regatta)
  names = regatta.boats.map(boat => boat.name)
  fleet = List.filled_by(names.size, boat => Sailor {
    boat,
    name: names[boat],
    points: model.points_so_far(regatta.rules, regatta.boats[boat]),
    counts: orders.count(boat),
  })

  listed = fleet.filter(sailor => sailor.counts[..3].sum() > 0).sorted_by(sailor => sailor.points)
  sections = report.split_text("\n\n").map(section => section.lines())
  expect sections.size == 2 + listed.size
  expect_heading(sections[0], regatta, fleet[0].counts.sum())
  expect_shares(sections[1], listed, fleet.size - listed.size)
  for at, sailor in listed {
    lines = sections[2 + at]
    expect lines[0] == sailor.name
    expect_counts(lines[1..6], sailor.counts)
    if regatta.boats[sailor.boat].given is none {
      expect_advice(lines[6..], sailor, orders, regatta)
    } else {
      expect lines[6..].join("\n") == given_advice(sailor, regatta).join("\n")
    }
  }
}

// Trims a full report as its owner did by hand, and checks that the brief one says the same.
pub fn expect_brief_of(brief_report: Str, full_report: Str) {
  brief = brief_report.split_text("\n\n").map(section => section.lines())
  full = full_report.split_text("\n\n").map(section => section.lines())
  expect brief.size == full.size
  expect brief[0][0] == full[0][0].cut_text(" Finishing orders").0
  expect brief[0][1..].join("\n")
    == full[0][1..].join("\n").replace("fraction of the orders", "fraction of the finishing orders")

  sailors = full.size - 2
  expect cells(brief[1][0]) == ["Sailor", "Points", "Gold", "Silver", "Bronze", "Any medal"]
  expect brief[1][1 + sailors..] == full[1][1 + sailors..]
  for at, lines in full[2..] {
    expect brief[2 + at][0] == lines[0] and brief[2 + at][1..] == lines[6..]

    row = cells(brief[1][1 + at])
    expect row.size == 6 and row[..2] == cells(full[1][1 + at])[..2]
    counts = lines[1..6].map(line => number_in(cells(line)[1].replace(",", "")))
    for column, count in [counts[0], counts[1], counts[2], counts[..3].sum()] {
      expect row[2 + column] == whole_percent(count, counts[4])
    }
  }
}

fn whole_percent(count: Int, total: Int) -> Text {
  match (200 * count + total) / (2 * total) {
    0 if count > 0 => "<1%"
    100 if count < total => ">99%"
    percents => "{percents}%"
  }
}

fn expect_heading(lines: [Str], regatta: Regatta, total: Int) {
  rules = regatta.rules
  expect lines[0] == "Boats: {regatta.boats.size}. Finishing orders: {total.with_commas()}."
  if regatta.other_entries > 0 {
    expect lines[1].starts_with("{regatta.other_entries.with_commas()} other entr")
  }

  rest = lines[1 + Int(regatta.other_entries > 0)..]
  expect rest[0].starts_with("Races sailed: {rules.sailed.size}. Discards: {rules.discards}.")
  expect rest[0].contains(" x{F64(rules.finale.weight.units) / 10.0} ")
  expect rest[0].contains("can't") == (rules.discards == 0 or not rules.finale.is_discardable)

  ties_at = rest.find_where(line => line.starts_with("Ties: ")) else panic("there's a line on ties")
  expect_sailed_races(rest[1..ties_at], rules)

  ties = rules.tiebreaks.map(tiebreak => "{model.word_for(tiebreak)}, then ").join("")
  expect rest[ties_at] == "Ties: {ties}the medal is shared."

  supposed = supposed_lines(regatta)
  below = rest[ties_at + 1..]
  expect below[..supposed.size].join("\n") == supposed.join("\n")
  expect below[supposed.size + 1]
    == "Each condition is enough by itself, and there may be other ways."
}

// These lines alone tell a reader how each race sailed is scored. Nothing is listed needlessly.
pub fn expect_sailed_races(lines: [Str], rules: Rules) {
  var races = List.filled(rules.sailed.size, Race {}), unread = lines.map(line => "{line}")
  for item in take_races(edit unread, "Weighted races: ") {
    weight = item.cut_text(" (x").1?.strip_suffix(")") else panic("that has no weight")
    races[number_in(item) - 1].weight = Tenths.read(weight) else panic("that's not a weight")
    expect weight != "1" and not weight.ends_with(".0")
  }

  for item in take_races(edit unread, "Races that can't be discarded: ") {
    races[number_in(item) - 1].is_discardable = false
  }

  expect unread.is_empty()
  expect races == rules.sailed.map(race => Race {
    weight: race.weight,
    is_discardable: race.is_discardable or rules.discards == 0,
  })
}

// If the first line has this label, removes it and returns what it lists.
fn take_races(edit lines: List<Text>, label: Str) -> List<Text> {
  listed = lines.first()?.strip_prefix(label)?.strip_suffix(".") else return []
  items = listed.split_text(", ").map(item => "{item}")
  numbers = items.map(item => number_in(item))
  expect numbers == Set.of(numbers).keys().sorted()
  _ = lines.remove(0)
  items
}

fn supposed_lines(regatta: Regatta) -> List<Text> {
  var lines = regatta.boats.filter_map(boat => "  {boat.name}: {model.result_text(try boat.given)}")
  if lines.is_empty() {
    return ["Every boat is taken to finish, with no penalty, redress or dead heat."]
  }

  lines.insert(0, "All of this report supposes these results in the finale:")
  lines + ["Every other boat is taken to finish, with no penalty, redress or dead heat."]
}

fn cells(line: Str) -> List<Str> {
  line.split_text("  ").map(cell => cell.trim()).filter(cell => not cell.is_empty())
}

fn expect_shares(lines: [Str], listed: [Sailor], others: Int) {
  expect lines.size == 1 + listed.size + Int(others > 0)
  expect cells(lines[0]) == ["Sailor", "Points", "Gold", "Silver", "Bronze", "No medal"]
  for at, sailor in listed {
    row = cells(lines[1 + at])
    expect row.size == 6 and row[0] == sailor.name
    expect row[1].to_float() == F64(sailor.points) / 100.0
    for column, count in sailor.counts { expect_share(row[2 + column], count, sailor.counts.sum()) }
  }

  if others > 0 {
    expect lines[1 + listed.size].starts_with("{others} other boat")
  }
}

fn expect_share(share: Str, count: Int, total: Int) {
  expect (share == "0%") == (count == 0)
  expect (share == "100%") == (count == total)
  expect share != "0.0%" and share != "100.0%"

  // A share is within half a thousandth of the truth, so it can be compared in whole numbers.
  thousandths = match share {
    "<0.1%" => 0
    ">99.9%" | "100%" => 1000
    else => number_in(share.replace(".", ""))
  }

  expect (2 * thousandths - 1) * total <= 2000 * count < (2 * thousandths + 1) * total
}

fn expect_counts(lines: [Str], counts: Counts) {
  for at, label in ["Gold", "Silver", "Bronze", "No medal", "All orders"] {
    count = counts.get(at) else counts.sum()
    expect cells(lines[at]).join(": ") == "{label}: {count.with_commas()}"
  }
}

const goal_names: List<Text> = ["Gold", "Silver or better", "A medal"]

fn given_advice(sailor: Sailor, regatta: Regatta) -> List<Text> {
  // Only her threats can change her rank, so any one order shows what it is without them.
  threats = model.threats_to(regatta, sailor.boat)
  outcome = model.outcome_of(regatta, model.hand_out(regatta, model.places_left(regatta)))
  best_rank =
    outcome.ranks[sailor.boat] - threats.count(((rival, last)) => outcome.places[rival] <= last)

  var lines = List<Text>()
  if sailor.counts.count(count => count > 0) > 1 {
    lines.push("  These may yet beat her:")
    for (rival, last) in threats {
      place = match last {
        1 => "1st"
        2 => "2nd or better"
        3 => "3rd or better"
        else => "{last}th or better"
      }

      lines.push("    {regatta.boats[rival].name}, by finishing {place}")
    }
  }

  allowances = ["none of them does", "at most 1 of them does", "at most 2 of them do"]
  for at, goal in goal_names {
    rank = at + 1
    if sailor.counts[rank..].sum() == 0 {
      return lines + ["  {goal} is guaranteed by this result."]
    }

    lines.push(
      if sailor.counts[..rank].sum() == 0 {
        "  {goal} is out of reach."
      } else {
        "  {goal} is guaranteed if {allowances[rank - best_rank]}."
      }
    )
  }

  lines
}

fn expect_advice(lines: [Str], sailor: Sailor, orders: Census, regatta: Regatta) {
  names = regatta.boats.map(boat => boat.name)
  places = model.places_left(regatta)
  var unread = lines.map(line => line.trim())
  for at, goal in goal_names {
    rank = at + 1
    verdict = unread.remove(0)
    if sailor.counts[rank..].sum() == 0 {
      expect verdict == "{goal} is guaranteed by finishing, in any place."
      break
    }

    if sailor.counts[..rank].sum() == 0 {
      expect verdict == "{goal} is out of reach."
      continue
    }

    expect verdict == "{goal} is guaranteed by:"
    var ways = List<Str>()
    while unread.first()?.strip_prefix(if ways.is_empty() { "finishing " } else { "or finishing " })
        is some(way) {
      ways.push(way)
      _ = unread.remove(0)
    }

    expect not ways.is_empty()
    for way in ways {
      condition = read_condition(way, sailor.boat, names)
      met = orders.count_meeting(sailor.boat, condition)
      expect met.sum() > 0 and met[rank..].sum() == 0

      // It names only open rivals, and a place left that isn't the last.
      expect condition.gaps.all(gap => regatta.boats[gap.rival].given is none)
      expect condition.worst_place == names.size
        or places[..places.size - 1].has(condition.worst_place)
    }
  }

  expect unread.is_empty()
}

pub fn read_condition(text: Str, boat: Int, names: [Text]) -> Condition {
  var condition = Condition { worst_place: names.size, gaps: [] }
  for part in demands_in(text) {
    if part.cut_text(" of ") is (gap, some(name)) {
      rival = names.find_where(each => each == name) else panic("that's not a boat's name")
      expect rival != boat
      condition.gaps.push(Gap { rival, lead: read_lead(gap) })
    } else {
      expect part == "1st" or part.ends_with(" or better")
      condition.worst_place = number_in(part)
    }
  }

  condition
}

// Splits at each comma or "and" that's outside a quoted name, and takes such names out of quotes.
fn demands_in(text: Str) -> List<Text> {
  var demands = List<Text>(), rest = text
  while not rest.is_empty() {
    plain = rest.cut_text(" and ").0.cut_text(", ").0
    if plain.cut_text(" of ") is (gap, some(start)) and start.starts_with(`"`) {
      quoted = quoted_prefix(rest[plain.size - start.size..])
      name = quoted[1..quoted.size - 1].replace(`""`, `"`)
      demands.push("{gap} of {name}")
      rest = rest["{gap} of {quoted}".size..]
    } else {
      demands.push(plain)
      rest = rest[plain.size..]
    }

    rest = rest.trim_prefix(", ").trim_prefix(" and ")
  }

  demands
}

// The text begins with a quoted name, which ends at the first quote that isn't doubled.
fn quoted_prefix(text: Str) -> Str {
  inside = text[1..].replace(`""`, "__").find('"') else panic("that name has no closing quote")
  text[..inside + 2]
}

fn read_lead(gap: Str) -> Int {
  match gap.words().list() {
    ["ahead"] => 1
    ["at", "least", places, "places", "ahead"] => number_in(places)
    ["within", places, "place" | "places"] => -number_in(places)
    else => panic("that's not a gap")
  }
}

const digits = ascii_set("0123456789")

// Reads the number that the text begins with.
fn number_in(text: Str) -> Int {
  text[..text.skip(0, digits)].to_int() else panic("that's not a number")
}
