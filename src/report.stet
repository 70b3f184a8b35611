// Lays out the report.
import big { Integer }
import unicode
import ./advice
import ./counting { Tally }
import ./outlook { Outlook }
import ./places_left { PlacesLeft }
import ./regatta { Boat, Given, Race, Regatta, Rules }

// This is all that differs between the two reports. The brief one is for the press.
pub table Style | has_counts: Bool | precision: Precision | last_column: Column | orders: Str {
  full          | true             | :tenths              | :no_medal           | "orders"
  brief         | false            | :whole               | :any_medal          | "finishing orders"
}

// A share is given in tenths of a percent, or in whole percents.
table Precision | parts_in_whole: Int {
  tenths        | 1000
  whole         | 100
}

// Each column of shares is about one result in the series.
table Column | title: Str {
  gold       | "Gold"
  silver     | "Silver"
  bronze     | "Bronze"
  no_medal   | "No medal"
  any_medal  | "Any medal"
}

fn Style.columns(self) -> List<Column> { [:gold, :silver, :bronze, @last_column] }

fn Column.count_in(self, tally: Tally) -> Integer {
  match self {
    :gold => tally.gold
    :silver => tally.silver
    :bronze => tally.bronze
    :no_medal => tally.no_medal
    :any_medal => tally.count_or_better(:bronze)
  }
}

pub fn overview(regatta: Regatta, style: Style) -> Text {
  leaders_first = outlook.for_contenders(regatta).sorted_by(sailor => (sailor.points, sailor.boat))
  left = PlacesLeft(regatta)

  var sections: List<Text> = [
    heading(regatta, left, style),
    share_table(regatta, leaders_first, style),
  ]
  for sailor in leaders_first {
    var details = if style.has_counts { count_table(sailor.tally, style.columns()) } else { "" }
    details += advice.guarantee_lines(regatta.boats, left, sailor.threats, sailor.goals)
    sections.push("{sailor.name}\n{indent(details)}")
  }

  sections.join("\n")
}

// Each part of the heading is a list of lines, which are ended only here.
fn heading(regatta: Regatta, left: PlacesLeft, style: Style) -> Text {
  lines = describe_fleet(regatta, left, style)
    + describe_rules(regatta.rules)
    + describe_supposed(regatta.boats)
    + describe_terms(style)
  lines.join("\n") + "\n"
}

fn describe_fleet(regatta: Regatta, left: PlacesLeft, style: Style) -> List<Text> {
  var sailing = "Boats: {regatta.boats.size}."
  if style.has_counts {
    var orders = Integer.from_int(1)
    for slot in 1..=left.size() { orders = orders.mul_int(slot) }
    sailing += " Finishing orders: {orders.decimal().with_commas()}."
  }

  if regatta.other_entries == 0 { return [sailing] }
  others = regatta.other_entries.with_noun("other entry doesn't", "other entries don't")
  [sailing, "{others} sail the finale, and can't win a medal."]
}

fn describe_rules(rules: Rules) -> List<Text> {
  can = if rules.finale.is_discardable and rules.discards > 0 { "can" } else { "can't" }
  races = "Races sailed: {rules.sailed.size}. Discards: {rules.discards}. "
    + "The finale counts {multiplier(rules.finale)} and {can} be discarded."
  ties = (rules.tiebreaks.map(tiebreak => tiebreak.word) + ["the medal is shared"]).join(", then ")
  [races] + describe_sailed(rules) + ["Ties: {ties}."]
}

fn describe_sailed(rules: Rules) -> List<Text> {
  var weighted = List<Text>(), kept = List<Text>()
  for at, race in rules.sailed {
    if race.weight != 1 { weighted.push("{at + 1} ({multiplier(race)})") }
    if not race.is_discardable and rules.discards > 0 { kept.push("{at + 1}") }
  }

  line_listing("Weighted races", weighted) + line_listing("Races that can't be discarded", kept)
}

fn multiplier(race: Race) -> Text { "x{race.weight.text().without_trailing_zeros()}" }

fn line_listing(label: Str, items: [Text]) -> List<Text> {
  if items.is_empty() { [] } else { ["{label}: {items.join(", ")}."] }
}

fn describe_supposed(boats: [Boat]) -> List<Text> {
  finishes = "is taken to finish, with no penalty, redress or dead heat."
  given = boats.filter_map(boat => "  {boat.name}: {result_text(try boat.given)}")
  if given.is_empty() { return ["Every boat {finishes}"] }
  ["All of this report supposes these results in the finale:"]
    + given
    + ["Every other boat {finishes}"]
}

// Writes a result as `--if` would give it, with a code's points spelled out.
fn result_text(given: Given) -> Text {
  var parts = List<Text>()
  if given.place is some(place) { parts.push("{place}") }
  if given.code is some(code) {
    parts.push("{code.word}={given.score.points.text().without_trailing_zeros()}")
  }

  parts.join("/")
}

fn describe_terms(style: Style) -> List<Text> {
  [
    "A share is a fraction of the {style.orders}, and not a forecast.",
    "Each condition is enough by itself, and there may be other ways.",
    `"Within 2 places of" a rival means at most 2 behind, or anywhere ahead.`,
  ]
}

fn share_table(regatta: Regatta, listed: [Outlook], style: Style) -> Text {
  var rows: List<List<Text>> = [["Sailor", "Points"]]
  for column in style.columns() { rows[0].push(column.title) }
  for sailor in listed {
    points = sailor.points.text().without_trailing_zeros()
    rows.push([sailor.name, points] + shares(sailor.tally, style))
  }

  var text = unicode.format_table(rows, [:left, :right, :right, :right, :right, :right])
  others = regatta.boats.size - listed.size
  if others > 0 {
    text += "{others.with_noun("other boat", "other boats")} can't reach the podium.\n"
  }

  text
}

fn count_table(tally: Tally, columns: [Column]) -> Text {
  var rows = List<List<Text>>()
  for column in columns {
    rows.push([column.title, column.count_in(tally).decimal().with_commas()])
  }

  rows.push(["All orders", tally.total().decimal().with_commas()])
  unicode.format_table(rows, [:left, :right])
}

fn shares(tally: Tally, style: Style) -> List<Text> {
  spec any_medal = tally.gold.value() + tally.silver.value() + tally.bronze.value()
  spec last = if style is :brief { any_medal } else { tally.no_medal.value() }

  // Each column reads 100% exactly when its result is certain, and 0% when it's impossible.
  claim result.size == 4
  claim every column, count in [
    tally.gold.value(),
    tally.silver.value(),
    tally.bronze.value(),
    last,
  ] {
    (result[column] == "100%") == (count == tally.exact_total())
      and (result[column] == "0%") == (count == 0)
  }

  counts = style.columns().map(column => column.count_in(tally))
  counts.map(count => share_of(count, tally.total(), style).words(style.precision))
}

type Share = impossible | almost_impossible | rounded(parts: Int) | almost_certain | certain

fn share_of(count: Integer, total: Integer, style: Style) -> Share {
  require total.sign() > 0

  // Rounding never makes a result look certain or impossible.
  claim (result is :impossible) == (count.value() == 0)
  claim (result is :certain) == (count.value() == total.value())
  spec whole = if style is :brief { 100 } else { 1000 }
  claim if result is :rounded(parts) { 0 < parts < whole }

  // A share that's given as a number is the nearest percent or thousandth, with a half going up.
  claim if result is :rounded(parts) {
    -total.value() <= 2 * (whole * count.value() - parts * total.value()) < total.value()
  }

  if count.is_zero() { return :impossible }
  if count.compare(total) == 0 { return :certain }
  parts_in_whole = style.precision.parts_in_whole
  parts = count.mul_int(parts_in_whole).div_rounded(total, :half_up)?.to_int()
    else panic("a count is part of its total")
  if parts < 1 {
    :almost_impossible
  } else if parts >= parts_in_whole {
    :almost_certain
  } else {
    :rounded(parts)
  }
}

fn Share.words(self, precision: Precision) -> Text {
  require if self is :rounded(parts) { 0 < parts < precision.parts_in_whole }
  claim (result == "0%") == (self is :impossible)
  claim (result == "100%") == (self is :certain)

  match (self, precision) {
    (:impossible, _) => "0%"
    (:almost_impossible, :tenths) => "<0.1%"
    (:almost_impossible, :whole) => "<1%"
    (:rounded(thousandths), :tenths) => "{thousandths / 10}.{thousandths % 10}%"
    (:rounded(percents), :whole) => "{percents}%"
    (:almost_certain, :tenths) => ">99.9%"
    (:almost_certain, :whole) => ">99%"
    (:certain, _) => "100%"
  }
}

fn indent(text: Str) -> Text { text.lines().map(line => "  {line}\n").join("") }
