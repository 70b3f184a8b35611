// Puts a sailor's guarantees into words.
import unicode
import ./conditions { Condition, Gap }
import ./finale { Medal }
import ./outlook { Goal }
import ./places_left { PlacesLeft }
import ./regatta { Boat }
import ./threats { Threat }

table goal_name(medal: Medal) -> Str {
  :gold   => "Gold"
  :silver => "Silver or better"
  :bronze => "A medal"
}

pub fn guarantee_lines(boats: [Boat], left: PlacesLeft, threats: [Threat], goals: [Goal]) -> Text {
  var text = ""
  if goals.any(goal => goal.verdict is :in_doubt(_)) {
    text += "These may yet beat her:\n"
    for threat in threats {
      text += "  {boats[threat.rival].name}, by finishing {place_or_better(threat.last_place)}\n"
    }
  }

  for goal in goals {
    name = goal_name(goal.medal)
    match goal.verdict {
      :certain => return text + "{name} is guaranteed by finishing, in any place.\n"
      :secured => return text + "{name} is guaranteed by this result.\n"
      :in_doubt(most) => text += "{name} is guaranteed if {at_most_of_them(most)}.\n"
      :out_of_reach => text += "{name} is out of reach.\n"
      :guaranteed_by(ways) => {
        text += "{name} is guaranteed by:\n"
        for at, condition in ways {
          demands = describe(boats, left.last(), condition)
          text += "  {if at == 0 { "  " } else { "or" }} finishing {demands}\n"
        }
      }
    }
  }

  text
}

fn at_most_of_them(most: Int) -> Text {
  match most {
    0 => "none of them does"
    1 => "at most 1 of them does"
    else => "at most {most} of them do"
  }
}

fn describe(boats: [Boat], last_place: Int, condition: Condition) -> Text {
  var parts = condition.gaps.map(gap => describe_gap(gap, as_one_name(boats[gap.rival].name)))
  if condition.worst_place < last_place { parts.insert(0, place_or_better(condition.worst_place)) }
  last = parts.pop() else panic("a condition asks for something")
  if parts.is_empty() { last } else { "{parts.join(", ")} and {last}" }
}

// Without its quotes, a crew such as "Ann and Bo" would read as two rivals. A name's own quotes are
// then doubled, so that it doesn't seem to end at one.
fn as_one_name(name: Str) -> Text {
  is_list = name.has(',') or name.has('&') or unicode.words(name.lower_ascii()).has("and")
  if is_list { `"` + name.replace(`"`, `""`) + `"` } else { name }
}

fn describe_gap(gap: Gap, rival: Str) -> Text {
  if gap.lead > 1 { return "at least {gap.lead} places ahead of {rival}" }
  if gap.lead >= 0 { return "ahead of {rival}" }
  "within {(-gap.lead).with_noun("place", "places")} of {rival}"
}

fn place_or_better(place: Int) -> Text {
  if place == 1 { "1st" } else { "{ordinal(place)} or better" }
}

fn ordinal(place: Int) -> Text { "{place}{ordinal_suffix(place / 10 % 10, place % 10)}" }

table ordinal_suffix(tens: Int, ones: Int) -> Str {
  1 | _ => "th"
  _ | 1 => "st"
  _ | 2 => "nd"
  _ | 3 => "rd"
  _ | _ => "th"
}
