// Puts a sailor's guarantees into words.
import unicode
import ./conditions { Condition, Gap }
import ./finale { Medal }
import ./outlook { Goal }
import ./regatta { Boat }

table goal_name(medal: Medal) -> Str {
  :gold   => "Gold"
  :silver => "Silver or better"
  :bronze => "A medal"
}

pub fn guarantee_lines(boats: [Boat], goals: [Goal]) -> Text {
  var text = ""
  for goal in goals {
    name = goal_name(goal.medal)
    match goal.verdict {
      :certain => return text + "{name} is guaranteed by finishing, in any place.\n"
      :out_of_reach => text += "{name} is out of reach.\n"
      :guaranteed_by(ways) => {
        text += "{name} is guaranteed by:\n"
        for at, condition in ways {
          text += "  {if at == 0 { "  " } else { "or" }} finishing {describe(boats, condition)}\n"
        }
      }
    }
  }

  text
}

fn describe(boats: [Boat], condition: Condition) -> Text {
  var parts = condition.gaps.map(gap => describe_gap(gap, as_one_name(boats[gap.rival].name)))
  if condition.worst_place < boats.size { parts.insert(0, place_or_better(condition.worst_place)) }
  last = parts.pop() else panic("a condition asks for something")
  if parts.is_empty() { last } else { "{parts.join(", ")} and {last}" }
}

// Without its quotes, a crew such as "Ann and Bo" would read as two rivals.
fn as_one_name(name: Str) -> Text {
  is_list = name.has(',') or name.has('&') or unicode.words(name.lower_ascii()).has("and")
  if is_list { "\"{name}\"" } else { name }
}

fn describe_gap(gap: Gap, rival: Str) -> Text {
  if gap.lead > 1 { return "at least {gap.lead} places ahead of {rival}" }
  if gap.lead >= 0 { return "ahead of {rival}" }
  "within {(-gap.lead).with_noun("place", "places")} of {rival}"
}

fn place_or_better(place: Int) -> Text {
  if place == 1 { "1st" } else { "{ordinal(place)} or better" }
}

fn ordinal(place: Int) -> Text { "{place}{ordinal_suffix(place / 10 % 10, place % 10)}" }

table ordinal_suffix(tens: Int, ones: Int) -> Str {
  1 | _ => "th"
  _ | 1 => "st"
  _ | 2 => "nd"
  _ | 3 => "rd"
  _ | _ => "th"
}
