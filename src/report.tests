import ./read_back

fn share_text(count: Int, total: Int, style: Style) -> Text {
  share_of(Integer.from_int(count), Integer.from_int(total), style).words(style.precision)
}

test "a share is rounded, but never to 0% or 100%" {
  shown = [0, 1, 5, 3335, 9994, 9999, 10_000].map(count => share_text(count, 10_000, :full))
  expect shown == ["0%", "<0.1%", "0.1%", "33.4%", "99.9%", ">99.9%", "100%"]
}

test "a brief share is never rounded to 0% or 100% either" {
  shown = [0, 1, 49, 50, 9949, 9950, 9999, 10_000].map(count => share_text(count, 10_000, :brief))
  expect shown == ["0%", "<1%", "<1%", "1%", "99%", ">99%", ">99%", "100%"]
}

test "a brief share is rounded once, with a half going up" {
  expect share_text(15, 24, :brief) == "63%"
  expect share_text(25, 720, :full) == "3.5%"
  expect share_text(25, 720, :brief) == "3%"
}

test "every weight and 'keep' that can change a score reads back from the heading" (rules: Rules) {
  lines = describe_rules(rules)
  read_back.expect_sailed_races(lines[1..lines.size - 1], rules)
}
