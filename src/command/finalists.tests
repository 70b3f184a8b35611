// `entries` and `finalists`, which say whether the boats listed are all that sail the finale.
import random
import server/scenarios { CommandResult, run_command }
import ../main { expect_refusal, expect_report, with_tool }
import ../model
import ./samples { four_leaders }

fn missing_finalists(listed: Int, entered: Int) -> Text {
  "the file lists only {listed} of the {entered} entries. "
    + "List every boat that sails the finale or, if only these do, add 'finalists {listed}'"
}

fn wrong_finalists(line_number: Int, finalists: Int, listed: Int) -> Text {
  boats = if listed == 1 { "boat" } else { "boats" }
  "line {line_number}: 'finalists {finalists}' doesn't match the {listed} {boats} listed. "
    + "List every boat that sails the finale, and count them in one whole number"
}

// If all 24 sail, Ana can finish 20th and get no medal.
test "the leaders of a larger fleet get no report" with scenarios {
  with_tool(() => {
    ran = run_command("", input: "entries 24\n" + four_leaders)
    expect_refusal(ran, 1, missing_finalists(listed: 4, entered: 24))
  })
}

test "a wrong or mistyped 'finalists' gets no report" with scenarios {
  (rules, message) = each(
    ("entries 24\nfinalists 10", wrong_finalists(line_number: 2, finalists: 10, listed: 4)),
    ("finalists 3", wrong_finalists(line_number: 1, finalists: 3, listed: 4)),
    ("Finalists: 4", "line 1: write the rule 'finalists' without a colon"),
  )
  with_tool(() => {
    expect_refusal(run_command("", input: "{rules}\n{four_leaders}"), 1, message)
  })
}

test "the leaders get a report once the file says that only they sail" with scenarios {
  input = "entries 24\nfinalists 4\n" + four_leaders
  with_tool(() => {
    expect_report(run_command("", input: input), "finalists-four-leaders.txt")
  })
}

test "a code scores by the entries, and not by the finalists" with scenarios {
  input = "entries 4\ndiscards 0\nAna: 1 1\nBo: 2 DNF\nCy: DSQ 2\nfinalists 3\n"
  with_tool(() => {
    expect_report(run_command("", input: input), "finalists-codes.txt")
  })
}

test "a file that lists all its entries needs no 'finalists'" with scenarios {
  input = "entries 3\ndiscards 0\nAna: 1 2\nBo: 2 1\nCy: 3 DNF\n"
  with_tool(() => {
    expect_report(run_command("", input: input), "finalists-not-needed.txt")
  })
}

test "'finalists' without 'entries' tells of no other boats" with scenarios {
  input = "finalists 2\ndiscards 0\nAna: 1\nBo: 2\n"
  with_tool(() => {
    expect_report(run_command("", input: input), "finalists-without-entries.txt")
  })
}

// Puts the line before, between or after those of the text.
fn with_line_anywhere(text: Str, line: Str, edit rng: random.Rng) -> Text {
  var lines = text.lines()
  lines.insert(rng.below(lines.size + 1), line)
  lines.join("\n")
}

fn absence_notice(others: Int) -> Text {
  match others {
    0 => ""
    1 => "1 other entry doesn't sail the finale, and can't win a medal.\n"
    else => "{others.with_commas()} other entries don't sail the finale, and can't win a medal.\n"
  }
}

// Every code in these files gives its own points, so `entries` changes no score either.
test "boats are left out only if the file and the report say so, and nothing else changes" (
  seed: u64,
  size: model.FleetSize,
) with scenarios {
  var rng = random.new(seed)
  plain = model.results_text(model.series_from(seed, size))
  many = size + 2 + rng.below(2_000)
  entry_counts: List<Int?> = [none, size, size + 1, many]
  finalist_counts: List<Int?> = [none, size - 1, size, size + 1, many]
  with_tool(() => {
    (first_line, some(rest)) =
      run_command("", input: plain).stdout.cut('\n') else panic("a whole fleet gets a report")
    for finalists in finalist_counts {
      for entries in entry_counts {
        var input = copy plain
        if entries is some(count) {
          input = with_line_anywhere(input, "entries {count}", edit rng)
        }

        if finalists is some(count) {
          input = with_line_anywhere(input, "finalists {count}", edit rng)
        }

        ran = run_command("", input: input)
        entered = entries else size
        sailing = finalists else entered
        if sailing == size {
          expect ran
            == CommandResult { stdout: "{first_line}\n{absence_notice(entered - size)}{rest}" }
        } else if finalists is some(count) {
          at = input.lines().find("finalists {count}") else panic("that line was put in")
          expect_refusal(ran, 1, wrong_finalists(at + 1, count, size))
        } else {
          expect_refusal(ran, 1, missing_finalists(size, entered))
        }
      }
    }
  })
}
