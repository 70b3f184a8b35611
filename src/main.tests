// These tests run the real main on a simulated machine.
import random
import shlex
import server/scenarios { CommandResult, run_command, start_command, write_file }
import ./model
import ./read_back
import ./regatta { Regatta }
import ./results_file

// Ann loses gold only if she's 3 places behind Bo. Cy and Di race each other for bronze.
const two_duels = "discards 0\ntiebreaks finale\nCy: 10\nAnn: 1\nBo: 4\nDi: 10\nEd: 30\n"

fn with_tool(scene: fn()) {
  scenarios.run(main, autostart: false, files: [("in", two_duels)], scene)
}

test "a report that was worked out by hand" with scenarios {
  expected = """
    Boats: 5. Finishing orders: 120.
    Races sailed: 1. Discards: 0. The finale counts x1 and can't be discarded.
    Ties: finale, then the medal is shared.
    Every boat is taken to finish, with no penalty, redress or dead heat.
    A share is a fraction of the orders, and not a forecast.
    Each condition is enough by itself, and there may be other ways.
    "Within 2 places of" a rival means at most 2 behind, or anywhere ahead.

    Sailor  Points   Gold  Silver  Bronze  No medal
    Ann          1  85.0%   15.0%      0%        0%
    Bo           4  15.0%   85.0%      0%        0%
    Cy          10     0%      0%   50.0%     50.0%
    Di          10     0%      0%   50.0%     50.0%
    1 other boat can't reach the podium.

    Ann
      Gold        102
      Silver       18
      Bronze        0
      No medal      0
      All orders  120
      Gold is guaranteed by:
           finishing 3rd or better
        or finishing within 2 places of Bo
      Silver or better is guaranteed by finishing, in any place.

    Bo
      Gold         18
      Silver      102
      Bronze        0
      No medal      0
      All orders  120
      Gold is guaranteed by:
           finishing at least 3 places ahead of Ann
      Silver or better is guaranteed by finishing, in any place.

    Cy
      Gold          0
      Silver        0
      Bronze       60
      No medal     60
      All orders  120
      Gold is out of reach.
      Silver or better is out of reach.
      A medal is guaranteed by:
           finishing 1st
        or finishing ahead of Di

    Di
      Gold          0
      Silver        0
      Bronze       60
      No medal     60
      All orders  120
      Gold is out of reach.
      Silver or better is out of reach.
      A medal is guaranteed by:
           finishing 1st
        or finishing ahead of Cy

    """
  with_tool(() => {
    expect run_command("in") == CommandResult { stdout: expected }
    expect run_command("", input: "\u{feff}" + two_duels) == CommandResult { stdout: expected }
  })
}

// Ann discards her DNF, Bo her 4 because it weighs 6, and Cy has to keep her DNE. Two places of the
// finale are 4 points, which takes Bo past Ann, and takes Cy or Di past Bo on the tiebreak.
test "a report with discards and weights that was worked out by hand" with scenarios {
  input = """
    entries 9
    finalists 4
    discards 1
    weights 1 1.5 1 2
    keep finale
    tiebreaks finale
    Cy: DNE 1 1
    Bo: 2 4 5
    Di: 3 6 8
    Ann: 1 2 DNF
    """
  expected = """
    Boats: 4. Finishing orders: 24.
    5 other entries don't sail the finale, and can't win a medal.
    Races sailed: 3. Discards: 1. The finale counts x2 and can't be discarded.
    Weighted races: 2 (x1.5).
    Ties: finale, then the medal is shared.
    Every boat is taken to finish, with no penalty, redress or dead heat.
    A share is a fraction of the orders, and not a forecast.
    Each condition is enough by itself, and there may be other ways.
    "Within 2 places of" a rival means at most 2 behind, or anywhere ahead.

    Sailor  Points   Gold  Silver  Bronze  No medal
    Ann          4  75.0%   25.0%      0%        0%
    Bo           7  25.0%   33.3%   33.3%      8.3%
    Cy          11     0%   20.8%   33.3%     45.8%
    Di          11     0%   20.8%   33.3%     45.8%

    Ann
      Gold        18
      Silver       6
      Bronze       0
      No medal     0
      All orders  24
      Gold is guaranteed by:
           finishing 2nd or better
        or finishing within 1 place of Bo
      Silver or better is guaranteed by finishing, in any place.

    Bo
      Gold         6
      Silver       8
      Bronze       8
      No medal     2
      All orders  24
      Gold is guaranteed by:
           finishing 2nd or better and at least 2 places ahead of Ann
      Silver or better is guaranteed by:
           finishing 2nd or better
        or finishing within 1 place of Cy and within 1 place of Di
      A medal is guaranteed by:
           finishing 3rd or better
        or finishing within 1 place of Cy
        or finishing within 1 place of Di

    Cy
      Gold         0
      Silver       5
      Bronze       8
      No medal    11
      All orders  24
      Gold is out of reach.
      Silver or better is guaranteed by:
           finishing 1st and at least 2 places ahead of Bo
        or finishing at least 2 places ahead of Bo and ahead of Di
      A medal is guaranteed by:
           finishing 1st
        or finishing at least 2 places ahead of Bo
        or finishing ahead of Di

    Di
      Gold         0
      Silver       5
      Bronze       8
      No medal    11
      All orders  24
      Gold is out of reach.
      Silver or better is guaranteed by:
           finishing 1st and at least 2 places ahead of Bo
        or finishing at least 2 places ahead of Bo and ahead of Cy
      A medal is guaranteed by:
           finishing 1st
        or finishing at least 2 places ahead of Bo
        or finishing ahead of Cy

    """
  with_tool(() => {
    expect run_command("", input: input) == CommandResult { stdout: expected }
  })
}

const medal_race: Str = embed "../examples/medal-race.txt"

test "the sample medal race's report is true when it's read back" with scenarios {
  with_tool(() => {
    printed = run_command("", input: medal_race).stdout
    read_back.expect_true_report(printed, results_file.parse(medal_race))
    expect printed.contains("Ana\n  Gold        2,326,320\n")
    read_back.expect_brief_of(run_command("--brief", input: medal_race).stdout, printed)
  })
}

// Some are the start of another, and they aren't in alphabetical order.
const names: List<Text> = [
  "Zoë", "Ann Lee", "Ann", "#12 Bo", "NZL 1", "NZL 11", "海", "Cy/Di", "Ed: II", "Ann and Zoë",
  "Lee, Ann",
]

fn expect_true_output(take regatta: Regatta) {
  for at, edit boat in regatta.boats { boat.name = names[at] }
  arguments =
    regatta.boats.filter_map(boat => "--if={boat.name}:{model.result_text(try boat.given)}")
  input = model.results_text(regatta)
  ran = run_command(shlex.join(arguments), input: input)
  expect ran.exit_code == 0 and ran.stderr == ""
  read_back.expect_true_report(ran.stdout, regatta)

  brief = run_command(shlex.join(arguments + ["--brief"]), input: input)
  expect brief.exit_code == 0 and brief.stderr == ""
  read_back.expect_brief_of(brief.stdout, ran.stdout)
}

type NamedFleetSize = Int where 1 <= it <= 11

test "a close regatta's report is true when it's read back" (seed: u64, size: NamedFleetSize)
    with scenarios {
  with_tool(() => expect_true_output(model.regatta_from(seed, size)))
}

test "a ten-boat series' report is true when it's read back" (seed: u64) with scenarios {
  with_tool(() => expect_true_output(model.series_from(seed, 10)))
}

test "a report with given results is true when it's read back" (seed: u64, size: NamedFleetSize)
    with scenarios {
  with_tool(() => expect_true_output(model.what_if_from(seed, size)))
}

const four_leaders = "discards 0\nAna: 1\nBo: 5\nCy: 6\nDi: 7\n"

// If all 24 sail, Ana can finish 20th and get no medal.
test "the leaders of a larger fleet get no report" with scenarios {
  with_tool(() => {
    expect run_command("", input: "entries 24\n" + four_leaders) == CommandResult {
      exit_code: 1,
      stderr: "medals: the file lists only 4 of the 24 entries. List every boat that sails the "
        + "finale or, if only these do, add 'finalists 4'\n",
    }
  })
}

test "a wrong or mistyped 'finalists' gets no report" with scenarios {
  (rules, message) = each(
    ("entries 24\nfinalists 10", "line 2: 'finalists 10' doesn't match the 4 boats listed"),
    ("finalists 3", "line 1: 'finalists 3' doesn't match the 4 boats listed"),
    ("Finalists: 4", "line 1: write the rule 'finalists' without a colon"),
  )
  with_tool(() => {
    ran = run_command("", input: "{rules}\n{four_leaders}")
    expect ran.exit_code == 1 and ran.stdout == "" and ran.stderr.starts_with("medals: {message}")
  })
}

test "the leaders get a report once the file says that only they sail" with scenarios {
  input = "entries 24\nfinalists 4\n" + four_leaders
  expected = """
    Boats: 4. Finishing orders: 24.
    20 other entries don't sail the finale, and can't win a medal.
    Races sailed: 1. Discards: 0. The finale counts x1 and can't be discarded.
    Ties: best-scores, then latest-scores, then the medal is shared.
    Every boat is taken to finish, with no penalty, redress or dead heat.
    A share is a fraction of the orders, and not a forecast.
    Each condition is enough by itself, and there may be other ways.
    "Within 2 places of" a rival means at most 2 behind, or anywhere ahead.

    Sailor  Points  Gold  Silver  Bronze  No medal
    Ana          1  100%      0%      0%        0%
    Bo           5    0%   45.8%   33.3%     20.8%
    Cy           6    0%   33.3%   33.3%     33.3%
    Di           7    0%   20.8%   33.3%     45.8%

    Ana
      Gold        24
      Silver       0
      Bronze       0
      No medal     0
      All orders  24
      Gold is guaranteed by finishing, in any place.

    Bo
      Gold         0
      Silver      11
      Bronze       8
      No medal     5
      All orders  24
      Gold is out of reach.
      Silver or better is guaranteed by:
           finishing 1st
        or finishing 2nd or better and ahead of Cy
        or finishing ahead of Cy and within 1 place of Di
      A medal is guaranteed by:
           finishing 2nd or better
        or finishing ahead of Cy
        or finishing within 1 place of Di

    Cy
      Gold         0
      Silver       8
      Bronze       8
      No medal     8
      All orders  24
      Gold is out of reach.
      Silver or better is guaranteed by:
           finishing 1st
        or finishing ahead of Bo and ahead of Di
      A medal is guaranteed by:
           finishing 2nd or better
        or finishing ahead of Bo
        or finishing ahead of Di

    Di
      Gold         0
      Silver       5
      Bronze       8
      No medal    11
      All orders  24
      Gold is out of reach.
      Silver or better is guaranteed by:
           finishing 1st and at least 2 places ahead of Bo
        or finishing at least 2 places ahead of Bo and ahead of Cy
      A medal is guaranteed by:
           finishing 1st
        or finishing at least 2 places ahead of Bo
        or finishing ahead of Cy

    """
  with_tool(() => {
    expect run_command("", input: input) == CommandResult { stdout: expected }
  })
}

test "a code scores by the entries, and not by the finalists" with scenarios {
  input = "entries 4\ndiscards 0\nAna: 1 1\nBo: 2 DNF\nCy: DSQ 2\nfinalists 3\n"
  expected = """
    Boats: 3. Finishing orders: 6.
    1 other entry doesn't sail the finale, and can't win a medal.
    Races sailed: 2. Discards: 0. The finale counts x1 and can't be discarded.
    Ties: best-scores, then latest-scores, then the medal is shared.
    Every boat is taken to finish, with no penalty, redress or dead heat.
    A share is a fraction of the orders, and not a forecast.
    Each condition is enough by itself, and there may be other ways.
    "Within 2 places of" a rival means at most 2 behind, or anywhere ahead.

    Sailor  Points  Gold  Silver  Bronze  No medal
    Ana          2  100%      0%      0%        0%
    Bo           7    0%   50.0%   50.0%        0%
    Cy           7    0%   50.0%   50.0%        0%

    Ana
      Gold        6
      Silver      0
      Bronze      0
      No medal    0
      All orders  6
      Gold is guaranteed by finishing, in any place.

    Bo
      Gold        0
      Silver      3
      Bronze      3
      No medal    0
      All orders  6
      Gold is out of reach.
      Silver or better is guaranteed by:
           finishing 1st
        or finishing ahead of Cy
      A medal is guaranteed by finishing, in any place.

    Cy
      Gold        0
      Silver      3
      Bronze      3
      No medal    0
      All orders  6
      Gold is out of reach.
      Silver or better is guaranteed by:
           finishing 1st
        or finishing ahead of Bo
      A medal is guaranteed by finishing, in any place.

    """
  with_tool(() => {
    expect run_command("", input: input) == CommandResult { stdout: expected }
  })
}

test "a file that lists all its entries needs no 'finalists'" with scenarios {
  input = "entries 3\ndiscards 0\nAna: 1 2\nBo: 2 1\nCy: 3 DNF\n"
  expected = """
    Boats: 3. Finishing orders: 6.
    Races sailed: 2. Discards: 0. The finale counts x1 and can't be discarded.
    Ties: best-scores, then latest-scores, then the medal is shared.
    Every boat is taken to finish, with no penalty, redress or dead heat.
    A share is a fraction of the orders, and not a forecast.
    Each condition is enough by itself, and there may be other ways.
    "Within 2 places of" a rival means at most 2 behind, or anywhere ahead.

    Sailor  Points   Gold  Silver  Bronze  No medal
    Ana          3  50.0%   50.0%      0%        0%
    Bo           3  50.0%   50.0%      0%        0%
    Cy           7     0%      0%    100%        0%

    Ana
      Gold        3
      Silver      3
      Bronze      0
      No medal    0
      All orders  6
      Gold is guaranteed by:
           finishing 1st
        or finishing ahead of Bo
      Silver or better is guaranteed by finishing, in any place.

    Bo
      Gold        3
      Silver      3
      Bronze      0
      No medal    0
      All orders  6
      Gold is guaranteed by:
           finishing 1st
        or finishing ahead of Ana
      Silver or better is guaranteed by finishing, in any place.

    Cy
      Gold        0
      Silver      0
      Bronze      6
      No medal    0
      All orders  6
      Gold is out of reach.
      Silver or better is out of reach.
      A medal is guaranteed by finishing, in any place.

    """
  with_tool(() => {
    expect run_command("", input: input) == CommandResult { stdout: expected }
  })
}

test "'finalists' without 'entries' tells of no other boats" with scenarios {
  input = "finalists 2\ndiscards 0\nAna: 1\nBo: 2\n"
  expected = """
    Boats: 2. Finishing orders: 2.
    Races sailed: 1. Discards: 0. The finale counts x1 and can't be discarded.
    Ties: best-scores, then latest-scores, then the medal is shared.
    Every boat is taken to finish, with no penalty, redress or dead heat.
    A share is a fraction of the orders, and not a forecast.
    Each condition is enough by itself, and there may be other ways.
    "Within 2 places of" a rival means at most 2 behind, or anywhere ahead.

    Sailor  Points   Gold  Silver  Bronze  No medal
    Ana          1  50.0%   50.0%      0%        0%
    Bo           2  50.0%   50.0%      0%        0%

    Ana
      Gold        1
      Silver      1
      Bronze      0
      No medal    0
      All orders  2
      Gold is guaranteed by:
           finishing 1st
      Silver or better is guaranteed by finishing, in any place.

    Bo
      Gold        1
      Silver      1
      Bronze      0
      No medal    0
      All orders  2
      Gold is guaranteed by:
           finishing 1st
      Silver or better is guaranteed by finishing, in any place.

    """
  with_tool(() => {
    expect run_command("", input: input) == CommandResult { stdout: expected }
  })
}

// Puts the line before, between or after those of the text.
fn with_line_anywhere(text: Str, line: Str, edit rng: random.Rng) -> Text {
  var lines = text.lines()
  lines.insert(rng.below(lines.size + 1), line)
  lines.join("\n")
}

fn absence_notice(others: Int) -> Text {
  match others {
    0 => ""
    1 => "1 other entry doesn't sail the finale, and can't win a medal.\n"
    else => "{others.with_commas()} other entries don't sail the finale, and can't win a medal.\n"
  }
}

// Every code in these files gives its own points, so `entries` changes no score either.
test "boats are left out only if the file and the report say so, and nothing else changes" (
  seed: u64,
  size: model.FleetSize,
) with scenarios {
  var rng = random.new(seed)
  plain = model.results_text(model.series_from(seed, size))
  many = size + 2 + rng.below(2_000)
  entry_counts: List<Int?> = [none, size, size + 1, many]
  finalist_counts: List<Int?> = [none, size - 1, size, size + 1, many]
  with_tool(() => {
    (first_line, some(rest)) =
      run_command("", input: plain).stdout.cut('\n') else panic("a whole fleet gets a report")
    for finalists in finalist_counts {
      for entries in entry_counts {
        var input = copy plain
        if entries is some(count) {
          input = with_line_anywhere(input, "entries {count}", edit rng)
        }

        if finalists is some(count) {
          input = with_line_anywhere(input, "finalists {count}", edit rng)
        }

        ran = run_command("", input: input)
        entered = entries else size
        sailing = finalists else entered
        if sailing == size {
          expect ran
            == CommandResult { stdout: "{first_line}\n{absence_notice(entered - size)}{rest}" }
        } else {
          expect ran.exit_code == 1 and ran.stdout == "" and ran.stderr.contains("finalists")
        }
      }
    }
  })
}

const four_finalists = "entries 24\nfinalists 4\ndiscards 0\nweights 1 1 2\nkeep finale\n"
  + "tiebreaks finale\nAna: 1 1\nBo: 2 4\nCy: 4 6\nDi: 9 8\n"

test "the leader may stay ashore" with scenarios {
  input = "discards 1\nAna: 1 1 1\nBo: 2 3 2\nCy: 3 2 3\n"
  expected = """
    Boats: 3. Finishing orders: 2.
    Races sailed: 3. Discards: 1. The finale counts x1 and can be discarded.
    Ties: best-scores, then latest-scores, then the medal is shared.
    All of this report supposes these results in the finale:
      Ana: DNC=4
    Every other boat is taken to finish, with no penalty, redress or dead heat.
    A share is a fraction of the orders, and not a forecast.
    Each condition is enough by itself, and there may be other ways.
    "Within 2 places of" a rival means at most 2 behind, or anywhere ahead.

    Sailor  Points  Gold  Silver  Bronze  No medal
    Ana          2  100%      0%      0%        0%
    Bo           4    0%   50.0%   50.0%        0%
    Cy           5    0%   50.0%   50.0%        0%

    Ana
      Gold        2
      Silver      0
      Bronze      0
      No medal    0
      All orders  2
      Gold is guaranteed by this result.

    Bo
      Gold        0
      Silver      1
      Bronze      1
      No medal    0
      All orders  2
      Gold is out of reach.
      Silver or better is guaranteed by:
           finishing 1st
      A medal is guaranteed by finishing, in any place.

    Cy
      Gold        0
      Silver      1
      Bronze      1
      No medal    0
      All orders  2
      Gold is out of reach.
      Silver or better is guaranteed by:
           finishing 1st
      A medal is guaranteed by finishing, in any place.

    """
  with_tool(() => {
    expect run_command("--if Ana:DNC", input: input) == CommandResult { stdout: expected }
  })
}

test "given results are weighted, and scored by the boats listed" with scenarios {
  input = four_finalists
  expected = """
    Boats: 4. Finishing orders: 2.
    20 other entries don't sail the finale, and can't win a medal.
    Races sailed: 2. Discards: 0. The finale counts x2 and can't be discarded.
    Ties: finale, then the medal is shared.
    All of this report supposes these results in the finale:
      Ana: OCS=5
      Di: 2
    Every other boat is taken to finish, with no penalty, redress or dead heat.
    A share is a fraction of the orders, and not a forecast.
    Each condition is enough by itself, and there may be other ways.
    "Within 2 places of" a rival means at most 2 behind, or anywhere ahead.

    Sailor  Points   Gold  Silver  Bronze  No medal
    Ana          2     0%   50.0%   50.0%        0%
    Bo           6  50.0%   50.0%      0%        0%
    Cy          10  50.0%      0%   50.0%        0%
    1 other boat can't reach the podium.

    Ana
      Gold        0
      Silver      1
      Bronze      1
      No medal    0
      All orders  2
      These may yet beat her:
        Cy, by finishing 1st
      Gold is out of reach.
      Silver or better is guaranteed if none of them does.
      A medal is guaranteed by this result.

    Bo
      Gold        1
      Silver      1
      Bronze      0
      No medal    0
      All orders  2
      Gold is guaranteed by:
           finishing 1st
      Silver or better is guaranteed by finishing, in any place.

    Cy
      Gold        1
      Silver      0
      Bronze      1
      No medal    0
      All orders  2
      Gold is guaranteed by:
           finishing 1st
      Silver or better is guaranteed by:
           finishing 1st
      A medal is guaranteed by finishing, in any place.

    """
  with_tool(() => {
    expect run_command("--if di:2 --if 'Ana: ocs'", input: input)
      == CommandResult { stdout: expected }
  })
}

test "a given result puts outsiders on the podium" with scenarios {
  input = "entries 12\nfinalists 5\ndiscards 0\nAna: 1\nBo: 2\nCy: 3\nDi: 9\nEd: 9\n"
  expected = """
    Boats: 5. Finishing orders: 2.
    7 other entries don't sail the finale, and can't win a medal.
    Races sailed: 1. Discards: 0. The finale counts x1 and can't be discarded.
    Ties: best-scores, then latest-scores, then the medal is shared.
    All of this report supposes these results in the finale:
      Ana: 1
      Bo: 3
      Cy: DSQ=13
    Every other boat is taken to finish, with no penalty, redress or dead heat.
    A share is a fraction of the orders, and not a forecast.
    Each condition is enough by itself, and there may be other ways.
    "Within 2 places of" a rival means at most 2 behind, or anywhere ahead.

    Sailor  Points  Gold  Silver  Bronze  No medal
    Ana          1  100%      0%      0%        0%
    Bo           2    0%    100%      0%        0%
    Di           9    0%      0%   50.0%     50.0%
    Ed           9    0%      0%   50.0%     50.0%
    1 other boat can't reach the podium.

    Ana
      Gold        2
      Silver      0
      Bronze      0
      No medal    0
      All orders  2
      Gold is guaranteed by this result.

    Bo
      Gold        0
      Silver      2
      Bronze      0
      No medal    0
      All orders  2
      Gold is out of reach.
      Silver or better is guaranteed by this result.

    Di
      Gold        0
      Silver      0
      Bronze      1
      No medal    1
      All orders  2
      Gold is out of reach.
      Silver or better is out of reach.
      A medal is guaranteed by:
           finishing 2nd or better

    Ed
      Gold        0
      Silver      0
      Bronze      1
      No medal    1
      All orders  2
      Gold is out of reach.
      Silver or better is out of reach.
      A medal is guaranteed by:
           finishing 2nd or better

    """
  with_tool(() => {
    expect run_command("--if Cy:DSQ=13 --if Ana:1 --if Bo:3", input: input)
      == CommandResult { stdout: expected }
  })
}

test "one open boat has one order" with scenarios {
  input = "discards 1\ntiebreaks finale\nAna: 1 1\nBo: 2 4\nCy: 4 2\nDi: 3 3\nEd: 5 5\n"
  expected = """
    Boats: 5. Finishing orders: 1.
    Races sailed: 2. Discards: 1. The finale counts x1 and can be discarded.
    Ties: finale, then the medal is shared.
    All of this report supposes these results in the finale:
      Ana: DNE=6
      Bo: DNF=6
      Cy: 1/SCP=4
      Di: 2/RDG=2.5
    Every other boat is taken to finish, with no penalty, redress or dead heat.
    A share is a fraction of the orders, and not a forecast.
    Each condition is enough by itself, and there may be other ways.
    "Within 2 places of" a rival means at most 2 behind, or anywhere ahead.

    Sailor  Points  Gold  Silver  Bronze  No medal
    Bo           2    0%      0%    100%        0%
    Cy           2    0%    100%      0%        0%
    Di           3  100%      0%      0%        0%
    2 other boats can't reach the podium.

    Bo
      Gold        0
      Silver      0
      Bronze      1
      No medal    0
      All orders  1
      Gold is out of reach.
      Silver or better is out of reach.
      A medal is guaranteed by this result.

    Cy
      Gold        0
      Silver      1
      Bronze      0
      No medal    0
      All orders  1
      Gold is out of reach.
      Silver or better is guaranteed by this result.

    Di
      Gold        1
      Silver      0
      Bronze      0
      No medal    0
      All orders  1
      Gold is guaranteed by this result.

    """
  with_tool(() => {
    expect run_command("--if Ana:DNE --if Bo:DNF --if Cy:1/SCP=4 --if Di:2/RDG=2.5", input: input)
      == CommandResult { stdout: expected }
  })
}

test "the sample medal race's leader is in doubt once she's OCS" with scenarios {
  expected = """
    All orders  362,880
      These may yet beat her:
        Bruno, by finishing 8th or better
        Chloé, by finishing 5th or better
        Dev, by finishing 3rd or better
      Gold is guaranteed if none of them does.
      Silver or better is guaranteed if at most 1 of them does.
      A medal is guaranteed if at most 2 of them do.

    Bruno
    """
  with_tool(() => {
    expect run_command("--if Ana:OCS", input: medal_race).stdout.contains(expected)
  })
}

test "a wrong --if is named, and gets no report" with scenarios {
  (arguments, message) = each(
    ("--if Ana:DNF --if Bo:4", "Bo:4: the places run from 1 to 3"),
    ("--if Ana:2 --if Bo:2/SCP=4", "Bo:2/SCP=4: place 2 is given twice"),
    ("--if Zoe:1", "Zoe:1: no boat has that name"),
    ("--if -Zoe:1", "-Zoe:1: no boat has that name"),
    ("--if Bo:SCP=5", "Bo:SCP=5: expected a result such as 3, OCS, DNF=21, RDG=2.5 or 3/SCP=5"),
  )
  with_tool(() => {
    expect run_command(arguments, input: four_finalists)
      == CommandResult { exit_code: 2, stderr: "medals: --if {message}\n" }
  })
}

const four_boats = "discards 1\nAnn: 4 4 3\nBo: 1 1 4\nCy: 3 2 1\nDi: 2 3 2\n"

test "a brief report has whole percents, and no counts" with scenarios {
  expected = """
    Boats: 4.
    Races sailed: 3. Discards: 1. The finale counts x1 and can be discarded.
    Ties: best-scores, then latest-scores, then the medal is shared.
    Every boat is taken to finish, with no penalty, redress or dead heat.
    A share is a fraction of the finishing orders, and not a forecast.
    Each condition is enough by itself, and there may be other ways.
    "Within 2 places of" a rival means at most 2 behind, or anywhere ahead.

    Sailor  Points  Gold  Silver  Bronze  Any medal
    Bo           2   63%     33%      4%       100%
    Cy           3   29%     50%     21%       100%
    Di           4    8%     17%     75%       100%
    1 other boat can't reach the podium.

    Bo
      Gold is guaranteed by:
           finishing 1st
        or finishing 3rd or better and ahead of Cy
      Silver or better is guaranteed by:
           finishing 3rd or better
        or finishing within 1 place of Cy
        or finishing within 2 places of Di
      A medal is guaranteed by finishing, in any place.

    Cy
      Gold is guaranteed by:
           finishing 1st
        or finishing at least 2 places ahead of Bo and ahead of Di
      Silver or better is guaranteed by:
           finishing 1st
        or finishing at least 2 places ahead of Bo
        or finishing ahead of Di
      A medal is guaranteed by finishing, in any place.

    Di
      Gold is guaranteed by:
           finishing 1st and at least 3 places ahead of Bo
      Silver or better is guaranteed by:
           finishing 1st
      A medal is guaranteed by finishing, in any place.

    """
  with_tool(() => {
    expect run_command("--brief", input: four_boats) == CommandResult { stdout: expected }
  })
}

test "without --brief, the same regatta gets the full report" with scenarios {
  expected = """
    Boats: 4. Finishing orders: 24.
    Races sailed: 3. Discards: 1. The finale counts x1 and can be discarded.
    Ties: best-scores, then latest-scores, then the medal is shared.
    Every boat is taken to finish, with no penalty, redress or dead heat.
    A share is a fraction of the orders, and not a forecast.
    Each condition is enough by itself, and there may be other ways.
    "Within 2 places of" a rival means at most 2 behind, or anywhere ahead.

    Sailor  Points   Gold  Silver  Bronze  No medal
    Bo           2  62.5%   33.3%    4.2%        0%
    Cy           3  29.2%   50.0%   20.8%        0%
    Di           4   8.3%   16.7%   75.0%        0%
    1 other boat can't reach the podium.

    Bo
      Gold        15
      Silver       8
      Bronze       1
      No medal     0
      All orders  24
      Gold is guaranteed by:
           finishing 1st
        or finishing 3rd or better and ahead of Cy
      Silver or better is guaranteed by:
           finishing 3rd or better
        or finishing within 1 place of Cy
        or finishing within 2 places of Di
      A medal is guaranteed by finishing, in any place.

    Cy
      Gold         7
      Silver      12
      Bronze       5
      No medal     0
      All orders  24
      Gold is guaranteed by:
           finishing 1st
        or finishing at least 2 places ahead of Bo and ahead of Di
      Silver or better is guaranteed by:
           finishing 1st
        or finishing at least 2 places ahead of Bo
        or finishing ahead of Di
      A medal is guaranteed by finishing, in any place.

    Di
      Gold         2
      Silver       4
      Bronze      18
      No medal     0
      All orders  24
      Gold is guaranteed by:
           finishing 1st and at least 3 places ahead of Bo
      Silver or better is guaranteed by:
           finishing 1st
      A medal is guaranteed by finishing, in any place.

    """
  with_tool(() => {
    expect run_command("", input: four_boats) == CommandResult { stdout: expected }
  })
}

// Flo's gold is 25 of 720 orders, which is 3.5% in tenths. Ann's 1% and 9% come to 11%.
test "each brief share is rounded from its own exact count" with scenarios {
  results = """
    discards 1
    Ann: 4 4 2 4 5
    Bo: 5 2 3 6 3
    Cy: 3 1 6 3 2
    Di: 1 5 4 1 6
    Ed: 2 3 5 5 1
    Flo: 6 6 1 2 4

    """
  expected = """
    Boats: 6.
    Races sailed: 5. Discards: 1. The finale counts x1 and can be discarded.
    Ties: best-scores, then latest-scores, then the medal is shared.
    Every boat is taken to finish, with no penalty, redress or dead heat.
    A share is a fraction of the finishing orders, and not a forecast.
    Each condition is enough by itself, and there may be other ways.
    "Within 2 places of" a rival means at most 2 behind, or anywhere ahead.

    Sailor  Points  Gold  Silver  Bronze  Any medal
    Cy           9   49%     27%     19%        95%
    Di          11   23%     26%     21%        70%
    Ed          11   22%     22%     23%        67%
    Bo          13    2%     10%     12%        24%
    Flo         13    3%     14%     16%        33%
    Ann         14    0%      1%      9%        11%

    Cy
      Gold is guaranteed by:
           finishing 2nd or better
        or finishing 4th or better, within 1 place of Di and within 1 place of Ed
      Silver or better is guaranteed by:
           finishing 3rd or better
        or finishing 4th or better and within 1 place of Di
        or finishing 4th or better and within 1 place of Ed
        or finishing within 1 place of Ed, within 3 places of Flo and within 3 places of Bo
      A medal is guaranteed by:
           finishing 4th or better
        or finishing 5th or better and within 1 place of Di
        or finishing 5th or better and within 1 place of Ed
        or finishing within 3 places of Flo and within 3 places of Bo

    Di
      Gold is guaranteed by:
           finishing 1st and at least 2 places ahead of Cy
        or finishing 2nd or better, at least 2 places ahead of Cy and ahead of Ed
        or finishing 3rd or better, at least 2 places ahead of Cy, ahead of Ed and within 1 place of Flo
      Silver or better is guaranteed by:
           finishing 1st
        or finishing 2nd or better and at least 2 places ahead of Cy
        or finishing 2nd or better and ahead of Ed
        or finishing 3rd or better, ahead of Ed and within 1 place of Flo
        or finishing 4th or better, ahead of Ed, within 2 places of Bo and within 1 place of Flo
      A medal is guaranteed by:
           finishing 2nd or better
        or finishing 3rd or better and within 1 place of Flo
        or finishing 4th or better and at least 2 places ahead of Cy
        or finishing 4th or better and ahead of Ed
        or finishing 4th or better, within 2 places of Bo and within 1 place of Flo
        or finishing within 2 places of Bo, within 1 place of Flo and within 3 places of Ann

    Ed
      Gold is guaranteed by:
           finishing 1st and at least 2 places ahead of Cy
        or finishing 2nd or better, at least 2 places ahead of Cy and ahead of Di
      Silver or better is guaranteed by:
           finishing 1st
        or finishing 2nd or better and at least 2 places ahead of Cy
        or finishing 2nd or better and ahead of Di
        or finishing 4th or better, ahead of Di, within 1 place of Flo and within 1 place of Bo
      A medal is guaranteed by:
           finishing 2nd or better
        or finishing 3rd or better and at least 2 places ahead of Cy
        or finishing 3rd or better and ahead of Di
        or finishing 4th or better, within 1 place of Flo and within 1 place of Bo
        or finishing within 1 place of Flo, within 1 place of Bo and within 3 places of Ann

    Bo
      Gold is guaranteed by:
           finishing 1st, at least 4 places ahead of Cy, at least 3 places ahead of Di and at least 2 places ahead of Ed
      Silver or better is guaranteed by:
           finishing 1st, at least 3 places ahead of Di and at least 2 places ahead of Ed
      A medal is guaranteed by:
           finishing 1st and at least 4 places ahead of Cy
        or finishing 1st and at least 3 places ahead of Di
        or finishing 1st and at least 2 places ahead of Ed
        or finishing 2nd or better, at least 3 places ahead of Ed, ahead of Flo and ahead of Ann
        or finishing at least 3 places ahead of Di, ahead of Flo and ahead of Ann

    Flo
      Gold is guaranteed by:
           finishing 1st, at least 4 places ahead of Cy, at least 2 places ahead of Di and at least 2 places ahead of Ed
      Silver or better is guaranteed by:
           finishing 1st and at least 4 places ahead of Cy
        or finishing 1st, at least 2 places ahead of Di and at least 2 places ahead of Ed
        or finishing 2nd or better, at least 3 places ahead of Di, at least 2 places ahead of Ed and ahead of Bo
      A medal is guaranteed by:
           finishing 1st
        or finishing 2nd or better, at least 2 places ahead of Ed and ahead of Bo
        or finishing 3rd or better, at least 2 places ahead of Ed, ahead of Bo and within 1 place of Ann

    Ann
      Gold is out of reach.
      Silver or better is guaranteed by:
           finishing 1st, at least 4 places ahead of Di, at least 4 places ahead of Ed and at least 2 places ahead of Flo
      A medal is guaranteed by:
           finishing 1st, at least 4 places ahead of Ed and at least 2 places ahead of Flo
        or finishing 2nd or better, at least 4 places ahead of Di, at least 2 places ahead of Flo and ahead of Bo

    """
  with_tool(() => {
    write_file("six.txt", results)
    expect run_command("--brief six.txt") == CommandResult { stdout: expected }
  })
}

test "--brief works with --if, in either order" with scenarios {
  options = each("--if Ana:OCS --brief", "--brief --if Ana:OCS")
  expected = """
    Boats: 10.
    14 other entries don't sail the finale, and can't win a medal.
    Races sailed: 6. Discards: 1. The finale counts x2 and can't be discarded.
    Ties: finale, then the medal is shared.
    All of this report supposes these results in the finale:
      Ana: OCS=11
    Every other boat is taken to finish, with no penalty, redress or dead heat.
    A share is a fraction of the finishing orders, and not a forecast.
    Each condition is enough by itself, and there may be other ways.
    "Within 2 places of" a rival means at most 2 behind, or anywhere ahead.

    Sailor  Points  Gold  Silver  Bronze  Any medal
    Ana         12    2%     32%     52%        86%
    Bruno       17   69%     18%      9%        97%
    Chloé       24   19%     30%     16%        65%
    Dev         27    9%     19%     17%        46%
    Elin        34    0%      0%      6%         6%
    5 other boats can't reach the podium.

    Ana
      These may yet beat her:
        Bruno, by finishing 8th or better
        Chloé, by finishing 5th or better
        Dev, by finishing 3rd or better
      Gold is guaranteed if none of them does.
      Silver or better is guaranteed if at most 1 of them does.
      A medal is guaranteed if at most 2 of them do.

    Bruno
      Gold is guaranteed by:
           finishing 4th or better
        or finishing 5th or better and within 3 places of Chloé
        or finishing 8th or better, within 3 places of Chloé and within 4 places of Dev
      Silver or better is guaranteed by:
           finishing 5th or better
        or finishing 8th or better and within 3 places of Chloé
        or finishing 8th or better and within 4 places of Dev
        or finishing within 3 places of Chloé and within 4 places of Dev
      A medal is guaranteed by:
           finishing 8th or better
        or finishing within 3 places of Chloé
        or finishing within 4 places of Dev

    Chloé
      Gold is guaranteed by:
           finishing 2nd or better and at least 4 places ahead of Bruno
        or finishing 5th or better, at least 4 places ahead of Bruno and within 1 place of Dev
      Silver or better is guaranteed by:
           finishing 2nd or better
        or finishing 5th or better and at least 4 places ahead of Bruno
        or finishing 5th or better and within 1 place of Dev
      A medal is guaranteed by:
           finishing 5th or better
        or finishing within 1 place of Dev and within 4 places of Elin

    Dev
      Gold is guaranteed by:
           finishing 3rd or better, at least 5 places ahead of Bruno and at least 2 places ahead of Chloé
      Silver or better is guaranteed by:
           finishing 3rd or better and at least 5 places ahead of Bruno
        or finishing 3rd or better and at least 2 places ahead of Chloé
        or finishing 4th or better, at least 5 places ahead of Bruno and at least 2 places ahead of Chloé
      A medal is guaranteed by:
           finishing 3rd or better
        or finishing 4th or better and at least 5 places ahead of Bruno
        or finishing 4th or better and at least 2 places ahead of Chloé
        or finishing 7th or better, at least 2 places ahead of Chloé and within 3 places of Elin

    Elin
      Gold is out of reach.
      Silver or better is out of reach.
      A medal is guaranteed by:
           finishing 4th or better, at least 5 places ahead of Chloé and at least 4 places ahead of Dev

    """
  with_tool(() => {
    write_file("medal-race.txt", medal_race)
    expect run_command("{options} medal-race.txt") == CommandResult { stdout: expected }
  })
}

test "a brief report of thirty boats has none of their long counts" with scenarios {
  input = """
    entries 30
    discards 1
    B0: 5 2 2 3 2 1
    B1: 1 3 6 2 1 2
    B2: 3 5 8 5 5 4
    B3: 6 4 1 1 9 6
    B4: UFD 1 4 10 3 8
    B5: 7 15 7 4 6 5
    B6: 2 UFD 5 9 18 3
    B7: 11 6 9 8 8 7
    B8: 4 7 19 18 16 13
    B9: 16 11 11 13 17 14
    B10: 10 25 18 6 14 16
    B11: 21 27 17 7 12 24
    B12: 12 19 3 14 21 9
    B13: 9 14 23 12 13 UFD
    B14: 8 12 16 11 15 10
    B15: 14 8 13 16 10 12
    B16: 18 21 20 26 4 11
    B17: 23 16 28 17 11 17
    B18: 19 29 12 27 19 25
    B19: 15 18 14 15 23 28
    B20: 22 13 21 20 20 19
    B21: 13 9 10 23 7 27
    B22: 24 10 15 22 UFD 22
    B23: 17 24 22 21 28 15
    B24: 29 23 27 19 24 29
    B25: 26 20 26 24 26 18
    B26: 25 17 29 25 27 21
    B27: 20 26 30 28 25 26
    B28: 28 22 24 30 29 20
    B29: 27 28 25 29 22 23

    """
  expected = """
    Boats: 30.
    Races sailed: 6. Discards: 1. The finale counts x1 and can be discarded.
    Ties: best-scores, then latest-scores, then the medal is shared.
    Every boat is taken to finish, with no penalty, redress or dead heat.
    A share is a fraction of the finishing orders, and not a forecast.
    Each condition is enough by itself, and there may be other ways.
    "Within 2 places of" a rival means at most 2 behind, or anywhere ahead.

    Sailor  Points  Gold  Silver  Bronze  Any medal
    B1           9   88%     12%      0%       100%
    B0          10   12%     88%      0%       100%
    B3          18    0%      0%     87%        87%
    B2          22    0%      0%     11%        11%
    B4          26    0%      0%      2%         2%
    25 other boats can't reach the podium.

    B1
      Gold is guaranteed by:
           finishing 1st
        or finishing ahead of B0
      Silver or better is guaranteed by finishing, in any place.

    B0
      Gold is guaranteed by:
           finishing 1st
        or finishing 4th or better and at least 2 places ahead of B1
      Silver or better is guaranteed by finishing, in any place.

    B3
      Gold is out of reach.
      Silver or better is out of reach.
      A medal is guaranteed by:
           finishing 5th or better
        or finishing 8th or better and within 4 places of B2
        or finishing within 4 places of B2 and within 7 places of B4

    B2
      Gold is out of reach.
      Silver or better is out of reach.
      A medal is guaranteed by:
           finishing 4th or better and at least 5 places ahead of B3

    B4
      Gold is out of reach.
      Silver or better is out of reach.
      A medal is guaranteed by:
           finishing 1st, at least 8 places ahead of B3 and at least 4 places ahead of B2

    """
  with_tool(() => {
    expect run_command("--brief", input: input) == CommandResult { stdout: expected }
  })
}

// Ann loses gold only if she's last and Bo is 1st, which is 1 order in 240. Cy loses bronze to Di
// in the same way.
test "a brief report calls no long shot impossible, and no favorite certain" with scenarios {
  input = "discards 0\ntiebreaks finale\nAnn: 1\nBo: 16\nCy: 40\nDi: 55\n"
    + List.filled_by(12, number => "B{number}: 99\n").join("")
  expected = """
    Sailor  Points  Gold  Silver  Bronze  Any medal
    Ann          1  >99%     <1%      0%       100%
    Bo          16   <1%    >99%      0%       100%
    Cy          40    0%      0%    >99%       >99%
    Di          55    0%      0%     <1%        <1%
    12 other boats can't reach the podium.
    """
  with_tool(() => {
    expect run_command("--brief", input: input).stdout.contains(expected)
  })
}

test "--brief takes no value" with scenarios {
  with_tool(() => {
    ran = run_command(each("--brief=yes in", "--brief=true in", "--brief= in"))
    expect ran.exit_code == 2 and ran.stdout == "" and ran.stderr.contains("--brief")
  })
}

test "--brief changes no refusal" with scenarios {
  crowd = "discards 0\n" + List.filled_by(1001, number => "B{number}: 1\n").join("")
  with_tool(() => {
    expect_same_refusal("", "entries 20\n" + four_boats, 1, "finalists")
    expect_same_refusal("--if Zoe:1", four_boats, 2, "no boat has that name")
    expect_same_refusal("x", "", 2, "no such file")
    expect_same_refusal("", crowd, 4, "too large")
  })
}

fn expect_same_refusal(arguments: Str, input: Str, exit_code: Int, reason: Str) {
  ran = run_command("--brief {arguments}", input: input)
  expect ran.exit_code == exit_code and ran.stdout == "" and ran.stderr.contains(reason)
  expect ran == run_command(arguments, input: input)
}

const with_totals = "discards 0\nAnn: 1 1 2\nBo: 2 2 4\nCy: 3 3 6\nDi: 4 4 8\n"

// After two races Ann can still lose gold, but not if her total is taken for a third.
test "a column of totals gets no report" with scenarios {
  with_tool(() => {
    expect run_command("", input: with_totals) == CommandResult {
      exit_code: 1,
      stderr: "medals: column 3 of the scores looks like totals, since it's every boat's sum of "
        + "her earlier scores. Either remove it or, if it really is a race, add a 'weights' line\n",
    }
  })
}

test "a 'weights' line says that a column which looks like totals is a race" with scenarios {
  input = "weights 1 1 1 1\nkeep 2\n" + with_totals
  expected = """
    Boats: 4.
    Races sailed: 3. Discards: 0. The finale counts x1 and can't be discarded.
    Ties: best-scores, then latest-scores, then the medal is shared.
    Every boat is taken to finish, with no penalty, redress or dead heat.
    A share is a fraction of the finishing orders, and not a forecast.
    Each condition is enough by itself, and there may be other ways.
    "Within 2 places of" a rival means at most 2 behind, or anywhere ahead.

    Sailor  Points  Gold  Silver  Bronze  Any medal
    Ann          4  100%      0%      0%       100%
    Bo           8    0%    100%      0%       100%
    Cy          12    0%      0%    100%       100%
    1 other boat can't reach the podium.

    Ann
      Gold is guaranteed by finishing, in any place.

    Bo
      Gold is out of reach.
      Silver or better is guaranteed by finishing, in any place.

    Cy
      Gold is out of reach.
      Silver or better is out of reach.
      A medal is guaranteed by finishing, in any place.

    """
  with_tool(() => {
    expect run_command("--brief", input: input) == CommandResult { stdout: expected }
  })
}

test "a penalty's points alone get no report" with scenarios {
  with_tool(() => {
    expect run_command("--if Ana:9/SCP=2", input: medal_race) == CommandResult {
      exit_code: 2,
      stderr: "medals: --if Ana:9/SCP=2: the points are her whole score, place included, "
        + "so they can't be fewer than 9\n",
    }

    expect run_command("--brief --if Ana:9/SCP=11", input: medal_race).stdout
      .contains("Ana         12    2%")
  })
}

test "a missing space doesn't make a second boat" with scenarios {
  input = "discards 0\nGBR 1: 1 1\nFRA 2: 2 2\nNZL 3: 3 3\nUSA 4: 4 4\nGBR1: 1 1\n"
  with_tool(() => {
    expect run_command("", input: input)
      == CommandResult { exit_code: 1, stderr: "medals: line 6: GBR1 is listed twice\n" }
  })
}

test "--if finds a boat without her spaces, and the report keeps them" with scenarios {
  input = "discards 0\nGBR 1: 1 1\nFRA 2: 2 2\nNZL 3: 3 3\n#12: 4 4\n"
  expected = """
    Boats: 4. Finishing orders: 2.
    Races sailed: 2. Discards: 0. The finale counts x1 and can't be discarded.
    Ties: best-scores, then latest-scores, then the medal is shared.
    All of this report supposes these results in the finale:
      GBR 1: 4/DPI=4
      NZL 3: 2/RDG=1
    Every other boat is taken to finish, with no penalty, redress or dead heat.
    A share is a fraction of the orders, and not a forecast.
    Each condition is enough by itself, and there may be other ways.
    "Within 2 places of" a rival means at most 2 behind, or anywhere ahead.

    Sailor  Points   Gold  Silver  Bronze  No medal
    GBR 1        2  50.0%   50.0%      0%        0%
    FRA 2        4  50.0%      0%   50.0%        0%
    NZL 3        6     0%   50.0%   50.0%        0%
    1 other boat can't reach the podium.

    GBR 1
      Gold        1
      Silver      1
      Bronze      0
      No medal    0
      All orders  2
      These may yet beat her:
        FRA 2, by finishing 1st
      Gold is guaranteed if none of them does.
      Silver or better is guaranteed by this result.

    FRA 2
      Gold        1
      Silver      0
      Bronze      1
      No medal    0
      All orders  2
      Gold is guaranteed by:
           finishing 1st
      Silver or better is guaranteed by:
           finishing 1st
      A medal is guaranteed by finishing, in any place.

    NZL 3
      Gold        0
      Silver      1
      Bronze      1
      No medal    0
      All orders  2
      These may yet beat her:
        FRA 2, by finishing 1st
      Gold is out of reach.
      Silver or better is guaranteed if none of them does.
      A medal is guaranteed by this result.

    """
  with_tool(() => {
    expect run_command("--if GBR1:4/DPI=4 --if nzl3:2/RDG=1", input: input)
      == CommandResult { stdout: expected }
  })
}

// Without `keep 3`, Ann discards her DSQ, and Bo has gold in only 42% of the orders.
test "the heading shows a 'keep' that decides gold" with scenarios {
  input = "discards 1\nkeep 3\nAnn: 1 1 DSQ=5\nBo: 2 2 1\nCy: 3 3 2\nDi: 4 4 3\n"
  expected = """
    Boats: 4. Finishing orders: 24.
    Races sailed: 3. Discards: 1. The finale counts x1 and can be discarded.
    Races that can't be discarded: 3.
    Ties: best-scores, then latest-scores, then the medal is shared.
    Every boat is taken to finish, with no penalty, redress or dead heat.
    A share is a fraction of the orders, and not a forecast.
    Each condition is enough by itself, and there may be other ways.
    "Within 2 places of" a rival means at most 2 behind, or anywhere ahead.

    Sailor  Points  Gold  Silver  Bronze  No medal
    Bo           3  100%      0%      0%        0%
    Cy           5    0%   25.0%   58.3%     16.7%
    Ann          6    0%   75.0%   25.0%        0%
    Di           7    0%      0%   16.7%     83.3%

    Bo
      Gold        24
      Silver       0
      Bronze       0
      No medal     0
      All orders  24
      Gold is guaranteed by finishing, in any place.

    Cy
      Gold         0
      Silver       6
      Bronze      14
      No medal     4
      All orders  24
      Gold is out of reach.
      Silver or better is guaranteed by:
           finishing 1st
      A medal is guaranteed by:
           finishing 2nd or better
        or finishing within 1 place of Di

    Ann
      Gold         0
      Silver      18
      Bronze       6
      No medal     0
      All orders  24
      Gold is out of reach.
      Silver or better is guaranteed by:
           finishing 1st
        or finishing ahead of Cy
      A medal is guaranteed by finishing, in any place.

    Di
      Gold         0
      Silver       0
      Bronze       4
      No medal    20
      All orders  24
      Gold is out of reach.
      Silver or better is out of reach.
      A medal is guaranteed by:
           finishing 1st and at least 2 places ahead of Cy

    """
  with_tool(() => {
    expect run_command("", input: input) == CommandResult { stdout: expected }
  })
}

test "the heading lists weighted and kept races once each, in order" with scenarios {
  input = "discards 1\nweights 0.5 1 2.0 2\nkeep 3 finale 2 3\nAnn: 1 1 2\nBo: 2 2 1\n"
  expected = """
    Boats: 2.
    Races sailed: 3. Discards: 1. The finale counts x2 and can't be discarded.
    Weighted races: 1 (x0.5), 3 (x2).
    Races that can't be discarded: 2, 3.
    Ties: best-scores, then latest-scores, then the medal is shared.
    Every boat is taken to finish, with no penalty, redress or dead heat.
    A share is a fraction of the finishing orders, and not a forecast.
    Each condition is enough by itself, and there may be other ways.
    "Within 2 places of" a rival means at most 2 behind, or anywhere ahead.

    Sailor  Points  Gold  Silver  Bronze  Any medal
    Bo           4   50%     50%      0%       100%
    Ann          5   50%     50%      0%       100%

    Bo
      Gold is guaranteed by:
           finishing 1st
      Silver or better is guaranteed by finishing, in any place.

    Ann
      Gold is guaranteed by:
           finishing 1st
      Silver or better is guaranteed by finishing, in any place.

    """
  with_tool(() => {
    expect run_command("--brief", input: input) == CommandResult { stdout: expected }
  })
}

test "a quoted name's own quotes are doubled" with scenarios {
  input = "discards 0\nAnn \"A\" and Bo: 1 2\nCy: 2 1\nDi: 3 3\n"
  expected = """
    Boats: 3.
    Races sailed: 2. Discards: 0. The finale counts x1 and can't be discarded.
    Ties: best-scores, then latest-scores, then the medal is shared.
    Every boat is taken to finish, with no penalty, redress or dead heat.
    A share is a fraction of the finishing orders, and not a forecast.
    Each condition is enough by itself, and there may be other ways.
    "Within 2 places of" a rival means at most 2 behind, or anywhere ahead.

    Sailor          Points  Gold  Silver  Bronze  Any medal
    Ann "A" and Bo       3   50%     50%      0%       100%
    Cy                   3   50%     50%      0%       100%
    Di                   6    0%      0%    100%       100%

    Ann "A" and Bo
      Gold is guaranteed by:
           finishing 1st
        or finishing ahead of Cy
      Silver or better is guaranteed by finishing, in any place.

    Cy
      Gold is guaranteed by:
           finishing 1st
        or finishing ahead of "Ann ""A"" and Bo"
      Silver or better is guaranteed by finishing, in any place.

    Di
      Gold is out of reach.
      Silver or better is out of reach.
      A medal is guaranteed by finishing, in any place.

    """
  with_tool(() => {
    expect run_command("--brief", input: input) == CommandResult { stdout: expected }
  })
}

test "each failure has its exit code, and prints no report" with scenarios {
  crowd = "discards 0\n" + List.filled_by(1001, number => "B{number}: 1\n").join("")
  with_tool(() => {
    expect run_command("", input: two_duels + "Bo: 2")
      == CommandResult { exit_code: 1, stderr: "medals: line 8: Bo is listed twice\n" }
    expect run_command("", input: [0xff])
      == CommandResult { exit_code: 1, stderr: "medals: the results aren't UTF-8 text\n" }
    expect run_command("x")
      == CommandResult { exit_code: 2, stderr: "medals: \"x\": no such file or folder\n" }
    expect run_command("", input: crowd) == CommandResult {
      exit_code: 4,
      stderr: "medals: too large to count: there are 1001 boats, and the most is 1000\n",
    }

    expect run_command("--help").stdout.contains("usage")
  })
}

test "a reader that goes away ends the tool with 141" with scenarios {
  with_tool(() => {
    process = start_command("in")
    process.close_output()
    expect process.wait_for_exit(1m) == 141
  })
}
