// These tests run the real main on a simulated machine.
import random
import shlex
import server/scenarios { CommandResult, run_command, start_command, write_file }
import ./model
import ./read_back
import ./regatta { Regatta }
import ./results_file

// Ann loses gold only if she's 3 places behind Bo. Cy and Di race each other for bronze.
const two_duels = "discards 0\ntiebreaks finale\nCy: 10\nAnn: 1\nBo: 4\nDi: 10\nEd: 30\n"

fn with_tool(scene: fn()) {
  scenarios.run(main, autostart: false, files: [("in", two_duels)], scene)
}

const expected_reports = embed "command/expected/"

// The command has to succeed, and print just the report that's in this file of command/expected/.
fn expect_report(ran: CommandResult, file: Str) {
  (_, report) = expected_reports.first_where(((name, _)) => name == file)
    else panic("that's not an expected report")
  expect ran == CommandResult { stdout: report.utf8_lossy() }
}

test "a report that was worked out by hand" with scenarios {
  with_tool(() => {
    expect_report(run_command("in"), "two-duels.txt")
    expect_report(run_command("", input: "\u{feff}" + two_duels), "two-duels.txt")
  })
}

// Ann discards her DNF, Bo her 4 because it weighs 6, and Cy has to keep her DNE. Two places of the
// finale are 4 points, which takes Bo past Ann, and takes Cy or Di past Bo on the tiebreak.
test "a report with discards and weights that was worked out by hand" with scenarios {
  input = """
    entries 9
    finalists 4
    discards 1
    weights 1 1.5 1 2
    keep finale
    tiebreaks finale
    Cy: DNE 1 1
    Bo: 2 4 5
    Di: 3 6 8
    Ann: 1 2 DNF
    """
  with_tool(() => {
    expect_report(run_command("", input: input), "discards-and-weights.txt")
  })
}

const medal_race: Str = embed "../examples/medal-race.txt"

test "the sample medal race's report is true when it's read back" with scenarios {
  with_tool(() => {
    printed = run_command("", input: medal_race).stdout
    read_back.expect_true_report(printed, results_file.parse(medal_race))
    expect printed.contains("Ana\n  Gold        2,326,320\n")
    read_back.expect_brief_of(run_command("--brief", input: medal_race).stdout, printed)
  })
}

// Some are the start of another, and they aren't in alphabetical order.
const names: List<Text> = [
  "Zoë", "Ann Lee", "Ann", "#12 Bo", "NZL 1", "NZL 11", "海", "Cy/Di", "Ed: II", "Ann and Zoë",
  "Lee, Ann",
]

fn expect_true_output(take regatta: Regatta) {
  for at, edit boat in regatta.boats { boat.name = names[at] }
  arguments =
    regatta.boats.filter_map(boat => "--if={boat.name}:{model.result_text(try boat.given)}")
  input = model.results_text(regatta)
  ran = run_command(shlex.join(arguments), input: input)
  expect ran.exit_code == 0 and ran.stderr == ""
  read_back.expect_true_report(ran.stdout, regatta)

  brief = run_command(shlex.join(arguments + ["--brief"]), input: input)
  expect brief.exit_code == 0 and brief.stderr == ""
  read_back.expect_brief_of(brief.stdout, ran.stdout)
}

type NamedFleetSize = Int where 1 <= it <= 11

test "a close regatta's report is true when it's read back" (seed: u64, size: NamedFleetSize)
    with scenarios {
  with_tool(() => expect_true_output(model.regatta_from(seed, size)))
}

test "a ten-boat series' report is true when it's read back" (seed: u64) with scenarios {
  with_tool(() => expect_true_output(model.series_from(seed, 10)))
}

test "a report with given results is true when it's read back" (seed: u64, size: NamedFleetSize)
    with scenarios {
  with_tool(() => expect_true_output(model.what_if_from(seed, size)))
}

const four_leaders = "discards 0\nAna: 1\nBo: 5\nCy: 6\nDi: 7\n"

// If all 24 sail, Ana can finish 20th and get no medal.
test "the leaders of a larger fleet get no report" with scenarios {
  with_tool(() => {
    expect run_command("", input: "entries 24\n" + four_leaders) == CommandResult {
      exit_code: 1,
      stderr: "medals: the file lists only 4 of the 24 entries. List every boat that sails the "
        + "finale or, if only these do, add 'finalists 4'\n",
    }
  })
}

test "a wrong or mistyped 'finalists' gets no report" with scenarios {
  (rules, message) = each(
    ("entries 24\nfinalists 10", "line 2: 'finalists 10' doesn't match the 4 boats listed"),
    ("finalists 3", "line 1: 'finalists 3' doesn't match the 4 boats listed"),
    ("Finalists: 4", "line 1: write the rule 'finalists' without a colon"),
  )
  with_tool(() => {
    ran = run_command("", input: "{rules}\n{four_leaders}")
    expect ran.exit_code == 1 and ran.stdout == "" and ran.stderr.starts_with("medals: {message}")
  })
}

test "the leaders get a report once the file says that only they sail" with scenarios {
  input = "entries 24\nfinalists 4\n" + four_leaders
  with_tool(() => {
    expect_report(run_command("", input: input), "finalists-four-leaders.txt")
  })
}

test "a code scores by the entries, and not by the finalists" with scenarios {
  input = "entries 4\ndiscards 0\nAna: 1 1\nBo: 2 DNF\nCy: DSQ 2\nfinalists 3\n"
  with_tool(() => {
    expect_report(run_command("", input: input), "finalists-codes.txt")
  })
}

test "a file that lists all its entries needs no 'finalists'" with scenarios {
  input = "entries 3\ndiscards 0\nAna: 1 2\nBo: 2 1\nCy: 3 DNF\n"
  with_tool(() => {
    expect_report(run_command("", input: input), "finalists-not-needed.txt")
  })
}

test "'finalists' without 'entries' tells of no other boats" with scenarios {
  input = "finalists 2\ndiscards 0\nAna: 1\nBo: 2\n"
  with_tool(() => {
    expect_report(run_command("", input: input), "finalists-without-entries.txt")
  })
}

// Puts the line before, between or after those of the text.
fn with_line_anywhere(text: Str, line: Str, edit rng: random.Rng) -> Text {
  var lines = text.lines()
  lines.insert(rng.below(lines.size + 1), line)
  lines.join("\n")
}

fn absence_notice(others: Int) -> Text {
  match others {
    0 => ""
    1 => "1 other entry doesn't sail the finale, and can't win a medal.\n"
    else => "{others.with_commas()} other entries don't sail the finale, and can't win a medal.\n"
  }
}

// Every code in these files gives its own points, so `entries` changes no score either.
test "boats are left out only if the file and the report say so, and nothing else changes" (
  seed: u64,
  size: model.FleetSize,
) with scenarios {
  var rng = random.new(seed)
  plain = model.results_text(model.series_from(seed, size))
  many = size + 2 + rng.below(2_000)
  entry_counts: List<Int?> = [none, size, size + 1, many]
  finalist_counts: List<Int?> = [none, size - 1, size, size + 1, many]
  with_tool(() => {
    (first_line, some(rest)) =
      run_command("", input: plain).stdout.cut('\n') else panic("a whole fleet gets a report")
    for finalists in finalist_counts {
      for entries in entry_counts {
        var input = copy plain
        if entries is some(count) {
          input = with_line_anywhere(input, "entries {count}", edit rng)
        }

        if finalists is some(count) {
          input = with_line_anywhere(input, "finalists {count}", edit rng)
        }

        ran = run_command("", input: input)
        entered = entries else size
        sailing = finalists else entered
        if sailing == size {
          expect ran
            == CommandResult { stdout: "{first_line}\n{absence_notice(entered - size)}{rest}" }
        } else {
          expect ran.exit_code == 1 and ran.stdout == "" and ran.stderr.contains("finalists")
        }
      }
    }
  })
}

const four_finalists = "entries 24\nfinalists 4\ndiscards 0\nweights 1 1 2\nkeep finale\n"
  + "tiebreaks finale\nAna: 1 1\nBo: 2 4\nCy: 4 6\nDi: 9 8\n"

test "the leader may stay ashore" with scenarios {
  input = "discards 1\nAna: 1 1 1\nBo: 2 3 2\nCy: 3 2 3\n"
  with_tool(() => {
    expect_report(run_command("--if Ana:DNC", input: input), "given-leader-ashore.txt")
  })
}

test "given results are weighted, and scored by the boats listed" with scenarios {
  input = four_finalists
  with_tool(() => {
    expect_report(run_command("--if di:2 --if 'Ana: ocs'", input: input), "given-weighted.txt")
  })
}

test "a given result puts outsiders on the podium" with scenarios {
  input = "entries 12\nfinalists 5\ndiscards 0\nAna: 1\nBo: 2\nCy: 3\nDi: 9\nEd: 9\n"
  with_tool(() => {
    expect_report(
      run_command("--if Cy:DSQ=13 --if Ana:1 --if Bo:3", input: input),
      "given-outsiders.txt",
    )
  })
}

test "one open boat has one order" with scenarios {
  input = "discards 1\ntiebreaks finale\nAna: 1 1\nBo: 2 4\nCy: 4 2\nDi: 3 3\nEd: 5 5\n"
  with_tool(() => {
    expect_report(
      run_command("--if Ana:DNE --if Bo:DNF --if Cy:1/SCP=4 --if Di:2/RDG=2.5", input: input),
      "given-all-but-one.txt",
    )
  })
}

test "the sample medal race's leader is in doubt once she's OCS" with scenarios {
  expected = """
    All orders  362,880
      These may yet beat her:
        Bruno, by finishing 8th or better
        Chloé, by finishing 5th or better
        Dev, by finishing 3rd or better
      Gold is guaranteed if none of them does.
      Silver or better is guaranteed if at most 1 of them does.
      A medal is guaranteed if at most 2 of them do.

    Bruno
    """
  with_tool(() => {
    expect run_command("--if Ana:OCS", input: medal_race).stdout.contains(expected)
  })
}

test "a wrong --if is named, and gets no report" with scenarios {
  (arguments, message) = each(
    ("--if Ana:DNF --if Bo:4", "Bo:4: the places run from 1 to 3"),
    ("--if Ana:2 --if Bo:2/SCP=4", "Bo:2/SCP=4: place 2 is given twice"),
    ("--if Zoe:1", "Zoe:1: no boat has that name"),
    ("--if -Zoe:1", "-Zoe:1: no boat has that name"),
    ("--if Bo:SCP=5", "Bo:SCP=5: expected a result such as 3, OCS, DNF=21, RDG=2.5 or 3/SCP=5"),
  )
  with_tool(() => {
    expect run_command(arguments, input: four_finalists)
      == CommandResult { exit_code: 2, stderr: "medals: --if {message}\n" }
  })
}

const four_boats = "discards 1\nAnn: 4 4 3\nBo: 1 1 4\nCy: 3 2 1\nDi: 2 3 2\n"

test "a brief report has whole percents, and no counts" with scenarios {
  with_tool(() => {
    expect_report(run_command("--brief", input: four_boats), "brief-four-boats.txt")
  })
}

test "without --brief, the same regatta gets the full report" with scenarios {
  with_tool(() => {
    expect_report(run_command("", input: four_boats), "four-boats.txt")
  })
}

// Flo's gold is 25 of 720 orders, which is 3.5% in tenths. Ann's 1% and 9% come to 11%.
test "each brief share is rounded from its own exact count" with scenarios {
  results = """
    discards 1
    Ann: 4 4 2 4 5
    Bo: 5 2 3 6 3
    Cy: 3 1 6 3 2
    Di: 1 5 4 1 6
    Ed: 2 3 5 5 1
    Flo: 6 6 1 2 4

    """
  with_tool(() => {
    write_file("six.txt", results)
    expect_report(run_command("--brief six.txt"), "brief-rounding.txt")
  })
}

test "--brief works with --if, in either order" with scenarios {
  options = each("--if Ana:OCS --brief", "--brief --if Ana:OCS")
  with_tool(() => {
    write_file("medal-race.txt", medal_race)
    expect_report(run_command("{options} medal-race.txt"), "brief-medal-race-ocs.txt")
  })
}

test "a brief report of thirty boats has none of their long counts" with scenarios {
  input = """
    entries 30
    discards 1
    B0: 5 2 2 3 2 1
    B1: 1 3 6 2 1 2
    B2: 3 5 8 5 5 4
    B3: 6 4 1 1 9 6
    B4: UFD 1 4 10 3 8
    B5: 7 15 7 4 6 5
    B6: 2 UFD 5 9 18 3
    B7: 11 6 9 8 8 7
    B8: 4 7 19 18 16 13
    B9: 16 11 11 13 17 14
    B10: 10 25 18 6 14 16
    B11: 21 27 17 7 12 24
    B12: 12 19 3 14 21 9
    B13: 9 14 23 12 13 UFD
    B14: 8 12 16 11 15 10
    B15: 14 8 13 16 10 12
    B16: 18 21 20 26 4 11
    B17: 23 16 28 17 11 17
    B18: 19 29 12 27 19 25
    B19: 15 18 14 15 23 28
    B20: 22 13 21 20 20 19
    B21: 13 9 10 23 7 27
    B22: 24 10 15 22 UFD 22
    B23: 17 24 22 21 28 15
    B24: 29 23 27 19 24 29
    B25: 26 20 26 24 26 18
    B26: 25 17 29 25 27 21
    B27: 20 26 30 28 25 26
    B28: 28 22 24 30 29 20
    B29: 27 28 25 29 22 23

    """
  with_tool(() => {
    expect_report(run_command("--brief", input: input), "brief-thirty-boats.txt")
  })
}

// Ann loses gold only if she's last and Bo is 1st, which is 1 order in 240. Cy loses bronze to Di
// in the same way.
test "a brief report calls no long shot impossible, and no favorite certain" with scenarios {
  input = "discards 0\ntiebreaks finale\nAnn: 1\nBo: 16\nCy: 40\nDi: 55\n"
    + List.filled_by(12, number => "B{number}: 99\n").join("")
  expected = """
    Sailor  Points  Gold  Silver  Bronze  Any medal
    Ann          1  >99%     <1%      0%       100%
    Bo          16   <1%    >99%      0%       100%
    Cy          40    0%      0%    >99%       >99%
    Di          55    0%      0%     <1%        <1%
    12 other boats can't reach the podium.
    """
  with_tool(() => {
    expect run_command("--brief", input: input).stdout.contains(expected)
  })
}

test "--brief takes no value" with scenarios {
  with_tool(() => {
    ran = run_command(each("--brief=yes in", "--brief=true in", "--brief= in"))
    expect ran.exit_code == 2 and ran.stdout == "" and ran.stderr.contains("--brief")
  })
}

test "--brief changes no refusal" with scenarios {
  crowd = "discards 0\n" + List.filled_by(1001, number => "B{number}: 1\n").join("")
  with_tool(() => {
    expect_same_refusal("", "entries 20\n" + four_boats, 1, "finalists")
    expect_same_refusal("--if Zoe:1", four_boats, 2, "no boat has that name")
    expect_same_refusal("x", "", 2, "no such file")
    expect_same_refusal("", crowd, 4, "too large")
  })
}

fn expect_same_refusal(arguments: Str, input: Str, exit_code: Int, reason: Str) {
  ran = run_command("--brief {arguments}", input: input)
  expect ran.exit_code == exit_code and ran.stdout == "" and ran.stderr.contains(reason)
  expect ran == run_command(arguments, input: input)
}

const with_totals = "discards 0\nAnn: 1 1 2\nBo: 2 2 4\nCy: 3 3 6\nDi: 4 4 8\n"

// After two races Ann can still lose gold, but not if her total is taken for a third.
test "a column of totals gets no report" with scenarios {
  with_tool(() => {
    expect run_command("", input: with_totals) == CommandResult {
      exit_code: 1,
      stderr: "medals: column 3 of the scores looks like totals, since it's every boat's sum of "
        + "her earlier scores. Either remove it or, if it really is a race, add a 'weights' line\n",
    }
  })
}

test "a 'weights' line says that a column which looks like totals is a race" with scenarios {
  input = "weights 1 1 1 1\nkeep 2\n" + with_totals
  with_tool(() => {
    expect_report(run_command("--brief", input: input), "totals-as-a-race.txt")
  })
}

test "a penalty's points alone get no report" with scenarios {
  with_tool(() => {
    expect run_command("--if Ana:9/SCP=2", input: medal_race) == CommandResult {
      exit_code: 2,
      stderr: "medals: --if Ana:9/SCP=2: the points are her whole score, place included, "
        + "so they can't be fewer than 9\n",
    }

    expect run_command("--brief --if Ana:9/SCP=11", input: medal_race).stdout
      .contains("Ana         12    2%")
  })
}

test "a missing space doesn't make a second boat" with scenarios {
  input = "discards 0\nGBR 1: 1 1\nFRA 2: 2 2\nNZL 3: 3 3\nUSA 4: 4 4\nGBR1: 1 1\n"
  with_tool(() => {
    expect run_command("", input: input)
      == CommandResult { exit_code: 1, stderr: "medals: line 6: GBR1 is listed twice\n" }
  })
}

test "--if finds a boat without her spaces, and the report keeps them" with scenarios {
  input = "discards 0\nGBR 1: 1 1\nFRA 2: 2 2\nNZL 3: 3 3\n#12: 4 4\n"
  with_tool(() => {
    expect_report(
      run_command("--if GBR1:4/DPI=4 --if nzl3:2/RDG=1", input: input),
      "names-with-spaces.txt",
    )
  })
}

// Without `keep 3`, Ann discards her DSQ, and Bo has gold in only 42% of the orders.
test "the heading shows a 'keep' that decides gold" with scenarios {
  input = "discards 1\nkeep 3\nAnn: 1 1 DSQ=5\nBo: 2 2 1\nCy: 3 3 2\nDi: 4 4 3\n"
  with_tool(() => {
    expect_report(run_command("", input: input), "heading-keep.txt")
  })
}

test "the heading lists weighted and kept races once each, in order" with scenarios {
  input = "discards 1\nweights 0.5 1 2.0 2\nkeep 3 finale 2 3\nAnn: 1 1 2\nBo: 2 2 1\n"
  with_tool(() => {
    expect_report(run_command("--brief", input: input), "heading-weights.txt")
  })
}

test "a quoted name's own quotes are doubled" with scenarios {
  input = "discards 0\nAnn \"A\" and Bo: 1 2\nCy: 2 1\nDi: 3 3\n"
  with_tool(() => {
    expect_report(run_command("--brief", input: input), "names-with-quotes.txt")
  })
}

test "each failure has its exit code, and prints no report" with scenarios {
  crowd = "discards 0\n" + List.filled_by(1001, number => "B{number}: 1\n").join("")
  with_tool(() => {
    expect run_command("", input: two_duels + "Bo: 2")
      == CommandResult { exit_code: 1, stderr: "medals: line 8: Bo is listed twice\n" }
    expect run_command("", input: [0xff])
      == CommandResult { exit_code: 1, stderr: "medals: the results aren't UTF-8 text\n" }
    expect run_command("x")
      == CommandResult { exit_code: 2, stderr: "medals: \"x\": no such file or folder\n" }
    expect run_command("", input: crowd) == CommandResult {
      exit_code: 4,
      stderr: "medals: too large to count: there are 1001 boats, and the most is 1000\n",
    }

    expect run_command("--help").stdout.contains("usage")
  })
}

test "a reader that goes away ends the tool with 141" with scenarios {
  with_tool(() => {
    process = start_command("in")
    process.close_output()
    expect process.wait_for_exit(1m) == 141
  })
}
