// `--brief`, the report for the press.
import server/scenarios { run_command, write_file }
import ../main { expect_refusal, expect_report, with_tool }
import ./samples { crowd, four_boats, medal_race }

test "a brief report has whole percents, and no counts" with scenarios {
  with_tool(() => {
    expect_report(run_command("--brief", input: four_boats), "brief-four-boats.txt")
  })
}

test "without --brief, the same regatta gets the full report" with scenarios {
  with_tool(() => {
    expect_report(run_command("", input: four_boats), "four-boats.txt")
  })
}

// Flo's gold is 25 of 720 orders, which is 3.5% in tenths. Ann's 1% and 9% come to 11%.
test "each brief share is rounded from its own exact count" with scenarios {
  results = """
    discards 1
    Ann: 4 4 2 4 5
    Bo: 5 2 3 6 3
    Cy: 3 1 6 3 2
    Di: 1 5 4 1 6
    Ed: 2 3 5 5 1
    Flo: 6 6 1 2 4

    """
  with_tool(() => {
    write_file("six.txt", results)
    expect_report(run_command("--brief six.txt"), "brief-rounding.txt")
  })
}

test "--brief works with --if, in either order" with scenarios {
  options = each("--if Ana:OCS --brief", "--brief --if Ana:OCS")
  with_tool(() => {
    write_file("medal-race.txt", medal_race)
    expect_report(run_command("{options} medal-race.txt"), "brief-medal-race-ocs.txt")
  })
}

test "a brief report of thirty boats has none of their long counts" with scenarios {
  input = """
    entries 30
    discards 1
    B0: 5 2 2 3 2 1
    B1: 1 3 6 2 1 2
    B2: 3 5 8 5 5 4
    B3: 6 4 1 1 9 6
    B4: UFD 1 4 10 3 8
    B5: 7 15 7 4 6 5
    B6: 2 UFD 5 9 18 3
    B7: 11 6 9 8 8 7
    B8: 4 7 19 18 16 13
    B9: 16 11 11 13 17 14
    B10: 10 25 18 6 14 16
    B11: 21 27 17 7 12 24
    B12: 12 19 3 14 21 9
    B13: 9 14 23 12 13 UFD
    B14: 8 12 16 11 15 10
    B15: 14 8 13 16 10 12
    B16: 18 21 20 26 4 11
    B17: 23 16 28 17 11 17
    B18: 19 29 12 27 19 25
    B19: 15 18 14 15 23 28
    B20: 22 13 21 20 20 19
    B21: 13 9 10 23 7 27
    B22: 24 10 15 22 UFD 22
    B23: 17 24 22 21 28 15
    B24: 29 23 27 19 24 29
    B25: 26 20 26 24 26 18
    B26: 25 17 29 25 27 21
    B27: 20 26 30 28 25 26
    B28: 28 22 24 30 29 20
    B29: 27 28 25 29 22 23

    """
  with_tool(() => {
    expect_report(run_command("--brief", input: input), "brief-thirty-boats.txt")
  })
}

// Ann loses gold only if she's last and Bo is 1st, which is 1 order in 240. Cy loses bronze to Di
// in the same way.
test "a brief report calls no long shot impossible, and no favorite certain" with scenarios {
  input = "discards 0\ntiebreaks finale\nAnn: 1\nBo: 16\nCy: 40\nDi: 55\n"
    + List.filled_by(12, number => "B{number}: 99\n").join("")
  expected = """
    Sailor  Points  Gold  Silver  Bronze  Any medal
    Ann          1  >99%     <1%      0%       100%
    Bo          16   <1%    >99%      0%       100%
    Cy          40    0%      0%    >99%       >99%
    Di          55    0%      0%     <1%        <1%
    12 other boats can't reach the podium.
    """
  with_tool(() => {
    expect run_command("--brief", input: input).stdout.contains(expected)
  })
}

test "--brief takes no value" with scenarios {
  with_tool(() => {
    ran = run_command(each("--brief=yes in", "--brief=true in", "--brief= in"))
    expect_refusal(ran, 2, "--brief doesn't take a value (see --help)")
  })
}

fn expect_both_refused(arguments: Str, input: Str, exit_code: Int, message: Str) {
  expect_refusal(run_command("--brief {arguments}", input: input), exit_code, message)
  expect_refusal(run_command(arguments, input: input), exit_code, message)
}

test "--brief changes no refusal" with scenarios {
  too_few = "the file lists only 4 of the 20 entries. List every boat that sails the finale or, "
    + "if only these do, add 'finalists 4'"
  too_many = "too large to count: there are 1001 boats, and the most is 1000"
  with_tool(() => {
    expect_both_refused("", "entries 20\n" + four_boats, 1, too_few)
    expect_both_refused("--if Zoe:1", four_boats, 2, "--if Zoe:1: no boat has that name")
    expect_both_refused("x", "", 2, `"x": no such file or folder`)
    expect_both_refused("", crowd, 4, too_many)
  })
}
