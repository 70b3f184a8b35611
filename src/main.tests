// These tests run the real main on a simulated machine.
import server/scenarios { CommandResult, run_command, start_command }
import ./model
import ./read_back
import ./regatta { Regatta }

// Ann loses gold only if she's 3 places behind Bo. Cy and Di race each other for bronze.
const two_duels = "discards 0\ntiebreaks finale\nCy: 10\nAnn: 1\nBo: 4\nDi: 10\nEd: 30\n"

fn with_tool(scene: fn()) {
  scenarios.run(main, autostart: false, files: [("in", two_duels)], scene)
}

test "a report that was worked out by hand" with scenarios {
  expected = """
    Boats: 5. Finishing orders: 120.
    Races sailed: 1. Discards: 0. The finale counts x1 and can't be discarded.
    Ties: finale, then the medal is shared.
    Every boat is taken to finish, with no penalty, redress or dead heat.
    A share is a fraction of the orders, and not a forecast.
    "Within 2 places of" a rival means at most 2 behind, or anywhere ahead.

    Sailor  Points   Gold  Silver  Bronze  No medal
    Ann          1  85.0%   15.0%      0%        0%
    Bo           4  15.0%   85.0%      0%        0%
    Cy          10     0%      0%   50.0%     50.0%
    Di          10     0%      0%   50.0%     50.0%
    1 other boat can't reach the podium.

    Ann
      Gold        102
      Silver       18
      Bronze        0
      No medal      0
      All orders  120
      Gold is guaranteed by:
           finishing 3rd or better
        or finishing within 2 places of Bo
      Silver or better is guaranteed, wherever anyone finishes.

    Bo
      Gold         18
      Silver      102
      Bronze        0
      No medal      0
      All orders  120
      Gold is guaranteed by:
           finishing at least 3 places ahead of Ann
      Silver or better is guaranteed, wherever anyone finishes.

    Cy
      Gold          0
      Silver        0
      Bronze       60
      No medal     60
      All orders  120
      Gold is out of reach.
      Silver or better is out of reach.
      A medal is guaranteed by:
           finishing 1st
        or finishing ahead of Di

    Di
      Gold          0
      Silver        0
      Bronze       60
      No medal     60
      All orders  120
      Gold is out of reach.
      Silver or better is out of reach.
      A medal is guaranteed by:
           finishing 1st
        or finishing ahead of Cy

    """
  with_tool(() => {
    expect run_command("in") == CommandResult { stdout: expected }
    expect run_command("", input: "\u{feff}" + two_duels) == CommandResult { stdout: expected }
  })
}

// Some are the start of another, and they aren't in alphabetical order.
const names: List<Text> = [
  "Zoë", "Ann Lee", "Ann", "#12 Bo", "NZL 1", "NZL 11", "海", "Cy/Di", "Ed: II", "Flo", "Gil",
]

fn expect_true_output(take regatta: Regatta) {
  for at, edit boat in regatta.boats { boat.name = names[at] }
  ran = run_command("", input: model.results_text(regatta))
  expect ran.exit_code == 0 and ran.stderr == ""
  read_back.expect_true_report(ran.stdout, regatta)
}

type NamedFleetSize = Int where 1 <= it <= 11

test "a close regatta's report is true when it's read back" (seed: u64, size: NamedFleetSize)
    with scenarios {
  with_tool(() => expect_true_output(model.regatta_from(seed, size)))
}

test "a ten-boat series' report is true when it's read back" (seed: u64) with scenarios {
  with_tool(() => expect_true_output(model.series_from(seed, 10)))
}

test "each failure has its exit code, and prints no report" with scenarios {
  crowd = "discards 0\n" + List.filled_by(1001, number => "B{number}: 1\n").join("")
  with_tool(() => {
    expect run_command("", input: two_duels + "Bo: 2")
      == CommandResult { exit_code: 1, stderr: "medals: line 8: Bo is listed twice\n" }
    expect run_command("x")
      == CommandResult { exit_code: 2, stderr: "medals: \"x\": no such file or folder\n" }
    expect run_command("", input: crowd) == CommandResult {
      exit_code: 4,
      stderr: "medals: too large to count: there are 1001 boats, and the most is 1000\n",
    }

    expect run_command("--help").stdout.contains("usage")
  })
}

test "a reader that goes away ends the tool with 141" with scenarios {
  with_tool(() => {
    process = start_command("in")
    process.close_output()
    expect process.wait_for_exit(1m) == 141
  })
}
