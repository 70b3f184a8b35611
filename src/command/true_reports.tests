// Both reports are read back and checked against the slow model, for the sample and drawn regattas.
import shlex
import server/scenarios { run_command }
import ../main { with_tool }
import ../model
import ../read_back
import ../regatta { Regatta }
import ../results_file
import ./samples { medal_race }

test "the sample medal race's report is true when it's read back" with scenarios {
  with_tool(() => {
    printed = run_command("", input: medal_race).stdout
    read_back.expect_true_report(printed, results_file.parse(medal_race))
    expect printed.contains("Ana\n  Gold        2,326,320\n")
    read_back.expect_brief_of(run_command("--brief", input: medal_race).stdout, printed)
  })
}

// Some are the start of another, and they aren't in alphabetical order.
const names: List<Text> = [
  "Zoë", "Ann Lee", "Ann", "#12 Bo", "NZL 1", "NZL 11", "海", "Cy/Di", "Ed: II", "Ann and Zoë",
  "Lee, Ann",
]

fn expect_true_output(take regatta: Regatta) {
  for at, edit boat in regatta.boats { boat.name = names[at] }
  arguments =
    regatta.boats.filter_map(boat => "--if={boat.name}:{model.result_text(try boat.given)}")
  input = model.results_text(regatta)
  ran = run_command(shlex.join(arguments), input: input)
  expect ran.exit_code == 0 and ran.stderr == ""
  read_back.expect_true_report(ran.stdout, regatta)

  brief = run_command(shlex.join(arguments + ["--brief"]), input: input)
  expect brief.exit_code == 0 and brief.stderr == ""
  read_back.expect_brief_of(brief.stdout, ran.stdout)
}

type NamedFleetSize = Int where 1 <= it <= 11

test "a close regatta's report is true when it's read back" (seed: u64, size: NamedFleetSize)
    with scenarios {
  with_tool(() => expect_true_output(model.regatta_from(seed, size)))
}

test "a ten-boat series' report is true when it's read back" (seed: u64) with scenarios {
  with_tool(() => expect_true_output(model.series_from(seed, 10)))
}

test "a report with given results is true when it's read back" (seed: u64, size: NamedFleetSize)
    with scenarios {
  with_tool(() => expect_true_output(model.what_if_from(seed, size)))
}
