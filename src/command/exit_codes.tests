// Each way that the command can stop. A subject's own refusals are with its other tests.
import server/scenarios { CommandResult, run_command, start_command }
import ../main { with_tool }
import ./samples { crowd, two_duels }

test "each failure has its exit code, and prints no report" with scenarios {
  with_tool(() => {
    expect run_command("", input: two_duels + "Bo: 2")
      == CommandResult { exit_code: 1, stderr: "medals: line 8: Bo is listed twice\n" }
    expect run_command("", input: [0xff])
      == CommandResult { exit_code: 1, stderr: "medals: the results aren't UTF-8 text\n" }
    expect run_command("x")
      == CommandResult { exit_code: 2, stderr: "medals: \"x\": no such file or folder\n" }
    expect run_command("", input: crowd) == CommandResult {
      exit_code: 4,
      stderr: "medals: too large to count: there are 1001 boats, and the most is 1000\n",
    }

    expect run_command("--help").stdout.contains("usage")
  })
}

test "a reader that goes away ends the tool with 141" with scenarios {
  with_tool(() => {
    process = start_command("in")
    process.close_output()
    expect process.wait_for_exit(1m) == 141
  })
}
