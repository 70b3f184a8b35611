// Each way that the command can stop. A subject's own refusals are with its other tests.
import server/scenarios { run_command, start_command }
import ../main { expect_refusal, with_tool }
import ./samples { crowd, two_duels }

test "each failure has its exit code, and prints no report" with scenarios {
  with_tool(() => {
    expect_refusal(run_command("", input: two_duels + "Bo: 2"), 1, "line 8: Bo is listed twice")
    expect_refusal(run_command("", input: [0xff]), 1, "the results aren't UTF-8 text")
    expect_refusal(run_command("x"), 2, `"x": no such file or folder`)
    expect_refusal(
      run_command("", input: crowd),
      4,
      "too large to count: there are 1001 boats, and the most is 1000",
    )
    expect run_command("--help").stdout.contains("usage")
  })
}

test "a mistake in the file is reported before one in --if" with scenarios {
  with_tool(() => {
    ran = run_command("--if Zoe:1", input: "Ann: 1\nBo: 2\n")
    expect_refusal(ran, 1, "say how many scores are discarded, as in 'discards 1'")
  })
}

test "a reader that goes away ends the tool with 141" with scenarios {
  with_tool(() => {
    process = start_command("in")
    process.close_output()
    expect process.wait_for_exit(1m) == 141
  })
}
