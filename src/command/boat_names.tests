// How boats' names are matched, and how they're printed.
import server/scenarios { run_command }
import ../main { expect_refusal, expect_report, with_tool }

test "a missing space doesn't make a second boat" with scenarios {
  input = "discards 0\nGBR 1: 1 1\nFRA 2: 2 2\nNZL 3: 3 3\nUSA 4: 4 4\nGBR1: 1 1\n"
  with_tool(() => {
    expect_refusal(run_command("", input: input), 1, "line 6: GBR1 is listed twice")
  })
}

test "--if finds a boat without her spaces, and the report keeps them" with scenarios {
  input = "discards 0\nGBR 1: 1 1\nFRA 2: 2 2\nNZL 3: 3 3\n#12: 4 4\n"
  with_tool(() => {
    expect_report(
      run_command("--if GBR1:4/DPI=4 --if nzl3:2/RDG=1", input: input),
      "names-with-spaces.txt",
    )
  })
}

test "a quoted name's own quotes are doubled" with scenarios {
  input = "discards 0\nAnn \"A\" and Bo: 1 2\nCy: 2 1\nDi: 3 3\n"
  with_tool(() => {
    expect_report(run_command("--brief", input: input), "names-with-quotes.txt")
  })
}
