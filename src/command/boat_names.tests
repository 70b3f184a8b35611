// How boats' names are matched, and how they're printed.
import server/scenarios { CommandResult, run_command }
import ../main { expect_report, with_tool }

test "a missing space doesn't make a second boat" with scenarios {
  input = "discards 0\nGBR 1: 1 1\nFRA 2: 2 2\nNZL 3: 3 3\nUSA 4: 4 4\nGBR1: 1 1\n"
  with_tool(() => {
    expect run_command("", input: input)
      == CommandResult { exit_code: 1, stderr: "medals: line 6: GBR1 is listed twice\n" }
  })
}

test "--if finds a boat without her spaces, and the report keeps them" with scenarios {
  input = "discards 0\nGBR 1: 1 1\nFRA 2: 2 2\nNZL 3: 3 3\n#12: 4 4\n"
  with_tool(() => {
    expect_report(
      run_command("--if GBR1:4/DPI=4 --if nzl3:2/RDG=1", input: input),
      "names-with-spaces.txt",
    )
  })
}

test "a quoted name's own quotes are doubled" with scenarios {
  input = "discards 0\nAnn \"A\" and Bo: 1 2\nCy: 2 1\nDi: 3 3\n"
  with_tool(() => {
    expect_report(run_command("--brief", input: input), "names-with-quotes.txt")
  })
}
