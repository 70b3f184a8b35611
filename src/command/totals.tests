// A column of totals in the results file.
import server/scenarios { run_command }
import ../main { expect_refusal, expect_report, with_tool }

const with_totals = "discards 0\nAnn: 1 1 2\nBo: 2 2 4\nCy: 3 3 6\nDi: 4 4 8\n"

// After two races Ann can still lose gold, but not if her total is taken for a third.
test "a column of totals gets no report" with scenarios {
  message = "column 3 of the scores looks like totals, since it's every boat's sum of her earlier "
    + "scores. Either remove it or, if it really is a race, add a 'weights' line"
  with_tool(() => {
    expect_refusal(run_command("", input: with_totals), 1, message)
  })
}

test "a 'weights' line says that a column which looks like totals is a race" with scenarios {
  input = "weights 1 1 1 1\nkeep 2\n" + with_totals
  with_tool(() => {
    expect_report(run_command("--brief", input: input), "totals-as-a-race.txt")
  })
}
