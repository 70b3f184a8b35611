// `--if`, which gives some boats' results in the finale.
import server/scenarios { run_command }
import ../main { expect_refusal, expect_report, with_tool }
import ./samples { four_finalists, medal_race }

test "the leader may stay ashore" with scenarios {
  input = "discards 1\nAna: 1 1 1\nBo: 2 3 2\nCy: 3 2 3\n"
  with_tool(() => {
    expect_report(run_command("--if Ana:DNC", input: input), "given-leader-ashore.txt")
  })
}

test "given results are weighted, and scored by the boats listed" with scenarios {
  with_tool(() => {
    expect_report(
      run_command("--if di:2 --if 'Ana: ocs'", input: four_finalists),
      "given-weighted.txt",
    )
  })
}

test "a given result puts outsiders on the podium" with scenarios {
  input = "entries 12\nfinalists 5\ndiscards 0\nAna: 1\nBo: 2\nCy: 3\nDi: 9\nEd: 9\n"
  with_tool(() => {
    expect_report(
      run_command("--if Cy:DSQ=13 --if Ana:1 --if Bo:3", input: input),
      "given-outsiders.txt",
    )
  })
}

test "one open boat has one order" with scenarios {
  input = "discards 1\ntiebreaks finale\nAna: 1 1\nBo: 2 4\nCy: 4 2\nDi: 3 3\nEd: 5 5\n"
  with_tool(() => {
    expect_report(
      run_command("--if Ana:DNE --if Bo:DNF --if Cy:1/SCP=4 --if Di:2/RDG=2.5", input: input),
      "given-all-but-one.txt",
    )
  })
}

test "two given boats without a place stay level on the 'finale' tiebreak" with scenarios {
  input = "discards 0\ntiebreaks finale\nAnn: 1\nBo: 1\nCy: 5\nDi: 5\n"
  arguments = "--brief --if Ann:DNF --if Bo:OCS --if Cy:1 --if Di:2"
  with_tool(() => {
    expect_report(run_command(arguments, input: input), "given-all.txt")
  })
}

test "the sample medal race's leader is in doubt once she's OCS" with scenarios {
  expected = """
    All orders  362,880
      These may yet beat her:
        Bruno, by finishing 8th or better
        Chloé, by finishing 5th or better
        Dev, by finishing 3rd or better
      Gold is guaranteed if none of them does.
      Silver or better is guaranteed if at most 1 of them does.
      A medal is guaranteed if at most 2 of them do.

    Bruno
    """
  with_tool(() => {
    expect run_command("--if Ana:OCS", input: medal_race).stdout.contains(expected)
  })
}

test "a wrong --if is named, and gets no report" with scenarios {
  (arguments, message) = each(
    ("--if Ana:DNF --if Bo:4", "Bo:4: the places run from 1 to 3"),
    ("--if Ana:4/SCP=1 --if Bo:DNF", "Ana:4/SCP=1: the places run from 1 to 3"),
    ("--if Ana:2 --if Bo:2/SCP=4", "Bo:2/SCP=4: place 2 is given twice"),
    ("--if Zoe:1", "Zoe:1: no boat has that name"),
    ("--if -Zoe:1", "-Zoe:1: no boat has that name"),
    ("--if Bo:SCP=5", "Bo:SCP=5: expected a result such as 3, OCS, DNF=21, RDG=2.5 or 3/SCP=5"),
  )
  with_tool(() => {
    expect_refusal(run_command(arguments, input: four_finalists), 2, "--if {message}")
  })
}

test "a penalty's points alone get no report" with scenarios {
  message = "--if Ana:9/SCP=2: the points are her whole score, place included, "
    + "so they can't be fewer than 9"
  with_tool(() => {
    expect_refusal(run_command("--if Ana:9/SCP=2", input: medal_race), 2, message)
    expect run_command("--brief --if Ana:9/SCP=11", input: medal_race).stdout
      .contains("Ana         12    2%")
  })
}
