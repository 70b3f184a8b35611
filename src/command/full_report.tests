// The full report, and its heading.
import server/scenarios { run_command, write_file }
import ../main { expect_report, with_tool }
import ./samples { two_duels }

const readme: Str = embed "../../README.md"
const small_example: Str = embed "../../examples/small.txt"

// Returns the text as Markdown shows code, indented and between blank lines.
fn as_code_block(text: Str) -> Text {
  lines = text.lines().map(line => if line.is_empty() { "" } else { "    {line}" })
  "\n\n{lines.join("\n")}\n\n"
}

test "README.md shows its first example's input and whole report" with scenarios {
  with_tool(() => {
    expect readme.contains(as_code_block(small_example))
    expect readme.contains(as_code_block(run_command("", input: small_example).stdout))
  })
}

test "a report that was worked out by hand" with scenarios {
  with_tool(() => {
    expect_report(run_command("in"), "two-duels.txt")
    expect_report(run_command("", input: "\u{feff}" + two_duels), "two-duels.txt")
  })
}

// Ann discards her DNF, Bo her 4 because it weighs 6, and Cy has to keep her DNE. Two places of the
// finale are 4 points, which takes Bo past Ann, and takes Cy or Di past Bo on the tiebreak.
test "a report with discards and weights that was worked out by hand" with scenarios {
  input = """
    entries 9
    finalists 4
    discards 1
    weights 1 1.5 1 2
    keep finale
    tiebreaks finale
    Cy: DNE 1 1
    Bo: 2 4 5
    Di: 3 6 8
    Ann: 1 2 DNF
    """
  with_tool(() => {
    expect_report(run_command("", input: input), "discards-and-weights.txt")
  })
}

test "boats that end level share the medal, if there's no tiebreak" with scenarios {
  input = "discards 0\ntiebreaks none\nAnn: 1\nBo: 2\nCy: 3\n"
  with_tool(() => {
    expect_report(run_command("", input: input), "shared-medals.txt")
  })
}

test "results are read as they were published, with CR LF, codes and parentheses" with scenarios {
  results = "# Day 2: as published\r\nentries 4\r\ndiscards 1\r\n\r\n"
    + "Ann: 1 DNE 1\r\nBo: (4) 1 2\r\nCy: 2 2 (RDG=2.5)\r\nDi: 3 3 (dnf)\r\n"
  with_tool(() => {
    write_file("day2.txt", results)
    expect_report(run_command("day2.txt"), "as-published.txt")
  })
}

// Ed has gold in 2 of the 5,040 orders, and has to hold off four rivals for it.
test "a long shot isn't shown as 0%, and is told of every rival" with scenarios {
  input = "discards 0\ntiebreaks finale\nAnn: 1\nBo: 2\nCy: 3\nDi: 4\nEd: 7\nFlo: 30\nGus: 30\n"
  with_tool(() => {
    expect_report(run_command("", input: input), "long-shot.txt")
  })
}

// Without `keep 3`, Ann discards her DSQ, and Bo has gold in only 42% of the orders.
test "the heading shows a 'keep' that decides gold" with scenarios {
  input = "discards 1\nkeep 3\nAnn: 1 1 DSQ=5\nBo: 2 2 1\nCy: 3 3 2\nDi: 4 4 3\n"
  with_tool(() => {
    expect_report(run_command("", input: input), "heading-keep.txt")
  })
}

test "the heading lists weighted and kept races once each, in order" with scenarios {
  input = "discards 1\nweights 0.5 1 2.0 2\nkeep 3 finale 2 3\nAnn: 1 1 2\nBo: 2 2 1\n"
  with_tool(() => {
    expect_report(run_command("--brief", input: input), "heading-weights.txt")
  })
}
