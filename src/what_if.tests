import random
import ./codes { Code }
import ./race_score { Tenths }
import ./results_file

const four_boats = "entries 24\nfinalists 4\ndiscards 0\nAna: 1\nBo: 2\nZoë Lee: 3\nEd: II: 4"

fn results_from(arguments: [Text]) -> List<Given?> {
  suppose(results_file.parse(four_boats), arguments).boats.map(boat => boat.given)
}

fn code_for(word: Str) -> Code {
  Code.from_name(word.lower_ascii()) else panic("that's not a code")
}

fn refusal_of(arguments: [Text]) -> Text {
  _ = results_from(arguments) catch BadArgument(e) { return "{e.argument}: {e.message}" }
  "accepted"
}

test "reads each kind of result, for a name that matches as the file's do" {
  expect results_from(["ed: ii:3/scp=5", " ZOË \u{200b} lee : rdg=2.5 ", "Ana:\t2"]) == [
    Given { place: 2, code: none, score: Score { points: 2 } },
    none,
    Given { place: none, code: :rdg, score: Score { points: 2.5 } },
    Given { place: 3, code: :scp, score: Score { points: 5 } },
  ]
}

// Puts any kind of space, or none, between each character and the next.
fn spaced_anyhow(name: Str, edit rng: random.Rng) -> Text {
  spaces = ["", "", "", "", " ", "  ", "\u{a0}", "\u{2009}", "\u{202f}", "\u{3000}"]
  var typed = ""
  for c in name.chars {
    if not typed.is_empty() { typed += spaces[rng.below(spaces.size)] }
    typed.push_char(c)
  }

  typed
}

test "spaces never tell two names apart, in the file or in --if" (seed: u64) {
  var rng = random.new(seed)
  names = ["GBR1", "GBR11", "Ann", "AnnLee", "Cy/Di", "山田太郎", "Chloé", "Chloe"]
  listed = names.map(name => spaced_anyhow(name, edit rng))
  text = "discards 0\n" + listed.map(name => "{name}: 1\n").join("")
  for at, name in names {
    retyped = spaced_anyhow(name, edit rng)
    boats = suppose(results_file.parse(text), ["{retyped}:1"]).boats
    expect boats[at].given is not none and boats[at].name == listed[at]
    expect results_file.parse("{text}{retyped}: 1") fails results_file.Mistake {
      line_number: some(10),
      ..,
    }
  }
}

test "a code such as DNF scores the boats listed plus one, and takes no place" {
  for code in "DNC DNS OCS UFD BFD NSC DNF RET DSQ DNE DGM".words() {
    is_discardable = code != "DNE" and code != "DGM"
    expect results_from(["Ana:{code}", "Bo:{code}=21"]) == [
      Given { place: none, code: code_for(code), score: Score { points: 5, is_discardable } },
      Given { place: none, code: code_for(code), score: Score { points: 21, is_discardable } },
      none,
      none,
    ]
    expect refusal_of(["Ana:1/{code}=5"]).contains("expected a result")
  }
}

test "the other codes need their points, and all but RDG need a place" {
  for code in "RDG SCP ZFP DPI STP".words() {
    expect results_from(["Ana:4/{code}=4"])[0]
      == Given { place: 4, code: code_for(code), score: Score { points: 4 } }
    expect (refusal_of(["Ana:{code}=5"]) == "accepted") == (code == "RDG")
    expect refusal_of(["Ana:{code}"]).contains("expected a result")
    expect refusal_of(["Ana:1/{code}"]).contains("expected a result")
  }
}

test "a penalty scores her place or more, and redress may score anything" {
  code = each("RDG", "SCP", "ZFP", "DPI", "STP", "rdg", "scp")
  place = each(1..5)
  for tenths in 0..=60 {
    points = Tenths.units(tenths)
    argument = "Ana:{place}/{code}={points}"
    if tenths >= 10 * place or code.upper_ascii() == "RDG" {
      expect results_from([argument])[0]
        == Given { place, code: code_for(code), score: Score { points } }
    } else {
      expect refusal_of([argument]).starts_with("{argument}: the points are her whole score")
    }
  }
}

test "refuses any other result" {
  word = each(
    "",
    "-1",
    "+1",
    "2.5",
    "2.0",
    "(2)",
    "(OCS)",
    "1st",
    "1 2",
    "XYZ",
    "XYZ=3",
    "DNF=",
    "DNF=-1",
    "DNF=1.25",
    "DNF=100001",
    "1/",
    "1/5",
    "/RDG=2",
    "1 /SCP=5",
    "1/2/SCP=5",
    "9223372036854775807",
    "99999999999999999999",
  )
  expect refusal_of(["Ana:{word}"])
    == "Ana:{word}: expected a result such as 3, OCS, DNF=21, RDG=2.5 or 3/SCP=5"
}

test "refuses an unknown boat, and a boat or a place that's given twice" {
  expect refusal_of(["Ana"]) == "Ana: expected NAME:RESULT, as in Ann:3"
  expect refusal_of(["Ed:1"]) == "Ed:1: no boat has that name"
  expect refusal_of([":1"]) == ":1: no boat has that name"
  expect refusal_of(["Ana:OCS", "ana:OCS"]) == "ana:OCS: Ana is given twice"
  expect refusal_of(["Ana:2", "Bo:2/SCP=4"]) == "Bo:2/SCP=4: place 2 is given twice"
}

test "places run to the number of boats that take one, whichever argument comes first" {
  expect refusal_of(["Ana:0"]) == "Ana:0: the places run from 1 to 4"
  expect refusal_of(["Ana:5/SCP=1"]) == "Ana:5/SCP=1: the places run from 1 to 4"
  expect refusal_of(["Bo:4", "Ana:DNF"]) == "Bo:4: the places run from 1 to 3"
  expect refusal_of(["Ana:RDG=1", "Bo:4"]) == "Bo:4: the places run from 1 to 3"
  expect refusal_of(["Ana:1/RDG=1", "Bo:4"]) == "accepted"
}

test "a place is out of range until its points can't be held, and is then no result at all" {
  expect refusal_of(["Ana:922337203685477580"]).ends_with("the places run from 1 to 4")
  expect refusal_of(["Ana:922337203685477581"]).contains("expected a result")
  expect refusal_of(["Ana:922337203685477581/SCP=5"]).ends_with("the places run from 1 to 4")
}

test "every argument is read in turn, and then each place is checked with its points" {
  expect refusal_of(["Zed:XYZ"]) == "Zed:XYZ: no boat has that name"
  expect refusal_of(["Ana:1", "Ana:XYZ"]).starts_with("Ana:XYZ: expected a result")
  expect refusal_of(["Ana:1", "ana:1", "Zed:2"]) == "ana:1: Ana is given twice"
  expect refusal_of(["Ana:3/SCP=1", "Bo:9", "Zed:2"]) == "Zed:2: no boat has that name"
  expect refusal_of(["Bo:3/SCP=1", "Ana:9"]).starts_with("Bo:3/SCP=1: the points are")
  expect refusal_of(["Bo:9", "Ana:3/SCP=1"]) == "Bo:9: the places run from 1 to 4"
}
