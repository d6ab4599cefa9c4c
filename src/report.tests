import ./plain_text

test "tiles are listed as ranges, and like rows are joined" {
  places = [(0, 0), (0, 1), (0, 3), (1, 0), (1, 1), (1, 3), (2, 5), (4, 5)]
  tiles = places.map(((row, column)) => Place { row, column })
  outcome = Outcome.examined([Finding { flaw: :too_dark, tiles }])
  expect describe("a", outcome, is_brief: true) == "a: unusable\n  too dark (8 tiles)"
  expect describe("a", outcome, is_brief: false).lines()[2..]
    == ["    rows 0-1: columns 0-1, 3", "    row 2: column 5", "    row 4: column 5"]
}

test "each flaw has its own title" {
  expect title(:streaked(:across)) == "streaked across"
    and title(:streaked(:down)) == "streaked down"
  expect title(:skewed(:clockwise)) == "skewed clockwise"
  expect title(:skewed(:counterclockwise)) == "skewed counterclockwise"
  expect title(:torn(:bottom_left)) == "torn at the bottom left"
  expect title(:obscured("amount")) == "amount is obscured"
  expect title(:blank("code-line")) == "code-line is blank"
  expect title(:upside_down) == "upside down"
}

test "a file's name can't forge a line" {
  expect describe("a: usable\nb", :rejected("bad"), is_brief: false).lines().size == 1
}

test "a rejected file outranks a finding, in either order" {
  usable: (Text, Outcome) = ("a", :examined([]))
  flawed: (Text, Outcome) = ("b", :examined([Finding { flaw: :too_dark, tiles: [] }]))
  rejected: (Text, Outcome) = ("c", :rejected("bad"))
  expect Tally.of([usable, usable]).exit_code() == 0
  expect Tally.of([flawed, usable]).exit_code() == 1
  expect Tally.of([rejected, flawed]).exit_code() == 2
  expect Tally.of([flawed, rejected]).exit_code() == 2
  expect Tally.of([flawed, usable, rejected, usable, flawed, usable]).summary()
    == "3 usable, 2 unusable, 1 rejected"
}

test "the list has the unusable and rejected files, in order and as often as they're given" {
  usable: (Text, Outcome) = ("a", :examined([]))
  flawed: (Text, Outcome) = ("c", :examined([Finding { flaw: :too_dark, tiles: [] }]))
  rejected: (Text, Outcome) = ("b", :rejected("bad"))
  expect rescan_list([flawed, usable, rejected, flawed]) == "c\nb\nc\n"
  expect rescan_list([usable, usable]) == "" and rescan_list([]) == ""
}

test "a file's name can't add a line to the list" {
  expect rescan_list([("a\nb\t é", :rejected("bad"))]) == "a\u{FFFD}b\u{FFFD} é\n"
}

test "the list has the names that the report doesn't call usable" (
  outcomes: List<(Text, Outcome)>,
) {
  var expected = ""
  for (name, outcome) in outcomes {
    shown = describe(name, :examined([]), is_brief: true).trim_suffix(": usable") + ""
    verdict = describe(name, outcome, is_brief: true).strip_prefix("{shown}: ")
    expect verdict is not none
    if verdict != "usable" { expected.add("{shown}\n") }
  }

  expect rescan_list(outcomes) == expected
  expect plain_text.could_be_list(expected)
}
