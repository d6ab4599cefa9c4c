import ./report { Outcome }

test "a list is whole lines of plain text" {
  expect could_be_list(each("", "a\n", "CKS1\né b\n", "a\r\nb\r\n"))
  expect not could_be_list(each("a", "a\nb", "a\u{0}\n", "a\rb\n"))
  expect not could_be_list([255, '\n'])
}

test "any list can be replaced by the next" (outcomes: List<(Text, Outcome)>) {
  expect is_plain_text(report.rescan_list(outcomes))
}

test "a tab or an unfinished line is plain text, but no list" {
  text = each("a\tb\n", "a\nb", "a\rb\n")
  expect is_plain_text(text) and not could_be_list(text)
}
