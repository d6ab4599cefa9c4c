import ./samples { Sample }

test "a dim sample is too dark" {
  expect flaws_of(Sample { paper: each(u8(20), 90), dpi: 100 }) == [:too_dark]
}

test "a check is too dark once half of it is" {
  expect check_from(["d.", ".."]).findings() == []
  expect check_from(["d.", ".d"]).findings() == [
    Finding { flaw: :too_dark, tiles: [Place { row: 0, column: 0 }, Place { row: 1, column: 1 }] },
  ]
}

test "a partial tile counts by its area" {
  grid = Grid { width: 17, height: 16 }
  expect JudgedCheck { ..check_from([".d"]), grid }.flaws() == []
  expect JudgedCheck { ..check_from(["d."]), grid }.flaws() == [:too_dark]
}

test "a check isn't too dark if a pixel less than half of it is" {
  expect flaws_at_size(32, 1, ["d."]) == [:too_dark]
  expect flaws_at_size(33, 1, ["d.."]) == []
  expect flaws_at_size(1, 33, ["d", ".", "."]) == []
}
