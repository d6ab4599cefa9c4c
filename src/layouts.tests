const signature = Field { name: "signature", left: 55, top: 71, right: 96, bottom: 82, least: 5 }

test "a layout has its fields in order, and they may overlap" {
  all = Field { name: "0-all", left: 0, top: 0, right: 100, bottom: 100, least: 100 }
  expect parse("signature 55 71 96 82 5\n0-all 0 0 100 100 100\n").fields == [signature, all]
}

test "spacing, comments and line endings make no difference" {
  file = each(
    "signature 55 71 96 82 5",
    "# NAME LEFT TOP RIGHT BOTTOM LEAST\r\n\r\nsignature 55 71 96 82 5\r\n",
    "\n \t\n\t signature\t55  71 \t96 082 5 \r\n#",
  )
  expect parse(file).fields == [signature]
}

test "a comment needn't be UTF-8, but a name has to be" {
  expect parse(concat(["# caf", [0xe9], "\nsignature 55 71 96 82 5"])).fields == [signature]
  expect parse(concat(["caf", [0xe9], " 55 71 96 82 5"])) fails :bad_line(1, :bad_name)
}

test "the first bad line is named, counting those that are skipped" {
  (line, problem) = each(
    ("memo 1 2 3 4", Problem.wrong_parts),
    ("memo 1 2 3 4 5 6", :wrong_parts),
    ("memo 1 2 3 4 5 # why", :wrong_parts),
    (" # indented", :wrong_parts),
    ("memo 1 2 3 4\r5", :wrong_parts),
    ("memo 1 2 3 4\u{c}5", :wrong_parts),
    ("Memo 1 2 3 4 5", :bad_name),
    ("my_memo 1 2 3 4 5", :bad_name),
    ("mémo 1 2 3 4 5", :bad_name),
    ("memo 1 2 101 4 5", :bad_number),
    ("memo 1 2 3 4 101", :bad_number),
    ("memo -0 2 3 4 5", :bad_number),
    ("memo +1 2 3 4 5", :bad_number),
    ("memo 1 2.0 3 4 5", :bad_number),
    ("memo 1 2 3 18446744073709551620 5", :bad_number),
    ("memo 3 2 3 4 5", :no_area),
    ("memo 4 2 3 4 5", :no_area),
    ("memo 1 4 3 4 5", :no_area),
    ("memo 1 5 3 4 5", :no_area),
    ("amount 1 2 3 4 5", :repeated_name),
  )
  expect parse("# Fields\r\n\namount 78 33 96 45 10\n{line}\nworse\n") fails :bad_line(4, found)
    and found == problem
}

test "a name has up to 32 characters" {
  expect parse("{"a".repeat(32)} 1 2 3 4 5").fields[0].name.size == 32
  expect parse("{"a".repeat(33)} 1 2 3 4 5") fails :bad_line(1, :bad_name)
}

test "a layout has 1 to 32 fields" {
  lines = List.filled_by(33, number => "f{number} 1 2 3 4 5")
  expect parse(lines[..32].join("\n") + "\n\n# the end\n").fields.size == 32
  expect parse(lines.join("\n") + "\nworse") fails :bad_line(33, :too_many_fields)
  expect parse(each("", "\r\n", "# nothing\n")) fails :no_fields
}

test "a damaged layout is read, or refused at the damage" (position: u8, byte: u8) {
  var file = copy "amount 78 33 96 45 10\r\nsignature 55 71 96 82 5\n".bytes
  at = position % file.size
  file[at] = byte
  _ = parse(file) catch :bad_line(number, _) {
    expect number - file[..at].count(before => before == '\n') is 1 | 2
    return
  }
}
