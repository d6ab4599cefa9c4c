import server/scenarios {
  CommandResult, check_all_or_nothing, check_concurrent, read_file, read_file_bytes, run_command,
  write_file,
}
import ./main { blank_scan, default_heading, gray_scan, with_earlier_files, with_tool }

// What the batch may replace.

test "saving replaces an earlier batch, but never a scan" with scenarios {
  with_tool(() => {
    write_file("a", blank_scan)
    write_file("b", blank_scan)
    stderr = "checkscan: \"a\": it isn't a file of stored statistics, so it won't be replaced\n"
    expect run_command("scan --save a b") == CommandResult { exit_code: 2, stderr }
    expect run_command("scan --save a a") == CommandResult { exit_code: 2, stderr }
    expect read_file_bytes("a") == blank_scan

    expect run_command("scan a --save batch").exit_code == 0
    scanned = run_command("scan b --save batch")
    expect run_command("review batch") == scanned
  })
}

test "saving replaces an empty file, but no other that isn't a batch" with scenarios {
  contents = each("C", "CKB", "CKS1", "CKB2 and more", "notes", "Monday\n")
  with_tool(() => {
    write_file("a", blank_scan)
    write_file("other", contents)
    stderr = "checkscan: \"other\": it isn't a file of stored statistics, so it won't be replaced\n"
    expect run_command("scan a --save other") == CommandResult { exit_code: 2, stderr }
    expect read_file("other") == contents

    write_file("other", "")
    scanned = run_command("scan a --save other")
    expect scanned.exit_code == 0 and run_command("review other") == scanned
  })
}

test "a file that can't be read leaves the earlier batch alone" with scenarios {
  with_earlier_files(() => {
    earlier = read_file_bytes("monday.stats")
    scanned = run_command("scan blank.scan missing --save monday.stats")
    expect scanned.exit_code == 2
      and scanned.stdout == run_command("scan blank.scan missing").stdout
    expect scanned.stderr == "checkscan: nothing was saved, since a file couldn't be read\n"
    expect read_file_bytes("monday.stats") == earlier
  })
}

// What the list holds, and when it's written.

test "the unusable and rejected files are listed, to be scanned again" with scenarios {
  list = each("new.txt", "again.txt")
  with_earlier_files(() => {
    stdout = """
      {default_heading}
      dark.scan: unusable
        too dark (2 tiles)
          row 0: columns 0-1
      good.scan: usable
      junk.scan: rejected: it doesn't start with a scan's header
      1 usable, 1 unusable, 1 rejected

      """
    expect run_command("scan dark.scan good.scan junk.scan --rescan {list}")
      == CommandResult { exit_code: 2, stdout }

    as_a_scan = """
      {default_heading}
      {list}: rejected: it doesn't start with a scan's header
      0 usable, 0 unusable, 1 rejected

      """
    expect run_command("scan {list}") == CommandResult { exit_code: 2, stdout: as_a_scan }
    expect read_file(list) == "dark.scan\njunk.scan\n"
  })
}

test "a list may be empty, and a review only writes one if it's asked to" with scenarios {
  with_earlier_files(() => {
    passed = CommandResult {
      stdout: "{default_heading}\ngood.scan: usable\n1 usable, 0 unusable, 0 rejected\n",
    }

    expect run_command("scan good.scan --save monday.stats --rescan again.txt") == passed
    expect read_file("again.txt") == ""

    stdout = """
      thresholds: dark 130, backdrop 60, flat 10, skew 2
      good.scan: unusable
        too dark (2 tiles)
      0 usable, 1 unusable, 0 rejected

      """
    expect run_command("review monday.stats --dark 130 --rescan again.txt --brief")
      == CommandResult { exit_code: 1, stdout }
    expect read_file("again.txt") == "good.scan\n"
    expect run_command("review monday.stats") == passed
    expect read_file("again.txt") == "good.scan\n"
  })
}

test "a file that can't be read is listed, even if that stops the save" with scenarios {
  (save, stderr) = each(
    ("", ""),
    (" --save monday.stats", "checkscan: nothing was saved, since a file couldn't be read\n"),
  )
  with_earlier_files(() => {
    stdout = """
      {default_heading}, ink 15
      fields: signature
      missing.scan: rejected: no such file or folder
      good.scan: unusable
        signature is blank (2 tiles)
      0 usable, 1 unusable, 1 rejected

      """
    options = "--layout signed.layout --rescan again.txt --brief{save}"
    expect run_command("scan missing.scan good.scan {options}")
      == CommandResult { exit_code: 2, stdout, stderr }
    expect read_file("again.txt") == "missing.scan\ngood.scan\n"
  })
}

test "if the list can't be written, the command says why and prints no report" with scenarios {
  command = each("scan dark.scan", "review monday.stats")
  with_earlier_files(() => {
    stderr = "checkscan: \"nowhere/again.txt\": no such file or folder\n"
    expect run_command("{command} --rescan nowhere/again.txt")
      == CommandResult { exit_code: 2, stderr }
  })
}

test "a command that's refused, or can't save its batch, leaves the list alone" with scenarios {
  command = each(
    "scan dark.scan --save nowhere/batch",
    "scan dark.scan --save good.scan",
    "scan dark.scan --layout junk.scan",
    "scan dark.scan --dark 256",
    "review monday.stats --ink 15",
    "review junk.scan",
  )
  with_earlier_files(() => {
    expect run_command("{command} --rescan {each("again.txt", "new.txt")}")
      is CommandResult { exit_code: 2, stdout: "", .. }
    expect read_file("again.txt") == "yesterday.scan\n" and read_file("new.txt") is none
  })
}

// What the list may replace.

test "a list replaces any other file of plain text" with scenarios {
  with_earlier_files(() => {
    list = each("junk.scan", "signed.layout")
    expect run_command("scan junk.scan --rescan {list}") == run_command("scan junk.scan")
    expect read_file(list) == "junk.scan\n"
  })
}

test "a list only replaces plain text, and otherwise nothing is written" with scenarios {
  (middle, is_replaced) = each(
    (concat(["\t\r\n ~"]), true),
    (concat(["é\u{A0}\u{FEFF}\u{200F}\u{2028}\u{FFFD}\u{10FFFF}"]), true),
    (concat([each("\u{0}", "\u{8}", "\u{B}", "\u{C}", "\u{1B}", "\u{1F}", "\u{7F}")]), false),
    (concat([each("\u{80}", "\u{9F}")]), false),
    (concat([[0xff]]), false),
    (concat([[0xc3]]), false),
    (concat([[0xc0, 0xaf]]), false),
    (concat([[0xed, 0xa0, 0x80]]), false),
  )
  contents = concat(["x".repeat(each(0, 4095, 70_000)), middle])
  with_tool(() => {
    write_file("dark.scan", gray_scan('#'))
    write_file("old", contents)
    result = run_command("scan dark.scan --save new --rescan old")
    if is_replaced {
      expect result.exit_code == 1 and read_file("old") == "dark.scan\n"
    } else {
      stderr = "checkscan: \"old\": it isn't plain text, so it won't be replaced\n"
      expect result == CommandResult { exit_code: 2, stderr }
      expect read_file_bytes("old") == contents and read_file_bytes("new") is none
    }
  })
}

test "a list never replaces another day's batch" with scenarios {
  with_earlier_files(() => {
    scanned = run_command("scan dark.scan --save tuesday.stats --brief")
    stderr = "checkscan: \"tuesday.stats\": it isn't plain text, so it won't be replaced\n"
    expect run_command("review monday.stats --rescan tuesday.stats")
      == CommandResult { exit_code: 2, stderr }
    expect run_command("review tuesday.stats --brief") == scanned
  })
}

test "a list never replaces a scan, even a damaged one" with scenarios {
  contents =
    each(gray_scan('x'), gray_scan('\n')[..100] + [], gray_scan('x') + ['\n'], concat(["CKS1"]))
  command = each("scan dark.scan --save new", "scan kept", "review monday.stats")
  with_earlier_files(() => {
    write_file("kept", contents)
    stderr = "checkscan: \"kept\": it's a scan, so it won't be replaced\n"
    expect run_command("{command} --rescan kept") == CommandResult { exit_code: 2, stderr }
    expect read_file_bytes("kept") == contents and read_file_bytes("new") is none
  })
}

test "a list never replaces a scan that has lost its first byte" with scenarios {
  with_earlier_files(() => {
    cut = copy gray_scan('x')[1..]
    write_file("cut.scan", cut)
    stderr = "checkscan: \"cut.scan\": it isn't plain text, so it won't be replaced\n"
    expect run_command("scan --rescan cut.scan good.scan") == CommandResult { exit_code: 2, stderr }
    expect read_file_bytes("cut.scan") == cut
  })
}

test "a list whose first name starts as a scan does is still replaced" with scenarios {
  name = each("CKS1", "CKS1-0001.scan")
  with_earlier_files(() => {
    write_file(name, gray_scan('#'))
    expect run_command("scan {name} --rescan again.txt").exit_code == 1
    expect read_file("again.txt") == "{name}\n"
    expect run_command("scan good.scan --rescan again.txt").exit_code == 0
    expect read_file("again.txt") == ""
  })
}

test "plain text that starts as a scan does is only replaced if it could be a list" with scenarios {
  with_earlier_files(() => {
    write_file("again.txt", "CKS1-0001.scan\n")
    stdout = """
      {default_heading}
      dark.scan: unusable
        too dark (2 tiles)
          row 0: columns 0-1
      0 usable, 1 unusable, 0 rejected

      """
    expect run_command("scan dark.scan --rescan again.txt")
      == CommandResult { exit_code: 1, stdout }
    expect read_file("again.txt") == "dark.scan\n"

    contents = each("CKS1-0001.scan\tdone\n", "CKS1-0001.scan")
    write_file("again.txt", contents)
    stderr = "checkscan: \"again.txt\": it's a scan, so it won't be replaced\n"
    expect run_command("scan dark.scan --rescan again.txt")
      == CommandResult { exit_code: 2, stderr }
    expect read_file("again.txt") == contents
  })
}

test "the list can't be the command's batch or layout, and nothing is written" with scenarios {
  (command, name, role) = each(
    ("review monday.stats", "monday.stats", "batch"),
    ("scan dark.scan --save monday.stats", "monday.stats", "batch"),
    ("scan missing.scan --save monday.stats", "monday.stats", "batch"),
    ("scan dark.scan --save new", "new", "batch"),
    ("scan dark.scan --save new --layout signed.layout", "signed.layout", "layout"),
    ("review monday.stats --layout signed.layout", "signed.layout", "layout"),
  )
  list = each("{name}", "./{name}")
  with_earlier_files(() => {
    files = ["monday.stats", "new", "signed.layout"]
    earlier = files.map(file => read_file_bytes(file))
    stderr = "checkscan: \"{list}\": it's the {role}, so it can't be the list too\n"
    expect run_command("{command} --rescan {list}") == CommandResult { exit_code: 2, stderr }
    expect files.map(file => read_file_bytes(file)) == earlier
  })
}

// Crashes, and commands that run at once.

test "whatever fails, the saved batch is the old one or the new one" with scenarios {
  with_earlier_files(() => {
    check_all_or_nothing("scan blank.scan --save monday.stats", reads: ["review monday.stats"])
  })
}

test "two commands at once act as if one ran after the other" with scenarios {
  other = each("scan good.scan blank.scan --save monday.stats", "review monday.stats")
  with_earlier_files(() => check_concurrent("scan blank.scan --save monday.stats", other))
}

test "a scan that takes the batch's name meanwhile isn't replaced" with scenarios {
  with_earlier_files(() => {
    check_concurrent("scan good.scan blank.scan --save late", "sample late --dpi 5")
  })
}

test "two scans can save a new batch of the same name at once" with scenarios {
  with_earlier_files(() => {
    check_concurrent("scan good.scan --save new", "scan blank.scan --save new")
  })
}

test "whatever fails, the list is the old one or the new one" with scenarios {
  set_time_limit(120s)
  command = each("scan dark.scan junk.scan", "review monday.stats --dark 130")
  list = each("again.txt", "new.txt")
  with_earlier_files(() => check_all_or_nothing("{command} --rescan {list}"))
}

test "two commands can write the same list at once" with scenarios {
  list = each("again.txt", "new.txt")
  with_earlier_files(() => {
    check_concurrent(
      "scan dark.scan --rescan {list}",
      "review monday.stats --dark 130 --rescan {list}",
    )
  })
}

test "a scan that takes the list's name meanwhile isn't replaced" with scenarios {
  with_earlier_files(() => check_concurrent("scan dark.scan --rescan late", "sample late --dpi 5"))
}
