import server/scenarios { CommandResult, read_file_bytes, run_command, write_file }
import ./drawing { small_scan }
import ./main { blank_scan, with_earlier_files, with_tool }

test "a threshold is snapped, and a finding comes with its tiles" with scenarios {
  with_tool(() => {
    write_file("a", blank_scan)
    expect run_command("scan a --dark 220.1").exit_code == 0
    expected = """
      thresholds: dark 220.125, backdrop 60, flat 10, skew 1.25
      a: unusable
        too dark (6 tiles)
          rows 0-1: columns 0-2
      0 usable, 1 unusable, 0 rejected

      """
    expect run_command("scan a --dark 220.2 --skew 1.3")
      == CommandResult { exit_code: 1, stdout: expected }
  })
}

test "a threshold that's out of range is refused" with scenarios {
  option = each("--dark 256", "--flat=-1", "--dark NaN", "--skew 45", "--skew 0")
  with_tool(() => {
    write_file("a", blank_scan)
    expect run_command("scan a {option}") is CommandResult { exit_code: 2, stdout: "", .. }
  })
}

test "a review keeps each of the scan's thresholds that it isn't given" with scenarios {
  (option, changed) = each(
    ("", "dark 100, backdrop 50, flat 8, skew 3"),
    (" --dark 7", "dark 7, backdrop 50, flat 8, skew 3"),
    (" --backdrop 7", "dark 100, backdrop 7, flat 8, skew 3"),
    (" --flat 7", "dark 100, backdrop 50, flat 7, skew 3"),
    (" --skew 7", "dark 100, backdrop 50, flat 8, skew 7"),
  )
  with_tool(() => {
    write_file("a", blank_scan)
    scanned = run_command("scan a --dark 100 --backdrop 50 --flat 8 --skew 3 --save batch")
    expect scanned.stdout.lines()[0] == "thresholds: dark 100, backdrop 50, flat 8, skew 3"
    expect run_command("review batch{option}").stdout.lines()[0] == "thresholds: {changed}"
  })
}

test "a review keeps the stored layout or ink, unless it's given one" with scenarios {
  (saved_with, given, same_as) = each(
    (" --layout payee --ink 30", "", "--layout payee --ink 30"),
    (" --layout payee --ink 30", " --ink 0", "--layout payee --ink 0"),
    (" --layout payee --ink 30", " --layout amount", "--layout amount --ink 30"),
    (" --layout payee", " --dark 130", "--layout payee --dark 130"),
    ("", " --layout payee", "--layout payee"),
  )
  with_tool(() => {
    write_file("a", small_scan())
    write_file("payee", "payee 8 30 72 50 50")
    write_file("amount", "amount 72 20 100 40 0")
    expect run_command("scan a --save batch{saved_with}").stderr == ""
    scanned = run_command("scan a {same_as}")
    expect scanned.exit_code < 2 and run_command("review batch{given}") == scanned
  })
}

test "a bad layout or a stray --ink is refused, with no report and nothing saved" with scenarios {
  (option, message) = each(
    ("--layout bad", "\"bad\": line 3: LEFT has to be under RIGHT, and TOP under BOTTOM"),
    ("--layout empty", "\"empty\": it lists no fields"),
    ("--layout missing", "\"missing\": no such file or folder"),
    ("--ink 15", "--ink needs a layout, which --layout gives"),
  )
  with_earlier_files(() => {
    earlier = read_file_bytes("monday.stats")
    write_file("bad", "# Two fields\namount 78 33 96 45 10\nsignature 55 82 96 82 5\n")
    write_file("empty", "# No fields\n")
    refused = CommandResult { exit_code: 2, stderr: "checkscan: {message}\n" }
    command = each(
      "scan blank.scan",
      "scan blank.scan --save monday.stats",
      "scan blank.scan --save new",
      "review monday.stats",
    )
    expect run_command("{command} {option}") == refused
    expect read_file_bytes("monday.stats") == earlier and read_file_bytes("new") is none
  })
}

test "--ink has the range of --flat" with scenarios {
  (ink, exit_code) = each(("0", 0), ("255", 1), ("255.1", 2), ("-1", 2), ("NaN", 2))
  with_tool(() => {
    write_file("a", small_scan())
    write_file("layout", "payee 8 30 72 50 50")
    expect run_command("scan a --layout layout --ink={ink}").exit_code == exit_code
  })
}
