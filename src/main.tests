// These tests run the real main on a simulated machine.
import codec
import server/scenarios {
  CommandResult, check_all_or_nothing, check_concurrent, read_file, read_file_bytes, run_command,
  write_file,
}
import ./drawing { scan_from }
import ./samples { Sample }
import ./scans { Scan }

pub const default_heading = "thresholds: dark 110, backdrop 60, flat 10, skew 2"

pub fn with_tool(scene: fn()) { scenarios.run(main, autostart: false, scene) }

pub fn gray_scan(gray: u8, width: Int = 32, height: Int = 16) -> List<u8> {
  Scan { width, height, pixels: List.filled(width * height, gray) }.encode()
}

// Its last row and column of tiles are partial.
pub const blank_scan: List<u8> = gray_scan(220, 40, 20)

// good.scan and blank.scan are usable, and monday.stats is a batch of the first. again.txt has an
// earlier list.
pub fn with_earlier_files(scene: fn()) {
  with_tool(() => {
    write_file("good.scan", gray_scan('x'))
    write_file("blank.scan", blank_scan)
    write_file("dark.scan", gray_scan('#'))
    write_file("junk.scan", "not a scan\n")
    write_file("signed.layout", "signature 0 0 100 100 5\n")
    write_file("again.txt", "yesterday.scan\n")
    expect run_command("scan good.scan --save monday.stats").exit_code == 0
    scene()
  })
}

test "a file whose header disagrees with its length is rejected" with scenarios {
  with_tool(() => {
    write_file("whole", blank_scan)
    write_file("short", blank_scan[..807])
    write_file("long", blank_scan + [0])
    expected = """
      {default_heading}
      short: rejected: its header calls for 808 bytes, but the file has 807
      whole: usable
      long: rejected: its header calls for 808 bytes, but the file has 809
      1 usable, 0 unusable, 2 rejected

      """
    expect run_command("scan short whole long") == CommandResult { exit_code: 2, stdout: expected }
  })
}

test "a bare header is rejected, however many pixels it promises" with scenarios {
  with_tool(() => {
    write_file("huge", concat(["CKS1", [255, 255, 255, 255]]))
    write_file("flat", concat(["CKS1", [9, 0, 0, 0]]))
    expected = """
      {default_heading}
      huge: rejected: its header calls for 4294836233 bytes, but the file has 8
      flat: rejected: its header gives a width or a height of 0
      0 usable, 0 unusable, 2 rejected

      """
    expect run_command("scan huge flat") == CommandResult { exit_code: 2, stdout: expected }
  })
}

test "a sample never overwrites a file" with scenarios {
  with_tool(() => {
    write_file("taken", "mine")
    expect run_command("sample fresh --dpi 10") == CommandResult {}
    expect run_command("sample taken --dpi 10").exit_code == 2
    expect read_file("taken") == "mine"
  })
}

test "a threshold is snapped, and a finding comes with its tiles" with scenarios {
  with_tool(() => {
    write_file("a", blank_scan)
    expect run_command("scan a --dark 220.1").exit_code == 0
    expected = """
      thresholds: dark 220.125, backdrop 60, flat 10, skew 1.25
      a: unusable
        too dark (6 tiles)
          rows 0-1: columns 0-2
      0 usable, 1 unusable, 0 rejected

      """
    expect run_command("scan a --dark 220.2 --skew 1.3")
      == CommandResult { exit_code: 1, stdout: expected }
  })
}

test "a threshold that's out of range is refused" with scenarios {
  option = each("--dark 256", "--flat=-1", "--dark NaN", "--skew 45", "--skew 0")
  with_tool(() => {
    write_file("a", blank_scan)
    expect run_command("scan a {option}") is CommandResult { exit_code: 2, stdout: "", .. }
  })
}

test "a file that can't be read is rejected, and the rest are examined" with scenarios {
  with_tool(() => {
    write_file("a", blank_scan)
    write_file("empty", "")
    expected = """
      {default_heading}
      missing: rejected: no such file or folder
      empty: rejected: it doesn't start with a scan's header
      a: usable
      1 usable, 0 unusable, 2 rejected

      """
    expect run_command("scan missing empty a") == CommandResult { exit_code: 2, stdout: expected }
  })
}

test "a review prints what the scan did, with its thresholds or with others" with scenarios {
  with_tool(() => {
    write_file(
      "flawed",
      Sample { turn: 3.0, streak: [70], tear: [:top_left], dpi: 60 }.draw().encode(),
    )
    write_file("short", blank_scan[..100])
    write_file("blank", blank_scan)
    scanned = run_command("scan flawed short blank --flat 8.3 --save batch")
    expect scanned.exit_code == 2 and scanned.stdout.contains("skewed")
    expect run_command("review batch") == scanned

    rescanned = run_command("scan flawed short blank --flat 8.3 --dark 224.6 --skew 4")
    expect rescanned.stdout.contains("too dark")
    expect run_command("review batch --dark 224.6 --skew 4") == rescanned
  })
}

test "a review keeps each of the scan's thresholds that it isn't given" with scenarios {
  (option, changed) = each(
    ("", "dark 100, backdrop 50, flat 8, skew 3"),
    (" --dark 7", "dark 7, backdrop 50, flat 8, skew 3"),
    (" --backdrop 7", "dark 100, backdrop 7, flat 8, skew 3"),
    (" --flat 7", "dark 100, backdrop 50, flat 7, skew 3"),
    (" --skew 7", "dark 100, backdrop 50, flat 8, skew 7"),
  )
  with_tool(() => {
    write_file("a", blank_scan)
    scanned = run_command("scan a --dark 100 --backdrop 50 --flat 8 --skew 3 --save batch")
    expect scanned.stdout.lines()[0] == "thresholds: dark 100, backdrop 50, flat 8, skew 3"
    expect run_command("review batch{option}").stdout.lines()[0] == "thresholds: {changed}"
  })
}

test "every file of a large batch is reported and saved, in the order given" with scenarios {
  count = each(4, 5, 70)
  with_tool(() => {
    var names = "", stdout = "{default_heading}\n"
    for number in reverse 0..count {
      (contents, lines) = match number % 3 {
        0 => (blank_scan, "usable")
        1 => (Scan { width: 1, height: 1, pixels: [0] }.encode(), "unusable\n  too dark (1 tile)")
        else => (List<u8>(), "rejected: it doesn't start with a scan's header")
      }

      write_file("check{number}", contents)
      names.add(" check{number}")
      stdout.add("check{number}: {lines}\n")
    }

    stdout.add("{(count + 2) / 3} usable, {(count + 1) / 3} unusable, {count / 3} rejected\n")
    expected = CommandResult { exit_code: 2, stdout }
    expect run_command("scan{names} --brief --save batch") == expected
    expect run_command("review batch --brief") == expected
  })
}

test "a mean that's just under a threshold is still under it in a review" with scenarios {
  with_tool(() => {
    pixels = List.filled(255, u8(110)) + [109]
    write_file("a", Scan { width: 16, height: 16, pixels }.encode())
    scanned = run_command("scan a --save batch")
    expect scanned.exit_code == 1
    expect run_command("review batch") == scanned
  })
}

test "saving replaces an earlier batch, but never a scan" with scenarios {
  with_tool(() => {
    write_file("a", blank_scan)
    write_file("b", blank_scan)
    stderr = "checkscan: \"a\": it isn't a file of stored statistics, so it won't be replaced\n"
    expect run_command("scan --save a b") == CommandResult { exit_code: 2, stderr }
    expect run_command("scan --save a a") == CommandResult { exit_code: 2, stderr }
    expect read_file_bytes("a") == blank_scan

    expect run_command("scan a --save batch").exit_code == 0
    scanned = run_command("scan b --save batch")
    expect run_command("review batch") == scanned
  })
}

test "saving replaces an empty file, but no other that isn't a batch" with scenarios {
  contents = each("C", "CKB", "CKS1", "CKB2 and more", "notes", "Monday\n")
  with_tool(() => {
    write_file("a", blank_scan)
    write_file("other", contents)
    stderr = "checkscan: \"other\": it isn't a file of stored statistics, so it won't be replaced\n"
    expect run_command("scan a --save other") == CommandResult { exit_code: 2, stderr }
    expect read_file("other") == contents

    write_file("other", "")
    scanned = run_command("scan a --save other")
    expect scanned.exit_code == 0 and run_command("review other") == scanned
  })
}

test "a review refuses what isn't a batch" with scenarios {
  with_tool(() => {
    write_file("a", blank_scan)
    stderr = "checkscan: \"a\": it isn't a file of stored statistics\n"
    expect run_command("review a") == CommandResult { exit_code: 2, stderr }
  })
}

test "a file that can't be read leaves the earlier batch alone" with scenarios {
  with_earlier_files(() => {
    earlier = read_file_bytes("monday.stats")
    scanned = run_command("scan blank.scan missing --save monday.stats")
    expect scanned.exit_code == 2
      and scanned.stdout == run_command("scan blank.scan missing").stdout
    expect scanned.stderr == "checkscan: nothing was saved, since a file couldn't be read\n"
    expect read_file_bytes("monday.stats") == earlier
  })
}

test "whatever fails, the saved batch is the old one or the new one" with scenarios {
  with_earlier_files(() => {
    check_all_or_nothing("scan blank.scan --save monday.stats", reads: ["review monday.stats"])
  })
}

test "two commands at once act as if one ran after the other" with scenarios {
  other = each("scan good.scan blank.scan --save monday.stats", "review monday.stats")
  with_earlier_files(() => check_concurrent("scan blank.scan --save monday.stats", other))
}

test "a scan that takes the batch's name meanwhile isn't replaced" with scenarios {
  with_earlier_files(() => {
    check_concurrent("scan good.scan blank.scan --save late", "sample late --dpi 5")
  })
}

test "two scans can save a new batch of the same name at once" with scenarios {
  with_earlier_files(() => {
    check_concurrent("scan good.scan --save new", "scan blank.scan --save new")
  })
}

test "a check's stored statistics can be printed" with scenarios {
  with_tool(() => {
    pixels = List.filled_by(17 * 17, at => if at % 17 < 4 { u8(0) } else { 200 })
    write_file("a", Scan { width: 17, height: 17, pixels }.encode())
    write_file("empty", "")
    expect run_command("scan a empty --save batch").exit_code == 2
    stdout = """
      row,column,mean,spread,direction
      0,0,150,86.5625,90
      0,1,200,0,
      1,0,150,86.5625,90
      1,1,200,0,

      """
    expect run_command("tiles batch a") == CommandResult { stdout }
    expect run_command("tiles batch empty") == CommandResult {
      exit_code: 2,
      stderr: "checkscan: \"empty\": it was rejected, so it has no tiles\n",
    }

    expect run_command("tiles batch b") == CommandResult {
      exit_code: 2,
      stderr: "checkscan: \"b\": the batch has no check of that name\n",
    }
  })
}

const personal_layout = """
  # NAME LEFT TOP RIGHT BOTTOM LEAST
  amount 78 33 96 45 10
  signature 55 71 96 82 5
  code-line 9 86 72 95 20

  """

test "an upside-down check is held back, and a review uses the stored layout" with scenarios {
  set_time_limit(120s)
  with_tool(() => {
    expect run_command("sample good.scan") == CommandResult {}
    expect run_command("sample flipped.scan --turn 180") == CommandResult {}
    expect run_command("sample turned.scan --turn 15") == CommandResult {}
    write_file("personal.layout", personal_layout)
    lines = """
      thresholds: dark 110, backdrop 60, flat 10, skew 20, ink 15
      fields: amount, signature, code-line
      good.scan: usable
      flipped.scan: unusable
        upside down (317 tiles)
          rows 2-4: columns 21-67
          rows 6-9: columns 3-33
          rows 19-22: columns 3-15
      turned.scan: usable
      2 usable, 1 unusable, 0 rejected

      """
    brief = lines.split('\n').filter(line => not line.starts_with("    ")).join("\n")
    options = "--layout personal.layout --skew 20 --save monday.stats --brief"
    expect run_command("scan good.scan flipped.scan turned.scan {options}")
      == CommandResult { exit_code: 1, stdout: brief }

    write_file("personal.layout", "memo 10 72 44 82 50\n")
    expect run_command("review monday.stats") == CommandResult { exit_code: 1, stdout: lines }
  })
}

// It has a dark cross, a faint one, a dark tile and a printed line.
fn small_scan() -> List<u8> {
  pixels = List.filled_by(100 * 80, at => {
    match (at % 100, at / 100) {
      (23..=24, 18..=29) | (18..=29, 23..=24) | (64..=79, 16..=31) | (16..=63, 55..=56) => u8('#')
      (39..=40, 18..=29) | (34..=45, 23..=24) => 'F'
      else => 'x'
    }
  })

  Scan { width: 100, height: 80, pixels }.encode()
}

test "blank and obscured fields are reported, and a review can try another layout" with scenarios {
  with_tool(() => {
    write_file("small.scan", small_scan())
    write_file("dark.scan", scan_from(["#"]).encode())
    write_file(
      "small.layout",
      "payee 8 30 72 50 50\r\n\r\namount\t72 20 100 40 0\r\nsignature 10 60 70 80 1\r\n"
        + "memo 0 80 100 100 0\r\ntiny 0 0 5 5 0\r\n",
    )
    scanned = """
      {default_heading}, ink 15
      fields: payee, amount, signature, memo, tiny
      small.scan: unusable
        amount is obscured (1 tile)
          row 1: column 4
        signature is blank (3 tiles)
          row 3: columns 1-3
        tiny is blank (0 tiles)
      dark.scan: unusable
        too dark (1 tile)
          row 0: column 0
      0 usable, 2 unusable, 0 rejected

      """
    expect run_command("scan small.scan dark.scan --layout small.layout --save small.stats")
      == CommandResult { exit_code: 1, stdout: scanned }

    write_file("payee.layout", "payee 8 30 72 50 50\n")
    reviewed = """
      {default_heading}, ink 20.296875
      fields: payee
      small.scan: unusable
        payee is blank (4 tiles)
          row 1: columns 0-3
      dark.scan: unusable
        too dark (1 tile)
          row 0: column 0
      0 usable, 2 unusable, 0 rejected

      """
    expect run_command("review small.stats --layout payee.layout --ink 20.3")
      == CommandResult { exit_code: 1, stdout: reviewed }
  })
}

test "a review keeps the stored layout or ink, unless it's given one" with scenarios {
  (saved_with, given, same_as) = each(
    (" --layout payee --ink 30", "", "--layout payee --ink 30"),
    (" --layout payee --ink 30", " --ink 0", "--layout payee --ink 0"),
    (" --layout payee --ink 30", " --layout amount", "--layout amount --ink 30"),
    (" --layout payee", " --dark 130", "--layout payee --dark 130"),
    ("", " --layout payee", "--layout payee"),
  )
  with_tool(() => {
    write_file("a", small_scan())
    write_file("payee", "payee 8 30 72 50 50")
    write_file("amount", "amount 72 20 100 40 0")
    expect run_command("scan a --save batch{saved_with}").stderr == ""
    scanned = run_command("scan a {same_as}")
    expect scanned.exit_code < 2 and run_command("review batch{given}") == scanned
  })
}

test "the fields' findings follow the others, and --skew has no say in them" with scenarios {
  with_tool(() => {
    sample = Sample { turn: 6.0, streak: [150], tear: [:top_left], dpi: 100 }
    write_file("a", sample.draw().encode())
    write_file("layout", "corner 0 0 10 20 0\nmargin 40 4 60 16 100")
    skew = each("0.125", "5", "44")
    without = run_command("scan a --skew {skew} --brief").stdout.lines()
    expect without.any(line => line.starts_with("  torn"))
    with_layout =
      run_command("scan a --skew {skew} --brief --layout layout --ink 40").stdout.lines()
    expect with_layout[2..with_layout.size - 1]
      == without[1..without.size - 1]
        + ["  corner is obscured (6 tiles)", "  margin is blank (16 tiles)"]
  })
}

test "a bad layout or a stray --ink is refused, with no report and nothing saved" with scenarios {
  (option, message) = each(
    ("--layout bad", "\"bad\": line 3: LEFT has to be under RIGHT, and TOP under BOTTOM"),
    ("--layout empty", "\"empty\": it lists no fields"),
    ("--layout missing", "\"missing\": no such file or folder"),
    ("--ink 15", "--ink needs a layout, which --layout gives"),
  )
  with_earlier_files(() => {
    earlier = read_file_bytes("monday.stats")
    write_file("bad", "# Two fields\namount 78 33 96 45 10\nsignature 55 82 96 82 5\n")
    write_file("empty", "# No fields\n")
    refused = CommandResult { exit_code: 2, stderr: "checkscan: {message}\n" }
    command = each(
      "scan blank.scan",
      "scan blank.scan --save monday.stats",
      "scan blank.scan --save new",
      "review monday.stats",
    )
    expect run_command("{command} {option}") == refused
    expect read_file_bytes("monday.stats") == earlier and read_file_bytes("new") is none
  })
}

test "--ink has the range of --flat" with scenarios {
  (ink, exit_code) = each(("0", 0), ("255", 1), ("255.1", 2), ("-1", 2), ("NaN", 2))
  with_tool(() => {
    write_file("a", small_scan())
    write_file("layout", "payee 8 30 72 50 50")
    expect run_command("scan a --layout layout --ink={ink}").exit_code == exit_code
  })
}

// The program wrote this before it had layouts. Its check has a cross beside a blank tile.
const batch_without_layouts = "434b42317500000000000000578bf23482ebb2abed84700daf43376732b7190049190042198053194056a202df307c534161c1611a84f83516b58bbedff6e902bf53000082ff6e98fb10182062e0e0e902275ae05a45656d707479c1389e5825697420646f65736e277420737461727420776974682061207363616e277320686561646572"

test "a batch from before layouts can be reviewed, with one or without" with scenarios {
  with_tool(() => {
    write_file("old", codec.from_hex(batch_without_layouts) else panic("it's hexadecimal"))
    write_file("layout", "amount 0 0 50 100 100\nsignature 50 0 100 100 1")
    without = """
      thresholds: dark 100, backdrop 60, flat 10, skew 3
      a: usable
      empty: rejected: it doesn't start with a scan's header
      1 usable, 0 unusable, 1 rejected

      """
    expect run_command("review old") == CommandResult { exit_code: 2, stdout: without }
    with_layout = """
      thresholds: dark 100, backdrop 60, flat 10, skew 3, ink 15
      fields: amount, signature
      a: unusable
        signature is blank (1 tile)
          row 0: column 1
      empty: rejected: it doesn't start with a scan's header
      0 usable, 1 unusable, 1 rejected

      """
    expect run_command("review old --layout layout")
      == CommandResult { exit_code: 2, stdout: with_layout }
    expect run_command("review old --ink 20") is CommandResult { exit_code: 2, stdout: "", .. }
  })
}

test "the unusable and rejected files are listed, to be scanned again" with scenarios {
  list = each("new.txt", "again.txt")
  with_earlier_files(() => {
    stdout = """
      {default_heading}
      dark.scan: unusable
        too dark (2 tiles)
          row 0: columns 0-1
      good.scan: usable
      junk.scan: rejected: it doesn't start with a scan's header
      1 usable, 1 unusable, 1 rejected

      """
    expect run_command("scan dark.scan good.scan junk.scan --rescan {list}")
      == CommandResult { exit_code: 2, stdout }

    as_a_scan = """
      {default_heading}
      {list}: rejected: it doesn't start with a scan's header
      0 usable, 0 unusable, 1 rejected

      """
    expect run_command("scan {list}") == CommandResult { exit_code: 2, stdout: as_a_scan }
    expect read_file(list) == "dark.scan\njunk.scan\n"
  })
}

test "a list may be empty, and a review only writes one if it's asked to" with scenarios {
  with_earlier_files(() => {
    passed = CommandResult {
      stdout: "{default_heading}\ngood.scan: usable\n1 usable, 0 unusable, 0 rejected\n",
    }

    expect run_command("scan good.scan --save monday.stats --rescan again.txt") == passed
    expect read_file("again.txt") == ""

    stdout = """
      thresholds: dark 130, backdrop 60, flat 10, skew 2
      good.scan: unusable
        too dark (2 tiles)
      0 usable, 1 unusable, 0 rejected

      """
    expect run_command("review monday.stats --dark 130 --rescan again.txt --brief")
      == CommandResult { exit_code: 1, stdout }
    expect read_file("again.txt") == "good.scan\n"
    expect run_command("review monday.stats") == passed
    expect read_file("again.txt") == "good.scan\n"
  })
}

test "a file that can't be read is listed, even if that stops the save" with scenarios {
  (save, stderr) = each(
    ("", ""),
    (" --save monday.stats", "checkscan: nothing was saved, since a file couldn't be read\n"),
  )
  with_earlier_files(() => {
    stdout = """
      {default_heading}, ink 15
      fields: signature
      missing.scan: rejected: no such file or folder
      good.scan: unusable
        signature is blank (2 tiles)
      0 usable, 1 unusable, 1 rejected

      """
    options = "--layout signed.layout --rescan again.txt --brief{save}"
    expect run_command("scan missing.scan good.scan {options}")
      == CommandResult { exit_code: 2, stdout, stderr }
    expect read_file("again.txt") == "missing.scan\ngood.scan\n"
  })
}

test "if the list can't be written, the command says why and prints no report" with scenarios {
  command = each("scan dark.scan", "review monday.stats")
  with_earlier_files(() => {
    stderr = "checkscan: \"nowhere/again.txt\": no such file or folder\n"
    expect run_command("{command} --rescan nowhere/again.txt")
      == CommandResult { exit_code: 2, stderr }
  })
}

test "a command that's refused, or can't save its batch, leaves the list alone" with scenarios {
  command = each(
    "scan dark.scan --save nowhere/batch",
    "scan dark.scan --save good.scan",
    "scan dark.scan --layout junk.scan",
    "scan dark.scan --dark 256",
    "review monday.stats --ink 15",
    "review junk.scan",
  )
  with_earlier_files(() => {
    expect run_command("{command} --rescan {each("again.txt", "new.txt")}")
      is CommandResult { exit_code: 2, stdout: "", .. }
    expect read_file("again.txt") == "yesterday.scan\n" and read_file("new.txt") is none
  })
}

test "a list never replaces a scan, even a damaged one" with scenarios {
  contents =
    each(gray_scan('x'), gray_scan('\n')[..100] + [], gray_scan('x') + ['\n'], concat(["CKS1"]))
  command = each("scan dark.scan --save new", "scan kept", "review monday.stats")
  with_earlier_files(() => {
    write_file("kept", contents)
    stderr = "checkscan: \"kept\": it's a scan, so it won't be replaced\n"
    expect run_command("{command} --rescan kept") == CommandResult { exit_code: 2, stderr }
    expect read_file_bytes("kept") == contents and read_file_bytes("new") is none
  })
}

test "a list replaces any other file of plain text" with scenarios {
  with_earlier_files(() => {
    list = each("junk.scan", "signed.layout")
    expect run_command("scan junk.scan --rescan {list}") == run_command("scan junk.scan")
    expect read_file(list) == "junk.scan\n"
  })
}

test "a list whose first name starts as a scan does is still replaced" with scenarios {
  name = each("CKS1", "CKS1-0001.scan")
  with_earlier_files(() => {
    write_file(name, gray_scan('#'))
    expect run_command("scan {name} --rescan again.txt").exit_code == 1
    expect read_file("again.txt") == "{name}\n"
    expect run_command("scan good.scan --rescan again.txt").exit_code == 0
    expect read_file("again.txt") == ""
  })
}

test "plain text that starts as a scan does is only replaced if it could be a list" with scenarios {
  with_earlier_files(() => {
    write_file("again.txt", "CKS1-0001.scan\n")
    stdout = """
      {default_heading}
      dark.scan: unusable
        too dark (2 tiles)
          row 0: columns 0-1
      0 usable, 1 unusable, 0 rejected

      """
    expect run_command("scan dark.scan --rescan again.txt")
      == CommandResult { exit_code: 1, stdout }
    expect read_file("again.txt") == "dark.scan\n"

    contents = each("CKS1-0001.scan\tdone\n", "CKS1-0001.scan")
    write_file("again.txt", contents)
    stderr = "checkscan: \"again.txt\": it's a scan, so it won't be replaced\n"
    expect run_command("scan dark.scan --rescan again.txt")
      == CommandResult { exit_code: 2, stderr }
    expect read_file("again.txt") == contents
  })
}

test "whatever fails, the list is the old one or the new one" with scenarios {
  set_time_limit(120s)
  command = each("scan dark.scan junk.scan", "review monday.stats --dark 130")
  list = each("again.txt", "new.txt")
  with_earlier_files(() => check_all_or_nothing("{command} --rescan {list}"))
}

test "two commands can write the same list at once" with scenarios {
  list = each("again.txt", "new.txt")
  with_earlier_files(() => {
    check_concurrent(
      "scan dark.scan --rescan {list}",
      "review monday.stats --dark 130 --rescan {list}",
    )
  })
}

test "a scan that takes the list's name meanwhile isn't replaced" with scenarios {
  with_earlier_files(() => check_concurrent("scan dark.scan --rescan late", "sample late --dpi 5"))
}

test "the list can't be the command's batch or layout, and nothing is written" with scenarios {
  (command, name, role) = each(
    ("review monday.stats", "monday.stats", "batch"),
    ("scan dark.scan --save monday.stats", "monday.stats", "batch"),
    ("scan missing.scan --save monday.stats", "monday.stats", "batch"),
    ("scan dark.scan --save new", "new", "batch"),
    ("scan dark.scan --save new --layout signed.layout", "signed.layout", "layout"),
    ("review monday.stats --layout signed.layout", "signed.layout", "layout"),
  )
  list = each("{name}", "./{name}")
  with_earlier_files(() => {
    files = ["monday.stats", "new", "signed.layout"]
    earlier = files.map(file => read_file_bytes(file))
    stderr = "checkscan: \"{list}\": it's the {role}, so it can't be the list too\n"
    expect run_command("{command} --rescan {list}") == CommandResult { exit_code: 2, stderr }
    expect files.map(file => read_file_bytes(file)) == earlier
  })
}

test "a list never replaces another day's batch" with scenarios {
  with_earlier_files(() => {
    scanned = run_command("scan dark.scan --save tuesday.stats --brief")
    stderr = "checkscan: \"tuesday.stats\": it isn't plain text, so it won't be replaced\n"
    expect run_command("review monday.stats --rescan tuesday.stats")
      == CommandResult { exit_code: 2, stderr }
    expect run_command("review tuesday.stats --brief") == scanned
  })
}

test "a list never replaces a scan that has lost its first byte" with scenarios {
  with_earlier_files(() => {
    cut = copy gray_scan('x')[1..]
    write_file("cut.scan", cut)
    stderr = "checkscan: \"cut.scan\": it isn't plain text, so it won't be replaced\n"
    expect run_command("scan --rescan cut.scan good.scan") == CommandResult { exit_code: 2, stderr }
    expect read_file_bytes("cut.scan") == cut
  })
}

test "a list only replaces plain text, and otherwise nothing is written" with scenarios {
  (middle, is_replaced) = each(
    (concat(["\t\r\n ~"]), true),
    (concat(["é\u{A0}\u{FEFF}\u{200F}\u{2028}\u{FFFD}\u{10FFFF}"]), true),
    (concat([each("\u{0}", "\u{8}", "\u{B}", "\u{C}", "\u{1B}", "\u{1F}", "\u{7F}")]), false),
    (concat([each("\u{80}", "\u{9F}")]), false),
    (concat([[0xff]]), false),
    (concat([[0xc3]]), false),
    (concat([[0xc0, 0xaf]]), false),
    (concat([[0xed, 0xa0, 0x80]]), false),
  )
  contents = concat(["x".repeat(each(0, 4095, 70_000)), middle])
  with_tool(() => {
    write_file("dark.scan", gray_scan('#'))
    write_file("old", contents)
    result = run_command("scan dark.scan --save new --rescan old")
    if is_replaced {
      expect result.exit_code == 1 and read_file("old") == "dark.scan\n"
    } else {
      stderr = "checkscan: \"old\": it isn't plain text, so it won't be replaced\n"
      expect result == CommandResult { exit_code: 2, stderr }
      expect read_file_bytes("old") == contents and read_file_bytes("new") is none
    }
  })
}
