// These tests run the real main on a simulated machine.
import server/scenarios {
  CommandResult, check_all_or_nothing, check_concurrent, read_file, read_file_bytes, run_command,
  write_file,
}

const default_heading = "thresholds: dark 110, backdrop 60, flat 10, skew 2"

fn with_tool(scene: fn()) { scenarios.run(main, autostart: false, scene) }

fn blank_scan() -> List<u8> {
  Scan { width: 40, height: 20, pixels: List.filled(800, u8(220)) }.encode()
}

test "a file whose header disagrees with its length is rejected" with scenarios {
  with_tool(() => {
    write_file("whole", blank_scan())
    write_file("short", blank_scan()[..807])
    write_file("long", blank_scan() + [0])
    expected = """
      {default_heading}
      short: rejected: its header calls for 808 bytes, but the file has 807
      whole: usable
      long: rejected: its header calls for 808 bytes, but the file has 809
      1 usable, 0 unusable, 2 rejected

      """
    expect run_command("scan short whole long") == CommandResult { exit_code: 2, stdout: expected }
  })
}

test "a bare header is rejected, however many pixels it promises" with scenarios {
  with_tool(() => {
    write_file("huge", concat(["CKS1", [255, 255, 255, 255]]))
    write_file("flat", concat(["CKS1", [9, 0, 0, 0]]))
    expected = """
      {default_heading}
      huge: rejected: its header calls for 4294836233 bytes, but the file has 8
      flat: rejected: its header gives a width or a height of 0
      0 usable, 0 unusable, 2 rejected

      """
    expect run_command("scan huge flat") == CommandResult { exit_code: 2, stdout: expected }
  })
}

test "a sample never overwrites a file" with scenarios {
  with_tool(() => {
    write_file("taken", "mine")
    expect run_command("sample fresh --dpi 10") == CommandResult {}
    expect run_command("sample taken --dpi 10").exit_code == 2
    expect read_file("taken") == "mine"
  })
}

test "a threshold is snapped, and a finding comes with its tiles" with scenarios {
  with_tool(() => {
    write_file("a", blank_scan())
    expect run_command("scan a --dark 220.1").exit_code == 0
    expected = """
      thresholds: dark 220.125, backdrop 60, flat 10, skew 1.25
      a: unusable
        too dark (6 tiles)
          rows 0-1: columns 0-2
      0 usable, 1 unusable, 0 rejected

      """
    expect run_command("scan a --dark 220.2 --skew 1.3")
      == CommandResult { exit_code: 1, stdout: expected }
  })
}

test "a threshold that's out of range is refused" with scenarios {
  option = each("--dark 256", "--flat=-1", "--dark NaN", "--skew 45", "--skew 0")
  with_tool(() => {
    write_file("a", blank_scan())
    expect run_command("scan a {option}") is CommandResult { exit_code: 2, stdout: "", .. }
  })
}

test "a file that can't be read is rejected, and the rest are examined" with scenarios {
  with_tool(() => {
    write_file("a", blank_scan())
    write_file("empty", "")
    expected = """
      {default_heading}
      missing: rejected: no such file or folder
      empty: rejected: it doesn't start with a scan's header
      a: usable
      1 usable, 0 unusable, 2 rejected

      """
    expect run_command("scan missing empty a") == CommandResult { exit_code: 2, stdout: expected }
  })
}

test "a review prints what the scan did, with its thresholds or with others" with scenarios {
  with_tool(() => {
    write_file(
      "flawed",
      Sample { turn: 3.0, streak: [70], tear: [:top_left], dpi: 60 }.draw().encode(),
    )
    write_file("short", blank_scan()[..100])
    write_file("blank", blank_scan())
    scanned = run_command("scan flawed short blank --flat 8.3 --save batch")
    expect scanned.exit_code == 2 and scanned.stdout.contains("skewed")
    expect run_command("review batch") == scanned

    rescanned = run_command("scan flawed short blank --flat 8.3 --dark 224.6 --skew 4")
    expect rescanned.stdout.contains("too dark")
    expect run_command("review batch --dark 224.6 --skew 4") == rescanned
  })
}

test "a review keeps each of the scan's thresholds that it isn't given" with scenarios {
  (option, changed) = each(
    ("", "dark 100, backdrop 50, flat 8, skew 3"),
    (" --dark 7", "dark 7, backdrop 50, flat 8, skew 3"),
    (" --backdrop 7", "dark 100, backdrop 7, flat 8, skew 3"),
    (" --flat 7", "dark 100, backdrop 50, flat 7, skew 3"),
    (" --skew 7", "dark 100, backdrop 50, flat 8, skew 7"),
  )
  with_tool(() => {
    write_file("a", blank_scan())
    scanned = run_command("scan a --dark 100 --backdrop 50 --flat 8 --skew 3 --save batch")
    expect scanned.stdout.lines()[0] == "thresholds: dark 100, backdrop 50, flat 8, skew 3"
    expect run_command("review batch{option}").stdout.lines()[0] == "thresholds: {changed}"
  })
}

test "the threshold for the backdrop decides whether a gray corner is torn" with scenarios {
  with_tool(() => {
    pixels =
      List.filled_by(48 * 48, at => if at % 48 >= 32 and at / 48 < 16 { u8(70) } else { 220 })
    write_file("a", Scan { width: 48, height: 48, pixels }.encode())
    expect run_command("scan a").exit_code == 0
    stdout = """
      thresholds: dark 110, backdrop 70.0625, flat 10, skew 2
      a: unusable
        torn at the top right (1 tile)
          row 0: column 2
      0 usable, 1 unusable, 0 rejected

      """
    torn = CommandResult { exit_code: 1, stdout }
    expect run_command("scan a --backdrop 70.1 --save batch") == torn
    expect run_command("review batch") == torn
    expect run_command("review batch --backdrop 70").exit_code == 0
  })
}

test "a turned check's tears are reported, however much skew is allowed" with scenarios {
  set_time_limit(120s)
  with_tool(() => {
    expect run_command("sample turned.scan --turn 4 --tear bottom-right") == CommandResult {}
    expect run_command("sample both.scan --turn 2.5 --tear top-left --tear bottom-right")
      == CommandResult {}
    expect run_command("sample whole.scan --turn -8") == CommandResult {}
    scanned = """
      thresholds: dark 110, backdrop 60, flat 10, skew 10
      turned.scan: unusable
        torn at the bottom right (118 tiles)
      both.scan: unusable
        torn at the top left (79 tiles)
        torn at the bottom right (96 tiles)
      whole.scan: usable
      1 usable, 2 unusable, 0 rejected

      """
    expect run_command("scan turned.scan both.scan whole.scan --skew 10 --brief --save day.stats")
      == CommandResult { exit_code: 1, stdout: scanned }

    reviewed = """
      {default_heading}
      turned.scan: unusable
        skewed counterclockwise (406 tiles)
        torn at the bottom right (118 tiles)
      both.scan: unusable
        skewed counterclockwise (390 tiles)
        torn at the top left (79 tiles)
        torn at the bottom right (96 tiles)
      whole.scan: unusable
        skewed clockwise (446 tiles)
      0 usable, 3 unusable, 0 rejected

      """
    expect run_command("review day.stats --skew 2 --brief")
      == CommandResult { exit_code: 1, stdout: reviewed }
  })
}

// Draws a scan from a picture, which has a character for each tile. Its code is the tile's gray.
fn scan_from(picture: [Str]) -> Scan {
  (width, height) = (16 * picture[0].size, 16 * picture.size)
  pixels = List.filled_by(width * height, at => picture[at / width / 16][at % width / 16])
  Scan { width, height, pixels }
}

test "a light line along the top doesn't hide a tear" with scenarios {
  with_tool(() => {
    var scan = scan_from(["####xxx", "###xxxx", "##xxxxx", "#xxxxxx", "xxxxxxx", "xxxxxxx"])
    scan.pixels[..8 * scan.width].fill('~')
    write_file("line.scan", scan.encode())
    stdout = """
      {default_heading}
      line.scan: unusable
        torn at the top left (6 tiles)
          row 1: columns 0-2
          row 2: columns 0-1
          row 3: column 0
      0 usable, 1 unusable, 0 rejected

      """
    torn = CommandResult { exit_code: 1, stdout }
    expect run_command("scan line.scan --save batch") == torn
    expect run_command("review batch") == torn
  })
}

test "a tear's tiles go on past a speck that lies deep in it" with scenarios {
  with_tool(() => {
    picture = ["######x", "#####xx", "##x#xxx", "###xxxx", "##xxxxx", "#xxxxxx", "xxxxxxx"]
    write_file("speck.scan", scan_from(picture).encode())
    stdout = """
      {default_heading}
      speck.scan: unusable
        torn at the top left (20 tiles)
          row 0: columns 0-5
          row 1: columns 0-4
          row 2: columns 0-1, 3
          row 3: columns 0-2
          row 4: columns 0-1
          row 5: column 0
      0 usable, 1 unusable, 0 rejected

      """
    expect run_command("scan speck.scan") == CommandResult { exit_code: 1, stdout }
  })
}

test "the threshold for the backdrop decides whether a sliver is paper" with scenarios {
  with_tool(() => {
    grays = List.filled(56, u8(120)) + [35] + List.filled(7, u8(120)) + List.filled(8, u8(100))
    pixels = List.filled_by(32 * 72, at => grays[at / 32])
    write_file("sliver.scan", Scan { width: 32, height: 72, pixels }.encode())
    stdout = """
      thresholds: dark 110, backdrop 50, flat 10, skew 2
      sliver.scan: unusable
        streaked across (2 tiles)
          row 3: columns 0-1
      0 usable, 1 unusable, 0 rejected

      """
    streaked = CommandResult { exit_code: 1, stdout }
    expect run_command("scan sliver.scan --backdrop 50 --save batch") == streaked
    expect run_command("review batch") == streaked
    expect run_command("review batch --backdrop 50.1").exit_code == 0
  })
}

test "the threshold for flat decides whether a change of gray is a streak" with scenarios {
  with_tool(() => {
    pixels = List.filled_by(32 * 80, at => if 32 <= at / 32 < 48 { u8(208) } else { 220 })
    write_file("a", Scan { width: 32, height: 80, pixels }.encode())
    expect run_command("scan a --save batch").exit_code == 0
    stdout = """
      thresholds: dark 110, backdrop 60, flat 6, skew 2
      a: unusable
        streaked across (6 tiles)
          rows 1-3: columns 0-1
      0 usable, 1 unusable, 0 rejected

      """
    expect run_command("scan a --flat 6") == CommandResult { exit_code: 1, stdout }
    expect run_command("review batch --flat 6") == CommandResult { exit_code: 1, stdout }
  })
}

test "every file of a large batch is reported and saved, in the order given" with scenarios {
  count = each(4, 5, 70)
  with_tool(() => {
    var names = "", stdout = "{default_heading}\n"
    for number in reverse 0..count {
      (contents, lines) = match number % 3 {
        0 => (blank_scan(), "usable")
        1 => (Scan { width: 1, height: 1, pixels: [0] }.encode(), "unusable\n  too dark (1 tile)")
        else => (List<u8>(), "rejected: it doesn't start with a scan's header")
      }

      write_file("check{number}", contents)
      names.add(" check{number}")
      stdout.add("check{number}: {lines}\n")
    }

    stdout.add("{(count + 2) / 3} usable, {(count + 1) / 3} unusable, {count / 3} rejected\n")
    expected = CommandResult { exit_code: 2, stdout }
    expect run_command("scan{names} --brief --save batch") == expected
    expect run_command("review batch --brief") == expected
  })
}

test "a mean that's just under a threshold is still under it in a review" with scenarios {
  with_tool(() => {
    pixels = List.filled(255, u8(110)) + [109]
    write_file("a", Scan { width: 16, height: 16, pixels }.encode())
    scanned = run_command("scan a --save batch")
    expect scanned.exit_code == 1
    expect run_command("review batch") == scanned
  })
}

test "saving replaces an earlier batch, but never a scan" with scenarios {
  with_tool(() => {
    write_file("a", blank_scan())
    write_file("b", blank_scan())
    stderr = "checkscan: \"a\": it isn't a file of stored statistics, so it won't be replaced\n"
    expect run_command("scan --save a b") == CommandResult { exit_code: 2, stderr }
    expect run_command("scan --save a a") == CommandResult { exit_code: 2, stderr }
    expect read_file_bytes("a") == blank_scan()

    expect run_command("scan a --save batch").exit_code == 0
    scanned = run_command("scan b --save batch")
    expect run_command("review batch") == scanned
  })
}

test "saving replaces an empty file, but no other that isn't a batch" with scenarios {
  contents = each("C", "CKB", "CKS1", "CKB2 and more", "notes")
  with_tool(() => {
    write_file("a", blank_scan())
    write_file("other", contents)
    stderr = "checkscan: \"other\": it isn't a file of stored statistics, so it won't be replaced\n"
    expect run_command("scan a --save other") == CommandResult { exit_code: 2, stderr }
    expect read_file("other") == contents

    write_file("other", "")
    scanned = run_command("scan a --save other")
    expect scanned.exit_code == 0 and run_command("review other") == scanned
  })
}

test "a review refuses what isn't a batch" with scenarios {
  with_tool(() => {
    write_file("a", blank_scan())
    stderr = "checkscan: \"a\": it isn't a file of stored statistics\n"
    expect run_command("review a") == CommandResult { exit_code: 2, stderr }
  })
}

fn with_saved_batch(scene: fn()) {
  with_tool(() => {
    write_file("a", blank_scan())
    write_file("b", blank_scan())
    expect run_command("scan a --save batch").exit_code == 0
    scene()
  })
}

test "a file that can't be read leaves the earlier batch alone" with scenarios {
  with_saved_batch(() => {
    earlier = read_file_bytes("batch")
    scanned = run_command("scan b missing --save batch")
    expect scanned.exit_code == 2 and scanned.stdout == run_command("scan b missing").stdout
    expect scanned.stderr == "checkscan: nothing was saved, since a file couldn't be read\n"
    expect read_file_bytes("batch") == earlier
  })
}

test "whatever fails, the saved batch is the old one or the new one" with scenarios {
  with_saved_batch(() => check_all_or_nothing("scan b --save batch", reads: ["review batch"]))
}

test "two commands at once act as if one ran after the other" with scenarios {
  other = each("scan a b --save batch", "review batch")
  with_saved_batch(() => check_concurrent("scan b --save batch", other))
}

test "a scan that takes the batch's name meanwhile isn't replaced" with scenarios {
  with_saved_batch(() => check_concurrent("scan a b --save late", "sample late --dpi 5"))
}

test "two scans can save a new batch of the same name at once" with scenarios {
  with_saved_batch(() => check_concurrent("scan a --save new", "scan b --save new"))
}

test "a check's stored statistics can be printed" with scenarios {
  with_tool(() => {
    pixels = List.filled_by(17 * 17, at => if at % 17 < 4 { u8(0) } else { 200 })
    write_file("a", Scan { width: 17, height: 17, pixels }.encode())
    write_file("empty", "")
    expect run_command("scan a empty --save batch").exit_code == 2
    stdout = """
      row,column,mean,spread,direction
      0,0,150,86.5625,90
      0,1,200,0,
      1,0,150,86.5625,90
      1,1,200,0,

      """
    expect run_command("tiles batch a") == CommandResult { stdout }
    expect run_command("tiles batch empty") == CommandResult {
      exit_code: 2,
      stderr: "checkscan: \"empty\": it was rejected, so it has no tiles\n",
    }

    expect run_command("tiles batch b") == CommandResult {
      exit_code: 2,
      stderr: "checkscan: \"b\": the batch has no check of that name\n",
    }
  })
}
