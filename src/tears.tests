import server/scenarios { CommandResult, run_command, write_file }
import ./drawing { draw, scan_from }
import ./main { default_heading, with_tool }
import ./samples { Sample }
import ./scans { Scan }

test "a torn corner is the backdrop that reaches in from it" {
  tiles = [Place { row: 2, column: 3 }, Place { row: 3, column: 2 }, Place { row: 3, column: 3 }]
  expect check_from(["....", ".#..", "...#", "..##"]).findings()
    == [Finding { flaw: :torn(:bottom_right), tiles }]
}

test "a tear's tiles reach twice as far along the sides as along the diagonal" {
  tiles = List.filled_by(3, column => Place { row: 0, column })
  expect check_from(["####.", ".....", "....."]).findings()
    == [Finding { flaw: :torn(:top_left), tiles }]
}

test "a sliver of a tile isn't a tear" {
  expect JudgedCheck { ..check_from(["...", "..#"]), grid: Grid { width: 33, height: 17 } }.flaws()
    == []
}

test "a tear reaches in for a 25th of the longer side" {
  expect flaws_at_size(50, 18, ["....", "...#"]) == [:torn(:bottom_right)]
  expect flaws_at_size(51, 18, ["....", "...#"]) == []
  expect flaws_at_size(18, 50, ["..", "..", "..", ".#"]) == [:torn(:bottom_right)]
  expect flaws_at_size(18, 51, ["..", "..", "..", ".#"]) == []
}

test "a straight check can be torn at opposite corners" {
  expect check_from(["#..", "...", "..#"]).flaws() == [:torn(:top_left), :torn(:bottom_right)]
}

test "corners aren't judged in a check that's too dark" {
  expect check_from(["#d", ".."]).flaws() == [:too_dark]
}

test "each of a sample's corners can be torn" {
  corner = each(Corner.all)
  expect flaws_of(Sample { tear: [corner], dpi: 100 }) == [:torn(corner)]
}

test "a turned sample's tears are found, and no others, whatever the threshold for skew" (
  tenths: TenthsOfTurn,
  bits: CornerBits,
  tilt: verdicts.Tilt,
) {
  scan = Sample { turn: F64(tenths) / 10.0, tear: corners_of(bits), dpi: 110 }.draw()
  thresholds = Thresholds { ..verdicts.defaults, skew: verdicts.snap_tilt(tilt) }
  expect torn_corners(scan, thresholds) == corners_of(bits)
}

test "a whole sample isn't torn at any turn, even if it's never too dark to judge" {
  thresholds = Thresholds { ..verdicts.defaults, dark: 0 }
  turn = each(0.5, 1.5, 2.0, 2.5, 5.0, 12.0, 20.0, 33.0, 44.0, 45.0, 60.0, 88.0, 177.0)
  scan = Sample { turn: each(turn, -turn), dpi: each(25, 65) }.draw()
  expect torn_corners(scan, thresholds) == []
}

test "a turned check's tear is measured from the paper's own corner, to within 12 pixels" {
  (turn, margin) = (each(1.0, -1.8, 3.0, -6.5, 13.0, -20.0, 20.0), each(0, 11))
  deep = corners_of(each(0b0001, 0b0110, 0b1110))
  scan = draw_sheet(turn, margin, (corner, across, down) => {
    (across + down) / 2.0 < if deep.has(corner) { 32.0 + 12.0 } else { 32.0 - 12.0 }
  })

  expect torn_corners(scan, Thresholds { ..verdicts.defaults, dark: 0 }) == deep
}

test "a straight check's tear is measured to within 20 pixels, even if it has no print" {
  deep = corners_of(each(0b0001, 0b0110, 0b1111))
  scan = draw_sheet(0.0, 0, (corner, across, down) => {
    (across + down) / 2.0 < if deep.has(corner) { 32.0 + 20.0 } else { 32.0 - 20.0 }
  })

  expect torn_corners(scan) == deep
}

test "a tear is found in a turned check that was cropped to what's left of it" {
  whole =
    draw_sheet(15.0, 0, (corner, across, down) => corner == :top_right and across + down < 96.0)
  first = (whole.pixels.find(225) else panic("there's paper")) / whole.width
  pixels = copy whole.pixels[first * whole.width..]
  expect torn_corners(Scan { width: whole.width, height: whole.height - first, pixels })
    == [:top_right]
}

test "a speck neither hides a turned check's tear nor makes one, wherever it lies" {
  (turn, left) = (each(4.0, -12.0), each(0, 16, 32, 64))
  sheet =
    draw_sheet(turn, 0, (corner, across, down) => corner == :top_left and across + down < 120.0)
  for top in [0, 16, 32, 64, 80] {
    var scan = copy sheet
    for at in 0..256 {
      scan.pixels[(top + at / 16) * scan.width + left + at % 16] = 255
    }

    expect (top, torn_corners(scan)) == (top, [:top_left])
  }
}

test "one bright pixel in the corner doesn't hide a tear" {
  var scan = Sample { tear: [:bottom_right], dpi: 123 }.draw()
  expect flaws_in(scan) == [:torn(:bottom_right)]
  scan.pixels[scan.pixels.size - 1] = 255
  expect flaws_in(scan) == [:torn(:bottom_right)]
}

test "a speck doesn't hide a tear, in any corner and whatever the last tile's size" {
  (corner, partial, speck_size) = (each(Corner.all), each(1, 2, 5, 16), each(1, 3))
  (width, height) = (400 + partial, 160 + partial)
  for speck in [0, 1, 2, 15] {
    scan = draw(width, height, (x, y) => {
      (across, down) = from_corner(corner, width, height, x, y)
      is_speck = speck <= min(across, down) and max(across, down) < speck + speck_size
      if is_speck { 255 } else if across + down < 96 { 15 } else { 225 }
    })

    expect flaws_in(scan) == [:torn(corner)]
  }
}

test "a tile is only a speck if the backdrop cuts it off on both of its inner sides" {
  expect check_from([".#..", "#...", "...."]).flaws() == [:torn(:top_left)]
  expect check_from([".#..", "....", "...."]).flaws() == []
  expect check_from(["....", "#...", "...."]).flaws() == []
}

test "no one tile that's bright hides a tear" {
  corner = each(Corner.all)
  var check = check_from(List.filled(8, ".".repeat(50)[..]))
  torn = check
    .tiles_where(place => place.row + place.column <= 6)
    .map(place => check.mirrored(place, corner))
  for place in torn {
    check.verdicts[place.row * 50 + place.column] = verdict_for('#')
  }

  for place in torn {
    var specked = copy check
    specked.verdicts[place.row * 50 + place.column] = verdict_for('x')
    expect specked.flaws() == [:torn(corner)]
  }
}

test "a speck doesn't end a tear, however deep it lies" {
  (corner, depth) = (each(Corner.all), each(0..6))
  var check = check_from(List.filled(16, ".".repeat(175)[..]))
  for offset in check.tiles_where(place => place.row + place.column <= 12) {
    place = check.mirrored(offset, corner)
    is_speck = offset == Place { row: depth, column: depth }
    check.verdicts[place.row * 175 + place.column] = verdict_for(if is_speck { 'x' } else { '#' })
  }

  expect check.findings() == [
    Finding { flaw: :torn(corner), tiles: check.tiles_where(place => check.at(place).is_backdrop) },
  ]
}

test "dark print with paper between it and both edges is no tear, at any turn" {
  turn = each(0.0, 0.6, -3.0, 4.8, 11.0)
  (beside, above) = each((4.0, 4.0), (4.0, 8.0), (8.0, 8.0), (16.0, 4.0), (20.0, 20.0))
  scan = draw_sheet(turn, 0, (_, across, down) => beside <= across < 90.0 and above <= down < 90.0)
  expect torn_corners(scan) == []
  for side in Side.all {
    expect (side, torn_corners(with_line(scan, side, 8, 255))) == (side, [])
  }
}

test "in a straight check, two pixels of paper between print and the edge are enough" {
  (beside, above) = each((2.0, 2.0), (2.0, 6.0), (6.0, 2.0))
  scan = draw_sheet(0.0, 0, (_, across, down) => beside <= across < 90.0 and above <= down < 90.0)
  expect torn_corners(scan) == []
}

test "the threshold for the backdrop decides whether a gray corner is torn" with scenarios {
  with_tool(() => {
    pixels =
      List.filled_by(48 * 48, at => if at % 48 >= 32 and at / 48 < 16 { u8(70) } else { 220 })
    write_file("a", Scan { width: 48, height: 48, pixels }.encode())
    expect run_command("scan a").exit_code == 0
    stdout = """
      thresholds: dark 110, backdrop 70.0625, flat 10, skew 2
      a: unusable
        torn at the top right (1 tile)
          row 0: column 2
      0 usable, 1 unusable, 0 rejected

      """
    torn = CommandResult { exit_code: 1, stdout }
    expect run_command("scan a --backdrop 70.1 --save batch") == torn
    expect run_command("review batch") == torn
    expect run_command("review batch --backdrop 70").exit_code == 0
  })
}

test "a turned check's tears are reported, however much skew is allowed" with scenarios {
  set_time_limit(120s)
  with_tool(() => {
    expect run_command("sample turned.scan --turn 4 --tear bottom-right") == CommandResult {}
    expect run_command("sample both.scan --turn 2.5 --tear top-left --tear bottom-right")
      == CommandResult {}
    expect run_command("sample whole.scan --turn -8") == CommandResult {}
    scanned = """
      thresholds: dark 110, backdrop 60, flat 10, skew 10
      turned.scan: unusable
        torn at the bottom right (118 tiles)
      both.scan: unusable
        torn at the top left (79 tiles)
        torn at the bottom right (96 tiles)
      whole.scan: usable
      1 usable, 2 unusable, 0 rejected

      """
    expect run_command("scan turned.scan both.scan whole.scan --skew 10 --brief --save day.stats")
      == CommandResult { exit_code: 1, stdout: scanned }

    reviewed = """
      {default_heading}
      turned.scan: unusable
        skewed counterclockwise (406 tiles)
        torn at the bottom right (118 tiles)
      both.scan: unusable
        skewed counterclockwise (390 tiles)
        torn at the top left (79 tiles)
        torn at the bottom right (96 tiles)
      whole.scan: unusable
        skewed clockwise (446 tiles)
      0 usable, 3 unusable, 0 rejected

      """
    expect run_command("review day.stats --skew 2 --brief")
      == CommandResult { exit_code: 1, stdout: reviewed }
  })
}

test "a tear's tiles go on past a speck that lies deep in it" with scenarios {
  with_tool(() => {
    picture = ["######x", "#####xx", "##x#xxx", "###xxxx", "##xxxxx", "#xxxxxx", "xxxxxxx"]
    write_file("speck.scan", scan_from(picture).encode())
    stdout = """
      {default_heading}
      speck.scan: unusable
        torn at the top left (20 tiles)
          row 0: columns 0-5
          row 1: columns 0-4
          row 2: columns 0-1, 3
          row 3: columns 0-2
          row 4: columns 0-1
          row 5: column 0
      0 usable, 1 unusable, 0 rejected

      """
    expect run_command("scan speck.scan") == CommandResult { exit_code: 1, stdout }
  })
}

test "an upright, turned check's tear is measured against its longer side" with scenarios {
  // The paper is 96 by 880 pixels, so a tear has to be 35 deep. This one is 26.
  (sine, cosine) = (1.0.to_radians().sin(), 1.0.to_radians().cos())
  scan = draw(111, 882, (x, y) => {
    (right, below) = (F64(x) - 55.0, F64(y) - 440.5)
    (across, down) = (48.0 + right * cosine - below * sine, 440.0 + right * sine + below * cosine)
    if 0.0 <= across < 96.0 and 0.0 <= down < 880.0 and across + down >= 52.0 { 126 } else { 35 }
  })

  with_tool(() => {
    write_file("nick.scan", scan.encode())
    stdout = "{default_heading}\nnick.scan: usable\n1 usable, 0 unusable, 0 rejected\n"
    expect run_command("scan nick.scan") == CommandResult { stdout }
  })
}
