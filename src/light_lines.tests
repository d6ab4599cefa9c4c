import server/scenarios { CommandResult, run_command, write_file }
import ./drawing { draw, scan_from }
import ./main { default_heading, with_tool }
import ./samples { Sample }

test "four white lines of pixels along the top neither hide a sample's tear nor make one" {
  expect flaws_in(with_line(Sample { tear: [:top_left] }.draw(), :top, 4, 255))
    == [:torn(:top_left)]
  expect flaws_in(with_line(Sample { turn: 3.0 }.draw(), :top, 4, 255))
    == [:skewed(:counterclockwise)]
}

test "a light line neither hides a tear nor makes one, on any side and at any size of scan" {
  (side, partial, gray) = (each(Side.all), each(1, 3, 7, 8, 16), each(u8(130), 255))
  (width, height) = (400 + partial, 160 + partial)
  torn = corners_of(each(0b1001, 0b0110))
  scan = draw(width, height, (x, y) => {
    is_missing = torn.any(corner => {
      (across, down) = from_corner(corner, width, height, x, y)
      across + down < 80
    })

    if is_missing { 15 } else { 225 }
  })

  for thickness in 1..=8 {
    expect (thickness, torn_corners(with_line(scan, side, thickness, gray))) == (thickness, torn)
  }
}

type LineThickness = Int where 1 <= it <= 8

test "a light line neither hides a turned sample's tear nor makes one" (
  tenths: TenthsOfTurn,
  bits: CornerBits,
  thickness: LineThickness,
) {
  scan = Sample { turn: F64(tenths) / 10.0, tear: corners_of(bits), dpi: 150 }.draw()
  for side in Side.all {
    expect (side, torn_corners(with_line(scan, side, thickness, 255))) == (side, corners_of(bits))
  }
}

test "under a light line, a tear is still measured from the corner" {
  (side, corner) = (each(Side.all), each(Corner.all))
  (depth, is_torn) = each((32, false), (48, true))
  scan = draw(1200, 128, (x, y) => {
    (across, down) = from_corner(corner, 1200, 128, x, y)
    if max(across, down) < depth { 15 } else { 225 }
  })

  expect torn_corners(with_line(scan, side, 8, 255)) == if is_torn { [corner] } else { [] }
}

test "under a light line, a turned check's tear is still measured to within 12 pixels" {
  (turn, deep) = (each(1.0, -3.0, 13.0), corners_of(each(0b1001, 0b0110)))
  scan = draw_sheet(turn, 0, (corner, across, down) => {
    (across + down) / 2.0 < if deep.has(corner) { 32.0 + 12.0 } else { 32.0 - 12.0 }
  })

  for side in Side.all {
    expect (side, torn_corners(with_line(scan, side, 8, 255))) == (side, deep)
  }
}

test "a light line and a speck together don't hide a tear" {
  (left, top) = (each(0, 16, 32), each(0, 16, 32))
  scan = draw(1200, 128, (x, y) => {
    is_speck = left + 8 <= x < left + 16 and top + 8 <= y < top + 16
    if is_speck { 255 } else if x + y < 120 { 15 } else { 225 }
  })

  expect torn_corners(with_line(scan, each(Side.top, :left), 8, 255)) == [:top_left]
}

test "a whole tile of paper isn't taken for a light line, however dim it is" {
  paper = each(120, 225)
  scan = draw(128, 128, (x, y) => if 16 <= y < 64 and x < 48 { 15 } else { paper })
  expect torn_corners(scan) == []
}

test "a light line along the top doesn't hide a tear" with scenarios {
  with_tool(() => {
    var scan = scan_from(["####xxx", "###xxxx", "##xxxxx", "#xxxxxx", "xxxxxxx", "xxxxxxx"])
    scan.pixels[..8 * scan.width].fill('~')
    write_file("line.scan", scan.encode())
    stdout = """
      {default_heading}
      line.scan: unusable
        torn at the top left (6 tiles)
          row 1: columns 0-2
          row 2: columns 0-1
          row 3: column 0
      0 usable, 1 unusable, 0 rejected

      """
    torn = CommandResult { exit_code: 1, stdout }
    expect run_command("scan line.scan --save batch") == torn
    expect run_command("review batch") == torn
  })
}

test "the threshold for the backdrop finds a gray tear under a light line" with scenarios {
  with_tool(() => {
    scan = draw(112, 103, (x, y) => if y < 96 and x / 16 < y / 16 - 1 { 85 } else { 126 })
    write_file("line.scan", scan.encode())
    stdout = """
      thresholds: dark 110, backdrop 90, flat 10, skew 2
      line.scan: unusable
        torn at the bottom left (10 tiles)
          row 2: column 0
          row 3: columns 0-1
          row 4: columns 0-2
          row 5: columns 0-3
      0 usable, 1 unusable, 0 rejected

      """
    expect run_command("scan line.scan --backdrop 90") == CommandResult { exit_code: 1, stdout }
  })
}
