// Each kind of flaw, from a scan's pixels to the report.
import server/scenarios { CommandResult, run_command, write_file }
import ./drawing { draw }
import ./main { default_heading, with_tool }

// The paper gets darker across a column of tiles whose pattern has no direction. A notch in the
// left side, from the second row of tiles down to this line, keeps that part from being searched.
fn notched_scan(notch_end: Int) -> List<u8> {
  draw(112, 112, (x, y) => {
    is_darker = x >= 64 or (x >= 48 and (x / 2 + y / 2) % 2 == 1)
    if x < 32 and 16 <= y < notch_end { 35 } else if is_darker { 100 } else { 126 }
  }).encode()
}

test "a streak has to be half on the paper, and a dim last column doesn't clear it" with scenarios {
  with_tool(() => {
    write_file("side.scan", notched_scan(64))
    write_file("notched.scan", notched_scan(80))
    dim = draw(65, 80, (x, y) => if x == 64 { 70 } else if 32 <= y < 48 { 100 } else { 126 })
    write_file("dim.scan", dim.encode())
    write_file("tiny.scan", draw(17, 18, (_, y) => if y < 4 { 40 } else { 126 }).encode())
    stdout = """
      thresholds: dark 90, backdrop 60, flat 10, skew 2
      side.scan: unusable
        streaked down (7 tiles)
          rows 0-6: column 3
      notched.scan: usable
      dim.scan: unusable
        streaked across (15 tiles)
          rows 1-3: columns 0-4
      tiny.scan: usable
      2 usable, 2 unusable, 0 rejected

      """
    expect run_command("scan side.scan notched.scan dim.scan tiny.scan --dark 90 --save day.stats")
      == CommandResult { exit_code: 1, stdout }

    tiles = """
      row,column,mean,spread,direction
      0,0,104.5,37.21875,0
      0,1,104.5,37.21875,0
      1,0,126,0,
      1,1,126,0,

      """
    expect run_command("tiles day.stats tiny.scan") == CommandResult { stdout: tiles }
  })
}

// Three short strokes that rise by 3.5 degrees, and perhaps a long, level line above them.
fn stroked_scan(is_ruled: Bool) -> List<u8> {
  draw(320, 96, (x, y) => {
    if is_ruled and 16 <= x < 288 and 23 <= y < 25 { return 35 }
    if not (96 <= x < 208 and 32 <= y < 80) { return 126 }
    distance = (F64(y % 16) - 7.5 + (F64(x) - 151.5) * 3.5.to_radians().tan()).abs()
    (126.0 - 91.0 * (1.5 - distance).clamp(0.0, 1.0)).round().to_int_clamped()
  }).encode()
}

test "a long ruled line outvotes three short ones" with scenarios {
  with_tool(() => {
    write_file("ruled.scan", stroked_scan(is_ruled: true))
    write_file("strokes.scan", stroked_scan(is_ruled: false))
    stdout = """
      {default_heading}
      ruled.scan: usable
      strokes.scan: unusable
        skewed counterclockwise (21 tiles)
          rows 2-4: columns 6-12
      1 usable, 1 unusable, 0 rejected

      """
    expect run_command("scan ruled.scan strokes.scan") == CommandResult { exit_code: 1, stdout }
  })
}

test "the threshold for the backdrop finds a gray tear under a light line" with scenarios {
  with_tool(() => {
    scan = draw(112, 103, (x, y) => if y < 96 and x / 16 < y / 16 - 1 { 85 } else { 126 })
    write_file("line.scan", scan.encode())
    stdout = """
      thresholds: dark 110, backdrop 90, flat 10, skew 2
      line.scan: unusable
        torn at the bottom left (10 tiles)
          row 2: column 0
          row 3: columns 0-1
          row 4: columns 0-2
          row 5: columns 0-3
      0 usable, 1 unusable, 0 rejected

      """
    expect run_command("scan line.scan --backdrop 90") == CommandResult { exit_code: 1, stdout }
  })
}

test "an upright, turned check's tear is measured against its longer side" with scenarios {
  // The paper is 96 by 880 pixels, so a tear has to be 35 deep. This one is 26.
  (sine, cosine) = (1.0.to_radians().sin(), 1.0.to_radians().cos())
  scan = draw(111, 882, (x, y) => {
    (right, below) = (F64(x) - 55.0, F64(y) - 440.5)
    (across, down) = (48.0 + right * cosine - below * sine, 440.0 + right * sine + below * cosine)
    if 0.0 <= across < 96.0 and 0.0 <= down < 880.0 and across + down >= 52.0 { 126 } else { 35 }
  })

  with_tool(() => {
    write_file("nick.scan", scan.encode())
    stdout = "{default_heading}\nnick.scan: usable\n1 usable, 0 unusable, 0 rejected\n"
    expect run_command("scan nick.scan") == CommandResult { stdout }
  })
}
