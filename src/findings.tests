import math { pi, tau }
import random
import ./drawing { draw, draw_along }
import ./examining { judge_check }
import ./samples { Sample }
import ./scans { Scan }
import ./statistics
import ./verdicts

// Makes a check from a picture, which has a character for each tile.
fn check_from(picture: [Str]) -> JudgedCheck {
  grid = Grid { width: 16 * picture[0].size, height: 16 * picture.size }
  judged = picture.join("").bytes.map(symbol => verdict_for(symbol))
  JudgedCheck { grid, thresholds: verdicts.defaults, verdicts: judged }
}

// `.` is paper, `d` is dark paper and `#` is backdrop. `x` is print with no direction. `-` and `|`
// are square edges, and `/` and `c` are ones that are turned counterclockwise and clockwise. `~` is
// only turned by a strict threshold for skew, and `=` is only level by a lenient one.
fn verdict_for(symbol: u8) -> Verdict {
  edge: verdicts.Edge = match symbol {
    '-' | '=' => :level
    '|' => :upright
    '/' | '~' => :counterclockwise
    'c' => :clockwise
    else => :no_edge
  }

  Verdict {
    gray: match symbol {
      '#' => 15
      'd' => 90
      else => 225
    },
    direction: match symbol {
      '-' => 0
      '~' => 1
      '/' | '=' => 2
      '|' => 90
      'c' => 177
      else => none
    },
    is_dark: symbol is 'd' | '#',
    is_backdrop: symbol == '#',
    is_flat: symbol is '.' | 'd' | '#',
    edge,
    standard_edge: match symbol {
      '~' => :level
      '=' => :counterclockwise
      else => edge
    },
  }
}

fn JudgedCheck.flaws(self) -> List<Flaw> { @findings().map(finding => finding.flaw) }

// The same, for a check whose last column and row of tiles are partial.
fn flaws_at_size(width: Int, height: Int, picture: [Str]) -> List<Flaw> {
  JudgedCheck { ..check_from(picture), grid: Grid { width, height } }.flaws()
}

fn JudgedCheck.streaked_across(self) -> List<Place> { @streak_tiles(:across, @bands()) }

fn flaws_in(scan: Scan, thresholds: Thresholds = verdicts.defaults) -> List<Flaw> {
  judge_check(statistics.measure(scan), thresholds).flaws()
}

fn torn_corners(scan: Scan, thresholds: Thresholds = verdicts.defaults) -> List<Corner> {
  flaws_in(scan, thresholds).filter_map(flaw => if flaw is :torn(corner) { corner } else { none })
}

fn flaws_of(sample: Sample) -> List<Flaw> { flaws_in(sample.draw()) }

test "a clean sample has no findings" { expect flaws_of(Sample { dpi: 100 }) == [] }

test "a dim sample is too dark" {
  expect flaws_of(Sample { paper: each(u8(20), 90), dpi: 100 }) == [:too_dark]
}

test "a check is too dark once half of it is" {
  expect check_from(["d.", ".."]).findings() == []
  expect check_from(["d.", ".d"]).findings() == [
    Finding { flaw: :too_dark, tiles: [Place { row: 0, column: 0 }, Place { row: 1, column: 1 }] },
  ]
}

test "a partial tile counts by its area" {
  grid = Grid { width: 17, height: 16 }
  expect JudgedCheck { ..check_from([".d"]), grid }.flaws() == []
  expect JudgedCheck { ..check_from(["d."]), grid }.flaws() == [:too_dark]
}

test "a check isn't too dark if a pixel less than half of it is" {
  expect flaws_at_size(32, 1, ["d."]) == [:too_dark]
  expect flaws_at_size(33, 1, ["d.."]) == []
  expect flaws_at_size(1, 33, ["d", ".", "."]) == []
}

test "a streak runs from side to side, either way" {
  expect check_from(["...", "---", "..."]).findings() == [
    Finding {
      flaw: :streaked(:across),
      tiles: List.filled_by(3, column => Place { row: 1, column }),
    },
  ]
  expect check_from([".|..", ".x..", ".|.."]).flaws() == [:streaked(:down)]
  expect check_from(["....", "####", "...."]).flaws() == [:streaked(:across)]
}

test "print and the paper's own edge aren't streaks" {
  expect check_from([".....", "----.", "....."]).flaws() == []
  expect check_from([".....", "xxxx-", "....."]).flaws() == []
  expect check_from(["-----", ".....", "-----"]).flaws() == []
  expect check_from(["#######", "-------", ".......", "......."]).streaked_across() == []
}

test "half of a streak's line has to be on paper" {
  expect check_from(["###...", "###---", "###..."]).streaked_across().size == 6
  expect check_from(["####...", "####---", "####..."]).streaked_across() == []
}

test "a quarter of a streak's tiles have to run along it" {
  expect check_from(["....", "x|/-", "...."]).flaws() == [:streaked(:across)]
  expect check_from([".....", "x||x-", "....."]).flaws() == []
}

test "a streak is sought from the second tile of paper on each side" {
  expect check_from(["###", "...", "---", "...", "###"]).streaked_across().size == 3
  expect check_from(["###", "---", "...", "---", "###"]).streaked_across() == []
}

test "blank paper clears a line even if it's dark, but not at the paper's edge" {
  expect check_from([".....", "----d", "....."]).flaws() == []
  expect check_from(["....#", "----.", "....."]).streaked_across().size == 5
}

test "a sample's streak is found on blank paper, through print and between two tiles" {
  expect flaws_of(Sample { streak: [each(u16(90), 247, 191)], dpi: 100 }) == [:streaked(:across)]
}

test "a wide streak is found when both of its sides fall between tiles" {
  streak = List.filled_by(16, line => u16(80 + line))
  expect flaws_of(Sample { streak, dpi: 100 }) == [:streaked(:across)]
}

test "a change of gray between two lines of tiles has both of them behind it" {
  tiles = List.filled_by(4, at => Place { row: 2 + at / 2, column: at % 2 })
  expect check_from(["..", "..", "..", "dd", "dd", ".."]).streaked_across() == tiles
}

test "a change of gray runs from side to side, and shows in a quarter of the tiles" {
  expect check_from(["....", "....", "ddd.", "...."]).flaws() == []
  expect check_from(["....", "....", "dxxx", "...."]).flaws() == [:streaked(:across)]
  expect check_from([".....", ".....", "dxxxx", "....."]).flaws() == []
}

test "half of a change of gray has to be on paper, and clear of its outermost tiles" {
  expect check_from(["##..", "##..", "##dd", "##.."]).streaked_across().size == 8
  expect check_from(["###..", "###..", "###dd", "###.."]).streaked_across() == []
  expect check_from(["dd", "..", "..", "..", "dd"]).flaws() == []
}

test "a change of gray counts between tiles just when it would in the middle of one" {
  start = each(32, 40)
  (gray, is_found) = each((205, true), (206, false))
  scan =
    draw_along(:across, 96, 16, (line, _) => if start <= line < start + 16 { gray } else { 225 })
  expect flaws_in(scan).has(:streaked(:across)) == is_found
}

test "a streak is found wherever it lies, however wide it is, and whether it's dark or light" {
  axis = each(Axis.all)
  (paper, streak) = each((225, 0), (225, 90), (225, 180), (150, 195))
  for first in 16..=32 {
    for thickness in 1..=33 {
      scan = draw_along(axis, 144, 20, (line, _) => {
        if first <= line < first + thickness { streak } else { paper }
      })

      expect (first, thickness, flaws_in(scan)) == (first, thickness, [:streaked(axis)])
    }
  }
}

test "a soft edge isn't a streak when the last tile is one pixel thick" {
  grays = List.filled(63, 225) + [180, 75]
  expect flaws_in(draw_along(:across, 65, 32, (line, _) => grays[line])) == []
}

// The gray at this depth in a scan, whose paper begins after a margin and fades in over some
// pixels.
fn soft_edge(depth: Int, margin: Int, fade: Int, paper: Int) -> Int {
  15 + (paper - 15) * (depth - margin + 1).clamp(0, fade + 1) / (fade + 1)
}

test "the paper's edge is never a streak, whatever the scan's size, margin and sharpness" {
  (axis, paper, fade) = (each(Axis.all), each(150, 225, 255), each(0..=4))
  for lines in 113..=128 {
    for margin in 0..=17 {
      scan = draw_along(axis, lines, 16, (line, _) => {
        soft_edge(min(line, lines - 1 - line), margin, fade, paper)
      })

      expect (lines, margin, flaws_in(scan).has(:streaked(axis))) == (lines, margin, false)
    }
  }
}

test "a darker partial tile is the outermost one if it has a whole tile's share of paper" {
  (gray, is_searched) = each((120, true), (119, false))
  scan = draw_along(:across, 72, 32, (line, _) => if line == 56 {
    90
  } else if line < 64 {
    225
  } else {
    gray
  })

  expect flaws_in(scan).has(:streaked(:across)) == is_searched
}

test "a streak is found in the last whole tile, beside a sliver of sharp paper" {
  (axis, lines) = (each(Axis.all), each(65..=80))
  scan = draw_along(axis, lines, 32, (line, _) => if line == 56 { 90 } else { 225 })
  expect flaws_in(scan) == [:streaked(axis)]
}

test "a check is skewed when most of its edges are turned one way" {
  expect check_from(["....", "//-.", "...."]).findings() == [
    Finding {
      flaw: :skewed(:counterclockwise),
      tiles: [Place { row: 1, column: 0 }, Place { row: 1, column: 1 }],
    },
  ]
  expect check_from(["....", "ccx.", "...."]).flaws() == [:skewed(:clockwise)]
}

test "a tie, edges that disagree and a single stroke aren't skew" {
  expect check_from([each("//-|", "//cc", "/..."), "....", "...."]).flaws() == []
}

test "one more turned edge than square ones is skew" {
  expect check_from(["////.", "|--|.", "....."]).flaws() == []
  expect check_from(["/////", "|--|.", "....."]).flaws() == [:skewed(:counterclockwise)]
}

test "turned edges have to reach halfway along the longer side" {
  expect check_from(["///..."]).flaws() == [:skewed(:counterclockwise)]
  expect check_from(["///...."]).flaws() == []
  expect check_from(["c", "c", ".", "."]).flaws() == [:skewed(:clockwise)]
  expect check_from(["c", "c", ".", ".", "."]).flaws() == []
}

test "the threshold for skew has no say in streaks or tears" {
  expect check_from(["~~..", "....", "...."]).flaws() == [:skewed(:counterclockwise)]
  expect check_from(["....", "~~~~", "...."]).flaws() == [:streaked(:across)]
  expect check_from(["....", "====", "...."]).flaws() == []
  expect check_from(["#~~.", "....", "...."]).flaws()
    == [:skewed(:counterclockwise), :torn(:top_left)]
  expect check_from(["#==.", "....", "...."]).flaws() == [:torn(:top_left)]
}

test "a streak doesn't outvote the skew" {
  expect check_from(["....", "----", "//..", "...."]).flaws()
    == [:streaked(:across), :skewed(:counterclockwise)]
}

test "a sample is skewed once it's turned past two degrees" {
  expect flaws_of(Sample { turn: 1.7, dpi: 100 }) == []
  expect flaws_of(Sample { turn: 2.3, dpi: 100 }) == [:skewed(:counterclockwise)]
  expect flaws_of(Sample { turn: -8.0, dpi: 100 }) == [:skewed(:clockwise)]
}

test "a torn corner is the backdrop that reaches in from it" {
  tiles = [Place { row: 2, column: 3 }, Place { row: 3, column: 2 }, Place { row: 3, column: 3 }]
  expect check_from(["....", ".#..", "...#", "..##"]).findings()
    == [Finding { flaw: :torn(:bottom_right), tiles }]
}

test "a tear's tiles reach twice as far along the sides as along the diagonal" {
  tiles = List.filled_by(3, column => Place { row: 0, column })
  expect check_from(["####.", ".....", "....."]).findings()
    == [Finding { flaw: :torn(:top_left), tiles }]
}

test "a sliver of a tile isn't a tear" {
  expect JudgedCheck { ..check_from(["...", "..#"]), grid: Grid { width: 33, height: 17 } }.flaws()
    == []
}

test "a tear reaches in for a 25th of the longer side" {
  expect flaws_at_size(50, 18, ["....", "...#"]) == [:torn(:bottom_right)]
  expect flaws_at_size(51, 18, ["....", "...#"]) == []
  expect flaws_at_size(18, 50, ["..", "..", "..", ".#"]) == [:torn(:bottom_right)]
  expect flaws_at_size(18, 51, ["..", "..", "..", ".#"]) == []
}

test "a straight check can be torn at opposite corners" {
  expect check_from(["#..", "...", "..#"]).flaws() == [:torn(:top_left), :torn(:bottom_right)]
}

test "corners aren't judged in a check that's too dark" {
  expect check_from(["#d", ".."]).flaws() == [:too_dark]
}

test "each of a sample's corners can be torn" {
  corner = each(Corner.all)
  expect flaws_of(Sample { tear: [corner], dpi: 100 }) == [:torn(corner)]
}

// How far across and down a pixel is from this corner of a scan.
fn from_corner(corner: Corner, width: Int, height: Int, x: Int, y: Int) -> (Int, Int) {
  (if corner.is_left { x } else { width - 1 - x }, if corner.is_top { y } else { height - 1 - y })
}

// The corners whose bits are set in the number.
fn corners_of(bits: Int) -> List<Corner> {
  Corner.all.filter(corner => ((bits >> Int(corner)) & 1) == 1)
}

type CornerBits = Int where 0 <= it < 16
type TenthsOfTurn = Int where -200 <= it <= 200

test "a turned sample's tears are found, and no others, whatever the threshold for skew" (
  tenths: TenthsOfTurn,
  bits: CornerBits,
  tilt: verdicts.Tilt,
) {
  scan = Sample { turn: F64(tenths) / 10.0, tear: corners_of(bits), dpi: 110 }.draw()
  thresholds = Thresholds { ..verdicts.defaults, skew: verdicts.snap_tilt(tilt) }
  expect torn_corners(scan, thresholds) == corners_of(bits)
}

test "a whole sample isn't torn at any turn, even if it's never too dark to judge" {
  thresholds = Thresholds { ..verdicts.defaults, dark: 0 }
  turn = each(0.5, 1.5, 2.0, 2.5, 5.0, 12.0, 20.0, 33.0, 44.0, 45.0, 60.0, 88.0, 177.0)
  scan = Sample { turn: each(turn, -turn), dpi: each(25, 65) }.draw()
  expect torn_corners(scan, thresholds) == []
}

// Draws a sheet of 800 by 320 pixels, so a tear in it has to be 32 deep. The scan has a margin of
// backdrop on each side. `is_dark` is given the nearest corner, and how far across and down from
// that a pixel is.
fn draw_sheet(turn: F64, margin: Int, is_dark: fn(Corner, F64, F64) -> Bool) -> Scan {
  (sine, cosine) = (turn.to_radians().sin(), turn.to_radians().cos())
  width = (800.0 * cosine + 320.0 * sine.abs()).round().to_int_clamped() + 2 * margin
  height = (800.0 * sine.abs() + 320.0 * cosine).round().to_int_clamped() + 2 * margin
  draw(width, height, (column, row) => {
    (right, below) = (F64(2 * column + 1 - width) / 2.0, F64(2 * row + 1 - height) / 2.0)
    (x, y) = (right * cosine - below * sine, right * sine + below * cosine)
    (across, down) = (400.0 - x.abs(), 160.0 - y.abs())
    corner = Corner.all[(if x < 0.0 { 0 } else { 1 }) + (if y < 0.0 { 0 } else { 2 })]
    if min(across, down) < 0.0 or is_dark(corner, across, down) { 15 } else { 225 }
  })
}

test "a turned check's tear is measured from the paper's own corner, to within 12 pixels" {
  (turn, margin) = (each(1.0, -1.8, 3.0, -6.5, 13.0, -20.0, 20.0), each(0, 11))
  deep = corners_of(each(0b0001, 0b0110, 0b1110))
  scan = draw_sheet(turn, margin, (corner, across, down) => {
    (across + down) / 2.0 < if deep.has(corner) { 32.0 + 12.0 } else { 32.0 - 12.0 }
  })

  expect torn_corners(scan, Thresholds { ..verdicts.defaults, dark: 0 }) == deep
}

test "a straight check's tear is measured to within 20 pixels, even if it has no print" {
  deep = corners_of(each(0b0001, 0b0110, 0b1111))
  scan = draw_sheet(0.0, 0, (corner, across, down) => {
    (across + down) / 2.0 < if deep.has(corner) { 32.0 + 20.0 } else { 32.0 - 20.0 }
  })

  expect torn_corners(scan) == deep
}

test "a tear is found in a turned check that was cropped to what's left of it" {
  whole =
    draw_sheet(15.0, 0, (corner, across, down) => corner == :top_right and across + down < 96.0)
  first = (whole.pixels.find(225) else panic("there's paper")) / whole.width
  pixels = copy whole.pixels[first * whole.width..]
  expect torn_corners(Scan { width: whole.width, height: whole.height - first, pixels })
    == [:top_right]
}

test "a speck neither hides a turned check's tear nor makes one, wherever it lies" {
  (turn, left) = (each(4.0, -12.0), each(0, 16, 32, 64))
  sheet =
    draw_sheet(turn, 0, (corner, across, down) => corner == :top_left and across + down < 120.0)
  for top in [0, 16, 32, 64, 80] {
    var scan = copy sheet
    for at in 0..256 {
      scan.pixels[(top + at / 16) * scan.width + left + at % 16] = 255
    }

    expect (top, torn_corners(scan)) == (top, [:top_left])
  }
}

test "one bright pixel in the corner doesn't hide a tear" {
  var scan = Sample { tear: [:bottom_right], dpi: 123 }.draw()
  expect flaws_in(scan) == [:torn(:bottom_right)]
  scan.pixels[scan.pixels.size - 1] = 255
  expect flaws_in(scan) == [:torn(:bottom_right)]
}

test "a speck doesn't hide a tear, in any corner and whatever the last tile's size" {
  (corner, partial, speck_size) = (each(Corner.all), each(1, 2, 5, 16), each(1, 3))
  (width, height) = (400 + partial, 160 + partial)
  for speck in [0, 1, 2, 15] {
    scan = draw(width, height, (x, y) => {
      (across, down) = from_corner(corner, width, height, x, y)
      is_speck = speck <= min(across, down) and max(across, down) < speck + speck_size
      if is_speck { 255 } else if across + down < 96 { 15 } else { 225 }
    })

    expect flaws_in(scan) == [:torn(corner)]
  }
}

test "a tile is only a speck if the backdrop cuts it off on both of its inner sides" {
  expect check_from([".#..", "#...", "...."]).flaws() == [:torn(:top_left)]
  expect check_from([".#..", "....", "...."]).flaws() == []
  expect check_from(["....", "#...", "...."]).flaws() == []
}

test "no one tile that's bright hides a tear" {
  corner = each(Corner.all)
  var check = check_from(List.filled(8, ".".repeat(50)[..]))
  torn = check
    .tiles_where(place => place.row + place.column <= 6)
    .map(place => check.mirrored(place, corner))
  for place in torn {
    check.verdicts[place.row * 50 + place.column] = verdict_for('#')
  }

  for place in torn {
    var specked = copy check
    specked.verdicts[place.row * 50 + place.column] = verdict_for('x')
    expect specked.flaws() == [:torn(corner)]
  }
}

test "a speck doesn't end a tear, however deep it lies" {
  (corner, depth) = (each(Corner.all), each(0..6))
  var check = check_from(List.filled(16, ".".repeat(175)[..]))
  for offset in check.tiles_where(place => place.row + place.column <= 12) {
    place = check.mirrored(offset, corner)
    is_speck = offset == Place { row: depth, column: depth }
    check.verdicts[place.row * 175 + place.column] = verdict_for(if is_speck { 'x' } else { '#' })
  }

  expect check.findings() == [
    Finding { flaw: :torn(corner), tiles: check.tiles_where(place => check.at(place).is_backdrop) },
  ]
}

// Paints this many lines of pixels along one of the scan's sides.
fn with_line(take scan: Scan, side: Side, thickness: Int, gray: u8) -> Scan {
  var lined = scan
  (length, breadth) = side.axis.pixels_in(Grid { width: lined.width, height: lined.height })
  for depth in 0..thickness {
    line = if side.is_first { depth } else { breadth - 1 - depth }
    for step in 0..length {
      (x, y) = if side.axis is :across { (step, line) } else { (line, step) }
      lined.pixels[y * lined.width + x] = gray
    }
  }

  lined
}

test "four white lines of pixels along the top neither hide a sample's tear nor make one" {
  expect flaws_in(with_line(Sample { tear: [:top_left] }.draw(), :top, 4, 255))
    == [:torn(:top_left)]
  expect flaws_in(with_line(Sample { turn: 3.0 }.draw(), :top, 4, 255))
    == [:skewed(:counterclockwise)]
}

test "a light line neither hides a tear nor makes one, on any side and at any size of scan" {
  (side, partial, gray) = (each(Side.all), each(1, 3, 7, 8, 16), each(u8(130), 255))
  (width, height) = (400 + partial, 160 + partial)
  torn = corners_of(each(0b1001, 0b0110))
  scan = draw(width, height, (x, y) => {
    is_missing = torn.any(corner => {
      (across, down) = from_corner(corner, width, height, x, y)
      across + down < 80
    })

    if is_missing { 15 } else { 225 }
  })

  for thickness in 1..=8 {
    expect (thickness, torn_corners(with_line(scan, side, thickness, gray))) == (thickness, torn)
  }
}

type LineThickness = Int where 1 <= it <= 8

test "a light line neither hides a turned sample's tear nor makes one" (
  tenths: TenthsOfTurn,
  bits: CornerBits,
  thickness: LineThickness,
) {
  scan = Sample { turn: F64(tenths) / 10.0, tear: corners_of(bits), dpi: 150 }.draw()
  for side in Side.all {
    expect (side, torn_corners(with_line(scan, side, thickness, 255))) == (side, corners_of(bits))
  }
}

test "under a light line, a tear is still measured from the corner" {
  (side, corner) = (each(Side.all), each(Corner.all))
  (depth, is_torn) = each((32, false), (48, true))
  scan = draw(1200, 128, (x, y) => {
    (across, down) = from_corner(corner, 1200, 128, x, y)
    if max(across, down) < depth { 15 } else { 225 }
  })

  expect torn_corners(with_line(scan, side, 8, 255)) == if is_torn { [corner] } else { [] }
}

test "under a light line, a turned check's tear is still measured to within 12 pixels" {
  (turn, deep) = (each(1.0, -3.0, 13.0), corners_of(each(0b1001, 0b0110)))
  scan = draw_sheet(turn, 0, (corner, across, down) => {
    (across + down) / 2.0 < if deep.has(corner) { 32.0 + 12.0 } else { 32.0 - 12.0 }
  })

  for side in Side.all {
    expect (side, torn_corners(with_line(scan, side, 8, 255))) == (side, deep)
  }
}

test "a light line and a speck together don't hide a tear" {
  (left, top) = (each(0, 16, 32), each(0, 16, 32))
  scan = draw(1200, 128, (x, y) => {
    is_speck = left + 8 <= x < left + 16 and top + 8 <= y < top + 16
    if is_speck { 255 } else if x + y < 120 { 15 } else { 225 }
  })

  expect torn_corners(with_line(scan, each(Side.top, :left), 8, 255)) == [:top_left]
}

test "dark print with paper between it and both edges is no tear, at any turn" {
  turn = each(0.0, 0.6, -3.0, 4.8, 11.0)
  (beside, above) = each((4.0, 4.0), (4.0, 8.0), (8.0, 8.0), (16.0, 4.0), (20.0, 20.0))
  scan = draw_sheet(turn, 0, (_, across, down) => beside <= across < 90.0 and above <= down < 90.0)
  expect torn_corners(scan) == []
  for side in Side.all {
    expect (side, torn_corners(with_line(scan, side, 8, 255))) == (side, [])
  }
}

test "in a straight check, two pixels of paper between print and the edge are enough" {
  (beside, above) = each((2.0, 2.0), (2.0, 6.0), (6.0, 2.0))
  scan = draw_sheet(0.0, 0, (_, across, down) => beside <= across < 90.0 and above <= down < 90.0)
  expect torn_corners(scan) == []
}

test "a whole tile of paper isn't taken for a light line, however dim it is" {
  paper = each(120, 225)
  scan = draw(128, 128, (x, y) => if 16 <= y < 64 and x < 48 { 15 } else { paper })
  expect torn_corners(scan) == []
}

test "a sample can have several flaws at once" {
  expect flaws_of(Sample { turn: 3.0, streak: [200], tear: [:bottom_right] })
    == [:streaked(:across), :skewed(:counterclockwise), :torn(:bottom_right)]
}

test "every finding has tiles behind it, in any grid" (
  width: u8,
  height: u8,
  symbols: List<Symbol>,
) {
  grid = Grid { width: 1 + width % 100, height: 1 + height % 100 }
  pattern = symbols.map(symbol => verdict_for(".d#x-|/c"[symbol])) + [verdict_for('.')]
  judged = List.filled_by(grid.tile_count(), index => pattern[index % pattern.size])
  for finding in (JudgedCheck {
    grid,
    thresholds: verdicts.defaults,
    verdicts: judged,
  }).findings() {
    expect not finding.tiles.is_empty()
  }
}

type Symbol = Int where 0 <= it < 8

test "a slightly turned sample whose last 22 mm are black is streaked" {
  expect flaws_in(with_line(Sample { turn: 0.5 }.draw(), :right, 175, 10)) == [:streaked(:down)]
}

test "a straight business check whose code line is black is streaked" {
  sample = Sample {}.draw()
  scan = draw(1700, 700, (x, y) => {
    if y >= 150 and x < 1200 { sample.pixels[(y - 150) * 1200 + x] } else { 225 }
  })

  expect flaws_in(with_line(scan, :bottom, 72, 10)) == [:streaked(:across)]
}

type BandDepth = Int where 39 <= it <= 170

test "a sample with a black band never passes, on any side, at any turn and any skew" (
  tenths: TenthsOfTurn,
  depth: BandDepth,
) {
  scan = Sample { turn: F64(tenths) / 10.0, dpi: 110 }.draw()
  lenient = Thresholds { ..verdicts.defaults, skew: verdicts.snap_tilt(44.0) }
  for side in Side.all {
    flaws = flaws_in(with_line(scan, side, depth, 10), lenient)
    is_dark_or_torn = flaws.any(flaw => flaw is :too_dark | :torn(_))
    expect (side, is_dark_or_torn or flaws.has(:streaked(side.axis))) == (side, true)
  }
}

test "a band's tiles join those of other streaks, up to the first line that isn't all backdrop" {
  (backdrop, paper) = ("#".repeat(90), ".".repeat(90))
  streak = "-".repeat(90)
  picture = [backdrop, backdrop, "-" + backdrop[1..], paper, streak, paper, paper, paper, backdrop]
  check = check_from(picture.map(row => row[..]))
  tiles = check.tiles_where(place => place.row is 0 | 1 | 4)
  expect check.findings() == [Finding { flaw: :streaked(:across), tiles }]
}

test "a band is measured in pixels, from its own side" {
  (side, partial) = (each(Side.all), each(1, 7, 8, 16))
  least = if side.is_first { 32 } else if partial < 8 { partial + 32 } else { partial + 16 }
  paper = draw_along(side.axis, 160 + partial, 1400, (_, _) => 225)
  expect flaws_in(with_line(paper, side, least, 10)) == [:streaked(side.axis)]
  expect flaws_in(with_line(paper, side, least - 8, 10)) == []
}

test "a band isn't a streak in a check that's too dark or torn" {
  expect check_from(["###", "###", "...", "..."]).flaws() == [:too_dark]
  expect check_from(["###", "###", "...", "...", "..."]).flaws()
    == [:torn(:top_left), :torn(:top_right)]
}

test "a white streak 4 mm thick through the amount is found, whatever the paper's gray" {
  var scan = Sample { paper: each(u8(215), 216, 217) }.draw()
  scan.pixels[287 * scan.width..319 * scan.width].fill(255)
  expect flaws_in(scan) == [:streaked(:across)]
}

// Adds Gaussian noise of this many levels.
fn with_grain(take scan: Scan, levels: F64, seed: u32) -> Scan {
  var grainy = scan, rng = random.new(seed)
  for edit gray in grainy.pixels {
    gray = u8((F64(gray) + levels * rng.normal()).round().to_int_clamped(0, 255))
  }

  grainy
}

type WideThickness = Int where 32 <= it <= 64
type Strength = Int where 25 <= it <= 60
type Grain = Int where 0 <= it <= 6

test "a wide streak is found at any strength and in any grain, wherever it falls" (
  axis: Axis,
  thickness: WideThickness,
  strength: Strength,
  is_light: Bool,
  grain: Grain,
  seed: u32,
) {
  streak = if is_light { 190 + strength } else { 190 - strength }
  for first in 0..48 {
    scan = draw_along(axis, 160, 128, (line, _) => if first <= line < first + thickness {
      streak
    } else {
      190
    })

    expect (first, flaws_in(with_grain(scan, F64(grain), seed))) == (first, [:streaked(axis)])
  }
}

test "gradual shading is no streak, even where it crosses a printed line" {
  (axis, per_tile, grain) = (each(Axis.all), each(3, 10, 14, 17), each(0.0, 6.0))
  (tiles, is_rising) = (each(3, 6), each(false, true))
  for start in 16..96 by 3 {
    scan = draw_along(axis, 224, 128, (line, step) => {
      shade = per_tile * (line - start).clamp(0, 16 * tiles) / 16
      if 87 <= line < 89 and 24 <= step < 104 {
        30
      } else if is_rising {
        130 + shade
      } else {
        235 - shade
      }
    })

    expect (start, flaws_in(with_grain(scan, grain, 1))) == (start, [])
  }
}

test "a change of gray across a line of tiles has that line behind it" {
  tiles = List.filled_by(2, column => Place { row: 2, column })
  expect check_from(["..", "..", "xx", "dd", "dd"]).streaked_across() == tiles
}

test "a change across a line shows wherever both sides are flat, and in a quarter of it" {
  expect check_from(["....", "....", "xxxx", "dxxx", "dxxx"]).flaws() == [:streaked(:across)]
  expect check_from(["....", "....", "xxxx", "ddd.", "...."]).flaws() == []
  expect check_from([".....", ".....", "xxxxx", "dxxxx", "dxxxx"]).flaws() == []
}

test "a change across a line has to be clear of the paper's outermost tiles" {
  expect check_from(["dd", "xx", "..", "..", "xx", "dd"]).flaws() == []
}

// A ruled line, with the heights of the letters that are written on it from its left end.
data Written { left: F64, right: F64, base: F64, heights: List<F64> }

// Draws ruled lines and joined-up loops that lean this many degrees to the right. The paper is
// turned about its middle, and fills the scan. Lengths are at 300 dots to the inch, before `scale`.
fn draw_writing(
  width: Int,
  height: Int,
  lines: [Written],
  lean: F64,
  turn: F64 = 0.0,
  scale: F64 = 1.0,
) -> Scan {
  var strokes = List<(Point, F64)>()
  for line in lines {
    for step in 0..(2.0 * (line.right - line.left)).to_int_clamped() {
      strokes.push((Point { x: line.left + F64(step) / 2.0, y: line.base }, 1.5))
    }

    for step in 0..200 * line.heights.size {
      t = F64(step) / 200.0
      up = line.heights[step / 200] * (pi * t).sin().powi(2)
      x = line.left + 30.0 * t + 7.0 * (tau * t).sin() + lean.to_radians().tan() * up
      if up > 0.0 { strokes.push((Point { x, y: line.base - 1.0 - up }, 2.0)) }
    }
  }

  var scan = draw(width, height, (_, _) => 126)
  (rotation, middle) = (Rotation(turn), Point { x: F64(width) / 2.0, y: F64(height) / 2.0 })
  for (point, radius) in strokes {
    at = rotation.apply(Point { x: scale * point.x - middle.x, y: scale * point.y - middle.y })
    dot(edit scan, Point { x: middle.x + at.x, y: middle.y + at.y }, scale * radius)
  }

  scan
}

// Inks a dot with a soft edge.
fn dot(edit scan: Scan, at: Point, radius: F64) {
  (left, top) = ((at.x - 3.0).to_int_clamped(), (at.y - 3.0).to_int_clamped())
  for y in max(top, 0)..min(top + 7, scan.height) {
    for x in max(left, 0)..min(left + 7, scan.width) {
      ink = (radius + 0.5 - (F64(x) + 0.5 - at.x).hypot(F64(y) + 0.5 - at.y)).clamp(0.0, 1.0)
      edit gray = scan.pixels[y * scan.width + x]
      gray = min(gray, u8((126.0 - 91.0 * ink).to_int_clamped(0, 255)))
    }
  }
}

// Two lines that are full of writing, and one that's just begun.
fn three_lines() -> List<Written> {
  [(89.0, 16), (169.0, 16), (249.0, 4)].map(((base, letters)) => {
    heights = List.filled_by(letters, at => [30.0, 62.0, 30.0, 30.0, 62.0, 30.0, 62.0][at % 7])
    Written { left: 60.0, right: 560.0, base, heights }
  })
}

test "writing that leans 25 degrees doesn't make a straight check skewed" {
  expect flaws_in(draw_writing(624, 288, three_lines(), lean: 25.0)) == []
}

test "writing that leans against a cropped check's turn neither hides nor reverses it" {
  scan = draw_writing(624, 288, three_lines(), lean: each(5.0, 25.0), turn: 3.0)
  expect flaws_in(scan) == [:skewed(:counterclockwise)]
}

type Lean = Int where -30 <= it <= 30

test "writing at any lean and of any size leaves the skew to the ruled lines" (
  lean: Lean,
  is_fine: Bool,
  seed: u32,
) {
  var rng = random.new(seed)
  scale = if is_fine { 1.0 } else { 2.0 / 3.0 }
  lines = List.filled_by(4, number => {
    heights = List.filled_by(rng.between(10, 20), _ => {
      [0.0, 30.0, 30.0, 30.0, 30.0, 72.0, 72.0][rng.below(7)] * (0.8 + 0.4 * rng.float())
    })

    base = 130.0 + 100.0 * F64(number) + 16.0 * rng.float()
    Written { left: 60.0, right: 840.0, base, heights }
  })

  (width, height) = if is_fine { (900, 510) } else { (600, 340) }
  for turn in [0.0, 1.0, -1.0, 3.0, -3.0, F64(rng.between(4, 20)), -F64(rng.between(4, 20))] {
    way: TurnDirection = if turn > 0.0 { :counterclockwise } else { :clockwise }
    expected: List<Flaw> = if turn.abs() < 2.0 { [] } else { [:skewed(way)] }
    expect (turn, flaws_in(draw_writing(width, height, lines, F64(lean), turn, scale)))
      == (turn, expected)
  }
}

test "five tiles in line are a ruled line, and outvote any number of other edges" {
  strokes = "////......"
  expect check_from(["-x-x-x-x-.", strokes, strokes]).flaws() == []
  expect check_from(["-x-x-x-xx.", strokes, strokes]).flaws() == [:skewed(:counterclockwise)]
}

test "a turned line that's mostly written over counts if it spans half of the check" {
  (blank, upright) = (".".repeat(20), "|".repeat(20))
  expect check_from(["///xxxxx//..........", blank, upright]).flaws()
    == [:skewed(:counterclockwise)]
  expect check_from(["///xxxx//...........", blank, upright]).flaws() == []
}

test "a check that's on its side is judged by its ruled lines too" {
  (turn, expected) = each((0.0, List<Flaw>()), (3.0, [:skewed(:counterclockwise)]))
  level = draw_writing(624, 288, three_lines(), lean: 25.0, turn)
  sideways = draw(288, 624, (x, y) => level.pixels[x * 624 + 623 - y])
  expect flaws_in(sideways) == expected
}

test "a streak is found however long the scan is that way, and however dim its last pixels are" {
  (axis, length, fade) = (each(Axis.all), each(129..=144), each(1..=3))

  // A thin streak, a wide one whose sides fall between tiles, and one whose sides fall inside them.
  (first, thickness, percent) = each((40, 1, 70), (48, 32, 85), (43, 32, 85))
  for last_gray in [65, 90, 120, 200] {
    scan = draw_along(axis, 128, length, (line, step) => {
      gray = last_gray + (225 - last_gray) * min(length - 1 - step, fade) / fade
      if first <= line < first + thickness { gray * percent / 100 } else { gray }
    })

    // Grain leaves a wide streak to be found by its change of gray alone.
    grainy = with_grain(scan, if thickness > 1 { 6.0 } else { 0.0 }, 1)
    expect (last_gray, flaws_in(grainy)) == (last_gray, [:streaked(axis)])
  }
}

test "a sliver of blank paper still clears a printed line that stops short of it" {
  (axis, length) = (each(Axis.all), each(129..=144))
  scan =
    draw_along(axis, 128, length, (line, step) => if line == 40 and step < 128 { 30 } else { 225 })
  expect flaws_in(scan) == []
}
