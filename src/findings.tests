// The helpers that the tests of each kind of flaw share, and the tests that span several kinds.
import ./drawing { draw }
import ./examining { judge_check }
import ./samples { Sample }
import ./scans { Scan }
import ./statistics

// Makes a check from a picture, which has a character for each tile.
fn check_from(picture: [Str]) -> JudgedCheck {
  grid = Grid { width: 16 * picture[0].size, height: 16 * picture.size }
  judged = picture.join("").bytes.map(symbol => verdict_for(symbol))
  JudgedCheck { grid, thresholds: verdicts.defaults, verdicts: judged }
}

// `.` is paper, `d` is dark paper and `#` is backdrop. `x` is print with no direction. `-` and `|`
// are square edges, and `/` and `c` are ones that are turned counterclockwise and clockwise. `~` is
// only turned by a strict threshold for skew, and `=` is only level by a lenient one.
fn verdict_for(symbol: u8) -> Verdict {
  edge: verdicts.Edge = match symbol {
    '-' | '=' => :level
    '|' => :upright
    '/' | '~' => :counterclockwise
    'c' => :clockwise
    else => :no_edge
  }

  Verdict {
    gray: match symbol {
      '#' => 15
      'd' => 90
      else => 225
    },
    direction: match symbol {
      '-' => 0
      '~' => 1
      '/' | '=' => 2
      '|' => 90
      'c' => 177
      else => none
    },
    is_dark: symbol is 'd' | '#',
    is_backdrop: symbol == '#',
    is_flat: symbol is '.' | 'd' | '#',
    edge,
    standard_edge: match symbol {
      '~' => :level
      '=' => :counterclockwise
      else => edge
    },
  }
}

fn JudgedCheck.flaws(self) -> List<Flaw> { @findings().map(finding => finding.flaw) }

// The same, for a check whose last column and row of tiles are partial.
fn flaws_at_size(width: Int, height: Int, picture: [Str]) -> List<Flaw> {
  JudgedCheck { ..check_from(picture), grid: Grid { width, height } }.flaws()
}

fn flaws_in(scan: Scan, thresholds: Thresholds = verdicts.defaults) -> List<Flaw> {
  judge_check(statistics.measure(scan), thresholds).flaws()
}

fn torn_corners(scan: Scan, thresholds: Thresholds = verdicts.defaults) -> List<Corner> {
  flaws_in(scan, thresholds).filter_map(flaw => if flaw is :torn(corner) { corner } else { none })
}

fn flaws_of(sample: Sample) -> List<Flaw> { flaws_in(sample.draw()) }

// Paints this many lines of pixels along one of the scan's sides.
fn with_line(take scan: Scan, side: Side, thickness: Int, gray: u8) -> Scan {
  var lined = scan
  (length, breadth) = side.axis.pixels_in(Grid { width: lined.width, height: lined.height })
  for depth in 0..thickness {
    line = if side.is_first { depth } else { breadth - 1 - depth }
    for step in 0..length {
      (x, y) = if side.axis is :across { (step, line) } else { (line, step) }
      lined.pixels[y * lined.width + x] = gray
    }
  }

  lined
}

// How far across and down a pixel is from this corner of a scan.
fn from_corner(corner: Corner, width: Int, height: Int, x: Int, y: Int) -> (Int, Int) {
  (if corner.is_left { x } else { width - 1 - x }, if corner.is_top { y } else { height - 1 - y })
}

// The corners whose bits are set in the number.
fn corners_of(bits: Int) -> List<Corner> {
  Corner.all.filter(corner => ((bits >> Int(corner)) & 1) == 1)
}

type CornerBits = Int where 0 <= it < 16
type TenthsOfTurn = Int where -200 <= it <= 200

// Draws a sheet of 800 by 320 pixels, so a tear in it has to be 32 deep. The scan has a margin of
// backdrop on each side. `is_dark` is given the nearest corner, and how far across and down from
// that a pixel is.
fn draw_sheet(turn: F64, margin: Int, is_dark: fn(Corner, F64, F64) -> Bool) -> Scan {
  (sine, cosine) = (turn.to_radians().sin(), turn.to_radians().cos())
  width = (800.0 * cosine + 320.0 * sine.abs()).round().to_int_clamped() + 2 * margin
  height = (800.0 * sine.abs() + 320.0 * cosine).round().to_int_clamped() + 2 * margin
  draw(width, height, (column, row) => {
    (right, below) = (F64(2 * column + 1 - width) / 2.0, F64(2 * row + 1 - height) / 2.0)
    (x, y) = (right * cosine - below * sine, right * sine + below * cosine)
    (across, down) = (400.0 - x.abs(), 160.0 - y.abs())
    corner = Corner.all[(if x < 0.0 { 0 } else { 1 }) + (if y < 0.0 { 0 } else { 2 })]
    if min(across, down) < 0.0 or is_dark(corner, across, down) { 15 } else { 225 }
  })
}

test "a clean sample has no findings" { expect flaws_of(Sample { dpi: 100 }) == [] }

test "a sample can have several flaws at once" {
  expect flaws_of(Sample { turn: 3.0, streak: [200], tear: [:bottom_right] })
    == [:streaked(:across), :skewed(:counterclockwise), :torn(:bottom_right)]
}

test "every finding has tiles behind it, in any grid" (
  width: u8,
  height: u8,
  symbols: List<Symbol>,
) {
  grid = Grid { width: 1 + width % 100, height: 1 + height % 100 }
  pattern = symbols.map(symbol => verdict_for(".d#x-|/c"[symbol])) + [verdict_for('.')]
  judged = List.filled_by(grid.tile_count(), index => pattern[index % pattern.size])
  for finding in (JudgedCheck {
    grid,
    thresholds: verdicts.defaults,
    verdicts: judged,
  }).findings() {
    expect not finding.tiles.is_empty()
  }
}

type Symbol = Int where 0 <= it < 8
