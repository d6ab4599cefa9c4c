import random
import server/scenarios { CommandResult, run_command, write_file }
import ./drawing { scan_from, small_scan }
import ./examining { judge_check }
import ./layouts
import ./main { default_heading, with_tool }
import ./samples { Sample }
import ./scans { Scan }
import ./statistics { MeasuredCheck, Statistics }
import ./verdicts

const personal_layout = """
  # NAME LEFT TOP RIGHT BOTTOM LEAST
  amount 78 33 96 45 10
  signature 55 71 96 82 5
  code-line 9 86 72 95 20

  """

// `.` is paper, `x` is writing and `-` is a printed line. `d` is dark and flat, and `X` is writing
// that's dark.
table statistics_for(symbol: u8) -> Statistics {
  'x'  => Statistics { mean: 190.0, spread: 60.0, direction: none }
  '-'  => Statistics { mean: 200.0, spread: 60.0, direction: 0.0 }
  'd'  => Statistics { mean: 90.0, spread: 3.0, direction: none }
  'X'  => Statistics { mean: 90.0, spread: 60.0, direction: none }
  else => Statistics { mean: 225.0, spread: 3.0, direction: none }
}

fn judge_fields(check: MeasuredCheck, layout: Str) -> List<Finding> {
  writing = verdicts.find_writing(check, verdicts.default_ink)
  judge_check(check, verdicts.defaults).field_findings(layouts.parse(layout), writing)
}

// The picture has a character for each tile.
fn judge_picture(picture: [Str], layout: Str) -> List<Finding> {
  grid = Grid { width: 16 * picture[0].size, height: 16 * picture.size }
  tiles = picture.join("").bytes.map(symbol => statistics_for(symbol))
  judge_fields(MeasuredCheck { grid, tiles }, layout)
}

fn field_flaws(scan: Scan) -> List<Flaw> {
  judge_fields(statistics.measure(scan), personal_layout).map(finding => finding.flaw)
}

fn finding_at(flaw: Flaw, places: [(Int, Int)]) -> Finding {
  Finding { flaw, tiles: places.map(((row, column)) => Place { row, column }) }
}

test "a field is blank if under its share of tiles have writing, and all of them are listed" {
  expect judge_picture(["x.", "-."], "memo 0 0 100 100 25") == []
  expect judge_picture(["x.", "-."], "memo 0 0 100 100 26")
    == [finding_at(:blank("memo"), [(0, 0), (0, 1), (1, 0), (1, 1)])]
  expect judge_picture([".."], "memo 0 0 100 100 0") == []
  expect judge_picture(["xX."], "memo 0 0 66 100 100") == []
}

test "a field with no tile is blank, even if it needs no writing" {
  expect judge_picture(["xx"], "memo 26 0 74 100 0") == [finding_at(:blank("memo"), [])]
}

test "a field is obscured by a tile that's dark and flat, and only those are listed" {
  expect judge_picture(["dX.", "..d", "xxx"], "memo 0 0 100 100 {each(0, 100)}")
    == [finding_at(:obscured("memo"), [(0, 0), (1, 2)])]
  expect judge_picture(["dx."], "memo 33 0 100 100 50") == []
}

test "a field's left and top sides are inside it, and the other two aren't" {
  expect judge_picture(["..", ".."], "memo 25 25 75 75 1") == [finding_at(:blank("memo"), [(0, 0)])]
  expect judge_picture(["..", ".."], "memo 26 26 76 76 1") == [finding_at(:blank("memo"), [(1, 1)])]
}

test "fields are reported in the layout's order, and may share tiles" {
  expect judge_picture([".d."], "z 0 0 33 100 1\nok 66 0 100 100 0\nb 0 0 66 100 1\na 0 0 33 100 1")
    == [
      finding_at(:blank("z"), [(0, 0)]),
      finding_at(:obscured("b"), [(0, 1)]),
      finding_at(:blank("a"), [(0, 0)]),
    ]
}

test "fields aren't judged in a check that's too dark" {
  expect judge_picture(["d."], "covered 0 0 50 100 0\nempty 50 0 100 100 1") == []
}

test "a sample's fields pass, but not once it's washed out" {
  scan = Sample {}.draw()
  expect field_flaws(scan) == []
  washed_out = Scan { ..scan, pixels: scan.pixels.map(gray => 220 + gray / 8) }
  expect field_flaws(washed_out) == [:blank("amount"), :blank("signature"), :blank("code-line")]
}

test "a check is upside down if its fields would pass that way, and each tile is listed once" {
  expect judge_picture(["x.x.", "x...", "...."], "b 75 33 100 100 50\na 25 66 100 100 50")
    == [finding_at(:upside_down, [(0, 0), (0, 1), (0, 2), (1, 0)])]
}

test "a check isn't upside down if any field would still be blank or obscured" {
  expect judge_picture([each("x.x.", "xdx.")], "a 75 0 100 100 1\nb 50 0 75 100 1")
    == [finding_at(:blank("a"), [(0, 3)])]
}

test "it takes a blank field to be upside down, which then replaces an obscured one too" {
  expect judge_picture(["xx.d"], "a 75 0 100 100 1") == [finding_at(:obscured("a"), [(0, 3)])]
  expect judge_picture(["xx.d"], "a 75 0 100 100 1\nb 50 0 75 100 1")
    == [finding_at(:upside_down, [(0, 0), (0, 1)])]
}

test "a half-turned field's inside sides are still its left and its top" {
  expect judge_picture(["x.", ".."], "memo 26 26 75 75 1") == [finding_at(:upside_down, [(0, 0)])]
}

// The rules for a straight check's fields, in the requirements' words and in whole numbers.
fn plain_findings(grid: Grid, symbols: [u8], fields: [Field]) -> List<Finding> {
  found = fields.filter_map(field => plain_finding(grid, symbols, field))
  turned = fields.map(field => {
    Field { name, left, top, right, bottom, least } = field
    Field {
      name,
      left: 100 - right,
      top: 100 - bottom,
      right: 100 - left,
      bottom: 100 - top,
      least,
    }
  })

  is_upside_down = found.any(finding => finding.flaw is :blank(_))
    and turned.all(field => plain_finding(grid, symbols, field) is none)
  if not is_upside_down { return found }
  var indexes = turned.flat_map(field => plain_indexes(grid, field)).sorted()
  indexes.dedup()
  [numbered_finding(:upside_down, grid, indexes)]
}

fn plain_finding(grid: Grid, symbols: [u8], field: Field) -> Finding? {
  indexes = plain_indexes(grid, field)
  covered = indexes.filter(index => symbols[index] == 'd')
  written = indexes.count(index => symbols[index] == 'x')
  if covered.size > 0 {
    numbered_finding(:obscured(field.name), grid, covered)
  } else if indexes.size == 0 or 100 * written / indexes.size < field.least {
    numbered_finding(:blank(field.name), grid, indexes)
  } else {
    none
  }
}

fn plain_indexes(grid: Grid, field: Field) -> List<Int> {
  List.filled_by(grid.tile_count(), index => index).filter(index => {
    (x, y) = (16 * (index % grid.columns()), 16 * (index / grid.columns()))
    (across, down) = (50 * (x + min(x + 16, grid.width)), 50 * (y + min(y + 16, grid.height)))
    field.left * grid.width <= across < field.right * grid.width
      and field.top * grid.height <= down < field.bottom * grid.height
  })
}

fn numbered_finding(flaw: Flaw, grid: Grid, indexes: [Int]) -> Finding {
  finding_at(flaw, indexes.map(index => (index / grid.columns(), index % grid.columns())))
}

test "a straight check's fields get the plain rules' findings, at any size" (seed: u32) {
  var rng = random.new(seed)
  for _ in 0..20 {
    // In a length of 100 or 200 pixels, many middles fall just on a field's side.
    lengths = [100, 200, 64 + rng.below(200)]
    grid = Grid { width: lengths[rng.below(3)], height: lengths[rng.below(3)] }
    var symbols = List.filled_by(grid.tile_count(), _ => ".-x"[rng.below(3)])
    symbols[rng.below(symbols.size)] = 'd'
    lines = List.filled_by(1 + rng.below(3), number => {
      (left, top) = (rng.below(100), rng.below(100))
      (right, bottom) = (left + 1 + rng.below(100 - left), top + 1 + rng.below(100 - top))
      "f{number} {left} {top} {right} {bottom} {rng.below(51)}"
    })

    // Every tile has the paper's gray, but for the dark one, so that the check is straight.
    tiles = symbols.map(symbol => {
      Statistics { ..statistics_for(symbol), mean: if symbol == 'd' { 20.0 } else { 225.0 } }
    })

    layout = lines.join("\n")
    expect judge_fields(MeasuredCheck { grid, tiles }, layout)
      == plain_findings(grid, symbols, layouts.parse(layout).fields)
  }
}

// Where a pixel of a turned sample is on its paper, in percent.
fn on_sample(scan: Scan, sample: Sample, x: F64, y: F64) -> (F64, F64) {
  (sine, cosine) = (sample.turn.to_radians().sin(), sample.turn.to_radians().cos())
  (right, below) = (x - F64(scan.width) / 2.0, y - F64(scan.height) / 2.0)
  (width, height) = (6.0 * F64(sample.dpi), 2.75 * F64(sample.dpi))
  (
    50.0 + 100.0 * (right * cosine - below * sine) / width,
    50.0 + 100.0 * (right * sine + below * cosine) / height,
  )
}

// Draws a sample, with this gray wherever `is_painted` says, by percentages of the paper.
fn painted(sample: Sample, gray: u8, is_painted: fn(F64, F64) -> Bool) -> Scan {
  var scan = sample.draw()
  for at in 0..scan.pixels.size {
    (x, y) = on_sample(scan, sample, F64(at % scan.width) + 0.5, F64(at / scan.width) + 0.5)
    if is_painted(x, y) { scan.pixels[at] = gray }
  }

  scan
}

test "a turned sample's fields pass, unless it's upside down too" {
  turn = each(0.4, -3.0, 11.0, -20.0)
  expect field_flaws(Sample { turn }.draw()) == []
  expect field_flaws(Sample { turn: turn - 180.0.copysign(turn) }.draw()) == [:upside_down]
}

test "a missing signature is found at any turn, though its line is still there" {
  sample = Sample { turn: each(0.0, 0.4, -3.0, 11.0, -20.0) }
  scan = painted(sample, 225, (x, y) => 60.0 < x < 90.0 and 73.0 < y < 79.0)
  expect field_flaws(scan) == [:blank("signature")]
}

test "an amount that's blacked out is found at any turn" {
  sample = Sample { turn: each(0.0, -0.4, 3.0, -11.0, 20.0) }
  scan = painted(sample, 10, (x, y) => 78.0 < x < 96.0 and 34.0 < y < 45.0)
  expect field_flaws(scan) == [:obscured("amount")]
}

// How many pixels out the fields could be, at the worst of a sample's corners.
fn misplacement(scan: Scan, sample: Sample) -> F64 {
  paper = judge_check(statistics.measure(scan), verdicts.defaults).field_outline()
  var worst = 0.0
  for corner in Corner.all {
    point = paper.point(corner, 0.0, 0.0)
    (found, (x, y)) = (paper.percentages(point), on_sample(scan, sample, point.x, point.y))
    worst = max(worst, max(6.0 * (found.x - x).abs(), 2.75 * (found.y - y).abs()))
  }

  worst * F64(sample.dpi) / 100.0
}

test "fields are within 2 pixels from one degree up, even in a dim or torn check" {
  turn = each(1.0, -2.5, 7.0, -13.0, 20.0)
  sample = each(Sample { turn, paper: 150 }, Sample { turn, tear: [:top_left, :bottom_left] })
  expect misplacement(sample.draw(), sample) <= 2.0
}

test "fields are within 16 pixels at a slighter turn, or with a light line along an edge" {
  sample = Sample { turn: each(0.2, -0.5, 0.9, -7.0), paper: each(u8(150), 255), dpi: 207 }
  var scan = sample.draw()
  expect misplacement(scan, sample) <= 16.0
  scan.pixels[..8 * scan.width].fill(255)
  expect misplacement(scan, sample) <= 16.0
}

test "a slanted border that's printed on a straight check doesn't turn its fields" {
  grid = Grid { width: 320, height: 160 }
  var symbols = List.filled_by(grid.tile_count(), index => {
    (row, column) = (index / 20, index % 20)
    is_border = row < 3 - column / 7 or row >= 9 - column / 7 or column is 0 | 19
    if is_border { u8('x') } else { '.' }
  })

  symbols[4 * 20 + 15] = 'd'
  tiles = symbols.map(symbol => {
    Statistics {
      ..statistics_for(symbol),
      mean: match symbol {
        'd' => 20.0
        'x' => 150.0
        else => 225.0
      },
    }
  })

  layout = "memo 0 0 30 100 100\namount 30 0 100 100 0"
  expect judge_fields(MeasuredCheck { grid, tiles }, layout)
    == plain_findings(grid, symbols, layouts.parse(layout).fields)
}

test "a scan that's too small to show its turn still has its fields judged" {
  grid = Grid { width: 48, height: 48 }
  means = [20.0, 130.0, 130.0, 170.0, 250.0, 170.0, 130.0, 170.0, 130.0]
  tiles = means.map(mean => Statistics { mean, spread: 30.0, direction: 10.0 })
  expect judge_fields(MeasuredCheck { grid, tiles }, "memo 34 34 66 66 1")
    == [finding_at(:blank("memo"), [(1, 1)])]
}

test "an upside-down check is held back, and a review uses the stored layout" with scenarios {
  set_time_limit(120s)
  with_tool(() => {
    expect run_command("sample good.scan") == CommandResult {}
    expect run_command("sample flipped.scan --turn 180") == CommandResult {}
    expect run_command("sample turned.scan --turn 15") == CommandResult {}
    write_file("personal.layout", personal_layout)
    lines = """
      thresholds: dark 110, backdrop 60, flat 10, skew 20, ink 15
      fields: amount, signature, code-line
      good.scan: usable
      flipped.scan: unusable
        upside down (317 tiles)
          rows 2-4: columns 21-67
          rows 6-9: columns 3-33
          rows 19-22: columns 3-15
      turned.scan: usable
      2 usable, 1 unusable, 0 rejected

      """
    brief = lines.split('\n').filter(line => not line.starts_with("    ")).join("\n")
    options = "--layout personal.layout --skew 20 --save monday.stats --brief"
    expect run_command("scan good.scan flipped.scan turned.scan {options}")
      == CommandResult { exit_code: 1, stdout: brief }

    write_file("personal.layout", "memo 10 72 44 82 50\n")
    expect run_command("review monday.stats") == CommandResult { exit_code: 1, stdout: lines }
  })
}

test "blank and obscured fields are reported, and a review can try another layout" with scenarios {
  with_tool(() => {
    write_file("small.scan", small_scan())
    write_file("dark.scan", scan_from(["#"]).encode())
    write_file(
      "small.layout",
      "payee 8 30 72 50 50\r\n\r\namount\t72 20 100 40 0\r\nsignature 10 60 70 80 1\r\n"
        + "memo 0 80 100 100 0\r\ntiny 0 0 5 5 0\r\n",
    )
    scanned = """
      {default_heading}, ink 15
      fields: payee, amount, signature, memo, tiny
      small.scan: unusable
        amount is obscured (1 tile)
          row 1: column 4
        signature is blank (3 tiles)
          row 3: columns 1-3
        tiny is blank (0 tiles)
      dark.scan: unusable
        too dark (1 tile)
          row 0: column 0
      0 usable, 2 unusable, 0 rejected

      """
    expect run_command("scan small.scan dark.scan --layout small.layout --save small.stats")
      == CommandResult { exit_code: 1, stdout: scanned }

    write_file("payee.layout", "payee 8 30 72 50 50\n")
    reviewed = """
      {default_heading}, ink 20.296875
      fields: payee
      small.scan: unusable
        payee is blank (4 tiles)
          row 1: columns 0-3
      dark.scan: unusable
        too dark (1 tile)
          row 0: column 0
      0 usable, 2 unusable, 0 rejected

      """
    expect run_command("review small.stats --layout payee.layout --ink 20.3")
      == CommandResult { exit_code: 1, stdout: reviewed }
  })
}

test "the fields' findings follow the others, and --skew has no say in them" with scenarios {
  with_tool(() => {
    sample = Sample { turn: 6.0, streak: [150], tear: [:top_left], dpi: 100 }
    write_file("a", sample.draw().encode())
    write_file("layout", "corner 0 0 10 20 0\nmargin 40 4 60 16 100")
    skew = each("0.125", "5", "44")
    without = run_command("scan a --skew {skew} --brief").stdout.lines()
    expect without.any(line => line.starts_with("  torn"))
    with_layout =
      run_command("scan a --skew {skew} --brief --layout layout --ink 40").stdout.lines()
    expect with_layout[2..with_layout.size - 1]
      == without[1..without.size - 1]
        + ["  corner is obscured (6 tiles)", "  margin is blank (16 tiles)"]
  })
}
