import ./layouts
import ./samples { Sample }
import ./scans { Scan }
import ./statistics { MeasuredCheck, Statistics }
import ./verdicts

const personal = "amount 78 33 96 45 10\nsignature 55 71 96 82 5\ncode-line 9 86 72 95 20"

// `.` is paper, `x` is writing and `-` is a printed line. `d` is dark and flat, and `X` is writing
// that's dark.
table statistics_for(symbol: u8) -> Statistics {
  'x'  => Statistics { mean: 190.0, spread: 60.0, direction: none }
  '-'  => Statistics { mean: 200.0, spread: 60.0, direction: 0.0 }
  'd'  => Statistics { mean: 90.0, spread: 3.0, direction: none }
  'X'  => Statistics { mean: 90.0, spread: 60.0, direction: none }
  else => Statistics { mean: 225.0, spread: 3.0, direction: none }
}

fn judge_fields(check: MeasuredCheck, layout: Str) -> List<Finding> {
  thresholds = verdicts.defaults
  JudgedCheck {
    grid: check.grid,
    thresholds,
    verdicts: verdicts.judge_all(check, thresholds),
  }.field_findings(layouts.parse(layout), verdicts.find_writing(check, verdicts.default_ink))
}

// The picture has a character for each tile.
fn judge_picture(picture: [Str], layout: Str) -> List<Finding> {
  grid = Grid { width: 16 * picture[0].size, height: 16 * picture.size }
  tiles = picture.join("").bytes.map(symbol => statistics_for(symbol))
  judge_fields(MeasuredCheck { grid, tiles }, layout)
}

fn field_flaws(scan: Scan) -> List<Flaw> {
  judge_fields(statistics.measure(scan), personal).map(finding => finding.flaw)
}

fn finding_at(flaw: Flaw, places: [(Int, Int)]) -> Finding {
  Finding { flaw, tiles: places.map(((row, column)) => Place { row, column }) }
}

test "a field is blank if under its share of tiles have writing, and all of them are listed" {
  expect judge_picture(["x.", "-."], "memo 0 0 100 100 25") == []
  expect judge_picture(["x.", "-."], "memo 0 0 100 100 26")
    == [finding_at(:blank("memo"), [(0, 0), (0, 1), (1, 0), (1, 1)])]
  expect judge_picture([".."], "memo 0 0 100 100 0") == []
  expect judge_picture(["xX."], "memo 0 0 66 100 100") == []
}

test "a field with no tile is blank, even if it needs no writing" {
  expect judge_picture(["xx"], "memo 26 0 75 100 0") == [finding_at(:blank("memo"), [])]
}

test "a field is obscured by a tile that's dark and flat, and only those are listed" {
  expect judge_picture(["dX.", "..d", "xxx"], "memo 0 0 100 100 {each(0, 100)}")
    == [finding_at(:obscured("memo"), [(0, 0), (1, 2)])]
  expect judge_picture(["dx."], "memo 33 0 100 100 50") == []
}

test "a field's left and top sides are inside it, and the other two aren't" {
  expect judge_picture(["..", ".."], "memo 25 25 75 75 1") == [finding_at(:blank("memo"), [(0, 0)])]
  expect judge_picture(["..", ".."], "memo 26 26 76 76 1") == [finding_at(:blank("memo"), [(1, 1)])]
}

test "fields are reported in the layout's order, and may share tiles" {
  expect judge_picture([".d."], "z 0 0 33 100 1\nok 66 0 100 100 0\nb 0 0 66 100 1\na 0 0 33 100 1")
    == [
      finding_at(:blank("z"), [(0, 0)]),
      finding_at(:obscured("b"), [(0, 1)]),
      finding_at(:blank("a"), [(0, 0)]),
    ]
}

test "fields aren't judged in a check that's too dark" {
  expect judge_picture(["d."], "covered 0 0 50 100 0\nempty 50 0 100 100 1") == []
}

test "a sample's fields pass, but not once it's washed out" {
  scan = Sample {}.draw()
  expect field_flaws(scan) == []
  washed_out = Scan { ..scan, pixels: scan.pixels.map(gray => 220 + gray / 8) }
  expect field_flaws(washed_out) == [:blank("amount"), :blank("signature"), :blank("code-line")]
}
