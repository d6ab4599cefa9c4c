import math { pi, tau }
import random
import server/scenarios { CommandResult, run_command, write_file }
import ./drawing { draw }
import ./main { default_heading, with_tool }
import ./samples { Sample }
import ./scans { Scan }

test "a check is skewed when most of its edges are turned one way" {
  expect check_from(["....", "//-.", "...."]).findings() == [
    Finding {
      flaw: :skewed(:counterclockwise),
      tiles: [Place { row: 1, column: 0 }, Place { row: 1, column: 1 }],
    },
  ]
  expect check_from(["....", "ccx.", "...."]).flaws() == [:skewed(:clockwise)]
}

test "a tie, edges that disagree and a single stroke aren't skew" {
  expect check_from([each("//-|", "//cc", "/..."), "....", "...."]).flaws() == []
}

test "one more turned edge than square ones is skew" {
  expect check_from(["////.", "|--|.", "....."]).flaws() == []
  expect check_from(["/////", "|--|.", "....."]).flaws() == [:skewed(:counterclockwise)]
}

test "turned edges have to reach halfway along the longer side" {
  expect check_from(["///..."]).flaws() == [:skewed(:counterclockwise)]
  expect check_from(["///...."]).flaws() == []
  expect check_from(["c", "c", ".", "."]).flaws() == [:skewed(:clockwise)]
  expect check_from(["c", "c", ".", ".", "."]).flaws() == []
}

test "the threshold for skew has no say in streaks or tears" {
  expect check_from(["~~..", "....", "...."]).flaws() == [:skewed(:counterclockwise)]
  expect check_from(["....", "~~~~", "...."]).flaws() == [:streaked(:across)]
  expect check_from(["....", "====", "...."]).flaws() == []
  expect check_from(["#~~.", "....", "...."]).flaws()
    == [:skewed(:counterclockwise), :torn(:top_left)]
  expect check_from(["#==.", "....", "...."]).flaws() == [:torn(:top_left)]
}

test "a streak doesn't outvote the skew" {
  expect check_from(["....", "----", "//..", "...."]).flaws()
    == [:streaked(:across), :skewed(:counterclockwise)]
}

test "a sample is skewed once it's turned past two degrees" {
  expect flaws_of(Sample { turn: 1.7, dpi: 100 }) == []
  expect flaws_of(Sample { turn: 2.3, dpi: 100 }) == [:skewed(:counterclockwise)]
  expect flaws_of(Sample { turn: -8.0, dpi: 100 }) == [:skewed(:clockwise)]
}

test "five tiles in line are a ruled line, and outvote any number of other edges" {
  strokes = "////......"
  expect check_from(["-x-x-x-x-.", strokes, strokes]).flaws() == []
  expect check_from(["-x-x-x-xx.", strokes, strokes]).flaws() == [:skewed(:counterclockwise)]
}

test "a turned line that's mostly written over counts if it spans half of the check" {
  (blank, upright) = (".".repeat(20), "|".repeat(20))
  expect check_from(["///xxxxx//..........", blank, upright]).flaws()
    == [:skewed(:counterclockwise)]
  expect check_from(["///xxxx//...........", blank, upright]).flaws() == []
}

// A ruled line, with the heights of the letters that are written on it from its left end.
data Written { left: F64, right: F64, base: F64, heights: List<F64> }

// Draws ruled lines and joined-up loops that lean this many degrees to the right. The paper is
// turned about its middle, and fills the scan. Lengths are at 300 dots to the inch, before `scale`.
fn draw_writing(
  width: Int,
  height: Int,
  lines: [Written],
  lean: F64,
  turn: F64 = 0.0,
  scale: F64 = 1.0,
) -> Scan {
  var strokes = List<(Point, F64)>()
  for line in lines {
    for step in 0..(2.0 * (line.right - line.left)).to_int_clamped() {
      strokes.push((Point { x: line.left + F64(step) / 2.0, y: line.base }, 1.5))
    }

    for step in 0..200 * line.heights.size {
      t = F64(step) / 200.0
      up = line.heights[step / 200] * (pi * t).sin().powi(2)
      x = line.left + 30.0 * t + 7.0 * (tau * t).sin() + lean.to_radians().tan() * up
      if up > 0.0 { strokes.push((Point { x, y: line.base - 1.0 - up }, 2.0)) }
    }
  }

  var scan = draw(width, height, (_, _) => 126)
  (rotation, middle) = (Rotation(turn), Point { x: F64(width) / 2.0, y: F64(height) / 2.0 })
  for (point, radius) in strokes {
    at = rotation.apply(Point { x: scale * point.x - middle.x, y: scale * point.y - middle.y })
    dot(edit scan, Point { x: middle.x + at.x, y: middle.y + at.y }, scale * radius)
  }

  scan
}

// Inks a dot with a soft edge.
fn dot(edit scan: Scan, at: Point, radius: F64) {
  (left, top) = ((at.x - 3.0).to_int_clamped(), (at.y - 3.0).to_int_clamped())
  for y in max(top, 0)..min(top + 7, scan.height) {
    for x in max(left, 0)..min(left + 7, scan.width) {
      ink = (radius + 0.5 - (F64(x) + 0.5 - at.x).hypot(F64(y) + 0.5 - at.y)).clamp(0.0, 1.0)
      edit gray = scan.pixels[y * scan.width + x]
      gray = min(gray, u8((126.0 - 91.0 * ink).to_int_clamped(0, 255)))
    }
  }
}

// Two lines that are full of writing, and one that's just begun.
fn three_lines() -> List<Written> {
  [(89.0, 16), (169.0, 16), (249.0, 4)].map(((base, letters)) => {
    heights = List.filled_by(letters, at => [30.0, 62.0, 30.0, 30.0, 62.0, 30.0, 62.0][at % 7])
    Written { left: 60.0, right: 560.0, base, heights }
  })
}

test "writing that leans 25 degrees doesn't make a straight check skewed" {
  expect flaws_in(draw_writing(624, 288, three_lines(), lean: 25.0)) == []
}

test "writing that leans against a cropped check's turn neither hides nor reverses it" {
  scan = draw_writing(624, 288, three_lines(), lean: each(5.0, 25.0), turn: 3.0)
  expect flaws_in(scan) == [:skewed(:counterclockwise)]
}

type Lean = Int where -30 <= it <= 30

test "writing at any lean and of any size leaves the skew to the ruled lines" (
  lean: Lean,
  is_fine: Bool,
  seed: u32,
) {
  var rng = random.new(seed)
  scale = if is_fine { 1.0 } else { 2.0 / 3.0 }
  lines = List.filled_by(4, number => {
    heights = List.filled_by(rng.between(10, 20), _ => {
      [0.0, 30.0, 30.0, 30.0, 30.0, 72.0, 72.0][rng.below(7)] * (0.8 + 0.4 * rng.float())
    })

    base = 130.0 + 100.0 * F64(number) + 16.0 * rng.float()
    Written { left: 60.0, right: 840.0, base, heights }
  })

  (width, height) = if is_fine { (900, 510) } else { (600, 340) }
  for turn in [0.0, 1.0, -1.0, 3.0, -3.0, F64(rng.between(4, 20)), -F64(rng.between(4, 20))] {
    way: TurnDirection = if turn > 0.0 { :counterclockwise } else { :clockwise }
    expected: List<Flaw> = if turn.abs() < 2.0 { [] } else { [:skewed(way)] }
    expect (turn, flaws_in(draw_writing(width, height, lines, F64(lean), turn, scale)))
      == (turn, expected)
  }
}

test "a check that's on its side is judged by its ruled lines too" {
  (turn, expected) = each((0.0, List<Flaw>()), (3.0, [:skewed(:counterclockwise)]))
  level = draw_writing(624, 288, three_lines(), lean: 25.0, turn)
  sideways = draw(288, 624, (x, y) => level.pixels[x * 624 + 623 - y])
  expect flaws_in(sideways) == expected
}

// Three short strokes that rise by 3.5 degrees, and perhaps a long, level line above them.
fn stroked_scan(is_ruled: Bool) -> List<u8> {
  draw(320, 96, (x, y) => {
    if is_ruled and 16 <= x < 288 and 23 <= y < 25 { return 35 }
    if not (96 <= x < 208 and 32 <= y < 80) { return 126 }
    distance = (F64(y % 16) - 7.5 + (F64(x) - 151.5) * 3.5.to_radians().tan()).abs()
    (126.0 - 91.0 * (1.5 - distance).clamp(0.0, 1.0)).round().to_int_clamped()
  }).encode()
}

test "a long ruled line outvotes three short ones" with scenarios {
  with_tool(() => {
    write_file("ruled.scan", stroked_scan(is_ruled: true))
    write_file("strokes.scan", stroked_scan(is_ruled: false))
    stdout = """
      {default_heading}
      ruled.scan: usable
      strokes.scan: unusable
        skewed counterclockwise (21 tiles)
          rows 2-4: columns 6-12
      1 usable, 1 unusable, 0 rejected

      """
    expect run_command("scan ruled.scan strokes.scan") == CommandResult { exit_code: 1, stdout }
  })
}
