import random
import server/scenarios { CommandResult, run_command, write_file }
import ./drawing { draw, draw_along }
import ./main { with_tool }
import ./samples { Sample }
import ./scans { Scan }

fn JudgedCheck.streaked_across(self) -> List<Place> { @streak_tiles(:across, @bands()) }

// The signs of a streak, tile by tile.

test "a streak runs from side to side, either way" {
  expect check_from(["...", "---", "..."]).findings() == [
    Finding {
      flaw: :streaked(:across),
      tiles: List.filled_by(3, column => Place { row: 1, column }),
    },
  ]
  expect check_from([".|..", ".x..", ".|.."]).flaws() == [:streaked(:down)]
  expect check_from(["....", "####", "...."]).flaws() == [:streaked(:across)]
}

test "print and the paper's own edge aren't streaks" {
  expect check_from([".....", "----.", "....."]).flaws() == []
  expect check_from([".....", "xxxx-", "....."]).flaws() == []
  expect check_from(["-----", ".....", "-----"]).flaws() == []
  expect check_from(["#######", "-------", ".......", "......."]).streaked_across() == []
}

test "half of a streak's line has to be on paper" {
  expect check_from(["###...", "###---", "###..."]).streaked_across().size == 6
  expect check_from(["####...", "####---", "####..."]).streaked_across() == []
}

test "a quarter of a streak's tiles have to run along it" {
  expect check_from(["....", "x|/-", "...."]).flaws() == [:streaked(:across)]
  expect check_from([".....", "x||x-", "....."]).flaws() == []
}

test "a streak is sought from the second tile of paper on each side" {
  expect check_from(["###", "...", "---", "...", "###"]).streaked_across().size == 3
  expect check_from(["###", "---", "...", "---", "###"]).streaked_across() == []
}

test "blank paper clears a line even if it's dark, but not at the paper's edge" {
  expect check_from([".....", "----d", "....."]).flaws() == []
  expect check_from(["....#", "----.", "....."]).streaked_across().size == 5
}

test "a change of gray between two lines of tiles has both of them behind it" {
  tiles = List.filled_by(4, at => Place { row: 2 + at / 2, column: at % 2 })
  expect check_from(["..", "..", "..", "dd", "dd", ".."]).streaked_across() == tiles
}

test "a change of gray runs from side to side, and shows in a quarter of the tiles" {
  expect check_from(["....", "....", "ddd.", "...."]).flaws() == []
  expect check_from(["....", "....", "dxxx", "...."]).flaws() == [:streaked(:across)]
  expect check_from([".....", ".....", "dxxxx", "....."]).flaws() == []
}

test "half of a change of gray has to be on paper, and clear of its outermost tiles" {
  expect check_from(["##..", "##..", "##dd", "##.."]).streaked_across().size == 8
  expect check_from(["###..", "###..", "###dd", "###.."]).streaked_across() == []
  expect check_from(["dd", "..", "..", "..", "dd"]).flaws() == []
}

test "a change of gray counts between tiles just when it would in the middle of one" {
  start = each(32, 40)
  (gray, is_found) = each((205, true), (206, false))
  scan =
    draw_along(:across, 96, 16, (line, _) => if start <= line < start + 16 { gray } else { 225 })
  expect flaws_in(scan).has(:streaked(:across)) == is_found
}

test "a change of gray across a line of tiles has that line behind it" {
  tiles = List.filled_by(2, column => Place { row: 2, column })
  expect check_from(["..", "..", "xx", "dd", "dd"]).streaked_across() == tiles
}

test "a change across a line shows wherever both sides are flat, and in a quarter of it" {
  expect check_from(["....", "....", "xxxx", "dxxx", "dxxx"]).flaws() == [:streaked(:across)]
  expect check_from(["....", "....", "xxxx", "ddd.", "...."]).flaws() == []
  expect check_from([".....", ".....", "xxxxx", "dxxxx", "dxxxx"]).flaws() == []
}

test "a change across a line has to be clear of the paper's outermost tiles" {
  expect check_from(["dd", "xx", "..", "..", "xx", "dd"]).flaws() == []
}

// Streaks that are drawn in pixels.

test "a sample's streak is found on blank paper, through print and between two tiles" {
  expect flaws_of(Sample { streak: [each(u16(90), 247, 191)], dpi: 100 }) == [:streaked(:across)]
}

test "a wide streak is found when both of its sides fall between tiles" {
  streak = List.filled_by(16, line => u16(80 + line))
  expect flaws_of(Sample { streak, dpi: 100 }) == [:streaked(:across)]
}

test "a streak is found wherever it lies, however wide it is, and whether it's dark or light" {
  axis = each(Axis.all)
  (paper, streak) = each((225, 0), (225, 90), (225, 180), (150, 195))
  for first in 16..=32 {
    for thickness in 1..=33 {
      scan = draw_along(axis, 144, 20, (line, _) => {
        if first <= line < first + thickness { streak } else { paper }
      })

      expect (first, thickness, flaws_in(scan)) == (first, thickness, [:streaked(axis)])
    }
  }
}

test "a white streak 4 mm thick through the amount is found, whatever the paper's gray" {
  var scan = Sample { paper: each(u8(215), 216, 217) }.draw()
  scan.pixels[287 * scan.width..319 * scan.width].fill(255)
  expect flaws_in(scan) == [:streaked(:across)]
}

// Adds Gaussian noise of this many levels.
fn with_grain(take scan: Scan, levels: F64, seed: u32) -> Scan {
  var grainy = scan, rng = random.new(seed)
  for edit gray in grainy.pixels {
    gray = u8((F64(gray) + levels * rng.normal()).round().to_int_clamped(0, 255))
  }

  grainy
}

type WideThickness = Int where 32 <= it <= 64
type Strength = Int where 25 <= it <= 60
type Grain = Int where 0 <= it <= 6

test "a wide streak is found at any strength and in any grain, wherever it falls" (
  axis: Axis,
  thickness: WideThickness,
  strength: Strength,
  is_light: Bool,
  grain: Grain,
  seed: u32,
) {
  streak = if is_light { 190 + strength } else { 190 - strength }
  for first in 0..48 {
    scan = draw_along(axis, 160, 128, (line, _) => if first <= line < first + thickness {
      streak
    } else {
      190
    })

    expect (first, flaws_in(with_grain(scan, F64(grain), seed))) == (first, [:streaked(axis)])
  }
}

test "gradual shading is no streak, even where it crosses a printed line" {
  (axis, per_tile, grain) = (each(Axis.all), each(3, 10, 14, 17), each(0.0, 6.0))
  (tiles, is_rising) = (each(3, 6), each(false, true))
  for start in 16..96 by 3 {
    scan = draw_along(axis, 224, 128, (line, step) => {
      shade = per_tile * (line - start).clamp(0, 16 * tiles) / 16
      if 87 <= line < 89 and 24 <= step < 104 {
        30
      } else if is_rising {
        130 + shade
      } else {
        235 - shade
      }
    })

    expect (start, flaws_in(with_grain(scan, grain, 1))) == (start, [])
  }
}

// The paper's own edges, and partial tiles.

test "a soft edge isn't a streak when the last tile is one pixel thick" {
  grays = List.filled(63, 225) + [180, 75]
  expect flaws_in(draw_along(:across, 65, 32, (line, _) => grays[line])) == []
}

// The gray at this depth in a scan, whose paper begins after a margin and fades in over some
// pixels.
fn soft_edge(depth: Int, margin: Int, fade: Int, paper: Int) -> Int {
  15 + (paper - 15) * (depth - margin + 1).clamp(0, fade + 1) / (fade + 1)
}

test "the paper's edge is never a streak, whatever the scan's size, margin and sharpness" {
  (axis, paper, fade) = (each(Axis.all), each(150, 225, 255), each(0..=4))
  for lines in 113..=128 {
    for margin in 0..=17 {
      scan = draw_along(axis, lines, 16, (line, _) => {
        soft_edge(min(line, lines - 1 - line), margin, fade, paper)
      })

      expect (lines, margin, flaws_in(scan).has(:streaked(axis))) == (lines, margin, false)
    }
  }
}

test "a darker partial tile is the outermost one if it has a whole tile's share of paper" {
  (gray, is_searched) = each((120, true), (119, false))
  scan = draw_along(:across, 72, 32, (line, _) => if line == 56 {
    90
  } else if line < 64 {
    225
  } else {
    gray
  })

  expect flaws_in(scan).has(:streaked(:across)) == is_searched
}

test "a streak is found in the last whole tile, beside a sliver of sharp paper" {
  (axis, lines) = (each(Axis.all), each(65..=80))
  scan = draw_along(axis, lines, 32, (line, _) => if line == 56 { 90 } else { 225 })
  expect flaws_in(scan) == [:streaked(axis)]
}

test "a streak is found however long the scan is that way, and however dim its last pixels are" {
  (axis, length, fade) = (each(Axis.all), each(129..=144), each(1..=3))

  // A thin streak, a wide one whose sides fall between tiles, and one whose sides fall inside them.
  (first, thickness, percent) = each((40, 1, 70), (48, 32, 85), (43, 32, 85))
  for last_gray in [65, 90, 120, 200] {
    scan = draw_along(axis, 128, length, (line, step) => {
      gray = last_gray + (225 - last_gray) * min(length - 1 - step, fade) / fade
      if first <= line < first + thickness { gray * percent / 100 } else { gray }
    })

    // Grain leaves a wide streak to be found by its change of gray alone.
    grainy = with_grain(scan, if thickness > 1 { 6.0 } else { 0.0 }, 1)
    expect (last_gray, flaws_in(grainy)) == (last_gray, [:streaked(axis)])
  }
}

test "a sliver of blank paper still clears a printed line that stops short of it" {
  (axis, length) = (each(Axis.all), each(129..=144))
  scan =
    draw_along(axis, 128, length, (line, step) => if line == 40 and step < 128 { 30 } else { 225 })
  expect flaws_in(scan) == []
}

// Through the command.

test "the threshold for flat decides whether a change of gray is a streak" with scenarios {
  with_tool(() => {
    pixels = List.filled_by(32 * 80, at => if 32 <= at / 32 < 48 { u8(208) } else { 220 })
    write_file("a", Scan { width: 32, height: 80, pixels }.encode())
    expect run_command("scan a --save batch").exit_code == 0
    stdout = """
      thresholds: dark 110, backdrop 60, flat 6, skew 2
      a: unusable
        streaked across (6 tiles)
          rows 1-3: columns 0-1
      0 usable, 1 unusable, 0 rejected

      """
    expect run_command("scan a --flat 6") == CommandResult { exit_code: 1, stdout }
    expect run_command("review batch --flat 6") == CommandResult { exit_code: 1, stdout }
  })
}

test "the threshold for the backdrop decides whether a sliver is paper" with scenarios {
  with_tool(() => {
    grays = List.filled(56, u8(120)) + [35] + List.filled(7, u8(120)) + List.filled(8, u8(100))
    pixels = List.filled_by(32 * 72, at => grays[at / 32])
    write_file("sliver.scan", Scan { width: 32, height: 72, pixels }.encode())
    stdout = """
      thresholds: dark 110, backdrop 50, flat 10, skew 2
      sliver.scan: unusable
        streaked across (2 tiles)
          row 3: columns 0-1
      0 usable, 1 unusable, 0 rejected

      """
    streaked = CommandResult { exit_code: 1, stdout }
    expect run_command("scan sliver.scan --backdrop 50 --save batch") == streaked
    expect run_command("review batch") == streaked
    expect run_command("review batch --backdrop 50.1").exit_code == 0
  })
}

// The paper gets darker across a column of tiles whose pattern has no direction. A notch in the
// left side, from the second row of tiles down to this line, keeps that part from being searched.
fn notched_scan(notch_end: Int) -> List<u8> {
  draw(112, 112, (x, y) => {
    is_darker = x >= 64 or (x >= 48 and (x / 2 + y / 2) % 2 == 1)
    if x < 32 and 16 <= y < notch_end { 35 } else if is_darker { 100 } else { 126 }
  }).encode()
}

test "a streak has to be half on the paper, and a dim last column doesn't clear it" with scenarios {
  with_tool(() => {
    write_file("side.scan", notched_scan(64))
    write_file("notched.scan", notched_scan(80))
    dim = draw(65, 80, (x, y) => if x == 64 { 70 } else if 32 <= y < 48 { 100 } else { 126 })
    write_file("dim.scan", dim.encode())
    write_file("tiny.scan", draw(17, 18, (_, y) => if y < 4 { 40 } else { 126 }).encode())
    stdout = """
      thresholds: dark 90, backdrop 60, flat 10, skew 2
      side.scan: unusable
        streaked down (7 tiles)
          rows 0-6: column 3
      notched.scan: usable
      dim.scan: unusable
        streaked across (15 tiles)
          rows 1-3: columns 0-4
      tiny.scan: usable
      2 usable, 2 unusable, 0 rejected

      """
    expect run_command("scan side.scan notched.scan dim.scan tiny.scan --dark 90 --save day.stats")
      == CommandResult { exit_code: 1, stdout }

    tiles = """
      row,column,mean,spread,direction
      0,0,104.5,37.21875,0
      0,1,104.5,37.21875,0
      1,0,126,0,
      1,1,126,0,

      """
    expect run_command("tiles day.stats tiny.scan") == CommandResult { stdout: tiles }
  })
}
