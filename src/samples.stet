// Draws a made-up check as a scanner would see it, for trying the tool and for tests. Lengths on
// the paper are in 200ths of an inch.

import cli
import random
import ./scans { Scan }
import ./tiling { Corner }

pub data Sample {
  paper: u8 = 225,          // the paper's gray level, from 0 to 255
  turn: Degrees = 0.0,      // turn the check this many degrees counterclockwise
  streak: List<u16> = [],   // draw a streak along this line of pixels
  tear: List<Corner> = [],  // tear off this corner
  dpi: Resolution = 200,    // dots to the inch
}

pub Sample is cli.Cli {
  turn as "--turn DEGREES", streak as "--streak Y", tear as "--tear CORNER"
}

type Degrees = F64 where -180.0 <= it <= 180.0

// At the most, the check's diagonal still fits in a scan.
type Resolution = Int where 1 <= it <= 9900

const paper_width = 1200.0
const paper_height = 550.0
const tear_length = 150.0
const backdrop_gray = 15.0
const ink_gray = 30.0

// Each is (left, right, y).
const rules = [
  (800.0, 1000.0, 130.0),
  (170.0, 900.0, 240.0),
  (60.0, 1020.0, 320.0),
  (120.0, 520.0, 440.0),
  (680.0, 1140.0, 440.0),
]

const text_lines = [
  (90.0, 330.0, 70.0),
  (90.0, 390.0, 98.0),
  (1040.0, 1100.0, 70.0),
  (60.0, 160.0, 230.0),
  (200.0, 600.0, 222.0),
  (950.0, 1100.0, 222.0),
  (80.0, 760.0, 302.0),
  (760.0, 1040.0, 420.0),
  (130.0, 850.0, 495.0),
]

// The scan is cropped to the paper, so a turned check shows the backdrop at its corners.
pub fn Sample.draw(self) -> Scan {
  scale = F64(@dpi) / 200.0
  (sine, cosine) = (@turn.to_radians().sin(), @turn.to_radians().cos())
  width = to_pixels(scale * (paper_width * cosine.abs() + paper_height * sine.abs()))
  height = to_pixels(scale * (paper_width * sine.abs() + paper_height * cosine.abs()))
  var pixels = List<u8>(), noise = random.new(1)
  for y in 0..height {
    brightness = if @streak.has(u16(y)) { 0.4 } else { 1.0 }
    down = (F64(y) + 0.5 - F64(height) / 2.0) / scale
    for x in 0..width {
      across = (F64(x) + 0.5 - F64(width) / 2.0) / scale
      gray = @gray_at(
        across * cosine - down * sine + paper_width / 2.0,
        across * sine + down * cosine + paper_height / 2.0,
        scale,
      )
      pixels.push(u8((gray * brightness + 12.0 * noise.float() - 6.0).to_int_clamped(0, 255)))
    }
  }

  Scan { width, height, pixels }
}

fn to_pixels(length: F64) -> Int { length.round().to_int() else panic("the length is finite") }

fn Sample.gray_at(self, x: F64, y: F64, scale: F64) -> F64 {
  printed = blend(F64(@paper), min(ink_gray, F64(@paper)), depth_in_ink(x, y) * scale)
  blend(backdrop_gray, printed, @depth_in_paper(x, y) * scale)
}

// Softens a shape's edge over one pixel. A depth is how far inside it a point is.
fn blend(outside: F64, inside: F64, depth: F64) -> F64 {
  outside + (inside - outside) * (depth + 0.5).clamp(0.0, 1.0)
}

fn Sample.depth_in_paper(self, x: F64, y: F64) -> F64 {
  var depth = min(min(x, paper_width - x), min(y, paper_height - y))
  for corner in @tear {
    across = if corner.is_left { x } else { paper_width - x }
    down = if corner.is_top { y } else { paper_height - y }
    ragged = 4.0 * ((across - down) / 9.0).sin()
    depth = min(depth, (across + down - tear_length) * 0.7 + ragged)
  }

  depth
}

fn depth_in_ink(x: F64, y: F64) -> F64 {
  var depth = F64.min_value()
  for (left, right, middle) in rules {
    if left <= x < right { depth = max(depth, 1.2 - (y - middle).abs()) }
  }

  for (left, right, middle) in text_lines {
    if left <= x < right and (y - middle).abs() < 10.0 {
      depth = max(depth, depth_in_text(x - left, y - middle))
    }
  }

  depth
}

// The text is nonsense, made of the letters o, l and x.
fn depth_in_text(x: F64, y: F64) -> F64 {
  position = (x / 14.0).floor()
  across = x - 14.0 * position - 7.0
  distance = match to_pixels(position * position * 0.37) % 7 {
    0 | 3 | 5 => (across.hypot(0.7 * y) - 4.5).abs()
    1 | 6 => max(across.abs(), y.abs() - 7.0)
    2 => max((across.abs() - 0.6 * y.abs()).abs(), y.abs() - 7.0)
    else => F64.max_value()
  }

  1.2 - distance
}
