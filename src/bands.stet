// Finds black bands along the scan's sides, which are reported as streaks.

part of findings

// Backdrop that's this many pixels deep along a whole side is a band. It may only be a margin, but
// the two look the same, and scans are meant to be cropped.
const min_band = 24

// Whether the scan has 24 lines of pixels along this side, and each tile that they touch is
// backdrop.
spec fn JudgedCheck.is_black_along(self, side: Side) -> Bool {
  side.axis.pixels_in(@grid).1 >= 24 and every place: Place {
    if place.is_in(@grid) and side.distance(@grid, place) < 24 { @at(place).is_backdrop }
  }
}

// The lines of tiles that run this way, from `start` up to `end`.
data Band { axis: Axis, start: Int, end: Int }

spec fn Band.has_a_line_in(self, grid: Grid) -> Bool {
  0 <= @start < @end <= @axis.lines_in(grid).0
}

fn JudgedCheck.bands(self) -> List<Band> {
  claim every side: Side {
    if @is_black_along(side) {
      any band in result { band.axis == side.axis and band.has_a_line_in(@grid) }
    }
  }

  Side.all.filter_map(side => @band(side))
}

fn JudgedCheck.band(self, side: Side) -> Band? {
  claim if @is_black_along(side) {
    result is some(band) and band.axis == side.axis and band.has_a_line_in(@grid)
  }

  lines = @band_lines(side)
  if lines == 0 { return none }
  start = if side.is_first { 0 } else { side.axis.lines_in(@grid).0 - lines }
  Band { axis: side.axis, start, end: start + lines }
}

// How many lines of tiles the band along this side has, or 0 if there's no band.
fn JudgedCheck.band_lines(self, side: Side) -> Int {
  claim 0 <= result <= side.axis.lines_in(@grid).0
  claim if @is_black_along(side) { result > 0 }
  claim never panics
  claim terminates

  (line_count, _) = side.axis.lines_in(@grid)
  var lines = 0, pixels = 0
  while lines < line_count and @is_all_backdrop(side, lines) {
    invariant pixels
      == if lines < line_count {
        side.distance(@grid, side.place(@grid, lines, 0))
      } else {
        side.axis.pixels_in(@grid).1
      }

    pixels += side.axis.thickness(@grid, side.place(@grid, lines, 0))
    lines += 1
  }

  if pixels >= min_band { lines } else { 0 }
}

fn JudgedCheck.is_all_backdrop(self, side: Side, depth: Int) -> Bool {
  proved require 0 <= depth < side.axis.lines_in(@grid).0
  claim if @is_black_along(side) and side.distance(@grid, side.place(@grid, depth, 0)) < 24 {
    result
  }

  (_, length) = side.axis.lines_in(@grid)
  for step in 0..length {
    if not @at(side.place(@grid, depth, step)).is_backdrop { return false }
  }

  true
}
