// The exact integer sums that a tile's statistics are worked out from.

part running_sums

import ./scans { Scan }
import ./tiling { Grid, Tile, tile_size }

// Totals over some pixels: of their gray levels, of the squares of those, and of the products of
// their gradients' x and y parts.
pub data Sums { gray: Int = 0, squares: Int = 0, xx: Int = 0, yy: Int = 0, xy: Int = 0 }

fn Sums.plus(self, other: Sums) -> Sums {
  Sums {
    gray: @gray + other.gray,
    squares: @squares + other.squares,
    xx: @xx + other.xx,
    yy: @yy + other.yy,
    xy: @xy + other.xy,
  }
}

// Whether the sums are small enough to have come from this many pixels.
spec fn Sums.is_within(self, pixels: Int) -> Bool {
  limit = pixels * (16 * 255) * (16 * 255)
  0 <= @gray <= limit
    and 0 <= @squares <= limit
    and 0 <= @xx <= limit
    and 0 <= @yy <= limit
    and -limit <= @xy <= limit
}

// Returns the sums of each tile, in order, working on one tile at a time.
pub fn plain_tile_sums(scan: Scan) -> List<Sums> {
  spec whole = Grid { width: scan.width, height: scan.height }
  claim result.size == whole.tile_count()
  claim every index, sums in result { sums == sum_tile(scan, whole.tile_at(index)) }
  claim never panics
  claim terminates

  grid = Grid { width: scan.width, height: scan.height }
  var tiles = List<Sums>()
  for row in 0..grid.rows() {
    invariant tiles.size == row * grid.columns()

    for column in 0..grid.columns() { tiles.push(sum_tile(scan, grid.tile(column, row))) }
  }

  tiles
}

pub fn sum_tile(scan: Scan, tile: Tile) -> Sums {
  require tile.right <= scan.width, tile.bottom <= scan.height
  claim never panics

  var sums = Sums {}
  for x in Int(tile.left)..tile.right {
    sums = sums.plus(sum_column(scan, x, tile.top, tile.bottom))
  }

  sums
}

fn sum_column(scan: Scan, x: Int, top: Int, bottom: Int) -> Sums {
  require 0 <= x < scan.width, 0 <= top <= bottom <= scan.height, bottom - top <= tile_size
  claim result.is_within(tile_size)
  claim never panics

  var sums = Sums {}
  for y in top..bottom {
    invariant sums.is_within(y - top)

    sums = sums.plus(sum_pixel(scan, x, y))
  }

  sums
}

// The gradient is Scharr's, since Sobel's makes a slight tilt look smaller than it is.
fn sum_pixel(scan: Scan, x: Int, y: Int) -> Sums {
  require 0 <= x < scan.width, 0 <= y < scan.height
  claim result.is_within(1)
  claim never panics

  gray = gray_at(scan, x, y)
  dx = 3 * (gray_at(scan, x + 1, y - 1) - gray_at(scan, x - 1, y - 1))
    + 10 * (gray_at(scan, x + 1, y) - gray_at(scan, x - 1, y))
    + 3 * (gray_at(scan, x + 1, y + 1) - gray_at(scan, x - 1, y + 1))
  dy = 3 * (gray_at(scan, x - 1, y + 1) - gray_at(scan, x - 1, y - 1))
    + 10 * (gray_at(scan, x, y + 1) - gray_at(scan, x, y - 1))
    + 3 * (gray_at(scan, x + 1, y + 1) - gray_at(scan, x + 1, y - 1))
  Sums { gray, squares: gray * gray, xx: dx * dx, yy: dy * dy, xy: dx * dy }
}

// A point outside the image takes the nearest pixel, so that the image's border isn't an edge.
fn gray_at(scan: Scan, x: Int, y: Int) -> Int {
  claim 0 <= result <= 255
  claim never panics

  scan.pixels[y.clamp(0, scan.height - 1) * scan.width + x.clamp(0, scan.width - 1)]
}
