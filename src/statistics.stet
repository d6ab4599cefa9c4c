// Each tile's mean, spread and edge direction.

import ./halves { Amount, Half }
import ./scans { Scan }
import ./sums { Sums }
import ./tiling { Grid, Tile }

// `spread` is the standard deviation of the gray levels. `direction` is the way that the tile's
// edges run, from 0 to 180 degrees counterclockwise of level. It's none if they don't agree.
pub data Statistics { mean: Amount, spread: Amount, direction: Amount? }

// The same, in 16-bit floats.
pub data Stored { mean: Half, spread: Half, direction: Half? }

pub fn Statistics.store(self) -> Stored {
  Stored {
    mean: halves.round_down(@mean),
    spread: halves.round_down(@spread),
    direction: @direction.map(degrees => halves.round_down(degrees)),
  }
}

pub fn Stored.load(self) -> Statistics {
  Statistics {
    mean: halves.value(@mean),
    spread: halves.value(@spread),
    direction: @direction.map(bits => halves.value(bits)),
  }
}

// How well a tile's edges have to agree to have a direction, where 1 is exactly parallel.
const min_coherence = 0.8

// The statistics of each of a check's tiles, in order.
pub data MeasuredCheck { grid: Grid, tiles: List<Statistics> } where tiles.size == grid.tile_count()

pub fn measure(scan: Scan) -> MeasuredCheck {
  // Each tile gets the statistics of its own sums and its own area.
  claim result.grid == Grid { width: scan.width, height: scan.height }
  claim every index, found in result.tiles {
    identical(found, measure_tile(scan, result.grid.tile_at(index)))
  }

  grid = Grid { width: scan.width, height: scan.height }
  totals = sums.tile_sums(scan)
  var tiles = List<Statistics>()
  for row in 0..grid.rows() {
    invariant tiles.size == row * grid.columns()

    for column in 0..grid.columns() {
      proof tiling.tiles_are_numbered_in_rows(grid, column, row)
      tile = grid.tile(column, row)
      tiles.push(from_sums(totals[tiles.size], tile.area()))
    }
  }

  MeasuredCheck { grid, tiles }
}

// A tile's statistics when it's computed by itself, from its own pixels.
spec fn measure_tile(scan: Scan, tile: Tile) -> Statistics {
  require tile.right <= scan.width, tile.bottom <= scan.height

  from_sums(sums.sum_tile(scan, tile), (tile.right - tile.left) * (tile.bottom - tile.top))
}

fn from_sums(totals: Sums, pixel_count: Int) -> Statistics {
  // This is subtracted in integers, so a flat tile's spread is exactly 0.
  scaled_variance = pixel_count * totals.squares - totals.gray * totals.gray
  Statistics {
    mean: F64(totals.gray) / F64(pixel_count),
    spread: F64(scaled_variance).sqrt() / F64(pixel_count),
    direction: edge_direction(totals),
  }
}

// The sums of the gradients' products make a structure tensor. Read as a vector, it points at twice
// the edges' angle, and its length is the part of their energy that agrees.
fn edge_direction(totals: Sums) -> Amount? {
  (cosine, sine) = (F64(totals.yy - totals.xx), F64(2 * totals.xy))
  energy = F64(totals.xx + totals.yy)
  if (cosine * cosine + sine * sine).sqrt() <= min_coherence * energy { return none }
  degrees = sine.atan2(cosine).to_degrees() / 2.0
  if degrees < 0.0 { degrees + 180.0 } else { degrees }
}
