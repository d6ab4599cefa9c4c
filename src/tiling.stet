// Divides an image into square tiles. Those at the right and the bottom may be partial.

import ./scans { Length }

// At 200 dots to the inch, a tile is 2 mm across.
pub const tile_size = 16

// An image's size in pixels. Its tiles are numbered in rows from the top left.
pub data Grid { width: Length, height: Length }

// The pixels whose x is in left..right and whose y is in top..bottom.
pub data Tile { left: u16, right: u16, top: u16, bottom: u16 }
  where left < right <= left + tile_size, top < bottom <= top + tile_size

pub fn Grid.columns(self) -> Int { (@width + tile_size - 1) / tile_size }

pub fn Grid.rows(self) -> Int { (@height + tile_size - 1) / tile_size }

pub fn Grid.tile_count(self) -> Int { @columns() * @rows() }

pub fn Grid.tile(self, column: Int, row: Int) -> Tile {
  require 0 <= column < @columns(), 0 <= row < @rows()

  // No tile reaches outside the image.
  claim result.right <= @width and result.bottom <= @height
  claim never panics

  Tile {
    left: u16(column * tile_size),
    right: u16(min((column + 1) * tile_size, @width)),
    top: u16(row * tile_size),
    bottom: u16(min((row + 1) * tile_size, @height)),
  }
}

// The tile with this number.
pub spec fn Grid.tile_at(self, index: Int) -> Tile {
  require 0 <= index < @tile_count()

  @tile(index % @columns(), index / @columns())
}

pub proof fn tiles_are_numbered_in_rows(grid: Grid, column: Int, row: Int) {
  require 0 <= column < grid.columns(), 0 <= row < grid.rows()

  claim row * grid.columns() + column < grid.tile_count()
  claim grid.tile_at(row * grid.columns() + column) == grid.tile(column, row)
}

pub fn Tile.width(self) -> Int { Int(@right) - Int(@left) }

pub fn Tile.height(self) -> Int { Int(@bottom) - Int(@top) }

pub fn Tile.area(self) -> Int { @width() * @height() }

spec fn Tile.has(self, x: Int, y: Int) -> Bool { @left <= x < @right and @top <= y < @bottom }

pub proof fn each_pixel_is_in_one_tile(grid: Grid, x: Int, y: Int) {
  require 0 <= x < grid.width, 0 <= y < grid.height

  claim x / tile_size < grid.columns() and y / tile_size < grid.rows()
  claim every row in 0..grid.rows() {
    every column in 0..grid.columns() {
      grid.tile(column, row).has(x, y) == (column == x / tile_size and row == y / tile_size)
    }
  }
}

pub table Corner | is_left: Bool | is_top: Bool | title: Str {
  top_left       | true          | true         | "top left"
  top_right      | false         | true         | "top right"
  bottom_left    | true          | false        | "bottom left"
  bottom_right   | false         | false        | "bottom right"
}
