// The fast way to the tiles' sums. It goes through the pixels once, in the order that they're
// stored, and keeps a running sum for each column of pixels, which suits vector instructions. At
// the bottom of each row of tiles, it adds those up into tiles and starts them again.

part of sums

// The running sums, with a list for each field of Sums. They cover a tile's height at most, so they
// fit in 32 bits.
type Columns { gray: List<i32>, squares: List<i32>, xx: List<i32>, yy: List<i32>, xy: List<i32> }

pub fn tile_sums(scan: Scan) -> List<Sums> {
  tested claim same as plain_tile_sums

  grid = Grid { width: scan.width, height: scan.height }
  var tiles = List<Sums>()
  for row in 0..grid.rows() {
    first = grid.tile(0, row)
    columns = sum_columns(scan, first.top, first.bottom)
    for column in 0..grid.columns() { tiles.push(columns.total(grid.tile(column, row))) }
  }

  tiles
}

fn sum_columns(scan: Scan, top: Int, bottom: Int) -> Columns {
  zeros = List.filled(scan.width, i32(0))
  var columns = Columns { gray: zeros, squares: zeros, xx: zeros, yy: zeros, xy: zeros }
  var dx = List.filled(scan.width, i16(0)), dy = List.filled(scan.width, i16(0))
  for y in top..bottom {
    (above, below) = (line(scan, max(y - 1, 0)), line(scan, min(y + 1, scan.height - 1)))
    find_gradients(above, line(scan, y), below, edit dx, edit dy)
    columns.add_line(line(scan, y), dx, dy)
  }

  columns
}

fn line(scan: Scan, y: Int) -> [u8] { scan.pixels[y * scan.width..(y + 1) * scan.width] }

// This is a pass of its own because it works in 16 bits, which fits twice as many in a vector.
simd fn find_gradients(above: [u8], here: [u8], below: [u8], edit dx: [i16], edit dy: [i16]) {
  require here.size > 0, above.size == here.size, below.size == here.size
  require dx.size == here.size, dy.size == here.size

  last = here.size - 1
  (dx[0], dy[0]) = gradient(above, here, below, 0, 0, min(1, last))
  for x in 1..last {
    (dx[x], dy[x]) = gradient(above, here, below, x - 1, x, x + 1)
  }

  (dx[last], dy[last]) = gradient(above, here, below, max(last - 1, 0), last, last)
}

inline fn gradient(
  above: [u8],
  here: [u8],
  below: [u8],
  left: Int,
  x: Int,
  right: Int,
) -> (i16, i16) {
  falling = i16(below[right]) - i16(above[left])
  rising = i16(above[right]) - i16(below[left])
  dx = 3 * (falling + rising) + 10 * (i16(here[right]) - i16(here[left]))
  dy = 3 * (falling - rising) + 10 * (i16(below[x]) - i16(above[x]))
  (dx, dy)
}

simd fn Columns.add_line(edit self, grays: [u8], dx: [i16], dy: [i16]) {
  require dx.size == grays.size, dy.size == grays.size
  require @gray.size == grays.size, @squares.size == grays.size
  require @xx.size == grays.size, @yy.size == grays.size, @xy.size == grays.size

  for x in 0..grays.size {
    @gray[x] +%= i32(grays[x])
    @squares[x] +%= i32(grays[x]) * i32(grays[x])
    @xx[x] +%= i32(dx[x]) * i32(dx[x])
    @yy[x] +%= i32(dy[x]) * i32(dy[x])
    @xy[x] +%= i32(dx[x]) * i32(dy[x])
  }
}

fn Columns.at(self, x: Int) -> Sums {
  Sums { gray: @gray[x], squares: @squares[x], xx: @xx[x], yy: @yy[x], xy: @xy[x] }
}

fn Columns.total(self, tile: Tile) -> Sums {
  var sums = Sums {}
  for x in Int(tile.left)..tile.right { sums = sums.plus(@at(x)) }
  sums
}
