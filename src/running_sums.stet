// The fast way to the tiles' sums. It goes through the pixels once, in the order that they're
// stored, and keeps a running sum for each column of pixels, which suits vector instructions. At
// the bottom of each row of tiles, it adds those up into tiles and starts them again.

part of sums

// The running sums, with a list for each field of Sums. They cover a tile's height at most, so they
// fit in 32 bits.
type Columns { gray: List<i32>, squares: List<i32>, xx: List<i32>, yy: List<i32>, xy: List<i32> }

pub fn tile_sums(scan: Scan) -> List<Sums> {
  claim same as plain_tile_sums

  grid = Grid { width: scan.width, height: scan.height }
  var tiles = List<Sums>()
  for row in 0..grid.rows() {
    invariant tiles == plain_tile_sums.after(row).tiles

    first = grid.tile(0, row)
    columns = sum_columns(scan, first.top, first.bottom)
    for column in 0..grid.columns() {
      invariant tiles == plain_tile_sums.after(row, column).tiles

      tile = grid.tile(column, row)
      var sums = Sums {}
      for x in Int(tile.left)..tile.right {
        invariant sums == sum_tile.given(scan, tile).after(x - tile.left).sums

        sums = sums.plus(columns.at(x))
      }

      tiles.push(sums)
    }
  }

  tiles
}

fn sum_columns(scan: Scan, top: Int, bottom: Int) -> Columns {
  require 0 <= top <= bottom <= scan.height, bottom - top <= tile_size
  claim result.has_width(scan.width)
  claim every x in 0..scan.width { result.at(x) == sum_column(scan, x, top, bottom) }

  zeros = List.filled(scan.width, i32(0))
  var columns = Columns { gray: zeros, squares: zeros, xx: zeros, yy: zeros, xy: zeros }
  var dx = List.filled(scan.width, i16(0)), dy = List.filled(scan.width, i16(0))
  for y in top..bottom {
    invariant every x in 0..scan.width { columns.at(x).is_within(y - top) }
    invariant every x in 0..scan.width {
      columns.at(x) == sum_column.given(scan, x, top, bottom).after(y - top).sums
    }

    (above, below) = (line(scan, max(y - 1, 0)), line(scan, min(y + 1, scan.height - 1)))
    find_gradients(above, line(scan, y), below, edit dx, edit dy)
    prove every x in 0..scan.width {
      terms(line(scan, y)[x], dx[x], dy[x]) == sum_pixel(scan, x, y)
    } by {
      pixel_is_plain(scan, x, y)
    }

    columns.add_line(line(scan, y), dx, dy, proof_only(y - top))
  }

  columns
}

fn line(scan: Scan, y: Int) -> [u8] { scan.pixels[y * scan.width..(y + 1) * scan.width] }

// This is a pass of its own because it works in 16 bits, which fits twice as many in a vector.
simd fn find_gradients(above: [u8], here: [u8], below: [u8], edit dx: [i16], edit dy: [i16]) {
  require here.size > 0, above.size == here.size, below.size == here.size
  require dx.size == here.size, dy.size == here.size
  claim every x in 0..here.size { (dx[x], dy[x]) == gradient_at(above, here, below, x) }

  last = here.size - 1
  (dx[0], dy[0]) = gradient(above, here, below, 0, 0, min(1, last))
  for x in 1..last {
    (dx[x], dy[x]) = gradient(above, here, below, x - 1, x, x + 1)
  }

  (dx[last], dy[last]) = gradient(above, here, below, max(last - 1, 0), last, last)
}

inline fn gradient(
  above: [u8],
  here: [u8],
  below: [u8],
  left: Int,
  x: Int,
  right: Int,
) -> (i16, i16) {
  falling = i16(below[right]) - i16(above[left])
  rising = i16(above[right]) - i16(below[left])
  dx = 3 * (falling + rising) + 10 * (i16(here[right]) - i16(here[left]))
  dy = 3 * (falling - rising) + 10 * (i16(below[x]) - i16(above[x]))
  (dx, dy)
}

// The additions have no overflow guards, to keep the loop in vectors. The claim shows that they
// never wrap.
simd fn Columns.add_line(edit self, grays: [u8], dx: [i16], dy: [i16], lines: ProofOnly<Int>) {
  require dx.size == grays.size, dy.size == grays.size
  require @gray.size == grays.size, @squares.size == grays.size
  require @xx.size == grays.size, @yy.size == grays.size, @xy.size == grays.size
  proved require 0 <= lines < tile_size
  proved require every x in 0..grays.size {
    @at(x).is_within(lines) and terms(grays[x], dx[x], dy[x]).is_within(1)
  }

  claim @has_width(grays.size)
  claim every x in 0..grays.size {
    @at(x) == (old self).at(x).plus(terms(grays[x], dx[x], dy[x]))
  }

  for x in 0..grays.size {
    @gray[x] +%= i32(grays[x])
    @squares[x] +%= i32(grays[x]) * i32(grays[x])
    @xx[x] +%= i32(dx[x]) * i32(dx[x])
    @yy[x] +%= i32(dy[x]) * i32(dy[x])
    @xy[x] +%= i32(dx[x]) * i32(dy[x])
  }
}

fn Columns.at(self, x: Int) -> Sums {
  Sums { gray: @gray[x], squares: @squares[x], xx: @xx[x], yy: @yy[x], xy: @xy[x] }
}

spec fn Columns.has_width(self, width: Int) -> Bool {
  @gray.size == width
    and @squares.size == width
    and @xx.size == width
    and @yy.size == width
    and @xy.size == width
}

spec fn gradient_at(above: [u8], here: [u8], below: [u8], x: Int) -> (i16, i16) {
  require 0 <= x < here.size, above.size == here.size, below.size == here.size

  gradient(above, here, below, max(x - 1, 0), x, min(x + 1, here.size - 1))
}

// What one pixel adds to the sums. Only the claims use this.
fn terms(gray: u8, dx: i16, dy: i16) -> Sums {
  Sums { gray, squares: Int(gray) * gray, xx: Int(dx) * dx, yy: Int(dy) * dy, xy: Int(dx) * dy }
}

proof fn pixel_is_plain(scan: Scan, x: Int, y: Int) {
  require 0 <= x < scan.width, 0 <= y < scan.height

  spec found = gradient_at(
    line(scan, max(y - 1, 0)),
    line(scan, y),
    line(scan, min(y + 1, scan.height - 1)),
    x,
  )
  claim terms(line(scan, y)[x], found.0, found.1) == sum_pixel(scan, x, y)
}
